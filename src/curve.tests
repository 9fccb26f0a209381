test "the totals that are written are the totals that are read" (
  first: u32,
  rest: List<u32>,
  is_windows: Bool,
  ends_with_newline: Bool,
) {
  plays = [first] + rest
  newline = if is_windows { "\r\n" } else { "\n" }
  var text = plays.map(total => "{total}").join(newline)
  if ends_with_newline { text += newline }
  expect parse(text) == plays
}

test "spaces and a byte-order mark are allowed" {
  expect parse("\u{feff} 12\t\n007 \n4294967295") == [12, 7, 4294967295]
}

test "a line that isn't one whole number is refused" {
  line = each("", " ", "-1", "+1", "1.5", "1e3", "1,200", "3 4", "plays")
  expect parse("5\n{line}\n5\n") fails :line(2, :not_a_total)
}

test "a total that doesn't fit is refused" {
  expect parse(each("4294967296", "99999999999999999999999")) fails :line(1, :too_large)
}

expect parse("") fails :empty
expect parse("\n") fails :line(1, :not_a_total)
expect parse("5\n\n") fails :line(2, :not_a_total)
