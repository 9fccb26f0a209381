test "the totals that are written are the totals that are read" (
  first: u32,
  rest: List<u32>,
  is_windows: Bool,
  ends_with_newline: Bool,
) {
  plays = [first] + rest
  newline = if is_windows { "\r\n" } else { "\n" }
  var text = plays.map(total => "{total}").join(newline)
  if ends_with_newline { text += newline }
  expect parse(text) == plays
}

test "spaces and a byte-order mark are allowed" {
  expect parse("\u{feff} 12\t\n007 \n4294967295") == [12, 7, 4294967295]
}

test "a line that isn't one whole number is refused" {
  line = each("", " ", "-1", "+1", "1.5", "1e3", "1,200", "3 4", "plays")
  expect parse("5\n{line}\n5\n") fails :line(2, :not_a_total)
}

test "a total that doesn't fit is refused" {
  expect parse(each("4294967296", "99999999999999999999999")) fails :line(1, :too_large)
}

expect parse("") fails :empty
expect parse("\n") fails :line(1, :not_a_total)
expect parse("5\n\n") fails :line(2, :not_a_total)

// A run of lines that have the same number of digits.
data Run { lines: u8, digits: u8, has_returns: Bool, is_padded: Bool }

test "runs of lines are read as the plain version reads them, damaged or not" (
  runs: List<Run>,
  damage: (u16, u8)?,
) {
  var text = List<u8>()
  for run in runs {
    digits = 1 + Int(run.digits) % 9
    for i in 0..Int(run.lines) % 60 {
      if run.is_padded and i % 20 == 0 { text.extend(" ".repeat(3 * i + 1)) }
      text.extend((i * 987_654_321 % 10.pow(digits)).zero_pad(digits))
      text.extend(if run.has_returns { "\r\n" } else { "\n" })
    }
  }

  if damage is some((at, byte)) and not text.is_empty() { text[at % text.size] = byte }
  expect ("{parse(text)}" catch e { "{e}" }) == ("{plain.parse(text)}" catch e { "{e}" })
}
