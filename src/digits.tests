test "lines of one length are read 16 at a time, with either ending" {
  ending = each("\n", "\r\n")
  digits = each(1..8)
  if digits + ending.size > 8 { return }
  totals = List.filled_by(100, i => u32(i * 7_654_321 % 10.pow(digits)))
  text = totals.map(total => total.zero_pad(digits) + ending).join("")
  var plays = List<u32>()
  stopped = add_even_lines(text, 0, edit plays)
  expect stopped > text.size - 128 and stopped == plays.size * (digits + ending.size)
  expect plays == totals[..plays.size]
}

test "16 lines are left alone if any byte of them is out of place" {
  var text: List<u8> = copy each("123456\r\n", "1234567\n", "12\n").repeat(50).bytes
  at = each(0..128) % (16 * (text.size / 50))
  byte: u8 = each('/', ':', '\n', '\r', '0' + 128)
  if text[at] == byte { return }
  text[at] = byte
  var plays = List<u32>()
  expect add_even_lines(text, 0, edit plays) == 0 and plays.is_empty()
}

test "a short total is what parse_digits gives" (number: u32, size: u8, at: u8, byte: u8?) {
  var text: List<u8> = copy (number % 100_000_000).zero_pad(8).bytes
  if byte is some(other) { text[at % 8] = other }
  digits = text[..size % 9]
  expect short_total(text, 0, digits.size) == digits.parse_digits(10).map(n => u32(n))
}
