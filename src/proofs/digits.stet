part of digits

spec fn is_layout(layout: Layout, length: Int, digits: Int) -> Bool {
  every k in 0..64 {
    place = k % 8 - (8 - digits)
    if place >= 0 {
      layout.source[k] == k / 8 * length + place
        and layout.least[k] == '0'
        and layout.spread[k] == 9
    } else {
      offset = max(length + place, digits)
      layout.source[k] == k / 8 * length + offset
        and layout.least[k] == (if offset == length - 1 { '\n' } else { '\r' })
        and layout.spread[k] == 0
    }
  }
}

spec fn value_of_lanes(lanes: [u8]) -> Int {
  require lanes.size == 8

  10_000 * (1000 * lanes[0] + 100 * lanes[1] + 10 * lanes[2] + lanes[3])
    + (1000 * lanes[4] + 100 * lanes[5] + 10 * lanes[6] + lanes[7])
}

// Whether eight lanes end with the values of these digits, and have zeros before them.
spec fn are_lanes_of(lanes: [u8], digits: [u8]) -> Bool {
  lanes.size == 8 and 1 <= digits.size <= 8 and every i in 0..8 {
    lanes[i] <= 9
      and lanes[i] == if i < 8 - digits.size { 0 } else { digits[i - (8 - digits.size)] - '0' }
  }
}

proof fn lanes_have_the_value(lanes: [u8], digits: [u8]) {
  require are_lanes_of(lanes, digits)
  claim every i in 0..digits.size { '0' <= digits[i] <= '9' }
  claim value_of_digits(digits, 10) == value_of_lanes(lanes)
}

// Whether `row` is the lines at `at`, spread out by the layout, and every lane is valid.
spec fn is_valid_row(row: [u8; 64], text: [u8], at: Int, layout: Layout) -> Bool {
  0 <= at <= text.size - 64 and every k in 0..64 {
    row[k] == text[at + Int(layout.source[k] & 63)] -% layout.least[k]
      and row[k] <= layout.spread[k]
  }
}

// Whether the `length` bytes at `at` are a line with this total, and its newline.
spec fn is_line_of(text: [u8], at: Int, length: Int, total: Int) -> Bool {
  0 <= at < at + length <= text.size
    and text[at + length - 1] == '\n'
    and (every i in at..at + length - 1 { text[i] != '\n' })
    and lines.total_of(text[at..at + length - 1]) is some(found)
    and found == total
}

proof fn lanes_are_a_line(
  row: [u8; 64],
  text: [u8],
  at: Int,
  layout: Layout,
  length: Int,
  digits: Int,
  line: Int,
) {
  require 1 <= digits, digits + 1 <= length <= min(digits + 2, 8), 0 <= line < 8
  require is_layout(layout, length, digits), is_valid_row(row, text, at, layout)
  claim is_line_of(text, at + line * length, length, value_of_lanes(row[8 * line..8 * line + 8]))

  (start, lanes) = (at + line * length, row[8 * line..8 * line + 8])
  prove 0 <= line * length <= 64 - length

  prove every i in 8 - digits..8 {
    lanes[i] <= 9 and lanes[i] == text[start + i - (8 - digits)] - '0'
  }

  prove every i in 0..8 - digits { lanes[i] == 0 } by { prove layout.spread[8 * line + i] == 0 }

  // The one or two lanes before the digits have the line's ending.
  before = 8 * line + 7 - digits
  prove layout.source[before] == line * length + length - 1
    and layout.least[before] == '\n'
    and row[before] == 0
  if length == digits + 2 {
    prove layout.source[before - 1] == line * length + digits
      and layout.least[before - 1] == '\r'
      and row[before - 1] == 0
    prove text[start + digits] == '\r'
  }

  lines.digits_are_a_total(text[start..start + length - 1], digits, u32(value_of_lanes(lanes)))
}

// Eight valid lanes are eight more lines.
proof fn row_is_lines(
  row: [u8; 64],
  text: [u8],
  at: Int,
  layout: Layout,
  length: Int,
  digits: Int,
  plays: [u32],
  totals: [u32],
  count: Int,
) {
  require 1 <= digits, digits + 1 <= length <= min(digits + 2, 8), 0 <= count <= totals.size == 8
  require is_layout(layout, length, digits), is_valid_row(row, text, at, layout)
  require every line in 0..8 { totals[line] == value_of_lanes(row[8 * line..8 * line + 8]) }
  require is_whole(text[..at]), spells(text[..at], plays)
  decreases count
  claim at + count * length <= text.size
  claim is_whole(text[..at + count * length])
    and spells(text[..at + count * length], plays + totals[..count])

  if count > 0 {
    start = at + (count - 1) * length
    row_is_lines(row, text, at, layout, length, digits, plays, totals, count - 1)
    lanes_are_a_line(row, text, at, layout, length, digits, count - 1)
    lines.next_line(text, start, start + length - 1, plays + totals[..count - 1])
  }
}

spec fn bytes_of(word: u64) -> [u8] {
  [
    byte_of(word, 0),
    byte_of(word, 1),
    byte_of(word, 2),
    byte_of(word, 3),
    byte_of(word, 4),
    byte_of(word, 5),
    byte_of(word, 6),
    byte_of(word, 7),
  ]
}
