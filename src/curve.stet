// Reads an episode's curve: the total plays of each second, one on each line, from second 0.
must not panic

import masks
import ./digits
import ./plain/curve as plain

pub table Problem | message: Str {
  not_a_total     | "expected a whole number of plays"
  too_large       | "more than 4,294,967,295 plays"
}

pub type Damaged = empty | line(Int, Problem)

Damaged is Shown {
  fn text(self) -> Text {
    match self {
      :empty => "the input is empty"
      :line(number, problem) => "line {number}: {problem.message}"
    }
  }
}

// A file may begin with this.
pub const byte_order_mark = "\u{feff}"

pub fn parse(input: [u8]) -> List<u32> fails Damaged {
  tested claim same as plain.parse

  text = input.strip_prefix(byte_order_mark) else input
  if text.is_empty() { fail :empty }

  var plays = List<u32>()
  add_lines(text, edit plays) catch problem { fail :line(plays.size + 1, problem) }
  plays
}

// Adds the total on each line, and stops at the first that's damaged. A blank line is refused like
// any other damage, since leaving it out would shift every later second, and reading it as 0 would
// make a dip.
pub simd fn add_lines(text: [u8], edit plays: List<u32>) fails Problem {
  claim (old plays).is_prefix_of(plays)

  var at: Size = 0
  while at < text.size {
    at = digits.add_even_lines(text, at, edit plays)
    if at == text.size { break }

    // Lines of mixed lengths are found a block at a time, so that none waits for the one before.
    block = at
    var newlines = if block + 72 <= text.size {
      masks.bitmask_x64(k => text[block + k] == '\n')
    } else {
      0
    }

    if newlines == 0 {
      end = at + text[at..].find_or_end('\n')
      plays.push(total_on(text[at..end]))
      at = min(end + 1, text.size)
    }

    while newlines != 0 {
      end = block + masks.first_set_bit(newlines)
      size = end - at - Int(end > at and text[end - 1] == '\r')
      plays.push(digits.short_total(text.load_le64(at), size) else total_on(text[at..end]))
      newlines = masks.clear_first_set_bit(newlines)
      at = end + 1
    }
  }
}

fn total_on(line: [u8]) -> u32 fails Problem {
  word = line.trim()
  number = word.parse_digits(10) else fail problem_with(word)
  u32.of(number) else fail :too_large
}

fn problem_with(word: [u8]) -> Problem {
  if not word.is_empty() and word.all(b => b.is_digit()) { :too_large } else { :not_a_total }
}
