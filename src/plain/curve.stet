// The plain version of ../curve, which takes one line at a time.
must not panic

import ../curve { Damaged, Problem }

pub fn parse(input: [u8]) -> List<u32> fails Damaged {
  text = input.strip_prefix("\u{feff}") else input
  if text.is_empty() { fail :empty }

  var plays = List<u32>()
  for line in (text.strip_suffix("\n") else text).split('\n') {
    digits = line.trim()
    total = parse_total(digits) else fail :line(plays.size + 1, problem_with(digits))
    plays.push(total)
  }

  plays
}

fn parse_total(digits: [u8]) -> u32? { u32.of(try digits.parse_digits(10)) }

fn problem_with(digits: [u8]) -> Problem {
  if not digits.is_empty() and digits.all(b => b.is_digit()) { :too_large } else { :not_a_total }
}
