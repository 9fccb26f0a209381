// Reads an episode's curve: the total plays of each second, one on each line, from second 0.
must not panic

pub table Problem | message: Str {
  not_a_total     | "expected a whole number of plays"
  too_large       | "more than 4,294,967,295 plays"
}

pub type Damaged = empty | line(Int, Problem)

Damaged is Shown {
  fn text(self) -> Text {
    match self {
      :empty => "the input is empty"
      :line(number, problem) => "line {number}: {problem.message}"
    }
  }
}

// A blank line is refused like any other damage, since leaving it out would shift every later
// second, and reading it as 0 would make a dip.
pub fn parse(input: [u8]) -> List<u32> fails Damaged {
  text = input.strip_prefix("\u{feff}") else input
  if text.is_empty() { fail :empty }

  var plays = List<u32>()
  for line in (text.strip_suffix("\n") else text).split('\n') {
    digits = line.trim()
    total = parse_total(digits) else fail :line(plays.size + 1, problem_with(digits))
    plays.push(total)
  }

  plays
}

fn parse_total(digits: [u8]) -> u32? { u32.of(try digits.parse_digits(10)) }

fn problem_with(digits: [u8]) -> Problem {
  if not digits.is_empty() and digits.all(b => b.is_digit()) { :too_large } else { :not_a_total }
}
