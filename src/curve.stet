// Reads an episode's curve: the total plays of each second, one on each line, from second 0.
must not panic

import masks
import ./digits
import ./lines { breaks_after, is_whole, spells, total_of }
import ./plain/curve as plain

pub table Problem | message: Str {
  not_a_total     | "expected a whole number of plays"
  too_large       | "more than 4,294,967,295 plays"
}

pub type Damaged = empty | line(Int, Problem)

Damaged is Shown {
  fn text(self) -> Text {
    match self {
      :empty => "the input is empty"
      :line(number, problem) => "line {number}: {problem.message}"
    }
  }
}

// A file may begin with this.
pub const byte_order_mark = "\u{feff}"

pub spec fn without_mark(input: [u8]) -> [u8] { input.strip_prefix(byte_order_mark) else input }

// Whether the complaint is true: there are no lines, or it names the first that isn't a total.
pub spec fn is_damage_of(damage: Damaged, text: [u8]) -> Bool {
  match damage {
    :empty => text.is_empty()
    :line(number, _) => 1 <= number <= lines.lines_of(text).size and every i in 0..number {
      (total_of(lines.lines_of(text)[i]) is none) == (i == number - 1)
    }
  }
}

pub proof fn damage_stays(damage: Damaged, text: [u8], more: [u8]) {
  require damage is :line(_, _), is_damage_of(damage, text), is_whole(text) or more.is_empty()
  claim is_damage_of(damage, text + more)

  lines.lines_join(text, more)
}

// Leaves off a line that may not be finished.
pub fn whole_lines(text: [u8]) -> [u8] {
  claim result.is_prefix_of(text) and is_whole(result) and result.is_empty() != text.has('\n')

  text[..(text.find_last('\n') else -1) + 1]
}

pub fn parse(input: [u8]) -> List<u32> fails Damaged {
  tested claim same as plain.parse
  claim if succeeds {
    not result.is_empty() and spells(without_mark(input), result)
  }

  claim if fails damage { is_damage_of(damage, without_mark(input)) }

  text = input.strip_prefix(byte_order_mark) else input
  if text.is_empty() { fail :empty }

  var plays = List<u32>()
  add_lines(text, edit plays) catch problem { fail :line(plays.size + 1, problem) }
  plays
}

// Adds the total on each line, and stops at the first that's damaged. A blank line is refused like
// any other damage, since leaving it out would shift every later second, and reading it as 0 would
// make a dip.
pub simd fn add_lines(text: [u8], edit plays: List<u32>) fails Problem {
  claim (old plays).is_prefix_of(plays)
  claim if succeeds {
    spells(text, plays[old plays.size..])
  } else {
    breaks_after(text, plays[old plays.size..])
  }

  var at: Size = 0
  while at < text.size {
    invariant has_read(text, at, old plays, plays)

    spec (from, before) = (at, plays)
    at = digits.add_even_lines(text, at, edit plays)
    proof {
      lines.texts_join(text[..from], before[old plays.size..], text[from..at], plays[before.size..])
    }

    if at == text.size { break }

    // Lines of mixed lengths are found a block at a time, so that none waits for the one before.
    block = at
    var newlines = if block + 72 <= text.size {
      masks.bitmask_x64(k => text[block + k] == '\n')
    } else {
      0
    }

    if newlines == 0 {
      end = at + text[at..].find_or_end('\n')
      proof read_line(text, at, end, old plays, plays)
      plays.push(total_on(text[at..end]))
      at = min(end + 1, text.size)
    }

    while newlines != 0 {
      invariant newlines == 0
        or (block + 72 <= text.size and every k in 0..64 {
          has_bit(newlines, k) == (block + k >= at and text[block + k] == '\n')
        })

      end = block + masks.first_set_bit(newlines)
      proof read_line(text, at, end, old plays, plays)
      plays.push(total_at(text, at, end))
      newlines = masks.clear_first_set_bit(newlines)
      at = end + 1
    }
  }
}

// Whether `plays` is `earlier`, and then the totals of the lines before byte `at`.
spec fn has_read(text: [u8], at: Int, earlier: [u32], plays: [u32]) -> Bool {
  0 <= at <= text.size
    and (at == text.size or is_whole(text[..at]))
    and earlier.is_prefix_of(plays)
    and spells(text[..at], plays[earlier.size..])
}

proof fn read_line(text: [u8], at: Int, end: Int, earlier: [u32], plays: [u32]) {
  require has_read(text, at, earlier, plays), lines.is_line(text, at, end)
  claim match total_of(text[at..end]) {
    some(total) => has_read(text, min(end + 1, text.size), earlier, plays + [total])
    none => breaks_after(text, plays[earlier.size..])
  }

  lines.next_line(text, at, end, plays[earlier.size..])
}

// Like `total_on`, for a line that has a word's worth of text from its start.
inline fn total_at(text: [u8], start: Size, end: Size) -> u32 fails Problem {
  proved require start <= end <= text.size, start + 8 <= text.size
  claim if succeeds {
    total_of(text[start..end]) == result
  } else {
    total_of(text[start..end]) is none
  }

  size = end - start - Int(end > start and text[end - 1] == '\r')
  total = digits.short_total(text, start, size) else return total_on(text[start..end])
  total
}

fn total_on(line: [u8]) -> u32 fails Problem {
  claim if succeeds { total_of(line) == result } else { total_of(line) is none }

  word = line.trim()
  number = word.parse_digits(10) else fail problem_with(word)
  u32.of(number) else fail :too_large
}

fn problem_with(word: [u8]) -> Problem {
  if not word.is_empty() and word.all(b => b.is_digit()) { :too_large } else { :not_a_total }
}
