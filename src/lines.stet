// What an input means: line N is the total of second N - 1. Only claims use this.

// The last line needn't end with a newline.
pub spec fn lines_of(text: [u8]) -> List<List<u8>> {
  opaque

  if text.is_empty() { [] } else { (text.strip_suffix("\n") else text).parts('\n') }
}

pub spec fn total_of(line: [u8]) -> u32? {
  opaque

  if line.trim().parse_digits(10) is some(number) and number < 1 << 32 { u32(number) } else { none }
}

// The curve of a text that isn't damaged.
pub spec fn plays_of(text: [u8]) -> List<u32> {
  opaque

  lines_of(text).map(line => total_of(line) else 0)
}

// Whether each total is the one on the line with its index.
pub spec fn begins_with(text: [u8], plays: [u32]) -> Bool {
  plays.size <= lines_of(text).size
    and every second in 0..plays.size { total_of(lines_of(text)[second]) == plays[second] }
}

// Whether those are all of the lines.
pub spec fn spells(text: [u8], plays: [u32]) -> Bool {
  begins_with(text, plays) and plays.size == lines_of(text).size
}

// Whether the line after those is damaged.
pub spec fn breaks_after(text: [u8], plays: [u32]) -> Bool {
  begins_with(text, plays)
    and plays.size < lines_of(text).size
    and total_of(lines_of(text)[plays.size]) is none
}

// Whether more text would start a new line.
pub spec fn is_whole(text: [u8]) -> Bool { text.is_empty() or text[text.size - 1] == '\n' }

pub proof fn nothing_spells_nothing() { claim spells([], []) }

pub proof fn spelled_plays(text: [u8], plays: [u32]) {
  require spells(text, plays)
  claim plays_of(text) == plays and plays.is_empty() == text.is_empty()
}

pub proof fn lines_join(text: [u8], more: [u8]) {
  require is_whole(text) or more.is_empty()
  claim lines_of(text + more) == lines_of(text) + lines_of(more)

  if not text.is_empty() and not more.is_empty() {
    (first, second) = (text[..text.size - 1], more.strip_suffix("\n") else more)
    prove ((text + more).strip_suffix("\n") else (text + more)) == first + ['\n'] + second
    parts_join(first, '\n', second)
  }
}

pub proof fn texts_join(text: [u8], plays: [u32], more: [u8], added: [u32]) {
  require spells(text, plays), is_whole(text) or more.is_empty()
  claim if spells(more, added) { spells(text + more, plays + added) }
  claim if breaks_after(more, added) { breaks_after(text + more, plays + added) }

  lines_join(text, more)
}

// Whether a line goes from `start` to just before `end`.
pub spec fn is_line(text: [u8], start: Int, end: Int) -> Bool {
  0 <= start <= end <= text.size
    and start < text.size
    and (start == 0 or text[start - 1] == '\n')
    and (every i in start..end { text[i] != '\n' })
    and (end == text.size or text[end] == '\n')
}

// The step of a loop that reads a line at a time.
pub proof fn next_line(text: [u8], start: Int, end: Int, plays: [u32]) {
  require is_line(text, start, end), spells(text[..start], plays)
  claim match total_of(text[start..end]) {
    some(total) => spells(text[..min(end + 1, text.size)], plays + [total])
    none => breaks_after(text, plays)
  }

  next = min(end + 1, text.size)
  parts_one(text[start..end], '\n')
  lines_join(text[..start], text[start..next])
  lines_join(text[..next], text[next..])
}

// A line of digits has their value, whether it ends with LF or with CR LF.
pub proof fn digits_are_a_total(line: [u8], size: Int, total: u32) {
  require 0 < size, line.size == size or (line.size == size + 1 and line[size] == '\r')
  require every i in 0..size { '0' <= line[i] <= '9' }
  require value_of_digits(line[..size], 10) == total
  claim total_of(line) == total
}
