// Lays out the findings as a table, in order of time. No cell is empty or has a space in it, so a
// script can split the lines into words.
//
// Nothing can be printed until the columns' widths are known, so the rows wait in a packed form.
import leb128
import ./edges { Edge }
import ./findings { Findings }
import ./pairs { Pair }

type Kind = skip | replay | departure

// A departure has no end, since those who left don't come back, and its `seconds` are 0.
data Row { kind: Kind, start: Size, seconds: Size, plays: u32, share: u8 }

// Pages are allocated whole, since growing them would leave gaps all over the heap.
const page_bytes = 8192
const max_row_bytes = 3 * leb128.max_size

// Each row's start is packed as the seconds since the row before, or since `origin`.
pub type Page { origin: Size, rows: Size = 0, packed: List<u8> = [] }

// The fields after `pages` are the largest in each column, which set its width.
pub type Table {
  pub readonly pages: List<Page> = [],
  kind_size: Size = "kind".size,
  start: Size = 0,
  end: Size = 0,
  plays: u32 = 0,
}

pub fn Table.new() -> Table { Table {} }

// The findings have to come after those that were added before.
pub fn Table.add(edit self, found: Findings) {
  var skips = found.skips[..], replays = found.replays[..], departures = found.departures[..]
  never_comes = Int.max_value()
  for _ in 0..skips.size + replays.size + departures.size {
    skip = if skips.is_empty() { never_comes } else { skips[0].start() }
    replay = if replays.is_empty() { never_comes } else { replays[0].start() }
    departure = if departures.is_empty() { never_comes } else { departures[0].second }
    if skip < min(replay, departure) {
      @push(stretch(:skip, skips[0]))
      skips = skips[1..]
    } else if replay < departure {
      @push(stretch(:replay, replays[0]))
      replays = replays[1..]
    } else {
      @push(row(:departure, departures[0], 0, departures[0].size()))
      departures = departures[1..]
    }
  }
}

inline fn stretch(kind: Kind, pair: Pair) -> Row {
  row(kind, pair.opening, pair.end() - pair.start(), pair.size())
}

inline fn row(kind: Kind, opening: Edge, seconds: Size, plays: Int) -> Row {
  share = percent(plays, opening.higher_level())
  Row { kind, start: opening.second, seconds, plays: u32(plays), share: u8(share) }
}

// Rounds to the nearest whole number.
fn percent(part: Int, whole: u32) -> Int { (100 * part + whole / 2) / whole }

fn Table.push(edit self, next: Row) {
  if @pages.is_empty() or @pages[@pages.size - 1].packed.size > page_bytes - max_row_bytes {
    @pages.push(Page { origin: @start })
    @pages[@pages.size - 1].packed.reserve_exact(page_bytes)
  }

  edit page = @pages[@pages.size - 1]
  page.rows += 1
  leb128.put(edit page.packed, u64(next.start - @start))
  leb128.put(edit page.packed, u64(4 * next.seconds + Int(next.kind)))
  leb128.put(edit page.packed, 128 * u64(next.plays) + next.share)

  (@kind_size, @start) = (max(@kind_size, next.kind.name.size), next.start)
  @plays = max(@plays, next.plays)
  if next.kind is not :departure { @end = max(@end, next.start + next.seconds) }
}

inline fn Page.unpack(self, edit at: Int, previous_start: Size) -> Row {
  (gap, length, size) = (@number(edit at), @number(edit at), @number(edit at))
  Row {
    kind: Kind.all[length % 4],
    start: previous_start + gap,
    seconds: length / 4,
    plays: u32(size / 128),
    share: u8(size % 128),
  }
}

inline fn Page.number(self, edit at: Int) -> Int {
  Int(leb128.read(@packed, edit at) else panic("a page has all that was packed in it"))
}

// Where each column ends in a line. The time follows, and isn't padded.
data Columns { start: Size, end: Size, plays: Size, share: Size }

fn Table.columns(self) -> Columns {
  start = @kind_size + 2 + max("start".size, "{@start}".size)
  end = start + 2 + max("end".size, "{@end}".size)
  plays = end + 2 + max("plays".size, "{@plays}".size)
  Columns { start, end, plays, share: plays + 2 + "share".size }
}

// The text has at least this many bytes.
pub fn Table.least_size(self) -> Int {
  @pages.sum(page => Int(page.rows)) * (@columns().share + "  0:00\n".size)
}

pub fn Table.text(self) -> List<u8> {
  var text = @heading()
  for page in @pages { text.extend(@lines(page)) }
  text
}

pub fn Table.heading(self) -> List<u8> {
  Columns { start, end, plays, share } = @columns()
  var line = "kind"
  for (name, column) in [("start", start), ("end", end), ("plays", plays), ("share", share)] {
    line.add(name.pad_start(column - line.size))
  }

  concat([line, "  time\n"])
}

// Lines are written over spaces from left to right, a word at a time, and each word is filled out
// with spaces.
pub fn Table.lines(self, page: Page) -> List<u8> {
  columns = @columns()
  longest = columns.share + 2 + 2 * "{max(@start, @end) / 3600}:00:00-".size
  var text = List.filled(page.rows * longest + 8, u8(' ')), at: Size = 0
  var packed_at = 0, start = page.origin
  for _ in 0..page.rows {
    next = page.unpack(edit packed_at, start)
    start = next.start
    text[at..at + 16].copy_from(padded_names[Int(next.kind)])
    put_before(edit text, at + columns.start, start)
    if next.kind is :departure {
      text[at + columns.end - 1] = '-'
    } else {
      put_before(edit text, at + columns.end, start + next.seconds)
    }

    put_before(edit text, at + columns.plays, next.plays)
    put_before(edit text, at + columns.share - 1, next.share)
    text[at + columns.share - 1] = '%'
    at = put_clock(edit text, at + columns.share + 2, start)
    if next.kind is not :departure {
      text[at] = '-'
      at = put_clock(edit text, at + 1, start + next.seconds)
    }

    text[at] = '\n'
    at += 1
  }

  text.truncate(at)
  text
}

const padded_names: List<List<u8>> = Kind.all.map(kind => copy kind.name.pad_end(16).bytes)

const spaces: u64 = 0x2020_2020_2020_2020
const zeros: u64 = 0x3030_3030_3030_3030
type EightDigits = Int where 0 <= it < 100_000_000

// Writes a number so that it ends at `end`.
inline fn put_before(edit text: [u8], end: Size, number: Size) {
  if EightDigits.of(number) is some(short) {
    (word, size) = digits_of(short)
    text.store_le64(end - size, word)
  } else {
    long = "{number}"
    text[end - long.size..end].copy_from(long)
  }
}

// Writes a number from `start` on, and returns where it ends.
inline fn put_after(edit text: [u8], start: Size, number: Size) -> Size {
  size = if EightDigits.of(number) is some(short) { digits_of(short).1 } else { "{number}".size }
  put_before(edit text, start + size, number)
  start + size
}

// Returns a number's digits as a little-endian word, and how many there are. It's split into
// halves, quarters and then digits, all in one word, and each product and shift is a division.
inline fn digits_of(number: EightDigits) -> (u64, Size) {
  fours = u64(number / 10_000) | (u64(number % 10_000) << 32)
  hundreds = ((fours * 10_486) >> 20) & 0x0000_007f_0000_007f
  twos = hundreds | ((fours - 100 * hundreds) << 16)
  tens = ((twos * 103) >> 10) & 0x000f_000f_000f_000f
  digits = tens | ((twos - 10 * tens) << 8)
  leading_zeros = (digits | (1 << 56)).trailing_zeros() / 8
  (((digits | zeros) >> (8 * leading_zeros)) | spaces, 8 - leading_zeros)
}

// Writes M:SS or H:MM:SS from `start` on, and returns where it ends.
inline fn put_clock(edit text: [u8], start: Size, second: Size) -> Size {
  minute = second / 60
  if minute < 60 {
    return put_sixtieths(edit text, put_after(edit text, start, minute), second)
  }

  hours_end = put_after(edit text, start, minute / 60)
  put_sixtieths(edit text, put_sixtieths(edit text, hours_end, minute), second)
}

const sixtieths: List<u32> = List.filled_by(60, n => ":{n.zero_pad(2)} ".bytes.load_le32(0))

inline fn put_sixtieths(edit text: [u8], start: Size, count: Size) -> Size {
  text.store_le32(start, sixtieths[count % 60])
  start + 3
}
