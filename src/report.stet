// Lays out the findings as a table, in order of time. No cell is empty or has a space in it, so a
// script can split the lines into words.
//
// Nothing can be printed until the columns' widths are known, so the rows wait in a packed form.
part proofs/report

import leb128
import ./cells { has_gained, has_room, put_aligned, put_byte, put_clock }
import ./edges { Edge }
import ./findings { Findings }
import ./listing { Entry, line_of, lists }
import ./pairs { Pair }
import ./rules { Found }
import ./skips { Skip }

pub type Kind = skip | replay | departure

// A departure has no end, since those who left don't come back, and its `seconds` are 0.
data Row { kind: Kind, start: Size, seconds: Size, plays: u32, share: u8 }

spec fn Row.entry(self) -> Entry {
  Entry { kind: @kind, start: @start, end: @start + @seconds, plays: @plays, share: @share }
}

// Pages are allocated whole, since growing them would leave gaps all over the heap.
const page_bytes = 8192
const max_row_bytes = 3 * leb128.max_size

// Each row's start is packed as the seconds since the row before, or since `origin`.
type Page {
  origin: Size,
  rows: Size = 0,
  packed: List<u8> = [],
  entries: ProofOnly<List<Entry>> = proof_only([]),
}
  claim @rows == @entries.size and @rows <= @packed.size and @rows <= page_bytes
  claim @packed == packing(@origin, @entries) and are_packable(@origin, @entries)

// The largest value in each column, which sets its width.
data Largest { kind_size: Size = "kind".size, start: Size = 0, end: Size = 0, plays: u32 = 0 }
  where 4 <= kind_size <= "departure".size

spec fn Largest.covers(self, entry: Entry) -> Bool {
  entry.kind.name.size <= @kind_size
    and 0 <= entry.start <= @start
    and (entry.kind is :departure or 0 <= entry.end <= @end)
    and 0 <= entry.plays <= @plays
    and 0 <= entry.share <= 100
}

// `found` and `starts` are all that has been added.
pub type Table {
  rows: Rows = Rows {},
  pub readonly found: ProofOnly<Found> = proof_only(Found {}),
  pub readonly starts: ProofOnly<List<Int>> = proof_only([]),
}
  claim lists(@rows.entries(), @found, @starts)

type Rows { pages: List<Page> = [], largest: Largest = Largest {} }
  claim every entry in entries_of(@pages) { @largest.covers(entry) }
  claim @pages.last() is not some(page) or last_start(page.origin, page.entries) == @largest.start

spec fn entries_of(pages: [Page]) -> [Entry] { pages.flat_map(page => page.entries) }
spec fn Rows.entries(self) -> [Entry] { entries_of(@pages) }

// No row starts after this second.
pub spec fn Table.latest(self) -> Int { @rows.largest.start }

// Whether these bytes are the table of its findings.
pub spec fn Table.is_printed_as(self, text: [u8]) -> Bool {
  (entries, widths) = (@rows.entries(), @rows.largest.widths())
  lists(entries, @found, @starts)
    and (every entry in entries { listing.fits(entry, widths) })
    and text == listing.text_of(entries, widths)
}

pub fn Table.new() -> Table {
  claim result.found == Found {} and result.starts == [] and result.latest() == 0

  Table {}
}

// Whether each is no later than its skip's own start, and they're in order from second `first` on.
pub spec fn are_starts_of(starts: [Size], skips: [Skip], first: Int) -> Bool {
  starts.size == skips.size and every j, skip in skips {
    first <= starts[j] <= skip.start() and every i in 0..j { starts[i] <= starts[j] }
  }
}

// The findings have to come after those that were added before. `starts` has the second that each
// skip is shown from. A skip that ties with another row was moved there, so it goes second.
pub fn Table.add(edit self, found: Findings, starts: [Size]) {
  proved require found.are_between(@latest(), Int.max_value())
  proved require are_starts_of(starts, found.skips, @latest())
  claim @found == (old @found).plus(found) and @starts == old @starts + starts
  claim @latest() == (old self).latest() or found.has_one_at(@latest()) or starts.has(@latest())

  var skips: Size = 0, replays: Size = 0, departures: Size = 0
  never_comes = Int.max_value()
  loop {
    invariant skips <= found.skips.size
      and replays <= found.replays.size
      and departures <= found.departures.size
    invariant lists(
      @rows.entries(),
      with_first(old @found, found, skips, replays, departures),
      old @starts + starts[..skips],
    )
    invariant @rows.largest.start == old @rows.largest.start
      or found.has_one_at(@rows.largest.start)
      or starts.has(@rows.largest.start)
    invariant skips == found.skips.size or @rows.largest.start <= starts[skips]
    invariant replays == found.replays.size or @rows.largest.start <= found.replays[replays].start()
    invariant departures == found.departures.size
      or @rows.largest.start <= found.departures[departures].second

    skip = if skips < found.skips.size { starts[skips] } else { never_comes }
    replay = if replays < found.replays.size { found.replays[replays].start() } else { never_comes }
    departure = if departures < found.departures.size {
      found.departures[departures].second
    } else {
      never_comes
    }

    proof next_entry(
      @rows.entries(),
      old @found,
      found,
      old @starts + starts[..skips],
      skip,
      skips,
      replays,
      departures,
      @rows.largest.start,
    )
    if skip < min(replay, departure) {
      @rows.push(skipping(found.skips[skips], starts[skips]))
      skips += 1
    } else if replay < departure {
      @rows.push(replaying(found.replays[replays]))
      replays += 1
    } else if departure < never_comes {
      @rows.push(leaving(found.departures[departures]))
      departures += 1
    } else {
      break
    }
  }

  (@found, @starts) = (proof_only(@found.plus(found)), proof_only(@starts + starts))
}

inline fn skipping(skip: Skip, start: Size) -> Row {
  proved require start <= skip.start()
  claim result.entry() == listing.skipped(skip, start) and result.share <= 100

  row(:skip, start, skip.end(), skip.size(), skip.base())
}

inline fn replaying(pair: Pair) -> Row {
  claim result.entry() == listing.stretch(:replay, pair) and result.share <= 100

  row(:replay, pair.start(), pair.end(), pair.size(), pair.opening.higher_level())
}

inline fn leaving(edge: Edge) -> Row {
  claim result.entry() == listing.departure(edge) and result.share <= 100

  row(:departure, edge.second, edge.second, edge.size(), edge.higher_level())
}

inline fn row(kind: Kind, start: Size, end: Size, plays: Int, whole: u32) -> Row {
  Row { kind, start, seconds: end - start, plays: u32(plays), share: percent(u32(plays), whole) }
}

// Rounds to the nearest whole number.
fn percent(part: u32, whole: u32) -> u8 {
  require 0 < whole, part <= whole
  claim result == (100 * part + whole / 2) / whole <= 100

  u8((100 * Int(part) + whole / 2) / whole)
}

fn Rows.push(edit self, next: Row) {
  proved require @largest.start <= next.start,
    next.start + next.seconds <= 1 << 56,
    next.share <= 100
  claim @entries() == (old self).entries() + [next.entry()] and @largest.start == next.start

  if @pages.is_empty() or @pages[@pages.size - 1].packed.size > page_bytes - max_row_bytes {
    @pages.push(Page.new(@largest.start))
  }

  spec pages = @pages
  @pages[@pages.size - 1].push(next, @largest.start)
  proof last_page_grows(pages, @pages, next.entry())
  @largest = Largest {
    kind_size: max(@largest.kind_size, next.kind.name.size),
    start: next.start,
    end: if next.kind is :departure {
      @largest.end
    } else {
      max(@largest.end, next.start + next.seconds)
    },
    plays: max(@largest.plays, next.plays),
  }
}

fn Page.new(origin: Size) -> Page {
  claim result.origin == origin and result.entries == [] and result.packed == []

  var packed = List<u8>()
  packed.reserve_exact(page_bytes)
  Page { origin, packed }
}

inline fn Page.push(edit self, next: Row, previous_start: Size) {
  proved require previous_start == last_start(@origin, @entries) <= next.start
  proved require @packed.size < page_bytes, next.share <= 100, next.start + next.seconds <= 1 << 56
  claim @entries == old @entries + [next.entry()]

  @rows += 1
  leb128.put(edit @packed, u64(next.start - previous_start))
  leb128.put(edit @packed, u64(4 * next.seconds + Int(next.kind)))
  leb128.put(edit @packed, 128 * u64(next.plays) + next.share)
  @entries = proof_only(@entries + [next.entry()])
}

// Reads the row with this index, which is packed at `at`.
inline fn Page.unpack(self, edit at: Int, previous_start: Size, index: ProofOnly<Int>) -> Row {
  proved require 0 <= index < @entries.size, at == packing(@origin, @entries[..index]).size
  proved require previous_start == last_start(@origin, @entries[..index])
  claim result.entry() == @entries[index] and at == packing(@origin, @entries[..index + 1]).size

  proof row_is_packed(@origin, @entries, index)
  spec entry = @entries[index]
  gap = number_at(@packed, edit at, proof_only(entry.start - previous_start))
  length = number_at(@packed, edit at, proof_only(length_code(entry)))
  size = number_at(@packed, edit at, proof_only(size_code(entry)))
  Row {
    kind: Kind.all[length % 4],
    start: previous_start + gap,
    seconds: length / 4,
    plays: u32(size / 128),
    share: u8(size % 128),
  }
}

inline fn number_at(packed: [u8], edit at: Int, number: ProofOnly<Int>) -> Int {
  proved require 0 <= number, appears_at(packed, leb128.encoding(number), at)
  claim result == number and at == old at + leb128.encoding(number).size

  Int(leb128.read(packed, edit at) else never)
}

// The widths of the columns that vary, without the two spaces between them.
pub data Widths { kind: Size, start: Size, end: Size, plays: Size }
  where 4 <= kind <= 9, 5 <= start <= 20, 3 <= end <= 20, 5 <= plays <= 20

fn Largest.widths(self) -> Widths {
  claim result.kind == @kind_size and result.start == max(signed_decimal(@start).size, 5)
  claim result.end == max(signed_decimal(@end).size, 3)
    and result.plays == max(signed_decimal(@plays).size, 5)

  Widths {
    kind: @kind_size,
    start: max("start".size, "{@start}".size),
    end: max("end".size, "{@end}".size),
    plays: max("plays".size, "{@plays}".size),
  }
}

// The bytes of a line before its time.
fn Widths.total(self) -> Size { @kind + @start + @end + @plays + "share".size + 5 * 2 }

// The text has at least this many bytes.
pub fn Table.least_size(self) -> i128 {
  var rows: i128 = 0
  for page in @rows.pages { rows += page.rows }

  rows * (@rows.largest.widths().total() + "0:00\n".size)
}

pub fn Table.text(self) -> List<u8> {
  claim @is_printed_as(result)

  var text = @heading()
  for page in 0..@page_count() {
    invariant text == @first_pages(page)

    text.extend(@lines(page))
  }

  proof all_pages(self)
  text
}

pub fn Table.page_count(self) -> Size { @rows.pages.size }

// The heading, and the lines of this many pages.
pub spec fn Table.first_pages(self, count: Int) -> [u8] {
  require 0 <= count <= @rows.pages.size

  listing.text_of(entries_of(@rows.pages[..count]), @rows.largest.widths())
}

pub fn Table.heading(self) -> List<u8> {
  claim result == @first_pages(0)

  Widths { kind, start, end, plays } = @rows.largest.widths()
  var line: List<u8> = copy "kind".bytes
  line.grow_by(kind - "kind".size, ' ')
  add_aligned(edit line, "start", 2 + start)
  add_aligned(edit line, "end", 2 + end)
  add_aligned(edit line, "plays", 2 + plays)
  line.extend("  share  time\n")
  line
}

fn add_aligned(edit line: List<u8>, name: [u8], width: Size) {
  require name.size <= width
  claim line == old line + listing.aligned(name, width)

  line.grow_by(width - name.size, ' ')
  line.extend(name)
}

// Returns the lines of the page with this index.
pub fn Table.lines(self, index: Size) -> List<u8> {
  require index < @page_count()
  claim @first_pages(index + 1) == @first_pages(index) + result

  (page, largest) = (@rows.pages[index], @rows.largest)
  proof one_more_page(@rows.pages, index, largest.widths())
  page.lines(largest)
}

fn Page.lines(self, largest: Largest) -> List<u8> {
  proved require every entry in @entries { largest.covers(entry) }
  claim result == @entries.flat_map(entry => line_of(entry, largest.widths()))

  widths = largest.widths()
  longest = widths.total() + 2 * ("{max(largest.start, largest.end) / 3600}".size + ":00:00-".size)
  var text = List.filled(@rows * longest + 8, u8(' ')), at: Size = 0
  var packed_at = 0, start = @origin
  for i in 0..@rows {
    invariant text.size == @rows * longest + 8 and at <= i * longest and has_room(text, at, 0)
    invariant text[..at] == @entries[..i].flat_map(entry => line_of(entry, widths))

    next = @unpack(edit packed_at, start, proof_only(i))
    proof covered_fits(next.entry(), largest)
    prove (i + 1) * longest <= @rows * longest
    start = next.start
    at = put_line(edit text, at, next, widths)
  }

  text.truncate(at)
  text
}

inline fn put_line(edit text: [u8], start: Size, next: Row, widths: Widths) -> Size {
  proved require listing.fits(next.entry(), widths), next.start + next.seconds <= 1 << 56
  proved require has_room(text, start, line_size(next.entry(), widths))
  claim result == start + line_size(next.entry(), widths)
  claim has_gained(text, old text, start, result, line_of(next.entry(), widths))

  end = next.start + next.seconds
  var at = put_kind(edit text, start, widths.kind, next.kind)
  at = put_aligned(edit text, at, 2 + widths.start, next.start)
  at = if next.kind is :departure {
    put_byte(edit text, at, 2 + widths.end, '-')
  } else {
    put_aligned(edit text, at, 2 + widths.end, end)
  }

  at = put_aligned(edit text, at, 2 + widths.plays, next.plays)
  proof cells.larger_is_no_shorter(next.share, 100)
  at = put_aligned(edit text, at, 6, next.share)
  at = put_byte(edit text, at, 1, '%')
  spec figures = text[..at]
  prove text[..at + 2] == figures + "  ".bytes
  at = put_clock(edit text, at + 2, next.start)
  if next.kind is not :departure {
    at = put_clock(edit text, put_byte(edit text, at, 1, '-'), end)
  }

  proof unfold line_of(next.entry(), widths)
  put_byte(edit text, at, 1, '\n')
}

const padded_names: List<List<u8>> = Kind.all.map(kind => copy kind.name.pad_end(16).bytes)

inline fn put_kind(edit text: [u8], start: Size, width: Size, kind: Kind) -> Size {
  proved require has_room(text, start, 16), kind.name.size <= width <= 16
  claim has_gained(
    text,
    old text,
    start,
    result,
    kind.name.bytes + repeated_byte(' ', width - kind.name.size),
  )

  text[start..start + 16].copy_from(padded_names[Int(kind)])
  start + width
}
