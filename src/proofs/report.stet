part of report

spec fn last_start(origin: Int, entries: [Entry]) -> Int { entries.last()?.start else origin }

spec fn length_code(entry: Entry) -> Int { 4 * max(entry.end - entry.start, 0) + Int(entry.kind) }
spec fn size_code(entry: Entry) -> Int { max(128 * entry.plays + entry.share, 0) }

// The bytes of a page that has these entries.
spec fn packing(origin: Int, entries: [Entry]) -> [u8] {
  last = entries.last() else return []
  earlier = entries[..entries.size - 1]
  packing(origin, earlier)
    + leb128.encoding(max(last.start - last_start(origin, earlier), 0))
    + leb128.encoding(length_code(last))
    + leb128.encoding(size_code(last))
}

spec fn are_packable(origin: Int, entries: [Entry]) -> Bool {
  every i, entry in entries {
    0
        <= origin
        <= (if i == 0 { origin } else { entries[i - 1].start })
        <= entry.start
        <= entry.end
        <= 1 << 56
      and 0 <= entry.plays < 1 << 32
      and 0 <= entry.share <= 100
  }
}

proof fn row_is_packed(origin: Int, entries: [Entry], index: Int) {
  require 0 <= index < entries.size

  spec gap = leb128.encoding(max(entries[index].start - last_start(origin, entries[..index]), 0))
  spec length = leb128.encoding(length_code(entries[index]))
  spec size = leb128.encoding(size_code(entries[index]))
  spec at = packing(origin, entries[..index]).size
  claim appears_at(packing(origin, entries), gap, at)
  claim appears_at(packing(origin, entries), length, at + gap.size)
  claim appears_at(packing(origin, entries), size, at + gap.size + length.size)
  claim packing(origin, entries[..index + 1]).size == at + gap.size + length.size + size.size
}

// The findings so far, with the first few of each kind of the new ones.
spec fn with_first(
  found: Found,
  more: Findings,
  skips: Int,
  replays: Int,
  departures: Int,
) -> Found {
  require 0 <= skips <= more.skips.size,
    0 <= replays <= more.replays.size,
    0 <= departures <= more.departures.size

  Found {
    skips: found.skips + more.skips[..skips],
    replays: found.replays + more.replays[..replays],
    departures: found.departures + more.departures[..departures],
  }
}

// The next finding of any kind can be listed next, if it doesn't start before the `latest` so far.
proof fn next_entry(
  entries: [Entry],
  found: Found,
  more: Findings,
  starts: [Int],
  start: Int,
  skips: Int,
  replays: Int,
  departures: Int,
  latest: Int,
) {
  require 0 <= skips <= more.skips.size,
    0 <= replays <= more.replays.size,
    0 <= departures <= more.departures.size
  require lists(entries, with_first(found, more, skips, replays, departures), starts)
  require every entry in entries { entry.start <= latest }
  claim if more.skips.get(skips) is some(skip) and latest <= start {
    lists(
      entries + [listing.skipped(skip, start)],
      with_first(found, more, skips + 1, replays, departures),
      starts + [start],
    )
  }

  claim if more.replays.get(replays) is some(pair) and latest <= pair.opening.second {
    lists(
      entries + [listing.stretch(:replay, pair)],
      with_first(found, more, skips, replays + 1, departures),
      starts,
    )
  }

  claim if more.departures.get(departures) is some(edge) and latest <= edge.second {
    lists(
      entries + [listing.departure(edge)],
      with_first(found, more, skips, replays, departures + 1),
      starts,
    )
  }
}

proof fn last_page_grows(pages: [Page], grown: [Page], entry: Entry) {
  require 0 < pages.size == grown.size, grown[..pages.size - 1] == pages[..pages.size - 1]
  require grown[pages.size - 1].entries == pages[pages.size - 1].entries + [entry]
  claim entries_of(grown) == entries_of(pages) + [entry]
}

proof fn one_more_page(pages: [Page], index: Int, widths: Widths) {
  require 0 <= index < pages.size
  claim listing.text_of(entries_of(pages[..index + 1]), widths)
    == listing.text_of(entries_of(pages[..index]), widths)
      + pages[index].entries.flat_map(entry => line_of(entry, widths))
  claim every entry in pages[index].entries { entries_of(pages).has(entry) }
}

spec fn line_size(entry: Entry, widths: Widths) -> Int {
  widths.total()
    + listing.clock(entry.start).size
    + 1
    + if entry.kind is :departure { 0 } else { listing.clock(entry.end).size + 1 }
}

proof fn clock_size(second: Int, latest: Int) {
  require 0 <= second <= latest
  claim listing.clock(second).size <= signed_decimal(latest / 3600).size + 6

  cells.larger_is_no_shorter(second / 3600, latest / 3600)
}

proof fn covered_fits(entry: Entry, largest: Largest) {
  require largest.covers(entry)

  spec latest = max(largest.start, largest.end)
  claim listing.fits(entry, largest.widths())
  claim line_size(entry, largest.widths())
    <= largest.widths().total() + 2 * (signed_decimal(latest / 3600).size + 7)

  cells.larger_is_no_shorter(entry.start, largest.start)
  cells.larger_is_no_shorter(entry.plays, largest.plays)
  clock_size(entry.start, latest)
  if entry.kind is not :departure {
    cells.larger_is_no_shorter(entry.end, largest.end)
    clock_size(entry.end, latest)
  }
}

pub proof fn all_pages(rows: Table) {
  claim rows.is_printed_as(rows.first_pages(rows.page_count()))

  prove every entry in rows.rows.entries() { listing.fits(entry, rows.rows.largest.widths()) } by {
    covered_fits(entry, rows.rows.largest)
  }
}
