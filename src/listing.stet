// What the table says of some findings, byte for byte. Only claims use this.
import ./edges { Edge }
import ./pairs { Pair }
import ./report { Kind, Widths }
import ./rules { Found, moved_by, size_of }
import ./skips { Skip }

// A departure's `end` is its `start`, and isn't shown.
pub spec data Entry { kind: Kind, start: Int, end: Int, plays: Int, share: Int }

// Whether there's an entry for each finding and no other, in order of time. `starts` has the second
// that each skip is shown from.
pub spec fn lists(entries: [Entry], found: Found, starts: [Int]) -> Bool {
  are_shown_from(entries.filter(entry => entry.kind is :skip), found.skips, starts)
    and entries.filter(entry => entry.kind is :replay)
      == found.replays.map(pair => stretch(:replay, pair))
    and entries.filter(entry => entry.kind is :departure)
      == found.departures.map(edge => departure(edge))
    and every j in 0..entries.size {
      every i in 0..j { entries[i].start <= entries[j].start }
    }
}

pub spec fn are_shown_from(entries: [Entry], skips: [Skip], starts: [Int]) -> Bool {
  entries.size == skips.size == starts.size
    and every i, skip in skips { entries[i] == skipped(skip, starts[i]) }
}

pub spec fn skipped(skip: Skip, start: Int) -> Entry {
  match skip {
    :dip(pair) => Entry { ..stretch(:skip, pair), start }
    :staged(staged) => Entry {
      kind: :skip,
      start,
      end: staged.end,
      plays: staged.plays,
      share: percentage(staged.plays, staged.base),
    }
  }
}

pub spec fn stretch(kind: Kind, pair: Pair) -> Entry {
  plays = moved_by(pair)
  Entry {
    kind,
    start: pair.opening.second,
    end: pair.closing.second,
    plays,
    share: share_of(plays, pair.opening),
  }
}

pub spec fn departure(edge: Edge) -> Entry {
  plays = size_of(edge)
  Entry {
    kind: :departure,
    start: edge.second,
    end: edge.second,
    plays,
    share: share_of(plays, edge),
  }
}

// As a percentage of the edge's higher side.
pub spec fn share_of(plays: Int, edge: Edge) -> Int {
  percentage(plays, max(edge.before, edge.after))
}

// To the nearest whole number.
pub spec fn percentage(plays: Int, whole: Int) -> Int {
  require whole > 0

  (100 * plays + whole / 2) / whole
}

pub spec fn text_of(entries: [Entry], widths: Widths) -> [u8] {
  heading(widths) + entries.flat_map(entry => line_of(entry, widths))
}

pub spec fn heading(widths: Widths) -> [u8] {
  "kind".bytes
    + repeated_byte(' ', widths.kind - 4)
    + aligned("start", 2 + widths.start)
    + aligned("end", 2 + widths.end)
    + aligned("plays", 2 + widths.plays)
    + "  share  time\n".bytes
}

pub spec fn line_of(entry: Entry, widths: Widths) -> [u8] {
  opaque

  Entry { kind, start, end, plays, share } = entry
  kind.name.bytes
    + repeated_byte(' ', widths.kind - kind.name.size)
    + aligned(signed_decimal(start), 2 + widths.start)
    + aligned(if kind is :departure { "-".bytes } else { signed_decimal(end) }, 2 + widths.end)
    + aligned(signed_decimal(plays), 2 + widths.plays)
    + aligned(signed_decimal(share), 6)
    + "%  ".bytes
    + clock(start)
    + (if kind is :departure { [] } else { "-".bytes + clock(end) })
    + "\n".bytes
}

// Whether its cells are no wider than their columns, so that there are spaces between them.
pub spec fn fits(entry: Entry, widths: Widths) -> Bool {
  entry.kind.name.size <= widths.kind
    and signed_decimal(entry.start).size <= widths.start
    and (entry.kind is :departure or signed_decimal(entry.end).size <= widths.end)
    and signed_decimal(entry.plays).size <= widths.plays
    and 0 <= entry.share <= 100
}

pub spec fn aligned(cell: [u8], width: Int) -> [u8] { repeated_byte(' ', width - cell.size) + cell }

// M:SS, or H:MM:SS from an hour on.
pub spec fn clock(second: Int) -> [u8] {
  if second < 3600 {
    signed_decimal(second / 60) + sixtieths(second)
  } else {
    signed_decimal(second / 3600) + sixtieths(second / 60) + sixtieths(second)
  }
}

pub spec fn sixtieths(count: Int) -> [u8] {
  left = count.abs() % 60
  [':', u8('0' + left / 10), u8('0' + left % 10)]
}
