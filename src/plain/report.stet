// The plain version of ../report, which makes a Text of every cell.
import unicode
import ../findings { Findings }
import ../pairs { Pair }
import ../skips { Skip, Staged }

type Kind = skip | replay | departure

// A departure has no end, since those who left don't come back.
data Row { kind: Kind, start: Size, end: Size?, plays: Int, whole: u32 }

// `starts` has the second that each skip is shown from.
pub fn format(found: Findings, starts: [Size]) -> Text {
  var rows = found.skips.map(skip => skipped(skip))
  rows += found.replays.map(pair => stretch(:replay, pair))
  rows += found.departures.map(fall => {
    Row { kind: :departure, start: fall.second, end: none, plays: fall.size(), whole: fall.before }
  })

  // The sort is stable, so rows that come to tie keep the order that they had.
  rows.sort_by_int(row => row.start)
  var skips: Size = 0
  for edit row in rows {
    if row.kind is not :skip { continue }
    row.start = starts[skips]
    skips += 1
  }

  rows.sort_by_int(row => row.start)
  var lines: List<List<Text>> = [["kind", "start", "end", "plays", "share", "time"]]
  for row in rows { lines.push(row.cells()) }
  unicode.format_table(lines, [:left, :right, :right, :right, :right, :left])
}

fn skipped(skip: Skip) -> Row {
  match skip {
    :dip(pair) => stretch(:skip, pair)
    :staged(Staged { start, end, plays, base, .. }) => Row {
      kind: :skip,
      start,
      end,
      plays,
      whole: base,
    }
  }
}

fn stretch(kind: Kind, pair: Pair) -> Row {
  whole = pair.opening.higher_level()
  Row { kind, start: pair.start(), end: pair.end(), plays: pair.size(), whole }
}

fn Row.cells(self) -> List<Text> {
  start = @start
  (end, time) = match @end {
    some(second) => ("{second}", "{clock(start)}-{clock(second)}")
    none => ("-", clock(start))
  }

  [@kind.name, "{start}", end, "{@plays}", "{percent(@plays, @whole)}%", time]
}

// Rounds to the nearest whole number.
fn percent(part: Int, whole: u32) -> Int { (100 * part + whole / 2) / whole }

fn clock(second: Size) -> Text {
  minute = second / 60
  rest = (second % 60).zero_pad(2)
  if minute < 60 { "{minute}:{rest}" } else { "{minute / 60}:{(minute % 60).zero_pad(2)}:{rest}" }
}

expect [0, 59, 60, 3599, 3600, 36061].map(second => clock(second))
  == ["0:00", "0:59", "1:00", "59:59", "1:00:00", "10:01:01"]

expect [percent(1, 3), percent(2, 3), percent(1, 200), percent(7, 7)] == [33, 67, 1, 100]
