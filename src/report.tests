import ./plain/report as plain
import ./skips { Staged }

// Each number is `bits` long at most, so that every width of a column comes up.
data Sketch {
  kind: Kind,
  gap: u64,
  seconds: u64,
  high: u32,
  low: u32,
  bits: u8,
  is_staged: Bool = false,
}

fn findings_of(sketches: [Sketch]) -> Findings {
  var found = Findings {}, second = 0
  for sketch in sketches {
    limit = u64(1) << (sketch.bits % 42)
    second += 1 + Int(sketch.gap % limit)
    end = second + 1 + Int(sketch.seconds % limit % 300)
    high = max(u32(sketch.high % limit), 1)
    low = sketch.low % high
    fall = Edge { second, before: high, after: low }
    rise = Edge { second, before: low, after: high }
    match sketch.kind {
      :skip => found.skips.push(
        if sketch.is_staged {
          :staged(Staged { start: second, end, trough_end: end, plays: high - low, base: high })
        } else {
          :dip(Pair { opening: fall, closing: Edge { ..rise, second: end } })
        }
      )
      :replay => found.replays.push(Pair { opening: rise, closing: Edge { ..fall, second: end } })
      :departure => found.departures.push(fall)
    }
  }

  found
}

// Moves each skip back by `lead` seconds, or as far as second 0.
fn starts_of(found: Findings, lead: Size) -> List<Size> {
  found.skips.map(skip => max(skip.start() - lead, 0))
}

fn text_of(found: Findings, starts: [Size]) -> Text {
  var rows = Table.new()
  rows.add(found, starts)
  rows.text().into_text_lossy()
}

test "the table is the one that the plain version lays out" (sketches: List<Sketch>) {
  found = findings_of(sketches.first_items(100))
  starts = starts_of(found, each(0, 1, 10))
  expect text_of(found, starts) == plain.format(found, starts)
}

test "the pages of a long table line up" {
  found = findings_of(List.filled_by(3000, i => {
    n = u32(i)
    Sketch { kind: Kind.all[i % 3], gap: n % 61, seconds: n, high: n * n, low: n, bits: 30 }
  }))

  starts = starts_of(found, each(0, 10))
  var rows = Table.new()
  rows.add(found, starts)
  expect rows.least_size() <= rows.text().size
  expect rows.page_count() > 2 and rows.text().into_text_lossy() == plain.format(found, starts)
}
