import ./edges { Edge }
import ./finder
import ./options { Options }
import ./pairs { Pair }
import ./plain/leads as plain
import ./plain/report as plain_report
import ./rows { accepted, any_audience }
import ./shapes { rough, stairs, steps }
import ./skips { Staged }

fn starts_of(skips: [Skip], plays: [u32], lead: Lead) -> List<Size> {
  curve: ProofOnly<List<u32>> = proof_only(plays)
  List.filled_by(skips.size, i => shown_start(skips[i], skips[..i].last(), lead, plays, 0, curve))
}

test "skips start where the plain version starts them" (seed: u32, lead: Lead, with_stages: Bool) {
  plays = if seed % 2 == 0 { rough(seed, 2000) } else { stairs(seed, 2000) }
  found = accepted(finder.find(plays, Options { ..any_audience, with_stages }))
  expect starts_of(found.skips, plays, lead) == plain.starts(found.skips, plays, lead)
}

test "a lead stops before it makes a lapse of 30 seconds" {
  plays = steps([(60, 1000), (25, 850), (100, 600), (100, 1000)])
  fall = Edge { second: 60, before: 1000, after: 600 }
  rise = Edge { second: 185, before: 600, after: 1000 }
  expect starts_of([:dip(Pair { opening: fall, closing: rise })], plays, 10) == [56]
}

test "a trough's lead counts as skipped if it's 5% below a second soon after the trough" {
  (base, wait, start) = each((950, 74, 50), (951, 74, 51), (950, 75, 51))
  plays = steps([(60, base), (5, 700), (5, 400), (wait, 960), (600, 1000)])
  skip = Staged { start: 60, end: 70, trough_end: 70, plays: u32(base - 400), base: u32(base) }
  expect starts_of([:staged(skip)], plays, 10) == [start]
}

// Gives a Leader the findings that end in each `step` seconds, and no more plays than it's owed.
fn table_of(found: Findings, plays: [u32], lead: Lead, step: Size) -> Text {
  var leader = Leader.new(lead), settled = 0, known = 0
  for second in 1..=plays.size {
    if second % step != 0 and second < plays.size { continue }
    if found.skips.any(skip => skip.start() < second <= last_edge(skip)) { continue }
    if found.replays.any(pair => pair.start() < second <= pair.end()) { continue }

    leader.extend(plays[known..min(second + level_reach, plays.size)])
    leader.add(
      Findings {
        skips: found.skips.filter(skip => settled <= skip.start() < second),
        replays: found.replays.filter(pair => settled <= pair.start() < second),
        departures: found.departures.filter(edge => settled <= edge.second < second),
      },
      second,
    )

    (settled, known) = (second, min(second + level_reach, plays.size))
  }

  leader.finish().text().into_text_lossy()
}

fn last_edge(skip: Skip) -> Size {
  if skip is :staged(staged) { staged.trough_end } else { skip.end() }
}

test "the table is the plain version's, wherever the findings are cut" (
  seed: u32,
  lead: Lead,
  with_stages: Bool,
) {
  plays = if seed % 2 == 0 { rough(seed, 1500) } else { stairs(seed, 1500) }
  found = accepted(finder.find(plays, Options { ..any_audience, with_stages }))
  expect table_of(found, plays, lead, 1 + seed % 7)
    == plain_report.format(found, plain.starts(found.skips, plays, lead))
}

test "a skip goes before a departure that was settled earlier, unless they tie" {
  (lead, kinds) = each((6, "departure skip"), (7, "departure skip"), (8, "skip departure"))
  plays = steps([(100, 1000), (7, 850), (60, 350), (400, 850)])
  found = accepted(finder.find(plays, Options {}))
  lines = table_of(found, plays, lead, 1).lines()
  expect lines[1..].map(line => line.cut(' ').0).join(" ") == kinds
}

test "plays aren't kept once no skip can jump over them" {
  var leader = Leader.new(each(0, 10))
  for piece in 1..=20 {
    leader.extend(steps([(100, 1000)]))
    leader.add(Findings {}, 100 * piece)
    expect leader.plays.size == leader.lead
  }
}
