// Tries each rule of a trough at its limit, here and in the plain version, and then how troughs fit
// in among a curve's other findings.
import ./finder { find }
import ./options { Options }
import ./plain/troughs as plain
import ./rows { accepted, any_audience, departure, of_kind, replay, rows_in, skip, small_audience }
import ./shapes { Stretch, curve_of, rough, steps }

// Takes the steps between the `parts` as the edges, and returns each skip's start, end and plays.
fn skips_of(
  parts: [(Int, Int)],
  later: [(Int, Int)] = [],
  min_plays: u32 = 200,
) -> List<(Size, Size, u32)> {
  skips_on(steps(parts + later), edges_of(parts), min_plays)
}

fn edges_of(parts: [(Int, Int)]) -> List<Edge> {
  List.filled_by(parts.size - 1, i => {
    second = parts[..i + 1].sum(part => part.0)
    Edge { second, before: u32(parts[i].1), after: u32(parts[i + 1].1) }
  })
}

fn skips_on(plays: [u32], found: [Edge], min_plays: u32) -> List<(Size, Size, u32)> {
  all = [stand_in_fall] + found
  window = Window { plays, origin: 0, start: 0, end: plays.size, is_last: true }
  staged = skips_among(
    all,
    all.count(edge => edge.direction() is :fall),
    window,
    min_plays,
    proof_only(plays),
  )
  expect staged == plain.find(plays, found, min_plays).flat_map(trough => trough.skips(plays))
  staged.map(skip => (skip.start, skip.end, skip.plays))
}

test "people may leave in steps or come back in steps, but two edges aren't a trough" {
  expect skips_of([(30, 1000), (45, 700), (60, 400), (600, 1000)])
    == [(30, 75, 300), (75, 135, 600)]
  expect skips_of([(30, 1000), (45, 400), (60, 700), (600, 1000)])
    == [(30, 75, 600), (75, 135, 300)]
  expect skips_of([(30, 1000), (45, 400), (600, 1000)]) == []
}

test "a trough from second 0 needs only a rise, and its base is its return" {
  expect skips_of([(45, 600), (400, 1000)]) == [(0, 45, 400)]
  expect skips_of([(45, 950), (400, 1000)]) == [(0, 45, 50)]
  expect skips_of([(45, 951), (400, 1000)]) == []
  expect skips_of([(40, 700), (60, 400), (400, 1000)]) == [(0, 40, 300), (40, 100, 600)]
}

test "a trough lasts at most 300 seconds" {
  expect skips_of([(60, 1000), (240, 700), (60, 400), (400, 1000)]).size == 2
  expect skips_of([(60, 1000), (241, 700), (60, 400), (400, 1000)]) == []
  expect skips_of([(300, 600), (400, 1000)]) == [(0, 300, 400)]
  expect skips_of([(301, 600), (400, 1000)]) == []
}

test "every depth is 5% of the base and of min_plays, below the lower of base and return" {
  expect skips_of([(400, 1000), (20, 850), (20, 400), (400, 900)])
    == [(400, 420, 50), (420, 440, 500)]
  expect skips_of([(400, 1000), (20, 851), (20, 400), (400, 900)]) == []
  expect skips_of([(400, 1000), (20, 950), (20, 400), (400, 1200)]).size == 2
  expect skips_of([(400, 1000), (20, 951), (20, 400), (400, 1200)]) == []
  expect skips_of([(45, 900), (400, 1000)], min_plays: 2000).size == 1
  expect skips_of([(45, 900), (400, 1000)], min_plays: 2001) == []
}

test "neither the drop nor the climb is over twice the other" {
  for (level, count) in [(699, 0), (700, 2), (1600, 2), (1601, 0)] {
    expect skips_of([(400, 1000), (20, 600), (20, 400), (400, level)]).size == count
  }
}

test "the audience stays above the middle of the last rise for 301 of the next 600 seconds" {
  expect skips_of([(45, 600), (301, 1000)]).size == 1
  expect skips_of([(45, 600), (300, 1000)]) == []
  expect skips_of([(45, 600), (300, 1000)], [(299, 800), (1, 801)]).size == 1
  expect skips_of([(45, 600), (300, 1000)], [(300, 800), (100, 1000)]) == []
}

test "the audience has to stay above every stage of a trough" {
  trough = [(400, 1000), (20, 900), (20, 400), (20, 1000)]
  expect skips_of(trough, [(600, 901)]).size == 2
  expect skips_of(trough, [(600, 900)]) == []
}

test "a stage's level is its median, or the higher of the middle two" {
  rise = Edge { second: 40, before: 600, after: 1000 }
  expect skips_on(steps([(20, 700), (20, 600), (400, 1000)]), [rise], 200) == [(0, 40, 300)]
  expect skips_on(steps([(19, 700), (21, 600), (400, 1000)]), [rise], 200) == [(0, 40, 400)]
}

// The audience drifts between the edges, so that there's a trough without the first and another
// without the last. All of them together would last too long.
test "the trough with the most edges is taken, and then the earliest" {
  plays = steps([(400, 1000), (150, 600), (50, 400), (150, 600), (700, 1000)])
  early = [
    Edge { second: 400, before: 1000, after: 600 },
    Edge { second: 550, before: 900, after: 400 },
    Edge { second: 600, before: 400, after: 900 },
  ]

  last = Edge { second: 750, before: 600, after: 1000 }
  expect skips_on(plays, early + [last], 200) == [(400, 550, 300), (550, 600, 500)]

  extra = Edge { second: 720, before: 560, after: 600 }
  expect skips_on(plays, early + [extra, last], 200) == [(550, 600, 500), (600, 750, 300)]
}

test "a stage of under 15 seconds is joined to the next skip, or left out if there's none" {
  expect skips_of([(30, 1000), (15, 700), (20, 400), (15, 700), (400, 1000)])
    == [(30, 45, 300), (45, 65, 600), (65, 80, 300)]
  expect skips_of([(30, 1000), (14, 700), (20, 400), (14, 700), (400, 1000)]) == [(30, 64, 600)]
  expect skips_of([(30, 1000), (20, 400), (14, 600), (20, 800), (400, 1000)])
    == [(30, 50, 600), (50, 84, 200)]
}

test "the deepest stage is a skip however short it is" {
  expect skips_of([(30, 1000), (20, 700), (1, 400), (400, 1000)]) == [(30, 50, 300), (50, 51, 600)]
}

test "skips that differ by under 5% of the base are all joined at once, and keep the least plays" {
  expect skips_of([(30, 1000), (20, 700), (20, 650), (400, 1000)]) == [(30, 50, 300), (50, 70, 350)]
  expect skips_of([(30, 1000), (20, 700), (20, 651), (20, 602), (400, 1000)]) == [(30, 90, 300)]
  expect skips_of([(30, 1000), (20, 602), (20, 651), (20, 700), (400, 1000)]) == [(30, 90, 300)]
}

test "everybody may skip a stage, and a trough's totals may be as large as they can be" {
  expect skips_of([(20, 2147483648), (20, 0), (400, 4294967295)])
    == [(0, 20, 2147483647), (20, 40, 4294967295)]
}

test "a trough's edges are in no other finding" {
  plays = steps([(30, 700), (20, 1000), (45, 700), (60, 400), (400, 1000), (60, 300)])
  expect of_kind(:replay, rows_in(plays)) == [replay(30, 50)]
  expect rows_in(steps([(400, 700)]) + plays, Options { with_stages: true })
    == [skip(450, 495), skip(495, 555), departure(955)]
}

test "edges don't pair across a trough" {
  plays = steps([(400, 2000), (50, 1000), (20, 900), (20, 800), (50, 1000), (10, 960), (400, 2000)])
  expect of_kind(:skip, rows_in(plays)) == [skip(400, 550)]
  expect rows_in(plays, Options { with_stages: true })
    == [skip(450, 470), skip(470, 490), departure(400)]
}

test "a clean dip is part of a trough from second 0 if more come back than had started" {
  expect of_kind(:skip, rows_in(steps([(30, 1000), (60, 600), (400, 1052)]), Options {
    with_stages: true,
  })) == [skip(30, 90)]

  expect of_kind(:skip, rows_in(steps([(30, 1000), (60, 600), (400, 1053)]), Options {
    with_stages: true,
  })) == [skip(0, 30), skip(30, 90)]
}

test "an episode with no trough gets the same findings with stages as without" (
  seed: u32,
  size: u16,
) {
  plays = rough(seed, size % 3000)
  has_none = plain.find(plays, edges.find(plays, 20), 20).is_empty()
  expect not has_none
    or find(plays, Options { ..small_audience, with_stages: true }, 300)
      == find(plays, small_audience)
}

test "on any curve, a trough's skips are short, apart, and mostly 5% below a later second" (
  stretches: List<Stretch>,
  last_level: u32,
) {
  plays = curve_of(stretches) + steps([(400, last_level)])
  found = accepted(find(plays, Options { ..any_audience, with_stages: true }))
  for i, skip in found.skips {
    expect skip.end() < plays.size and skip.end() - skip.start() <= 300
    expect i == 0 or found.skips[i - 1].end() <= skip.start()
    :staged(Staged { start, end, trough_end, .. }) = skip else continue
    most = plays[trough_end..].max() else panic("a trough ends inside the episode")
    expect 2 * plays[start..end].count(total => 100 * Int(total) <= 95 * Int(most)) > end - start
  }
}
