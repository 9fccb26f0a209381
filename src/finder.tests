import random
import ./plain/troughs as plain_troughs
import ./rows {
  Row, accepted, any_audience, departure, of_kind, replay, rows_in, rows_of, rows_with_plays, skip,
  small_audience,
}
import ./shapes { counted, ramp, rough, stairs, steps }
import ./skips { Staged }

test "a dip is a skip, a bump is a replay and an unmatched fall is a departure" {
  plays = steps([(30, 1000), (60, 600), (500, 980), (20, 1200), (500, 970), (90, 300)])
  expect rows_in(plays) == [skip(30, 90), replay(590, 610), departure(1110)]
}

test "an unmatched rise has no label" { expect rows_in(steps([(60, 600), (500, 1000)])) == [] }

test "a fall that few come back from is a departure" {
  expect rows_in(steps([(60, 1000), (60, 400), (60, 500)])) == [departure(60)]
}

test "a dip inside a dip gives one skip, the deeper, and no departure" {
  deep_inside = steps([(100, 1000), (30, 900), (30, 500), (30, 900), (100, 1000)])
  expect rows_in(deep_inside) == [skip(130, 160)]
  deep_outside = steps([(100, 1000), (30, 600), (30, 500), (30, 600), (100, 1000)])
  expect rows_in(deep_outside) == [skip(100, 190)]
}

// Some leave for good at 100. Others drift off later, and come back.
test "a stretch that has about as many plays as what follows it isn't a skip" {
  watched = steps([(100, 1000), (each(170, 2000), 899)])
  plays = watched + ramp(90, 899, 800) + steps([(30, 800), (100, 900)])
  expect rows_in(plays) == [departure(100)]
}

test "a stretch that has about as many plays as what's before it isn't a replay" {
  watched = steps([(each(170, 2000), 901), (100, 800)])
  plays = steps([(100, 900), (30, 1000)]) + ramp(90, 1000, 901) + watched
  expect rows_in(plays) == [departure(plays.size - 100)]
}

test "a skip doesn't jump over minutes that everyone gradually came back for" {
  (side, top) = each((40, 30), (300, 500))
  watched = ramp(90, 600, 1000) + steps([(top, 1000)]) + ramp(90, 1000, 600)
  plays = steps([(100, 1000), (side, 600)]) + watched + steps([(side, 600), (100, 1000)])
  expect of_kind(:skip, rows_in(plays)) == []
}

test "a replay doesn't take in minutes that nobody replayed" {
  (side, bottom) = each((40, 30), (300, 500))
  ordinary = ramp(90, 1400, 1000) + steps([(bottom, 1000)]) + ramp(90, 1000, 1400)
  plays = steps([(100, 1000), (side, 1400)]) + ordinary + steps([(side, 1400), (100, 1000)])
  expect of_kind(:replay, rows_in(plays)) == []
}

test "a skip is found when some leave at once, and the rest over the next half minute" {
  plays = steps([(300, 1000), (1, 920)]) + ramp(30, 920, 600) + steps([(60, 600), (900, 1000)])
  expect rows_in(plays) == [skip(300, 391)]
}

test "those who give up in the first minute aren't counted with a skip among them" {
  var plays = ramp(70, 1000, 650) + steps([(2000, 650)])
  for edit total in plays[25..150] { total -= 100 }
  expect rows_in(plays) == [skip(25, 150)]
}

test "a finding has to move 5% of the audience" {
  expect rows_in(steps([(60, 1000), (60, 950)])) == [departure(60)]
  expect rows_in(steps([(60, 1000), (60, 951)])) == []
  expect rows_in(steps([(60, 1000), (60, 951), (60, 1000)])) == []
}

test "a skip whose rise is under 5% isn't a departure" {
  expect rows_in(steps([(60, 1000), (60, 945), (60, 985)])) == [skip(60, 120)]
}

test "everybody may skip, and the totals may be as large as they can be" {
  plays = steps([(60, 4294967295), (60, 0), (60, 4294967295)])
  expect rows_in(plays) == [skip(60, 120)]
}

test "an episode needs an average of min_plays" {
  plays = steps([(50, 250), (50, 100), (50, 250)])
  expect rows_in(plays, Options { min_plays: 200 }) == [skip(50, 100)]
  expect find(plays, Options { min_plays: 201 }) is none
}

test "one person's loop doesn't make an episode popular" {
  expect find(steps([(600, 5), (3, 4000), (600, 5)]), Options {}) is none
}

// A run of seconds that holds a level, or slides to it. Short runs make edges crowd each other.
data Stretch { seconds: u8, is_short: Bool, level: u32, slides: Bool }

fn curve_of(stretches: [Stretch]) -> List<u32> {
  var plays: List<u32> = [1000]
  for stretch in stretches {
    seconds = 1 + Int(stretch.seconds) % if stretch.is_short { 4 } else { 100 }
    from = if stretch.slides { plays[plays.size - 1] } else { stretch.level }
    plays += ramp(seconds, from, stretch.level)
  }

  plays
}

test "on any curve, the edges that findings use are distinct, and skips are apart" (
  stretches: List<Stretch>,
) {
  plays = curve_of(stretches)
  found = rows_in(plays, any_audience)
  seconds = found.map(row => row.start)
    + found.filter(row => row.kind is not :departure).map(row => row.end)
  expect Set.of(seconds).size == seconds.size
  expect seconds.all(second => 0 < second < plays.size)
  skips = of_kind(:skip, found)
  for i in 1..skips.size { expect skips[i - 1].end < skips[i].start }
}

test "a curve that never rises gives no skips or replays" (stretches: List<Stretch>) {
  options = Options { ..any_audience, with_stages: each(false, true) }
  found = rows_in(curve_of(stretches).sorted().reversed(), options)
  expect found.all(row => row.kind is :departure)
}

test "raw totals of any kind are handled" (plays: List<u32>, min_plays: u32) {
  expect (find(plays, Options { min_plays }) is none)
    == (plays.sum(n => Int(n)) < min_plays * plays.size)
}

test "on rough curves, the findings are those of the plain version" (seed: u32, size: u16) {
  plays = rough(seed, size % 3000)
  expect find(plays, small_audience) == plain.find(plays, small_audience)
}

test "it makes no difference where a long curve is cut" (seed: u32, piece_seconds: u16) {
  plays = rough(seed, 3000) + rough(seed / 2, 2000 + seed % 2000) + rough(seed / 4, 3000)
  expect find(plays, small_audience, piece_seconds: 100 + piece_seconds % 3000)
    == find(plays, small_audience)
}

test "seldom counted plays get the plain version's findings, wherever they're cut" (
  seed: u32,
  period: u8,
  piece_seconds: u16,
) {
  plays = counted(rough(seed, 4500), 2 + period % 12)
  expect find(plays, small_audience, piece_seconds: 500 + piece_seconds % 3000)
    == plain.find(plays, small_audience)
}

test "a dip that reaches over many windows is a departure" {
  plays = steps([(100, 1000), (9000, 600), (3000, 1000)])
  found = find(plays, Options {}, piece_seconds: each(700, 4096))
  expect rows_of(found) == [departure(100)]
}

// The dips take up nearly half of the curve, so many windows end inside one. The stretches between
// them are too long to be bumps.
test "the limit of five minutes is the same for a dip that reaches into the next window" {
  seconds = each(300, 301)
  plays = steps([(100, 1000)]) + steps([(seconds, 600), (650 - seconds, 1000)]).repeat(20)
  found = find(plays, Options {}, piece_seconds: each(700, 4096))
  falls = List.filled_by(20, i => 100 + 650 * i)
  expect rows_of(found)
    == falls.map(fall => if seconds == 300 { skip(fall, fall + 300) } else { departure(fall) })
}

// Each edge could pair with the one before it or the one after, and the last settles them all.
test "a chain of equal edges is paired as a whole, however it's cut" {
  chain = steps([(20, 1000), (20, 600)]).repeat(150) + steps([(each(0, 20), 1000)])
  plays = chain + steps([(100, 5000), (100, 90)]) + chain
  expect find(plays, Options {}, piece_seconds: 900) == plain.find(plays, Options {})
}

// The gaps are short, so that they often outscore the dips.
test "equal dips in a row are all skips, however many and long, and however they're cut" (
  seed: u32,
  with_stages: Bool,
) {
  var rng = random.new(seed), plays = steps([(40, 1000)]), expected = List<(Row, Int)>()
  (size, longest_gap) = (rng.between(50, 1000), rng.between(2, 40))
  for _ in 0..rng.between(2, 16) {
    seconds = rng.between(20, 300)
    expected.push((skip(plays.size, plays.size + seconds), size))
    plays += steps([(seconds, 1000 - size), (rng.between(1, longest_gap), 1000)])
  }

  plays += steps([(2100, 1000)])
  found = find(plays, Options { with_stages }, 700)
  expect rows_with_plays(found) == expected
}

test "a series of dips is paired afresh only if each fall could pair with the next rise" {
  start = steps([(40, 1000), (200, 600), (10, 1000), (200, 600), (10, 1000)])
  as_scored = [replay(240, 250), replay(450, 460), departure(40)]
  expect rows_in(start + steps([(300, 600), (600, 800)]))
    == [skip(40, 240), skip(250, 450), skip(460, 760)]
  expect rows_in(start + steps([(301, 600), (600, 800)])) == as_scored
  expect rows_in(start + steps([(300, 600), (600, 799)])) == as_scored
  expect rows_in(start + steps([(100, 600), (100, 580), (600, 1000)])) == as_scored
}

test "and only if its first fall is large enough to be a departure" {
  rest = steps([(10, 1020), (200, 950), (600, 990)])
  expect rows_in(steps([(40, 1000), (200, 950)]) + rest) == [skip(40, 240), skip(250, 450)]
  expect rows_in(steps([(40, 999), (200, 950)]) + rest) == [replay(240, 250)]
}

test "a series of uneven dips is paired as the plain version pairs it" (seed: u32) {
  var rng = random.new(seed), plays = steps([(40, 1000)])
  size = rng.between(30, 300)
  for _ in 0..12 {
    plays += steps([(rng.between(60, 330), 1000 - size - rng.below(size))])
    plays += steps([(rng.between(1, 20), 1000 - rng.below(size / 2))])
  }

  expect find(plays, Options {}, piece_seconds: 300) == plain.find(plays, Options {})
}

// A curve that's flat but for one dip or bump, whose edges move at least 5% of the plays.
data Clean { before: u16, level: u32, percent: u8, is_dip: Bool }

fn Clean.start(self) -> Int { 1 + Int(@before % 3000) }
fn Clean.high(self) -> Int { max(Int(@level), 200) }
fn Clean.size(self) -> Int { (@high() * (5 + @percent % 96)).ceil_div(100) }

fn Clean.rows(self, seconds: Int) -> List<(Row, Int)> {
  low = @high() - @size()
  (outer, inner) = if @is_dip { (@high(), low) } else { (low, @high()) }
  plays = steps([(@start(), outer), (seconds, inner), (3 + @before % 7, outer)])
  rows_with_plays(find(plays, any_audience, piece_seconds: 700))
}

// The proofs of these two stop short of the largest totals, which go through the plain edge finder.
test "a clean dip or bump of up to five minutes is found exactly, at any size, however it's cut" (
  shape: Clean,
  inside: u16,
) {
  seconds = 1 + Int(inside % 300)
  (start, end) = (shape.start(), shape.start() + seconds)
  row = if shape.is_dip { skip(start, end) } else { replay(start, end) }
  expect shape.rows(seconds) == [(row, shape.size())]
}

test "the fall of a longer one is a departure, and is all that's found" (
  shape: Clean,
  inside: u16,
) {
  seconds = 301 + Int(inside % 2700)
  fall = shape.start() + if shape.is_dip { 0 } else { seconds }
  expect shape.rows(seconds) == [(departure(fall), shape.size())]
}

// A level that's held for over five minutes.
data Plateau { extra_seconds: u8, level: u16 }

fn Plateau.part(self) -> (Int, Int) { (301 + Int(@extra_seconds), 1000 + Int(@level % 1000)) }

test "steps that are over five minutes from a skip, and from each other, don't change it" (
  earlier: List<Plateau>,
  host: Plateau,
  later: List<Plateau>,
  inside: u16,
  skipping: u16,
) {
  (seconds, level) = host.part()
  before = earlier.first_items(3).map(plateau => plateau.part()) + [(seconds, level)]
  after = [(seconds, level)] + later.first_items(3).map(plateau => plateau.part())
  dip = (1 + Int(inside % 300), level - 100 - skipping % 900)
  start = before.sum(part => part.0)
  end = start + dip.0

  var departures = List<Row>()
  for (origin, side) in [(0, steps(before)), (end, steps(after))] {
    for t in 1..side.size {
      if 100 * Int(side[t]) <= 95 * Int(side[t - 1]) { departures.push(departure(origin + t)) }
    }
  }

  expect rows_in(steps(before + [dip] + after)) == [skip(start, end)] + departures
}

// The edge is a slope of up to 40 seconds, with a step anywhere in it. Each of its two levels may
// be short by a change that's too faint to see, which is 2.5% of the plays.
test "an edge that's partly sharp and partly gradual is paired at its whole size" (
  slope_seconds: u8,
  slope_plays: u16,
  step_second: u8,
  step_plays: u16,
  is_dip: Bool,
  is_closing: Bool,
) {
  (seconds, sharp) = (1 + Int(slope_seconds) % 40, Int(step_plays) % 3000)
  size = sharp + 2000 + slope_plays % 4000
  var moved = ramp(seconds, 0, size - sharp)
  for edit total in moved[step_second % seconds..] { total += u32(sharp) }
  moved = steps([(600, 0)]) + moved + steps([(60, size), (600, 0)])
  if is_closing { moved.reverse() }

  plays = moved.map(total => if is_dip { 10_000 - total } else { u32(10_000 - size) + total })
  found = rows_with_plays(find(plays, Options {}))
  expect found.size == 1
  (row, moved_plays) = found[0]
  expect row.kind == if is_dip { :skip } else { :replay }
  expect size - 500 <= moved_plays <= size
}

test "a trough's edges are in no other finding" {
  plays = steps([(30, 700), (20, 1000), (45, 700), (60, 400), (400, 1000), (60, 300)])
  expect of_kind(:replay, rows_in(plays)) == [replay(30, 50)]
  expect rows_in(steps([(400, 700)]) + plays, Options { with_stages: true })
    == [skip(450, 495), skip(495, 555), departure(955)]
}

test "edges don't pair across a trough" {
  plays = steps([(400, 2000), (50, 1000), (20, 900), (20, 800), (50, 1000), (10, 960), (400, 2000)])
  expect of_kind(:skip, rows_in(plays)) == [skip(400, 550)]
  expect rows_in(plays, Options { with_stages: true })
    == [skip(450, 470), skip(470, 490), departure(400)]
}

test "a clean dip is part of a trough from second 0 if more come back than had started" {
  expect of_kind(:skip, rows_in(steps([(30, 1000), (60, 600), (400, 1052)]), Options {
    with_stages: true,
  })) == [skip(30, 90)]

  expect of_kind(:skip, rows_in(steps([(30, 1000), (60, 600), (400, 1053)]), Options {
    with_stages: true,
  })) == [skip(0, 30), skip(30, 90)]
}

test "with stages, the findings are the plain version's, wherever the curve is cut" (
  seed: u32,
  is_rough: Bool,
  piece_seconds: u16,
) {
  plays = if is_rough { rough(seed, 4000) } else { stairs(seed, 4000) }
  expect find(plays, Options { ..small_audience, with_stages: true }, 200 + piece_seconds % 3000)
    == plain.find(plays, Options { ..small_audience, with_stages: true })
}

test "an episode with no trough gets the same findings with stages as without" (
  seed: u32,
  size: u16,
) {
  plays = rough(seed, size % 3000)
  has_none = plain_troughs.find(plays, edges.find(plays, 20), 20).is_empty()
  expect not has_none
    or find(plays, Options { ..small_audience, with_stages: true }, 300)
      == find(plays, small_audience)
}

test "on any curve, a trough's skips are short, apart, and mostly 5% below a later second" (
  stretches: List<Stretch>,
  last_level: u32,
) {
  plays = curve_of(stretches) + steps([(400, last_level)])
  found = accepted(find(plays, Options { ..any_audience, with_stages: true }))
  for i, skip in found.skips {
    expect skip.end() < plays.size and skip.end() - skip.start() <= 300
    expect i == 0 or found.skips[i - 1].end() <= skip.start()
    :staged(Staged { start, end, trough_end, .. }) = skip else continue
    most = plays[trough_end..].max() else panic("a trough ends inside the episode")
    expect 2 * plays[start..end].count(total => 100 * Int(total) <= 95 * Int(most)) > end - start
  }
}
