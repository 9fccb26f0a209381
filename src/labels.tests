// Tests which rows a curve's edges are given.
import ./finder { find }
import ./options { Options }
import ./rows { Row, any_audience, departure, of_kind, replay, rows_in, rows_with_plays, skip }
import ./shapes { Stretch, curve_of, ramp, steps }

test "a dip is a skip, a bump is a replay and an unmatched fall is a departure" {
  plays = steps([(30, 1000), (60, 600), (500, 980), (20, 1200), (500, 970), (90, 300)])
  expect rows_in(plays) == [skip(30, 90), replay(590, 610), departure(1110)]
}

test "an unmatched rise has no label" { expect rows_in(steps([(60, 600), (500, 1000)])) == [] }

test "a fall that few come back from is a departure" {
  expect rows_in(steps([(60, 1000), (60, 400), (60, 500)])) == [departure(60)]
}

test "a dip inside a dip gives one skip, the deeper, and no departure" {
  deep_inside = steps([(100, 1000), (30, 900), (30, 500), (30, 900), (100, 1000)])
  expect rows_in(deep_inside) == [skip(130, 160)]
  deep_outside = steps([(100, 1000), (30, 600), (30, 500), (30, 600), (100, 1000)])
  expect rows_in(deep_outside) == [skip(100, 190)]
}

// Some leave for good at 100. Others drift off later, and come back.
test "a stretch that has about as many plays as what follows it isn't a skip" {
  watched = steps([(100, 1000), (each(170, 2000), 899)])
  plays = watched + ramp(90, 899, 800) + steps([(30, 800), (100, 900)])
  expect rows_in(plays) == [departure(100)]
}

test "a stretch that has about as many plays as what's before it isn't a replay" {
  watched = steps([(each(170, 2000), 901), (100, 800)])
  plays = steps([(100, 900), (30, 1000)]) + ramp(90, 1000, 901) + watched
  expect rows_in(plays) == [departure(plays.size - 100)]
}

test "a skip doesn't jump over minutes that everyone gradually came back for" {
  (side, top) = each((40, 30), (300, 500))
  watched = ramp(90, 600, 1000) + steps([(top, 1000)]) + ramp(90, 1000, 600)
  plays = steps([(100, 1000), (side, 600)]) + watched + steps([(side, 600), (100, 1000)])
  expect of_kind(:skip, rows_in(plays)) == []
}

test "a replay doesn't take in minutes that nobody replayed" {
  (side, bottom) = each((40, 30), (300, 500))
  ordinary = ramp(90, 1400, 1000) + steps([(bottom, 1000)]) + ramp(90, 1000, 1400)
  plays = steps([(100, 1000), (side, 1400)]) + ordinary + steps([(side, 1400), (100, 1000)])
  expect of_kind(:replay, rows_in(plays)) == []
}

test "a skip is found when some leave at once, and the rest over the next half minute" {
  plays = steps([(300, 1000), (1, 920)]) + ramp(30, 920, 600) + steps([(60, 600), (900, 1000)])
  expect rows_in(plays) == [skip(300, 391)]
}

test "those who give up in the first minute aren't counted with a skip among them" {
  var plays = ramp(70, 1000, 650) + steps([(2000, 650)])
  for edit total in plays[25..150] { total -= 100 }
  expect rows_in(plays) == [skip(25, 150)]
}

test "a finding has to move 5% of the audience" {
  expect rows_in(steps([(60, 1000), (60, 950)])) == [departure(60)]
  expect rows_in(steps([(60, 1000), (60, 951)])) == []
  expect rows_in(steps([(60, 1000), (60, 951), (60, 1000)])) == []
}

test "a skip whose rise is under 5% isn't a departure" {
  expect rows_in(steps([(60, 1000), (60, 945), (60, 985)])) == [skip(60, 120)]
}

test "everybody may skip, and the totals may be as large as they can be" {
  plays = steps([(60, 4294967295), (60, 0), (60, 4294967295)])
  expect rows_in(plays) == [skip(60, 120)]
}

test "on any curve, the edges that findings use are distinct, and skips are apart" (
  stretches: List<Stretch>,
) {
  plays = curve_of(stretches)
  found = rows_in(plays, any_audience)
  seconds = found.map(row => row.start)
    + found.filter(row => row.kind is not :departure).map(row => row.end)
  expect Set.of(seconds).size == seconds.size
  expect seconds.all(second => 0 < second < plays.size)
  skips = of_kind(:skip, found)
  for i in 1..skips.size { expect skips[i - 1].end < skips[i].start }
}

test "a curve that never rises gives no skips or replays" (stretches: List<Stretch>) {
  options = Options { ..any_audience, with_stages: each(false, true) }
  found = rows_in(curve_of(stretches).sorted().reversed(), options)
  expect found.all(row => row.kind is :departure)
}

// A curve that's flat but for one dip or bump, whose edges move at least 5% of the plays.
data Clean { before: u16, level: u32, percent: u8, is_dip: Bool }

fn Clean.start(self) -> Int { 1 + Int(@before % 3000) }
fn Clean.high(self) -> Int { max(Int(@level), 200) }
fn Clean.size(self) -> Int { (@high() * (5 + @percent % 96)).ceil_div(100) }

fn Clean.rows(self, seconds: Int) -> List<(Row, Int)> {
  low = @high() - @size()
  (outer, inner) = if @is_dip { (@high(), low) } else { (low, @high()) }
  plays = steps([(@start(), outer), (seconds, inner), (3 + @before % 7, outer)])
  rows_with_plays(find(plays, any_audience, piece_seconds: 700))
}

// The proofs of these two stop short of the largest totals, which go through the plain edge finder.
test "a clean dip or bump of up to five minutes is found exactly, at any size, however it's cut" (
  shape: Clean,
  inside: u16,
) {
  seconds = 1 + Int(inside % 300)
  (start, end) = (shape.start(), shape.start() + seconds)
  row = if shape.is_dip { skip(start, end) } else { replay(start, end) }
  expect shape.rows(seconds) == [(row, shape.size())]
}

test "a clean dip or bump of over five minutes gives only a departure, at its fall" (
  shape: Clean,
  inside: u16,
) {
  seconds = 301 + Int(inside % 2700)
  fall = shape.start() + if shape.is_dip { 0 } else { seconds }
  expect shape.rows(seconds) == [(departure(fall), shape.size())]
}

// A level that's held for over five minutes.
data Plateau { extra_seconds: u8, level: u16 }

fn Plateau.part(self) -> (Int, Int) { (301 + Int(@extra_seconds), 1000 + Int(@level % 1000)) }

test "steps that are over five minutes from a skip, and from each other, don't change it" (
  earlier: List<Plateau>,
  host: Plateau,
  later: List<Plateau>,
  inside: u16,
  skipping: u16,
) {
  (seconds, level) = host.part()
  before = earlier.first_items(3).map(plateau => plateau.part()) + [(seconds, level)]
  after = [(seconds, level)] + later.first_items(3).map(plateau => plateau.part())
  dip = (1 + Int(inside % 300), level - 100 - skipping % 900)
  start = before.sum(part => part.0)
  end = start + dip.0

  var departures = List<Row>()
  for (origin, side) in [(0, steps(before)), (end, steps(after))] {
    for t in 1..side.size {
      if 100 * Int(side[t]) <= 95 * Int(side[t - 1]) { departures.push(departure(origin + t)) }
    }
  }

  expect rows_in(steps(before + [dip] + after)) == [skip(start, end)] + departures
}

// The edge is a slope of up to 40 seconds, with a step anywhere in it. Each of its two levels may
// be short by a change that's too faint to see, which is 2.5% of the plays.
test "an edge that's partly sharp and partly gradual is paired at its whole size" (
  slope_seconds: u8,
  slope_plays: u16,
  step_second: u8,
  step_plays: u16,
  is_dip: Bool,
  is_closing: Bool,
) {
  (seconds, sharp) = (1 + Int(slope_seconds) % 40, Int(step_plays) % 3000)
  size = sharp + 2000 + slope_plays % 4000
  var moved = ramp(seconds, 0, size - sharp)
  for edit total in moved[step_second % seconds..] { total += u32(sharp) }
  moved = steps([(600, 0)]) + moved + steps([(60, size), (600, 0)])
  if is_closing { moved.reverse() }

  plays = moved.map(total => if is_dip { 10_000 - total } else { u32(10_000 - size) + total })
  found = rows_with_plays(find(plays, Options {}))
  expect found.size == 1
  (row, moved_plays) = found[0]
  expect row.kind == if is_dip { :skip } else { :replay }
  expect size - 500 <= moved_plays <= size
}
