// Each test has a curve on either side of one threshold, in numbers of its own. It's tried as it
// is, which the vector code handles, and scaled up until only the plain code can.
import ./edges { Edge }
import ./rows { Row, any_audience, replay, rows_in, skip }
import ./shapes { ramp, rough, steps }
import ./vectors

// Returns each edge's second and levels.
fn edges_in(plays: [u32], is_huge: Bool) -> List<(Int, Int, Int)> {
  scale: u32 = if is_huge { 1 << 18 } else { 1 }
  scaled = plays.map(total => total * scale)
  expect (vectors.smooth(scaled) is none) == is_huge
  edges.find(scaled, 200 * scale).map(edge => {
    (Int(edge.second), Int(edge.before / scale), Int(edge.after / scale))
  })
}

fn seconds_in(plays: [u32], is_huge: Bool) -> List<Int> {
  edges_in(plays, is_huge).map(edge => edge.0)
}

// `level` plays, with `extra` more in every other second.
fn jitter(seconds: Size, level: Int, extra: Int) -> List<u32> {
  List.filled_by(seconds, t => u32(level + t % 2 * extra))
}

test "an edge has to move 2.5% of the plays" {
  is_huge = each(false, true)
  expect seconds_in(steps([(100, 4000), (100, 3900)]), is_huge) == [100]
  expect seconds_in(steps([(100, 4000), (100, 3901)]), is_huge) == []
}

// Only the finest width sees the jitter, or a dip this short and shallow.
test "an edge has to be over 8 times the noise" {
  is_huge = each(false, true)
  around = jitter(100, 4000, 15)
  expect seconds_in(around + [3894] + around.reversed(), is_huge) == [100, 101]
  expect seconds_in(around + [3895] + around.reversed(), is_huge) == []
}

// The jitter is in under half of each block, but in most of the seconds around the dip.
test "an edge has to be over 8 times the noise in the minute on each side" {
  is_huge = each(false, true)
  around = steps([(216, 1000)]) + jitter(40, 4000, 15)
  expect seconds_in(around + [3894] + around.reversed(), is_huge) == [216, 256, 257, 297]
  expect seconds_in(around + [3896] + around.reversed(), is_huge) == [216, 297]
}

// Goes between 4000 and `low` plays every `period` seconds.
fn wobble(period: Int, low: Int) -> List<u32> { steps([(period, 4000), (period, low)]).repeat(30) }

test "steps are noise if they come at least every 12 seconds" {
  is_huge = each(false, true)
  expect seconds_in(wobble(12, 3880), is_huge) == []
  expect seconds_in(wobble(13, 3880), is_huge).size == 59
}

test "steps that come every few seconds are noise if they're under 5%" {
  is_huge = each(false, true)
  expect seconds_in(wobble(5, 3801), is_huge) == []
  expect seconds_in(wobble(5, 3800), is_huge).size == 59
}

test "noise hides an edge in the next block of 128 seconds, and no further" {
  is_huge = each(false, true)
  noisy = jitter(257, 4000, 16)
  expect seconds_in(noisy + steps([(126, 4000), (1, 3880), (400, 4000)]), is_huge) == []
  expect seconds_in(noisy + steps([(128, 4000), (1, 3880), (400, 4000)]), is_huge) == [385, 386]
}

// Only the two widest smoothings see this ramp.
test "at wide smoothing, a block is 512 seconds" {
  is_huge = each(false, true)
  noisy = steps([(16, 1000), (16, 1022)]).repeat(32)
  fall = ramp(30, 1000, 880) + steps([(1500, 880)])
  expect seconds_in(noisy + steps([(450, 1000)]) + fall, is_huge) == []
  expect seconds_in(noisy + steps([(550, 1000)]) + fall, is_huge) == [1588]
}

test "a change of a minute is an edge, and a longer one is a slope" {
  is_huge = each(false, true)
  (before, after) = (steps([(2000, 0)]), steps([(2000, 7320)]))
  expect seconds_in(before + ramp(60, 0, 7320) + after, is_huge) == [2029]
  expect seconds_in(before + ramp(61, 0, 7320) + after, is_huge) == []
}

test "a flight of steps is a slope if it takes well over a minute" {
  is_huge = each(false, true)
  (count, expected) = each((12, 12), (18, 0))
  flight = steps(List.filled_by(count, i => (5, 9000 - 300 * i)))
  plays = steps([(900, 9000)]) + flight + steps([(900, 9000 - 300 * count)])
  expect seconds_in(plays, is_huge).size == expected
}

// The flight's other steps are of 400 plays.
test "a step on a slope has to be over twice as steep" {
  is_huge = each(false, true)
  (extra, expected) = each((401, 1), (400, 0))
  flight = List.filled_by(19, i => (8, 8000 - 400 * i - if i >= 9 { extra } else { 0 }))
  plays = steps([(900, 8000)] + flight + [(900, 800 - extra)])
  expect seconds_in(plays, is_huge).size == expected
}

test "steps within 4 seconds are one edge" {
  is_huge = each(false, true)
  expect seconds_in(steps([(100, 1000), (4, 900), (100, 600)]), is_huge) == [104]
  expect seconds_in(steps([(100, 1000), (5, 900), (100, 600)]), is_huge) == [100, 105]
}

// Two steps of 600 plays, between which the curve falls by `rate` in each of `seconds`, and then
// rests for `pause`.
fn lumps(seconds: Size, rate: Int, pause: Int = 0) -> List<u32> {
  low = 8400 - rate * seconds
  steps([(900, 9000), (1, 8400)])
    + ramp(seconds, 8400, low)
    + steps([(pause, low), (900, low - 600)])
}

test "steps are one edge if the trickle between them would match the smaller in a minute" {
  is_huge = each(false, true)
  expect edges_in(lumps(20, 10), is_huge) == [(910, 9000, 7600)]
  expect seconds_in(lumps(20, 9), is_huge) == [900, 921]
}

test "a trickle can pause for 7 seconds, and no longer" {
  is_huge = each(false, true)
  expect seconds_in(lumps(10, 100, 7), is_huge) == [905]
  expect seconds_in(lumps(10, 100, 8), is_huge) == [900, 919]
}

// Near that limit, the trickle counts as a slope.
test "steps aren't joined into an edge of over a minute" {
  is_huge = each(false, true)
  (seconds, expected) = each((45, 1), (59, 2))
  expect seconds_in(lumps(seconds, 100), is_huge).size == expected
}

// A tail that's part of the edge puts off the second by which half of it has happened.
test "an edge goes on while it's a quarter as steep as at its top" {
  is_huge = each(false, true)
  (before, after) = (steps([(300, 9000)]), steps([(300, 7800)]))
  expect seconds_in(before + ramp(1, 9000, 8600) + ramp(8, 8600, 7800) + after, is_huge) == [302]
  expect seconds_in(before + ramp(1, 9000, 8592) + ramp(8, 8592, 7800) + after, is_huge) == [300]
}

// The first change is too faint to be an edge.
test "a level is the median of 15 seconds" {
  is_huge = each(false, true)
  expect edges_in(steps([(100, 1010), (7, 1000), (100, 600)]), is_huge) == [(107, 1010, 600)]
  expect edges_in(steps([(100, 1010), (8, 1000), (100, 600)]), is_huge) == [(108, 1000, 600)]
  expect edges_in(steps([(100, 990), (7, 1000), (100, 600)]), is_huge) == [(107, 990, 600)]
}

test "an edge is measured past a slope beside it, unless that takes a minute" {
  is_huge = each(false, true)
  step = steps([(300, 9000), (1, 8000)])
  expect edges_in(step + ramp(52, 8000, 5400) + steps([(900, 5400)]), is_huge)
    == [(300, 9000, 5400)]
  expect edges_in(step + ramp(60, 8000, 5000) + steps([(900, 5000)]), is_huge)
    == [(300, 9000, 7650)]

  slope = steps([(300, 9000)]) + ramp(30, 9000, 7500) + [6500]
  expect edges_in(slope + ramp(22, 6500, 5400) + steps([(900, 5400)]), is_huge)
    == [(330, 9000, 5400)]
  expect edges_in(slope + ramp(30, 6500, 5000) + steps([(900, 5000)]), is_huge)
    == [(330, 7850, 6150)]
}

test "it takes 8 seconds beyond a level to see that the curve rests" {
  is_huge = each(false, true)
  fall = steps([(1, 8000)]) + ramp(20, 8000, 7000) + steps([(900, 7000)])
  expect edges_in(steps([(23, 9000)]) + fall, is_huge) == [(23, 9000, 7000)]
  expect edges_in(steps([(22, 9000)]) + fall, is_huge) == [(22, 9000, 7650)]
}

test "a huge total far away changes no edge" (seed: u32) {
  plays = rough(seed, 1200) + steps([(2400, 1000)])
  var with_huge = copy plays
  with_huge[plays.size - 1] = u32.max_value()
  expect edges.find(with_huge, 20, 0, 1200) == edges.find(plays, 20, 0, 1200)
}

// Returns the skips and the replays.
fn pairs_in(plays: [u32], is_huge: Bool) -> List<Row> {
  scale: u32 = if is_huge { 1 << 18 } else { 1 }
  rows_in(plays.map(total => total * scale), any_audience).filter(row => row.kind is not :departure)
}

test "a dip or a bump can last 300 seconds, and no longer" {
  is_huge = each(false, true)
  (inside, row) = each((600, skip(100, 400)), (1400, replay(100, 400)))
  expect pairs_in(steps([(100, 1000), (300, inside), (100, 1000)]), is_huge) == [row]
  expect pairs_in(steps([(100, 1000), (301, inside), (100, 1000)]), is_huge) == []
}

test "most of a dip or a bump is beyond its sides by over a quarter of its size" {
  is_huge = each(false, true)
  (depth, expected) = each((51, 1), (50, 0))
  dip = steps([(100, 1200), (160, 1000 - depth)]) + ramp(100, 1000 - depth, 800)
  expect pairs_in(dip + steps([(30, 800), (100, 1000)]), is_huge).size == expected
  bump = ramp(100, 1200, 1000 + depth) + steps([(160, 1000 + depth), (100, 800)])
  expect pairs_in(steps([(100, 1000), (30, 1200)]) + bump, is_huge).size == expected
}

// The slopes take 90 seconds to reach the middle of the fall, so they have no edges.
test "a dip or a bump can be half undone for 29 seconds, and no longer" {
  is_huge = each(false, true)
  (seconds, expected) = each((29, 1), (30, 0))
  (inside, undone) = each((600, 801), (1400, 1199))
  middle = (1000 + inside) / 2
  side = steps([(100, 1000), (each(10, 17, 39), inside)]) + ramp(90, inside, middle)
  expect pairs_in(side + steps([(seconds, undone)]) + side.reversed(), is_huge).size == expected
}

test "a shrinking audience doesn't undo a dip or a bump" {
  is_huge = each(false, true)
  (inside, row) =
    each((ramp(300, 900, 780), skip(100, 400)), (ramp(300, 1100, 980), replay(100, 400)))
  expect pairs_in(steps([(100, 1000)]) + inside + steps([(100, 880)]), is_huge) == [row]
}
