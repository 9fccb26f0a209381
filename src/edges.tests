import random
import ./plain/background
import ./shapes { counted, ramp, rough, steps }

fn edge(second: Size, before: u32, after: u32) -> Edge { Edge { second, before, after } }

test "edges that smoothing blurs together are told apart, and measured separately" {
  plays = steps([(300, 1000), (8, 800), (1, 500), (300, 900)])
  expect find(plays, 200) == [edge(300, 1000, 800), edge(308, 800, 500), edge(309, 500, 900)]
}

test "an edge that only a wide smoothing shows is kept, and measured outside its ramp" {
  plays = steps([(200, 1000)]) + ramp(15, 1000, 850) + steps([(200, 850)])
  expect find(plays, 200) == [edge(207, 1000, 850)]
}

test "an edge is followed down to where it's sharpest" {
  plays = steps([(300, 1000)]) + ramp(12, 1000, 880) + steps([(300, 780)])
  expect plain.at_each_width(plays, 200)[4].map(sighting => sighting.second) == [309]
  expect find(plays, 200).map(found => found.second) == [312]
}

test "edges are found at the very start and end" {
  plays = steps([(1, 1000), (50, 600), (1, 900)])
  expect find(plays, 200) == [edge(1, 1000, 600), edge(51, 600, 900)]
}

test "a flat curve of any length has no edges" {
  expect find(steps([(each(0..70), each(0, 4294967295))]), 200).is_empty()
}

test "a steady decline has no edges, however steep" {
  expect find(ramp(each(20, 100, 3000), 90_000, 0), 200).is_empty()
}

test "a steady decline that's seldom counted has no edges, whether or not it ends the episode" {
  plays = steps([(900, 10_000)]) + ramp(each(120, 121, 183), 10_000, 2000)
  expect find(counted(plays + steps([(each(0, 900), 2000)]), each(2, 5, 10)), 200).is_empty()
}

// Whether a step has five others in the 64 seconds on one side, and the curve keeps going its way
// for over a minute. That's just how a seldom counted slope looks.
fn is_in_flight(step: Edge, all: [Edge], plays: [u32]) -> Bool {
  [-1, 1].any(side => all.count(other => 0 < side * (other.second - step.second) <= 64) >= 5)
    and background.slope_at(plays, step.second, step.direction() is :rise) > 0
}

// It's at least 5 seconds long, and any two levels differ by more than 2.5%.
data Plateau { extra_seconds: u8, level: u8 }

fn Plateau.part(self) -> (Int, Int) { (5 + Int(@extra_seconds), 100 * Int(@level % 30)) }

data Staircase { true_edges: List<Edge>, in_flights: List<Edge>, found: List<Edge> }

fn Staircase.of(parts: [(Int, Int)]) -> Staircase {
  plays = steps([(300, 1000)] + parts)
  var true_edges = List<Edge>()
  for t in 1..plays.size {
    if plays[t] != plays[t - 1] { true_edges.push(edge(t, plays[t - 1], plays[t])) }
  }

  in_flights = true_edges.filter(step => is_in_flight(step, true_edges, plays))
  Staircase { true_edges, in_flights, found: find(plays, 200) }
}

// A level is taken up to 75 seconds from its edge, so a step that's missed can change those nearer.
fn Staircase.away_from_flights(self, all: [Edge]) -> List<Edge> {
  all.filter(one => @in_flights.all(step => (step.second - one.second).abs() > 75))
}

test "every step of a staircase is found exactly, away from any flight that may be a slope" (
  plateaus: List<Plateau>,
) {
  stairs = Staircase.of(plateaus.map(plateau => plateau.part()))
  expect stairs.away_from_flights(stairs.found) == stairs.away_from_flights(stairs.true_edges)
  for step in stairs.true_edges {
    expect stairs.in_flights.has(step) or stairs.found.any(one => one.second == step.second)
  }
}

// Generated staircases seldom have a flight, so this gives each one.
test "the steps before and after a flight keep their levels, and gain no other edges" (
  earlier: List<Plateau>,
  later: List<Plateau>,
  extra_seconds: u8,
  is_rising: Bool,
) {
  var flight =
    List.filled_by(20, i => Plateau { extra_seconds: extra_seconds % 8, level: u8(25 - i) })
  if is_rising { flight.reverse() }
  plateaus = earlier.first_items(4) + flight + later.first_items(4)
  stairs = Staircase.of(plateaus.map(plateau => plateau.part()))
  expect stairs.away_from_flights(stairs.found) == stairs.away_from_flights(stairs.true_edges)
}

test "a cluster of steps that go both ways isn't a slope" {
  plays = steps([(300, 1000), (5, 100), (5, 0), (16, 600), (6, 0), (7, 600), (5, 500), (27, 0)])
  expect find(plays, 200).map(found => found.second) == [300, 305, 310, 326, 332, 339, 344]
}

test "on rough curves, the edges are those that the plain version finds" (seed: u32, size: u16) {
  plays = rough(seed, size % 3000)
  min_plays: u32 = if seed % 4 == 0 { 0 } else { 200 }
  expect find(plays, min_plays) == plain.find(plays, min_plays)
}

test "a small audience that comes and goes in lumps gets the plain version's edges" (
  seed: u32,
  start: u8,
) {
  var rng = random.new(seed), plays = steps([(200, 1000)]), level = 1000
  for _ in 0..4 {
    sign = if level < 1000 { 1 } else { -1 }
    for _ in 0..rng.below(80) {
      level = max(level + sign * rng.below(if rng.chance(0.15) { 70 } else { 6 }), 0)
      plays.push(u32(level))
    }

    plays += steps([(rng.below(200), level)])
  }

  expected = plain.find(plays, 200)
  expect find(plays, 200) == expected
  expect find(plays, 200, 500 + Int(start)) == expected.filter(e => e.second >= 500 + Int(start))
}

test "a coarse edge gives way to a finer one at its second that goes the other way" {
  plays = steps([(300, 1000)]) + ramp(21, 1000, 790) + steps([(300, 790)])
  spiked = List.filled_by(plays.size, t => if t >= 310 { plays[t] + 36 } else { plays[t] })
  expect find(spiked, 200) == plain.find(spiked, 200)
}

test "the edges in a part of a curve are those of the whole" (seed: u32, start: u16, seconds: u8) {
  plays = rough(seed, 1500)
  (from, until) = (Int(start % 1500), Int(start % 1500) + seconds)
  expect find(plays, 20, from, until) == find(plays, 20).filter(e => from <= e.second < until)
}
