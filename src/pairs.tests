import ./plain/pairs as plain
import ./shapes { ramp, rough, steps }

fn ranges(plays: [u32]) -> List<(Int, Int)> {
  found = edges.find(plays, 200)
  var paired = List<(Int, Int)>()
  for i, partner in partners(found, candidates(plays, found)) {
    if i < partner { paired.push((found[i].second, found[partner].second)) }
  }

  paired
}

test "edges pair up if neither is more than twice the other" {
  expect ranges(steps([(100, 1000), (50, 600), (100, 800)])) == [(100, 150)]
  expect ranges(steps([(100, 1000), (50, 600), (100, 799)])).is_empty()
  expect ranges(steps([(100, 1000), (50, 1200), (100, 800)])) == [(100, 150)]
  expect ranges(steps([(100, 1000), (50, 1200), (100, 799)])).is_empty()
}

test "a short scene between two dips isn't a bump, even if its edges match best" {
  plays = steps([(100, 1000), (300, 690), (5, 990), (300, 690), (100, 980)])
  expect ranges(plays) == [(100, 400), (405, 705)]
}

test "an early departure doesn't take the rise of a later bump" {
  start = each(380, 1000)
  plays = steps([(100, 1000), (start - 100, 800), (20, 1000), (100, 810)])
  expect ranges(plays) == [(start, start + 20)]
}

test "a dip keeps its rise when a departure follows" {
  plays = steps([(100, 1000), (60, 700), (each(280, 900), 980), (100, 700)])
  expect ranges(plays) == [(100, 160)]
}

test "a departure inside a dip doesn't break it" {
  expect ranges(steps([(100, 1000), (30, 600), (30, 550), (100, 950)])) == [(100, 160)]
}

test "a small bump is found inside a dip" {
  nested = steps([(100, 1000), (30, 500), (20, 600), (30, 500), (100, 1000)])
  expect ranges(nested) == [(100, 180), (130, 150)]
}

test "of two dips that cross, the deeper is found" {
  crossing = steps([(100, 1000), (10, 900), (60, 500), (10, 600), (100, 1000)])
  expect ranges(crossing) == [(110, 180)]
}

test "a dip doesn't reach over a scene that the audience came back for" {
  plays = steps([(100, 1000), (50, 400), (10, 1000), (50, 400), (100, 1000)])
  found = edges.find(plays, 200)
  pairs = candidates(plays, found).map(link => link.pair(found))
  expect pairs.map(pair => pair.end() - pair.start()) == [50, 10, 50]
}

test "a fall isn't paired with a rise if the audience had drifted back long before" {
  (drift, rest) = each((100, 190), (900, 2000))
  plays = steps([(100, 1000)]) + ramp(drift, 700, 1000) + steps([(rest, 1000), (100, 1300)])
  expect edges.find(plays, 200).size == 2
  expect ranges(plays).is_empty()
}

test "on rough curves, the pairs are those that the plain version finds" (seed: u32, size: u16) {
  plays = rough(seed, size % 3000)
  expected = plain.find(plays, edges.find(plays, 200))
  expect ranges(plays) == expected.map(pair => (Int(pair.start()), Int(pair.end()))).sorted()
}

// The edges inside are far too small to pair with the dip's.
test "a pair has fewer than 32 other edges inside it" {
  wobble = steps([(9, 500), (9, 530)]).repeat(16)
  expect ranges(steps([(100, 1000)]) + wobble + steps([(100, 1000)])).has((100, 388))
  expect not ranges(steps([(100, 1000)]) + wobble + steps([(9, 500), (100, 1000)])).has((100, 397))
}

test "a dip reaches over a return of half of those who left, and no more" {
  expect ranges(steps([(100, 1000), (50, 600), (10, 800), (50, 600), (100, 1000)])).has((100, 210))
  expect not ranges(steps([(100, 1000), (50, 600), (10, 801), (50, 600), (100, 1000)]))
    .has((100, 210))
}
