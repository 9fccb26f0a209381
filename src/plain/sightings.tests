import ../shapes { ramp, steps }

fn seen(plays: [u32], width: Size) -> List<Sighting> {
  sums: List<Sum> =
    List.filled_by(plays.size - width + 1, t => plays[t..t + width].sum(n => Int(n)))
  find(plays, sums, width, 200)
}

fn places(plays: [u32], width: Size) -> List<(Direction, Int)> {
  seen(plays, width).map(sighting => (sighting.direction, Int(sighting.second)))
}

test "a step is seen at its first new second, at every width" {
  plays = steps([(100, 1000), (60, 700), (200, 950)])
  expect places(plays, each(1, 2, 4, 8, 16)) == [(:fall, 100), (:rise, 160)]
}

test "a step is seen on either side of a block's end" {
  at = each(126..132)
  expect places(steps([(at, 1000), (300, 700)]), 1) == [(:fall, at)]
}

test "a ramp is one sighting, at its middle" {
  plays = steps([(100, 1000)]) + ramp(9, 1000, 550) + steps([(100, 550)])
  expect seen(plays, 1) == [Sighting { direction: :fall, first: 100, second: 104, last: 108 }]
}

test "a gentle ramp is only seen at a wider width" {
  plays = steps([(200, 1000)]) + ramp(15, 1000, 850) + steps([(200, 850)])
  expect places(plays, 1).is_empty()
  expect places(plays, 8) == [(:fall, 207)]
}

test "a fall that takes minutes isn't seen" {
  plays = steps([(2000, 9000)]) + ramp(120, 9000, 3000) + steps([(2000, 3000)])
  expect places(plays, each(1, 2, 4, 8, 16)).is_empty()
}

test "steps a few seconds apart are one edge, which is placed at the larger" {
  expect places(steps([(100, 1000), (4, 900), (100, 600)]), 1) == [(:fall, 104)]
  expect places(steps([(100, 1000), (5, 900), (100, 600)]), 1) == [(:fall, 100), (:fall, 105)]
}

test "a step has to stand out from the noise around it" {
  jitter = List.filled_by(300, t => u32(1000 + t % 2 * 50))
  plays = jitter + jitter.map(total => total - 200) + steps([(300, 800), (300, 700)])
  expect places(plays, 1) == [(:fall, 900)]
  expect places(plays, 2) == [(:fall, 600), (:fall, 900)]
  expect places(plays, 8) == [(:fall, 300), (:fall, 600), (:fall, 900)]
}

test "a handful of plays isn't an edge, however few are left" {
  expect places(steps([(50, 8), (50, 4)]), each(1, 4)).is_empty()
}

test "noise isn't seen as edges where it shares a block with a longer quiet stretch" {
  jitter = List.filled_by(300, t => u32(1000 + t % 2 * 50))
  expect places(jitter + steps([(200, 0)]), 1) == [(:fall, 300)]
  expect places(steps([(200, 0)]) + jitter, 1) == [(:rise, 200)]
}
