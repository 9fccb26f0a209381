// Tests which episodes are turned down, and that it makes no difference where a curve is cut.
import ./rows { departure, rows_in, rows_of, skip, small_audience }
import ./shapes { counted, rough, stairs, steps }

test "an episode needs an average of min_plays" {
  plays = steps([(50, 250), (50, 100), (50, 250)])
  expect rows_in(plays, Options { min_plays: 200 }) == [skip(50, 100)]
  expect find(plays, Options { min_plays: 201 }) is none
}

test "one person's loop doesn't make an episode popular" {
  expect find(steps([(600, 5), (3, 4000), (600, 5)]), Options {}) is none
}

test "raw totals of any kind are handled" (plays: List<u32>, min_plays: u32) {
  expect (find(plays, Options { min_plays }) is none)
    == (plays.sum(n => Int(n)) < min_plays * plays.size)
}

test "on rough curves, the findings are those of the plain version" (seed: u32, size: u16) {
  plays = rough(seed, size % 3000)
  expect find(plays, small_audience) == plain.find(plays, small_audience)
}

test "it makes no difference where a long curve is cut" (seed: u32, piece_seconds: u16) {
  plays = rough(seed, 3000) + rough(seed / 2, 2000 + seed % 2000) + rough(seed / 4, 3000)
  expect find(plays, small_audience, piece_seconds: 100 + piece_seconds % 3000)
    == find(plays, small_audience)
}

test "seldom counted plays get the plain version's findings, wherever they're cut" (
  seed: u32,
  period: u8,
  piece_seconds: u16,
) {
  plays = counted(rough(seed, 4500), 2 + period % 12)
  expect find(plays, small_audience, piece_seconds: 500 + piece_seconds % 3000)
    == plain.find(plays, small_audience)
}

test "a dip that reaches over many windows is a departure" {
  plays = steps([(100, 1000), (9000, 600), (3000, 1000)])
  found = find(plays, Options {}, piece_seconds: each(700, 4096))
  expect rows_of(found) == [departure(100)]
}

// The dips take up nearly half of the curve, so many windows end inside one. The stretches between
// them are too long to be bumps.
test "the limit of five minutes is the same for a dip that reaches into the next window" {
  seconds = each(300, 301)
  plays = steps([(100, 1000)]) + steps([(seconds, 600), (650 - seconds, 1000)]).repeat(20)
  found = find(plays, Options {}, piece_seconds: each(700, 4096))
  falls = List.filled_by(20, i => 100 + 650 * i)
  expect rows_of(found)
    == falls.map(fall => if seconds == 300 { skip(fall, fall + 300) } else { departure(fall) })
}

// Each edge could pair with the one before it or the one after, and the last settles them all.
test "a chain of equal edges is paired as a whole, however it's cut" {
  chain = steps([(20, 1000), (20, 600)]).repeat(150) + steps([(each(0, 20), 1000)])
  plays = chain + steps([(100, 5000), (100, 90)]) + chain
  expect find(plays, Options {}, piece_seconds: 900) == plain.find(plays, Options {})
}

test "with stages, the findings are the plain version's, wherever the curve is cut" (
  seed: u32,
  is_rough: Bool,
  piece_seconds: u16,
) {
  plays = if is_rough { rough(seed, 4000) } else { stairs(seed, 4000) }
  expect find(plays, Options { ..small_audience, with_stages: true }, 200 + piece_seconds % 3000)
    == plain.find(plays, Options { ..small_audience, with_stages: true })
}
