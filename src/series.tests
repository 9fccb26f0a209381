import random
import ./finder { find }
import ./options { Options }
import ./plain/finder as plain
import ./rows { Row, departure, replay, rows_in, rows_with_plays, skip }
import ./shapes { steps }

// The gaps are short, so that they often outscore the dips.
test "equal dips in a row are all skips, however many and long, and however they're cut" (
  seed: u32,
  with_stages: Bool,
) {
  var rng = random.new(seed), plays = steps([(40, 1000)]), expected = List<(Row, Int)>()
  (size, longest_gap) = (rng.between(50, 1000), rng.between(2, 40))
  for _ in 0..rng.between(2, 16) {
    seconds = rng.between(20, 300)
    expected.push((skip(plays.size, plays.size + seconds), size))
    plays += steps([(seconds, 1000 - size), (rng.between(1, longest_gap), 1000)])
  }

  plays += steps([(2100, 1000)])
  found = find(plays, Options { with_stages }, 700)
  expect rows_with_plays(found) == expected
}

test "a series of dips is paired afresh only if each fall could pair with the next rise" {
  start = steps([(40, 1000), (200, 600), (10, 1000), (200, 600), (10, 1000)])
  as_scored = [replay(240, 250), replay(450, 460), departure(40)]
  expect rows_in(start + steps([(300, 600), (600, 800)]))
    == [skip(40, 240), skip(250, 450), skip(460, 760)]
  expect rows_in(start + steps([(301, 600), (600, 800)])) == as_scored
  expect rows_in(start + steps([(300, 600), (600, 799)])) == as_scored
  expect rows_in(start + steps([(100, 600), (100, 580), (600, 1000)])) == as_scored
}

test "a series of dips is paired afresh only if its first fall is large enough to be a departure" {
  rest = steps([(10, 1020), (200, 950), (600, 990)])
  expect rows_in(steps([(40, 1000), (200, 950)]) + rest) == [skip(40, 240), skip(250, 450)]
  expect rows_in(steps([(40, 999), (200, 950)]) + rest) == [replay(240, 250)]
}

test "a series of uneven dips is paired as the plain version pairs it" (seed: u32) {
  var rng = random.new(seed), plays = steps([(40, 1000)])
  size = rng.between(30, 300)
  for _ in 0..12 {
    plays += steps([(rng.between(60, 330), 1000 - size - rng.below(size))])
    plays += steps([(rng.between(1, 20), 1000 - rng.below(size / 2))])
  }

  expect find(plays, Options {}, piece_seconds: 300) == plain.find(plays, Options {})
}
