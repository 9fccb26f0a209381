import random

// Generated lists are mostly shorter than a mask, so these tests draw their own.
fn any_sums(edit rng: random.Rng, count: Size, base: u32, spread: u32) -> List<Sum> {
  List.filled_by(count, _ => Int(base) + rng.below(Int(spread) + 1))
}

test "each widening gives the sums of windows twice as wide" (seed: u32, size: u8, spread: u32) {
  var rng = random.new(seed)
  plays = any_sums(edit rng, size, 0, spread)
  var sums = copy plays
  for width in [1, 2, 4, 8] {
    if plays.size < 2 * width { break }
    widen(edit sums, width)
    expect sums == List.filled_by(plays.size - 2 * width + 1, i => plays[i..i + 2 * width].sum())
  }
}

test "the largest totals fit in the widest window" {
  var sums: List<Sum> = List.filled(40, 4294967295)
  for width in [1, 2, 4, 8] { widen(edit sums, width) }
  expect sums == List.filled(25, 16 * 4294967295)
}

test "the masks find what a plain loop finds" (
  seed: u32,
  size: u8,
  base: u32,
  spread: u32,
  least: u16,
) {
  var rng = random.new(seed)
  before = any_sums(edit rng, size, base, spread)
  after = any_sums(edit rng, size, base, spread)
  var expected = List<Size>()
  for i in 0..before.size {
    (low, high) = (min(before[i], after[i]), max(before[i], after[i]))
    if high - low >= least and 1000 * (high - low) >= 25 * high { expected.push(i) }
  }

  expect large_changes(before, after, least) == expected
}

test "a change of exactly 2.5% is found, in any lane" {
  at = each(0..70)
  before: List<Sum> = List.filled(70, 1000)
  var after: List<Sum> = List.filled(70, 976)
  after[at] = 975
  expect large_changes(before, after, 25) == [at]
  expect large_changes(after, before, 1) == [at]
  expect large_changes(before, after, 26).is_empty()
}

test "the median is the one that sorting gives" (seed: u32, extra: u8, spread: u32) {
  var rng = random.new(seed)
  before = any_sums(edit rng, Int(extra) + 1, 0, spread)
  after = any_sums(edit rng, Int(extra) + 1, 0, spread)
  distances = List.filled_by(before.size, i => (after[i] - before[i]).abs()).sorted()
  expect median_change(before, after) == distances[extra / 2]
}
