import random

// Generated lists are mostly shorter than a mask, so these tests draw their own.
fn any_plays(seed: u32, count: Size, base: u32, spread: u32) -> List<u32> {
  var rng = random.new(seed)
  List.filled_by(count, _ => u32((Int(base) + rng.below(Int(spread) + 1)) % (max_plays + 1)))
}

fn smoothed(plays: [u32]) -> Smoothed { smooth(plays) else panic("the totals are small enough") }

// The plays in the windows before and after a second.
fn sides(plays: [u32], second: Size, width: Width) -> (Int, Int) {
  (plays[second - width..second].sum(n => Int(n)), plays[second..second + width].sum(n => Int(n)))
}

fn plain_change(plays: [u32], second: Size, width: Width) -> Int {
  (before, after) = sides(plays, second, width)
  after - before
}

test "a change is the difference of two windows" (seed: u32, size: u8, base: u32, spread: u32) {
  plays = any_plays(seed, size, base, spread)
  curve = smoothed(plays)
  for width in [1, 2, 4, 8, 16] {
    for second in width..plays.size - width + 1 {
      expect curve.change(second, width) == plain_change(plays, second, width)
    }
  }
}

test "the largest totals that fit are smoothed exactly, and larger ones are turned down" {
  var plays = List.filled(40, u32(max_plays)) + List.filled(30, u32(0))
  expect smoothed(plays).change(40, 16) == -16 * max_plays
  plays[each(0, 15, 63, 69)] = max_plays + 1
  expect smooth(plays) is none
}

test "every large change that tops its neighbors is kept" (
  seed: u32,
  size: u8,
  base: u16,
  spread: u16,
  min_plays: u16,
) {
  plays = any_plays(seed, size, base, spread)
  curve = smoothed(plays)
  var marked = curve.large_changes(min_plays, 0, plays.size)
  for i in 0..width_count {
    width = 1 << i
    if 2 * width > plays.size { break }
    kept = curve.keep_tops(width, edit marked[i], curve.no_marks(), curve.no_marks())
    last = plays.size - width
    for second in width..last + 1 {
      (before, after) = sides(plays, second, width)
      height = (after - before).abs()
      if height == 0 or 40 * height < max(max(before, after), width * min_plays) { continue }
      sign = (after - before).sign()
      if second > width and sign * plain_change(plays, second - 1, width) >= height { continue }
      if second < last and sign * plain_change(plays, second + 1, width) > height { continue }
      expect kept.has(second) and marked[i].first_in(second, second + 1) == second
    }
  }
}

test "a change of exactly 2.5% is marked, in any lane, and a quiet stretch isn't" {
  at = each(64..128)
  curve = smoothed(List.filled(at, u32(1000)) + List.filled(300 - at, u32(975)))
  marked = curve.large_changes(200, 0, 300)
  expect marked[0].first_in(1, 256) == at and marked[0].last_in(1, 256) == at
}

test "the median is the one that sorting gives" (seed: u32, extra: u8, spread: u32) {
  plays = any_plays(seed, Int(extra) + 8, 0, spread)
  end = Int(extra) + 5
  median = List.filled_by(end - 4, i => plain_change(plays, 4 + i, 4).abs()).sorted()[extra / 2]
  expect smoothed(plays).is_median_within(4, end, 4, u32(median))
  expect median == 0 or not smoothed(plays).is_median_within(4, end, 4, u32(median - 1))
}

test "a level is the median that sorting gives" (seed: u32, spread: u32, start: u8, extra: u8) {
  end = Int(start % 40) + 1 + extra % 16
  plays = any_plays(seed, end + seed % 20, 0, spread)
  seconds = plays[start % 40..end]
  expect median(plays, start % 40, end) == seconds.sorted()[seconds.size / 2]
}

test "a majority is the one that counting gives" (seed: u32, size: u8, spread: u8, level: u8) {
  plays = any_plays(seed, size, 0, spread)
  expect is_mostly_beyond(plays, level, true) == (2 * plays.count(n => n < level) > plays.size)
  expect is_mostly_beyond(plays, level, false) == (2 * plays.count(n => n > level) > plays.size)
}

test "a total is the sum" (plays: List<u32>) {
  expect total(plays.repeat(7)) == 7 * plays.sum(count => Int(count))
}

expect total(List.filled((17 << 16) + 5, u32.max_value())) == ((17 << 16) + 5) * 4294967295
