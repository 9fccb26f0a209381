part of vectors

spec fn rank(plays: [u32], level: u32) -> Int { plays.count(total => total <= level) }

// The index of the highest total that doesn't exceed `level`, or -1 if they all do.
spec fn highest_up_to(plays: [u32], level: u32) -> Int {
  claim -1 <= result < plays.size
  claim result < 0 or plays[result] <= level
  claim every total in plays { total > level or (result >= 0 and total <= plays[result]) }

  last = plays.last() else return -1
  best = highest_up_to(plays[..plays.size - 1], level)
  if last <= level and (best < 0 or plays[best] < last) { plays.size - 1 } else { best }
}

// Any level has the rank of a real total that's no higher.
proof fn rank_is_a_totals(plays: [u32], level: u32) {
  require rank(plays, level) > 0
  claim highest_up_to(plays, level) >= 0
  claim rank(plays, plays[highest_up_to(plays, level)]) == rank(plays, level)
}

proof fn halve_mask(mask: u64) {
  claim mask.count_ones() == (mask >> 1).count_ones() + Int(has_bit(mask, 0)) by bits
  claim every k in 0..64 { has_bit(mask >> 1, k) == has_bit(mask, k + 1) } by bits
}

// A mask that has a bit for each item that passes a test has as many bits as there are such items.
proof fn mask_counts<T: Exact>(mask: u64, items: [T], passes: fn(T) -> Bool) {
  require items.size < 64, mask >> items.size == 0
  require every k in 0..items.size { has_bit(mask, k) == passes(items[k]) }
  decreases items.size
  claim mask.count_ones() == items.count(passes)

  if items.size > 0 {
    halve_mask(mask)
    mask_counts(mask >> 1, items[1..], passes)
  }
}

spec fn count_under(plays: [u32], level: u32, flip: u32) -> Int {
  plays.count(total => (total ^ flip) < (level ^ flip))
}

proof fn flipped_count(plays: [u32], level: u32, flip: u32, is_below: Bool) {
  require flip == if is_below { 0 } else { u32.max_value() }
  claim count_under(plays, level, flip) == count_beyond(plays, level, is_below)

  if is_below {
    count_same(plays, total => (total ^ flip) < (level ^ flip), total => total < level)
  }
}

proof fn counts_join(plays: [u32], at: Int, end: Int, level: u32, flip: u32) {
  require 0 <= at <= end <= plays.size
  claim count_under(plays[..end], level, flip)
    == count_under(plays[..at], level, flip) + count_under(plays[at..end], level, flip)
  claim 0 <= count_under(plays[at..end], level, flip) <= end - at
}

// The plays in the first `count` lanes of `batch_total`.
spec fn lanes_total(wholes: [u32; 16], highs: [u32; 16], count: Int) -> Int {
  require 0 <= count <= 16

  if count == 0 { return 0 }
  k = count - 1
  lanes_total(wholes, highs, k) + 65_536 * highs[k] + low_halves(wholes[k], highs[k])
}

spec fn low_halves(whole: u32, high: u32) -> u32 { whole -% (high <<% 16) }

proof fn lane_adds(whole: u32, high: u32, total: u32) {
  require high <= 65_535 * 65_535, low_halves(whole, high) <= 65_535 * 65_535
  claim high +% (total >> 16) == high + total / 65_536
  claim low_halves(whole +% total, high +% (total >> 16))
    == low_halves(whole, high) + total % 65_536
}

proof fn lanes_add(
  wholes: [u32; 16],
  highs: [u32; 16],
  new_wholes: [u32; 16],
  new_highs: [u32; 16],
  row: [u32],
  count: Int,
) {
  require row.size == 16, 0 <= count <= 16
  require every k in 0..16 {
    new_highs[k] == highs[k] + row[k] / 65_536
      and low_halves(new_wholes[k], new_highs[k])
        == low_halves(wholes[k], highs[k]) + row[k] % 65_536
  }

  decreases count
  claim lanes_total(new_wholes, new_highs, count)
    == lanes_total(wholes, highs, count) + row[..count].sum()

  if count > 0 {
    lanes_add(wholes, highs, new_wholes, new_highs, row, count - 1)
  }
}

// Whether the running totals have these plays as their differences.
spec fn adds_up(running: [u32], plays: [u32]) -> Bool {
  running.size > margin + plays.size
    and every t in 0..plays.size { running[margin + t + 1] -% running[margin + t] == plays[t] }
}

pub proof fn finest_change(curve: Smoothed, second: Size) {
  require 0 < second < curve.seconds
  claim change_at(curve.running, margin + second, 1) == step_at(curve.plays, second)
  claim curve.change(second, 1) == step_at(curve.plays, second)
  claim curve.plays_in(second - 1, second) == curve.plays[second - 1]
  claim curve.plays_in(second, second + 1) == curve.plays[second]
}

// How many of the changes from index `start` to just before `end` are at most `limit` either way.
spec fn count_within(running: [u32], start: Int, end: Int, width: Width, limit: u32) -> Int {
  require margin <= start, end <= running.size - margin
  decreases end - start
  claim 0 <= result <= max(end - start, 0)

  if end <= start { return 0 }
  count_within(running, start, end - 1, width, limit)
    + Int(is_within(running, end - 1, width, limit))
}

spec fn is_within(running: [u32], at: Int, width: Width, limit: u32) -> Bool {
  require margin <= at < running.size - margin

  distance(i32.wrap(running[at + width] +% running[at - width] -% (running[at] +% running[at])))
    <= limit
}

proof fn counts_add(running: [u32], start: Int, middle: Int, end: Int, width: Width, limit: u32) {
  require margin <= start <= middle <= end <= running.size - margin
  decreases end - middle
  claim count_within(running, start, end, width, limit)
    == count_within(running, start, middle, width, limit)
      + count_within(running, middle, end, width, limit)

  if middle < end { counts_add(running, start, middle, end - 1, width, limit) }
}

spec fn first_lanes(counts: [u32; 16], lanes: Int) -> Int {
  require 0 <= lanes <= 16

  if lanes == 0 { 0 } else { first_lanes(counts, lanes - 1) + counts[lanes - 1] }
}

proof fn lanes_count(
  was: [u32; 16],
  counts: [u32; 16],
  running: [u32],
  at: Int,
  width: Width,
  limit: u32,
  lanes: Int,
) {
  require margin <= at <= running.size - margin - 16, 0 <= lanes <= 16
  require every k in 0..16 {
    counts[k] == was[k] + Int(is_within(running, at + k, width, limit))
  }

  decreases lanes
  claim first_lanes(counts, lanes)
    == first_lanes(was, lanes) + count_within(running, at, at + lanes, width, limit)

  if lanes > 0 {
    lanes_count(was, counts, running, at, width, limit, lanes - 1)
  }
}

// At the finest width, all of the curve's changes are 0 but for one rise and one fall.
proof fn two_steps_are_quiet(curve: Smoothed, start: Int, end: Int, limit: u32) {
  require moves_once_each_way(curve.plays), 0 < start <= end <= curve.seconds
  decreases end - start
  claim count_within(curve.running[start..], margin, margin + end - start, 1, limit)
    >= end
      - start
      - Int(any t in start..end { step_at(curve.plays, t) > 0 })
      - Int(any t in start..end { step_at(curve.plays, t) < 0 })

  if start < end {
    two_steps_are_quiet(curve, start, end - 1, limit)
    finest_change(curve, end - 1)
  }
}

// Whether second k of a group has a large change at width 1, and its neighbors don't go that way.
spec fn is_finest_peak(near: [u32], k: Int) -> Bool {
  require near.size == group_seconds + 2 * margin, 0 <= k < group_seconds

  at = margin + k
  (before, after) = (near[at] -% near[at - 1], near[at + 1] -% near[at])
  before != after
    and max(before, after) <= max_plays
    and 40 * (Int(after) - before).abs() >= max(before, after)
    and clean.are_unlike(Int(after) - before, change_at(near, at - 1, 1))
    and clean.are_unlike(Int(after) - before, change_at(near, at + 1, 1))
}

proof fn lane_is_a_peak(before: u32, after: u32, left: i32, right: i32) {
  require before != after,
    max(before, after) <= max_plays,
    40 * (Int(after) - before).abs() >= max(before, after)
  require clean.are_unlike(Int(after) - before, left), clean.are_unlike(Int(after) - before, right)

  spec here = i32.wrap(after -% before)
  claim (here ^ (here >> 31)) >= max(left ^ (here >> 31), right ^ (here >> 31))
  claim may_be_large(distance(here), max(before, after))

  prove here == after - before
}
