part of vectors

spec fn rank(plays: [u32], level: u32) -> Int { plays.count(total => total <= level) }

// The index of the highest total that doesn't exceed `level`, or -1 if they all do.
spec fn highest_up_to(plays: [u32], level: u32) -> Int {
  claim -1 <= result < plays.size
  claim result < 0 or plays[result] <= level
  claim every total in plays { total > level or (result >= 0 and total <= plays[result]) }

  last = plays.last() else return -1
  best = highest_up_to(plays[..plays.size - 1], level)
  if last <= level and (best < 0 or plays[best] < last) { plays.size - 1 } else { best }
}

// Any level has the rank of a real total that's no higher.
proof fn rank_is_a_totals(plays: [u32], level: u32) {
  require rank(plays, level) > 0
  claim highest_up_to(plays, level) >= 0
  claim rank(plays, plays[highest_up_to(plays, level)]) == rank(plays, level)

  count_range(plays, total => total <= level)
  highest = plays[highest_up_to(plays, level)]
  count_same(plays, total => total <= level, total => total <= highest)
}

proof fn halve_mask(mask: u64) {
  claim mask.count_ones() == (mask >> 1).count_ones() + Int(has_bit(mask, 0)) by bits
  claim every k in 0..64 { has_bit(mask >> 1, k) == has_bit(mask, k + 1) } by bits
}

// A mask that has a bit for each item that passes a test has as many bits as there are such items.
proof fn mask_counts<T: Exact>(mask: u64, items: [T], passes: fn(T) -> Bool) {
  require items.size < 64, mask >> items.size == 0
  require every k in 0..items.size { has_bit(mask, k) == passes(items[k]) }
  decreases items.size
  claim mask.count_ones() == items.count(passes)

  if items.size > 0 {
    halve_mask(mask)
    mask_counts(mask >> 1, items[1..], passes)
    count_join(items[..1], items[1..], passes)
  }
}

spec fn count_under(plays: [u32], level: u32, flip: u32) -> Int {
  plays.count(total => (total ^ flip) < (level ^ flip))
}

proof fn flipped_count(plays: [u32], level: u32, flip: u32, is_below: Bool) {
  require flip == if is_below { 0 } else { u32.max_value() }
  claim count_under(plays, level, flip) == count_beyond(plays, level, is_below)

  if is_below {
    count_same(plays, total => (total ^ flip) < (level ^ flip), total => total < level)
  } else {
    count_same(plays, total => (total ^ flip) < (level ^ flip), total => total > level)
  }
}

proof fn counts_join(plays: [u32], at: Int, end: Int, level: u32, flip: u32) {
  require 0 <= at <= end <= plays.size
  claim count_under(plays[..end], level, flip)
    == count_under(plays[..at], level, flip) + count_under(plays[at..end], level, flip)
  claim 0 <= count_under(plays[at..end], level, flip) <= end - at
}

// The plays in the first `count` lanes of `batch_total`.
spec fn lanes_total(wholes: [u32; 16], highs: [u32; 16], count: Int) -> Int {
  require 0 <= count <= 16

  if count == 0 { return 0 }
  k = count - 1
  lanes_total(wholes, highs, k) + 65_536 * highs[k] + low_halves(wholes[k], highs[k])
}

spec fn low_halves(whole: u32, high: u32) -> u32 { whole -% (high <<% 16) }

proof fn lane_adds(whole: u32, high: u32, total: u32) {
  require high <= 65_535 * 65_535, low_halves(whole, high) <= 65_535 * 65_535
  claim high +% (total >> 16) == high + total / 65_536
  claim low_halves(whole +% total, high +% (total >> 16))
    == low_halves(whole, high) + total % 65_536
}

proof fn lanes_add(
  wholes: [u32; 16],
  highs: [u32; 16],
  new_wholes: [u32; 16],
  new_highs: [u32; 16],
  row: [u32],
  count: Int,
) {
  require row.size == 16, 0 <= count <= 16
  require every k in 0..16 {
    new_highs[k] == highs[k] + row[k] / 65_536
      and low_halves(new_wholes[k], new_highs[k])
        == low_halves(wholes[k], highs[k]) + row[k] % 65_536
  }

  decreases count
  claim lanes_total(new_wholes, new_highs, count)
    == lanes_total(wholes, highs, count) + row[..count].sum()

  if count > 0 {
    lanes_add(wholes, highs, new_wholes, new_highs, row, count - 1)
  }
}
