// The loops that visit every second of an episode, as vector code. All of it is exact integer
// arithmetic, so every processor gives the same answers. vectors.tests has the plain versions.
//
// At width w, the change at second t is the plays in the w seconds from t on, less the plays in
// the w seconds before t. A step in the curve makes a peak in that, at its first new second.
part proofs/vectors

import masks
import ./marks { Marks, group_seconds, page_seconds }
import ./thresholds { faintest_change, max_width, width_count }

pub type Width = Int where 1 <= it <= max_width

// The most plays in a second for which the widest window fits in an i32.
pub const max_plays = (1 << 31) / max_width - 1

// Room on each side of the curve, for the windows of its first and last groups.
const margin = 32

// The curve smoothed at every width at once: `running[margin + t]` is the plays before second t, so
// any window is a difference of two. They're kept modulo 2^32, and as no window has that many
// plays, the differences are exact. The curve is padded to whole pages, with no plays.
pub type Smoothed { running: List<u32>, pub readonly seconds: Size }
  claim @running.size == margin + padded(@seconds) + margin

pub spec fn padded(seconds: Int) -> Int {
  (seconds + page_seconds - 1) / page_seconds * page_seconds
}

// Returns none if a second has more than `max_plays`.
pub simd fn smooth(plays: [u32]) -> Smoothed? {
  claim if result is some(curve) { curve.seconds == plays.size }

  var running = List<u32>(), total = [u32(0); 16], most = [u32(0); 16], at: Size = 0
  size = margin + plays.size.round_up(page_seconds) + margin
  running.reserve_exact(1 << size.bit_width())  // A round size can reuse the last window's block.
  running.grow_to(margin, 0)
  while at + 16 <= plays.size {
    var row = [u32(0); 16], before = [u32(0); 16]
    for k in 0..16 { row[k] = plays[at + k] }
    sums = running_sums(row)
    for k in 0..16 { before[k] = total[k] +% sums[k] -% row[k] }
    for k in 0..16 {
      (total[k], most[k]) = (total[k] +% sums[15], max(most[k], row[k]))
    }

    running.extend(before)
    at += 16
  }

  var so_far = total[0], highest = u32(0)
  for k in 0..16 { highest = max(highest, most[k]) }
  for count in plays[at..] {
    running.push(so_far)
    (so_far, highest) = (so_far +% count, max(highest, count))
  }

  running.grow_to(size, so_far)
  if highest > max_plays { none } else { Smoothed { running, seconds: plays.size } }
}

inline fn running_sums(row: [u32; 16]) -> [u32; 16] {
  var a = [u32(0); 16], b = [u32(0); 16]
  for k in 0..16 {
    a[k] = row[k] +% if k >= 1 { row[k - 1] } else { 0 }
  }

  for k in 0..16 {
    b[k] = a[k] +% if k >= 2 { a[k - 2] } else { 0 }
  }

  for k in 0..16 {
    a[k] = b[k] +% if k >= 4 { b[k - 4] } else { 0 }
  }

  for k in 0..16 {
    b[k] = a[k] +% if k >= 8 { a[k - 8] } else { 0 }
  }

  b
}

pub fn Smoothed.no_marks(self) -> Marks {
  claim result.room() == padded(@seconds)

  Marks.new(@padded_seconds())
}

fn Smoothed.padded_seconds(self) -> Size { @running.size - 2 * margin }

// The plays in the seconds from `start` to just before `end`, of which there can be `max_width`.
pub inline fn Smoothed.plays_in(self, start: Size, end: Size) -> Int {
  Int(@running[margin + end] -% @running[margin + start])
}

pub inline fn Smoothed.change(self, second: Size, width: Width) -> Int {
  Int(change_at(@running, margin + second, width))
}

inline fn change_at(running: [u32], at: Size, width: Width) -> i32 {
  i32.wrap(running[at + width] +% running[at - width] -% (running[at] +% running[at]))
}

inline fn distance(change: i32) -> u32 {
  u32.wrap(if change < 0 { 0 -% change } else { change })
}

// Marks, at each width, the seconds from `from` to `until` whose change may be large: at least 1 in
// `faintest_change` of its larger side, and of `min_plays` a second. It may mark others too, since
// it takes that side to be as low as the lowest of the 64 seconds that it's working on.
pub simd fn Smoothed.large_changes(self, min_plays: u32, from: Size, until: Size) -> List<Marks> {
  claim result.size == width_count and every marks in result { marks.room() == padded(@seconds) }

  var found = List.filled_by(width_count, _ => @no_marks())
  for start in from.round_down(64)..min(until, @seconds) by 64 {
    prove start % 64 == 0 and start + 64 <= padded(@seconds)
    near = @running[start..start + 2 * margin + 64]
    var lows = [u32.max_value(); 16], lowest = u32.max_value()
    for row in 0..4 {
      at = margin + 16 * row
      for k in 0..16 { lows[k] = min(lows[k], near[at + k + 1] -% near[at + k]) }
    }

    for k in 0..16 { lowest = min(lowest, lows[k]) }
    least = max(lowest, min_plays) / faintest_change
    for i in 0..width_count {
      limit = max(least << i, 1)
      var bits: u64 = 0
      for row in 0..4 {
        at = margin + 16 * row
        large = masks.bitmask_x16(k => distance(change_at(near, at + k, 1 << i)) >= limit)
        bits |= u64(large) << (16 * row)
      }

      found[i].set_word(start / 64, bits)
    }
  }

  found
}

// Keeps only the marks that may be the top of a peak. Returns those that aren't in `rises`, if they
// rise, or in `falls`, if they fall.
//
// Which groups have marks can't be predicted, so each step lists the work for the next, and the
// loop that waits for the curve to load has no branches.
pub simd fn Smoothed.keep_tops(
  self,
  width: Width,
  edit marked: Marks,
  rises: Marks,
  falls: Marks,
) -> List<Size> {
  require 2 * width <= @seconds
  proved require marked.room() == rises.room() == falls.room() == padded(@seconds)
  claim marked.room() == padded(@seconds) and every top in result { top < padded(@seconds) }

  var groups = marked.used_groups(), count: Size = 0
  var fresh = List.filled(groups.size, u16(0))
  for i in 0..groups.size {
    invariant marked.room() == padded(@seconds) and count <= i
    invariant every group in groups { (group + 1) * group_seconds <= padded(@seconds) }

    group = groups[i]
    start = group * group_seconds
    (peaks, falling) = peaks_in(@running[start..start + group_seconds + 2 * margin], width)
    tops = marked.group(group) & peaks
    marked.set_group(group, tops)
    bits = tops & ~((rises.group(group) & ~falling) | (falls.group(group) & falling))
    (groups[count], fresh[count]) = (group, bits)
    count += Int(bits != 0)
  }

  // The first and last seconds with room for both windows have only one neighbor.
  (first, last) = (width, @seconds - width)
  var unseen = List<Size>()
  unseen.reserve(2 * count + 2)
  unseen.push(first)
  for i in 0..count {
    invariant every top in unseen { top < padded(@seconds) }

    var bits = u64(fresh[i])
    while bits != 0 {
      invariant bits >> 16 == 0 and every top in unseen { top < padded(@seconds) }

      unseen.push(groups[i] * group_seconds + masks.first_set_bit(bits))
      bits = masks.clear_first_set_bit(bits)
    }
  }

  unseen.push(last)
  marked.add(first)
  marked.add(last)
  unseen
}

// Returns which of the 16 seconds after `margin` have a change that's about large enough, and goes
// at least as far as those on each side, and then which of them fall.
inline fn peaks_in(near: [u32], width: Width) -> (u16, u16) {
  require near.size == group_seconds + 2 * margin

  var here = [i32(0); 16], larger = [u32(0); 16], flip = [i32(0); 16], sides = [i32(0); 16]
  for k in 0..16 {
    before = near[margin + k] -% near[margin + k - width]
    after = near[margin + k + width] -% near[margin + k]
    (here[k], larger[k]) = (i32.wrap(after -% before), max(before, after))
  }

  // Flipping every bit of a fall and its neighbors makes it the greatest of them.
  for k in 0..16 { flip[k] = here[k] >> 31 }
  for k in 0..16 { sides[k] = change_at(near, margin + k - 1, width) ^ flip[k] }
  for k in 0..16 {
    sides[k] = max(sides[k], change_at(near, margin + k + 1, width) ^ flip[k])
  }

  peaks = masks.bitmask_x16(k => {
    ((here[k] ^ flip[k]) >= sides[k]) & may_be_large(distance(here[k]), larger[k])
  })

  (peaks, masks.bitmask_x16(k => here[k] < 0))
}

// Both sides of `change * faintest_change >= larger` are divided by 32, so that they fit in a lane.
inline fn may_be_large(change: u32, larger: u32) -> Bool { change +% (change >> 2) >= larger >> 5 }

expect faintest_change == 32 + 32 / 4

// Whether at least half of the changes from `start` to just before `end` are at most `limit` either
// way. That's whether their median is, and one count is much quicker than finding the median.
pub simd fn Smoothed.is_median_within(
  self,
  start: Size,
  end: Size,
  width: Width,
  limit: u32,
) -> Bool {
  proved require start <= end <= @seconds

  near = @running[start..end + 2 * margin]
  var needed = (end - start + 1) / 2, at: Size = margin
  while at + 128 + margin <= near.size {
    var counts = [u32(0); 16], count: u32 = 0
    for row in 0..8 {
      for k in 0..16 {
        is_within = distance(change_at(near, at + 16 * row + k, width)) <= limit
        counts[k] = if is_within { counts[k] + 1 } else { counts[k] }
      }
    }

    for k in 0..16 { count +%= counts[k] }
    needed -= count
    if needed <= 0 { return true }
    at += 128
  }

  for i in at..near.size - margin { needed -= Int(distance(change_at(near, i, width)) <= limit) }
  needed <= 0
}

// Returns the median of up to 16 seconds, or the higher of the middle two. That's the least total
// that more than half of them don't exceed, which is so even if the row holds other seconds too.
pub simd fn median(plays: [u32], start: Size, end: Size) -> u32 {
  require start < end <= plays.size, end - start <= 16
  claim any t in start..end { plays[t] == result }

  if plays.size < 16 { return plays[start..end].sorted()[(end - start) / 2] }
  at = min(start, plays.size - 16)
  var row = [u32(0); 16], ranks = [u32(0); 16], least = u32.max_value()
  for k in 0..16 { row[k] = plays[at + k] }
  for i, total in plays[start..end] {
    invariant every k in 0..16 { ranks[k] == rank(plays[start..start + i], row[k]) <= i }

    for k in 0..16 {
      ranks[k] = if total <= row[k] { ranks[k] +% 1 } else { ranks[k] }
    }
  }

  half = u32((end - start) / 2)
  for k in 0..16 {
    row[k] = if ranks[k] > half { row[k] } else { u32.max_value() }
  }

  spec seconds = plays[start..end]
  prove rank(seconds, u32.max_value()) == seconds.size
  prove every k in 0..16 { rank(seconds, row[k]) > half }
  for k in 0..16 {
    invariant rank(seconds, least) > half and every j in 0..k { least <= row[j] }

    least = min(least, row[k])
  }

  // If it were from outside those seconds, one of them would be lower and have the same rank.
  proof rank_is_a_totals(seconds, least)
  spec t = start + highest_up_to(seconds, least)
  prove row[t - at] == plays[t]
  prove plays[t] == least
  least
}

pub spec fn count_beyond(plays: [u32], level: u32, is_below: Bool) -> Int {
  if is_below { plays.count(total => total < level) } else { plays.count(total => total > level) }
}

// Whether more than half of the seconds have fewer plays than `level`, or else more than it.
pub simd fn is_mostly_beyond(plays: [u32], level: u32, is_below: Bool) -> Bool {
  claim result == (2 * count_beyond(plays, level, is_below) > plays.size)

  flip: u32 = if is_below { 0 } else { u32.max_value() }  // Flipping every bit reverses the order.
  proof flipped_count(plays, level, flip, is_below)
  var needed = plays.size / 2 + 1, at: Size = 0
  while at + 64 <= plays.size {
    invariant at <= plays.size
      and needed == plays.size / 2 + 1 - count_under(plays[..at], level, flip)

    needed -= under_in_32(plays, at, level, flip) + under_in_32(plays, at + 32, level, flip)
    proof counts_join(plays, at, at + 32, level, flip)
    proof counts_join(plays, at + 32, at + 64, level, flip)
    at += 64
    proof counts_join(plays, at, plays.size, level, flip)
    if needed <= 0 or needed > plays.size - at { return needed <= 0 }
  }

  while at + 16 <= plays.size {
    invariant at <= plays.size
      and needed == plays.size / 2 + 1 - count_under(plays[..at], level, flip)

    needed -= under_in_16(plays, at, level, flip)
    proof counts_join(plays, at, at + 16, level, flip)
    at += 16
  }

  proof counts_join(plays, at, plays.size, level, flip)
  if needed <= 0 { return true }
  plays[at..].count(total => (total ^ flip) < (level ^ flip)) >= needed
}

inline fn under_in_32(plays: [u32], at: Size, level: u32, flip: u32) -> Int {
  require at + 32 <= plays.size
  claim result == count_under(plays[at..at + 32], level, flip)

  mask = u64(masks.bitmask_x32(k => (plays[at + k] ^ flip) < (level ^ flip)))
  proof mask_counts(mask, plays[at..at + 32], total => (total ^ flip) < (level ^ flip))
  mask.count_ones()
}

inline fn under_in_16(plays: [u32], at: Size, level: u32, flip: u32) -> Int {
  require at + 16 <= plays.size
  claim result == count_under(plays[at..at + 16], level, flip)

  mask = u64(masks.bitmask_x16(k => (plays[at + k] ^ flip) < (level ^ flip)))
  proof mask_counts(mask, plays[at..at + 16], total => (total ^ flip) < (level ^ flip))
  mask.count_ones()
}

pub simd fn total(plays: [u32]) -> i128 {
  claim result == plays.sum()

  var sum: i128 = 0, at: Size = 0
  while at < plays.size {
    invariant at <= plays.size and sum == plays[..at].sum()

    end = min(at + batch_seconds, plays.size)
    sum += batch_total(plays[at..end])
    at = end
  }

  sum
}

const batch_seconds = 16 << 16

// Each lane adds up the high halves of its totals, and the whole totals modulo 2^32. The low halves
// come to less than that in a batch, so they're the difference.
inline fn batch_total(batch: [u32]) -> Int {
  require batch.size <= batch_seconds
  claim result == batch.sum()

  var wholes = [u32(0); 16], highs = [u32(0); 16], at: Size = 0, sum = 0
  prove lanes_total(wholes, highs, 16) == 0 by { unfold lanes_total(wholes, highs, 16) 17 }
  while at + 16 <= batch.size {
    invariant at <= batch.size and lanes_total(wholes, highs, 16) == batch[..at].sum()
    invariant every k in 0..16 {
      16 * highs[k] <= 65_535 * at and 16 * low_halves(wholes[k], highs[k]) <= 65_535 * at
    }

    spec (old_wholes, old_highs) = (wholes, highs)
    for k in 0..16 { wholes[k] +%= batch[at + k] }
    for k in 0..16 { highs[k] +%= batch[at + k] >> 16 }
    prove every k in 0..16 {
      highs[k] == old_highs[k] + batch[at + k] / 65_536
        and low_halves(wholes[k], highs[k])
          == low_halves(old_wholes[k], old_highs[k]) + batch[at + k] % 65_536
    } by {
      lane_adds(old_wholes[k], old_highs[k], batch[at + k])
    }

    proof lanes_add(old_wholes, old_highs, wholes, highs, batch[at..at + 16], 16)
    at += 16
  }

  for k in 0..16 {
    invariant sum == lanes_total(wholes, highs, k)

    sum += (Int(highs[k]) << 16) + (wholes[k] -% (highs[k] <<% 16))
  }

  sum + batch[at..].sum(count => Int(count))
}
