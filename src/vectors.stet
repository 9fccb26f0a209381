// The loops that visit every second of an episode, as vector code. All of it is exact integer
// arithmetic, so every processor gives the same answers. vectors.tests has the plain versions.
//
// At width w, the change at second t is the plays in the w seconds from t on, less the plays in
// the w seconds before t. A step in the curve makes a peak in that, at its first new second.
part proofs/vectors

import masks
import ./clean { moves_once_each_way, is_clear, step_at }
import ./marks { Marks, are_ascending, group_seconds, page_seconds }
import ./thresholds { faintest_change, max_width, width_count }

pub type Width = Int where 1 <= it <= max_width

// The most plays in a second for which the widest window fits in an i32.
pub const max_plays = (1 << 31) / max_width - 1

// Room on each side of the curve, for the windows of its first and last groups.
const margin = 32

// The curve smoothed at every width at once: `running[margin + t]` is the plays before second t, so
// any window is a difference of two. They're kept modulo 2^32, and as no window has that many
// plays, the differences are exact. The curve is padded to whole pages, with no plays.
pub type Smoothed { running: List<u32>, pub readonly seconds: Size, pub readonly plays: [u32] }
  claim @plays.size == @seconds
    and adds_up(@running, @plays)
    and every total in @plays { total <= max_plays }
  claim @running.size == margin + padded(@seconds) + margin

pub spec fn padded(seconds: Int) -> Int {
  (seconds + page_seconds - 1) / page_seconds * page_seconds
}

// Returns none if a second has more than `max_plays`.
pub simd fn smooth(plays: [u32]) -> Smoothed? {
  claim if result is some(curve) {
    curve.plays == plays
  } else {
    any total in plays { total > max_plays }
  }

  var running = List<u32>(), total = [u32(0); 16], most = [u32(0); 16], at: Size = 0
  size = margin + plays.size.round_up(page_seconds) + margin
  running.reserve_exact(1 << size.bit_width())  // A round size can reuse the last window's block.
  running.grow_to(margin, 0)
  while at + 16 <= plays.size {
    invariant at <= plays.size
      and running.size == margin + at
      and adds_up(running + [total[0]], plays[..at])
    invariant every k in 0..16 {
      total[k] == total[0] and (most[k] == 0 or plays.has(most[k]))
    }

    invariant at % 16 == 0 and every t in 0..at { plays[t] <= most[t % 16] }

    var row = [u32(0); 16], before = [u32(0); 16]
    for k in 0..16 { row[k] = plays[at + k] }
    sums = running_sums(row)
    for k in 0..16 { before[k] = total[k] +% sums[k] -% row[k] }
    for k in 0..16 {
      (total[k], most[k]) = (total[k] +% sums[15], max(most[k], row[k]))
    }

    prove every k in 0..16 {
      (if k == 15 { total[0] } else { before[k + 1] }) -% before[k] == plays[at + k]
    }

    running.extend(before)
    at += 16
  }

  var so_far = total[0], highest = u32(0)
  for k in 0..16 { highest = max(highest, most[k]) }
  prove (every k in 0..16 { most[k] <= highest }) and (highest == 0 or plays.has(highest))
  for i, count in plays[at..] {
    invariant running.size == margin + at + i and adds_up(running + [so_far], plays[..at + i])
    invariant (every t in 0..at + i { plays[t] <= highest })
      and (highest == 0 or plays.has(highest))

    running.push(so_far)
    (so_far, highest) = (so_far +% count, max(highest, count))
  }

  running.grow_to(size, so_far)
  if highest > max_plays { none } else { Smoothed { running, seconds: plays.size, plays } }
}

inline fn running_sums(row: [u32; 16]) -> [u32; 16] {
  claim result[0] == row[0] and every k in 1..16 { result[k] == result[k - 1] +% row[k] }

  var a = [u32(0); 16], b = [u32(0); 16]
  for k in 0..16 {
    a[k] = row[k] +% if k >= 1 { row[k - 1] } else { 0 }
  }

  for k in 0..16 {
    b[k] = a[k] +% if k >= 2 { a[k - 2] } else { 0 }
  }

  for k in 0..16 {
    a[k] = b[k] +% if k >= 4 { b[k - 4] } else { 0 }
  }

  for k in 0..16 {
    b[k] = a[k] +% if k >= 8 { a[k - 8] } else { 0 }
  }

  b
}

pub fn Smoothed.no_marks(self) -> Marks {
  claim result.room() == padded(@seconds) and result.is_empty()

  Marks.new(@padded_seconds())
}

fn Smoothed.padded_seconds(self) -> Size { @running.size - 2 * margin }

// The plays in the seconds from `start` to just before `end`, of which there can be `max_width`.
pub inline fn Smoothed.plays_in(self, start: Size, end: Size) -> Int {
  Int(@running[margin + end] -% @running[margin + start])
}

pub inline fn Smoothed.change(self, second: Size, width: Width) -> Int {
  Int(change_at(@running, margin + second, width))
}

inline fn change_at(running: [u32], at: Size, width: Width) -> i32 {
  i32.wrap(running[at + width] +% running[at - width] -% (running[at] +% running[at]))
}

inline fn distance(change: i32) -> u32 {
  u32.wrap(if change < 0 { 0 -% change } else { change })
}

// Marks, at each width, the seconds from `from` to `until` whose change may be large: at least 1 in
// `faintest_change` of its larger side, and of `min_plays` a second. It may mark others too, since
// it takes that side to be as low as the lowest of the 64 seconds that it's working on.
pub simd fn Smoothed.large_changes(self, min_plays: u32, from: Size, until: Size) -> List<Marks> {
  claim result.size == width_count and every marks in result { marks.room() == padded(@seconds) }
  claim every t in from..min(until, @seconds) {
    not is_clear(@plays, t, min_plays) or result[0].has(t)
  }

  var found = List.filled_by(width_count, _ => @no_marks()), start = from.round_down(64)
  while start < min(until, @seconds) {
    invariant start % 64 == 0
      and found.size == width_count
      and every marks in found { marks.room() == padded(@seconds) }

    near = @running[start..start + 2 * margin + 64]
    least = max(lowest_in(near), min_plays) / faintest_change
    spec finest = changes_of_at_least(near, 1, max(least, 1))
    prove every t in start..min(start + 64, @seconds) {
      not is_clear(@plays, t, min_plays) or has_bit(finest, t - start)
    } by {
      finest_change(self, t)
    }

    for i in 0..width_count {
      invariant every t in from..min(if i == 0 { start } else { start + 64 }, @seconds) {
        not is_clear(@plays, t, min_plays) or found[0].has(t)
      }

      found[i].set_word(start / 64, changes_of_at_least(near, 1 << i, max(least << i, 1)))
    }

    start += 64
  }

  found
}

// The fewest plays in any of the 64 seconds after `margin`.
inline fn lowest_in(near: [u32]) -> u32 {
  require near.size == 64 + 2 * margin
  claim every k in 0..64 { result <= near[margin + k + 1] -% near[margin + k] }

  var lows = [u32.max_value(); 16], lowest = u32.max_value()
  for row in 0..4 {
    at = margin + 16 * row
    for k in 0..16 { lows[k] = min(lows[k], near[at + k + 1] -% near[at + k]) }
  }

  for k in 0..16 { lowest = min(lowest, lows[k]) }
  lowest
}

// Returns which of those seconds change by at least `limit`.
inline fn changes_of_at_least(near: [u32], width: Width, limit: u32) -> u64 {
  require near.size == 64 + 2 * margin
  claim every k in 0..64 {
    has_bit(result, k) or distance(change_at(near, margin + k, width)) < limit
  }

  var bits: u64 = 0
  for row in 0..4 {
    invariant every k in 0..16 * row {
      has_bit(bits, k) or distance(change_at(near, margin + k, width)) < limit
    }

    at = margin + 16 * row
    large = masks.bitmask_x16(k => distance(change_at(near, at + k, width)) >= limit)
    bits |= u64(large) << (16 * row)
  }

  bits
}

// Whether a second is listed, and no earlier place has a later second that's on the curve.
pub spec fn comes_in_turn(second: Int, tops: [Size], seconds: Int) -> Bool {
  any i in 0..tops.size {
    tops[i] == second
      and every earlier in 0..i { tops[earlier] <= second or tops[earlier] >= seconds }
  }
}

// Keeps only the marks that may be the top of a peak. Returns those that aren't in `rises`, if they
// rise, or in `falls`, if they fall.
//
// Which groups have marks can't be predicted, so each step lists the work for the next, and the
// loop that waits for the curve to load has no branches.
pub simd fn Smoothed.keep_tops(
  self,
  width: Width,
  edit marked: Marks,
  rises: Marks,
  falls: Marks,
) -> List<Size> {
  require 2 * width <= @seconds
  proved require marked.room() == rises.room() == falls.room() == padded(@seconds)
  claim marked.room() == padded(@seconds) and every top in result { top < padded(@seconds) }
  claim if width == 1 and rises.is_empty() and falls.is_empty() and moves_once_each_way(@plays) {
    every t in 0..@seconds {
      if is_clear(@plays, t, 0) and (old marked).has(t) { comes_in_turn(t, result, @seconds) }
    }
  }

  var groups = marked.used_groups(), count: Size = 0
  var fresh = List.filled(groups.size, u16(0))
  spec used = groups
  spec is_first_pass =
    width == 1 and rises.is_empty() and falls.is_empty() and moves_once_each_way(@plays)
  for i in 0..groups.size {
    invariant marked.room() == padded(@seconds) and count <= i
    invariant groups.size == fresh.size == used.size and groups[i..] == used[i..]
    invariant are_ascending(groups[..count], if i == 0 { 0 } else { used[i - 1] + 1 })
    invariant every t in 2..@seconds - 1 {
      if is_first_pass and is_clear(@plays, t, 0) and (old marked).has(t) {
        if i > 0 and t / group_seconds <= used[i - 1] {
          any j in 0..count {
            groups[j] == t / group_seconds and has_bit(fresh[j], t % group_seconds)
          }
        } else {
          marked.has(t)
        }
      }
    }

    group = groups[i]
    prove group == used[i]
    bits = @keep_group(group, width, edit marked, rises, falls)
    (groups[count], fresh[count]) = (group, bits)
    count += Int(bits != 0)
  }

  // The first and last seconds with room for both windows have only one neighbor.
  (first, last) = (width, @seconds - width)
  var unseen = List<Size>()
  unseen.reserve(2 * count + 2)
  unseen.push(first)
  add_seconds(edit unseen, groups[..count], fresh[..count], proof_only(padded(@seconds)))
  spec listed = unseen[1..]
  unseen.push(last)
  prove every t in 2..@seconds - 1 {
    not (is_first_pass and is_clear(@plays, t, 0) and (old marked).has(t)) or listed.has(t)
  }

  prove every i in 0..listed.size {
    listed[i] < first or comes_in_turn(listed[i], unseen, @seconds)
  }

  marked.add(first)
  marked.add(last)
  unseen
}

// Does that for one group, and returns a bit for each second.
inline fn Smoothed.keep_group(
  self,
  group: Size,
  width: Width,
  edit marked: Marks,
  rises: Marks,
  falls: Marks,
) -> u16 {
  proved require marked.room() == rises.room() == falls.room() == padded(@seconds)
  proved require (group + 1) * group_seconds <= padded(@seconds)
  claim marked.room() == padded(@seconds)
  claim every t in 0..@seconds {
    t / group_seconds == group or marked.has(t) == (old marked).has(t)
  }

  claim if width == 1 and rises.is_empty() and falls.is_empty() and moves_once_each_way(@plays) {
    every t in 2..@seconds - 1 {
      if t / group_seconds == group and is_clear(@plays, t, 0) and (old marked).has(t) {
        has_bit(result, t % group_seconds)
      }
    }
  }

  start = group * group_seconds
  (peaks, falling) = peaks_in(@running[start..start + group_seconds + 2 * margin], width)
  prove every t in 2..@seconds - 1 {
    if width == 1
        and moves_once_each_way(@plays)
        and t / group_seconds == group
        and is_clear(@plays, t, 0) {
      has_bit(peaks, t % group_seconds)
    }
  }

  tops = marked.group(group) & peaks
  marked.set_group(group, tops)
  tops & ~((rises.group(group) & ~falling) | (falls.group(group) & falling))
}

// Adds the seconds that have a bit in their group's mask. They're all before `end`.
inline fn add_seconds(edit seconds: List<Size>, groups: [Size], found: [u16], end: ProofOnly<Int>) {
  proved require groups.size == found.size,
    end <= 1 << 55,
    are_ascending(groups, end / group_seconds)
  claim (old seconds).is_prefix_of(seconds) and are_ascending(seconds[old seconds.size..], end)
  claim every j in 0..groups.size {
    every k in 0..group_seconds {
      not has_bit(found[j], k) or seconds[old seconds.size..].has(groups[j] * group_seconds + k)
    }
  }

  spec from = seconds.size
  for i, group in groups {
    var bits = u64(found[i])
    spec earlier = seconds
    while bits != 0 {
      invariant bits >> 16 == 0 and earlier.is_prefix_of(seconds)
      invariant are_ascending(
        seconds[from..],
        group * group_seconds + min(masks.first_set_bit(bits), 16),
      )
      invariant every k in 0..16 {
        not has_bit(found[i], k)
          or has_bit(bits, k)
          or seconds[from..].has(group * group_seconds + k)
      }

      proof marks.clearing_a_bit(bits)
      seconds.push(group * group_seconds + masks.first_set_bit(bits))
      bits = masks.clear_first_set_bit(bits)
    }
  }
}

// Returns which of the 16 seconds after `margin` have a change that's about large enough, and goes
// at least as far as those on each side, and then which of them fall.
inline fn peaks_in(near: [u32], width: Width) -> (u16, u16) {
  require near.size == group_seconds + 2 * margin
  claim every k in 0..16 {
    if width == 1 and is_finest_peak(near, k) { has_bit(result.0, k) }
  }

  var here = [i32(0); 16], larger = [u32(0); 16], flip = [i32(0); 16], sides = [i32(0); 16]
  for k in 0..16 {
    before = near[margin + k] -% near[margin + k - width]
    after = near[margin + k + width] -% near[margin + k]
    (here[k], larger[k]) = (i32.wrap(after -% before), max(before, after))
  }

  // Flipping every bit of a fall and its neighbors makes it the greatest of them.
  for k in 0..16 { flip[k] = here[k] >> 31 }
  for k in 0..16 { sides[k] = change_at(near, margin + k - 1, width) ^ flip[k] }
  for k in 0..16 {
    sides[k] = max(sides[k], change_at(near, margin + k + 1, width) ^ flip[k])
  }

  prove every k in 0..16 {
    if width == 1 and is_finest_peak(near, k) {
      (here[k] ^ flip[k]) >= sides[k] and may_be_large(distance(here[k]), larger[k])
    }
  } by {
    (left, right) = (change_at(near, margin + k - 1, 1), change_at(near, margin + k + 1, 1))
    (before, after) =
      (near[margin + k] -% near[margin + k - 1], near[margin + k + 1] -% near[margin + k])
    lane_is_a_peak(before, after, left, right)
  }

  peaks = masks.bitmask_x16(k => {
    ((here[k] ^ flip[k]) >= sides[k]) & may_be_large(distance(here[k]), larger[k])
  })

  (peaks, masks.bitmask_x16(k => here[k] < 0))
}

// Both sides of `change * faintest_change >= larger` are divided by 32, so that they fit in a lane.
inline fn may_be_large(change: u32, larger: u32) -> Bool { change +% (change >> 2) >= larger >> 5 }

expect faintest_change == 32 + 32 / 4

// Whether at least half of the changes from `start` to just before `end` are at most `limit` either
// way. That's whether their median is, and one count is much quicker than finding the median.
pub simd fn Smoothed.is_median_within(
  self,
  start: Size,
  end: Size,
  width: Width,
  limit: u32,
) -> Bool {
  proved require start <= end <= @seconds
  claim if width == 1 and moves_once_each_way(@plays) and 0 < start <= end - 4 { result }

  near = @running[start..]
  until = margin + end - start
  proof if moves_once_each_way(@plays) and 0 < start {
    two_steps_are_quiet(self, start, end, limit)
  }

  var needed = (end - start + 1) / 2, at: Size = margin
  while at + 128 <= until {
    invariant margin <= at <= until
      and needed == (end - start + 1) / 2 - count_within(near, margin, at, width, limit)

    needed -= within_in_128(near, at, width, limit)
    if needed <= 0 { return true }
    at += 128
  }

  for i in at..until {
    invariant needed == (end - start + 1) / 2 - count_within(near, margin, i, width, limit)

    needed -= Int(distance(change_at(near, i, width)) <= limit)
  }

  needed <= 0
}

inline fn within_in_128(near: [u32], at: Size, width: Width, limit: u32) -> u32 {
  require margin <= at, at + 128 + margin <= near.size
  claim result == count_within(near, at, at + 128, width, limit)

  var counts = [u32(0); 16], count: u32 = 0
  for row in 0..8 {
    invariant every k in 0..16 { counts[k] <= row }

    spec was = counts
    for k in 0..16 {
      is_small = distance(change_at(near, at + 16 * row + k, width)) <= limit
      counts[k] = if is_small { counts[k] + 1 } else { counts[k] }
    }

    proof lanes_count(was, counts, near, at + 16 * row, width, limit, 16)
    proof counts_add(near, at, at + 16 * row, at + 16 * row + 16, width, limit)
  }

  for k in 0..16 {
    invariant count == first_lanes(counts, k) and count <= 8 * k

    count +%= counts[k]
  }

  count
}

// Returns the median of up to 16 seconds, or the higher of the middle two. That's the least total
// that more than half of them don't exceed, which is so even if the row holds other seconds too.
pub simd fn median(plays: [u32], start: Size, end: Size) -> u32 {
  require start < end <= plays.size, end - start <= 16
  claim any t in start..end { plays[t] == result }

  if plays.size < 16 { return plays[start..end].sorted()[(end - start) / 2] }
  at = min(start, plays.size - 16)
  var row = [u32(0); 16], ranks = [u32(0); 16], least = u32.max_value()
  for k in 0..16 { row[k] = plays[at + k] }
  for i, total in plays[start..end] {
    invariant every k in 0..16 { ranks[k] == rank(plays[start..start + i], row[k]) <= i }

    for k in 0..16 {
      ranks[k] = if total <= row[k] { ranks[k] +% 1 } else { ranks[k] }
    }
  }

  half = u32((end - start) / 2)
  for k in 0..16 {
    row[k] = if ranks[k] > half { row[k] } else { u32.max_value() }
  }

  spec seconds = plays[start..end]
  for k in 0..16 {
    invariant rank(seconds, least) > half and every j in 0..k { least <= row[j] }

    least = min(least, row[k])
  }

  // If it were from outside those seconds, one of them would be lower and have the same rank.
  proof rank_is_a_totals(seconds, least)
  least
}

pub spec fn count_beyond(plays: [u32], level: u32, is_below: Bool) -> Int {
  if is_below { plays.count(total => total < level) } else { plays.count(total => total > level) }
}

// Whether more than half of the seconds have fewer plays than `level`, or else more than it.
pub simd fn is_mostly_beyond(plays: [u32], level: u32, is_below: Bool) -> Bool {
  claim result == (2 * count_beyond(plays, level, is_below) > plays.size)

  flip: u32 = if is_below { 0 } else { u32.max_value() }  // Flipping every bit reverses the order.
  proof flipped_count(plays, level, flip, is_below)
  var needed = plays.size / 2 + 1, at: Size = 0
  while at + 64 <= plays.size {
    invariant at <= plays.size
      and needed == plays.size / 2 + 1 - count_under(plays[..at], level, flip)

    needed -= under_in_32(plays, at, level, flip) + under_in_32(plays, at + 32, level, flip)
    proof counts_join(plays, at, at + 32, level, flip)
    proof counts_join(plays, at + 32, at + 64, level, flip)
    at += 64
    proof counts_join(plays, at, plays.size, level, flip)
    if needed <= 0 or needed > plays.size - at { return needed <= 0 }
  }

  while at + 16 <= plays.size {
    invariant at <= plays.size
      and needed == plays.size / 2 + 1 - count_under(plays[..at], level, flip)

    needed -= under_in_16(plays, at, level, flip)
    at += 16
  }

  if needed <= 0 { return true }
  plays[at..].count(total => (total ^ flip) < (level ^ flip)) >= needed
}

inline fn under_in_32(plays: [u32], at: Size, level: u32, flip: u32) -> Int {
  require at + 32 <= plays.size
  claim result == count_under(plays[at..at + 32], level, flip)

  mask = u64(masks.bitmask_x32(k => (plays[at + k] ^ flip) < (level ^ flip)))
  proof mask_counts(mask, plays[at..at + 32], total => (total ^ flip) < (level ^ flip))
  mask.count_ones()
}

inline fn under_in_16(plays: [u32], at: Size, level: u32, flip: u32) -> Int {
  require at + 16 <= plays.size
  claim result == count_under(plays[at..at + 16], level, flip)

  mask = u64(masks.bitmask_x16(k => (plays[at + k] ^ flip) < (level ^ flip)))
  proof mask_counts(mask, plays[at..at + 16], total => (total ^ flip) < (level ^ flip))
  mask.count_ones()
}

pub simd fn total(plays: [u32]) -> i128 {
  claim result == plays.sum()

  var sum: i128 = 0, at: Size = 0
  while at < plays.size {
    end = min(at + batch_seconds, plays.size)
    sum += batch_total(plays[at..end])
    at = end
  }

  sum
}

const batch_seconds = 16 << 16

// Each lane adds up the high halves of its totals, and the whole totals modulo 2^32. The low halves
// come to less than that in a batch, so they're the difference.
inline fn batch_total(batch: [u32]) -> Int {
  require batch.size <= batch_seconds
  claim result == batch.sum()

  var wholes = [u32(0); 16], highs = [u32(0); 16], at: Size = 0, sum = 0
  while at + 16 <= batch.size {
    invariant at <= batch.size and lanes_total(wholes, highs, 16) == batch[..at].sum()
    invariant every k in 0..16 {
      16 * highs[k] <= 65_535 * at and 16 * low_halves(wholes[k], highs[k]) <= 65_535 * at
    }

    spec (old_wholes, old_highs) = (wholes, highs)
    for k in 0..16 { wholes[k] +%= batch[at + k] }
    for k in 0..16 { highs[k] +%= batch[at + k] >> 16 }
    prove every k in 0..16 {
      highs[k] == old_highs[k] + batch[at + k] / 65_536
        and low_halves(wholes[k], highs[k])
          == low_halves(old_wholes[k], old_highs[k]) + batch[at + k] % 65_536
    } by {
      lane_adds(old_wholes[k], old_highs[k], batch[at + k])
    }

    proof lanes_add(old_wholes, old_highs, wholes, highs, batch[at..at + 16], 16)
    at += 16
  }

  for k in 0..16 {
    invariant sum == lanes_total(wholes, highs, k)

    sum += (Int(highs[k]) << 16) + (wholes[k] -% (highs[k] <<% 16))
  }

  sum + batch[at..].sum(count => Int(count))
}
