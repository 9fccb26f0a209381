// Tells a change from what the curve is doing anyway in the minute or so around it.
//
// A block's median change is too low for a short stretch that has many more plays, and is 0 if each
// total is repeated until the next count. So this goes from one count to the next, and takes each
// step as a share of its own plays. It also allows for a slope that's too short to raise a block's.
part proofs/background

import masks
import ./clean { moves_once_each_way, step_at }
import ./marks
import ./thresholds {
  fewest_changes, max_block_seconds, max_noise_share, max_width, near_counts, noise_factor,
  slope_factor, slope_points, slope_spacing, whole_share,
}
import ./vectors { Smoothed, Width }

// In parts of `whole_share`.
type Share = u32

// The seconds from one count of the plays to the next.
type Period = Int where 1 <= it <= near_counts

// Whether a slope, or the noise nearby, could account for the change at this second.
pub fn explains(curve: Smoothed, second: Size, width: Width) -> Bool {
  proved require width <= second <= curve.seconds - width
  claim not result or not moves_once_each_way(curve.plays)

  period = period_at(curve.plays, second) else return false
  share = share_beyond_slope(curve, second, width, period) else return true
  limit = noise_that_hides(share, width, period)
  nearby = around(curve.plays, second, period)
  if period == 1 { is_noisy(nearby, limit) } else { is_noisy_between_counts(nearby, period, limit) }
}

// Returns what's left of the change once its slope is allowed for, as a share of its higher side.
inline fn share_beyond_slope(
  curve: Smoothed,
  second: Size,
  width: Width,
  period: Period,
) -> Share? {
  proved require width <= second <= curve.seconds - width
  claim if result is some(share) { share <= whole_share }

  before = curve.plays_in(second - width, second)
  after = curve.plays_in(second, second + width)
  slope = slope_at(curve, second, after > before)

  // The middles of the two windows are `width` apart, but a count gets a whole period's drift.
  change = (after - before).abs() - drift(slope, slope_factor * width * max(width, period))
  if change <= 0 { none } else { Share(change * whole_share / max(before, after)) }
}

// Returns the step from one count to the next at which a change of this share is lost in the noise.
// The mean of n counts has the noise of one, divided by the square root of n.
inline fn noise_that_hides(share: Share, width: Width, period: Period) -> Share {
  proved require share <= whole_share

  if width <= period { return share.ceil_div(noise_factor) }  // Each window has just one count.
  Share((Int(share) * share * width / period).isqrt().ceil_div(noise_factor))
}

// The change that a slope makes at the widest smoothing.
pub type Slope = Int where 0 <= it <= 1 << 31

// Returns the steepest rise, or else fall, that's kept up for over a minute, through this second or
// beside it. An edge is too short to count.
pub fn slope_at(curve: Smoothed, second: Size, is_rising: Bool) -> Slope {
  middle = max(min(second, curve.seconds - max_width), max_width)  // The nearest that has room.
  var changes: [Slope; 2 * slope_points + 1] = [0; 2 * slope_points + 1], steepest: Slope = 0
  for i in 0..changes.size {
    at = middle + (i - slope_points) * slope_spacing
    if at < max_width or at > curve.seconds - max_width { continue }
    change = curve.change(at, max_width)
    changes[i] = max(if is_rising { change } else { -change }, 0)
  }

  for first in 0..changes.size - slope_points + 1 {
    var kept_up = changes[first]
    for i in 1..slope_points { kept_up = min(kept_up, changes[first + i]) }
    steepest = max(steepest, kept_up)
  }

  steepest
}

// The plays that a slope moves in this many seconds.
pub inline fn drift(slope: Slope, seconds: Size) -> Int {
  proved require seconds <= 1 << 16

  slope * seconds / (max_width * max_width)
}

// Goes by the side that has more changes. If most of its new totals are repeated, that's the mean
// gap between them. Returns none if the curve is still on both sides.
simd fn period_at(plays: [u32], second: Size) -> Period? {
  proved require second <= plays.size
  claim result is none or not moves_once_each_way(plays)

  earlier = plays[..second].last_items(near_counts + 1)
  later = plays[second..].first_items(near_counts + 1)
  (back, on) = (changes_in(earlier), changes_in(later))
  (side, changes) = if back.count_ones() >= on.count_ones() { (earlier, back) } else { (later, on) }
  count = changes.count_ones()
  spec start = if back.count_ones() >= on.count_ones() { second - earlier.size } else { second }
  proof if moves_once_each_way(plays) { two_steps_are_still(plays, start, changes) }
  if count < fewest_changes { return none }

  // A change to the side's last second isn't seen to be repeated.
  (first, last) = (changes.trailing_zeros(), changes.bit_width() - 1)
  repeated = (changes & ~(changes >> 1)).count_ones() - Int(last == side.size - 2)
  if 2 * repeated <= count { return 1 }

  proof bits_span(changes)
  mean_gap(last - first, count - 1)
}

inline fn mean_gap(seconds: Int, gaps: Int) -> Period {
  proved require 1 <= gaps <= seconds < near_counts

  (seconds + gaps / 2) / gaps
}

// Returns a bit for each second whose total isn't that of the next.
inline fn changes_in(plays: [u32]) -> u64 {
  proved require plays.size <= near_counts + 1
  claim every t in 0..near_counts {
    has_bit(result, t) == (t + 1 < plays.size and plays[t] != plays[t + 1])
  }

  if plays.size == near_counts + 1 {
    low = masks.bitmask_x32(k => plays[k] != plays[k + 1])
    high = masks.bitmask_x32(k => plays[32 + k] != plays[33 + k])
    return u64(low) | u64(high) << 32
  }

  var changes: u64 = 0
  for t in 0..plays.size - 1 { changes |= u64(plays[t] != plays[t + 1]) << t }
  changes
}

// Two masks of 32 bits cover a whole side.
expect near_counts == 2 * 32

// The seconds of the nearest counts. The first is a whole number of periods before `second`.
inline fn around(plays: [u32], second: Size, period: Period) -> [u32] {
  proved require second < plays.size

  reach = min(near_counts * period, max_block_seconds)
  plays[second - min(reach, second).round_down(period)..min(second + reach + 1, plays.size)]
}

// Whether most of the steps from one second to the next reach `limit`.
simd fn is_noisy(plays: [u32], limit: Share) -> Bool {
  proved require plays.size <= 2 * near_counts + 1

  var quiet: u32 = 0
  for t in 1..plays.size { quiet += u32(is_under(plays[t - 1], plays[t], limit)) }
  2 * quiet < plays.size - 1
}

// Whether most of the steps between counts reach `limit`, and most are small enough to be noise.
fn is_noisy_between_counts(plays: [u32], period: Period, limit: Share) -> Bool {
  if limit >= max_noise_share { return false }  // No step could be both.

  var steps = 0, loud = 0, slight = 0
  for t in period..plays.size by period {
    (before, after) = (plays[t - period], plays[t])
    if max(before, after) == 0 { continue }  // With nobody watching, there's no noise to see.
    steps += 1
    loud += Int(not is_under(before, after, limit))
    slight += Int((before != after) & is_under(before, after, max_noise_share))
  }

  min(loud, slight) > steps / 2
}

inline fn is_under(before: u32, after: u32, limit: Share) -> Bool {
  (low, high) = (min(before, after), max(before, after))
  u64(high - low) * whole_share < u64(limit) * u64(max(high, 1))
}
