// Tells a change from what the curve is doing anyway in the minute or so around it.
//
// A block's median change is in plays, and so is too low for a short stretch that has many more of
// them. This takes each change as a share of its own plays.
import ./thresholds { near_counts, noise_factor, whole_share }
import ./vectors { Smoothed, Width }

// In parts of `whole_share`. A limit can be more than a whole.
type Share = u32

// Whether the change at this second is over `noise_factor` times the median one around it.
pub fn stands_out(curve: Smoothed, second: Size, width: Width) -> Bool {
  proved require width <= second <= curve.seconds - width

  before = curve.plays_in(second - width, second)
  after = curve.plays_in(second, second + width)
  change = (after - before).abs()
  if change <= 0 { return false }

  // The mean of n counts has the noise of one, divided by the square root of n.
  share = change * whole_share / max(before, after)
  limit = Share((share * share * width).isqrt().ceil_div(noise_factor))
  is_quiet(around(curve.plays, second), limit)
}

fn around(plays: [u32], second: Size) -> [u32] {
  proved require second < plays.size

  plays[max(second - near_counts, 0)..min(second + near_counts + 1, plays.size)]
}

// Whether at least half of the steps from one second to the next are under `limit`.
simd fn is_quiet(plays: [u32], limit: Share) -> Bool {
  var quiet = 0
  for t in 1..plays.size { quiet += Int(is_under(plays[t - 1], plays[t], limit)) }
  2 * quiet >= plays.size - 1
}

inline fn is_under(before: u32, after: u32, limit: Share) -> Bool {
  (low, high) = (min(before, after), max(before, after))
  u64(high - low) * whole_share < u64(limit) * u64(max(high, 1))
}
