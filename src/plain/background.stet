// The plain version of ../background, which works out each share.
import ../thresholds {
  fewest_changes, max_block_seconds, max_noise_share, max_width, near_counts, noise_factor,
  slope_factor, slope_points, slope_spacing, whole_share,
}
import ../vectors { Width }

type Share = Int where 0 <= it <= whole_share
type Period = Int where 1 <= it <= near_counts

// The plays at one count and the next.
data Step { before: u32, after: u32 }

fn Step.share(self) -> Share {
  share_of((Int(@after) - @before).abs(), max(@before, @after))
}

fn Step.is_slight(self) -> Bool { @before != @after and @share() < max_noise_share }

pub fn explains(plays: [u32], second: Size, width: Width) -> Bool {
  require width <= second <= plays.size - width

  period = period_at(plays, second) else return false
  (before, after) = (plays_in(plays, second - width, width), plays_in(plays, second, width))
  slope = slope_at(plays, second, after > before)
  drift = slope_factor * slope * width * max(width, period) / (max_width * max_width)
  change = (after - before).abs() - drift
  if change <= 0 { return true }

  steps = steps_around(plays, second, period)
  if period > 1 and 2 * steps.count(step => step.is_slight()) <= steps.size { return false }

  share = share_of(change, max(before, after))
  weighted = (share * share * max(width, period) / period).isqrt()
  2 * steps.count(step => noise_factor * step.share() < weighted) < steps.size
}

fn share_of(change: Int, plays: Int) -> Share {
  require 0 <= change <= plays < 1 << 40

  if change == 0 { 0 } else { change * whole_share / plays }
}

fn plays_in(plays: [u32], start: Size, width: Width) -> Int {
  require start + width <= plays.size
  claim 0 <= result <= width << 32

  var sum = 0
  for total in plays[start..start + width] { sum += total }
  sum
}

type Slope = Int where 0 <= it <= max_width << 32

// The greatest change at the widest smoothing that all of some neighboring points reach.
pub fn slope_at(plays: [u32], second: Size, is_rising: Bool) -> Slope {
  middle = max(min(second, plays.size - max_width), max_width)
  var steepest: Slope = 0
  for first in -slope_points..2 {
    var least: Slope = max_width << 32
    for i in first..first + slope_points {
      least = min(least, widest_change(plays, middle + i * slope_spacing, is_rising))
      if least <= steepest { break }
    }

    steepest = max(steepest, least)
  }

  steepest
}

// It's 0 if it goes the other way, or has no room.
fn widest_change(plays: [u32], second: Int, is_rising: Bool) -> Slope {
  if second < max_width or second > plays.size - max_width { return 0 }

  rise = plays_in(plays, second, max_width) - plays_in(plays, second - max_width, max_width)
  max(if is_rising { rise } else { -rise }, 0)
}

fn period_at(plays: [u32], second: Size) -> Period? {
  require second <= plays.size

  earlier = plays[..second].last_items(near_counts + 1)
  later = plays[second..].first_items(near_counts + 1)
  side = if changes_in(earlier).size >= changes_in(later).size { earlier } else { later }
  changes = changes_in(side)
  if changes.size < fewest_changes { return none }

  repeated = changes.count(t => side.get(t + 1) == side.get(t))
  if 2 * repeated <= changes.size { return 1 }

  gaps = changes.size - 1
  (changes[gaps] - changes[0] + gaps / 2) / gaps
}

// Lists the seconds whose total isn't that of the one before.
fn changes_in(plays: [u32]) -> List<Size> {
  claim every i, t in result { result[0] + i <= t < plays.size }

  var changes = List<Size>()
  changes.reserve(plays.size)
  for t in 1..plays.size {
    if plays[t] != plays[t - 1] { changes.push(t) }
  }

  changes
}

fn steps_around(plays: [u32], second: Size, period: Period) -> List<Step> {
  counts = min(near_counts, max_block_seconds / period)
  var steps = List<Step>()
  steps.reserve(2 * counts)
  for i in -counts..counts {
    before = plays.get(second + i * period) else continue
    after = plays.get(second + (i + 1) * period) else break
    if period == 1 or max(before, after) > 0 { steps.push(Step { before, after }) }
  }

  steps
}
