// The plain version of ../trickles, which finds the end of each run in turn.
import ../sightings { Sighting, are_in_order }
import ../thresholds { max_gap, max_spread, max_width, rest_seconds, trickle_factor }
import ./background

pub fn joined(plays: [u32], found: [Sighting]) -> List<Sighting> {
  proved require are_in_order(found, plays.size)
  claim are_in_order(result, plays.size)

  var all = List<Sighting>(), start: Size = 0
  while start < found.size {
    invariant every sighting in all { start > 0 and sighting.second <= found[start - 1].second }

    var end = start + 1
    while end < found.size and runs_into(plays, found[end - 1], found[end]) { end += 1 }

    (first, last) = (found[start], found[end - 1])
    if last.last - first.first < max_spread {
      all.push(Sighting { ..first, second: halfway(plays, first, last), last: last.last })
    } else {
      all.extend(found[start..end])
    }

    start = end
  }

  all
}

fn runs_into(plays: [u32], left: Sighting, right: Sighting) -> Bool {
  proved require are_in_order([left, right], plays.size)

  if left.direction != right.direction or right.last - left.first >= max_spread { return false }

  are_close = right.first - left.last <= max_gap
  between = if are_close { plays[left.second..right.second] } else { plays[left.last..right.first] }
  span = min(rest_seconds, between.size - 1)
  slope = background.slope_at(plays, left.second, left.direction is :rise)
  smaller = min(moved(plays, left, left.last).abs(), moved(plays, right, right.last).abs())
  for t in span..between.size {
    change = left.direction.sign * (Int(between[t]) - between[t - span])
    if change * max_width * max_width <= trickle_factor * slope * span { return false }
    if change * max_spread < smaller * span { return false }
  }

  true
}

// How far the curve has gone a sighting's way, from just before it to this second.
fn moved(plays: [u32], sighting: Sighting, second: Size) -> Int {
  proved require 0 < sighting.first <= plays.size, second < plays.size

  sighting.direction.sign * (Int(plays[second]) - plays[sighting.first - 1])
}

fn halfway(plays: [u32], first: Sighting, last: Sighting) -> Size {
  proved require 0 < first.first, first.second <= last.second, last.last < plays.size
  claim first.second <= result <= last.second

  for second in first.second..last.second {
    if 2 * moved(plays, first, second) >= moved(plays, first, last.last) { return second }
  }

  last.second
}
