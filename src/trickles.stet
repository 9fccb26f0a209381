// Joins the sightings that are only the lumps of one slow edge. A small audience leaves a few at a
// time, so some of those seconds are sighted, and the trickle between them isn't.
import ./background
import ./clean { moves_once_each_way, step_at }
import ./sightings { Sighting, are_in_order, is_sighted }
import ./thresholds { max_gap, max_spread, rest_seconds, trickle_factor }
import ./vectors { Smoothed }

// A run that would take too long to be an edge is left as it is.
pub fn joined(curve: Smoothed, found: [Sighting]) -> List<Sighting> {
  proved require are_in_order(found, curve.seconds)
  claim are_in_order(result, curve.seconds)
  claim if moves_once_each_way(curve.plays) {
    every t in 0..curve.seconds {
      if step_at(curve.plays, t) != 0 and is_sighted(t, found, curve.plays) {
        is_sighted(t, result, curve.plays)
      }
    }
  }

  var all = List<Sighting>(), start: Size = 0
  all.reserve(found.size)
  for i, last in found {
    invariant every sighting in all { start > 0 and sighting.second <= found[start - 1].second }
    invariant start == i or (i < found.size and not is_lone_step(found[i], curve.plays))
    invariant every j in 0..i { not is_lone_step(found[j], curve.plays) or all.has(found[j]) }

    if found.get(i + 1) is some(next) and runs_into(curve, last, next) { continue }
    if start < i and last.last - found[start].first < max_spread {
      all.push(whole(curve.plays, found[start], last))
    } else {
      all.extend(found[start..i + 1])
    }

    start = i + 1
  }

  all
}

// Whether it's at a step of a curve that has no other going its way, and at most one going back.
spec fn is_lone_step(sighting: Sighting, plays: [u32]) -> Bool {
  moves_once_each_way(plays) and sighting.direction.sign * step_at(plays, sighting.second) > 0
}

// Nowhere else does such a curve go that way.
proof fn only_there(sighting: Sighting, plays: [u32], start: Int, end: Int) {
  require 0 <= start <= end < plays.size, sighting.second <= start or end < sighting.second
  decreases end - start
  claim if is_lone_step(sighting, plays) {
    sighting.direction.sign * (plays[end] - plays[start]) <= 0
  }

  if start < end and is_lone_step(sighting, plays) { only_there(sighting, plays, start, end - 1) }
}

// Whether the curve keeps going their way between them, much faster than any slope that they're on,
// and fast enough to match the smaller in a minute.
fn runs_into(curve: Smoothed, left: Sighting, right: Sighting) -> Bool {
  proved require are_in_order([left, right], curve.seconds)
  claim not result or not (is_lone_step(left, curve.plays) or is_lone_step(right, curve.plays))

  if left.direction != right.direction or right.last - left.first >= max_spread { return false }

  // A rate takes more seconds to see than a level, since an edge may pause for `max_gap` of them.
  (start, end) = sightings.seconds_between(left, right, fewest: max_gap + 1)
  span = min(rest_seconds, end - start - 1)
  slope = background.slope_at(curve, left.second, left.direction is :rise)
  smaller = min(size_of(curve.plays, left), size_of(curve.plays, right))
  least =
    max(background.drift(slope, trickle_factor * span) + 1, (smaller * span).ceil_div(max_spread))
  proof only_there(left, curve.plays, start, start + span)
  proof only_there(right, curve.plays, start, start + span)
  for t in start..end - span {
    if left.direction.sign * (Int(curve.plays[t + span]) - curve.plays[t]) < least { return false }
  }

  true
}

fn size_of(plays: [u32], sighting: Sighting) -> Int {
  proved require 0 < sighting.first, sighting.last < plays.size

  (Int(plays[sighting.last]) - plays[sighting.first - 1]).abs()
}

// The run from `first` to `last`, which is placed where half of it has happened.
fn whole(plays: [u32], first: Sighting, last: Sighting) -> Sighting {
  proved require are_in_order([first, last], plays.size), last.last - first.first < max_spread
  claim result.first == first.first and result.last == last.last
  claim first.second <= result.second <= last.second

  ends = Int(plays[first.first - 1]) + plays[last.last]
  var second = first.second
  while second < last.second and first.direction.sign * (2 * Int(plays[second]) - ends) < 0 {
    second += 1
  }

  Sighting { ..first, second, last: last.last }
}
