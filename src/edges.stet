// Measures each sharp rise or fall on the curve itself.
must not panic

import ./clean { is_clean, step_at }
import ./plain/edges as plain
import ./sightings { Direction, Sighting, are_in_order, is_sighted }
import ./thresholds {
  faintest_change, faintest_finding, level_reach, level_seconds, max_spread, rest_seconds,
}
import ./trickles
import ./vectors

// `second` is the first one on the far side of the edge. `before` and `after` are the levels.
pub data Edge { second: Size, before: u32, after: u32 } where before != after

pub fn Edge.direction(self) -> Direction {
  if @after > @before { :rise } else { :fall }
}

pub fn Edge.change(self) -> Int { Int(@after) - Int(@before) }
pub fn Edge.size(self) -> Int { @change().abs() }
pub fn Edge.higher_level(self) -> u32 { max(@before, @after) }
pub fn Edge.middle(self) -> u32 { u32((Int(@before) + @after) / 2) }

pub inline fn Edge.moved(self, seconds: Size) -> Edge { Edge { ..self, second: @second + seconds } }

// Whether the edge moves at least 1 in `parts` of its audience. That's never taken to be below
// `min_plays`, so that a few people in a thinly watched stretch don't make an edge.
pub fn Edge.moves_one_in(self, parts: u8, min_plays: u32) -> Bool {
  @size() * parts >= max(@higher_level(), min_plays)
}

// Whether it's large enough to be listed, as a departure or with its partner.
pub fn Edge.is_notable(self, min_plays: u32) -> Bool { @moves_one_in(faintest_finding, min_plays) }

// Whether some second from `start` to just before `end` has this many plays.
pub spec fn has_level(plays: [u32], start: Int, end: Int, level: u32) -> Bool {
  any t in max(start, 0)..min(end, plays.size) { plays[t] == level }
}

// Whether the edge's levels are the plays of real seconds, within 75 seconds on the proper side.
pub spec fn is_on_curve(edge: Edge, plays: [u32]) -> Bool {
  has_level(plays, edge.second - 75, edge.second, edge.before)
    and has_level(plays, edge.second, edge.second + 75, edge.after)
}

// Whether they're in order of time, and no two are at one second.
pub spec fn is_in_order(edges: [Edge]) -> Bool {
  every j in 0..edges.size {
    every i in 0..j { edges[i].second < edges[j].second }
  }
}

// Whether the edges are exactly the curve's steps from second `start` to just before `end`.
pub spec fn are_the_steps(edges: [Edge], plays: [u32], start: Int, end: Int) -> Bool {
  (every edge in edges { is_step(edge, plays) }) and every t in start..min(end, plays.size) {
    step_at(plays, t) == 0 or any edge in edges { edge.second == t }
  }
}

pub spec fn is_step(edge: Edge, plays: [u32]) -> Bool {
  0 < edge.second < plays.size
    and edge.before == plays[edge.second - 1]
    and edge.after == plays[edge.second]
}

// Whether `part` is the seconds of `curve` from `origin` on, or some of them.
pub spec fn is_part_of(part: [u32], curve: [u32], origin: Int) -> Bool {
  0 <= origin <= curve.size - part.size and curve[origin..origin + part.size] == part
}

// Whether `moved` is the same edge, with its second counted from `origin` seconds earlier.
pub spec fn is_moved(edge: Edge, moved: Edge, origin: Int) -> Bool {
  moved.second == edge.second + origin and moved.before == edge.before and moved.after == edge.after
}

// No top that's further from an edge than this can affect it. That's the reach of its level, the
// run of sightings that cuts that short, one more that would make the run too long, a finer one
// that hides that, and a peak that joins the finer one.
pub const influence = level_reach + 3 * max_spread + sightings.top_reach

// Returns the edges from second `start` to just before `end`.
pub fn find(plays: [u32], min_plays: u32, start: Size = 0, end: Size = 1 << 48) -> List<Edge> {
  tested claim result == plain.find(plays, min_plays).filter(edge => start <= edge.second < end)
  claim every edge in result { start <= edge.second < end and is_on_curve(edge, plays) }
  claim is_in_order(result)
  claim if is_clean(plays, min_plays) and plays.size >= 5 {
    are_the_steps(result, plays, start, end)
  }

  var edges = match vectors.smooth(plays) {
    some(curve) => {
      until = min(end, plays.size) + influence
      seen = sightings.find(curve, min_plays, max(start - influence, 0), until)
      measure(plays, trickles.joined(curve, seen), proof_only(start), proof_only(end))
    }
    none => plain.find(plays, min_plays)  // Hundreds of millions don't fit the vector code's lanes.
  }

  edges.retain(edge => {
    start <= edge.second < end and edge.moves_one_in(faintest_change, min_plays)
  })

  edges
}

// Leaves out a sighting if the levels on its two sides don't bear it out.
fn measure(
  plays: [u32],
  followed: [Sighting],
  start: ProofOnly<Int>,
  end: ProofOnly<Int>,
) -> List<Edge> {
  proved require are_in_order(followed, plays.size)
  claim is_in_order(result)
  claim every edge in result { is_on_curve(edge, plays) }
  spec is_complete = every t in start - 75..end + 75 {
    step_at(plays, t) == 0 or is_sighted(t, followed, plays)
  }

  claim if is_complete {
    every edge in result { not (start <= edge.second < end) or is_step(edge, plays) }
  }

  claim if is_complete {
    every t in start..end {
      step_at(plays, t) == 0 or any edge in result { edge.second == t }
    }
  }

  var edges = List<Edge>()
  edges.reserve(followed.size)
  for i, sighting in followed {
    invariant if is_complete {
      every j in 0..i {
        t = followed[j].second
        if start <= t < end and step_at(plays, t) != 0 {
          any edge in edges { edge.second == t }
        }
      }
    }

    (before, after) = levels(plays, followed.get(i - 1), sighting, followed.get(i + 1))

    // Every step nearby is sighted, so the curve is flat as far as the sighting on each side.
    prove if is_complete and start <= sighting.second < end {
      before == plays[sighting.second - 1] and after == plays[sighting.second]
    }

    if sighting.direction.sign * (Int(after) - Int(before)) > 0 {
      edges.push(Edge { second: sighting.second, before, after })
    }
  }

  edges
}

// A sighting may be just the sharpest part of an edge. So if the curve is seen to rest on both
// sides within a minute, the levels are taken there. Otherwise they're taken beside the sighting.
fn levels(plays: [u32], previous: Sighting?, sighting: Sighting, next: Sighting?) -> (u32, u32) {
  proved require 0 < sighting.first, sighting.last < plays.size
  proved require previous is not some(left) or left.second < sighting.second
  proved require next is not some(right)
    or (sighting.second < right.second and right.last < plays.size)

  spec second = sighting.second
  claim has_level(plays, max(previous?.second else 0, second - 75), second, result.0)
  claim has_level(plays, second, min(next?.second else plays.size, second + 75), result.1)

  (earlier, later) = (side_before(previous, sighting), side_after(sighting, next, plays.size))
  beside = (earlier.level(plays, 0), later.level(plays, 0))
  before = earlier.rest(plays, beside.0, sighting.direction) else return beside
  after = later.rest(plays, beside.1, sighting.direction) else return beside
  spread = before.distance + sighting.last - sighting.first + after.distance
  if spread < max_spread { (before.level, after.level) } else { beside }
}

// The seconds on one side of a sighting that its level can be taken from.
data Side { start: Size, end: Size, is_after: Bool } where start < end

// A level that begins `distance` seconds from a sighting.
data Rest { level: u32, distance: Size }

fn side_before(previous: Sighting?, sighting: Sighting) -> Side {
  proved require 0 < sighting.first, previous is not some(left) or left.second < sighting.second

  (start, end) = if previous is some(left) { plateau(left, sighting) } else { (0, sighting.first) }
  Side { start: max(start, sighting.second - level_reach), end, is_after: false }
}

fn side_after(sighting: Sighting, next: Sighting?, seconds: Size) -> Side {
  proved require sighting.last < seconds, next is not some(right) or sighting.second < right.second

  (start, end) = if next is some(right) {
    plateau(sighting, right)
  } else {
    (sighting.last, seconds)
  }

  Side { start, end: min(end, sighting.second + level_reach), is_after: true }
}

inline fn Side.level(self, plays: [u32], distance: Size) -> u32 {
  proved require @end <= plays.size, distance < @end - @start
  claim has_level(plays, @start, @end, result)

  if @is_after {
    median(plays, @start + distance, min(@start + distance + level_seconds, @end))
  } else {
    median(plays, max(@end - distance - level_seconds, @start), @end - distance)
  }
}

// Goes outward from the level `beside` a sighting, until the next one no longer carries on its
// change. Returns none if the side ends first.
inline fn Side.rest(self, plays: [u32], beside: u32, direction: Direction) -> Rest? {
  proved require @end <= plays.size, has_level(plays, @start, @end, beside)
  claim if result is some(rest) { has_level(plays, @start, @end, rest.level) }

  outward = if @is_after { direction.sign } else { -direction.sign }
  var level = beside, distance: Size = 0
  while distance + level_seconds + rest_seconds <= @end - @start {
    further = @level(plays, distance + level_seconds)
    change = outward * (Int(further) - level)
    if change <= 0 or change * faintest_change < max(level, further) {
      return Rest { level, distance }
    }

    (level, distance) = (further, distance + level_seconds)
  }

  none
}

// Returns the range of seconds in which the curve rests between two edges. One is enough to take a
// level from.
fn plateau(left: Sighting, right: Sighting) -> (Size, Size) {
  sightings.seconds_between(left, right, fewest: 1)
}

fn median(plays: [u32], start: Size, end: Size) -> u32 {
  require start < end <= plays.size, end - start <= level_seconds
  claim has_level(plays, start, end, result)

  vectors.median(plays, start, end)
}
