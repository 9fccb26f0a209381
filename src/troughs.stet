// Chooses a trough among some falls and the rises after them, and turns its stages into skips.
part proofs/troughs

import ./edges { Edge, is_in_order, is_on_curve, is_part_of }
import ./pairs { is_mostly_below }
import ./rules { is_in_trough }
import ./skips { Staged }
import ./thresholds {
  faintest_depth, fewest_trough_edges, max_size_ratio, max_trough_seconds, min_stage_seconds,
  stay_seconds,
}
import ./windows { Window }

// Those who skip from second 0 leave no fall, so this stands in for it. Its levels are only there
// to make it a fall.
pub const stand_in_fall = Edge { second: 0, before: 1, after: 0 }

data Stage { start: Size, end: Size, level: u32 } where start < end

// `rise` is its last edge, and the level after that is its return.
data Trough { stages: [Stage], base: u32, rise: Edge } where not stages.is_empty(), base > 0

// Whether they're in order, from second `start` to just before `end`, and the rises are real.
pub spec fn are_edges_of(edges: [Edge], curve: [u32], start: Int, end: Int) -> Bool {
  is_in_order(edges) and every edge in edges {
    start <= edge.second < end and (edge.after < edge.before or is_on_curve(edge, curve))
  }
}

// Whether they're the skips of troughs from second `start` to just before `end`.
pub spec fn are_skips_of(
  found: [Staged],
  curve: [u32],
  min_plays: u32,
  start: Int,
  end: Int,
) -> Bool {
  are_in_turn(found) and every skip in found {
    start <= skip.start and skip.trough_end < end and is_in_trough(skip, curve, min_plays)
  }
}

pub spec fn are_in_turn(found: [Staged]) -> Bool {
  every j in 0..found.size {
    every i in 0..j { rules.is_staged_before(found[i], found[j]) }
  }
}

// Whether the seconds from `first` to `last` are outside the troughs of all these skips. A trough
// includes the second of its last rise.
pub fn is_outside(first: Size, last: Size, skips: [Staged]) -> Bool {
  claim if are_in_turn(skips) {
    result == every skip in skips { rules.avoids(first, last, skip) }
  }

  next = skips.partition_point(skip => skip.trough_end < first)
  next == skips.size or last < skips[next].start
}

// `edges` are falls as far as index `turn`, and then rises. Every trough among them has the two
// edges at the turn, so only one is taken. Returns its skips, if there is one.
pub fn skips_among(
  edges: [Edge],
  turn: Size,
  window: Window,
  min_plays: u32,
  curve: ProofOnly<List<u32>>,
) -> List<Staged> {
  proved require 0 < turn < edges.size, is_part_of(window.plays, curve, window.origin)
  proved require are_edges_of(edges, curve, window.origin, window.origin + window.end)
  proved require every i, edge in edges { (edge.direction() is :fall) == (i < turn) }
  claim are_skips_of(result, curve, min_plays, edges[0].second, window.origin + window.end)
  claim every skip in result { skip.trough_end >= edges[turn].second }

  if not are_enough(edges) { return [] }

  stages = stages_between(edges, window, curve)
  for count in reverse 2..edges.size + 1 {
    for first in max(turn + 1 - count, 0)..min(turn, edges.size + 1 - count) {
      last = first + count - 1
      if not are_enough(edges[first..last + 1]) { continue }

      base = if edges[first] == stand_in_fall { edges[last].after } else { edges[first].before }
      trough = Trough { stages: stages[first..last], base, rise: edges[last] }
      if trough.holds(window, min_plays, curve) {
        return trough.skips(curve, proof_only(min_plays))
      }
    }
  }

  []
}

fn are_enough(edges: [Edge]) -> Bool {
  require not edges.is_empty()

  edges.size >= if edges[0] == stand_in_fall { 2 } else { fewest_trough_edges }
}

fn stages_between(edges: [Edge], window: Window, curve: ProofOnly<List<u32>>) -> List<Stage> {
  proved require not edges.is_empty(), is_part_of(window.plays, curve, window.origin)
  proved require are_edges_of(edges, curve, window.origin, window.origin + window.end)
  claim result.size == edges.size - 1 and are_stages_of(result, curve)
  claim every i, stage in result {
    stage.start == edges[i].second and stage.end == edges[i + 1].second
  }

  List.filled_by(edges.size - 1, i => stage_of(edges[i].second, edges[i + 1].second, window, curve))
}

fn stage_of(start: Size, end: Size, window: Window, curve: ProofOnly<List<u32>>) -> Stage {
  proved require is_part_of(window.plays, curve, window.origin)
  proved require window.origin <= start < end <= window.origin + window.end
  claim result.start == start
    and result.end == end
    and is_mostly_below(curve, start, end, result.level + 1)

  Stage { start, end, level: median(window.plays[start - window.origin..end - window.origin]) }
}

// Of an even number of seconds, it's the higher of the middle two.
fn median(seconds: [u32]) -> u32 {
  require not seconds.is_empty()
  claim is_mostly_below(seconds, 0, seconds.size, result + 1)

  seconds.sorted()[seconds.size / 2]
}

fn Trough.depth(self, level: u32) -> Int { Int(min(@base, @rise.after)) - level }

// Returns the levels of its lowest stage and its highest.
fn Trough.levels(self) -> (u32, u32) {
  claim every stage in @stages { stage.level <= result.1 }

  var lowest = @stages[0].level, highest = @stages[0].level
  for stage in @stages {
    (lowest, highest) = (min(lowest, stage.level), max(highest, stage.level))
  }

  (lowest, highest)
}

fn Trough.holds(self, window: Window, min_plays: u32, curve: ProofOnly<List<u32>>) -> Bool {
  proved require is_part_of(window.plays, curve, window.origin)
  proved require window.origin <= @rise.second <= window.origin + window.end
  claim if result { @is_sound(curve, min_plays) }

  if @rise.second - @stages[0].start > max_trough_seconds { return false }

  (lowest, highest) = @levels()
  (drop, climb) = (Int(@base) - lowest, Int(@rise.after) - lowest)
  proof stays_in_curve(
    window.plays,
    curve,
    window.origin,
    @rise.second,
    max(@rise.middle(), highest),
    highest,
  )
  @depth(highest) * faintest_depth >= max(@base, min_plays)
    and drop <= max_size_ratio * climb
    and climb <= max_size_ratio * drop
    and stays_above(window.plays, @rise.second - window.origin, max(@rise.middle(), highest))
}

fn stays_above(plays: [u32], second: Size, level: u32) -> Bool {
  require second <= plays.size
  claim result == rules.stays_above(plays, second, level)

  2 * plays[second..].first_items(stay_seconds).count(total => total > level) > stay_seconds
}

fn Trough.skips(self, curve: ProofOnly<List<u32>>, min_plays: ProofOnly<u32>) -> List<Staged> {
  proved require are_stages_of(@stages, curve),
    @is_sound(curve, min_plays),
    is_on_curve(@rise, curve)
  proved require every stage in @stages { stage.end <= @rise.second }
  claim are_skips_of(result, curve, min_plays, @stages[0].start, @rise.second + 1)
  claim every skip in result { skip.trough_end == @rise.second }

  spec highest = @levels().1
  (lowest, _) = @levels()
  var found = List<Staged>(), start = @stages[0].start, last_depth = 0
  for i, stage in @stages {
    spec done = if i == 0 { @stages[0].start } else { @stages[i - 1].end }

    invariant 0 <= last_depth <= @base and @stages[0].start <= start <= done
    invariant start == done or is_mostly_below(curve, start, done, highest + 1)
    invariant are_in_turn(found) and (found.is_empty() or found[found.size - 1].end == start)
    invariant every skip in found {
      @stages[0].start <= skip.start
        and skip.end <= start
        and skip.trough_end == @rise.second
        and skip.base == @base
        and skip.plays >= @depth(highest)
        and is_mostly_below(curve, skip.start, skip.end, highest + 1)
    }

    proof stretches_join(curve, start, stage.start, stage.end, stage.level, highest)
    if stage.end - stage.start < min_stage_seconds and stage.level > lowest { continue }

    // Skips are all joined at once, so it's compared with the last as that was before joining.
    depth = @depth(stage.level)
    if not found.is_empty() and (depth - last_depth).abs() * faintest_depth < @base {
      edit last = found[found.size - 1]
      proof stretches_join(curve, last.start, start, stage.end, highest, highest)
      last = Staged { ..last, end: stage.end, plays: min(last.plays, u32(depth)) }
    } else {
      found.push(Staged {
        start,
        end: stage.end,
        trough_end: @rise.second,
        plays: u32(depth),
        base: @base,
      })
    }

    (start, last_depth) = (stage.end, depth)
  }

  prove every skip in found { is_in_trough(skip, curve, min_plays) } by {
    skip_is_in_trough(skip, @rise, highest, curve, min_plays)
  }

  found
}
