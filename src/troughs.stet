// Chooses a trough among some falls and the rises after them, and turns its stages into skips.
import ./edges { Edge }
import ./skips { Staged }
import ./windows { Window }

// A trough lasts at most this long.
pub const max_seconds = 300

// The audience has to stay for more than half of this many seconds from a trough's last rise.
pub const stay_seconds = 600

// A depth, or the difference between two skips, counts if it's 1 part in this many of the base.
const faintest_depth = 20

// A shorter stage is a skip only if none is deeper.
const min_skip_seconds = 15

// Those who skip an opening recap leave no fall, so this stands in for it. Its levels are only
// there to make it a fall.
pub const opening = Edge { second: 0, before: 1, after: 0 }

data Stage { start: Size, end: Size, level: u32 } where start < end

// `rise` is its last edge, and the level after that is its return.
data Trough { stages: [Stage], base: u32, rise: Edge } where not stages.is_empty()

// `edges` are falls as far as index `turn`, and then rises. Every trough among them has the two
// edges at the turn, so only one is taken. Returns its skips, or none if there's no trough.
pub fn skips_among(edges: [Edge], turn: Size, window: Window, min_plays: u32) -> List<Staged> {
  require 0 < turn < edges.size

  if not are_enough(edges) { return [] }

  stages = List.filled_by(edges.size - 1, i => stage(edges[i].second, edges[i + 1].second, window))
  for count in reverse 2..edges.size + 1 {
    for first in max(turn + 1 - count, 0)..min(turn, edges.size + 1 - count) {
      last = first + count - 1
      if not are_enough(edges[first..last + 1]) { continue }

      base = if edges[first] == opening { edges[last].after } else { edges[first].before }
      trough = Trough { stages: stages[first..last], base, rise: edges[last] }
      if trough.holds(window, min_plays) { return trough.skips() }
    }
  }

  []
}

fn are_enough(edges: [Edge]) -> Bool {
  edges.size >= if edges[0] == opening { 2 } else { 3 }
}

fn stage(start: Size, end: Size, window: Window) -> Stage {
  Stage { start, end, level: median(window.plays[start - window.origin..end - window.origin]) }
}

// Of an even number of seconds, it's the higher of the middle two.
fn median(seconds: [u32]) -> u32 { seconds.sorted()[seconds.size / 2] }

fn Trough.depth(self, level: u32) -> Int { Int(min(@base, @rise.after)) - level }

// Returns the levels of its lowest stage and its highest.
fn Trough.levels(self) -> (u32, u32) {
  var lowest = @stages[0].level, highest = @stages[0].level
  for stage in @stages {
    (lowest, highest) = (min(lowest, stage.level), max(highest, stage.level))
  }

  (lowest, highest)
}

fn Trough.holds(self, window: Window, min_plays: u32) -> Bool {
  if @rise.second - @stages[0].start > max_seconds { return false }

  (lowest, highest) = @levels()
  (drop, climb) = (Int(@base) - lowest, Int(@rise.after) - lowest)
  @depth(highest) * faintest_depth >= max(@base, min_plays)
    and drop <= 2 * climb
    and climb <= 2 * drop
    and stays_above(window.plays[@rise.second - window.origin..], max(@rise.middle(), highest))
}

fn stays_above(later: [u32], level: u32) -> Bool {
  2 * later.first_items(stay_seconds).count(total => total > level) > stay_seconds
}

fn Trough.skips(self) -> List<Staged> {
  (lowest, _) = @levels()
  var found = List<Staged>(), start = @stages[0].start, last_depth = 0
  for stage in @stages {
    if stage.end - stage.start < min_skip_seconds and stage.level > lowest { continue }

    // Skips are all joined at once, so it's compared with the last as that was before joining.
    depth = @depth(stage.level)
    if not found.is_empty() and (depth - last_depth).abs() * faintest_depth < @base {
      edit last = found[found.size - 1]
      last = Staged { ..last, end: stage.end, plays: min(last.plays, u32(depth)) }
    } else {
      found.push(Staged {
        start,
        end: stage.end,
        trough_end: @rise.second,
        plays: u32(depth),
        base: @base,
      })
    }

    (start, last_depth) = (stage.end, depth)
  }

  found
}
