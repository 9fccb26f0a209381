// Searches for the troughs of a curve that comes a window at a time, and holds their skips until
// the findings before them are settled.
import ./backlog
import ./edges { Edge }
import ./skips { Staged }
import ./troughs { max_seconds }
import ./windows { Window }

// A trough is chosen once the edges are known for `max_seconds` from its first rise, and it may
// start as long before that rise.
pub const delay = 2 * max_seconds

pub type Search {
  pub readonly horizon: Size = 0,  // every trough that starts before this second has been found
  edges: List<Edge> = [troughs.opening],  // from the horizon on
  pub readonly skips: List<Staged> = [],
}

pub fn Search.new() -> Search { Search {} }

// Takes the next window's edges, whose seconds are counted from its own start.
pub fn Search.add(edit self, window: Window, found: [Edge], min_plays: u32) {
  backlog.extend_moved(edit @edges, found, window.origin)
  known = window.origin + window.end
  for turn, edge in @edges {
    if edge.second < @horizon or edge.direction() is :fall { continue }
    if edge.second + max_seconds > known and not window.is_last { break }

    staged = skips_around(@edges, turn, @horizon, window, min_plays)
    @horizon = 1 + (staged.last()?.trough_end else edge.second)
    @skips += staged
  }

  @rule_out_before(if window.is_last { known } else { max(known - delay, @horizon) })
}

// Returns the skips of the trough whose first rise has index `turn`, if there's one. The edges from
// the horizon to there are all falls, since each rise moves the horizon past itself.
fn skips_around(
  edges: [Edge],
  turn: Size,
  horizon: Size,
  window: Window,
  min_plays: u32,
) -> List<Staged> {
  second = edges[turn].second
  first = edges[..turn].partition_point(edge => edge.second < max(horizon, second - max_seconds))
  if first == turn { return [] }

  var end = turn + 1
  while end < edges.size
      and edges[end].direction() is :rise
      and edges[end].second < second + max_seconds {
    end += 1
  }

  troughs.skips_among(edges[first..end], turn - first, window, min_plays)
}

// Stops looking for troughs that start before this second.
pub fn Search.rule_out_before(edit self, second: Size) {
  @horizon = second
  @edges.retain(edge => edge.second >= second)
}

// Every skip before this second has been returned, and no other has.
pub spec fn Search.settled(self) -> Int { @skips.first()?.start else @horizon }

// Whether no trough that it holds has any of the seconds from `first` to `last`, counting the
// second of its last rise.
pub fn Search.is_clear(self, first: Size, last: Size) -> Bool {
  next = @skips.partition_point(skip => skip.trough_end < first)
  next == @skips.size or last < @skips[next].start
}

// Returns the skips of the troughs that end before this second.
pub fn Search.take_before(edit self, second: Size) -> List<Staged> {
  later = @skips.split_off(@skips.partition_point(skip => skip.trough_end < second))
  replace(edit @skips, later)
}
