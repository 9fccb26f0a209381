// Searches for the troughs of a curve that comes a window at a time, and holds their skips until
// the findings before them are settled.
import ./backlog
import ./edges { Edge, is_in_order, is_on_curve, is_part_of }
import ./options { Options }
import ./rules
import ./skips { Staged }
import ./thresholds { max_trough_seconds }
import ./troughs { are_edges_of, are_in_turn, are_skips_of }
import ./windows { Window }

// A trough is chosen once the edges are known for `max_trough_seconds` from its first rise, and it
// may start as long before that rise.
pub const delay = 2 * max_trough_seconds

pub type Search {
  pub readonly horizon: Size = 0,  // every trough that starts before this second has been found
  edges: List<Edge> = [troughs.stand_in_fall],  // from the horizon on
  pub readonly skips: List<Staged> = [],
}

// Whether what it holds is the curve's, whose edges are known before second `known`.
pub spec fn Search.follows(self, curve: [u32], min_plays: u32, known: Int) -> Bool {
  @horizon <= known
    and are_edges_of(@edges, curve, @horizon, max(known, 1))
    and are_skips_of(@skips, curve, min_plays, 0, @horizon)
}

pub proof fn still_follows(
  search: Search,
  curve: [u32],
  longer: [u32],
  min_plays: u32,
  known: Int,
) {
  require is_part_of(curve, longer, 0), search.follows(curve, min_plays, known)
  claim search.follows(longer, min_plays, known)

  prove every skip in search.skips { rules.is_in_trough(skip, longer, min_plays) } by {
    troughs.still_in_trough(skip, curve, longer, min_plays)
  }
}

pub fn Search.new() -> Search { Search {} }

// Takes the next window's edges, whose seconds are counted from its own start.
pub fn Search.add(
  edit self,
  window: Window,
  found: [Edge],
  options: Options,
  curve: ProofOnly<List<u32>>,
) {
  proved require @follows(curve, options.min_plays, window.origin + window.start),
    window.origin <= @horizon
  proved require is_part_of(window.plays, curve, window.origin)
  proved require backlog.are_genuine(found, [], window.plays, window.start, window.end)
  claim @follows(curve, options.min_plays, window.origin + window.end)
  claim @horizon >= window.origin + window.end - if window.is_last { 0 } else { delay }
  claim (old self).settled() <= @settled() and @skips.size >= old @skips.size
  claim options.with_stages or @skips == old @skips

  known = window.origin + window.end
  if not options.with_stages { return @rule_out_before(known) }

  backlog.extend_moved(edit @edges, found, window.origin)
  prove are_edges_of(@edges, curve, window.origin, max(known, 1))
  for turn, edge in @edges {
    invariant old @horizon <= @horizon <= known and @skips.size >= old @skips.size
    invariant are_skips_of(@skips, curve, options.min_plays, (old self).settled(), @horizon)

    // Each rise moves the horizon past itself, so the edges since the horizon are all falls.
    invariant every i in 0..turn {
      @edges[i].second < @horizon or @edges[i].direction() is :fall
    }

    if edge.second < @horizon or edge.direction() is :fall { continue }
    if edge.second + max_trough_seconds > known and not window.is_last { break }

    staged = skips_around(@edges, turn, @horizon, window, options.min_plays, curve)
    @horizon = 1 + (staged.last()?.trough_end else edge.second)
    @skips += staged
  }

  @rule_out_before(if window.is_last { known } else { max(known - delay, @horizon) })
}

// Returns the skips of the trough whose first rise has index `turn`, if there's one.
fn skips_around(
  edges: [Edge],
  turn: Size,
  horizon: Size,
  window: Window,
  min_plays: u32,
  curve: ProofOnly<List<u32>>,
) -> List<Staged> {
  proved require turn < edges.size, edges[turn].direction() is :rise
  proved require every i in 0..turn { edges[i].second < horizon or edges[i].direction() is :fall }
  proved require is_part_of(window.plays, curve, window.origin)
  proved require are_edges_of(edges, curve, window.origin, window.origin + window.end)
  claim are_skips_of(result, curve, min_plays, horizon, window.origin + window.end)
  claim every skip in result { skip.trough_end >= edges[turn].second }

  second = edges[turn].second
  first =
    edges[..turn].partition_point(edge => edge.second < max(horizon, second - max_trough_seconds))
  if first == turn { return [] }

  var end = turn + 1
  while end < edges.size
      and edges[end].direction() is :rise
      and edges[end].second < second + max_trough_seconds {
    end += 1
  }

  troughs.skips_among(edges[first..end], turn - first, window, min_plays, curve)
}

// Stops looking for troughs that start before this second.
fn Search.rule_out_before(edit self, second: Size) {
  @horizon = second
  @edges.retain(edge => edge.second >= second)
}

// Every skip before this second has been returned, and no other has.
pub fn Search.settled(self) -> Int { @skips.first()?.start else @horizon }

// Returns the skips of the troughs that end before this second.
pub fn Search.take_before(edit self, second: Size) -> List<Staged> {
  proved require are_in_turn(@skips)
  claim result.size <= old @skips.size
    and result == (old @skips)[..result.size]
    and @skips == (old @skips)[result.size..]
  claim every skip in result { skip.trough_end < second }
  claim every skip in @skips { skip.trough_end >= second }

  // A long chain of possible pairs holds them all back, so they mustn't be copied for each window.
  count = @skips.partition_point(skip => skip.trough_end < second)
  if count == 0 { return [] }

  later = @skips.split_off(count)
  replace(edit @skips, later)
}
