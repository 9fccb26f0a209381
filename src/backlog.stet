// Holds the edges of a curve that comes a window at a time, until later ones can't change how
// they're paired.
part proofs/backlog

import ./clean { is_clean, step_at }
import ./edges { Edge, are_the_steps, is_in_order, is_moved, is_on_curve, is_part_of }
import ./pairs { Link, are_by_closing, are_near, are_neighbors, is_open }
import ./thresholds { max_pair_seconds, pair_reach }
import ./windows { Window }

// Edges in order of time, and the pairs that they could make with each other.
pub data Candidates { edges: List<Edge>, links: List<Link> }

// Whether they're real edges and pairs of the curve, from second `start` to just before `end`.
pub spec fn are_genuine(edges: [Edge], links: [Link], plays: [u32], start: Int, end: Int) -> Bool {
  is_in_order(edges)
    and (every edge in edges { start <= edge.second < end and is_on_curve(edge, plays) })
    and are_by_closing(links)
    and every link in links { link.is_genuine(edges, plays) }
}

// Whether the edges are a clean curve's steps, which are linked if there are two that are near.
pub spec fn are_linked_steps(
  edges: [Edge],
  links: [Link],
  plays: [u32],
  start: Int,
  end: Int,
) -> Bool {
  are_the_steps(edges, plays, start, end)
    and (edges.size != 2 or not are_near(edges[0], edges[1]) or are_neighbors(1, links))
}

// Returns those of the seconds that a window answers for, counted from the window's own start. This
// is nearly all of the work, and doesn't depend on any other window.
pub fn candidates_in(window: Window, min_plays: u32) -> Candidates {
  claim are_genuine(result.edges, result.links, window.plays, window.start, window.end)
  claim if is_clean(window.plays, min_plays)
      and (window.plays.size >= 5 or window.start == window.end) {
    are_linked_steps(result.edges, result.links, window.plays, window.start, window.end)
  }

  if window.start == window.end { return Candidates { edges: [], links: [] } }

  found = edges.find(window.plays, min_plays, window.start, window.end)
  links = pairs.candidates(window.plays, found)
  proof if is_clean(window.plays, min_plays) and window.plays.size >= 5 {
    steps_make_a_pair(found, window.plays, min_plays)
  }

  Candidates { edges: found, links }
}

pub type Backlog {
  edges: List<Edge> = [],
  links: List<Link> = [],
  plays: List<u32> = [],  // since the earliest edge that's still open
  origin: Size = 0,       // the second of plays[0]
  tangled: Size = 0,      // a link crosses every gap between edges up to this index
}

// How many seconds the windows so far have answered for.
pub fn Backlog.seconds(self) -> Int { @origin + @plays.size }

// Every edge before this second has been returned, and no other has.
pub fn Backlog.settled(self) -> Int { @edges.first()?.second else @seconds() }

pub spec fn Backlog.follows(self, curve: [u32]) -> Bool {
  is_part_of(@plays, curve, @origin)
    and are_genuine(@edges, @links, curve, 0, @seconds())
    and are_closed_before(@origin, @edges)
}

// Whether it holds a clean curve's steps, but for any that are too early to pair with the rest.
pub spec fn Backlog.holds_the_steps(self, curve: [u32]) -> Bool {
  are_linked_steps(@edges, @links, curve, @settled(), @seconds())
    and is_flat_before(@settled(), curve)
}

// Whether there's no step before this second that's near enough to pair with one from it on.
pub spec fn is_flat_before(second: Int, curve: [u32]) -> Bool {
  every t in second - max_pair_seconds..second { step_at(curve, t) == 0 }
}

// Whether no later edge could close one that's before this second.
spec fn are_closed_before(second: Int, edges: [Edge]) -> Bool {
  every i in max(edges.size - pair_reach, 0)..edges.size {
    edges[i].second >= second or not is_open(edges[i], edges[i + 1..])
  }
}

pub spec fn Backlog.is_empty(self) -> Bool { @edges.is_empty() }

pub fn Backlog.new() -> Backlog {
  claim result.is_empty()
    and result.follows([])
    and result.holds_the_steps([])
    and result.seconds() == result.settled() == 0

  Backlog {}
}

// Takes the next window's candidates, and returns those before second `horizon` that no later edge
// is linked to. `curve` is all the plays up to the window's last.
pub fn Backlog.add(
  edit self,
  window: Window,
  found: Candidates,
  horizon: Size,
  curve: ProofOnly<List<u32>>,
  min_plays: ProofOnly<u32>,
) -> Candidates {
  proved require @follows(curve), @seconds() == window.origin + window.start
  proved require is_part_of(window.plays, curve, window.origin)
  proved require not window.is_last or horizon == window.origin + window.end
  proved require are_genuine(found.edges, found.links, window.plays, window.start, window.end)
  claim @follows(curve) and @seconds() == window.origin + window.end
  claim (old self).settled() <= @settled() <= @seconds()
  claim are_genuine(result.edges, result.links, curve, (old self).settled(), @settled())
  claim every edge in result.edges { edge.second < horizon }
  claim if window.is_last { @is_empty() }

  // A clean curve's steps are all returned, and together if they're near.
  spec has_steps = is_clean(curve, min_plays)
    and (old self).holds_the_steps(curve)
    and (window.origin == 0 or window.start > 0)
    and are_linked_steps(found.edges, found.links, window.plays, window.start, window.end)
  claim if has_steps {
    are_linked_steps(result.edges, result.links, curve, (old self).settled(), @settled())
  }

  claim if has_steps and not window.is_last { @holds_the_steps(curve) }

  earlier = @edges.size
  spec held = @edges
  extend_moved(edit @edges, found.edges, window.origin)
  proof joined_edges(held, @links, found, @edges, window, curve)
  proof if has_steps {
    joined_steps(held, (old self).settled(), found.edges, @edges, window, curve, min_plays)
  }

  var links = @links_across(window, earlier, curve)
  add_in_order(edit links, found.links, earlier)
  @links.extend(links)
  prove are_genuine(@edges, @links, curve, (old self).settled(), window.origin + window.end)

  prove if has_steps and @edges.size == 2 and are_near(@edges[0], @edges[1]) {
    are_neighbors(1, @links)
  }

  open = first_open(@edges)
  proof if open < earlier {
    pairs.was_open(@edges[open], @edges[open + 1..], earlier - open - 1)
  }

  @keep_plays(window, @edges.get(open)?.second else (window.origin + window.end), curve)
  ready = @edges[..open].partition_point(edge => edge.second < horizon)
  count = if window.is_last { @edges.size } else { @last_gap(ready) }
  @take_first(count, curve)
}

pub fn extend_moved(edit edges: List<Edge>, found: [Edge], origin: Size) {
  proved require every edge in found { edge.second + origin <= 1 << 55 }
  claim edges.size == old edges.size + found.size and edges[..old edges.size] == old edges
  claim every i, edge in found { is_moved(edge, edges[old edges.size + i], origin) }

  edges.reserve(found.size)
  for edge in found { edges.push(edge.moved(origin)) }
}

// Returns the links from the first `earlier` edges to the window's.
fn Backlog.links_across(
  edit self,
  window: Window,
  earlier: Size,
  curve: ProofOnly<List<u32>>,
) -> List<Link> {
  proved require earlier <= @edges.size,
    is_in_order(@edges),
    are_closed_before(@origin, @edges[..earlier])
  proved require is_part_of(@plays, curve, @origin), is_part_of(window.plays, curve, window.origin)
  proved require @seconds() == window.origin + window.start
  proved require every i in earlier..@edges.size {
    @seconds() <= @edges[i].second < window.origin + window.end
  }

  claim is_part_of(@plays, curve, @origin)
    and (old self).seconds() <= @seconds() <= window.origin + window.end
  claim if 0 < earlier < @edges.size
      and pairs.can_pair(@edges[earlier - 1], @edges[earlier])
      and pairs.is_distinct(@edges[earlier - 1], @edges[earlier], curve) {
    are_neighbors(earlier, result)
  }

  claim are_by_closing(result)
  claim every link in result {
    earlier <= link.closing < earlier + pair_reach and link.is_genuine(@edges, curve)
  }

  near = @edges.first_items(earlier + pair_reach)
  var links = pairs.well_shaped(near, earlier)
  links.retain(link => link.opening < earlier)

  // An edge that's open now was open at the end of the last window, so its plays were kept.
  prove every link in links { @origin <= @edges[link.opening].second }

  if links.last() is some(link) { @add_plays(window, @edges[link.closing].second, curve) }
  pairs.keep_distinct(edit links, @edges, @plays, @origin, curve)
  links
}

// Adds a window's own links to those that reach into it from the `earlier` edges.
fn add_in_order(edit links: List<Link>, found: [Link], earlier: Size) {
  proved require are_by_closing(found), every link in links { link.closing < earlier + pair_reach }
  proved require every link in found { link.closing + earlier <= 1 << 56 }
  claim are_by_closing(links) and every link in old links { links.has(link) }
  claim if are_neighbors(1, found) { are_neighbors(earlier + 1, links) }
  claim every link in links {
    (old links).has(link) or any own in found {
      link.opening == own.opening + earlier and link.closing == own.closing + earlier
    }
  }

  spec across = links.size
  links.reserve(found.size)
  for link in found { links.push(link.moved(earlier)) }
  prove links.size == across + found.size and links[..across] == old links
  prove every i in across..links.size {
    links[i].opening == found[i - across].opening + earlier
      and links[i].closing == found[i - across].closing + earlier
  }

  first_few = links.find_last_where(link => link.closing < earlier + pair_reach) else -1
  spec unsorted = links
  links[..first_few + 1].sort_by(link => link.closing)
  prove every i, own in found {
    links.has(unsorted[across + i]) and unsorted[across + i].closing == own.closing + earlier
  }
}

// Returns the index of the earliest edge that's in reach and still open, however long ago it was.
fn first_open(edges: [Edge]) -> Size {
  claim max(edges.size - pair_reach, 0) <= result <= edges.size
  claim result < edges.size or edges.is_empty()
  claim result == edges.size or is_open(edges[result], edges[result + 1..])
  claim every i in max(edges.size - pair_reach, 0)..result { not is_open(edges[i], edges[i + 1..]) }

  var open = max(edges.size - pair_reach, 0)
  while open < edges.size and not pairs.stays_open(edges[open], edges[open + 1..]) { open += 1 }

  open
}

// Adds the window's plays that are missing, up to second `end`.
fn Backlog.add_plays(edit self, window: Window, end: Size, curve: ProofOnly<List<u32>>) {
  proved require is_part_of(@plays, curve, @origin), is_part_of(window.plays, curve, window.origin)
  proved require window.origin <= @seconds() <= end <= window.origin + window.end
  claim is_part_of(@plays, curve, @origin) and @seconds() == end

  @plays.extend(window.plays[@origin + @plays.size - window.origin..end - window.origin])
}

// Keeps the plays from second `start` on.
fn Backlog.keep_plays(edit self, window: Window, start: Size, curve: ProofOnly<List<u32>>) {
  proved require is_part_of(@plays, curve, @origin), is_part_of(window.plays, curve, window.origin)
  proved require window.origin <= @seconds() <= window.origin + window.end
  proved require @origin <= start <= window.origin + window.end
  claim is_part_of(@plays, curve, @origin)
    and @origin == start
    and @seconds() == window.origin + window.end

  @plays.remove_range(0, min(start - @origin, @plays.size))
  @origin = start
  @add_plays(window, window.origin + window.end, curve)
}

spec fn is_gap(count: Int, links: [Link]) -> Bool {
  every link in links { link.closing < count or count <= link.opening }
}

// Returns the most edges, up to `limit`, that have no link to the ones after them.
fn Backlog.last_gap(edit self, limit: Size) -> Size {
  proved require are_by_closing(@links)
  claim result <= limit and is_gap(result, @links)

  var gap = limit
  for link in reverse @links {
    if link.closing < gap or gap <= @tangled { break }
    gap = min(gap, link.opening)
  }

  if gap <= @tangled { gap = 0 }
  @tangled = limit - gap
  gap
}

fn Backlog.take_first(edit self, count: Size, curve: ProofOnly<List<u32>>) -> Candidates {
  proved require @follows(curve), count <= @edges.size, is_gap(count, @links)
  claim @follows(curve)
    and @edges == (old @edges)[count..]
    and result.edges == (old @edges)[..count]
  claim are_genuine(result.edges, result.links, curve, (old self).settled(), @settled())
  claim if count == 0 {
    @links == old @links
  } else if count == old @edges.size {
    result.links == old @links
  }

  if count == 0 { return Candidates { edges: [], links: [] } }

  later_edges = @edges.split_off(count)
  later_links = @links.split_off(@links.partition_point(link => link.closing < count))
  Candidates {
    edges: replace(edit @edges, later_edges),
    links: replace(edit @links, later_links.map(link => link.moved(-count))),
  }
}
