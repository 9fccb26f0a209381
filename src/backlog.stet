// Holds the edges of a curve that comes a window at a time, until later ones can't change how
// they're paired.
import ./edges { Edge }
import ./pairs { Link, reach }
import ./windows { Window }

// Edges in order of time, and the pairs that they could make with each other.
pub data Candidates { edges: List<Edge>, links: List<Link> }

// Returns those of the seconds that a window answers for. This is nearly all of the work, and
// doesn't depend on any other window.
pub fn candidates_in(window: Window, min_plays: u32) -> Candidates {
  if window.start == window.end { return Candidates { edges: [], links: [] } }

  var found = edges.find(window.plays, min_plays, window.start, window.end)
  links = pairs.candidates(window.plays, found)
  for edit edge in found { edge.second += window.origin }
  Candidates { edges: found, links }
}

pub type Backlog {
  edges: List<Edge> = [],
  links: List<Link> = [],
  plays: List<u32> = [],  // since the earliest edge that a later one can close
  origin: Size = 0,       // the second of plays[0]
  tangled: Size = 0,      // a link crosses every gap between edges up to this index
}

pub fn Backlog.new() -> Backlog { Backlog {} }

// Takes the next window's candidates, and returns those that no later edge is linked to.
pub fn Backlog.add(edit self, window: Window, found: Candidates) -> Candidates {
  earlier = @edges.size
  @edges.extend(found.edges)
  var links = @links_across(window, earlier)
  links.reserve(found.links.size)
  for link in found.links { links.push(link.moved(earlier)) }
  first_few = links.find_last_where(link => link.closing < earlier + reach) else -1
  links[..first_few + 1].sort_by(link => link.closing)
  @links.extend(links)

  var open = max(@edges.size - reach, 0)
  while open < @edges.size and not pairs.stays_open(@edges[open], @edges[open + 1..]) { open += 1 }
  @keep_plays(window, @edges.get(open)?.second else (window.origin + window.end))
  @take_first(if window.is_last { @edges.size } else { @last_gap(open) })
}

// Returns the links from the first `earlier` edges to the window's.
fn Backlog.links_across(edit self, window: Window, earlier: Size) -> List<Link> {
  var links = pairs.well_shaped(@edges.first_items(earlier + reach), earlier)
  links.retain(link => link.opening < earlier)
  if links.last() is some(link) { @add_plays(window, @edges[link.closing].second) }
  links.retain(link => link.pair(@edges).stands_apart(@plays, @origin))
  links
}

// Adds the window's plays that are missing, up to second `end`.
fn Backlog.add_plays(edit self, window: Window, end: Size) {
  @plays.extend(window.plays[@origin + @plays.size - window.origin..end - window.origin])
}

// Keeps the plays from second `start` on.
fn Backlog.keep_plays(edit self, window: Window, start: Size) {
  @plays.remove_range(0, min(start - @origin, @plays.size))
  @origin = start
  @add_plays(window, window.origin + window.end)
}

// Returns the most edges, up to `limit`, that have no link to the ones after them.
fn Backlog.last_gap(edit self, limit: Size) -> Size {
  var gap = limit
  for link in reverse @links {
    if link.closing < gap or gap <= @tangled { break }
    gap = min(gap, link.opening)
  }

  if gap <= @tangled { gap = 0 }
  @tangled = limit - gap
  gap
}

fn Backlog.take_first(edit self, count: Size) -> Candidates {
  if count == 0 { return Candidates { edges: [], links: [] } }

  later_edges = @edges.split_off(count)
  later_links = @links.split_off(@links.partition_point(link => link.closing < count))
  Candidates {
    edges: replace(edit @edges, later_edges),
    links: replace(edit @links, later_links.map(link => link.moved(-count))),
  }
}
