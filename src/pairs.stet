// Pairs falls with rises of similar size, into dips and bumps.
//
// An edge could often go either way: the rise that ends one skip and the fall that starts the next
// look just like a bump. So every plausible pair gets a score, and the best total wins.
import ./edges { Edge }
import ./vectors

// An edge's partner is at most this many edges later, which keeps the work linear.
pub const reach = 32

// A pair of this many seconds gets half of the bonus for being short.
const typical_seconds = 60

// A dip if it opens with a fall, and a bump if it opens with a rise.
pub data Pair { opening: Edge, closing: Edge }
  where opening.second < closing.second, are_similar(opening, closing)

// Whether the edges go opposite ways, and neither is more than twice the other.
pub fn are_similar(a: Edge, b: Edge) -> Bool {
  a.direction() != b.direction() and a.size() <= 2 * b.size() and b.size() <= 2 * a.size()
}

pub fn Pair.start(self) -> Size { @opening.second }
pub fn Pair.end(self) -> Size { @closing.second }
pub fn Pair.is_dip(self) -> Bool { @opening.direction() is :fall }

// The plays that both edges account for. In a dip, those are the ones that leave and come back.
pub fn Pair.size(self) -> Int { min(@opening.size(), @closing.size()) }

// Large and well-matched edges score the most. A short pair scores up to twice as much as a long
// one, but never more, so that two skips outscore the gap between them.
pub fn Pair.score(self) -> F64 {
  likeness = F64(@size()) / F64(max(@opening.size(), @closing.size()))
  shortness = F64(typical_seconds) / F64(typical_seconds + @end() - @start())
  F64(@size()) * likeness * (1.0 + shortness)
}

// Whether more than half of the seconds in a range have fewer plays than `level`.
pub spec fn is_mostly_below(plays: [u32], start: Int, end: Int, level: u32) -> Bool {
  0 <= start < end <= plays.size
    and 2 * plays[start..end].count(total => total < level) > end - start
}

// Whether the pair is made of these edges and, if it's a dip, is mostly below both of its sides.
pub spec fn is_genuine(pair: Pair, plays: [u32], edges: [Edge]) -> Bool {
  edges.has(pair.opening)
    and edges.has(pair.closing)
    and if pair.is_dip() {
      is_mostly_below(plays, pair.start(), pair.end(), min(pair.opening.before, pair.closing.after))
    } else {
      true
    }
}

// A pair, as indexes into a list of edges. Lists of these are in order of `closing`, and then of
// `opening`.
pub data Link { opening: Size, closing: Size } where opening < closing

pub inline fn Link.pair(self, edges: [Edge]) -> Pair {
  Pair { opening: edges[@opening], closing: edges[@closing] }
}

pub inline fn Link.moved(self, places: Int) -> Link {
  Link { opening: @opening + places, closing: @closing + places }
}

pub fn candidates(plays: [u32], edges: [Edge]) -> List<Link> {
  claim every link in result {
    link.closing < edges.size and is_genuine(link.pair(edges), plays, edges)
  }

  var links = well_shaped(edges, 0)
  links.retain(link => link.pair(edges).stands_apart(plays, 0))
  links
}

// Lists the similar edges between which the others never undo more than half of the opening, or of
// the closing when read backward. It adds up changes and doesn't compare levels, so a slow decline
// doesn't affect it. It leaves out those that close before index `from`.
pub fn well_shaped(edges: [Edge], from: Size) -> List<Link> {
  var links = List<Link>()
  links.reserve(2 * (edges.size - from))
  for last in from..edges.size {
    closing = edges[last]
    (sign, size, count) = (closing.change().sign(), closing.size(), links.size)
    var depth = size
    for first in reverse max(last - reach, 0)..last {
      opening = edges[first]
      if are_similar(opening, closing) and stays_open(opening, edges[first + 1..last]) {
        links.push(Link { opening: first, closing: last })
      }

      depth += sign * opening.change()
      if 2 * depth < size { break }
    }

    links[count..].reverse()
  }

  links
}

pub inline fn stays_open(opening: Edge, inside: [Edge]) -> Bool {
  sign = opening.change().sign()
  var depth = opening.size()
  for edge in inside {
    depth += sign * edge.change()
    if 2 * depth < opening.size() { return false }
  }

  true
}

// Whether most of a dip's seconds are below the levels on both sides, or most of a bump's above.
// `plays[0]` is second `origin`.
pub fn Pair.stands_apart(self, plays: [u32], origin: Size) -> Bool {
  (before, after) = (@opening.before, @closing.after)
  level = if @is_dip() { min(before, after) } else { max(before, after) }
  vectors.is_mostly_beyond(plays[@start() - origin..@end() - origin], level, @is_dip())
}

// Returns the index of each edge's partner, or its own if it has none. Pairs may overlap, since
// each round works on the edges that the earlier ones left, and finds the pairs inside or around
// theirs. `totals` has each round's score so far.
pub fn partners(edges: [Edge], take open: List<Link>, edit totals: List<F64>) -> List<Size> {
  var partner: List<Size> = List.filled_by(edges.size, i => i), round = 0
  while not open.is_empty() {
    totals.grow_to(round + 1, 0.0)
    for link in best_apart(edges, open, edit totals[round]) {
      (partner[link.opening], partner[link.closing]) = (link.closing, link.opening)
    }

    open.retain(link => {
      (partner[link.opening] == link.opening) & (partner[link.closing] == link.closing)
    })

    round += 1
  }

  partner
}

// A link that's in the best choice among those up to it, and that choice's total.
data Gain { link: Link, total: F64 }

// Returns the links that have the best total score without overlapping or sharing an edge, in order
// of time. This is weighted interval scheduling.
//
// `best` starts as the total of the curve's earlier links. Sums are rounded, so starting from 0
// could break a tie another way, and the answer would depend on where the curve was cut.
pub fn best_apart(edges: [Edge], links: [Link], edit best: F64) -> List<Link> {
  claim every link in result { links.has(link) }
  claim every j in 0..result.size {
    every i in 0..j { result[i].closing < result[j].opening }
  }

  start = copy best
  var gains = List<Gain>()
  gains.reserve(links.size)
  for link in links {
    earlier = gains.last_where(gain => gain.link.closing < link.opening)?.total else start
    total = earlier + link.pair(edges).score()
    if total > best {
      gains.push(Gain { link, total })
      best = total
    }
  }

  var chosen = List<Link>(), room = edges.size
  chosen.reserve(gains.size)
  for gain in reverse gains {
    invariant every link in chosen { room <= link.opening }
    invariant every j in 0..chosen.size {
      every i in 0..j { chosen[j].closing < chosen[i].opening }
    }

    if gain.link.closing >= room { continue }
    chosen.push(gain.link)
    room = gain.link.opening
  }

  chosen.reverse()
  chosen
}
