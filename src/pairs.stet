// Pairs falls with rises of similar size, into dips and bumps.
//
// An edge could often go either way: the rise that ends one skip and the fall that starts the next
// look just like a bump. So every plausible pair gets a score, and the best total wins.
import ./edges { Edge }

// An edge's partner is at most this many edges later, which keeps the work linear.
const reach = 32

// A pair of this many seconds gets half of the bonus for being short.
const typical_seconds = 60

// A dip if it opens with a fall, and a bump if it opens with a rise.
pub data Pair { opening: Edge, closing: Edge }
  where opening.second < closing.second, are_similar(opening, closing)

// Whether the edges go opposite ways, and neither is more than twice the other.
fn are_similar(a: Edge, b: Edge) -> Bool {
  a.direction() != b.direction() and a.size() <= 2 * b.size() and b.size() <= 2 * a.size()
}

pub fn Pair.start(self) -> Size { @opening.second }
pub fn Pair.end(self) -> Size { @closing.second }
pub fn Pair.is_dip(self) -> Bool { @opening.direction() is :fall }

// The plays that both edges account for. In a dip, those are the ones that leave and come back.
pub fn Pair.size(self) -> Int { min(@opening.size(), @closing.size()) }

// Large and well-matched edges score the most. A short pair scores up to twice as much as a long
// one, but never more, so that two skips outscore the gap between them.
fn Pair.score(self) -> F64 {
  likeness = F64(@size()) / F64(max(@opening.size(), @closing.size()))
  shortness = F64(typical_seconds) / F64(typical_seconds + @end() - @start())
  F64(@size()) * likeness * (1.0 + shortness)
}

// Whether more than half of the seconds in a range have fewer plays than `level`.
pub spec fn is_mostly_below(plays: [u32], start: Int, end: Int, level: u32) -> Bool {
  0 <= start < end <= plays.size
    and 2 * plays[start..end].count(total => total < level) > end - start
}

// Whether the pair is made of these edges and, if it's a dip, is mostly below both of its sides.
pub spec fn is_genuine(pair: Pair, plays: [u32], edges: [Edge]) -> Bool {
  edges.has(pair.opening)
    and edges.has(pair.closing)
    and if pair.is_dip() {
      is_mostly_below(plays, pair.start(), pair.end(), min(pair.opening.before, pair.closing.after))
    } else {
      true
    }
}

// Each edge is in at most one pair. Pairs may overlap, since each round works on the edges that
// the earlier ones left, and finds the pairs inside or around theirs.
pub fn find(plays: [u32], edges: [Edge]) -> List<Pair> {
  claim every pair in result { is_genuine(pair, plays, edges) }

  var open = candidates(plays, edges), pairs = List<Pair>(), taken = Set<Int>()
  while not open.is_empty() {
    invariant every pair in open { is_genuine(pair, plays, edges) }
    invariant every pair in pairs { is_genuine(pair, plays, edges) }

    for pair in best_apart(open) {
      taken.extend([pair.start(), pair.end()])
      pairs.push(pair)
    }

    open.retain(pair => not taken.has(pair.start()) and not taken.has(pair.end()))
  }

  pairs
}

fn candidates(plays: [u32], edges: [Edge]) -> List<Pair> {
  claim every pair in result { is_genuine(pair, plays, edges) }

  var found = List<Pair>()
  for last, closing in edges {
    for first in max(last - reach, 0)..last {
      opening = edges[first]
      if not are_similar(opening, closing) { continue }
      pair = Pair { opening, closing }
      if pair.stays_open(edges[first + 1..last]) and pair.stands_apart(plays) { found.push(pair) }
    }
  }

  found
}

// Whether the edges inside never undo more than half of the opening, or of the closing when read
// backward. It adds up changes and doesn't compare levels, so a slow decline doesn't affect it.
fn Pair.stays_open(self, inside: [Edge]) -> Bool {
  sign = @opening.direction().sign
  var depth = @opening.size()
  for edge in inside {
    depth += sign * edge.change()
    if 2 * depth < @opening.size() { return false }
  }

  depth = @closing.size()
  for edge in reverse inside {
    depth -= sign * edge.change()
    if 2 * depth < @closing.size() { return false }
  }

  true
}

// Whether most of a dip's seconds are below the levels on both sides, or most of a bump's above.
fn Pair.stands_apart(self, plays: [u32]) -> Bool {
  seconds = plays[@start()..@end()]
  count = if @is_dip() {
    seconds.count(total => total < min(@opening.before, @closing.after))
  } else {
    seconds.count(total => total > max(@opening.before, @closing.after))
  }

  2 * count > seconds.size
}

// Returns the pairs that have the best total score without overlapping or sharing an edge, in order
// of time. This is weighted interval scheduling.
pub fn best_apart(pairs: [Pair]) -> List<Pair> {
  claim every pair in result { pairs.has(pair) }
  claim every j in 0..result.size {
    every i in 0..j { result[i].end() < result[j].start() }
  }

  var by_end = copy pairs
  by_end.sort_by_int(pair => pair.end())

  // best[n] is the best total of the first n pairs.
  var best: List<F64> = [0.0]
  for i, pair in by_end {
    earlier = by_end[..i].partition_point(other => other.end() < pair.start())
    best.push(max(best[i], best[earlier] + pair.score()))
  }

  var chosen = List<Pair>()
  for i, pair in reverse by_end {
    has_room = chosen.last() is not some(next) or pair.end() < next.start()
    if has_room and best[i + 1] > best[i] { chosen.push(pair) }
  }

  chosen.reversed()
}
