// The plain version of ../pairs, which tries every edge in reach and works on a whole curve.
import ../edges { Edge, is_in_order }
import ../pairs { Pair, are_similar, has_no_lapse, is_genuine }
import ../thresholds { lapse_seconds, least_depth, max_pair_seconds, pair_reach }

// Each edge is in at most one pair. Pairs may overlap, since each round works on the edges that
// the earlier ones left, and finds the pairs inside or around theirs.
pub fn find(plays: [u32], edges: [Edge]) -> List<Pair> {
  proved require is_in_order(edges), every edge in edges { edge.second <= plays.size }
  claim every pair in result { is_genuine(pair, plays, edges) }

  var open = candidates(plays, edges), pairs = List<Pair>(), taken = Set<Int>()
  while not open.is_empty() {
    invariant every pair in open { is_genuine(pair, plays, edges) }
    invariant every pair in pairs { is_genuine(pair, plays, edges) }

    for pair in best_apart(open) {
      taken.extend([pair.start(), pair.end()])
      pairs.push(pair)
    }

    open.retain(pair => not taken.has(pair.start()) and not taken.has(pair.end()))
  }

  pairs
}

pub fn candidates(plays: [u32], edges: [Edge]) -> List<Pair> {
  proved require is_in_order(edges), every edge in edges { edge.second <= plays.size }
  claim every pair in result { is_genuine(pair, plays, edges) }

  var found = List<Pair>()
  for last, closing in edges {
    for first in max(last - pair_reach, 0)..last {
      opening = edges[first]
      if closing.second > opening.second + max_pair_seconds { continue }
      if not are_similar(opening, closing) { continue }
      pair = Pair { opening, closing }
      if not stays_open(pair, edges[first + 1..last]) { continue }
      if stands_apart(pair, plays) and not lapses(pair, plays) { found.push(pair) }
    }
  }

  found
}

// Whether the edges inside never undo more than half of the opening, or of the closing when read
// backward. It adds up changes and doesn't compare levels, so a slow decline doesn't affect it.
fn stays_open(pair: Pair, inside: [Edge]) -> Bool {
  require inside.size < pair_reach

  sign = pair.opening.direction().sign
  var depth = pair.opening.size()
  for edge in inside {
    depth += sign * edge.change()
    if 2 * depth < pair.opening.size() { return false }
  }

  depth = pair.closing.size()
  for edge in reverse inside {
    depth -= sign * edge.change()
    if 2 * depth < pair.closing.size() { return false }
  }

  true
}

// Whether most of a dip's seconds are well below the levels on both sides, or a bump's well above.
fn stands_apart(pair: Pair, plays: [u32]) -> Bool {
  require pair.end() <= plays.size

  seconds = plays[pair.start()..pair.end()]
  margin = pair.size() / least_depth
  count = if pair.is_dip() {
    seconds.count(total => total < min(pair.opening.before, pair.closing.after) - margin)
  } else {
    seconds.count(total => total > max(pair.opening.before, pair.closing.after) + margin)
  }

  2 * count > seconds.size
}

// Whether a dip is above the middle of its fall for too long, or a bump below the middle of its
// own.
fn lapses(pair: Pair, plays: [u32]) -> Bool {
  require pair.end() <= plays.size
  spec fall = if pair.is_dip() { pair.opening } else { pair.closing }
  claim result != has_no_lapse(plays[pair.start()..pair.end()], fall.middle(), pair.is_dip())

  seconds = plays[pair.start()..pair.end()]
  for start in 0..seconds.size - lapse_seconds + 1 {
    run = seconds[start..start + lapse_seconds]
    if pair.is_dip() and run.all(total => total > pair.opening.middle()) { return true }
    if not pair.is_dip() and run.all(total => total < pair.closing.middle()) { return true }
  }

  false
}

// Returns the pairs that have the best total score without overlapping or sharing an edge, in order
// of time. This is weighted interval scheduling.
pub fn best_apart(pairs: [Pair]) -> List<Pair> {
  claim every pair in result { pairs.has(pair) }
  claim every j in 0..result.size {
    every i in 0..j { result[i].end() < result[j].start() }
  }

  var by_end = copy pairs
  by_end.sort_by_int(pair => pair.end())

  // best[n] is the best total of the first n pairs.
  var best: List<i128> = [0]
  for i, pair in by_end {
    invariant best.size == i + 1 and every total in best { 0 <= total <= i << 57 }

    earlier = by_end[..i].partition_point(other => other.end() < pair.start())
    best.push(max(best[i], best[earlier] + pair.score()))
  }

  var chosen = List<Pair>()
  for i, pair in reverse by_end {
    has_room = chosen.last() is not some(next) or pair.end() < next.start()
    if has_room and best[i + 1] > best[i] { chosen.push(pair) }
  }

  chosen.reversed()
}
