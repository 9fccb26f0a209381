// Pairs falls with nearby rises of similar size, into dips and bumps.
//
// An edge could often go either way: the rise that ends one skip and the fall that starts the next
// look just like a bump. So every plausible pair gets a score, and the best total wins.
must not panic

import ./edges { Edge, is_in_order, is_moved, is_on_curve, is_part_of }
import ./thresholds {
  lapse_seconds, least_depth, max_pair_seconds, max_size_ratio, pair_reach, typical_pair_seconds,
}
import ./vectors

// A dip if it opens with a fall, and a bump if it opens with a rise.
pub data Pair { opening: Edge, closing: Edge }
  where opening.second < closing.second, are_near(opening, closing), are_similar(opening, closing)

pub fn are_near(opening: Edge, closing: Edge) -> Bool {
  closing.second - opening.second <= max_pair_seconds
}

// Whether the edges go opposite ways, and neither is more than twice the other.
pub fn are_similar(a: Edge, b: Edge) -> Bool {
  a.direction() != b.direction()
    and a.size() <= max_size_ratio * b.size()
    and b.size() <= max_size_ratio * a.size()
}

// Whether the edges could make a Pair.
pub spec fn can_pair(opening: Edge, closing: Edge) -> Bool {
  opening.second < closing.second and are_near(opening, closing) and are_similar(opening, closing)
}

pub fn Pair.start(self) -> Size { @opening.second }
pub fn Pair.end(self) -> Size { @closing.second }
pub fn Pair.is_dip(self) -> Bool { @opening.direction() is :fall }

// The plays that both edges account for. In a dip, those are the ones that leave and come back.
pub fn Pair.size(self) -> Int { min(@opening.size(), @closing.size()) }

// Plays, with 24 bits of fraction. Sums of these are exact, so no pair's score is rounded away, and
// it makes no difference where a curve is cut.
type Score = Int where 0 < it < 1 << 57

// Large and well-matched edges score the most. A short pair scores up to twice as much as a long
// one, but never more, so that two skips outscore the gap between them.
pub fn Pair.score(self) -> Score {
  likeness = (@size() << 24) / max(@opening.size(), @closing.size())
  matched = @size() * likeness
  matched + matched * typical_pair_seconds / (typical_pair_seconds + @end() - @start())
}

// Whether more than half of the seconds in a range have fewer plays than `level`.
pub spec fn is_mostly_below(plays: [u32], start: Int, end: Int, level: Int) -> Bool {
  0 <= start < end <= plays.size
    and 2 * plays[start..end].count(total => total < level) > end - start
}

pub spec fn is_mostly_above(plays: [u32], start: Int, end: Int, level: Int) -> Bool {
  0 <= start < end <= plays.size
    and 2 * plays[start..end].count(total => total > level) > end - start
}

// Whether a dip never has 30 seconds in a row that are above `level`, or a bump 30 that are below.
pub spec fn has_no_lapse(seconds: [u32], level: Int, is_dip: Bool) -> Bool {
  opaque

  every start in 0..seconds.size - 29 {
    any t in start..start + 30 {
      if is_dip { seconds[t] <= level } else { seconds[t] >= level }
    }
  }
}

// Whether most of a dip's seconds are well below the levels on both sides, or a bump's well above,
// and it has no lapse. That's judged from its fall, so that a shrinking audience never makes one.
pub spec fn is_distinct(opening: Edge, closing: Edge, plays: [u32]) -> Bool {
  (start, end) = (opening.second, closing.second)
  margin = min(opening.size(), closing.size()) / least_depth
  if opening.after < opening.before {
    is_mostly_below(plays, start, end, min(opening.before, closing.after) - margin)
      and has_no_lapse(plays[start..end], opening.middle(), true)
  } else {
    is_mostly_above(plays, start, end, max(opening.before, closing.after) + margin)
      and has_no_lapse(plays[start..end], closing.middle(), false)
  }
}

// Whether the pair is made of these edges, and is a real dip or bump.
pub spec fn is_genuine(pair: Pair, plays: [u32], edges: [Edge]) -> Bool {
  edges.has(pair.opening)
    and edges.has(pair.closing)
    and is_distinct(pair.opening, pair.closing, plays)
}

// A pair, as indexes into a list of edges. Lists of these are in order of `closing`, and then of
// `opening`.
pub data Link { opening: Size, closing: Size } where opening < closing

pub inline fn Link.pair(self, edges: [Edge]) -> Pair {
  Pair { opening: edges[@opening], closing: edges[@closing] }
}

pub inline fn Link.moved(self, places: Int) -> Link {
  Link { opening: @opening + places, closing: @closing + places }
}

// Whether its edges are in the list, and could make a Pair.
pub spec fn Link.fits(self, edges: [Edge]) -> Bool {
  @closing < edges.size and can_pair(edges[@opening], edges[@closing])
}

pub spec fn Link.is_genuine(self, edges: [Edge], plays: [u32]) -> Bool {
  @fits(edges) and is_distinct(edges[@opening], edges[@closing], plays)
}

pub spec fn are_by_closing(links: [Link]) -> Bool {
  every j in 0..links.size {
    every i in 0..j { links[i].closing <= links[j].closing }
  }
}

// Whether the edge with this index is linked to the one before it.
pub spec fn are_neighbors(closing: Int, links: [Link]) -> Bool {
  any link in links { link.opening == closing - 1 and link.closing == closing }
}

pub fn candidates(plays: [u32], edges: [Edge]) -> List<Link> {
  proved require is_in_order(edges), every edge in edges { edge.second <= plays.size }
  claim are_by_closing(result) and every link in result { link.is_genuine(edges, plays) }
  claim every i in 1..edges.size {
    if can_pair(edges[i - 1], edges[i]) and is_distinct(edges[i - 1], edges[i], plays) {
      are_neighbors(i, result)
    }
  }

  var links = well_shaped(edges, 0)
  keep_distinct(edit links, edges, plays, 0, proof_only(plays))
  links
}

// `plays` is a part of `curve`, from second `origin` on.
pub fn keep_distinct(
  edit links: List<Link>,
  edges: [Edge],
  plays: [u32],
  origin: Size,
  curve: ProofOnly<List<u32>>,
) {
  proved require is_part_of(plays, curve, origin), are_by_closing(links)
  proved require every link in links {
    link.fits(edges)
      and origin <= edges[link.opening].second
      and edges[link.closing].second <= origin + plays.size
  }

  claim are_by_closing(links)
  claim every link in links { (old links).has(link) and link.is_genuine(edges, curve) }
  claim every link in old links {
    not is_distinct(edges[link.opening], edges[link.closing], curve) or links.has(link)
  }

  links.retain(link => stands_apart_in(edges[link.opening], edges[link.closing], plays, origin))
  prove every link in old links {
    (opening, closing) = (edges[link.opening], edges[link.closing])
    stands_apart_in(opening, closing, plays, origin) == is_distinct(opening, closing, curve)
  }
}

// Lists the near and similar edges between which the others never undo more than half of the
// opening, or of the closing when read backward. It adds up changes and doesn't compare levels, so
// a slow decline doesn't affect it. It leaves out those that close before index `from`.
pub fn well_shaped(edges: [Edge], from: Size) -> List<Link> {
  proved require from <= edges.size, is_in_order(edges)
  claim are_by_closing(result)
  claim every link in result { from <= link.closing and link.is_well_shaped(edges) }
  claim every i in max(from, 1)..edges.size {
    not can_pair(edges[i - 1], edges[i]) or are_neighbors(i, result)
  }

  var links = List<Link>()
  links.reserve(2 * (edges.size - from))
  for last in from..edges.size {
    closing = edges[last]
    (sign, size, count) = (closing.change().sign(), closing.size(), links.size)
    var depth = size
    for first in reverse max(last - pair_reach, 0)..last {
      invariant count <= links.size
        and are_by_closing(links)
        and depth.abs() <= (last - first + 1) << 32
      invariant every i, link in links {
        from <= link.closing <= last
          and (link.closing == last) == (i >= count)
          and link.is_well_shaped(edges)
      }

      invariant every i in max(from, 1)..if first < last { last + 1 } else { last } {
        not can_pair(edges[i - 1], edges[i]) or are_neighbors(i, links)
      }

      opening = edges[first]
      if not are_near(opening, closing) { break }
      if are_similar(opening, closing) and stays_open(opening, edges[first + 1..last]) {
        links.push(Link { opening: first, closing: last })
      }

      depth += sign * opening.change()
      if 2 * depth < size { break }
    }

    spec unturned = links
    links[count..].reverse()
    prove every i in 0..links.size {
      unturned[i] == links[if i < count { i } else { count + links.size - 1 - i }]
    }
  }

  links
}

pub spec fn Link.is_well_shaped(self, edges: [Edge]) -> Bool {
  @fits(edges)
    and @closing - @opening <= pair_reach
    and is_open(edges[@opening], edges[@opening + 1..@closing])
}

// What's left of an opening's size after the edges that follow it.
spec fn depth_after(opening: Edge, inside: [Edge]) -> Int {
  moved = inside.sum(edge => edge.after - edge.before)
  if opening.after > opening.before {
    opening.after - opening.before + moved
  } else {
    opening.before - opening.after - moved
  }
}

// Whether the edges that follow an opening never undo more than half of it.
pub spec fn is_open(opening: Edge, inside: [Edge]) -> Bool {
  opaque

  every count in 0..inside.size + 1 {
    2 * depth_after(opening, inside[..count]) >= depth_after(opening, [])
  }
}

pub proof fn was_open(opening: Edge, inside: [Edge], count: Int) {
  require 0 <= count <= inside.size
  claim if is_open(opening, inside) { is_open(opening, inside[..count]) }
}

pub inline fn stays_open(opening: Edge, inside: [Edge]) -> Bool {
  proved require inside.size <= pair_reach
  claim result == is_open(opening, inside)
  claim result or not inside.is_empty()

  sign = opening.change().sign()
  var depth = opening.size()
  for edge in inside {
    depth += sign * edge.change()
    if 2 * depth < opening.size() { return false }
  }

  true
}

// The test of `is_distinct`, where `plays[0]` is second `origin`.
fn stands_apart_in(opening: Edge, closing: Edge, plays: [u32], origin: Size) -> Bool {
  require origin <= opening.second < closing.second <= origin + plays.size
  require opening.direction() != closing.direction()

  stands_apart(opening, closing, plays[opening.second - origin..closing.second - origin])
}

// Whether these seconds make a dip or a bump between the two edges. They may include a skip's lead.
pub inline fn stands_apart(opening: Edge, closing: Edge, seconds: [u32]) -> Bool {
  require opening.direction() != closing.direction()

  (before, after, is_dip) = (opening.before, closing.after, opening.direction() is :fall)
  margin = u32(min(opening.size(), closing.size()) / least_depth)
  level = if is_dip { min(before, after) - margin } else { max(before, after) + margin }
  vectors.is_mostly_beyond(seconds, level, is_dip)
    and not lapses(seconds, if is_dip { opening.middle() } else { closing.middle() }, is_dip)
}

// It tries each place for a lapse from its far end, so it usually passes over most of the seconds.
fn lapses(seconds: [u32], level: u32, is_dip: Bool) -> Bool {
  claim result != has_no_lapse(seconds, level, is_dip)

  var start: Size = 0
  while start + lapse_seconds <= seconds.size {
    // A lapse can't begin before `start`, because of a second that has been looked at.
    invariant start <= seconds.size and every earlier in 0..start {
      any t in earlier..min(earlier + lapse_seconds, start) {
        if is_dip { seconds[t] <= level } else { seconds[t] >= level }
      }
    }

    held = seconds[start..start + lapse_seconds].find_last_where(total => {
      if is_dip { total <= level } else { total >= level }
    })

    start += 1 + (held else return true)
  }

  false
}

// Returns the index of each edge's partner, or its own if it has none. Pairs may overlap, since
// each round works on the edges that the earlier ones left, and finds the pairs inside or around
// theirs.
pub fn partners(edges: [Edge], take open: List<Link>) -> List<Size> {
  proved require every link in open { link.fits(edges) }
  claim are_paired(result, old open, edges.size)

  // Two edges that could be paired are never both left out.
  claim every link in old open {
    result[link.opening] != link.opening or result[link.closing] != link.closing
  }

  spec links = open
  var partner: List<Size> = List.filled_by(edges.size, i => i)
  while not open.is_empty() {
    invariant every link in open { links.has(link) and is_free(link, partner) }

    chosen = best_apart(edges, open)
    for i, link in chosen {
      invariant every later in i..chosen.size { is_free(chosen[later], partner) }
      invariant every other in links { open.has(other) or not is_free(other, partner) }

      (partner[link.opening], partner[link.closing]) = (link.closing, link.opening)
    }

    open.retain(link => {
      (partner[link.opening] == link.opening) & (partner[link.closing] == link.closing)
    })
  }

  partner
}

// Whether each edge is alone, or is its partner's partner by one of the links.
pub spec fn are_paired(partners: [Size], links: [Link], count: Int) -> Bool {
  partners.size == count and every i in 0..count {
    partner = partners[i]
    partner < count
      and partners[partner] == i
      and (partner == i or any link in links {
        link.opening == min(i, partner) and link.closing == max(i, partner)
      })
  }
}

spec fn is_free(link: Link, partners: [Size]) -> Bool {
  link.closing < partners.size
    and partners[link.opening] == link.opening
    and partners[link.closing] == link.closing
}

// A link that's in the best choice among those up to it, and that choice's total.
data Gain { link: Link, total: i128 }

// Returns the links that have the best total score without overlapping or sharing an edge, in order
// of time. This is weighted interval scheduling.
pub fn best_apart(edges: [Edge], links: [Link]) -> List<Link> {
  proved require every link in links { link.fits(edges) }
  claim every link in result { links.has(link) }
  claim result.is_empty() == links.is_empty()
  claim every j in 0..result.size {
    every i in 0..j { result[i].closing < result[j].opening }
  }

  var gains = List<Gain>(), best: i128 = 0
  gains.reserve(links.size)
  for i, link in links {
    invariant every gain in gains { links.has(gain.link) and 0 < gain.total <= best }
    invariant 0 <= best <= i << 57 and (not gains.is_empty() or i == 0)

    earlier = gains.last_where(gain => gain.link.closing < link.opening)?.total else 0
    total = earlier + link.pair(edges).score()
    if total > best {
      gains.push(Gain { link, total })
      best = total
    }
  }

  var chosen = List<Link>(), room = edges.size
  chosen.reserve(gains.size)
  for at, gain in reverse gains {
    invariant every link in chosen { room <= link.opening }
    invariant not chosen.is_empty() or (room == edges.size and at == gains.size)

    if gain.link.closing >= room { continue }
    chosen.push(gain.link)
    room = gain.link.opening
  }

  chosen.reverse()
  chosen
}
