// Mends the pairs of a series of skips, whose short gaps can outscore them as replays. That leaves
// the first fall and the last rise unmatched, though everyone came back.
import ./edges { Edge }
import ./pairs { Link, are_neighbors, are_paired }

// Where neighboring edges give a departure, one or more replays and an unmatched rise, pairs each
// fall with the next rise instead, if they all can be.
pub fn mend(edit partners: List<Size>, edges: [Edge], links: [Link], min_plays: u32) {
  proved require are_paired(partners, links, edges.size)
  claim are_paired(partners, links, edges.size)
  claim edges.size >= 4 or partners == old partners

  for first, edge in edges {
    if partners[first] != first or edge.direction() is :rise { continue }
    if not edge.is_notable(min_plays) { continue }
    for dip in 0..dips_from(first, partners, edges, links, min_plays) {
      pair_with_next(edit partners, first + 2 * dip, proof_only(links))
    }
  }
}

// Returns how many dips are in the series that starts with this departure, or 0 if there's none.
fn dips_from(first: Size, partners: [Size], edges: [Edge], links: [Link], min_plays: u32) -> Size {
  proved require partners.size == edges.size, first < edges.size
  claim result != 1 and first + 2 * result <= edges.size
  claim every dip in 0..result { are_neighbors(first + 2 * dip + 1, links) }

  for dip in 0..(edges.size - first) / 2 {
    rise = first + 2 * dip + 1
    if not is_linked_back(rise, links) { break }
    if partners[rise] == rise and dip > 0 { return dip + 1 }

    fall = edges.get(rise + 1) else break
    if partners[rise] != rise + 1 { break }
    if not edges[rise].is_notable(min_plays) and not fall.is_notable(min_plays) { break }
  }

  0
}

// Whether an edge could pair with the one before it.
fn is_linked_back(closing: Size, links: [Link]) -> Bool {
  claim not result or are_neighbors(closing, links)

  for link in links[links.partition_point(other => other.closing < closing)..] {
    if link.closing != closing { break }
    if link.opening == closing - 1 { return true }
  }

  false
}

// Their old partners become unmatched.
fn pair_with_next(edit partners: List<Size>, index: Size, links: ProofOnly<List<Link>>) {
  proved require index + 1 < partners.size, are_neighbors(index + 1, links)
  proved require are_paired(partners, links, partners.size)
  claim are_paired(partners, links, old partners.size)

  (left, right) = (partners[index], partners[index + 1])
  partners[left] = left
  partners[right] = right
  (partners[index], partners[index + 1]) = (index + 1, index)
}
