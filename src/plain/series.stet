// The plain version of ../series, which works on the pairs themselves.
import ../edges { Edge, is_in_order }
import ../pairs as scored { Pair, is_genuine }
import ./pairs

pub fn mended(found: [Pair], plays: [u32], edges: [Edge], min_plays: u32) -> List<Pair> {
  proved require is_in_order(edges), every edge in edges { edge.second <= plays.size }
  proved require every pair in found { is_genuine(pair, plays, edges) }
  claim every pair in result { is_genuine(pair, plays, edges) }

  possible = pairs.candidates(plays, edges)
  dips = spans(possible.filter(pair => pair.is_dip()))
  replays = spans(found.filter(pair => {
    not pair.is_dip() and (pair.opening.is_notable(min_plays) or pair.closing.is_notable(min_plays))
  }))

  paired = Set.of(found.flat_map(pair => [pair.start(), pair.end()]))
  var added = Set<(Size, Size)>(), removed = Set<(Size, Size)>()
  for first, edge in edges {
    if paired.has(edge.second) or not edge.is_notable(min_plays) { continue }
    var last = first + 1
    while last + 2 < edges.size and replays.has((edges[last].second, edges[last + 1].second)) {
      last += 2
    }

    if last == first + 1 or paired.has(edges[last].second) { continue }
    wanted = in_twos(edges[first..last + 1])
    if wanted.all(span => dips.has(span)) {
      added.extend(wanted)
      removed.extend(in_twos(edges[first + 1..last]))
    }
  }

  found.filter(pair => not removed.has((pair.start(), pair.end())))
    + possible.filter(pair => added.has((pair.start(), pair.end())))
}

fn spans(found: [Pair]) -> Set<(Size, Size)> {
  Set.of(found.map(pair => (pair.start(), pair.end())))
}

fn in_twos(edges: [Edge]) -> List<(Size, Size)> {
  List.filled_by(edges.size / 2, i => (edges[2 * i].second, edges[2 * i + 1].second))
}
