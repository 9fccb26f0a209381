// Labels dips as skips, bumps as replays and unmatched falls as departures.
part proofs/labels

import ./backlog { are_genuine }
import ./edges { Edge, is_on_curve }
import ./findings { Findings }
import ./pairs { Link, Pair, is_distinct }
import ./rules { Found }
import ./series
import ./skips { Skip, Staged }
import ./troughs { is_outside }

// `staged` are the skips of the troughs among these edges. A trough's edges get no label, and no
// pair reaches across it.
pub fn label(
  edges: [Edge],
  take links: List<Link>,
  staged: [Staged],
  min_plays: u32,
  curve: ProofOnly<List<u32>>,
  start: ProofOnly<Int>,
  end: ProofOnly<Int>,
) -> Findings {
  proved require are_genuine(edges, links, curve, start, end), troughs.are_in_turn(staged)
  proved require every link in links { link.closing < edges.size }
  claim is_sound(Found {}.plus(result), curve, min_plays, start, end)
  claim result.are_between(start, end) and rules.are_apart(result.skips)
  claim every skip in staged { rules.is_alone(skip, Found {}.plus(result)) }
  claim not staged.is_empty() or labels_the_few(result, edges, old links, min_plays)
  claim every skip in result.skips { skip is :dip(pair) and is_linked(pair, edges, old links) }
  claim every pair in result.replays { is_linked(pair, edges, old links) }

  if not staged.is_empty() {
    links.retain(link => is_outside(edges[link.opening].second, edges[link.closing].second, staged))
  }

  prove every link in links {
    every skip in staged {
      rules.avoids(edges[link.opening].second, edges[link.closing].second, skip)
    }
  }

  var partners = pairs.partners(edges, links)
  series.mend(edit partners, edges, links, min_plays)

  var dips = List<Link>(), replays = List<Pair>(), departures = List<Edge>()
  dips.reserve(edges.size / 2)
  replays.reserve(edges.size / 2)
  for i, edge in edges {
    spec done = if i < edges.size { edges[i].second } else { end }

    invariant every link in dips {
      links.has(link)
        and link.fits(edges)
        and partners[link.opening] == link.closing
        and is_sound_pair(edges[link.opening], edges[link.closing], curve, min_plays)
        and edges[link.opening].direction() is :fall
    }

    invariant every pair in replays {
      pair.opening.second < done
        and not pair.is_dip()
        and is_linked(pair, edges, links)
        and is_sound_pair(pair.opening, pair.closing, curve, min_plays)
        and every k in 0..edges.size {
          partners[k] != k or (edges[k].second != pair.start() and edges[k].second != pair.end())
        }
    }

    invariant every departure in departures {
      departure.second < done
        and rules.is_departure(departure, curve, min_plays)
        and (every skip in staged { rules.avoids(departure.second, departure.second, skip) })
        and any k in 0..edges.size { edges[k] == departure and partners[k] == k }
    }

    invariant not staged.is_empty() or every k in 0..i {
      if partners[k] == k and is_large_fall(edges[k], min_plays) { departures.has(edges[k]) }
    }

    invariant if is_one_pair(edges, links, min_plays) {
      if edges[0].direction() is :fall {
        i < 2 or not dips.is_empty()
      } else {
        i == 0 or any pair in replays { pair.opening == edges[0] and pair.closing == edges[1] }
      }
    }

    partner = partners[i]
    if not edge.is_notable(min_plays) and not edges[partner].is_notable(min_plays) { continue }
    match edge.direction() {
      :fall => if partner == i and is_outside(edge.second, edge.second, staged) {
        departures.push(edge)
      }
      :rise if partner < i => dips.push(Link { opening: partner, closing: i })
      :rise => if partner > i {
        replays.push(Pair { opening: edge, closing: edges[partner] })
      }
    }
  }

  chosen = pairs.best_apart(edges, dips)
  skips = chosen.map(link => Skip.dip(link.pair(edges)))

  Findings { skips, replays, departures }
}

// An edge is large enough to label exactly when it moves 5%.
claim every edge: Edge {
  every min_plays: u32 {
    edge.is_notable(min_plays) == rules.moves_five_percent(edge, min_plays)
  }
}
