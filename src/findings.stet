// Labels dips as skips, bumps as replays and unmatched falls as departures.
import ./edges { Edge }
import ./pairs { Link, Pair }
import ./plain/findings as plain

// A finding has to move 1 in this many of the audience. Edges are found down to half that size, so
// that a skip whose rise is a little too small to report isn't mistaken for a departure.
const faintest_finding = 20

// Each list is in order of time.
pub data Findings { skips: List<Pair>, replays: List<Pair>, departures: List<Edge> }

// The average is used and not the peak, which one person could raise by looping a few seconds.
fn has_enough_plays(plays: [u32], min_plays: u32) -> Bool {
  claim result == (plays.sum() >= min_plays * plays.size)

  var total: i128 = 0
  for count in plays { total += count }
  total >= i128(min_plays) * plays.size
}

// Whether the audience leaves and comes back: there's a second shortly before the skip, and one
// shortly after, that both have more plays than most of the seconds that it jumps over.
pub spec fn audience_returns(plays: [u32], start: Int, end: Int) -> Bool {
  any earlier in max(start - 75, 0)..min(start, plays.size) {
    any later in max(end, 0)..min(end + 75, plays.size) {
      pairs.is_mostly_below(plays, start, end, min(plays[earlier], plays[later]))
    }
  }
}

pub spec fn never_rises(plays: [u32]) -> Bool {
  every t in 1..plays.size { plays[t] <= plays[t - 1] }
}

// Returns none if the episode averages fewer than `min_plays` plays a second.
pub fn find(plays: [u32], min_plays: u32) -> Findings? {
  tested claim same as plain.find
  tested claim (result is none) == (plays.sum() < min_plays * plays.size)
  tested claim if result is some(found) {
    every skip in found.skips {
      0 < skip.start() < skip.end() < plays.size
        and audience_returns(plays, skip.start(), skip.end())
    }
  }

  tested claim if result is some(found) {
    every j in 0..found.skips.size {
      every i in 0..j { found.skips[i].end() < found.skips[j].start() }
    }
  }

  tested claim if result is some(found) and never_rises(plays) { found.skips.is_empty() }

  if not has_enough_plays(plays, min_plays) { return none }

  all_edges = edges.find(plays, min_plays)
  label(all_edges, pairs.partners(all_edges, pairs.candidates(plays, all_edges)), min_plays)
}

fn label(all_edges: [Edge], partners: [Size], min_plays: u32) -> Findings {
  var dips = List<Link>(), replays = List<Pair>(), departures = List<Edge>()
  for i, edge in all_edges {
    partner = partners[i]
    if not is_notable(edge, min_plays) and not is_notable(all_edges[partner], min_plays) {
      continue
    }

    match edge.direction() {
      :fall => if partner == i { departures.push(edge) }
      :rise if partner < i => dips.push(Link { opening: partner, closing: i })
      :rise => if partner > i {
        replays.push(Pair { opening: edge, closing: all_edges[partner] })
      }
    }
  }

  skips = pairs.best_apart(all_edges, dips).map(link => link.pair(all_edges))
  Findings { skips, replays, departures }
}

pub fn is_notable(edge: Edge, min_plays: u32) -> Bool {
  edge.moves_one_in(faintest_finding, min_plays)
}
