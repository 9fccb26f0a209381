// Labels dips as skips, bumps as replays and unmatched falls as departures.
import ./edges { Edge }
import ./pairs { Pair }

// A finding has to move 1 in this many of the audience. Edges are found down to half that size, so
// that a skip whose rise is a little too small to report isn't mistaken for a departure.
const faintest_finding = 20

pub data Findings { skips: List<Pair>, replays: List<Pair>, departures: List<Edge> }

// The average is used and not the peak, which one person could raise by looping a few seconds.
fn has_enough_plays(plays: [u32], min_plays: u32) -> Bool {
  claim result == (plays.sum() >= min_plays * plays.size)

  var total: i128 = 0
  for count in plays { total += count }
  total >= i128(min_plays) * plays.size
}

// Whether the audience leaves and comes back: there's a second shortly before the skip, and one
// shortly after, that both have more plays than most of the seconds that it jumps over.
spec fn audience_returns(plays: [u32], start: Int, end: Int) -> Bool {
  any earlier in max(start - 75, 0)..min(start, plays.size) {
    any later in max(end, 0)..min(end + 75, plays.size) {
      pairs.is_mostly_below(plays, start, end, min(plays[earlier], plays[later]))
    }
  }
}

spec fn never_rises(plays: [u32]) -> Bool {
  every t in 1..plays.size { plays[t] <= plays[t - 1] }
}

// Returns none if the episode averages fewer than `min_plays` plays a second.
pub fn find(plays: [u32], min_plays: u32) -> Findings? {
  claim (result is none) == (plays.sum() < min_plays * plays.size)
  claim if result is some(found) {
    every skip in found.skips {
      0 < skip.start() < skip.end() < plays.size
        and audience_returns(plays, skip.start(), skip.end())
    }
  }

  claim if result is some(found) {
    every j in 0..found.skips.size {
      every i in 0..j { found.skips[i].end() < found.skips[j].start() }
    }
  }

  claim if result is some(found) and never_rises(plays) { found.skips.is_empty() }

  if not has_enough_plays(plays, min_plays) { return none }

  all_edges = edges.find(plays, min_plays)
  all_pairs = pairs.find(plays, all_edges)
  paired = Set.of(all_pairs.flat_map(pair => [pair.start(), pair.end()]))
  notable = all_pairs.filter(pair => {
    is_notable(pair.opening, min_plays) or is_notable(pair.closing, min_plays)
  })

  skips = pairs.best_apart(notable.filter(pair => pair.is_dip()))

  // If there were a skip, a later second would have more plays than one inside it.
  prove if never_rises(plays) and not skips.is_empty() { false } by {
    prove audience_returns(plays, skips[0].start(), skips[0].end())
  }

  Findings {
    skips,
    replays: notable.filter(pair => not pair.is_dip()),
    departures: all_edges.filter(edge => {
      edge.direction() is :fall and not paired.has(edge.second) and is_notable(edge, min_plays)
    }),
  }
}

fn is_notable(edge: Edge, min_plays: u32) -> Bool { edge.moves_one_in(faintest_finding, min_plays) }
