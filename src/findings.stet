// Labels dips as skips, bumps as replays and unmatched falls as departures.
import ./edges { Edge }
import ./pairs { Pair }

// A finding has to move 1 in this many of the audience. Edges are found down to half that size, so
// that a skip whose rise is a little too small to report isn't mistaken for a departure.
const faintest_finding = 20

pub data Findings { skips: List<Pair>, replays: List<Pair>, departures: List<Edge> }

// The average is used and not the peak, which one person could raise by looping a few seconds.
fn has_enough_plays(plays: [u32], min_plays: u32) -> Bool {
  var total: i128 = 0
  for count in plays { total += count }
  total >= i128(min_plays) * plays.size
}

// Returns none if the episode averages fewer than `min_plays` plays a second.
pub fn find(plays: [u32], min_plays: u32) -> Findings? {
  if not has_enough_plays(plays, min_plays) { return none }

  all_edges = edges.find(plays, min_plays)
  all_pairs = pairs.find(plays, all_edges)
  paired = Set.of(all_pairs.flat_map(pair => [pair.start(), pair.end()]))
  notable = all_pairs.filter(pair => {
    is_notable(pair.opening, min_plays) or is_notable(pair.closing, min_plays)
  })

  Findings {
    skips: pairs.best_apart(notable.filter(pair => pair.is_dip())),
    replays: notable.filter(pair => not pair.is_dip()),
    departures: all_edges.filter(edge => {
      edge.direction() is :fall and not paired.has(edge.second) and is_notable(edge, min_plays)
    }),
  }
}

fn is_notable(edge: Edge, min_plays: u32) -> Bool { edge.moves_one_in(faintest_finding, min_plays) }
