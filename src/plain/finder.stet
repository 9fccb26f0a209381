// The plain version of ../finder and ../labels, which works on a whole curve.
import ../edges as measured { Edge, is_in_order, is_on_curve }
import ../findings { Findings }
import ../options { Options }
import ../rules { audience_returns, never_rises }
import ../skips { Skip }
import ./series
import ./edges
import ./pairs
import ./troughs

// The average is used and not the peak, which one person could raise by looping a few seconds.
fn has_enough_plays(plays: [u32], min_plays: u32) -> Bool {
  claim result == (plays.sum() >= min_plays * plays.size)

  var total: i128 = 0
  for count in plays { total += count }
  total >= i128(min_plays) * plays.size
}

// Returns none if the episode averages fewer than `min_plays` plays a second.
pub fn find(plays: [u32], options: Options) -> Findings? {
  claim (result is none) == (plays.sum() < options.min_plays * plays.size)
  claim if result is some(found) and not options.with_stages { are_real_dips(found.skips, plays) }

  min_plays = options.min_plays
  if not has_enough_plays(plays, min_plays) { return none }

  all_edges = edges.find(plays, min_plays)
  if not options.with_stages { return label(plays, all_edges, min_plays) }

  // The edges between one trough and the next are labeled as if there were no others.
  var found = Findings {}, start = 0
  for trough in troughs.find(plays, all_edges, min_plays) {
    between = all_edges.filter(edge => start <= edge.second < trough.start())
    found.append(label(plays, between, min_plays))
    found.skips += trough.skips(plays).map(staged => Skip.staged(staged))
    start = trough.end() + 1
  }

  found.append(label(plays, all_edges.filter(edge => start <= edge.second), min_plays))
  found
}

spec fn are_real_dips(skips: [Skip], plays: [u32]) -> Bool {
  (every skip in skips {
    0 < skip.start() < skip.end() < plays.size
      and audience_returns(plays, skip.start(), skip.end(), skip.size())
  })
    and (every j in 0..skips.size {
      every i in 0..j { skips[i].end() < skips[j].start() }
    })
    and (not never_rises(plays) or skips.is_empty())
}

fn label(plays: [u32], all_edges: [Edge], min_plays: u32) -> Findings {
  proved require is_in_order(all_edges), every edge in all_edges { is_on_curve(edge, plays) }
  claim are_real_dips(result.skips, plays)

  all_pairs = series.mended(pairs.find(plays, all_edges), plays, all_edges, min_plays)
  paired = Set.of(all_pairs.flat_map(pair => [pair.start(), pair.end()]))
  notable = all_pairs.filter(pair => {
    pair.opening.is_notable(min_plays) or pair.closing.is_notable(min_plays)
  })

  skips = pairs.best_apart(notable.filter(pair => pair.is_dip()))
  prove every pair in skips {
    pair.is_dip()
      and 0 < pair.start() < pair.end() < plays.size
      and audience_returns(plays, pair.start(), pair.end(), pair.size())
  }

  // If there were a skip, a later second would have more plays than one inside it.
  prove if never_rises(plays) and not skips.is_empty() { false } by {
    prove audience_returns(plays, skips[0].start(), skips[0].end(), skips[0].size())
  }

  Findings {
    skips: skips.map(pair => Skip.dip(pair)),
    replays: notable.filter(pair => not pair.is_dip()).sorted_by(pair => pair.start()),
    departures: all_edges.filter(edge => {
      edge.direction() is :fall and not paired.has(edge.second) and edge.is_notable(min_plays)
    }),
  }
}
