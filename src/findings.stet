// Labels dips as skips, bumps as replays and unmatched falls as departures.
import ./backlog { Backlog, Candidates }
import ./edges { Edge }
import ./pairs { Link, Pair }
import ./plain/findings as plain
import ./vectors
import ./windows { Cutter, Piece, Window }

// A finding has to move 1 in this many of the audience. Edges are found down to half that size, so
// that a skip whose rise is a little too small to report isn't mistaken for a departure.
const faintest_finding = 20

// Each list is in order of time.
pub data Findings { skips: List<Pair> = [], replays: List<Pair> = [], departures: List<Edge> = [] }

// Whether the audience leaves and comes back: there's a second shortly before the skip, and one
// shortly after, that both have more plays than most of the seconds that it jumps over.
pub spec fn audience_returns(plays: [u32], start: Int, end: Int) -> Bool {
  any earlier in max(start - 75, 0)..min(start, plays.size) {
    any later in max(end, 0)..min(end + 75, plays.size) {
      pairs.is_mostly_below(plays, start, end, min(plays[earlier], plays[later]))
    }
  }
}

pub spec fn never_rises(plays: [u32]) -> Bool {
  every t in 1..plays.size { plays[t] <= plays[t - 1] }
}

type PieceSeconds = Size where it > 0

// Returns none if the episode averages fewer than `min_plays` plays a second. It takes
// `piece_seconds` at a time, which makes no difference to the answer.
pub fn find(plays: [u32], min_plays: u32, piece_seconds: PieceSeconds = 65_536) -> Findings? {
  tested claim same as plain.find
  tested claim (result is none) == (plays.sum() < min_plays * plays.size)
  tested claim if result is some(found) {
    every skip in found.skips {
      0 < skip.start() < skip.end() < plays.size
        and audience_returns(plays, skip.start(), skip.end())
    }
  }

  tested claim if result is some(found) {
    every j in 0..found.skips.size {
      every i in 0..j { found.skips[i].end() < found.skips[j].start() }
    }
  }

  tested claim if result is some(found) and never_rises(plays) { found.skips.is_empty() }

  var all = Findings {}, finder = Finder.new(min_plays), cutter = Cutter.new(), piece = Piece.new()
  for start in 0..plays.size by piece_seconds {
    piece.clear()
    piece.buffer.extend(plays[start..].first_items(piece_seconds))
    place = cutter.place(edit piece, plays.size - start <= piece_seconds)
    window = piece.window(place)
    found = finder.add(window, Survey.of(window, min_plays))
    all.skips += found.skips
    all.replays += found.replays
    all.departures += found.departures
  }

  if finder.has_enough_plays() { all } else { none }
}

// All that can be learned from a window by itself.
pub type Survey { candidates: Candidates, plays: i128 }

pub fn Survey.of(window: Window, min_plays: u32) -> Survey {
  Survey {
    candidates: backlog.candidates_in(window, min_plays),
    plays: vectors.total(window.plays[window.start..window.end]),
  }
}

// Turns the surveys of a curve's windows, in order, into findings.
pub type Finder {
  min_plays: u32,
  backlog: Backlog = Backlog.new(),
  round_scores: List<F64> = [],
  skip_score: F64 = 0.0,
  plays: i128 = 0,
  seconds: Size = 0,
}

pub fn Finder.new(min_plays: u32) -> Finder { Finder { min_plays } }

// The average is used and not the peak, which one person could raise by looping a few seconds.
pub fn Finder.has_enough_plays(self) -> Bool { @plays >= i128(@min_plays) * @seconds }

// Returns the findings that are now certain, which all come after those that it returned before.
pub fn Finder.add(edit self, window: Window, survey: Survey) -> Findings {
  @plays += survey.plays
  @seconds += window.end - window.start
  Candidates { edges, links } = @backlog.add(window, survey.candidates)
  @label(edges, pairs.partners(edges, links, edit @round_scores))
}

fn Finder.label(edit self, edges: [Edge], partners: [Size]) -> Findings {
  var dips = List<Link>(), replays = List<Pair>(), departures = List<Edge>()
  dips.reserve(edges.size / 2)
  replays.reserve(edges.size / 2)
  for i, edge in edges {
    partner = partners[i]
    if not is_notable(edge, @min_plays) and not is_notable(edges[partner], @min_plays) { continue }
    match edge.direction() {
      :fall => if partner == i { departures.push(edge) }
      :rise if partner < i => dips.push(Link { opening: partner, closing: i })
      :rise => if partner > i {
        replays.push(Pair { opening: edge, closing: edges[partner] })
      }
    }
  }

  skips = pairs.best_apart(edges, dips, edit @skip_score).map(link => link.pair(edges))
  Findings { skips, replays, departures }
}

pub fn is_notable(edge: Edge, min_plays: u32) -> Bool {
  edge.moves_one_in(faintest_finding, min_plays)
}
