// The skips, replays and departures of a curve, or of a stretch of one.
import ./edges { Edge, is_in_order }
import ./pairs { Pair }
import ./skips { Skip }

// Each list is in order of time.
pub data Findings { skips: List<Skip> = [], replays: List<Pair> = [], departures: List<Edge> = [] }

pub fn Findings.append(edit self, take later: Findings) {
  @skips += later.skips
  @replays += later.replays
  @departures += later.departures
}

// Whether each list is in order of time, and starts from second `start` to just before `end`.
pub spec fn Findings.are_between(self, start: Int, end: Int) -> Bool {
  are_skips_in_order(@skips, start, end)
    and are_in_order(@replays, start, end)
    and is_in_order(@departures)
    and every departure in @departures { start <= departure.second < end }
}

pub spec fn Findings.has_one_at(self, second: Int) -> Bool {
  (any skip in @skips { skip.start() == second })
    or (any replay in @replays { replay.opening.second == second })
    or any departure in @departures { departure.second == second }
}

pub spec fn are_skips_in_order(found: [Skip], start: Int, end: Int) -> Bool {
  every j in 0..found.size {
    start <= found[j].start()
      and found[j].end() < end
      and every i in 0..j { found[i].start() < found[j].start() }
  }
}

pub spec fn are_in_order(found: [Pair], start: Int, end: Int) -> Bool {
  every j in 0..found.size {
    start <= found[j].opening.second
      and found[j].closing.second < end
      and every i in 0..j { found[i].opening.second < found[j].opening.second }
  }
}
