// The rules that findings keep, in terms of the curve alone. Only claims use this.
import ./clean { is_clean, step_at }
import ./edges { Edge, is_on_curve }
import ./findings { Findings }
import ./pairs { Pair, has_no_lapse, is_mostly_above, is_mostly_below }
import ./skips { Skip, Staged }

// Findings, in any number.
pub spec data Found {
  skips: List<Skip> = [],
  replays: List<Pair> = [],
  departures: List<Edge> = [],
}

pub spec fn Found.plus(self, more: Findings) -> Found {
  Found {
    skips: @skips + more.skips,
    replays: @replays + more.replays,
    departures: @departures + more.departures,
  }
}

pub spec fn has_too_few(plays: [u32], min_plays: u32) -> Bool {
  plays.sum() < min_plays * plays.size
}

pub spec fn keeps_the_rules(found: Found, plays: [u32], min_plays: u32) -> Bool {
  (every skip in found.skips { is_skip(skip, plays, min_plays) })
    and (every replay in found.replays { is_replay(replay, plays, min_plays) })
    and (every departure in found.departures { is_departure(departure, plays, min_plays) })
    and are_apart(found.skips)
    and are_departures_unmatched(found)
    and are_troughs_alone(found)
    and (not never_rises(plays) or (found.skips.is_empty() and found.replays.is_empty()))
}

// Whether a clean curve's dip of up to five minutes is a skip, such a bump is a replay, and any
// other fall is a departure, at their exact seconds, if a step moves 5%.
pub spec fn misses_no_step(found: Found, plays: [u32], min_plays: u32) -> Bool {
  opaque

  not is_clean(plays, min_plays)
    or plays.size < 5
    or misses_none_before(plays.size, found, plays, min_plays)
}

pub spec fn misses_none_before(second: Int, found: Found, plays: [u32], min_plays: u32) -> Bool {
  opaque

  (every end in 0..second {
    every start in 0..end {
      if step_at(plays, start) != 0
          and step_at(plays, end) != 0
          and end - start <= 300
          and (is_large_step(plays, start, min_plays) or is_large_step(plays, end, min_plays)) {
        spans(found, step_at(plays, start) < 0, start, end)
      }
    }
  })
    and every t in 0..second {
      if is_large_step(plays, t, min_plays) and is_lone_fall(plays, t) {
        any edge in found.departures { edge.second == t }
      }
    }
}

// Whether there's a skip at exactly these seconds, or else a replay.
pub spec fn spans(found: Found, is_skip: Bool, start: Int, end: Int) -> Bool {
  if is_skip {
    any skip in found.skips { start_of(skip) == start and end_of(skip) == end }
  } else {
    any pair in found.replays { pair.opening.second == start and pair.closing.second == end }
  }
}

pub spec fn start_of(skip: Skip) -> Int {
  match skip {
    :dip(pair) => pair.opening.second
    :staged(staged) => staged.start
  }
}

pub spec fn end_of(skip: Skip) -> Int {
  match skip {
    :dip(pair) => pair.closing.second
    :staged(staged) => staged.end
  }
}

pub spec fn is_large_step(plays: [u32], second: Int, min_plays: u32) -> Bool {
  step_at(plays, second) != 0
    and 100 * step_at(plays, second).abs()
      >= 5 * max(max(plays[second - 1], plays[second]), min_plays)
}

// Whether the plays fall at this second, and don't rise within five minutes of it.
pub spec fn is_lone_fall(plays: [u32], second: Int) -> Bool {
  step_at(plays, second) < 0
    and every t in 0..plays.size { step_at(plays, t) <= 0 or (t - second).abs() > 300 }
}

pub spec fn is_skip(skip: Skip, plays: [u32], min_plays: u32) -> Bool {
  match skip {
    :dip(pair) => is_dip(pair, plays, min_plays)
    :staged(staged) => is_in_trough(staged, plays, min_plays)
  }
}

// Whether a trough's skip is inside the episode, its trough ends within five minutes of its start,
// it moves 5%, and the audience comes back and stays.
pub spec fn is_in_trough(skip: Staged, plays: [u32], min_plays: u32) -> Bool {
  opaque

  0 <= skip.start < skip.end <= skip.trough_end < plays.size
    and skip.trough_end - skip.start <= 300
    and 100 * skip.plays >= 5 * max(skip.base, min_plays)
    and audience_recovers(plays, skip)
    and audience_stays(plays, skip)
}

// Whether most of its seconds have at least 5% fewer plays than one shortly after its trough.
pub spec fn audience_recovers(plays: [u32], skip: Staged) -> Bool {
  any later in skip.trough_end..min(skip.trough_end + 75, plays.size) {
    is_mostly_below(plays, skip.start, skip.end, 95 * plays[later] / 100 + 1)
  }
}

// Whether 301 of the 600 seconds after its trough have more plays than most of its own.
pub spec fn audience_stays(plays: [u32], skip: Staged) -> Bool {
  any level: u32 {
    is_mostly_below(plays, skip.start, skip.end, level + 1)
      and stays_above(plays, skip.trough_end, level)
  }
}

pub spec fn stays_above(plays: [u32], second: Int, level: u32) -> Bool {
  0 <= second <= plays.size
    and plays[second..min(second + 600, plays.size)].count(total => total > level) >= 301
}

pub spec fn has_trough(skips: [Skip]) -> Bool {
  any skip in skips { skip is :staged(_) }
}

// Whether no dip, replay or departure has a second of a trough, or that of its last rise. A
// trough's first skip starts where the trough does.
pub spec fn are_troughs_alone(found: Found) -> Bool {
  every skip in found.skips { skip is not :staged(staged) or is_alone(staged, found) }
}

pub spec fn is_alone(staged: Staged, found: Found) -> Bool {
  opaque

  (every skip in found.skips {
    skip is :staged(_) or avoids(start_of(skip), end_of(skip), staged)
  })
    and (every pair in found.replays { avoids(pair.opening.second, pair.closing.second, staged) })
    and every edge in found.departures { avoids(edge.second, edge.second, staged) }
}

pub spec fn avoids(first: Int, last: Int, staged: Staged) -> Bool {
  last < staged.start or staged.trough_end < first
}

pub spec fn is_dip(pair: Pair, plays: [u32], min_plays: u32) -> Bool {
  pair.opening.after < pair.opening.before
    and is_matched(pair, plays, min_plays)
    and audience_returns(plays, pair.opening.second, pair.closing.second, moved_by(pair))
    and has_no_lapse(plays[pair.opening.second..pair.closing.second], middle_of(pair.opening), true)
}

pub spec fn is_replay(pair: Pair, plays: [u32], min_plays: u32) -> Bool {
  pair.opening.after > pair.opening.before
    and is_matched(pair, plays, min_plays)
    and audience_swells(plays, pair.opening.second, pair.closing.second, moved_by(pair))
    and has_no_lapse(
      plays[pair.opening.second..pair.closing.second],
      middle_of(pair.closing),
      false,
    )
}

pub spec fn is_departure(edge: Edge, plays: [u32], min_plays: u32) -> Bool {
  edge.after < edge.before and is_inside(edge, plays) and moves_five_percent(edge, min_plays)
}

// Whether a pair's edges are at most five minutes apart and go opposite ways, neither is over twice
// the other, and one is large.
pub spec fn is_matched(pair: Pair, plays: [u32], min_plays: u32) -> Bool {
  Pair { opening, closing } = pair
  opening.second < closing.second <= opening.second + 300
    and is_inside(opening, plays)
    and is_inside(closing, plays)
    and (opening.after < opening.before) == (closing.after > closing.before)
    and size_of(opening) <= 2 * size_of(closing)
    and size_of(closing) <= 2 * size_of(opening)
    and (moves_five_percent(opening, min_plays) or moves_five_percent(closing, min_plays))
}

// Whether it's at a second of the episode other than the first, and its levels are real.
pub spec fn is_inside(edge: Edge, plays: [u32]) -> Bool {
  0 < edge.second < plays.size and is_on_curve(edge, plays)
}

pub spec fn size_of(edge: Edge) -> Int {
  max(edge.before, edge.after) - min(edge.before, edge.after)
}

pub spec fn middle_of(edge: Edge) -> Int { (edge.before + edge.after) / 2 }

// The plays that the table gives for a skip or a replay.
pub spec fn moved_by(pair: Pair) -> Int { min(size_of(pair.opening), size_of(pair.closing)) }

pub spec fn moves_five_percent(edge: Edge, min_plays: u32) -> Bool {
  100 * size_of(edge) >= 5 * max(max(edge.before, edge.after), min_plays)
}

// Whether the audience leaves and comes back: there's a second shortly before the skip, and one
// shortly after, that both have more plays than most of the seconds that it jumps over, by more
// than a quarter of the plays that it `moved`.
pub spec fn audience_returns(plays: [u32], start: Int, end: Int, moved: Int) -> Bool {
  any earlier in max(start - 75, 0)..min(start, plays.size) {
    any later in max(end, 0)..min(end + 75, plays.size) {
      is_mostly_below(plays, start, end, min(plays[earlier], plays[later]) - moved / 4)
    }
  }
}

// The same for a replay, whose seconds mostly have more plays than those two.
pub spec fn audience_swells(plays: [u32], start: Int, end: Int, moved: Int) -> Bool {
  any earlier in max(start - 75, 0)..min(start, plays.size) {
    any later in max(end, 0)..min(end + 75, plays.size) {
      is_mostly_above(plays, start, end, max(plays[earlier], plays[later]) + moved / 4)
    }
  }
}

// Whether they share no second. Only two of one trough's may meet.
pub spec fn are_apart(skips: [Skip]) -> Bool {
  every j in 0..skips.size {
    every i in 0..j { is_before(skips[i], skips[j]) }
  }
}

pub spec fn is_before(skip: Skip, later: Skip) -> Bool {
  if skip is :staged(a) and later is :staged(b) {
    is_staged_before(a, b)
  } else {
    end_of(skip) < start_of(later)
  }
}

pub spec fn is_staged_before(skip: Staged, later: Staged) -> Bool {
  skip.trough_end < later.start or (skip.trough_end == later.trough_end and skip.end <= later.start)
}

pub spec fn are_departures_unmatched(found: Found) -> Bool {
  every departure in found.departures {
    (every skip in found.skips {
      departure.second != start_of(skip) and departure.second != end_of(skip)
    })
      and every pair in found.replays {
        departure.second != pair.opening.second and departure.second != pair.closing.second
      }
  }
}

pub spec fn never_rises(plays: [u32]) -> Bool {
  every t in 1..plays.size { plays[t] <= plays[t - 1] }
}
