// Curves that are flat apart from a step or two, on which it's plain what has to be found. Only
// claims use this.

// How many more plays a second has than the one before it, or 0 if there aren't both.
pub spec fn step_at(plays: [u32], second: Int) -> Int {
  if 0 < second < plays.size { plays[second] - plays[second - 1] } else { 0 }
}

// Whether it falls at most once, and rises at most once.
pub spec fn moves_once_each_way(plays: [u32]) -> Bool {
  opaque

  every later in 0..plays.size {
    every earlier in 0..later { are_unlike(step_at(plays, earlier), step_at(plays, later)) }
  }
}

pub spec fn are_unlike(a: Int, b: Int) -> Bool { not (a > 0 and b > 0) and not (a < 0 and b < 0) }

pub proof fn steps_are_unlike(plays: [u32], a: Int, b: Int) {
  require moves_once_each_way(plays), a != b
  claim are_unlike(step_at(plays, a), step_at(plays, b))
}

// Whether there's a step at this second that moves 2.5% of the plays, and of `min_plays`.
pub spec fn is_clear(plays: [u32], second: Int, min_plays: Int) -> Bool {
  step_at(plays, second) != 0
    and 40 * step_at(plays, second).abs() >= max(max(plays[second - 1], plays[second]), min_plays)
}

// README.md's clean curve: it moves at most once each way, its steps are clear, neither is over
// twice the other, and its totals are ones that the vector code handles.
pub spec fn is_clean(plays: [u32], min_plays: u32) -> Bool {
  opaque

  moves_once_each_way(plays)
    and (every total in plays { total < 134_217_728 })
    and (every t in 0..plays.size { step_at(plays, t) == 0 or is_clear(plays, t, min_plays) })
    and every a in 0..plays.size {
      every b in 0..plays.size {
        step_at(plays, b) == 0 or step_at(plays, a).abs() <= 2 * step_at(plays, b).abs()
      }
    }
}

pub proof fn flat_between(plays: [u32], start: Int, end: Int) {
  require 0 <= start < end <= plays.size, every t in start + 1..end { step_at(plays, t) == 0 }
  claim every t in start..end { plays[t] == plays[start] }
}

pub proof fn part_is_clean(part: [u32], curve: [u32], origin: Int, min_plays: u32) {
  require 0 <= origin <= curve.size - part.size, curve[origin..origin + part.size] == part
  claim every t in 1..part.size { step_at(part, t) == step_at(curve, origin + t) }
  claim if is_clean(curve, min_plays) { is_clean(part, min_plays) }
}

// Any three levels make a clean curve, if they're a dip or a bump with similar sides, of which one
// moves 5%.
pub proof fn three_levels_are_clean(plays: [u32], start: Int, end: Int, min_plays: u32) {
  require 0 < start < end < plays.size

  spec (before, inside, after) = (Int(plays[0]), Int(plays[start]), Int(plays[end]))
  spec (opening, closing) = ((inside - before).abs(), (after - inside).abs())

  require every t, total in plays {
    total == if t < start { before } else if t < end { inside } else { after }
  }

  require max(max(before, inside), after) < 134_217_728
  require inside < min(before, after) or inside > max(before, after)
  require opening <= 2 * closing, closing <= 2 * opening
  require 20 * opening >= max(max(before, inside), min_plays)
    or 20 * closing >= max(max(after, inside), min_plays)

  claim is_clean(plays, min_plays)
}
