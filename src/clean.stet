// Curves that are flat apart from a step or two, on which it's plain what has to be found. Only
// claims use this.

// How many more plays a second has than the one before it, or 0 if there aren't both.
pub spec fn step_at(plays: [u32], second: Int) -> Int {
  if 0 < second < plays.size { plays[second] - plays[second - 1] } else { 0 }
}

// Whether it falls at most once, and rises at most once.
pub spec fn is_clean(plays: [u32]) -> Bool {
  opaque

  every later in 0..plays.size {
    every earlier in 0..later { are_unlike(step_at(plays, earlier), step_at(plays, later)) }
  }
}

pub spec fn are_unlike(a: Int, b: Int) -> Bool { not (a > 0 and b > 0) and not (a < 0 and b < 0) }

pub proof fn steps_are_unlike(plays: [u32], a: Int, b: Int) {
  require is_clean(plays), a != b
  claim are_unlike(step_at(plays, a), step_at(plays, b))
}

// Whether there's a step at this second that moves 2.5% of the plays, and of `min_plays`.
pub spec fn is_clear(plays: [u32], second: Int, min_plays: Int) -> Bool {
  step_at(plays, second) != 0
    and 40 * step_at(plays, second).abs() >= max(max(plays[second - 1], plays[second]), min_plays)
}

// Whether it's clean, its steps are clear, neither is over twice the other, and its totals are ones
// that the vector code handles.
pub spec fn is_simple(plays: [u32], min_plays: u32) -> Bool {
  opaque

  is_clean(plays)
    and (every total in plays { total < 134_217_728 })
    and (every t in 0..plays.size { step_at(plays, t) == 0 or is_clear(plays, t, min_plays) })
    and every a in 0..plays.size {
      every b in 0..plays.size {
        step_at(plays, b) == 0 or step_at(plays, a).abs() <= 2 * step_at(plays, b).abs()
      }
    }
}

pub proof fn flat_between(plays: [u32], start: Int, end: Int) {
  require 0 <= start < end <= plays.size, every t in start + 1..end { step_at(plays, t) == 0 }
  claim every t in start..end { plays[t] == plays[start] }
}
