part of troughs

// Whether each follows on from the last, and most of its seconds are at its level or below.
spec fn are_stages_of(stages: [Stage], curve: [u32]) -> Bool {
  every i, stage in stages {
    is_mostly_below(curve, stage.start, stage.end, stage.level + 1)
      and (i == 0 or stages[i - 1].end == stage.start)
  }
}

// Whether it's short enough and deep enough, and the audience stays.
spec fn Trough.is_sound(self, curve: [u32], min_plays: u32) -> Bool {
  @rise.second - @stages[0].start <= 300
    and 20 * @depth(@levels().1) >= max(@base, min_plays)
    and rules.stays_above(curve, @rise.second, @levels().1)
}

// A stretch that's mostly at `highest` or below still is when one at a lower level is joined to it.
proof fn stretches_join(curve: [u32], start: Int, middle: Int, end: Int, level: u32, highest: u32) {
  require start == middle or is_mostly_below(curve, start, middle, highest + 1)
  require is_mostly_below(curve, middle, end, level + 1), level <= highest
  claim is_mostly_below(curve, start, end, highest + 1)
}

proof fn skip_is_in_trough(skip: Staged, rise: Edge, highest: u32, curve: [u32], min_plays: u32) {
  require skip.trough_end == rise.second <= skip.start + 300, is_on_curve(rise, curve)
  require 20 * (min(skip.base, rise.after) - highest) >= max(skip.base, min_plays)
  require skip.plays >= min(skip.base, rise.after) - highest
  require is_mostly_below(curve, skip.start, skip.end, highest + 1)
  require rules.stays_above(curve, rise.second, highest)
  claim is_in_trough(skip, curve, min_plays)
}

// If the audience stays above a level in a part of the curve, it stays above any lower one.
proof fn stays_in_curve(
  part: [u32],
  curve: [u32],
  origin: Int,
  second: Int,
  level: u32,
  lower: u32,
) {
  require is_part_of(part, curve, origin), lower <= level
  claim if rules.stays_above(part, second - origin, level) {
    rules.stays_above(curve, second, lower)
  }

  if rules.stays_above(part, second - origin, level) {
    spec end = min(second + 600, origin + part.size)
    prove curve[second..end] == part[second - origin..min(second - origin + 600, part.size)]
  }
}

pub proof fn still_in_trough(skip: Staged, curve: [u32], longer: [u32], min_plays: u32) {
  require is_part_of(curve, longer, 0), is_in_trough(skip, curve, min_plays)
  claim is_in_trough(skip, longer, min_plays)

  prove every level: u32 {
    if rules.stays_above(curve, skip.trough_end, level) {
      rules.stays_above(longer, skip.trough_end, level)
    }
  } by {
    stays_in_curve(curve, longer, 0, skip.trough_end, level, level)
  }
}
