// The rules for the second that a skip is shown from, which --lead can make earlier than the one
// where it was found. Only claims use this.
import ./pairs { has_no_lapse, is_mostly_below }
import ./rules { end_of, middle_of, moved_by, start_of }
import ./skips { Skip, Staged }

// Whether each skip is shown from the earliest second that it may be, up to `lead` before its own.
pub spec fn are_led(starts: [Int], skips: [Skip], plays: [u32], lead: Int) -> Bool {
  starts.size == skips.size and every i, skip in skips {
    is_led(starts[i], skip, if i == 0 { none } else { skips[i - 1] }, plays, lead)
  }
}

pub spec fn is_led(start: Int, skip: Skip, previous: Skip?, plays: [u32], lead: Int) -> Bool {
  opaque

  start_of(skip) - lead <= start <= start_of(skip)
    and (start == start_of(skip) or may_start_at(start, skip, previous, plays))
    and every second in start_of(skip) - lead..start {
      not may_start_at(second, skip, previous, plays)
    }
}

pub spec fn may_start_at(second: Int, skip: Skip, previous: Skip?, plays: [u32]) -> Bool {
  end_of(skip) - second <= 300
    and (second > 0 or (second == 0 and skip is :staged(_)))
    and (previous is not some(earlier) or is_clear_of(earlier, second, skip))
    and is_skipped_from(second, skip, plays)
}

// Only a trough's skip may start where a dip ends, and none may have another trough's last rise.
pub spec fn is_clear_of(earlier: Skip, second: Int, skip: Skip) -> Bool {
  match earlier {
    :dip(_) => end_of(earlier) < second or (end_of(earlier) == second and skip is :staged(_))
    :staged(staged) => staged.trough_end < second
  }
}

// Whether the seconds from this one to the skip's end are still ones that people mostly skip.
pub spec fn is_skipped_from(second: Int, skip: Skip, plays: [u32]) -> Bool {
  opaque

  match skip {
    :dip(pair) => {
      level = min(pair.opening.before, pair.closing.after) - moved_by(pair) / 4
      is_mostly_below(plays, second, end_of(skip), level)
        and has_no_lapse(plays[second..end_of(skip)], middle_of(pair.opening), true)
    }
    :staged(staged) => recovers_from(second, staged, plays)
  }
}

// Whether most of those seconds have at least 5% fewer plays than one shortly after the trough.
pub spec fn recovers_from(second: Int, skip: Staged, plays: [u32]) -> Bool {
  any later in skip.trough_end..min(skip.trough_end + 75, plays.size) {
    is_mostly_below(plays, second, skip.end, 95 * plays[later] / 100 + 1)
  }
}

// What a lead must never do, however it's chosen: no button starts before the episode, jumps over
// five minutes or a stretch that's mostly watched, or shares a second with another.
pub spec fn are_safe(starts: [Int], skips: [Skip], plays: [u32]) -> Bool {
  starts.size == skips.size and every j, skip in skips {
    0 <= starts[j] < end_of(skip) <= starts[j] + 300
      and (starts[j] > 0 or skip is :staged(_))
      and jumps_what_is_skipped(starts[j], skip, plays)
      and every i in 0..j { keeps_out_of(skips[i], starts[j], skip) }
  }
}

pub spec fn keeps_out_of(earlier: Skip, start: Int, skip: Skip) -> Bool {
  if earlier is :staged(a) and skip is :staged(b) and a.trough_end == b.trough_end {
    a.end <= start
  } else {
    is_clear_of(earlier, start, skip)
  }
}

// For a dip, there's a second shortly before its fall, and one shortly after its rise, that both
// have well over the plays of most of the seconds that the button jumps over.
pub spec fn jumps_what_is_skipped(start: Int, skip: Skip, plays: [u32]) -> Bool {
  opaque

  match skip {
    :dip(pair) => {
      (fall, end) = (start_of(skip), end_of(skip))
      (any earlier in max(fall - 75, 0)..min(fall, plays.size) {
        any later in end..min(end + 75, plays.size) {
          is_mostly_below(plays, start, end, min(plays[earlier], plays[later]) - moved_by(pair) / 4)
        }
      }) and has_no_lapse(plays[start..end], middle_of(pair.opening), true)
    }
    :staged(staged) => recovers_from(start, staged, plays)
  }
}
