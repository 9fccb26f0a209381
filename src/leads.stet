// Starts each skip a few seconds sooner, as far as the rules for skips allow.
import ./pairs
import ./skips { Skip }
import ./thresholds { least_depth, level_reach, max_pair_seconds }

pub type Lead = Int where 0 <= it <= 10

// Returns the second that a skip is shown from. `plays[0]` is second `origin`.
fn shown_start(skip: Skip, previous: Skip?, lead: Lead, plays: [u32], origin: Size) -> Size {
  first = max(max(skip.start() - lead, skip.end() - max_pair_seconds), first_free(skip, previous))
  for start in first..skip.start() {
    if is_mostly_skipped(skip, start, plays, origin) { return start }
  }

  skip.start()
}

// Only a trough's skip may start at second 0, or where another ends. Neither kind may reach an
// earlier trough's last rise.
fn first_free(skip: Skip, previous: Skip?) -> Int {
  gap = if skip is :dip(_) { 1 } else { 0 }
  match previous {
    none => gap
    some(:dip(pair)) => pair.end() + gap
    some(:staged(staged)) => staged.trough_end + 1
  }
}

// People watch the seconds of a lead, so those can outweigh a skip that's short or partly watched.
fn is_mostly_skipped(skip: Skip, start: Size, plays: [u32], origin: Size) -> Bool {
  seconds = plays[start - origin..skip.end() - origin]
  match skip {
    :dip(pair) => {
      level = min(pair.opening.before, pair.closing.after) - pair.size() / least_depth
      is_mostly_below(seconds, level) and not pairs.lapses(seconds, pair.opening.middle(), true)
    }
    :staged(staged) => {
      later = plays[staged.trough_end - origin..][..level_reach].max() else never
      is_mostly_below(seconds, 95 * Int(later) / 100 + 1)
    }
  }
}

fn is_mostly_below(seconds: [u32], level: Int) -> Bool {
  2 * seconds.count(total => total < level) > seconds.size
}
