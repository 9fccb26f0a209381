// The plain version of ../leads, which works on a whole curve.
import ../pairs { Pair }
import ../skips { Skip, Staged }

// Moves each skip back by the most seconds, up to `lead`, that break no rule in NOTES.md.
pub fn starts(skips: [Skip], plays: [u32], lead: Size) -> List<Size> {
  List.filled_by(skips.size, i => {
    skip = skips[i]
    for start in max(skip.start() - lead, 0)..skip.start() {
      if keeps_the_rules(skip, start, skips[..i], plays) { return start }
    }

    skip.start()
  })
}

fn keeps_the_rules(skip: Skip, start: Size, earlier: [Skip], plays: [u32]) -> Bool {
  if skip.end() - start > 300 { return false }
  if earlier.any(other => other.end() > start) { return false }
  if earlier.any(other => other is :staged(staged) and staged.trough_end >= start) { return false }

  seconds = plays[start..skip.end()]
  match skip {
    :dip(pair) =>
      start != 0 and earlier.all(other => other.end() != start) and is_dip(seconds, pair)
    :staged(staged) => is_in_trough(seconds, staged, plays)
  }
}

fn is_dip(seconds: [u32], pair: Pair) -> Bool {
  level = min(pair.opening.before, pair.closing.after) - pair.size() / 4
  if 2 * seconds.count(total => total < level) <= seconds.size { return false }

  var watched = 0
  for total in seconds {
    watched = if total > pair.opening.middle() { watched + 1 } else { 0 }
    if watched == 30 { return false }
  }

  true
}

fn is_in_trough(seconds: [u32], skip: Staged, plays: [u32]) -> Bool {
  plays[skip.trough_end..].first_items(75).any(later => {
    2 * seconds.count(total => 100 * Int(total) <= 95 * Int(later)) > seconds.size
  })
}
