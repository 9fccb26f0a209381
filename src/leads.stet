// Starts each skip a few seconds sooner, as far as the rules for skips allow.
import ./findings { Findings }
import ./pairs
import ./report { Table }
import ./skips { Skip }
import ./thresholds { least_depth, level_reach, max_pair_seconds }

pub type Lead = Int where 0 <= it <= 10

// Makes the table of a curve's findings, as they come.
pub type Leader {
  pub readonly lead: Lead,
  rows: Table = Table.new(),
  held: Findings = Findings {},  // the replays and departures that a later skip may be shown before
  previous: Skip? = none,
  plays: List<u32> = [],  // all that a later skip may jump over, if there's a lead
  origin: Size = 0,       // the second of plays[0]
}

pub fn Leader.new(lead: Lead) -> Leader { Leader { lead } }

// Takes the curve's next seconds, which have to come before their findings.
pub fn Leader.extend(edit self, plays: [u32]) {
  if @lead > 0 { @plays.extend(plays) }
}

// Takes the findings that are left before second `settled`.
pub fn Leader.add(edit self, take found: Findings, settled: Size) {
  if @lead == 0 {
    return @rows.add(found, found.skips.map(skip => skip.start()))
  }

  var starts = List<Size>()
  for skip in found.skips {
    starts.push(shown_start(skip, @previous, @lead, @plays, @origin))
    @previous = skip
  }

  // No later skip is shown before this second.
  earliest = max(settled - @lead, @previous?.end() else 0)
  @held.append(found)
  @rows.add(take_ready(edit @held, earliest), starts)

  // A long chain of possible pairs holds the plays back, so they mustn't be moved for each window.
  if 2 * (earliest - @origin) >= @plays.size {
    @plays.remove_range(0, earliest - @origin)
    @origin = earliest
  }
}

// Returns all the skips, and the other findings that start before this second.
fn take_ready(edit found: Findings, second: Size) -> Findings {
  replays = found.replays.split_off(found.replays.partition_point(pair => pair.start() < second))
  departures =
    found.departures.split_off(found.departures.partition_point(edge => edge.second < second))
  replace(edit found, Findings { replays, departures })
}

pub fn Leader.finish(take self) -> Table {
  var rows = take @rows
  rows.add(@held, [])
  rows
}

// Returns the second that a skip is shown from. `plays[0]` is second `origin`.
fn shown_start(skip: Skip, previous: Skip?, lead: Lead, plays: [u32], origin: Size) -> Size {
  first = max(max(skip.start() - lead, skip.end() - max_pair_seconds), first_free(skip, previous))
  for start in first..skip.start() {
    if is_mostly_skipped(skip, start, plays, origin) { return start }
  }

  skip.start()
}

// Only a trough's skip may start at second 0, or where another ends. Neither kind may reach an
// earlier trough's last rise.
fn first_free(skip: Skip, previous: Skip?) -> Int {
  gap = if skip is :dip(_) { 1 } else { 0 }
  match previous {
    none => gap
    some(:dip(pair)) => pair.end() + gap
    some(:staged(staged)) => staged.trough_end + 1
  }
}

// People watch the seconds of a lead, so those can outweigh a skip that's short or partly watched.
fn is_mostly_skipped(skip: Skip, start: Size, plays: [u32], origin: Size) -> Bool {
  seconds = plays[start - origin..skip.end() - origin]
  match skip {
    :dip(pair) => {
      level = min(pair.opening.before, pair.closing.after) - pair.size() / least_depth
      is_mostly_below(seconds, level) and not pairs.lapses(seconds, pair.opening.middle(), true)
    }
    :staged(staged) => {
      later = plays[staged.trough_end - origin..][..level_reach].max() else never
      is_mostly_below(seconds, 95 * Int(later) / 100 + 1)
    }
  }
}

fn is_mostly_below(seconds: [u32], level: Int) -> Bool {
  2 * seconds.count(total => total < level) > seconds.size
}
