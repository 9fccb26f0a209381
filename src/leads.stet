// Starts each skip a few seconds sooner, as far as the rules for skips allow.
part proofs/leads

import ./buttons { are_led, is_led, is_skipped_from }
import ./edges { is_part_of }
import ./findings { Findings }
import ./options { Lead }
import ./pairs
import ./report { Table }
import ./rules { Found }
import ./skips { Skip }
import ./thresholds { faintest_depth, level_reach, max_pair_seconds }
import ./vectors

// Makes the table of a curve's findings, as they come. `curve` and `found` are all that it has been
// given, which is every finding before second `settled`.
pub type Leader {
  pub readonly lead: Lead,
  rows: Table = Table.new(),
  held: Findings = Findings {},  // the replays and departures that a later skip may be shown before
  previous: Skip? = none,
  plays: List<u32> = [],  // all that a later skip may jump over, if there's a lead
  origin: Size = 0,       // the second of plays[0]
  pub readonly settled: ProofOnly<Int> = proof_only(0),
  pub readonly curve: ProofOnly<List<u32>> = proof_only([]),
  pub readonly found: ProofOnly<Found> = proof_only(Found {}),
}
  claim @found == @rows.found.plus(@held) and @held.skips.is_empty()
  claim are_led(@rows.starts, @found.skips, @curve, @lead)
  claim @settled <= @curve.size and every skip in @found.skips { is_known(skip, @curve) }
  claim @rows.latest() <= @earliest() <= @settled and @held.are_between(@rows.latest(), @settled)
  claim if @lead == 0 {
    @held == Findings {} and @previous is none
  } else {
    @origin <= @earliest() and @plays == @curve[@origin..] and @previous == @found.skips.last()
  }

spec fn Leader.earliest(self) -> Int { earliest_start(@settled, @lead, @previous) }

pub fn Leader.new(lead: Lead) -> Leader {
  claim result.lead == lead
    and result.settled == 0
    and result.curve == []
    and result.found == Found {}

  Leader { lead }
}

// Takes the curve's next seconds, which have to come before their findings.
pub fn Leader.extend(edit self, plays: [u32]) {
  claim @curve == old @curve + plays

  proof still_led(@rows.starts, @found.skips, @curve, @curve + plays, @lead)
  if @lead > 0 { @plays.extend(plays) }
  @curve = proof_only(@curve + plays)
}

// Takes the findings that are left before second `settled`.
pub fn Leader.add(edit self, take found: Findings, settled: Size) {
  proved require @settled <= settled <= @curve.size, found.are_between(@settled, settled)
  proved require rules.are_apart(@found.skips + found.skips)
  proved require every skip in found.skips { is_known(skip, @curve) }
  claim @found == (old @found).plus(old found) and @settled == settled

  starts = @starts_of(found.skips)
  (@found, @settled) = (proof_only(@found.plus(found)), proof_only(settled))
  if @lead == 0 { return @rows.add(found, starts) }

  if found.skips.last() is some(skip) { @previous = skip }

  // No later skip is shown before this second.
  earliest = max(settled - @lead, @previous?.end() else 0)
  @held.append(found)
  @rows.add(take_ready(edit @held, earliest), starts)

  // A long chain of possible pairs holds the plays back, so they mustn't be moved for each window.
  if 2 * (earliest - @origin) >= @plays.size {
    @plays.remove_range(0, earliest - @origin)
    @origin = earliest
  }
}

fn Leader.starts_of(self, skips: [Skip]) -> List<Size> {
  proved require rules.are_apart(@found.skips + skips)
  proved require every skip in skips { @settled <= skip.start() and is_known(skip, @curve) }
  claim report.are_starts_of(result, skips, @earliest())
  claim are_led(@rows.starts + result, @found.skips + skips, @curve, @lead)

  if @lead == 0 { return skips.map(skip => skip.start()) }

  List.filled_by(skips.size, i => {
    previous = if i == 0 { @previous } else { skips[i - 1] }
    shown_start(skips[i], previous, @lead, @plays, @origin, @curve)
  })
}

// Returns all the skips, and the other findings that start before this second.
fn take_ready(edit found: Findings, second: Size) -> Findings {
  claim found.skips.is_empty() and result.skips == old found.skips
  claim result.replays + found.replays == old found.replays
  claim result.departures + found.departures == old found.departures

  replays = found.replays.split_off(found.replays.partition_point(pair => pair.start() < second))
  departures =
    found.departures.split_off(found.departures.partition_point(edge => edge.second < second))
  replace(edit found, Findings { replays, departures })
}

pub fn Leader.finish(take self) -> Table {
  claim result.found == @found and are_led(result.starts, @found.skips, @curve, @lead)

  var rows = take @rows
  rows.add(@held, [])
  rows
}

// Returns the second that a skip is shown from. `plays[0]` is second `origin`.
fn shown_start(
  skip: Skip,
  previous: Skip?,
  lead: Lead,
  plays: [u32],
  origin: Size,
  curve: ProofOnly<List<u32>>,
) -> Size {
  proved require origin <= earliest_start(skip.start(), lead, previous) <= skip.start()
  proved require is_known(skip, curve), origin <= curve.size, plays == curve[origin..]
  claim is_led(result, skip, previous, curve, lead)
  claim earliest_start(skip.start(), lead, previous) <= result <= skip.start()

  first = max(max(skip.start() - lead, skip.end() - max_pair_seconds), first_free(skip, previous))
  for start in first..skip.start() {
    if is_mostly_skipped(skip, start, plays, origin, curve) { return start }
  }

  skip.start()
}

// Only a trough's skip may start at second 0, or where another ends. Neither kind may reach an
// earlier trough's last rise.
fn first_free(skip: Skip, previous: Skip?) -> Int {
  gap = if skip is :dip(_) { 1 } else { 0 }
  match previous {
    none => gap
    some(:dip(pair)) => pair.end() + gap
    some(:staged(staged)) => staged.trough_end + 1
  }
}

// People watch the seconds of a lead, so those can outweigh a skip that's short or partly watched.
fn is_mostly_skipped(
  skip: Skip,
  start: Size,
  plays: [u32],
  origin: Size,
  curve: ProofOnly<List<u32>>,
) -> Bool {
  proved require origin <= start < skip.start()
  proved require is_known(skip, curve), origin <= curve.size, plays == curve[origin..]
  claim result == is_skipped_from(start, skip, curve)

  seconds = plays[start - origin..skip.end() - origin]
  match skip {
    :dip(pair) => pairs.stands_apart(pair.opening, pair.closing, seconds)
    :staged(staged) => {
      later = plays[staged.trough_end - origin..][..level_reach].max() else never
      highest_skipped = (faintest_depth - 1) * Int(later) / faintest_depth
      vectors.is_mostly_beyond(seconds, u32(highest_skipped + 1), is_below: true)
    }
  }
}
