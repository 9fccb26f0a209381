// The plain version of ../edges, which works out every sighting at every width.
import ../edges { Edge, has_level, is_in_order, is_on_curve }
import ../sightings { Sighting, are_in_order }
import ../thresholds {
  faintest_change, level_reach, level_seconds, max_spread, max_width, rest_seconds,
}
import ./sightings as at_one_width
import ./trickles
import ./vectors { Sum }

// Returns the edges in order of time.
pub fn find(plays: [u32], min_plays: u32) -> List<Edge> {
  claim every edge in result { is_on_curve(edge, plays) }
  claim is_in_order(result)

  var followed = List<Sighting>()
  for finer in reverse at_each_width(plays, min_plays) { followed = follow(followed, finer) }

  measure(plays, trickles.joined(plays, followed))
    .filter(edge => edge.moves_one_in(faintest_change, min_plays))
}

// Returns the sightings at widths of 1, 2, 4, 8 and 16 seconds, as far as the episode has room.
pub fn at_each_width(plays: [u32], min_plays: u32) -> List<List<Sighting>> {
  claim every sightings in result {
    every sighting in sightings { 0 < sighting.first and sighting.last < plays.size }
  }

  var by_width = List<List<Sighting>>(), width: Size = 1
  var sums: List<Sum> = plays.map(total => Sum(total))
  while width < sums.size {
    invariant width is 1 | 2 | 4 | 8 | 16 and sums.size + width == plays.size + 1
    invariant every sum in sums { sum < width << 32 }

    by_width.push(at_one_width.find(plays, sums, width, min_plays))
    if width == max_width { break }
    vectors.widen(edit sums, width)
    width *= 2
  }

  by_width
}

// Goes down one width. A coarse sighting gives way to the finer ones under it, of which there may
// be several if smoothing had blurred them together. If it has none, it stays where it is.
fn follow(coarse: [Sighting], finer: [Sighting]) -> List<Sighting> {
  claim every sighting in result { coarse.has(sighting) or finer.has(sighting) }
  claim every j in 0..result.size {
    every i in 0..j { result[i].second < result[j].second }
  }

  var followed = finer + coarse.filter(sighting => not is_seen_in(finer, sighting))
  followed.sort_by_int(sighting => sighting.second)
  followed.dedup_by(sighting => sighting.second)  // The sort is stable, so this keeps the finer.
  followed
}

fn is_seen_in(finer: [Sighting], coarse: Sighting) -> Bool {
  start = finer.partition_point(sighting => sighting.last < coarse.first)
  for sighting in finer[start..] {
    if sighting.first > coarse.last { break }
    if sighting.direction == coarse.direction { return true }
  }

  false
}

// Leaves out a sighting if the levels on its two sides don't bear it out.
fn measure(plays: [u32], followed: [Sighting]) -> List<Edge> {
  proved require are_in_order(followed, plays.size)
  claim is_in_order(result)
  claim every edge in result { is_on_curve(edge, plays) }

  var edges = List<Edge>()
  for i, sighting in followed {
    earlier = levels_before(plays, followed.get(i - 1), sighting)
    later = levels_after(plays, sighting, followed.get(i + 1))
    (back, on) = rests(earlier, sighting, later) else (0, 0)
    (before, after) = (earlier[back], later[on])
    if sighting.direction.sign * (Int(after) - Int(before)) > 0 {
      edges.push(Edge { second: sighting.second, before, after })
    }
  }

  edges
}

// Returns the index of the level at which the curve rests on each side, if that's within a minute.
fn rests(earlier: [u32], sighting: Sighting, later: [u32]) -> (Size, Size)? {
  claim if result is some((back, on)) { back < earlier.size and on < later.size }

  back = try first_rest(earlier, sighting.direction is :fall)
  on = try first_rest(later, sighting.direction is :rise)
  spread = (back + on) * level_seconds + sighting.last - sighting.first
  if spread < max_spread { (back, on) } else { none }
}

fn first_rest(levels: [u32], are_rising: Bool) -> Size? {
  claim if result is some(index) { index < levels.size }

  for i in 0..levels.size - 1 {
    (low, high) = if are_rising { (levels[i], levels[i + 1]) } else { (levels[i + 1], levels[i]) }
    if high <= low or Int(high - low) * faintest_change < high { return i }
  }

  none
}

// Lists the levels in reach, nearest first.
fn levels_before(plays: [u32], previous: Sighting?, sighting: Sighting) -> List<u32> {
  proved require 0 < sighting.first, sighting.last < plays.size
  proved require previous is not some(left) or left.second < sighting.second
  claim not result.is_empty()
  claim every level in result {
    has_level(plays, sighting.second - 75, sighting.second, level)
  }

  (from, end) = if previous is some(left) { plateau(left, sighting) } else { (0, sighting.first) }
  start = max(from, sighting.second - level_reach)
  List.filled_by(level_count(end - start), i => {
    median(plays, max(start, end - (i + 1) * level_seconds), end - i * level_seconds)
  })
}

fn levels_after(plays: [u32], sighting: Sighting, next: Sighting?) -> List<u32> {
  proved require sighting.last < plays.size
  proved require next is not some(right)
    or (sighting.second < right.second and right.last < plays.size)
  claim not result.is_empty()
  claim every level in result {
    has_level(plays, sighting.second, sighting.second + 75, level)
  }

  (start, until) = if next is some(right) {
    plateau(sighting, right)
  } else {
    (sighting.last, plays.size)
  }

  end = min(until, sighting.second + level_reach)
  List.filled_by(level_count(end - start), i => {
    median(plays, start + i * level_seconds, min(end, start + (i + 1) * level_seconds))
  })
}

// The first level may have any number of seconds, and a later one needs `rest_seconds`.
fn level_count(seconds: Size) -> Size { 1 + max(seconds - rest_seconds, 0) / level_seconds }

// Returns the range of seconds in which the curve rests between two edges. If one is still going
// when the next begins, it's all the seconds between them.
fn plateau(left: Sighting, right: Sighting) -> (Size, Size) {
  if left.last < right.first { (left.last, right.first) } else { (left.second, right.second) }
}

fn median(plays: [u32], start: Size, end: Size) -> u32 {
  require start < end <= plays.size
  claim has_level(plays, start, end, result)

  plays[start..end].sorted()[(end - start) / 2]
}
