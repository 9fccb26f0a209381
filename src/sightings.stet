// Finds the sharp rises and falls at each smoothing width, and keeps each at the finest width that
// shows it.
//
// An edge makes a peak at most widths, and only the finest matters. So this starts from the finest,
// and doesn't look at a wider peak whose top is inside an edge that it already has.
import ./background
import ./clean { moves_once_each_way, is_clear, step_at }
import ./marks { Marks }
import ./thresholds {
  block_widths, faintest_change, max_block_seconds, max_gap, max_spread, noise_factor, peak_foot,
  width_count,
}
import ./vectors { Smoothed, Width }

// How far away the top of a peak can be, if the peak comes within `max_gap`.
pub const top_reach = max_spread + max_gap

pub table Direction | sign: Int {
  fall              | -1
  rise              | 1
}

// The curve changes from `first` to `last`, inclusive, and half of that is done by `second`.
pub data Sighting { direction: Direction, first: Size, second: Size, last: Size }
  where first <= second <= last, last - first < max_spread

// Whether they're in order of time, with a second of the curve before each and no two at one
// second.
pub spec fn are_in_order(sightings: [Sighting], seconds: Int) -> Bool {
  (every sighting in sightings { 0 < sighting.first and sighting.last < seconds })
    and every j in 0..sightings.size {
      every i in 0..j { sightings[i].second < sightings[j].second }
    }
}

// Returns the range of seconds from the end of one sighting to the start of the next. If there are
// under `fewest` of those, it's from the middle of one to the middle of the other instead.
pub inline fn seconds_between(left: Sighting, right: Sighting, fewest: Size) -> (Size, Size) {
  if right.first - left.last >= fewest {
    (left.last, right.first)
  } else {
    (left.second, right.second)
  }
}

// The seconds around a top at which the change is at least a quarter of the top's.
data Peak { direction: Direction, first: Size, last: Size }

// What's known so far of a block's median change.
data Noise { at_least: u32 = 0, at_most: u32 = u32.max_value() }

// The curve as it's seen at one width. The seconds from `width` to just before `end` have room for
// both windows. `tops` has every top of a peak that stands out, and some that haven't been tested.
type View {
  width: Width,
  end: Size,
  least: Int,
  tops: Marks,
  block_shift: Size,
  noise: List<Noise>,
  is_exact: ProofOnly<Bool>,
}
  claim not @is_exact or every block in @noise { block.at_least == 0 }
  claim @width < @end, @tops.room() == vectors.padded(@end + @width - 1)
  claim every method {
    @width == old @width
      and @end == old @end
      and @least == old @least
      and @is_exact == old @is_exact
  }
  claim 7 <= @block_shift <= 9, @noise.size == max((@end - @width) >> @block_shift, 1)

spec fn View.is_of(self, curve: Smoothed) -> Bool {
  @end + @width - 1 == curve.seconds and @is_exact == (@width == 1 and is_noiseless(curve.plays))
}

// A shorter curve may have more changes than not.
pub spec fn is_noiseless(plays: [u32]) -> Bool { moves_once_each_way(plays) and plays.size >= 5 }

// Whether there's a sighting at this second that goes the way of its step.
pub spec fn is_sighted(second: Int, sightings: [Sighting], plays: [u32]) -> Bool {
  any sighting in sightings {
    sighting.second == second and sighting.direction == direction_at(plays, second)
  }
}

spec fn direction_at(plays: [u32], second: Int) -> Direction {
  if step_at(plays, second) > 0 { :rise } else { :fall }
}

spec fn Peak.is_step(self, plays: [u32]) -> Bool {
  @first == @last and step_at(plays, @first) != 0 and @direction == direction_at(plays, @first)
}

spec fn View.has(self, peak: Peak) -> Bool { @width <= peak.first <= peak.last < @end }

// Looks for tops from second `from` to `until`.
pub fn find(curve: Smoothed, min_plays: u32, from: Size, until: Size) -> List<Sighting> {
  claim are_in_order(result, curve.seconds)
  claim has_the_steps(result, curve.plays, min_plays, from, until)

  var views = List<View>(), found = List<Sighting>(), fresh = List<Sighting>()
  var rises = curve.no_marks(), falls = curve.no_marks()
  views.reserve(width_count)
  for i, large in take curve.large_changes(min_plays, from, until) {
    invariant if i == 0 {
      views.is_empty() and found.is_empty() and rises.is_empty() and falls.is_empty()
    } else {
      has_the_steps(found, curve.plays, min_plays, from, until)
    }

    width = 1 << i
    if 2 * width > curve.seconds { break }
    var view = View.new(curve, width, min_plays, take large), done = 0
    unseen = curve.keep_tops(width, edit view.tops, rises, falls)
    spec is_exact = i == 0 and is_noiseless(curve.plays)

    fresh.clear()
    fresh.reserve(unseen.size)
    for n, top in unseen {
      invariant if is_exact {
        view.is_exact
          and view.least == min_plays
          and views.is_empty()
          and are_in_order(fresh, curve.seconds)
          and (every sighting in fresh { sighting.second < done })
          and (done == 0
            or (done <= curve.seconds
              and unseen[..n].has(done - 1)
              and is_sighted(done - 1, fresh, curve.plays)))
      }

      invariant if is_exact {
        every t in 0..curve.seconds {
          if is_clear(curve.plays, t, min_plays)
              and vectors.comes_in_turn(t, unseen[..n], curve.seconds) {
            is_sighted(t, fresh, curve.plays)
          }
        }
      }

      if top < done { continue }
      sighting = view.sighting_at(curve, top) else continue
      done = sighting.last + 1
      if is_hidden(curve, edit views, sighting) { continue }
      edit seen = if sighting.direction is :rise { rises } else { falls }
      seen.add_range(sighting.first, sighting.last + 1)
      fresh.push(sighting)
    }

    found = merged(found, fresh, proof_only(curve.seconds))
    views.push(view)
  }

  found
}

// Whether every clear step from second `from` to `until` is sighted, if the curve has no noise.
pub spec fn has_the_steps(
  sightings: [Sighting],
  plays: [u32],
  min_plays: u32,
  from: Int,
  until: Int,
) -> Bool {
  not is_noiseless(plays) or every t in from..min(until, plays.size) {
    not is_clear(plays, t, min_plays) or is_sighted(t, sightings, plays)
  }
}

// A second keeps the first sighting that it gets, which is the finest.
fn merged(
  take found: List<Sighting>,
  fresh: [Sighting],
  seconds: ProofOnly<Size>,
) -> List<Sighting> {
  proved require are_in_order(found, seconds)
  proved require every sighting in fresh { 0 < sighting.first and sighting.last < seconds }
  claim are_in_order(result, seconds) and every sighting in found { result.has(sighting) }
  claim if found.is_empty() and are_in_order(fresh, seconds) { result == fresh }

  if fresh.is_empty() { return found }
  var all = List<Sighting>(), at: Size = 0
  all.reserve(found.size + fresh.size)
  for sighting in fresh {
    invariant at <= found.size and are_in_order(all + found[at..], seconds)

    while at < found.size and found[at].second <= sighting.second {
      all.push(found[at])
      at += 1
    }

    if all.last() is not some(last) or last.second < sighting.second { all.push(sighting) }
  }

  all.extend(found[at..])
  all
}

// A coarse sighting gives way to the finer ones under it, of which there may be several if
// smoothing had blurred them together, and to one at the same second that goes the other way.
fn is_hidden(curve: Smoothed, edit finer: [View], coarse: Sighting) -> Bool {
  proved require coarse.last < curve.seconds, every view in finer { view.is_of(curve) }
  claim every view in finer { view.is_of(curve) }
  claim finer.size == old finer.size and if finer.is_empty() { not result }

  for edit view in finer {
    var from = max(coarse.first - top_reach, 0)
    while view.tops.first_in(from, min(coarse.last + top_reach + 1, view.end)) is some(top) {
      from = top + 1
      peak = view.peak_at(curve, top) else continue
      if peak.last + max_gap < coarse.first or coarse.last + max_gap < peak.first { continue }
      other = view.sighting_at(curve, top) else continue
      overlaps = other.first <= coarse.last and coarse.first <= other.last
      if other.second == coarse.second or (overlaps and other.direction == coarse.direction) {
        return true
      }
    }
  }

  false
}

// The last block takes what's left over, so that no median comes from just a few seconds.
fn View.new(curve: Smoothed, width: Width, min_plays: u32, take tops: Marks) -> View {
  proved require 2 * width <= curve.seconds, tops.room() == vectors.padded(curve.seconds)
  claim result.is_of(curve) and result.width == width and result.least == width * min_plays
  claim result.tops == tops

  end = curve.seconds - width + 1
  block_shift = min(width * block_widths, max_block_seconds).trailing_zeros()
  noise = List.filled(max((end - width) >> block_shift, 1), Noise {})
  View {
    width,
    end,
    least: width * min_plays,
    tops,
    block_shift,
    noise,
    is_exact: proof_only(width == 1 and is_noiseless(curve.plays)),
  }
}

// Returns the sighting that a top is part of, with the peaks on each side that run into it.
fn View.sighting_at(edit self, curve: Smoothed, top: Size) -> Sighting? {
  proved require @is_of(curve), top < vectors.padded(curve.seconds)
  claim if result is some(sighting) { 0 < sighting.first and sighting.last < curve.seconds }
  claim if @is_exact and is_clear(curve.plays, top, @least) { result is not none }
  claim if @is_exact and result is some(sighting) {
    sighting.first == sighting.last == top and sighting.direction == direction_at(curve.plays, top)
  }

  if not @stands_out(curve, top) { return none }
  peak = try @peak_at(curve, top)
  var whole = copy peak, earliest = peak
  while whole.last - whole.first < max_spread and @joined_before(curve, earliest) is some(other) {
    invariant @is_of(curve)
      and @least == old @least
      and @has(earliest)
      and @has(whole)
      and whole.first == earliest.first
    invariant not @is_exact or (whole == peak and earliest == peak)

    (earliest, whole.first) = (other, other.first)
  }

  while whole.last - whole.first < max_spread and @joined_after(curve, whole) is some(other) {
    invariant @is_of(curve) and @has(whole) and (not @is_exact or whole == peak)

    whole.last = other.last
  }

  if whole.last - whole.first >= max_spread { return none }
  second = @halfway(curve, whole)
  Sighting { direction: whole.direction, first: whole.first, second, last: whole.last }
}

// Returns the last peak before this one that stands out, if the two are one edge. No peak has
// another's top inside it, so they start and end in the order of their tops.
inline fn View.joined_before(edit self, curve: Smoothed, peak: Peak) -> Peak? {
  proved require @is_of(curve), @has(peak)
  claim if @is_exact and peak.is_step(curve.plays) { result is none }
  claim if result is some(other) { @has(other) and other.first < peak.first }

  var until = peak.first
  while @tops.last_in(max(peak.first - top_reach, 0), until) is some(top) {
    until = top
    other = @peak_at(curve, top) else continue
    if peak.first - other.last > max_gap { break }
    if not @stands_out(curve, top) { continue }
    proof if @is_exact and peak.is_step(curve.plays) {
      clean.steps_are_unlike(curve.plays, top, peak.first)
    }

    return if other.direction == peak.direction { other } else { none }
  }

  none
}

inline fn View.joined_after(edit self, curve: Smoothed, peak: Peak) -> Peak? {
  proved require @is_of(curve), @has(peak)
  claim if @is_exact and peak.is_step(curve.plays) { result is none }
  claim if result is some(other) { @has(other) and peak.last < other.last }

  var from = peak.last + 1
  while @tops.first_in(from, min(peak.last + top_reach + 1, @end)) is some(top) {
    from = top + 1
    other = @peak_at(curve, top) else continue
    if other.first - peak.last > max_gap { break }
    if not @stands_out(curve, top) { continue }

    return if other.direction == peak.direction { other } else { none }
  }

  none
}

// Whether a top's change is large, well above the noise of its block, and more than the slope and
// the noise close by can account for. A top that doesn't stand out is forgotten.
fn View.stands_out(edit self, curve: Smoothed, top: Size) -> Bool {
  proved require @is_of(curve), top < vectors.padded(curve.seconds)
  claim if result { @width <= top < @end }
  claim if @is_exact { result == is_clear(curve.plays, top, @least) }

  proof if 0 < top < curve.seconds { vectors.finest_change(curve, top) }
  if @is_large(curve, top)
      and @is_above_block_noise(curve, top)
      and not background.explains(curve, top, @width) {
    return true
  }

  @tops.remove(top)
  false
}

inline fn View.is_large(self, curve: Smoothed, second: Size) -> Bool {
  if second < @width or second >= @end { return false }
  before = curve.plays_in(second - @width, second)
  after = curve.plays_in(second, second + @width)
  before != after and (after - before).abs() * faintest_change >= max(max(before, after), @least)
}

// The noise is taken from the noisiest of its block and the two beside it, since a block's own
// median is too low for its noisy part if the rest is quiet, as where the credits begin.
inline fn View.is_above_block_noise(edit self, curve: Smoothed, second: Size) -> Bool {
  proved require @is_of(curve), @width <= second < @end
  claim result or not @is_exact

  limit = u32((curve.change(second, @width).abs() - 1) / noise_factor)
  block = min((second - @width) >> @block_shift, @noise.size - 1)
  @is_noise_within(curve, block, limit)
    and (block == 0 or @is_noise_within(curve, block - 1, limit))
    and (block == @noise.size - 1 or @is_noise_within(curve, block + 1, limit))
}

inline fn View.is_noise_within(edit self, curve: Smoothed, block: Size, limit: u32) -> Bool {
  proved require @is_of(curve), block < @noise.size
  claim result or not @is_exact

  if limit >= @noise[block].at_most { return true }
  if limit < @noise[block].at_least { return false }

  start = @width + (block << @block_shift)
  end = if block == @noise.size - 1 { @end } else { start + (1 << @block_shift) }
  is_within = curve.is_median_within(start, end, @width, limit)
  if is_within { @noise[block].at_most = limit } else { @noise[block].at_least = limit + 1 }
  is_within
}

// Returns none if `top` is only the shoulder of a higher peak, or of an equal one that's earlier.
// It stops looking once the peak is too wide to be an edge.
fn View.peak_at(self, curve: Smoothed, top: Size) -> Peak? {
  proved require @is_of(curve), top < @end
  claim if result is some(peak) { @has(peak) and peak.first <= top <= peak.last }
  claim if @is_exact and step_at(curve.plays, top) != 0 {
    result is some(peak) and peak.is_step(curve.plays)
  }

  proof if @is_exact and step_at(curve.plays, top) != 0 { step_stands_alone(curve, top) }
  if top < @width { return none }
  direction: Direction = if curve.change(top, @width) > 0 { :rise } else { :fall }
  height = direction.sign * curve.change(top, @width)
  var first = top, last = top
  while first > max(top - max_spread, @width) {
    invariant @width <= first <= top
      and (first == top or not @is_exact or step_at(curve.plays, top) == 0)

    change = direction.sign * curve.change(first - 1, @width)
    if peak_foot * change < height { break }
    if change >= height { return none }
    first -= 1
  }

  while last < min(top + max_spread, @end - 1) {
    invariant top <= last < @end
      and (last == top or not @is_exact or step_at(curve.plays, top) == 0)

    change = direction.sign * curve.change(last + 1, @width)
    if peak_foot * change < height { break }
    if change > height { return none }
    last += 1
  }

  Peak { direction, first, last }
}

proof fn step_stands_alone(curve: Smoothed, top: Size) {
  require moves_once_each_way(curve.plays), 0 < top < curve.seconds
  claim curve.change(top, 1) == step_at(curve.plays, top)
  claim top == 1 or clean.are_unlike(curve.change(top, 1), curve.change(top - 1, 1))
  claim top == curve.seconds - 1 or clean.are_unlike(curve.change(top, 1), curve.change(top + 1, 1))
}

// Returns the second by which half of a peak's change has happened. On a ramp that's much steadier
// than the steepest second, which noise would choose.
inline fn View.halfway(self, curve: Smoothed, peak: Peak) -> Size {
  proved require @is_of(curve), @has(peak), peak.last - peak.first < max_spread
  claim peak.first <= result <= peak.last

  var total = 0, done = 0
  for second in peak.first..=peak.last { total += curve.change(second, @width) }
  for second in peak.first..peak.last {
    done += curve.change(second, @width)
    if peak.direction.sign * (2 * done - total) >= 0 { return second }
  }

  peak.last
}
