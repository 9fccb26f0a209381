// Finds the sharp rises and falls that can be seen at one smoothing width.
//
// At width w, the change at second t is the plays in the w seconds from t on, less the plays in
// the w seconds before t. A step in the curve makes a peak in that, at its first new second.
import ./vectors { Sum }

// A change stands out if it's more than this many times the median change around it. For
// Gaussian noise that's 5.4 standard deviations, and a steady slope never stands out from itself.
const noise_factor = 8

// The median is taken in blocks of at least this many widths, since noise varies with the audience.
const block_widths = 128

// A change that takes longer than this many seconds is a slope, and not an edge.
const max_spread = 60

// Peaks that go the same way, and are at most this many seconds apart, are one ragged edge.
const max_gap = 4

pub table Direction | sign: Int {
  fall              | -1
  rise              | 1
}

// The curve changes from `first` to `last`, inclusive, and half of that is done by `second`.
pub data Sighting { direction: Direction, first: Size, second: Size, last: Size }
  where first <= second <= last

// The two windows on either side of each second that has room for both. Index 0 is second `width`.
type Windows { before: [Sum], after: [Sum] } where before.size == after.size

// The indexes around a peak at which the change is at least a quarter of the peak's.
data Peak { direction: Direction, first: Size, last: Size }

// `sums[t]` is the plays in the `width` seconds from t on. The result is in order of time.
pub fn find(sums: [Sum], width: Size, min_plays: u32) -> List<Sighting> {
  require 1 <= width <= vectors.max_width, width < sums.size

  windows = Windows { before: sums[..sums.size - width], after: sums[width..] }
  least = (width * min_plays).ceil_div(vectors.faintest_change)
  var peaks = List<Peak>()
  for index in windows.standouts(width * block_widths, least) {
    peak = windows.peak_at(index) else continue
    if edit peaks.last() is some(previous) and previous.runs_into(peak) {
      previous.last = peak.last
    } else {
      peaks.push(peak)
    }
  }

  peaks.retain(peak => peak.last - peak.first < max_spread)
  peaks.map(peak => Sighting {
    direction: peak.direction,
    first: peak.first + width,
    second: windows.halfway(peak) + width,
    last: peak.last + width,
  })
}

// Lists the indexes at which the change is large, and stands out from its block's noise.
fn Windows.standouts(self, block_size: Size, least: Int) -> List<Size> {
  var found = List<Size>()
  block_count = max(@before.size / block_size, 1)
  for block in 0..block_count {
    start = block * block_size
    end = if block == block_count - 1 { @before.size } else { start + block_size }
    before = @before[start..end]
    after = @after[start..end]

    // Most blocks are quiet, and don't need the median, which costs the most.
    if vectors.large_changes(before, after, least).is_empty() { continue }
    above_noise = noise_factor * vectors.median_change(before, after) + 1
    for index in vectors.large_changes(before, after, max(least, above_noise)) {
      found.push(start + index)
    }
  }

  found
}

fn Windows.change(self, index: Size, direction: Direction) -> Int {
  direction.sign * (@after[index] - @before[index])
}

// Returns none if `top` is only the shoulder of a higher peak, or of an equal one that's earlier.
// It stops looking once the peak is too wide to be an edge.
fn Windows.peak_at(self, top: Size) -> Peak? {
  direction: Direction = if @after[top] > @before[top] { :rise } else { :fall }
  height = @change(top, direction)
  var first = top, last = top
  while first > 0 and top - first < max_spread and 4 * @change(first - 1, direction) >= height {
    first -= 1
    if @change(first, direction) >= height { return none }
  }

  end = min(top + max_spread, @before.size - 1)
  while last < end and 4 * @change(last + 1, direction) >= height {
    last += 1
    if @change(last, direction) > height { return none }
  }

  Peak { direction, first, last }
}

fn Peak.runs_into(self, next: Peak) -> Bool {
  next.direction == @direction and next.first - @last <= max_gap
}

// Returns the index by which half of a peak's change has happened. On a ramp that's much steadier
// than the steepest second, which noise would choose.
fn Windows.halfway(self, peak: Peak) -> Size {
  var total = 0, done = 0
  for index in peak.first..=peak.last { total += @change(index, peak.direction) }
  for index in peak.first..peak.last {
    done += @change(index, peak.direction)
    if 2 * done >= total { return index }
  }

  peak.last
}
