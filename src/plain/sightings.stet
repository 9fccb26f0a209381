// Finds the sharp rises and falls that can be seen at one smoothing width.
//
// At width w, the change at second t is the plays in the w seconds from t on, less the plays in
// the w seconds before t. A step in the curve makes a peak in that, at its first new second.
import ../marks { are_ascending }
import ../sightings { Direction, Sighting }
import ../thresholds {
  block_widths, faintest_change, max_block_seconds, max_gap, max_spread, max_width, noise_factor,
  peak_foot,
}
import ./background
import ./vectors { Sum }

// The two windows on either side of each second that has room for both. Index 0 is second `width`.
type Windows { before: [Sum], after: [Sum] } where before.size == after.size

// The indexes around a peak at which the change is at least a quarter of the peak's.
data Peak { direction: Direction, first: Size, last: Size }

// `sums[t]` is the plays in the `width` seconds from t on. The result is in order of time.
pub fn find(plays: [u32], sums: [Sum], width: Size, min_plays: u32) -> List<Sighting> {
  require 1 <= width <= max_width, width < sums.size, sums.size + width == plays.size + 1
  claim every sighting in result { width <= sighting.first and sighting.last < sums.size }

  windows = Windows { before: sums[..sums.size - width], after: sums[width..] }
  least = (width * min_plays).ceil_div(faintest_change)
  var peaks = List<Peak>()
  tops = windows.standouts(min(width * block_widths, max_block_seconds), least)
  for i, index in tops {
    invariant every peak in peaks {
      i > 0 and peak.first <= tops[i - 1] and peak.first <= peak.last < windows.before.size
    }

    peak = windows.peak_at(index) else continue
    if background.explains(plays, index + width, width) { continue }
    if edit peaks.last() is some(previous) and previous.runs_into(peak) {
      previous.last = peak.last
    } else {
      peaks.push(peak)
    }
  }

  peaks.retain(peak => peak.last - peak.first < max_spread)
  peaks.map(peak => Sighting {
    direction: peak.direction,
    first: peak.first + width,
    second: windows.halfway(peak) + width,
    last: peak.last + width,
  })
}

// Lists the indexes at which the change is large, and stands out from the noise. That's taken from
// the noisiest of its block and the two beside it, since a block's own median is too low for its
// noisy part if the rest is quiet, as where the credits begin.
fn Windows.standouts(self, block_size: Size, least: Int) -> List<Size> {
  require block_size > 0
  claim are_ascending(result, @before.size)

  blocks = @blocks(block_size)
  var found = List<Size>(), medians = Map<Int, Sum>()
  for i, block in blocks {
    invariant are_ascending(found, if i == blocks.size { @before.size } else { i * block_size })

    // Most blocks have no large change, and don't need the medians, which cost the most.
    if vectors.large_changes(block.before, block.after, least).is_empty() { continue }
    var noise = 0
    for near in max(i - 1, 0)..min(i + 2, blocks.size) {
      noise = max(noise, medians.get_or_insert_by(near, () => blocks[near].median_change()))
    }

    threshold = max(least, noise_factor * noise + 1)
    large = vectors.large_changes(block.before, block.after, threshold)
    for n, index in large {
      invariant are_ascending(found, i * block_size + if n == 0 { 0 } else { large[n - 1] + 1 })

      found.push(i * block_size + index)
    }
  }

  found
}

// The last block takes what's left over, so that no median comes from just a few seconds.
fn Windows.blocks(self, block_size: Size) -> List<Windows> {
  require block_size > 0
  claim result.size == max(@before.size / block_size, 1)
  claim every i, block in result {
    i * block_size + block.before.size
      == if i == result.size - 1 { @before.size } else { (i + 1) * block_size }
  }

  count = max(@before.size / block_size, 1)
  List.filled_by(count, i => {
    start = i * block_size
    end = if i == count - 1 { @before.size } else { start + block_size }
    Windows { before: @before[start..end], after: @after[start..end] }
  })
}

fn Windows.median_change(self) -> Sum { vectors.median_change(@before, @after) }

fn Windows.change(self, index: Size, direction: Direction) -> Int {
  require index < @before.size

  direction.sign * (@after[index] - @before[index])
}

// Returns none if `top` is only the shoulder of a higher peak, or of an equal one that's earlier.
// It stops looking once the peak is too wide to be an edge.
fn Windows.peak_at(self, top: Size) -> Peak? {
  require top < @before.size
  claim if result is some(peak) { peak.first <= top <= peak.last < @before.size }

  direction: Direction = if @after[top] > @before[top] { :rise } else { :fall }
  height = @change(top, direction)
  var first = top, last = top
  while first > 0
      and top - first < max_spread
      and peak_foot * @change(first - 1, direction) >= height {
    first -= 1
    if @change(first, direction) >= height { return none }
  }

  end = min(top + max_spread, @before.size - 1)
  while last < end and peak_foot * @change(last + 1, direction) >= height {
    last += 1
    if @change(last, direction) > height { return none }
  }

  Peak { direction, first, last }
}

fn Peak.runs_into(self, next: Peak) -> Bool {
  next.direction == @direction and next.first - @last <= max_gap
}

// Returns the index by which half of a peak's change has happened. On a ramp that's much steadier
// than the steepest second, which noise would choose.
fn Windows.halfway(self, peak: Peak) -> Size {
  proved require peak.first <= peak.last < @before.size, peak.last - peak.first < max_spread
  claim peak.first <= result <= peak.last

  var total = 0, done = 0
  for index in peak.first..=peak.last { total += @change(index, peak.direction) }
  for index in peak.first..peak.last {
    done += @change(index, peak.direction)
    if 2 * done >= total { return index }
  }

  peak.last
}
