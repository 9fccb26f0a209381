// The loops that visit every second of an episode, in 64-bit lanes, which fit any totals.
// vectors.tests checks them against loops with no vectors.
import masks
import ../marks { are_ascending }
import ../thresholds { faintest_change, max_width }

// The plays in a window of up to `max_width` seconds.
pub type Sum = Int where 0 <= it < max_width << 32

// Doubles the width of each window, by adding to it the window that follows it.
pub simd fn widen(edit sums: List<Sum>, width: Size) {
  require width <= sums.size
  proved require every sum in sums { 2 * sum < max_width << 32 }
  claim sums.size == old sums.size - width
  claim every i in 0..sums.size { sums[i] == (old sums)[i] + (old sums)[i + width] }

  count = sums.size - width
  var at: Size = 0
  while at + 8 <= count {
    invariant is_widened_to(at, sums, old sums, width)

    // A row is loaded whole before it's stored, since the two windows may be in the same row.
    var row = [0; 8]
    for k in 0..8 { row[k] = sums[at + k] + sums[at + width + k] }
    for k in 0..8 { sums[at + k] = row[k] }
    at += 8
  }

  for i in at..count { sums[i] += sums[i + width] }

  sums.truncate(count)
}

spec fn is_widened_to(at: Int, sums: [Sum], narrow: [Sum], width: Size) -> Bool {
  sums.size == narrow.size and at + width <= sums.size and every i in 0..sums.size {
    sums[i] == narrow[i] + if i < at { narrow[i + width] } else { 0 }
  }
}

// Lists the indexes at which the two sides differ by at least `least`, and not just faintly.
pub simd fn large_changes(before: [Sum], after: [Sum], least: Int) -> List<Size> {
  require before.size == after.size
  claim are_ascending(result, before.size)

  var found = List<Size>(), at: Size = 0
  while at + 32 <= before.size {
    invariant at <= before.size and are_ascending(found, at)

    var mask = u64(masks.bitmask_x32(k => is_large(before[at + k], after[at + k], least)))
    while mask != 0 {
      invariant mask >> 32 == 0 and are_ascending(found, at + min(masks.first_set_bit(mask), 32))

      found.push(at + masks.first_set_bit(mask))
      mask = masks.clear_first_set_bit(mask)
    }

    at += 32
  }

  for i in at..before.size {
    if is_large(before[i], after[i], least) { found.push(i) }
  }

  found
}

inline fn is_large(before: Sum, after: Sum, least: Int) -> Bool {
  change = (after - before).abs()
  (change >= least) & (change * faintest_change >= max(before, after))
}

// Returns the median distance between the two sides, or the lower of the middle two. It bisects
// on the value, since counting fills the lanes and a selection algorithm doesn't.
pub simd fn median_change(before: [Sum], after: [Sum]) -> Sum {
  require before.size == after.size

  var low: Sum = 0, high: Sum = 0
  for i in 0..before.size { high = max(high, (after[i] - before[i]).abs()) }
  while low < high {
    middle = (low + high) / 2
    var count = 0
    for i in 0..before.size { count += Int((after[i] - before[i]).abs() <= middle) }
    if 2 * count >= before.size { high = middle } else { low = middle + 1 }
  }

  low
}
