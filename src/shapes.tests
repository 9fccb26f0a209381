// Curves for the other modules' tests.

// Each part is a number of seconds, and the plays in each of them.
pub fn steps(parts: [(Int, Int)]) -> List<u32> {
  parts.flat_map(((seconds, plays)) => List.filled(seconds, u32(plays)))
}

// The last second has the plays `to`, and the second before the first would have `from`.
pub fn ramp(seconds: Size, from: Int, to: Int) -> List<u32> {
  List.filled_by(seconds, i => u32(from + (to - from) * (i + 1) / seconds))
}
