// Curves for the other modules' tests.
import random

// Each part is a number of seconds, and the plays in each of them.
pub fn steps(parts: [(Int, Int)]) -> List<u32> {
  parts.flat_map(((seconds, plays)) => List.filled(seconds, u32(plays)))
}

// The last second has the plays `to`, and the second before the first would have `from`.
pub fn ramp(seconds: Size, from: Int, to: Int) -> List<u32> {
  List.filled_by(seconds, i => u32(from + (to - from) * (i + 1) / seconds))
}

// Multiplies each total by a Gaussian draw, whose mean is 1 and whose standard deviation is
// `noise`.
pub fn noisy(plays: [u32], noise: F64, edit rng: random.Rng) -> List<u32> {
  plays.map(total => {
    u32((F64(total) * (1.0 + noise * rng.normal())).round().to_int_clamped(0, u32.max_value()))
  })
}

// Counts the plays every `period` seconds, and repeats each count until the next.
pub fn counted(plays: [u32], period: Int) -> List<u32> {
  List.filled_by(plays.size, t => plays[t - t % period])
}

// The command's input for these totals, with each line padded to at least `width` bytes.
pub fn input_of(plays: [u32], width: Size = 0) -> Text {
  plays.map(total => "{total}\n".pad_start(width)).join("")
}

// A run of seconds that holds a level, or slides to it. Short runs make edges crowd each other.
pub data Stretch { seconds: u8, is_short: Bool, level: u32, slides: Bool }

pub fn curve_of(stretches: [Stretch]) -> List<u32> {
  var plays: List<u32> = [1000]
  for stretch in stretches {
    seconds = 1 + Int(stretch.seconds) % if stretch.is_short { 4 } else { 100 }
    from = if stretch.slides { plays[plays.size - 1] } else { stretch.level }
    plays += ramp(seconds, from, stretch.level)
  }

  plays
}

// Steps, ramps, spikes and ragged edges of every size, close together or far apart, under noise
// that comes and goes. A small audience makes ties.
pub fn rough(seed: u32, seconds: Size) -> List<u32> {
  var rng = random.new(seed), plays = List<u32>(), noise = 0.0
  audience = rng.choice([30.0, 1000.0, 1000.0, 90_000.0, 4e7]) else panic("there are choices")
  longest_rest = rng.choice([3, 12, 40, 200, 2000]) else panic("there are choices")
  var level = audience
  while plays.size < seconds {
    if rng.chance(0.1) {
      noise = if rng.chance(0.4) { 0.0 } else { 0.03 * rng.float().powi(2) }
    }

    from = level
    level = match rng.below(4) {
      0 => audience
      1 => audience * F64(rng.below(9)) / 4.0
      else => (level * (0.85 + 0.3 * rng.float())).clamp(audience / 8.0, audience * 2.5)
    }

    edge_seconds = 1 + rng.below(1 << rng.below(8))
    for second in 1..=edge_seconds + rng.below(longest_rest) {
      exact = from + (level - from) * F64(min(second, edge_seconds)) / F64(edge_seconds)
      plays.push(u32((exact * (1.0 + noise * rng.normal())).to_int_clamped(0, u32.max_value())))
    }
  }

  plays.truncate(seconds)
  plays
}

// Flights of steps that go down and up in turn, which often make troughs, and often just fail to.
pub fn stairs(seed: u32, seconds: Size) -> List<u32> {
  var rng = random.new(seed), plays = List<u32>(), level = 800, is_rising = rng.chance(0.5)
  noise = rng.choice([1, 1, 12]) else panic("there are choices")
  while plays.size < seconds {
    goal = if is_rising { 900 + 50 * rng.below(6) } else { 200 + 50 * rng.below(14) }
    longest = rng.choice([20, 20, 60, 200]) else panic("there are choices")
    var rest = if not is_rising and rng.chance(0.5) { rng.below(700) } else { 0 }
    for left in reverse 1..2 + rng.below(4) {
      for _ in 0..rest + 1 + rng.below(longest) { plays.push(u32(level + rng.below(noise))) }
      (level, rest) = (level + (goal - level) / left, 0)
    }

    is_rising = not is_rising
  }

  plays.truncate(seconds)
  plays
}
