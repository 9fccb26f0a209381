// The plain version of ../background, which works out each share.
import ../thresholds { near_counts, noise_factor, whole_share }
import ../vectors { Width }

pub fn stands_out(plays: [u32], second: Size, width: Width) -> Bool {
  require width <= second <= plays.size - width

  (before, after) = (plays_in(plays, second - width, width), plays_in(plays, second, width))
  share = share_of((after - before).abs(), max(before, after))
  weighted = (share * share * width).isqrt()
  steps = steps_around(plays, second)
  2 * steps.count(step => noise_factor * step < weighted) >= steps.size
}

type Share = Int where 0 <= it <= whole_share

fn share_of(change: Int, plays: Int) -> Share {
  require 0 <= change <= plays < 1 << 40

  if change == 0 { 0 } else { change * whole_share / plays }
}

fn plays_in(plays: [u32], start: Size, width: Width) -> Int {
  require start + width <= plays.size
  claim 0 <= result <= width << 32

  var sum = 0
  for total in plays[start..start + width] { sum += total }
  sum
}

fn steps_around(plays: [u32], second: Size) -> List<Share> {
  var steps = List<Share>()
  for i in -near_counts..near_counts {
    before = plays.get(second + i) else continue
    after = plays.get(second + i + 1) else break
    steps.push(share_of((Int(after) - before).abs(), max(before, after)))
  }

  steps
}
