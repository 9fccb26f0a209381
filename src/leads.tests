import ./edges { Edge }
import ./findings
import ./pairs { Pair }
import ./plain/leads as plain
import ./shapes { rough, stairs, steps }
import ./skips { Staged }

fn starts_of(skips: [Skip], plays: [u32], lead: Lead) -> List<Size> {
  List.filled_by(skips.size, i => shown_start(skips[i], skips[..i].last(), lead, plays, 0))
}

test "skips start where the plain version starts them" (seed: u32, lead: Lead, with_stages: Bool) {
  plays = if seed % 2 == 0 { rough(seed, 2000) } else { stairs(seed, 2000) }
  found = findings.find(plays, 0, with_stages) else panic("any plays are enough")
  expect starts_of(found.skips, plays, lead) == plain.starts(found.skips, plays, lead)
}

test "a lead stops before it makes a lapse of 30 seconds" {
  plays = steps([(60, 1000), (25, 850), (100, 600), (100, 1000)])
  fall = Edge { second: 60, before: 1000, after: 600 }
  rise = Edge { second: 185, before: 600, after: 1000 }
  expect starts_of([:dip(Pair { opening: fall, closing: rise })], plays, 10) == [56]
}

test "a trough's lead counts as skipped if it's 5% below a second soon after the trough" {
  (base, wait, start) = each((950, 74, 50), (951, 74, 51), (950, 75, 51))
  plays = steps([(60, base), (5, 700), (5, 400), (wait, 960), (600, 1000)])
  skip = Staged { start: 60, end: 70, trough_end: 70, plays: u32(base - 400), base: u32(base) }
  expect starts_of([:staged(skip)], plays, 10) == [start]
}
