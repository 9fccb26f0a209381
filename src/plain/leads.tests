import ../edges { Edge }
import ../options { Options }
import ../rows { accepted }
import ../shapes { steps }
import ./finder

// Returns where each skip is shown to start and end.
fn shown(plays: [u32], lead: Size, with_stages: Bool = false) -> List<(Int, Int)> {
  found = accepted(finder.find(plays, Options { with_stages }))
  all = starts(found.skips, plays, lead)
  List.filled_by(all.size, i => (all[i], found.skips[i].end()))
}

test "a skip starts earlier by the seconds of its lead, and lands where it did" {
  lead = each(0..=10)
  expect shown(steps([(30, 1000), (60, 600), (600, 1000)]), lead) == [(30 - lead, 90)]
}

test "only a trough's skip reaches second 0" {
  expect shown(steps([(6, 1000), (60, 600), (600, 1000)]), 10) == [(1, 66)]
  expect shown(steps([(6, 1000), (10, 800), (60, 600), (600, 1000)]), 10, true) == [(0, 76)]
  expect shown(steps([(45, 600), (600, 1000)]), 10, true) == [(0, 45)]
}

test "only a trough's skip meets the one before" {
  first = steps([(30, 1000), (60, 600), (8, 1000)])
  expect shown(first + steps([(60, 600), (600, 1000)]), 10) == [(20, 90), (91, 158)]
  expect shown(first + steps([(30, 700), (60, 400), (600, 1000)]), 10, true)
    == [(20, 90), (90, 128), (128, 188)]
}

test "no skip reaches the last rise of an earlier trough" {
  first = steps([(30, 1000), (60, 400), (10, 700), (8, 1000)])
  expect shown(first + steps([(60, 600), (600, 1000)]), 10, true) == [(20, 90), (101, 168)]
  expect shown(first + steps([(10, 700), (60, 400), (600, 1000)]), 10, true)
    == [(20, 90), (101, 178)]
}

test "a skip still lasts at most five minutes" {
  (seconds, start) = each((290, 50), (291, 51), (300, 60))
  expect shown(steps([(60, 1000), (seconds, 600), (100, 1000)]), 10) == [(start, 60 + seconds)]
}

test "most of a short skip is still seconds that people skip" {
  (seconds, start) = each((1, 60), (5, 56), (10, 51), (11, 50))
  expect shown(steps([(60, 1000), (seconds, 600), (100, 1000)]), 10) == [(start, 60 + seconds)]
  expect shown(steps([(60, 1000), (5, 700), (5, 400), (600, 1000)]), 10, true) == [(51, 70)]
}

test "a lead doesn't tip a skip that's nearly half watched" {
  plays = steps([(60, 1000), (15, 700), (13, 1000), (5, 700), (600, 1000)])
  skip = Staged { start: 60, end: 93, trough_end: 93, plays: 300, base: 1000 }
  expect starts([:staged(skip)], plays, 10) == [54]
}

test "a lead doesn't make 30 seconds in a row that are above the middle of the fall" {
  plays = steps([(60, 1000), (25, 850), (100, 600), (100, 1000)])
  fall = Edge { second: 60, before: 1000, after: 600 }
  rise = Edge { second: 185, before: 600, after: 1000 }
  expect starts([:dip(Pair { opening: fall, closing: rise })], plays, 10) == [56]
}
