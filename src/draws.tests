// Draws curves at random from a known truth, and expects the true rows and no others. Noise can
// always look like an edge by chance, so 95 draws in 100 are enough, and the seeds are fixed.
import random { Rng }
import ./options { Options }
import ./rows { Row, departure, replay, rows_in, skip }
import ./shapes { counted, noisy, ramp, steps }

// `tolerance` is how far off a row may be, in seconds.
data Draw { plays: List<u32>, rows: List<Row> = [], tolerance: Int = 0 }

fn Draw.is_read_right(self, with_stages: Bool) -> Bool {
  found = rows_in(@plays, Options { with_stages })
  found.size == @rows.size and @rows.all(wanted => found.any(row => {
    row.kind == wanted.kind
      and max((row.start - wanted.start).abs(), (row.end - wanted.end).abs()) <= @tolerance
  }))
}

// Every other draw is read with --stages.
fn expect_95_in_100(draw: fn(edit Rng) -> Draw) {
  var right = 0
  for seed in 0..100 {
    var rng = random.new(seed)
    right += Int(draw(edit rng).is_read_right(seed % 2 == 1))
  }

  expect right >= 95
}

test "a 90-second skip of 10% is found in 2% noise" {
  expect_95_in_100((edit rng) => {
    start = rng.between(30, 2500)
    plays = noisy(steps([(start, 10_000), (90, 9000), (2610 - start, 10_000)]), 0.02, edit rng)
    Draw { plays, rows: [skip(start, start + 90)], tolerance: 2 }
  })
}

test "the noise in a short, busy stretch gives no rows" {
  (exact, row) = each(
    (steps([(1000, 1000), (50, 3000), (1650, 1000)]), replay(1000, 1050)),
    (steps([(50, 10_000), (2650, 3000)]), departure(50)),
    (steps([(40, 10_000), (180, 2000), (2400, 10_000)]), skip(40, 220)),
  )

  expect_95_in_100((edit rng) => Draw { plays: noisy(exact, 0.03, edit rng), rows: [row] })
}

test "the noise in a busy stretch gives no rows, wherever it is, however long and however busy" {
  expect_95_in_100((edit rng) => {
    (start, seconds, level) = (rng.between(1, 900), rng.between(5, 300), rng.between(300, 9000))
    exact = steps([(start, level), (seconds, level * rng.between(2, 20)), (400, level)])
    plays = noisy(exact, 0.01 + 0.02 * rng.float(), edit rng)
    Draw { plays, rows: [replay(start, start + seconds)] }
  })
}

test "a flat audience gives no rows, however seldom it's counted, up to every 10 seconds" {
  (period, noise) = (each(1..=10), each(0.02, 0.03))
  exact = steps([(2700, 10_000)])
  expect_95_in_100((edit rng) => Draw { plays: counted(noisy(exact, noise, edit rng), period) })
}

test "a skip or a replay is the only row, however seldom it's counted" {
  period = each(2, 3, 5, 10)
  (inside, row) = each((6000, skip(120, 210)), (30_000, replay(120, 210)))
  exact = steps([(120, 10_000), (90, inside), (2490, 10_000)])
  expect_95_in_100((edit rng) => {
    Draw { plays: counted(noisy(exact, 0.02, edit rng), period), rows: [row] }
  })
}

test "a departure is the only row where seldom counted plays end in a long stretch with none" {
  (exact, period) = (steps([(1200, 10_000), (900, 0)]), each(2, 5, 10))
  expect_95_in_100((edit rng) => {
    Draw { plays: counted(noisy(exact, 0.02, edit rng), period), rows: [departure(1200)] }
  })
}

test "clean dips aren't taken for seldom counted noise, however many and close they are" {
  (seconds, count) = (each(2..=13), each(3, 40))
  plays = steps([(seconds, 1000), (seconds, 950)]).repeat(count) + steps([(seconds, 1000)])
  rows = List.filled_by(count, i => skip((2 * i + 1) * seconds, (2 * i + 2) * seconds))
  expect Draw { plays, rows }.is_read_right(false)
}

test "a noisy decline in the first minutes gives no rows" {
  straight = ramp(180, 10_000, 4000) + steps([(2520, 4000)])
  curved = List.filled_by(2700, t => u32(4000 + 1_200_000 / (200 + t)))
  (exact, noise) = (each(straight, curved), each(0.01, 0.03))
  expect_95_in_100((edit rng) => Draw { plays: noisy(exact, noise, edit rng) })
}

test "a slope of two minutes or more gives no rows, wherever it is, and however it's counted" {
  (period, noise) = (each(1, 2, 5, 10), each(0.0, 0.01, 0.02))
  expect_95_in_100((edit rng) => {
    (start, seconds, low) = (rng.below(600), rng.between(120, 400), rng.between(4000, 9000))
    exact = steps([(start, 10_000)]) + ramp(seconds, 10_000, low) + steps([(900, low)])
    Draw { plays: counted(noisy(exact, noise, edit rng), period) }
  })
}

test "a skip or a departure on a noisy slope is the only row" {
  (end, row) = each((150, skip(60, 150)), (1500, departure(60)))
  var exact = ramp(300, 10_000, 6000) + steps([(1200, 6000)])
  for edit total in exact[60..end] { total -= total / 4 }
  expect_95_in_100((edit rng) => {
    Draw { plays: noisy(exact, 0.02, edit rng), rows: [row], tolerance: 1 }
  })
}

// People skip at these seconds, and all land at second 210. The skip is from where half have left.
fn titles(viewers: Int, leaving: [Int], tolerance: Int) -> Draw {
  var plays = steps([(900, viewers)])
  for second in leaving {
    for t in second..210 { plays[t] -= 1 }
  }

  Draw { plays, rows: [skip(leaving.sorted()[leaving.size / 2], 210)], tolerance }
}

test "a small audience that's slow to skip gives one skip" {
  (viewers, skippers) = each((300, 120), (500, 300))
  mean_delay = each(3, 8, 10)
  expect_95_in_100((edit rng) => {
    leaving = List.filled_by(skippers, _ => {
      120 + ((-F64(mean_delay) * (1.0 - rng.float()).ln()).to_int() else panic("it's finite"))
    })

    titles(viewers, leaving, mean_delay)
  })
}

test "a small audience that leaves in lumps gives one skip, if somebody leaves in every second" {
  expect_95_in_100((edit rng) => {
    seconds = rng.between(10, 30)
    lumps = List.filled_by(rng.between(3, 6), _ => 120 + rng.below(seconds))
    leaving = List.filled_by(120, i => if i < seconds { 120 + i } else { lumps[i % lumps.size] })
    titles(300, leaving, 4)
  })
}

test "two falls stay apart if the audience only drifts between them" {
  expect_95_in_100((edit rng) => {
    (first, second) = (100, 100 + rng.between(5, 55))
    var plays = ramp(300, 10_000, rng.between(7000, 10_000))
    plays += steps([(900, plays[299])])
    for t in first..plays.size {
      plays[t] -= if t < second { 1000 } else { 2000 }
    }

    Draw { plays, rows: [departure(first), departure(second)] }
  })
}
