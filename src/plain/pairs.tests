data Sketch { start: u8, length: u8, depth: u8 }

fn Sketch.pair(self) -> Pair {
  start = Int(@start % 20)
  low = 999 - u32(@depth)
  Pair {
    opening: Edge { second: start, before: 1000, after: low },
    closing: Edge { second: start + 1 + @length % 8, before: low, after: 1000 },
  }
}

// Tries each pair both in and out.
fn best_total(pairs: [Pair]) -> Int {
  first = pairs.first() else return 0
  apart = pairs[1..].filter(other => other.end() < first.start() or first.end() < other.start())
  max(best_total(pairs[1..]), first.score() + best_total(apart))
}

test "no other choice of pairs has a better total" (sketches: List<Sketch>) {
  pairs = sketches.first_items(12).map(sketch => sketch.pair())
  expect best_apart(pairs).sum(pair => Int(pair.score())) == best_total(pairs)
}
