import ../options { Options }
import ../shapes { steps }
import ./finder

// The start, end and plays of each skip.
fn skips_in(parts: [(Int, Int)]) -> List<(Size, Size, Int)> {
  found = finder.find(steps(parts), Options { with_stages: true }) else panic("it has enough plays")
  found.skips.map(skip => (skip.start(), skip.end(), skip.size()))
}

test "a recap that runs into the titles gives two skips" {
  expect skips_in([(30, 1000), (45, 700), (60, 400), (600, 1000)])
    == [(30, 75, 300), (75, 135, 600)]
}

test "an opening recap is a skip, and its rise isn't paired with the next fall" {
  expect skips_in([(45, 600), (30, 1000), (60, 600), (400, 1000)]) == [(0, 45, 400), (75, 135, 400)]
}

test "short stages are joined to the next skip, or left out" {
  expect skips_in([(30, 1000), (10, 800), (14, 600), (40, 400), (10, 700), (301, 980)])
    == [(30, 94, 580)]
}

test "skips of nearly the same depth are joined" {
  expect skips_in([(60, 1200), (50, 1000), (15, 700), (30, 400), (30, 360), (400, 1000)])
    == [(110, 125, 300), (125, 185, 600)]
}
