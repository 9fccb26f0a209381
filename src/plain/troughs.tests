import ../options { Options }
import ../rows { Row, departure, rows_with_plays, skip }
import ../shapes { steps }
import ./finder

fn rows_with_stages(parts: [(Int, Int)]) -> List<(Row, Int)> {
  rows_with_plays(finder.find(steps(parts), Options { with_stages: true }))
}

test "a recap that runs into the titles gives two skips" {
  expect rows_with_stages([(30, 1000), (45, 700), (60, 400), (600, 1000)])
    == [(skip(30, 75), 300), (skip(75, 135), 600)]
}

test "an opening recap is a skip, and its rise isn't paired with the next fall" {
  expect rows_with_stages([(45, 600), (30, 1000), (60, 600), (400, 1000)])
    == [(skip(0, 45), 400), (skip(75, 135), 400)]
}

test "short stages are joined to the next skip, or left out" {
  expect rows_with_stages([(30, 1000), (10, 800), (14, 600), (40, 400), (10, 700), (301, 980)])
    == [(skip(30, 94), 580)]
}

test "skips of nearly the same depth are joined" {
  expect rows_with_stages([(60, 1200), (50, 1000), (15, 700), (30, 400), (30, 360), (400, 1000)])
    == [(skip(110, 125), 300), (skip(125, 185), 600), (departure(60), 200)]
}
