test "marks are found where a list of Bools has them" (
  ranges: List<(u8, u8)>,
  removed: u8,
  start: u8,
  count: u8,
) {
  var marks = Marks.new(512), model = List.filled(512, false)
  for (first, length) in ranges.first_items(3) {
    marks.add_range(first, Int(first) + length % 70)
    model[first..Int(first) + length % 70].fill(true)
  }

  marks.remove(removed)
  model[removed] = false
  marks.add(511)
  model[511] = true

  end = Int(start) + count
  expect marks.first_in(start, end) == model[start..end].find(true).map(at => Size(start + at))
  expect marks.last_in(start, end) == model[start..end].find_last(true).map(at => Size(start + at))
  expect marks.used_groups()
    == List.filled_by(32, k => Size(k)).filter(k => model.chunk(k, 16).has(true))
}
