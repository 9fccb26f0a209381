fn piece_of(seconds: Size) -> Piece {
  var piece = Piece.new()
  piece.extend(List.filled_by(seconds, t => u32(t)))
  piece
}

test "only the window that comes next is taken for it" {
  var cutter = Cutter.new(), first = piece_of(5000), second = piece_of(5000)
  first_place = cutter.place(edit first, false)
  cutter.pass(first.window(first_place))
  place = cutter.place(edit second, false)
  expect cutter.expects(second.window(place))

  expect not cutter.expects(first.window(first_place))
  expect not cutter.expects(second.window(Place { ..place, origin: place.origin + 512 }))
  second.buffer[each(place.offset, max_overlap - 1)] += 1
  expect not cutter.expects(second.window(place))
}
