import ./plain/troughs as plain
import ./shapes { stairs, steps }
import ./windows { Cutter, Piece }

fn skips_in_pieces(plays: [u32], piece_seconds: Size) -> List<Staged> {
  var search = Search.new(), cutter = Cutter.new(), piece = Piece.new(), found = List<Staged>()
  for seconds in plays.chunks(piece_seconds) {
    piece.clear()
    piece.extend(seconds)
    place = cutter.place(edit piece, cutter.seconds() + seconds.size == plays.size)
    window = piece.window(place)
    cutter.pass(window)
    candidates = backlog.candidates_in(window, 200)
    search.add(window, candidates.edges, Options { with_stages: true }, proof_only(plays))
    found += search.take_before(search.horizon)
  }

  found
}

test "the troughs are the plain version's, wherever the curve is cut" (
  seed: u32,
  piece_seconds: u16,
) {
  plays = stairs(seed, 5000)
  expected = plain.find(plays, edges.find(plays, 200), 200).flat_map(trough => trough.skips(plays))
  expect skips_in_pieces(plays, 200 + piece_seconds % 3000) == expected
}

// The first window answers for the seconds before `known`.
test "a trough isn't chosen until its last possible rise is known" {
  plays = steps([(1, 400), (20, 700), (279, 800), (3000, 1000)])
  known = each(1, 2, 22, 300, 301, 302)
  expect skips_in_pieces(plays, 2048 + known).map(skip => skip.end) == [1, 21, 300]
}

test "a fall is kept for as long as a trough could start with it" {
  plays = steps([(1000, 1000), (279, 700), (21, 400), (3000, 1000)])
  known = each(1000, 1001, 1300, 1301, 1599, 1600, 1601)
  expect skips_in_pieces(plays, 2048 + known).map(skip => skip.start) == [1000, 1279]
}
