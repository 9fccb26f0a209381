// Cuts a curve of any length into overlapping windows that are small enough to stay in the cache.
//
// An edge depends on the peaks near it, and a peak on the noise in its block and the two beside it.
// So a window that starts where a block does has the same edges as the whole curve, apart from
// those near its ends, which are left to the windows on either side.
import ./edges
import ./thresholds { max_block_seconds, max_width }

// A window's first block lacks its earlier neighbor.
const lead = 2 * max_block_seconds

// Its last block can be twice as long as the real one, and the block before is judged by it.
const lag = 4 * max_block_seconds

expect lead >= max_block_seconds + max_width + edges.influence
expect lag >= 3 * max_block_seconds + max_width + edges.influence

// The most seconds that a window shares with the next.
const max_overlap = max_block_seconds + lead + lag

// `plays[0]` is second `origin` of the curve. The window answers for `plays[start..end]`.
pub data Window { plays: [u32], origin: Size, start: Size, end: Size, is_last: Bool }
  where start <= end <= plays.size

// The next seconds of a curve, which are added to `buffer`. That begins with room for the seconds
// that they share with the last window, so a piece can be read before those are known.
pub type Piece { pub buffer: List<u32> }

pub fn Piece.new() -> Piece { Piece { buffer: List.filled(max_overlap, 0) } }
pub fn Piece.clear(edit self) { @buffer.truncate(max_overlap) }
pub fn Piece.seconds(self) -> Size { @buffer.size - max_overlap }

// Where a window is in its piece's buffer, and in the curve.
pub data Place { offset: Size, origin: Size, start: Size, end: Size, is_last: Bool }

pub fn Piece.window(self, place: Place) -> Window {
  Place { offset, origin, start, end, is_last } = place
  Window { plays: @buffer[offset..], origin, start, end, is_last }
}

// `overlap` is the curve so far from second `origin` on, and `done` of those are answered for.
pub type Cutter { overlap: List<u32> = [], origin: Size = 0, done: Size = 0 }

pub fn Cutter.new() -> Cutter { Cutter {} }
pub fn Cutter.seconds(self) -> Size { @origin + @overlap.size }

// Makes a window of the curve's next piece, which may be of any size.
pub fn Cutter.place(edit self, edit piece: Piece, is_last: Bool) -> Place {
  offset = max_overlap - @overlap.size
  piece.buffer[offset..max_overlap].copy_from(@overlap)
  plays = piece.buffer[offset..]
  end = if is_last { plays.size } else { max(plays.size - lag, @done) }
  place = Place { offset, origin: @origin, start: @done, end, is_last }

  dropped = max(end - lead, 0).round_down(max_block_seconds)
  @overlap.clear()
  @overlap.extend(plays[dropped..])
  (@origin, @done) = (@origin + dropped, end - dropped)
  place
}
