// Cuts a curve of any length into overlapping windows that are small enough to stay in the cache.
//
// An edge depends on the peaks near it, and a peak on the noise in its block and the two beside it.
// So a window that starts where a block does has the same edges as the whole curve, apart from
// those near its ends, which are left to the windows on either side.
import ./curve
import ./edges
import ./lines { breaks_after, is_whole, spells }
import ./search
import ./thresholds { max_block_seconds, max_width, stay_seconds }

// A window has this many seconds before those that it answers for, since its first block lacks its
// earlier neighbor.
const context_before = 2 * max_block_seconds

// It has this many after them, since its last block can be twice as long as the real one, and the
// block before is judged by it.
const context_after = 4 * max_block_seconds

expect context_before >= max_block_seconds + max_width + edges.influence
expect context_after >= 3 * max_block_seconds + max_width + edges.influence

// A window has all the plays that are needed for the troughs that are chosen as it's added.
expect context_before >= search.delay and context_after >= stay_seconds

// The most seconds that a window shares with the next.
const max_overlap = max_block_seconds + context_before + context_after

// `plays[0]` is second `origin` of the curve. The window answers for `plays[start..end]`.
pub data Window { plays: [u32], origin: Size, start: Size, end: Size, is_last: Bool }
  where start <= end <= plays.size, origin + plays.size <= max_curve_seconds

// That's over a billion years.
const max_curve_seconds = 1 << 55

// The next seconds of a curve. `buffer` begins with room for the seconds that they share with the
// last window, so a piece can be read before those are known.
pub type Piece { buffer: List<u32> }
  claim @buffer.size >= max_overlap

pub fn Piece.plays(self) -> [u32] { @buffer[max_overlap..] }

pub fn Piece.new(expected_seconds: Size = 0) -> Piece {
  claim result.plays() == []

  var buffer = List.filled(max_overlap, u32(0))
  buffer.reserve_exact(expected_seconds)
  Piece { buffer }
}

pub fn Piece.clear(edit self) {
  claim @plays() == []

  @buffer.truncate(max_overlap)
}

pub fn Piece.extend(edit self, plays: [u32]) {
  claim @plays() == (old self).plays() + plays

  @buffer.extend(plays)
}

// Adds the totals of the lines that follow `earlier`, and stops at the first that's damaged.
pub fn Piece.add_lines(edit self, text: [u8], earlier: ProofOnly<List<u8>>) fails curve.Problem {
  proved require spells(earlier, @plays()), is_whole(earlier)
  claim if succeeds {
    spells(earlier + text, @plays())
  } else {
    breaks_after(earlier + text, @plays())
  }

  spec size = @buffer.size
  spec plays = @plays()
  curve.add_lines(text, edit @buffer) catch problem {
    proof lines.texts_join(earlier, plays, text, @buffer[size..])
    fail problem
  }
}

pub fn Piece.seconds(self) -> Size { @buffer.size - max_overlap }

// Where a window is in its piece's buffer, and in the curve.
pub data Place { offset: Size, origin: Size, start: Size, end: Size, is_last: Bool }

pub spec fn Piece.has(self, place: Place) -> Bool {
  place.offset <= max_overlap
    and place.start <= place.end <= @buffer.size - place.offset
    and place.origin + @buffer.size - place.offset <= max_curve_seconds
}

pub fn Piece.window(self, place: Place) -> Window {
  proved require @has(place)
  claim result.plays.ends_with(@plays())

  Place { offset, origin, start, end, is_last } = place
  Window { plays: @buffer[offset..], origin, start, end, is_last }
}

// `overlap` is the curve so far from second `origin` on, and `done` of those are answered for.
pub type Cutter {
  pub readonly overlap: List<u32> = [],
  pub readonly origin: Size = 0,
  pub readonly done: Size = 0,
  pub readonly has_ended: Bool = false,
}
  claim (@origin == 0 or @done >= context_before) and (not @has_ended or @done == @overlap.size)
  claim @done <= @overlap.size <= max_overlap, @origin + @overlap.size <= max_curve_seconds

pub fn Cutter.new() -> Cutter { Cutter {} }
pub fn Cutter.seconds(self) -> Size { @origin + @overlap.size }

fn Cutter.end_of(self, seconds: Size, is_last: Bool) -> Size {
  if is_last { seconds } else { max(seconds - context_after, @done) }
}

// Makes a window of the curve's next piece, which may be of any size.
pub fn Cutter.place(self, edit piece: Piece, is_last: Bool) -> Place {
  claim piece.plays() == (old piece).plays() and piece.has(result) and result.is_last == is_last
  claim (@has_ended or @expects(piece.window(result)))
    and piece.window(result).plays == @overlap + piece.plays()

  if @seconds() + piece.seconds() > max_curve_seconds { too_long() }
  offset = max_overlap - @overlap.size
  piece.buffer[offset..max_overlap].copy_from(@overlap)
  end = @end_of(piece.buffer.size - offset, is_last)
  Place { offset, origin: @origin, start: @done, end, is_last }
}

fn too_long() -> never { panic("no curve is a billion years long") }

// Whether the window takes up exactly where the last one left off.
pub fn Cutter.expects(self, window: Window) -> Bool {
  not @has_ended
    and window.origin == @origin
    and window.start == @done
    and window.end == @end_of(window.plays.size, window.is_last)
    and window.plays.starts_with(@overlap)
}

// Keeps what the next window shares with this one.
pub fn Cutter.pass(edit self, window: Window) {
  proved require @expects(window)
  claim window.origin <= @origin and @origin + @done == window.origin + window.end
  claim @has_ended == window.is_last and @overlap == window.plays[@origin - window.origin..]

  dropped = max(window.end - context_before, 0).round_down(max_block_seconds)
  (@origin, @done) = (@origin + dropped, window.end - dropped)
  @has_ended = window.is_last
  @overlap.clear()
  @overlap.extend(window.plays[dropped..])
}
