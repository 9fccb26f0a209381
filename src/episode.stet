// Reads an episode a piece at a time, and gathers its findings as it goes.
import io
import ./curve { Damaged, Problem }
import ./findings { Finder, Survey }
import ./report { Table }
import ./windows { Cutter, Piece, Window }

// How many bytes are read at once, and how many make a piece. These make no difference to the
// answer. Both should fit in a core's cache, and a piece be far longer than the windows' overlap.
pub data Sizes { read_bytes: Size = 64 << 10, piece_bytes: Size = 512 << 10 }
  where read_bytes >= 4, piece_bytes >= 4

// The findings so far.
type Results { finder: Finder, rows: Table }

fn Results.new(min_plays: u32) -> Results {
  Results { finder: Finder.new(min_plays), rows: Table.new() }
}

fn Results.add(edit self, window: Window, survey: Survey) { @rows.add(@finder.add(window, survey)) }

fn Results.finish(take self) -> Table? {
  if @finder.has_enough_plays() { @rows } else { none }
}

// Returns none if the episode averages fewer than `min_plays` plays a second.
pub fn read_in_order(take input: io.Reader, min_plays: u32, sizes: Sizes = Sizes {}) -> Table? {
  _ = input.fill(curve.byte_order_mark.size)
  if input.buffered().starts_with(curve.byte_order_mark) { input.skip(curve.byte_order_mark.size) }
  if input.fill(1) == 0 { fail Damaged.empty }

  var results = Results.new(min_plays), cutter = Cutter.new(), piece = Piece.new()
  loop {
    is_last = fill_in_order(edit input, edit piece, sizes) catch Problem(problem) {
      // The rest is read, so that a program that's writing it doesn't fail too.
      while input.next() is not none {}
      fail Damaged.line(cutter.seconds() + piece.seconds() + 1, problem)
    }

    place = cutter.place(edit piece, is_last)
    window = piece.window(place)
    results.add(window, Survey.of(window, min_plays))
    if is_last { return results.finish() }
  }
}

// Reads the next piece, and returns whether it's the last.
fn fill_in_order(edit input: io.Reader, edit piece: Piece, sizes: Sizes) -> Bool {
  piece.clear()
  var wanted = sizes.read_bytes, done = 0
  while done < sizes.piece_bytes {
    is_last = input.fill(wanted) < wanted
    text = if is_last { input.buffered() } else { whole_lines(input.buffered()) }
    curve.add_lines(text, edit piece.buffer)
    if is_last { return true }

    size = text.size
    input.skip(size)
    done += size
    wanted = max(sizes.read_bytes, 2 * input.buffered().size)  // A line may be any length.
  }

  false
}

fn whole_lines(text: [u8]) -> [u8] { text[..(text.find_last('\n') else -1) + 1] }
