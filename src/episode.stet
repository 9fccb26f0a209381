// Reads an episode and gathers its findings: a short file whole, a long one in pieces on all cores,
// and a stream in pieces on one.
import cores
import io
import ./curve { Damaged, Problem }
import ./findings { Finder, Survey }
import ./relay { Relay }
import ./report { Table }
import ./windows { Cutter, Piece }

// How many bytes are read at once, and how many make a piece. These make no difference to the
// answer. Both should fit in a core's cache, and a piece be far longer than the windows' overlap.
pub data Sizes { read_bytes: Size = 64 << 10, piece_bytes: Size = 256 << 10 }
  where read_bytes >= 4, piece_bytes >= 4

// The findings so far.
type Results { finder: Finder, rows: Table }
  claim @rows.found == @finder.found and @rows.latest() <= @finder.settled()

fn Results.new(min_plays: u32) -> Results {
  Results { finder: Finder.new(min_plays), rows: Table.new() }
}

fn Results.add_piece(edit self, edit piece: Piece, is_last: Bool) {
  @rows.add(@finder.add_piece(edit piece, is_last))
}

fn Results.add(edit self, survey: Survey) {
  if not @finder.cutter.leads_to(survey.window) { panic("the cores take their turns in order") }
  @rows.add(@finder.add(survey))
}

fn Results.finish(take self) -> Table? {
  if not @finder.is_finished() { panic("the last piece has been added") }
  if @finder.has_enough_plays() { @rows } else { none }
}

// Returns none if the episode averages fewer than `min_plays` plays a second.
pub fn read(take file: io.File, min_plays: u32, sizes: Sizes = Sizes {}) -> Table? {
  stat = file.stat()
  if stat.kind is not :file { return read_in_order(file.into_reader(), min_plays, sizes) }
  if stat.size > 2 * sizes.piece_bytes { return read_on_cores(file, stat.size, min_plays, sizes) }

  found = try findings.find(curve.parse(file.into_reader().read_all()), min_plays)
  var rows = Table.new()
  rows.add(found)
  rows
}

// Like `read`, for input that may be a stream.
pub fn read_in_order(take input: io.Reader, min_plays: u32, sizes: Sizes = Sizes {}) -> Table? {
  _ = input.fill(curve.byte_order_mark.size)
  if input.buffered().starts_with(curve.byte_order_mark) { input.skip(curve.byte_order_mark.size) }
  if input.fill(1) == 0 { fail Damaged.empty }

  var results = Results.new(min_plays), piece = Piece.new()
  loop {
    is_last = fill_in_order(edit input, edit piece, sizes) catch Problem(problem) {
      // The rest is read, so that a program that's writing it doesn't fail too.
      while input.next() is not none {}
      fail damage_after(results.finder.cutter, piece, problem)
    }

    results.add_piece(edit piece, is_last)
    if is_last { return results.finish() }
  }
}

// Reads the next piece, and returns whether it's the last.
fn fill_in_order(edit input: io.Reader, edit piece: Piece, sizes: Sizes) -> Bool {
  piece.clear()
  var wanted = sizes.read_bytes, done = 0
  while done < sizes.piece_bytes {
    is_last = input.fill(wanted) < wanted
    text = if is_last { input.buffered() } else { whole_lines(input.buffered()) }
    piece.add_lines(text)
    if is_last { return true }

    size = text.size
    input.skip(size)
    done += size
    wanted = max(sizes.read_bytes, 2 * input.buffered().size)  // A line may be any length.
  }

  false
}

fn damage_after(cutter: Cutter, piece: Piece, problem: Problem) -> Damaged {
  :line(cutter.seconds() + piece.seconds() + 1, problem)
}

fn whole_lines(text: [u8]) -> [u8] { text[..(text.find_last('\n') else -1) + 1] }

locked port Cutting = Relay<Cutter>
locked port Gathering = Relay<Results>

// Each core reads a piece and surveys it while it's in that core's cache. Two brief steps go in
// order: finding out which second the piece starts at, and adding its survey to the results.
fn read_on_cores(file: io.File, size: Size, min_plays: u32, sizes: Sizes) -> Table? {
  count = size.ceil_div(sizes.piece_bytes)
  workers = min(cores.count(), count)
  with Cutting = relay.new(Cutter.new()), Gathering = relay.new(Results.new(min_plays)) {
    cores.each(workers, worker => {
      var source = Source { file, size, buffer: List.filled(sizes.read_bytes, 0) }
      var piece = Piece.new(sizes.piece_bytes / 2)  // A line has at least two bytes.
      for turn in worker..count by workers {
        start = turn * sizes.piece_bytes
        problem = source.fill(edit piece, start, min(start + sizes.piece_bytes, size))
        place = relay.in_turn(Cutting, turn, (edit cutter) => {
          if problem is some(found) { fail damage_after(cutter, piece, found) }
          next = cutter.place(edit piece, turn == count - 1)
          cutter.pass(piece.window(next))
          next
        })

        survey = Survey.of(piece.window(place), min_plays)
        relay.in_turn(Gathering, turn, (edit results) => results.add(survey))
      }
    })

    (Gathering.take_for(count) else panic("every turn has been taken")).finish()
  }
}

// How far to read at first for the end of a line.
const usual_line_bytes = 256

// `size` is what the file had when it was opened.
type Source { file: read io.File, size: Size, buffer: List<u8> }

// Reads the lines that begin from byte `start` to just before `end`, as far as the first problem.
fn Source.fill(edit self, edit piece: Piece, start: Size, end: Size) -> Problem? {
  piece.clear()
  var at = @first_line(start, end)
  while at < end {
    loaded = @load_lines(at, end)
    piece.add_lines(@buffer[..loaded]) catch problem { return problem }
    at += loaded
  }

  none
}

// Returns where the first line from `start` on begins, or `end` if that's sooner.
fn Source.first_line(edit self, start: Size, end: Size) -> Size {
  if start == 0 {
    mark = curve.byte_order_mark
    return if @buffer[..@load(0, mark.size)] == mark.bytes { mark.size } else { 0 }
  }

  var at = start - 1
  while at < end {
    loaded = @load(at, usual_line_bytes + at - start)
    if @buffer[..loaded].find('\n') is some(newline) { return at + newline + 1 }
    at += loaded
  }

  end
}

// Reads one or more whole lines from `start` on, which all begin before `end`, and returns their
// size.
fn Source.load_lines(edit self, start: Size, end: Size) -> Size {
  var loaded = @load(start, end - start + usual_line_bytes)
  while start + loaded < @size and not @buffer[..loaded].has('\n') {
    @buffer.grow_to(2 * loaded, 0)
    loaded = @load(start, 2 * loaded)
  }

  text = if start + loaded == @size { @buffer[..loaded] } else { whole_lines(@buffer[..loaded]) }
  last = min(end - start, text.size) - 1
  min(last + text[last..].find_or_end('\n') + 1, text.size)
}

// Reads as many of the `wanted` bytes as the buffer and the file have, and returns their number.
fn Source.load(edit self, start: Size, wanted: Size) -> Size {
  count = min(wanted, min(@buffer.size, @size - start))
  if @file.read_at(start, edit @buffer[..count]) < count { fail @file.error(:busy) }
  count
}
