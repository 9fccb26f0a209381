// Reads any part of a file's lines, without reading those before it.
import io
import ./curve { Problem, without_mark }
import ./lines { breaks_after, is_whole, spells }
import ./windows { Cutter, Piece, Place }

// The lines from byte `start` of a file to just before `end`, which are `text`, and their totals as
// far as the first problem. Only `Source.fill` gives it any.
pub type Part {
  pub readonly piece: Piece,
  pub readonly problem: Problem? = none,
  pub readonly start: Size = 0,
  pub readonly end: Size = 0,
  pub readonly file_size: Size = 0,
  pub readonly text: ProofOnly<List<u8>> = proof_only([]),
}
  claim if @problem is none {
    spells(@text, @piece.plays())
  } else {
    breaks_after(@text, @piece.plays())
  }
  claim @start <= @end <= @file_size and (@start < @end or @text.is_empty())
  claim is_whole(@text) or @end == @file_size

pub fn Part.new(expected_seconds: Size) -> Part { Part { piece: Piece.new(expected_seconds) } }

// Makes the cutter's next window of it.
pub fn Part.place(edit self, edit cutter: Cutter, is_last: Bool) -> Place {
  proved require not cutter.has_ended
  claim @piece.has(result)

  place = cutter.place(edit @piece, is_last)
  cutter.pass(@piece.window(place))
  place
}

// How far to read at first for the end of a line.
const usual_line_bytes = 256

// `size` is what the file had when it was opened.
pub type Source { pub readonly file: read io.File, pub readonly size: Size, buffer: List<u8> }
  claim @buffer.size >= 4

pub fn Source.new(file: io.File, size: Size, read_bytes: Size) -> Source {
  require read_bytes >= 4

  Source { file, size, buffer: List.filled(read_bytes, 0) }
}

// Reads the lines that begin from byte `start` to just before `end`, as far as the first problem.
pub fn Source.fill(edit self, edit part: Part, start: Size, end: Size) fails io.Error {
  require start < end <= @size, end > curve.byte_order_mark.size
  claim never uses files except [files.read]
  claim every contents: List<u8> {
    if succeeds and io.holds(@file.name, contents) and contents.size == @size {
      part.end <= contents.size
        and part.text
          == if start == 0 {
            without_mark(contents[..part.end])
          } else {
            contents[part.start..part.end]
          }
    }
  }

  first = if start == 0 { @mark_size() } else { @first_line(start, end) }
  part.piece.clear()
  (part.problem, part.text, part.file_size) = (none, proof_only([]), @size)
  (part.start, part.end) = (if start == 0 { 0 } else { first }, first)
  while part.end < end and part.problem is none {
    invariant first <= part.end
      and part.file_size == @size
      and part.start == if start == 0 { 0 } else { first }

    loaded = @load_lines(part.end, end)
    part.add_lines(@buffer[..loaded])
  }
}

fn Part.add_lines(edit self, text: [u8]) {
  proved require @problem is none, not text.is_empty()
  proved require @end + text.size == @file_size
    or (@end + text.size < @file_size and is_whole(text))
  claim @text == old @text + text and @end == old @end + text.size

  _ = @piece.add_lines(text, @text) catch problem { @problem = problem }
  @end += text.size
  @text = proof_only(@text + text)
}

fn Source.mark_size(edit self) -> Size fails io.Error {
  proved require @size >= 3
  claim if succeeds { result is 0 | 3 }
  claim every contents: List<u8> {
    if succeeds and io.holds(@file.name, contents) {
      (result == 3) == contents.starts_with(curve.byte_order_mark)
    }
  }

  mark = curve.byte_order_mark
  loaded = @load(0, mark.size)
  if @buffer[..loaded] == mark.bytes { mark.size } else { 0 }
}

// Returns where the first line from `start` on begins, or `end` if that's sooner.
fn Source.first_line(edit self, start: Size, end: Size) -> Size fails io.Error {
  proved require 0 < start < end <= @size
  claim if succeeds { result <= @size }

  var at = start - 1
  while at < end {
    loaded = @load(at, usual_line_bytes + at - start)
    if @buffer[..loaded].find('\n') is some(newline) { return at + newline + 1 }
    at += loaded
  }

  end
}

// Reads one or more whole lines from `start` on, which all begin before `end`, and returns their
// size.
fn Source.load_lines(edit self, start: Size, end: Size) -> Size fails io.Error {
  proved require start < end <= @size
  claim if succeeds {
    0 < result
      and @has_loaded(start, result)
      and (start + result == @size or is_whole(@buffer[..result]))
  }

  var loaded = @load(start, end - start + usual_line_bytes)
  while start + loaded < @size and not @buffer[..loaded].has('\n') {
    invariant 0 < loaded and @has_loaded(start, loaded)

    @buffer.grow_to(2 * loaded, 0)
    loaded = @load(start, 2 * loaded)
  }

  text = if start + loaded == @size {
    @buffer[..loaded]
  } else {
    curve.whole_lines(@buffer[..loaded])
  }

  last = min(end - start, text.size) - 1
  min(last + text[last..].find_or_end('\n') + 1, text.size)
}

// Whether the buffer begins with this many of the file's bytes, from `start` on.
spec fn Source.has_loaded(self, start: Int, count: Int) -> Bool {
  0 <= start
    and 0 <= count <= @buffer.size
    and start + count <= @size
    and every contents: List<u8> {
      if io.holds(@file.name, contents) {
        start + count <= contents.size and @buffer[..count] == contents[start..start + count]
      }
    }
}

// Reads as many of the `wanted` bytes as the buffer and the file have, and returns their number.
fn Source.load(edit self, start: Size, wanted: Int) -> Size fails io.Error {
  proved require start < @size, wanted > 0
  claim if succeeds {
    result == min(wanted, min(@buffer.size, @size - start)) and @has_loaded(start, result)
  }

  count = min(wanted, min(@buffer.size, @size - start))
  if @file.read_at(start, edit @buffer[..count]) < count { fail @file.error(:busy) }
  count
}
