// Reads an episode and gathers its findings: a short file whole, a long one in pieces on all cores,
// and a stream in pieces on one.
import cores
import io
import system
import ./answer { Answer, Draft }
import ./curve { Damaged, Problem, is_damage_of, without_mark }
import ./lines { breaks_after, is_whole, spells }
import ./options { Options }
import ./relay { Relay }
import ./source { Part, Source }
import ./survey { Survey }
import ./windows { Cutter, Piece }

// How many bytes are read at once, and how many make a piece. These make no difference to the
// answer. Both should fit in a core's cache, and a piece be far longer than the windows' overlap.
pub data Sizes { read_bytes: Size = 64 << 10, piece_bytes: Size = 256 << 10 }
  where read_bytes >= 4, piece_bytes >= 4

pub fn read(take file: io.File, options: Options, sizes: Sizes = Sizes {}) -> Answer {
  claim never uses files except [files.read]
  claim if succeeds { result.options == options }

  // Unless it was read on all cores, the answer or the complaint is proved to be about what the
  // file holds.
  claim every contents: List<u8> {
    if succeeds and io.holds(file.name, contents) and not read_on_cores called {
      result.text == without_mark(contents)
    }
  }

  claim every contents: List<u8> {
    if fails Damaged(damage) and io.holds(file.name, contents) and not read_on_cores called {
      is_damage_of(damage, without_mark(contents))
    }
  }

  at_first = file.stat()
  if at_first.kind is not :file { return read_in_order(file.into_reader(), options, sizes) }

  size = file.size()
  if size <= 2 * sizes.piece_bytes { return answer.of_whole(file.read_all(), options) }

  found = read_on_cores(file, size, options, sizes) catch Damaged(damage) {
    refuse_if_changed(file, at_first)
    fail damage
  }

  refuse_if_changed(file, at_first)
  found
}

// Parts of two versions of a file could make a finding, or damage, that neither of them has.
fn refuse_if_changed(file: io.File, at_first: io.Stat) {
  if file.stat() != at_first { fail file.error(:busy) }
}

// Like `read`, for input that may be a stream.
pub fn read_in_order(take input: io.Reader, options: Options, sizes: Sizes = Sizes {}) -> Answer {
  proved require input.position() == 0, input.end == system.no_limit
  claim never uses files except [files.read]
  claim if succeeds { result.options == options }
  claim every contents: List<u8> {
    if succeeds and io.holds(input.name, contents) { result.text == without_mark(contents) }
  }

  claim every contents: List<u8> {
    if fails Damaged(damage) and io.holds(input.name, contents) {
      is_damage_of(damage, without_mark(contents))
    }
  }

  spec name = input.name
  _ = input.fill(curve.byte_order_mark.size)
  if input.buffered().starts_with(curve.byte_order_mark) { input.skip(curve.byte_order_mark.size) }
  spec first = input.position()

  var draft = Draft.new(options), piece = Piece.new()
  loop {
    invariant input.name == name and input.end == system.no_limit
    invariant draft.finder.options == options
      and is_whole(draft.text)
      and not draft.finder.is_finished()
    invariant first <= input.position() and every contents: List<u8> {
      if io.holds(name, contents) {
        input.position() <= contents.size
          and draft.text == contents[first..input.position()]
          and without_mark(contents) == contents[first..]
      }
    }

    var text: ProofOnly<List<u8>> = proof_only([])
    spec from = input.position()
    is_last = fill_in_order(edit input, edit piece, edit text, sizes) catch Problem(problem) {
      damage = draft.damage(piece, problem, text)
      prove every contents: List<u8> {
        if io.holds(name, contents) { is_damage_of(damage, without_mark(contents)) }
      } by {
        prove contents[first..] == draft.text + text + contents[from + text.size..]
        curve.damage_stays(damage, draft.text + text, contents[from + text.size..])
      }

      // The rest is read, so that a program that's writing it doesn't fail too.
      while input.next() is not none {}
      fail damage
    }

    place = draft.finder.cutter.place(edit piece, is_last)
    draft.add(Survey.of(piece.window(place), options.min_plays), text)
    if is_last { return draft.finish() }
  }
}

// Reads the next piece from the lines that it puts in `text`, and returns whether it's the last.
fn fill_in_order(
  edit input: io.Reader,
  edit piece: Piece,
  edit text: ProofOnly<List<u8>>,
  sizes: Sizes,
) -> Bool {
  spec from = (old input).position()
  proved require text == [], input.end == system.no_limit
  claim input.name == old input.name and input.end == old input.end
  claim if succeeds {
    spells(text, piece.plays())
      and (result or (is_whole(text) and input.position() == from + text.size))
  }

  claim if fails Problem(_) { breaks_after(text, piece.plays()) }
  claim every contents: List<u8> {
    if (succeeds or fails Problem(_)) and io.holds(input.name, contents) and from <= contents.size {
      from + text.size <= contents.size
        and text == contents[from..from + text.size]
        and (from + text.size == contents.size or (is_whole(text) and not (succeeds and result)))
    }
  }

  proof lines.nothing_spells_nothing()
  piece.clear()
  var wanted: Int = sizes.read_bytes, done = 0
  while done < sizes.piece_bytes {
    invariant input.name == old input.name and input.end == old input.end and wanted > 0
    invariant spells(text, piece.plays())
      and is_whole(text)
      and done == text.size
      and input.position() == from + done
    invariant every contents: List<u8> {
      if io.holds(input.name, contents) and from <= contents.size {
        from + done <= contents.size and text == contents[from..from + done]
      }
    }

    is_last = input.fill(wanted) < wanted
    more = if is_last { input.buffered() } else { curve.whole_lines(input.buffered()) }
    earlier = text
    text = proof_only(text + more)
    piece.add_lines(more, earlier)
    if is_last { return true }

    size = more.size
    input.skip(size)
    done += size
    wanted = max(sizes.read_bytes, 2 * input.buffered().size)  // A line may be any length.
  }

  false
}

// A draft of a file's first `position` bytes.
type Gatherer { draft: Draft, position: Size = 0, file_size: Size }
  claim is_whole(@draft.text) or @position == @file_size

// A proof can't follow what cores hand to each other, so this tests that each part takes up where
// the last one left off. Its bytes may not if the file has changed.
fn Gatherer.add(edit self, part: Part, survey: Survey) fails Damaged | Changed {
  proved require survey.window.plays.ends_with(part.piece.plays())
  claim if succeeds { @draft.text == old @draft.text + part.text }
  claim if succeeds and part.start < part.end {
    old @position == part.start and @position == part.end
  }

  claim if succeeds and part.start == part.end { old @position == @position }
  claim if fails Damaged(damage) { is_damage_of(damage, old @draft.text + part.text) }

  if part.file_size != @file_size or (part.start < part.end and part.start != @position) {
    fail Changed {}
  }

  if part.problem is some(problem) { fail @draft.damage(part.piece, problem, part.text) }

  (cutter, window) = (@draft.finder.cutter, survey.window)
  if not cutter.expects(window) or window.plays.size != cutter.overlap.size + part.piece.seconds() {
    out_of_turn()
  }

  if survey.min_plays != @draft.finder.options.min_plays { out_of_turn() }
  @draft.add(survey, part.text)
  if part.start < part.end { @position = part.end }
}

fn Gatherer.finish(take self, file_size: Size, options: Options) -> Answer fails Damaged | Changed {
  claim if succeeds {
    @position == file_size and result.text == @draft.text and result.options == options
  }

  if @position != file_size { fail Changed {} }
  if not @draft.finder.is_finished() or @draft.finder.options != options { out_of_turn() }

  @draft.finish()
}

type Changed {}

fn out_of_turn() -> never { panic("the cores take every turn, in order") }

locked port Cutting = Relay<Cutter>
locked port Gathering = Relay<Gatherer>

// Each core reads a piece and surveys it while it's in that core's cache. Two brief steps go in
// order: finding out which second the piece starts at, and adding its survey to the draft.
fn read_on_cores(file: io.File, size: Size, options: Options, sizes: Sizes) -> Answer {
  require size > sizes.piece_bytes
  claim if succeeds { result.options == options }

  count = size.ceil_div(sizes.piece_bytes)
  workers = min(cores.count(), count)
  start_of_file = Gatherer { draft: Draft.new(options), file_size: size }
  with Cutting = relay.new(Cutter.new()), Gathering = relay.new(start_of_file) {
    {
      cores.each(workers, worker => {
        var source = Source.new(file, size, sizes.read_bytes)
        var part = Part.new(sizes.piece_bytes / 2)  // A line has at least two bytes.
        for turn in worker..count by workers {
          start = turn * sizes.piece_bytes
          source.fill(edit part, start, min(start + sizes.piece_bytes, size))
          pass_along(edit part, turn, turn == count - 1, options.min_plays)
        }
      })

      (Gathering.take_for(count) else out_of_turn()).finish(size, options)
    } catch Changed(_) {
      fail file.error(:busy)
    }
  }
}

fn pass_along(edit part: Part, turn: Size, is_last: Bool, min_plays: u32) {
  place = relay.in_turn(Cutting, turn, (edit cutter) => {
    if cutter.has_ended { out_of_turn() }
    part.place(edit cutter, is_last)
  })

  survey = Survey.of(part.piece.window(place), min_plays)
  relay.in_turn(Gathering, turn, (edit gatherer) => gatherer.add(part, survey))
}
