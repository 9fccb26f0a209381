import system { FakeDisk }
import ./plain/curve as plain_curve
import ./plain/finder as plain_finder
import ./plain/leads as plain_leads
import ./plain/report as plain_report
import ./rows { small_audience }
import ./shapes { input_of, rough, stairs, steps }

with Fs, Disk, FileInfo, FileControl = FakeDisk.new()

fn plain_answer(input: [u8], options: Options = small_audience) -> Text {
  plays = plain_curve.parse(input) catch damage { return "{damage}" }
  found = plain_finder.find(plays, options) else return "too few plays"
  plain_report.format(found, plain_leads.starts(found.skips, plays, options.lead))
}

fn shown<E>(attempt: fn() -> Answer fails E | Damaged) -> Text fails E {
  found = attempt() catch Damaged(damage) { return "{damage}" }
  if found.is_turned_down { "too few plays" } else { found.rows.text().into_text_lossy() }
}

fn expect_plain_answer(input: [u8], sizes: Sizes, options: Options = small_audience) {
  io.save("episode", input)
  expected = plain_answer(input, options)
  expect shown(() => read_in_order(io.reader("episode"), options, sizes)) == expected
  expect shown(() => read(io.open("episode"), options, sizes)) == expected
}

type Line = total(u16) | padded(u8, u16) | windows(u16) | other(u8)

test "any lines give the plain version's answer, however they're cut" (
  lines: List<Line>,
  has_mark: Bool,
  ends_with_newline: Bool,
  read_bytes: u8,
  piece_bytes: u8,
) {
  var input = List<u8>()
  if has_mark { input.extend(curve.byte_order_mark) }
  for line in lines {
    match line {
      :total(plays) => input.extend("{plays}\n")
      :padded(spaces, plays) => input.extend("{" ".repeat(spaces)}{plays}\n")
      :windows(plays) => input.extend("{plays}\r\n")
      :other(byte) => input.extend(if byte < 240 { "{byte}\n" } else { "\u{feff}1\n" })
    }
  }

  if not ends_with_newline and not lines.is_empty() { input.pop() }
  expect_plain_answer(input, Sizes {
    read_bytes: 4 + read_bytes % 32,
    piece_bytes: 4 + Int(piece_bytes),
  })
}

test "a long curve gives the plain version's answer, damaged or not" (seed: u32, damage: u16?) {
  var input: List<u8> = copy input_of(rough(seed, 6000)).bytes
  if damage is some(at) and seed % 2 == 0 { input[at % input.size] = 'x' }
  expect_plain_answer(input, Sizes { read_bytes: 1000, piece_bytes: 2000 + seed % 9000 })
}

test "with stages, a long curve gives the plain version's answer" (seed: u32) {
  input = input_of(stairs(seed, 4000))
  sizes = Sizes { read_bytes: 1000, piece_bytes: 2000 + seed % 4000 }
  expect_plain_answer(input, sizes, Options { ..small_audience, with_stages: true })
}

test "with a lead, a long curve gives the plain version's answer" (seed: u32, with_stages: Bool) {
  plays = if seed % 2 == 0 { rough(seed, 4000) } else { stairs(seed, 4000) }
  input = input_of(plays)
  sizes = Sizes { read_bytes: 200, piece_bytes: 200 + seed % 1000 }
  expect_plain_answer(input, sizes, Options {
    ..small_audience,
    with_stages,
    lead: 1 + seed / 2 % 10,
  })
}

test "the cores give the same answer in any order, and report the first damage" {
  var input: List<u8> = copy input_of(steps([(40, 1000), (30, 600), (40, 990), (20, 300)])).bytes
  if each(false, true) { (input[130], input[260]) = ('x', 'y') }
  io.save("episode", input)
  options = Options { ..small_audience, lead: each(0, 10) }
  expected = plain_answer(input, options)
  simulate(only: [], () => {
    sizes = Sizes { read_bytes: 64, piece_bytes: 64 }
    expect shown(() => read(io.open("episode"), options, sizes)) == expected
  })
}

test "whichever read fails, no core is left waiting and there's no partial answer" {
  input = input_of(steps([(40, 1000), (30, 600), (40, 990)]))
  io.save("episode", input)
  file = io.open("episode")
  call = each(0..=40)
  Fs.failing_calls = [call]
  sizes = Sizes { read_bytes: 64, piece_bytes: 64 }
  outcome = shown(() => read_on_cores(file, input.size, small_audience, sizes)) catch io.Error(_) {
    "failed"
  }

  expect outcome
    == if call < Disk.read_at_yielding.calls.size { "failed" } else { plain_answer(input) }
  if call == 40 { expect outcome != "failed" }  // So no read was left out.
}

test "a file that has shrunk since it was opened is refused" {
  io.save("episode", "1000\n".repeat(100))
  sizes = Sizes { read_bytes: 64, piece_bytes: 64 }
  expect read_on_cores(io.open("episode"), 505, small_audience, sizes) fails io.Error {
    reason: :busy,
    ..,
  }
}

// Reads the bytes from `start` to `end` as the file has them now, and gathers them.
fn gather(edit gatherer: Gatherer, edit cutter: Cutter, start: Size, end: Size) {
  file = io.open("episode")
  var source = Source.new(file, gatherer.file_size, 64), part = Part.new(0)
  source.fill(edit part, start, end)
  place = part.place(edit cutter, end == gatherer.file_size)
  gatherer.add(part, Survey.of(part.piece.window(place), 20))
}

test "a file whose lines move while it's read is refused, and isn't read at the wrong seconds" {
  var gatherer = Gatherer { draft: Draft.new(small_audience), file_size: 120 }
  var cutter = Cutter.new()
  io.save("episode", "1000\n".repeat(24))
  gather(edit gatherer, edit cutter, 0, 62)
  io.save("episode", "999\n".repeat(30))
  expect gather(edit gatherer, edit cutter, 62, 120) fails Changed {}
}

test "a file with a part left out is refused" {
  var gatherer = Gatherer { draft: Draft.new(small_audience), file_size: 120 }
  var cutter = Cutter.new()
  io.save("episode", "1000\n".repeat(24))
  gather(edit gatherer, edit cutter, 0, 40)
  expect gather(edit gatherer, edit cutter, 80, 120) fails Changed {}
  expect gatherer.finish(120, small_audience) fails Changed {}
}
