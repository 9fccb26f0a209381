// scenes [--min-plays N] [--stages] [--lead N] [FILE]
must only panic explicitly

import cli
import io
import parallel
import system
import ./answer { Answer }
import ./curve
import ./episode
import ./options { Lead, Options, default_min_plays }
import ./report { Table }

// Finds the stretches of an episode that audiences skip, replay or abandon.
data CommandLine {
  file: cli.FileOrDash?,  // the total plays of each second, one on each line (default: stdin)
  // suggest nothing if the episode averages fewer plays a second
  min_plays: u32 = default_min_plays,
  stages: Bool,    // also find skips where people leave or come back in steps, or skip the opening
  lead: Lead = 0,  // start each skip up to N seconds earlier
}

CommandLine is cli.Cli { file as "FILE" }

fn CommandLine.options(self) -> Options {
  claim result.min_plays == @min_plays and result.with_stages == @stages and result.lead == @lead

  Options { min_plays: @min_plays, with_stages: @stages, lead: @lead }
}

fn read_findings(input: cli.FileOrDash?, options: Options) -> Answer {
  claim if succeeds { result.options == options }

  opened = if input?.path() is some(path) { io.open(path) } else { io.open_stdin() }
  file = take opened else return episode.read_in_order(io.stdin(), options)
  episode.read(file, options)
}

// A pipe can take this much in one write, which then succeeds even under `| head`.
const pipe_bytes = 1 << 20

const batch_pages = 16

// A long table is laid out on all cores, a batch of pages at a time.
fn print(rows: Table) {
  claim if succeeds { io.printed() is some(out) and rows.is_printed_as(out) }

  if rows.least_size() <= pipe_bytes { return io.write_stdout(rows.text()) }

  io.write_stdout(rows.heading())
  var done: Size = 0
  while done < rows.page_count() {
    invariant done <= rows.page_count() and io.printed() == rows.first_pages(done)

    count = min(batch_pages, rows.page_count() - done)
    for i, lines in parallel.filled_by(count, k => rows.lines(done + k)) {
      invariant io.printed() == rows.first_pages(done + i)

      io.write_stdout(lines)
    }

    done += count
  }

  proof report.all_pages(rows)
}

fn report_error(exit_code: u8, message: Str) -> u8 {
  io.report(exit_code, "scenes: {system.unquoted_line(message)}")
}

fn main() -> u8 {
  // All that it prints is the table of an Answer, whose type has the rules.
  claim if result == 0 {
    not cli.read<CommandLine> returned _ or any read_findings(_, _) returned found {
      io.printed() is some(out) and found.rows.is_printed_as(out)
    }
  }

  claim if read_findings failed _ { result != 0 }
  claim before io.write_stdout(_) { read_findings returned _ }
  claim before read_findings(_, options) {
    any cli.read<CommandLine>(_, _, _, _, _) returned parsed { parsed.options() == options }
  }

  given = cli.read<CommandLine>("scenes") catch e { return cli.report(e) }
  found = read_findings(given.file, given.options()) catch e {
    return match e {
      curve.Damaged(damage) => report_error(1, "{damage}")
      else => report_error(2, "{e}")
    }
  }

  if found.is_turned_down {
    Log.line(
      "scenes: no suggestions, as the episode averages under {given.min_plays} plays a second"
    )
  }

  print(found.rows) catch e { return report_error(3, "the output is incomplete: {e}") }

  0
}
