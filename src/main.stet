// scenes [--min-plays N] [FILE]
import cli
import cores
import io
import system
import ./answer { Answer }
import ./curve
import ./episode
import ./relay { Relay }
import ./report { Table }

// Finds the stretches of an episode that audiences skip, replay or abandon.
data Options {
  file: cli.FileOrDash?,  // the total plays of each second, one on each line (default: stdin)
  min_plays: u32 = 200,   // suggest nothing if the episode averages fewer plays a second
}

Options is cli.Cli { file as "FILE" }

fn read_findings(options: Options) -> Answer {
  opened = if options.file?.path() is some(path) { io.open(path) } else { io.open_stdin() }
  file = take opened else return episode.read_in_order(io.stdin(), options.min_plays)
  episode.read(file, options.min_plays)
}

// A pipe can take this much in one write, which then succeeds even under `| head`.
const pipe_bytes = 1 << 20

// Whoever holds this may print.
data Pen {}
locked port Printing = Relay<Pen>

// A long table is laid out on the other cores while one of them writes.
fn print(rows: Table) {
  if rows.least_size() <= pipe_bytes { return io.write_stdout(rows.text()) }

  io.write_stdout(rows.heading())
  workers = min(cores.count(), rows.page_count())
  with Printing = relay.new(Pen {}) {
    cores.each(workers, worker => {
      for turn in worker..rows.page_count() by workers {
        lines = rows.lines(turn)
        relay.in_turn(Printing, turn, _ => io.write_stdout(lines))
      }
    })
  }
}

fn report_error(exit_code: u8, message: Str) -> u8 {
  io.report(exit_code, "scenes: {system.unquoted_line(message)}")
}

fn main() -> u8 {
  options = cli.read<Options>("scenes") catch e { return cli.report(e) }
  found = read_findings(options) catch e {
    return match e {
      curve.Damaged(damage) => report_error(1, "{damage}")
      else => report_error(2, "{e}")
    }
  }

  if found.is_turned_down {
    Log.line(
      "scenes: no suggestions, as the episode averages under {options.min_plays} plays a second"
    )
  }

  print(found.rows) catch e { return report_error(3, "the output is incomplete: {e}") }

  0
}
