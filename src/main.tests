// These tests run the real main on a simulated machine.
import sim
import tasks
import server/scenarios { CommandResult, run_command, start_command, write_file }
import ./shapes { input_of, steps }

fn lines_of(parts: [(Int, Int)]) -> Text { input_of(steps(parts)) }

fn episode() -> Text {
  lines_of([(30, 1000), (60, 600), (500, 980), (20, 1200), (500, 970), (90, 300)])
}

const episode_report = """
  kind       start  end  plays  share  time
  skip          30   90    380    38%  0:30-1:30
  replay       590  610    220    18%  9:50-10:10
  departure   1110    -    670    69%  18:30

  """

const empty_report = "kind  start  end  plays  share  time\n"

fn with_tool(scene: fn()) {
  scenarios.run(main, autostart: false, files: [("episode", episode())], scene)
}

test "the command reads a file or standard input" with scenarios {
  with_tool(() => {
    expect run_command("episode") == CommandResult { stdout: episode_report }
    expect run_command("", input: episode()) == CommandResult { stdout: episode_report }
    expect run_command("-", input: episode()) == CommandResult { stdout: episode_report }
  })
}

test "findings are listed in order of time, whatever their kind" with scenarios {
  input = lines_of([(60, 2000), (600, 1000), (10, 1100), (600, 1000), (60, 500), (60, 1000)])
  with_tool(() => {
    kinds = run_command("", input: input).stdout.lines().map(line => Text(line.cut(' ').0))
    expect kinds == ["kind", "departure", "replay", "skip"]
  })
}

// Gives the episode to the command as a pipe, as a short file and as one that's read on all cores.
fn expect_table(parts: [(Int, Int)], rows: [Str], options: Str = "") {
  plays = steps(parts)
  expected = CommandResult { stdout: rows.join("\n") + "\n" }
  with_tool(() => {
    expect run_command(options, input: lines_of(parts)) == expected
    for width in [0, 600_000 / plays.size] {
      write_file("file", input_of(plays, width))
      expect run_command("{options} file".trim()) == expected
    }
  })
}

test "an early departure and a replay before the credits aren't one skip" with scenarios {
  expect_table(
    [(100, 1000), (2000, 800), (30, 1000), (90, 200)],
    [
      "kind       start  end  plays  share  time",
      "departure    100    -    200    20%  1:40",
      "departure   2130    -    800    80%  35:30",
    ],
  )
}

test "starting after the recap and leaving at the credits isn't a replay" with scenarios {
  expect_table(
    [(45, 600), (2500, 1000), (90, 400)],
    ["kind       start  end  plays  share  time", "departure   2545    -    600    60%  42:25"],
  )
}

test "the titles are a skip when many start after the recap" with scenarios {
  expect_table(
    [(45, 600), (200, 1000), (60, 600), (1000, 1000), (60, 400)],
    [
      "kind       start  end  plays  share  time",
      "skip         245  305    400    40%  4:05-5:05",
      "departure   1305    -    600    60%  21:45",
    ],
  )
}

test "a dip of five minutes is a skip, and a longer one is a departure" with scenarios {
  expect_table(
    [(60, 1000), (300, 600), (100, 1000)],
    ["kind  start  end  plays  share  time", "skip     60  360    400    40%  1:00-6:00"],
  )
  expect_table(
    [(60, 1000), (301, 600), (100, 1000)],
    ["kind       start  end  plays  share  time", "departure     60    -    400    40%  1:00"],
  )
}

test "a bump of five minutes is a replay, and a longer one ends in a departure" with scenarios {
  expect_table(
    [(60, 1000), (300, 1400), (400, 1000), (301, 1400), (100, 1000)],
    [
      "kind       start  end  plays  share  time",
      "replay        60  360    400    29%  1:00-6:00",
      "departure   1061    -    400    29%  17:41",
    ],
  )
}

test "a dip that's too long doesn't hide a skip inside it" with scenarios {
  expect_table(
    [(60, 1000), (200, 600), (40, 300), (200, 600), (100, 1000)],
    [
      "kind       start  end  plays  share  time",
      "departure     60    -    400    40%  1:00",
      "skip         260  300    300    50%  4:20-5:00",
    ],
  )
}

test "a small bump inside a skip is a replay, and doesn't split the skip" with scenarios {
  expect_table(
    [(60, 1000), (40, 500), (20, 600), (40, 500), (100, 1000)],
    [
      "kind    start  end  plays  share  time",
      "skip       60  160    500    50%  1:00-2:40",
      "replay    100  120    100    17%  1:40-2:00",
    ],
  )
}

test "the largest totals get their exact plays and shares" with scenarios {
  expect_table(
    [(30, 4294967295), (40, 0), (330, 4294967295), (30, 2147483648)],
    [
      "kind       start  end       plays  share  time",
      "skip          30   70  4294967295   100%  0:30-1:10",
      "departure    400    -  2147483647    50%  6:40",
    ],
  )
}

// Each word is a total, which lasts for `period` seconds. test/cases/README.md gives the levels and
// the noise that each file was drawn from.
fn counts_in(text: [u8], period: Int = 1) -> List<(Int, Int)> {
  text.words().map(word => (period, word.to_int() else panic("each word is a total")))
}

const noisy_replay: [u8] = embed "../test/cases/noisy-replay.txt"

test "the noise in a much replayed scene gets no button" with scenarios {
  expect_table(
    counts_in(noisy_replay),
    ["kind    start   end  plays  share  time", "replay   1000  1050   1975    66%  16:40-17:30"],
    each("", "--stages --lead 10"),
  )
}

const flat_every_2: [u8] = embed "../test/cases/flat-every-2.txt"
const skip_every_5: [u8] = embed "../test/cases/skip-every-5.txt"

test "a flat audience that's counted every two seconds gets no rows" with scenarios {
  expect_table(counts_in(flat_every_2, 2), [empty_report.trim()], each("", "--stages --lead 10"))
}

test "a skip that's counted every five seconds is the only row" with scenarios {
  expect_table(
    counts_in(skip_every_5, 5),
    ["kind  start  end  plays  share  time", "skip    120  210   3886    39%  2:00-3:30"],
    each("", "--stages"),
  )
}

const noisy_decline: [u8] = embed "../test/cases/noisy-decline.txt"

test "a steady decline with noise gets no rows" with scenarios {
  expect_table(counts_in(noisy_decline), [empty_report.trim()], each("", "--stages --lead 10"))
}

test "a steady decline in small steps gets no rows" with scenarios {
  parts = List.filled_by(90, i => (2, 1000 - 9 * i)) + [(2520, 190)]
  expect_table(parts, [empty_report.trim()], each("", "--stages --lead 10", "--min-plays 0"))
}

test "people who are slow to skip get one button, from where half have left" with scenarios {
  (options, skip) = each(
    ("", "skip    129  210    120    40%  2:09-3:30"),
    ("--stages", "skip    129  210    120    40%  2:09-3:30"),
    ("--lead 9", "skip    120  210    120    40%  2:00-3:30"),
  )

  leaving = List.filled_by(9, i => (1, 280 - 3 * i)) + List.filled_by(9, i => (1, 224 - 3 * i))
  expect_table(
    [(120, 300)] + leaving + [(72, 180), (600, 300)],
    ["kind  start  end  plays  share  time", skip],
    options,
  )
}

test "three skips in a row each get a button" with scenarios {
  expect_table(
    [(40, 1000), (200, 600), (10, 1000), (200, 600), (10, 1000), (200, 600), (600, 1000)],
    [
      "kind  start  end  plays  share  time",
      "skip     40  240    400    40%  0:40-4:00",
      "skip    250  450    400    40%  4:10-7:30",
      "skip    460  660    400    40%  7:40-11:00",
    ],
    each("", "--stages"),
  )
}

test "a run of equal edges that ends in a fall is a departure and a replay" with scenarios {
  expect_table(
    [(600, 1000), (200, 800), (20, 1000), (600, 800)],
    [
      "kind       start  end  plays  share  time",
      "departure    600    -    200    20%  10:00",
      "replay       800  820    200    20%  13:20-13:40",
    ],
    each("", "--stages"),
  )
}

test "with --stages, a recap that runs into the titles gets both buttons" with scenarios {
  expect_table(
    [(30, 1000), (45, 700), (60, 400), (600, 1000), (60, 300)],
    [
      "kind       start  end  plays  share  time",
      "skip          30   75    300    30%  0:30-1:15",
      "skip          75  135    600    60%  1:15-2:15",
      "departure    735    -    700    70%  12:15",
    ],
    "--stages",
  )
}

test "without --stages, a recap that runs into the titles is a departure" with scenarios {
  expect_table(
    [(30, 1000), (45, 700), (60, 400), (600, 1000), (60, 300)],
    [
      "kind       start  end  plays  share  time",
      "departure     30    -    300    30%  0:30",
      "skip          75  135    300    43%  1:15-2:15",
      "departure    735    -    700    70%  12:15",
    ],
  )
}

test "a short stage is joined to the next skip, or left out" with scenarios {
  expect_table(
    [(30, 1000), (10, 800), (14, 600), (40, 400), (10, 700), (301, 980)],
    ["kind  start  end  plays  share  time", "skip     30   94    580    58%  0:30-1:34"],
    "--stages",
  )
}

test "an opening recap is a skip, and the titles after it are another" with scenarios {
  expect_table(
    [(45, 600), (30, 1000), (60, 600), (400, 1000)],
    [
      "kind  start  end  plays  share  time",
      "skip      0   45    400    40%  0:00-0:45",
      "skip     75  135    400    40%  1:15-2:15",
    ],
    "--stages",
  )
}

test "a trough goes by --min-plays, and leaves a later rise to its replay" with scenarios {
  expect_table(
    [(40, 70), (60, 40), (50, 100), (20, 130), (400, 100)],
    [
      "kind    start  end  plays  share  time",
      "skip        0   40     30    30%  0:00-0:40",
      "skip       40  100     60    60%  0:40-1:40",
      "replay    150  170     30    23%  2:30-2:50",
    ],
    "--min-plays 50 --stages",
  )
}

test "a fall that isn't undone is left out of a trough, and similar stages are joined"
    with scenarios {
  expect_table(
    [(60, 1200), (50, 1000), (15, 700), (30, 400), (30, 360), (400, 1000)],
    [
      "kind       start  end  plays  share  time",
      "departure     60    -    200    17%  1:00",
      "skip         110  125    300    30%  1:50-2:05",
      "skip         125  185    600    60%  2:05-3:05",
    ],
    "--stages",
  )
}

test "a trough lasts at most five minutes" with scenarios {
  expect_table(
    [(60, 1000), (240, 700), (60, 400), (400, 1000), (241, 700), (60, 400), (400, 1000)],
    [
      "kind       start   end  plays  share  time",
      "skip          60   300    300    30%  1:00-5:00",
      "skip         300   360    600    60%  5:00-6:00",
      "departure    760     -    300    30%  12:40",
      "skip        1001  1061    300    43%  16:41-17:41",
    ],
    "--stages",
  )
}

test "there's no trough unless the audience stays" with scenarios {
  expect_table(
    [(30, 1000), (20, 1300), (400, 1000), (50, 900), (50, 800), (20, 1000), (400, 800)],
    [
      "kind       start  end  plays  share  time",
      "replay        30   50    300    23%  0:30-0:50",
      "departure    450    -    100    10%  7:30",
      "departure    500    -    100    11%  8:20",
      "replay       550  570    200    20%  9:10-9:30",
    ],
    "--stages",
  )
}

test "--lead starts a skip sooner, and leaves the other rows alone" with scenarios {
  (lead, skip) = each(
    (0, "skip          30   90    380    38%  0:30-1:30"),
    (3, "skip          27   90    380    38%  0:27-1:30"),
  )

  expect_table(
    [(30, 1000), (60, 600), (500, 980), (20, 1200), (500, 970), (90, 300)],
    [
      "kind       start  end  plays  share  time",
      skip,
      "replay       590  610    220    18%  9:50-10:10",
      "departure   1110    -    670    69%  18:30",
    ],
    "--lead {lead}",
  )
}

test "a lead can reach back over a minute or an hour" with scenarios {
  expect_table(
    [(65, 1000), (45, 700), (3495, 1000), (55, 500), (100, 1000)],
    [
      "kind  start   end  plays  share  time",
      "skip     55   110    300    30%  0:55-1:50",
      "skip   3595  3660    500    50%  59:55-1:01:00",
    ],
    "--lead 10",
  )
}

test "a trough's skip gets a lead" with scenarios {
  expect_table(
    [(30, 1000), (10, 800), (10, 600), (40, 400), (600, 1000)],
    ["kind  start  end  plays  share  time", "skip     25   90    600    60%  0:25-1:30"],
    "--stages --lead 5",
  )
}

test "rows are in order of the start that's shown, and a tie keeps its order" with scenarios {
  parts = [(100, 1000), (7, 850), (60, 350), (400, 850)]
  heading = "kind       start  end  plays  share  time"
  departure = "departure    100    -    150    15%  1:40"
  expect_table(
    parts,
    [heading, "skip          97  167    500    59%  1:37-2:47", departure],
    "--lead 10",
  )
  expect_table(
    parts,
    [heading, departure, "skip         100  167    500    59%  1:40-2:47"],
    "--lead 7",
  )
}

test "a lead stops short of second 0, another skip, five minutes, and outweighing its skip"
    with scenarios {
  expect_table(
    [
      (6, 1000),
      (60, 600),
      (8, 1000),
      (26, 600),
      (400, 1000),
      (298, 600),
      (402, 1000),
      (5, 600),
      (60, 1000),
    ],
    [
      "kind  start   end  plays  share  time",
      "skip      1    66    400    40%  0:01-1:06",
      "skip     67   100    400    40%  1:07-1:40",
      "skip    498   798    400    40%  8:18-13:18",
      "skip   1196  1205    400    40%  19:56-20:05",
    ],
    "--lead 10",
  )
}

test "only the first of a trough's skips has room for a lead, which may reach second 0"
    with scenarios {
  expect_table(
    [(6, 1000), (45, 700), (60, 400), (600, 1000)],
    [
      "kind  start  end  plays  share  time",
      "skip      0   51    300    30%  0:00-0:51",
      "skip     51  111    600    60%  0:51-1:51",
    ],
    "--stages --lead 10",
  )
}

test "a lead of under 10 is cut short wherever the whole of it would break a rule" with scenarios {
  early = [(4, 1000), (50, 600), (6, 1000), (40, 600)]
  expect_table(
    early + [(320, 1000), (297, 600), (323, 1000), (4, 600), (40, 1000)],
    [
      "kind  start   end  plays  share  time",
      "skip      1    54    400    40%  0:01-0:54",
      "skip     55   100    400    40%  0:55-1:40",
      "skip    417   717    400    40%  6:57-11:57",
      "skip   1037  1044    400    40%  17:17-17:24",
    ],
    "--lead 8",
  )
  expect_table(
    [(4, 1000), (40, 750), (50, 500), (400, 1000)],
    [
      "kind  start  end  plays  share  time",
      "skip      0   44    250    25%  0:00-0:44",
      "skip     44   94    500    50%  0:44-1:34",
    ],
    "--stages --lead 6",
  )
}

test "a lead gives no suggestions to an episode with too few plays" with scenarios {
  input = lines_of([(30, 1000), (60, 600), (200, 1000)])
  with_tool(() => {
    write_file("file", input)
    expected = CommandResult {
      stdout: empty_report,
      stderr: "scenes: no suggestions, as the episode averages under 1000 plays a second\n",
    }

    expect run_command("--lead 4 --min-plays 1000", input: input) == expected
    expect run_command("--lead 4 --min-plays 1000 file") == expected
  })
}

test "a lead that isn't a whole number from 0 to 10 is a bad option" with scenarios {
  lead = each(" 11", " 2.5", " -1", " x", " 99999999999999999999", "=", "")
  with_tool(() => {
    outcome = run_command("--lead{lead}", input: lines_of([(30, 1000), (60, 600), (30, 1000)]))
    expect outcome.exit_code == 2 and outcome.stdout == "" and outcome.stderr.contains("--lead")
  })
}

test "a skip can be one second long, and the last line needs no newline" with scenarios {
  input = lines_of([(20, 1000), (1, 500), (20, 1000)])
  with_tool(() => {
    expect run_command("", input: input.trim_end()) == CommandResult {
      stdout: "kind  start  end  plays  share  time\nskip     20   21    500    50%  0:20-0:21\n",
    }
  })
}

test "a pipe may have a byte-order mark, spaces and CR LF" with scenarios {
  lines = steps([(20, 1000), (15, 700), (20, 1000)]).map(total => " {total} ")
  with_tool(() => {
    expect run_command("-", input: "\u{feff}" + lines.join("\r\n")) == CommandResult {
      stdout: "kind  start  end  plays  share  time\nskip     20   35    300    30%  0:20-0:35\n",
    }
  })
}

test "an episode with nothing to find gives just the heading" with scenarios {
  with_tool(() => {
    expect run_command("", input: "900\n") == CommandResult { stdout: empty_report }
  })
}

test "an episode with too few plays gets no suggestions, and a note that says why" with scenarios {
  small = lines_of([(30, 100), (30, 40), (30, 100)])
  with_tool(() => {
    expect run_command("", input: small) == CommandResult {
      stdout: empty_report,
      stderr: "scenes: no suggestions, as the episode averages under 200 plays a second\n",
    }

    expect run_command("--min-plays 80", input: small).stdout.contains("0:30-1:00")
    expect run_command("--min-plays 1000 episode").stdout == empty_report
    expect run_command("--stages", input: lines_of([(45, 60), (400, 100)])).stdout == empty_report
    expect run_command("--min-plays -1 episode").exit_code == 2
  })
}

test "output that's lost exits with 3" with scenarios {
  with_tool(() => {
    process = start_command("episode")
    process.close_output()
    expect process.wait_for_exit(1m) == 3
  })
}

test "damaged input exits with 1, and prints no findings" with scenarios {
  with_tool(() => {
    expect run_command("", input: "900\n\n900\n") == CommandResult {
      exit_code: 1,
      stderr: "scenes: line 2: expected a whole number of plays\n",
    }

    expect run_command("", input: "")
      == CommandResult { exit_code: 1, stderr: "scenes: the input is empty\n" }
  })
}

test "a blank line is refused, and a skip before it isn't printed" with scenarios {
  input = lines_of([(30, 1000), (30, 600), (30, 1000)]) + "\n" + lines_of([(10, 1000)])
  with_tool(() => {
    expect run_command("", input: input) == CommandResult {
      exit_code: 1,
      stderr: "scenes: line 91: expected a whole number of plays\n",
    }
  })
}

test "a total that's too large is refused, by its line number" with scenarios {
  with_tool(() => {
    write_file("file", "1000\n".repeat(11) + "4294967296\n" + "1000\n".repeat(10))
    expect run_command("file")
      == CommandResult { exit_code: 1, stderr: "scenes: line 12: more than 4,294,967,295 plays\n" }
  })
}

test "a file that can't be read exits with 2" with scenarios {
  with_tool(() => {
    expect run_command("x")
      == CommandResult { exit_code: 2, stderr: "scenes: \"x\": no such file or folder\n" }
  })
}

// With 150 seconds, this is long enough to be read on all cores.
fn wide_lines_of(parts: [(Int, Int)]) -> Text { input_of(steps(parts), 4000) }

// Also returns whether the command got as far as that file operation.
fn run_while_rewritten(operation: Int, rewritten: Str) -> (CommandResult, Bool) {
  (outcome, write) = sim.pause_at_file_operation(
    operation,
    1m,
    () => run_command("long"),
    _ => {
      _ = tasks.sleep(1s)
      write_file("long", rewritten)
    },
  )

  (outcome, write is not none)
}

const busy = "scenes: \"long\": it's busy\n"

test "a long file that's rewritten as it's read gives no skip that it never had" with scenarios {
  with_tool(() => {
    write_file("long", wide_lines_of([(10, 1000), (140, 600)]))
    (outcome, _) = run_while_rewritten(16, wide_lines_of([(140, 600), (10, 1000)]))
    expect outcome == CommandResult { exit_code: 2, stderr: busy }
  })
}

test "whenever a long file is rewritten, it's answered as one version or refused" with scenarios {
  first = wide_lines_of([(10, 1000), (140, 600)])
  second = each(
    wide_lines_of([(120, 600), (10, 1000), (20, 600)]),
    wide_lines_of([(100, 900), (10, 500), (90, 900)]),
    wide_lines_of([(100, 900), (40, 500)]),
    " ".repeat(1000) + first,
  )

  operation = each(1..=40)
  with_tool(() => {
    versions = [second, first].map(text => {
      write_file("long", text)
      run_command("long")
    })

    (outcome, was_rewritten) = run_while_rewritten(operation, second)
    expect versions.has(outcome) or outcome == CommandResult { exit_code: 2, stderr: busy }
    expect was_rewritten or outcome == versions[1]
    if operation == 40 { expect not was_rewritten }  // So no operation was left out.
  })
}
