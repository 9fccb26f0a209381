// These tests run the real main on a simulated machine.
import server/scenarios { CommandResult, run_command }

fn with_tool(scene: fn()) {
  scenarios.run(main, autostart: false, files: [("flat", "900\n900\n900\n")], scene)
}

test "it reads a file or standard input" with scenarios {
  with_tool(() => {
    expect run_command("flat") == CommandResult { stdout: "3 seconds\n" }
    expect run_command("", input: "900\n") == CommandResult { stdout: "1 seconds\n" }
    expect run_command("-", input: "900\n") == CommandResult { stdout: "1 seconds\n" }
  })
}

test "damaged input exits with 1, and prints no findings" with scenarios {
  with_tool(() => {
    expect run_command("", input: "900\n\n900\n") == CommandResult {
      exit_code: 1,
      stderr: "scenes: line 2: expected a whole number of plays\n",
    }

    expect run_command("", input: "")
      == CommandResult { exit_code: 1, stderr: "scenes: the input is empty\n" }
  })
}

test "a file that can't be read exits with 2" with scenarios {
  with_tool(() => {
    expect run_command("x")
      == CommandResult { exit_code: 2, stderr: "scenes: \"x\": no such file or folder\n" }
  })
}
