// These tests run the real main on a simulated machine.
import server/scenarios { CommandResult, run_command }

// Two floes with peaks of 122 ("z") and 120 ("x"), a crack of 110 ("n"), and water of 32 (" ").
const pair = "P5 6 2 127\nyznxw yynww "

fn with_tool(scene: fn()) {
  scenarios.run(main, autostart: false, files: [("pair.pgm", pair)], scene)
}

test "reads a file or standard input" with scenarios {
  with_tool(() => {
    expect run_command("pair.pgm") == CommandResult { stdout: "6 by 2 pixels\n" }
    expect run_command("-", input: pair) == CommandResult { stdout: "6 by 2 pixels\n" }
  })
}

test "refuses a picture that's damaged or missing" with scenarios {
  with_tool(() => {
    expect run_command("-", input: "P5 6 2 127\nyzn") == CommandResult {
      exit_code: 1,
      stderr: "floes: can't use the picture: it ends before its last pixel\n",
    }

    expect run_command("x.pgm")
      == CommandResult { exit_code: 3, stderr: "floes: \"x.pgm\": no such file or folder\n" }
  })
}
