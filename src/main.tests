// These tests run the real main on a simulated machine.
import server/scenarios { CommandResult, run_command }

const blank = `{"title": "Echo", "grid": {"columns": 4, "lines": 60}, "pages": [{}, {}]}`

// Runs a test's commands on a machine that starts with these files.
fn with_tool(scene: fn()) {
  scenarios.run(main, autostart: false, files: [("blank.json", blank)], scene)
}

test "an edition comes from a file or from standard input" with scenarios {
  with_tool(() => {
    from_file = run_command("blank.json")
    expect from_file.exit_code == 0 and from_file.stdout.starts_with("Echo: 2 pages")
    expect run_command("", input: blank) == from_file
  })
}

test "each kind of mistake has its exit code" with scenarios {
  with_tool(() => {
    expect run_command("", input: blank.replace("60", "0"))
      == CommandResult { exit_code: 1, stderr: "dummy: \"grid.lines\": must be 1 to 1000000\n" }
    expect run_command("x")
      == CommandResult { exit_code: 2, stderr: "dummy: \"x\": no such file or folder\n" }
    expect run_command("--help").stdout.contains("usage")
  })
}
