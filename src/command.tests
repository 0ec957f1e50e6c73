// Helpers for tests that run the real main, on a simulated machine.
import json
import server/scenarios { CommandResult, read_file, run_command }
import ./edition { Edition }
import ./main as dummy

pub fn run_for(tonight: Edition, arguments: Str = "") -> CommandResult {
  run_command(arguments, input: json.encode(tonight))
}

// The scene starts with a plan in ./dummies, made for the first edition and revised for each other.
pub fn with_dummies_out(editions: [Edition], scene: fn()) {
  scenarios.run(dummy.main, autostart: false, () => {
    for at, tonight in editions {
      expect run_for(tonight, if at == 0 { "" } else { "--keep dummies" }).exit_code == 0
    }

    scene()
  })
}

// Returns the report of a first plan, for an edition that's written as JSON.
pub fn report_of(source: Str) -> Text {
  var report = ""
  with_dummies_out([], () => {
    result = run_command("", input: source)
    expect result.exit_code == 0 and result.stderr == ""
    report = result.stdout
  })

  report
}

pub fn expect_first_plan(tonight: Edition, stdout: Str) {
  expect report_of(json.encode(tonight)) == stdout
}

// The kept plan is left alone. A later run reads the new one back and moves nothing, even though it
// closes no page.
pub fn expect_revision(earlier: [Edition], tonight: Edition, options: Str = "", stdout: Str) {
  with_dummies_out(earlier, () => {
    kept = read_file("dummies/saved-plan.json")
    expect run_for(tonight, "--keep dummies --out revised {options}") == CommandResult { stdout }
    expect read_file("dummies/saved-plan.json") == kept
    expect run_for(tonight, "--keep revised").stdout.ends_with("again: none\n")
  })
}

fn files_in(folder: Str) -> List<Text?> {
  [
    "page-01.svg", "page-02.svg", "page-03.svg", "page-04.svg", "overview.svg", "saved-plan.json",
  ].map(name => read_file("{folder}/{name}"))
}

// It's tried with a new output folder, and with the kept one.
pub fn expect_refusal(
  earlier: [Edition],
  tonight: Edition,
  arguments: Str,
  exit_code: Int,
  message: Str,
) {
  with_dummies_out(earlier, () => {
    for out in ["revised", "dummies"] {
      before = files_in(out)
      expect run_for(tonight, "--out {out} {arguments}")
        == CommandResult { exit_code, stderr: "dummy: {message}\n" }
      expect files_in(out) == before
    }
  })
}
