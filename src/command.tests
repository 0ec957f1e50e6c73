// Helpers for tests that run the real main, on a simulated machine.
import json
import server/scenarios { CommandResult, read_file, run_command }
import ./edition { Edition }
import ./main as dummy

pub fn run_for(tonight: Edition, arguments: Str = "") -> CommandResult {
  run_command(arguments, input: json.encode(tonight))
}

// The scene starts with a plan in ./dummies, made for the first edition and revised for each other.
pub fn with_dummies_out(editions: [Edition], scene: fn()) {
  scenarios.run(dummy.main, autostart: false, () => {
    for at, tonight in editions {
      expect run_for(tonight, if at == 0 { "" } else { "--keep dummies" }).exit_code == 0
    }

    scene()
  })
}

pub fn expect_first_plan(tonight: Edition, stdout: Str) {
  with_dummies_out([], () => { expect run_for(tonight) == CommandResult { stdout } })
}

// The kept plan is left alone. A later run reads the new one back and moves nothing, even though it
// closes no page.
pub fn expect_revision(earlier: [Edition], tonight: Edition, options: Str = "", stdout: Str) {
  with_dummies_out(earlier, () => {
    kept = read_file("dummies/saved-plan.json")
    expect run_for(tonight, "--keep dummies --out revised {options}") == CommandResult { stdout }
    expect read_file("dummies/saved-plan.json") == kept
    expect run_for(tonight, "--keep revised").stdout.ends_with("again: none\n")
  })
}
