// dummy [EDITION] [--out FOLDER] [--keep FOLDER] [--scale PERCENT]
//
// Reads an edition, saves a dummy of each page and their plan, and prints the desk's report.
import cli
import io
import system
import ./edition { Edition }
import ./plan
import ./plan_file { Kept }
import ./report
import ./revision
import ./saving
import ./sheet

// Plans the pages of a newspaper.
data Options {
  file: cli.File?,          // the edition, as JSON (standard input if it's left out)
  out: cli.File?,           // where to save the dummies (./dummies if it's left out)
  keep: cli.File?,          // revise the plan that was saved there, and don't start afresh
  scale: sheet.Scale = 40,  // the dummies' size, as a percentage of the printed page's
}

Options is cli.Cli {
  file as "EDITION", out as "-o --out FOLDER", keep as "--keep FOLDER", scale as "--scale PERCENT"
}

// The ways that a run can fail. Each one holds the message for the user.
type Failure = invalid(Text) | read_failed(Text) | write_failed(Text)

fn run(options: Options) {
  source = io.reader_or_stdin(options.file?.path()).read_all() catch e {
    fail Failure.read_failed("{e}")
  }

  tonight = edition.parse(source) catch e { fail Failure.invalid(e.message) }
  folder: Path = if options.out is some(named) { named.path() } else { "dummies" }
  text = if options.keep is some(kept_folder) {
    revise(tonight, kept_folder.path(), folder, options.scale)
  } else {
    layout = plan.lay_out(tonight)
    save(folder, tonight, layout, options.scale, none)
    report.desk_report(tonight, layout)
  }

  io.write_stdout(text) catch e {
    fail Failure.write_failed("the report is incomplete: {e.text()}")
  }
}

// Saves the revised dummies, and returns their report.
fn revise(tonight: Edition, kept_folder: Path, folder: Path, scale: sheet.Scale) -> Text {
  (source, lock) = saving.read_plan(kept_folder, folder) catch e {
    fail Failure.read_failed("there's no readable plan to keep: {e.text()}")
  }

  kept = plan_file.decode(source) catch e {
    fail Failure.invalid("the kept plan is damaged: {e.why}")
  }

  check_grid(tonight, kept)
  layout = revision.revise(tonight, kept) catch e {
    fail Failure.invalid("page {e.number} is closed, and the revision can't leave it as it is")
  }

  save(folder, tonight, layout, scale, lock)
  report.revision_report(tonight, layout, kept)
}

fn check_grid(tonight: Edition, kept: Kept) {
  (was, now) = (kept.edition.grid, tonight.grid)
  if was.columns != now.columns or was.lines != now.lines {
    fail Failure.invalid(
      "the kept plan's grid is {was.columns} x {was.lines}, "
        + "but the edition's is {now.columns} x {now.lines}"
    )
  }
}

fn save(
  folder: Path,
  tonight: Edition,
  layout: plan.Plan,
  scale: sheet.Scale,
  take lock: io.Lock?,
) {
  saving.save_dummies(folder, tonight, layout, scale, lock) catch e {
    fail Failure.write_failed("the dummies are incomplete: {e.text()}")
  }
}

fn report_error(exit_code: u8, message: Str) -> u8 {
  io.report(exit_code, "dummy: {system.unquoted_line(message)}")
}

fn main() -> u8 {
  options = cli.read<Options>("dummy") catch e { return cli.report(e) }
  run(options) catch failure {
    return match failure {
      :invalid(message) => report_error(1, message)
      :read_failed(message) => report_error(2, message)
      :write_failed(message) => report_error(3, message)
    }
  }

  0
}
