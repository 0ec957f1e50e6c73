// dummy [EDITION] [--out FOLDER] [--keep FOLDER [--closed PAGES]] [--scale PERCENT]
//
// Reads an edition, saves a dummy of each page and their plan, and prints the desk's report.
import cli
import io
import system
import ./closing { ClosedPages }
import ./edition { Edition }
import ./plan
import ./plan_file { Kept }
import ./report
import ./revision
import ./saving
import ./sheet

// Plans the pages of a newspaper.
data Options {
  file: cli.File?,          // the edition, as JSON (standard input if it's left out)
  out: cli.File?,           // where to save the dummies (./dummies if it's left out)
  keep: cli.File?,          // revise the plan that was saved there, and don't start afresh
  closed: List<Text>,       // with --keep, leave these pages as they are, as in 3,4
  scale: sheet.Scale = 40,  // the dummies' size, as a percentage of the printed page's
}

Options is cli.Cli {
  file as "EDITION",
  out as "-o --out FOLDER",
  keep as "--keep FOLDER",
  closed as "--closed PAGES",
  scale as "--scale PERCENT"
}

// The ways that a run can fail. Each one holds the message for the user.
type Failure = wrong_option(Text) | invalid(Text) | read_failed(Text) | write_failed(Text)

fn run(options: Options) {
  // A run that's refused saves nothing.
  claim if fails and not fails Failure.write_failed(_) { saving.save_dummies never called }
  claim never uses files except [
    io.reader_or_stdin,
    io.Reader.read_all,
    saving.read_plan,
    saving.save_dummies,
  ]

  closed = closed_pages(options)
  source = io.reader_or_stdin(options.file?.path()).read_all() catch e {
    fail Failure.read_failed("{e}")
  }

  tonight = edition.parse(source) catch e { fail Failure.invalid(e.message) }
  folder: Path = if options.out is some(named) { named.path() } else { "dummies" }
  text = if options.keep is some(kept_folder) {
    revise(tonight, kept_folder.path(), closed, folder, options.scale)
  } else {
    layout = plan.lay_out(tonight)
    save(folder, tonight, layout, options.scale, none)
    report.desk_report(tonight, layout)
  }

  io.write_stdout(text) catch e {
    fail Failure.write_failed("the report is incomplete: {e.text()}")
  }
}

// If the option is repeated, all its pages are closed.
fn closed_pages(options: Options) -> ClosedPages {
  if not options.closed.is_empty() and options.keep is none {
    fail Failure.wrong_option("--closed needs --keep")
  }

  var numbers = Set<Int>()
  for list in options.closed {
    for digits in list.split(',') {
      number = digits.parse_digits(10)
        else fail Failure.wrong_option("--closed takes page numbers with commas between, as in 3,4")
      numbers.add(number)
    }
  }

  ClosedPages { numbers }
}

// Saves the revised dummies, and returns their report.
fn revise(
  tonight: Edition,
  kept_folder: Path,
  closed: ClosedPages,
  folder: Path,
  scale: sheet.Scale,
) -> Text {
  (source, lock) = saving.read_plan(kept_folder, folder) catch e {
    fail Failure.read_failed("there's no readable plan to keep: {e.text()}")
  }

  kept = plan_file.decode(source) catch e {
    fail Failure.invalid("the kept plan is damaged: {e.why}")
  }

  unknown = closed.numbers.keys().filter(number => not 1 <= number <= kept.plan.piles.size)
  if unknown.first() is some(number) {
    fail Failure.wrong_option("--closed names page {number}, which the kept plan doesn't have")
  }

  check_grid(tonight, kept)
  layout = revision.revise(tonight, kept, closed) catch e {
    fail Failure.invalid("page {e.number} is closed, and the revision can't leave it as it is")
  }

  save(folder, tonight, layout, scale, lock)
  report.revision_report(tonight, layout, kept)
}

fn check_grid(tonight: Edition, kept: Kept) {
  (was, now) = (kept.edition.grid, tonight.grid)
  if was.columns != now.columns or was.lines != now.lines {
    fail Failure.invalid(
      "the kept plan's grid is {was.columns} x {was.lines}, "
        + "but the edition's is {now.columns} x {now.lines}"
    )
  }
}

fn save(
  folder: Path,
  tonight: Edition,
  layout: plan.Plan,
  scale: sheet.Scale,
  take lock: io.Lock?,
) {
  saving.save_dummies(folder, tonight, layout, scale, lock) catch e {
    fail Failure.write_failed("the dummies are incomplete: {e.text()}")
  }
}

fn report_error(exit_code: u8, message: Str) -> u8 {
  io.report(exit_code, "dummy: {system.unquoted_line(message)}")
}

fn main() -> u8 {
  options = cli.read<Options>("dummy") catch e { return cli.report(e) }
  run(options) catch failure {
    return match failure {
      :invalid(message) => report_error(1, message)
      :wrong_option(message) | :read_failed(message) => report_error(2, message)
      :write_failed(message) => report_error(3, message)
    }
  }

  0
}
