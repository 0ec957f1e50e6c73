// dummy [EDITION] [--out FOLDER] [--scale PERCENT]
//
// Reads an edition, saves a dummy of each page, and prints the desk's report.
import cli
import io
import system
import ./edition
import ./plan
import ./report
import ./saving
import ./sheet

// Plans the pages of a newspaper.
data Options {
  file: cli.File?,          // the edition, as JSON (standard input if it's left out)
  out: cli.File?,           // where to save the dummies (./dummies if it's left out)
  scale: sheet.Scale = 40,  // their size, as a percentage of the printed page's
}

Options is cli.Cli {
  file as "EDITION", out as "-o --out FOLDER", scale as "--scale PERCENT"
}

// The ways that a run can fail. Each one holds the message for the user.
type Failure = invalid(Text) | read_failed(Text) | write_failed(Text)

fn run(options: Options) {
  source = io.reader_or_stdin(options.file?.path()).read_all() catch e {
    fail Failure.read_failed("{e}")
  }

  tonight = edition.parse(source) catch e { fail Failure.invalid(e.message) }
  layout = plan.lay_out(tonight)
  folder: Path = if options.out is some(named) { named.path() } else { "dummies" }
  saving.save_dummies(folder, tonight, layout, options.scale) catch e {
    fail Failure.write_failed("the dummies are incomplete: {e.text()}")
  }

  io.write_stdout(report.desk_report(tonight, layout)) catch e {
    fail Failure.write_failed("the report is incomplete: {e.text()}")
  }
}

fn report_error(exit_code: u8, message: Str) -> u8 {
  io.report(exit_code, "dummy: {system.unquoted_line(message)}")
}

fn main() -> u8 {
  options = cli.read<Options>("dummy") catch e { return cli.report(e) }
  run(options) catch failure {
    return match failure {
      :invalid(message) => report_error(1, message)
      :read_failed(message) => report_error(2, message)
      :write_failed(message) => report_error(3, message)
    }
  }

  0
}
