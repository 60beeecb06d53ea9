// A small command that drives the library. It's the only code here that reads or writes anything.
import cli
import io
import time { Date }
import ./choices
import ./entries_csv
import ./file_bill
import ./narration
import ./phrases { BadLine }
import ./statement
import ./terms_file
import ./things_to_check

// Turns overlapping timers into billable entries, and explains them in sentences.
data Options {
  terms: cli.File,   // the time zone and each client's terms
  timers: cli.File,  // the timers and write-downs, one on each line
  csv: Bool,         // print the entries as CSV, and say what to check on standard error
  client: Text?,     // keep only this client's entries
  from: Text?,       // keep only this day and later ones, written like 2027-01-01
  to: Text?,         // keep only this day and earlier ones
  statement: Bool,   // print a statement to send, which needs --client, --from and --to
}

Options is cli.Cli {
  terms as "TERMS",
  timers as "TIMERS",
  client as "--client NAME",
  from as "--from DATE",
  to as "--to DATE"
}

data Failure { exit_code: u8, message: Text }

fn contents(file: cli.File, kind: Str) -> Text {
  io.read_text(file.path()) catch e {
    fail Failure { exit_code: 2, message: "The {kind} file could not be read. {e.unquoted()}" }
  }
}

fn mistake_in(kind: Str, line: BadLine) -> Failure {
  Failure {
    exit_code: 1,
    message: "Line {line.number} of the {kind} file needs fixing. {line.advice}",
  }
}

// Unlike `io.print_error`, this doesn't ignore a failure, since she has to hear of each guess.
fn warn(warning: Str) {
  if Stderr.write("{warning}\n") is :failed(_) {
    fail Failure { exit_code: 3, message: "The things to check could not be written." }
  }
}

fn read_date(given: Text?, option: Str) -> Date? {
  text = try given
  date = Date.parse(text.trim()) else fail Failure {
    exit_code: 2,
    message: "After {option}, write a real date like 2027-01-31, with the year first.",
  }

  date
}

fn check_statement(options: Options) {
  if options.csv {
    fail Failure { exit_code: 2, message: "Use either --statement or --csv, and not both." }
  }

  if options.client is none or options.from is none or options.to is none {
    fail Failure {
      exit_code: 2,
      message: "With --statement, give all three of --client, --from and --to.",
    }
  }
}

fn run(options: Options) {
  if options.statement { check_statement(options) }
  (from, to) = (read_date(options.from, "--from"), read_date(options.to, "--to"))
  terms_text = contents(options.terms, "terms")
  timers_text = contents(options.timers, "timers")
  practice = terms_file.read(terms_text) catch line { fail mistake_in("terms", line) }
  choice = choices.choose(practice, options.client, from, to) catch bad {
    fail Failure { exit_code: 2, message: bad.advice }
  }

  bill = file_bill.read_bill(timers_text, practice) catch line { fail mistake_in("timers", line) }
  if options.csv or options.statement {
    for warning in things_to_check.warnings(bill, practice.zone, choice.period) { warn(warning) }
  }

  output = if options.statement {
    statement.write(bill.entries, choice)
  } else if options.csv {
    entries_csv.write(bill.entries, choice)
  } else {
    narration.read_aloud(bill, practice.zone, choice)
  }

  io.write_stdout(output) catch e {
    fail Failure { exit_code: 3, message: "The output is incomplete. {e.unquoted()}" }
  }
}

fn main() -> u8 {
  options = cli.read<Options>("billable", reject_repeats: true) catch e { return cli.report(e) }
  run(options) catch failure {
    io.print_error(failure.message)
    return failure.exit_code
  }

  0
}
