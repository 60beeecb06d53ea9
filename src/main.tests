// These tests run the real main on a simulated machine. Here are those of its files and exit codes,
// and the helpers for the rest, which command/ has by subject.
import server/scenarios { CommandResult, run_command, start_command, write_file }

// Acme pays 300 dollars an hour, and Baker 240. Each has its further lines, or else a blank one.
pub fn terms_with(acme: Str = "", baker: Str = "") -> Text {
  """
    Time zone: America/Chicago

    Client: Acme
    Rate: 300 dollars
    {acme}
    Client: Baker
    Rate: 240 dollars
    {baker}
    """
}

// Runs the command on a timers file and a terms file that have this text.
pub fn run_on(timers: Str, flags: Str = "", terms: Str = terms_with()) -> CommandResult {
  var result = CommandResult {}
  files = [("terms", terms.bytes), ("timers", timers.bytes)]
  scenarios.run(main, autostart: false, files: files, () => {
    result = run_command("terms timers {flags}")
  })

  result
}

// The whole CSV, with its heading and then a row for each of these lines.
pub fn csv_of(rows: Str) -> Text {
  heading = "date,client,matter,activity,description,billed minutes,after-hours minutes,fee"
  "{heading}\r\n" + rows.lines().map(row => "{row}\r\n").join("")
}

const example_terms: Str = embed "../example/terms.txt"
const example_timers: Str = embed "../example/timers.txt"
const example_spoken: Str = embed "../example/spoken.txt"

fn with_example(scene: fn()) {
  files = [("terms", example_terms), ("timers", example_timers)]
  scenarios.run(main, autostart: false, files: files.map(x => (x.0, x.1.bytes)), scene)
}

test "the example is read aloud" with scenarios {
  with_example(() => {
    expect run_command("terms timers") == CommandResult { stdout: example_spoken }
  })
}

const readme: Str = embed "../README.md"

test "README.md shows the example as it is" {
  expect readme.contains("```text\n{each(example_terms, example_timers, example_spoken)}```")
}

test "a mistake is reported by file and line, and nothing is billed" with scenarios {
  with_example(() => {
    write_file("bad", "Date: 2027-01-04\n9 AM to 10 AM; Cole; Will; work; drafting\n")
    expect run_command("terms bad") == CommandResult {
      exit_code: 1,
      stderr: "Line 2 of the timers file needs fixing. The terms have no client named Cole.\n",
    }

    write_file("bad", "Time zone: UTC\nRate\n")
    expect run_command("bad timers") == CommandResult {
      exit_code: 1,
      stderr: "Line 2 of the terms file needs fixing. Write a label, a colon, and then a value.\n",
    }
  })
}

test "a missing file or argument exits with 2" with scenarios {
  with_example(() => {
    expect run_command("terms gone") == CommandResult {
      exit_code: 2,
      stderr: "The timers file could not be read. gone: no such file or folder\n",
    }

    expect run_command("terms").exit_code == 2
  })
}

test "a bill that can't be written out exits with 3" with scenarios {
  with_example(() => {
    command = start_command("terms timers", has_piped_output: true)
    command.close_output()
    expect command.wait_for_exit(5s) == 3
  })
}

test "--csv and --statement can be repeated, before or after the files" with scenarios {
  flag = each("--csv", "--statement")
  chosen = "terms timers --client Acme --from 2027-01-01 --to 2027-01-31"
  with_example(() => {
    once = run_command("{chosen} {flag}")
    expect once.exit_code == 0 and run_command("{flag} {chosen} {flag}") == once
  })
}
