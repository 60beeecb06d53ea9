// These tests run the real main on a simulated machine.
import server/scenarios { CommandResult, run_command, start_command, write_file }

const example_terms: Str = embed "../example/terms.txt"
const example_timers: Str = embed "../example/timers.txt"
const example_spoken: Str = embed "../example/spoken.txt"

fn with_example(scene: fn()) {
  files = [("terms", example_terms), ("timers", example_timers)]
  scenarios.run(main, autostart: false, files: files.map(x => (x.0, x.1.bytes)), scene)
}

test "the example is read aloud" with scenarios {
  with_example(() => {
    expect run_command("terms timers") == CommandResult { stdout: example_spoken }
  })
}

test "a mistake is reported by file and line, and nothing is billed" with scenarios {
  with_example(() => {
    write_file("bad", "Date: 2027-01-04\n9 AM to 10 AM; Cole; Will; work; drafting\n")
    expect run_command("terms bad") == CommandResult {
      exit_code: 1,
      stderr: "Line 2 of the timers file needs fixing. The terms have no client named Cole.\n",
    }

    write_file("bad", "Time zone: UTC\nRate\n")
    expect run_command("bad timers") == CommandResult {
      exit_code: 1,
      stderr: "Line 2 of the terms file needs fixing. Write a label, a colon, and then a value.\n",
    }
  })
}

test "a missing file or argument exits with 2" with scenarios {
  with_example(() => {
    expect run_command("terms gone") == CommandResult {
      exit_code: 2,
      stderr: "The timers file could not be read. gone: no such file or folder\n",
    }

    expect run_command("terms").exit_code == 2
  })
}

test "a bill that can't be written out exits with 3" with scenarios {
  with_example(() => {
    command = start_command("terms timers", has_piped_output: true)
    command.close_output()
    expect command.wait_for_exit(5s) == 3
  })
}

test "CSV has the entries that bill something, and what to check is still said" with scenarios {
  with_example(() => {
    write_file(
      "day",
      """
        Date: 2027-01-04
        4:30 PM to 5:20 PM; Baker; Lease; work; reading, noting
        4:40 PM to 5 PM; Acme; Merger; travel; taxi
        8 PM onward; Baker; Lease; work; research
        """,
    )
    expect run_command("--csv terms day") == CommandResult {
      stdout: "date,client,matter,activity,description,billed minutes,after-hours minutes,fee\r\n"
        + "2027-01-04,Baker,Lease,work,\"reading, noting\",60,20,280.00\r\n",
      stderr: "A timer was set aside and is not billed. It is work for Baker on Lease, research. "
        + "Counting any restarts, "
        + "it ran from 8 PM on Monday, January 4, 2027, and was never stopped. Give it a stop time.\n",
    }
  })
}

test "with CSV, every thing to check is said, even if nothing is billed" with scenarios {
  with_example(() => {
    write_file(
      "day",
      "Date: 2027-01-04\n9 AM onward; Acme; Merger; work; a\n1 PM onward; Baker; Lease; work; b",
    )
    result = run_command("--csv terms day")
    expect result.exit_code == 0 and result.stdout.count("\n") == 1
    expect result.stderr.count("A timer was set aside") == 2
    expect result.stderr.contains("Merger, a.") and result.stderr.contains("Lease, b.")
  })
}

const chicago_terms = """
  Time zone: America/Chicago
  Client: Acme
  Rate: 300 dollars
  Client: Baker
  Rate: 240 dollars
  Travel: 50 percent
  """

const csv_heading = "date,client,matter,activity,description,billed minutes,after-hours minutes,fee"

// Runs the command on timers for Monday, January 4, 2027.
fn run_day(timers: Str, terms: Str = chicago_terms, flags: Str = "") -> CommandResult {
  write_file("terms", terms)
  write_file("timers", "Date: 2027-01-04\n{timers}")
  run_command("terms timers {flags}")
}

test "a task that's spelled four ways is rounded once" with scenarios {
  with_example(() => {
    result = run_day("""
      9 AM to 9:01 AM; Acme; Estate; work; Jo's will
      9:01 AM to 9:02 AM; Acme; Estate; work; Jo\u{2019}s will
      9:02 AM to 9:03 AM; Acme; Estate; work; Jo's will.
      9:03 AM to 9:04 AM; Acme; Estate; work; Jo's\u{200b} will
      """)
    expect result == CommandResult {
      stdout: """
        The total is 30 dollars, for 6 minutes.
        Acme is billed 30 dollars, for 6 minutes.

        Monday, January 4, 2027 has 1 entry.
        Entry 1. This is work for Acme on Estate, Jo's will. It comes to 30 dollars, for 6 minutes. You spent 4 minutes, from 9 AM to 9:04 AM. Rounding to increments of 6 minutes added 2 minutes.

        """,
    }
  })
}

test "the first spelling is kept, and a client's comes from the terms" with scenarios {
  with_example(() => {
    timers = """
      9 AM to 9:02 AM; o\u{2019}neil inc; 1.12; work; re\u{ad}view
      10 AM to 10:02 AM; O'Neil Inc.; 11.2; work; review
      11 AM to 11:02 AM; O'Neil Inc.,; 1.12 .\u{2060}; work; Review?!
      """
    terms = "Time zone: America/Chicago\nClient: O'Neil Inc.\nRate: 300 dollars"
    expect run_day(timers, terms, "--csv") == CommandResult {
      stdout: "{csv_heading}\r\n"
        + "2027-01-04,O'Neil Inc.,1.12,work,re\u{ad}view,6,0,30.00\r\n"
        + "2027-01-04,O'Neil Inc.,11.2,work,re\u{ad}view,6,0,30.00\r\n",
    }
  })
}

test "terms for two clients that sound alike are refused" with scenarios {
  with_example(() => {
    terms = """
      Time zone: America/Chicago
      Client: Acme Inc
      Rate: 300 dollars
      Client: Acme Inc.
      Rate: 200 dollars
      """
    expect run_day("9 AM to 10 AM; Acme Inc; Merger; work; drafting", terms) == CommandResult {
      exit_code: 1,
      stderr: "Line 4 of the terms file needs fixing. That client already has terms.\n",
    }
  })
}
