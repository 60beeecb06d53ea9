// These tests run the real main on a simulated machine.
import server/scenarios { CommandResult, run_command, start_command, write_file }

const example_terms: Str = embed "../example/terms.txt"
const example_timers: Str = embed "../example/timers.txt"
const example_spoken: Str = embed "../example/spoken.txt"

fn with_example(scene: fn()) {
  files = [("terms", example_terms), ("timers", example_timers)]
  scenarios.run(main, autostart: false, files: files.map(x => (x.0, x.1.bytes)), scene)
}

test "the example is read aloud" with scenarios {
  with_example(() => {
    expect run_command("terms timers") == CommandResult { stdout: example_spoken }
  })
}

test "a mistake is reported by file and line, and nothing is billed" with scenarios {
  with_example(() => {
    write_file("bad", "Date: 2027-01-04\n9 AM to 10 AM; Cole; Will; work; drafting\n")
    expect run_command("terms bad") == CommandResult {
      exit_code: 1,
      stderr: "Line 2 of the timers file needs fixing. The terms have no client named Cole.\n",
    }

    write_file("bad", "Time zone: UTC\nRate\n")
    expect run_command("bad timers") == CommandResult {
      exit_code: 1,
      stderr: "Line 2 of the terms file needs fixing. Write a label, a colon, and then a value.\n",
    }
  })
}

test "a missing file or argument exits with 2" with scenarios {
  with_example(() => {
    expect run_command("terms gone") == CommandResult {
      exit_code: 2,
      stderr: "The timers file could not be read. gone: no such file or folder\n",
    }

    expect run_command("terms").exit_code == 2
  })
}

test "a bill that can't be written out exits with 3" with scenarios {
  with_example(() => {
    command = start_command("terms timers", has_piped_output: true)
    command.close_output()
    expect command.wait_for_exit(5s) == 3
  })
}

test "CSV has the entries that bill something, and what to check is still said" with scenarios {
  with_example(() => {
    write_file(
      "day",
      """
        Date: 2027-01-04
        4:30 PM to 5:20 PM; Baker; Lease; work; reading, noting
        4:40 PM to 5 PM; Acme; Merger; travel; taxi
        8 PM onward; Baker; Lease; work; research
        """,
    )
    expect run_command("--csv terms day") == CommandResult {
      stdout: "date,client,matter,activity,description,billed minutes,after-hours minutes,fee\r\n"
        + "2027-01-04,Baker,Lease,work,\"reading, noting\",60,20,280.00\r\n",
      stderr: "A timer was set aside and is not billed. It is work for Baker on Lease, research. "
        + "Counting any restarts, "
        + "it ran from 8 PM on Monday, January 4, 2027, and was never stopped. Give it a stop time.\n",
    }
  })
}

test "with CSV, every thing to check is said, even if nothing is billed" with scenarios {
  with_example(() => {
    write_file(
      "day",
      "Date: 2027-01-04\n9 AM onward; Acme; Merger; work; a\n1 PM onward; Baker; Lease; work; b",
    )
    result = run_command("--csv terms day")
    expect result.exit_code == 0 and result.stdout.count("\n") == 1
    expect result.stderr.count("A timer was set aside") == 2
    expect result.stderr.contains("Merger, a.") and result.stderr.contains("Lease, b.")
  })
}
