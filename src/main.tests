// These tests run the real main on a simulated machine.
import csv
import server/scenarios { CommandResult, run_command, start_command, write_file }

// Acme pays 300 dollars an hour, and Baker 240. Each has its further lines, or else a blank one.
pub fn terms_with(acme: Str = "", baker: Str = "") -> Text {
  """
    Time zone: America/Chicago

    Client: Acme
    Rate: 300 dollars
    {acme}
    Client: Baker
    Rate: 240 dollars
    {baker}
    """
}

// Runs the command on a timers file and a terms file that have this text.
pub fn run_on(timers: Str, flags: Str = "", terms: Str = terms_with()) -> CommandResult {
  var result = CommandResult {}
  files = [("terms", terms.bytes), ("timers", timers.bytes)]
  scenarios.run(main, autostart: false, files: files, () => {
    result = run_command("terms timers {flags}")
  })

  result
}

// The whole CSV, with its heading and then a row for each of these lines.
pub fn csv_of(rows: Str) -> Text {
  heading = "date,client,matter,activity,description,billed minutes,after-hours minutes,fee"
  "{heading}\r\n" + rows.lines().map(row => "{row}\r\n").join("")
}

const example_terms: Str = embed "../example/terms.txt"
const example_timers: Str = embed "../example/timers.txt"
const example_spoken: Str = embed "../example/spoken.txt"

fn with_example(scene: fn()) {
  files = [("terms", example_terms), ("timers", example_timers)]
  scenarios.run(main, autostart: false, files: files.map(x => (x.0, x.1.bytes)), scene)
}

test "the example is read aloud" with scenarios {
  with_example(() => {
    expect run_command("terms timers") == CommandResult { stdout: example_spoken }
  })
}

test "a mistake is reported by file and line, and nothing is billed" with scenarios {
  with_example(() => {
    write_file("bad", "Date: 2027-01-04\n9 AM to 10 AM; Cole; Will; work; drafting\n")
    expect run_command("terms bad") == CommandResult {
      exit_code: 1,
      stderr: "Line 2 of the timers file needs fixing. The terms have no client named Cole.\n",
    }

    write_file("bad", "Time zone: UTC\nRate\n")
    expect run_command("bad timers") == CommandResult {
      exit_code: 1,
      stderr: "Line 2 of the terms file needs fixing. Write a label, a colon, and then a value.\n",
    }
  })
}

test "a missing file or argument exits with 2" with scenarios {
  with_example(() => {
    expect run_command("terms gone") == CommandResult {
      exit_code: 2,
      stderr: "The timers file could not be read. gone: no such file or folder\n",
    }

    expect run_command("terms").exit_code == 2
  })
}

test "a bill that can't be written out exits with 3" with scenarios {
  with_example(() => {
    command = start_command("terms timers", has_piped_output: true)
    command.close_output()
    expect command.wait_for_exit(5s) == 3
  })
}

test "CSV has the entries that bill something, and what to check is still said" with scenarios {
  terms = terms_with(baker: "Increment: 15 minutes\nAfter hours: 150 percent")
  timers = """
    Date: 2027-01-04
    4:30 PM to 5:20 PM; Baker; Lease; work; reading, noting
    4:40 PM to 5 PM; Acme; Merger; travel; taxi
    8 PM onward; Baker; Lease; work; research
    """
  expect run_on(timers, "--csv", terms) == CommandResult {
    stdout: csv_of("2027-01-04,Baker,Lease,work,\"reading, noting\",60,20,280.00"),
    stderr: """
      A timer was set aside and is not billed. It is work for Baker on Lease, research. Counting any restarts, it ran from 8 PM on Monday, January 4, 2027, and was never stopped. Give it a stop time.
      A work timer was already running when a trip began, and may have been left on. The trip is travel for Acme on Merger, taxi. It began at 4:40 PM on Monday, January 4, 2027. The timer is work for Baker on Lease, reading, noting. If you had stopped working, correct its stop time.

      """,
  }
}

test "with CSV, every thing to check is said, even if nothing is billed" with scenarios {
  timers = """
    Date: 2027-01-04
    9 AM onward; Acme; Merger; work; a
    1 PM onward; Baker; Lease; work; b
    """
  result = run_on(timers, "--csv")
  expect result.exit_code == 0 and result.stdout.count("\n") == 1
  expect result.stderr.count("A timer was set aside") == 2
  expect result.stderr.contains("Merger, a.") and result.stderr.contains("Lease, b.")
}

test "a task that's spelled four ways is rounded once" with scenarios {
  timers = """
    Date: 2027-01-04
    9 AM to 9:01 AM; Acme; Estate; work; Jo's will
    9:01 AM to 9:02 AM; Acme; Estate; work; Jo\u{2019}s will
    9:02 AM to 9:03 AM; Acme; Estate; work; Jo's will.
    9:03 AM to 9:04 AM; Acme; Estate; work; Jo's\u{200b} will
    """
  expect run_on(timers) == CommandResult {
    stdout: """
      The total is 30 dollars, for 6 minutes.
      Acme is billed 30 dollars, for 6 minutes.

      Monday, January 4, 2027 has 1 entry.
      Entry 1. This is work for Acme on Estate, Jo's will. It comes to 30 dollars, for 6 minutes. You spent 4 minutes, from 9 AM to 9:04 AM. Rounding to increments of 6 minutes added 2 minutes.

      """,
  }
}

test "the first spelling is kept, and a client's comes from the terms" with scenarios {
  timers = """
    Date: 2027-01-04
    9 AM to 9:02 AM; o\u{2019}neil inc; 1.12; work; re\u{ad}view
    10 AM to 10:02 AM; O'Neil Inc.; 11.2; work; review
    11 AM to 11:02 AM; O'Neil Inc.,; 1.12 .\u{2060}; work; Review?!
    """
  terms = "Time zone: America/Chicago\nClient: O'Neil Inc.\nRate: 300 dollars"
  expect run_on(timers, "--csv", terms) == CommandResult {
    stdout: csv_of("""
      2027-01-04,O'Neil Inc.,1.12,work,re\u{ad}view,6,0,30.00
      2027-01-04,O'Neil Inc.,11.2,work,re\u{ad}view,6,0,30.00
      """),
  }
}

test "terms for two clients that sound alike are refused" with scenarios {
  terms = """
    Time zone: America/Chicago
    Client: Acme Inc
    Rate: 300 dollars
    Client: Acme Inc.
    Rate: 200 dollars
    """
  timers = "Date: 2027-01-04\n9 AM to 10 AM; Acme Inc; Merger; work; drafting"
  expect run_on(timers, terms: terms) == CommandResult {
    exit_code: 1,
    stderr: "Line 4 of the terms file needs fixing. That client already has terms.\n",
  }
}

test "a desk timer that's left on during a trip is billed, and announced" with scenarios {
  terms = terms_with(baker: "Travel: 50 percent")
  timers = """
    Date: 2027-01-04
    1 PM to 2 PM; Acme; Merger; work; drafting
    2 PM to 6 PM; Acme; Merger; work; drafting
    2 PM to 5 PM; Baker; Lease; travel; drive to court
    """
  expect run_on(timers, terms: terms) == CommandResult {
    stdout: """
      The total is 1,500 dollars, for 5 hours.
      Acme is billed 1,500 dollars, for 5 hours.
      Baker is billed 0 dollars, for 0 minutes.

      You have 1 thing to check.
      A work timer was already running when a trip began, and may have been left on. The trip is travel for Baker on Lease, drive to court. It began at 2 PM on Monday, January 4, 2027. The timer is work for Acme on Merger, drafting. If you had stopped working, correct its stop time.

      Monday, January 4, 2027 has 2 entries.
      Entry 1. This is work for Acme on Merger, drafting. It comes to 1,500 dollars, for 5 hours. You spent 5 hours, from 1 PM to 6 PM.
      Entry 2. This is travel for Baker on Lease, drive to court. Nothing is billed. All of its time went to other tasks. Of the trip, 3 hours counted instead as work for Acme on Merger, drafting.

      """,
  }
}

test "a call, or work that ends or begins with the trip, isn't announced" with scenarios {
  terms = terms_with(baker: "Travel: 50 percent")
  timers = """
    Date: 2027-01-04
    9 AM to 10 AM; Acme; Merger; work; drafting
    9:48 AM to 10:12 AM; Acme; Merger; call; the bank
    10 AM to noon; Baker; Lease; travel; train
    10 AM to 10:30 AM; Acme; Merger; work; reading
    """
  expect run_on(timers, terms: terms) == CommandResult {
    stdout: """
      The total is 630 dollars, for 3 hours.
      Acme is billed 450 dollars, for 1 hour and 30 minutes.
      Baker is billed 180 dollars, for 1 hour and 30 minutes.

      Monday, January 4, 2027 has 4 entries.
      Entry 1. This is work for Acme on Merger, drafting. It comes to 240 dollars, for 48 minutes. You spent 48 minutes, from 9 AM to 9:48 AM. It gave up 12 minutes to a call for Acme on Merger, the bank.
      Entry 2. This is a call for Acme on Merger, the bank. It comes to 60 dollars, for 12 minutes. You spent 12 minutes, from 9:48 AM to 10 AM. It gave up 12 minutes to work for Acme on Merger, reading.
      Entry 3. This is work for Acme on Merger, reading. It comes to 150 dollars, for 30 minutes. You spent 30 minutes, from 10 AM to 10:30 AM.
      Entry 4. This is travel for Baker on Lease, train. It comes to 180 dollars, for 1 hour and 30 minutes. You spent 1 hour and 30 minutes, from 10:30 AM to noon. Of the trip, 30 minutes counted instead as work for Acme on Merger, reading. It bills 1 hour and 30 minutes of travel at 50 percent of your rate.

      """,
  }
}

test "a timer of under a minute is announced once" with scenarios {
  timers = """
    Date: 2027-01-04
    9 AM to 9 AM; Acme; Merger; call; voicemail
    9 AM to 9 AM; Acme; Merger; call; voicemail
    """
  expect run_on(timers) == CommandResult {
    stdout: """
      There is nothing to bill.

      You have 1 thing to check.
      A timer started and stopped in the same minute, and is not billed. It is a call for Acme on Merger, voicemail. It was at 9 AM on Monday, January 4, 2027. To bill it, give it a later stop time.

      """,
  }
}

test "set-aside timers are announced first, then trips, and then timers of under a minute"
    with scenarios {
  terms = terms_with(baker: "Travel: 50 percent")
  timers = """
    Date: 2027-01-04
    8 AM to 8 AM; Baker; Lease; call; voicemail
    9 AM to 11 AM; Acme; Merger; work; drafting
    9:30 AM to 10:30 AM; Baker; Lease; work; notice
    9:45 AM onward; Acme; Audit; work; research
    10 AM to noon; Baker; Lease; travel; taxi
    """
  expect run_on(timers, terms: terms) == CommandResult {
    stdout: """
      The total is 660 dollars, for 3 hours.
      Acme is billed 300 dollars, for 1 hour.
      Baker is billed 360 dollars, for 2 hours.

      You have 3 things to check.
      A timer was set aside and is not billed. It is work for Acme on Audit, research. Counting any restarts, it ran from 9:45 AM on Monday, January 4, 2027, and was never stopped. Give it a stop time.
      A work timer was already running when a trip began, and may have been left on. The trip is travel for Baker on Lease, taxi. It began at 10 AM on Monday, January 4, 2027. The timer is work for Baker on Lease, notice. If you had stopped working, correct its stop time.
      A timer started and stopped in the same minute, and is not billed. It is a call for Baker on Lease, voicemail. It was at 8 AM on Monday, January 4, 2027. To bill it, give it a later stop time.

      Monday, January 4, 2027 has 3 entries.
      Entry 1. This is work for Acme on Merger, drafting. It comes to 300 dollars, for 1 hour. You spent 1 hour, in 2 parts between 9 AM and 11 AM. It gave up 1 hour to work for Baker on Lease, notice.
      Entry 2. This is work for Baker on Lease, notice. It comes to 240 dollars, for 1 hour. You spent 1 hour, from 9:30 AM to 10:30 AM.
      Entry 3. This is travel for Baker on Lease, taxi. It comes to 120 dollars, for 1 hour. You spent 1 hour, from 11 AM to noon. Of the trip, 30 minutes counted instead as work for Baker on Lease, notice. Of the trip, 30 minutes counted instead as work for Acme on Merger, drafting. It bills 1 hour of travel at 50 percent of your rate.

      """,
  }
}

test "with CSV, a timer of under a minute is announced unless its task was being timed"
    with scenarios {
  timers = """
    Date: 2027-01-04
    9 AM to 9 AM; Acme; Merger; work; drafting
    9 AM to 10 AM; Acme; Merger; work; drafting
    9:30 AM to 9:30 AM; Acme; Merger; work; drafting
    10 AM to 10 AM; Acme; Merger; work; drafting
    9:30 AM to 9:30 AM; Baker; Lease; call; voicemail
    """
  expect run_on(timers, "--csv") == CommandResult {
    stdout: csv_of("2027-01-04,Acme,Merger,work,drafting,60,0,300.00"),
    stderr: """
      A timer started and stopped in the same minute, and is not billed. It is a call for Baker on Lease, voicemail. It was at 9:30 AM on Monday, January 4, 2027. To bill it, give it a later stop time.

      """,
  }
}

test "written-down minutes are still billed, and still use up the cap" with scenarios {
  terms = terms_with(acme: "Daily cap: 2 hours", baker: "Increment: 15 minutes")
  timers = """
    Date: 2027-01-04
    9 AM to 10:30 AM; Acme; Merger; work; research
    no charge; acme; merger; work; research
    11 AM to noon; Acme; Merger; work; drafting
    1 PM to 2 PM; Baker; Lease; work; the renewal
    1:10 PM to 1:40 PM; Baker; Lease; call; thanks
    Write down 120 dollars; Baker; Lease; call; thanks
    """
  expect run_on(timers, "--csv", terms) == CommandResult {
    stdout: csv_of("""
      2027-01-04,Acme,Merger,work,research,90,0,0.00
      2027-01-04,Acme,Merger,work,drafting,30,0,150.00
      2027-01-04,Baker,Lease,work,the renewal,30,0,120.00
      2027-01-04,Baker,Lease,call,thanks,30,0,0.00
      """),
  }
}

const three_days = """
  Date: 2027-01-03
  2 PM to midnight; Baker; Lease; work; research
  Date: 2027-01-04
  9 AM to 9 AM; Acme; Merger; call; voicemail
  10 AM to 11 AM; Acme; Merger; work; drafting
  3 PM to 1 AM on 2027-01-05; Baker; Lease; work; the renewal
  Date: 2027-01-05
  8 AM to 8:30 AM; Baker; Lease; call; the landlord
  9 AM to 10 AM; Acme; Merger; work; drafting
  9:20 AM to 9:30 AM; Baker; Lease; call; the landlord
  Write down 20 dollars; Acme; Merger; work; drafting
  """

const renewal_warning = "A timer was set aside and is not billed. It is work for Baker on Lease, the renewal. Counting any restarts, it ran from 3 PM on Monday, January 4, 2027, to 1 AM on Tuesday, January 5, 2027. That is 10 hours without a break. Correct it, or mark each of its parts confirmed."

test "the chosen entries are totaled and numbered, with any client's things to check"
    with scenarios {
  terms = terms_with(baker: "Increment: 15 minutes")
  expect run_on(three_days, "--client Acme --from 2027-01-05", terms) == CommandResult {
    stdout: """
      The total is 250 dollars, for 54 minutes.
      Acme is billed 250 dollars, for 54 minutes.

      You have 1 thing to check.
      {renewal_warning}

      Tuesday, January 5, 2027 has 1 entry.
      Entry 1. This is work for Acme on Merger, drafting. It comes to 250 dollars, for 54 minutes. You spent 50 minutes, in 2 parts between 9 AM and 10 AM. It gave up 10 minutes to a call for Baker on Lease, the landlord. Rounding to increments of 6 minutes added 4 minutes. You wrote it down by 20 dollars.

      """,
  }

  expect run_on(three_days, "--client Acme --from 2027-01-05 --csv", terms) == CommandResult {
    stdout: csv_of("2027-01-05,Acme,Merger,work,drafting,54,0,250.00"),
    stderr: "{renewal_warning}\n",
  }
}

test "a period's last day ends at midnight, even in the middle of a timer" with scenarios {
  terms = terms_with(baker: "Increment: 15 minutes")
  timers = """
    Date: 2027-01-31
    11 PM to 1 AM on 2027-02-01; Acme; Merger; work; closing papers
    11:40 PM to 12:20 AM on 2027-02-01; Baker; Lease; call; a flood
    Date: 2027-02-01
    No charge; Baker; Lease; call; a flood
    """
  expect run_on(timers, "--csv --to 2027-01-31", terms) == CommandResult {
    stdout: csv_of("""
      2027-01-31,Acme,Merger,work,closing papers,42,42,210.00
      2027-01-31,Baker,Lease,call,a flood,30,30,120.00
      """),
  }
}

test "a tie between another client's timers is still announced" with scenarios {
  timers = """
    Date: 2027-01-04
    9 AM to 10 AM; Baker; Lease; work; a
    9 AM to 10 AM; Baker; Lease; work; b
    """
  expect run_on(timers, "--client Acme").stdout.starts_with(
    "There is nothing to bill.\n\nYou have 1 thing to check.\nOn Monday, January 4, 2027, two timers"
  )
}

const needs_all_three: Str = "With --statement, give all three of --client, --from and --to."

table Misuse       | flags: Str                                      | advice: Str {
  unknown_client   | "--client Cole"                                 | "The terms have no client named Cole. Give the name as it is in the terms."
  unreal_date      | "--from 2027-02-30"                             | "After --from, write a real date like 2027-01-31, with the year first."
  odd_date         | "--to 1/31/2027"                                | "After --to, write a real date like 2027-01-31, with the year first."
  backward         | "--from 2027-01-05 --to 2027-01-04"             | "The period ends before it begins. Correct one of its dates."
  statement_as_csv | "--statement --client Acme --from 2027-01-01 --to 2027-01-31 --csv" | "Use either --statement or --csv, and not both."
  no_client        | "--statement --from 2027-01-01 --to 2027-01-31" | needs_all_three
  no_from          | "--statement --client Acme --to 2027-01-31"     | needs_all_three
  no_to            | "--statement --client Acme --from 2027-01-01"   | needs_all_three
}

test "a bad choice exits with 2, and says what to correct" with scenarios {
  misuse = each(Misuse.all)
  timers = "Date: 2027-01-04\n9 AM to 10 AM; Acme; Merger; work; drafting"
  expect run_on(timers, misuse.flags) == CommandResult { exit_code: 2, stderr: "{misuse.advice}\n" }
}

const january_statement: Str = "--statement --client Acme --from 2027-01-01 --to 2027-01-31"

test "a statement has one client's month, with its write-downs" with scenarios {
  terms = terms_with(acme: "Travel: 50 percent", baker: "Increment: 15 minutes")
  timers = """
    Date: 2027-01-04
    Write down 50 dollars; Acme; MERGER; work; Drafting.
    9 AM to 1:10 PM; Acme; Merger; work; drafting
    9:40 AM to 9:52 AM; Baker; Lease; call; the landlord's counsel
    2 PM to 2:10 PM; Acme; Merger; call; status
    No charge; Acme; Merger; call; status

    Date: 2027-01-05
    1 PM to 4 PM; Acme; Merger; travel; train
    2 PM to 3 PM; Baker; Lease; work; reviewing the renewal

    Date: 2027-02-01
    9 AM to 10 AM; Acme; Merger; work; drafting
    """
  expect run_on(timers, january_statement, terms) == CommandResult {
    stdout: """
      Statement for Acme, from January 1, 2027 to January 31, 2027.
      The rate is 300 dollars an hour.
      The total is 1,450 dollars, for 6.2 hours.

      Merger comes to 1,450 dollars, for 6.2 hours.
      January 4, 2027. Work: drafting. 4.0 hours. Reduced by 50 dollars. The fee is 1,150 dollars.
      January 4, 2027. Call: status. 0.2 hours. No charge.
      January 5, 2027. Travel: train. 2.0 hours. It bills 2.0 hours of travel at 50 percent of the rate. The fee is 300 dollars.

      """,
  }
}

test "a statement goes matter by matter, without those that bill no minutes" with scenarios {
  terms = """
    Time zone: America/Chicago

    Client: O\u{2019}Neil, Inc.
    Rate: 240 dollars
    Increment: 5 minutes
    After hours: 150 percent
    Travel: 0 percent
    """
  timers = """
    Date: 2027-01-05
    4:10 PM to 5:15 PM; O'Neil, Inc.; estate; work; reading the will.
    Write down 12.50 dollars; O'Neil, Inc.; estate; work; reading the will
    Date: 2027-01-04
    8 AM to 9 AM; O'Neil, Inc.; Appeal; travel; drive to court
    9 AM to 9:13 AM; O'Neil, Inc.; Zoning; call; the clerk
    10 AM to 10:25 AM; O'Neil, Inc.; estate; call; the executor
    """
  flags = "--statement --client \"o'neil, inc\" --from 2027-01-04 --to 2027-01-05"
  expect run_on(timers, flags, terms) == CommandResult {
    stdout: """
      Statement for O\u{2019}Neil, Inc., from January 4, 2027 to January 5, 2027.
      The rate is 240 dollars an hour.
      The total is 437 dollars and 50 cents, for 1.75 hours.

      estate comes to 377 dollars and 50 cents, for 1.5 hours.
      January 4, 2027. Call: the executor. 25 minutes. The fee is 100 dollars.
      January 5, 2027. Work: reading the will. 1 hour and 5 minutes. It bills 0.25 hours after hours at 150 percent of the rate. Reduced by 12 dollars and 50 cents. The fee is 277 dollars and 50 cents.

      Zoning comes to 60 dollars, for 0.25 hours.
      January 4, 2027. Call: the clerk. 0.25 hours. The fee is 60 dollars.

      """,
  }
}

test "a bad write-down is a mistake, even for another client and month" with scenarios {
  terms = terms_with(baker: "Increment: 15 minutes")
  timers = """
    Date: 2027-01-04
    9 AM to 10 AM; Acme; Merger; work; drafting
    Date: 2027-02-01
    Write down 60.01 dollars; Baker; Lease; call; the landlord
    9 AM to 9:10 AM; Baker; Lease; call; the landlord
    """
  expect run_on(timers, january_statement, terms) == CommandResult {
    exit_code: 1,
    stderr: "Line 4 of the timers file needs fixing. That is more than the entry's fee, which is 60 dollars.\n",
  }
}

test "a statement's things to check go to standard error, even if nothing is billed"
    with scenarios {
  terms = terms_with(acme: "Travel: 50 percent", baker: "Increment: 15 minutes")
  timers = """
    Date: 2026-12-30
    4 PM onward; Baker; Lease; work; research
    Date: 2027-01-04
    1 PM to 2 PM; Acme; Merger; travel; train
    1 PM to 2 PM; Baker; Lease; work; the renewal
    """
  expect run_on(timers, january_statement, terms) == CommandResult {
    stdout: """
      Statement for Acme, from January 1, 2027 to January 31, 2027.
      There is nothing to bill.

      """,
    stderr: "A timer was set aside and is not billed. It is work for Baker on Lease, research. Counting any restarts, it ran from 4 PM on Wednesday, December 30, 2026, and was never stopped. Give it a stop time.\n",
  }
}

test "a short call bills the minimum, and takes no more from what it interrupted" with scenarios {
  terms = terms_with(baker: "Minimum call: 12 minutes")
  timers = """
    Date: 2027-01-04
    9 AM to 10 AM; Acme; Merger; work; drafting
    9:20 AM to 9:23 AM; Baker; Lease; call; landlord
    11 AM to 11:02 AM; Acme; Merger; call; status
    """
  expect run_on(timers, terms: terms) == CommandResult {
    stdout: """
      The total is 378 dollars, for 1 hour and 18 minutes.
      Acme is billed 330 dollars, for 1 hour and 6 minutes.
      Baker is billed 48 dollars, for 12 minutes.

      Monday, January 4, 2027 has 3 entries.
      Entry 1. This is work for Acme on Merger, drafting. It comes to 300 dollars, for 1 hour. You spent 57 minutes, in 2 parts between 9 AM and 10 AM. It gave up 3 minutes to a call for Baker on Lease, landlord. Rounding to increments of 6 minutes added 3 minutes.
      Entry 2. This is a call for Baker on Lease, landlord. It comes to 48 dollars, for 12 minutes. You spent 3 minutes, from 9:20 AM to 9:23 AM. The minimum of 12 minutes for each call added 9 minutes.
      Entry 3. This is a call for Acme on Merger, status. It comes to 30 dollars, for 6 minutes. You spent 2 minutes, from 11 AM to 11:02 AM. Rounding to increments of 6 minutes added 4 minutes.

      """,
  }
}

test "each call is made up separately, and work and travel aren't" with scenarios {
  terms = terms_with(baker: "Minimum call: 12 minutes")
  timers = """
    Date: 2027-01-04
    9 AM to 9:03 AM; Baker; Lease; call; landlord
    10 AM to 10:20 AM; Baker; Lease; call; landlord
    11 AM to 11:02 AM; Baker; Lease; work; email
    11:30 AM to 11:34 AM; Baker; Lease; travel; walk
    1 PM to 1:12 PM; Baker; Lease; call; broker
    2 PM to 2:01 PM; Baker; Lease; call; clerk
    3 PM to 3:11 PM; Baker; Lease; call; clerk
    """
  expect run_on(timers, terms: terms) == CommandResult {
    stdout: """
      The total is 336 dollars, for 1 hour and 24 minutes.
      Baker is billed 336 dollars, for 1 hour and 24 minutes.

      Monday, January 4, 2027 has 5 entries.
      Entry 1. This is a call for Baker on Lease, landlord. It comes to 144 dollars, for 36 minutes. You spent 23 minutes, in 2 parts between 9 AM and 10:20 AM. The minimum of 12 minutes for each call added 9 minutes. Rounding to increments of 6 minutes added 4 minutes.
      Entry 2. This is work for Baker on Lease, email. It comes to 24 dollars, for 6 minutes. You spent 2 minutes, from 11 AM to 11:02 AM. Rounding to increments of 6 minutes added 4 minutes.
      Entry 3. This is travel for Baker on Lease, walk. It comes to 24 dollars, for 6 minutes. You spent 4 minutes, from 11:30 AM to 11:34 AM. Rounding to increments of 6 minutes added 2 minutes.
      Entry 4. This is a call for Baker on Lease, broker. It comes to 48 dollars, for 12 minutes. You spent 12 minutes, from 1 PM to 1:12 PM.
      Entry 5. This is a call for Baker on Lease, clerk. It comes to 96 dollars, for 24 minutes. You spent 12 minutes, in 2 parts between 2 PM and 3:11 PM. The minimum of 12 minutes for each call added 12 minutes.

      """,
  }
}

test "interrupted or overlapping timers are one call, and one with no minutes gets none"
    with scenarios {
  terms = terms_with(baker: "Minimum call: 18 minutes")
  timers = """
    Date: 2027-01-04
    9 AM to 9:20 AM; Baker; Lease; call; landlord
    9:05 AM to 9:15 AM; Acme; Merger; call; status
    10 AM to 10:05 AM; Baker; Lease; call; broker
    10:03 AM to 10:08 AM; Baker; Lease; call; broker
    11 AM to 11:10 AM; Baker; Lease; call; clerk
    11 AM to 11:04 AM; Acme; Merger; call; bank
    11:04 AM to 11:12 AM; Acme; Merger; call; auditor
    """
  expect run_on(timers, "--csv", terms) == CommandResult {
    stdout: csv_of("""
      2027-01-04,Baker,Lease,call,landlord,18,0,72.00
      2027-01-04,Acme,Merger,call,status,12,0,60.00
      2027-01-04,Baker,Lease,call,broker,18,0,72.00
      2027-01-04,Acme,Merger,call,bank,6,0,30.00
      2027-01-04,Acme,Merger,call,auditor,12,0,60.00
      """),
  }
}

test "a minimum's minutes are priced like rounding's, on the day that the call began"
    with scenarios {
  terms = terms_with(baker: "After hours: 150 percent\nMinimum call: 12 minutes")
  timers = """
    Date: 2027-01-04
    4:58 PM to 5:03 PM; Baker; Lease; call; landlord
    11:57 PM to 12:02 AM on 2027-01-05; Baker; Lease; call; broker
    """
  expect run_on(timers, "--csv", terms) == CommandResult {
    stdout: csv_of("""
      2027-01-04,Baker,Lease,call,landlord,12,3,54.00
      2027-01-04,Baker,Lease,call,broker,12,12,72.00
      2027-01-05,Baker,Lease,call,broker,6,6,36.00
      """),
  }
}

test "a minimum counts only the minutes that the client pays for" with scenarios {
  terms = terms_with(baker: "After hours: 0 percent\nMinimum call: 12 minutes")
  timers = """
    Date: 2027-01-04
    4:56 PM to 5:10 PM; Baker; Lease; call; landlord
    7 PM to 7:03 PM; Baker; Lease; call; broker
    """
  expect run_on(timers, terms: terms) == CommandResult {
    stdout: """
      The total is 48 dollars, for 12 minutes.
      Baker is billed 48 dollars, for 12 minutes.

      Monday, January 4, 2027 has 2 entries.
      Entry 1. This is a call for Baker on Lease, landlord. It comes to 48 dollars, for 12 minutes. You spent 14 minutes, from 4:56 PM to 5:10 PM. This client does not pay for work after hours, which leaves out 10 minutes. The minimum of 12 minutes for each call added 8 minutes.
      Entry 2. This is a call for Baker on Lease, broker. Nothing is billed. You spent 3 minutes, from 7 PM to 7:03 PM. This client does not pay for work after hours, which leaves out 3 minutes.

      """,
  }
}

test "rounding down can go below the minimum" with scenarios {
  terms = terms_with(baker: "Minimum call: 10 minutes\nRounding: down")
  timers = """
    Date: 2027-01-04
    9 AM to 9:03 AM; Baker; Lease; call; landlord
    """
  expect run_on(timers, terms: terms) == CommandResult {
    stdout: """
      The total is 24 dollars, for 6 minutes.
      Baker is billed 24 dollars, for 6 minutes.

      Monday, January 4, 2027 has 1 entry.
      Entry 1. This is a call for Baker on Lease, landlord. It comes to 24 dollars, for 6 minutes. You spent 3 minutes, from 9 AM to 9:03 AM. The minimum of 10 minutes for each call added 7 minutes. Rounding to increments of 6 minutes removed 4 minutes.

      """,
  }
}

test "a statement has the minimum's minutes, and a write-down comes off the new fee"
    with scenarios {
  terms = terms_with(baker: "Minimum call: 12 minutes")
  timers = """
    Date: 2027-01-04
    9 AM to 9:03 AM; Baker; Lease; call; landlord
    Write down 30 dollars; Baker; Lease; call; landlord
    Date: 2027-01-05
    9 AM to 9:02 AM; Baker; Lease; call; broker
    2 PM to 2:02 PM; Baker; Lease; call; broker
    """
  expect run_on(timers, "--statement --client Baker --from 2027-01-01 --to 2027-01-31", terms)
    == CommandResult {
      stdout: """
        Statement for Baker, from January 1, 2027 to January 31, 2027.
        The rate is 240 dollars an hour.
        The total is 114 dollars, for 0.6 hours.

        Lease comes to 114 dollars, for 0.6 hours.
        January 4, 2027. Call: landlord. 0.2 hours. Reduced by 30 dollars. The fee is 18 dollars.
        January 5, 2027. Call: broker. 0.4 hours. The fee is 96 dollars.

        """,
    }
}

test "a minimum of no minutes is a mistake on its line" with scenarios {
  terms = terms_with(baker: "Minimum call: 12 minutes")
    + "\n\nClient: Cole\nRate: 200 dollars\nMinimum call: 0 minutes"
  timers = """
    Date: 2027-01-04
    9 AM to 9:03 AM; Baker; Lease; call; landlord
    """
  expect run_on(timers, terms: terms) == CommandResult {
    exit_code: 1,
    stderr: "Line 12 of the terms file needs fixing. A minimum call can be from 1 minute to 24 hours.\n",
  }
}

test "going back to a task whose timer is still running is announced" with scenarios {
  timers = """
    Date: 2027-01-04
    9 AM to 10 AM; Acme; Merger; work; drafting
    9:30 AM to 11:30 AM; Baker; Lease; work; review
    9:59 AM to noon; Acme; Merger; work; drafting
    """
  expect run_on(timers) == CommandResult {
    stdout: """
      The total is 810 dollars, for 3 hours and 6 minutes.
      Acme is billed 330 dollars, for 1 hour and 6 minutes.
      Baker is billed 480 dollars, for 2 hours.

      You have 1 thing to check.
      A timer began while another for its task was still running, so time may have gone to the wrong task. It is work for Acme on Merger, drafting. It began at 9:59 AM on Monday, January 4, 2027. Correct the two so that they do not overlap.

      Monday, January 4, 2027 has 2 entries.
      Entry 1. This is work for Acme on Merger, drafting. It comes to 330 dollars, for 1 hour and 6 minutes. You spent 1 hour and 1 minute, in 3 parts between 9 AM and noon. It gave up 1 hour and 59 minutes to work for Baker on Lease, review. Rounding to increments of 6 minutes added 5 minutes.
      Entry 2. This is work for Baker on Lease, review. It comes to 480 dollars, for 2 hours. You spent 1 hour and 59 minutes, in 2 parts between 9:30 AM and 11:30 AM. It gave up 1 minute to work for Acme on Merger, drafting. Rounding to increments of 6 minutes added 1 minute.

      """,
  }
}

test "a restart with no gap isn't announced, nor a second timer with no other task going"
    with scenarios {
  timers = """
    Date: 2027-01-04
    9 AM to 10 AM; Acme; Merger; work; drafting
    9:30 AM to 11:30 AM; Baker; Lease; work; review
    10 AM to noon; Acme; Merger; work; drafting
    11:30 AM to 12:30 PM; Acme; Merger; work; drafting
    """
  expect run_on(timers) == CommandResult {
    stdout: """
      The total is 930 dollars, for 3 hours and 30 minutes.
      Acme is billed 450 dollars, for 1 hour and 30 minutes.
      Baker is billed 480 dollars, for 2 hours.

      Monday, January 4, 2027 has 2 entries.
      Entry 1. This is work for Acme on Merger, drafting. It comes to 450 dollars, for 1 hour and 30 minutes. You spent 1 hour and 30 minutes, in 2 parts between 9 AM and 12:30 PM. It gave up 2 hours to work for Baker on Lease, review.
      Entry 2. This is work for Baker on Lease, review. It comes to 480 dollars, for 2 hours. You spent 2 hours, from 9:30 AM to 11:30 AM.

      """,
  }
}

test "a second timer is announced last and once, in a period that its task's timers reach"
    with scenarios {
  timers = """
    Date: 2027-01-29
    9 AM to 10 AM; Acme; Merger; work; drafting
    9:30 AM to 11:30 AM; Baker; Lease; work; review
    9:59 AM to noon; Acme; Merger; work; drafting
    Date: 2027-01-31
    10 PM to 11:30 PM; Acme; Merger; work; drafting
    11 PM to 12:30 AM on 2027-02-01; Baker; Lease; work; review
    11:20 PM to 1 AM on 2027-02-01; Acme; Merger; work; drafting
    11:20 PM to 11:25 PM; Acme; Merger; work; drafting
    Date: 2027-02-01
    9 AM to 9 AM; Acme; Merger; call; voicemail
    """
  expect run_on(timers, "--client Baker --from 2027-02-01") == CommandResult {
    stdout: """
      The total is 120 dollars, for 30 minutes.
      Baker is billed 120 dollars, for 30 minutes.

      You have 2 things to check.
      A timer started and stopped in the same minute, and is not billed. It is a call for Acme on Merger, voicemail. It was at 9 AM on Monday, February 1, 2027. To bill it, give it a later stop time.
      A timer began while another for its task was still running, so time may have gone to the wrong task. It is work for Acme on Merger, drafting. It began at 11:20 PM on Sunday, January 31, 2027. Correct the two so that they do not overlap.

      Monday, February 1, 2027 has 1 entry.
      Entry 1. This is work for Baker on Lease, review. It comes to 120 dollars, for 30 minutes. You spent 30 minutes, from midnight to 12:30 AM.

      """,
  }
}

test "a statement that bills a timer left on during a trip comes with the warning" with scenarios {
  timers = """
    Date: 2027-01-31
    9 PM to 3 AM on 2027-02-01; Acme; Merger; work; drafting
    10 PM to 2 AM on 2027-02-01; Baker; Lease; travel; train
    """
  expect run_on(timers, "--statement --client Acme --from 2027-02-01 --to 2027-02-28")
    == CommandResult {
      stdout: """
        Statement for Acme, from February 1, 2027 to February 28, 2027.
        The rate is 300 dollars an hour.
        The total is 900 dollars, for 3.0 hours.

        Merger comes to 900 dollars, for 3.0 hours.
        February 1, 2027. Work: drafting. 3.0 hours. The fee is 900 dollars.

        """,
      stderr: "A work timer was already running when a trip began, and may have been left on. The trip is travel for Baker on Lease, train. It began at 10 PM on Sunday, January 31, 2027. The timer is work for Acme on Merger, drafting. If you had stopped working, correct its stop time.\n",
    }
}

test "a period keeps a trip's warning by the work timer's minutes, and not by the trip's"
    with scenarios {
  timers = """
    Date: 2027-01-04
    11 PM to midnight; Acme; Merger; work; drafting
    11:59 PM to 1 AM on 2027-01-05; Baker; Lease; travel; train
    Date: 2027-01-05
    11:59 PM to midnight; Acme; Merger; work; drafting
    Date: 2027-01-06
    midnight to 1 AM; Acme; Merger; work; drafting
    12:30 AM to 2 AM; Baker; Lease; travel; train
    """
  expect run_on(timers, "--from 2027-01-05 --to 2027-01-05") == CommandResult {
    stdout: """
      The total is 270 dollars, for 1 hour and 6 minutes.
      Baker is billed 240 dollars, for 1 hour.
      Acme is billed 30 dollars, for 6 minutes.

      You have 1 thing to check.
      A work timer was already running when a trip began, and may have been left on. The trip is travel for Baker on Lease, train. It began at 12:30 AM on Wednesday, January 6, 2027. The timer is work for Acme on Merger, drafting. If you had stopped working, correct its stop time.

      Tuesday, January 5, 2027 has 2 entries.
      Entry 1. This is travel for Baker on Lease, train. It comes to 240 dollars, for 1 hour. You spent 1 hour, from midnight to 1 AM.
      Entry 2. This is work for Acme on Merger, drafting. It comes to 30 dollars, for 6 minutes. You spent 1 minute, from 11:59 PM to midnight. Rounding to increments of 6 minutes added 5 minutes.

      """,
  }
}

test "I, dotless i, dotted I and i are one letter in a name, but other accents count"
    with scenarios {
  timers = """
    Date: 2027-01-04
    9 AM to 9:02 AM; Acme; Yılmaz; work; drafting
    9:02 AM to 9:04 AM; Acme; YILMAZ; work; drafting
    10 AM to 10:02 AM; Acme; İnce; work; drafting
    10:02 AM to 10:04 AM; Acme; ince; work; drafting
    11 AM to 11:02 AM; Acme; Ínce; work; drafting
    Write down 1 dollars; Acme; Yilmaz; work; drafting
    """
  expect run_on(timers, "--csv") == CommandResult {
    stdout: csv_of("""
      2027-01-04,Acme,Yılmaz,work,drafting,6,0,29.00
      2027-01-04,Acme,İnce,work,drafting,6,0,30.00
      2027-01-04,Acme,Ínce,work,drafting,6,0,30.00
      """),
  }
}

test "a Turkish client is found by its capitals, and can't have terms twice" with scenarios {
  terms = "Time zone: UTC\nClient: Yılmaz\nRate: 300\n"
  timer = "Date: 2027-01-04\n9 AM to 10 AM; YILMAZ; Merger; work; drafting"
  expect run_on(timer, "--client yilmaz", terms).stdout.contains("Yılmaz is billed 300 dollars")
  expect run_on(timer, terms: "{terms}Client: YILMAZ\nRate: 200") == CommandResult {
    exit_code: 1,
    stderr: "Line 4 of the terms file needs fixing. That client already has terms.\n",
  }
}

test "the CSV only adds an apostrophe to a name that could run as a formula" with scenarios {
  (typed, cell) = each(
    ("'456 patent", "'456 patent"),
    ("'23 audit", "'23 audit"),
    ("'@Home", "'@Home"),
    ("@Home", "'@Home"),
  )
  terms = "Time zone: UTC\nClient: {typed}\nRate: 300"
  timers = "Date: 2027-01-04\n9 AM to 10 AM; {typed}; {typed}; work; {typed}"
  result = run_on(timers, "--csv", terms)
  expect csv.rows(result.stdout, ',')[1]
    == ["2027-01-04", cell, cell, "work", cell, "60", "0", "300.00"]
}

test "a choice that's given twice is refused by name" with scenarios {
  (option, flags) = each(
    ("--client", "--client Acme --client Baker"),
    ("--client", "--client=Acme --csv --client Acme"),
    ("--from", "--from 2027-01-01 --from 2027-01-05"),
    ("--to", "--to 2027-01-31 --client Acme --to 2027-01-03"),
  )
  timers = "Date: 2027-01-04\n9 AM to 10 AM; Acme; Merger; work; drafting"
  result = run_on(timers, flags)
  expect result.exit_code == 2 and result.stdout == ""
  expect result.stderr.contains("{option} was given twice")
}

test "an amount can be 1 dollar" with scenarios {
  terms = "Time zone: UTC\nClient: Acme\nRate: 1 dollar"
  timers = """
    Date: 2027-01-04
    9 AM to noon; Acme; Will; work; a
    Write down 1 dollar; Acme; Will; work; a
    """
  expect run_on(timers, "--csv", terms)
    == CommandResult { stdout: csv_of("2027-01-04,Acme,Will,work,a,180,0,2.00") }
}

test "a description that's only invisible characters is a mistake on its line" with scenarios {
  blank = each("\u{200b}", "\u{200b} \u{2060}")
  timers = """
    Date: 2027-01-04
    9 AM to 10 AM; Acme; ?; work; drafting
    10 AM to 11 AM; Acme; Merger; work; {blank}
    """
  expect run_on(timers) == CommandResult {
    exit_code: 1,
    stderr: "Line 3 of the timers file needs fixing. A timer needs both a matter and a description.\n",
  }
}
