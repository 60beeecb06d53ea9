// Runs the command with --csv.
import csv
import server/scenarios { CommandResult }
import ../main { csv_of, run_on, terms_with }

test "CSV has the entries that bill something, and what to check is still said" with scenarios {
  terms = terms_with(baker: "Increment: 15 minutes\nAfter hours: 150 percent")
  timers = """
    Date: 2027-01-04
    4:30 PM to 5:20 PM; Baker; Lease; work; reading, noting
    4:40 PM to 5 PM; Acme; Merger; travel; taxi
    8 PM onward; Baker; Lease; work; research
    """
  expect run_on(timers, "--csv", terms) == CommandResult {
    stdout: csv_of("2027-01-04,Baker,Lease,work,\"reading, noting\",60,20,280.00"),
    stderr: """
      A timer was set aside and is not billed. It is work for Baker on Lease, research. Counting any restarts, it ran from 8 PM on Monday, January 4, 2027, and was never stopped. Give it a stop time.
      A work timer was already running when a trip began, and may have been left on. The trip is travel for Acme on Merger, taxi. It began at 4:40 PM on Monday, January 4, 2027. The timer is work for Baker on Lease, reading, noting. If you had stopped working, correct its stop time.

      """,
  }
}

test "with CSV, every thing to check is said, even if nothing is billed" with scenarios {
  timers = """
    Date: 2027-01-04
    9 AM onward; Acme; Merger; work; a
    1 PM onward; Baker; Lease; work; b
    """
  result = run_on(timers, "--csv")
  expect result.exit_code == 0 and result.stdout.count("\n") == 1
  expect result.stderr.count("A timer was set aside") == 2
  expect result.stderr.contains("Merger, a.") and result.stderr.contains("Lease, b.")
}

test "the CSV only adds an apostrophe to a name that could run as a formula" with scenarios {
  (typed, cell) = each(
    ("'456 patent", "'456 patent"),
    ("'23 audit", "'23 audit"),
    ("'@Home", "'@Home"),
    ("@Home", "'@Home"),
  )
  terms = "Time zone: UTC\nClient: {typed}\nRate: 300"
  timers = "Date: 2027-01-04\n9 AM to 10 AM; {typed}; {typed}; work; {typed}"
  result = run_on(timers, "--csv", terms)
  expect csv.rows(result.stdout, ',')[1]
    == ["2027-01-04", cell, cell, "work", cell, "60", "0", "300.00"]
}

test "only a cell that begins a formula gains an apostrophe, and --csv can be repeated"
    with scenarios {
  timers = """
    Date: 2027-01-04
    9 AM to 10 AM; Acme; '456 patent; work; fees,+costs
    10 AM to 11 AM; Baker; @Home; call; -5%
    11 AM to noon; Baker; Lease; work; =1+1
    """
  expect run_on(timers, "--csv --csv") == CommandResult {
    stdout: csv_of("""
      2027-01-04,Acme,'456 patent,work,"fees,+costs",60,0,300.00
      2027-01-04,Baker,'@Home,call,-5%,60,0,240.00
      2027-01-04,Baker,Lease,work,'=1+1,60,0,240.00
      """),
  }
}
