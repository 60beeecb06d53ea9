// Runs the command with --statement.
import server/scenarios { CommandResult }
import ../main { run_on, terms_with }

const january_statement: Str = "--statement --client Acme --from 2027-01-01 --to 2027-01-31"

test "a statement has one client's month, with its write-downs" with scenarios {
  terms = terms_with(acme: "Travel: 50 percent", baker: "Increment: 15 minutes")
  timers = """
    Date: 2027-01-04
    Write down 50 dollars; Acme; MERGER; work; Drafting.
    9 AM to 1:10 PM; Acme; Merger; work; drafting
    9:40 AM to 9:52 AM; Baker; Lease; call; the landlord's counsel
    2 PM to 2:10 PM; Acme; Merger; call; status
    No charge; Acme; Merger; call; status

    Date: 2027-01-05
    1 PM to 4 PM; Acme; Merger; travel; train
    2 PM to 3 PM; Baker; Lease; work; reviewing the renewal

    Date: 2027-02-01
    9 AM to 10 AM; Acme; Merger; work; drafting
    """
  expect run_on(timers, january_statement, terms) == CommandResult {
    stdout: """
      Statement for Acme, from January 1, 2027 to January 31, 2027.
      The rate is 300 dollars an hour.
      The total is 1,450 dollars, for 6.2 hours.

      Merger comes to 1,450 dollars, for 6.2 hours.
      January 4, 2027. Work: drafting. 4.0 hours. Reduced by 50 dollars. The fee is 1,150 dollars.
      January 4, 2027. Call: status. 0.2 hours. No charge.
      January 5, 2027. Travel: train. 2.0 hours. It bills 2.0 hours of travel at 50 percent of the rate. The fee is 300 dollars.

      """,
  }
}

test "a statement goes matter by matter, without those that bill no minutes" with scenarios {
  terms = """
    Time zone: America/Chicago

    Client: O\u{2019}Neil, Inc.
    Rate: 240 dollars
    Increment: 5 minutes
    After hours: 150 percent
    Travel: 0 percent
    """
  timers = """
    Date: 2027-01-05
    4:10 PM to 5:15 PM; O'Neil, Inc.; estate; work; reading the will.
    Write down 12.50 dollars; O'Neil, Inc.; estate; work; reading the will
    Date: 2027-01-04
    8 AM to 9 AM; O'Neil, Inc.; Appeal; travel; drive to court
    9 AM to 9:13 AM; O'Neil, Inc.; Zoning; call; the clerk
    10 AM to 10:25 AM; O'Neil, Inc.; estate; call; the executor
    """
  flags = "--statement --client \"o'neil, inc\" --from 2027-01-04 --to 2027-01-05"
  expect run_on(timers, flags, terms) == CommandResult {
    stdout: """
      Statement for O\u{2019}Neil, Inc., from January 4, 2027 to January 5, 2027.
      The rate is 240 dollars an hour.
      The total is 437 dollars and 50 cents, for 1.75 hours.

      estate comes to 377 dollars and 50 cents, for 1.5 hours.
      January 4, 2027. Call: the executor. 25 minutes. The fee is 100 dollars.
      January 5, 2027. Work: reading the will. 1 hour and 5 minutes. It bills 0.25 hours after hours at 150 percent of the rate. Reduced by 12 dollars and 50 cents. The fee is 277 dollars and 50 cents.

      Zoning comes to 60 dollars, for 0.25 hours.
      January 4, 2027. Call: the clerk. 0.25 hours. The fee is 60 dollars.

      """,
  }
}

test "a statement's things to check go to standard error, even if nothing is billed"
    with scenarios {
  terms = terms_with(acme: "Travel: 50 percent", baker: "Increment: 15 minutes")
  timers = """
    Date: 2026-12-30
    4 PM onward; Baker; Lease; work; research
    Date: 2027-01-04
    1 PM to 2 PM; Acme; Merger; travel; train
    1 PM to 2 PM; Baker; Lease; work; the renewal
    """
  expect run_on(timers, january_statement, terms) == CommandResult {
    stdout: """
      Statement for Acme, from January 1, 2027 to January 31, 2027.
      There is nothing to bill.

      """,
    stderr: "A timer was set aside and is not billed. It is work for Baker on Lease, research. Counting any restarts, it ran from 4 PM on Wednesday, December 30, 2026, and was never stopped. Give it a stop time.\n",
  }
}

test "a statement that bills a timer left on during a trip comes with the warning" with scenarios {
  timers = """
    Date: 2027-01-31
    9 PM to 3 AM on 2027-02-01; Acme; Merger; work; drafting
    10 PM to 2 AM on 2027-02-01; Baker; Lease; travel; train
    """
  expect run_on(timers, "--statement --client Acme --from 2027-02-01 --to 2027-02-28")
    == CommandResult {
      stdout: """
        Statement for Acme, from February 1, 2027 to February 28, 2027.
        The rate is 300 dollars an hour.
        The total is 900 dollars, for 3.0 hours.

        Merger comes to 900 dollars, for 3.0 hours.
        February 1, 2027. Work: drafting. 3.0 hours. The fee is 900 dollars.

        """,
      stderr: "A work timer was already running when a trip began, and may have been left on. The trip is travel for Baker on Lease, train. It began at 10 PM on Sunday, January 31, 2027. The timer is work for Acme on Merger, drafting. If you had stopped working, correct its stop time.\n",
    }
}
