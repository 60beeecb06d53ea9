// Runs the command for a client that has a minimum for each call.
import server/scenarios { CommandResult }
import ../main { csv_of, run_on, terms_with }

test "a short call bills the minimum, and takes no more from what it interrupted" with scenarios {
  terms = terms_with(baker: "Minimum call: 12 minutes")
  timers = """
    Date: 2027-01-04
    9 AM to 10 AM; Acme; Merger; work; drafting
    9:20 AM to 9:23 AM; Baker; Lease; call; landlord
    11 AM to 11:02 AM; Acme; Merger; call; status
    """
  expect run_on(timers, terms: terms) == CommandResult {
    stdout: """
      The total is 378 dollars, for 1 hour and 18 minutes.
      Acme is billed 330 dollars, for 1 hour and 6 minutes.
      Baker is billed 48 dollars, for 12 minutes.

      Monday, January 4, 2027 has 3 entries.
      Entry 1. This is work for Acme on Merger, drafting. It comes to 300 dollars, for 1 hour. You spent 57 minutes, in 2 parts between 9 AM and 10 AM. It gave up 3 minutes to a call for Baker on Lease, landlord. Rounding to increments of 6 minutes added 3 minutes.
      Entry 2. This is a call for Baker on Lease, landlord. It comes to 48 dollars, for 12 minutes. You spent 3 minutes, from 9:20 AM to 9:23 AM. The minimum of 12 minutes for each call added 9 minutes.
      Entry 3. This is a call for Acme on Merger, status. It comes to 30 dollars, for 6 minutes. You spent 2 minutes, from 11 AM to 11:02 AM. Rounding to increments of 6 minutes added 4 minutes.

      """,
  }
}

test "each call is made up separately, and work and travel aren't" with scenarios {
  terms = terms_with(baker: "Minimum call: 12 minutes")
  timers = """
    Date: 2027-01-04
    9 AM to 9:03 AM; Baker; Lease; call; landlord
    10 AM to 10:20 AM; Baker; Lease; call; landlord
    11 AM to 11:02 AM; Baker; Lease; work; email
    11:30 AM to 11:34 AM; Baker; Lease; travel; walk
    1 PM to 1:12 PM; Baker; Lease; call; broker
    2 PM to 2:01 PM; Baker; Lease; call; clerk
    3 PM to 3:11 PM; Baker; Lease; call; clerk
    """
  expect run_on(timers, terms: terms) == CommandResult {
    stdout: """
      The total is 336 dollars, for 1 hour and 24 minutes.
      Baker is billed 336 dollars, for 1 hour and 24 minutes.

      Monday, January 4, 2027 has 5 entries.
      Entry 1. This is a call for Baker on Lease, landlord. It comes to 144 dollars, for 36 minutes. You spent 23 minutes, in 2 parts between 9 AM and 10:20 AM. The minimum of 12 minutes for each call added 9 minutes. Rounding to increments of 6 minutes added 4 minutes.
      Entry 2. This is work for Baker on Lease, email. It comes to 24 dollars, for 6 minutes. You spent 2 minutes, from 11 AM to 11:02 AM. Rounding to increments of 6 minutes added 4 minutes.
      Entry 3. This is travel for Baker on Lease, walk. It comes to 24 dollars, for 6 minutes. You spent 4 minutes, from 11:30 AM to 11:34 AM. Rounding to increments of 6 minutes added 2 minutes.
      Entry 4. This is a call for Baker on Lease, broker. It comes to 48 dollars, for 12 minutes. You spent 12 minutes, from 1 PM to 1:12 PM.
      Entry 5. This is a call for Baker on Lease, clerk. It comes to 96 dollars, for 24 minutes. You spent 12 minutes, in 2 parts between 2 PM and 3:11 PM. The minimum of 12 minutes for each call added 12 minutes.

      """,
  }
}

test "interrupted or overlapping timers are one call, and one with no minutes gets none"
    with scenarios {
  terms = terms_with(baker: "Minimum call: 18 minutes")
  timers = """
    Date: 2027-01-04
    9 AM to 9:20 AM; Baker; Lease; call; landlord
    9:05 AM to 9:15 AM; Acme; Merger; call; status
    10 AM to 10:05 AM; Baker; Lease; call; broker
    10:03 AM to 10:08 AM; Baker; Lease; call; broker
    11 AM to 11:10 AM; Baker; Lease; call; clerk
    11 AM to 11:04 AM; Acme; Merger; call; bank
    11:04 AM to 11:12 AM; Acme; Merger; call; auditor
    """
  expect run_on(timers, "--csv", terms) == CommandResult {
    stdout: csv_of("""
      2027-01-04,Baker,Lease,call,landlord,18,0,72.00
      2027-01-04,Acme,Merger,call,status,12,0,60.00
      2027-01-04,Baker,Lease,call,broker,18,0,72.00
      2027-01-04,Acme,Merger,call,bank,6,0,30.00
      2027-01-04,Acme,Merger,call,auditor,12,0,60.00
      """),
  }
}

test "a minimum's minutes are priced like rounding's, on the day that the call began"
    with scenarios {
  terms = terms_with(baker: "After hours: 150 percent\nMinimum call: 12 minutes")
  timers = """
    Date: 2027-01-04
    4:58 PM to 5:03 PM; Baker; Lease; call; landlord
    11:57 PM to 12:02 AM on 2027-01-05; Baker; Lease; call; broker
    """
  expect run_on(timers, "--csv", terms) == CommandResult {
    stdout: csv_of("""
      2027-01-04,Baker,Lease,call,landlord,12,3,54.00
      2027-01-04,Baker,Lease,call,broker,12,12,72.00
      2027-01-05,Baker,Lease,call,broker,6,6,36.00
      """),
  }
}

test "a minimum counts only the minutes that the client pays for" with scenarios {
  terms = terms_with(baker: "After hours: 0 percent\nMinimum call: 12 minutes")
  timers = """
    Date: 2027-01-04
    4:56 PM to 5:10 PM; Baker; Lease; call; landlord
    7 PM to 7:03 PM; Baker; Lease; call; broker
    """
  expect run_on(timers, terms: terms) == CommandResult {
    stdout: """
      The total is 48 dollars, for 12 minutes.
      Baker is billed 48 dollars, for 12 minutes.

      Monday, January 4, 2027 has 2 entries.
      Entry 1. This is a call for Baker on Lease, landlord. It comes to 48 dollars, for 12 minutes. You spent 14 minutes, from 4:56 PM to 5:10 PM. This client does not pay for work after hours, which leaves out 10 minutes. The minimum of 12 minutes for each call added 8 minutes.
      Entry 2. This is a call for Baker on Lease, broker. Nothing is billed. You spent 3 minutes, from 7 PM to 7:03 PM. This client does not pay for work after hours, which leaves out 3 minutes.

      """,
  }
}

test "rounding down can go below the minimum" with scenarios {
  terms = terms_with(baker: "Minimum call: 10 minutes\nRounding: down")
  timers = """
    Date: 2027-01-04
    9 AM to 9:03 AM; Baker; Lease; call; landlord
    """
  expect run_on(timers, terms: terms) == CommandResult {
    stdout: """
      The total is 24 dollars, for 6 minutes.
      Baker is billed 24 dollars, for 6 minutes.

      Monday, January 4, 2027 has 1 entry.
      Entry 1. This is a call for Baker on Lease, landlord. It comes to 24 dollars, for 6 minutes. You spent 3 minutes, from 9 AM to 9:03 AM. The minimum of 10 minutes for each call added 7 minutes. Rounding to increments of 6 minutes removed 4 minutes.

      """,
  }
}

test "a statement has the minimum's minutes, and a write-down comes off the new fee"
    with scenarios {
  terms = terms_with(baker: "Minimum call: 12 minutes")
  timers = """
    Date: 2027-01-04
    9 AM to 9:03 AM; Baker; Lease; call; landlord
    Write down 30 dollars; Baker; Lease; call; landlord
    Date: 2027-01-05
    9 AM to 9:02 AM; Baker; Lease; call; broker
    2 PM to 2:02 PM; Baker; Lease; call; broker
    """
  expect run_on(timers, "--statement --client Baker --from 2027-01-01 --to 2027-01-31", terms)
    == CommandResult {
      stdout: """
        Statement for Baker, from January 1, 2027 to January 31, 2027.
        The rate is 240 dollars an hour.
        The total is 114 dollars, for 0.6 hours.

        Lease comes to 114 dollars, for 0.6 hours.
        January 4, 2027. Call: landlord. 0.2 hours. Reduced by 30 dollars. The fee is 18 dollars.
        January 5, 2027. Call: broker. 0.4 hours. The fee is 96 dollars.

        """,
    }
}

test "a minimum of no minutes is a mistake on its line" with scenarios {
  terms = terms_with(baker: "Minimum call: 12 minutes")
    + "\n\nClient: Cole\nRate: 200 dollars\nMinimum call: 0 minutes"
  timers = """
    Date: 2027-01-04
    9 AM to 9:03 AM; Baker; Lease; call; landlord
    """
  expect run_on(timers, terms: terms) == CommandResult {
    exit_code: 1,
    stderr: "Line 12 of the terms file needs fixing. A minimum call can be from 1 minute to 24 hours.\n",
  }
}
