// Runs the command on timers whose fees turn on the client's terms or on the clock.
import server/scenarios { CommandResult }
import ../main { run_on }

test "rounding, the cap, travel and office hours all follow the terms file" with scenarios {
  terms = """
    Time zone: America/Chicago

    Client: Acme
    Rate: 300 dollars
    Increment: 15 minutes
    Rounding: nearest
    Daily cap: 3 hours and 10 minutes
    Travel: 50 percent
    After hours: 150 percent
    Office hours: 8:30 AM to 4 PM
    Working days: Monday to Thursday
    """
  timers = """
    Date: 2027-01-07
    7 AM to 8 AM; Acme; Merger; travel; train
    2 PM to 4:37 PM; Acme; Merger; work; drafting
    Date: 2027-01-08
    10:00 to 10:08; Acme; Merger; call; status
    """
  expect run_on(timers, terms: terms) == CommandResult {
    stdout: """
      The total is 1,012 dollars and 50 cents, for 3 hours and 15 minutes.
      Acme is billed 1,012 dollars and 50 cents, for 3 hours and 15 minutes.

      Thursday, January 7, 2027 has 2 entries.
      Entry 1. This is travel for Acme on Merger, train. It comes to 75 dollars, for 30 minutes. You spent 1 hour, from 7 AM to 8 AM. The daily cap of 3 hours and 10 minutes removed 30 minutes. It bills 30 minutes of travel at 50 percent of your rate.
      Entry 2. This is work for Acme on Merger, drafting. It comes to 825 dollars, for 2 hours and 30 minutes. You spent 2 hours and 37 minutes, from 2 PM to 4:37 PM. Rounding to increments of 15 minutes removed 7 minutes. It bills 30 minutes after hours at 150 percent of your rate.

      Friday, January 8, 2027 has 1 entry.
      Entry 1. This is a call for Acme on Merger, status. It comes to 112 dollars and 50 cents, for 15 minutes. You spent 8 minutes, from 10 AM to 10:08 AM. Rounding to increments of 15 minutes added 7 minutes. It bills 15 minutes after hours at 150 percent of your rate.

      """,
  }
}

test "a timer bills its real minutes when the clocks go forward or back" with scenarios {
  timers = """
    Date: 2027-03-14
    1:30 AM to 3:30 AM; Acme; Merger; work; closing
    Date: 2027-11-07
    the first 1:30 AM to the second 1:15 AM; Acme; Merger; work; closing
    """
  expect run_on(timers) == CommandResult {
    stdout: """
      The total is 540 dollars, for 1 hour and 48 minutes.
      Acme is billed 540 dollars, for 1 hour and 48 minutes.

      Sunday, March 14, 2027 has 1 entry.
      Entry 1. This is work for Acme on Merger, closing. It comes to 300 dollars, for 1 hour. You spent 1 hour, from 1:30 AM to 3:30 AM.

      Sunday, November 7, 2027 has 1 entry.
      Entry 1. This is work for Acme on Merger, closing. It comes to 240 dollars, for 48 minutes. You spent 45 minutes, from the first 1:30 AM to the second 1:15 AM. Rounding to increments of 6 minutes added 3 minutes.

      """,
  }
}
