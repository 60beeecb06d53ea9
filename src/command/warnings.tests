// Runs the command on timers that she should check. choices.tests has which of them a period keeps.
import server/scenarios { CommandResult }
import ../main { csv_of, run_on, terms_with }

test "a desk timer that's left on during a trip is billed, and announced" with scenarios {
  terms = terms_with(baker: "Travel: 50 percent")
  timers = """
    Date: 2027-01-04
    1 PM to 2 PM; Acme; Merger; work; drafting
    2 PM to 6 PM; Acme; Merger; work; drafting
    2 PM to 5 PM; Baker; Lease; travel; drive to court
    """
  expect run_on(timers, terms: terms) == CommandResult {
    stdout: """
      The total is 1,500 dollars, for 5 hours.
      Acme is billed 1,500 dollars, for 5 hours.
      Baker is billed 0 dollars, for 0 minutes.

      You have 1 thing to check.
      A work timer was already running when a trip began, and may have been left on. The trip is travel for Baker on Lease, drive to court. It began at 2 PM on Monday, January 4, 2027. The timer is work for Acme on Merger, drafting. If you had stopped working, correct its stop time.

      Monday, January 4, 2027 has 2 entries.
      Entry 1. This is work for Acme on Merger, drafting. It comes to 1,500 dollars, for 5 hours. You spent 5 hours, from 1 PM to 6 PM.
      Entry 2. This is travel for Baker on Lease, drive to court. Nothing is billed. All of its time went to other tasks. Of the trip, 3 hours counted instead as work for Acme on Merger, drafting.

      """,
  }
}

test "a call, or work that ends or begins with the trip, isn't announced" with scenarios {
  terms = terms_with(baker: "Travel: 50 percent")
  timers = """
    Date: 2027-01-04
    9 AM to 10 AM; Acme; Merger; work; drafting
    9:48 AM to 10:12 AM; Acme; Merger; call; the bank
    10 AM to noon; Baker; Lease; travel; train
    10 AM to 10:30 AM; Acme; Merger; work; reading
    """
  expect run_on(timers, terms: terms) == CommandResult {
    stdout: """
      The total is 630 dollars, for 3 hours.
      Acme is billed 450 dollars, for 1 hour and 30 minutes.
      Baker is billed 180 dollars, for 1 hour and 30 minutes.

      Monday, January 4, 2027 has 4 entries.
      Entry 1. This is work for Acme on Merger, drafting. It comes to 240 dollars, for 48 minutes. You spent 48 minutes, from 9 AM to 9:48 AM. It gave up 12 minutes to a call for Acme on Merger, the bank.
      Entry 2. This is a call for Acme on Merger, the bank. It comes to 60 dollars, for 12 minutes. You spent 12 minutes, from 9:48 AM to 10 AM. It gave up 12 minutes to work for Acme on Merger, reading.
      Entry 3. This is work for Acme on Merger, reading. It comes to 150 dollars, for 30 minutes. You spent 30 minutes, from 10 AM to 10:30 AM.
      Entry 4. This is travel for Baker on Lease, train. It comes to 180 dollars, for 1 hour and 30 minutes. You spent 1 hour and 30 minutes, from 10:30 AM to noon. Of the trip, 30 minutes counted instead as work for Acme on Merger, reading. It bills 1 hour and 30 minutes of travel at 50 percent of your rate.

      """,
  }
}

test "a timer of under a minute is announced once" with scenarios {
  timers = """
    Date: 2027-01-04
    9 AM to 9 AM; Acme; Merger; call; voicemail
    9 AM to 9 AM; Acme; Merger; call; voicemail
    """
  expect run_on(timers) == CommandResult {
    stdout: """
      There is nothing to bill.

      You have 1 thing to check.
      A timer started and stopped in the same minute, and is not billed. It is a call for Acme on Merger, voicemail. It was at 9 AM on Monday, January 4, 2027. To bill it, give it a later stop time.

      """,
  }
}

test "with CSV, a timer of under a minute is announced unless its task was being timed"
    with scenarios {
  timers = """
    Date: 2027-01-04
    9 AM to 9 AM; Acme; Merger; work; drafting
    9 AM to 10 AM; Acme; Merger; work; drafting
    9:30 AM to 9:30 AM; Acme; Merger; work; drafting
    10 AM to 10 AM; Acme; Merger; work; drafting
    9:30 AM to 9:30 AM; Baker; Lease; call; voicemail
    """
  expect run_on(timers, "--csv") == CommandResult {
    stdout: csv_of("2027-01-04,Acme,Merger,work,drafting,60,0,300.00"),
    stderr: """
      A timer started and stopped in the same minute, and is not billed. It is a call for Baker on Lease, voicemail. It was at 9:30 AM on Monday, January 4, 2027. To bill it, give it a later stop time.

      """,
  }
}

test "going back to a task whose timer is still running is announced" with scenarios {
  timers = """
    Date: 2027-01-04
    9 AM to 10 AM; Acme; Merger; work; drafting
    9:30 AM to 11:30 AM; Baker; Lease; work; review
    9:59 AM to noon; Acme; Merger; work; drafting
    """
  expect run_on(timers) == CommandResult {
    stdout: """
      The total is 810 dollars, for 3 hours and 6 minutes.
      Acme is billed 330 dollars, for 1 hour and 6 minutes.
      Baker is billed 480 dollars, for 2 hours.

      You have 1 thing to check.
      A timer began while another for its task was still running, so time may have gone to the wrong task. It is work for Acme on Merger, drafting. It began at 9:59 AM on Monday, January 4, 2027. Correct the two so that they do not overlap.

      Monday, January 4, 2027 has 2 entries.
      Entry 1. This is work for Acme on Merger, drafting. It comes to 330 dollars, for 1 hour and 6 minutes. You spent 1 hour and 1 minute, in 3 parts between 9 AM and noon. It gave up 1 hour and 59 minutes to work for Baker on Lease, review. Rounding to increments of 6 minutes added 5 minutes.
      Entry 2. This is work for Baker on Lease, review. It comes to 480 dollars, for 2 hours. You spent 1 hour and 59 minutes, in 2 parts between 9:30 AM and 11:30 AM. It gave up 1 minute to work for Acme on Merger, drafting. Rounding to increments of 6 minutes added 1 minute.

      """,
  }
}

test "a restart with no gap isn't announced, nor a second timer with no other task going"
    with scenarios {
  timers = """
    Date: 2027-01-04
    9 AM to 10 AM; Acme; Merger; work; drafting
    9:30 AM to 11:30 AM; Baker; Lease; work; review
    10 AM to noon; Acme; Merger; work; drafting
    11:30 AM to 12:30 PM; Acme; Merger; work; drafting
    """
  expect run_on(timers) == CommandResult {
    stdout: """
      The total is 930 dollars, for 3 hours and 30 minutes.
      Acme is billed 450 dollars, for 1 hour and 30 minutes.
      Baker is billed 480 dollars, for 2 hours.

      Monday, January 4, 2027 has 2 entries.
      Entry 1. This is work for Acme on Merger, drafting. It comes to 450 dollars, for 1 hour and 30 minutes. You spent 1 hour and 30 minutes, in 2 parts between 9 AM and 12:30 PM. It gave up 2 hours to work for Baker on Lease, review.
      Entry 2. This is work for Baker on Lease, review. It comes to 480 dollars, for 2 hours. You spent 2 hours, from 9:30 AM to 11:30 AM.

      """,
  }
}

test "set-aside timers are announced first, then trips, and then timers of under a minute"
    with scenarios {
  terms = terms_with(baker: "Travel: 50 percent")
  timers = """
    Date: 2027-01-04
    8 AM to 8 AM; Baker; Lease; call; voicemail
    9 AM to 11 AM; Acme; Merger; work; drafting
    9:30 AM to 10:30 AM; Baker; Lease; work; notice
    9:45 AM onward; Acme; Audit; work; research
    10 AM to noon; Baker; Lease; travel; taxi
    """
  expect run_on(timers, terms: terms) == CommandResult {
    stdout: """
      The total is 660 dollars, for 3 hours.
      Acme is billed 300 dollars, for 1 hour.
      Baker is billed 360 dollars, for 2 hours.

      You have 3 things to check.
      A timer was set aside and is not billed. It is work for Acme on Audit, research. Counting any restarts, it ran from 9:45 AM on Monday, January 4, 2027, and was never stopped. Give it a stop time.
      A work timer was already running when a trip began, and may have been left on. The trip is travel for Baker on Lease, taxi. It began at 10 AM on Monday, January 4, 2027. The timer is work for Baker on Lease, notice. If you had stopped working, correct its stop time.
      A timer started and stopped in the same minute, and is not billed. It is a call for Baker on Lease, voicemail. It was at 8 AM on Monday, January 4, 2027. To bill it, give it a later stop time.

      Monday, January 4, 2027 has 3 entries.
      Entry 1. This is work for Acme on Merger, drafting. It comes to 300 dollars, for 1 hour. You spent 1 hour, in 2 parts between 9 AM and 11 AM. It gave up 1 hour to work for Baker on Lease, notice.
      Entry 2. This is work for Baker on Lease, notice. It comes to 240 dollars, for 1 hour. You spent 1 hour, from 9:30 AM to 10:30 AM.
      Entry 3. This is travel for Baker on Lease, taxi. It comes to 120 dollars, for 1 hour. You spent 1 hour, from 11 AM to noon. Of the trip, 30 minutes counted instead as work for Baker on Lease, notice. Of the trip, 30 minutes counted instead as work for Acme on Merger, drafting. It bills 1 hour of travel at 50 percent of your rate.

      """,
  }
}

test "all five kinds of thing to check come in their own order, and not by time" with scenarios {
  timers = """
    Date: 2027-01-04
    7 AM to 7 AM; Baker; Lease; call; voicemail
    8 AM to 9 AM; Acme; Merger; work; drafting
    8:30 AM to 9:30 AM; Baker; Lease; travel; taxi
    8:48 AM to 8:54 AM; Acme; Merger; work; drafting
    10 AM to 10:30 AM; Baker; Lease; call; landlord
    10 AM to 10:30 AM; Acme; Merger; call; bank
    1 PM onward; Baker; Lease; work; research
    2 PM to 3 PM; Baker; Lease; work; research
    """
  expect run_on(timers) == CommandResult {
    stdout: """
      The total is 810 dollars, for 3 hours.
      Acme is billed 450 dollars, for 1 hour and 30 minutes.
      Baker is billed 360 dollars, for 1 hour and 30 minutes.

      You have 5 things to check.
      A timer was set aside and is not billed. It is work for Baker on Lease, research. Counting any restarts, it ran from 1 PM on Monday, January 4, 2027, and was never stopped. Give it a stop time. This task had another timer going too, so 1 hour of that time still counted, starting at 2 PM on Monday, January 4, 2027. Either timer may have been left running, so check both.
      On Monday, January 4, 2027, two timers started together and stopped together. By alphabetical order, 30 minutes went to a call for Acme on Merger, bank. The other timer is a call for Baker on Lease, landlord. If that is wrong, correct one of them.
      A work timer was already running when a trip began, and may have been left on. The trip is travel for Baker on Lease, taxi. It began at 8:30 AM on Monday, January 4, 2027. The timer is work for Acme on Merger, drafting. If you had stopped working, correct its stop time.
      A timer started and stopped in the same minute, and is not billed. It is a call for Baker on Lease, voicemail. It was at 7 AM on Monday, January 4, 2027. To bill it, give it a later stop time.
      A timer began while another for its task was still running, so time may have gone to the wrong task. It is work for Acme on Merger, drafting. It began at 8:48 AM on Monday, January 4, 2027. Correct the two so that they do not overlap.

      Monday, January 4, 2027 has 5 entries.
      Entry 1. This is work for Acme on Merger, drafting. It comes to 300 dollars, for 1 hour. You spent 1 hour, from 8 AM to 9 AM.
      Entry 2. This is travel for Baker on Lease, taxi. It comes to 120 dollars, for 30 minutes. You spent 30 minutes, from 9 AM to 9:30 AM. Of the trip, 30 minutes counted instead as work for Acme on Merger, drafting.
      Entry 3. This is a call for Acme on Merger, bank. It comes to 150 dollars, for 30 minutes. You spent 30 minutes, from 10 AM to 10:30 AM.
      Entry 4. This is a call for Baker on Lease, landlord. Nothing is billed. All of its time went to other tasks. It lost a tie for 30 minutes to a call for Acme on Merger, bank.
      Entry 5. This is work for Baker on Lease, research. It comes to 240 dollars, for 1 hour. You spent 1 hour, from 2 PM to 3 PM.

      """,
  }
}

test "a long timer is set aside unless each of its parts is confirmed" with scenarios {
  terms = """
    Time zone: America/Chicago
    Longest timer: 6 hours

    Client: Acme
    Rate: 300 dollars

    Client: Baker
    Rate: 240 dollars
    """
  timers = """
    Date: 2027-01-04
    8 AM to 3 PM; Acme; Merger; work; trial; confirmed
    11 PM to 4:30 AM on 2027-01-05; Baker; Lease; work; research
    Date: 2027-01-05
    9 AM to noon; Acme; Merger; work; trial; confirmed
    noon to 4 PM; Acme; Merger; work; trial
    """
  expect run_on(timers, terms: terms) == CommandResult {
    stdout: """
      The total is 2,100 dollars, for 7 hours.
      Acme is billed 2,100 dollars, for 7 hours.

      You have 2 things to check.
      A timer was set aside and is not billed. It is work for Baker on Lease, research. Counting any restarts, it ran from 11 PM on Monday, January 4, 2027, to 4:30 AM on Tuesday, January 5, 2027. That is 5 hours and 30 minutes through the night. Correct it, or mark each of its parts confirmed.
      A timer was set aside and is not billed. It is work for Acme on Merger, trial. Counting any restarts, it ran from 9 AM on Tuesday, January 5, 2027, to 4 PM on Tuesday, January 5, 2027. That is 7 hours without a break. Correct it, or mark each of its parts confirmed.

      Monday, January 4, 2027 has 1 entry.
      Entry 1. This is work for Acme on Merger, trial. It comes to 2,100 dollars, for 7 hours. You spent 7 hours, from 8 AM to 3 PM.

      """,
  }
}
