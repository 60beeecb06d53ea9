// Runs the command with a choice of client or period.
import server/scenarios { CommandResult }
import ../main { csv_of, run_on, terms_with }

const three_days = """
  Date: 2027-01-03
  2 PM to midnight; Baker; Lease; work; research
  Date: 2027-01-04
  9 AM to 9 AM; Acme; Merger; call; voicemail
  10 AM to 11 AM; Acme; Merger; work; drafting
  3 PM to 1 AM on 2027-01-05; Baker; Lease; work; the renewal
  Date: 2027-01-05
  8 AM to 8:30 AM; Baker; Lease; call; the landlord
  9 AM to 10 AM; Acme; Merger; work; drafting
  9:20 AM to 9:30 AM; Baker; Lease; call; the landlord
  Write down 20 dollars; Acme; Merger; work; drafting
  """

const renewal_warning = "A timer was set aside and is not billed. It is work for Baker on Lease, the renewal. Counting any restarts, it ran from 3 PM on Monday, January 4, 2027, to 1 AM on Tuesday, January 5, 2027. That is 10 hours without a break. Correct it, or mark each of its parts confirmed."

test "the chosen entries are totaled and numbered, with any client's things to check"
    with scenarios {
  terms = terms_with(baker: "Increment: 15 minutes")
  expect run_on(three_days, "--client Acme --from 2027-01-05", terms) == CommandResult {
    stdout: """
      The total is 250 dollars, for 54 minutes.
      Acme is billed 250 dollars, for 54 minutes.

      You have 1 thing to check.
      {renewal_warning}

      Tuesday, January 5, 2027 has 1 entry.
      Entry 1. This is work for Acme on Merger, drafting. It comes to 250 dollars, for 54 minutes. You spent 50 minutes, in 2 parts between 9 AM and 10 AM. It gave up 10 minutes to a call for Baker on Lease, the landlord. Rounding to increments of 6 minutes added 4 minutes. You wrote it down by 20 dollars.

      """,
  }

  expect run_on(three_days, "--client Acme --from 2027-01-05 --csv", terms) == CommandResult {
    stdout: csv_of("2027-01-05,Acme,Merger,work,drafting,54,0,250.00"),
    stderr: "{renewal_warning}\n",
  }
}

test "a period's last day ends at midnight, even in the middle of a timer" with scenarios {
  terms = terms_with(baker: "Increment: 15 minutes")
  timers = """
    Date: 2027-01-31
    11 PM to 1 AM on 2027-02-01; Acme; Merger; work; closing papers
    11:40 PM to 12:20 AM on 2027-02-01; Baker; Lease; call; a flood
    Date: 2027-02-01
    No charge; Baker; Lease; call; a flood
    """
  expect run_on(timers, "--csv --to 2027-01-31", terms) == CommandResult {
    stdout: csv_of("""
      2027-01-31,Acme,Merger,work,closing papers,42,42,210.00
      2027-01-31,Baker,Lease,call,a flood,30,30,120.00
      """),
  }
}

test "a tie between another client's timers is still announced" with scenarios {
  timers = """
    Date: 2027-01-04
    9 AM to 10 AM; Baker; Lease; work; a
    9 AM to 10 AM; Baker; Lease; work; b
    """
  expect run_on(timers, "--client Acme").stdout.starts_with(
    "There is nothing to bill.\n\nYou have 1 thing to check.\nOn Monday, January 4, 2027, two timers"
  )
}

test "a second timer is announced last and once, in a period that its task's timers reach"
    with scenarios {
  timers = """
    Date: 2027-01-29
    9 AM to 10 AM; Acme; Merger; work; drafting
    9:30 AM to 11:30 AM; Baker; Lease; work; review
    9:59 AM to noon; Acme; Merger; work; drafting
    Date: 2027-01-31
    10 PM to 11:30 PM; Acme; Merger; work; drafting
    11 PM to 12:30 AM on 2027-02-01; Baker; Lease; work; review
    11:20 PM to 1 AM on 2027-02-01; Acme; Merger; work; drafting
    11:20 PM to 11:25 PM; Acme; Merger; work; drafting
    Date: 2027-02-01
    9 AM to 9 AM; Acme; Merger; call; voicemail
    """
  expect run_on(timers, "--client Baker --from 2027-02-01") == CommandResult {
    stdout: """
      The total is 120 dollars, for 30 minutes.
      Baker is billed 120 dollars, for 30 minutes.

      You have 2 things to check.
      A timer started and stopped in the same minute, and is not billed. It is a call for Acme on Merger, voicemail. It was at 9 AM on Monday, February 1, 2027. To bill it, give it a later stop time.
      A timer began while another for its task was still running, so time may have gone to the wrong task. It is work for Acme on Merger, drafting. It began at 11:20 PM on Sunday, January 31, 2027. Correct the two so that they do not overlap.

      Monday, February 1, 2027 has 1 entry.
      Entry 1. This is work for Baker on Lease, review. It comes to 120 dollars, for 30 minutes. You spent 30 minutes, from midnight to 12:30 AM.

      """,
  }
}

test "a period keeps a trip's warning by the work timer's minutes, and not by the trip's"
    with scenarios {
  timers = """
    Date: 2027-01-04
    11 PM to midnight; Acme; Merger; work; drafting
    11:59 PM to 1 AM on 2027-01-05; Baker; Lease; travel; train
    Date: 2027-01-05
    11:59 PM to midnight; Acme; Merger; work; drafting
    Date: 2027-01-06
    midnight to 1 AM; Acme; Merger; work; drafting
    12:30 AM to 2 AM; Baker; Lease; travel; train
    """
  expect run_on(timers, "--from 2027-01-05 --to 2027-01-05") == CommandResult {
    stdout: """
      The total is 270 dollars, for 1 hour and 6 minutes.
      Baker is billed 240 dollars, for 1 hour.
      Acme is billed 30 dollars, for 6 minutes.

      You have 1 thing to check.
      A work timer was already running when a trip began, and may have been left on. The trip is travel for Baker on Lease, train. It began at 12:30 AM on Wednesday, January 6, 2027. The timer is work for Acme on Merger, drafting. If you had stopped working, correct its stop time.

      Tuesday, January 5, 2027 has 2 entries.
      Entry 1. This is travel for Baker on Lease, train. It comes to 240 dollars, for 1 hour. You spent 1 hour, from midnight to 1 AM.
      Entry 2. This is work for Acme on Merger, drafting. It comes to 30 dollars, for 6 minutes. You spent 1 minute, from 11:59 PM to midnight. Rounding to increments of 6 minutes added 5 minutes.

      """,
  }
}

// README.md gives this limit. The warning names the hour from 10 to 11, which the two timers share.
test "a period keeps a trip's warning only by the one joined timer that it names" with scenarios {
  timers = """
    Date: 2027-01-31
    9 PM to 11 PM; Acme; Merger; work; drafting
    10 PM to 3 AM on 2027-02-01; Acme; Merger; work; drafting
    10:30 PM to 2 AM on 2027-02-01; Baker; Lease; travel; train
    """
  expect run_on(timers, "--client Acme --from 2027-02-01") == CommandResult {
    stdout: """
      The total is 900 dollars, for 3 hours.
      Acme is billed 900 dollars, for 3 hours.

      Monday, February 1, 2027 has 1 entry.
      Entry 1. This is work for Acme on Merger, drafting. It comes to 900 dollars, for 3 hours. You spent 3 hours, from midnight to 3 AM.

      """,
  }
}

const needs_all_three: Str = "With --statement, give all three of --client, --from and --to."

table Misuse       | flags: Str                                      | advice: Str {
  unknown_client   | "--client Cole"                                 | "The terms have no client named Cole. Give the name as it is in the terms."
  unreal_date      | "--from 2027-02-30"                             | "After --from, write a real date like 2027-01-31, with the year first."
  odd_date         | "--to 1/31/2027"                                | "After --to, write a real date like 2027-01-31, with the year first."
  backward         | "--from 2027-01-05 --to 2027-01-04"             | "The period ends before it begins. Correct one of its dates."
  statement_as_csv | "--statement --client Acme --from 2027-01-01 --to 2027-01-31 --csv" | "Use either --statement or --csv, and not both."
  no_client        | "--statement --from 2027-01-01 --to 2027-01-31" | needs_all_three
  no_from          | "--statement --client Acme --to 2027-01-31"     | needs_all_three
  no_to            | "--statement --client Acme --from 2027-01-01"   | needs_all_three
}

test "a bad choice exits with 2, and says what to correct" with scenarios {
  misuse = each(Misuse.all)
  timers = "Date: 2027-01-04\n9 AM to 10 AM; Acme; Merger; work; drafting"
  expect run_on(timers, misuse.flags) == CommandResult { exit_code: 2, stderr: "{misuse.advice}\n" }
}

test "a choice that's given twice is refused by name" with scenarios {
  (option, flags) = each(
    ("--client", "--client Acme --client Baker"),
    ("--client", "--client=Acme --csv --client Acme"),
    ("--from", "--from 2027-01-01 --from 2027-01-05"),
    ("--to", "--to 2027-01-31 --client Acme --to 2027-01-03"),
  )
  timers = "Date: 2027-01-04\n9 AM to 10 AM; Acme; Merger; work; drafting"
  result = run_on(timers, flags)
  expect result.exit_code == 2 and result.stdout == ""
  expect result.stderr.contains("{option} was given twice")
}
