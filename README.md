# Billable Hours Read Aloud

Untangles a lawyer's overlapping timers into billable entries under each client's terms, and explains
them in sentences suited to a screen reader. It's a library, with a small command that drives it.

## Running it

    stet build
    tmp/main example/terms.txt example/timers.txt

That gives the totals, then anything to check, and then each day, with one line for each entry. All
of it is in example/spoken.txt. One entry is:

> Entry 3. This is travel for Acme on Merger, train to Springfield. It comes to 300 dollars, for 2 hours. You spent 2 hours and 10 minutes, in 2 parts between 3 PM and 6 PM. Of the trip, 50 minutes counted instead as work for Baker on Lease, reviewing the renewal. Rounding to increments of 6 minutes added 2 minutes. The daily cap of 6 hours removed 12 minutes. It bills 2 hours of travel at 50 percent of your rate.

Explanations name other clients, so they're for your own ears. For a billing system, add `--csv`,
whose rows don't. Anything to check then goes to standard error.

The exit code is 0 for a bill, even with things to check, 1 for a mistake in a file, 2 for a bad
command line or a file that can't be read, and 3 if output was lost.

## The terms file

In both files, capitals and extra spaces make no difference, and blank lines and lines that begin
with # are skipped. Times are whole minutes, written like 9 AM, 2:30 PM, 14:30, noon or midnight.

    Time zone: America/Chicago
    Longest timer: 8 hours

    Client: Acme
    Rate: 300 dollars
    Increment: 6 minutes
    Rounding: up
    Daily cap: 7 hours and 30 minutes
    Travel: 50 percent
    After hours: 150 percent
    Office hours: 9 AM to 5 PM
    Working days: Monday to Friday

The time zone and each client's hourly rate are required. If you leave out the others, there's no
cap, travel and after-hours work are at 100 percent of the rate, and the rest are as shown. Rounding
can be up, nearest or down. Use 0 percent for time that the client doesn't pay for.

## The timers file

A timer has its times, client, matter, activity and description. The activity is work, call or
travel. Timers can be in any order, below their dates.

    Date: 2027-01-04
    9 AM to 11 AM; Acme; Merger; work; drafting
    8 PM to 7 AM on 2027-01-05; Acme; Merger; travel; night train; confirmed

    Date: 2027-01-05
    4 PM onward; Acme; Merger; call; the other side

"Onward" means that it was never stopped. When the clocks go back, write "the first 1:30 AM" or "the
second 1:30 AM".

## How timers become entries

1. A timer that was stopped and restarted without a gap is joined into one.
2. A timer is set aside if it was never stopped, is longer than the longest timer, or is over four
   hours long and was running at 4 AM. If a long one is right, add "confirmed" to each of its parts.
3. Each minute goes to one timer. Work and calls replace travel, and otherwise the timer that began
   last is the interruption, and gets it.
4. A task's minutes for the day are added up and rounded once, and then the daily cap applies.

NOTES.md has the finer rules, and the open questions.

## The library

`billing.bill` takes a `Practice` and a list of `Timer`s, and returns the entries and the timers that
it set aside. `narration.explain` gives one entry's sentences, `narration.warnings` what to check,
and `narration.read_aloud` all of it. `terms_file.read` and `timers_file.read` read the two formats.
None of them reads a file or a clock. This example is in src/demo.tests, with its imports.

```stet
zone = tzdata.load("America/Chicago") else panic("that's a zone")
var practice = Practice { zone, clients: Map() }
practice.clients["Acme"] = Terms { rate: 300 }
practice.clients["Baker"] = Terms { rate: 240, increment: 15 }

moment = time.parse("2027-01-04T09:00:00-06:00") else panic("that's a time")
nine = timers.minute_at(moment) else panic("that's in range")
drafting = Task { client: "Acme", matter: "Merger", activity: :work, description: "drafting" }
call = Task { client: "Baker", matter: "Lease", activity: :call, description: "landlord" }
day = [
  Timer { task: drafting, start: nine, stop: nine + 60 },
  Timer { task: call, start: nine + 20, stop: nine + 32 },
]

bill = billing.bill(practice, day)
expect bill.entries.map(entry => entry.charge.fee) == [240, 60]
expect narration.explain(bill.entries[0], zone)
  .has("It gave up 12 minutes to a call for Baker on Lease, landlord.")
```

## What's proved, and what's tested

These are proved of every bill that `billing.bill` returns:

- No real minute is in two entries, or twice in one. Rounding's extra minutes aren't real minutes.
- Stopping and restarting a timer without a gap leaves the whole bill exactly as it was, provided
  that both parts have the same task, and both are confirmed or neither is.
- A task has at most one entry for each date, which bills less than one increment more than its real
  minutes.
- A client's entries for one date never bill more minutes than its cap.

These are proved of single steps. That the steps are put together correctly is only tested.

- Each minute of the timers that are kept is counted exactly once, and no other minute is.
- A minute goes to a timer that was running in it. Travel never gets one in which work or a call was
  running, and otherwise no timer that began later is passed over.
- Each joined timer is either kept or set aside. None is kept that was never stopped, or that's over
  the limit and unconfirmed.
- Rounding gives whole increments in the client's direction, and the cap removes only those that
  don't fit.

These are only tested: which stretches the timers are joined into, ties, the 4 AM rule, dates, office
hours and clock changes, fees, the sentences, the CSV and the two readers. Generated bills are
compared with a separate model that goes a minute at a time. Indexes and arithmetic that aren't proved
safe are checked at run time. A script runs 200,000 timers through the built program, which takes
about two seconds.
