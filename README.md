# Billable Hours Read Aloud

This program is for a blind lawyer who starts timers as she moves between files, calls and travel. Her
timers often overlap. It gives each minute to one task, applies each client's terms, and explains the
bill in sentences that suit a screen reader. It's a library, with a small command that drives it.

## Making a bill

You write two text files. The first has your time zone and each client's terms. This is
example/terms.txt:

```text
Time zone: America/Chicago

Client: Acme
Rate: 300 dollars
Increment: 6 minutes
Daily cap: 6 hours
Travel: 50 percent

Client: Baker
Rate: 240 dollars
Increment: 15 minutes
Office hours: 8:30 AM to 5 PM
After hours: 150 percent
```

The second has your timers, below their date. Each line gives the times, the client, the matter, the
activity and a description. This is example/timers.txt:

```text
Date: 2027-01-04
9 AM to 11 AM; Acme; Merger; work; drafting the agreement
9:40 AM to 9:52 AM; Baker; Lease; call; the landlord's counsel
11 AM to 1:10 PM; Acme; Merger; work; drafting the agreement
3 PM to 6 PM; Acme; Merger; travel; train to Springfield
4:30 PM to 5:20 PM; Baker; Lease; work; reviewing the renewal
8 PM onward; Baker; Lease; work; research
```

From this folder, build the command and give it both files:

    stet build
    tmp/main example/terms.txt example/timers.txt

It prints the totals, then anything that you should check, and then each day, with one line for each entry:

```text
The total is 1,840 dollars, for 7 hours and 15 minutes.
Acme is billed 1,500 dollars, for 6 hours.
Baker is billed 340 dollars, for 1 hour and 15 minutes.

You have 1 thing to check.
A timer was set aside and is not billed. It is work for Baker on Lease, research. Counting any restarts, it ran from 8 PM on Monday, January 4, 2027, and was never stopped. Give it a stop time.

Monday, January 4, 2027 has 4 entries.
Entry 1. This is work for Acme on Merger, drafting the agreement. It comes to 1,200 dollars, for 4 hours. You spent 3 hours and 58 minutes, in 2 parts between 9 AM and 1:10 PM. It gave up 12 minutes to a call for Baker on Lease, the landlord's counsel. Rounding to increments of 6 minutes added 2 minutes.
Entry 2. This is a call for Baker on Lease, the landlord's counsel. It comes to 60 dollars, for 15 minutes. You spent 12 minutes, from 9:40 AM to 9:52 AM. Rounding to increments of 15 minutes added 3 minutes.
Entry 3. This is travel for Acme on Merger, train to Springfield. It comes to 300 dollars, for 2 hours. You spent 2 hours and 10 minutes, in 2 parts between 3 PM and 6 PM. Of the trip, 50 minutes counted instead as work for Baker on Lease, reviewing the renewal. Rounding to increments of 6 minutes added 2 minutes. The daily cap of 6 hours removed 12 minutes. It bills 2 hours of travel at 50 percent of your rate.
Entry 4. This is work for Baker on Lease, reviewing the renewal. It comes to 280 dollars, for 1 hour. You spent 50 minutes, from 4:30 PM to 5:20 PM. Rounding to increments of 15 minutes added 10 minutes. It bills 20 minutes after hours at 150 percent of your rate.
```

Baker's call took 12 minutes from Acme's drafting, and Baker's work on the train replaced 50 minutes of
Acme's travel. The last timer was never stopped, so it bills nothing until you correct it.

These explanations name other clients, so they're for your own ears. You can also make
[rows for a billing system](#rows-for-a-billing-system) or [a statement to send](#a-statement-to-send).

The exit code is 0 for a bill, even with things to check, 1 for a mistake in a file, 2 for a bad
command line or a file that can't be read, and 3 if output or a thing to check was lost.

The main rules of billing are proved: no minute on the clock is billed twice, no client is billed beyond
its daily cap, and restarting a timer without a gap changes nothing. Reading the files, matching names and
writing the output are only tested. [The last section](#whats-proved-and-whats-tested) has the full list.

## The terms file

In both files, capitals and extra spaces make no difference, and blank lines and lines that begin
with # are skipped. Times are whole minutes, written like 9 AM, 2:30 PM, 14:30, noon or midnight.

    Time zone: America/Chicago
    Longest timer: 8 hours

    Client: Acme
    Rate: 300 dollars
    Increment: 6 minutes
    Rounding: up
    Daily cap: 7 hours and 30 minutes
    Travel: 50 percent
    After hours: 150 percent
    Office hours: 9 AM to 5 PM
    Working days: Monday to Friday
    Minimum call: 12 minutes

The time zone and each client's hourly rate are required. If you leave out the others, there's no
cap or minimum, travel and after-hours work are at 100 percent of the rate, and the rest are as shown.
Rounding can be up, nearest or down. Use 0 percent for time that the client doesn't pay for. An
increment or a minimum can be from 1 minute to 24 hours.

## The timers file

A timer has its times, and then its task: a client, a matter, an activity and a description. The
activity is work, call or travel. Timers can be in any order, below their dates.

    Date: 2027-01-04
    9 AM to 11 AM; Acme; Merger; work; drafting
    8 PM to 7 AM on 2027-01-05; Acme; Merger; travel; night train; confirmed

    Date: 2027-01-05
    4 PM onward; Acme; Merger; call; the other side

"Onward" means that it was never stopped. When the clocks go back, write "the first 1:30 AM" or "the
second 1:30 AM".

A write-down takes money off an entry's fee, and can be anywhere below its date:

    Write down 50 dollars; Acme; Merger; work; drafting
    No charge; Acme; Merger; call; status

Each lowers the fee of that day's entry for that task, after rounding and the cap. No charge removes
the whole fee. The minutes are still billed, and still use up the cap. The amount is written like a
rate, and these lines never set a spelling. Whatever is chosen, it's a mistake if the amount is zero or
above the fee, there's no such entry, or the entry already has such a line.

## How timers become entries

1. A timer that was stopped and restarted without a gap is joined into one.
2. A timer is set aside if it was never stopped, is longer than the longest timer, or is over four
   hours long and was running at 4 AM. If a long one is right, add "confirmed" to each of its parts.
3. Each minute goes to one timer. Work and calls replace travel, and otherwise the timer that began
   last is the interruption, and gets it.
4. If the client has a minimum, each shorter call is made up to it.
5. A task's minutes for the day are added up and rounded once, and then the daily cap applies.

Setting a timer aside has one limit: time that it shares with another timer for the same task is
billed. That's right for an honest hour on Tuesday, inside a timer that's been on since Monday. But two
forgotten timers can bill it too: one from 9 AM to 11 PM and one left on from 5 PM bill 6 hours. The
warning says how much still counted, and to check both timers.

Step 3 has a limit too. If a task's timers touch or overlap, then once only one is left going, it
counts as having begun when the first did. Say that you draft from 9 to 10, start another client's timer
at 9:30, and start drafting again at 9:59. From 10, the other client's timer gets the minutes for as long
as it runs. You're warned of that. But if you start drafting again at just 10, that's a restart with no
gap: the other client gets those minutes too, and you aren't warned. So stop a timer when you leave its
task.

## Things to check

You're told of these, in this order:

1. Each timer that was set aside.
2. Each tie that alphabetical order settled.
3. Each trip that began while a work timer was already running. The work is still billed in its place.
4. Each timer that started and stopped in the same minute, and so bills nothing. You aren't told if a
   longer timer for its task starts at, runs through or stops at that time.
5. Each timer that began while an earlier one for its task, and one for another task, were both running.
   Time may have gone to the wrong task. You aren't told of a restart with no gap.

NOTES.md has the finer rules.

## A minimum for each call

Each call is made up separately, even when one entry has several. So with a minimum of 12 minutes,
calls of 3 and 20 minutes on one task make 32, which round up to 36. The entry then says:

> The minimum of 12 minutes for each call added 9 minutes. Rounding to increments of 6 minutes added 4 minutes.

A call's length is the minutes that it got and that the client pays for, and a call with none gets
nothing. It's still one call if it's interrupted, has overlapping timers or crosses midnight, and what's
added goes to the entry with the first of those minutes. Added minutes are priced like those that rounding
adds, and take no real minute from another timer. They do use up the daily cap, which can then cut more
from that client's other entries. Rounding down or the cap can still bill less than the minimum. Work and
travel have none.

## Names

In both files, two clients, matters or descriptions are the same if they differ only by:

- capitals and extra spaces, with I, ı, İ and i all counted as one letter
- curly or straight apostrophes and quotation marks
- invisible characters: U+00AD, U+200B to U+200F, U+2060 and U+FEFF
- periods, commas, question marks, exclamation marks and spaces at the end

Other accents and punctuation count, so matters 1.12 and 11.2 differ. The first spelling is kept, and a
client's comes from the terms. Terms for the same client twice are refused, and so is a name with only
spaces and invisible characters.

## Rows for a billing system

With `--csv`, the command prints a row for each entry that bills any minutes. A row names no other
client, and anything to check goes to standard error.

    tmp/main example/terms.txt example/timers.txt --csv

    date,client,matter,activity,description,billed minutes,after-hours minutes,fee
    2027-01-04,Acme,Merger,work,drafting the agreement,240,0,1200.00
    2027-01-04,Baker,Lease,call,the landlord's counsel,15,0,60.00
    2027-01-04,Acme,Merger,travel,train to Springfield,120,0,300.00
    2027-01-04,Baker,Lease,work,reviewing the renewal,60,20,280.00

## A statement to send

With `--statement`, the command prints one client's bill for one period, and anything to check goes to
standard error. It needs `--client`, `--from` and `--to`, and can't go with `--csv`.

    tmp/main example/terms.txt example/timers.txt --statement --client Acme --from 2027-01-01 --to 2027-01-31

    Statement for Acme, from January 1, 2027 to January 31, 2027.
    The rate is 300 dollars an hour.
    The total is 1,500 dollars, for 6.0 hours.

    Merger comes to 1,500 dollars, for 6.0 hours.
    January 4, 2027. Work: drafting the agreement. 4.0 hours. The fee is 1,200 dollars.
    January 4, 2027. Travel: train to Springfield. 2.0 hours. It bills 2.0 hours of travel at 50 percent of the rate. The fee is 300 dollars.

Matters are alphabetical, and entries that bill no minutes are left out. Hours have one decimal place,
or two if needed, and a length that two can't give exactly is said like "1 hour and 7 minutes". A
write-down is shown like "Reduced by 50 dollars.", and any fee of zero as "No charge."

## Choosing a client or a period

`--client NAME`, `--from DATE` and `--to DATE` each narrow the spoken bill or the CSV. Dates are like
2027-01-31, and both ends count. The name matches as in the files. The whole file is billed first, and
then the chosen entries are kept. Totals and entry numbers count only those. Giving one of these three
twice is a bad command line, but `--csv` and `--statement` can be repeated.

Things to check keep their wording, and are narrowed by date alone, since correcting another client's
timer can change this bill. You're told of a set-aside timer with any minute in the period (one that
was never stopped runs forever), and of a tie or a timer of under a minute in it. You're told of a trip
if the period has any minute of the work timer that the warning names, with restarts joined. You're told
of a task's second timer if the period has any minute of that task's timers that were running when the
second began.

A trip's warning has a limit, since it goes by the one joined timer that it names. Say that you time
drafting from 9 to 11 PM and again from 10 PM to 3 AM, and a trip begins at 10:30 PM. The warning names
the hour that those two timers share, so a period that begins the next day bills three hours of drafting
without it.

## The library

In your own project, run `stet add DIR firm/billable`, with this folder as DIR, and then
`import firm/billable`. billable.stet lists all that it offers.

`bill` takes a `Practice` and a list of `Timer`s, and returns the entries and the timers that you should
check. `explain` gives one entry's sentences, `warnings` what to check, and `read_aloud` all of it.
`read_terms` and `read_timers` read the two formats, and `write_csv` writes the rows.

A client's minimum is `minimum_call` in its `Terms`, and what that added to an entry is `charge.made_up`.

`write_down` lowers a bill's fees. An entry's `charge.fee` is then the lowered fee, and `written_down`
is what was taken off. `read_bill` bills a timers file and applies its write-downs. `read_timers` refuses
those lines, so that they can't be dropped by accident. `choose` makes a `Choice`, for `chosen_entries`,
`warnings` and `read_aloud`, and `write_statement` writes a statement. Give them all the whole bill.

None of the calls reads a file or a clock. This example is in src/demo.tests, with its imports.

```stet
zone = tzdata.load("America/Chicago") else panic("that's a zone")
var practice = Practice { zone, clients: Map() }
practice.clients["Acme"] = Terms { rate: 300 }
practice.clients["Baker"] = Terms { rate: 240, increment: 15 }

moment = time.parse("2027-01-04T09:00:00-06:00") else panic("that's a time")
nine = billable.minute_at(moment) else panic("that's in range")
drafting = Task { client: "Acme", matter: "Merger", activity: :work, description: "drafting" }
call = Task { client: "Baker", matter: "Lease", activity: :call, description: "landlord" }
day = [
  Timer { task: drafting, start: nine, stop: nine + 60 },
  Timer { task: call, start: nine + 20, stop: nine + 32 },
]

bill = billable.bill(practice, day)
expect bill.entries.map(entry => entry.charge.fee) == [240, 60]
expect billable.explain(bill.entries[0], zone)
  .has("It gave up 12 minutes to a call for Baker on Lease, landlord.")
```

## What's proved, and what's tested

A rule that's proved holds for every input, and one that's tested has only been tried on examples and on
generated inputs. `stet prove` checks the proofs, and `stet test --scripts` runs the tests.

`bill` passes its call on to `billing.bill` in src/, which is proved to refuse timers only if one's
client has no terms. The rest is proved of every bill that it returns, in any time zone.

A real minute is one on the clock, and not one that rounding or a minimum adds. It can be in an entry and
still go unpaid, because of a rate of 0 percent, rounding down or the cap.

**These are proved of the timers as they were given:**

- No real minute is in two entries, or twice in one.
- Each of an entry's real minutes was timed for that entry's task.
- Each timed minute is in some entry, or else in a set-aside timer for the task that timed it.
- A minute never counts as travel if work or a call was being timed in it, unless a timer for that
  work or call was set aside over that minute.
- Stopping and restarting a timer without a gap leaves the whole bill exactly as it was, with all that
  it lists to check. Both parts have to match the original in their task, and in whether they're
  confirmed.
- A timer of under a minute is left off the list to check just when a longer one for its task starts at,
  runs through or stops at that time. Adding one changes nothing else in the bill.

**These are proved of the timers once they're joined:**

Joining removes restarts, and where a task's timers overlap, each stop ends the latest start. So 9 to 11
and 10 to noon become 9 to noon and 10 to 11. These rules may not hold of such timers as you typed them.
"How timers become entries" says what that can do to a bill.

- Joining works that way, and never changes how many timers a task has going in any minute.
- A timer is set aside just when step 2 of that section says so, by the practice's own limit and clock,
  and with the right reason. One that needs confirming is kept only if a confirmed timer for its task
  started when it did, and one stopped when it did.
- A minute is in an entry just when a timer that isn't set aside was going in it. Set-aside timers bill
  nothing and take nothing.
- Work and calls get a minute before travel, and otherwise the timer that began last gets it.
- A trip is listed to check just when its first minute lies in a work timer that began earlier, and
  neither is set aside. It names such a timer, with its minutes, and none of the others began later.
- A timer is listed as its task's second just when an earlier one for that task and any timer for another
  were going in its first minute, and none of the three is set aside. It's listed with just the minutes
  of its task's timers that were going then and aren't set aside.

**These are proved of the entries:**

- An entry's real minutes all fell on its date, in the practice's zone. A trip's all count as travel,
  and the others are after hours just when they're outside the office hours in that client's terms.
- Each short call is made up to its client's minimum once, in the entry that has its first paid minute.
  Its length is the minutes that it got and that the client pays for, and a call with none gets nothing.
  A call is a joined timer that isn't set aside, with any for its task that lie inside it.
- A minimum adds nothing else: nothing to work or travel, and nothing for a client that has none.
- A task has at most one entry for each date. Unpaid time is left out, and the rest, with what a minimum
  added, is rounded to whole increments in the client's direction, by less than one.
- A client's entries for one date never bill more minutes than its cap. An entry is cut only if that
  day has no room for another increment.
- The billed minutes are divided between the rates as NOTES.md says. The fee is each of them at its
  percentage of that client's rate, to the nearest cent.

**These are proved of such a bill, once it's written down or narrowed:**

- A `WriteDown` changes only its own entry's fee, which never rises or goes below zero. It takes off just
  its amount, or else the whole fee. Write-downs are refused just when one has no entry, is above the
  fee, or is an entry's second.
- Choosing keeps just the entries for the `Choice`'s client and days, unchanged and in order.
- A statement is made from just the chosen entries that bill minutes, with nothing about the tasks that
  they gave up time to. Over all clients, and periods that cover each day once, those entries' fees add
  up to the whole bill, to the cent. The words and totals that are printed are only tested.

**The proofs have limits.** They begin at the `Practice`, the `Timer`s, the `WriteDown`s and the `Choice`,
and end at the entries. They take the zone's offsets from Stet's time zone data. They say nothing of a
call that crashes: indexes and arithmetic that aren't proved safe are checked at run time.

**The rest is only tested:**

- Tests check which names are the same, and that their spelling changes no minutes or money except by an
  announced tie.
- They check which of two timers that began in the same minute wins or is named for a trip, and which
  entry a cap cuts first.
- They check that taking the minimums away leaves every real minute where it was, and changes no entry
  for a client that had none.
- They check that a timer, as you typed it, only loses time to one that began earlier with a warning. The
  exceptions are a restart with no gap, travel that work replaces, and set-aside timers.
- They check the order of the entries, and what each one says it gave up to other tasks.
- They check the sentences and their totals. That includes announcing each thing to check, once and in
  order, and any minutes in a set-aside timer that still counted for its task.
- They check which warnings a period keeps, which client a name chooses, and which mistake is reported.
- They check a statement's words, order and totals, and that its text names no other client.
- They check that no cell of the CSV can run as a formula, and that other names are read back unchanged.
- They check the two readers, the default terms, the options, the exit codes, and that billable.stet
  passes calls on.

Generated bills are compared with a separate model that goes a minute at a time. They vary the zone,
the longest timer, the names and every term, on days with and without clock changes. Such bills are
also read aloud and written as CSV, and their timers are typed and read back. They're also written
down and divided into statements, whose printed amounts are added up. A script runs 200,000 timers
through the built program, which takes about two seconds, and then as many write-downs, as many
short calls, and as many timers that overlap others for their task.
