# Notes

## Open questions
- Should a period keep a trip's warning for any timer of the named task? It goes by the one joined timer
  that's named. So with drafting from 9 to 11 PM and again from 10 PM to 3 AM, a trip at 10:30 PM names
  their shared hour, and the next day bills three hours without that warning.

## Rules that must always hold
1. No real minute is billed to two clients, or twice to one. Real minutes are counted before rounding,
   so three for one client and three for another can each round up to six.
2. An interruption's minutes go to the matter that interrupted, and no timed minute gets lost.
3. Work done for one client while traveling for another replaces the travel time.
4. Stopping and restarting a timer without a gap changes neither the bill nor what she's told to check.
5. A day's scraps of one task, with whatever a minimum for each call adds, are rounded once, by less
   than one increment.
6. No client is billed beyond its daily cap.
7. A timer that seems to have been left running bills nothing, takes nothing from other timers, and
   is always announced. She can confirm a long one, to have it billed. The exception is time that it
   shares with another timer for its own task, which is billed, with a warning.
8. Spelling a name in any of the ways that README.md lists never changes the minutes or money billed,
   unless it settles an announced tie.
9. The warnings about trips, timers of under a minute and a task's second timer change no entry.
10. A statement never names another client, or its matters or work, except in words that she typed for
    this one.
11. Choosing a client or a period never changes an entry. All clients' statements, over periods that
    cover each day once, add up to the whole bill, to the cent.
12. A write-down changes only its own entry's fee, which never rises or goes below zero.
13. A client with no minimum for each call is billed the same whatever other clients' minimums are, and
    has nothing added but by rounding.
14. A minimum takes no real minute from any other timer.
15. No cell of the CSV can run as a formula.

## Other rules
- A task is a client, a matter, an activity and a description. The files match names as README.md
  says, but tasks that are given straight to the library are compared exactly. If a caller gives it two
  clients that the files would call the same, the timers file can't name either.
- A name may be nothing but final punctuation, such as "?" or "...". All such names are the same.
- A name with only spaces and invisible characters is refused, as an empty one is, and never finds a
  client named "?". For this, any character that Unicode calls "default ignorable" is invisible, and not
  just those that README.md lists.
- Of timers that began in the same minute, the one that stopped first wins, and then a call beats desk
  work. Any tie that's left goes by alphabetical order of client, matter and description, and is
  announced. That ignores capitals, and accents only count between names that are otherwise the same.
- Work replaces travel whichever began first, and even if both are for one client.
- She's warned once of each trip whose first minute lies in a work timer that began earlier, for any
  client. Calls don't count. That's judged after restarts are joined, and without set-aside timers. Of
  several work timers, the warning names the one that beats the others under the rules for overlaps.
  Travel timers for one task that begin in the same minute are one trip.
- A timer that starts and stops in the same minute bills nothing and makes no entry. She's warned once
  for each task and minute, unless a longer timer for that task, set aside or not, starts at, runs
  through or stops at that time.
- She's warned once for each task and minute in which a timer begins, if an earlier timer for that task
  and any timer for another task are both running in that minute. That's judged after restarts are
  joined, and without timers that are set aside or under a minute. Of two timers that began in the same
  minute, neither is earlier.
- The things to check are set-aside timers, then ties, then those trips, then timers of under a minute,
  and then those second timers. The last three kinds are each in order of time, and then alphabetical as
  for ties. If the names are the same too, work comes before a call, and a call before travel.
- Where timers for one task overlap, each stop ends the latest start. So their shared minutes are a
  timer of their own, which is billed even if the longer one around it is set aside. So drafting from
  9 to 11, with a second timer left on from 9:30, bills from 9:30 to 11, and interrupts anything that
  began between 9 and 9:30.
- Each part of a restarted timer needs its own "confirmed". If a long one has a part without it, all of
  it is set aside, and any trip that it replaced is billed instead. So an honest morning is also set
  aside with a forgotten timer for its task that follows it without a gap.
- The longest timer is 8 hours unless the terms say otherwise. The 4 AM rule can't be changed.
- Confirming a timer vouches for that timer alone. Another long one for its task is still set aside,
  even if it lies inside the confirmed one, unless their times are just the same.
- Work that crosses local midnight makes an entry for each day, and each is rounded.
- A task that other timers wholly replaced is still explained, but has no row in the CSV.
- Travel is billed at its own percentage at any hour, and counts toward the cap.
- Time at 0 percent is left out before rounding, and uses none of the cap.
- Minutes that rounding or a minimum adds are at the ordinary rate, unless the whole entry is after
  hours or travel. Within an entry, rounding down and the cap remove added minutes first, then
  after-hours minutes, and then ordinary ones.
- For a minimum, a call lasts as long as its task has a timer going that isn't set aside. So two calls on
  one task with no gap between them are one call, by rule 4. A call whose timer she stops, and restarts
  after a gap, is two, even if another timer fills the gap. Its length is measured before the cap.
- Minutes that a minimum adds use up the daily cap, as those that rounding adds do. So on a capped day
  they can leave less for that client's later entries, whose real minutes stay the same.
- Holidays are ordinary days.
- A daily cap is in hours, and covers all of a client's matters.
- The cap is used up by work and calls in the order in which they began, and then by travel. It leaves
  only whole increments, so a cap of 100 minutes with increments of 15 allows 90. Of tasks that began
  together, the one that got that minute is first. The rest go alphabetically, by how their names sound.
- Rounding to the nearest increment goes up from halfway. Each entry's fee is rounded to the nearest
  cent, and half a cent goes up. Money is always spoken as dollars.
- A time is refused if it might be misread: "2:00" with no AM or PM, "10:00 to 11 PM", "midnight to
  midnight" with no date, a stop before its start, or one that the clocks skipped or showed twice.
- A stop at midnight, with no date of its own, ends that day. "Midnight on" a date is that date's
  start, both typed and spoken.
- In the CSV, a name that a spreadsheet could run as a formula, such as @Home, gets an apostrophe
  before it. That's one that begins with =, @, + or -, and isn't just a number or a phone number. Any
  other is read back just as the bill spells it, so @Home and '@Home have the same cell. If a caller of
  the library puts a semicolon, a tab or a line break in a name, a sign after that gets an apostrophe too,
  and so does a name that begins with a tab or a line break.
- A line can end with any of Unicode's line breaks, such as a lone carriage return.
- The first mistake in a file stops the command, and nothing is billed. But a write-down can only be
  compared with its entry once every timer has been read, so a mistake in a later timer or date is
  reported before a missing entry, an amount above the fee or a second line for one entry.
- "No charge" is accepted for an entry whose fee is already zero. It lowers nothing, so the explanation
  doesn't mention it, but it's still that entry's one line. Otherwise it's explained as a write-down of
  the whole fee.
- A rate or a write-down can end in "dollar", "dollars" or neither, whatever the amount.
- A write-down's amount can be over a million dollars, if the fee is.
- Work that crosses midnight has an entry for each day, so it needs a write-down below each date.
- A period's days are those of the practice's zone. A timer that stops at midnight has no minute in the
  day that then begins.
- A client that has terms but no entries can be chosen, and has nothing to bill.
- A mistake in the choices is reported before one in the timers file.
- A statement spells a matter or a description as the whole bill does. So if she typed the same words
  for another client first, it has that line's capitals and final punctuation.
- A statement's hours have commas from 1,000 up, as money does.
- So that fees can't overflow, a rate can be up to a million dollars an hour, a percentage up to
  10,000, and an increment or a minimum up to a day. Years run from 1 to 9998.
