# Notes

## Rules that must always hold
1. No real minute is billed to two clients, or twice to one. Real minutes are counted before rounding,
   so three for one client and three for another can each round up to six.
2. An interruption's minutes go to the matter that interrupted, and no timed minute gets lost.
3. Work replaces the travel time that it overlaps, whichever began first, and even if both are for one
   client.
4. Stopping and restarting a timer without a gap changes neither the bill nor what she's told to check.
5. A day's scraps of one task, with whatever a minimum for each call adds, are rounded once, by less
   than one increment.
6. No client is billed beyond its daily cap.
7. A timer that seems to have been left running bills nothing, takes nothing from other timers, and
   is always announced. She can confirm a long one, to have it billed. The exception is time that it
   shares with another timer for its own task, which is billed, with a warning.
8. Spelling a name in any of the ways that README.md lists never changes the minutes or money billed,
   unless it settles an announced tie.
9. The warnings about trips, timers of under a minute and a task's second timer change no entry.
10. A statement never names another client, or its matters or work, except in words that she typed for
    this one.
11. Choosing a client or a period never changes an entry. All clients' statements, over periods that
    cover each day once, add up to the whole bill, to the cent.
12. A write-down changes only its own entry's fee, which never rises or goes below zero.
13. A minimum takes no real minute from any other timer, and changes nothing for a client that has none.
14. No cell of the CSV can run as a formula.

## Other rules

### Names
- Tasks that are given straight to the library are compared exactly. If a caller gives it two clients
  that the files would call the same, the timers file can't name either, and a choice has to spell one
  exactly.
- A name may be nothing but final punctuation, such as "?" or "...", and all such names are the same. A
  blank name is refused, and never finds a client named "?". It's blank if it has only spaces and the
  characters that Unicode calls "default ignorable", which are more than those that README.md lists.

### Overlapping timers
- Of timers that began in the same minute, the one that stopped first wins, and then a call beats desk
  work. Any tie that's left goes by alphabetical order of client, matter and description. That ignores
  capitals, and accents only count between names that are otherwise the same.
- The minutes that two timers for one task share are a timer of their own. So drafting from 9 to 11,
  with a second timer left on from 9:30, bills from 9:30 to 11, and interrupts anything that began
  between 9 and 9:30.
- "Confirmed" vouches for its own timer alone. If a long restarted timer has a part without it, all of it
  is set aside, and any trip that it replaced is billed instead. So an honest morning is set aside with a
  forgotten timer for its task that follows it without a gap. Another long timer for a confirmed one's
  task is set aside even if it lies inside it, unless their times are just the same.

### Things to check
- Trips and a task's second timers are judged after restarts are joined, and without timers that are set
  aside or under a minute. Of two timers that began in the same minute, neither is earlier.
- A trip is announced for a work timer of any client, but not for a call. Of several work timers, the
  warning names the one that beats the others under the rules for overlaps.
- A timer of under a minute makes no entry. Even a set-aside timer counts as the longer one that keeps it
  from being announced.
- Trips, timers of under a minute and second timers are each announced once for each task and minute.
  Each kind is in order of time, and then alphabetical as for ties. If the names are the same too, work
  comes before a call, and a call before travel.

### Days and fees
- A day ends at midnight in the practice's zone, for entries and for periods. Work that crosses it makes
  an entry for each day, which has its own rounding and needs its own write-down. A timer that stops at
  midnight has no minute in the day that then begins. A stop at midnight with no date of its own ends
  that day, but "midnight on" a date is that date's start, both typed and spoken.
- Holidays are ordinary days, and travel is billed at its own percentage at any hour.
- Time at 0 percent is left out before rounding, and uses none of the cap.
- Minutes that rounding or a minimum adds are at the ordinary rate, unless the whole entry is after
  hours or travel. Within an entry, rounding down and the cap remove added minutes first, then
  after-hours minutes, and then ordinary ones.
- For a minimum, a call lasts as long as its task has a timer going that isn't set aside. So two calls on
  one task with no gap between them are one call, by rule 4. A call whose timer she stops, and restarts
  after a gap, is two, even if another timer fills the gap. Its length is measured before the cap.
- A daily cap limits the billed time on all of a client's matters together, with what rounding adds. It's
  used up by work and calls in the order in which they began, and then by travel. Of tasks that began
  together, the one that got that minute is first, and the rest go alphabetically, by how their names
  sound. It leaves only whole increments, so a cap of 100 minutes with increments of 15 allows 90.
- Rounding to the nearest increment goes up from halfway, and so does rounding a fee to the cent.
- "No charge" is explained as a write-down of the whole fee. It's also accepted for an entry whose fee is
  already zero. The explanation then doesn't mention it, but it's still that entry's one line.

### The files
- A line can end with any of Unicode's line breaks, such as a lone carriage return.
- A time is refused if it might be misread: "2:00" with no AM or PM, "10:00 to 11 PM", "midnight to
  midnight" with no date, a stop before its start, or one that the clocks skipped or showed twice.
- Money is always in dollars. A rate or a write-down can end in "dollar", "dollars" or neither, whatever
  the amount.
- So that fees can't overflow, a rate can be up to a million dollars an hour, and a percentage up to
  10,000. A write-down can be over a million dollars, if the fee is. Years run from 1 to 9998.
- The first mistake stops the command, and nothing is billed. One in the choices is reported before one
  in the timers file. A write-down can only be compared with its entry once every timer has been read, so
  a mistake in a later timer or date is reported before a missing entry, an amount above the fee or a
  second line for one entry.

### The output
- A client that has terms but no entries can be chosen, and has nothing to bill.
- A task that other timers wholly replaced still has an entry, which is explained.
- In the CSV, a name that a spreadsheet could run as a formula, such as @Home, gets an apostrophe
  before it. That's one that begins with =, @, + or -, and isn't just a number or a phone number. Any
  other is read back just as the bill spells it, so @Home and '@Home have the same cell. If a caller of
  the library puts a semicolon, a tab or a line break in a name, a sign after that gets an apostrophe too,
  and so does a name that begins with a tab or a line break.
- A statement spells a matter or a description as the whole bill does. So if she typed the same words
  for another client first, it has that line's capitals and final punctuation.
- A statement's hours have commas from 1,000 up, as money does.
