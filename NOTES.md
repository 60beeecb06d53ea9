# Notes

## Open questions
- **Should time be billed when it lies inside a forgotten timer for the same task?** Rules 4 and 7 pull
  apart here. But for a restart, two timers that overlap are the same as two with their stops swapped,
  so each stop is taken to end the latest start, and the shared minutes are billed.
  - That's right for an honest hour on Tuesday, inside a timer that's been on since Monday.
  - It's wrong for two forgotten timers. One from 9 AM to 11 PM and one left on from 5 PM bill 6 hours.
  - It's also wrong for drafting from 9 to 11 with a second timer left on from 9:30. That holds back an
    honest half hour, and the drafting interrupts anything that began between 9 and 9:30.

  She's told how much still counted, and to check both timers. The alternative is to set the shared
  minutes aside too. Then no forgotten time is ever billed, but Tuesday's hour is held back, and goes to
  any timer that it interrupted, until she corrects Monday's.
- **Does a restart keep a timer's confirmation?** Today each part has to say "confirmed". If one
  doesn't, all of it is set aside and announced, and a trip that it replaced is billed instead, which
  can cost more. The alternative would let a confirmed timer vouch for a forgotten one after it.
- **Does rounding count as billing a minute twice?** Three minutes for one client and three for
  another can each round up to six, so twelve are billed in six real minutes. We read the rule as
  being about real minutes, and let each client's terms round them. Each entry says what rounding
  added.
- **Is a daily cap in hours or in money?** We took hours, for each client across all its matters.
- **What if a desk timer is left on during a trip?** The spec says that work replaces travel, so it
  does, whichever timer began first. The trip's entry says which work replaced it.
- **When does a timer seem to have been left running?** We chose 8 hours, which can be changed, and
  the 4 AM rule, which can't. A restart mustn't raise the bill, so an honest morning that's followed
  without a gap by a forgotten timer for the same task is set aside with it.
- **Is a timer of under a minute worth an increment?** Today one that starts and stops in the same
  minute bills nothing, and isn't mentioned. It could be announced, or rounded up.
- **Is "midnight on January 5" that day's start or its end?** We took its start, both typed and spoken.
  If she means its end, a timer from 8 PM on the 4th bills 4 hours, where it should be set aside.
- **Will the CSV be opened in a spreadsheet?** We assume that it may be, so a name that could run as a
  formula, such as @Home, gets an apostrophe before it. A billing system would keep that apostrophe.
  The alternative is to write names just as they are.
- **Do holidays count as after hours?** For now they're ordinary days.

## Rules that must always hold
1. No real minute is billed to two clients, or twice to one.
2. An interruption's minutes go to the matter that interrupted, and no timed minute gets lost.
3. Work done for one client while traveling for another replaces the travel time.
4. Stopping and restarting a timer without a gap never raises the bill.
5. A day's scraps of one task are rounded once, by less than one increment.
6. No client is billed beyond its daily cap.
7. A timer that seems to have been left running bills nothing, takes nothing from other timers, and
   is always announced. She can confirm a long one, to have it billed. The open questions have the
   exceptions, which all come from another timer for its own task.
8. Spelling a name in any of the ways that README.md lists never changes the minutes or money billed,
   unless it settles an announced tie.

## Other rules
- A task is a client, a matter, an activity and a description. The files match names as README.md
  says, but tasks that are given straight to the library are compared exactly. If a caller gives it two
  clients that the files would call the same, the timers file can't name either.
- A name may be nothing but final punctuation, such as "?" or "...". All such names are the same.
- Of timers that began in the same minute, the one that stopped first wins, and then a call beats desk
  work. Any tie that's left goes by alphabetical order of client, matter and description, and is
  announced. That ignores capitals, and accents only count between names that are otherwise the same.
- Work for the client that she's traveling for also replaces the travel.
- Where timers for one task overlap, each stop ends the latest start. So their shared minutes are a
  timer of their own, which is billed even if the longer one around it is set aside.
- Confirming a timer vouches for that timer alone. Another long one for its task is still set aside,
  even if it lies inside the confirmed one, unless their times are just the same.
- Work that crosses local midnight makes an entry for each day, and each is rounded.
- A task that other timers wholly replaced is still explained, but has no row in the CSV.
- Travel is billed at its own percentage at any hour, and counts toward the cap.
- Time at 0 percent is left out before rounding, and uses none of the cap.
- Minutes that rounding adds are at the ordinary rate, unless the whole entry is after hours or travel.
  Within an entry, rounding down and the cap remove after-hours minutes before ordinary ones.
- The cap is used up by work and calls in the order in which they began, and then by travel. It leaves
  only whole increments, so a cap of 100 minutes with increments of 15 allows 90. Of tasks that began
  together, the one that got that minute is first. The rest go alphabetically, by how their names sound.
- Rounding to the nearest increment goes up from halfway. Each entry's fee is rounded to the nearest
  cent, and half a cent goes up. Money is always spoken as dollars.
- A time is refused if it might be misread: "2:00" with no AM or PM, "10:00 to 11 PM", "midnight to
  midnight" with no date, a stop before its start, or one that the clocks skipped or showed twice.
- A stop at midnight, with no date of its own, ends that day.
- A line can end with any of Unicode's line breaks, such as a lone carriage return.
- The first mistake in a file stops the command, and nothing is billed.
- So that fees can't overflow, a rate can be up to a million dollars an hour, a percentage up to
  10,000 and an increment up to a day. Years run from 1 to 9998.
