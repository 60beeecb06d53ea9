# Reviews

## 2027-01-07, after the minimum for each call (c0e4a9e)

No bug was found.

### What was tried
- About 10,000 random bills against a new minute-by-minute model, written outside the project. They
  crowded calls around closing time, midnight and clock changes in six zones, with minimums, caps, unpaid
  time, ties and forgotten timers. Every CSV row, and every sum that a minimum added, agreed.
- 1,820 spoken bills and statements for clients with no minimum, against the build from before the
  ticket. All were the same, whatever the other clients' minimums.
- Odd and repeated "Minimum call" lines, write-downs at and above the fee, the first and last years,
  names that look like commands or formulas, byte-order marks and CR LF.
- The example files cut at every byte and given twice over, a link, a pipe, the program's own output as
  input, and a full disk. Also the library, from a new project.
- 200,000 calls with accented names, as many copies of one call, 5,000 forgotten timers on one task, a
  century-long call, and the largest rate, percentage and minimum together. None took over 3 seconds.

### For the owner to decide
Each of these follows NOTES.md, so none is counted as a bug, but each could cost someone money. Acme pays
300 dollars an hour and Baker 240, in increments of 6 minutes, on Monday, January 4, 2027.

1. **Going back to a task before its old timer has stopped can give the time to another client, with
   nothing to check.**

       9 AM to 10 AM; Acme; Merger; work; drafting
       9:30 AM to 11:30 AM; Baker; Lease; work; review
       9:59 AM to noon; Acme; Merger; work; drafting

   The timer that began last is Acme's, yet Baker gets 10 to 11:30. Baker pays 480 dollars and Acme 330.
   If the first timer stops at 9:58, Baker pays 120 and Acme 780. With the third starting at 10 AM, Baker
   also pays 480. This follows from the rule that a restart changes nothing. Should she be warned?
2. **On a capped day, a minimum can push real minutes off the bill, and lower it.** Acme has a cap of
   1 hour, and after hours at 150 percent. A call from 9 to 9:01 AM and work from 6 to 6:54 PM come to 435
   dollars. With a minimum of 12 minutes they come to 420, and only 48 of the work's 54 minutes are billed.
   The entry says that the cap removed 6. Is that what "takes no real minute from any other timer" allows?
3. **How she times a call decides how many minimums it gets, with nothing to check.** With a minimum of 12,
   a call from 9 to 9:08 that other work interrupts from 9:03 to 9:05 bills 12 minutes. If she stops its
   timer for those two minutes, it bills 24. Two separate calls on one task, from 9 to 9:03 and from 9:03
   to 9:06, bill 12 together.
4. **A forgotten timer that overlaps another for its task can bill too much or too little.** One from
   9 AM to 11 PM and one left on from 5 PM bill 1,800 dollars. Honest work from 9 to 11, with a second timer
   left on from 10:59, bills 30 dollars. Both are announced.
5. **Leaving "confirmed" off one part of a restarted timer can bill a trip in its place.** Baker's work
   from 8 AM to noon, confirmed, and from noon to 5 PM, not confirmed, is all set aside. Acme then pays
   2,400 dollars for a trip from 8 AM to 4 PM. The set-aside timer is announced.
6. **A statement can carry the spelling that she typed for another client.** After Baker's "SMITH!" and
   "Review?", Acme's "Smith" and "review" are printed that way on Acme's statement.
7. **"Midnight on" a date is that date's start.** So "8 PM to midnight on 2027-01-05" bills 4 hours, with
   nothing to check, even if she meant the end of the 5th.

## 2027-01-07, a second look at the same program (dbbb3c9)

Two small bugs were found, both in names. The examples use the clients, rates and date of the review above.

### Bugs
1. **A name with a dotless ı doesn't match itself in capitals, so one task is rounded twice.**

       9 AM to 9:02 AM; Acme; Yılmaz; work; drafting
       9:02 AM to 9:04 AM; Acme; YILMAZ; work; drafting

   The right answer is one entry, for 6 minutes and 30 dollars, as it is with Müller and MÜLLER. README.md
   says that names are the same if they differ only by capitals, and rule 8 of NOTES.md that such a spelling
   never changes the money. The program made two entries and billed 60 dollars, with nothing to check.
   İnce and ince also make two entries. And terms for both Yılmaz and YILMAZ are accepted, at different
   rates, though terms for one client twice should be refused.
2. **The CSV adds an apostrophe to a name that begins with an apostrophe and a number.** That's how
   lawyers name a patent. With `--csv`:

       9 AM to 10 AM; Acme; '456 patent; work; claim chart

   The matter should be `'456 patent`, as it is in the spoken bill and the statement. README.md says that
   the spelling is kept, and NOTES.md only adds an apostrophe to a name that could run as a formula, which
   this can't. The CSV has `''456 patent`, so a billing system gets a matter that she never typed. The same
   goes for `'23 audit` and `'90s leases`, but not for `'t Hooft` or `'456` alone.

### What was tried
- 24,000 random spoken bills, word for word, against a new model written outside the project. That covers
  each explanation, each thing to check, their order, and choices of client and period. They were in 597
  zones, around each one's own clock changes. All but 138 agreed. Of those, 133 were in Canada, Cuba,
  Moldova and Morocco, where the model's older zone data (2025b, against 2026f) has other clock changes.
  The other 5 were on nights when the clocks skipped 4 AM, which the program fairly counts as overnight.
- Each letter outside ASCII against its other case, and about 60 matter numbers and names through the CSV.
- Line numbers with six kinds of line end, odd amounts, lengths and options, UTF-16 and Windows-1252, and
  odd file names. Closed, slow and non-blocking output, and slow input. No warning was lost silently.
- A million timers (10 seconds, 2 GB), 20,000 under one date, 50,000 in one tie, 100,000 clients, a line of
  5 MB, and a confirmed timer of 7,000 years. The library at its first and last minutes.

### For the owner to decide
None of these goes against the written rules, and the first five give her nothing to check.

1. **A month's statement can bill a timer that was left on, without the warning.** Acme's work runs from
   9 PM on January 31 to 3 AM, and Baker's train from 10 PM to 2 AM. February's statement bills Acme 900
   dollars. The warning about the trip comes only with January, when the trip began, as the ticket asked.
2. **A line that's pasted twice can move money between clients.** Acme's drafting is timed from 9 to 10
   and from 10 to noon, and Baker's review from 9:30 to 11:30. Acme pays 300 dollars and Baker 480. With
   the line for 10 to noon there twice, Acme pays 750 and Baker 120.
3. **A restart at midnight, below the same date, lands a day early.** After "11 PM to midnight", a line
   for "midnight to 1 AM" is billed at the start of that same day, under its cap and office hours.
4. **"After hours: 450" is read as 450 percent,** even if she meant dollars, as "Rate: 300" does. Two
   evening hours for Acme then cost 2,700 dollars, and not 900. The explanation does give the percentage.
5. **Of a repeated option, only the last counts.** If only Acme has entries, `--client Acme --client Baker`
   says "There is nothing to bill."
6. **A confirmed timer is set aside if a short, unconfirmed one overlaps its end.** Work from 8 AM to 6 PM,
   confirmed, and the same task from 5:59 to 6:30 PM bill 30 dollars in all. It's announced.
7. **A line with an invisible character can be refused for a reason that she can't hear.** If two months'
   files are joined, and the second has a byte-order mark, its "Date:" line gets "A timer has five parts".
   So does a line with only a zero-width space. Nothing is billed.
