# Reviews

## 2027-01-07, after the minimum for each call (c0e4a9e)

No bug was found.

### What was tried
- About 10,000 random bills against a new minute-by-minute model, written outside the project. They
  crowded calls around closing time, midnight and clock changes in six zones, with minimums, caps, unpaid
  time, ties and forgotten timers. Every CSV row, and every sum that a minimum added, agreed.
- 1,820 spoken bills and statements for clients with no minimum, against the build from before the
  ticket. All were the same, whatever the other clients' minimums.
- Odd and repeated "Minimum call" lines, write-downs at and above the fee, the first and last years,
  names that look like commands or formulas, byte-order marks and CR LF.
- The example files cut at every byte and given twice over, a link, a pipe, the program's own output as
  input, and a full disk. Also the library, from a new project.
- 200,000 calls with accented names, as many copies of one call, 5,000 forgotten timers on one task, a
  century-long call, and the largest rate, percentage and minimum together. None took over 3 seconds.

### For the owner to decide
Each of these follows NOTES.md, so none is counted as a bug, but each could cost someone money. Acme pays
300 dollars an hour and Baker 240, in increments of 6 minutes, on Monday, January 4, 2027.

1. **Going back to a task before its old timer has stopped can give the time to another client, with
   nothing to check.**

       9 AM to 10 AM; Acme; Merger; work; drafting
       9:30 AM to 11:30 AM; Baker; Lease; work; review
       9:59 AM to noon; Acme; Merger; work; drafting

   The timer that began last is Acme's, yet Baker gets 10 to 11:30. Baker pays 480 dollars and Acme 330.
   If the first timer stops at 9:58, Baker pays 120 and Acme 780. With the third starting at 10 AM, Baker
   also pays 480. This follows from the rule that a restart changes nothing. Should she be warned?
2. **On a capped day, a minimum can push real minutes off the bill, and lower it.** Acme has a cap of
   1 hour, and after hours at 150 percent. A call from 9 to 9:01 AM and work from 6 to 6:54 PM come to 435
   dollars. With a minimum of 12 minutes they come to 420, and only 48 of the work's 54 minutes are billed.
   The entry says that the cap removed 6. Is that what "takes no real minute from any other timer" allows?
3. **How she times a call decides how many minimums it gets, with nothing to check.** With a minimum of 12,
   a call from 9 to 9:08 that other work interrupts from 9:03 to 9:05 bills 12 minutes. If she stops its
   timer for those two minutes, it bills 24. Two separate calls on one task, from 9 to 9:03 and from 9:03
   to 9:06, bill 12 together.
4. **A forgotten timer that overlaps another for its task can bill too much or too little.** One from
   9 AM to 11 PM and one left on from 5 PM bill 1,800 dollars. Honest work from 9 to 11, with a second timer
   left on from 10:59, bills 30 dollars. Both are announced.
5. **Leaving "confirmed" off one part of a restarted timer can bill a trip in its place.** Baker's work
   from 8 AM to noon, confirmed, and from noon to 5 PM, not confirmed, is all set aside. Acme then pays
   2,400 dollars for a trip from 8 AM to 4 PM. The set-aside timer is announced.
6. **A statement can carry the spelling that she typed for another client.** After Baker's "SMITH!" and
   "Review?", Acme's "Smith" and "review" are printed that way on Acme's statement.
7. **"Midnight on" a date is that date's start.** So "8 PM to midnight on 2027-01-05" bills 4 hours, with
   nothing to check, even if she meant the end of the 5th.
