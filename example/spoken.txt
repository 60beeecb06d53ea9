The total is 1,840 dollars, for 7 hours and 15 minutes.
Acme is billed 1,500 dollars, for 6 hours.
Baker is billed 340 dollars, for 1 hour and 15 minutes.

You have 1 thing to check.
A timer was set aside and is not billed. It is work for Baker on Lease, research. Counting any restarts, it ran from 8 PM on Monday, January 4, 2027, and was never stopped. Give it a stop time.

Monday, January 4, 2027 has 4 entries.
Entry 1. This is work for Acme on Merger, drafting the agreement. It comes to 1,200 dollars, for 4 hours. You spent 3 hours and 58 minutes, in 2 parts between 9 AM and 1:10 PM. It gave up 12 minutes to a call for Baker on Lease, the landlord's counsel. Rounding to increments of 6 minutes added 2 minutes.
Entry 2. This is a call for Baker on Lease, the landlord's counsel. It comes to 60 dollars, for 15 minutes. You spent 12 minutes, from 9:40 AM to 9:52 AM. Rounding to increments of 15 minutes added 3 minutes.
Entry 3. This is travel for Acme on Merger, train to Springfield. It comes to 300 dollars, for 2 hours. You spent 2 hours and 10 minutes, in 2 parts between 3 PM and 6 PM. Of the trip, 50 minutes counted instead as work for Baker on Lease, reviewing the renewal. Rounding to increments of 6 minutes added 2 minutes. The daily cap of 6 hours removed 12 minutes. It bills 2 hours of travel at 50 percent of your rate.
Entry 4. This is work for Baker on Lease, reviewing the renewal. It comes to 280 dollars, for 1 hour. You spent 50 minutes, from 4:30 PM to 5:20 PM. Rounding to increments of 15 minutes added 10 minutes. It bills 20 minutes after hours at 150 percent of your rate.
