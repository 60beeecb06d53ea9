# Notes

## Open questions
- **Does rounding count as billing a minute twice?** Three minutes for one client and three for
  another can each round up to six, so twelve are billed in six real minutes. We read the rule as
  being about real minutes, and let each client's terms round them. Each entry says what rounding
  added.
- **Is a daily cap in hours or in money?** We took hours, for each client across all its matters.
- **What if a desk timer is left on during a trip?** The spec says that work replaces travel, so it
  does, whichever timer began first. The trip's entry says which work replaced it.

## Rules that must always hold
1. No real minute is billed to two clients, or twice to one.
2. An interruption's minutes go to the matter that interrupted, and no timed minute gets lost.
3. Work done for one client while traveling for another replaces the travel time.
4. Stopping and restarting a timer without a gap never raises the bill.
5. A day's scraps of one task are rounded once, by less than one increment.
6. No client is billed beyond its daily cap.
7. A timer that seems to have been left running bills nothing, takes nothing from other timers, and
   is always announced.
