# Notes

## Rules that must always hold
1. If a job is called a fit, I can work every required shift, however the cycles line up later on.
2. I can get to every counted shift on time, and I can get home from it. I'm never sent on a walk that
   I didn't offer.
3. No counted shift, with its travel, any walk and any stay on site, takes one minute from a commitment
   or from protected sleep.
4. Freeing up time never turns a fit into a clash. Nor do more buses, quicker travel, offering a walk,
   accepting a longer stay, raising or dropping a limit, needing less rest, or no longer calling a
   commitment work.
5. I'm not told that a job clashes if some starting week would keep within my limits and work.
6. The hours that a job is ranked by are hours that I could work all together, for ever, and be paid for.
   They never take a week or a working day past my limits, with my other work included.
7. Hours that I'm told are kept for sleep are hours in which I can sleep.

## Other rules
The owner has settled these readings of the spec:
- A starting week puts day 1 of the rota on the posting's earliest start, or a whole number of weeks
  later. A rota that's tied to the calendar gives the same date as its latest start.
- Protected sleep may be fixed hours, or an amount within a window.
- If the seeker's own commitments leave too little sleep on a night, its whole window is protected, and
  a job that keeps out of it can still fit.
- Widening a sleep window protects more hours, so it isn't freeing up time.
- Nobody sleeps on the way to or from a sleep-in shift. Moving that journey into the night takes new
  waking minutes, so it isn't freeing up time, even if the sleep-in gets shorter.
- `longest_journey` limits a bus journey from door to door, so a short ride may come with a long wait.
- Where the bus outlasts the gap to a required shift and the walk doesn't, the seeker stays on site, and
  walks only if the stay would clash. That wait is always shorter than a bus journey that they've accepted.
- Clock changes are ignored. Every day has 24 hours, so on the night that the clocks go forward, sleep
  or a journey can be an hour short.
- A near miss has no threshold. Every job that clashes is shown, nearest first.

The rest are the program's own:
- One thing may begin on the minute that another ends.
- Every journey is from or to home, so the seeker never goes straight from a commitment to a shift.
- `explain` keeps the seeker on site for the whole of a stay, even if an optional shift within it has
  journeys of its own.
- Cycles run both before and after their given dates, so a commitment has no first or last time.
- A posting whose required shifts overlap each other is refused, as are two with one id. One bad
  posting refuses the whole file.
- A job with no required shifts always fits, even if none of its hours can be worked.
- Fits with equal hours are ranked by their required hours. Misses are ranked by the share of required
  shifts that clash, and then by what the others would pay. Remaining ties keep the board's order.
- A fit is shown from its best-paid start, and a miss from the start with the fewest clashing shifts. A
  tie goes to the earlier week, even if a later one's shifts would repeat sooner. Today's date plays no part.
- Each starting week is held to the limit on a cycle's length by itself. So one whose best choice of shifts
  is too long to show is judged by what it pays in a single combined cycle.
- Hours a week are printed to the nearest hundredth, and a half goes up. Jobs are ranked by exact hours.
- A miss's clashes are listed by day, and within a day in the posting's order.
- A commitment that's written twice counts once. If a shift meets one day of a commitment's cycle in
  two turns of that cycle, only the first is shown.
- Where a shift has no bus, and no walk or stay in its place, its other clashes are found as if that
  journey took no time.
- Where either of two walks would do, the earlier journey in the diary gets its bus. A journey that's saved
  by staying on site gets its bus last.
- A walk that's only made the first time, to the cycle's first shift, says "on foot" and is counted.
- A night with too little sleep counts against every required shift that reaches into its window.
- A shift that overlaps other work adds all of its paid minutes to the week, on top of that work.
- A shift that's over the limit in two weeks gets a line for each. One that's wholly unpaid adds nothing
  to a week, but is part of a working day.
- A shift in a gap of a working day adds to that day, even if it makes it no longer.
- A week that the job starts in the middle of counts the rota's earlier days too, so a clash may name a
  week that begins before the start.
- Turning a commitment's travel into work adds work, so it isn't freeing up time.
- A limit of `null` is bad input. To have no limit, leave it out.
- A shift or a journey lasts at most 24 hours, and one walk or ride at most 6. Dates are in the
  years 1000 to 6999.
