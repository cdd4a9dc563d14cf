# Notes

## Rules that must always hold
1. If a job is called a fit, I can work every required shift, however the cycles line up later on.
2. I can get to every counted shift on time, and I can get home from it. I'm never sent on a walk that
   I didn't offer.
3. No counted shift, with its travel, any walk and any stay on site, takes one minute from a commitment
   or from protected sleep. Hours that I'm told are kept for sleep are hours in which I can sleep.
4. Freeing up time never turns a fit into a clash. That covers dropping or shortening a commitment, needing
   less sleep in the same window, trimming fixed hours of sleep, more buses, quicker travel, offering a walk,
   accepting a longer journey or stay, raising or dropping a limit, needing less rest, and no longer calling a
   commitment work.
5. I'm not told that a job clashes if some starting week would keep within my limits and work.
6. The hours that a job is ranked by are hours that I could work all together, for ever, and be paid for.
   They never take a week or a working day past my limits, with my other work included.

## Other rules
The owner has settled these readings of the spec:
- Widening a sleep window protects more hours, so it isn't freeing up time.
- Moving the journey to or from a sleep-in shift into the night takes new waking minutes, so it isn't
  freeing up time, even if the sleep-in gets shorter.
- Where the bus outlasts the gap to a required shift and the walk doesn't, the seeker stays on site, and
  walks only if the stay would clash. That wait is always shorter than a bus journey that they've accepted.
- A near miss has no threshold, so every job that clashes is shown.

The rest are the program's own.

**Input**
- A posting whose required shifts overlap each other is refused, as are two with one id. One bad
  posting refuses the whole file.
- A refusal names the site of a bad route, or the first id to come a second time.
- A commitment that's written twice counts once.
- A limit of `null` is bad input. To have no limit, leave it out.
- A shift or a journey lasts at most 24 hours, and one walk or ride at most 6. Dates are in the
  years 1000 to 6999.

**Time and travel**
- One thing may begin on the minute that another ends.
- Every journey is from or to home, so the seeker never goes straight from a commitment to a shift.
- A walk sets out just in time for the shift, or as soon as it ends.
- Where two journeys leave no time to get home but no stay replaces them, the seeker stays on site anyway,
  and both journeys still count as time away.
- Where either of two walks would do, the earlier journey in the diary gets its bus. A journey that's saved
  by staying on site gets its bus last.
- A night with too little sleep counts against every required shift that reaches into its window.

**Limits on hours**
- Each minute counts in the week in which it falls, and a shift's unpaid break is its first minutes.
- Other work is counted first, with a minute in two commitments counted once, and then the required shifts in
  order of time. A shift clashes if it adds a minute that's over the week's limit.
- A shift that overlaps other work adds all of its paid minutes to the week, on top of that work.
- A working day runs across midnight and turns of the rota, and every required shift in one that's too long
  clashes. A shift that's wholly unpaid, or that's in a gap of the day, is still part of it.
- Required shifts count even if they clash for another reason.
- The rota is taken to have run before its start, so a clash may name a week that begins before then.
- Where other work alone breaks a limit, a job can still fit if it adds nothing to that week or working day.
- Turning a commitment's travel into work adds work, so it isn't freeing up time.

**Ranking**
- Fits with equal hours are ranked by their required hours. Misses are ranked by the share of required
  shifts that clash, and then by what the others would pay. Remaining ties keep the board's order.
- A fit is shown from its best-paid start, and a miss from the start with the fewest clashing shifts. A
  tie goes to the earlier week, even if a later one's shifts would repeat sooner.
- The number of walks plays no part in the ranking, or in the choice of a start.
- If a start's best choice of optional shifts would pass the limit on a cycle's length before it repeats, that
  start is judged by the most that the same choice in every combined cycle can pay.

**What's printed**
- Hours a week are printed to the nearest hundredth, and a half goes up.
- Under "Start on", both commands count a fit's walks, and the nights that the seeker's own commitments leave
  too short, over all the days of its diary. `explain` marks each, and gives the sleep left on such a night.
- A walk that's saved by staying on site isn't counted. One that's only made the first time, to the cycle's
  first shift, says "on foot" and is counted.
- `explain` says "staying on site" and "already on site" for the whole of a stay, even if an optional shift
  within it has journeys of its own.
- A miss's clashes are listed by day, and within a day in the posting's order. `rank` gives just the first of
  those with the same hours and cause, and counts the rest. Commitments of one name are one cause.
- If a shift meets one day of a commitment's cycle in two turns of that cycle, only the first is shown.
- Where a shift has no bus, and no walk or stay in its place, its other clashes are found as if that
  journey took no time.
- A shift that's over the limit in two weeks gets a line for each.
