# Notes

## Open questions about the spec
- **What does a starting week choose?** We take it that day 1 of the rota falls on the posting's
  earliest start, or a whole number of weeks later. A rota that's tied to the calendar says so by
  giving the same date as its latest start.
- **Is protected sleep fixed hours, or an amount?** We allow both, since fixed hours alone would rule
  out every rota that mixes days and nights.
- **What if the seeker's own commitments already leave too little sleep on some night?** We protect that
  night's whole window, and don't rule out every job. So widening a sleep window isn't always freeing
  up time: on a night that's still too short, it protects more, and can turn a fit into a clash.
  Nor does a fit warn of such a night: `explain` shows its whole window as kept for sleep.
- **Is shortening a sleep-in shift always freeing up time?** We take it that it isn't, if it has
  `travel_minutes`. Nobody sleeps on the way, so ending one at 03:00 and not at 07:00 moves a journey
  into the night, and a job that needed that night's sleep then clashes. The alternative is to count
  journeys as sleep, and call jobs a fit that leave too little.
- **How long a wait for a bus is too long?** We limit the whole journey from door to door, to two hours
  unless the seeker says otherwise. So a short ride may come with a long wait. A limit on the wait
  alone would break rule 4, since a shorter walk or ride makes the wait longer.
- **Does each half of a split or double shift need its own bus there and back?** We take it that it
  does, as the spec has every shift work "including travel both ways". So 09:00-13:00 and 13:00-17:00
  clash if there's no bus at midday, though the seeker would stay on site, and 09:00-17:00 fits. The
  alternative needs a limit on how long a seeker will stay there between shifts.
- **Do clock changes count?** We take it that they don't. Cycles repeat by the wall clock and every
  day has 24 hours, so on the night that the clocks go forward, sleep or a journey can be an hour short.
- **How near is a near miss?** We set no threshold. Every job that clashes is shown, nearest first.

## Rules that must always hold
1. If a job is called a fit, I can work every required shift, however the cycles line up later on.
2. I can get to every counted shift on time, and I can get home from it.
3. No counted shift, with its travel, takes one minute from a commitment or from protected sleep.
4. Freeing up time never turns a fit into a clash.
5. I'm not told that a job clashes if some starting week would work.
6. The hours that a job is ranked by are hours that I could work all together, and be paid for.

## Other rules
- One thing may begin on the minute that another ends.
- Every journey is from or to home, so the seeker never goes straight from a commitment to a shift.
- If two shifts are too close to go home between them, the seeker stays on site, and `explain` says so.
- Cycles run both before and after their given dates, so a commitment has no first or last time.
- A posting whose required shifts overlap each other is refused, as are two with one id. One bad
  posting refuses the whole file.
- A job with no required shifts always fits, even if none of its hours can be worked.
- Fits with equal hours are ranked by their required hours. Misses are ranked by the share of required
  shifts that clash, and then by what the others would pay. Remaining ties keep the board's order.
- A fit is shown from its best-paid start, and a miss from the start with the fewest clashing shifts. A
  tie goes to the earlier week. Today's date plays no part.
- Hours a week are printed to the nearest hundredth, and a half goes up. Jobs are ranked by exact hours.
- A miss's clashes are listed by day, and within a day in the posting's order.
- A commitment that's written twice counts once. If a shift meets one day of a commitment's cycle in
  two turns of that cycle, only the first is shown.
- Where a shift has no bus, its other clashes are found as if that journey took no time.
- A night with too little sleep counts against every required shift that reaches into its window.
- A shift or a journey lasts at most 24 hours, and one walk or ride at most 6. Dates are in the
  years 1000 to 6999.
