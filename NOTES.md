# Notes

## Open questions about the spec
- **What does a starting week choose?** We take it that day 1 of the rota falls on the posting's
  earliest start, or a whole number of weeks later. A rota that's tied to the calendar says so by
  giving the same date as its latest start.
- **Is protected sleep fixed hours, or an amount?** We allow both, since fixed hours alone would rule
  out every rota that mixes days and nights.
- **Do clock changes count?** We take it that they don't. Cycles repeat by the wall clock and every
  day has 24 hours, so on the night that the clocks go forward, sleep or a journey can be an hour short.
- **How near is a near miss?** We set no threshold. Every job that clashes is shown, nearest first.

## Rules that must always hold
1. If a job is called a fit, I can work every required shift, however the cycles line up later on.
2. I can get to every counted shift on time, and I can get home from it.
3. No counted shift, with its travel, takes one minute from a commitment or from protected sleep.
4. Freeing up time never turns a fit into a clash.
5. I'm not told that a job clashes if some starting week would work.
6. The hours that a job is ranked by are hours that I could work all together, and be paid for.
