# Shifts That Fit a Life

A library that scores job postings by whether their rotating shifts fit around a seeker's childcare,
other job, sleep, limits on hours and the last bus home, with a small command that drives it. It lines
up cycles of different lengths, tries each starting week, ranks the fits by workable paid hours, and
shows the clashes that rule out the rest.

    stet build
    tmp/main rank demo/seeker.json demo/postings.json
    tmp/main explain demo/seeker.json demo/postings.json care

`rank` begins like this. `explain` lists every counted shift and sleep of one job, or every clash.

    FITS
    1. Care assistant (care): 32.50 paid hours a week, 8.00 of them optional
       Start on Mon 2027-01-25. It fits from 1 of 2 starting weeks.
    2. Baker (baker): 21.00 paid hours a week
       Start on Mon 2027-01-25.

    MISSES, NEAREST FIRST
    3. Store assistant (store): clashes on 2 of 10 required shifts
       In the 14 days from its best start, Mon 2027-01-18:
       Thu 2027-01-21 14:00-22:00  no bus home: you'd miss the Thu 21:50 by 15 min, and wait 9 h 45 min for the Fri 07:50, too long a journey at 10 h 20 min (+1 more)

If the seeker's own commitments leave too little sleep on some nights, a job that keeps out of those
nights' windows can still fit. Both commands then count such nights under "Start on", and `explain`
marks each as "too little sleep even without this job", with the longest stretch that's left.

The command exits with 0 whatever the verdicts are, with 2 for bad input, and with 3 if output was lost.

## The library
Everything in src/ but main.stet is the library, and none of it does any input or output.

```stet
import /src/postings_json { read_postings }
import /src/ranking { rank }
import /src/seeker_json { read_seeker }

fn fitting_ids(seeker_json: [u8], postings_json: [u8]) -> List<Text> {
  postings = read_postings(postings_json)
  jobs = rank(read_seeker(seeker_json), postings)
  jobs.filter(job => job.verdict is :fit(_)).map(job => job.posting.id)
}
```

`rank` keeps each verdict only as a `Brief`, with the figures that the command prints for it. For a job's
whole verdict, call `verdict.assess(seeker, job.posting)`, with any `max_cycle_days` that you gave `rank`.
You can also build a `Seeker` and a `Posting` directly. A whole verdict is a fit with its `plan` and its
`short_nights`, a miss with its `clashes`, or unchecked. A job is unchecked if the seeker has no route to
its site, or if the cycles take over a thousand years to line up.

## Time and memory
10,000 postings with cycles of up to four weeks take under a second and about 25 MB, or about 10 seconds
against a bus every ten minutes. Time grows with the combined cycle, the starting weeks, the shifts, the
commitments and the buses, and limits on hours can triple it. Only one job's whole verdict is held at a
time, so memory grows with the board and with the longest combined cycle, but not with both together.

These were measured for `rank`, with one shift on most days and 20 minutes' travel:

| Postings | The seeker's commitments | Combined cycle | With no limits | With both limits |
|-|-|-|-|-|
| 1,000 of 28 days | Work on each weekday | Four weeks | 0.05 s, 14 MB | 0.1 s, 14 MB |
| 1,000 of 28 days | School terms: work on 200 days in 364 | A year | 11 s, 14 MB | 29 s, 14 MB |
| 5,000 of 28 days | A birthday, every 365 days | 28 years | 30 s, 18 MB | 46 s, 18 MB |
| One of 2 days | One day in 500 years | A thousand years | 0.5 s, 145 MB | 0.9 s, 160 MB |

One 365-day rota against a 365-day commitment can take nearly a minute. A caller of the library can pass
`max_cycle_days` to leave long cycles unchecked.

## The input
demo/ has an example of each file. Times are HH:MM, and a `to` that isn't later than its `from` is on
the next day. Weekdays are `mon` to `sun`, and a cycle's days count from 1. Unknown fields are refused.
A refusal says where the mistake is. It names the site of a bad route, or the first id to come a second
time. A caller of the library gets those words from the `json.Error`'s `public_message()`.

| In a seeker | Means |
|-|-|
| `sleep`: `from`, `to` | Hours that are protected every day |
| … `unbroken_minutes` (optional) | Sleep may move, so long as a stretch this long is free within those hours |
| `commitments`: `name`, `from`, `to` | Time that no shift or journey may touch |
| … `weekdays`, or `cycle`: `length`, `starts`, `days` | Its days. A cycle's day 1 falls on the date `starts` |
| … `extra_days` (0) | It ends this many days later still |
| … `travel_minutes` (0) | Time between it and home, each way |
| … `allows_sleep` (false) | The seeker can sleep at any time during it, but not during its travel |
| … `is_work` (false) | Its hours count towards the limits, even if it allows sleep. Its travel doesn't |
| `travel`: a site's `there` and `back` | Either `{"minutes": 20}` at any hour, or `{"bus": …}` |
| `bus`: `services`: `weekdays`, `departures`, `ride_minutes` | When buses leave. One after midnight is listed under the new day |
| … `walk_to_stop` (0), `walk_from_stop` (0) | Minutes on foot |
| … `longest_journey` (120) | The most minutes from door to door, counting a wait for the bus home or for the shift to begin |
| … `walk_all_the_way` (no walk) | The minutes, from 1 to 360, on foot from door to door, for when no bus will do |
| `longest_stay` (120) | The most minutes, from 0 to 1440, that the seeker will wait on site in place of a journey |
| `longest_week` (no limit) | The most minutes of work in a week, from 0 to 10080 |
| `longest_day` (no limit) | The most minutes that a working day may last, from 1 to 1440 |
| `shortest_rest` (660) | The minutes without work that end a working day, from 1 to 1440. It needs a `longest_day` |

| In each of `postings` | Means |
|-|-|
| `id`, `title`, `site` | The site is looked up, exactly as it's spelled, in the seeker's `travel` |
| `cycle_days` | The length of the rota |
| `earliest_start`, `latest_start` (optional) | Day 1 can fall on the first date, or whole weeks later up to the second |
| `shifts`: `days`, `from`, `to` | The rota days on which these hours begin |
| … `unpaid_minutes` (0), `optional` (false) | Its unpaid break, and whether it can be turned down |

## Optional shifts
A fit's hours are the most a week that the seeker could keep up for ever. The best choice of optional shifts
may take several combined cycles to repeat, as when a weekly rota can only be worked every other day. The
fit is then shown over the fewest cycles that pay that much, and its walks and short nights are counted
over those days.

If those days would pass the limit on a cycle's length, which is a thousand years or a caller's
`max_cycle_days`, one combined cycle is used. The hours are then the most that the same choice in every
cycle can pay, which is less.

## Walking all the way
If a way has `walk_all_the_way`, the seeker can walk it in place of a bus, at any hour. They set out just
in time for the shift, or as soon as it ends, and `longest_journey` doesn't limit the walk. It's a journey
like any other, so it can clash with a commitment or with sleep, and a stay can replace it. `explain` marks
each walk, and both commands count them over the days of the diary, under "Start on":

    required shift, leaving at 13:30 and home at 22:50 on foot
    You'd walk all the way on 2 journeys in 7 days.

A walk that's saved by staying on site isn't counted. Walking plays no other part in the ranking, or in
the choice of a start.

Verdicts, clashes, hours and starts go by the quicker of bus and walk on each journey, from door to door
with any wait. But the seeker would rather ride. So a fit has them walk only where there's no bus, or where
taking that one bus would make a counted shift clash. Their sleep moves within its window to suit the buses.

In the library, a `Timetable` has a `walk_all_the_way`, and a trip's `there` or `back` is then a `:walk`.
`Plan.walks` gives the times of those that are made.

## Staying on site
If the journey home would take longer than the gap until the next required shift, the seeker stays on site
until then, whatever `longest_stay` is. If there's no bus or walk home, they stay only if that gap is at most
`longest_stay`. Likewise, they stay on from the last required shift, in place of such a journey there. The
gap is unpaid. It's time away from home, so it can clash with a commitment or with sleep, and the journey
that it replaces counts for nothing. There are two limits:
- Both shifts must be in the same turn of the rota, since the job's very first shift has none before it.
- An optional shift never saves another shift a journey, though its own can be replaced.

Wherever else the journeys leave no time to get home, the seeker stays too, but both still count as time
away. Either way, `explain` says "staying on site" and "already on site".

## Limits on hours
Work is the job's shifts, and the hours of each commitment with `is_work`. A minute in two such
commitments counts once. Journeys and stays on site are never work.

**A week** runs from Monday 00:00. In every week, other work and the job's paid minutes may add up to
`longest_week` at most. Each minute counts in the week in which it falls, and a shift's unpaid break is
taken to be its first minutes. Other work is counted first, and then the required shifts in order of
time. A shift clashes if it adds a minute that's over the limit:

    too many hours: 21 h of work in the week of Mon 2027-01-11, 1 h over your limit

**A working day** is all the work with less than `shortest_rest` between, even across midnight or turns
of the rota. From its first minute to its last, with all breaks and gaps, it may last `longest_day` at
most. Every required shift in a longer one clashes, with one of these:

    too long a day: 24 h, Mon 14:00-Tue 14:00, with no rest of 11 h
    too long a day: there's never a rest of 11 h

Required shifts count even if they clash for another reason, and the rota is taken to have run before
its start. Optional shifts never make a job clash. Those that are counted are the best-paid choice of
whole shifts that keeps both limits and every other rule. Where other work alone breaks a limit, a job
can still fit, so long as it adds nothing to that week or working day.

In the library, a `Seeker` has a `longest_week`, and a `longest_day` that's a `DayLimit` with its
`shortest_rest`. A `Commitment` that's work gives those hours as its `work`. A clash has the figures in
a `:long_week` or a `:long_day`.

**What they cost.** That depends on the combined cycle and the other work, as "Time and memory" shows.
The choice of optional shifts is exact, so it's slower for a bank of many shifts of odd lengths, which
can fill a week in thousands of ways. With both limits, and shifts that begin and end on any minute:

| Optional shifts a day | Combined cycle | One posting, with no limits | With limits |
|-|-|-|-|
| 10 | Four weeks | 2 ms | 20 to 130 ms |
| 40 | Four weeks | 40 ms | 0.2 to 5 s |
| 100 | Four weeks | Under 1 s | Up to 45 s |
| 5 | A thousand years | 2 s | About a minute |

So a board of 10,000 such banks, with ten shifts a day each, takes three minutes or more.

## What's proved, and what's tested
The rules below are proved of `assess` and `rank`, for any seeker and postings, in every call that returns.
The proofs begin at a `Seeker` and a `Posting` and end at a `Verdict` or a `Brief`, so they cover neither
the JSON nor the printed report. They take every day to have 24 hours, even when the clocks change.

A shift **works** if all of this is true (src/workable.stet and src/work.stet):
- On each side it has a journey, by the quicker of bus and walk, or a stay. With those, its hours are its
  **time away**.
- Its time away takes no minute from a commitment, and leaves enough unbroken sleep in any night's window
  that it reaches into.
- It adds no minute that's over a week's limit, and its working day isn't too long.

A journey never reaches into another required shift of the same turn of the rota. One that reaches into an
optional shift, or into another turn, counts in full as time away, though the seeker would stay on site.
Which journeys are really made, and so the count of walks, is only tested.

**Every job**
- It's called a fit or a miss, unless there's no route to its site or its cycles really take longer than
  `max_cycle_days` to line up. A miss is shown over the shortest combined cycle. A fit is shown over
  whole combined cycles, within `max_cycle_days`.
- `rank` lists each posting once, with the outcome, start and ranking figures of the verdict that it would
  get alone. Fits come first, by the exact paid hours a week of their counted shifts, then misses, then
  unchecked jobs. Misses are ordered, and ties are broken, as NOTES.md says. Two of the figures that order
  the misses are only tested: the number of required shifts, and the pay of those that don't clash. So are a
  brief's counts of starting weeks, short nights and walks, and its kinds of clash.

**A fit**
- From its start, and from each other that's listed, every required shift works, in every cycle.
- Its plan counts every required shift, and only shifts that are on the rota. No two counted shifts share
  a minute, though their journeys and stays may (see "Staying on site").
- The seeker can get to every counted shift and home again. A stay always leads from or to a required
  shift of the plan, so a run of stays begins and ends with a journey, even the first time.
- A bus journey is the quickest that the timetable and `longest_journey` allow. A stay replaces a
  journey just when "Staying on site" says so.
- Every walk is one that the seeker offered for that way, and takes the minutes that they gave. They walk
  only where there's no bus, or where the bus is slower and taking that one bus would clash. That is, it
  would take a minute from a commitment, or leave too little sleep in a night that it reaches into.
- No counted shift, with its journeys, walks and stays, takes a minute from a commitment or from the
  plan's sleep.
- Its `short_nights` are just the nights of its plan that the seeker's own commitments cut short, each
  listed once. The plan keeps out of their whole windows. On every other night its sleep is the full
  need, with no waking commitment in it.
- All of this still holds when the plan is repeated, cycle after cycle.

**A miss**
- From every starting week that the posting allows, some required shift doesn't work.
- The start that's shown is an allowed one. Its clashes are just the required shifts that don't work, each
  listed once.
- Each clash has a reason, and each reason is true: that way has no bus, walk or stay, the shift's time
  away meets that commitment, it reaches into that night and the night is too short, it adds a minute
  that's over some week's limit, or its working day is too long.

**Freeing up time**
- It never turns a fit into a miss. The job stays a fit, unless a commitment is given a new cycle length
  that takes the combined cycle past `max_cycle_days`.
- That covers dropping or shortening commitments, needing less sleep in the same window, trimming fixed
  sleep hours, shorter travel times, walks or rides, more buses, offering to walk, accepting a longer
  journey or stay, raising or dropping a limit, needing less rest, and no longer calling a commitment work.
- It doesn't cover widening a sleep window, moving the journey to or from a commitment that allows sleep,
  or turning travel into work (see NOTES.md).

One rule is checked on every call, since the search for optional shifts isn't proved. A fit's plan is
measured against the limits, and the call panics if it breaks one. It's proved that a plan which passes
never takes a week or a working day past a limit, with other work included, in any later cycle. That the
search's answers always pass is only tested.

One part of reading the JSON is proved too. On each of its days, a commitment takes just the minutes
from leaving home to getting back, and none of its travel counts as sleep. If it's work, just its own
hours count as that. Finding its days is only tested.

These are only tested, on several thousand generated cases with cycles of up to four weeks:
- Against a brute-force model that works minute by minute (src/model.tests): that a plan's optional
  shifts pay the most that one cycle can, that a fit is shown from its best-paid start and lists all the others
  that were tried and work, and that a miss is shown from the start with the fewest clashes. Also that
  no reason for a clash is left out, and its details: the nearest buses, which repeat of a commitment
  it is, and the sleep that's left, there and on a fit's short nights. The same goes for seekers with
  walks (src/drawn_walks.tests) or limits (src/drawn_limits.tests), and for which week or working day
  is named, and its figures.
- That no choice of optional shifts which repeats within six combined cycles pays more than a fit, and that
  none pays as much in fewer cycles (src/drawn_cycles.tests). That compares the search with itself, on the
  rota written out several times. The model only confirms it for two cycles, with one shift a day.
- From JSON to the printed report (src/end_to_end.tests): that the files are read as they're described
  above, and that every printed date, time and number agrees with the verdict, by a separate calendar.
  Also that `explain` sends the seeker home between two shifts just when there's time and no stay, and
  that the seeker can sleep in all the hours that it calls kept for sleep.
- That required hours fit and pay the same when each shift is posted as two in one turn of the rota
  (src/split_shifts.tests).

Examples test that bad input is refused, the exit codes, a board of 10,000 and the longest cycle, with
limits or walks and without. slow/memory.py measures the memory of a board of 5,000, and is run by hand.
Arithmetic, indexes and the rules on a type, such as that a rota's required shifts don't overlap, are
checked at run time. It isn't proved that a call never panics.
