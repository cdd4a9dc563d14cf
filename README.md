# Shifts That Fit a Life

Many hourly jobs can't really be worked by the people who are matched with them. This library checks each
posting's rotating shifts against a seeker's childcare, other job, sleep, limits on hours and last bus home.
It ranks the jobs that fit by their paid hours, and shows the clashes that rule out the rest. A small
command drives it.

## Try it
Save this as seeker.json:

```json
{
  "sleep": {"from": "22:00", "to": "08:00", "unbroken_minutes": 420},
  "commitments": [{"name": "school pickup", "weekdays": ["wed"], "from": "15:00", "to": "16:00"}],
  "travel": {"town": {"there": {"minutes": 20}, "back": {"minutes": 20}}}
}
```

Save this as postings.json:

```json
{"postings": [
  {"id": "shop", "title": "Shop assistant", "site": "town", "cycle_days": 7, "earliest_start": "2027-01-11",
   "shifts": [{"days": [1, 3, 5], "from": "09:00", "to": "17:00"}]},
  {"id": "cafe", "title": "Barista", "site": "town", "cycle_days": 7, "earliest_start": "2027-01-11",
   "shifts": [{"days": [1, 3], "from": "08:00", "to": "14:00"},
              {"days": [6], "from": "08:00", "to": "12:00", "optional": true}]}
]}
```

Run `stet build`, which writes the command to tmp/main. Then rank the board, and explain one job by its id:

```console
$ tmp/main rank seeker.json postings.json
FITS
1. Barista (cafe): 16.00 paid hours a week, 4.00 of them optional
   Start on Mon 2027-01-11.

MISSES, NEAREST FIRST
2. Shop assistant (shop): clashes on 1 of 3 required shifts
   In the 7 days from its best start, Mon 2027-01-11:
   Wed 2027-01-13 09:00-17:00  overlaps school pickup: you'd be away for 1 h of Wed 15:00-16:00
$ tmp/main explain seeker.json postings.json cafe
Barista (cafe): 16.00 paid hours a week, 4.00 of them optional
Start on Mon 2027-01-11.
This repeats every 7 days:
Mon 2027-01-11 08:00-14:00  required shift, leaving at 07:40 and home at 14:20
Mon 2027-01-11 22:00-05:00  kept for sleep
Tue 2027-01-12 22:00-05:00  kept for sleep
Wed 2027-01-13 08:00-14:00  required shift, leaving at 07:40 and home at 14:20
Wed 2027-01-13 22:00-05:00  kept for sleep
Thu 2027-01-14 22:00-05:00  kept for sleep
Fri 2027-01-15 22:00-05:00  kept for sleep
Sat 2027-01-16 08:00-12:00  optional shift, leaving at 07:40 and home at 12:20
Sat 2027-01-16 22:00-05:00  kept for sleep
Sun 2027-01-17 22:00-05:00  kept for sleep
```

For a job that clashes, `explain` lists every clash. demo/ has a larger example, with buses and longer cycles.
The command exits with 0 whatever the verdicts are, with 2 for bad input, and with 3 if output was lost.

## The input
Times are HH:MM, and a `to` that isn't later than its `from` is on the next day. Weekdays are `mon` to `sun`,
and a cycle's days count from 1. Defaults are in brackets. Unknown fields are refused, and a refusal says
where the mistake is.

| In a seeker | Means |
|-|-|
| `sleep`: `from`, `to` | Hours that are protected every day |
| … `unbroken_minutes` (optional) | Sleep may move, so long as a stretch this long is free within those hours |
| `commitments`: `name`, `from`, `to` | Time that no shift or journey may touch |
| … `weekdays`, or `cycle`: `length`, `starts`, `days` | Its days. A cycle's day 1 falls on the date `starts` |
| … `extra_days` (0) | It ends this many days later still |
| … `travel_minutes` (0) | Time between it and home, each way |
| … `allows_sleep` (false) | The seeker can sleep at any time during it, but not during its travel |
| … `is_work` (false) | Its hours count towards the limits, even if it allows sleep. Its travel doesn't |
| `travel`: a site's `there` and `back` | Either `{"minutes": 20}` at any hour, or `{"bus": …}` |
| `bus`: `services`: `weekdays`, `departures`, `ride_minutes` | When buses leave. One after midnight is listed under the new day |
| … `walk_to_stop` (0), `walk_from_stop` (0) | Minutes on foot |
| … `longest_journey` (120) | The most minutes from door to door, counting a wait for the bus home or for the shift to begin |
| … `walk_all_the_way` (no walk) | The minutes, from 1 to 360, on foot from door to door, at any hour |
| `longest_stay` (120) | The most minutes, from 0 to 1440, that the seeker will wait on site between two shifts where there's no bus or walk |
| `longest_week` (no limit) | The most minutes of work in a week, from 0 to 10080 |
| `longest_day` (no limit) | The most minutes that a working day may last, from 1 to 1440 |
| `shortest_rest` (660) | The minutes without work that end a working day, from 1 to 1440. It needs a `longest_day` |

| In each of `postings` | Means |
|-|-|
| `id`, `title`, `site` | The site is looked up, exactly as it's spelled, in the seeker's `travel` |
| `cycle_days` | The length of the rota |
| `earliest_start`, `latest_start` (optional) | Day 1 can fall on the first date, or whole weeks later up to the second. A rota that's tied to the calendar gives one date for both |
| `shifts`: `days`, `from`, `to` | The rota days on which these hours begin |
| … `unpaid_minutes` (0), `optional` (false) | Its unpaid break, and whether it can be turned down |

## The rules
The seeker's life and a job's rota repeat together after a *combined cycle*. The job is a *fit* if, from some
starting week, every required shift works throughout that cycle, and otherwise it's a *miss*. It's *unchecked*
if the seeker has no travel to its site, or if the cycles take over a thousand years to line up.

A shift *works* if it has a journey or a stay on each side, and keeps the limits on hours. Its time away from
home must also take no minute from a commitment, and leave enough sleep in each window that it reaches into.
NOTES.md has the finer points, such as how ties are broken.

**Walks.** Verdicts and hours go by the quicker of bus and walk, and `longest_journey` doesn't limit a walk.
But the seeker would rather ride, so a fit has them walk only where there's no bus, or where that one bus
would make a counted shift clash. Their sleep moves within its window to suit the buses.

**Stays.** If the journey home would take longer than the gap until the next required shift, the seeker stays
on site, whatever `longest_stay` is. They stay on from the last required shift in place of such a journey
there, too. A stay is unpaid time away from home, and the journey that it replaces counts for nothing.

**Limits on hours.** Work is the job's shifts and the commitments with `is_work`, but never travel or a stay. A
week runs from Monday 00:00, and holds other work and the job's paid minutes. A working day is all the work
with less than `shortest_rest` between, from its first minute to its last, with its breaks and gaps.

**Optional shifts.** These never make a job clash. A fit counts the best-paid choice of whole shifts that the
seeker could keep up for ever. That may take several combined cycles to repeat, as when a shift can only be
worked every other day, and the fit is then shown over the fewest that pay as much.

## Known limits
- A commitment has no first or last date. Its cycle runs both before and after `starts`, so it can't happen
  just once.
- Every day has 24 hours, so when the clocks go forward, sleep or a journey can be an hour short.
- Today's date plays no part, so a start may be in the past.
- No stay replaces a journey between two turns of the rota, since the job's very first shift has none before it.
- An optional shift never saves another shift a journey, though a stay can replace its own. So a walk that the
  seeker would never make can rule a job out, and an optional day that's posted in halves can count for nothing.
- A stay can last for many hours, and only `explain` shows it.
- The count of walks assumes that every counted optional shift is worked.
- A job with no required shifts always fits, above every miss, even if none of its hours can be worked.
- Nothing limits the time between two sleeps, so a wide window can keep the seeker up for over a day.
- If the seeker's own commitments leave too little sleep on a night, its whole window is protected. So a night
  feed rules out a job that reaches into the window, even if it takes none of the sleep that's left.

## The library
Everything in src/ but main.stet is the library, and none of it does any input or output.

```stet
import /src/postings_json { read_postings }
import /src/ranking { rank }
import /src/seeker_json { read_seeker }

fn fitting_ids(seeker_json: [u8], postings_json: [u8]) -> List<Text> {
  postings = read_postings(postings_json)
  jobs = rank(read_seeker(seeker_json), postings)
  jobs.filter(job => job.verdict is :fit(_)).map(job => job.posting.id)
}
```

`rank` keeps each verdict only as a `Brief`, with the figures that the command prints. For a whole verdict,
call `verdict.assess(seeker, job.posting)`. That gives a fit with its `plan` and its `short_nights`, a miss
with its `clashes`, or unchecked. Both calls take a `max_cycle_days` in place of the thousand years, so give
them the same one. A reader fails with a `json.Error`, whose `public_message()` is the command's refusal.

You can also build a `Seeker` and a `Posting` directly. A `Timetable` has the `walk_all_the_way`, a trip's
`there` or `back` is then a `:walk`, and `Plan.walks` lists those that are made. A `Seeker` has a
`longest_week`, and a `longest_day` that's a `DayLimit` with its `shortest_rest`. A `Commitment` gives the
hours that count as its `work`. A clash with a limit is a `:long_week` or a `:long_day`.

To read the code, follow ranking.stet to verdict.stet, and from there to placement.stet for clashes and
planning.stet for a fit's plan.

## Time and memory
10,000 postings with cycles of up to four weeks take under a second and about 25 MB, or about 10 seconds
against a bus every ten minutes. Time grows with the combined cycle, the starting weeks, the shifts, the
commitments and the buses, and limits on hours can triple it. Memory grows with the board and with the longest
combined cycle, but not with both together. These figures are for `rank`, with one shift on most days and 20
minutes' travel:

| Postings | The seeker's commitments | Combined cycle | With no limits | With both limits |
|-|-|-|-|-|
| 1,000 of 28 days | Work on each weekday | Four weeks | 0.05 s, 14 MB | 0.1 s, 14 MB |
| 1,000 of 28 days | School terms: work on 200 days in 364 | A year | 11 s, 14 MB | 29 s, 14 MB |
| 5,000 of 28 days | A birthday, every 365 days | 28 years | 30 s, 18 MB | 46 s, 18 MB |
| One of 2 days | One day in 500 years | A thousand years | 0.5 s, 145 MB | 0.9 s, 160 MB |

One 365-day rota against a 365-day commitment can take nearly a minute, and the command has no
`max_cycle_days` to leave it unchecked.

The choice of optional shifts is exact, so it's slower for a bank of many shifts of odd lengths. A board of
10,000 banks with ten shifts a day takes three minutes or more with both limits:

| Optional shifts a day | Combined cycle | One posting, with no limits | With limits |
|-|-|-|-|
| 10 | Four weeks | 2 ms | 20 to 130 ms |
| 40 | Four weeks | 40 ms | 0.2 to 5 s |
| 100 | Four weeks | Under 1 s | Up to 45 s |
| 5 | A thousand years | 2 s | About a minute |

## What's proved
These are proved of `assess` and `rank`, for any seeker and postings, in every call that returns.
src/workable.stet and src/work.stet define what it is for a shift to work.

- **The verdict is right.** From each start that a fit lists, every required shift works, in every cycle. A
  miss has no allowed start that works. A job is unchecked only for the two reasons above.
- **A fit's plan can be followed, cycle after cycle.** It has every required shift, and only shifts that are on
  the rota. No two of them share a minute, and the seeker can get to each and home again.
- **The plan takes no protected time.** No counted shift, with its journeys and stays, takes a minute from a
  commitment or from the plan's sleep. That sleep is the full need, with no waking commitment in it, except on
  the `short_nights`. Those are just the nights that the seeker's own commitments cut short, and the plan keeps
  out of their whole windows.
- **Its travel keeps the rules.** Each bus is the quickest that the timetable allows, and each walk was offered.
  A walk or a stay takes a journey's place only where the rules above say so.
- **A miss shows real clashes.** They're just the required shifts that don't work in one combined cycle from an
  allowed start. Each is listed once, with at least one reason, and every reason is true.
- **The ranking is in order.** Each posting is listed once, with the outcome, start and ranking figures that it
  would get alone. Fits come first, by exact paid hours a week, then misses, then unchecked jobs. Misses are
  ordered, and ties are broken, as NOTES.md says.
- **Freeing up time never turns a fit into a miss,** in the ways that rule 4 of NOTES.md lists, apart from the
  three changes that it says aren't freeing up time. The job stays a fit, unless a commitment's new cycle
  length makes it too long to check.

One part of reading the JSON is proved too. On each of its days, a commitment takes just the minutes from
leaving home to getting back, and its travel counts as neither sleep nor work.

One rule is checked on every call, since the search for optional shifts isn't proved. A fit's plan is measured
against the limits on hours, and the call panics if it breaks one. It's proved that a plan which passes keeps
them in every later cycle.

## What's only tested
Several thousand generated cases, with cycles of up to four weeks, are compared with a slow model that works
minute by minute (src/model.tests). They test:
- that a plan keeps the limits, that its optional shifts pay the most that one cycle can, that the best start
  is shown, and that a fit lists every start that was tried and works;
- that no reason for a clash is left out, and the details of each, such as the nearest buses and the sleep
  that's left;
- the number of a miss's required shifts and the pay of those that don't clash, which order the misses;
- the rest of reading the JSON, which journeys are really made, a brief's counts and kinds of clash, and every
  date, time and number that's printed (src/end_to_end.tests).

Other generated cases test that no choice of optional shifts which repeats within six combined cycles pays more
than a fit, or as much in fewer cycles. That compares the search with itself, and the model only confirms it
for two cycles of one shift a day. They also test that required hours pay the same when a shift is posted as two.

Examples test bad input, the exit codes, "Try it" above, a board of 10,000 and the longest cycle.
slow/memory.py measures the memory of a board of 5,000, and is run by hand. Arithmetic, indexes and the rules
on a type are checked at run time, and it isn't proved that a call never panics.
