# Shifts That Fit a Life

A library that scores job postings by whether their rotating shifts fit around a seeker's childcare,
other job, sleep and the last bus home, with a small command that drives it. It lines up cycles of
different lengths, tries each starting week, ranks the fits by workable paid hours, and shows the
clashes that rule out the rest.

    stet build
    tmp/main rank demo/seeker.json demo/postings.json
    tmp/main explain demo/seeker.json demo/postings.json care

`rank` begins like this. `explain` lists every counted shift and sleep of one job, or every clash.

    FITS
    1. Care assistant (care): 32.50 paid hours a week, 8.00 of them optional
       Start on Mon 2027-01-25. It fits from 1 of 2 starting weeks.
    2. Baker (baker): 21.00 paid hours a week
       Start on Mon 2027-01-25.

    MISSES, NEAREST FIRST
    3. Store assistant (store): clashes on 2 of 10 required shifts
       In the 14 days from its best start, Mon 2027-01-18:
       Thu 2027-01-21 14:00-22:00  no bus home: you'd miss the Thu 21:50 by 15 min, and wait 9 h 45 min for the Fri 07:50 (+1 more)

The command exits with 0 whatever the verdicts are, with 2 for bad input, and with 3 if output was lost.

## The library
Everything in src/ but main.stet is the library, and none of it does any input or output.

```stet
import /src/postings_json { read_postings }
import /src/ranking { rank }
import /src/seeker_json { read_seeker }

fn fitting_ids(seeker_json: [u8], postings_json: [u8]) -> List<Text> {
  postings = read_postings(postings_json)
  jobs = rank(read_seeker(seeker_json), postings)
  jobs.filter(job => job.verdict is :fit(_)).map(job => job.posting.id)
}
```

You can also build a `Seeker` and a `Posting` directly, and check one job with `verdict.assess`. A
verdict is a fit with its plan, a miss with its clashes, or unchecked. A job is unchecked if the seeker
has no route to its site, or if the cycles take over a thousand years to line up.

10,000 postings with cycles of up to four weeks take about 10 seconds against a bus every ten
minutes. Time grows with the combined cycle, the starting weeks and the shifts, so one 365-day rota
against a 365-day commitment takes half a minute. Pass `max_cycle_days` to leave long cycles unchecked.

## The input
demo/ has an example of each file. Times are HH:MM, and a `to` that isn't later than its `from` is on
the next day. Weekdays are `mon` to `sun`, and a cycle's days count from 1. Unknown fields are refused.

| In a seeker | Means |
|-|-|
| `sleep`: `from`, `to` | Hours that are protected every day |
| … `unbroken_minutes` (optional) | Sleep may move, so long as a stretch this long is free within those hours |
| `commitments`: `name`, `from`, `to` | Time that no shift or journey may touch |
| … `weekdays`, or `cycle`: `length`, `starts`, `days` | Its days. A cycle's day 1 falls on the date `starts` |
| … `extra_days` (0) | It ends this many days later still |
| … `travel_minutes` (0) | Time between it and home, each way |
| … `allows_sleep` (false) | The seeker can sleep at any time during it |
| `travel`: a site's `there` and `back` | Either `{"minutes": 20}` at any hour, or `{"bus": …}` |
| `bus`: `services`: `weekdays`, `departures`, `ride_minutes` | When buses leave. One after midnight is listed under the new day |
| … `walk_to_stop` (0), `walk_from_stop` (0) | Minutes on foot |
| … `longest_wait` (60) | Minutes that the seeker will arrive early, or wait for a bus home |

| In each of `postings` | Means |
|-|-|
| `id`, `title`, `site` | The site is looked up, exactly as it's spelled, in the seeker's `travel` |
| `cycle_days` | The length of the rota |
| `earliest_start`, `latest_start` (optional) | Day 1 can fall on the first date, or whole weeks later up to the second |
| `shifts`: `days`, `from`, `to` | The rota days on which these hours begin |
| … `unpaid_minutes` (0), `optional` (false) | Its unpaid break, and whether it can be turned down |

## What's proved, and what's tested
These are proved of the library's verdicts, for any seeker and posting, in every call that returns.
src/workable.stet defines what it is for a shift to work.
- If a job is called a fit, then from each start that's listed, every required shift works in the
  combined cycle and in every later one. It has travel both ways, takes no minute from a commitment,
  and leaves enough unbroken sleep in any night's window that it reaches into.
- Every counted shift, required or optional, is on the rota and has travel both ways. With that travel,
  it overlaps no commitment and none of the plan's sleep. That sleep is each night's full need, or else
  its whole window.
- A journey is the quickest that the timetable and the longest wait allow.
- If a job is called a miss, no starting week that the posting allows would work.
- Freeing up time never turns a fit into a miss. That covers dropping or shortening commitments,
  needing less sleep in the same window, trimming fixed sleep hours, quicker travel and more buses. It
  doesn't cover widening a sleep window (see NOTES.md).

These are only tested:
- Against a brute-force model: that counted shifts don't overlap each other, that they pay the most
  possible, and that the best-paid start is chosen.
- By examples: the ranking, the details of each clash, when a cycle is too long to check, reading the
  JSON, and the printed report.

Arithmetic and indexes are checked at run time.
