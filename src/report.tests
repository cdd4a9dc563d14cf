import ./examples { busy, job, optional, required, seeker_with, sleeps, fixed_route }
import ./posting { Shift }
import ./ranking { rank }
import ./travel { Bus, Leg, Route, Timetable }
import ./verdict { assess }

expect summarize([]) == "There are no postings.\n"

test "a miss names each kind of obstacle, and by how much it's in the way" {
  leg = Leg.by_bus(Timetable { buses: [Bus { departs: 6 * 60, ride: 20 }], longest_journey: 80 })
  seeker = seeker_with(
    [busy("school", examples.span(0, 8, 9), 7)],
    Route { there: leg, back: leg },
    sleeps(23, 7, 8),
  )
  postings = [job(7, [required(0, 6, 14)])]
  expect explain(postings[0], assess(seeker, postings[0])).lines() == [
    "job (job): clashes on 1 of 1 required shift",
    "In the 7 days from its best start, Mon 2027-01-04:",
    "Mon 2027-01-04 06:00-14:00  no bus there: you'd be 20 min late by the Mon 06:00, or 167 h 40 min early by the Mon 06:00, too long a journey at 168 h",
    "Mon 2027-01-04 06:00-14:00  no bus home: you'd miss the Mon 06:00 by 8 h, and wait 160 h for the Mon 06:00, too long a journey at 160 h 20 min",
    "Mon 2027-01-04 06:00-14:00  overlaps school: you'd be away for 1 h of Mon 08:00-09:00",
    "Mon 2027-01-04 06:00-14:00  too little sleep: at most 7 h unbroken in Sun 23:00-Mon 07:00",
  ]
}

test "a summary counts the clashes of one kind" {
  seeker = seeker_with([busy("school", examples.span(0, 8, 9), 1)])
  postings = [job(1, [required(0, 6, 14)])]
  expect summarize(rank(seeker, postings)).lines()[3..] == [
    "   Mon 2027-01-04 06:00-14:00  overlaps school: you'd be away for 1 h of Mon 08:00-09:00 (+6 more)",
  ]
}

test "a fit is explained by a diary" {
  seeker = seeker_with([], fixed_route(15), sleeps(23, 7, 8))
  postings = [job(7, [required(0, 9, 17), optional(1, 9, 12)])]
  lines = explain(postings[0], assess(seeker, postings[0])).lines()
  expect lines.size == 3 + 2 + 7
  expect lines[..6] == [
    "job (job): 11.00 paid hours a week, 3.00 of them optional",
    "Start on Mon 2027-01-04.",
    "This repeats every 7 days:",
    "Mon 2027-01-04 09:00-17:00  required shift, leaving at 08:45 and home at 17:15",
    "Mon 2027-01-04 23:00-07:00  kept for sleep",
    "Tue 2027-01-05 09:00-12:00  optional shift, leaving at 08:45 and home at 12:15",
  ]
}

fn shifts_in_diary(shifts: [Shift]) -> List<Text> {
  postings = [job(7, shifts)]
  page =
    explain(postings[0], assess(seeker_with([], fixed_route(45), sleeps(12, 22, 3)), postings[0]))
  page.lines().filter(line => line.contains(" shift, ")).map(line => "{line}")
}

test "the diary doesn't send the seeker home between shifts that are too close for it" {
  expect shifts_in_diary([required(0, 5, 8), required(0, 9, 11), optional(0, 11, 12)]) == [
    "Mon 2027-01-04 05:00-08:00  required shift, leaving at 04:15 and staying on site",
    "Mon 2027-01-04 09:00-11:00  required shift, already on site and staying on site",
    "Mon 2027-01-04 11:00-12:00  optional shift, already on site and home at 12:45",
  ]
}

test "the seeker can stay on site from one cycle into the next, but has to get there the first time" {
  expect shifts_in_diary([required(0, 1, 5), required(6, 20, 0)]) == [
    "Mon 2027-01-04 01:00-05:00  required shift, already on site (the first time, leaving at 00:15) and home at 05:45",
    "Sun 2027-01-10 20:00-00:00  required shift, leaving at 19:15 and staying on site",
  ]
}

test hours_a_week {
  438, 28 => "1.83"
  437, 28 => "1.82"
  30, 28  => "0.13"
  0, 7    => "0.00"
}

test "a title can't add a line of its own" {
  postings = [job(7, [], "a\nFITS")]
  expect summarize(rank(seeker_with([]), postings)).lines().size == 3
}

test "a job whose cycles take too long to line up says what the limit was" {
  postings = [job(365, [required(0, 9, 17)])]
  expect summarize(rank(seeker_with([]), postings, max_cycle_days: 2554)).lines()
    == ["NOT CHECKED", "1. job (job): the cycles take over 2,554 days to line up"]
}
