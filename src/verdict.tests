import ./examples { busy, date, job, monday, optional, required, seeker_with, span }

fn every_other_saturday() -> Seeker { seeker_with([busy("children", span(5, 8, 20), 14)]) }

test "alternate weekends fit if the job starts a week later" {
  :fit(fit) = assess(every_other_saturday(), job(14, [required(5, 9, 17)])) else panic("it fits")
  expect fit.starts == [monday + 7] and fit.plan.start == monday + 7 and fit.weeks_tried == 2
}

test "no start is later than the posting allows" {
  posting = job(14, [required(5, 9, 17)])
  expect assess(every_other_saturday(), Posting { ..posting, latest_start: date(6) }) is :miss(_)
  expect assess(every_other_saturday(), Posting { ..posting, latest_start: date(7) }) is :fit(_)
}

test "every third weekend meets every other weekend, whenever it starts" {
  :miss(miss) =
    assess(every_other_saturday(), job(21, [required(12, 9, 17)])) else panic("it clashes")
  expect miss.days == 42 and miss.required_shifts == 2 and miss.workable_minutes == 8 * 60
  expect miss.clashes.map(clash => clash.trip.day - monday) == [33]
}

test "the start that allows the most optional hours is chosen" {
  posting = job(14, [required(0, 9, 17), optional(5, 9, 13)])
  :fit(fit) = assess(every_other_saturday(), posting) else panic("it fits")
  expect fit.starts == [monday, monday + 7] and fit.plan.start == monday + 7
}

test "a miss shows the start with the fewest clashes" {
  posting = job(14, [required(5, 9, 12), required(5, 14, 17), required(12, 9, 17)])
  :miss(miss) = assess(every_other_saturday(), posting) else panic("it clashes")
  expect miss.start == monday + 7 and miss.clashes.size == 1
}

test "a job that can't be checked is neither a fit nor a miss" {
  seeker = every_other_saturday()
  posting = job(9, [required(0, 21, 23)])
  expect assess(seeker, Posting { ..posting, site: "elsewhere" }) == :unchecked(:no_route)
  expect assess(seeker, posting, max_cycle_days: 125) == :unchecked(:cycle_longer_than(125))
  expect assess(seeker, posting, max_cycle_days: 126) is :fit(_)
  expect assess(seeker, job(365_249, [])) == :unchecked(:cycle_longer_than(365_250))
}
