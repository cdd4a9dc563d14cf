// Tests of optional shifts whose best choice takes several combined cycles to repeat.
import ./postings_json { read_postings }
import ./seeker_json { read_seeker }
import ./verdict { assess }
import ./written_examples {
  board, commitments, days_up_to, explained, fixed_travel, movable_sleep, on_days, ranked, seeker,
  weekly,
}

fn offered_daily(days: Int, from: Str, to: Str, unpaid_minutes: Int = 0) -> List<Text> {
  on_days(days_up_to(days), from, to, is_optional: true, unpaid_minutes: unpaid_minutes)
}

// Gives the hours a week, and the days after which the diary repeats.
fn hours_and_repeat(limits: [Text], shifts: [Text], days: Int) -> Text {
  lines = explained(seeker(fixed_travel(20), limits, movable_sleep), board(shifts, days))
  hours = lines[0].trim_prefix("Job (job): ").cut(' ').0
  "{hours} {lines[2].trim_prefix("This repeats ").trim_suffix(" days:")}"
}

test "a long day that can be worked every other day pays the same in any rota" {
  (days, repeat) = each((7, 14), (14, 14), (21, 42))
  shifts = offered_daily(days, "07:30", "21:00", 60)
  expect hours_and_repeat([`"longest_day": 840`], shifts, days) == "43.75 every {repeat}"
  expect hours_and_repeat([`"longest_day": 840, "longest_week": 2400`], shifts, days)
    == "37.50 every {days}"
}

test "with no limits, a day that leaves too little sleep before the next pays the same in any rota" {
  (days, repeat) = each((7, 14), (14, 14), (21, 42))
  expect hours_and_repeat([], offered_daily(days, "06:00", "00:00"), days) == "63.00 every {repeat}"
}

test "an early and a late that can be worked on two days in three pay the same in any rota" {
  (days, repeat) = each((7, 21), (14, 42), (21, 21))
  shifts = offered_daily(days, "06:00", "12:00") + offered_daily(days, "14:00", "20:00")
  expect hours_and_repeat([`"longest_day": 360, "shortest_rest": 1440`], shifts, days)
    == "28.00 every {repeat}"
}

test "one cycle is used if the best choice would pass the limit on a cycle's length" {
  person = read_seeker(seeker(fixed_travel(20), each([], [`"longest_week": 10080`]), movable_sleep))
  posting = read_postings(board(offered_daily(7, "06:00", "00:00")))[0]
  (max_cycle_days, days, shifts) = each((7, 7, 3), (13, 7, 3), (14, 14, 7))
  :fit(fit) = assess(person, posting, max_cycle_days) else panic("it fits")
  expect fit.plan.days == days and fit.plan.trips.size == shifts
}

test "one cycle is used if the best choice takes three, and the limit only has room for two" {
  person = read_seeker(
    seeker(fixed_travel(20), [`"longest_day": 360, "shortest_rest": 1440`], movable_sleep)
  )
  posting =
    read_postings(board(offered_daily(7, "06:00", "12:00") + offered_daily(7, "14:00", "20:00")))[0]
  :fit(fit) = assess(person, posting, max_cycle_days: 20) else panic("it fits")
  expect fit.plan.days == 7 and fit.plan.paid_minutes() == 24 * 60
}

test "walks and short nights are counted over all the days that are shown" {
  route = `{"there": {"minutes": 20}, "back": {"bus": {"walk_all_the_way": 20, "services": []}}}`
  feed = commitments([weekly("feed", ["wed"], "02:00", "02:15")])
  person = seeker(route, [`"longest_day": 840`, feed], movable_sleep)
  expect ranked(person, board(offered_daily(7, "08:30", "21:40")))[1..] == [
    "1. Job (job): 46.08 paid hours a week, 46.08 of them optional",
    "   Start on Mon 2027-01-11.",
    "   Your own commitments leave too little sleep on 2 nights in 14.",
    "   You'd walk all the way on 7 journeys in 14 days.",
  ]
}
