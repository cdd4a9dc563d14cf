// Cases from the owner in which several rules meet, from JSON to the printed report.
import ./postings_json { read_postings }
import ./ranking { rank }
import ./seeker_json { read_seeker }
import ./written_examples {
  board, board_of, commitments, daily_buses, days_up_to, explained, movable_sleep, on_days,
  fixed_travel, outcome, posting, ranked, route, seeker, shift, weekly,
}

const day_limit: Text = `"longest_day": 840`

fn person(fields: [Text]) -> Text { seeker(fixed_travel(20), fields, movable_sleep) }

fn bank() -> List<Text> {
  on_days(days_up_to(7), "07:30", "21:00", is_optional: true, unpaid_minutes: 60)
}

fn weekdays(from: Str, to: Str) -> List<Text> { on_days(days_up_to(5), from, to) }

test "a plan of two cycles has a walk just on the day that the bus would clash" {
  travel = route(daily_buses(["07:00"]), daily_buses(["21:40"], walk: 30))
  kids = commitments([weekly("kids", ["mon"], "21:45", "22:00")])
  lines = explained(seeker(travel, [kids, day_limit], movable_sleep), board(bank()))
  expect lines[..4] == [
    "Job (job): 43.75 paid hours a week, 43.75 of them optional",
    "Start on Mon 2027-01-11.",
    "You'd walk all the way on 1 journey in 14 days.",
    "This repeats every 14 days:",
  ]

  shifts = lines.filter(line => line.contains("optional shift"))
  expect shifts.map(line => "{line[..3]}").sorted()
    == ["Fri", "Mon", "Sat", "Sun", "Thu", "Tue", "Wed"]
  for line in shifts {
    home = if line.starts_with("Mon") { "21:30 on foot" } else { "22:00" }
    expect line.ends_with("leaving at 07:00 and home at {home}")
  }
}

test "a plan of two cycles is ranked by its hours a week, and a tie goes to required hours" {
  jobs = board_of([
    posting("bank", bank()),
    posting("shorter", weekdays("09:00", "17:44")),
    posting("office", weekdays("09:00", "17:45")),
  ])
  expect ranked(person([day_limit]), jobs).filter(line => line.contains("paid")) == [
    "1. Job (office): 43.75 paid hours a week",
    "2. Job (bank): 43.75 paid hours a week, 43.75 of them optional",
    "3. Job (shorter): 43.67 paid hours a week",
  ]
}

test "the ranking groups clashes with commitments of one name, and explain lists each" {
  student = person([
    commitments([
      weekly("class", ["mon"], "10:00", "11:00"),
      weekly("class", ["wed"], "15:00", "15:45"),
      weekly("dentist", ["wed"], "12:00", "12:30"),
    ]),
  ])
  office = board(weekdays("09:00", "17:00"))
  monday = "Mon 2027-01-11 09:00-17:00  overlaps class: you'd be away for 1 h of Mon 10:00-11:00"
  dentist =
    "Wed 2027-01-13 09:00-17:00  overlaps dentist: you'd be away for 30 min of Wed 12:00-12:30"
  expect ranked(student, office)[3..] == ["   {monday} (+1 more)", "   {dentist}"]
  expect outcome(student, office) == [
    "Job (job): clashes on 2 of 5 required shifts",
    monday,
    "Wed 2027-01-13 09:00-17:00  overlaps class: you'd be away for 45 min of Wed 15:00-15:45",
    dentist,
  ]
}

test "an optional shift doesn't save a walk home that would clash" {
  travel = route(daily_buses(["08:30", "14:00"]), daily_buses(["15:40"], walk: 240))
  pickup = commitments([weekly("pickup", ["mon"], "16:00", "18:00")])
  rota = board([shift("09:00", "12:15"), shift("14:30", "15:30", is_optional: true)])
  expect outcome(seeker(travel, [pickup], movable_sleep), rota) == [
    "Job (job): clashes on 1 of 1 required shift",
    "Mon 2027-01-11 09:00-12:15  overlaps pickup: you'd be away for 15 min of Mon 16:00-18:00",
  ]
}

test "a caller's limit on a cycle's length can lower a job's hours, and so its rank" {
  postings = read_postings(board_of([
    posting("long days", on_days(days_up_to(7), "06:00", "00:00", is_optional: true)),
    posting("depot", weekdays("08:00", "20:00")),
  ]))
  (max_cycle_days, place, minutes, days) = each((14, 0, 7560, 14), (13, 1, 3240, 7))
  job = rank(read_seeker(person([])), postings, max_cycle_days)[place]
  :fit(fit) = job.verdict else panic("it fits")
  expect job.posting.id == "long days" and fit.paid_minutes == minutes and fit.days == days
}
