// Tests of walking all the way when there's no bus.
import ./examples { job, required, seeker_with, span }
import ./travel { Route, Timetable }
import ./verdict { assess }
import ./written_examples {
  board, commitments, daily_buses, explained, movable_sleep, outcome, ranked, route, seeker, shift,
  weekly,
}

const to_work: List<Text> = ["08:30", "13:30"]
const to_home: List<Text> = ["17:10", "21:50"]

fn walker(
  there: Text = daily_buses(to_work, walk: 50),
  back: Text = daily_buses(to_home, walk: 50),
  more: [Text] = [],
  sleep: Str = movable_sleep,
) -> Text {
  seeker(route(there, back), more, sleep)
}

const children: Text = commitments([weekly("the children", ["mon"], "22:45", "23:30")])

test "the seeker walks home after the last bus, but only if they offer to" {
  shifts: List<Text> = [shift("14:00", "22:00"), shift("14:00", "22:00", day: 2)]
  expect outcome(walker(), board(shifts)) == [
    "Job (job): 16.00 paid hours a week",
    "You'd walk all the way on 2 journeys in 7 days.",
    "Mon 2027-01-11 14:00-22:00  required shift, leaving at 13:30 and home at 22:50 on foot",
    "Tue 2027-01-12 14:00-22:00  required shift, leaving at 13:30 and home at 22:50 on foot",
  ]

  rider = walker(daily_buses(to_work), daily_buses(to_home))
  [headline, first, second] = outcome(rider, board(shifts)) else panic("each has one reason")
  expect headline == "Job (job): clashes on 2 of 2 required shifts"
  expect first.contains("no bus home") and second.contains("no bus home")
}

test "a shift that has buses needs no walk, even a quicker one" {
  walk = each(50, 1)
  person = walker(daily_buses(to_work, walk), daily_buses(to_home, walk))
  expect outcome(person, board([shift("09:00", "17:00")])) == [
    "Job (job): 8.00 paid hours a week",
    "Mon 2027-01-11 09:00-17:00  required shift, leaving at 08:30 and home at 17:30",
  ]
}

test "both ways can be walked, whatever the longest journey is" {
  longest = each(120, 30)
  person = walker(
    daily_buses(to_work, walk: 50, longest_journey: longest),
    daily_buses(to_home, walk: 50, longest_journey: longest),
  )
  expect outcome(person, board([shift("07:00", "11:00")])) == [
    "Job (job): 4.00 paid hours a week",
    "You'd walk all the way on 2 journeys in 7 days.",
    "Mon 2027-01-11 07:00-11:00  required shift, leaving at 06:10 on foot and home at 11:50 on foot",
  ]
}

test "a walk home is no way to get there" {
  [_, reason] = outcome(walker(daily_buses(to_work)), board([shift("07:00", "11:00")]))
    else panic("it has one reason")
  expect reason.starts_with("Mon 2027-01-11 07:00-11:00  no bus there")
}

test "a walk can't take a minute from a commitment" {
  expect outcome(walker(more: [children]), board([shift("14:00", "22:00")])) == [
    "Job (job): clashes on 1 of 1 required shift",
    "Mon 2027-01-11 14:00-22:00  overlaps the children: you'd be away for 5 min of Mon 22:45-23:30",
  ]
  person = walker(back: daily_buses(to_home, walk: 45), more: [children])
  expect outcome(person, board([shift("14:00", "22:00")])) == [
    "Job (job): 8.00 paid hours a week",
    "You'd walk all the way on 1 journey in 7 days.",
    "Mon 2027-01-11 14:00-22:00  required shift, leaving at 13:30 and home at 22:45 on foot",
  ]
}

test "a walk can't take a minute from sleep" {
  person = walker(sleep: `{"from": "22:30", "to": "06:30"}`)
  expect outcome(person, board([shift("14:00", "22:00")])) == [
    "Job (job): clashes on 1 of 1 required shift",
    "Mon 2027-01-11 14:00-22:00  too little sleep: at most 7 h 40 min unbroken in Mon 22:30-Tue 06:30",
  ]
}

test "a stay replaces a walk that would take longer" {
  expect outcome(walker(), board([shift("09:00", "12:00"), shift("12:40", "17:00")])) == [
    "Job (job): 7.33 paid hours a week",
    "Mon 2027-01-11 09:00-12:00  required shift, leaving at 08:30 and staying on site",
    "Mon 2027-01-11 12:40-17:00  required shift, already on site and home at 17:30",
  ]
  expect outcome(walker(), board([shift("09:00", "12:00"), shift("14:00", "17:00")])) == [
    "Job (job): 6.00 paid hours a week",
    "You'd walk all the way on 1 journey in 7 days.",
    "Mon 2027-01-11 09:00-12:00  required shift, leaving at 08:30 and home at 12:50 on foot",
    "Mon 2027-01-11 14:00-17:00  required shift, leaving at 13:30 and home at 17:30",
  ]
}

test "an optional shift can have a walk, which isn't work" {
  limit: Text = `"longest_week": 960`
  shifts: List<Text> = [shift("09:00", "17:00"), shift("14:00", "22:00", day: 3, is_optional: true)]
  expect outcome(walker(more: [limit]), board(shifts)) == [
    "Job (job): 16.00 paid hours a week, 8.00 of them optional",
    "You'd walk all the way on 1 journey in 7 days.",
    "Mon 2027-01-11 09:00-17:00  required shift, leaving at 08:30 and home at 17:30",
    "Wed 2027-01-13 14:00-22:00  optional shift, leaving at 13:30 and home at 22:50 on foot",
  ]
  expect outcome(walker(daily_buses(to_work), daily_buses(to_home), [limit]), board(shifts))[0]
    == "Job (job): 8.00 paid hours a week"
}

test "both commands count the walks of the combined cycle, after any line about sleep" {
  closes = board([shift("14:00", "22:00"), shift("14:00", "22:00", day: 2)])
  expect ranked(walker(), closes)[2..]
    == ["   Start on Mon 2027-01-11.", "   You'd walk all the way on 2 journeys in 7 days."]

  nights: Text = `"commitments": [{"name": "nights", "from": "23:00", "to": "05:00", `
    + `"cycle": {"length": 14, "starts": "2027-01-11", "days": [5]}}]`
  lines: List<Text> = [
    "Start on Mon 2027-01-11.",
    "Your own commitments leave too little sleep on 1 night in 14.",
    "You'd walk all the way on 4 journeys in 14 days.",
  ]
  expect explained(walker(more: [nights]), closes)[1..4] == lines
  expect ranked(walker(more: [nights]), closes)[2..] == lines.map(line => "   {line}")
}

test "walks that leave no time to get home aren't made, or counted" {
  expect outcome(walker(), board([shift("09:00", "11:00"), shift("12:39", "17:00")])) == [
    "Job (job): 6.35 paid hours a week",
    "Mon 2027-01-11 09:00-11:00  required shift, leaving at 08:30 and staying on site",
    "Mon 2027-01-11 12:39-17:00  required shift, already on site and home at 17:30",
  ]
  expect outcome(walker(), board([shift("09:00", "11:00"), shift("12:40", "17:00")]))[1]
    == "You'd walk all the way on 2 journeys in 7 days."
}

test "a walk that's only made the first time is shown and counted" {
  person = walker(sleep: `{"from": "09:00", "to": "13:00"}`)
  rota = board([shift("00:00", "04:00"), shift("14:00", "00:00", day: 7)])
  expect outcome(person, rota)[1..] == [
    "You'd walk all the way on 2 journeys in 7 days.",
    "Mon 2027-01-11 00:00-04:00  required shift, already on site (the first time, leaving at 23:10 on foot) and home at 04:50 on foot",
    "Sun 2027-01-17 14:00-00:00  required shift, leaving at 13:30 and staying on site",
  ]
}

test "a caller can offer a walk, and tell which journeys are walks" {
  back = Timetable { buses: [], longest_journey: 0, walk_all_the_way: 60 }
  person = seeker_with([], Route { there: :anytime(60), back: :by_bus(back) })
  :fit(fit) = assess(person, job(7, [required(0, 9, 17)])) else panic("it fits")
  expect fit.plan.trips.map(trip => (trip.there, trip.back)) == [(:journey(60), :walk(60))]
  expect fit.plan.walks() == [span(0, 17, 18)]
}

test "a later bus home, or a longer journey, doesn't take away a walk that makes the job fit" {
  back = each(
    daily_buses(to_home + ["23:00"], walk: 45),
    daily_buses(to_home, walk: 45, longest_journey: 1440),
  )
  person = each(
    walker(back: back, more: [children]),
    walker(back: back, sleep: `{"from": "23:00", "to": "07:00"}`),
  )
  expect outcome(person, board([shift("14:00", "22:00")])) == [
    "Job (job): 8.00 paid hours a week",
    "You'd walk all the way on 1 journey in 7 days.",
    "Mon 2027-01-11 14:00-22:00  required shift, leaving at 13:30 and home at 22:45 on foot",
  ]
}

test "an earlier bus to work doesn't take away a walk that makes the job fit" {
  person =
    walker(daily_buses(to_work + ["05:30"], walk: 50), sleep: `{"from": "22:00", "to": "06:00"}`)
  expect outcome(person, board([shift("07:00", "17:00")]))[2]
    == "Mon 2027-01-11 07:00-17:00  required shift, leaving at 06:10 on foot and home at 17:30"
}

test "a slow bus is taken if the job fits with it, but a clash goes by the quicker walk" {
  person = walker(back: daily_buses(to_home + ["23:00"], walk: 50), more: [children])
  expect outcome(person, board([shift("14:00", "22:00", day: 2)])) == [
    "Job (job): 8.00 paid hours a week",
    "Tue 2027-01-12 14:00-22:00  required shift, leaving at 13:30 and home at 23:20",
  ]
  expect outcome(person, board([shift("14:00", "22:00")]))[1]
    .ends_with("you'd be away for 5 min of Mon 22:45-23:30")
}

test "a bus that's as quick as the walk is always taken" {
  person =
    walker(daily_buses(to_work, walk: 30), daily_buses(to_home + ["23:00"], walk: 45), [children])
  expect outcome(person, board([shift("14:00", "22:00")]))[2]
    .ends_with("leaving at 13:30 and home at 22:45 on foot")
}

test "a walk home that outlasts the gap to the next shift is only away for that gap" {
  there = daily_buses(["08:30", "14:00"])
  back = daily_buses(["15:40"], walk: 240)
  shifts: List<Text> = [shift("09:00", "12:15"), shift("14:30", "15:30")]
  afterward = commitments([weekly("pickup", ["mon"], "16:00", "18:00")])
  expect outcome(walker(there, back, [afterward]), board(shifts)) == [
    "Job (job): 4.25 paid hours a week",
    "Mon 2027-01-11 09:00-12:15  required shift, leaving at 08:30 and staying on site",
    "Mon 2027-01-11 14:30-15:30  required shift, already on site and home at 16:00",
  ]

  between = commitments([weekly("pickup", ["mon"], "13:00", "13:30")])
  expect outcome(walker(there, back, [between]), board(shifts)) == [
    "Job (job): clashes on 1 of 2 required shifts",
    "Mon 2027-01-11 09:00-12:15  overlaps pickup: you'd be away for 30 min of Mon 13:00-13:30",
  ]
}

test "a walk to work that outlasts the gap since the last shift is only away for that gap" {
  school = commitments([weekly("school run", ["mon"], "08:00", "08:30")])
  person = walker(daily_buses(["08:30"], walk: 240), daily_buses(["10:10", "15:40"]), [school])
  expect outcome(person, board([shift("09:00", "10:00"), shift("12:15", "15:30")])) == [
    "Job (job): 4.25 paid hours a week",
    "Mon 2027-01-11 09:00-10:00  required shift, leaving at 08:30 and staying on site",
    "Mon 2027-01-11 12:15-15:30  required shift, already on site and home at 16:00",
  ]
}

const working_week: List<Text> = ["mon", "tue", "wed", "thu", "fri"]

fn kids(weekdays: [Text]) -> Text { weekly("kids", weekdays, "22:45", "23:30") }

// Monday's is always required.
fn five_lates(are_optional: Bool = false) -> List<Text> {
  List.filled_by(5, index => shift("14:00", "22:00", index + 1, are_optional and index > 0))
}

test "a slow bus home costs no optional hours, and is still taken on the day that it does no harm" {
  busy = commitments([kids(working_week[1..])])
  person = walker(daily_buses(["13:30"]), daily_buses(["23:00"], walk: 45), [busy])
  lines = outcome(person, board(five_lates(are_optional: true)))
  expect lines[..3] == [
    "Job (job): 40.00 paid hours a week, 32.00 of them optional",
    "You'd walk all the way on 4 journeys in 7 days.",
    "Mon 2027-01-11 14:00-22:00  required shift, leaving at 13:30 and home at 23:20",
  ]
  expect lines.size == 7 and lines[3..].all(line => line.ends_with("home at 22:45 on foot"))
}

test "a miss has no clash that walking would avoid" {
  busy = commitments([kids(working_week), weekly("dentist", ["mon"], "15:00", "16:00")])
  person = walker(daily_buses(["13:30"]), daily_buses(["23:00"], walk: 45), [busy])
  expect outcome(person, board(five_lates())) == [
    "Job (job): clashes on 1 of 5 required shifts",
    "Mon 2027-01-11 14:00-22:00  overlaps dentist: you'd be away for 1 h of Mon 15:00-16:00",
  ]
}

test "one walk that's needed leaves the other journeys by bus" {
  there = daily_buses(["13:10"], walk: 45)
  back = daily_buses(["22:30"], walk: 45)
  riding = outcome(walker(there, back), board(five_lates()))
  expect riding[0] == "Job (job): 40.00 paid hours a week" and riding.size == 6
  expect riding[1..].all(line => line.ends_with("leaving at 13:10 and home at 22:50"))

  lines = outcome(walker(there, back, [commitments([kids(["mon"])])]), board(five_lates()))
  expect lines[..3] == [
    "Job (job): 40.00 paid hours a week",
    "You'd walk all the way on 1 journey in 7 days.",
    "Mon 2027-01-11 14:00-22:00  required shift, leaving at 13:10 and home at 22:45 on foot",
  ]
  expect lines[3..] == riding[2..]
}

test "of two buses that squeeze one night, only one is given up, and the sleep moves to suit" {
  person =
    walker(daily_buses(["06:00", "13:30"], walk: 45), daily_buses(["12:10", "22:50"], walk: 45))
  expect explained(person, board([shift("14:00", "22:00"), shift("07:00", "12:00", day: 2)]))[..7]
    == [
      "Job (job): 13.00 paid hours a week",
      "Start on Mon 2027-01-11.",
      "You'd walk all the way on 1 journey in 7 days.",
      "This repeats every 7 days:",
      "Mon 2027-01-11 14:00-22:00  required shift, leaving at 13:30 and home at 23:10",
      "Mon 2027-01-11 23:10-06:10  kept for sleep",
      "Tue 2027-01-12 07:00-12:00  required shift, leaving at 06:15 on foot and home at 12:30",
    ]
}

test "of two buses that squeeze the night between two cycles, only one is given up" {
  person =
    walker(daily_buses(["06:00", "13:30"], walk: 45), daily_buses(["12:10", "22:50"], walk: 45))
  lines = explained(person, board([shift("14:00", "22:00", day: 7), shift("07:00", "12:00")]))
  expect lines[2] == "You'd walk all the way on 1 journey in 7 days."
  expect lines[4]
    == "Mon 2027-01-11 07:00-12:00  required shift, leaving at 06:00 and home at 12:30"
  expect lines.last_items(2) == [
    "Sun 2027-01-17 14:00-22:00  required shift, leaving at 13:30 and home at 22:45 on foot",
    "Sun 2027-01-17 22:45-05:45  kept for sleep",
  ]
}

test "a bus home that's never caught doesn't cost the seeker the next morning's" {
  person =
    walker(daily_buses(["05:15", "17:40"], walk: 5), daily_buses(["12:00", "22:00"], walk: 5))
  overtime = shift("22:00", "22:05", is_optional: true)
  rota = board([shift("18:00", "22:00"), overtime, shift("05:40", "12:00", day: 2)])
  expect outcome(person, rota)[2..] == [
    "Mon 2027-01-11 18:00-22:00  required shift, leaving at 17:40 and staying on site",
    "Mon 2027-01-11 22:00-22:05  optional shift, already on site and home at 22:10 on foot",
    "Tue 2027-01-12 05:40-12:00  required shift, leaving at 05:15 and home at 12:20",
  ]
}

test "a stay replaces a bus that outlasts the gap, unless the seeker has to walk home for something" {
  shifts: List<Text> = [shift("09:00", "12:00"), shift("14:00", "17:00")]
  back = daily_buses(to_home, walk: 50, longest_journey: 400)
  expect outcome(walker(back: back), board(shifts))[1]
    .ends_with("leaving at 08:30 and staying on site")

  lunch = commitments([weekly("lunch", ["mon"], "13:00", "13:30")])
  expect outcome(walker(back: back, more: [lunch]), board(shifts))[2]
    .ends_with("home at 12:50 on foot")
}
