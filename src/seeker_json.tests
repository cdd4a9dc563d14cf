import ./examples { busy, job, required, sleeps, span }
import ./verdict { assess }

const source =
  `{"sleep": {"from": "22:00", "to": "08:00", "unbroken_minutes": 420}, "commitments": [`
    + `{"name": "cafe", "weekdays": ["sun"], "from": "09:00", "to": "13:00", "travel_minutes": 60}, `
    + `{"name": "children", "cycle": {"length": 14, "starts": "2027-01-11", "days": [5]}, `
    + `"from": "17:00", "to": "18:00", "extra_days": 2, "allows_sleep": true}], `
    + `"travel": {"depot": {"there": {"minutes": 25}, "back": {"bus": {"walk_to_stop": 5, "walk_from_stop": 9, `
    + `"services": [{"weekdays": ["mon", "tue"], "ride_minutes": 30, "departures": ["22:10"]}]}}}}}`

test "sleep is fixed unless a length is given" {
  expect read_seeker(source).sleep == sleeps(22, 8, 7)
  expect read_seeker(source.replace(`, "unbroken_minutes": 420`, "")).sleep == sleeps(22, 8, 10)
}

test "commitments fall on the right dates, with their travel and their extra days" {
  [cafe, children] = read_seeker(source).commitments else panic("there are two")
  expect cafe.times.first_overlap(span(6, 0, 0)) == span(6, 8, 14)
  expect cafe.times.cycle_days == 7 and not cafe.allows_sleep
  weekend = Span { start: span(11, 17, 18).start, end: span(13, 17, 18).end }
  expect children == Commitment {
    name: "children",
    times: Repeating { span: weekend, cycle_days: 14 },
    allows_sleep: true,
  }
}

test "a commitment that allows sleep has a waking journey on each side" {
  sleep_in = source.replace(`"extra_days": 2`, `"travel_minutes": 60`)
  expect read_seeker(sleep_in).commitments[1..] == [
    busy("the journey to children", span(11, 16, 17), 14),
    Commitment { ..busy("children", span(11, 17, 18), 14), allows_sleep: true },
    busy("the journey from children", span(11, 18, 19), 14),
  ]
}

test "a job can't count on sleep during the journey to a sleep-in shift" {
  carer = read_seeker(
    `{"sleep": {"from": "22:00", "to": "14:00", "unbroken_minutes": 420}, "commitments": [`
      + `{"name": "sleep-in", "weekdays": ["mon"], "from": "23:00", "to": "05:00", `
      + `"travel_minutes": 45, "allows_sleep": true}], `
      + `"travel": {"site": {"there": {"minutes": 20}, "back": {"minutes": 20}}}}`
  )
  :miss(miss) = assess(carer, job(7, [required(1, 8, 14)])) else panic("it clashes")
  expect miss.clashes[0].obstacles == [:short_sleep(span(0, 22, 14), 6 * 60)]

  // There's time to sleep at home before this one.
  expect assess(carer, job(7, [required(1, 14, 20)])) is :fit(_)
}

test "a day or a commitment that's written twice counts once" {
  cafe =
    `{"name": "cafe", "weekdays": ["sun"], "from": "09:00", "to": "13:00", "travel_minutes": 60}`
  (once, twice) = each((`["sun"]`, `["sun", "sun"]`), ("[5]", "[5, 5]"), (cafe, "{cafe}, {cafe}"))
  expect source.contains(once)
  expect read_seeker(source.replace(once, twice)).commitments == read_seeker(source).commitments
}

test "each way has its own travel" {
  buses = [Bus { departs: 1330, ride: 30 }, Bus { departs: 1440 + 1330, ride: 30 }]
  back = Timetable { buses, walk_to_stop: 5, walk_from_stop: 9, longest_journey: 120 }
  expect read_seeker(source).routes.get("depot")
    == Route { there: :anytime(25), back: :by_bus(back) }
}

test "a seeker that makes no sense is refused, with the reason" {
  (right, wrong, reason) = each(
    ("420", "601", "unbroken_minutes is longer"),
    (`"weekdays": ["sun"], `, "", "either weekdays or cycle"),
    (`"cycle"`, `"weekdays": [], "cycle"`, "either weekdays or cycle"),
    ("[5]", "[15]", "past the cycle's length"),
    ("25", "-1", "must be 0 to 1440"),
    ("walk_to_stop", "longest_wait", "Did you mean longest_journey?"),
    ("commitments", "comitments", "comitments"),
    (`"travel":`, `"commitments": [], "travel":`, "appears twice"),
  )
  _ = read_seeker(source.replace(right, wrong)) catch e {
    expect "{e}".contains(reason)
    return
  }

  panic("it was accepted")
}

test "only a limit can't be null" {
  fixed = read_seeker(source.replace("420", "null"))
  expect fixed.sleep == sleeps(22, 8, 10)
  expect read_seeker(source.replace(`"cycle"`, `"weekdays": null, "cycle"`)) == read_seeker(source)
}
