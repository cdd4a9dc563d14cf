import ./examples { busy, monday, optional, required, seeker_with, sleeps, span, fixed_route }
import ./travel { Bus, Timetable }

// Gives the day and the obstacles of each clash in eight weeks.
fn clashes_of(
  seeker: Seeker,
  cycle_days: CycleDays,
  shifts: [Shift],
) -> List<(Int, List<Obstacle>)> {
  rota = Rota { cycle_days, shifts }
  route = seeker.routes.get("site") else panic("each example has a route")
  placement = Placement(seeker, route, rota, monday)
  placement.clashes(56).map(clash => (clash.trip.day - monday, clash.obstacles))
}

test "one minute of travel is enough to clash, on either side of a shift" {
  time = each(span(0, 7, 8), span(0, 15, 16))
  school = [busy("school", time, 56)]
  expect clashes_of(seeker_with(school, fixed_route(60)), 7, [required(0, 9, 14)]) == []
  expect clashes_of(seeker_with(school, fixed_route(61)), 7, [required(0, 9, 14)])
    == [(0, [:commitment("school", time)])]
}

test "an eight-day rota drifts into a weekly commitment in its seventh turn" {
  seeker = seeker_with([busy("Sunday lunch", span(6, 12, 14), 7)])
  expect clashes_of(seeker, 8, [required(0, 9, 17)])
    == [(48, [:commitment("Sunday lunch", span(48, 12, 14))])]
}

test "a night shift on the last day runs into the next cycle" {
  seeker = seeker_with([busy("breakfast", span(0, 5, 7), 56)])
  expect clashes_of(seeker, 56, [required(55, 22, 6)])
    == [(55, [:commitment("breakfast", span(56, 5, 7))])]
}

test "an optional shift never clashes" {
  expect clashes_of(seeker_with([busy("school", span(0, 9, 15), 1)]), 7, [optional(0, 9, 17)]) == []
}

test "a shift with no bus still shows its other clashes" {
  bus = Bus { departs: 16 * 60, ride: 20 }
  route = Route { ..fixed_route(0), back: :by_bus(Timetable { buses: [bus], longest_journey: 80 }) }
  nearest = NearestBuses {
    missed: bus,
    missed_by: 60,
    next_best: bus,
    wait: 167 * 60,
    journey: 167 * 60 + 20,
  }

  expect clashes_of(seeker_with([busy("lunch", span(0, 12, 13), 7)], route), 56, [
    required(0, 9, 17),
  ]) == [(0, [:no_bus(:home, nearest), :commitment("lunch", span(0, 12, 13))])]
}

test "fixed sleep is protected to the minute" {
  early = [required(0, 8, 16)]
  expect clashes_of(seeker_with([], fixed_route(60), sleeps(23, 7, 8)), 56, early) == []
  expect clashes_of(seeker_with([], fixed_route(61), sleeps(23, 7, 8)), 56, early)
    == [(0, [:short_sleep(span(-1, 23, 7), 479)])]
}

test "sleep moves to after a night shift, unless a commitment breaks it up" {
  night_shift = [required(0, 22, 6)]
  sleep = sleeps(21, 16, 7)
  expect clashes_of(
    seeker_with([busy("school run", span(0, 8, 9), 1)], sleep: sleep),
    56,
    night_shift,
  ) == []
  expect clashes_of(
    seeker_with([busy("school run", span(0, 9, 10), 1)], sleep: sleep),
    56,
    night_shift,
  ) == [(0, [:short_sleep(span(0, 21, 16), 6 * 60)])]
}

test "a late and then an early leave too little sleep, though each is fine alone" {
  seeker = seeker_with([], fixed_route(30), sleeps(21, 9, 7))
  late = required(55, 15, 23)
  early = required(0, 6, 14)
  expect clashes_of(seeker, 56, [late]) == [] and clashes_of(seeker, 56, [early]) == []
  expect clashes_of(seeker, 56, [late, early])
    == [(0, [:short_sleep(span(-1, 21, 9), 6 * 60)]), (55, [:short_sleep(span(55, 21, 9), 6 * 60)])]
}

test "a night that's short already only counts against a job that reaches into it" {
  seeker = seeker_with([busy("bar", span(0, 20, 3), 7)], sleep: sleeps(22, 9, 7))
  expect clashes_of(seeker, 56, [required(1, 9, 17)]) == []
  expect clashes_of(seeker, 56, [required(1, 8, 17)])
    == [(1, [:short_sleep(span(0, 22, 9), 5 * 60)])]
}

test "being at home with the children overnight doesn't prevent sleep" {
  var children = busy("children", span(0, 19, 7), 1)
  children.allows_sleep = true
  expect clashes_of(seeker_with([children], sleep: sleeps(22, 9, 7)), 7, [required(1, 8, 17)]) == []
}
