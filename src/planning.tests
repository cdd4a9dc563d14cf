import ./examples { busy, monday, optional, required, seeker_with, sleeps, span, fixed_route }
import ./posting { Rota, Shift }
import ./seeker { DayLimit, Seeker }

fn plan_of(seeker: Seeker, cycle_days: CycleDays, shifts: [Shift]) -> Plan {
  rota = Rota { cycle_days, shifts }
  route = seeker.routes.get("site") else panic("each example has a route")
  best_plan(Placement(seeker, route, rota, monday), 7, max_cycle_days: 7)
}

fn hours_of(seeker: Seeker, shifts: [Shift]) -> List<Span> {
  plan_of(seeker, 7, shifts).trips.map(trip => trip.hours())
}

test "an optional shift counts unless a commitment, sleep or a required shift is in the way" {
  seeker = seeker_with([busy("school", span(1, 15, 16), 7)], sleep: sleeps(23, 7, 8))
  shifts = [
    required(0, 9, 17),
    optional(0, 16, 20),
    optional(1, 9, 17),
    optional(2, 6, 14),
    optional(3, 9, 13),
  ]
  expect hours_of(seeker, shifts) == [span(0, 9, 17), span(3, 9, 13)]
  expect plan_of(seeker, 7, shifts).paid_minutes() == 12 * 60
  expect plan_of(seeker, 7, shifts).optional_minutes() == 4 * 60
}

test "two short shifts, with no trip home between them, beat the long one that overlaps both" {
  shifts = [optional(0, 9, 17), optional(0, 8, 13), optional(0, 13, 18)]
  expect hours_of(seeker_with([], fixed_route(30)), shifts) == [span(0, 8, 13), span(0, 13, 18)]
}

test "the last shift of a cycle competes with the first" {
  shifts = [optional(0, 5, 9), optional(6, 22, 6)]
  expect hours_of(seeker_with([], sleep: sleeps(12, 19, 7)), shifts) == [span(6, 22, 6)]
}

test "of a late and an early that would squeeze sleep between them, the longer counts" {
  seeker = seeker_with([], sleep: sleeps(21, 9, 8))
  day = each(0..7)
  next = (day + 1) % 7
  expect hours_of(seeker, [optional(day, 15, 23), optional(next, 6, 12)]) == [span(day, 15, 23)]
  expect hours_of(seeker, [optional(day, 19, 23), optional(next, 6, 12)]) == [span(next, 6, 12)]
}

test "a shift can begin on the minute that the earliest sleep ends, on any day of the cycle" {
  seeker = seeker_with([], sleep: sleeps(21, 9, 8))
  day = each(0..7)
  next = (day + 1) % 7
  expect hours_of(seeker, [optional(day, 15, 23), optional(next, 5, 14)]) == [span(next, 5, 14)]
}

test "the check of a plan counts its optional shifts, across the end of its cycle" {
  seeker = seeker_with([], sleep: sleeps(23, 6, 7))
  plan = plan_of(seeker, 7, [required(0, 6, 14), optional(6, 14, 22)])
  expect plan.is_within_limits(Seeker {
    ..seeker,
    longest_week: 960,
    longest_day: DayLimit { minutes: 1440 },
  })

  expect not plan.is_within_limits(Seeker { ..seeker, longest_week: 959 })
  expect not plan.is_within_limits(Seeker { ..seeker, longest_day: DayLimit { minutes: 1439 } })
}
