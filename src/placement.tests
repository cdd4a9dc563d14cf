import ./examples { busy, monday, optional, required, seeker_with, span, walk }
import ./travel { Bus, Timetable }

// Gives the day and the obstacles of each clash in eight weeks.
fn clashes_of(
  seeker: Seeker,
  cycle_days: CycleDays,
  shifts: [Shift],
) -> List<(Int, List<Obstacle>)> {
  rota = Rota { cycle_days, shifts }
  route = seeker.routes.get("site") else panic("each example has a route")
  placement = Placement { seeker, route, rota, start: monday }
  placement.clashes(56).map(clash => (clash.trip.day - monday, clash.obstacles))
}

test "one minute of travel is enough to clash, on either side of a shift" {
  time = each(span(0, 7, 8), span(0, 15, 16))
  school = [busy("school", time, 56)]
  expect clashes_of(seeker_with(school, walk(60)), 7, [required(0, 9, 14)]) == []
  expect clashes_of(seeker_with(school, walk(61)), 7, [required(0, 9, 14)])
    == [(0, [:commitment("school", time)])]
}

test "an eight-day rota drifts into a weekly commitment in its seventh turn" {
  seeker = seeker_with([busy("Sunday lunch", span(6, 12, 14), 7)])
  expect clashes_of(seeker, 8, [required(0, 9, 17)])
    == [(48, [:commitment("Sunday lunch", span(48, 12, 14))])]
}

test "a night shift on the last day runs into the next cycle" {
  seeker = seeker_with([busy("breakfast", span(0, 5, 7), 56)])
  expect clashes_of(seeker, 56, [required(55, 22, 6)])
    == [(55, [:commitment("breakfast", span(56, 5, 7))])]
}

test "an optional shift never clashes" {
  expect clashes_of(seeker_with([busy("school", span(0, 9, 15), 1)]), 7, [optional(0, 9, 17)]) == []
}

test "a shift with no bus still shows its other clashes" {
  bus = Bus { departs: 16 * 60, ride: 20 }
  route = Route { ..walk(0), back: :by_bus(Timetable { buses: [bus], longest_wait: 60 }) }
  nearest = NearestBuses { missed: bus, missed_by: 60, next_best: bus, wait: 167 * 60 }
  expect clashes_of(seeker_with([busy("lunch", span(0, 12, 13), 7)], route), 56, [
    required(0, 9, 17),
  ]) == [(0, [:no_bus(:home, nearest), :commitment("lunch", span(0, 12, 13))])]
}
