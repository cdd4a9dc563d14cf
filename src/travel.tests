fn by_bus(buses: [(MinuteOfWeek, StageMinutes)]) -> Leg {
  :by_bus(Timetable {
    buses: buses.map(((departs, ride)) => Bus { departs, ride }),
    walk_to_stop: 5,
    walk_from_stop: 10,
    longest_journey: 105,
  })
}

expect Leg.anytime(20).quickest(:home, 0) == 20

test "the last bus home is caught to the minute, and not a minute later" {
  leg = by_bus([(22 * 60 + 5, 30), (30 * 60, 30)])
  expect leg.quickest(:home, 22 * 60) == 45
  expect leg.quickest(:home, 22 * 60 + 1) is none
  expect leg.nearest_buses(:home, 22 * 60 + 1) == NearestBuses {
    missed: Bus { departs: 22 * 60 + 5, ride: 30 },
    missed_by: 1,
    next_best: Bus { departs: 30 * 60, ride: 30 },
    wait: 7 * 60 + 54,
    journey: 8 * 60 + 39,
  }
}

test "a bus to work has to arrive on time, and not too early" {
  leg = by_bus([(8 * 60, 30)])
  expect leg.quickest(:to_work, 8 * 60 + 39) is none
  expect leg.quickest(:to_work, 8 * 60 + 40) == 45
  expect leg.quickest(:to_work, 9 * 60 + 40) == 105
  expect leg.quickest(:to_work, 9 * 60 + 41) is none
}

test "a bus that's in time is no use if the ride makes the journey too long" {
  leg = by_bus([(605, 100), (610, 86)])
  expect leg.quickest(:home, 601) == 105
  expect leg.quickest(:home, 600) is none
  expect leg.nearest_buses(:home, 600).map(buses => (buses.next_best.departs, buses.journey))
    == (610, 106)
}

test "a later express can get home first" {
  expect by_bus([(620, 15), (605, 50)]).quickest(:home, 600) == 45
}

test "Sunday night runs into Monday morning" {
  expect by_bus([(10, 30)]).quickest(:home, week_minutes - 10) == 60
  expect by_bus([(week_minutes - 20, 30)]).quickest(:to_work, 30) == 55
}

test "an empty timetable goes nowhere" {
  expect by_bus([]).quickest(each(Direction.all), 600) is none
  expect by_bus([]).nearest_buses(:home, 600) is none
}
