// What it means for a shift to work. The claims are stated in these terms, and none of this runs.
import ./posting { Rota, Shift }
import ./seeker { Seeker }
import ./timeline { week_position }
import ./travel { Route }

// Every required shift that begins on `day` works, if the rota's first day falls on `start`.
pub spec fn works_on(seeker: Seeker, route: Route, rota: Rota, start: Int, day: Int) -> Bool {
  every shift in rota.shifts {
    if shift.is_required and is_due(rota, start, shift, day) {
      has_travel(route, shift, day)
        and keeps_commitments(seeker, leaves_home(route, shift, day), gets_home(route, shift, day))
    }
  }
}

pub spec fn is_due(rota: Rota, start: Int, shift: Shift, day: Int) -> Bool {
  (day - start).floor_mod(rota.cycle_days) == shift.day
}

// `Leg.quickest` has claims of its own, which tie it to the timetable.
pub spec fn minutes_there(route: Route, shift: Shift, day: Int) -> Int? {
  route.there.quickest(:to_work, week_position(shift.hours.start_on(day)))
}

pub spec fn minutes_back(route: Route, shift: Shift, day: Int) -> Int? {
  route.back.quickest(:home, week_position(shift.hours.end_on(day)))
}

pub spec fn has_travel(route: Route, shift: Shift, day: Int) -> Bool {
  minutes_there(route, shift, day) is not none and minutes_back(route, shift, day) is not none
}

pub spec fn leaves_home(route: Route, shift: Shift, day: Int) -> Int {
  shift.hours.start_on(day) - (minutes_there(route, shift, day) else 0)
}

pub spec fn gets_home(route: Route, shift: Shift, day: Int) -> Int {
  shift.hours.end_on(day) + (minutes_back(route, shift, day) else 0)
}

pub spec fn keeps_commitments(seeker: Seeker, leave: Int, back: Int) -> Bool {
  every commitment in seeker.commitments { commitment.times.avoids(leave, back) }
}
