// What it means for a shift to work. The claims are stated in these terms, and none of this runs.
part proofs/repeats, proofs/starts

import ./proofs/multiples
import ./placement { Trip }
import ./posting { Rota, Shift }
import ./seeker { Seeker, StayMinutes }
import ./stay { Passage, stays_around }
import ./timeline { CycleDays, Hours, Repeating, week_position }
import ./travel { JourneyMinutes, Route }
import ./work { Work }

// Any day at all, where an Int would stop at 64 bits.
pub spec data AnyDay { number: Int }

pub spec fn repeat_together(seeker: Seeker, rota: Rota, days: Int) -> Bool {
  seeker.repeats_after(days) and days % rota.cycle_days == 0
}

pub spec fn line_up_within(seeker: Seeker, rota: Rota, limit: Int) -> Bool {
  any days in 1..=limit { repeat_together(seeker, rota, days) }
}

// The combined cycle is the shortest time after which the seeker's life and the rota both repeat.
pub spec fn is_combined_cycle(seeker: Seeker, rota: Rota, days: Int) -> Bool {
  repeat_together(seeker, rota, days) and not line_up_within(seeker, rota, days - 1)
}

pub spec fn always_works(seeker: Seeker, route: Route, rota: Rota, start: Int) -> Bool {
  every day: AnyDay { works_on(seeker, route, rota, start, day.number) }
}

// Every required shift that begins on `day` works, if the rota's first day falls on `start`.
pub spec fn works_on(seeker: Seeker, route: Route, rota: Rota, start: Int, day: Int) -> Bool {
  every shift in rota.shifts {
    if shift.is_required and is_due(rota, start, shift, day) {
      shift_works(seeker, route, rota, start, shift, day)
    }
  }
}

pub spec fn shift_works(
  seeker: Seeker,
  route: Route,
  rota: Rota,
  start: Int,
  shift: Shift,
  day: Int,
) -> Bool {
  opaque

  has_travel(seeker, route, rota, shift, day)
    and keeps_commitments(
      seeker,
      leaves_home(seeker, route, rota, shift, day),
      gets_home(seeker, route, rota, shift, day),
    )
    and spares_sleep(seeker, route, rota, start, shift, day)
    and required_work(seeker, rota, start).keeps_limits(shift, day)
}

pub spec fn required_work(seeker: Seeker, rota: Rota, start: Int) -> Work {
  Work { seeker, shifts: rota.shifts, cycle_days: rota.cycle_days, start }
}

pub spec fn is_due(rota: Rota, start: Int, shift: Shift, day: Int) -> Bool {
  (day - start).floor_mod(rota.cycle_days) == shift.day
}

// `Leg.quickest` has claims of its own, which tie it to the timetable.
pub spec fn minutes_there(route: Route, shift: Shift, day: Int) -> JourneyMinutes? {
  route.there.quickest(:to_work, week_position(shift.hours.start_on(day)))
}

pub spec fn minutes_back(route: Route, shift: Shift, day: Int) -> JourneyMinutes? {
  route.back.quickest(:home, week_position(shift.hours.end_on(day)))
}

// These go by the quicker of bus and walk. `stays_around` has claims of its own too, which tie it
// to the rota.
pub spec fn way_there(seeker: Seeker, route: Route, rota: Rota, shift: Shift, day: Int) -> Passage {
  Passage(
    minutes_there(route, shift, day),
    route.there.walk(),
    stays_around(shift, rota).before,
    seeker.longest_stay,
  )
}

pub spec fn way_back(seeker: Seeker, route: Route, rota: Rota, shift: Shift, day: Int) -> Passage {
  Passage(
    minutes_back(route, shift, day),
    route.back.walk(),
    stays_around(shift, rota).after,
    seeker.longest_stay,
  )
}

// A plan may have the quickest way, or else the bus in place of a walk.
pub spec fn is_way(
  way: Passage,
  quickest: Passage,
  by_bus: JourneyMinutes?,
  stay: StayMinutes?,
) -> Bool {
  way == quickest
    or (quickest is :walk(_) and by_bus is some(minutes) and way == Passage.riding(minutes, stay))
}

pub spec fn are_ways(seeker: Seeker, route: Route, rota: Rota, trip: Trip, day: Int) -> Bool {
  shift = trip.shift
  stays = stays_around(shift, rota)
  is_way(
    trip.there,
    way_there(seeker, route, rota, shift, day),
    minutes_there(route, shift, day),
    stays.before,
  )
    and is_way(
      trip.back,
      way_back(seeker, route, rota, shift, day),
      minutes_back(route, shift, day),
      stays.after,
    )
}

// On each side of the shift there's a journey, or a walk or a stay in place of one.
pub spec fn has_travel(seeker: Seeker, route: Route, rota: Rota, shift: Shift, day: Int) -> Bool {
  way_there(seeker, route, rota, shift, day) is not :no_bus
    and way_back(seeker, route, rota, shift, day) is not :no_bus
}

// A shift's time away from home begins and ends at these two. It counts a stay just as a journey.
pub spec fn leaves_home(seeker: Seeker, route: Route, rota: Rota, shift: Shift, day: Int) -> Int {
  shift.hours.start_on(day) - way_there(seeker, route, rota, shift, day).minutes()
}

pub spec fn gets_home(seeker: Seeker, route: Route, rota: Rota, shift: Shift, day: Int) -> Int {
  shift.hours.end_on(day) + way_back(seeker, route, rota, shift, day).minutes()
}

pub spec fn keeps_commitments(seeker: Seeker, leave: Int, back: Int) -> Bool {
  every commitment in seeker.commitments { commitment.times.avoids(leave, back) }
}

pub spec fn is_away_during(
  seeker: Seeker,
  route: Route,
  rota: Rota,
  shift: Shift,
  day: Int,
  from: Int,
  to: Int,
) -> Bool {
  leaves_home(seeker, route, rota, shift, day) < to
    and from < gets_home(seeker, route, rota, shift, day)
}

// Wherever the shift reaches into a sleep window, there's still room to sleep in that window. A
// night is numbered by the day on which its window opens. `reaches_two_days` shows that it's
// enough, here and below, to look two days each way.
pub spec fn spares_sleep(
  seeker: Seeker,
  route: Route,
  rota: Rota,
  start: Int,
  shift: Shift,
  day: Int,
) -> Bool {
  window = seeker.sleep.window
  every night in day - 2..=day + 2 {
    if is_away_during(
      seeker,
      route,
      rota,
      shift,
      day,
      window.start_on(night),
      window.end_on(night),
    ) {
      has_room_to_sleep(seeker, route, rota, start, night)
    }
  }
}

pub spec fn has_room_to_sleep(
  seeker: Seeker,
  route: Route,
  rota: Rota,
  start: Int,
  night: Int,
) -> Bool {
  sleep = seeker.sleep
  any bedtime in sleep.window.start_on(night)..=sleep.window.end_on(night) - sleep.minutes {
    is_undisturbed(seeker, route, rota, start, night, bedtime, bedtime + sleep.minutes)
  }
}

// The seeker's own commitments leave too little sleep, even without a job.
pub spec fn is_cut_short(seeker: Seeker, night: Int) -> Bool {
  sleep = seeker.sleep
  every bedtime in sleep.window.start_on(night)..=sleep.window.end_on(night) - sleep.minutes {
    not commitments_allow_sleep(seeker, bedtime, bedtime + sleep.minutes)
  }
}

// No waking commitment or required shift takes any of this part of a night.
pub spec fn is_undisturbed(
  seeker: Seeker,
  route: Route,
  rota: Rota,
  start: Int,
  night: Int,
  from: Int,
  to: Int,
) -> Bool {
  commitments_allow_sleep(seeker, from, to)
    and is_off_work(seeker, route, rota, start, night, from, to)
}

pub spec fn commitments_allow_sleep(seeker: Seeker, from: Int, to: Int) -> Bool {
  every commitment in seeker.commitments {
    commitment.allows_sleep or commitment.times.avoids(from, to)
  }
}

pub spec fn is_off_work(
  seeker: Seeker,
  route: Route,
  rota: Rota,
  start: Int,
  night: Int,
  from: Int,
  to: Int,
) -> Bool {
  every day in night - 2..=night + 2 {
    every shift in rota.shifts {
      if shift.is_required and is_due(rota, start, shift, day) {
        not is_away_during(seeker, route, rota, shift, day, from, to)
      }
    }
  }
}

pub proof fn reaches_two_days(
  seeker: Seeker,
  route: Route,
  rota: Rota,
  shift: Shift,
  day: Int,
  window: Hours,
  night: Int,
) {
  require is_away_during(
    seeker,
    route,
    rota,
    shift,
    day,
    window.start_on(night),
    window.end_on(night),
  )

  claim day - 2 <= night <= day + 2
}
