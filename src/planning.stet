// Decides which shifts count for a job that fits, and which hours are kept for sleep.
import ./best_paid { choose_trips }
import ./night { reach, within_reach }
import ./placement { Placement, Trip, are_apart, has_no_repeats }
import ./plan {
  Plan, extra_nights, first_night, is_available, is_full_sleep, is_whole_window, keeps_clear,
  night_at, night_count, sleeps_repeat,
}
import ./posting
import ./proofs/multiples
import ./search { Proposal, Waking, propose }
import ./timeline { CycleDays, Span, day_minutes }
import ./workable { always_works, is_cut_short, repeat_together }

part proofs/planning

// Counts the required shifts, and the best-paid choice of optional ones. That may take several
// cycles to repeat, but if they'd last over `max_cycle_days`, it makes do with one. The plan is
// only safe if the placement has no clashes.
pub fn best_plan(placement: Placement, cycle_days: CycleDays, max_cycle_days: CycleDays) -> Plan {
  proved require repeat_together(placement.seeker, placement.rota, cycle_days)
  proved require cycle_days <= max_cycle_days

  claim result.start == placement.start and result.days <= max_cycle_days
  claim repeat_together(placement.seeker, placement.rota, result.days)
  claim if always_works(placement.seeker, placement.route, placement.rota, placement.start) {
    result.is_safe(placement)
  }

  claim result.is_complete(placement)
  claim are_apart(result.trips, result.days) and result.is_in_order()

  start = placement.start
  nights = List.filled_by(cycle_days, index => waking_before(placement, first_night(start) + index))
  proposal = propose(placement, nights, first_night(start), max_cycle_days / cycle_days)
  days: CycleDays = proposal.sleeps.size
  sleeps = lay_out_sleeps(placement, nights, proposal.sleeps)
  prove every night in night_at(start, 0)..night_at(start, night_count(days)) {
    if always_works(placement.seeker, placement.route, placement.rota, start) {
      workable.has_room_to_sleep(placement.seeker, placement.route, placement.rota, start, night)
        == not is_cut_short(placement.seeker, night)
    }
  } by {
    job_cuts_no_night_short(placement, night)
  }

  chosen = choose_between_sleeps(placement, proposal, sleeps, days)
  required = placement.trips(start, days, is_required: true)
  prove every trip in required {
    if always_works(placement.seeker, placement.route, placement.rota, start) {
      is_available(placement, trip) and keeps_clear(trip, sleeps)
    }
  } by {
    required_trip_is_safe(placement, trip, sleeps)
  }

  prove are_apart(required, days) by { required_trips_are_apart(placement, required, days) }
  prove every trip in chosen {
    every other in required {
      trip.is_apart_from(other, days) and other.is_apart_from(trip, days)
    }
  } by {
    rota_keeps_apart(placement, trip, other, days)
  }

  var trips = required + chosen
  prove are_apart(trips, days)
  trips.sort_by(trip => trip.hours().start)
  Plan { start, days, trips, sleeps }
}

// Chooses the optional shifts that count, once the sleeps are fixed. A search with limits has
// chosen them already, but nothing is proved of its shortlist. So that goes through the same proved
// steps, which also drop the second copy of a shift that's on the rota twice.
fn choose_between_sleeps(
  placement: Placement,
  proposal: Proposal,
  sleeps: [Span],
  days: CycleDays,
) -> List<Trip> {
  proved require repeat_together(placement.seeker, placement.rota, days)
  proved require sleeps.size == night_count(days), sleeps_repeat(sleeps, days)
  proved require are_sleep_choices(placement, sleeps)

  claim every trip in result {
    is_open(placement, trip)
      and keeps_clear(trip, sleeps)
      and placement.start <= trip.day < placement.start + days
  }

  claim are_apart(result, days)

  offered = optional_trips(placement, placement.start, days)
    .filter(trip => is_clear_of_sleep(placement, trip, sleeps) and proposal.allows(trip))

  // The cycle's last shift may overlap its first, so it's cut open at a sleep, which none crosses.
  chosen = choose_trips(
    offered,
    trip => (trip.hours().start - sleeps[0].end).floor_mod(days * day_minutes),
  )
  prove every index, trip in chosen {
    every before in 0..index {
      trip.is_apart_from(chosen[before], days) and chosen[before].is_apart_from(trip, days)
    }
  } by {
    cut_keeps_apart(placement, sleeps, trip, chosen[before], days)
  }

  chosen
}

// Only the sleeps within reach of the trip's day can matter.
fn is_clear_of_sleep(placement: Placement, trip: Trip, sleeps: [Span]) -> Bool {
  claim if result
      and placement.is_due_by_quickest_ways(trip)
      and are_sleep_choices(placement, sleeps) {
    keeps_clear(trip, sleeps)
  }

  first = trip.day - reach - first_night(placement.start)
  sleeps[first..first + within_reach].all(sleep => not sleep.overlaps(trip.away))
}

// Lists the optional shifts on these days that only sleep, or each other, could rule out.
fn optional_trips(placement: Placement, first_day: Int, days: Int) -> List<Trip> {
  claim every trip in result {
    is_open(placement, trip) and first_day <= trip.day < first_day + days
  }

  rota = placement.rota
  if rota.shifts.all(shift => shift.is_required) { return [] }
  placement.trips(first_day, days, is_required: false).filter(trip => {
    placement.broken_commitments(trip).is_empty()
      and placement.missing_buses(trip).is_empty()
      and not trip.shift.overlaps_required(rota.shifts, rota.cycle_days)
  })
}

// Gives a plan's `sleeps`, from the index of the one that's `chosen` for each of its nights. It
// takes `nights` so as to free them, since a long cycle's are large.
fn lay_out_sleeps(placement: Placement, take nights: List<Waking>, chosen: [Int]) -> List<Span> {
  proved require repeat_together(placement.seeker, placement.rota, nights.size)
  proved require repeat_together(placement.seeker, placement.rota, chosen.size)
  proved require every index, night in nights {
    every sleep in night.sleeps {
      is_sleep_choice(placement, night_at(placement.start, index), sleep)
    }
  }

  claim result.size == night_count(chosen.size) and sleeps_repeat(result, chosen.size)
  claim are_sleep_choices(placement, result)

  cycle_days: CycleDays = nights.size
  days: CycleDays = chosen.size
  cycle = List.filled_by(days, index => {
    nights[index % cycle_days].sleeps[chosen[index]].days_later(index - index % cycle_days)
  })

  prove every index, sleep in cycle {
    is_sleep_choice(placement, night_at(placement.start, index), sleep)
  } by {
    first = index % cycle_days
    sleep_choice_repeats(
      placement,
      index - first,
      night_at(placement.start, first),
      nights[first].sleeps[chosen[index]],
      sleep,
    )
  }

  next = List.filled_by(extra_nights, index => cycle[index].days_later(days))
  prove every index, sleep in next {
    is_sleep_choice(placement, night_at(placement.start, days + index), sleep)
  } by {
    sleep_choice_repeats(placement, days, night_at(placement.start, index), cycle[index], sleep)
  }

  cycle + next
}

// Sleeping later than need be only helps if it makes room for a shift beforehand. So the times
// worth trying are the earliest, and the earliest after each optional shift.
fn waking_before(placement: Placement, day: Int) -> Waking {
  claim every sleep in result.sleeps { is_sleep_choice(placement, day, sleep) }

  // A shift between last night's sleep and this one begins on this day, or on one next to it.
  trips = optional_trips(placement, day - 1, 3)
  night = placement.night(day)
  needed = placement.seeker.sleep.minutes

  // If the seeker's own commitments leave too little, the job may take none of what's left.
  earliest = night.first_free(night.window.start, needed)
    else return Waking { trips, sleeps: [night.window] }
  var sleeps: List<Span> = [earliest]
  for trip in trips {
    if night.first_free(trip.away.end, needed) is some(sleep) { sleeps.push_unique(sleep) }
  }

  Waking { trips, sleeps }
}

// Only sleep, or another optional shift, could rule the trip out.
spec fn is_open(placement: Placement, trip: Trip) -> Bool {
  placement.is_due_by_quickest_ways(trip)
    and is_available(placement, trip)
    and trip.shift.avoids_required(placement.rota.shifts, placement.rota.cycle_days)
}

spec fn is_sleep_choice(placement: Placement, night: Int, sleep: Span) -> Bool {
  Placement { seeker, route, rota, start, .. } = placement
  if workable.has_room_to_sleep(seeker, route, rota, start, night) {
    is_full_sleep(seeker, night, sleep)
      and workable.is_off_work(seeker, route, rota, start, night, sleep.start, sleep.end)
  } else {
    is_whole_window(seeker, night, sleep)
  }
}

spec fn are_sleep_choices(placement: Placement, sleeps: [Span]) -> Bool {
  every index, sleep in sleeps {
    is_sleep_choice(placement, night_at(placement.start, index), sleep)
  }
}
