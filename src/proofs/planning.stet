part of planning

proof fn required_trip_is_safe(placement: Placement, trip: Trip, sleeps: [Span]) {
  require always_works(placement.seeker, placement.route, placement.rota, placement.start)
  require placement.is_due_by_quickest_ways(trip),
    trip.shift.is_required,
    are_sleep_choices(placement, sleeps)

  claim is_available(placement, trip) and keeps_clear(trip, sleeps)
}

proof fn job_cuts_no_night_short(placement: Placement, night: Int) {
  spec seeker = placement.seeker

  require always_works(seeker, placement.route, placement.rota, placement.start)

  claim workable.has_room_to_sleep(seeker, placement.route, placement.rota, placement.start, night)
    == not is_cut_short(seeker, night)
}

proof fn sleep_choice_repeats(
  placement: Placement,
  days: Int,
  night: Int,
  sleep: Span,
  later: Span,
) {
  require repeat_together(placement.seeker, placement.rota, days)
  require is_sleep_choice(placement, night, sleep)
  require later.start == sleep.start + days * 1440, later.end == sleep.end + days * 1440

  claim is_sleep_choice(placement, night + days, later)

  Placement { seeker, route, rota, start, .. } = placement
  workable.night_repeats(seeker, route, rota, start, days, night, sleep.start, sleep.end)
}

// Shifts that are apart on the rota are apart on whichever days they fall.
proof fn rota_keeps_apart(placement: Placement, trip: Trip, other: Trip, days: CycleDays) {
  spec cycle_days = placement.rota.cycle_days

  require days % cycle_days == 0,
    placement.is_due_by_quickest_ways(trip),
    placement.is_due_by_quickest_ways(other)
  require trip.shift.is_apart_from(trip.shift.day, other.shift, other.shift.day, cycle_days)

  claim trip.is_apart_from(other, days) and other.is_apart_from(trip, days)

  gap = other.shift.hours.start_on(other.day) - trip.shift.hours.start_on(trip.day)
  on_rota = other.shift.hours.start_on(other.shift.day) - trip.shift.hours.start_on(trip.shift.day)
  prove gap.floor_mod(cycle_days * 1440) == on_rota.floor_mod(cycle_days * 1440)
  multiples.keeps_margins(
    gap,
    cycle_days * 1440,
    days * 1440,
    trip.shift.hours.minutes,
    other.shift.hours.minutes,
  )
  posting.apart_both_ways(trip.shift, trip.day, other.shift, other.day, days)
}

proof fn required_trips_are_apart(placement: Placement, trips: [Trip], days: CycleDays) {
  require days % placement.rota.cycle_days == 0
  require every trip in trips {
    placement.is_due_by_quickest_ways(trip)
      and trip.shift.is_required
      and placement.start <= trip.day < placement.start + days
  }

  require has_no_repeats(trips)

  claim are_apart(trips, days)

  prove every trip in trips {
    every other in trips {
      if trip.day != other.day or trip.shift != other.shift { trip.is_apart_from(other, days) }
    }
  } by {
    if trip.shift != other.shift {
      // No rota can be double-booked.
      posting.required_shifts_are_apart(placement.rota, trip.shift, other.shift)
      rota_keeps_apart(placement, trip, other, days)
    }
  }
}

spec fn minutes_after(cut: Span, trip: Trip, days: CycleDays) -> Int {
  (trip.shift.hours.start_on(trip.day) - cut.end).floor_mod(days * 1440)
}

// No shift crosses the sleep at which the cycle is cut open, so the last can't run into the first.
proof fn cut_keeps_apart(
  placement: Placement,
  sleeps: [Span],
  trip: Trip,
  later: Trip,
  days: CycleDays,
) {
  require days >= 7,
    sleeps.size == night_count(days),
    sleeps_repeat(sleeps, days),
    are_sleep_choices(placement, sleeps)
  require placement.is_due_by_quickest_ways(later),
    keeps_clear(later, sleeps),
    placement.start <= later.day < placement.start + days
  require minutes_after(sleeps[0], trip, days) + trip.shift.hours.minutes
    <= minutes_after(sleeps[0], later, days)

  claim trip.is_apart_from(later, days) and later.is_apart_from(trip, days)

  prove minutes_after(sleeps[0], later, days) + later.shift.hours.minutes <= days * 1440

  // The gap between the two is the same wherever the cycle is cut.
  gap = later.shift.hours.start_on(later.day) - trip.shift.hours.start_on(trip.day)
  prove gap.floor_mod(days * 1440)
    == minutes_after(sleeps[0], later, days) - minutes_after(sleeps[0], trip, days)
}
