part of plan

proof fn required_trip_is_safe(placement: Placement, trip: Trip, sleeps: [Span]) {
  require always_works(placement.seeker, placement.route, placement.rota, placement.start)
  require placement.has(trip), trip.shift.is_required, are_sleep_choices(placement, sleeps)

  claim is_available(placement, trip) and keeps_clear(trip, sleeps)
}

proof fn sleep_choice_repeats(
  placement: Placement,
  days: Int,
  night: Int,
  sleep: Span,
  later: Span,
) {
  require repeat_together(placement.seeker, placement.rota, days)
  require is_sleep_choice(placement, night, sleep)
  require later.start == sleep.start + days * 1440, later.end == sleep.end + days * 1440

  claim is_sleep_choice(placement, night + days, later)

  Placement { seeker, route, rota, start } = placement
  workable.night_repeats(seeker, route, rota, start, days, night, sleep.start, sleep.end)
}
