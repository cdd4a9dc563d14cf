// Shows that nothing changes when a shift is moved by a whole number of the seeker's cycles.
part of workable

pub proof fn one_cycle_is_enough(seeker: Seeker, route: Route, rota: Rota, start: Int, days: Int) {
  require days > 0, seeker.repeats_after(days), days % rota.cycle_days == 0

  claim always_works(seeker, route, rota, start)
    == every day in start..start + days { works_on(seeker, route, rota, start, day) }

  if every day in start..start + days { works_on(seeker, route, rota, start, day) } {
    prove every day: AnyDay { works_on(seeker, route, rota, start, day.number) } by {
      first = start + (day.number - start).floor_mod(days)
      moved = day.number - first
      day_repeats(seeker, route, rota, Move { start, new_start: start, days: moved }, first)
    }
  }
}

proof fn repeats_again(seeker: Seeker, days: Int, multiple: Int) {
  require days > 0, seeker.repeats_after(days), multiple % days == 0

  claim seeker.repeats_after(multiple)
}

pub proof fn repeat_together_again(seeker: Seeker, rota: Rota, days: Int, multiple: Int) {
  require days > 0, repeat_together(seeker, rota, days), multiple % days == 0

  claim repeat_together(seeker, rota, multiple)
}

// Compares a rota that began on `start` with how it is `days` later, had it begun on `new_start`.
spec data Move { start: Int, new_start: Int, days: Int }

spec fn Move.lines_up(self, seeker: Seeker, rota: Rota) -> Bool {
  seeker.repeats_after(@days) and (@start + @days - @new_start) % rota.cycle_days == 0
}

proof fn day_repeats(seeker: Seeker, route: Route, rota: Rota, move: Move, day: Int) {
  require move.lines_up(seeker, rota), works_on(seeker, route, rota, move.start, day)

  claim works_on(seeker, route, rota, move.new_start, day + move.days)
  prove every shift in rota.shifts {
    if shift.is_required and is_due(rota, move.new_start, shift, day + move.days) {
      shift_works(seeker, route, rota, move.new_start, shift, day + move.days)
    }
  } by {
    commitments_repeat(
      seeker,
      move.days,
      leaves_home(seeker, route, rota, shift, day),
      gets_home(seeker, route, rota, shift, day),
    )
    spared_sleep_repeats(seeker, route, rota, move, shift, day)
    work.limits_repeat(
      required_work(seeker, rota, move.start),
      move.new_start,
      move.days,
      shift,
      day,
    )
  }
}

proof fn trip_repeats(
  seeker: Seeker,
  route: Route,
  rota: Rota,
  move: Move,
  shift: Shift,
  day: Int,
) {
  spec later = day + move.days

  require move.lines_up(seeker, rota)

  claim is_due(rota, move.new_start, shift, later) == is_due(rota, move.start, shift, day)
  claim has_travel(seeker, route, rota, shift, later) == has_travel(seeker, route, rota, shift, day)
  claim leaves_home(seeker, route, rota, shift, later)
    == leaves_home(seeker, route, rota, shift, day) + move.days * 1440
  claim gets_home(seeker, route, rota, shift, later)
    == gets_home(seeker, route, rota, shift, day) + move.days * 1440
}

proof fn gap_repeats(times: Repeating, days: Int, from: Int, to: Int) {
  require days % times.cycle_days == 0, times.avoids(from, to)

  claim times.avoids(from + days * 1440, to + days * 1440)

  prove every minute in from + days * 1440..to + days * 1440 { not times.covers(minute) } by {
    prove not times.covers(minute - days * 1440)
  }
}

pub proof fn commitments_repeat(seeker: Seeker, days: Int, from: Int, to: Int) {
  spec minutes = days * 1440

  require seeker.repeats_after(days)

  claim if keeps_commitments(seeker, from, to) {
    keeps_commitments(seeker, from + minutes, to + minutes)
  }

  claim if commitments_allow_sleep(seeker, from, to) {
    commitments_allow_sleep(seeker, from + minutes, to + minutes)
  }

  prove every commitment in seeker.commitments {
    if commitment.times.avoids(from, to) { commitment.times.avoids(from + minutes, to + minutes) }
  } by {
    gap_repeats(commitment.times, days, from, to)
  }
}

proof fn spared_sleep_repeats(
  seeker: Seeker,
  route: Route,
  rota: Rota,
  move: Move,
  shift: Shift,
  day: Int,
) {
  spec later = day + move.days

  require move.lines_up(seeker, rota), spares_sleep(seeker, route, rota, move.start, shift, day)

  claim spares_sleep(seeker, route, rota, move.new_start, shift, later)
  window = seeker.sleep.window
  prove every night in later - 2..=later + 2 {
    if is_away_during(
      seeker,
      route,
      rota,
      shift,
      later,
      window.start_on(night),
      window.end_on(night),
    ) {
      has_room_to_sleep(seeker, route, rota, move.new_start, night)
    }
  } by {
    room_repeats(seeker, route, rota, move, night - move.days)
  }
}

proof fn room_repeats(seeker: Seeker, route: Route, rota: Rota, move: Move, night: Int) {
  require move.lines_up(seeker, rota), has_room_to_sleep(seeker, route, rota, move.start, night)

  claim has_room_to_sleep(seeker, route, rota, move.new_start, night + move.days)

  sleep = seeker.sleep
  prove every bedtime in sleep.window.start_on(night)..=sleep.window.end_on(night) - sleep.minutes {
    if is_undisturbed(seeker, route, rota, move.start, night, bedtime, bedtime + sleep.minutes) {
      has_room_to_sleep(seeker, route, rota, move.new_start, night + move.days)
    }
  } by {
    sleep_repeats(seeker, route, rota, move, night, bedtime, bedtime + sleep.minutes)
  }
}

proof fn sleep_repeats(
  seeker: Seeker,
  route: Route,
  rota: Rota,
  move: Move,
  night: Int,
  from: Int,
  to: Int,
) {
  spec later = night + move.days
  spec minutes = move.days * 1440

  require move.lines_up(seeker, rota),
    is_undisturbed(seeker, route, rota, move.start, night, from, to)

  claim is_undisturbed(seeker, route, rota, move.new_start, later, from + minutes, to + minutes)
  commitments_repeat(seeker, move.days, from, to)
  time_off_repeats(seeker, route, rota, move, night, from, to)
}

proof fn time_off_repeats(
  seeker: Seeker,
  route: Route,
  rota: Rota,
  move: Move,
  night: Int,
  from: Int,
  to: Int,
) {
  spec later = night + move.days
  spec minutes = move.days * 1440

  require move.lines_up(seeker, rota), is_off_work(seeker, route, rota, move.start, night, from, to)

  claim is_off_work(seeker, route, rota, move.new_start, later, from + minutes, to + minutes)
  prove every day in later - 2..=later + 2 {
    every shift in rota.shifts {
      if shift.is_required and is_due(rota, move.new_start, shift, day) {
        not is_away_during(seeker, route, rota, shift, day, from + minutes, to + minutes)
      }
    }
  } by {
    trip_repeats(seeker, route, rota, move, shift, day - move.days)
  }
}

pub proof fn night_repeats(
  seeker: Seeker,
  route: Route,
  rota: Rota,
  start: Int,
  days: Int,
  night: Int,
  from: Int,
  to: Int,
) {
  spec minutes = days * 1440

  require repeat_together(seeker, rota, days)

  claim if commitments_allow_sleep(seeker, from, to) {
    commitments_allow_sleep(seeker, from + minutes, to + minutes)
  }

  claim if is_off_work(seeker, route, rota, start, night, from, to) {
    is_off_work(seeker, route, rota, start, night + days, from + minutes, to + minutes)
  }

  claim has_room_to_sleep(seeker, route, rota, start, night + days)
    == has_room_to_sleep(seeker, route, rota, start, night)

  move = Move { start, new_start: start, days }
  commitments_repeat(seeker, days, from, to)
  if is_off_work(seeker, route, rota, start, night, from, to) {
    time_off_repeats(seeker, route, rota, move, night, from, to)
  }

  if has_room_to_sleep(seeker, route, rota, start, night) {
    room_repeats(seeker, route, rota, move, night)
  }

  if has_room_to_sleep(seeker, route, rota, start, night + days) {
    room_repeats(seeker, route, rota, Move { ..move, days: -days }, night + days)
  }
}

pub proof fn shift_repeats(
  seeker: Seeker,
  route: Route,
  rota: Rota,
  start: Int,
  days: Int,
  turns: Int,
  trip: Trip,
) {
  spec shift = trip.shift
  spec day = trip.day
  spec later = day + turns * days
  spec minutes = turns * days * 1440

  require days > 0, repeat_together(seeker, rota, days)

  claim is_due(rota, start, shift, later) == is_due(rota, start, shift, day)
  claim has_travel(seeker, route, rota, shift, later) == has_travel(seeker, route, rota, shift, day)
  claim are_ways(seeker, route, rota, trip, later) == are_ways(seeker, route, rota, trip, day)
  claim if keeps_commitments(seeker, trip.away.start, trip.away.end) {
    keeps_commitments(seeker, trip.away.start + minutes, trip.away.end + minutes)
  }

  commitments_repeat(seeker, turns * days, trip.away.start, trip.away.end)
}
