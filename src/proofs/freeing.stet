part of freeing

spec data Change { before: Seeker, after: Seeker, old_route: Route, new_route: Route }

spec fn Change.frees_time(self) -> Bool {
  is_no_busier(@after, @before)
    and needs_no_more_sleep(@after.sleep, @before.sleep)
    and is_no_slower(@new_route, @old_route)
}

proof fn start_still_works(change: Change, rota: Rota, start: Int) {
  require change.frees_time(), always_works(change.before, change.old_route, rota, start)

  claim always_works(change.after, change.new_route, rota, start)

  prove every day: AnyDay {
    works_on(change.after, change.new_route, rota, start, day.number)
  } by {
    day_still_works(change, rota, start, day.number)
  }
}

proof fn day_still_works(change: Change, rota: Rota, start: Int, day: Int) {
  require change.frees_time(), always_works(change.before, change.old_route, rota, start)

  claim works_on(change.after, change.new_route, rota, start, day)

  Change { before, after, old_route, new_route } = change
  workable.works_on_any(before, old_route, rota, start, AnyDay { number: day })
  prove every shift in rota.shifts {
    if shift.is_required and is_due(rota, start, shift, day) {
      shift_works(after, new_route, rota, start, shift, day)
    }
  } by {
    prove shift_works(before, old_route, rota, start, shift, day)
    trip_is_no_longer(change, shift, day)
    gap_stays_free(change, leaves_home(old_route, shift, day), gets_home(old_route, shift, day))
    sleep_is_still_spared(change, rota, start, shift, day)
  }
}

proof fn trip_is_no_longer(change: Change, shift: Shift, day: Int) {
  require change.frees_time(), has_travel(change.old_route, shift, day)

  claim has_travel(change.new_route, shift, day)
  claim leaves_home(change.new_route, shift, day) >= leaves_home(change.old_route, shift, day)
  claim gets_home(change.new_route, shift, day) <= gets_home(change.old_route, shift, day)
}

proof fn gap_stays_free(change: Change, from: Int, to: Int) {
  require change.frees_time()

  claim if keeps_commitments(change.before, from, to) { keeps_commitments(change.after, from, to) }
  claim if commitments_allow_sleep(change.before, from, to) {
    commitments_allow_sleep(change.after, from, to)
  }

  prove every minute in from..to { is_no_busier_at(change.after, change.before, minute) } by {
    minute_stays_free(change, AnyMinute { number: minute })
  }
}

proof fn minute_stays_free(change: Change, minute: AnyMinute) {
  require change.frees_time()

  claim is_no_busier_at(change.after, change.before, minute.number)
}

proof fn sleep_is_still_spared(change: Change, rota: Rota, start: Int, shift: Shift, day: Int) {
  require change.frees_time(), always_works(change.before, change.old_route, rota, start)
  require rota.shifts.has(shift), shift.is_required, is_due(rota, start, shift, day)
  require shift_works(change.before, change.old_route, rota, start, shift, day)

  claim spares_sleep(change.after, change.new_route, rota, start, shift, day)

  Change { before, after, old_route, new_route } = change
  window = after.sleep.window
  trip_is_no_longer(change, shift, day)
  prove every night in day - 2..=day + 2 {
    if is_away_during(new_route, shift, day, window.start_on(night), window.end_on(night)) {
      has_room_to_sleep(after, new_route, rota, start, night)
    }
  } by {
    if window == before.sleep.window {
      room_stays(change, rota, start, night)
    } else {
      // The shift kept out of the old fixed hours, so it can't reach into the trimmed ones.
      old_night = if is_inside(after.sleep, 0, before.sleep) { night } else { night - 1 }
      workable.reaches_two_days(old_route, shift, day, before.sleep.window, old_night)
      prove has_room_to_sleep(before, old_route, rota, start, old_night)
    }
  }
}

proof fn room_stays(change: Change, rota: Rota, start: Int, night: Int) {
  require change.frees_time(), always_works(change.before, change.old_route, rota, start)
  require change.after.sleep.window == change.before.sleep.window
  require has_room_to_sleep(change.before, change.old_route, rota, start, night)

  claim has_room_to_sleep(change.after, change.new_route, rota, start, night)

  Change { before, after, old_route, new_route } = change
  sleep = before.sleep
  prove every bedtime in sleep.window.start_on(night)..=sleep.window.end_on(night) - sleep.minutes {
    if is_undisturbed(before, old_route, rota, start, night, bedtime, bedtime + sleep.minutes) {
      is_undisturbed(after, new_route, rota, start, night, bedtime, bedtime + after.sleep.minutes)
    }
  } by {
    stays_undisturbed(change, rota, start, night, bedtime, bedtime + after.sleep.minutes)
  }
}

proof fn stays_undisturbed(change: Change, rota: Rota, start: Int, night: Int, from: Int, to: Int) {
  require change.frees_time(), always_works(change.before, change.old_route, rota, start)
  require is_undisturbed(change.before, change.old_route, rota, start, night, from, to)

  claim is_undisturbed(change.after, change.new_route, rota, start, night, from, to)

  gap_stays_free(change, from, to)
  prove every day in night - 2..=night + 2 {
    every shift in rota.shifts {
      if shift.is_required and is_due(rota, start, shift, day) {
        not is_away_during(change.new_route, shift, day, from, to)
      }
    }
  } by {
    workable.works_on_any(change.before, change.old_route, rota, start, AnyDay { number: day })
    prove shift_works(change.before, change.old_route, rota, start, shift, day)
    trip_is_no_longer(change, shift, day)
  }
}
