part of freeing

spec data Change { before: Seeker, after: Seeker, old_route: Route, new_route: Route }

spec fn Change.frees_time(self) -> Bool {
  is_no_busier(@after, @before)
    and works_no_more(@after, @before)
    and is_no_stricter(@after, @before)
    and needs_no_more_sleep(@after.sleep, @before.sleep)
    and @after.longest_stay >= @before.longest_stay
    and is_no_slower(@new_route, @old_route)
}

proof fn start_still_works(change: Change, rota: Rota, start: Int) {
  require change.frees_time(), always_works(change.before, change.old_route, rota, start)

  claim always_works(change.after, change.new_route, rota, start)

  prove every day: AnyDay {
    works_on(change.after, change.new_route, rota, start, day.number)
  } by {
    day_still_works(change, rota, start, day.number)
  }
}

proof fn day_still_works(change: Change, rota: Rota, start: Int, day: Int) {
  require change.frees_time(), always_works(change.before, change.old_route, rota, start)

  claim works_on(change.after, change.new_route, rota, start, day)

  Change { before, after, old_route, new_route } = change
  prove every shift in rota.shifts {
    if shift.is_required and is_due(rota, start, shift, day) {
      shift_works(after, new_route, rota, start, shift, day)
    }
  } by {
    sleep_is_still_spared(change, rota, start, shift, day)
    limits_are_still_kept(before, after, rota, start, shift, day)
  }
}

proof fn limits_are_still_kept(
  before: Seeker,
  after: Seeker,
  rota: Rota,
  start: Int,
  shift: Shift,
  day: Int,
) {
  spec then = required_work(before, rota, start)
  spec now = required_work(after, rota, start)

  require works_no_more(after, before), is_no_stricter(after, before), then.keeps_limits(shift, day)

  claim now.keeps_limits(shift, day)

  work.limits_are_still_kept(now, 0, then, shift, day)
}

proof fn sleep_is_still_spared(change: Change, rota: Rota, start: Int, shift: Shift, day: Int) {
  require change.frees_time(), always_works(change.before, change.old_route, rota, start)
  require rota.shifts.has(shift), shift.is_required, is_due(rota, start, shift, day)
  require shift_works(change.before, change.old_route, rota, start, shift, day)

  claim spares_sleep(change.after, change.new_route, rota, start, shift, day)

  Change { before, after, old_route, new_route } = change
  window = after.sleep.window
  prove every night in day - 2..=day + 2 {
    if is_away_during(
      after,
      new_route,
      rota,
      shift,
      day,
      window.start_on(night),
      window.end_on(night),
    ) {
      has_room_to_sleep(after, new_route, rota, start, night)
    }
  } by {
    if window == before.sleep.window {
      room_stays(change, rota, start, night)
    } else {
      // The shift kept out of the old fixed hours, so it can't reach into the trimmed ones.
      old_night = if is_inside(after.sleep, 0, before.sleep) { night } else { night - 1 }
      workable.reaches_two_days(before, old_route, rota, shift, day, before.sleep.window, old_night)
    }
  }
}

proof fn room_stays(change: Change, rota: Rota, start: Int, night: Int) {
  require change.frees_time(), always_works(change.before, change.old_route, rota, start)
  require change.after.sleep.window == change.before.sleep.window
  require has_room_to_sleep(change.before, change.old_route, rota, start, night)

  claim has_room_to_sleep(change.after, change.new_route, rota, start, night)

  Change { before, after, old_route, new_route } = change
  sleep = before.sleep
  prove every bedtime in sleep.window.start_on(night)..=sleep.window.end_on(night) - sleep.minutes {
    if is_undisturbed(before, old_route, rota, start, night, bedtime, bedtime + sleep.minutes) {
      is_undisturbed(after, new_route, rota, start, night, bedtime, bedtime + after.sleep.minutes)
    }
  }
}

proof fn same_bus_still_serves(
  before: Timetable,
  after: Timetable,
  direction: Direction,
  at: MinuteOfWeek,
  took: Int,
) {
  require is_as_good(after, before), Leg.by_bus(before).allows(direction, at, took)

  claim Leg.by_bus(after).quickest(direction, at) is some(takes) and takes <= took

  prove every had in before.buses {
    every bus in after.buses {
      if bus.departs == had.departs
          and bus.ride <= had.ride
          and before.gets_through_on(
            had,
            direction,
            if direction is :home { at } else { at - took },
            took,
          ) {
        Leg.by_bus(after).quickest(direction, at) is some(takes) and takes <= took
      }
    }
  } by {
    saved = match direction {
      :to_work => before.walk_to_stop - after.walk_to_stop
      :home => had.ride - bus.ride + before.walk_from_stop - after.walk_from_stop
    }

    prove Leg.by_bus(after).allows(direction, at, took - saved)
  }
}
