// Freeing up time never turns a fit into a clash.
import ./posting { Posting, Rota, Shift }
import ./seeker { Seeker, Sleep }
import ./timeline { CycleDays, MinuteOfWeek }
import ./travel { Direction, JourneyMinutes, Leg, Route, Timetable }
import ./verdict { assess }
import ./work { AnyMinute, is_no_stricter, is_other_work }
import ./workable {
  AnyDay, always_works, has_room_to_sleep, is_away_during, is_due, is_undisturbed, line_up_within,
  required_work, shift_works, spares_sleep, works_on,
}

part proofs/freeing

pub proof fn a_fit_never_becomes_a_miss(
  before: Seeker,
  after: Seeker,
  posting: Posting,
  max_cycle_days: CycleDays,
) {
  require is_as_free(after, before)

  claim if assess(before, posting, max_cycle_days) returns :fit(_) {
    if assess(after, posting, max_cycle_days) returns verdict {
      // A commitment that's made rarer can make the combined cycle too long to check.
      verdict is :fit(_)
        or (verdict is :unchecked(:cycle_longer_than(_))
          and not line_up_within(after, posting.rota, max_cycle_days)
          and not adds_no_cycle(after, before))
    }
  }

  if before.routes.get(posting.site) is some(old_route)
      and after.routes.get(posting.site) is some(new_route) {
    prove every start: Int {
      if always_works(before, old_route, posting.rota, start) {
        always_works(after, new_route, posting.rota, start)
      }
    } by {
      start_still_works(Change { before, after, old_route, new_route }, posting.rota, start)
    }
  }
}

pub proof fn dropping_commitments_frees_time(before: Seeker, after: Seeker) {
  require after.sleep == before.sleep, after.longest_stay == before.longest_stay
  require identical(after.routes, before.routes), is_no_stricter(after, before)
  require every commitment in after.commitments { before.commitments.has(commitment) }

  claim is_as_free(after, before) and adds_no_cycle(after, before)
}

pub proof fn no_longer_calling_it_work_frees_time(before: Seeker, after: Seeker) {
  require after.sleep == before.sleep, after.longest_stay == before.longest_stay
  require identical(after.routes, before.routes), is_no_stricter(after, before)
  require every kept in after.commitments {
    any had in before.commitments {
      kept.times == had.times
        and kept.allows_sleep == had.allows_sleep
        and (kept.work is none or kept.work == had.work)
    }
  }

  claim is_as_free(after, before) and adds_no_cycle(after, before)
}

// `is_no_slower` goes by the journeys that the program finds. This ties it to what the seeker
// gives.
pub proof fn quicker_travel_is_no_slower(before: Leg, after: Leg, direction: Direction) {
  require is_as_quick(after, before)

  claim is_no_slower_leg(after, before, direction)

  if before is :by_bus(then) and after is :by_bus(now) {
    prove every at: MinuteOfWeek {
      if before.quickest(direction, at) is some(took) {
        after.quickest(direction, at) is some(takes) and takes <= took
      }
    } by {
      if before.quickest(direction, at) is some(took) {
        same_bus_still_serves(then, now, direction, at, took)
      }
    }
  }
}

pub spec fn is_as_quick(after: Leg, before: Leg) -> Bool {
  match (after, before) {
    (:anytime(takes), :anytime(took)) => takes <= took
    (:by_bus(now), :by_bus(then)) => is_as_good(now, then)
    else => false
  }
}

// Every bus still leaves when it did, and there may be more. No walk or ride is any longer, and
// no offer to walk is taken back.
pub spec fn is_as_good(after: Timetable, before: Timetable) -> Bool {
  after.walk_to_stop <= before.walk_to_stop
    and after.walk_from_stop <= before.walk_from_stop
    and after.longest_journey >= before.longest_journey
    and is_no_longer(after.walk_all_the_way, before.walk_all_the_way)
    and every had in before.buses {
      any bus in after.buses { bus.departs == had.departs and bus.ride <= had.ride }
    }
}

pub spec fn is_as_free(after: Seeker, before: Seeker) -> Bool {
  is_no_busier(after, before)
    and works_no_more(after, before)
    and is_no_stricter(after, before)
    and needs_no_more_sleep(after.sleep, before.sleep)
    and after.longest_stay >= before.longest_stay
    and every site, route in before.routes {
      after.routes.get(site) is some(new_route) and is_no_slower(new_route, route)
    }
}

pub spec fn adds_no_cycle(after: Seeker, before: Seeker) -> Bool {
  every kept in after.commitments {
    any had in before.commitments { had.times.cycle_days == kept.times.cycle_days }
  }
}

// Commitments may be dropped, shortened, split or made rarer, so long as they take no new minute.
pub spec fn is_no_busier(after: Seeker, before: Seeker) -> Bool {
  every minute: AnyMinute { is_no_busier_at(after, before, minute.number) }
}

pub spec fn is_no_busier_at(after: Seeker, before: Seeker, minute: Int) -> Bool {
  every kept in after.commitments {
    if kept.times.covers(minute) {
      any had in before.commitments {
        had.times.covers(minute) and (kept.allows_sleep or not had.allows_sleep)
      }
    }
  }
}

// No minute becomes other work that wasn't.
pub spec fn works_no_more(after: Seeker, before: Seeker) -> Bool {
  every minute: AnyMinute {
    if is_other_work(after, minute.number) { is_other_work(before, minute.number) }
  }
}

// Either no more is needed in the same window, or fixed hours are trimmed at either end. Trimming
// may move their start past midnight, and so onto the next day.
pub spec fn needs_no_more_sleep(after: Sleep, before: Sleep) -> Bool {
  if after.window == before.window { return after.minutes <= before.minutes }
  before.minutes == before.window.minutes
    and (is_inside(after, 0, before) or is_inside(after, 1, before))
}

pub spec fn is_inside(after: Sleep, day: Int, before: Sleep) -> Bool {
  before.window.start_on(0) <= after.window.start_on(day)
    and after.window.end_on(day) <= before.window.end_on(0)
}

pub spec fn is_no_slower(after: Route, before: Route) -> Bool {
  is_no_slower_leg(after.there, before.there, :to_work)
    and is_no_slower_leg(after.back, before.back, :home)
}

pub spec fn is_no_slower_leg(after: Leg, before: Leg, direction: Direction) -> Bool {
  every at: MinuteOfWeek {
    is_no_longer(fewest_minutes(after, direction, at), fewest_minutes(before, direction, at))
  }
}

// By bus or on foot, whichever is quicker.
pub spec fn fewest_minutes(leg: Leg, direction: Direction, at: MinuteOfWeek) -> JourneyMinutes? {
  walk = leg.walk() else return leg.quickest(direction, at)
  min(leg.quickest(direction, at) else walk, walk)
}

// None means that there's no way at all.
pub spec fn is_no_longer(after: JourneyMinutes?, before: JourneyMinutes?) -> Bool {
  if before is some(took) { after is some(takes) and takes <= took }
}
