// A plan is made with the quicker of bus and walk on each journey, but the seeker would rather
// ride. This puts them on each slower bus that does no harm.
part of plan

import ../night { Night, within_reach }
import ../seeker { Sleep }
import ../travel { Direction }

// Taking one bus only leaves less room for the others, so a walk that's kept is needed in the end.
pub fn Plan.take_harmless_buses(edit self, placement: Placement) {
  proved require @is_ready_for_buses(placement)
  claim @is_ready_for_buses(placement) and @grew_from(old self) and @needs_every_walk(placement)

  if placement.route.there.walk() is none and placement.route.back.walk() is none { return }

  // A journey that's saved by staying on site mustn't use up the room for one that's made.
  journeys = @journeys()
  for index in 0..@trips.size {
    if journeys[index].is_made(:to_work) { @try_bus(placement, index, :to_work) }
    if journeys[index].is_made(:home) { @try_bus(placement, index, :home) }
  }

  for index in 0..@trips.size {
    // A walk that was needed when its turn came still is.
    invariant every done in 0..index {
      @needs_walk(placement, done, :to_work) and @needs_walk(placement, done, :home)
    }

    @try_bus(placement, index, :to_work)
    @try_bus(placement, index, :home)
  }
}

pub spec fn Plan.needs_every_walk(self, placement: Placement) -> Bool {
  every index in 0..@trips.size {
    @needs_walk(placement, index, :to_work) and @needs_walk(placement, index, :home)
  }
}

// If the trip has a walk that way, there's no bus, or taking that one bus would make it clash.
pub spec fn Plan.needs_walk(self, placement: Placement, index: Int, direction: Direction) -> Bool {
  opaque

  if not (0 <= index < @trips.size) { return true }
  trip = @trips[index]
  way = placement.slower_way(trip, direction) else return true
  hours = trip.shift.hours
  match direction {
    :to_work =>
      @rules_out(placement.seeker, hours.start_on(trip.day) - way.minutes(), trip.away.end)
    :home => @rules_out(placement.seeker, trip.away.start, hours.end_on(trip.day) + way.minutes())
  }
}

// Being away for this time too would take a minute from a commitment, or leave too little sleep.
pub spec fn Plan.rules_out(self, seeker: Seeker, leave: Int, back: Int) -> Bool {
  not keeps_commitments(seeker, leave, back)
    or any night in night_at(@start, 0)..night_at(@start, night_count(@days)) {
      @leaves_no_sleep(seeker, night, leave, back)
    }
}

pub spec fn Plan.leaves_no_sleep(self, seeker: Seeker, night: Int, leave: Int, back: Int) -> Bool {
  Sleep { window, minutes } = seeker.sleep
  leave < window.end_on(night)
    and window.start_on(night) < back
    and every bedtime in window.start_on(night)..=window.end_on(night) - minutes {
      not @allows_sleep(seeker, bedtime, bedtime + minutes)
        or (leave < bedtime + minutes and bedtime < back)
    }
}

// No waking commitment takes any of this time, nor any trip of this cycle or those on either side.
pub spec fn Plan.allows_sleep(self, seeker: Seeker, from: Int, to: Int) -> Bool {
  commitments_allow_sleep(seeker, from, to)
    and @is_at_home(-@days, from, to)
    and @is_at_home(0, from, to)
    and @is_at_home(@days, from, to)
}

pub spec fn Plan.is_at_home(self, later: Int, from: Int, to: Int) -> Bool {
  every trip in @trips {
    trip.away.end + later * 1440 <= from or to <= trip.away.start + later * 1440
  }
}

fn Plan.try_bus(edit self, placement: Placement, index: Int, direction: Direction) {
  proved require @is_ready_for_buses(placement)
  claim @is_ready_for_buses(placement)
    and @grew_from(old self)
    and @needs_walk(placement, index, direction)
  claim every at in 0..@trips.size {
    every way: Direction {
      if (old self).needs_walk(placement, at, way) { @needs_walk(placement, at, way) }
    }
  } by {
    walk_is_still_needed(self, old self, placement, at, way)
  }

  riding = placement.by_bus(@trips[index], direction) else return
  if placement.broken_commitments(riding).is_empty() and @make_room(placement, riding) {
    @trips[index] = riding
  }
}

// Moves each sleep that's in the trip's way. Returns false if one has nowhere to go.
fn Plan.make_room(edit self, placement: Placement, trip: Trip) -> Bool {
  proved require @is_ready_for_buses(placement),
    placement.is_due_by_allowed_ways(trip),
    @start <= trip.day < @start + @days
  claim @is_ready_for_buses(placement) and identical(self, Plan { ..old self, sleeps: @sleeps })
  claim if result {
    keeps_clear(trip, @sleeps)
  } else {
    @rules_out(placement.seeker, trip.away.start, trip.away.end)
  }

  first = trip.day - reach - first_night(@start)
  for index in first..first + within_reach {
    invariant every done in first..index { not @sleeps[done].overlaps(trip.away) }

    if @sleeps[index].overlaps(trip.away) {
      sleep = @sleep_around(placement, first_night(@start) + index, trip.away) else return false
      @move_sleep(placement, index, sleep)
    }
  }

  true
}

// Returns the night's earliest sleep that's clear of `away`, and of every counted shift.
fn Plan.sleep_around(self, placement: Placement, night: Int, away: Span) -> Span? {
  spec need = placement.seeker.sleep

  proved require @is_ready_for_buses(placement)
  claim if result is some(sleep) {
    is_full_sleep(placement.seeker, night, sleep)
      and @allows_sleep(placement.seeker, sleep.start, sleep.end)
      and not sleep.overlaps(away)
  }

  claim if result is none
      and away.start < need.window.end_on(night)
      and need.window.start_on(night) < away.end {
    @leaves_no_sleep(placement.seeker, night, away.start, away.end)
  }

  seeker = placement.seeker
  window = seeker.sleep.window.on(night)
  at_work = [away] + @away_near(night, -@days) + @away_near(night, 0) + @away_near(night, @days)
  Night { seeker, window, at_work }.first_free(window.start, seeker.sleep.minutes)
}

// Lists the time away that could reach a night, when the plan is followed this many days later.
fn Plan.away_near(self, night: Int, later: Int) -> List<Span> {
  proved require @is_in_order()
  claim every away in result {
    any trip in @trips { is_later(away, later, trip.away) }
  }

  claim every trip in @trips {
    if night - reach <= trip.day + later <= night + reach {
      any away in result { is_later(away, later, trip.away) }
    }
  }

  first = @trips_before(night - later - reach)
  end = @trips_before(night - later + reach + 1)
  @trips[first..end].map(trip => trip.away.days_later(later))
}

fn Plan.trips_before(self, day: Int) -> Int {
  proved require @is_in_order()
  claim 0 <= result <= @trips.size
    and every at, trip in @trips { (at < result) == (trip.day < day) }

  @trips.partition_point(trip => trip.day < day)
}

// The nights at each end of the cycle are listed twice. The two are at least a week apart.
fn Plan.move_sleep(edit self, placement: Placement, index: Int, sleep: Span) {
  proved require @is_ready_for_buses(placement), 0 <= index < @sleeps.size
  proved require is_full_sleep(placement.seeker, night_at(@start, index), sleep)
  proved require @allows_sleep(placement.seeker, sleep.start, sleep.end)
  claim @is_ready_for_buses(placement) and identical(self, Plan { ..old self, sleeps: @sleeps })
  claim @sleeps[index] == sleep and every other in 0..@sleeps.size {
    if 0 < (other - index).abs() < 7 { @sleeps[other] == (old @sleeps)[other] }
  }

  proof workable.commitments_repeat(placement.seeker, -@days, sleep.start, sleep.end)
  proof workable.commitments_repeat(placement.seeker, @days, sleep.start, sleep.end)
  @sleeps[index] = sleep
  if index >= @days { @sleeps[index - @days] = sleep.days_later(-@days) }
  if index + @days < @sleeps.size { @sleeps[index + @days] = sleep.days_later(@days) }
}
