// Decides which shifts count for a job that fits, and which hours are kept for sleep.
import ./best_paid { Waking }
import ./placement { Placement, Trip, are_apart, has_no_repeats }
import ./posting
import ./proofs/multiples
import ./seeker { Seeker }
import ./shortlist { Shortlist }
import ./timeline { CycleDays, Span, day_minutes }
import ./workable {
  always_works, commitments_allow_sleep, has_travel, is_cut_short, is_due, keeps_commitments,
  repeat_together,
}
import ./work { Work }
import ./workload { Workload }

part riding, proofs/plan, proofs/riding

// One combined cycle of a job, or a few, which then repeat.
pub data Plan {
  start: Int,
  days: CycleDays,
  // The shifts that count, in order.
  trips: List<Trip>,
  // The protected sleep of every night that those could reach, from two before `start` to two after
  // the last day. On a night that's too short without the job, it's the whole window.
  sleeps: List<Span>,
}

pub fn Plan.paid_minutes(self) -> Int { best_paid.paid_minutes(@trips) }

pub fn Plan.optional_minutes(self) -> Int {
  best_paid.paid_minutes(@trips.filter(trip => not trip.shift.is_required))
}

// Lists the times at which the seeker walks all the way, in order. It leaves out the walks that
// they save by staying on site, but they always have to get to the very first shift.
pub fn Plan.walks(self) -> List<Span> {
  claim every walk in result {
    any trip in @trips {
      (trip.there is :walk(_)
          and walk.start == trip.away.start
          and walk.end == trip.shift.hours.start_on(trip.day))
        or (trip.back is :walk(_)
          and walk.start == trip.shift.hours.end_on(trip.day)
          and walk.end == trip.away.end)
    }
  }

  stays = @stays_on_site()
  var walks = List<Span>()
  for index, trip in @trips {
    if trip.there is :walk(_) and (index == 0 or not stays[index - 1]) {
      walks.push(Span { start: trip.away.start, end: trip.hours().start })
    }

    if trip.back is :walk(_) and not stays[index] {
      walks.push(Span { start: trip.hours().end, end: trip.away.end })
    }
  }

  walks
}

// Says of each shift whether the seeker stays on site until the next. A stay that replaces a
// journey reaches to the nearest required shift, past any optional ones.
pub fn Plan.stays_on_site(self) -> List<Bool> {
  var stays = List.filled_by(@trips.size, index => @is_too_close_to_next(index))
  var is_staying = false
  for index, trip in @trips {
    is_staying = trip.back is :stay(_) or (is_staying and not trip.shift.is_required)
    if is_staying { stays[index] = true }
  }

  var has_stayed = false
  for index, trip in reverse @trips {
    has_stayed = trip.there is :stay(_) or (has_stayed and not trip.shift.is_required)
    if has_stayed { stays[index - 1] = true }
  }

  stays
}

// Returns true if there isn't time to go home before the next shift, which may be in the next
// cycle.
fn Plan.is_too_close_to_next(self, index: Int) -> Bool {
  next = if index + 1 < @trips.size {
    @trips[index + 1].away
  } else {
    @trips[0].away.days_later(@days)
  }

  next.start < @trips[index].away.end
}

pub spec fn Plan.is_safe(self, placement: Placement) -> Bool {
  @start == placement.start
    and @sleeps.size == @days + 4
    and sleeps_repeat(@sleeps, @days)
    and (every index, sleep in @sleeps {
      is_protected_sleep(placement.seeker, @start - 2 + index, sleep)
    })
    and every trip in @trips {
      @start <= trip.day < @start + @days
        and is_available(placement, trip)
        and keeps_clear(trip, @sleeps)
    }
}

pub spec fn Plan.is_in_order(self) -> Bool {
  every index, trip in @trips {
    every before in 0..index { @trips[before].day <= trip.day }
  }
}

// The seeker's other work, and every counted shift, cycle after cycle.
pub spec fn Plan.work(self, seeker: Seeker) -> Work {
  Work { seeker, shifts: @trips.map(trip => trip.as_required(@days)), cycle_days: @days, start: 0 }
}

pub spec fn Plan.keeps_limits(self, seeker: Seeker) -> Bool {
  every trip in @trips { @work(seeker).keeps_limits(trip.shift, trip.day) }
}

// The search for optional shifts isn't proved, so this measures its answer afresh.
pub fn Plan.is_within_limits(self, seeker: Seeker) -> Bool {
  claim result == @keeps_limits(seeker)

  if not seeker.has_limits() { return true }
  shifts = @trips.map(trip => trip.as_required(@days))
  workload = Workload(seeker, shifts, @days, 0)
  @trips.all(trip => workload.keeps_limits(trip.shift, trip.day))
}

// No required shift of the cycle is left out.
pub spec fn Plan.is_complete(self, placement: Placement) -> Bool {
  every day in @start..@start + @days {
    every shift in placement.rota.shifts {
      if shift.is_required and is_due(placement.rota, @start, shift, day) {
        any trip in @trips { trip.shift == shift and trip.day == day }
      }
    }
  }
}

// The nights past the end of the cycle are slept just as its first ones are.
pub spec fn sleeps_repeat(sleeps: [Span], days: Int) -> Bool {
  every index in max(days, 0)..sleeps.size {
    sleeps[index].start == sleeps[index - max(days, 0)].start + days * 1440
      and sleeps[index].end == sleeps[index - max(days, 0)].end + days * 1440
  }
}

// The trip is on the rota, has a journey or a stay on each side, and takes no minute from a
// commitment.
pub spec fn is_available(placement: Placement, trip: Trip) -> Bool {
  placement.allows(trip)
    and has_travel(placement.seeker, placement.route, placement.rota, trip.shift, trip.day)
    and keeps_commitments(placement.seeker, trip.away.start, trip.away.end)
}

pub spec fn keeps_clear(trip: Trip, sleeps: [Span]) -> Bool {
  every sleep in sleeps { sleep.end <= trip.away.start or trip.away.end <= sleep.start }
}

// A night that's cut short keeps its whole window. Every other has a sleep that can be slept.
pub spec fn is_protected_sleep(seeker: Seeker, night: Int, sleep: Span) -> Bool {
  if is_cut_short(seeker, night) {
    is_whole_window(seeker, night, sleep)
  } else {
    is_full_sleep(seeker, night, sleep)
  }
}

pub spec fn is_whole_window(seeker: Seeker, night: Int, sleep: Span) -> Bool {
  window = seeker.sleep.window
  sleep.start == window.start_on(night) and sleep.end == window.end_on(night)
}

// It's all that's needed, with no commitment to break it.
pub spec fn is_full_sleep(seeker: Seeker, night: Int, sleep: Span) -> Bool {
  need = seeker.sleep
  need.window.start_on(night) <= sleep.start
    and sleep.end <= need.window.end_on(night)
    and sleep.end - sleep.start == need.minutes
    and commitments_allow_sleep(seeker, sleep.start, sleep.end)
}

// Counts the required shifts, and the best-paid choice of optional ones. That may take several
// cycles to repeat, but if they'd last over `max_days`, it makes do with one. The plan is only safe
// if the placement has no clashes.
pub fn best_plan(placement: Placement, cycle_days: CycleDays, max_days: CycleDays) -> Plan {
  proved require repeat_together(placement.seeker, placement.rota, cycle_days)
  proved require cycle_days <= max_days

  claim result.start == placement.start and result.days <= max_days
  claim repeat_together(placement.seeker, placement.rota, result.days)
  claim if always_works(placement.seeker, placement.route, placement.rota, placement.start) {
    result.is_safe(placement)
  }

  claim result.is_complete(placement)
  claim are_apart(result.trips, result.days) and result.is_in_order()

  start = placement.start
  (days, sleeps, shortlist) = best_sleeps(placement, cycle_days, max_days)
  prove every night in start - 2..start + days + 2 {
    if always_works(placement.seeker, placement.route, placement.rota, start) {
      workable.has_room_to_sleep(placement.seeker, placement.route, placement.rota, start, night)
        == not is_cut_short(placement.seeker, night)
    }
  } by {
    job_cuts_no_night_short(placement, night)
  }

  offered = optional_trips(placement, start, days).filter(
    trip => is_clear_of_sleep(placement, trip, sleeps)
      and (shortlist is not some(list) or list.has(trip))
  )

  // The cycle's last shift may overlap its first, so it's cut open at a sleep, which none crosses.
  chosen = best_paid.choose_trips(
    offered,
    trip => (trip.hours().start - sleeps[0].end).floor_mod(days * day_minutes),
  )
  required = placement.trips(start, days, is_required: true)
  prove every trip in required {
    if always_works(placement.seeker, placement.route, placement.rota, start) {
      is_available(placement, trip) and keeps_clear(trip, sleeps)
    }
  } by {
    required_trip_is_safe(placement, trip, sleeps)
  }

  prove are_apart(required, days) by { required_trips_are_apart(placement, required, days) }
  prove every trip in chosen {
    every other in required {
      trip.is_apart_from(other, days) and other.is_apart_from(trip, days)
    }
  } by {
    rota_keeps_apart(placement, trip, other, days)
  }

  prove every index, trip in chosen {
    every before in 0..index {
      trip.is_apart_from(chosen[before], days) and chosen[before].is_apart_from(trip, days)
    }
  } by {
    cut_keeps_apart(placement, sleeps, trip, chosen[before], days)
  }

  var trips = required + chosen
  prove are_apart(trips, days)
  trips.sort_by(trip => trip.hours().start)
  Plan { start, days, trips, sleeps }
}

// `sleeps` begins two nights before the start. Only five of them are near enough to matter.
fn is_clear_of_sleep(placement: Placement, trip: Trip, sleeps: [Span]) -> Bool {
  claim if result and placement.has(trip) and are_sleep_choices(placement, sleeps) {
    keeps_clear(trip, sleeps)
  }

  first = trip.day - placement.start
  sleeps[first..first + 5].all(sleep => not sleep.overlaps(trip.away))
}

// Lists the optional shifts on these days that only sleep, or each other, could rule out.
fn optional_trips(placement: Placement, first_day: Int, days: Int) -> List<Trip> {
  claim every trip in result {
    placement.has(trip)
      and is_available(placement, trip)
      and first_day <= trip.day < first_day + days
      and trip.shift.avoids_required(placement.rota.shifts, placement.rota.cycle_days)
  }

  rota = placement.rota
  if rota.shifts.all(shift => shift.is_required) { return [] }
  placement.trips(first_day, days, is_required: false).filter(trip => {
    placement.broken_commitments(trip).is_empty()
      and placement.missing_buses(trip).is_empty()
      and not trip.shift.overlaps_required(rota.shifts, rota.cycle_days)
  })
}

// Returns the days after which the plan will repeat, and its sleeps. If the seeker has limits, they
// come with the only optional shifts that may be counted.
fn best_sleeps(
  placement: Placement,
  cycle_days: CycleDays,
  max_days: CycleDays,
) -> (CycleDays, List<Span>, Shortlist?) {
  proved require repeat_together(placement.seeker, placement.rota, cycle_days)
  proved require cycle_days <= max_days

  claim result.0 <= max_days and repeat_together(placement.seeker, placement.rota, result.0)
  claim result.1.size == result.0 + 4 and sleeps_repeat(result.1, result.0)
  claim are_sleep_choices(placement, result.1)

  nights =
    List.filled_by(cycle_days, index => waking_before(placement, placement.start - 2 + index))
  max_cycles = max_days / cycle_days
  shortlist = if placement.seeker.has_limits() {
    some(Shortlist(placement.workload(), nights, placement.start - 2, max_cycles))
  } else {
    none
  }

  chosen = shortlist?.sleeps else best_paid.choose_sleeps(nights, max_cycles)
  days: CycleDays = chosen.size
  cycle = List.filled_by(days, index => {
    nights[index % cycle_days].sleeps[chosen[index]].days_later(index - index % cycle_days)
  })

  prove repeat_together(placement.seeker, placement.rota, days) by {
    workable.repeat_together_again(placement.seeker, placement.rota, cycle_days, days)
  }

  prove every index, sleep in cycle {
    is_sleep_choice(placement, placement.start - 2 + index, sleep)
  } by {
    first = index % cycle_days
    workable.repeat_together_again(placement.seeker, placement.rota, cycle_days, index - first)
    sleep_choice_repeats(
      placement,
      index - first,
      placement.start - 2 + first,
      nights[first].sleeps[chosen[index]],
      sleep,
    )
  }

  next = List.filled_by(4, index => cycle[index].days_later(days))
  prove every index, sleep in next {
    is_sleep_choice(placement, placement.start - 2 + days + index, sleep)
  } by {
    sleep_choice_repeats(placement, days, placement.start - 2 + index, cycle[index], sleep)
  }

  (days, cycle + next, shortlist)
}

// Sleeping later than need be only helps if it makes room for a shift beforehand. So the times
// worth trying are the earliest, and the earliest after each optional shift.
fn waking_before(placement: Placement, day: Int) -> Waking {
  claim every sleep in result.sleeps { is_sleep_choice(placement, day, sleep) }

  trips = optional_trips(placement, day - 1, 3)
  night = placement.night(day)
  needed = placement.seeker.sleep.minutes

  // If the seeker's own commitments leave too little, the job may take none of what's left.
  earliest = night.first_free(night.window.start, needed)
    else return Waking { trips, sleeps: [night.window] }
  var sleeps: List<Span> = [earliest]
  for trip in trips {
    if night.first_free(trip.away.end, needed) is some(sleep) { sleeps.push_unique(sleep) }
  }

  Waking { trips, sleeps }
}

spec fn is_sleep_choice(placement: Placement, night: Int, sleep: Span) -> Bool {
  Placement { seeker, route, rota, start, .. } = placement
  if workable.has_room_to_sleep(seeker, route, rota, start, night) {
    is_full_sleep(seeker, night, sleep)
      and workable.is_off_work(seeker, route, rota, start, night, sleep.start, sleep.end)
  } else {
    is_whole_window(seeker, night, sleep)
  }
}

spec fn are_sleep_choices(placement: Placement, sleeps: [Span]) -> Bool {
  every index, sleep in sleeps {
    is_sleep_choice(placement, placement.start - 2 + index, sleep)
  }
}
