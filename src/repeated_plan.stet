// A plan describes one cycle. This proves that someone who follows it again and again, for any
// number of turns, comes to no harm.
import ./placement { Placement, Trip, are_apart }
import ./plan { Plan }
import ./seeker { Seeker }
import ./timeline { week_position }
import ./workable { are_ways, has_travel, is_due, keeps_commitments, repeat_together }

part proofs/repeated_plan

pub proof fn no_two_shifts_ever_overlap(
  plan: Plan,
  first: Int,
  first_turn: Int,
  second: Int,
  second_turn: Int,
) {
  require are_apart(plan.trips, plan.days)
  require 0 <= first < plan.trips.size, 0 <= second < plan.trips.size
  require first != second or first_turn != second_turn

  claim ends_before(plan, plan.trips[first], first_turn, plan.trips[second], second_turn)
    or ends_before(plan, plan.trips[second], second_turn, plan.trips[first], first_turn)
}

pub spec fn ends_before(plan: Plan, trip: Trip, turn: Int, other: Trip, other_turn: Int) -> Bool {
  trip.shift.hours.end_on(trip.day + turn * plan.days)
    <= other.shift.hours.start_on(other.day + other_turn * plan.days)
}

// A shift's time away begins with a real journey, which may be a walk, or else as an earlier
// required shift of the same cycle ends. So a run of stays always goes back to a journey, even the
// first time. Going home is the same.
pub proof fn nobody_is_stranded(plan: Plan, placement: Placement, trip: Trip) {
  spec begins = trip.shift.hours.start_on(trip.day)
  spec ends = trip.shift.hours.end_on(trip.day)

  require plan.is_safe(placement), plan.is_complete(placement), plan.trips.has(trip)
  require repeat_together(placement.seeker, placement.rota, plan.days)

  claim trip.away.start <= begins and ends <= trip.away.end
  claim placement.route.there.allows(:to_work, week_position(begins), begins - trip.away.start)
    or (trip.there is :walk(minutes)
      and placement.route.there.walk() == minutes
      and trip.away.start == begins - minutes)
    or any other in plan.trips {
      other.shift.is_required and other.shift.hours.end_on(other.day) == trip.away.start
    }

  claim placement.route.back.allows(:home, week_position(ends), trip.away.end - ends)
    or (trip.back is :walk(minutes)
      and placement.route.back.walk() == minutes
      and trip.away.end == ends + minutes)
    or any other in plan.trips {
      other.shift.is_required and other.shift.hours.start_on(other.day) == trip.away.end
    }

  turn = trip.day - trip.shift.day
  prove every shift in placement.rota.shifts {
    if shift.is_required {
      any other in plan.trips { other.shift == shift and other.day == turn + shift.day }
    }
  } by {
    prove is_due(placement.rota, plan.start, shift, turn + shift.day)
  }
}

pub proof fn every_shift_can_be_worked_again(
  plan: Plan,
  placement: Placement,
  trip: Trip,
  turn: Int,
) {
  spec day = trip.day + turn * plan.days
  spec seeker = placement.seeker
  spec route = placement.route
  spec rota = placement.rota

  require plan.is_safe(placement), repeat_together(seeker, rota, plan.days)
  require plan.trips.has(trip)

  claim is_due(rota, plan.start, trip.shift, day)
    and has_travel(seeker, route, rota, trip.shift, day)
  claim are_ways(seeker, route, rota, trip, day)
  claim keeps_commitments(
    seeker,
    trip.shift.hours.start_on(day) - trip.there.minutes(),
    trip.shift.hours.end_on(day) + trip.back.minutes(),
  )

  workable.shift_repeats(seeker, route, rota, plan.start, plan.days, turn, trip)
}

// The sleep is that of any night of the cycle, `turns` cycles after the trip's own, or before it.
pub proof fn no_shift_ever_takes_sleep(
  plan: Plan,
  placement: Placement,
  trip: Trip,
  night: Int,
  turns: Int,
) {
  spec later = turns * plan.days * 1440

  require plan.is_safe(placement), repeat_together(placement.seeker, placement.rota, plan.days)
  require plan.trips.has(trip), 0 <= night < plan.days

  claim plan.sleeps[night].end + later <= trip.away.start
    or trip.away.end <= plan.sleeps[night].start + later
}

// The limits are measured on `plan.work`. It leaves out no minute of a counted shift, in any turn.
pub proof fn every_counted_minute_is_measured(
  plan: Plan,
  seeker: Seeker,
  trip: Trip,
  turn: Int,
  minute: Int,
) {
  spec day = trip.day + turn * plan.days
  spec begins = trip.shift.hours.start_on(day)

  require plan.trips.has(trip), begins <= minute < trip.shift.hours.end_on(day)

  claim plan.work(seeker).has(:all, minute)
  claim if minute >= begins + trip.shift.unpaid_minutes { plan.work(seeker).has(:paid, minute) }

  shift = trip.as_required(plan.days)
  prove plan.work(seeker).shifts.has(shift) and plan.work(seeker).is_due(shift, day)
}

pub proof fn no_working_day_is_ever_too_long(plan: Plan, seeker: Seeker, trip: Trip, turn: Int) {
  require plan.keeps_limits(seeker), seeker.repeats_after(plan.days), plan.trips.has(trip)

  claim plan.work(seeker).keeps_day(trip.shift, trip.day + turn * plan.days)

  limits_hold_again(plan, seeker, trip, trip.day + turn * plan.days)
}

// `week` is the first minute of any Monday. Only other work alone can take it past the limit.
pub proof fn no_week_is_ever_too_long(plan: Plan, seeker: Seeker, week: Int, limit: Int) {
  spec end = week + 7 * 1440

  require plan.keeps_limits(seeker), seeker.repeats_after(plan.days)
  require week_position(week) == 0, seeker.longest_week is some(given) and given == limit

  claim plan.work(seeker).minutes(:paid, week, end) == 0
    or plan.work(seeker).minutes(:other, week, end) + plan.work(seeker).minutes(:paid, week, end)
      <= limit

  week_so_far_is_short(plan, seeker, week, end, limit)
}
