part of repeated_plan

import ../work

proof fn limits_hold_again(plan: Plan, seeker: Seeker, trip: Trip, day: Int) {
  require plan.keeps_limits(seeker), seeker.repeats_after(plan.days), plan.trips.has(trip)
  require (day - trip.day) % plan.days == 0

  claim plan.work(seeker).keeps_limits(trip.shift, day)

  work.limits_repeat(plan.work(seeker), 0, day - trip.day, trip.shift, trip.day)
}

proof fn paid_minute_is_within_limit(plan: Plan, seeker: Seeker, minute: Int, limit: Int) {
  spec all = plan.work(seeker)

  require plan.keeps_limits(seeker), seeker.repeats_after(plan.days), all.has(:paid, minute)
  require seeker.longest_week is some(given) and given == limit

  claim all.total(minute - week_position(minute), minute + 1) <= limit

  prove every day in minute.floor_div(1440) - 1..=minute.floor_div(1440) {
    every trip in plan.trips {
      if all.is_due(trip.as_required(plan.days), day) { all.keeps_week(trip.shift, day) }
    }
  } by {
    limits_hold_again(plan, seeker, trip, day)
  }
}

proof fn week_so_far_is_short(plan: Plan, seeker: Seeker, week: Int, until: Int, limit: Int) {
  spec all = plan.work(seeker)

  require plan.keeps_limits(seeker), seeker.repeats_after(plan.days)
  require week_position(week) == 0, week <= until <= week + 7 * 1440
  require seeker.longest_week is some(given) and given == limit
  decreases until - week

  claim all.minutes(:paid, week, until) == 0 or all.total(week, until) <= limit

  if week < until {
    week_so_far_is_short(plan, seeker, week, until - 1, limit)
    if all.has(:paid, until - 1) { paid_minute_is_within_limit(plan, seeker, until - 1, limit) }
  }
}
