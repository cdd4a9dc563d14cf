// Proves that a fit only sends the seeker on walks that they offered, and that those do no harm.
// plan/bus_or_walk.stet chooses them.
import ../placement { Placement }
import ../plan { Plan }
import ../posting { Posting }
import ../seeker { Seeker }
import ../stay { Passage }
import ../timeline { CycleDays, Span }
import ../travel { JourneyMinutes, Leg, Route }
import ../verdict { assess }
import ../workable { keeps_commitments, minutes_back, minutes_there }

pub proof fn every_walk_was_offered(seeker: Seeker, posting: Posting, max_cycle_days: CycleDays) {
  claim if assess(seeker, posting, max_cycle_days) returns :fit(fit) {
    seeker.routes.get(posting.site) is some(route) and are_offered(fit.plan, route)
  }
}

pub spec fn are_offered(plan: Plan, route: Route) -> Bool {
  every trip in plan.trips {
    is_offered(trip.there, route.there, minutes_there(route, trip.shift, trip.day))
      and is_offered(trip.back, route.back, minutes_back(route, trip.shift, trip.day))
  }
}

// A walk is the one that's given for its way, and only replaces a bus that's slower.
pub spec fn is_offered(way: Passage, leg: Leg, by_bus: JourneyMinutes?) -> Bool {
  :walk(on_foot) = way else return true
  leg is :by_bus(timetable)
    and timetable.walk_all_the_way == on_foot
    and if by_bus is some(minutes) { on_foot < minutes }
}

pub proof fn no_walk_takes_protected_time(
  seeker: Seeker,
  posting: Posting,
  max_cycle_days: CycleDays,
) {
  claim if assess(seeker, posting, max_cycle_days) returns :fit(fit) {
    are_harmless(fit.plan.walks(), fit.plan, seeker)
  }

  if assess(seeker, posting, max_cycle_days) returns :fit(fit)
      and seeker.routes.get(posting.site) is some(route) {
    safe_plan_has_harmless_walks(fit.plan, Placement(seeker, route, posting.rota, fit.plan.start))
  }
}

proof fn safe_plan_has_harmless_walks(plan: Plan, placement: Placement) {
  claim if plan.is_safe(placement) { are_harmless(plan.walks(), plan, placement.seeker) }
}

pub spec fn are_harmless(walks: [Span], plan: Plan, seeker: Seeker) -> Bool {
  every walk in walks {
    keeps_commitments(seeker, walk.start, walk.end)
      and every sleep in plan.sleeps { sleep.end <= walk.start or walk.end <= sleep.start }
  }
}
