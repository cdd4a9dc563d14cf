part of plan

import ../workable { repeat_together }

// Taking buses needs more of a plan than `is_safe`. It finds trips by their order, and it moves a
// sleep for every cycle at once, so the plan has to last for whole combined cycles.
pub spec fn Plan.is_ready_for_buses(self, placement: Placement) -> Bool {
  @is_safe(placement)
    and @is_in_order()
    and repeat_together(placement.seeker, placement.rota, @days)
}

// It has the same shifts, and only its walks may have changed, to something slower.
pub spec fn Plan.grew_from(self, before: Plan) -> Bool {
  @start == before.start
    and @days == before.days
    and @trips.size == before.trips.size
    and every index in 0..@trips.size { has_grown(@trips[index], before.trips[index]) }
}

pub spec fn has_grown(trip: Trip, before: Trip) -> Bool {
  trip.shift == before.shift
    and trip.day == before.day
    and trip.away.start <= before.away.start
    and before.away.end <= trip.away.end
    and (if trip.there is :walk(_) { before.there is :walk(_) })
    and if trip.back is :walk(_) { before.back is :walk(_) }
}

spec fn is_later(span: Span, days: Int, first: Span) -> Bool {
  span.start == first.start + days * 1440 and span.end == first.end + days * 1440
}

proof fn walk_is_still_needed(
  plan: Plan,
  before: Plan,
  placement: Placement,
  index: Int,
  direction: Direction,
) {
  require plan.grew_from(before), 0 <= index < plan.trips.size

  claim if before.needs_walk(placement, index, direction) {
    plan.needs_walk(placement, index, direction)
  }
}
