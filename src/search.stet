// Searches for the best-paid optional shifts, and for times to sleep between them. Neither search
// is proved, so planning.stet only takes its answer as a proposal.
import ./placement { Placement, Trip }
import ./posting { Shift }
import ./search/with_limits
import ./search/without_limits
import ./timeline { Span }

// The optional trips that might be made before one night's sleep, and the times that it could take.
// The first of those is the earliest.
pub data Waking { trips: List<Trip>, sleeps: List<Span> } where sleeps.size > 0

pub data Proposal {
  // The index of the sleep to take on each night of one combined cycle, or of a few.
  sleeps: List<Int>,
  // The only optional shifts that may be counted, or none if any that fit between the sleeps may.
  // Each has the remainder of its day, divided by the number of those nights.
  shortlist: Set<(Int, Shift)>?,
}

pub fn Proposal.allows(self, trip: Trip) -> Bool {
  @shortlist is not some(shifts) or shifts.has((trip.day.floor_mod(@sleeps.size), trip.shift))
}

// `cycle` has each night of a combined cycle, from `first_night`. The proposal covers the fewest
// cycles that pay best, or just one if that would be over `max_cycles`.
pub fn propose(
  placement: Placement,
  cycle: [Waking],
  first_night: Int,
  max_cycles: Int,
) -> Proposal {
  require cycle.size > 0

  claim result.sleeps.size % cycle.size == 0
    and result.sleeps.size <= max(max_cycles, 1) * cycle.size

  if placement.seeker.has_limits() {
    with_limits.choose_shifts(placement.workload(), cycle, first_night, max_cycles)
  } else {
    Proposal { sleeps: without_limits.choose_sleeps(cycle, max_cycles), shortlist: none }
  }
}
