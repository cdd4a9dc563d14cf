// The shifts that count for a job that fits, and the hours that are kept for sleep. planning.stet
// makes a plan.
import ./night { reach }
import ./placement { Trip, paid_minutes }
import ./timeline { CycleDays, Span }

part plan/safety, plan/journeys, plan/bus_or_walk, proofs/bus_or_walk

// One combined cycle of a job, or a few, which then repeat.
pub data Plan {
  start: Int,
  days: CycleDays,
  // The shifts that count, in order.
  trips: List<Trip>,
  // The protected sleep of every night that those could reach, from `first_night(start)`. On a
  // night that's too short without the job, it's the whole window.
  sleeps: List<Span>,
}

// `sleeps` has `reach` nights more at each end than the plan has days. They repeat nights from its
// other end.
pub const extra_nights = 2 * reach

pub fn first_night(start: Int) -> Int { start - reach }

pub fn Plan.paid_minutes(self) -> Int { paid_minutes(@trips) }

pub fn Plan.optional_minutes(self) -> Int {
  paid_minutes(@trips.filter(trip => not trip.shift.is_required))
}
