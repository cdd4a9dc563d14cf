// Lays a rota over a seeker's life from one starting day, and finds what clashes.
import ./posting { Rota, Shift }
import ./seeker { Seeker }
import ./timeline { CycleDays, Span, minute_of_week }
import ./travel { Direction, NearestBuses, Route }
import ./workable { has_travel, is_due, keeps_commitments, leaves_home, gets_home, works_on }

// The rota's first day falls on the day `start`.
pub data Placement { seeker: read Seeker, route: read Route, rota: read Rota, start: Int }

// One shift on one date. `away` runs from leaving home to getting back. Where there's no bus, it
// leaves that journey out, so that whatever else is wrong with the shift can still be found.
pub data Trip { shift: Shift, day: Int, away: Span }

pub fn Trip.hours(self) -> Span { @shift.hours.on(@day) }

pub spec fn Trip.follows(self, route: Route) -> Bool {
  @away.start == leaves_home(route, @shift, @day) and @away.end == gets_home(route, @shift, @day)
}

pub type Obstacle = no_bus(Direction, NearestBuses?) | commitment(name: Text, time: Span)

// A required shift that can't be worked, and why.
pub data Clash { trip: Trip, obstacles: List<Obstacle> }

fn plan_trip(route: Route, shift: Shift, day: Int) -> Trip {
  claim result.shift == shift and result.day == day and result.follows(route)

  hours = shift.hours.on(day)
  there = route.there.quickest(:to_work, minute_of_week(hours.start)) else 0
  back = route.back.quickest(:home, minute_of_week(hours.end)) else 0
  Trip { shift, day, away: Span { start: hours.start - there, end: hours.end + back } }
}

// Lists the required shifts, or else the optional ones, that begin on these days.
pub fn Placement.trips(self, first_day: Int, days: Int, is_required: Bool) -> List<Trip> {
  claim every trip in result {
    @has(trip)
      and trip.shift.is_required == is_required
      and first_day <= trip.day < first_day + days
  }

  claim every day in first_day..first_day + days {
    every shift in @rota.shifts {
      if shift.is_required == is_required and is_due(@rota, @start, shift, day) {
        any trip in result { trip.shift == shift and trip.day == day }
      }
    }
  }

  var trips = List<Trip>()
  for day in first_day..first_day + days {
    rota_day = (day - @start).floor_mod(@rota.cycle_days)
    for shift in @rota.shifts {
      if shift.day == rota_day and shift.is_required == is_required {
        trips.push(plan_trip(@route, shift, day))
      }
    }
  }

  trips
}

pub spec fn Placement.has(self, trip: Trip) -> Bool {
  @rota.shifts.has(trip.shift)
    and is_due(@rota, @start, trip.shift, trip.day)
    and trip.follows(@route)
}

pub fn Placement.missing_buses(self, trip: Trip) -> List<Obstacle> {
  claim result.is_empty() == has_travel(@route, trip.shift, trip.day)

  hours = trip.hours()
  missing_bus(@route.there, :to_work, hours.start) + missing_bus(@route.back, :home, hours.end)
}

fn missing_bus(leg: travel.Leg, direction: Direction, minute: Int) -> List<Obstacle> {
  at = minute_of_week(minute)
  if leg.quickest(direction, at) is not none { return [] }
  [:no_bus(direction, leg.nearest_buses(direction, at))]
}

pub fn Placement.broken_commitments(self, trip: Trip) -> List<Obstacle> {
  claim result.is_empty() == keeps_commitments(@seeker, trip.away.start, trip.away.end)

  var broken = List<Obstacle>()
  for commitment in @seeker.commitments {
    if commitment.times.first_overlap(trip.away) is some(time) {
      broken.push(:commitment(commitment.name, time))
    }
  }

  broken
}

// Lists the required shifts that can't be worked in the first `days` of the job.
pub fn Placement.clashes(self, days: CycleDays) -> List<Clash> {
  claim result.is_empty()
    == every day in @start..@start + days { works_on(@seeker, @route, @rota, @start, day) }

  var clashes = List<Clash>()
  for trip in @trips(@start, days, is_required: true) {
    obstacles = @missing_buses(trip) + @broken_commitments(trip)
    if not obstacles.is_empty() { clashes.push(Clash { trip, obstacles }) }
  }

  clashes
}
