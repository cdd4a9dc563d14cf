// Lays a rota over a seeker's life from one starting day, and finds what clashes.
import ./night { Night, reach, within_reach }
import ./posting { Rota, Shift }
import ./seeker { Seeker }
import ./stay { Passage, Stays, gap, stays_around }
import ./timeline { CycleDays, Span, minute_of_week }
import ./travel { Direction, NearestBuses, Route }
import ./workable {
  has_travel, is_due, keeps_commitments, leaves_home, gets_home, works_on, shift_works,
  spares_sleep, has_room_to_sleep, is_undisturbed, way_there, way_back, required_work, are_ways,
  minutes_there, minutes_back,
}
import ./workload { LongDay, LongWeek, Workload }

// The rota's first day falls on the day `start`.
pub type Placement {
  pub readonly seeker: read Seeker,
  pub readonly route: read Route,
  pub readonly rota: read Rota,
  pub readonly start: Int,
  // Each shift's stays are worked out once, since that looks through the whole rota.
  stays: List<Stays>,
}
  claim @stays.size == @rota.shifts.size
    and every at, shift in @rota.shifts { @stays[at] == stays_around(shift, @rota) }

pub fn Placement.new(seeker: Seeker, route: Route, rota: Rota, start: Int) -> Placement {
  stays = rota.shifts.map(shift => stays_around(shift, rota))
  Placement { seeker, route, rota, start, stays }
}

// One shift on one date. `away` is its hours, with the journey or the stay on each side.
pub data Trip { shift: Shift, day: Int, there: Passage, back: Passage, away: Span }

fn Trip.new(shift: Shift, day: Int, there: Passage, back: Passage) -> Trip {
  hours = shift.hours.on(day)
  away = Span { start: hours.start - there.minutes(), end: hours.end + back.minutes() }
  Trip { shift, day, there, back, away }
}

pub fn Trip.hours(self) -> Span { @shift.hours.on(@day) }

pub fn paid_minutes(trips: [Trip]) -> Int { trips.sum(trip => trip.shift.paid_minutes()) }

// The trip as a required shift of a rota that lasts `days`, and began on day 0.
pub fn Trip.as_required(self, days: CycleDays) -> Shift {
  claim never panics

  Shift { ..@shift, day: @day.floor_mod(days), is_required: true }
}

// The two shifts don't share a minute, even if each is worked again every `days`.
pub spec fn Trip.is_apart_from(self, other: Trip, days: CycleDays) -> Bool {
  @shift.is_apart_from(@day, other.shift, other.day, days)
}

pub spec fn are_apart(trips: [Trip], days: CycleDays) -> Bool {
  every index, trip in trips {
    every at, other in trips { at == index or trip.is_apart_from(other, days) }
  }
}

pub spec fn has_no_repeats(trips: [Trip]) -> Bool {
  every index, trip in trips {
    every at, other in trips {
      at == index or other.day != trip.day or other.shift != trip.shift
    }
  }
}

pub type Obstacle =
  | no_bus(Direction, NearestBuses?)
  | commitment(name: Text, time: Span)
  | short_sleep(window: Span, minutes_left: Int)
  | long_week(LongWeek)
  | long_day(LongDay)

// A required shift that can't be worked, and why.
pub data Clash { trip: Trip, obstacles: List<Obstacle> }

// The rota has this shift on this day. That says nothing of its travel.
pub spec fn Placement.is_on_rota(self, trip: Trip) -> Bool {
  @rota.shifts.has(trip.shift) and is_due(@rota, @start, trip.shift, trip.day)
}

// Each side has the quicker of bus and walk, or the stay that replaces it. That says nothing of
// whether the shift is due.
pub spec fn Placement.goes_by_quickest_ways(self, trip: Trip) -> Bool {
  trip.there == way_there(@seeker, @route, @rota, trip.shift, trip.day)
    and trip.back == way_back(@seeker, @route, @rota, trip.shift, trip.day)
    and trip.away.start == leaves_home(@seeker, @route, @rota, trip.shift, trip.day)
    and trip.away.end == gets_home(@seeker, @route, @rota, trip.shift, trip.day)
}

// Verdicts go by trips like this, and a plan begins with them.
pub spec fn Placement.is_due_by_quickest_ways(self, trip: Trip) -> Bool {
  @is_on_rota(trip) and @goes_by_quickest_ways(trip)
}

// A finished plan has trips like this, where a slower bus may have taken the place of a walk.
pub spec fn Placement.is_due_by_allowed_ways(self, trip: Trip) -> Bool {
  @is_on_rota(trip)
    and are_ways(@seeker, @route, @rota, trip, trip.day)
    and trip.away.start == trip.shift.hours.start_on(trip.day) - trip.there.minutes()
    and trip.away.end == trip.shift.hours.end_on(trip.day) + trip.back.minutes()
}

fn Placement.plan_trip(self, shift: Shift, stays: Stays, day: Int) -> Trip {
  proved require stays == stays_around(shift, @rota)
  claim result.shift == shift and result.day == day and @goes_by_quickest_ways(result)

  // Nobody is counted as on their way home, or to work, once they're at another required shift.
  claim every other in @rota.shifts {
    if other.is_required and gap(shift, other) >= 0 { result.back.minutes() <= gap(shift, other) }
  }

  claim every other in @rota.shifts {
    if other.is_required and gap(other, shift) >= 0 { result.there.minutes() <= gap(other, shift) }
  }

  hours = shift.hours.on(day)
  there = Passage(
    @route.there.quickest(:to_work, minute_of_week(hours.start)),
    @route.there.walk(),
    stays.before,
    @seeker.longest_stay,
  )
  back = Passage(
    @route.back.quickest(:home, minute_of_week(hours.end)),
    @route.back.walk(),
    stays.after,
    @seeker.longest_stay,
  )
  Trip(shift, day, there, back)
}

// If the trip has a walk that way, and there's a bus, this is what the seeker would do instead.
pub spec fn Placement.slower_way(self, trip: Trip, direction: Direction) -> Passage? {
  stays = stays_around(trip.shift, @rota)
  match (direction, trip.there, trip.back) {
    (:to_work, :walk(_), _) =>
      Passage.riding(try minutes_there(@route, trip.shift, trip.day), stays.before)
    (:home, _, :walk(_)) =>
      Passage.riding(try minutes_back(@route, trip.shift, trip.day), stays.after)
    else => none
  }
}

// Returns the trip with a bus in place of its walk that way, if it has a walk and there's a bus.
pub fn Placement.by_bus(self, trip: Trip, direction: Direction) -> Trip? {
  proved require @is_due_by_allowed_ways(trip)
  claim (result is not none) == (@slower_way(trip, direction) is not none)
  claim if result is some(riding) {
    @is_due_by_allowed_ways(riding)
      and riding.shift == trip.shift
      and riding.day == trip.day
      and riding.there
        == (if direction is :to_work { @slower_way(trip, direction) } else { some(trip.there) })
      and riding.back
        == (if direction is :home { @slower_way(trip, direction) } else { some(trip.back) })
      and riding.away.start <= trip.away.start
      and trip.away.end <= riding.away.end
  }

  Trip { shift, day, there, back, .. } = trip
  match direction {
    :to_work => {
      if there is not :walk(_) { return none }
      minutes = try @route.there.quickest(:to_work, minute_of_week(trip.hours().start))
      Trip(shift, day, Passage.riding(minutes, stays_around(shift, @rota).before), back)
    }
    :home => {
      if back is not :walk(_) { return none }
      minutes = try @route.back.quickest(:home, minute_of_week(trip.hours().end))
      Trip(shift, day, there, Passage.riding(minutes, stays_around(shift, @rota).after))
    }
  }
}

// Lists the required shifts, or else the optional ones, that begin on these days.
pub fn Placement.trips(self, first_day: Int, days: Int, is_required: Bool) -> List<Trip> {
  claim every trip in result {
    @is_due_by_quickest_ways(trip)
      and trip.shift.is_required == is_required
      and first_day <= trip.day < first_day + days
  }

  claim every day in first_day..first_day + days {
    every shift in @rota.shifts {
      if shift.is_required == is_required and is_due(@rota, @start, shift, day) {
        any trip in result { trip.shift == shift and trip.day == day }
      }
    }
  }

  // An optional shift may be on the rota twice, but a required one can't.
  claim if is_required { has_no_repeats(result) }

  var trips = List<Trip>()
  for day in first_day..first_day + days {
    rota_day = (day - @start).floor_mod(@rota.cycle_days)
    for at, shift in @rota.shifts {
      invariant every trip in trips {
        trip.day < day or (trip.day == day and @rota.shifts[..at].has(trip.shift))
      }

      if shift.day == rota_day and shift.is_required == is_required {
        proof posting.required_shift_is_new(@rota, at)
        trips.push(@plan_trip(shift, @stays[at], day))
      }
    }
  }

  trips
}

pub fn Placement.missing_buses(self, trip: Trip) -> List<Obstacle> {
  proved require @goes_by_quickest_ways(trip)
  claim result.is_empty() == has_travel(@seeker, @route, @rota, trip.shift, trip.day)
  claim @are_real(result, trip)

  hours = trip.hours()
  missing_bus(trip.there, @route.there, :to_work, hours.start)
    + missing_bus(trip.back, @route.back, :home, hours.end)
}

fn missing_bus(way: Passage, leg: travel.Leg, direction: Direction, minute: Int) -> List<Obstacle> {
  if way is not :no_bus { return [] }
  [:no_bus(direction, leg.nearest_buses(direction, minute_of_week(minute)))]
}

pub fn Placement.broken_commitments(self, trip: Trip) -> List<Obstacle> {
  claim result.is_empty() == keeps_commitments(@seeker, trip.away.start, trip.away.end)
  claim @are_real(result, trip)

  var broken = List<Obstacle>()
  for commitment in @seeker.commitments {
    if commitment.times.first_overlap(trip.away) is some(time) {
      broken.push(:commitment(commitment.name, time))
    }
  }

  broken
}

// Returns the night whose window opens on `day`.
pub fn Placement.night(self, day: Int) -> Night {
  claim result.window.start == @seeker.sleep.window.start_on(day)
    and result.window.end == @seeker.sleep.window.end_on(day)
  claim every from: Int {
    every to: Int {
      result.is_free(from, to) == is_undisturbed(@seeker, @route, @rota, @start, day, from, to)
    }
  }

  nearby = @trips(day - reach, within_reach, is_required: true)
  Night {
    seeker: @seeker,
    window: @seeker.sleep.window.on(day),
    at_work: nearby.map(trip => trip.away),
  }
}

fn Placement.short_sleep(self, day: Int) -> Obstacle? {
  claim (result is none) == has_room_to_sleep(@seeker, @route, @rota, @start, day)
  claim if result is some(obstacle) {
    obstacle is :short_sleep(window, _)
      and window.start == @seeker.sleep.window.start_on(day)
      and window.end == @seeker.sleep.window.end_on(day)
  }

  night = @night(day)
  if night.first_free(night.window.start, @seeker.sleep.minutes) is not none { return none }
  :short_sleep(night.window, night.longest_free_minutes())
}

fn Placement.short_sleeps(self, trip: Trip) -> List<Obstacle> {
  proved require @goes_by_quickest_ways(trip)
  claim result.is_empty() == spares_sleep(@seeker, @route, @rota, @start, trip.shift, trip.day)
  claim @are_real(result, trip)

  var short = List<Obstacle>()
  for day in trip.day - reach..trip.day + reach + 1 {
    if @seeker.sleep.window.on(day).overlaps(trip.away) and @short_sleep(day) is some(obstacle) {
      short.push(obstacle)
    }
  }

  short
}

// The seeker's other work, and the required shifts.
pub fn Placement.workload(self) -> Workload {
  claim identical(result.work(), required_work(@seeker, @rota, @start))

  Workload(@seeker, @rota.shifts, @rota.cycle_days, @start)
}

// What's kept from one shift to the next while they're measured against the seeker's limits. All
// the work repeats after `days`.
type Gauge { workload: Workload, days: CycleDays, last_long_day: LongDay? = none }

// A seeker with no limits needs no gauge.
spec fn Placement.is_gauged_by(self, gauge: Gauge?) -> Bool {
  if gauge is some(held) {
    identical(held.workload.work(), required_work(@seeker, @rota, @start))
  } else {
    not @seeker.has_limits()
  }
}

fn Placement.broken_limits(self, trip: Trip, edit gauge: Gauge?) -> List<Obstacle> {
  proved require @is_gauged_by(gauge)
  claim @is_gauged_by(gauge)
  claim result.is_empty()
    == required_work(@seeker, @rota, @start).keeps_limits(trip.shift, trip.day)
  claim @are_real(result, trip)

  var broken = List<Obstacle>()
  if edit gauge is some(held) {
    for week in held.workload.long_weeks(trip.shift, trip.day) { broken.push(:long_week(week)) }
    long_day = held.workload.long_day(trip.shift, trip.day, held.days, edit held.last_long_day)
    if long_day is some(day) { broken.push(:long_day(day)) }
  }

  broken
}

fn Placement.obstacles(self, trip: Trip, edit gauge: Gauge?) -> List<Obstacle> {
  proved require @goes_by_quickest_ways(trip), @is_gauged_by(gauge)
  claim @is_gauged_by(gauge)
  claim result.is_empty() == @can_work(trip)
  claim @are_real(result, trip)

  @missing_buses(trip)
    + @broken_commitments(trip)
    + @short_sleeps(trip)
    + @broken_limits(trip, edit gauge)
}

pub spec fn Placement.can_work(self, trip: Trip) -> Bool {
  shift_works(@seeker, @route, @rota, @start, trip.shift, trip.day)
}

pub spec fn Placement.are_real(self, obstacles: [Obstacle], trip: Trip) -> Bool {
  every obstacle in obstacles { @is_real(obstacle, trip) }
}

// The obstacle is in the trip's way. This doesn't cover the nearest buses, the sleep that's left,
// or the figures of a week or a day.
pub spec fn Placement.is_real(self, obstacle: Obstacle, trip: Trip) -> Bool {
  match obstacle {
    :no_bus(:to_work, _) => way_there(@seeker, @route, @rota, trip.shift, trip.day) is :no_bus
    :no_bus(:home, _) => way_back(@seeker, @route, @rota, trip.shift, trip.day) is :no_bus
    :commitment(name, time) => time.overlaps(trip.away) and any commitment in @seeker.commitments {
      commitment.name == name
        and every minute in time.start..time.end { commitment.times.covers(minute) }
    }
    :short_sleep(window, _) => {
      night = window.start.floor_div(1440)
      window.overlaps(trip.away)
        and window.start == @seeker.sleep.window.start_on(night)
        and window.end == @seeker.sleep.window.end_on(night)
        and not has_room_to_sleep(@seeker, @route, @rota, @start, night)
    }
    :long_week(_) => not required_work(@seeker, @rota, @start).keeps_week(trip.shift, trip.day)
    :long_day(_) => not required_work(@seeker, @rota, @start).keeps_day(trip.shift, trip.day)
  }
}

// These are just the required shifts that can't be worked in the first `days`, each once, with
// reasons.
pub spec fn Placement.has_clashes(self, clashes: [Clash], days: Int) -> Bool {
  (every clash in clashes {
    @is_clash(clash) and @start <= clash.trip.day < @start + days
  })
    and has_no_repeats(clashes.map(clash => clash.trip))
    and every day in @start..@start + days {
      every shift in @rota.shifts {
        if shift.is_required and is_due(@rota, @start, shift, day) {
          shift_works(@seeker, @route, @rota, @start, shift, day)
            or any clash in clashes { clash.trip.shift == shift and clash.trip.day == day }
        }
      }
    }
}

pub spec fn Placement.is_clash(self, clash: Clash) -> Bool {
  @is_due_by_quickest_ways(clash.trip)
    and clash.trip.shift.is_required
    and not @can_work(clash.trip)
    and clash.obstacles.size > 0
    and @are_real(clash.obstacles, clash.trip)
}

// Lists the required shifts that can't be worked in the first `days` of the job.
pub fn Placement.clashes(self, days: CycleDays) -> List<Clash> {
  claim result.is_empty()
    == every day in @start..@start + days { works_on(@seeker, @route, @rota, @start, day) }
  claim @has_clashes(result, days)

  var clashes = List<Clash>()
  trips = @trips(@start, days, is_required: true)
  var gauge = if @seeker.has_limits() { some(Gauge { workload: @workload(), days }) } else { none }
  for index, trip in trips {
    invariant every clash in clashes { @is_clash(clash) and trips[..index].has(clash.trip) }
    invariant every done in trips[..index] {
      @can_work(done) or any clash in clashes { clash.trip == done }
    }

    invariant has_no_repeats(clashes.map(clash => clash.trip))

    obstacles = @obstacles(trip, edit gauge)
    if not obstacles.is_empty() { clashes.push(Clash { trip, obstacles }) }
  }

  clashes
}
