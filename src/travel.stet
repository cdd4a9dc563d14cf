// How long it takes to get to a shift, and home from it.
import ./timeline { MinuteOfWeek, day_minutes, week_minutes }

// A walk or a ride.
pub type StageMinutes = Int where 0 <= it <= day_minutes / 4
pub type JourneyMinutes = Int where 0 <= it <= day_minutes
pub type WalkMinutes = Int where 1 <= it <= day_minutes / 4

pub data Bus { departs: MinuteOfWeek, ride: StageMinutes }

// A week's buses in one direction, in any order.
pub data Timetable {
  buses: List<Bus>,
  walk_to_stop: StageMinutes = 0,
  walk_from_stop: StageMinutes = 0,
  // From door to door, with any wait. Without this, the first bus of the next morning would count
  // as a way home. A limit on the wait alone would rule a bus out when a walk or a ride got
  // shorter.
  longest_journey: JourneyMinutes,
  // From door to door, if the seeker will walk in place of a bus. It may be over the limit above.
  walk_all_the_way: WalkMinutes? = none,
}

pub type Leg = anytime(JourneyMinutes) | by_bus(Timetable)
pub data Route { there: Leg, back: Leg }

pub fn Leg.walk(self) -> WalkMinutes? {
  if self is :by_bus(timetable) { timetable.walk_all_the_way } else { none }
}

// A journey to work has to end by a given time, and one home can't begin before it.
pub type Direction = to_work | home

// How long before the shift this bus gets the seeker there, or how long they wait for it afterward.
fn Timetable.wait(self, bus: Bus, direction: Direction, at: MinuteOfWeek) -> MinuteOfWeek {
  spare = match direction {
    :to_work => at - (bus.departs + bus.ride + @walk_from_stop)
    :home => bus.departs - (at + @walk_to_stop)
  }

  // `spare` is never a fortnight short, and this is quicker than `floor_mod`.
  if spare >= 0 {
    spare
  } else if spare >= -week_minutes {
    spare + week_minutes
  } else {
    spare + 2 * week_minutes
  }
}

fn Timetable.journey(self, bus: Bus, direction: Direction, at: MinuteOfWeek) -> Int {
  @walk_to_stop + @wait(bus, direction, at) + bus.ride + @walk_from_stop
}

// Someone who sets out at `leave` can catch a bus, and be at the other end `minutes` later, which
// isn't too long. On the way to work they wait at the end, and on the way home at the stop.
pub spec fn Timetable.gets_through(self, direction: Direction, leave: Int, minutes: Int) -> Bool {
  minutes <= @longest_journey
    and any bus in @buses { @gets_through_on(bus, direction, leave, minutes) }
}

pub spec fn Timetable.gets_through_on(
  self,
  bus: Bus,
  direction: Direction,
  leave: Int,
  minutes: Int,
) -> Bool {
  wait = minutes - @walk_to_stop - bus.ride - @walk_from_stop
  boards = leave + @walk_to_stop + if direction is :home { wait } else { 0 }
  wait >= 0 and boards.floor_mod(7 * 1440) == bus.departs
}

// The journey can be made in the `minutes` before a shift that starts `at`, or after one that ends
// then.
pub spec fn Leg.allows(self, direction: Direction, at: Int, minutes: Int) -> Bool {
  match self {
    :anytime(needed) => minutes == needed
    :by_bus(timetable) =>
      timetable.gets_through(direction, if direction is :home { at } else { at - minutes }, minutes)
  }
}

// Returns the fewest minutes, waits included, between home and a shift that starts or ends `at`.
// It leaves out walking all the way.
pub fn Leg.quickest(self, direction: Direction, at: MinuteOfWeek) -> JourneyMinutes? {
  claim never panics
  claim if result is some(minutes) { @allows(direction, at, minutes) }
  claim every other: Int {
    if @allows(direction, at, other) { result is some(minutes) and minutes <= other }
  }

  match self {
    :anytime(minutes) => minutes
    :by_bus(timetable) => timetable.quickest(direction, at)
  }
}

fn Timetable.quickest(self, direction: Direction, at: MinuteOfWeek) -> JourneyMinutes? {
  var best = Int.max_value()
  for bus in @buses { best = min(best, @journey(bus, direction, at)) }
  if best <= @longest_journey { best } else { none }
}

// The bus that's most nearly in time for a shift's start or end, and the quickest of those that
// are. `wait` and `journey` are the minutes that the second would take, waiting and in all.
pub data NearestBuses { missed: Bus, missed_by: Int, next_best: Bus, wait: Int, journey: Int }

// Returns none if the leg has no buses.
pub fn Leg.nearest_buses(self, direction: Direction, at: MinuteOfWeek) -> NearestBuses? {
  :by_bus(timetable) = self else return none

  // A bus that's only just missed is the one with the longest wait, of nearly a week.
  missed = try timetable.buses.max_by(bus => timetable.wait(bus, direction, at))
  next_best = try timetable.buses.min_by(bus => timetable.journey(bus, direction, at))
  NearestBuses {
    missed,
    missed_by: week_minutes - timetable.wait(missed, direction, at),
    next_best,
    wait: timetable.wait(next_best, direction, at),
    journey: timetable.journey(next_best, direction, at),
  }
}
