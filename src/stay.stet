// When a seeker can wait on site between two shifts, in place of a journey.
import ./posting { Rota, Shift }
import ./seeker { StayMinutes }
import ./travel { JourneyMinutes, WalkMinutes }

// The waits since the last required shift before some shift, and until the first one after it. Only
// shifts in the same turn of the rota count. No journey or stay lasts over a day.
pub data Stays { before: StayMinutes?, after: StayMinutes? }

pub fn stays_around(shift: Shift, rota: Rota) -> Stays {
  claim never panics

  // Each is the gap to a required shift.
  claim if result.before is some(minutes) {
    any other in rota.shifts { other.is_required and gap(other, shift) == minutes }
  }

  claim if result.after is some(minutes) {
    any other in rota.shifts { other.is_required and gap(shift, other) == minutes }
  }

  // No such gap is overlooked, and the shortest is given.
  claim every other in rota.shifts {
    if other.is_required and 0 <= gap(other, shift) <= 1440 {
      result.before is some(minutes) and minutes <= gap(other, shift)
    }
  }

  claim every other in rota.shifts {
    if other.is_required and 0 <= gap(shift, other) <= 1440 {
      result.after is some(minutes) and minutes <= gap(shift, other)
    }
  }

  var before = Int.max_value(), after = Int.max_value()
  for other in rota.shifts {
    if not other.is_required { continue }
    if gap(other, shift) >= 0 { before = min(before, gap(other, shift)) }
    if gap(shift, other) >= 0 { after = min(after, gap(shift, other)) }
  }

  Stays { before: StayMinutes.of(before), after: StayMinutes.of(after) }
}

// The minutes from the end of one shift to the start of another, in one turn of the rota.
pub fn gap(first: Shift, second: Shift) -> Int {
  claim never panics
  claim result == second.hours.start_on(second.day) - first.hours.end_on(first.day)

  second.hours.on(second.day).start - first.hours.on(first.day).end
}

// How the seeker comes to a shift, or goes from it. A `walk` is a journey that's on foot all the
// way, in place of a bus.
pub type Passage = journey(JourneyMinutes) | walk(WalkMinutes) | stay(StayMinutes) | no_bus

// A walk takes the place of a bus that's missing or slower. A stay takes the place of either if it
// would take longer. Only a stay where there's neither has to be within `longest_stay`.
pub fn Passage.new(
  journey: JourneyMinutes?,
  walk: WalkMinutes?,
  stay: StayMinutes?,
  longest_stay: StayMinutes,
) -> Passage {
  claim (result is :no_bus)
    == (journey is none and walk is none and if stay is some(wait) { wait > longest_stay })
  claim if result is :journey(minutes) {
    journey == minutes
      and (if walk is some(on_foot) { minutes <= on_foot })
      and if stay is some(wait) { minutes <= wait }
  }

  claim if result is :walk(minutes) {
    walk == minutes
      and (if journey is some(by_bus) { minutes < by_bus })
      and if stay is some(wait) { minutes <= wait }
  }

  claim if result is :stay(wait) {
    stay == wait
      and (if journey is some(minutes) { wait < minutes })
      and if walk is some(minutes) { wait < minutes }
  }

  quickest: Passage = match (journey, walk) {
    (some(by_bus), some(on_foot)) if on_foot < by_bus => :walk(on_foot)
    (some(by_bus), _) => :journey(by_bus)
    (none, some(on_foot)) => :walk(on_foot)
    (none, none) => :no_bus
  }

  wait = stay else return quickest
  is_staying = if quickest is :no_bus { wait <= longest_stay } else { wait < quickest.minutes() }
  if is_staying { :stay(wait) } else { quickest }
}

// Returns what the seeker does if they won't walk: takes the bus, or stays if that's too slow.
pub fn Passage.riding(by_bus: JourneyMinutes, stay: StayMinutes?) -> Passage {
  // There's a bus, so `longest_stay` plays no part.
  claim every longest_stay: StayMinutes { result == Passage(by_bus, none, stay, longest_stay) }

  if stay is some(wait) and wait < by_bus { :stay(wait) } else { :journey(by_bus) }
}

// A missing bus takes no time, so that whatever else is wrong with a shift can still be found.
pub fn Passage.minutes(self) -> JourneyMinutes {
  match self {
    :journey(minutes) => minutes
    :walk(minutes) => minutes
    :stay(minutes) => minutes
    :no_bus => 0
  }
}
