// Reads a seeker's sleep, commitments and travel. README.md describes the format.
import json { Json }
import ./seeker {
  Commitment, DayLimit, Seeker, Sleep, StayMinutes, UpToAWeek, default_longest_stay,
  default_shortest_rest,
}
import ./timeline {
  CycleDays, Date, Hours, Repeating, Span, UpToADay, day_minutes, longest_cycle_days,
}
import ./travel { Bus, JourneyMinutes, Leg, Route, StageMinutes, Timetable, WalkMinutes }
import ./written_time { ClockTime, Weekday }

// 1970-01-05
const a_monday = 4

// An unknown field is refused, or a misspelled `commitments` would leave the whole week free.
pub fn read_seeker(source: [u8]) -> Seeker {
  entry = json.decode_strict<SeekerEntry>(source)
  Seeker {
    sleep: entry.sleep.sleep(),
    commitments: Set.of(entry.commitments.flat_map(commitment => commitment.each_day())).keys(),
    routes: Map.of_pairs(entry.travel.map((site, route) => (site, route.route()))),
    longest_stay: entry.longest_stay,
    longest_week: entry.longest_week,
    longest_day: entry.longest_day.map(minutes => DayLimit {
      minutes,
      shortest_rest: entry.shortest_rest else default_shortest_rest,
    }),
  }
}

data SeekerEntry {
  sleep: SleepEntry,
  commitments: List<CommitmentEntry> = [],
  travel: Map<Text, RouteEntry>,
  longest_stay: StayMinutes = default_longest_stay,
  longest_week: UpToAWeek?,
  longest_day: UpToADay?,
  shortest_rest: UpToADay?,
} where shortest_rest is none or longest_day is not none, "shortest_rest needs a longest_day"

SeekerEntry is Json { null_is_none = false }

data SleepEntry { from: ClockTime, to: ClockTime, unbroken_minutes: UpToADay? }
  where (unbroken_minutes else 1) <= Hours.between(from.minute, to.minute).minutes,
    "unbroken_minutes is longer than the time between from and to"

fn SleepEntry.sleep(self) -> Sleep {
  window = Hours.between(@from.minute, @to.minute)
  Sleep { window, minutes: @unbroken_minutes else window.minutes }
}

type ExtraDays = Int where 0 <= it <= longest_cycle_days

data CommitmentEntry {
  name: Text,
  weekdays: List<Weekday>?,
  cycle: CycleEntry?,
  from: ClockTime,
  to: ClockTime,
  extra_days: ExtraDays = 0,
  travel_minutes: JourneyMinutes = 0,
  allows_sleep: Bool = false,
  is_work: Bool = false,
} where (weekdays is none) != (cycle is none), "needs either weekdays or cycle"

// Day 1 falls on `starts`.
data CycleEntry { length: CycleDays, starts: Date, days: List<CycleDays> }
  where days.all(day => day <= length), "a day is past the cycle's length"

fn CommitmentEntry.each_day(self) -> List<Commitment> {
  if @cycle is some(cycle) {
    return cycle.days.flat_map(day => @on(cycle.starts.day_number() + day - 1, cycle.length))
  }

  weekdays = @weekdays else panic("a commitment with no cycle has weekdays")
  weekdays.flat_map(weekday => @on(a_monday + Int(weekday), 7))
}

fn CommitmentEntry.on(self, day: Int, cycle_days: CycleDays) -> List<Commitment> {
  spec begins = day * 1440 + @from.minute
  spec ends =
    (day + @extra_days + if @to.minute > @from.minute { 0 } else { 1 }) * 1440 + @to.minute

  // It takes every minute from leaving home to getting back, and nobody sleeps on the way.
  claim every piece in result { piece.times.cycle_days == cycle_days }
  claim every minute: Int {
    is_taken(result, minute) == (begins - @travel_minutes <= minute < ends + @travel_minutes)
  }

  claim every minute: Int {
    is_waking(result, minute)
      == (is_taken(result, minute) and not (@allows_sleep and begins <= minute < ends))
  }

  // Its own hours are work if it says so, and its travel never is.
  claim every minute: Int {
    is_worked(result, minute) == (@is_work and begins <= minute < ends)
  }

  hours = Hours.between(@from.minute, @to.minute).on(day)
  stay = Span { start: hours.start, end: hours.end + @extra_days * day_minutes }
  away = Span { start: stay.start - @travel_minutes, end: stay.end + @travel_minutes }
  work = if @is_work { some(stay) } else { none }
  if not @allows_sleep or @travel_minutes == 0 {
    return [
      Commitment {
        name: @name,
        times: Repeating { span: away, cycle_days },
        allows_sleep: @allows_sleep,
        work,
      },
    ]
  }

  there = Span { start: away.start, end: stay.start }
  back = Span { start: stay.end, end: away.end }
  [
    Commitment { name: "the journey to {@name}", times: Repeating { span: there, cycle_days } },
    Commitment {
      name: @name,
      times: Repeating { span: stay, cycle_days },
      allows_sleep: true,
      work,
    },
    Commitment { name: "the journey from {@name}", times: Repeating { span: back, cycle_days } },
  ]
}

spec fn is_taken(pieces: [Commitment], minute: Int) -> Bool {
  any piece in pieces { piece.times.span.start <= minute < piece.times.span.end }
}

spec fn is_waking(pieces: [Commitment], minute: Int) -> Bool {
  any piece in pieces {
    not piece.allows_sleep and piece.times.span.start <= minute < piece.times.span.end
  }
}

spec fn is_worked(pieces: [Commitment], minute: Int) -> Bool {
  any piece in pieces {
    piece.work is some(hours) and hours.start <= minute < hours.end
  }
}

data RouteEntry { there: LegEntry, back: LegEntry }

fn RouteEntry.route(self) -> Route { Route { there: @there.leg(), back: @back.leg() } }

type LegEntry = minutes(JourneyMinutes) | bus(TimetableEntry)

data TimetableEntry {
  walk_to_stop: StageMinutes = 0,
  walk_from_stop: StageMinutes = 0,
  longest_journey: JourneyMinutes = 120,
  walk_all_the_way: WalkMinutes?,
  services: List<ServiceEntry>,
}

TimetableEntry is Json { null_is_none = false }

data ServiceEntry {
  weekdays: List<Weekday>,
  ride_minutes: StageMinutes,
  departures: List<ClockTime>,
}

fn LegEntry.leg(self) -> Leg {
  match self {
    :minutes(minutes) => :anytime(minutes)
    :bus(entry) => :by_bus(Timetable {
      buses: entry.services.flat_map(service => service.buses()),
      walk_to_stop: entry.walk_to_stop,
      walk_from_stop: entry.walk_from_stop,
      longest_journey: entry.longest_journey,
      walk_all_the_way: entry.walk_all_the_way,
    })
  }
}

fn ServiceEntry.buses(self) -> List<Bus> {
  @weekdays.flat_map(weekday => @departures.map(departure => Bus {
    departs: Int(weekday) * day_minutes + departure.minute,
    ride: @ride_minutes,
  }))
}
