// What a job has to fit around.
import ./timeline {
  CycleDays, Hours, Repeating, Span, UpToADay, combine_cycles, day_minutes, longest_cycle_days,
  week_minutes,
}
import ./travel { Route }

// Childcare, another job or the like. `times` includes any travel to it and home again.
pub data Commitment {
  name: Text,
  times: Repeating,
  // True if the seeker can sleep meanwhile, as when they're at home with the children overnight.
  // That's at any minute of `times`, so each journey to or from it has to be a commitment of its
  // own.
  allows_sleep: Bool = false,
  // If it's work, the part of `times.span` that counts towards the limits, which leaves out travel.
  work: Span? = none,
} where work is not some(hours) or (times.span.start <= hours.start and hours.end <= times.span.end)

pub fn Commitment.work_times(self) -> Repeating? {
  claim never panics

  Repeating { span: try @work, cycle_days: @times.cycle_days }
}

// The seeker needs `minutes` of unbroken sleep somewhere in each day's `window`. For fixed hours,
// the two are the same length.
pub data Sleep { window: Hours, minutes: UpToADay } where minutes <= window.minutes

pub type StayMinutes = Int where 0 <= it <= day_minutes

pub const default_longest_stay = 120

pub type UpToAWeek = Int where 0 <= it <= week_minutes

pub const default_shortest_rest = 660

// Work with less than `shortest_rest` between is one working day, which may last `minutes` at most.
pub data DayLimit { minutes: UpToADay, shortest_rest: UpToADay = default_shortest_rest }

pub data Seeker {
  sleep: Sleep,
  commitments: List<Commitment>,
  // From home to each site, by the site's name.
  routes: Map<Text, Route>,
  // The most that the seeker will wait on site between two shifts where there's no bus or walk. It
  // doesn't limit a stay that replaces a longer journey.
  longest_stay: StayMinutes = default_longest_stay,
  // The most that other work and the job's paid minutes may add up to, from Monday to Sunday.
  longest_week: UpToAWeek? = none,
  longest_day: DayLimit? = none,
}

pub fn Seeker.has_limits(self) -> Bool { @longest_week is not none or @longest_day is not none }

// Timetables repeat every week, and sleep every day.
pub spec fn Seeker.repeats_after(self, days: Int) -> Bool {
  days % 7 == 0 and every commitment in @commitments { days % commitment.times.cycle_days == 0 }
}

// Returns the days after which the seeker's life repeats, or none if that's over a thousand years.
pub fn Seeker.cycle_days(self) -> CycleDays? {
  claim if result is some(days) { @repeats_after(days) }
  claim every other in 1..=longest_cycle_days {
    if @repeats_after(other) { result is some(days) and other % days == 0 }
  }

  var days: CycleDays = 7
  for commitment in @commitments { days = try combine_cycles(days, commitment.times.cycle_days) }

  days
}
