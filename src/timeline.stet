// Spans of wall-clock time, and spans that repeat forever.
//
// A day is a count of days since 1970-01-01, and a minute is a count of minutes since that day
// began.
import time
import ./proofs/multiples

part proofs/timeline

pub const day_minutes = 24 * 60
pub const week_minutes = 7 * day_minutes

// A thousand years. With `Date`'s range, it keeps every day of a cycle within four-digit years.
pub const longest_cycle_days = 365_250

pub type Date = time.Date where 1000 <= it.year <= 6999, "must be in the years 1000 to 6999"
pub type CycleDays = Int where 1 <= it <= longest_cycle_days
pub type MinuteOfDay = Int where 0 <= it < day_minutes
pub type UpToADay = Int where 1 <= it <= day_minutes

// Counted from the start of Monday.
pub type MinuteOfWeek = Int where 0 <= it < week_minutes

// Day 0 was a Thursday.
pub spec fn week_position(minute: Int) -> Int { (minute + 3 * 1440).floor_mod(7 * 1440) }

pub fn minute_of_week(minute: Int) -> MinuteOfWeek {
  claim result == week_position(minute)

  (minute + 3 * day_minutes).floor_mod(week_minutes)
}

// `end` isn't included, so one span may begin on the minute that another ends.
pub data Span { start: Int, end: Int } where start < end

pub fn Span.minutes(self) -> Int { @end - @start }

pub fn Span.days_later(self, days: Int) -> Span {
  Span { start: @start + days * day_minutes, end: @end + days * day_minutes }
}

pub fn Span.overlaps(self, other: Span) -> Bool { @start < other.end and other.start < @end }

pub fn Span.shared_minutes(self, other: Span) -> Int {
  max(min(@end, other.end) - max(@start, other.start), 0)
}

// A week runs from Monday 00:00.
pub fn week_around(minute: Int) -> Span {
  start = minute - minute_of_week(minute)
  Span { start, end: start + week_minutes }
}

// Hours on the clock, such as 22:00 to 06:00. They may run into the next day.
pub data Hours { start: MinuteOfDay, minutes: UpToADay }

// If `end` isn't later than `start`, it's on the next day.
pub fn Hours.between(start: MinuteOfDay, end: MinuteOfDay) -> Hours {
  Hours { start, minutes: if end > start { end - start } else { end + day_minutes - start } }
}

pub spec fn Hours.start_on(self, day: Int) -> Int { day * 1440 + @start }
pub spec fn Hours.end_on(self, day: Int) -> Int { day * 1440 + @start + @minutes }

pub fn Hours.on(self, day: Int) -> Span {
  claim result.start == @start_on(day) and result.end == @end_on(day)

  start = day * day_minutes + @start
  Span { start, end: start + @minutes }
}

// A span that comes round every `cycle_days`, both before and after the one that's given.
pub data Repeating { span: Span, cycle_days: CycleDays }

pub spec fn Repeating.covers(self, minute: Int) -> Bool {
  (minute - @span.start).floor_mod(@cycle_days * 1440) < @span.end - @span.start
}

pub spec fn Repeating.avoids(self, start: Int, end: Int) -> Bool {
  every minute in start..end { not @covers(minute) }
}

// Returns the repeat that covers the earliest minute of `other`, if any covers one.
pub fn Repeating.first_overlap(self, other: Span) -> Span? {
  claim (result is none) == @avoids(other.start, other.end)
  claim if result is some(found) {
    found.overlaps(other) and every minute in found.start..found.end { @covers(minute) }
  }

  claim if result is some(found) { @avoids(other.start, found.start) }

  period = @cycle_days * day_minutes
  previous = other.start - (other.start - @span.start).floor_mod(period)
  start = if other.start < previous + @span.minutes() { previous } else { previous + period }
  proof covered_around(self, other.start, previous)
  if start < other.end { Span { start, end: start + @span.minutes() } } else { none }
}

// Returns the days after which two cycles line up again, or none if that's over a thousand years.
pub fn combine_cycles(a: CycleDays, b: CycleDays) -> CycleDays? {
  claim if result is some(days) { days % a == 0 and days % b == 0 }
  claim every other in 1..=longest_cycle_days {
    if other % a == 0 and other % b == 0 { result is some(days) and other % days == 0 }
  } by {
    multiples.of_the_least_common(a, b, other)
  }

  CycleDays.of(a / a.gcd(b) * b)
}
