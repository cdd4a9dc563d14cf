// Times as people write them.
import time
import ./timeline { MinuteOfDay, MinuteOfWeek, Span, day_minutes, minute_of_week }

pub table Weekday | title: Str {
  mon             | "Mon"
  tue             | "Tue"
  wed             | "Wed"
  thu             | "Thu"
  fri             | "Fri"
  sat             | "Sat"
  sun             | "Sun"
}

pub data ClockTime { minute: MinuteOfDay }

pub ClockTime is Shown, FromText {
  misfit = "must be a time from 00:00 to 23:59"

  fn text(self) -> Text { "{(@minute / 60).zero_pad(2)}:{(@minute % 60).zero_pad(2)}" }

  fn read(text: Str) -> ClockTime? {
    (hours, some(minutes)) = text.cut(':') else return none
    hour = try hours.parse_digits(10)
    minute = try minutes.parse_digits(10)
    if hour > 23 or minute > 59 or minutes.size != 2 { return none }
    ClockTime { minute: Int(hour) * 60 + Int(minute) }
  }
}

// "22:30"
pub fn clock(minute: Int) -> Text { ClockTime { minute: minute.floor_mod(day_minutes) }.text() }

// "Mon 22:30"
pub fn weekly(minute: MinuteOfWeek) -> Text {
  "{Weekday.all[minute / day_minutes].title} {clock(minute)}"
}

// "Mon 2027-01-04"
pub fn date(day: Int) -> Text {
  found = time.Date.from_day_number(day)
  "{Weekday.all[found.weekday() - 1].title} {found}"
}

// "Mon 09:00-17:00", "Mon 22:00-Tue 06:00" or "Mon 09:00-Tue 17:00, 8 days later"
pub fn span(times: Span) -> Text {
  days = times.end.floor_div(day_minutes) - times.start.floor_div(day_minutes)
  end = if days == 0 { clock(times.end) } else { weekly(minute_of_week(times.end)) }
  later = if days >= 7 { ", {days} days later" } else { "" }
  "{weekly(minute_of_week(times.start))}-{end}{later}"
}

// "45 min", "7 h" or "7 h 30 min"
pub fn duration(minutes: Int) -> Text {
  if minutes < 60 { return "{minutes} min" }
  if minutes % 60 == 0 { "{minutes / 60} h" } else { "{minutes / 60} h {minutes % 60} min" }
}
