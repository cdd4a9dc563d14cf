// Writes days and minutes by leafing through a calendar, with no help from `time` or the library.
import ./examples { monday }

const weekdays = ["Mon", "Tue", "Wed", "Thu", "Fri", "Sat", "Sun"]

// The calendar repeats after 400 years.
const era_days = 146_097

fn month_lengths(year: Int) -> [Int; 12] {
  is_leap = year % 4 == 0 and (year % 100 != 0 or year % 400 == 0)
  [31, if is_leap { 29 } else { 28 }, 31, 30, 31, 30, 31, 31, 30, 31, 30, 31]
}

pub fn new_year(year: Int) -> Int {
  var day = monday - 3
  for passed in 2027..year { day += month_lengths(passed).sum() }
  for passed in year..2027 { day -= month_lengths(passed).sum() }
  day
}

// "2027-01-04"
pub fn date(day: Int) -> Text {
  since = day - new_year(2027)
  var year = 2027 + 400 * since.floor_div(era_days), left = since.floor_mod(era_days)
  loop {
    for month, length in month_lengths(year) {
      if left < length {
        return "{year}-{(month + 1).zero_pad(2)}-{(left + 1).zero_pad(2)}"
      }

      left -= length
    }

    year += 1
  }
}

pub fn weekday(day: Int) -> Text { weekdays[(day - monday).floor_mod(7)] }

pub fn clock(minute: Int) -> Text {
  "{minute.floor_div(60).floor_mod(24).zero_pad(2)}:{minute.floor_mod(60).zero_pad(2)}"
}

expect date(monday) == "2027-01-04" and date(-1) == "1969-12-31" and weekday(-1) == "Wed"
expect date(new_year(2028) + 59) == "2028-02-29" and date(new_year(2100) + 59) == "2100-03-01"
