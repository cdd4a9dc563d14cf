// Tests of optional shifts whose best choice takes several combined cycles to repeat.
import ./written_examples { board, explained, on_foot, seeker, shift }

const sleep = `{"from": "22:00", "to": "08:00", "unbroken_minutes": 420}`

fn every_day(days: Int, from: Str, to: Str, unpaid_minutes: Int = 0) -> List<Text> {
  List.filled_by(days, index => {
    shift(from, to, index + 1, is_optional: true)
      .replace(`"optional"`, "\"unpaid_minutes\": {unpaid_minutes}, \"optional\"")
  })
}

// Gives the hours a week, and the days after which the diary repeats.
fn outcome(limits: [Text], shifts: [Text], days: Int) -> Text {
  lines = explained(seeker(on_foot(20), limits, sleep), board(shifts, days))
  hours = lines[0].trim_prefix("Job (job): ").cut(' ').0
  "{hours} {lines[2].trim_prefix("This repeats ").trim_suffix(" days:")}"
}

test "a long day that can be worked every other day pays the same in any rota" {
  (days, repeat) = each((7, 14), (14, 14), (21, 42))
  shifts = every_day(days, "07:30", "21:00", 60)
  expect outcome([`"longest_day": 840`], shifts, days) == "43.75 every {repeat}"
  expect outcome([`"longest_day": 840, "longest_week": 2400`], shifts, days) == "37.50 every {days}"
}

test "so does one that leaves too little sleep before the next, with no limits" {
  (days, repeat) = each((7, 14), (14, 14), (21, 42))
  expect outcome([], every_day(days, "06:00", "00:00"), days) == "63.00 every {repeat}"
}

test "so do an early and a late that can be worked on two days in three" {
  (days, repeat) = each((7, 21), (14, 42), (21, 21))
  shifts = every_day(days, "06:00", "12:00") + every_day(days, "14:00", "20:00")
  expect outcome([`"longest_day": 360, "shortest_rest": 1440`], shifts, days)
    == "28.00 every {repeat}"
}
