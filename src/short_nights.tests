// Tests of nights on which the seeker's own commitments leave too little sleep.
import ./written_examples { board, explained, on_foot, seeker, shift }

fn night_worker() -> Text {
  seeker(
    on_foot(30),
    [`"commitments": [{"name": "work", "weekdays": ["mon"], "from": "22:00", "to": "06:00"}]`],
    `{"from": "22:00", "to": "08:00", "unbroken_minutes": 420}`,
  )
}

fn tuesdays(cycle_days: Int) -> Text { board([shift("09:00", "17:00", day: 2)], cycle_days) }

test "a night at another job isn't called kept for sleep" {
  expect explained(night_worker(), tuesdays(7)) == [
    "Job (job): 8.00 paid hours a week",
    "Start on Mon 2027-01-11.",
    "Your own commitments leave too little sleep on 1 night in 7.",
    "This repeats every 7 days:",
    "Mon 2027-01-11 22:00-08:00  too little sleep even without this job: at most 2 h unbroken",
    "Tue 2027-01-12 09:00-17:00  required shift, leaving at 08:30 and home at 17:30",
    "Tue 2027-01-12 22:00-05:00  kept for sleep",
    "Wed 2027-01-13 22:00-05:00  kept for sleep",
    "Thu 2027-01-14 22:00-05:00  kept for sleep",
    "Fri 2027-01-15 22:00-05:00  kept for sleep",
    "Sat 2027-01-16 22:00-05:00  kept for sleep",
    "Sun 2027-01-17 22:00-05:00  kept for sleep",
  ]
}
