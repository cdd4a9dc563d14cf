// Tests of nights on which the seeker's own commitments leave too little sleep.
import ./written_examples {
  board, commitments, explained, fixed_travel, movable_sleep, ranked, seeker, shift, weekly,
}

fn night_worker() -> Text {
  work = commitments([weekly("work", ["mon"], "22:00", "06:00")])
  seeker(fixed_travel(30), [work], movable_sleep)
}

fn tuesdays(cycle_days: Int) -> Text { board([shift("09:00", "17:00", day: 2)], cycle_days) }

test "a night at another job isn't called kept for sleep" {
  expect explained(night_worker(), tuesdays(7)) == [
    "Job (job): 8.00 paid hours a week",
    "Start on Mon 2027-01-11.",
    "Your own commitments leave too little sleep on 1 night in 7.",
    "This repeats every 7 days:",
    "Mon 2027-01-11 22:00-08:00  too little sleep even without this job: at most 2 h unbroken",
    "Tue 2027-01-12 09:00-17:00  required shift, leaving at 08:30 and home at 17:30",
    "Tue 2027-01-12 22:00-05:00  kept for sleep",
    "Wed 2027-01-13 22:00-05:00  kept for sleep",
    "Thu 2027-01-14 22:00-05:00  kept for sleep",
    "Fri 2027-01-15 22:00-05:00  kept for sleep",
    "Sat 2027-01-16 22:00-05:00  kept for sleep",
    "Sun 2027-01-17 22:00-05:00  kept for sleep",
  ]
}

test "the ranking warns of a short night too" {
  expect ranked(night_worker(), tuesdays(7)) == [
    "FITS",
    "1. Job (job): 8.00 paid hours a week",
    "   Start on Mon 2027-01-11.",
    "   Your own commitments leave too little sleep on 1 night in 7.",
  ]
}

fn at_the_pub(ending: Str) -> Text {
  pub_nights = `{"name": "the pub", "weekdays": ["fri", "sat"], "from": "19:00", ` + ending + "}"
  seeker(fixed_travel(30), [commitments([pub_nights])])
}

test "ten minutes off fixed sleep make a night short, each time in the combined cycle" {
  lines = explained(at_the_pub(`"to": "23:10"`), tuesdays(14))
  expect lines[0] == "Job (job): 4.00 paid hours a week"
  expect lines[2] == "Your own commitments leave too little sleep on 4 nights in 14."
  expect lines.filter(line => line.contains("even without"))
    == ["Fri 2027-01-15", "Sat 2027-01-16", "Fri 2027-01-22", "Sat 2027-01-23"].map(day => {
      "{day} 23:00-07:00  too little sleep even without this job: at most 7 h 50 min unbroken"
    })

  expect lines.count(line => line.ends_with("23:00-07:00  kept for sleep")) == 10
}

test "a commitment that ends at bedtime, or allows sleep, cuts no night short" {
  ending = each(`"to": "23:00"`, `"to": "23:10", "allows_sleep": true`)
  lines = explained(at_the_pub(ending), tuesdays(14))
  expect not lines.any(line => line.contains("too little sleep"))
  expect lines.count(line => line.ends_with("23:00-07:00  kept for sleep")) == 14
}
