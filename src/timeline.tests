test "spans that only touch don't overlap" {
  morning = Span { start: 0, end: 60 }
  expect not morning.overlaps(Span { start: 60, end: 90 })
  expect morning.overlaps(Span { start: 59, end: 90 })
  expect morning.shared_minutes(Span { start: 59, end: 90 }) == 1
  expect morning.shared_minutes(Span { start: 70, end: 90 }) == 0
}

test "hours that don't end later than they start run into the next day" {
  expect Hours.between(22 * 60, 6 * 60).on(1) == Span { start: 46 * 60, end: 54 * 60 }
  expect Hours.between(60, 60).minutes == 24 * 60
}

test "a week begins on Monday" {
  monday = time.Date.of(2027, 1, 4) else panic("that's a date")
  expect minute_of_week(monday.day_number() * day_minutes) == 0
  expect minute_of_week(monday.day_number() * day_minutes - 1) == week_minutes - 1
}

test "the first overlap is the one that a list of the repeats has" {
  repeating = Repeating { span: Span { start: 1380, end: 1500 }, cycle_days: 2 }
  repeats = [-2, -1, 0, 1, 2].map(n => Span { start: 1380 + n * 2880, end: 1500 + n * 2880 })
  minutes = each(1, 120, 2760, 2761)
  for start in -3000..3000 {
    other = Span { start, end: start + minutes }
    expect repeating.first_overlap(other) == repeats.first_where(span => span.overlaps(other))
  }
}

expect combine_cycles(8, 14) == 56
expect combine_cycles(28, 7) == 28
expect combine_cycles(1000, 1001) is none
