import ./examples

expect ClockTime.read("7:05") == ClockTime { minute: 425 }

test "a time reads back" (written: ClockTime) { expect ClockTime.read("{written}") == written }

test "what isn't a time is refused" {
  expect ClockTime.read(
    each("", "7", "7:5", "24:00", "12:60", "-1:00", "12:00:30", "99999999999999999999:00")
  ) is none
}

expect date(examples.monday) == "Mon 2027-01-04"
expect date(-1) == "Wed 1969-12-31"
expect span(examples.span(0, 9, 17)) == "Mon 09:00-17:00"
expect span(examples.span(6, 22, 6)) == "Sun 22:00-Mon 06:00"
expect [0, 60, 450].map(duration) == ["0 min", "1 h", "7 h 30 min"]

test "a span of a week or more says how long it is, since its weekdays don't" {
  monday = examples.span(0, 9, 17)
  (days, written) = each(
    (6, "Mon 09:00-Sun 17:00"),
    (7, "Mon 09:00-Mon 17:00, 7 days later"),
    (15, "Mon 09:00-Tue 17:00, 15 days later"),
  )
  expect span(Span { ..monday, end: monday.end + days * day_minutes }) == written
}
