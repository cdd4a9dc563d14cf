part of verdict

// Each later start lines up just as one of those that were tried.
proof fn no_later_week_works(
  seeker: Seeker,
  route: Route,
  posting: Posting,
  cycles: Cycles,
  starts: [Int],
) {
  spec first = posting.earliest_start.day_number()

  require cycles.suit(seeker, posting), has_first_weeks(starts, posting, cycles.weeks)
  require every tried in starts { not always_works(seeker, route, posting.rota, tried) }

  claim never_works(seeker, route, posting)

  prove every start: Int {
    if posting.may_start_on(start) { not always_works(seeker, route, posting.rota, start) }
  } by {
    week = (start - first) / 7
    workable.weeks_repeat(seeker, route, posting.rota, first, week, cycles.weeks)
    prove starts[week % cycles.weeks] == first + 7 * (week % cycles.weeks)
  }
}
