// Shows that work which keeps the limits still does if there's less of it, or it's some weeks
// later.
part of work

// From `from` there's no work until `begins`, and then nothing else until `to`.
pub proof fn minutes_of_a_run(work: Work, kind: Kind, from: Int, begins: Int, to: Int) {
  require from <= begins, from <= to
  require every minute in from..to { work.has(kind, minute) == (begins <= minute) }
  decreases to - from

  claim work.minutes(kind, from, to) == max(to - begins, 0)

  if from < to { minutes_of_a_run(work, kind, from, begins, to - 1) }
}

// A minute of `after`, `days` later, is work only if it was before.
pub spec fn is_no_heavier(after: Work, days: Int, before: Work) -> Bool {
  every minute: AnyMinute { is_no_heavier_at(after, days, before, minute.number) }
}

pub spec fn is_no_heavier_at(after: Work, days: Int, before: Work, minute: Int) -> Bool {
  later = minute + days * 1440
  (if after.has(:other, later) { before.has(:other, minute) })
    and (if after.has(:paid, later) { before.has(:paid, minute) })
    and if after.has(:all, later) { before.has(:all, minute) }
}

proof fn no_more_minutes(after: Work, days: Int, before: Work, kind: Kind, from: Int, to: Int) {
  require is_no_heavier(after, days, before)

  claim after.minutes(kind, from + days * 1440, to + days * 1440) <= before.minutes(kind, from, to)
}

proof fn week_is_still_kept(after: Work, days: Int, before: Work, shift: Shift, day: Int) {
  require days % 7 == 0,
    is_no_heavier(after, days, before),
    is_no_stricter(after.seeker, before.seeker)
  require before.keeps_week(shift, day)

  claim after.keeps_week(shift, day + days)

  if after.seeker.longest_week is some(limit) {
    prove every later in counts_from(:paid, shift, day + days)..shift.hours.end_on(day + days) {
      after.total(later - week_position(later), later + 1) <= limit
    } by {
      minute = later - days * 1440
      prove week_position(later) == week_position(minute)

      // Neither part of the week's total has grown.
      week = minute - week_position(minute)
      no_more_minutes(after, days, before, :other, week, week + 7 * 1440)
      no_more_minutes(after, days, before, :paid, week, minute + 1)
    }
  }
}

proof fn rest_stays(after: Work, days: Int, before: Work, from: Int, to: Int) {
  require is_no_heavier(after, days, before), before.is_rest(from, to)

  claim after.is_rest(from + days * 1440, to + days * 1440)
}

proof fn day_is_still_kept(after: Work, days: Int, before: Work, shift: Shift, day: Int) {
  require is_no_heavier(after, days, before), is_no_stricter(after.seeker, before.seeker)
  require before.keeps_day(shift, day)

  claim after.keeps_day(shift, day + days)

  if after.seeker.longest_day is some(now) and before.seeker.longest_day is some(then) {
    from = shift.hours.start_on(day)
    to = shift.hours.end_on(day)
    moved = days * 1440
    prove every first in to - then.minutes..=from {
      every last in to..=first + then.minutes {
        if before.is_rest(first - then.shortest_rest, first)
            and before.is_rest(last, last + then.shortest_rest) {
          after.has_rests_around(from + moved, to + moved, now.shortest_rest, now.minutes)
        }
      }
    } by {
      // The rests on each side of the working day are still there.
      rest_stays(after, days, before, first - now.shortest_rest, first)
      rest_stays(after, days, before, last, last + now.shortest_rest)
    }
  }
}

pub proof fn rests_are_around(
  work: Work,
  from: Int,
  to: Int,
  rest: Int,
  longest: Int,
  first: Int,
  last: Int,
) {
  require first <= from, to <= last, last - first <= longest
  require work.is_rest(first - rest, first), work.is_rest(last, last + rest)

  claim work.has_rests_around(from, to, rest, longest)
}

pub proof fn limits_are_still_kept(after: Work, days: Int, before: Work, shift: Shift, day: Int) {
  require days % 7 == 0,
    is_no_heavier(after, days, before),
    is_no_stricter(after.seeker, before.seeker)
  require before.keeps_limits(shift, day)

  claim after.keeps_limits(shift, day + days)

  week_is_still_kept(after, days, before, shift, day)
  day_is_still_kept(after, days, before, shift, day)
}

// The same shifts, begun on `new_start`, meet the seeker's life just as they did `days` before.
pub spec fn Work.recurs(self, new_start: Int, days: Int) -> Bool {
  @seeker.repeats_after(days) and (@start + days - new_start) % @cycle_days == 0
}

proof fn other_work_repeats(seeker: Seeker, days: Int, minute: Int) {
  require seeker.repeats_after(days), is_other_work(seeker, minute + days * 1440)

  claim is_other_work(seeker, minute)
}

proof fn shifts_repeat(work: Work, new_start: Int, days: Int, kind: Kind, minute: Int) {
  spec moved = Work { ..work, start: new_start }

  require work.recurs(new_start, days)

  claim if moved.is_on_shift(kind, minute + days * 1440) { work.is_on_shift(kind, minute) }

  today = minute.floor_div(1440)
  prove every day in today + days - 1..=today + days {
    (day - new_start).floor_mod(work.cycle_days)
      == (day - days - work.start).floor_mod(work.cycle_days)
  }
}

proof fn minute_repeats(work: Work, new_start: Int, days: Int, minute: Int) {
  require work.recurs(new_start, days)

  claim is_no_heavier_at(Work { ..work, start: new_start }, days, work, minute)

  if is_other_work(work.seeker, minute + days * 1440) {
    other_work_repeats(work.seeker, days, minute)
  }

  // That goes for the shifts too, with their breaks or without.
  shifts_repeat(work, new_start, days, :paid, minute)
  shifts_repeat(work, new_start, days, :all, minute)
}

pub proof fn limits_repeat(work: Work, new_start: Int, days: Int, shift: Shift, day: Int) {
  spec moved = Work { ..work, start: new_start }

  require work.recurs(new_start, days), work.keeps_limits(shift, day)

  claim moved.keeps_limits(shift, day + days)

  prove every minute: AnyMinute { is_no_heavier_at(moved, days, work, minute.number) } by {
    minute_repeats(work, new_start, days, minute.number)
  }

  limits_are_still_kept(moved, days, work, shift, day)
}
