// Measures a job's shifts, along with the seeker's other work, against the seeker's limits.
import ./posting { Shift }
import ./seeker { Seeker }
import ./timeline { CycleDays, Span, UpToADay, day_minutes, week_around }
import ./work { Kind, Work, is_other_work }

// The required ones of `shifts` come round every `cycle_days`, and their first day falls on
// `start`.
pub type Workload {
  pub readonly seeker: read Seeker,
  pub readonly shifts: [Shift],
  pub readonly cycle_days: CycleDays,
  pub readonly start: Int,
  // The required shifts of each day of the cycle, so that a long cycle is no slower to look
  // through.
  by_day: List<List<Shift>>,
}
  claim is_by_day(@by_day, @shifts, @cycle_days)

spec fn is_by_day(by_day: [List<Shift>], shifts: [Shift], cycle_days: Int) -> Bool {
  by_day.size == cycle_days
    and (every day, listed in by_day {
      every shift in listed { shifts.has(shift) and shift.is_required and shift.day == day }
    })
    and every shift in shifts {
      if shift.is_required and shift.day < cycle_days { by_day[shift.day].has(shift) }
    }
}

pub fn Workload.new(
  seeker: Seeker,
  shifts: [Shift],
  cycle_days: CycleDays,
  start: Int,
) -> Workload {
  var by_day = List.filled(cycle_days, List<Shift>())
  for shift in shifts {
    if shift.is_required { by_day[shift.day].push(shift) }
  }

  Workload { seeker, shifts, cycle_days, start, by_day }
}

pub spec fn Workload.work(self) -> Work {
  Work { seeker: @seeker, shifts: @shifts, cycle_days: @cycle_days, start: @start }
}

// Returns the work that takes the earliest minute of `within`, if any takes one.
fn Workload.first(self, kind: Kind, within: Span) -> Span? {
  claim every minute in within.start..within.end {
    if @work().has(kind, minute) { result is some(found) and found.start <= minute }
  }

  claim if result is some(found) {
    found.overlaps(within) and every minute in found.start..found.end { @work().has(kind, minute) }
  }

  match kind {
    :other => @first_other_work(within)
    :paid => @first_shift(kind, within)
    :all => earlier(@first_other_work(within), @first_shift(kind, within))
  }
}

fn Workload.first_other_work(self, within: Span) -> Span? {
  claim every minute in within.start..within.end {
    if is_other_work(@seeker, minute) { result is some(found) and found.start <= minute }
  }

  claim if result is some(found) {
    found.overlaps(within)
      and every minute in found.start..found.end { is_other_work(@seeker, minute) }
  }

  var first: Span? = none
  for commitment in @seeker.commitments {
    times = commitment.work_times() else continue
    first = earlier(first, times.first_overlap(within))
  }

  first
}

fn Workload.first_shift(self, kind: Kind, within: Span) -> Span? {
  claim every minute in within.start..within.end {
    if @work().is_on_shift(kind, minute) { result is some(found) and found.start <= minute }
  }

  claim if result is some(found) {
    found.overlaps(within)
      and every minute in found.start..found.end { @work().is_on_shift(kind, minute) }
  }

  var first: Span? = none
  first_day = within.start.floor_div(day_minutes) - 1
  for day in first_day..within.end.floor_div(day_minutes) + 1 {
    due = @by_day[(day - @start).floor_mod(@cycle_days)]
    for at, shift in due {
      invariant every done in first_day..day {
        every other in @shifts {
          if @work().is_due(other, done) { is_no_later(first, kind, other, done, within) }
        }
      }

      invariant every other in due[..at] { is_no_later(first, kind, other, day, within) }

      counted = if kind is :paid { shift.paid_hours(day) } else { shift.hours.on(day) }
      if counted is some(hours) and hours.overlaps(within) { first = earlier(first, hours) }
    }
  }

  first
}

// If the shift counts for a minute of `within`, then `first` begins no later than it does.
spec fn is_no_later(first: Span?, kind: Kind, shift: Shift, day: Int, within: Span) -> Bool {
  begins = work.counts_from(kind, shift, day)
  max(begins, within.start) >= min(shift.hours.end_on(day), within.end)
    or (first is some(found) and found.start <= begins)
}

fn earlier(one: Span?, other: Span?) -> Span? {
  if one is some(a) and other is some(b) and b.start < a.start { other } else { one else other }
}

fn Workload.minutes(self, kind: Kind, within: Span) -> Int {
  claim result == @work().minutes(kind, within.start, within.end)

  var minutes = 0, from = within.start
  while from < within.end {
    found = @first(kind, Span { start: from, end: within.end })
    begins = max(found?.start else within.end, from)
    ends = min(found?.end else within.end, within.end)
    proof work.minutes_of_a_run(@work(), kind, from, begins, ends)
    minutes += ends - begins
    from = ends
  }

  minutes
}

// All the other work of `week`, and the job's paid minutes in it up to `until`.
pub fn Workload.total(self, week: Span, until: Int) -> Int {
  proved require week.end == week.start + 7 * 1440
  claim result == @work().total(week.start, until)

  @minutes(:other, week) + @minutes(:paid, Span { start: week.start, end: until })
}

// A week with `minutes` of required and other work, of which `over` are past the limit.
pub data LongWeek { week: Span, minutes: Int, over: Int }

// Lists the weeks in which the shift adds a minute that's over the limit.
pub fn Workload.long_weeks(self, shift: Shift, day: Int) -> List<LongWeek> {
  claim result.is_empty() == @work().keeps_week(shift, day)

  limit = @seeker.longest_week else return []
  paid = shift.paid_hours(day) else return []
  first = week_around(paid.start)
  @long_week(first, paid, limit) + @long_week(first.days_later(7), paid, limit)
}

fn Workload.long_week(self, week: Span, paid: Span, limit: Int) -> List<LongWeek> {
  spec until = min(paid.end, week.end)

  proved require week.end == week.start + 7 * 1440
  claim result.is_empty() == every minute in max(paid.start, week.start)..until {
    @work().total(week.start, minute + 1) <= limit
  }

  if not week.overlaps(paid) { return [] }

  // The total only grows, so it's enough to try the shift's last minute in the week.
  prove every minute in week.start..until {
    @work().total(week.start, minute + 1) <= @work().total(week.start, until)
  }

  if @total(week, min(paid.end, week.end)) <= limit { return [] }
  minutes = @total(week, week.end)
  [LongWeek { week, minutes, over: minutes - limit }]
}

// Returns the working day that `hours` are part of, or would be if they were worked. Returns none
// if that's longer than `longest`.
pub fn Workload.working_day(self, hours: Span, rest: UpToADay, longest: Int) -> Span? {
  claim (result is not none) == @work().has_rests_around(hours.start, hours.end, rest, longest)

  var start = hours.start, end = hours.end
  while end - start <= longest {
    // No rest is passed over.
    invariant start <= hours.start and hours.end <= end
    invariant every first in start + 1..=hours.start { not @work().is_rest(first - rest, first) }
    invariant every last in hours.end..end { not @work().is_rest(last, last + rest) }

    if @first(:all, Span { start: start - rest, end: start }) is some(before) {
      start = before.start
    } else if @first(:all, Span { start: end, end: end + rest }) is some(after) {
      end = after.end
    } else {
      proof work.rests_are_around(@work(), hours.start, hours.end, rest, longest, start, end)
      return Span { start, end }
    }
  }

  none
}

fn Workload.keeps_day(self, shift: Shift, day: Int) -> Bool {
  claim result == @work().keeps_day(shift, day)

  limit = @seeker.longest_day else return true
  @working_day(shift.hours.on(day), limit.shortest_rest, limit.minutes) is not none
}

// A working day that's too long. `hours` is none if it never ends.
pub data LongDay { hours: Span?, rest: UpToADay }

// Returns the shift's working day if that's too long. All the work repeats after `days`. A working
// day may take years of shifts, so `known` keeps the last that was measured.
pub fn Workload.long_day(
  self,
  shift: Shift,
  day: Int,
  days: CycleDays,
  edit known: LongDay?,
) -> LongDay? {
  claim (result is none) == @work().keeps_day(shift, day)

  if @keeps_day(shift, day) { return none }
  hours = shift.hours.on(day)
  rest = try @seeker.longest_day?.shortest_rest
  if known is some(long) and (long.hours is not some(times) or times.overlaps(hours)) {
    return long
  }

  known = LongDay { hours: @working_day(hours, rest, days * day_minutes), rest }
  known
}

pub fn Workload.keeps_limits(self, shift: Shift, day: Int) -> Bool {
  claim result == @work().keeps_limits(shift, day)

  @long_weeks(shift, day).is_empty() and @keeps_day(shift, day)
}
