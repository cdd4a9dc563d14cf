// What it means to keep within a seeker's limits. The claims are stated in these terms, and none of
// the spec functions run.
import ./posting { Shift }
import ./seeker { Seeker }
import ./timeline { CycleDays, week_position }

part proofs/work

// Any minute at all, where an Int would stop at 64 bits.
pub spec data AnyMinute { number: Int }

// Which minutes to count: the seeker's other work, those that the job pays for, or all of both
// with the unpaid breaks.
pub type Kind = other | paid | all

// A seeker's other work, and the required ones of `shifts`. Those come round every `cycle_days`,
// both before and after their first day falls on `start`.
pub spec data Work { seeker: Seeker, shifts: List<Shift>, cycle_days: CycleDays, start: Int }

pub spec fn Work.has(self, kind: Kind, minute: Int) -> Bool {
  (kind is not :paid and is_other_work(@seeker, minute))
    or (kind is not :other and @is_on_shift(kind, minute))
}

pub spec fn is_other_work(seeker: Seeker, minute: Int) -> Bool {
  any commitment in seeker.commitments {
    commitment.work_times() is some(times) and times.covers(minute)
  }
}

// A shift lasts a day at most, so it began on the minute's own day or the one before.
pub spec fn Work.is_on_shift(self, kind: Kind, minute: Int) -> Bool {
  any day in minute.floor_div(1440) - 1..=minute.floor_div(1440) {
    any shift in @shifts {
      @is_due(shift, day) and counts_from(kind, shift, day) <= minute < shift.hours.end_on(day)
    }
  }
}

pub spec fn Work.is_due(self, shift: Shift, day: Int) -> Bool {
  shift.is_required and (day - @start).floor_mod(@cycle_days) == shift.day
}

// A shift's unpaid break is its first minutes.
pub spec fn counts_from(kind: Kind, shift: Shift, day: Int) -> Int {
  shift.hours.start_on(day) + if kind is :paid { shift.unpaid_minutes } else { 0 }
}

pub spec fn Work.minutes(self, kind: Kind, from: Int, to: Int) -> Int {
  decreases max(to - from, 0)

  claim result >= 0

  if to <= from { return 0 }
  @minutes(kind, from, to - 1) + if @has(kind, to - 1) { 1 } else { 0 }
}

// All the other work of the week that begins at the minute `week`, and the job's up to `until`.
pub spec fn Work.total(self, week: Int, until: Int) -> Int {
  @minutes(:other, week, week + 7 * 1440) + @minutes(:paid, week, until)
}

// No paid minute of the shift is over the limit of the week in which it falls.
pub spec fn Work.keeps_week(self, shift: Shift, day: Int) -> Bool {
  limit = @seeker.longest_week else return true
  every minute in counts_from(:paid, shift, day)..shift.hours.end_on(day) {
    @total(minute - week_position(minute), minute + 1) <= limit
  }
}

pub spec fn Work.is_rest(self, from: Int, to: Int) -> Bool {
  every minute in from..to { not @has(:all, minute) }
}

// One rest ends by `from`, another begins at `to` or later, and they're at most `longest` apart.
pub spec fn Work.has_rests_around(self, from: Int, to: Int, rest: Int, longest: Int) -> Bool {
  any first in to - longest..=from {
    @is_rest(first - rest, first)
      and any last in to..=first + longest { @is_rest(last, last + rest) }
  }
}

// The working day that the shift is part of isn't too long.
pub spec fn Work.keeps_day(self, shift: Shift, day: Int) -> Bool {
  limit = @seeker.longest_day else return true
  hours = shift.hours
  @has_rests_around(hours.start_on(day), hours.end_on(day), limit.shortest_rest, limit.minutes)
}

pub spec fn Work.keeps_limits(self, shift: Shift, day: Int) -> Bool {
  opaque

  @keeps_week(shift, day) and @keeps_day(shift, day)
}

// Each limit is dropped, or is at least as high and needs no more rest.
pub spec fn is_no_stricter(after: Seeker, before: Seeker) -> Bool {
  (if after.longest_week is some(now) { before.longest_week is some(then) and now >= then })
    and if after.longest_day is some(now) {
      before.longest_day is some(then)
        and now.minutes >= then.minutes
        and now.shortest_rest <= then.shortest_rest
    }
}
