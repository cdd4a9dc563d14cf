// What a job board says about a job.
import ./timeline { CycleDays, Date, Hours, Repeating, Span, day_minutes, longest_cycle_days }

part proofs/posting

// The first day of a rota is 0.
pub type RotaDay = Int where 0 <= it < longest_cycle_days
pub type UnpaidMinutes = Int where 0 <= it <= day_minutes

pub data Shift {
  day: RotaDay,
  hours: Hours,
  unpaid_minutes: UnpaidMinutes = 0,
  is_required: Bool = true,
} where unpaid_minutes <= hours.minutes

pub fn Shift.paid_minutes(self) -> Int { @hours.minutes - @unpaid_minutes }

// The unpaid break is taken to be the shift's first minutes. Returns none if that's all of them.
pub fn Shift.paid_hours(self, day: Int) -> Span? {
  if @paid_minutes() == 0 { return none }
  hours = @hours.on(day)
  Span { start: hours.start + @unpaid_minutes, end: hours.end }
}

// This shift on `day` and the other on `other_day` never overlap, if both come round every `days`.
pub spec fn Shift.is_apart_from(
  self,
  day: Int,
  other: Shift,
  other_day: Int,
  days: CycleDays,
) -> Bool {
  gap = (other.hours.start_on(other_day) - @hours.start_on(day)).floor_mod(days * 1440)
  @hours.minutes <= gap and gap + other.hours.minutes <= days * 1440
}

// Optional shifts may overlap any others, as when there's a choice between an early and a long day.
pub data Rota { cycle_days: CycleDays, shifts: List<Shift> }
  where shifts.all(shift => shift.day < cycle_days) and not is_double_booked(cycle_days, shifts)

// Returns true if two required shifts overlap, which nobody could work.
pub fn is_double_booked(cycle_days: CycleDays, shifts: [Shift]) -> Bool {
  claim result == any index, shift in shifts {
    shift.is_required and not shift.avoids_required(shifts[..index], cycle_days)
  }

  for index, shift in shifts {
    if shift.is_required and shift.overlaps_required(shifts[..index], cycle_days) { return true }
  }

  false
}

pub spec fn Shift.avoids_required(self, others: [Shift], cycle_days: CycleDays) -> Bool {
  every other in others {
    if other.is_required { @is_apart_from(@day, other, other.day, cycle_days) }
  }
}

pub fn Shift.overlaps_required(self, others: [Shift], cycle_days: CycleDays) -> Bool {
  claim result == not @avoids_required(others, cycle_days)

  times = Repeating { span: @hours.on(@day), cycle_days }
  others.any(
    other => other.is_required and times.first_overlap(other.hours.on(other.day)) is not none
  )
}

// The rota's first day can fall on `earliest_start`, or any whole number of weeks later, up to
// `latest_start` if there is one.
pub data Posting {
  id: Text,
  title: Text,
  site: Text,
  rota: Rota,
  earliest_start: Date,
  latest_start: Date? = none,
} where (latest_start else earliest_start).day_number() >= earliest_start.day_number()

pub spec fn Posting.may_start_on(self, day: Int) -> Bool {
  first = @earliest_start.day_number()
  first <= day
    and (day - first) % 7 == 0
    and if @latest_start is some(last) { day <= last.day_number() }
}
