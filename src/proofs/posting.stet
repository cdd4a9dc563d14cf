part of posting

pub proof fn required_shift_is_new(rota: Rota, at: Int) {
  require 0 <= at < rota.shifts.size

  claim if rota.shifts[at].is_required { not rota.shifts[..at].has(rota.shifts[at]) }
}

pub proof fn apart_both_ways(a: Shift, a_day: Int, b: Shift, b_day: Int, days: CycleDays) {
  claim a.is_apart_from(a_day, b, b_day, days) == b.is_apart_from(b_day, a, a_day, days)
}

pub proof fn required_shifts_are_apart(rota: Rota, a: Shift, b: Shift) {
  require rota.shifts.has(a), rota.shifts.has(b), a.is_required, b.is_required, a != b

  claim a.is_apart_from(a.day, b, b.day, rota.cycle_days)
}
