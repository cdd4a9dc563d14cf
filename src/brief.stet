// A verdict in brief: all that's needed to rank a job and sum it up. A whole verdict grows with the
// combined cycle, so a board's worth of them can take gigabytes.
import ./placement { Clash, Obstacle, Trip }
import ./plan { Plan }
import ./timeline { CycleDays, Hours }
import ./travel { Direction }
import ./verdict { Unchecked, Verdict }

pub type Brief = fit(BriefFit) | miss(BriefMiss) | unchecked(Unchecked)

// The minutes, nights and walks are those of the plan's `days`.
pub data BriefFit {
  start: Int,
  days: CycleDays,
  paid_minutes: Int,
  optional_minutes: Int,
  weeks_that_fit: Int,
  weeks_tried: Int,
  short_nights: Int,
  walks: Int,
}

pub data BriefMiss {
  start: Int,
  days: CycleDays,
  clashing_shifts: Int,
  required_shifts: Int,
  workable_minutes: Int,
  kinds_of_clash: List<KindOfClash>,
}

// Clashes are of one kind if the shifts have the same hours, and the same thing is in their way.
// This has the first of them, and how many there are.
pub data KindOfClash { trip: Trip, obstacle: Obstacle, count: Int }

pub fn Brief.new(verdict: Verdict) -> Brief {
  claim result.is_of(verdict)

  match verdict {
    :fit(fit) => :fit(BriefFit {
      start: fit.plan.start,
      days: fit.plan.days,
      paid_minutes: fit.plan.paid_minutes(),
      optional_minutes: fit.plan.optional_minutes(),
      weeks_that_fit: fit.starts.size,
      weeks_tried: fit.weeks_tried,
      short_nights: fit.short_nights.size,
      walks: fit.plan.walks().size,
    })
    :miss(miss) => :miss(BriefMiss {
      start: miss.start,
      days: miss.days,
      clashing_shifts: miss.clashes.size,
      required_shifts: miss.required_shifts,
      workable_minutes: miss.workable_minutes,
      kinds_of_clash: kinds_of_clash(miss.clashes),
    })
    :unchecked(reason) => :unchecked(reason)
  }
}

// It has the verdict's outcome and start, and the figures that a job is ranked by.
pub spec fn Brief.is_of(self, verdict: Verdict) -> Bool {
  match (self, verdict) {
    (:fit(brief), :fit(fit)) => brief.start == fit.plan.start
      and brief.days == fit.plan.days
      and brief.paid_minutes == all_pay(fit.plan)
      and brief.paid_minutes - brief.optional_minutes == required_pay(fit.plan)
    (:miss(brief), :miss(miss)) => brief.start == miss.start
      and brief.days == miss.days
      and brief.clashing_shifts == miss.clashes.size
      and brief.required_shifts == miss.required_shifts
      and brief.workable_minutes == miss.workable_minutes
    (:unchecked(given), :unchecked(reason)) => given == reason
    else => false
  }
}

pub spec fn all_pay(plan: Plan) -> Int {
  plan.trips.sum(trip => trip.shift.hours.minutes - trip.shift.unpaid_minutes)
}

pub spec fn required_pay(plan: Plan) -> Int {
  plan.trips
    .filter(trip => trip.shift.is_required)
    .sum(trip => trip.shift.hours.minutes - trip.shift.unpaid_minutes)
}

fn kinds_of_clash(clashes: [Clash]) -> List<KindOfClash> {
  var kinds = Map<(Hours, Cause), KindOfClash>()
  for clash in clashes {
    for obstacle in clash.obstacles {
      key = (clash.trip.shift.hours, cause(obstacle))
      kinds.get_or_insert_by(key, () => KindOfClash {
        trip: clash.trip,
        obstacle,
        count: 0,
      }).count += 1
    }
  }

  kinds.values()
}

// An obstacle without its times and figures.
type Cause = no_bus(Direction) | commitment(Text) | short_sleep | long_week | long_day

fn cause(obstacle: Obstacle) -> Cause {
  match obstacle {
    :no_bus(direction, _) => :no_bus(direction)
    :commitment(name, _) => :commitment(name)
    :short_sleep(_, _) => :short_sleep
    :long_week(_) => :long_week
    :long_day(_) => :long_day
  }
}
