// The rules that a plan has to keep. The claims are stated in these terms, and only
// `is_within_limits` runs.
part of plan

import ../placement { Placement }
import ../seeker { Seeker }
import ../work { Work }
import ../workable { commitments_allow_sleep, has_travel, is_cut_short, is_due, keeps_commitments }
import ../workload { Workload }

// A plan has to protect the two nights before its days and the two after, since its shifts can
// reach those. The claims say so here, and don't go by the code's `reach`.
pub spec fn night_at(start: Int, index: Int) -> Int { start - 2 + index }
pub spec fn night_count(days: Int) -> Int { days + 4 }

// Each night's sleep is protected, and each trip can be made without taking a minute from that or
// from a commitment. The limits on hours are left to `keeps_limits`.
pub spec fn Plan.is_safe(self, placement: Placement) -> Bool {
  @start == placement.start
    and @sleeps.size == night_count(@days)
    and sleeps_repeat(@sleeps, @days)
    and (every index, sleep in @sleeps {
      is_protected_sleep(placement.seeker, night_at(@start, index), sleep)
    })
    and every trip in @trips {
      @start <= trip.day < @start + @days
        and is_available(placement, trip)
        and keeps_clear(trip, @sleeps)
    }
}

pub spec fn Plan.is_in_order(self) -> Bool {
  every index, trip in @trips {
    every before in 0..index { @trips[before].day <= trip.day }
  }
}

// The seeker's other work, and every counted shift, cycle after cycle.
pub spec fn Plan.work(self, seeker: Seeker) -> Work {
  Work { seeker, shifts: @trips.map(trip => trip.as_required(@days)), cycle_days: @days, start: 0 }
}

pub spec fn Plan.keeps_limits(self, seeker: Seeker) -> Bool {
  every trip in @trips { @work(seeker).keeps_limits(trip.shift, trip.day) }
}

// The search for optional shifts isn't proved, so this measures its answer afresh.
pub fn Plan.is_within_limits(self, seeker: Seeker) -> Bool {
  claim result == @keeps_limits(seeker)

  if not seeker.has_limits() { return true }
  shifts = @trips.map(trip => trip.as_required(@days))
  workload = Workload(seeker, shifts, @days, 0)
  @trips.all(trip => workload.keeps_limits(trip.shift, trip.day))
}

// No required shift of the cycle is left out.
pub spec fn Plan.is_complete(self, placement: Placement) -> Bool {
  every day in @start..@start + @days {
    every shift in placement.rota.shifts {
      if shift.is_required and is_due(placement.rota, @start, shift, day) {
        any trip in @trips { trip.shift == shift and trip.day == day }
      }
    }
  }
}

// The nights past the end of the cycle are slept just as its first ones are.
pub spec fn sleeps_repeat(sleeps: [Span], days: Int) -> Bool {
  every index in max(days, 0)..sleeps.size {
    sleeps[index].start == sleeps[index - max(days, 0)].start + days * 1440
      and sleeps[index].end == sleeps[index - max(days, 0)].end + days * 1440
  }
}

// The trip is on the rota, has a journey or a stay on each side, and takes no minute from a
// commitment.
pub spec fn is_available(placement: Placement, trip: Trip) -> Bool {
  placement.is_due_by_allowed_ways(trip)
    and has_travel(placement.seeker, placement.route, placement.rota, trip.shift, trip.day)
    and keeps_commitments(placement.seeker, trip.away.start, trip.away.end)
}

pub spec fn keeps_clear(trip: Trip, sleeps: [Span]) -> Bool {
  every sleep in sleeps { sleep.end <= trip.away.start or trip.away.end <= sleep.start }
}

// A night that's cut short keeps its whole window. Every other has a sleep that can be slept.
pub spec fn is_protected_sleep(seeker: Seeker, night: Int, sleep: Span) -> Bool {
  if is_cut_short(seeker, night) {
    is_whole_window(seeker, night, sleep)
  } else {
    is_full_sleep(seeker, night, sleep)
  }
}

pub spec fn is_whole_window(seeker: Seeker, night: Int, sleep: Span) -> Bool {
  window = seeker.sleep.window
  sleep.start == window.start_on(night) and sleep.end == window.end_on(night)
}

// It's all that's needed, with no commitment to break it.
pub spec fn is_full_sleep(seeker: Seeker, night: Int, sleep: Span) -> Bool {
  need = seeker.sleep
  need.window.start_on(night) <= sleep.start
    and sleep.end <= need.window.end_on(night)
    and sleep.end - sleep.start == need.minutes
    and commitments_allow_sleep(seeker, sleep.start, sleep.end)
}
