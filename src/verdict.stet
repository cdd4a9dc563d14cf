// Tries each starting week of one job, and says whether it fits.
import ./night { ShortNight, are_short_nights, find_short_nights }
import ./placement { Clash, Placement, are_apart, paid_minutes }
import ./plan { Plan }
import ./planning { best_plan }
import ./posting { Posting }
import ./seeker { Seeker }
import ./timeline { CycleDays, combine_cycles, longest_cycle_days }
import ./travel { Route }
import ./workable { always_works, is_combined_cycle, line_up_within, repeat_together }

part proofs/verdict

pub type Verdict = fit(Fit) | miss(Miss) | unchecked(Unchecked)

pub data Fit {
  // This has the start that pays best, or the earliest of those that tie.
  plan: Plan,
  // Those of the starts that were tried on which every required shift works.
  starts: List<Int>,
  // Later weeks are either past the latest start, or line up just as one of these does.
  weeks_tried: Int,
  // The nights of the plan's cycle that would be too short even without the job.
  short_nights: List<ShortNight>,
}

// The start with the fewest clashes, or the earliest of those that tie, over one combined cycle.
pub data Miss {
  start: Int,
  days: CycleDays,
  clashes: List<Clash>,
  required_shifts: Int,
  // What the required shifts that don't clash would pay.
  workable_minutes: Int,
}

pub type Unchecked = no_route | cycle_longer_than(CycleDays)

// Time and memory grow with the combined cycle, so a caller can lower `max_cycle_days` to bound
// them. That also limits the days over which a fit's choice of optional shifts may repeat.
pub fn assess(
  seeker: Seeker,
  posting: Posting,
  max_cycle_days: CycleDays = longest_cycle_days,
) -> Verdict {
  claim result.is_right(seeker, posting, max_cycle_days)
  claim if result is :fit(fit) { fit.plan.days <= max_cycle_days }

  route = seeker.routes.get(posting.site) else return :unchecked(:no_route)
  if line_up(seeker, posting) is some(cycles) and cycles.days <= max_cycle_days {
    try_each_week(seeker, route, posting, cycles, max_cycle_days)
  } else {
    :unchecked(:cycle_longer_than(max_cycle_days))
  }
}

// A job gets a fit or a miss just when there's a route to it, and the cycles line up in time.
pub spec fn Verdict.is_right(self, seeker: Seeker, posting: Posting, max_cycle_days: Int) -> Bool {
  route = seeker.routes.get(posting.site) else return self is :unchecked(:no_route)
  if line_up_within(seeker, posting.rota, max_cycle_days) {
    @is_right_answer(seeker, route, posting)
  } else {
    self is :unchecked(:cycle_longer_than(limit)) and limit == max_cycle_days
  }
}

pub spec fn never_works(seeker: Seeker, route: Route, posting: Posting) -> Bool {
  every start: Int {
    if posting.may_start_on(start) { not always_works(seeker, route, posting.rota, start) }
  }
}

pub spec fn Verdict.is_right_answer(self, seeker: Seeker, route: Route, posting: Posting) -> Bool {
  match self {
    :fit(fit) => fit.is_right(seeker, route, posting)
    :miss(miss) => miss.is_right(seeker, route, posting)
    :unchecked(_) => false
  }
}

pub spec fn Fit.is_right(self, seeker: Seeker, route: Route, posting: Posting) -> Bool {
  is_right_plan(@plan, seeker, route, posting)
    and @plan.needs_every_walk(Placement(seeker, route, posting.rota, @plan.start))
    and @plan.keeps_limits(seeker)
    and are_short_nights(@short_nights, seeker, @plan.start, @plan.days)
    and every other in @starts {
      posting.may_start_on(other) and always_works(seeker, route, posting.rota, other)
    }
}

// The job works on every day that there will ever be, and the plan has every required shift,
// and no minute that's counted twice.
pub spec fn is_right_plan(plan: Plan, seeker: Seeker, route: Route, posting: Posting) -> Bool {
  rota = posting.rota
  placement = Placement(seeker, route, rota, plan.start)
  posting.may_start_on(plan.start)
    and always_works(seeker, route, rota, plan.start)
    and repeat_together(seeker, rota, plan.days)
    and plan.is_safe(placement)
    and plan.is_complete(placement)
    and are_apart(plan.trips, plan.days)
}

// A miss has no start that would work. It shows one that's allowed, with all of that one's clashes.
pub spec fn Miss.is_right(self, seeker: Seeker, route: Route, posting: Posting) -> Bool {
  @shows_its_clashes(seeker, route, posting) and never_works(seeker, route, posting)
}

pub spec fn Miss.shows_its_clashes(self, seeker: Seeker, route: Route, posting: Posting) -> Bool {
  placement = Placement(seeker, route, posting.rota, @start)
  posting.may_start_on(@start)
    and is_combined_cycle(seeker, posting.rota, @days)
    and @clashes.size > 0
    and placement.has_clashes(@clashes, @days)
    and @required_shifts > 0
}

// A seeker's life and a rota repeat together after `days`. They can line up in `weeks` different
// ways, since starting that many weeks later only puts off the same clashes.
data Cycles { days: CycleDays, weeks: Int } where weeks >= 1

spec fn Cycles.suit(self, seeker: Seeker, posting: Posting) -> Bool {
  is_combined_cycle(seeker, posting.rota, @days)
    and workable.is_harmless_delay(seeker, posting.rota, 7 * @weeks)
}

fn line_up(seeker: Seeker, posting: Posting) -> Cycles? {
  claim if result is some(cycles) { cycles.suit(seeker, posting) }
  claim if result is none { not line_up_within(seeker, posting.rota, longest_cycle_days) }

  own_days = try seeker.cycle_days()
  common = own_days.gcd(posting.rota.cycle_days)
  weeks = if common % 7 == 0 { common / 7 } else { common }
  proof workable.common_divisor_is_harmless(seeker, posting.rota, own_days, 7 * weeks)
  Cycles { days: try combine_cycles(own_days, posting.rota.cycle_days), weeks }
}

// `starts` begins with each of the first few weeks that the posting allows, in order.
spec fn has_first_weeks(starts: [Int], posting: Posting, weeks: Int) -> Bool {
  first = posting.earliest_start.day_number()
  every week in 0..weeks {
    if posting.may_start_on(first + 7 * week) {
      week < starts.size and starts[week] == first + 7 * week
    }
  }
}

fn starts_to_try(posting: Posting, weeks: Int) -> List<Int> {
  require weeks >= 1

  claim result.size > 0 and every start in result { posting.may_start_on(start) }
  claim has_first_weeks(result, posting, weeks)

  earliest = posting.earliest_start.day_number()
  allowed = posting.latest_start.map(latest => (latest.day_number() - earliest) / 7 + 1)
  List.filled_by(min(weeks, allowed else weeks), week => earliest + 7 * week)
}

// Compares the starts, and gives the best-paid that works, or else the nearest miss.
fn try_each_week(
  seeker: Seeker,
  route: Route,
  posting: Posting,
  cycles: Cycles,
  max_cycle_days: CycleDays,
) -> Verdict {
  proved require cycles.suit(seeker, posting), cycles.days <= max_cycle_days
  claim result.is_right_answer(seeker, route, posting)
  claim if result is :fit(fit) { fit.plan.days <= max_cycle_days }

  rota = posting.rota
  starts = starts_to_try(posting, cycles.weeks)
  var best: Plan? = none, fitting = List<Int>(), nearest: Miss? = none
  for index, start in starts {
    invariant if best is some(plan) {
      is_right_plan(plan, seeker, route, posting)
        and plan.is_in_order()
        and plan.days <= max_cycle_days
    }

    invariant every other in fitting {
      posting.may_start_on(other) and always_works(seeker, route, rota, other)
    }

    invariant if nearest is some(miss) { miss.shows_its_clashes(seeker, route, posting) }
    invariant if best is none {
      every tried in 0..index { not always_works(seeker, route, rota, starts[tried]) }
    }

    placement = Placement(seeker, route, rota, start)
    clashes = placement.clashes(cycles.days)
    proof workable.one_cycle_is_enough(seeker, route, rota, start, cycles.days)
    if clashes.is_empty() {
      fitting.push(start)
      plan = best_plan(placement, cycles.days, max_cycle_days)
      if best is not some(other)
          or plan.paid_minutes() * other.days > other.paid_minutes() * plan.days {
        best = plan
      }
    } else if nearest is not some(miss) or clashes.size < miss.clashes.size {
      nearest = Miss.new(placement, cycles.days, clashes)
    }
  }

  if take best is some(plan) {
    return :fit(Fit.new(Placement(seeker, route, rota, plan.start), plan, fitting, starts.size))
  }

  proof no_later_week_works(seeker, route, posting, cycles, starts)
  :miss(nearest else panic("at least one start was tried"))
}

// Finishes the plan of the best start. Buses change no pay, so the other starts are spared them.
fn Fit.new(placement: Placement, take plan: Plan, take starts: List<Int>, weeks_tried: Int) -> Fit {
  proved require plan.is_ready_for_buses(placement), plan.is_complete(placement)
  proved require are_apart(plan.trips, plan.days)

  claim result.plan.grew_from(old plan) and result.starts == old starts
  claim result.plan.is_safe(placement)
    and result.plan.is_complete(placement)
    and are_apart(result.plan.trips, result.plan.days)
  claim result.plan.needs_every_walk(placement) and result.plan.keeps_limits(placement.seeker)
  claim are_short_nights(result.short_nights, placement.seeker, result.plan.start, result.plan.days)

  plan.take_harmless_buses(placement)
  if not plan.is_within_limits(placement.seeker) {
    panic("the counted shifts keep within the limits")
  }

  short_nights = find_short_nights(placement.seeker, plan.start, plan.days)
  Fit { plan, starts, weeks_tried, short_nights }
}

fn Miss.new(placement: Placement, days: CycleDays, take clashes: List<Clash>) -> Miss {
  required = placement.trips(placement.start, days, is_required: true)
  lost_minutes = clashes.sum(clash => clash.trip.shift.paid_minutes())
  Miss {
    start: placement.start,
    days,
    clashes,
    required_shifts: required.size,
    workable_minutes: paid_minutes(required) - lost_minutes,
  }
}
