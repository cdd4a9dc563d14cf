// Checks that a fit pays the most that could be kept up for ever, over the fewest cycles that do.
import ./dice { Dice }
import ./drawn_limits { limited }
import ./drawn_walks { walking }
import ./examples { busy, job, monday, seeker_with, fixed_route }
import ./model { Model }
import ./plan { Plan }
import ./posting { Posting, Rota, Shift }
import ./seeker { DayLimit, Sleep }
import ./timeline { Hours, Span }
import ./verdict { Verdict, assess }

// The same shifts are on offer nearly every day, so that each choice bears on the next. A required
// shift is in mid-week, where no stay could reach another turn of the rota.
fn draw_daily_bank(seed: Int, days: Int, shifts_a_day: Int) -> Model {
  var dice = Dice.new(seed), shifts = List<Shift>()
  has_gaps = dice.below(4) == 0
  for _ in 0..shifts_a_day {
    hours = Hours { start: dice.minutes(0, 1439), minutes: dice.minutes(780 / shifts_a_day, 1140) }
    for day in 0..days {
      if not has_gaps or dice.below(20) > 0 {
        shifts.push(Shift { day, hours, is_required: false })
      }
    }
  }

  if dice.below(6) == 0 { shifts.push(Shift { day: 3, hours: dice.hours(120) }) }
  window = Hours { start: dice.minutes(0, 1439), minutes: dice.minutes(600, 1440) }
  sleep = Sleep { window, minutes: dice.minutes(360, 600) }
  var seeker = seeker_with([], fixed_route(dice.minutes(0, 90)), sleep)
  if dice.below(4) == 0 {
    start = monday * 1440 + dice.minutes(0, 14 * 1440)
    seeker.commitments.push(busy("busy", Span { start, end: start + dice.length(120) }, days))
  }

  if dice.below(4) == 0 { seeker = walking(seeker, seed) }
  limits = dice.below(3)
  if limits == 1 {
    // A long rest makes the shifts drift round the clock, which can take many weeks.
    seeker.longest_day = DayLimit { minutes: 1140, shortest_rest: dice.minutes(840, 1440) }
  }

  model = Model.new(seeker, job(days, shifts))
  if limits == 2 { limited(model, seed, 7 * 1440) } else { model }
}

fn written_out(posting: Posting, times: Int) -> Posting {
  Rota { cycle_days, shifts } = posting.rota
  turns = List.filled_by(times, turn => shifts.map(shift => Shift {
    ..shift,
    day: shift.day + turn * cycle_days,
  }))

  Posting { ..posting, rota: Rota { cycle_days: times * cycle_days, shifts: turns.join([]) } }
}

fn plan_of(verdict: Verdict) -> Plan {
  :fit(fit) = verdict else panic("it fits however it's written")
  fit.plan
}

// This is above zero if the plan pays more a week than the other.
fn lead(plan: Plan, other: Plan) -> Int {
  plan.paid_minutes() * other.days - other.paid_minutes() * plan.days
}

// Returns the cycles that the fit is shown over, or 0 for a miss.
fn check(model: Model) -> Int {
  :fit(fit) = assess(model.seeker, model.posting) else return 0
  model.over(fit.plan.days / model.days).check_plan(fit)
  for times in 1..=6 {
    longer = written_out(model.posting, times)
    plan = plan_of(assess(model.seeker, longer))
    expect lead(fit.plan, plan) == 0 and plan.start == fit.plan.start

    // With no room for a second cycle, this is the best choice that repeats after just these days.
    days = times * model.days
    once = plan_of(assess(model.seeker, longer, max_cycle_days: days))
    expect once.days == days and lead(fit.plan, once) >= 0
    if days % fit.plan.days == 0 { expect lead(fit.plan, once) == 0 }
    if days < fit.plan.days and once.start == fit.plan.start { expect lead(fit.plan, once) > 0 }
  }

  fit.plan.days / model.days
}

fn check_seed(seed: Int) -> Int {
  check(draw_daily_bank(seed, if seed % 3 == 0 { 14 } else { 7 }, 1 + seed % 5))
}

test "any bank pays the same however many times its rota is written out" (seed: u32) {
  set_time_limit(120s)
  _ = check_seed(seed)
}

test "banks often take two cycles to repeat, or more, and no other repeat pays better" {
  set_time_limit(120s)
  cycles = List.filled_by(600, check_seed)
  expect cycles.count(count => count == 2) >= 30 and cycles.count(count => count > 2) >= 5
}

test "one shift a day pays what the model finds, when it tries every set in a fortnight" {
  set_time_limit(120s)
  var fortnightly = 0
  for seed in 0..150 {
    model = draw_daily_bank(seed, 7, 1)
    verdict = assess(model.seeker, model.posting)
    model.check(verdict)
    :fit(fit) = verdict else continue
    most = model.over(2).most_paid(monday) else panic("it fits")
    expect fit.plan.paid_minutes() * 14 >= most * fit.plan.days
    if fit.plan.days == 14 {
      expect fit.plan.paid_minutes() == most
      fortnightly += 1
    }
  }

  expect fortnightly >= 10
}
