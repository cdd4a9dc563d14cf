// Checks that a fit pays the most that could be kept up for ever, over the fewest cycles that do.
import ./draw { draw_daily_bank }
import ./examples { monday }
import ./model { Model }
import ./model_checks { check_plan, check_verdict }
import ./plan { Plan }
import ./posting { Posting, Rota, Shift }
import ./verdict { Verdict, assess }

fn written_out(posting: Posting, times: Int) -> Posting {
  Rota { cycle_days, shifts } = posting.rota
  turns = List.filled_by(times, turn => shifts.map(shift => Shift {
    ..shift,
    day: shift.day + turn * cycle_days,
  }))

  Posting { ..posting, rota: Rota { cycle_days: times * cycle_days, shifts: turns.join([]) } }
}

fn plan_of(verdict: Verdict) -> Plan {
  :fit(fit) = verdict else panic("it fits however it's written")
  fit.plan
}

// This is above zero if the plan pays more a week than the other.
fn lead(plan: Plan, other: Plan) -> Int {
  plan.paid_minutes() * other.days - other.paid_minutes() * plan.days
}

// Returns the cycles that the fit is shown over, or 0 for a miss.
fn check(model: Model) -> Int {
  :fit(fit) = assess(model.seeker, model.posting) else return 0
  check_plan(model.over(fit.plan.days / model.days), fit)
  for times in 1..=6 {
    longer = written_out(model.posting, times)
    plan = plan_of(assess(model.seeker, longer))
    expect lead(fit.plan, plan) == 0 and plan.start == fit.plan.start

    // With no room for a second cycle, this is the best choice that repeats after just these days.
    days = times * model.days
    once = plan_of(assess(model.seeker, longer, max_cycle_days: days))
    expect once.days == days and lead(fit.plan, once) >= 0
    if days % fit.plan.days == 0 { expect lead(fit.plan, once) == 0 }
    if days < fit.plan.days and once.start == fit.plan.start { expect lead(fit.plan, once) > 0 }
  }

  fit.plan.days / model.days
}

fn check_seed(seed: Int) -> Int {
  check(draw_daily_bank(seed, if seed % 3 == 0 { 14 } else { 7 }, 1 + seed % 5))
}

test "any bank pays the same however many times its rota is written out" (seed: u32) {
  set_time_limit(120s)
  _ = check_seed(seed)
}

test "banks often take two cycles to repeat, or more, and no other repeat pays better" {
  set_time_limit(120s)
  cycles = List.filled_by(600, check_seed)
  expect cycles.count(count => count == 2) >= 30 and cycles.count(count => count > 2) >= 5
}

test "one shift a day pays what the model finds, when it tries every set in a fortnight" {
  set_time_limit(120s)
  var fortnightly = 0
  for seed in 0..150 {
    model = draw_daily_bank(seed, 7, 1)
    verdict = assess(model.seeker, model.posting)
    check_verdict(model, verdict)
    :fit(fit) = verdict else continue
    most = model.over(2).most_paid(monday) else panic("it fits")
    expect fit.plan.paid_minutes() * 14 >= most * fit.plan.days
    if fit.plan.days == 14 {
      expect fit.plan.paid_minutes() == most
      fortnightly += 1
    }
  }

  expect fortnightly >= 10
}
