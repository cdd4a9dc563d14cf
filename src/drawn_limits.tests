// Compares `assess` with the slow model, for seekers who have limits.
import ./dice { Dice }
import ./examples { date, job, monday, seeker_with, fixed_route }
import ./model { Model, draw_crowded_week, draw_model, draw_split_shifts }
import ./posting { Posting, Shift, is_double_booked }
import ./seeker { Commitment, DayLimit, Seeker, Sleep }
import ./timeline { Hours, Repeating, Span }
import ./verdict { Verdict, assess }

// Gives the seeker one limit or both, and makes some of their commitments work.
pub fn limited(model: Model, seed: Int, most_in_a_week: Int) -> Model {
  var dice = Dice.new(seed + 4_000_000), seeker = model.seeker
  for edit commitment in seeker.commitments {
    Span { start, end } = commitment.times.span
    travel = min(dice.travel_minutes(), (end - start - 1) / 2)
    if dice.below(3) > 0 {
      commitment.work = Span { start: start + travel, end: end - travel }
    }
  }

  which = dice.below(3)
  if which != 0 { seeker.longest_week = dice.minutes(0, most_in_a_week) }
  if which != 1 {
    seeker.longest_day = DayLimit {
      minutes: dice.minutes(240, 1440),
      shortest_rest: dice.nudge(dice.one_of([1, 60, 480, 660, 660, 1440])).clamp(1, 1440),
    }
  }

  Model.new(seeker, model.posting)
}

// Shifts crowd around Sunday night, where one week and one turn of the rota meet the next. Journeys
// may be long, and sleep may come before or after a shift.
pub fn draw_bank(seed: Int) -> Model {
  var dice = Dice.new(seed), shifts = List<Shift>()
  days = dice.one_of([7, 7, 14])
  first = dice.one_of([0, 0, 0, 3, 6])
  for _ in 0..9 {
    hours = dice.hours(dice.one_of([240, 480, 720]))
    shift = Shift {
      day: (7 * dice.below(2) - first - 2 + dice.below(4)).floor_mod(days),
      hours,
      unpaid_minutes: dice.minutes(0, min(60, hours.minutes)),
      is_required: dice.below(8) == 0,
    }

    if not is_double_booked(days, shifts + [shift]) { shifts.push(shift) }
  }

  window = Hours { start: dice.minutes(0, 1439), minutes: dice.minutes(600, 1440) }
  start = monday * 1440 + dice.minutes(0, 7 * 1440)
  times = Repeating { span: Span { start, end: start + dice.length(480) }, cycle_days: 7 }
  var seeker = seeker_with(
    [Commitment { name: "other", times }],
    fixed_route(dice.minutes(0, dice.one_of([30, 300]))),
    Sleep { window, minutes: dice.length(480) },
  )
  seeker.longest_stay = dice.stay_minutes()
  Model.new(seeker, Posting {
    ..job(days, shifts),
    earliest_start: date(first),
    latest_start: date(first),
  })
}

pub fn paid(verdict: Verdict) -> Int? {
  if verdict is :fit(fit) { fit.plan.paid_minutes() } else { none }
}

// Returns what difference the limits made.
fn check(unlimited: Model, seed: Int, most_in_a_week: Int) -> Text {
  model = limited(unlimited, seed, most_in_a_week)
  verdict = assess(model.seeker, model.posting)
  model.check(verdict)
  match (paid(assess(unlimited.seeker, model.posting)), paid(verdict)) {
    (some(before), some(after)) => if after < before { "pays less" } else { "none" }
    (some(_), none) => "clashes"
    (none, some(_)) => panic("dropping the limits turned a fit into a clash")
    (none, none) => "none"
  }
}

test "any case with limits gets the model's verdict" (seed: u32) {
  set_time_limit(120s)
  _ = check(draw_model(seed), seed, 1500)
  _ = check(draw_bank(seed), seed, 1500)
}

test "limits often rule a job out, or cut its pay, and always as the model says" {
  set_time_limit(120s)
  var seen = Map<Text, Int>()
  for seed in 0..3000 { seen.increment(check(draw_model(seed), seed, 1500)) }
  expect seen["clashes"] >= 100 and seen["pays less"] >= 100
}

test "a bank around the turn of the week pays what the model finds" {
  set_time_limit(120s)
  var seen = Map<Text, Int>()
  for seed in 0..2000 { seen.increment(check(draw_bank(seed), seed, 1500)) }
  expect seen["pays less"] >= 500
}

test "with limits, a crowded week and a day of split shifts pay what the model finds" {
  set_time_limit(120s)
  var seen = Map<Text, Int>()
  for seed in 0..1000 {
    seen.increment(check(draw_crowded_week(seed), seed, 3000))
    seen.increment(check(draw_split_shifts(seed), seed, 600))
  }

  expect seen["pays less"] >= 300
}

// This has too many shifts for the model. Journeys are long and stays are short, so the seeker may
// leave home for one shift before they'd leave for an earlier one.
pub fn draw_large_bank(seed: Int) -> (Seeker, Posting) {
  var dice = Dice.new(seed), shifts = List<Shift>()
  for index in 0..60 {
    shift = Shift {
      day: (6 + dice.below(3)) % 7,
      hours: dice.hours(dice.one_of([60, 240])),
      is_required: index < 3,
    }

    if not is_double_booked(7, shifts + [shift]) { shifts.push(shift) }
  }

  window = Hours { start: dice.minutes(0, 1439), minutes: dice.minutes(900, 1440) }
  var seeker =
    seeker_with([], fixed_route(dice.minutes(60, 600)), Sleep { window, minutes: dice.length(480) })
  seeker.longest_stay = dice.minutes(0, 240)
  (seeker, job(7, shifts))
}

test "a limit that nobody could reach leaves a large bank's pay as it was" {
  set_time_limit(120s)
  var fits = 0
  for seed in 0..3000 {
    (seeker, posting) = draw_large_bank(seed)
    unlimited = paid(assess(seeker, posting))
    expect paid(assess(Seeker { ..seeker, longest_week: 7 * 1440 }, posting)) == unlimited
    if unlimited is not none { fits += 1 }
  }

  expect fits >= 1000
}
