// Draws a seeker and a job from a seed, for the drawn_*.tests and others. Each `draw_` function is
// one kind of case, and `limited` and `walking` add to any of them. written_case.tests draws cases
// with their JSON.
import ./dice { Dice }
import ./examples { busy, date, fixed_route, job, monday, seeker_with }
import ./model { Model, is_blank, paint }
import ./posting { Posting, Shift, is_double_booked }
import ./seeker { Commitment, DayLimit, Seeker, Sleep }
import ./timeline { Hours, Repeating, Span }
import ./travel { Bus, Leg, Route, Timetable }

// A few commitments and a few shifts, in cycles of mixed lengths, with buses or a fixed travel
// time.
pub fn draw_mixed_case(seed: Int) -> Model {
  var dice = Dice.new(seed)
  Model.new(dice.seeker(), dice.posting())
}

// Each shift here can move a sleep that then squeezes the next, so one choice runs through many
// nights.
pub fn draw_crowded_week(seed: Int) -> Model {
  var dice = Dice.new(seed)
  window = Hours { start: dice.minutes(0, 1439), minutes: dice.minutes(900, 1440) }
  sleep = Sleep { window, minutes: dice.minutes(420, 660) }
  shifts = List.filled_by(10, index => Shift {
    day: index % 7,
    hours: Hours { start: dice.minutes(0, 1439), minutes: dice.minutes(360, 780) },
    is_required: index == 0,
  })

  seeker = seeker_with([], fixed_route(dice.minutes(0, 90)), sleep)
  posting = Posting { ..job(7, shifts), latest_start: date(0) }
  Model.new(seeker, posting)
}

// Draws a run of shifts with short gaps between them, which often crosses the end of the rota.
pub fn draw_split_shifts(seed: Int) -> Model {
  var dice = Dice.new(seed), shifts = List<Shift>()
  var start = dice.minutes(5 * 1440, 7 * 1440)
  for _ in 0..2 + dice.below(4) {
    hours = Hours { start: start % 1440, minutes: dice.length(180) }
    shift = Shift { day: start / 1440 % 7, hours, is_required: dice.below(2) == 0 }
    shifts.insert(dice.below(shifts.size + 1), shift)
    start += hours.minutes + dice.minutes(0, 150)
  }

  // The model tries every set of optional shifts, so the combined cycle is kept to a week.
  var seeker = dice.seeker()
  seeker.commitments.retain(one => one.times.cycle_days == 7)
  Model.new(seeker, Posting { ..job(7, shifts), latest_start: date(0) })
}

// Shifts crowd around Sunday night, where one week and one turn of the rota meet the next. Journeys
// may be long, and sleep may come before or after a shift.
pub fn draw_bank(seed: Int) -> Model {
  var dice = Dice.new(seed), shifts = List<Shift>()
  days = dice.one_of([7, 7, 14])
  first = dice.one_of([0, 0, 0, 3, 6])
  for _ in 0..9 {
    hours = dice.hours(dice.one_of([240, 480, 720]))
    shift = Shift {
      day: (7 * dice.below(2) - first - 2 + dice.below(4)).floor_mod(days),
      hours,
      unpaid_minutes: dice.minutes(0, min(60, hours.minutes)),
      is_required: dice.below(8) == 0,
    }

    if not is_double_booked(days, shifts + [shift]) { shifts.push(shift) }
  }

  window = Hours { start: dice.minutes(0, 1439), minutes: dice.minutes(600, 1440) }
  start = monday * 1440 + dice.minutes(0, 7 * 1440)
  times = Repeating { span: Span { start, end: start + dice.length(480) }, cycle_days: 7 }
  var seeker = seeker_with(
    [Commitment { name: "other", times }],
    fixed_route(dice.minutes(0, dice.one_of([30, 300]))),
    Sleep { window, minutes: dice.length(480) },
  )
  seeker.longest_stay = dice.stay_minutes()
  Model.new(seeker, Posting {
    ..job(days, shifts),
    earliest_start: date(first),
    latest_start: date(first),
  })
}

// The same shifts are on offer nearly every day, so that each choice bears on the next. A required
// shift is in mid-week, where no stay could reach another turn of the rota.
pub fn draw_daily_bank(seed: Int, days: Int, shifts_a_day: Int) -> Model {
  var dice = Dice.new(seed), shifts = List<Shift>()
  has_gaps = dice.below(4) == 0
  for _ in 0..shifts_a_day {
    hours = Hours { start: dice.minutes(0, 1439), minutes: dice.minutes(780 / shifts_a_day, 1140) }
    for day in 0..days {
      if not has_gaps or dice.below(20) > 0 {
        shifts.push(Shift { day, hours, is_required: false })
      }
    }
  }

  if dice.below(6) == 0 { shifts.push(Shift { day: 3, hours: dice.hours(120) }) }
  window = Hours { start: dice.minutes(0, 1439), minutes: dice.minutes(600, 1440) }
  sleep = Sleep { window, minutes: dice.minutes(360, 600) }
  var seeker = seeker_with([], fixed_route(dice.minutes(0, 90)), sleep)
  if dice.below(4) == 0 {
    start = monday * 1440 + dice.minutes(0, 14 * 1440)
    seeker.commitments.push(busy("busy", Span { start, end: start + dice.length(120) }, days))
  }

  if dice.below(4) == 0 { seeker = walking(seeker, seed) }
  limits = dice.below(3)
  if limits == 1 {
    // A long rest makes the shifts drift round the clock, which can take many weeks.
    seeker.longest_day = DayLimit { minutes: 1140, shortest_rest: dice.minutes(840, 1440) }
  }

  model = Model.new(seeker, job(days, shifts))
  if limits == 2 { limited(model, seed, 7 * 1440) } else { model }
}

// This has too many shifts for the model. Journeys are long and stays are short, so the seeker may
// leave home for one shift before they'd leave for an earlier one.
pub fn draw_large_bank(seed: Int) -> (Seeker, Posting) {
  var dice = Dice.new(seed), shifts = List<Shift>()
  for index in 0..60 {
    shift = Shift {
      day: (6 + dice.below(3)) % 7,
      hours: dice.hours(dice.one_of([60, 240])),
      is_required: index < 3,
    }

    if not is_double_booked(7, shifts + [shift]) { shifts.push(shift) }
  }

  window = Hours { start: dice.minutes(0, 1439), minutes: dice.minutes(900, 1440) }
  var seeker =
    seeker_with([], fixed_route(dice.minutes(60, 600)), Sleep { window, minutes: dice.length(480) })
  seeker.longest_stay = dice.minutes(0, 240)
  (seeker, job(7, shifts))
}

// Gives the seeker one limit or both, and makes some of their commitments work.
pub fn limited(model: Model, seed: Int, most_in_a_week: Int) -> Model {
  var dice = Dice.new(seed + 4_000_000), seeker = model.seeker
  for edit commitment in seeker.commitments {
    Span { start, end } = commitment.times.span
    travel = min(dice.travel_minutes(), (end - start - 1) / 2)
    if dice.below(3) > 0 {
      commitment.work = Span { start: start + travel, end: end - travel }
    }
  }

  which = dice.below(3)
  if which != 0 { seeker.longest_week = dice.minutes(0, most_in_a_week) }
  if which != 1 {
    seeker.longest_day = DayLimit {
      minutes: dice.minutes(240, 1440),
      shortest_rest: dice.nudge(dice.one_of([1, 60, 480, 660, 660, 1440])).clamp(1, 1440),
    }
  }

  Model.new(seeker, model.posting)
}

// Buses are scarce and a walk may be long, so one shift's journey may reach past another's.
fn Dice.leg_with_a_walk(edit self) -> Leg {
  var buses = List<Bus>()
  for _ in 0..@one_of([0, 30, 60, 60, 150]) {
    buses.push(Bus { departs: @minutes(0, 7 * 1440 - 1), ride: @minutes(0, 60) })
  }

  :by_bus(Timetable {
    buses,
    walk_to_stop: @minutes(0, 30),
    longest_journey: @minutes(30, 480),
    walk_all_the_way: if @below(8) > 0 { some(@length(@one_of([60, 360]))) } else { none },
  })
}

// Gives the seeker a route by bus, most of whose ways can be walked.
pub fn walking(take seeker: Seeker, seed: Int) -> Seeker {
  var dice = Dice.new(seed + 8_000_000)
  seeker.routes["site"] = Route { there: dice.leg_with_a_walk(), back: dice.leg_with_a_walk() }
  seeker
}

fn Dice.leg(edit self) -> Leg {
  if @below(2) == 0 { return :anytime(@travel_minutes()) }
  var buses = List<Bus>()
  for _ in 0..@one_of([0, 1, 20, 150, 150, 150, 150, 150, 150, 150]) {
    buses.push(Bus { departs: @minutes(0, 7 * 1440 - 1), ride: @minutes(30, 90) })
  }

  :by_bus(Timetable {
    buses,
    walk_to_stop: @minutes(0, 30),
    walk_from_stop: @minutes(0, 30),
    longest_journey: @minutes(90, 390),
  })
}

fn Dice.seeker(edit self) -> Seeker {
  var commitments = List<Commitment>()
  for number in 0..@below(5) {
    start = monday * 1440 + @minutes(0, 28 * 1440)
    span = Span { start, end: start + @nudge(@one_of([30, 120, 480, 3000])) }
    times = Repeating { span, cycle_days: @one_of([2, 4, 7, 14, 14, 28]) }
    commitments.push(Commitment { name: "busy {number}", times, allows_sleep: @below(4) == 0 })
  }

  window = @hours(1440)
  route = Route { there: @leg(), back: @leg() }
  Seeker {
    sleep: Sleep { window, minutes: @length(window.minutes) },
    commitments,
    routes: Map.of_pairs([("site", route)]),
    longest_stay: @stay_minutes(),
  }
}

// The shifts are bunched on two days, so that they often compete.
fn Dice.posting(edit self) -> Posting {
  days = @one_of([4, 7, 8, 14, 14, 21, 28, 28])
  first_day = if @below(4) == 0 { days - 1 } else { @below(days) }
  var shifts = List<Shift>(), required = List.filled(days * 1440, u8(0))
  for _ in 0..=@below(if days % 14 == 0 { 5 } else if days % 7 == 0 { 2 } else { 1 }) {
    day = (first_day + @below(2)) % days
    hours = @hours(@one_of([480, 480, 1440]))
    start = day * 1440 + hours.start
    is_required = @below(3) == 0 and is_blank(required, start, start + hours.minutes)
    if is_required { paint(edit required, start, start + hours.minutes) }
    shifts.push(Shift {
      day,
      hours,
      unpaid_minutes: @minutes(0, min(30, hours.minutes)),
      is_required,
    })
  }

  earliest = @below(14)
  latest_start = if @below(3) == 0 {
    some(date(earliest + @one_of([0, 6, 7, 8, 13, 14, 20, 21])))
  } else {
    none
  }

  Posting { ..job(days, shifts), earliest_start: date(earliest), latest_start }
}
