// Compares `assess` with a slow model, which paints half hours on a calendar that wraps around, and
// tries every starting week and every set of optional shifts. It calls none of the library's logic.
import random
import ./examples { job, monday }
import ./posting { Posting, Shift }
import ./seeker { Commitment, Seeker, Sleep }
import ./timeline { Hours, Repeating, Span }
import ./travel { Bus, Leg, Route, Timetable }
import ./verdict { assess }

const cell = 30

data Worked { start: Int, end: Int, leave: Int, back: Int, paid: Int }

// `days` is a number of days after which everything repeats.
data Model { seeker: Seeker, route: Route, posting: Posting, days: Int }

fn Model.new(seeker: Seeker, posting: Posting) -> Model {
  var days = 7
  while days % posting.rota.cycle_days != 0
      or seeker.commitments.any(one => days % one.times.cycle_days != 0) {
    days += 7
  }

  Model { seeker, route: seeker.routes.values()[0], posting, days }
}

fn paint(edit calendar: List<Bool>, from: Int, to: Int) {
  for at in from / cell..to / cell { calendar[at % calendar.size] = true }
}

fn is_blank(calendar: [Bool], from: Int, to: Int) -> Bool {
  for at in from / cell..to / cell {
    if calendar[at % calendar.size] { return false }
  }

  true
}

fn Model.calendar(self, includes: fn(Commitment) -> Bool) -> List<Bool> {
  var calendar = List.filled(@days * 1440 / cell, false)
  for commitment in @seeker.commitments {
    if not includes(commitment) { continue }
    first = commitment.times.span
    for day in 0..@days by commitment.times.cycle_days {
      paint(edit calendar, first.start + day * 1440, first.end + day * 1440)
    }
  }

  calendar
}

// Lists when each bus journey of the weeks around `near` leaves one door and reaches the other.
fn journeys(timetable: Timetable, near: Int) -> List<Span> {
  var all = List<Span>()
  this_week = (near / 1440 - monday) / 7
  for week in this_week - 1..=this_week + 1 {
    for bus in timetable.buses {
      departs = (monday + 7 * week) * 1440 + bus.departs
      all.push(Span {
        start: departs - timetable.walk_to_stop,
        end: departs + bus.ride + timetable.walk_from_stop,
      })
    }
  }

  all
}

fn Model.work(self, shift: Shift, day: Int) -> Worked? {
  start = day * 1440 + shift.hours.start
  end = start + shift.hours.minutes
  leave = match @route.there {
    :anytime(minutes) => start - minutes
    :by_bus(buses) => try journeys(buses, start)
      .filter(one => start - buses.longest_wait <= one.end <= start)
      .map(one => one.start)
      .max()
  }

  back = match @route.back {
    :anytime(minutes) => end + minutes
    :by_bus(buses) => try journeys(buses, end)
      .filter(one => end <= one.start <= end + buses.longest_wait)
      .map(one => one.end)
      .min()
  }

  Worked { start, end, leave, back, paid: end - start - shift.unpaid_minutes }
}

fn Model.can_work_all(self, shifts: [Worked]) -> Bool {
  committed = @calendar(_ => true)
  var awake = @calendar(one => not one.allows_sleep)
  var working = @calendar(_ => false), away = @calendar(_ => false)
  for shift in shifts {
    if not is_blank(committed, shift.leave, shift.back) { return false }
    if not is_blank(working, shift.start, shift.end) { return false }
    paint(edit working, shift.start, shift.end)
    paint(edit away, shift.leave, shift.back)
    paint(edit awake, shift.leave, shift.back)
  }

  for day in 0..@days {
    opens = day * 1440 + @seeker.sleep.window.start
    closes = opens + @seeker.sleep.window.minutes
    var run = 0, longest = 0
    for at in opens..closes by cell {
      run = if is_blank(awake, at, at + cell) { run + cell } else { 0 }
      longest = max(longest, run)
    }

    if longest < @seeker.sleep.minutes and not is_blank(away, opens, closes) { return false }
  }

  true
}

// Returns the most paid minutes in a combined cycle, or none if a required shift can't be worked.
fn Model.most_paid(self, start: Int) -> Int? {
  var required = List<Worked>(), optional = List<Worked>()
  for turn in start..start + @days by @posting.rota.cycle_days {
    for shift in @posting.rota.shifts {
      worked = @work(shift, turn + shift.day)
      if shift.is_required {
        required.push(try worked)
      } else if worked is some(extra) {
        optional.push(extra)
      }
    }
  }

  @most_paid_with(required, optional)
}

fn Model.most_paid_with(self, taken: [Worked], offered: [Worked]) -> Int? {
  if not @can_work_all(taken) { return none }
  var most = taken.sum(shift => shift.paid)
  for index, extra in offered {
    if @most_paid_with(taken + [extra], offered[index + 1..]) is some(paid) {
      most = max(most, paid)
    }
  }

  most
}

type Dice { rng: random.Rng }

fn Dice.below(edit self, limit: Int) -> Int { @rng.below(limit) }
fn Dice.one_of(edit self, choices: [Int]) -> Int { choices[@below(choices.size)] }

fn Dice.minutes(edit self, least: Int, most: Int) -> Int {
  least + cell * @below((most - least) / cell + 1)
}

fn Dice.hours(edit self, longest: Int) -> Hours {
  Hours { start: @minutes(0, 1410), minutes: @minutes(cell, longest) }
}

fn Dice.leg(edit self) -> Leg {
  if @below(2) == 0 { return :anytime(@one_of([0, 0, 30, 30, 60, 90, 1440])) }
  var buses = List<Bus>()
  for _ in 0..150 {
    buses.push(Bus { departs: @minutes(0, 7 * 1440 - cell), ride: @minutes(30, 90) })
  }

  :by_bus(Timetable {
    buses,
    walk_to_stop: @minutes(0, 30),
    walk_from_stop: @minutes(0, 30),
    longest_wait: @minutes(60, 240),
  })
}

fn Dice.seeker(edit self) -> Seeker {
  var commitments = List<Commitment>()
  for _ in 0..@below(5) {
    start = monday * 1440 + @minutes(0, 28 * 1440)
    span = Span { start, end: start + @one_of([30, 120, 480, 3000]) }
    times = Repeating { span, cycle_days: @one_of([2, 4, 7, 14, 14, 28]) }
    commitments.push(Commitment { name: "busy", times, allows_sleep: @below(4) == 0 })
  }

  window = @hours(1440)
  route = Route { there: @leg(), back: @leg() }
  Seeker {
    sleep: Sleep { window, minutes: @minutes(cell, window.minutes) },
    commitments,
    routes: Map.of_pairs([("site", route)]),
  }
}

// The shifts are bunched on two days, so that they often compete.
fn Dice.posting(edit self) -> Posting {
  days = @one_of([4, 7, 8, 14, 14, 21, 28, 28])
  first_day = if @below(4) == 0 { days - 1 } else { @below(days) }
  var shifts = List<Shift>(), required = List.filled(days * 1440 / cell, false)
  for _ in 0..=@below(if days % 14 == 0 { 5 } else if days % 7 == 0 { 2 } else { 1 }) {
    day = (first_day + @below(2)) % days
    hours = @hours(@one_of([480, 480, 1440]))
    start = day * 1440 + hours.start
    is_required = @below(3) == 0 and is_blank(required, start, start + hours.minutes)
    if is_required { paint(edit required, start, start + hours.minutes) }
    shifts.push(Shift { day, hours, unpaid_minutes: @minutes(0, 30), is_required })
  }

  job(days, shifts)
}

// Returns true if the job fits.
fn check_against_model(seed: Int) -> Bool {
  var dice = Dice { rng: random.new(seed) }
  model = Model.new(dice.seeker(), dice.posting())
  paid = List.filled_by(8, week => model.most_paid(monday + 7 * week))
  verdict = assess(model.seeker, model.posting)
  most = paid.filter_map(minutes => minutes).max() else {
    expect verdict is :miss(_)
    return false
  }

  :fit(fit) = verdict else panic("the model finds a fit")
  expect fit.plan.days == model.days
  expect fit.plan.paid_minutes() == most
  expect paid.find(most) == (fit.plan.start - monday) / 7
  expect model.can_work_all(
    fit.plan.trips.map(trip => model.work(trip.shift, trip.day) else panic("no bus"))
  )
  for week, minutes in paid {
    expect fit.starts.has(monday + 7 * (week % fit.weeks_tried)) == (minutes is not none)
  }

  true
}

test "verdicts, starts and paid hours are the model's" (seed: u32) {
  set_time_limit(120s)
  _ = check_against_model(seed)
}

test "the model's cases have plenty of both fits and misses" {
  set_time_limit(120s)
  fits = List.filled_by(5000, seed => check_against_model(seed)).count(is_fit => is_fit)
  expect 1000 <= fits <= 4000
}
