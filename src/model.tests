// A slow model of the rules. It paints each minute on a calendar that wraps around, and tries every
// set of optional shifts. It calls none of the library's logic.
//
// `Model.work` finds how a shift is got to and from, a `Diary` says whether shifts can be worked
// together, and `Model.clashes` says why not. model_checks.tests holds a verdict up to all that.
import ./examples { monday }
import ./night { ShortNight }
import ./placement { Obstacle }
import ./posting { Posting, Shift }
import ./seeker { Commitment, DayLimit, Seeker, Sleep }
import ./timeline { Repeating, Span }
import ./travel { Bus, Leg, NearestBuses, Route, Timetable }
import ./workload { LongDay, LongWeek }

// `days` is a number of days after which everything repeats.
pub data Model { seeker: Seeker, route: Route, posting: Posting, days: Int }

pub fn Model.new(seeker: Seeker, posting: Posting) -> Model {
  var days = 7
  while days % posting.rota.cycle_days != 0
      or seeker.commitments.any(one => days % one.times.cycle_days != 0) {
    days += 7
  }

  route = seeker.routes.get(posting.site) else panic("the model needs a route")
  Model { seeker, route, posting, days }
}

// The same case, on a calendar that only wraps around after several combined cycles.
pub fn Model.over(self, cycles: Int) -> Model { Model { ..self, days: cycles * @days } }

pub fn paint(edit calendar: List<u8>, from: Int, to: Int) {
  for at in from..to { calendar[at.floor_mod(calendar.size)] += 1 }
}

fn erase(edit calendar: List<u8>, from: Int, to: Int) {
  for at in from..to { calendar[at.floor_mod(calendar.size)] -= 1 }
}

pub fn is_blank(calendar: [u8], from: Int, to: Int) -> Bool {
  for at in from..to {
    if calendar[at.floor_mod(calendar.size)] > 0 { return false }
  }

  true
}

fn Model.calendar(self, times_of: fn(Commitment) -> Span?) -> List<u8> {
  var calendar = List.filled(@days * 1440, u8(0))
  for commitment in @seeker.commitments {
    first = times_of(commitment) else continue
    for day in 0..@days by commitment.times.cycle_days {
      paint(edit calendar, first.start + day * 1440, first.end + day * 1440)
    }
  }

  calendar
}

// One bus on one date, from leaving one door to reaching the other.
data Journey { bus: Bus, start: Int, end: Int }

// Lists each bus journey of the weeks around `near`.
fn journeys(timetable: Timetable, near: Int) -> List<Journey> {
  var all = List<Journey>()
  this_week = (near - monday * 1440).floor_div(7 * 1440)
  for week in this_week - 2..=this_week + 2 {
    for bus in timetable.buses {
      departs = (monday + 7 * week) * 1440 + bus.departs
      all.push(Journey {
        bus,
        start: departs - timetable.walk_to_stop,
        end: departs + bus.ride + timetable.walk_from_stop,
      })
    }
  }

  all
}

fn Model.leave_for(self, start: Int) -> Int? {
  match @route.there {
    :anytime(minutes) => start - minutes
    :by_bus(buses) => journeys(buses, start)
      .filter(one => start - buses.longest_journey <= one.start and one.end <= start)
      .map(one => one.start)
      .max()
  }
}

fn Model.back_from(self, end: Int) -> Int? {
  match @route.back {
    :anytime(minutes) => end + minutes
    :by_bus(buses) => journeys(buses, end)
      .filter(one => end <= one.start and one.end <= end + buses.longest_journey)
      .map(one => one.end)
      .min()
  }
}

fn offered_walk(leg: Leg) -> Int? {
  :by_bus(buses) = leg else return none
  try buses.walk_all_the_way
}

// Returns the minutes on foot, if the seeker would walk rather than take `by_bus` minutes.
fn walk_instead(leg: Leg, by_bus: Int?, rides: Bool) -> Int? {
  on_foot = try offered_walk(leg)
  if by_bus is not some(minutes) or (not rides and on_foot < minutes) { on_foot } else { none }
}

// Watches the clock until the journey would be over, or with none for as long as the seeker will
// stay. Returns the minutes until a required shift of this turn of the rota `is_met`.
fn Model.wait_for(self, journey: Int?, is_met: fn(Shift, Int) -> Bool) -> Int? {
  for minutes in 0..(journey else (@seeker.longest_stay + 1)) {
    if @posting.rota.shifts.any(one => one.is_required and is_met(one, minutes)) { return minutes }
  }

  none
}

// One shift on one date. The seeker is away from `leave` until `back`.
pub data Worked {
  start: Int,
  end: Int,
  leave: Int,
  back: Int,
  stays_before: Bool,
  stays_after: Bool,
  walks_there: Bool,
  walks_back: Bool,
  has_travel: Bool,
  paid: Int,
}

// The ways on which the seeker takes any bus that there is, and not the quicker of bus and walk.
pub data Rides { there: Bool = false, back: Bool = false }

// A journey that has no bus, and no walk or stay in its place, is left out.
pub fn Model.work(self, shift: Shift, day: Int, rides: Rides = Rides {}) -> Worked {
  start = day * 1440 + shift.hours.start
  end = start + shift.hours.minutes
  turn = day - shift.day
  var leave = @leave_for(start), back = @back_from(end), stays_before = false, stays_after = false
  walk_there = walk_instead(@route.there, leave.map(minute => start - minute), rides.there)
  if walk_there is some(minutes) { leave = start - minutes }
  walk_back = walk_instead(@route.back, back.map(minute => minute - end), rides.back)
  if walk_back is some(minutes) { back = end + minutes }

  since = @wait_for(
    leave.map(minute => start - minute),
    (one, minutes) => begins(one, turn) + one.hours.minutes == start - minutes,
  )
  if since is some(gap) {
    leave = start - gap
    stays_before = true
  }

  until = @wait_for(
    back.map(minute => minute - end),
    (one, minutes) => begins(one, turn) == end + minutes,
  )
  if until is some(gap) {
    back = end + gap
    stays_after = true
  }

  Worked {
    start,
    end,
    leave: leave else start,
    back: back else end,
    stays_before,
    stays_after,
    walks_there: walk_there is not none and not stays_before,
    walks_back: walk_back is not none and not stays_after,
    has_travel: leave is not none and back is not none,
    paid: end - start - shift.unpaid_minutes,
  }
}

fn begins(shift: Shift, turn: Int) -> Int { (turn + shift.day) * 1440 + shift.hours.start }

// Lists the required shifts of a combined cycle, or else the optional ones.
pub fn Model.shifts(self, start: Int, is_required: Bool) -> List<Worked> {
  var all = List<Worked>()
  for turn in start..start + @days by @posting.rota.cycle_days {
    for shift in @posting.rota.shifts {
      if shift.is_required == is_required { all.push(@work(shift, turn + shift.day)) }
    }
  }

  all
}

// Each calendar counts the things that take each minute, so that a shift can be taken off again.
pub data Diary {
  sleep: Sleep,
  longest_week: Int?,
  longest_day: DayLimit?,
  committed: List<u8>,
  awake: List<u8>,
  working: List<u8>,
  away: List<u8>,
  other_work: List<u8>,
  // The minutes of other work, and of the job's pay, in each week from `monday`.
  weeks: List<Int>,
}

pub fn Model.diary(self) -> Diary {
  other_work = @calendar(one => one.work)
  var weeks = List.filled(@days / 7, 0)
  if @seeker.longest_week is not none {
    for minute, count in other_work {
      if count > 0 { weeks[week_of(minute).floor_mod(weeks.size)] += 1 }
    }
  }

  Diary {
    sleep: @seeker.sleep,
    longest_week: @seeker.longest_week,
    longest_day: @seeker.longest_day,
    committed: @calendar(one => some(one.times.span)),
    awake: @calendar(one => if one.allows_sleep { none } else { some(one.times.span) }),
    working: @calendar(_ => none),
    away: @calendar(_ => none),
    other_work,
    weeks,
  }
}

fn week_of(minute: Int) -> Int { (minute - monday * 1440).floor_div(7 * 1440) }

pub fn Diary.add(edit self, shift: Worked) {
  paint(edit @working, shift.start, shift.end)
  paint(edit @away, shift.leave, shift.back)
  @count_pay(shift, 1)
}

pub fn Diary.remove(edit self, shift: Worked) {
  erase(edit @working, shift.start, shift.end)
  erase(edit @away, shift.leave, shift.back)
  @count_pay(shift, -1)
}

fn Diary.count_pay(edit self, shift: Worked, change: Int) {
  if @longest_week is none { return }
  for minute in shift.end - shift.paid..shift.end {
    @weeks[week_of(minute).floor_mod(@weeks.size)] += change
  }
}

// Lists the weeks that the shift is paid in, and that have too much work in all.
fn Diary.full_weeks(self, shift: Worked) -> List<LongWeek> {
  limit = @longest_week else return []
  if shift.paid == 0 { return [] }
  var full = List<LongWeek>()
  for week in week_of(shift.end - shift.paid)..=week_of(shift.end - 1) {
    start = (monday + 7 * week) * 1440
    minutes = @weeks[week.floor_mod(@weeks.size)]
    if minutes > limit {
      full.push(LongWeek {
        week: Span { start, end: start + 7 * 1440 },
        minutes,
        over: minutes - limit,
      })
    }
  }

  full
}

// Watches the clock from a minute of work, forwards or backwards, and returns the last one before a
// rest. Returns none if it goes all round the calendar.
fn Diary.last_before_rest(self, from: Int, step: Int, rest: Int) -> Int? {
  var last = from, minute = from
  while (minute - last).abs() < rest {
    minute += step
    at = minute.floor_mod(@working.size)
    if @working[at] > 0 or @other_work[at] > 0 { last = minute }
    if (last - from).abs() > @working.size { return none }
  }

  last
}

fn Diary.long_day(self, shift: Worked) -> LongDay? {
  DayLimit { minutes, shortest_rest: rest } = try @longest_day
  first = @last_before_rest(shift.start, -1, rest) else return LongDay { hours: none, rest }
  last = @last_before_rest(shift.start, 1, rest) else panic("a rest comes round again")
  if last + 1 - first <= minutes { return none }
  LongDay { hours: Span { start: first, end: last + 1 }, rest }
}

// Lists the sleep windows that the shift takes a minute of.
fn Diary.windows_reached(self, shift: Worked) -> List<Span> {
  var windows = List<Span>()
  for day in shift.leave.floor_div(1440) - 2..=shift.back.floor_div(1440) + 1 {
    opens = day * 1440 + @sleep.window.start
    closes = opens + @sleep.window.minutes
    if max(opens, shift.leave) < min(closes, shift.back) {
      windows.push(Span { start: opens, end: closes })
    }
  }

  windows
}

fn Diary.longest_sleep(self, window: Span) -> Int {
  var run = 0, longest = 0
  for minute in window.start..window.end {
    at = minute.floor_mod(@away.size)
    run = if @awake[at] == 0 and @away[at] == 0 { run + 1 } else { 0 }
    longest = max(longest, run)
  }

  longest
}

pub fn Diary.short_nights(self, start: Int, days: Int) -> List<ShortNight> {
  var short = List<ShortNight>()
  for day in start..start + days {
    opens = day * 1440 + @sleep.window.start
    window = Span { start: opens, end: opens + @sleep.window.minutes }
    minutes_left = @longest_sleep(window)
    if minutes_left < @sleep.minutes { short.push(ShortNight { day, window, minutes_left }) }
  }

  short
}

// Adds the shift if it can be worked along with those that are there already.
pub fn Diary.try_add(edit self, shift: Worked) -> Bool {
  if not shift.has_travel or not is_blank(@committed, shift.leave, shift.back) { return false }
  if not is_blank(@working, shift.start, shift.end) { return false }
  @add(shift)
  if @windows_reached(shift).all(window => @longest_sleep(window) >= @sleep.minutes)
      and @full_weeks(shift).is_empty()
      and @long_day(shift) is none {
    return true
  }

  @remove(shift)
  false
}

// Returns the most that's paid for all of `required` and any of `optional`, or none if the required
// shifts can't be worked together. It leaves the diary as it was.
pub fn Diary.most_paid(edit self, required: [Worked], optional: [Worked]) -> Int? {
  if required.first() is some(shift) {
    if not @try_add(shift) { return none }
    rest = @most_paid(required[1..], optional)
    @remove(shift)
    return shift.paid + try rest
  }

  var most = 0
  for index, extra in optional {
    if @most_paid([extra], optional[index + 1..]) is some(paid) { most = max(most, paid) }
  }

  most
}

// Returns the most that the whole calendar can pay from this start, or none if the job clashes.
pub fn Model.most_paid(self, start: Int) -> Int? {
  var diary = @diary()
  diary.most_paid(@shifts(start, is_required: true), @shifts(start, is_required: false))
}

// Lists the starts that the posting allows in eight weeks, which is longer than any rota drawn.
pub fn Model.starts(self) -> List<Int> {
  List
    .filled_by(8, week => @posting.earliest_start.day_number() + 7 * week)
    .filter(start => @posting.latest_start is not some(latest) or start <= latest.day_number())
}

// Counts the weeks until the rota meets the seeker's own cycle in a way that it has before.
pub fn Model.distinct_weeks(self) -> Int {
  var weeks = 1
  loop {
    for day in 7 * weeks..7 * weeks + @days by @posting.rota.cycle_days {
      if day % 7 == 0 and @seeker.commitments.all(one => day % one.times.cycle_days == 0) {
        return weeks
      }
    }

    weeks += 1
  }
}

// Lists each required shift that can't be worked, with what's in its way. Those of one day stay in
// the posting's order.
pub fn Model.clashes(self, edit diary: Diary, start: Int) -> List<(Worked, List<Obstacle>)> {
  required = @shifts(start, is_required: true).sorted_by(shift => shift.start.floor_div(1440))
  for shift in required { diary.add(shift) }
  clashes = required.map(shift => (shift, @obstacles(diary, start, shift)))
  for shift in required { diary.remove(shift) }
  clashes.filter(((_, obstacles)) => not obstacles.is_empty())
}

fn Model.obstacles(self, diary: Diary, start: Int, shift: Worked) -> List<Obstacle> {
  var found = List<Obstacle>()
  if @route.there is :by_bus(buses)
      and @leave_for(shift.start) is none
      and not shift.stays_before
      and not shift.walks_there {
    found.push(:no_bus(:to_work, nearest(buses, shift.start, one => shift.start - one.end)))
  }

  if @route.back is :by_bus(buses)
      and @back_from(shift.end) is none
      and not shift.stays_after
      and not shift.walks_back {
    found.push(:no_bus(:home, nearest(buses, shift.end, one => one.start - shift.end)))
  }

  for commitment in @seeker.commitments {
    if first_repeat_met(commitment.times, shift) is some(time) {
      found.push(:commitment(commitment.name, time))
    }
  }

  for window in diary.windows_reached(shift) {
    left = diary.longest_sleep(window)
    if left < @seeker.sleep.minutes { found.push(:short_sleep(window, left)) }
  }

  // The shift added a minute over the limit if the week would still be over without the later ones.
  for full in diary.full_weeks(shift) {
    if full.over > @paid_between(start, shift.end, full.week.end) { found.push(:long_week(full)) }
  }

  if diary.long_day(shift) is some(long) { found.push(:long_day(long)) }
  found
}

// Adds up the required shifts' pay, in this combined cycle and those on either side.
fn Model.paid_between(self, start: Int, from: Int, to: Int) -> Int {
  var paid = 0
  for turn in start - @days..start + 3 * @days by @posting.rota.cycle_days {
    for shift in @posting.rota.shifts.filter(one => one.is_required) {
      first = begins(shift, turn)
      paid += max(min(first + shift.hours.minutes, to) - max(first + shift.unpaid_minutes, from), 0)
    }
  }

  paid
}

// `spare` is negative for a bus that's missed. Of two that tie, the first in the timetable is
// named.
fn nearest(timetable: Timetable, near: Int, spare: fn(Journey) -> Int) -> NearestBuses? {
  all = journeys(timetable, near)
  missed_by = try all.map(one => -spare(one)).filter(minutes => minutes > 0).min()
  in_time = all.filter(one => spare(one) >= 0)
  journey = try in_time.map(one => spare(one) + one.end - one.start).min()
  missed = first_listed(timetable, all.filter(one => spare(one) == -missed_by))
  next_best =
    first_listed(timetable, in_time.filter(one => spare(one) + one.end - one.start == journey))
  NearestBuses {
    missed: missed.bus,
    missed_by,
    next_best: next_best.bus,
    wait: spare(next_best),
    journey,
  }
}

fn first_listed(timetable: Timetable, tied: [Journey]) -> Journey {
  tied.min_by(one => timetable.buses.find(one.bus) else panic("it's from this timetable"))
    else panic("some bus has that margin")
}

// A commitment that's longer than its cycle overlaps itself, and then the latest to begin is named.
fn first_repeat_met(times: Repeating, shift: Worked) -> Span? {
  period = times.cycle_days * 1440
  near = (shift.leave - times.span.start) / period
  met = List
    .filled_by(9, index => {
      later = (near - 4 + index) * period
      Span { start: times.span.start + later, end: times.span.end + later }
    })
    .filter(one => max(one.start, shift.leave) < min(one.end, shift.back))
  met.last_where(one => one.start <= shift.leave) else met.first()
}
