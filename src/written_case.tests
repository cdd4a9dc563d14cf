// Draws a seeker and a job board, and writes them down as README.md says to. Each value is drawn
// first and its JSON is worked out from it, which is the opposite of what the readers do.
import time
import ./almanac { clock, new_year }
import ./dice { Dice }
import ./examples { monday }
import ./posting { Posting, Rota, Shift, is_double_booked }
import ./seeker { Commitment, DayLimit, Seeker, Sleep }
import ./timeline { Repeating, Span }
import ./travel { Bus, Leg, Route, Timetable }

pub data Written<T> { value: T, json: Text }
pub data Case { seeker: Written<Seeker>, board: Written<List<Posting>> }

// The cases lie around a new year or the end of February, in years that a calendar could get wrong.
pub fn draw_case(seed: Int, has_limits: Bool = false, has_walks: Bool = false) -> Case {
  var dice = Dice.new(seed)
  year = dice.one_of([1001, 1970, 2000, 2027, 2027, 2028, 2100, 6999])
  today = new_year(year) + dice.one_of([-10, 50])
  seeker = dice.seeker(today, has_limits, has_walks)
  var postings = List<Written<Posting>>()
  for number in 0..=dice.below(3) { postings.push(dice.posting(number, today)) }
  json = object([field("postings", array(postings.map(one => one.json)))])
  Case { seeker, board: Written { value: postings.map(one => one.value), json } }
}

fn quoted(text: Str) -> Text { "\"{text}\"" }
fn field(name: Str, json: Str) -> Text { "{quoted(name)}: {json}" }
fn array(items: [Text]) -> Text { "[{items.join(", ")}]" }

fn object(fields: [Text]) -> Text {
  "\{" + fields.filter(one => not one.is_empty()).join(", ") + "}"
}

fn from_and_to(start: Int, minutes: Int) -> Text {
  field("from", quoted(clock(start))) + ", " + field("to", quoted(clock(start + minutes)))
}

fn weekdays(days: [Int]) -> Text {
  field("weekdays", array(days.map(day => quoted(almanac.weekday(day).lower_ascii()))))
}

fn days_from_one(days: [Int]) -> Text { field("days", array(days.map(day => "{day + 1}"))) }

// A field that has its default is left out half of the time.
fn Dice.defaulted(edit self, name: Str, json: Str, default: Str) -> Text {
  if json == default and @below(2) == 0 { "" } else { field(name, json) }
}

// Draws from one to `most` different days of a cycle, in any order.
fn Dice.days(edit self, cycle_days: Int, most: Int) -> List<Int> {
  var days = List<Int>()
  for _ in 0..=@below(most) { days.push_unique(@below(cycle_days)) }
  days
}

fn Dice.seeker(edit self, today: Int, has_limits: Bool, has_walks: Bool) -> Written<Seeker> {
  window = @hours(1440)
  sleep = Sleep {
    window,
    minutes: if @below(4) == 0 { window.minutes } else { @length(window.minutes) },
  }

  unbroken = @defaulted("unbroken_minutes", "{sleep.minutes}", "{window.minutes}")
  var commitments = List<Written<List<Commitment>>>()
  for number in 0..@below(3) {
    commitments.push(@commitment("duty {number}", today, has_limits))
  }

  var routes = Map<Text, Route>(), sites = List<Text>()
  for site in ["north", "south"] {
    there = @leg(has_walks)
    back = @leg(has_walks)
    routes[site] = Route { there: there.value, back: back.value }
    sites.push(field(site, object([field("there", there.json), field("back", back.json)])))
  }

  longest_stay = @stay_minutes()
  longest_week = if has_limits and @below(3) > 0 { some(@minutes(0, 1500)) } else { none }
  longest_day = if has_limits and @below(3) > 0 { some(@day_limit()) } else { none }
  Written {
    value: Seeker {
      sleep,
      commitments: commitments.flat_map(one => one.value),
      routes,
      longest_stay,
      longest_week,
      longest_day,
    },
    json: object([
      field("sleep", object([from_and_to(window.start, window.minutes), unbroken])),
      @defaulted("commitments", array(commitments.map(one => one.json)), "[]"),
      field("travel", object(sites)),
      @defaulted("longest_stay", "{longest_stay}", "120"),
      longest_week.map(minutes => field("longest_week", "{minutes}")) else "",
      longest_day.map(limit => field("longest_day", "{limit.minutes}")) else "",
      if longest_day is some(limit) {
        @defaulted("shortest_rest", "{limit.shortest_rest}", "660")
      } else {
        ""
      },
    ]),
  }
}

fn Dice.day_limit(edit self) -> DayLimit {
  DayLimit {
    minutes: @length(1440),
    shortest_rest: if @below(2) == 0 { 660 } else { @length(1440) },
  }
}

fn piece(name: Str, start: Int, end: Int, cycle_days: Int, allows_sleep: Bool) -> Commitment {
  Commitment { name, times: Repeating { span: Span { start, end }, cycle_days }, allows_sleep }
}

fn Dice.commitment(
  edit self,
  name: Str,
  today: Int,
  may_be_work: Bool,
) -> Written<List<Commitment>> {
  cycle_days = @one_of([4, 7, 7, 7, 14, 28])
  first_day = today - 40 + @below(80)
  days = @days(cycle_days, 3)
  start = @minutes(0, 1439)
  minutes = @nudge(@one_of([60, 120, 480, 480, 1440, 2880, 3000]))
  travel = @travel_minutes()
  allows_sleep = @below(4) == 0
  is_work = may_be_work and @below(3) > 0
  value = days.flat_map(day => {
    begins = (first_day + day) * 1440 + start
    ends = begins + minutes
    work = if is_work { some(Span { start: begins, end: ends }) } else { none }
    if allows_sleep and travel > 0 {
      return [
        piece("the journey to {name}", begins - travel, begins, cycle_days, false),
        Commitment { ..piece(name, begins, ends, cycle_days, true), work },
        piece("the journey from {name}", ends, ends + travel, cycle_days, false),
      ]
    }

    [Commitment { ..piece(name, begins - travel, ends + travel, cycle_days, allows_sleep), work }]
  })

  when = if cycle_days == 7 and @below(3) > 0 {
    weekdays(days.map(day => first_day + day))
  } else {
    starts = field("starts", quoted(almanac.date(first_day)))
    field("cycle", object([field("length", "{cycle_days}"), starts, days_from_one(days)]))
  }

  json = object([
    field("name", quoted(name)),
    when,
    from_and_to(start, minutes),
    @defaulted("extra_days", "{(minutes - 1) / 1440}", "0"),
    @defaulted("travel_minutes", "{travel}", "0"),
    @defaulted("allows_sleep", "{allows_sleep}", "false"),
    if may_be_work { @defaulted("is_work", "{is_work}", "false") } else { "" },
  ])
  Written { value, json }
}

fn Dice.leg(edit self, may_walk: Bool) -> Written<Leg> {
  if @below(2) == 0 {
    minutes = @travel_minutes()
    return Written { value: :anytime(minutes), json: object([field("minutes", "{minutes}")]) }
  }

  var buses = List<Bus>(), services = List<Text>()
  for _ in 0..@one_of([0, 1, 3, 3, 3, 3]) {
    days = @days(7, 20)
    ride = @minutes(0, 90)
    var times = List<Int>()
    for _ in 0..=@below(24) { times.push(@minutes(0, 1439)) }
    for day in days {
      for minute in times { buses.push(Bus { departs: day * 1440 + minute, ride }) }
    }

    services.push(object([
      weekdays(days.map(day => monday + day)),
      field("ride_minutes", "{ride}"),
      field("departures", array(times.map(minute => quoted(clock(minute))))),
    ]))
  }

  timetable = Timetable {
    buses,
    walk_to_stop: @minutes(0, 30),
    walk_from_stop: @minutes(0, 30),
    longest_journey: @nudge(@one_of([120, 120, 210, 330])),
    walk_all_the_way: if may_walk and @below(4) > 0 { some(@length(360)) } else { none },
  }

  json = object([
    @defaulted("walk_to_stop", "{timetable.walk_to_stop}", "0"),
    @defaulted("walk_from_stop", "{timetable.walk_from_stop}", "0"),
    @defaulted("longest_journey", "{timetable.longest_journey}", "120"),
    timetable.walk_all_the_way.map(minutes => field("walk_all_the_way", "{minutes}")) else "",
    field("services", array(services)),
  ])
  Written { value: :by_bus(timetable), json: object([field("bus", json)]) }
}

fn Dice.posting(edit self, number: Int, today: Int) -> Written<Posting> {
  cycle_days = @one_of([7, 8, 14, 14, 21, 28])
  var shifts = List<Shift>(), entries = List<Text>()

  // The model tries every set of optional shifts, so there's at most one entry of them.
  for entry in 0..=@below(3) {
    is_required = entry > 0 or @below(2) == 0
    hours = @hours(@one_of([480, 480, 1440]))
    unpaid_minutes = @minutes(0, min(30, hours.minutes))
    days = @days(cycle_days, if is_required or cycle_days % 14 == 0 { 2 } else { 1 })
    more = days.map(day => Shift { day, hours, unpaid_minutes, is_required })
    if is_double_booked(cycle_days, shifts + more) { continue }
    shifts += more
    entries.push(object([
      days_from_one(days),
      from_and_to(hours.start, hours.minutes),
      @defaulted("unpaid_minutes", "{unpaid_minutes}", "0"),
      @defaulted("optional", "{not is_required}", "false"),
    ]))
  }

  earliest = today + @below(14)
  latest = if @below(3) == 0 { some(earliest + @one_of([0, 6, 7, 13, 14])) } else { none }
  value = Posting {
    id: "job-{number}",
    title: "Job {number}",
    site: if @below(12) == 0 { "west" } else if @below(2) == 0 { "north" } else { "south" },
    rota: Rota { cycle_days, shifts },
    earliest_start: time.Date.from_day_number(earliest),
    latest_start: latest.map(day => time.Date.from_day_number(day)),
  }

  json = object([
    field("id", quoted(value.id)),
    field("title", quoted(value.title)),
    field("site", quoted(value.site)),
    field("cycle_days", "{cycle_days}"),
    field("earliest_start", quoted(almanac.date(earliest))),
    latest.map(day => field("latest_start", quoted(almanac.date(day)))) else "",
    field("shifts", array(entries)),
  ])
  Written { value, json }
}
