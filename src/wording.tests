// Words a verdict a second time, with none of the library's arithmetic or calendar, so that a test
// can check every date, time and number that's printed.
import ./almanac { clock, weekday }
import ./examples { monday }
import ./placement { Obstacle, Trip }
import ./plan { Plan }
import ./posting { Posting }
import ./timeline { Span }
import ./verdict { Fit, Miss, Verdict }

// A job with its whole verdict, which `rank` doesn't keep.
pub data Assessed { posting: Posting, verdict: Verdict }

fn date(day: Int) -> Text { "{weekday(day)} {almanac.date(day)}" }
fn moment(minute: Int) -> Text { "{weekday(minute.floor_div(1440))} {clock(minute)}" }

fn dated(start: Int, end: Int) -> Text {
  "{date(start.floor_div(1440))} {clock(start)}-{clock(end)}"
}

fn begins(trip: Trip) -> Int { trip.day * 1440 + trip.shift.hours.start }
fn ends(trip: Trip) -> Int { begins(trip) + trip.shift.hours.minutes }
fn shift_time(trip: Trip) -> Text { dated(begins(trip), ends(trip)) }

fn stretch(time: Span) -> Text {
  ends_that_day = time.start.floor_mod(1440) + time.end - time.start < 1440
  midnights = (time.start.floor_mod(1440) + time.end - time.start) / 1440
  later = if midnights > 6 { ", {midnights} days later" } else { "" }
  "{moment(time.start)}-{if ends_that_day { clock(time.end) } else { moment(time.end) }}{later}"
}

fn length(minutes: Int) -> Text {
  "{minutes / 60} h {minutes % 60} min".trim_prefix("0 h ").trim_suffix(" 0 min")
}

// It's to the nearest hundredth, and a half goes up.
fn weekly_hours(trips: [Trip], days: Int) -> Text {
  minutes = trips.sum(trip => trip.shift.hours.minutes - trip.shift.unpaid_minutes)
  hundredths = (minutes * 1000 / 60 / (days / 7) + 5) / 10
  "{hundredths / 100}.{(hundredths % 100).zero_pad(2)}"
}

fn headline(job: Assessed) -> Text {
  outcome = match job.verdict {
    :fit(fit) => {
      extra = fit.plan.trips.filter(
        trip => not trip.shift.is_required and trip.shift.unpaid_minutes < trip.shift.hours.minutes
      )
      total = "{weekly_hours(fit.plan.trips, fit.plan.days)} paid hours a week"
      if extra.is_empty() {
        total
      } else {
        "{total}, {weekly_hours(extra, fit.plan.days)} of them optional"
      }
    }
    :miss(miss) => {
      noun = if miss.required_shifts == 1 { "shift" } else { "shifts" }
      "clashes on {miss.clashes.size} of {miss.required_shifts} required {noun}"
    }
    :unchecked(_) => "no travel is given for the site {job.posting.site}"
  }

  "{job.posting.title} ({job.posting.id}): {outcome}"
}

fn fit_start(fit: Fit) -> List<Text> {
  weeks = " It fits from {fit.starts.size} of {fit.weeks_tried} starting weeks."
  start = "Start on {date(fit.plan.start)}.{if fit.weeks_tried > 1 { weeks } else { "" }}"
  warning = "Your own commitments leave too little sleep on"
  lines: List<Text> = match fit.short_nights.size {
    0 => [start]
    1 => [start, "{warning} 1 night in {fit.plan.days}."]
    count => [start, "{warning} {count} nights in {fit.plan.days}."]
  }

  match fit.plan.trips.sum(trip => travel(fit.plan, trip).count("on foot")) {
    0 => lines
    1 => lines + ["You'd walk all the way on 1 journey in {fit.plan.days} days."]
    count => lines + ["You'd walk all the way on {count} journeys in {fit.plan.days} days."]
  }
}

fn miss_start(miss: Miss) -> Text {
  "In the {miss.days} days from its best start, {date(miss.start)}:"
}

fn stays(trip: Trip) -> List<(Int, Int)> {
  var found = List<(Int, Int)>()
  if trip.there is :stay(minutes) { found.push((begins(trip) - minutes, begins(trip))) }
  if trip.back is :stay(minutes) { found.push((ends(trip), ends(trip) + minutes)) }
  found
}

fn has_shift_between(plan: Plan, from: Int, to: Int) -> Bool {
  plan.trips.any(trip => [-1, 0, 1].any(turn => from < begins(trip) + turn * plan.days * 1440 < to))
}

// The seeker is on site for a journey that would meet a neighboring shift's, in this cycle or the
// next, and on each side of a shift that some stay reaches. A long walk may also reach a further
// shift's journey, but by then it's been given up.
fn travel(plan: Plan, trip: Trip) -> Text {
  var comes_from_home = true, goes_home = true
  for other in plan.trips {
    for (from, to) in stays(other) {
      if from <= begins(trip) <= to { comes_from_home = false }
      if from <= ends(trip) <= to { goes_home = false }
    }

    for later in [-plan.days * 1440, 0, plan.days * 1440] {
      at = begins(other) + later
      if at < begins(trip)
          and other.away.end + later > trip.away.start
          and not has_shift_between(plan, at, begins(trip)) {
        comes_from_home = false
      }

      if at > begins(trip)
          and other.away.start + later < trip.away.end
          and not has_shift_between(plan, begins(trip), at) {
        goes_home = false
      }
    }
  }

  var leaving = "leaving at {clock(trip.away.start)}", home = "home at {clock(trip.away.end)}"
  if trip.there is :walk(_) { leaving += " on foot" }
  if trip.back is :walk(_) { home += " on foot" }
  first_time = if plan.trips.all(other => begins(other) >= begins(trip)) {
    " (the first time, {leaving})"
  } else {
    ""
  }

  there = if comes_from_home { leaving } else { "already on site{first_time}" }
  "{there} and {if goes_home { home } else { "staying on site" }}"
}

// Lists each day's shifts and sleeps in turn. There's one sleep for each day of the cycle.
fn diary(fit: Fit) -> List<Text> {
  var lines = List<Text>()
  for day in fit.plan.start..fit.plan.start + fit.plan.days {
    var today = List<(Int, Text)>()
    for trip in fit.plan.trips.filter(one => one.day == day) {
      kind = if trip.shift.is_required { "required" } else { "optional" }
      today.push((begins(trip), "{shift_time(trip)}  {kind} shift, {travel(fit.plan, trip)}"))
    }

    for sleep in fit.plan.sleeps.filter(one => day * 1440 <= one.start < (day + 1) * 1440) {
      what = match fit.short_nights.first_where(night => night.window.start == sleep.start) {
        some(night) =>
          "too little sleep even without this job: at most {length(night.minutes_left)} unbroken"
        none => "kept for sleep"
      }

      today.push((sleep.start, "{dated(sleep.start, sleep.end)}  {what}"))
    }

    lines += today.sorted().map(((_, line)) => line)
  }

  expect lines.size == fit.plan.trips.size + fit.plan.days
  lines
}

fn reason(trip: Trip, obstacle: Obstacle) -> Text {
  match obstacle {
    :no_bus(:to_work, none) => "no bus there: the timetable is empty"
    :no_bus(:home, none) => "no bus home: the timetable is empty"
    :no_bus(direction, some(buses)) => {
      missed = moment(monday * 1440 + buses.missed.departs)
      other = moment(monday * 1440 + buses.next_best.departs)
      too_long = "too long a journey at {length(buses.journey)}"
      if direction is :home {
        "no bus home: you'd miss the {missed} by {length(buses.missed_by)}, and wait {length(buses.wait)} for the {other}, {too_long}"
      } else {
        "no bus there: you'd be {length(buses.missed_by)} late by the {missed}, or {length(buses.wait)} early by the {other}, {too_long}"
      }
    }
    :commitment(name, time) => {
      var lost = 0
      for minute in time.start..time.end {
        if trip.away.start <= minute < trip.away.end { lost += 1 }
      }

      "overlaps {name}: you'd be away for {length(lost)} of {stretch(time)}"
    }
    :short_sleep(window, left) =>
      "too little sleep: at most {length(left)} unbroken in {stretch(window)}"
    :long_week(long) => "too many hours: {length(long.minutes)} of work in the week of {date(long.week.start / 1440)}, {length(long.over)} over your limit"
    :long_day(long) => {
      hours = long.hours else return "too long a day: there's never a rest of {length(long.rest)}"
      "too long a day: {length(hours.end - hours.start)}, {stretch(hours)}, with no rest of {length(long.rest)}"
    }
  }
}

// `kind` is the shift's hours and the cause, as in "09:00-17:00  no bus home".
data ClashLine { text: Text, kind: Text }

fn clash_lines(miss: Miss) -> List<ClashLine> {
  miss.clashes.flat_map(clash => clash.obstacles.map(obstacle => {
    text = "{shift_time(clash.trip)}  {reason(clash.trip, obstacle)}"
    ClashLine { text, kind: text.cut_text(": ").0["Mon 2027-01-04 ".size..] }
  }))
}

pub fn explanation(job: Assessed) -> List<Text> {
  var lines: List<Text> = [headline(job)]
  match job.verdict {
    :fit(fit) => {
      lines += fit_start(fit)
      others = fit.starts.filter(start => start != fit.plan.start)
      if others.size > 0 {
        lines.push("It also fits from {others.map(date).join(", ")}.")
      }

      lines.push("This repeats every {fit.plan.days} days:")
      lines += diary(fit)
    }
    :miss(miss) => lines += [miss_start(miss)] + clash_lines(miss).map(line => line.text)
    :unchecked(_) => {}
  }

  lines
}

fn first_of_each_kind(all: [ClashLine]) -> List<Text> {
  var lines = List<Text>()
  for index, line in all {
    if all[..index].any(one => one.kind == line.kind) { continue }
    more = all[index + 1..].count(one => one.kind == line.kind)
    lines.push(if more > 0 { "{line.text} (+{more} more)" } else { line.text })
  }

  lines
}

pub fn summary(jobs: [Assessed]) -> List<Text> {
  var fits = List<Text>(), misses = List<Text>(), others = List<Text>()
  for index, job in jobs {
    first = "{index + 1}. {headline(job)}"
    match job.verdict {
      :fit(fit) => fits += [first] + fit_start(fit).map(line => "   {line}")
      :miss(miss) => {
        misses += [first, "   {miss_start(miss)}"]
        misses += first_of_each_kind(clash_lines(miss)).map(line => "   {line}")
      }
      :unchecked(_) => others.push(first)
    }
  }

  var lines = List<Text>()
  if fits.size > 0 { lines += ["", "FITS"] + fits }
  if misses.size > 0 { lines += ["", "MISSES, NEAREST FIRST"] + misses }
  if others.size > 0 { lines += ["", "NOT CHECKED"] + others }
  lines[1..]
}
