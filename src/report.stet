// Words the verdicts for the seeker.
import printf
import ./brief { Brief, BriefFit, BriefMiss, KindOfClash }
import ./placement { Obstacle, Trip }
import ./plan { Journeys }
import ./posting { Posting }
import ./ranking { Ranked }
import ./stay { Passage }
import ./timeline { Span, day_minutes }
import ./travel { Direction, NearestBuses }
import ./verdict { Fit, Verdict }
import ./written_time { clock, date, duration, span, weekly }

// Gives a few lines to each job, with the first of each kind of clash. The jobs are in rank order.
pub fn summarize(jobs: [Ranked]) -> Text {
  if jobs.is_empty() { return "There are no postings.\n" }
  var lines = List<Text>()
  for index, job in jobs {
    if index == 0 or section(job.verdict) != section(jobs[index - 1].verdict) {
      if index > 0 { lines.push("") }
      lines.push(section(job.verdict))
    }

    lines.push("{index + 1}. {headline(job.posting, job.verdict)}")
    var details = start_lines(job.verdict)
    if job.verdict is :miss(miss) { details += miss.kinds_of_clash.map(kind_line) }
    for detail in details { lines.push("   {detail}") }
  }

  page(lines)
}

// Lists every counted shift and sleep of a fit, or every clash of a miss.
pub fn explain(posting: Posting, verdict: Verdict) -> Text {
  brief = Brief(verdict)
  var lines = [headline(posting, brief)] + start_lines(brief)
  match verdict {
    :fit(fit) => {
      others = fit.starts.filter(start => start != fit.plan.start).map(date).join(", ")
      if not others.is_empty() { lines.push("It also fits from {others}.") }
      lines.push("This repeats every {fit.plan.days} days:")
      lines += diary(fit)
    }
    :miss(miss) => {
      for clash in miss.clashes {
        for obstacle in clash.obstacles { lines.push(clash_line(clash.trip, obstacle)) }
      }
    }
    :unchecked(_) => {}
  }

  page(lines)
}

// Titles come from strangers, and mustn't be able to add lines or to control the terminal.
fn page(lines: [Text]) -> Text {
  lines.map(line => printf.replace_control_chars(line) + "\n").join("")
}

table section(verdict: Brief) -> Str {
  :fit(_)       => "FITS"
  :miss(_)      => "MISSES, NEAREST FIRST"
  :unchecked(_) => "NOT CHECKED"
}

fn headline(posting: Posting, verdict: Brief) -> Text {
  outcome = match verdict {
    :fit(fit) => pay(fit)
    :miss(miss) => "clashes on {miss.clashing_shifts} of {miss.required_shifts.with_noun("required shift", "required shifts")}"
    :unchecked(:no_route) => "no travel is given for the site {posting.site}"
    :unchecked(:cycle_longer_than(days)) =>
      "the cycles take over {days.with_commas()} days to line up"
  }

  "{posting.title} ({posting.id}): {outcome}"
}

fn pay(fit: BriefFit) -> Text {
  total = "{hours_a_week(fit.paid_minutes, fit.days)} paid hours a week"
  if fit.optional_minutes == 0 {
    total
  } else {
    "{total}, {hours_a_week(fit.optional_minutes, fit.days)} of them optional"
  }
}

// A half rounds up. A float would send it either way.
fn hours_a_week(minutes: Int, days: Int) -> Text {
  hundredths = (minutes * 7 * 100 + days * 30) / (days * 60)
  "{hundredths / 100}.{(hundredths % 100).zero_pad(2)}"
}

fn start_lines(verdict: Brief) -> List<Text> {
  match verdict {
    :fit(fit) => [best_start(fit)] + sleep_warning(fit) + walk_warning(fit)
    :miss(miss) => [nearest_start(miss)]
    :unchecked(_) => []
  }
}

fn best_start(fit: BriefFit) -> Text {
  start = "Start on {date(fit.start)}."
  if fit.weeks_tried == 1 { return start }
  "{start} It fits from {fit.weeks_that_fit} of {fit.weeks_tried} starting weeks."
}

fn sleep_warning(fit: BriefFit) -> List<Text> {
  count = fit.short_nights
  if count == 0 { return [] }
  nights = if count == 1 { "night" } else { "nights" }
  ["Your own commitments leave too little sleep on {count} {nights} in {fit.days}."]
}

fn walk_warning(fit: BriefFit) -> List<Text> {
  count = fit.walks
  if count == 0 { return [] }
  journeys = if count == 1 { "journey" } else { "journeys" }
  ["You'd walk all the way on {count} {journeys} in {fit.days} days."]
}

fn nearest_start(miss: BriefMiss) -> Text {
  "In the {miss.days} days from its best start, {date(miss.start)}:"
}

fn kind_line(kind: KindOfClash) -> Text {
  first = clash_line(kind.trip, kind.obstacle)
  if kind.count == 1 { first } else { "{first} (+{kind.count - 1} more)" }
}

fn cause(obstacle: Obstacle) -> Text {
  match obstacle {
    :no_bus(:to_work, _) => "no bus there"
    :no_bus(:home, _) => "no bus home"
    :commitment(name, _) => "overlaps {name}"
    :short_sleep(_, _) => "too little sleep"
    :long_week(_) => "too many hours"
    :long_day(_) => "too long a day"
  }
}

fn clash_line(trip: Trip, obstacle: Obstacle) -> Text {
  detail = match obstacle {
    :no_bus(_, none) => "the timetable is empty"
    :no_bus(direction, some(nearest)) => buses(direction, nearest)
    :commitment(_, time) =>
      "you'd be away for {duration(time.shared_minutes(trip.away))} of {span(time)}"
    :short_sleep(window, left) => "at most {duration(left)} unbroken in {span(window)}"
    :long_week(long) => {
      monday = date(long.week.start.floor_div(day_minutes))
      "{duration(long.minutes)} of work in the week of {monday}, {duration(long.over)} over your limit"
    }
    :long_day(long) => match long.hours {
      some(hours) =>
        "{duration(hours.minutes())}, {span(hours)}, with no rest of {duration(long.rest)}"
      none => "there's never a rest of {duration(long.rest)}"
    }
  }

  "{dated(trip.hours())}  {cause(obstacle)}: {detail}"
}

fn buses(direction: Direction, nearest: NearestBuses) -> Text {
  missed = weekly(nearest.missed.departs)
  other = weekly(nearest.next_best.departs)
  margin = duration(nearest.missed_by)
  wait = duration(nearest.wait)
  choice = match direction {
    :to_work => "you'd be {margin} late by the {missed}, or {wait} early by the {other}"
    :home => "you'd miss the {missed} by {margin}, and wait {wait} for the {other}"
  }

  "{choice}, too long a journey at {duration(nearest.journey)}"
}

fn diary(fit: Fit) -> List<Text> {
  plan = fit.plan
  journeys = plan.journeys()
  var entries = List.filled_by(plan.trips.size, index => {
    (plan.trips[index].hours(), shift_entry(plan.trips[index], journeys[index]))
  })

  minutes_left = Map.of(fit.short_nights, night => (night.window, night.minutes_left))
  for sleep in plan.sleeps {
    day = sleep.start.floor_div(day_minutes)
    if plan.start <= day < plan.start + plan.days {
      entries.push((sleep, sleep_entry(minutes_left.get(sleep))))
    }
  }

  entries.sort_by(((times, _)) => times.start)
  entries.map(((times, what)) => "{dated(times)}  {what}")
}

// `minutes_left` is none unless the night is too short.
fn sleep_entry(minutes_left: Int?) -> Text {
  left = minutes_left else return "kept for sleep"
  "too little sleep even without this job: at most {duration(left)} unbroken"
}

fn shift_entry(trip: Trip, journeys: Journeys) -> Text {
  kind = if trip.shift.is_required { "required" } else { "optional" }
  leaving = "leaving at {clock(trip.away.start)}{on_foot(trip.there)}"
  there = match journeys.arrival {
    :from_home => leaving
    :from_home_the_first_time => "already on site (the first time, {leaving})"
    :already_on_site => "already on site"
  }

  back = if journeys.goes_home {
    "home at {clock(trip.away.end)}{on_foot(trip.back)}"
  } else {
    "staying on site"
  }

  "{kind} shift, {there} and {back}"
}

fn on_foot(way: Passage) -> Str {
  if way is :walk(_) { " on foot" } else { "" }
}

fn dated(times: Span) -> Text {
  "{date(times.start.floor_div(day_minutes))} {clock(times.start)}-{clock(times.end)}"
}
