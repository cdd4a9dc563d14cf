// Follows generated cases from their JSON to the printed report. The model checks each verdict,
// and is given what the JSON was meant to say, never what was read from it.
import time
import ./draw { draw_split_shifts, walking }
import ./model { Model }
import ./model_checks { check_sleeps, check_verdict }
import ./plan { Plan }
import ./postings_json { read_postings }
import ./ranking { rank }
import ./report
import ./seeker_json { read_seeker }
import ./timeline { Hours, Span }
import ./verdict { Verdict, assess }
import ./wording { Assessed }
import ./written_case { draw_case }

fn page(lines: [Text]) -> Text { lines.join("\n") + "\n" }

// Does as the diary says for two cycles. The seeker has to be home in time to leave again, and only
// stays on site if they couldn't be, or if that's in place of a journey.
fn follow_diary(plan: Plan, diary: Str) {
  lines = diary.lines().filter(line => line.contains(" shift, "))
  expect lines.size == plan.trips.size
  for step in 1..2 * lines.size {
    last = (step - 1) % lines.size
    next = step % lines.size
    home = plan.trips[last].away.end + (step - 1) / lines.size * plan.days * 1440
    leave = plan.trips[next].away.start + step / lines.size * plan.days * 1440
    goes_home = home <= leave and not is_within_a_stay(plan, plan.trips[last].hours().end)
    expect lines[last].contains("home at") == goes_home
    expect lines[next].contains("shift, leaving at") == goes_home
  }

  for index, line in lines {
    if line.contains("leaving at") { expect plan.trips[index].there is :journey(_) | :walk(_) }
    if line.contains("home at") { expect plan.trips[index].back is :journey(_) | :walk(_) }
  }
}

fn is_within_a_stay(plan: Plan, minute: Int) -> Bool {
  plan.trips.any(trip => {
    (trip.there is :stay(_) and trip.away.start <= minute <= trip.hours().start)
      or (trip.back is :stay(_) and trip.hours().end <= minute <= trip.away.end)
  })
}

// Reads back the hours of each line that says they're kept for sleep.
fn kept_for_sleep(diary: Str) -> List<Span> {
  diary.lines().filter(line => line.ends_with("kept for sleep")).map(line => {
    numbers =
      line[4..26].replace(":", " ").replace("-", " ").words().filter_map(word => word.to_int())
    [year, month, day, hour, minute, end_hour, end_minute] =
      numbers else panic("it has a date and hours")
    date = time.Date { year, month, day }
    Hours.between(hour * 60 + minute, end_hour * 60 + end_minute).on(date.day_number())
  })
}

fn check_diary(model: Model, job: Assessed) {
  :fit(fit) = job.verdict else return
  diary = report.explain(job.posting, job.verdict)
  follow_diary(fit.plan, diary)
  check_sleeps(model, fit.plan, kept_for_sleep(diary))
}

fn check_case(seed: Int, has_limits: Bool = false, has_walks: Bool = false) -> List<Verdict> {
  case = draw_case(seed, has_limits, has_walks)
  postings = read_postings(case.board.json)
  expect postings == case.board.value

  seeker = read_seeker(case.seeker.json)
  ranking = rank(seeker, postings)
  jobs = ranking.map(job => Assessed { posting: job.posting, verdict: assess(seeker, job.posting) })
  for job in jobs {
    if case.seeker.value.routes.has(job.posting.site) {
      model = Model.new(case.seeker.value, job.posting)
      check_verdict(model, job.verdict)
      check_diary(model, job)
    } else {
      expect job.verdict == :unchecked(:no_route)
    }

    expect report.explain(job.posting, job.verdict) == page(wording.explanation(job))
  }

  expect report.summarize(ranking) == page(wording.summary(jobs))
  jobs.map(job => job.verdict)
}

test "what's written in the JSON gets the model's verdicts, and they're printed truly" (seed: u32) {
  set_time_limit(120s)
  _ = check_case(seed)
  _ = check_case(seed, has_limits: true)
  _ = check_case(seed, has_walks: true)
}

test "the written cases have plenty of each kind of verdict and obstacle" {
  set_time_limit(120s)
  var seen = Map<Text, Int>()
  for seed in 0..1500 {
    for verdict in check_case(seed) {
      for kind in kinds_in(verdict) { seen.increment(kind) }
    }
  }

  expect seen.size == 9 and seen.all((_, count) => count >= 100)
}

test "the written cases with limits have plenty of weeks and days that are too long" {
  set_time_limit(120s)
  var seen = Map<Text, Int>()
  for seed in 0..1000 {
    for verdict in check_case(seed, has_limits: true) {
      for kind in kinds_in(verdict) { seen.increment(kind) }
    }
  }

  expect seen["long week"] >= 100 and seen["long day"] >= 100 and seen["optional hours"] >= 50
}

test "the written cases with walks have plenty of fits that need one" {
  set_time_limit(120s)
  verdicts = List.filled_by(1000, seed => seed).flat_map(seed => check_case(seed, has_walks: true))
  expect verdicts.count(verdict => verdict is :fit(fit) and fit.plan.walks().size > 0) >= 100
}

fn kinds_in(verdict: Verdict) -> List<Text> {
  match verdict {
    :fit(fit) => [
      if fit.plan.optional_minutes() > 0 { "optional hours" } else { "required hours only" },
    ]
    :miss(miss) => miss.clashes[0].obstacles.map(obstacle => match obstacle {
      :no_bus(_, none) => "empty timetable"
      :no_bus(direction, some(_)) => "no bus {direction}"
      :commitment(_, _) => "commitment"
      :short_sleep(_, 0) => "no sleep"
      :short_sleep(_, _) => "some sleep"
      :long_week(_) => "long week"
      :long_day(_) => "long day"
    })
    :unchecked(_) => ["unchecked"]
  }
}

fn check_split_shifts(model: Model) -> Verdict {
  job = Assessed { posting: model.posting, verdict: assess(model.seeker, model.posting) }
  check_verdict(model, job.verdict)
  expect report.explain(job.posting, job.verdict) == page(wording.explanation(job))
  check_diary(model, job)
  job.verdict
}

test "days of split shifts get the model's verdicts, and a diary that can be followed" {
  set_time_limit(120s)
  var fits_with_stays = 0
  for seed in 0..2000 {
    :fit(fit) = check_split_shifts(draw_split_shifts(seed)) else continue
    if fit.plan.trips.any(trip => trip.back is :stay(_)) { fits_with_stays += 1 }
  }

  expect fits_with_stays >= 100
}

test "split shifts with walks get the model's verdicts, and a walk that a stay saves isn't counted" {
  set_time_limit(120s)
  var fits_with_walks_saved = 0
  for seed in 0..1000 {
    drawn = draw_split_shifts(seed)
    :fit(fit) =
      check_split_shifts(Model.new(walking(drawn.seeker, seed), drawn.posting)) else continue
    planned = fit.plan.trips.sum(trip => [trip.there, trip.back].count(way => way is :walk(_)))
    if fit.plan.walks().size < planned { fits_with_walks_saved += 1 }
  }

  expect fits_with_walks_saved >= 100
}
