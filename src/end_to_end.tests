// Follows generated cases from their JSON to the printed report. The model checks each verdict,
// and is given what the JSON was meant to say, never what was read from it.
import ./model { Model }
import ./postings_json { read_postings }
import ./ranking { rank }
import ./report
import ./seeker_json { read_seeker }
import ./verdict { Verdict }
import ./wording
import ./written_case { draw_case }

fn page(lines: [Text]) -> Text { lines.join("\n") + "\n" }

fn check_case(seed: Int) -> List<Verdict> {
  case = draw_case(seed)
  postings = read_postings(case.board.json)
  expect postings == case.board.value

  jobs = rank(read_seeker(case.seeker.json), postings)
  for job in jobs {
    if case.seeker.value.routes.has(job.posting.site) {
      Model.new(case.seeker.value, job.posting).check(job.verdict)
    } else {
      expect job.verdict == :unchecked(:no_route)
    }

    expect report.explain(job) == page(wording.explanation(job))
  }

  expect report.summarize(jobs) == page(wording.summary(jobs))
  jobs.map(job => job.verdict)
}

test "what's written in the JSON gets the model's verdicts, and they're printed truly" (seed: u32) {
  set_time_limit(120s)
  _ = check_case(seed)
}

test "the written cases have plenty of each kind of verdict and obstacle" {
  set_time_limit(120s)
  var seen = Map<Text, Int>()
  for seed in 0..1500 {
    for verdict in check_case(seed) {
      for kind in kinds_in(verdict) { seen.increment(kind) }
    }
  }

  expect seen.size == 9 and seen.all((_, count) => count >= 100)
}

fn kinds_in(verdict: Verdict) -> List<Text> {
  match verdict {
    :fit(fit) => [
      if fit.plan.optional_minutes() > 0 { "optional hours" } else { "required hours only" },
    ]
    :miss(miss) => miss.clashes[0].obstacles.map(obstacle => match obstacle {
      :no_bus(_, none) => "empty timetable"
      :no_bus(direction, some(_)) => "no bus {direction}"
      :commitment(_, _) => "commitment"
      :short_sleep(_, 0) => "no sleep"
      :short_sleep(_, _) => "some sleep"
    })
    :unchecked(_) => ["unchecked"]
  }
}
