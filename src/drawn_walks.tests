// Compares `assess` with the slow model, for seekers who'll walk when there's no bus.
import ./draw { draw_bank, draw_crowded_week, draw_mixed_case, draw_split_shifts, limited, walking }
import ./model { Model }
import ./model_checks { check_sleeps, check_verdict, gives_up_a_bus }
import ./verdict { assess }

// Half of the seekers also get limits. Returns what part walking played.
fn check(drawn: Model, seed: Int) -> Text {
  var model = Model.new(walking(drawn.seeker, seed), drawn.posting)
  if seed / 4 % 2 == 0 { model = limited(model, seed, 3000) }
  verdict = assess(model.seeker, model.posting)
  check_verdict(model, verdict)
  :fit(fit) = verdict else return "clashes"
  short = fit.short_nights.map(night => night.window)
  check_sleeps(
    model,
    fit.plan,
    fit.plan.sleeps[2..2 + fit.plan.days].filter(sleep => not short.has(sleep)),
  )
  if gives_up_a_bus(model, fit.plan) { return "beats a bus" }
  if fit.plan.walks().is_empty() { "none" } else { "has no bus" }
}

fn check_each_kind(seed: Int) -> List<Text> {
  [draw_mixed_case(seed), draw_bank(seed), draw_crowded_week(seed), draw_split_shifts(seed)].map(
    drawn => check(drawn, seed)
  )
}

test "any case with walks gets the model's verdict" (seed: u32) {
  set_time_limit(120s)
  _ = check_each_kind(seed)
}

test "walks often stand in for a missing bus, or a slow one, and always as the model says" {
  set_time_limit(120s)
  var seen = Map<Text, Int>()
  for seed in 0..1000 {
    for part in check_each_kind(seed) { seen.increment(part) }
  }

  expect seen.size == 4 and seen.all((_, count) => count >= 40)
}
