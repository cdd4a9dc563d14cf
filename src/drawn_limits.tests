// Compares `assess` with the slow model, for seekers who have limits.
import ./draw {
  draw_bank, draw_crowded_week, draw_large_bank, draw_mixed_case, draw_split_shifts, limited,
  walking,
}
import ./model { Model }
import ./model_checks { check_verdict }
import ./seeker { Seeker }
import ./verdict { Verdict, assess }

fn paid(verdict: Verdict) -> Int? {
  if verdict is :fit(fit) { fit.plan.paid_minutes() } else { none }
}

// Returns what difference the limits made.
fn check(unlimited: Model, seed: Int, most_in_a_week: Int) -> Text {
  model = limited(unlimited, seed, most_in_a_week)
  verdict = assess(model.seeker, model.posting)
  check_verdict(model, verdict)
  match (paid(assess(unlimited.seeker, model.posting)), paid(verdict)) {
    (some(before), some(after)) => if after < before { "pays less" } else { "none" }
    (some(_), none) => "clashes"
    (none, some(_)) => panic("dropping the limits turned a fit into a clash")
    (none, none) => "none"
  }
}

test "any case with limits gets the model's verdict" (seed: u32) {
  set_time_limit(120s)
  _ = check(draw_mixed_case(seed), seed, 1500)
  _ = check(draw_bank(seed), seed, 1500)
}

test "limits often rule a job out, or cut its pay, and always as the model says" {
  set_time_limit(120s)
  var seen = Map<Text, Int>()
  for seed in 0..3000 { seen.increment(check(draw_mixed_case(seed), seed, 1500)) }
  expect seen["clashes"] >= 100 and seen["pays less"] >= 100
}

test "a bank around the turn of the week pays what the model finds" {
  set_time_limit(120s)
  var seen = Map<Text, Int>()
  for seed in 0..2000 { seen.increment(check(draw_bank(seed), seed, 1500)) }
  expect seen["pays less"] >= 500
}

test "with limits, a crowded week and a day of split shifts pay what the model finds" {
  set_time_limit(120s)
  var seen = Map<Text, Int>()
  for seed in 0..1000 {
    seen.increment(check(draw_crowded_week(seed), seed, 3000))
    seen.increment(check(draw_split_shifts(seed), seed, 600))
  }

  expect seen["pays less"] >= 300
}

test "a limit that nobody could reach leaves a large bank's pay as it was, with walks or without" {
  set_time_limit(120s)
  (has_walks, seeds, fewest_fits) = each((false, 3000, 1000), (true, 1500, 500))
  var fits = 0
  for seed in 0..seeds {
    (drawn, posting) = draw_large_bank(seed)
    seeker = if has_walks { walking(drawn, seed) } else { drawn }
    unlimited = paid(assess(seeker, posting))
    expect paid(assess(Seeker { ..seeker, longest_week: 7 * 1440 }, posting)) == unlimited
    if unlimited is not none { fits += 1 }
  }

  expect fits >= fewest_fits
}
