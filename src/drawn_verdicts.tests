// Compares `assess` with the slow model, for seekers with no limits and no walks.
import ./draw { draw_crowded_week, draw_mixed_case }
import ./model_checks { check_verdict }
import ./verdict { assess }

// Returns true if the job fits.
fn check_against_model(seed: Int) -> Bool {
  model = draw_mixed_case(seed)
  verdict = assess(model.seeker, model.posting)
  check_verdict(model, verdict)
  verdict is :fit(_)
}

test "verdicts, starts, paid hours and clashes are the model's" (seed: u32) {
  set_time_limit(120s)
  _ = check_against_model(seed)
}

test "the model's cases have plenty of both fits and misses" {
  set_time_limit(120s)
  fits = List.filled_by(6000, seed => check_against_model(seed)).count(is_fit => is_fit)
  expect 1200 <= fits <= 4800
}

test "a week that's full of optional shifts pays what the model finds" {
  set_time_limit(120s)
  for seed in 0..1000 {
    model = draw_crowded_week(seed)
    check_verdict(model, assess(model.seeker, model.posting))
  }
}
