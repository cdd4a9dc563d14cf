// Compares `assess` with the slow model, for seekers who'll walk when there's no bus.
import ./dice { Dice }
import ./drawn_limits { draw_bank, draw_large_bank, limited, paid }
import ./model { Model, draw_crowded_week, draw_model, draw_split_shifts }
import ./seeker { Seeker }
import ./travel { Bus, Leg, Route, Timetable }
import ./verdict { assess }

// Buses are scarce and a walk may be long, so one shift's journey may reach past another's.
fn Dice.leg(edit self) -> Leg {
  var buses = List<Bus>()
  for _ in 0..@one_of([0, 30, 60, 60, 150]) {
    buses.push(Bus { departs: @minutes(0, 7 * 1440 - 1), ride: @minutes(0, 60) })
  }

  :by_bus(Timetable {
    buses,
    walk_to_stop: @minutes(0, 30),
    longest_journey: @minutes(30, 480),
    walk_all_the_way: if @below(8) > 0 { some(@length(@one_of([60, 360]))) } else { none },
  })
}

pub fn walking(take seeker: Seeker, seed: Int) -> Seeker {
  var dice = Dice.new(seed + 8_000_000)
  seeker.routes["site"] = Route { there: dice.leg(), back: dice.leg() }
  seeker
}

// Half of the seekers also get limits. Returns what part walking played.
fn check(drawn: Model, seed: Int) -> Text {
  var model = Model.new(walking(drawn.seeker, seed), drawn.posting)
  if seed / 4 % 2 == 0 { model = limited(model, seed, 3000) }
  verdict = assess(model.seeker, model.posting)
  model.check(verdict)
  :fit(fit) = verdict else return "clashes"
  short = fit.short_nights.map(night => night.window)
  model.check_sleeps(
    fit.plan,
    fit.plan.sleeps[2..2 + fit.plan.days].filter(sleep => not short.has(sleep)),
  )
  if model.gives_up_a_bus(fit.plan) { return "beats a bus" }
  if fit.plan.walks().is_empty() { "none" } else { "has no bus" }
}

fn check_each_kind(seed: Int) -> List<Text> {
  [draw_model(seed), draw_bank(seed), draw_crowded_week(seed), draw_split_shifts(seed)].map(
    drawn => check(drawn, seed)
  )
}

test "any case with walks gets the model's verdict" (seed: u32) {
  set_time_limit(120s)
  _ = check_each_kind(seed)
}

test "walks often stand in for a missing bus, or a slow one, and always as the model says" {
  set_time_limit(120s)
  var seen = Map<Text, Int>()
  for seed in 0..1000 {
    for part in check_each_kind(seed) { seen.increment(part) }
  }

  expect seen.size == 4 and seen.all((_, count) => count >= 40)
}

test "with walks too, a limit that nobody could reach leaves a large bank's pay as it was" {
  set_time_limit(120s)
  var fits = 0
  for seed in 0..1500 {
    (drawn, posting) = draw_large_bank(seed)
    seeker = walking(drawn, seed)
    unlimited = paid(assess(seeker, posting))
    expect paid(assess(Seeker { ..seeker, longest_week: 7 * 1440 }, posting)) == unlimited
    if unlimited is not none { fits += 1 }
  }

  expect fits >= 500
}
