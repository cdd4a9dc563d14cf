// Expects what the library gives to agree with the slow model.
import ./model { Diary, Model, Rides, is_blank }
import ./placement { Trip }
import ./plan { Plan }
import ./timeline { Span }
import ./verdict { Fit, Miss, Verdict }

// Expects the verdict to be the model's.
pub fn check_verdict(model: Model, verdict: Verdict) {
  var diary = model.diary()
  starts = model.starts()
  paid = starts.map(
    start => diary.most_paid(
      model.shifts(start, is_required: true),
      model.shifts(start, is_required: false),
    )
  )
  most = paid.filter_map(minutes => minutes).max() else {
    :miss(miss) = verdict else panic("the model finds a miss")
    check_miss(model, edit diary, miss)
    return
  }

  :fit(fit) = verdict else panic("the model finds a fit")
  cycles = fit.plan.days / model.days
  expect fit.plan.days == cycles * model.days
  if cycles == 1 {
    expect fit.plan.paid_minutes() == most
    expect paid.find(most).map(week => starts[week]) == fit.plan.start
  } else {
    // There are too many sets to try them all, so drawn_cycles.tests checks that this is the best.
    expect fit.plan.paid_minutes() >= most * cycles
    for week, minutes in paid {
      if starts[week] <= fit.plan.start {
        expect fit.plan.paid_minutes() > (minutes else 0) * cycles
      }
    }
  }

  expect fit.starts.has(fit.plan.start)
  expect fit.weeks_tried == min(model.distinct_weeks(), starts.size)
  expect fit.starts
    == starts[..fit.weeks_tried].filter(start => paid[(start - starts[0]) / 7] is not none)
  for week, minutes in paid {
    expect fit.starts.has(starts[week % fit.weeks_tried]) == (minutes is not none)
  }

  check_plan(model.over(cycles), fit)
}

fn check_miss(model: Model, edit diary: Diary, miss: Miss) {
  starts = model.starts()
  counts = starts.map(start => model.clashes(edit diary, start).size)
  expect counts.min().map(fewest => starts[counts.find(fewest) else 0]) == miss.start
  expect miss.days == model.days

  clashes = model.clashes(edit diary, miss.start)
  shown = miss.clashes.map(clash => (model.work(clash.trip.shift, clash.trip.day), clash.obstacles))
  expect shown == clashes
  expect miss.clashes.map(clash => clash.trip.away)
    == clashes.map(((shift, _)) => Span { start: shift.leave, end: shift.back })

  required = model.shifts(miss.start, is_required: true)
  workable = required.filter(shift => clashes.all(((clashing, _)) => clashing != shift))
  expect miss.required_shifts == required.size
  expect miss.workable_minutes == workable.sum(shift => shift.paid)
}

// Expects the plan to go in a diary as long as itself, with no walk that isn't needed.
pub fn check_plan(model: Model, fit: Fit) {
  var diary = model.diary()
  expect fit.short_nights == diary.short_nights(fit.plan.start, model.days)
  for trip in fit.plan.trips {
    shift = model.work(trip.shift, trip.day, rides_of(trip))
    expect trip.away == Span { start: shift.leave, end: shift.back }
    expect (trip.there is :stay(_), trip.back is :stay(_))
      == (shift.stays_before, shift.stays_after)
    expect (trip.there is :walk(_), trip.back is :walk(_)) == (shift.walks_there, shift.walks_back)
    expect diary.try_add(shift)
  }

  for trip in fit.plan.trips { check_walks_are_needed(model, edit diary, trip) }
}

// Expects each of the trip's walks to have no bus, or one that won't go in the plan's full diary.
fn check_walks_are_needed(model: Model, edit diary: Diary, trip: Trip) {
  rides = rides_of(trip)
  planned = model.work(trip.shift, trip.day, rides)
  for more in [Rides { ..rides, there: true }, Rides { ..rides, back: true }] {
    by_bus = model.work(trip.shift, trip.day, more)
    if by_bus == planned { continue }
    diary.remove(planned)
    expect not diary.try_add(by_bus)
    diary.add(planned)
  }
}

// Returns true if the plan has a walk that would be a bus journey, or a stay, were there no clash.
pub fn gives_up_a_bus(model: Model, plan: Plan) -> Bool {
  plan.trips.any(trip => {
    model.work(trip.shift, trip.day, rides_of(trip))
      != model.work(trip.shift, trip.day, Rides { there: true, back: true })
  })
}

// Expects each stretch to be a full sleep, with no minute of a waking commitment or of the job.
pub fn check_sleeps(model: Model, plan: Plan, stretches: [Span]) {
  var diary = model.over(plan.days / model.days).diary()
  for trip in plan.trips { diary.add(model.work(trip.shift, trip.day, rides_of(trip))) }
  for sleep in stretches {
    expect is_blank(diary.awake, sleep.start, sleep.end)
    expect is_blank(diary.away, sleep.start, sleep.end)
    expect sleep.end - sleep.start == model.seeker.sleep.minutes
  }
}

fn rides_of(trip: Trip) -> Rides {
  Rides { there: trip.there is not :walk(_), back: trip.back is not :walk(_) }
}
