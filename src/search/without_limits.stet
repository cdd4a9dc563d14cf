// The search for a seeker with no limits. One day's shifts then only bear on the next day's through
// the sleep between them, so it's enough to choose the sleeps.
import ../best_paid { choose_trips }
import ../placement { paid_minutes }
import ../search { Waking }
import ../timeline { Span, day_minutes }
import ./rounds { CyclePay, Lap, best_round, round_pay }

// The most that can be earned up to some sleep, and which of the last night's sleeps that takes.
data Step { paid: Int, previous: Int }

// Returns the index of the sleep to take on each night of the fewest cycles that pay best, or of
// one cycle if that's over `max_cycles`. The last night comes before the first, so each of its
// sleeps is a state that a cycle may begin or end in.
pub fn choose_sleeps(cycle: [Waking], max_cycles: Int) -> List<Int> {
  require cycle.size > 0

  claim result.size % cycle.size == 0 and result.size <= max(max_cycles, 1) * cycle.size

  last = cycle.size - 1
  period = cycle.size * day_minutes
  before_first =
    cycle[last].sleeps.map(sleep => Span { start: sleep.start - period, end: sleep.end - period })
  pay = List.filled_by(cycle.size, night => {
    pay_table(if night == 0 { before_first } else { cycle[night - 1].sleeps }, cycle[night])
  })

  totals: CyclePay = List.filled_by(before_first.size, sleep => {
    steps_from(sleep, pay)[last].map(step => some(step.paid))
  })

  var round = best_round(totals)
  if round.size > max_cycles {
    laps = List.filled_by(totals.size, sleep => Lap { from: sleep, to: sleep })
    round = [laps.max_by(lap => round_pay([lap], totals)) else panic("each night has a sleep")]
  }

  var chosen = List<Int>()
  for index, lap in round {
    invariant chosen.size == index * cycle.size

    chosen += sleeps_of(lap, pay)
  }

  chosen
}

fn sleeps_of(lap: Lap, pay: [PayTable]) -> List<Int> {
  claim result.size == pay.size

  var chosen = List<Int>(), sleep = lap.to
  for steps in reverse steps_from(lap.from, pay) {
    chosen.push(sleep)
    sleep = steps[sleep].previous
  }

  chosen.reversed()
}

// What can be earned between two sleeps. It has a row for each of tonight's, and a column for each
// of last night's.
type PayTable = List<List<Int>>

fn pay_table(last_night: [Span], waking: Waking) -> PayTable {
  waking.sleeps.map(after => last_night.map(before => {
    between =
      waking.trips.filter(trip => before.end <= trip.away.start and trip.away.end <= after.start)
    paid_minutes(choose_trips(between, trip => trip.hours().start))
  }))
}

// Finds the best step to each sleep of each night, for a cycle that follows the sleep `first`.
fn steps_from(first: Int, pay: [PayTable]) -> List<List<Step>> {
  var nights: List<List<Step>> = [pay[0].map(row => Step { paid: row[first], previous: first })]
  for night in 1..pay.size {
    steps = pay[night].map(row => best_step(nights[night - 1], row))
    nights.push(steps)
  }

  nights
}

fn best_step(last_night: [Step], pay: [Int]) -> Step {
  var best = Step { paid: last_night[0].paid + pay[0], previous: 0 }
  for previous, step in last_night {
    paid = step.paid + pay[previous]
    if paid > best.paid { best = Step { paid, previous } }
  }

  best
}
