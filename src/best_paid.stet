// Chooses optional shifts, and the times to sleep between them, for the most paid minutes.
import ./placement { Trip, paid_minutes }
import ./rounds { CyclePay, Lap, best_round, round_pay }
import ./timeline { Span, day_minutes }

// Returns the best-paid trips whose hours don't overlap, latest first. Their travel may, since the
// seeker can stay on site between two shifts. `start_of` says when a trip's hours begin.
pub fn choose_trips(trips: [Trip], start_of: pure fn(Trip) -> Int) -> List<Trip> {
  claim every trip in result { trips.has(trip) }
  claim every earlier, trip in result {
    every later in 0..earlier {
      start_of(trip) + trip.shift.hours.minutes <= start_of(result[later])
    }
  }

  offers = List.filled_by(trips.size, index => {
    trip = trips[index]
    start = start_of(trip)
    Offer { index, start, end: start + trip.shift.hours.minutes, paid: trip.shift.paid_minutes() }
  })

  best_offers(offers).map(offer => trips[offer.index])
}

data Offer { index: Int, start: Int, end: Int, paid: Int } where start < end

// This is weighted interval scheduling: `best[n]` is the most that the first n offers can pay.
fn best_offers(take offers: List<Offer>) -> List<Offer> {
  claim every offer in result { (old offers).has(offer) }
  claim every earlier, offer in result {
    every later in 0..earlier { offer.end <= result[later].start }
  }

  offers.sort_by(offer => offer.end)
  over_before = offers.map(offer => offers.partition_point(other => other.end <= offer.start))
  var best: List<Int> = [0]
  for at, offer in offers { best.push(max(best[at], best[over_before[at]] + offer.paid)) }

  var chosen = List<Offer>(), left = offers.size
  while left > 0 {
    invariant every taken in chosen {
      every at in 0..left { offers[at].end <= taken.start }
    }

    if best[left] == best[left - 1] {
      left -= 1
    } else {
      chosen.push(offers[left - 1])
      left = over_before[left - 1]
    }
  }

  chosen
}

// The optional trips that might be made before one night's sleep, and the times that it could take.
// The first of those is the earliest.
pub data Waking { trips: List<Trip>, sleeps: List<Span> } where sleeps.size > 0

// The most that can be earned up to some sleep, and which of the last night's sleeps that takes.
data Step { paid: Int, previous: Int }

// Returns the index of the sleep to take on each night of the fewest cycles that pay best, or of
// one cycle if that's over `max_cycles`. The last night comes before the first, so each of its
// sleeps is a state that a cycle may begin or end in.
pub fn choose_sleeps(cycle: [Waking], max_cycles: Int) -> List<Int> {
  require cycle.size > 0

  claim result.size % cycle.size == 0 and result.size <= max(max_cycles, 1) * cycle.size

  last = cycle.size - 1
  period = cycle.size * day_minutes
  before_first =
    cycle[last].sleeps.map(sleep => Span { start: sleep.start - period, end: sleep.end - period })
  pay = List.filled_by(cycle.size, night => {
    pay_table(if night == 0 { before_first } else { cycle[night - 1].sleeps }, cycle[night])
  })

  totals: CyclePay = List.filled_by(before_first.size, sleep => {
    steps_from(sleep, pay)[last].map(step => some(step.paid))
  })

  var round = best_round(totals)
  if round.size > max_cycles {
    laps = List.filled_by(totals.size, sleep => Lap { from: sleep, to: sleep })
    round = [laps.max_by(lap => round_pay([lap], totals)) else panic("each night has a sleep")]
  }

  var chosen = List<Int>()
  for index, lap in round {
    invariant chosen.size == index * cycle.size

    chosen += sleeps_of(lap, pay)
  }

  chosen
}

fn sleeps_of(lap: Lap, pay: [PayTable]) -> List<Int> {
  claim result.size == pay.size

  var chosen = List<Int>(), sleep = lap.to
  for steps in reverse steps_from(lap.from, pay) {
    chosen.push(sleep)
    sleep = steps[sleep].previous
  }

  chosen.reversed()
}

// What can be earned between two sleeps. It has a row for each of tonight's, and a column for each
// of last night's.
type PayTable = List<List<Int>>

fn pay_table(last_night: [Span], waking: Waking) -> PayTable {
  waking.sleeps.map(after => last_night.map(before => {
    between =
      waking.trips.filter(trip => before.end <= trip.away.start and trip.away.end <= after.start)
    paid_minutes(choose_trips(between, trip => trip.hours().start))
  }))
}

// Finds the best step to each sleep of each night, for a cycle that follows the sleep `first`.
fn steps_from(first: Int, pay: [PayTable]) -> List<List<Step>> {
  var nights: List<List<Step>> = [pay[0].map(row => Step { paid: row[first], previous: first })]
  for night in 1..pay.size {
    steps = pay[night].map(row => best_step(nights[night - 1], row))
    nights.push(steps)
  }

  nights
}

fn best_step(last_night: [Step], pay: [Int]) -> Step {
  var best = Step { paid: last_night[0].paid + pay[0], previous: 0 }
  for previous, step in last_night {
    paid = step.paid + pay[previous]
    if paid > best.paid { best = Step { paid, previous } }
  }

  best
}
