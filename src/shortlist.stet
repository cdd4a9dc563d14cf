// Narrows a job's optional shifts down to the best-paid that keep within the seeker's limits.
import ./best_paid { Waking }
import ./offer_search { Offer, best_offers }
import ./placement { Trip }
import ./posting { Shift }
import ./timeline { Span, day_minutes, week_around, week_minutes }
import ./workload { Workload }

pub type Shortlist {
  // The index of the sleep to take on each night of one cycle or a few, so that all the shifts
  // can be worked.
  pub readonly sleeps: List<Int>,
  // Each shift has the remainder of its day, divided by the number of those nights.
  shifts: Set<(Int, Shift)>,
}

pub fn Shortlist.has(self, trip: Trip) -> Bool {
  @shifts.has((trip.day.floor_mod(@sleeps.size), trip.shift))
}

// `cycle` has each night of a combined cycle, from `first_night`. The shortlist covers at most
// `max_cycles` of them.
pub fn Shortlist.new(
  workload: Workload,
  cycle: [Waking],
  first_night: Int,
  max_cycles: Int,
) -> Shortlist {
  require cycle.size > 0

  claim result.sleeps.size % cycle.size == 0
    and result.sleeps.size <= max(max_cycles, 1) * cycle.size

  days = cycle.size
  first_week = week_around(first_night * day_minutes)
  monday = first_week.start / day_minutes
  var options = List<Option>()
  for index, waking in cycle {
    woke = if index == 0 {
      cycle[days - 1].sleeps[0].days_later(-days).end
    } else {
      cycle[index - 1].sleeps[0].end
    }

    for trip in waking.trips {
      if trip.away.start < woke or trip.shift.paid_minutes() == 0 { continue }
      sleep = first_sleep_after(waking, trip) else continue
      offer = Offer {
        hours: trip.hours(),
        paid: trip.shift.paid_minutes(),
        working_day: working_day(workload, trip) else continue,
        leaves_home: trip.away.start,
        night: first_night + index,
        wakes: waking.sleeps[sleep].end,
      }

      options.push(Option {
        offer: offer.days_later((trip.day - monday).floor_mod(days) - trip.day),
        shift: trip.shift,
        sleep,
      })
    }
  }

  options.sort_by_int(option => option.offer.hours.start)
  rooms = List.filled_by(days / 7, week => room_in(workload, first_week.days_later(7 * week)))
  offers = options.map(option => option.offer)
  taken = best_offers(offers, rooms, workload.seeker.longest_day, max_cycles)
  var sleeps = List.filled(taken.size * days, 0), shifts = Set<(Int, Shift)>()
  for turn, indexes in taken {
    for at in indexes {
      Option { offer, shift, sleep } = options[at]
      day = monday + offer.hours.start / day_minutes + turn * days
      shifts.add((day.floor_mod(sleeps.size), shift))
      night = (monday + offer.night + turn * days - first_night).floor_mod(sleeps.size)
      times = cycle[night % days].sleeps
      if times[sleep].start > times[sleeps[night]].start { sleeps[night] = sleep }
    }
  }

  Shortlist { sleeps, shifts }
}

// An offer, and what taking it means for the shortlist.
data Option { offer: Offer, shift: Shift, sleep: Int }

fn first_sleep_after(waking: Waking, trip: Trip) -> Int? {
  earliest =
    try waking.sleeps.filter(sleep => trip.away.end <= sleep.start).min_by(sleep => sleep.start)
  waking.sleeps.find(earliest)
}

// Returns none if the trip would be part of too long a day, even with no other optional shift.
fn working_day(workload: Workload, trip: Trip) -> Span? {
  limit = workload.seeker.longest_day else return trip.hours()
  workload.working_day(trip.hours(), limit.shortest_rest, limit.minutes)
}

// The paid minutes that optional shifts may add. A week that's already over its limit has none.
fn room_in(workload: Workload, week: Span) -> Int {
  proved require week.end == week.start + 7 * 1440

  limit = workload.seeker.longest_week else return week_minutes
  max(limit - workload.total(week, week.end), 0)
}
