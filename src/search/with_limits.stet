// The search for a seeker with limits. Shifts that fit between the same sleeps may still make too
// long a week or a working day together, so it chooses the shifts, and then sleeps to suit them.
import ../placement { Trip }
import ../posting { Shift }
import ../search { Proposal, Waking }
import ../timeline { Span, day_minutes, week_around, week_minutes }
import ../workload { Workload }
import ./offers { Offer, best_offers }

pub fn choose_shifts(
  workload: Workload,
  cycle: [Waking],
  first_night: Int,
  max_cycles: Int,
) -> Proposal {
  require cycle.size > 0

  claim result.sleeps.size % cycle.size == 0
    and result.sleeps.size <= max(max_cycles, 1) * cycle.size

  days = cycle.size
  first_week = week_around(first_night * day_minutes)
  monday = first_week.start / day_minutes
  offers = list_offers(workload, cycle, first_night, monday)
  rooms = List.filled_by(days / 7, week => room_in(workload, first_week.days_later(7 * week)))
  taken = best_offers(offers, rooms, workload.seeker.longest_day, max_cycles)
  var sleeps = List.filled(taken.size * days, 0), shortlist = Set<(Int, Shift)>()
  for turn, in_turn in taken {
    for offer in in_turn {
      day = monday + offer.hours.start / day_minutes + turn * days
      shortlist.add((day.floor_mod(sleeps.size), offer.shift))
      night = (monday + offer.night + turn * days - first_night).floor_mod(sleeps.size)
      times = cycle[night % days].sleeps
      if times[offer.sleep].start > times[sleeps[night]].start { sleeps[night] = offer.sleep }
    }
  }

  Proposal { sleeps, shortlist }
}

// Lists one cycle's offers in order of their starts, with their times counted from `monday`.
fn list_offers(workload: Workload, cycle: [Waking], first_night: Int, monday: Int) -> List<Offer> {
  days = cycle.size
  var offers = List<Offer>()
  for index, waking in cycle {
    woke = if index == 0 {
      cycle[days - 1].sleeps[0].days_later(-days).end
    } else {
      cycle[index - 1].sleeps[0].end
    }

    for trip in waking.trips {
      if trip.away.start < woke or trip.shift.paid_minutes() == 0 { continue }
      sleep = first_sleep_after(waking, trip) else continue
      offer = Offer {
        shift: trip.shift,
        hours: trip.hours(),
        paid: trip.shift.paid_minutes(),
        working_day: working_day(workload, trip) else continue,
        leaves_home: trip.away.start,
        night: first_night + index,
        sleep,
        wakes: waking.sleeps[sleep].end,
      }

      offers.push(offer.days_later((trip.day - monday).floor_mod(days) - trip.day))
    }
  }

  offers.sort_by_int(offer => offer.hours.start)
  offers
}

fn first_sleep_after(waking: Waking, trip: Trip) -> Int? {
  earliest =
    try waking.sleeps.filter(sleep => trip.away.end <= sleep.start).min_by(sleep => sleep.start)
  waking.sleeps.find(earliest)
}

// Returns none if the trip would be part of too long a day, even with no other optional shift.
fn working_day(workload: Workload, trip: Trip) -> Span? {
  limit = workload.seeker.longest_day else return trip.hours()
  workload.working_day(trip.hours(), limit.shortest_rest, limit.minutes)
}

// The paid minutes that optional shifts may add. A week that's already over its limit has none.
fn room_in(workload: Workload, week: Span) -> Int {
  proved require week.end == week.start + 7 * 1440

  limit = workload.seeker.longest_week else return week_minutes
  max(limit - workload.total(week, week.end), 0)
}
