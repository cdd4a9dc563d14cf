// Chooses the best-paid trips that don't overlap each other. It knows nothing of sleep or limits.
import ./placement { Trip }

// Returns the best-paid trips whose hours don't overlap, latest first. Their travel may, since the
// seeker can stay on site between two shifts. `start_of` says when a trip's hours begin.
pub fn choose_trips(trips: [Trip], start_of: pure fn(Trip) -> Int) -> List<Trip> {
  claim every trip in result { trips.has(trip) }
  claim every earlier, trip in result {
    every later in 0..earlier {
      start_of(trip) + trip.shift.hours.minutes <= start_of(result[later])
    }
  }

  slots = List.filled_by(trips.size, index => {
    trip = trips[index]
    start = start_of(trip)
    Slot { index, start, end: start + trip.shift.hours.minutes, paid: trip.shift.paid_minutes() }
  })

  best_paid_slots(slots).map(slot => trips[slot.index])
}

// The hours and the pay of the trip at `index`.
data Slot { index: Int, start: Int, end: Int, paid: Int } where start < end

// This is weighted interval scheduling: `best[n]` is the most that the first n slots can pay.
fn best_paid_slots(take slots: List<Slot>) -> List<Slot> {
  claim every slot in result { (old slots).has(slot) }
  claim every earlier, slot in result {
    every later in 0..earlier { slot.end <= result[later].start }
  }

  slots.sort_by(slot => slot.end)
  over_before = slots.map(slot => slots.partition_point(other => other.end <= slot.start))
  var best: List<Int> = [0]
  for at, slot in slots { best.push(max(best[at], best[over_before[at]] + slot.paid)) }

  var chosen = List<Slot>(), left = slots.size
  while left > 0 {
    invariant every taken in chosen {
      every at in 0..left { slots[at].end <= taken.start }
    }

    if best[left] == best[left - 1] {
      left -= 1
    } else {
      chosen.push(slots[left - 1])
      left = over_before[left - 1]
    }
  }

  chosen
}
