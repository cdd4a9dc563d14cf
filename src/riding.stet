// A plan is made with the quicker of bus and walk on each journey, but the seeker would rather
// ride. This puts them on each slower bus that does no harm.
part of plan

import ./night { Night }
import ./travel { Direction }

// Taking one bus only leaves less room for the others, so a walk that's kept is needed in the end.
pub fn Plan.take_harmless_buses(edit self, placement: Placement) {
  if placement.route.there.walk() is none and placement.route.back.walk() is none { return }

  // A journey that's saved by staying on site mustn't use up the room for one that's made.
  stays = @stays_on_site()
  for index in 0..@trips.size {
    if index == 0 or not stays[index - 1] { @try_bus(placement, index, :to_work) }
    if not stays[index] { @try_bus(placement, index, :home) }
  }

  for index in 0..@trips.size {
    @try_bus(placement, index, :to_work)
    @try_bus(placement, index, :home)
  }
}

fn Plan.try_bus(edit self, placement: Placement, index: Int, direction: Direction) {
  riding = placement.by_bus(@trips[index], direction) else return
  if placement.broken_commitments(riding).is_empty() and @make_room(placement.seeker, riding) {
    @trips[index] = riding
  }
}

// Moves each sleep that's in the trip's way. Returns false if one has nowhere to go.
fn Plan.make_room(edit self, seeker: Seeker, trip: Trip) -> Bool {
  first = trip.day - @start
  for index in first..first + 5 {
    if @sleeps[index].overlaps(trip.away) {
      sleep = @sleep_around(seeker, @start - 2 + index, trip.away) else return false
      @move_sleep(index, sleep)
    }
  }

  true
}

// Returns the night's earliest sleep that's clear of `away`, and of every counted shift.
fn Plan.sleep_around(self, seeker: Seeker, night: Int, away: Span) -> Span? {
  window = seeker.sleep.window.on(night)
  at_work = [away] + @away_near(night, -@days) + @away_near(night, 0) + @away_near(night, @days)
  Night { seeker, window, at_work }.first_free(window.start, seeker.sleep.minutes)
}

// Lists the time away that could reach a night, when the plan is followed this many days later.
fn Plan.away_near(self, night: Int, later: Int) -> List<Span> {
  first = @trips.partition_point(trip => trip.day + later < night - 2)
  end = @trips.partition_point(trip => trip.day + later <= night + 2)
  @trips[first..end].map(trip => trip.away.days_later(later))
}

// The nights at each end of the cycle are listed twice.
fn Plan.move_sleep(edit self, index: Int, sleep: Span) {
  @sleeps[index] = sleep
  if index >= @days { @sleeps[index - @days] = sleep.days_later(-@days) }
  if index + @days < @sleeps.size { @sleeps[index + @days] = sleep.days_later(@days) }
}
