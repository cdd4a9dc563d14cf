// Works out which of a plan's journeys are really made, and which are saved by staying on site.
part of plan

import ../travel { Direction }

// The seeker may stay on site from the cycle's last shift to its first, but they still have to get
// there the first time.
pub type Arrival = from_home | from_home_the_first_time | already_on_site

// What the seeker really does on each side of one shift.
pub data Journeys { arrival: Arrival, goes_home: Bool }

// A journey that's only made the first time still counts as made.
fn Journeys.is_made(self, direction: Direction) -> Bool {
  match direction {
    :to_work => @arrival is not :already_on_site
    :home => @goes_home
  }
}

// Gives the journeys of each of `trips`.
pub fn Plan.journeys(self) -> List<Journeys> {
  stays = @stays_on_site()
  List.filled_by(stays.size, index => {
    arrival: Arrival = if index == 0 {
      if stays[stays.size - 1] { :from_home_the_first_time } else { :from_home }
    } else {
      if stays[index - 1] { :already_on_site } else { :from_home }
    }

    Journeys { arrival, goes_home: not stays[index] }
  })
}

// Lists the walks all the way that are really made, in order.
pub fn Plan.walks(self) -> List<Span> {
  claim every walk in result {
    any trip in @trips {
      (trip.there is :walk(_)
          and walk.start == trip.away.start
          and walk.end == trip.shift.hours.start_on(trip.day))
        or (trip.back is :walk(_)
          and walk.start == trip.shift.hours.end_on(trip.day)
          and walk.end == trip.away.end)
    }
  }

  journeys = @journeys()
  var walks = List<Span>()
  for index, trip in @trips {
    if trip.there is :walk(_) and journeys[index].is_made(:to_work) {
      walks.push(Span { start: trip.away.start, end: trip.hours().start })
    }

    if trip.back is :walk(_) and journeys[index].is_made(:home) {
      walks.push(Span { start: trip.hours().end, end: trip.away.end })
    }
  }

  walks
}

// Says of each shift whether the seeker stays on site until the next. A stay that replaces a
// journey reaches to the nearest required shift, past any optional ones.
fn Plan.stays_on_site(self) -> List<Bool> {
  var stays = List.filled_by(@trips.size, index => @is_too_close_to_next(index))
  var is_staying = false
  for index, trip in @trips {
    is_staying = trip.back is :stay(_) or (is_staying and not trip.shift.is_required)
    if is_staying { stays[index] = true }
  }

  var has_stayed = false
  for index, trip in reverse @trips {
    has_stayed = trip.there is :stay(_) or (has_stayed and not trip.shift.is_required)
    if has_stayed { stays[index - 1] = true }
  }

  stays
}

// Returns true if there isn't time to go home before the next shift, which may be in the next
// cycle.
fn Plan.is_too_close_to_next(self, index: Int) -> Bool {
  next = if index + 1 < @trips.size {
    @trips[index + 1].away
  } else {
    @trips[0].away.days_later(@days)
  }

  next.start < @trips[index].away.end
}
