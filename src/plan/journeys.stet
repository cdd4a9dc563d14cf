// Works out which of a plan's journeys are really made, and which are saved by staying on site.
part of plan

// Lists the times at which the seeker walks all the way, in order. It leaves out the walks that
// they save by staying on site, but they always have to get to the very first shift.
pub fn Plan.walks(self) -> List<Span> {
  claim every walk in result {
    any trip in @trips {
      (trip.there is :walk(_)
          and walk.start == trip.away.start
          and walk.end == trip.shift.hours.start_on(trip.day))
        or (trip.back is :walk(_)
          and walk.start == trip.shift.hours.end_on(trip.day)
          and walk.end == trip.away.end)
    }
  }

  stays = @stays_on_site()
  var walks = List<Span>()
  for index, trip in @trips {
    if trip.there is :walk(_) and (index == 0 or not stays[index - 1]) {
      walks.push(Span { start: trip.away.start, end: trip.hours().start })
    }

    if trip.back is :walk(_) and not stays[index] {
      walks.push(Span { start: trip.hours().end, end: trip.away.end })
    }
  }

  walks
}

// Says of each shift whether the seeker stays on site until the next. A stay that replaces a
// journey reaches to the nearest required shift, past any optional ones.
pub fn Plan.stays_on_site(self) -> List<Bool> {
  var stays = List.filled_by(@trips.size, index => @is_too_close_to_next(index))
  var is_staying = false
  for index, trip in @trips {
    is_staying = trip.back is :stay(_) or (is_staying and not trip.shift.is_required)
    if is_staying { stays[index] = true }
  }

  var has_stayed = false
  for index, trip in reverse @trips {
    has_stayed = trip.there is :stay(_) or (has_stayed and not trip.shift.is_required)
    if has_stayed { stays[index - 1] = true }
  }

  stays
}

// Returns true if there isn't time to go home before the next shift, which may be in the next
// cycle.
fn Plan.is_too_close_to_next(self, index: Int) -> Bool {
  next = if index + 1 < @trips.size {
    @trips[index + 1].away
  } else {
    @trips[0].away.days_later(@days)
  }

  next.start < @trips[index].away.end
}
