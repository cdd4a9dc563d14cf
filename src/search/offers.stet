// The heart of with_limits.stet. It finds the best-paid offers that keep the limits, and leave room
// to sleep, cycle after cycle.
//
// It goes through the offers in order of time, and takes or leaves each. Two ways of choosing that
// leave the same later offers open have the same `Outlook`, and differ only in their pay and in the
// room that they leave in the week. So it keeps just those that no other beats on both.
import ../posting { Shift }
import ../seeker { DayLimit }
import ../timeline { Span, day_minutes, week_minutes }
import ./rounds { CyclePay, Lap, best_round, round_pay }

// An optional shift that could be worked if no other was. Times count from the cycle's first
// Monday.
pub data Offer {
  shift: Shift,
  hours: Span,
  // These are the last of its hours.
  paid: Int,
  // With the required shifts and other work that it would join.
  working_day: Span,
  leaves_home: Int,
  // The seeker sleeps next on this night, and can be up again by `wakes` if they take the sleep
  // with this index. A shift that could come before or after some night's sleep is offered twice.
  night: Int,
  sleep: Int,
  wakes: Int,
}

pub fn Offer.days_later(self, days: Int) -> Offer {
  Offer {
    ..self,
    hours: @hours.days_later(days),
    working_day: @working_day.days_later(days),
    leaves_home: @leaves_home + days * day_minutes,
    night: @night + days,
    wakes: @wakes + days * day_minutes,
  }
}

fn Offer.week(self) -> Int { @hours.start / week_minutes }

fn Offer.paid_next_week(self) -> Int { (@hours.end - (@week() + 1) * week_minutes).clamp(0, @paid) }

fn Offer.paid_this_week(self) -> Int { @paid - @paid_next_week() }

// There's no way to sleep as both offers need.
fn Offer.squeezes(self, later: Offer) -> Bool {
  later.night < @night or (later.night > @night and later.leaves_home < @wakes)
}

// Returns the offers to take in each of the fewest cycles that pay best, or in one
// cycle if that's over `max_cycles`. The offers are one cycle's, in order of their starts. `rooms`
// has the paid minutes that they may add to each week of it.
pub fn best_offers(
  take offers: List<Offer>,
  rooms: [Int],
  longest_day: DayLimit?,
  max_cycles: Int,
) -> List<List<Offer>> {
  claim result.size <= max(max_cycles, 1)

  search = Search(offers, rooms, longest_day)

  // A lone cycle has to end with the outlook that it began with. Beginning with every offer open
  // finds each outlook that it can end with, and no less than the most that it could then pay.
  open = Outlook { next: 0 }
  ends = search.cycle_from(open)
  var best = ends.get(open) else panic("taking no offer leaves them all open")
  outlooks = ends.keys().sorted_by(outlook => (outlook != open, -ends[outlook].paid))
  var known: CyclePay = [pay_to_each(outlooks, ends)]
  for outlook in outlooks[1..] {
    if min(ends[outlook].paid, rooms.sum()) <= best.paid { break }
    reached = search.cycle_from(outlook)
    known.push(pay_to_each(outlooks, reached))
    if reached.get(outlook) is some(tally) and tally.paid > best.paid { best = tally }
  }

  if max_cycles > 1 and best.paid < rooms.sum() {
    round = search.best_round(outlooks, known)
    if 1 < round.size <= max_cycles {
      return round.map(lap => search.taken(search.cycle_from(outlooks[lap.from])[outlooks[lap.to]]))
    }
  }

  [search.taken(best)]
}

fn pay_to_each(outlooks: [Outlook], ends: Map<Outlook, Tally>) -> List<Int?> {
  outlooks.map(outlook => ends.get(outlook)?.paid)
}

// `known` has the rows of the first few outlooks, from the open one. Each row takes a search, so
// this only adds more while the other outlooks might make a better round, or a shorter one.
fn Search.best_round(self, outlooks: [Outlook], take known: CyclePay) -> List<Lap> {
  loop {
    pay = known.map(row => copy row[..known.size])
    round = best_round(pay)
    if known.size == outlooks.size { return round }

    // One more state stands for all the others, and none of those pays more than the open one.
    var hopes =
      known.map(row => row[..known.size] + [row[known.size..].filter_map(paid => paid).max()])
    hopes.push(hopes[0])
    hope = best_round(hopes)
    if hope.size == round.size and round_pay(hope, hopes) == round_pay(round, pay) { return round }

    // Finding a round among many outlooks is slow too, so their number grows by a quarter.
    for outlook in outlooks[known.size..].first_items(known.size.ceil_div(4)) {
      known.push(pay_to_each(outlooks, @cycle_from(outlook)))
    }
  }
}

// What the choices so far mean for the later offers.
data Outlook {
  // The first that can be taken.
  next: Int,
  // Those after it that would leave too little sleep, in order.
  squeezed: List<Int> = [],
  // If the next to be taken is to be part of the same working day, when that has to be over.
  day_ends_by: Int? = none,
  // Paid minutes that have run into the next week.
  carried: Int = 0,
}

// One way of choosing. Those with one outlook are listed by falling room and rising pay.
data Tally { room: Int, paid: Int, last: Frozen<Pick>? }
data Pick { offer: Int, before: Frozen<Pick>? }

type Search {
  // The cycle's own `count` offers, and then those of the next cycle's first week.
  offers: List<Offer>,
  count: Int,
  rooms: [Int],
  longest_day: DayLimit?,
}

fn Search.new(take offers: List<Offer>, rooms: [Int], longest_day: DayLimit?) -> Search {
  next = offers.filter(offer => offer.week() == 0).map(offer => offer.days_later(7 * rooms.size))
  count = offers.size
  offers += next
  Search { offers, count, rooms, longest_day }
}

fn Search.taken(self, tally: Tally) -> List<Offer> {
  var taken = List<Offer>(), last = tally.last
  while last is some(pick) {
    taken.push(@offers[pick.offer])
    last = pick.before
  }

  taken
}

fn Search.first_from(self, minute: Int) -> Int {
  @offers.partition_point(offer => offer.hours.start < minute)
}

// Returns the best-paid way to reach each outlook at the cycle's end, as the next cycle sees it.
fn Search.cycle_from(self, outlook: Outlook) -> Map<Outlook, Tally> {
  var ends = Map.of_pairs([(outlook, Tally { room: 0, paid: 0, last: none })])
  for week in 0..@rooms.size { ends = @week_from(week, ends) }
  Map.of_pairs(ends.map((end, tally) => {
    next_cycle = Outlook {
      next: end.next - @count,
      squeezed: end.squeezed.map(index => index - @count),
      day_ends_by: end.day_ends_by.map(minute => minute - @rooms.size * week_minutes),
      carried: end.carried,
    }

    (next_cycle, tally)
  }))
}

fn Search.week_from(self, week: Int, starts: Map<Outlook, Tally>) -> Map<Outlook, Tally> {
  first = @first_from(week * week_minutes)
  end = @first_from((week + 1) * week_minutes)
  var queue = Queue { first, waiting: List.filled(end - first + 1, Map<Outlook, List<Tally>>()) }
  for outlook, tally in starts {
    queue.add(Outlook { ..copy outlook, carried: 0 }, [
      Tally { ..tally, room: @rooms[week] - outlook.carried },
    ])
  }

  most_left = @most_left(first, end)
  for at in first..end {
    offer = @offers[at]
    squeezed = @squeezed_by(offer)
    var waiting = queue.remove(at)
    for outlook, edit tallies in waiting {
      // Room for more than the week's other offers could fill is no better than just enough.
      ample = tallies.partition_point(tally => tally.room >= most_left[at - first])
      if ample > 1 { tallies.remove_range(0, ample - 1) }

      taking = @taking(at, tallies)
      if not taking.is_empty() {
        for after in @outlooks_after(offer, squeezed, outlook) { queue.add(after, taking) }
      }

      if @settled(Outlook { ..copy outlook, next: at + 1 }) is some(leaving) {
        queue.add(leaving, replace(edit tallies, []))
      }
    }
  }

  Map.of_pairs(queue.remove(end).map((outlook, tallies) => (outlook, tallies[tallies.size - 1])))
}

// For each of a week's offers, the most that it and the later ones could add to that week.
fn Search.most_left(self, first: Int, end: Int) -> List<Int> {
  var most = List.filled(end - first + 1, 0)
  for at in reverse first..end {
    after = min(@first_from(@offers[at].hours.end), end)
    most[at - first] = max(most[at + 1 - first], @offers[at].paid_this_week() + most[after - first])
  }

  most
}

// Nobody leaves home over a day before a shift, so one that starts later still can't be squeezed.
fn Search.squeezed_by(self, offer: Offer) -> List<Int> {
  var squeezed = List<Int>()
  for at in @first_from(offer.hours.end)..@first_from(offer.wakes + day_minutes) {
    if offer.squeezes(@offers[at]) { squeezed.push(at) }
  }

  squeezed
}

// Adds an offer to each of the tallies that has room for it.
fn Search.taking(self, at: Int, tallies: [Tally]) -> List<Tally> {
  offer = @offers[at]
  if offer.paid_next_week() > @rooms[(offer.week() + 1) % @rooms.size] { return [] }
  needed = offer.paid_this_week()
  tallies[..tallies.partition_point(tally => tally.room >= needed)].map(tally => Tally {
    room: tally.room - needed,
    paid: tally.paid + offer.paid,
    last: Frozen.of(Pick { offer: at, before: tally.last }),
  })
}

// After an offer the seeker either rests, or carries on with the same working day.
fn Search.outlooks_after(self, offer: Offer, squeezed: [Int], before: Outlook) -> List<Outlook> {
  var all_squeezed = (before.squeezed + squeezed).sorted()
  all_squeezed.dedup()
  after = Outlook {
    next: @first_from(offer.hours.end),
    squeezed: all_squeezed,
    carried: offer.paid_next_week(),
  }

  var outlooks: List<Outlook> = [after]
  if @longest_day is some(limit) {
    outlooks[0].next = @first_from(offer.working_day.end + limit.shortest_rest)
    if after.next < outlooks[0].next {
      day_ends_by = before.day_ends_by else (offer.working_day.start + limit.minutes)
      outlooks.push(Outlook { ..after, day_ends_by })
    }
  }

  outlooks.filter_map(outlook => @settled(outlook))
}

// Moves `next` on to an offer that can be taken. Returns none if the working day has to carry on,
// and none is left that would end in time.
fn Search.settled(self, take outlook: Outlook) -> Outlook? {
  loop {
    var is_in_time = true
    if outlook.day_ends_by is some(deadline) {
      offer = try @offers.get(outlook.next)
      if offer.hours.start >= deadline { return none }
      is_in_time = offer.working_day.end <= deadline
    }

    if is_in_time and not outlook.squeezed.has(outlook.next) { break }
    outlook.next += 1
  }

  next = outlook.next
  outlook.squeezed.retain(index => index > next)
  outlook
}

// The tallies that are waiting for each of a week's offers, from `first`. The last entry has those
// that are done with the week.
type Queue { first: Int, waiting: List<Map<Outlook, List<Tally>>> }

fn Queue.add(edit self, outlook: Outlook, take tallies: List<Tally>) {
  slot = min(outlook.next - @first, @waiting.size - 1)
  edit known = @waiting[slot].get_or_insert(outlook, [])
  known = if known.is_empty() { tallies } else { unbeaten(known, tallies) }
}

fn Queue.remove(edit self, at: Int) -> Map<Outlook, List<Tally>> {
  replace(edit @waiting[at - @first], Map())
}

// Merges two lists, without any tally that has no more room and no more pay than another.
fn unbeaten(one: [Tally], other: [Tally]) -> List<Tally> {
  var merged = List<Tally>(), in_one = 0, in_other = 0, most_paid = -1
  while in_one < one.size or in_other < other.size {
    is_one = in_other == other.size
      or (in_one < one.size and not other[in_other].comes_before(one[in_one]))
    tally = if is_one { one[in_one] } else { other[in_other] }
    if is_one { in_one += 1 } else { in_other += 1 }
    if tally.paid > most_paid {
      most_paid = tally.paid
      merged.push(tally)
    }
  }

  merged
}

fn Tally.comes_before(self, other: Tally) -> Bool {
  @room > other.room or (@room == other.room and @paid > other.paid)
}
