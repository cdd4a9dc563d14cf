// Finds the best-paid way to go on for ever, when it may take several cycles to repeat.
//
// What's chosen in one cycle leaves the next in one of a few states, such as when the seeker wakes.
// Nothing that's kept up for ever pays more than the best round of states that ends where it began.

// The most that one cycle can pay, with a row for each state that it may begin in, and a column for
// each that it may end in. It's none where there's no way between them.
pub type CyclePay = List<List<Int?>>

// One cycle of a round.
pub data Lap { from: Int, to: Int }

// Returns the round that pays the most for each cycle, and the shortest of those. The first state
// has to lead to every state, itself included.
pub fn best_round(pay: CyclePay) -> List<Lap> {
  var totals: List<List<Int>> = [List.filled(pay.size, 0)]
  for cycles in 0..pay.size { totals.push(one_cycle_on(totals[cycles], pay)) }
  rate = best_rate(totals)

  // How far ahead of that rate the seeker can be in each state. A round pays the rate just if each
  // of its laps keeps them that far ahead.
  leads = List.filled_by(pay.size, state => {
    most(List.filled_by(pay.size, cycles => rate.lead(totals[cycles][state], cycles)))
  })

  next = List.filled_by(
    pay.size,
    from => List
      .filled_by(pay.size, to => to)
      .filter(to => pay[from][to] is some(paid) and leads[from] + rate.lead(paid, 1) == leads[to]),
  )
  rounds = List.filled_by(pay.size, state => shortest_round(state, next)).filter_map(round => round)
  rounds.min_by(round => round.size) else panic("some round pays the best rate")
}

// Gives what a round pays in all.
pub fn round_pay(round: [Lap], pay: CyclePay) -> Int {
  round.sum(lap => pay[lap.from][lap.to] else panic("each lap can be made"))
}

fn most(amounts: [Int]) -> Int { amounts.max() else panic("there's a state") }

// From the most that's paid on the way to each state, finds the same for a cycle later.
fn one_cycle_on(totals: [Int], pay: CyclePay) -> List<Int> {
  var later = pay[0].map(paid => totals[0] + (paid else panic("the first state leads to all")))
  for from, row in pay {
    for to, paid in row {
      later[to] = max(later[to], totals[from] + (paid else continue))
    }
  }

  later
}

data Rate { paid: Int, cycles: Int }

// This is above zero if the pay beats the rate.
fn Rate.lead(self, paid: Int, cycles: Int) -> Int { paid * @cycles - @paid * cycles }

fn Rate.is_below(self, other: Rate) -> Bool { @lead(other.paid, other.cycles) > 0 }

// This is Karp's formula for the greatest mean of a round. `totals` has the most that can be paid
// on the way to each state, in each number of cycles from none to as many as there are states.
fn best_rate(totals: [List<Int>]) -> Rate {
  count = totals.size - 1
  var best = Rate { paid: 0, cycles: 1 }
  for state, total in totals[count] {
    var least = Rate { paid: total, cycles: count }
    for cycles in 1..count {
      rate = Rate { paid: total - totals[cycles][state], cycles: count - cycles }
      if rate.is_below(least) { least = rate }
    }

    if best.is_below(least) { best = least }
  }

  best
}

// Searches breadth first for a way from `start` back to it. `next` has the states that may follow
// each.
fn shortest_round(start: Int, next: [List<Int>]) -> List<Lap>? {
  var came_from = List<Int?>.filled(next.size, none), queue = Deque<Int>()
  queue.push_back(start)
  while came_from[start] is none {
    from = try queue.pop_front()
    for to in next[from] {
      if came_from[to] is none {
        came_from[to] = from
        queue.push_back(to)
      }
    }
  }

  var laps = List<Lap>(), to = start
  loop {
    from = came_from[to] else panic("each state on the way was reached")
    laps.push(Lap { from, to })
    if from == start { return laps.reversed() }
    to = from
  }
}
