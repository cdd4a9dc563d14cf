import ../dice { Dice }

expect best_round([[0]]) == [Lap { from: 0, to: 0 }]

// Tries every way on from `state`, and returns the most that's paid in getting to `goal`.
fn most_paid(pay: CyclePay, state: Int, goal: Int, cycles: Int) -> Int? {
  if cycles == 0 {
    return if state == goal { 0 } else { none }
  }

  List
    .filled_by(pay.size, next => next)
    .filter_map(next => (try pay[state][next]) + try most_paid(pay, next, goal, cycles - 1))
    .max()
}

// The amounts are small, so that rounds often tie.
fn draw_pay(seed: Int) -> CyclePay {
  var dice = Dice.new(seed), pay: CyclePay = []
  size = 1 + dice.below(5)
  for from in 0..size {
    var row = List<Int?>()
    for _ in 0..size {
      row.push(if from > 0 and dice.below(3) == 0 { none } else { some(dice.below(7)) })
    }

    pay.push(row)
  }

  pay
}

test "no round pays better than the one that's found, and no shorter one as well" {
  var sizes = Set<Int>()
  for seed in 0..2000 {
    pay = draw_pay(seed)
    round = best_round(pay)
    sizes.add(round.size)
    for index, lap in round { expect lap.to == round[(index + 1) % round.size].from }
    for cycles in 1..=pay.size {
      for state in 0..pay.size {
        paid = most_paid(pay, state, state, cycles) else continue
        lead = round_pay(round, pay) * cycles - paid * round.size
        expect lead > 0 or (lead == 0 and cycles >= round.size)
      }
    }
  }

  expect sizes.size == 5
}
