// Shows that the first few starting weeks stand for all the later ones.
part of workable

// Putting off the start by `delay` is the same as looking some of the seeker's own cycles ahead.
pub spec fn is_harmless_delay(seeker: Seeker, rota: Rota, delay: Int) -> Bool {
  opaque

  any ahead: AnyDay { makes_up_for(seeker, rota, delay, ahead) }
}

spec fn makes_up_for(seeker: Seeker, rota: Rota, delay: Int, ahead: AnyDay) -> Bool {
  seeker.repeats_after(ahead.number) and (ahead.number - delay) % rota.cycle_days == 0
}

pub proof fn common_divisor_is_harmless(
  seeker: Seeker,
  rota: Rota,
  own_days: CycleDays,
  delay: Int,
) {
  require seeker.repeats_after(own_days), delay % own_days.gcd(rota.cycle_days) == 0

  claim is_harmless_delay(seeker, rota, delay)

  found = multiples.bezout(own_days, rota.cycle_days)
  multiples.bezout_holds(own_days, rota.cycle_days)
  multiples.of_a_multiple(delay, own_days.gcd(rota.cycle_days), found.divisor)
  times = delay / found.divisor
  ahead = AnyDay { number: (times * found.of_first) * own_days }
  repeats_again(seeker, own_days, ahead.number)
}

pub proof fn weeks_repeat(
  seeker: Seeker,
  route: Route,
  rota: Rota,
  first: Int,
  week: Int,
  weeks: Int,
) {
  spec start = first + 7 * week
  spec new_start = first + 7 * (week % weeks)

  require week >= 0, weeks >= 1, is_harmless_delay(seeker, rota, 7 * weeks)

  claim if always_works(seeker, route, rota, start) { always_works(seeker, route, rota, new_start) }

  prove every ahead: AnyDay {
    if makes_up_for(seeker, rota, 7 * weeks, ahead) and always_works(seeker, route, rota, start) {
      always_works(seeker, route, rota, new_start)
    }
  } by {
    times = -(week / weeks)
    move = Move { start, new_start, days: times * ahead.number }
    start_repeats(seeker, route, rota, move)
  }
}

proof fn start_repeats(seeker: Seeker, route: Route, rota: Rota, move: Move) {
  require move.lines_up(seeker, rota), always_works(seeker, route, rota, move.start)

  claim always_works(seeker, route, rota, move.new_start)

  prove every day: AnyDay { works_on(seeker, route, rota, move.new_start, day.number) } by {
    day_repeats(seeker, route, rota, move, day.number - move.days)
  }
}
