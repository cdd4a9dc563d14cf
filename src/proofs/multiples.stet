// Facts about multiples and remainders.
import ../timeline { CycleDays }

pub proof fn of_a_multiple(large: Int, middle: Int, small: Int) {
  require middle > 0, small > 0, large % middle == 0, middle % small == 0

  claim large % small == 0
}

pub spec data Bezout { divisor: Int, of_first: Int, of_second: Int }

// This is Euclid's extended algorithm, which writes a common divisor as a sum of multiples.
pub spec fn bezout(a: Int, b: Int) -> Bezout {
  decreases max(b, 0)

  if a < 0 or b <= 0 { return Bezout { divisor: a, of_first: 1, of_second: 0 } }
  inner = bezout(b, a % b)
  Bezout {
    divisor: inner.divisor,
    of_first: inner.of_second,
    of_second: inner.of_first - (a / b) * inner.of_second,
  }
}

pub proof fn bezout_holds(a: Int, b: Int) {
  spec found = bezout(a, b)

  require a > 0, b >= 0
  decreases b

  claim found.divisor > 0 and a % found.divisor == 0 and b % found.divisor == 0
  claim found.divisor == found.of_first * a + found.of_second * b

  if b > 0 { bezout_holds(b, a % b) }
}

pub proof fn of_the_least_common(a: CycleDays, b: CycleDays, other: Int) {
  require other % a == 0, other % b == 0

  claim other % (a / a.gcd(b) * b) == 0

  found = bezout(a, b)
  bezout_holds(a, b)
  divisor = a.gcd(b)
  times = divisor / found.divisor
  x = times * found.of_first
  y = times * found.of_second
  prove divisor == x * a + y * b

  // Multiplying that by `other`, and dividing by the divisor, shows which multiple it is.
  prove other == (x * (other / b) + y * (other / a)) * (a / divisor * b)
}

// A point that keeps its distance from the ends of a short period does from those of a long one.
pub proof fn keeps_margins(value: Int, short: Int, long: Int, after: Int, before: Int) {
  require short > 0, long > 0, long % short == 0
  require after <= value.floor_mod(short) <= short - before

  claim after <= value.floor_mod(long) <= long - before

  prove value.floor_mod(long).floor_mod(short) == value.floor_mod(short)
}
