// Facts about multiples and remainders.

pub proof fn of_a_product(factor: Int, size: Int) {
  require size > 0

  claim (factor * size) % size == 0
}

pub proof fn of_a_multiple(large: Int, middle: Int, small: Int) {
  require middle > 0, small > 0, large % middle == 0, middle % small == 0

  claim large % small == 0

  of_a_product((large / middle) * (middle / small), small)
}

pub proof fn keep_the_remainder(number: Int, multiple: Int, size: Int) {
  require size > 0, multiple % size == 0

  claim (number + multiple).floor_mod(size) == number.floor_mod(size)
}
