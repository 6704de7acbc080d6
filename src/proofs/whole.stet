part of whole

pub proof fn division_is_unique(number: Int, divisor: Int, times: Int, rest: Int) {
  require 0 <= rest < divisor, number == times * divisor + rest
  claim number.floor_div(divisor) == times and number.floor_mod(divisor) == rest
}

pub proof fn multiples_vanish(number: Int, times: Int, modulus: Int) {
  require modulus > 0
  claim (number + times * modulus).floor_mod(modulus) == number.floor_mod(modulus)

  division_is_unique(
    number + times * modulus,
    modulus,
    number.floor_div(modulus) + times,
    number.floor_mod(modulus),
  )
}

// Taking a remainder early doesn't change the remainder of a product and a sum.
pub proof fn reduce_factor(scale: Int, factor: Int, added: Int, modulus: Int) {
  require modulus > 0
  claim (scale * factor.floor_mod(modulus) + added).floor_mod(modulus)
    == (scale * factor + added).floor_mod(modulus)

  multiples_vanish(
    scale * factor.floor_mod(modulus) + added,
    scale * factor.floor_div(modulus),
    modulus,
  )
}
