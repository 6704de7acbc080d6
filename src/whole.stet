// Short names for the big number arithmetic that the audit uses, each with its exact meaning.
part proofs/whole

import big { Integer }

pub fn of(number: Int) -> Integer {
  claim result.value() == number

  Integer.from_int(number)
}

pub fn is_less(left: Integer, right: Integer) -> Bool {
  claim result == (left.value() < right.value())

  left.compare(right) < 0
}

pub fn is_same(left: Integer, right: Integer) -> Bool {
  claim result == (left.value() == right.value())

  left.compare(right) == 0
}

pub fn greater(left: Integer, right: Integer) -> Integer {
  claim result.value() == max(left.value(), right.value())

  if is_less(left, right) { right } else { left }
}

// Rounds down. The divisor has to be positive.
pub fn quotient(number: Integer, divisor: Integer) -> Integer {
  claim divisor.value() > 0
  claim result.value() == number.value().floor_div(divisor.value())

  divide(number, divisor).quotient
}

// Is never negative. The divisor has to be positive.
pub fn remainder(number: Integer, divisor: Integer) -> Integer {
  claim divisor.value() > 0
  claim result.value() == number.value().floor_mod(divisor.value())

  divide(number, divisor).remainder
}

fn divide(number: Integer, divisor: Integer) -> big.Division {
  claim divisor.value() > 0
  claim result.quotient.value() == number.value().floor_div(divisor.value())
  claim result.remainder.value() == number.value().floor_mod(divisor.value())

  if not is_less(of(0), divisor) { panic("a divisor is positive") }
  number.div_rem_floor(divisor) else panic("a divisor isn't 0")
}

pub spec fn is_prime(number: Int) -> Bool {
  number >= 2 and every divisor in 2..number { number.floor_mod(divisor) != 0 }
}

pub spec fn are_prime(numbers: [Integer]) -> Bool {
  every number in numbers { is_prime(number.value()) }
}

pub spec fn product_of(numbers: [Integer]) -> Int {
  claim if are_prime(numbers) { result >= 1 }

  last = numbers.last() else return 1
  product_of(numbers[..numbers.size - 1]) * last.value()
}

pub fn product(numbers: [Integer]) -> Integer {
  claim result.value() == product_of(numbers)

  var total = of(1)
  for number in numbers { total = total.mul(number) }

  total
}

pub fn divides(divisor: Integer, number: Integer) -> Bool {
  claim divisor.value() > 0
  claim result == (number.value().floor_mod(divisor.value()) == 0)

  remainder(number, divisor).is_zero()
}

pub fn gcd(left: Integer, right: Integer) -> Integer {
  left.magnitude.gcd(right.magnitude).to_integer()
}

// None of the numbers may be negative.
pub fn pow_mod(base: Integer, exponent: Integer, modulus: Integer) -> Integer {
  claim if base.value() >= 0 and exponent.value() >= 0 and modulus.value() > 0 {
    result.value() == big.power(base.value(), exponent.value()).floor_mod(modulus.value())
  }

  power = big.pow_mod(base.magnitude, exponent.magnitude, modulus.magnitude)
    else panic("the modulus isn't 0")
  power.to_integer()
}
