part of whole

pub proof fn division_is_unique(number: Int, divisor: Int, times: Int, rest: Int) {
  require 0 <= rest < divisor, number == times * divisor + rest
  claim number.floor_div(divisor) == times and number.floor_mod(divisor) == rest
}

pub proof fn multiples_vanish(number: Int, times: Int, modulus: Int) {
  require modulus > 0
  claim (number + times * modulus).floor_mod(modulus) == number.floor_mod(modulus)
}

pub proof fn same_remainder(number: Int, added: Int, modulus: Int) {
  require modulus > 0
  claim ((number + added).floor_mod(modulus) == number.floor_mod(modulus))
    == (added.floor_mod(modulus) == 0)
}

// Taking a remainder early doesn't change the remainder of a product and a sum.
pub proof fn reduce_factor(scale: Int, factor: Int, added: Int, modulus: Int) {
  require modulus > 0
  claim (scale * factor.floor_mod(modulus) + added).floor_mod(modulus)
    == (scale * factor + added).floor_mod(modulus)
}

// Euclid's lemma, by descent: `prime mod left` is a smaller number with the same property.
proof fn prime_divides_other(prime: Int, left: Int, right: Int, times: Int) {
  require is_prime(prime), 0 < left < prime, left * right == times * prime
  decreases left
  claim right.floor_mod(prime) == 0

  if left > 1 {
    (fits, rest) = (prime.floor_div(left), prime.floor_mod(left))

    // The smaller number times `right` is a multiple of the prime too.
    prove rest * right == (right - fits * times) * prime
    prime_divides_other(prime, rest, right, right - fits * times)
  }
}

// Any divisor above 1 of a product of primes is a multiple of one of them.
pub proof fn some_prime_divides(primes: [Integer], divisor: Int, other: Int) {
  require are_prime(primes), divisor > 1, divisor * other == product_of(primes)
  decreases primes.size
  claim any prime in primes { divisor.floor_mod(prime.value()) == 0 }

  if primes.last() is some(last) {
    (prime, earlier) = (last.value(), primes[..primes.size - 1])
    if divisor.floor_mod(prime) != 0 {
      times = product_of(earlier) - divisor.floor_div(prime) * other
      prime_divides_other(prime, divisor.floor_mod(prime), other, times)
      prove divisor * other.floor_div(prime) * prime == product_of(earlier) * prime
      some_prime_divides(earlier, divisor, other.floor_div(prime))
    }
  }
}

pub proof fn prefix_divides(primes: [Integer], count: Int) {
  require are_prime(primes), 0 <= count <= primes.size
  decreases primes.size
  claim product_of(primes).floor_mod(product_of(primes[..count])) == 0

  if count < primes.size {
    (earlier, part) = (primes[..primes.size - 1], product_of(primes[..count]))
    prefix_divides(earlier, count)
  }
}

// Two lists of primes that have the same product have the same members.
pub proof fn is_among_factors(primes: [Integer], others: [Integer], index: Int) {
  require are_prime(primes), are_prime(others), product_of(primes) == product_of(others)
  require 0 <= index < primes.size
  claim any other in others { other.value() == primes[index].value() }

  prefix_divides(primes, index + 1)
  times =
    product_of(primes).floor_div(product_of(primes[..index + 1])) * product_of(primes[..index])
  some_prime_divides(others, primes[index].value(), times)
}
