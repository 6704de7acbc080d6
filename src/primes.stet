// Factors numbers into primes. Each one is shown to be prime, and not just to be probably prime.
part proofs/primes

import big { Integer }
import ./divisors
import ./generator { Generator }
import ./periods
import ./whole

// Returns each prime as many times as it divides the number. Equal primes are next to each other.
pub fn factor(number: Integer) -> List<Integer> {
  proved require number.value() >= 1
  claim whole.are_prime(result), whole.product_of(result) == number.value()

  var primes = List<Integer>(), left = number
  while whole.is_less(whole.of(1), left) {
    invariant whole.are_prime(primes) and left.value() >= 1
    invariant whole.product_of(primes) * left.value() == number.value()

    prime = some_prime_factor(left)
    while whole.divides(prime, left) {
      primes.push(prime)
      left = whole.quotient(left, prime)
    }
  }

  primes
}

fn some_prime_factor(number: Integer) -> Integer {
  claim whole.is_prime(result.value())

  var candidate = number
  while not is_prime(candidate) { candidate = divisors.proper_divisor(candidate) }
  candidate
}

// Lucas's test: a number is prime if the powers of some base run through all of the remainders but
// 0. That's a question about a generator's period. A prime has such a base, and a composite has one
// that shows it up, so the search ends before the base reaches the number.
fn is_prime(number: Integer) -> Bool {
  claim if result { whole.is_prime(number.value()) }

  if whole.is_less(number, whole.of(2)) { return false }

  // This nearly always spares a composite the cost of factoring the number below it.
  for base in [2, 3, 5, 7].map(base => whole.of(base)) {
    if whole.is_less(base, number) and divisors.is_shown_composite(number, base) { return false }
  }

  primes_below = factor(number.sub_int(1))
  var base = whole.of(1)
  while not divisors.is_shown_composite(number, base) {
    powers = Generator.new(base, whole.of(0), number) catch _ { panic("the number is at least 2") }
    if periods.is_period(powers, whole.of(1), primes_below) {
      proof full_cycle_means_prime(powers)
      return true
    }

    base = base.add_int(1)
  }

  false
}

pub data PrimePower { prime: Integer, exponent: Size }

// Counts the primes that `factor` returned, and puts the smallest first.
pub fn powers(primes: [Integer]) -> List<PrimePower> {
  // Each prime is listed once, with the number of times that it's in the product.
  claim every power in result {
    power.exponent >= 1 and power.exponent == primes.count(prime => prime == power.prime)
  }

  claim every prime in primes { result.any(power => power.prime == prime) }
  claim result.all_distinct(power => power.prime)

  var counts = Map<Integer, Int>()
  for done, prime in primes {
    invariant every counted, exponent in counts {
      exponent >= 1 and exponent == primes[..done].count(other => other == counted)
    }

    invariant every earlier in primes[..done] { counts.has(earlier) }

    counts.increment(prime)
  }

  var found = counts.map((prime, exponent) => PrimePower { prime, exponent })
  found.sort_with((left, right) => whole.is_less(left.prime, right.prime))
  found
}

// Writes a product of primes, as in "2^8 * 5".
pub fn product_text(primes: [Integer]) -> Text {
  powers(primes)
    .map(power => if power.exponent == 1 {
      "{power.prime}"
    } else {
      "{power.prime}^{power.exponent}"
    })
    .join(" * ")
}
