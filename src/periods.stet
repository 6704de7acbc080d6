// What an exact period is, and the test that confirms one. How a period is found doesn't matter
// here, so a mistake in a search can't lead to a wrong answer.
part proofs/periods

import big { Integer }
import ./generator { Generator }
import ./whole

// The first `lead_in + period` values are all different, and the next is the one at `lead_in`.
// Only one pair of numbers can fit that.
pub spec fn is_exact(generator: Generator, seed: Int, lead_in: Int, period: Int) -> Bool {
  lead_in >= 0
    and period >= 1
    and generator.after(seed, lead_in + period) == generator.after(seed, lead_in)
    and every later in 0..lead_in + period {
      every earlier in 0..later {
        generator.after(seed, earlier) != generator.after(seed, later)
      }
    }
}

// What that means for the whole sequence: a value of the lead-in never comes back, and any other
// comes back after each whole period and at no other time.
pub proof fn repeats_only_by_periods(
  generator: Generator,
  seed: Int,
  lead_in: Int,
  period: Int,
  position: Int,
  gap: Int,
) {
  require is_exact(generator, seed, lead_in, period), position >= 0, gap >= 1
  claim (generator.after(seed, position + gap) == generator.after(seed, position))
    == (position >= lead_in and gap.floor_mod(period) == 0)

  is_in_first_lap(generator, seed, lead_in, period, position)
  is_in_first_lap(generator, seed, lead_in, period, position + gap)
}

// Returns true if `start` comes back after the product of `primes` steps, and no sooner. A shorter
// period would divide that product, so it's enough to try leaving out each prime.
pub fn is_period(generator: Generator, start: Integer, primes: [Integer]) -> Bool {
  proved require generator.holds(start.value()), whole.are_prime(primes)
  claim if result {
    is_exact(generator, start.value(), 0, whole.product_of(primes))
  }

  period = whole.product(primes)
  if not comes_back(generator, start, period) { return false }
  for done, prime in primes {
    if done > 0 and prime == primes[done - 1] { continue }
    if comes_back(generator, start, whole.quotient(period, prime)) { return false }
  }

  proof period_is_exact(generator, start.value(), primes)
  true
}

fn comes_back(generator: Generator, start: Integer, steps: Integer) -> Bool {
  proved require generator.holds(start.value()), steps.value() >= 0
  claim result == (generator.after(start.value(), steps.value()) == start.value())

  whole.is_same(generator.jump(start, steps), start)
}
