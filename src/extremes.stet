// Finds the best and the worst seed of a generator. That they are the extremes is only tested.
//
// The sequence from x is x + d, x + d (1 + a), x + d (1 + a + a^2) and so on, where d is the first
// step, (a - 1) x + c. So the more factors d shares with the modulus, the shorter the cycle is.
import big { Integer }
import ./cycles { Cycle, Factored }
import ./primes
import ./whole

// Every seed's period divides this one's.
pub fn longest(factored: Factored) -> Cycle {
  claim result.generator == factored.generator

  generator = factored.generator
  unavoidable =
    whole.gcd(whole.gcd(generator.multiplier.sub_int(1), generator.increment), generator.modulus)

  // Each prime of the modulus rules out at most one remainder, so a small seed will do.
  var seed = whole.of(0)
  while generator.shared_by_steps(seed) != unavoidable { seed = seed.add_int(1) }
  factored.cycle(seed)
}

// Picks a seed that stands still modulo each prime power where any seed does. Modulo the others,
// all seeds have the same period.
pub fn shortest(factored: Factored) -> Cycle {
  generator = factored.generator
  slope = generator.multiplier.sub_int(1)
  var still = whole.of(1)
  for power in primes.powers(factored.modulus_primes) {
    part = power.prime.pow(power.exponent)
    if whole.divides(whole.gcd(slope, part), generator.increment) { still = still.mul(part) }
  }

  factored.cycle(solve(slope, generator.increment.neg(), still))
}

// Returns the least x for which `slope * x` leaves the same remainder as `target`. There has to be
// one. This is Euclid's algorithm, where each row is a remainder and the x that gives it.
fn solve(slope: Integer, target: Integer, modulus: Integer) -> Integer {
  var row = (modulus, whole.of(0)), next = (whole.remainder(slope, modulus), whole.of(1))
  while not next.0.is_zero() {
    times = whole.quotient(row.0, next.0)
    (row, next) = (next, (row.0.sub(times.mul(next.0)), row.1.sub(times.mul(next.1))))
  }

  (common, giving_common) = row
  whole.remainder(
    giving_common.mul(whole.quotient(target, common)),
    whole.quotient(modulus, common),
  )
}
