// Finds the best and the worst seed of a generator. That the worst is the worst is only tested.
//
// The sequence from x is x + d, x + d (1 + a), x + d (1 + a + a^2) and so on, where d is the first
// step, (a - 1) x + c. So the more factors d shares with the modulus, the shorter the cycle is.
part proofs/extremes

import big { Integer }
import ./cycles { Cycle, Factored }
import ./generator { Generator }
import ./periods
import ./primes
import ./whole

// Every seed has repeated by the time that this one does.
pub spec fn is_longest(cycle: Cycle) -> Bool {
  generator = cycle.generator
  every seed in 0..generator.modulus.value() {
    generator.after(seed, cycle.lead_in + cycle.period.value())
      == generator.after(seed, cycle.lead_in)
  }
}

// So no seed has a longer period, and each one's divides it.
pub proof fn no_cycle_is_longer(longest: Cycle, other: Cycle) {
  require is_longest(longest), other.generator == longest.generator
  claim other.period.value() <= longest.period.value()
  claim longest.period.value().floor_mod(other.period.value()) == 0

  periods.repeats_only_by_periods(
    other.generator,
    other.seed.value(),
    other.lead_in,
    other.period.value(),
    longest.lead_in,
    longest.period.value(),
  )
}

pub fn longest(factored: Factored) -> Cycle {
  claim result.generator == factored.generator, is_longest(result)

  generator = factored.generator
  unavoidable =
    whole.gcd(whole.gcd(generator.multiplier.sub_int(1), generator.increment), generator.modulus)

  // Each prime of the modulus rules out at most one remainder, so a small seed will do.
  var seed = whole.of(0)
  while generator.shared_by_steps(seed) != unavoidable { seed = seed.add_int(1) }
  cycle = factored.cycle(seed)

  // This confirms the choice. If a - 1 is a multiple of this seed's first step, every seed's is.
  (slope, modulus) = (generator.multiplier.sub_int(1), generator.modulus)
  step = slope.mul(cycle.seed).add(generator.increment)
  times = solve(step, slope, modulus)
  if not whole.divides(modulus, times.mul(step).sub(slope)) {
    panic("the seed's first step shares only what's unavoidable with the modulus")
  }

  proof every_seed_follows(cycle, times.value())
  cycle
}

// Picks a seed that stands still modulo each prime power where any seed does. Modulo the others,
// all seeds have the same period.
pub fn shortest(factored: Factored) -> Cycle {
  generator = factored.generator
  slope = generator.multiplier.sub_int(1)
  var still = whole.of(1)
  for power in primes.powers(factored.modulus_primes) {
    part = power.prime.pow(power.exponent)
    if whole.divides(whole.gcd(slope, part), generator.increment) { still = still.mul(part) }
  }

  factored.cycle(solve(slope, generator.increment.neg(), still))
}

// Returns the least x for which `slope * x` leaves the same remainder as `target`. There has to be
// one. This is Euclid's algorithm, where each row is a remainder and the x that gives it.
fn solve(slope: Integer, target: Integer, modulus: Integer) -> Integer {
  var row = (modulus, whole.of(0)), next = (whole.remainder(slope, modulus), whole.of(1))
  while not next.0.is_zero() {
    times = whole.quotient(row.0, next.0)
    (row, next) = (next, (row.0.sub(times.mul(next.0)), row.1.sub(times.mul(next.1))))
  }

  (common, giving_common) = row
  whole.remainder(
    giving_common.mul(whole.quotient(target, common)),
    whole.quotient(modulus, common),
  )
}
