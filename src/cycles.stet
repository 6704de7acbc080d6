// Finds the lead-in and the period of a seed, from the primes that a period can be made of.
part proofs/cycles

import big { Integer }
import ./generator { Generator }
import ./periods
import ./primes
import ./whole

// One seed's sequence: any lead-in, and the cycle that it then goes round.
pub type Cycle {
  pub readonly generator: Generator,
  pub readonly seed: Integer,
  pub readonly lead_in: Size,
  pub readonly period: Integer,
  pub readonly period_primes: List<Integer>,  // The period's own factors.
}
  // The period is the smallest true one, and the lead-in is counted separately.
  claim periods.is_exact(@generator, @seed.value(), @lead_in, @period.value())
  claim @generator.holds(@seed.value()), whole.are_prime(@period_primes)
  claim whole.product_of(@period_primes) == @period.value()

// What a job draws. Its first draw is the value after the seed.
pub spec fn Cycle.draw(self, number: Int) -> Int { @generator.after(@seed.value(), number) }

// How many draws come before the cycle. A seed in the lead-in is never drawn.
pub fn Cycle.lead_in_draws(self) -> Size { max(@lead_in - 1, 0) }

// How many draws are all different.
pub fn Cycle.fresh_draws(self) -> Integer {
  claim result.value() == @lead_in_draws() + @period.value()

  // No draw repeats up to there, and the very next one does.
  claim every later in 1..=result.value() {
    every earlier in 1..later { @draw(earlier) != @draw(later) }
  }

  claim any earlier in 1..=result.value() { @draw(earlier) == @draw(result.value() + 1) }

  proof periods.repeats_only_by_periods(
    @generator,
    @seed.value(),
    @lead_in,
    @period.value(),
    max(@lead_in, 1),
    @period.value(),
  )

  @period.add_int(@lead_in_draws())
}

// The rest of the sequence, with the first value of the cycle as its seed.
pub fn Cycle.after_lead_in(self) -> Cycle {
  claim result.generator == @generator and result.seed.value() == @draw(@lead_in)

  find(@generator, @generator.jump(@seed, whole.of(@lead_in)), @period_primes)
}

// A generator with its factoring done, which is the slow part and is the same for every seed.
pub type Factored {
  pub readonly generator: Generator,
  pub readonly modulus_primes: List<Integer>,
  candidate_primes: List<Integer>,  // Every seed's period divides their product.
}
  // The modulus's factors are primes, and multiply to it.
  claim whole.are_prime(@modulus_primes)
  claim whole.product_of(@modulus_primes) == @generator.modulus.value()
  claim whole.are_prime(@candidate_primes)

// Modulo a prime power p^e, every period divides p^e (p - 1).
pub fn Factored.new(generator: Generator) -> Factored {
  claim result.generator == generator

  modulus_primes = primes.factor(generator.modulus)
  var candidate_primes = modulus_primes
  for prime in without_repeats(modulus_primes) {
    candidate_primes.append(primes.factor(prime.sub_int(1)))
  }

  Factored { generator, modulus_primes, candidate_primes }
}

// A seed that's larger than the modulus gives the same outputs as its remainder, so it counts as
// that.
pub fn Factored.cycle(self, seed: Integer) -> Cycle {
  claim result.generator == @generator
  claim result.seed.value() == seed.value().floor_mod(@generator.modulus.value())

  find(@generator, whole.remainder(seed, @generator.modulus), @candidate_primes)
}

// The seed's period has to divide the product of `candidates`.
pub fn find(generator: Generator, seed: Integer, candidates: [Integer]) -> Cycle {
  proved require generator.holds(seed.value()), whole.are_prime(candidates)
  claim result.generator == generator and result.seed == seed

  // A lead-in is no longer than the highest exponent among the modulus's prime powers.
  on_cycle = generator.jump(seed, whole.of(generator.modulus.magnitude.bit_length()))
  period_primes = needed_primes(generator, on_cycle, candidates)
  if not periods.is_period(generator, on_cycle, period_primes) {
    panic("the period divides the product of the candidates")
  }

  period = whole.product(period_primes)
  lap = generator.leap(period)
  var entry = seed, lead_in: Size = 0
  while not whole.is_same(lap.next(entry), entry) {
    invariant entry.value() == generator.after(seed.value(), lead_in)

    // This is why the lead-in is the shortest.
    invariant is_before_cycle(generator, seed.value(), lead_in, period.value())

    entry = generator.next(entry)
    lead_in += 1
  }

  proof cycle_is_exact(
    generator,
    seed.value(),
    lead_in,
    period.value(),
    generator.modulus.magnitude.bit_length(),
  )

  Cycle { generator, seed, lead_in, period, period_primes }
}

// For each prime, leaps by all of the other candidates, and then counts how many times that leap
// has to be multiplied by the prime to bring the start back.
fn needed_primes(generator: Generator, start: Integer, candidates: [Integer]) -> List<Integer> {
  proved require whole.are_prime(candidates)
  claim whole.are_prime(result)

  var needed = List<Integer>()
  for prime in without_repeats(candidates) {
    var leap = generator.leap(whole.product(candidates.filter(other => other != prime)))
    for _ in 0..candidates.count(other => other == prime) {
      if leap.next(start) == start { break }
      leap = leap.leap(prime)
      needed.push(prime)
    }
  }

  needed
}

fn without_repeats(numbers: [Integer]) -> List<Integer> {
  claim every number in result { numbers.has(number) }

  var kept = List<Integer>()
  for number in numbers { kept.push_unique(number) }
  kept
}
