// Finds low digits that repeat sooner than the whole value does.
//
// If a number divides the modulus, the remainders by that number follow a small generator of their
// own, whatever the higher digits do.
part proofs/digits

import big { Integer }
import ./cycles { Cycle }
import ./generator { Generator, Position }
import ./periods
import ./primes
import ./whole

// The last `count` digits in this base of one seed's sequence, and how they repeat.
pub type Weakness {
  pub readonly generator: Generator,
  pub readonly seed: Integer,
  pub readonly base: Integer,
  pub readonly count: Size,
  pub readonly cycle: Cycle,
}
  claim @base.value() >= 2, @count >= 1
  claim every position: Position {
    @cycle.generator.after(@cycle.seed.value(), position.steps) == @digits_at(position.steps)
  }

pub spec fn Weakness.digits_at(self, steps: Int) -> Int {
  @generator.after(@seed.value(), steps).floor_mod(big.power(@base.value(), @count))
}

// The lead-in and the period that are reported are exactly those of the real outputs' digits.
pub proof fn digits_repeat_as_reported(weak: Weakness, position: Int, gap: Int) {
  require position >= 0, gap >= 1
  claim (weak.digits_at(position + gap) == weak.digits_at(position))
    == (position >= weak.cycle.lead_in and gap.floor_mod(weak.cycle.period.value()) == 0)

  low = weak.cycle
  periods.repeats_only_by_periods(
    low.generator,
    low.seed.value(),
    low.lead_in,
    low.period.value(),
    position,
    gap,
  )
}

// It's about this seed's sequence, and does repeat sooner than the whole value.
pub spec fn Weakness.is_of(self, whole_value: Cycle) -> Bool {
  @generator == whole_value.generator
    and @seed == whole_value.seed
    and @cycle.period.value() < whole_value.period.value()
}

// Tries each base that the modulus makes weak.
pub fn weaknesses(cycle: Cycle, modulus_primes: [Integer]) -> List<Weakness> {
  proved require whole.are_prime(modulus_primes)
  claim every weak in result { weak.is_of(cycle) }

  var found = List<Weakness>()
  for base in bases(cycle.generator.modulus, modulus_primes) {
    found.append(weaknesses_in(cycle, base))
  }

  // Ten hides a stuck digit in base five if the last bit alone has the whole period.
  if found.is_empty() { weaknesses_in(cycle, whole.of(5)) } else { found }
}

// Tries the last 1, 2, 3, 4, 8, 16, ... digits.
fn weaknesses_in(cycle: Cycle, base: Integer) -> List<Weakness> {
  proved require base.value() >= 2
  claim every weak in result { weak.is_of(cycle) }

  var found = List<Weakness>(), count: Size = 1
  while low_cycle(cycle, base.pow(count)) is some(low) and whole.is_less(low.period, cycle.period) {
    found.push(Weakness { generator: cycle.generator, seed: cycle.seed, base, count, cycle: low })
    count = if count < 4 { count + 1 } else { count * 2 }
  }

  found
}

// The modulus's primes, but with ten in place of five if it can be, since people read decimals.
fn bases(modulus: Integer, modulus_primes: [Integer]) -> List<Integer> {
  proved require whole.are_prime(modulus_primes)
  claim every base in result { base.value() >= 2 }

  is_decimal = whole.divides(whole.of(10), modulus)
  primes.powers(modulus_primes).map(power => if is_decimal and power.prime == whole.of(5) {
    whole.of(10)
  } else {
    power.prime
  })
}

// Returns the cycle of the sequence's remainders by `divisor`, if that divides the modulus.
fn low_cycle(cycle: Cycle, divisor: Integer) -> Cycle? {
  // The small generator gives exactly the low digits of the real one.
  claim if result is some(low) {
    every position: Position {
      low.generator.after(low.seed.value(), position.steps)
        == cycle.generator.after(cycle.seed.value(), position.steps).floor_mod(divisor.value())
    }
  }

  full = cycle.generator
  if not whole.divides(divisor, full.modulus) { return none }
  small = Generator.new(full.multiplier, full.increment, divisor) catch _ {
    panic("a base is above 1")
  }

  proof follows_the_low_digits(full, small, cycle.seed.value())
  cycles.find(small, whole.remainder(cycle.seed, divisor), cycle.period_primes)
}
