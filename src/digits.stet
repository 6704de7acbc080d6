// Finds low digits that repeat sooner than the whole value does.
//
// If a number divides the modulus, the remainders by that number follow a small generator of their
// own, whatever the higher digits do.
part proofs/digits

import big { Integer }
import ./cycles { Cycle }
import ./generator { Generator, Position }
import ./primes
import ./whole

// The last `count` digits in this base, and how they repeat.
pub data Weakness { base: Integer, count: Size, cycle: Cycle }

// Tries the last 1, 2, 3, 4, 8, 16, ... digits, in each base that the modulus makes weak.
pub fn weaknesses(cycle: Cycle, modulus_primes: [Integer]) -> List<Weakness> {
  var found = List<Weakness>()
  for base in bases(cycle.generator.modulus, modulus_primes) {
    var count: Size = 1
    while low_cycle(cycle, base.pow(count)) is some(low) and low.period != cycle.period {
      found.push(Weakness { base, count, cycle: low })
      count = if count < 4 { count + 1 } else { count * 2 }
    }
  }

  found
}

// The modulus's primes, but with ten in place of five if it can be, since people read decimals.
fn bases(modulus: Integer, modulus_primes: [Integer]) -> List<Integer> {
  is_decimal = whole.divides(whole.of(10), modulus)
  primes.powers(modulus_primes).map(power => if is_decimal and power.prime == whole.of(5) {
    whole.of(10)
  } else {
    power.prime
  })
}

// Returns the cycle of the sequence's remainders by `divisor`, if that divides the modulus.
fn low_cycle(cycle: Cycle, divisor: Integer) -> Cycle? {
  // The small generator gives exactly the low digits of the real one.
  claim if result is some(low) {
    every position: Position {
      low.generator.after(low.seed.value(), position.steps)
        == cycle.generator.after(cycle.seed.value(), position.steps).floor_mod(divisor.value())
    }
  }

  full = cycle.generator
  if not whole.divides(divisor, full.modulus) { return none }
  small = Generator.new(full.multiplier, full.increment, divisor) catch _ {
    panic("a base is above 1")
  }

  proof follows_the_low_digits(full, small, cycle.seed.value())
  cycles.find(small, whole.remainder(cycle.seed, divisor), cycle.period_primes)
}
