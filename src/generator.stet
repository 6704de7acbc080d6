// The generator under audit, which goes from x to (multiplier * x + increment) mod modulus.
part proofs/generator

import big { Integer }
import ./whole

pub type Generator {
  pub readonly multiplier: Integer,
  pub readonly increment: Integer,
  pub readonly modulus: Integer,
}
  claim @modulus.value() >= 2
  claim @holds(@multiplier.value()), @holds(@increment.value())

pub table BadConstant | message: Str {
  modulus             | "the modulus has to be at least 2"
  multiplier          | "the multiplier can't be negative"
  increment           | "the increment can't be negative"
}

// A place in a sequence. A claim about every Int would stop at 2^63, but this has no limit.
pub spec data Position { steps: Int }

pub spec fn Generator.holds(self, value: Int) -> Bool { 0 <= value < @modulus.value() }

// This and `after` define the sequence that all of the audit's claims are about.
pub spec fn Generator.successor(self, value: Int) -> Int {
  claim @holds(result)

  (@multiplier.value() * value + @increment.value()).floor_mod(@modulus.value())
}

// What the generator holds after this many steps from the seed.
pub spec fn Generator.after(self, seed: Int, steps: Int) -> Int {
  claim if @holds(seed) { @holds(result) }

  if steps <= 0 { seed } else { @successor(@after(seed, steps - 1)) }
}

// One step of `leap` is this many of the generator's.
pub spec fn Generator.is_leap(self, leap: Generator, steps: Int) -> Bool {
  leap.modulus.value() == @modulus.value()
    and every value in 0..@modulus.value() { leap.successor(value) == @after(value, steps) }
}

// Old programs often have a constant that's larger than the modulus. This keeps its remainder.
pub fn Generator.new(multiplier: Integer, increment: Integer, modulus: Integer) -> Generator {
  claim fails == (modulus.value() < 2 or multiplier.value() < 0 or increment.value() < 0)
  claim if succeeds {
    result.modulus == modulus
      and result.multiplier.value() == multiplier.value().floor_mod(modulus.value())
      and result.increment.value() == increment.value().floor_mod(modulus.value())
  }

  if whole.is_less(modulus, whole.of(2)) { fail BadConstant.modulus }
  if whole.is_less(multiplier, whole.of(0)) { fail BadConstant.multiplier }
  if whole.is_less(increment, whole.of(0)) { fail BadConstant.increment }
  Generator {
    multiplier: whole.remainder(multiplier, modulus),
    increment: whole.remainder(increment, modulus),
    modulus,
  }
}

pub fn Generator.formula(self) -> Text { "x -> ({@multiplier} x + {@increment}) mod {@modulus}" }

pub fn Generator.next(self, value: Integer) -> Integer {
  claim result.value() == @successor(value.value())

  whole.remainder(@multiplier.mul(value).add(@increment), @modulus)
}

// The greatest divisor of the modulus that divides every step of this seed's sequence. Each step is
// the multiplier times the one before, so the first decides.
pub fn Generator.shared_by_steps(self, seed: Integer) -> Integer {
  whole.gcd(@next(seed).sub(seed), @modulus)
}

// Returns a generator that takes this many steps at once. The work grows with the number of digits
// in `steps`.
pub fn Generator.leap(self, steps: Integer) -> Generator {
  proved require steps.value() >= 0
  claim @is_leap(result, steps.value())

  var leap = Generator { multiplier: whole.of(1), increment: whole.of(0), modulus: copy @modulus }
  var doubled = copy self, left = steps
  spec var done = 0
  spec var stride = 1
  two = whole.of(2)
  while not left.is_zero() {
    invariant done + stride * left.value() == steps.value()
    invariant @is_leap(leap, done) and @is_leap(doubled, stride)

    if not whole.divides(two, left) {
      longer = leap.then(doubled)
      proof leaps_add(self, leap, done, doubled, stride, longer)
      leap = longer
      spec done += stride
    }

    twice = doubled.then(doubled)
    proof leaps_add(self, doubled, stride, doubled, stride, twice)
    doubled = twice
    spec stride *= 2
    left = whole.quotient(left, two)
  }

  leap
}

// Returns what the generator holds after this many steps from the seed.
pub fn Generator.jump(self, seed: Integer, steps: Integer) -> Integer {
  proved require @holds(seed.value()), steps.value() >= 0
  claim result.value() == @after(seed.value(), steps.value())

  @leap(steps).next(seed)
}

// Returns the generator whose step is one of this one's, and then one of the other's.
fn Generator.then(self, other: Generator) -> Generator {
  proved require other.modulus.value() == @modulus.value()
  claim is_composition(self, other, result)

  Generator {
    multiplier: whole.remainder(other.multiplier.mul(@multiplier), @modulus),
    increment: other.next(@increment),
    modulus: @modulus,
  }
}
