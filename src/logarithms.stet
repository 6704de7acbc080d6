// Finds which power of a base leaves a given remainder, without running through the powers.
// Nothing here is proved, so a caller checks the answer.
import big { Integer }
import random
import ./whole

// A search takes about the square root of a prime's size, which here is some millions of steps.
pub const max_prime = 10_000_000_000_000

const hop_bits = 5  // A walk chooses among 32 hops, which is enough to make it look random.

// Keeps its searches, since each answer makes the next one quicker.
pub type Solver { searches: Map<(Integer, Integer), Search> = Map() }

pub fn Solver.new() -> Solver { Solver {} }

// Returns the least exponent that takes `base` to `target`. There has to be one, and the powers
// have to repeat after just the product of `primes`. This is the Pohlig-Hellman method, which finds
// the exponent a digit at a time, with each of those primes as a digit's base.
pub fn Solver.logarithm(
  edit self,
  base: Integer,
  target: Integer,
  modulus: Integer,
  primes: [Integer],
) -> Integer {
  order = whole.product(primes)
  var exponent = whole.of(0), weight = whole.of(1), rest = target
  for prime in primes {
    next_weight = weight.mul(prime)
    wanted = whole.pow_mod(rest, whole.quotient(order, next_weight), modulus)
    if wanted != whole.of(1) {
      root = whole.pow_mod(base, whole.quotient(order, prime), modulus)
      edit search = @searches.get_or_insert_by(
        (root, modulus),
        () => Search.new(root, modulus, prime.to_int() else panic("a prime is within the limit")),
      )

      part = weight.mul_int(search.logarithm(wanted))
      exponent = exponent.add(part)
      rest = whole.remainder(rest.mul(whole.pow_mod(base, order.sub(part), modulus)), modulus)
    }

    weight = next_weight
  }

  exponent
}

// Pollard's kangaroo method, among powers that repeat after a prime number of steps. A walk's next
// hop depends only on its value, so two walks that meet also end together. Only the ends are kept,
// which takes little memory.
type Search {
  base: Integer,
  modulus: Integer,
  order: Int,
  hops: List<Power>,
  known: Map<Integer, Int>,  // The exponent of each value that a walk from 1 has ended on.
  rng: random.Rng,           // This affects how long a search takes, and never its answer.
}

data Power { exponent: Int, value: Integer }

fn Search.new(base: Integer, modulus: Integer, order: Int) -> Search {
  require 2 <= order <= max_prime

  var rng = random.new(1), hops = List<Power>()
  for _ in 0..1 << hop_bits {
    exponent = rng.below(order)
    hops.push(Power { exponent, value: whole.pow_mod(base, whole.of(exponent), modulus) })
  }

  Search { base, modulus, order, hops, known: Map(), rng }
}

fn Search.logarithm(edit self, target: Integer) -> Int {
  loop {
    wild = @walk(target)
    if @known.get(wild.value) is some(exponent) {
      return (exponent - wild.exponent).floor_mod(@order)
    }

    tame = @walk(whole.of(1))
    @known[tame.value] = tame.exponent
  }
}

// Returns where a walk from a random multiple of `start` ends, and the power of the base that took
// `start` there.
fn Search.walk(edit self, start: Integer) -> Power {
  usual_length = u64(@order.isqrt().isqrt())
  var exponent = @rng.below(@order)
  var value =
    whole.remainder(start.mul(whole.pow_mod(@base, whole.of(exponent), @modulus)), @modulus)

  // A walk may go round in a circle that has no end on it, but it's just as true wherever it stops.
  for _ in 0..8 * usual_length {
    hash = (value.magnitude.limbs.first() else 0) *% 0x9E37_79B9_7F4A_7C15
    if (hash >> 32) % usual_length == 0 { break }
    hop = @hops[Int(hash >> (64 - hop_bits))]
    value = whole.remainder(value.mul(hop.value), @modulus)
    exponent += hop.exponent
  }

  Power { exponent: exponent % @order, value }
}
