import random
import ./helpers { small }

// The vectors h for which h[0] + h[1] * factors[0] + h[2] * factors[1] + ... is a multiple of the
// modulus.
fn congruence_lattice(modulus: Int, factors: [Int]) -> Lattice {
  var lattice = Lattice.new()
  lattice.grow([whole.of(modulus)])
  for done, factor in factors {
    lattice.grow(([-factor] + List.filled(done, 0) + [1]).map(entry => whole.of(entry)))
  }

  lattice
}

// Tries every vector whose squared length is below `limit`. `sum` and `used` are the weighted sum
// and the squared length of the entries that have been chosen.
fn has_shorter(modulus: Int, factors: [Int], limit: Int, sum: Int = 0, used: Int = 0) -> Bool {
  if used >= limit { return false }
  factor = factors.first() else return used > 0 and sum % modulus == 0
  reach = (limit - used).isqrt()
  any entry in -reach..=reach {
    has_shorter(modulus, factors[1..], limit, sum + entry * factor, used + entry * entry)
  }
}

fn expect_shortest(modulus: Int, factors: [Int]) {
  found = congruence_lattice(modulus, factors).shortest().map(small)
  all_factors = [1] + factors
  var sum = 0
  for index, entry in found { sum += entry * all_factors[index] }
  length_squared = found.sum(entry => entry * entry)
  expect length_squared > 0 and sum % modulus == 0
  expect not has_shorter(modulus, all_factors, length_squared)
}

type Factors = List<u16> where it.size <= 7

test "no vector is shorter than the one found" (below_modulus: u16, factors: Factors) {
  expect_shortest(Int(below_modulus) + 1, factors.map(factor => Int(factor)))
}

// Generated numbers tend to be small, and then reduction alone finds the answer.
test "nor in lattices that need the search" {
  var rng = random.new(1), searches_that_helped = 0
  for _ in 0..100 {
    modulus = rng.between(20_000, 60_000)
    factors = List.filled_by(rng.between(2, 7), _ => rng.below(modulus))
    expect_shortest(modulus, factors)
    lattice = congruence_lattice(modulus, factors)
    if lattice.shortest() != lattice.basis[0] { searches_that_helped += 1 }
  }

  expect searches_that_helped > 0
}
