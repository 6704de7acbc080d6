// Finds the linear relations among consecutive outputs, which confine them to parallel planes.
// This is the spectral test, for one seed's own sequence.
part proofs/relations

import big { Integer }
import math { pi }
import ./cycles { Cycle }
import ./generator { Generator, Position }
import ./lattice { Lattice, Vector }
import ./whole

const max_outputs = 8

// coefficients[0] x[n] + coefficients[1] x[n + 1] + ... always leaves the same remainder.
pub type Relation {
  pub readonly generator: Generator,
  pub readonly seed: Integer,
  pub readonly coefficients: List<Integer>,
  pub readonly remainder: Integer,
}
  // It holds exactly, at every place in the sequence, including the lead-in.
  claim every position: Position {
    if position.steps >= 0 {
      weighted_sum(@generator, @seed.value(), @coefficients, position.steps)
          .floor_mod(@generator.modulus.value())
        == @remainder.value()
    }
  }

  // It says something. If each coefficient were a multiple of the modulus, any outputs would fit.
  claim any coefficient in @coefficients {
    coefficient.value().floor_mod(@generator.modulus.value()) != 0
  }

spec fn weighted_sum(generator: Generator, seed: Int, coefficients: [Integer], start: Int) -> Int {
  last = coefficients.last() else return 0
  earlier = coefficients[..coefficients.size - 1]
  weighted_sum(generator, seed, earlier, start)
    + last.value() * generator.after(seed, start + earlier.size)
}

// Returns the relation that has these coefficients, if there is one. Each weighted sum decides the
// next, so if the first two leave the same remainder, they all do.
fn confirm(generator: Generator, seed: Integer, coefficients: [Integer]) -> Relation? {
  claim if result is some(relation) {
    relation.generator == generator
      and relation.seed == seed
      and relation.coefficients == coefficients
  }

  if coefficients.all(coefficient => whole.divides(generator.modulus, coefficient)) { return none }
  var first = whole.of(0), second = whole.of(0), value = seed
  for done, coefficient in coefficients {
    invariant value.value() == generator.after(seed.value(), done)
    invariant first.value() == weighted_sum(generator, seed.value(), coefficients[..done], 0)
    invariant second.value() == weighted_sum(generator, seed.value(), coefficients[..done], 1)

    first = first.add(coefficient.mul(value))
    value = generator.next(value)
    second = second.add(coefficient.mul(value))
  }

  remainder = whole.remainder(first, generator.modulus)
  if not whole.is_same(remainder, whole.remainder(second, generator.modulus)) { return none }
  proof holds_everywhere(generator, seed.value(), coefficients)
  Relation { generator, seed, coefficients, remainder }
}

// Remembers its reductions, since most seeds of a generator share one.
pub type Finder { known: Map<(Integer, Integer), List<Vector>> = Map() }
  claim every _, vectors in @known { has_each_size(vectors) }

spec fn has_each_size(vectors: [Vector]) -> Bool {
  vectors.size == max_outputs - 1 and every index, vector in vectors { vector.size == index + 2 }
}

pub fn Finder.new() -> Finder { Finder {} }

// Returns a shortest relation among 2 consecutive outputs, one among 3, and so on.
pub fn Finder.find(edit self, cycle: Cycle) -> List<Relation> {
  claim every relation in result {
    relation.generator == cycle.generator and relation.seed == cycle.seed
  }

  // There's one for each number of outputs from 2 to 8.
  claim result.size == 7
  claim every index, relation in result { relation.coefficients.size == index + 2 }

  // The weighted sum changes by h[0] + h[1] a + h[2] a^2 + ... times a step of the sequence. That
  // has to be a multiple of the modulus, and the steps supply part of it.
  generator = cycle.generator
  needed = whole.quotient(generator.modulus, generator.shared_by_steps(cycle.seed))
  vectors = @known.get_or_insert_by(
    (generator.multiplier, needed),
    () => shortest_vectors(generator.multiplier, needed),
  )

  var found = List<Relation>()
  for vector in vectors {
    found.push(confirm(generator, cycle.seed, vector) else panic("a shortest vector is a relation"))
  }

  found
}

// For each size, a shortest h for which h[0] + h[1] a + h[2] a^2 + ... is a multiple of `modulus`.
fn shortest_vectors(multiplier: Integer, modulus: Integer) -> List<Vector> {
  claim has_each_size(result)

  var dual = Lattice.new(), vectors = List<Vector>(), power = whole.of(1)
  dual.grow([modulus])
  for size in 2..=max_outputs {
    power = whole.remainder(power.mul(multiplier), modulus)
    dual.grow([power.neg()] + List.filled(size - 2, whole.of(0)) + [whole.of(1)])
    vectors.push(with_positive_lead(dual.shortest()))
  }

  vectors
}

fn with_positive_lead(vector: [Integer]) -> Vector {
  lead = vector.first_where(entry => not entry.is_zero()) else panic("the vector isn't zero")
  vector.map(entry => entry.mul_int(lead.sign()))
}

// Neighboring planes are 1 / sqrt(this) apart, if the outputs are scaled to run from 0 to 1.
pub fn Relation.length_squared(self) -> Integer { lattice.dot(@coefficients, @coefficients) }

// Counts the sums with the right remainder that values from 0 to modulus - 1 could reach. Each is a
// plane, though a sequence needn't visit them all.
pub fn Relation.planes(self) -> Integer {
  modulus = @generator.modulus
  var lowest = whole.of(0), highest = whole.of(0)
  for coefficient in @coefficients {
    extreme = coefficient.mul(modulus.sub_int(1))
    if extreme.negative { lowest = lowest.add(extreme) } else { highest = highest.add(extreme) }
  }

  whole.quotient(highest.sub(@remainder), modulus)
    .sub(whole.quotient(lowest.sub_int(1).sub(@remainder), modulus))
}

// Knuth's figure of merit: the volume of a ball whose radius is the relation's length, divided by
// the modulus or a quarter of it. It compares fairly across sizes and moduli.
pub fn Relation.merit(self) -> F64 {
  size = @coefficients.size
  squared = @length_squared().pow(size).divide_to_float(merit_scale(@generator).pow(2))
    else panic("Minkowski's theorem keeps this small")
  unit_ball_volume(size) * squared.sqrt()
}

// With no increment, an odd multiplier and a power of two from 8 up, no seed reaches more than a
// quarter of the values. This ignores the seed, so one that reaches fewer is still marked down.
fn merit_scale(generator: Generator) -> Integer {
  modulus = generator.modulus
  reaches_a_quarter = modulus.magnitude.count_ones() == 1
    and not whole.is_less(modulus, whole.of(8))
    and generator.multiplier.magnitude.is_odd()
    and generator.increment.is_zero()
  if reaches_a_quarter { whole.quotient(modulus, whole.of(4)) } else { modulus }
}

fn unit_ball_volume(dimensions: Size) -> F64 {
  if dimensions < 2 { return F64(dimensions + 1) }
  unit_ball_volume(dimensions - 2) * 2.0 * pi / F64(dimensions)
}
