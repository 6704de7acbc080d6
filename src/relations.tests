import ./cycles { Factored }
import ./helpers { Dice, Toy, number, small, written }

fn relations_of(generator: Generator, seed: Integer) -> List<Relation> {
  var finder = Finder.new()
  finder.find(Factored.new(generator).cycle(seed))
}

// Every weighted sum of consecutive values that the sequence ever gives.
fn sums(toy: Toy, coefficients: [Int]) -> Set<Int> {
  values = toy.run(toy.modulus + coefficients.size)
  var found = Set<Int>()
  for start in 0..toy.modulus {
    var sum = 0
    for index, coefficient in coefficients { sum += coefficient * values[start + index] }
    found.add(sum)
  }

  found
}

test "each relation holds all along, on no more planes than it says" (dice: Dice) {
  toy = dice.toy()
  found = relations_of(toy.real(), whole.of(toy.seed))
  expect found.map(relation => Int(relation.coefficients.size)) == [2, 3, 4, 5, 6, 7, 8]
  for relation in found {
    coefficients = relation.coefficients.map(small)
    seen = sums(toy, coefficients)
    expect coefficients.any(coefficient => coefficient % toy.modulus != 0)
    expect seen.all(sum => sum.floor_mod(toy.modulus) == small(relation.remainder))
    expect seen.size <= small(relation.planes())
  }
}

test "no shorter relation holds among three outputs" (dice: Dice) {
  toy = Dice { ..dice, modulus: 2 + dice.modulus % 200 }.toy()
  limit = small(relations_of(toy.real(), whole.of(toy.seed))[1].length_squared())
  reach = limit.isqrt()
  for first in 0..=reach {
    for second in -reach..=reach {
      for third in -reach..=reach {
        if 0 < first * first + second * second + third * third < limit {
          remainders = sums(toy, [first, second, third]).map(sum => sum.floor_mod(toy.modulus))
          expect remainders.min() != remainders.max()
        }
      }
    }
  }
}

test "RANDU's triples lie on its well-known 15 planes" {
  triples = relations_of(written("65539", "0", "2^31"), number("1"))[1]
  expect triples.coefficients.map(small) == [9, -6, 1] and triples.remainder.is_zero()
  expect small(triples.planes()) == 15
}

// From the table in section 3.3.4 of Knuth's "The Art of Computer Programming".
test "gives the published lengths and merits" {
  minimal_standard = relations_of(written("16807", "0", "2^31-1"), number("1"))[..5]
  expect minimal_standard.map(relation => small(relation.length_squared()))
    == [282475250, 408197, 21682, 4439, 895]
  expect minimal_standard.map(relation => relation.merit().to_fixed(2))
    == ["0.41", "0.51", "1.08", "3.22", "1.73"]

  wide = relations_of(written("6364136223846793005", "1", "2^64"), number("0"))[..5]
  expect wide.map(relation => small(relation.length_squared()))
    == [8810664174654508192, 6398304806574, 4112636266, 45662836, 1846368]
}

// What the merit for two outputs was measured against, worked back from the area of its circle.
fn scale_of(multiplier: Str, increment: Str, modulus: Str, seed: Str) -> Text {
  pairs = relations_of(written(multiplier, increment, modulus), number(seed))[0]
  (pi * F64(small(pairs.length_squared())) / pairs.merit()).to_fixed(0)
}

test "only an odd multiplier with no increment is measured against a quarter of a power of two" {
  seed = each("0", "1", "2")
  expect scale_of(each("1", "3", "5", "7", "13"), each("0", "8"), "8", seed) == "2"
  expect scale_of("5", "0", "2^70", "0") == "295147905179352825856"
  expect scale_of("3", "0", "4", seed) == "4" and scale_of("1", "0", "2", seed) == "2"
  expect scale_of("6", "0", "16", seed) == "16"
  expect scale_of("5", "4", "16", seed) == "16"
  expect scale_of("5", "0", "24", seed) == "24"
}

test "seeds with different lattices can share a finder" {
  factored = Factored.new(written("65539", "0", "2^31"))
  var finder = Finder.new()
  for seed in ["1", "1024", "3", "0"].map(number) {
    expect finder.find(factored.cycle(seed)) == relations_of(factored.generator, seed)
  }
}

test "coefficients that aren't a relation are refused" {
  expect confirm(written("65539", "0", "2^31"), number("1"), [9, -6, 2].map(n => whole.of(n)))
    is none
}

test "so are those that any outputs would fit" {
  coefficients: List<Text> = each([], ["0", "0"], ["2^31", "0-2^32"])
  expect confirm(written("65539", "0", "2^31"), number("1"), coefficients.map(n => number(n)))
    is none
}
