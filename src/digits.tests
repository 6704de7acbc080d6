import ./cycles { Factored }
import ./helpers { Toy, all_toys }

// The lead-in and the period of a long enough list, found by trying each.
fn observed(values: [Int], longest: Int) -> (Int, Int) {
  for period in 1..=longest {
    if every at in longest..2 * longest { values[at] == values[at + period] } {
      var lead_in = longest
      while lead_in > 0 and values[lead_in - 1] == values[lead_in - 1 + period] { lead_in -= 1 }
      return (lead_in, period)
    }
  }

  panic("the values repeat")
}

// The base, the count, the lead-in and the period of the digits that repeat sooner.
fn seen_sooner(toy: Toy, bases: [Int]) -> List<(Integer, Int, Int, Integer)> {
  modulus = toy.modulus
  values = toy.run(3 * modulus)
  var seen = List<(Integer, Int, Int, Integer)>()
  for base in bases {
    for count in [1, 2, 3, 4, 8].filter(count => modulus % base.pow(count) == 0) {
      (lead_in, period) = observed(values.map(value => value % base.pow(count)), modulus)
      if period < toy.walk().1 {
        seen.push((whole.of(base), count, lead_in, whole.of(period)))
      }
    }
  }

  seen
}

table Sample | modulus: Int | bases: List<Int> {
  binary     | 256          | [2]
  decimal    | 400          | [2, 10]
  odd        | 135          | [3, 5]
  prime      | 101          | [101]
}

test "reports just the digits that are seen to repeat sooner" (
  sample: Sample,
  multiplier: u16,
  increment: u16,
  seed: u16,
) {
  modulus = sample.modulus
  toy = Toy {
    multiplier: multiplier % modulus,
    increment: increment % modulus,
    modulus,
    seed: seed % modulus,
  }

  var expected = seen_sooner(toy, sample.bases)
  if expected.is_empty() { expected = seen_sooner(toy, [5]) }

  factored = Factored.new(toy.real())
  found = weaknesses(factored.cycle(whole.of(toy.seed)), factored.modulus_primes)
  expect found.map(weak => (weak.base, Int(weak.count), Int(weak.cycle.lead_in), weak.cycle.period))
    == expected
}

// The report then says that none do, in any base that divides the modulus.
test "if nothing is found, no last digit repeats sooner" {
  modulus = each(2..=20)
  for generator in all_toys(modulus) {
    factored = Factored.new(generator.real())
    for seed in [0, 1] {
      toy = Toy { ..generator, seed }
      if not weaknesses(factored.cycle(whole.of(seed)), factored.modulus_primes).is_empty() {
        continue
      }

      for base in 2..modulus {
        if modulus % base != 0 { continue }
        expect observed(toy.run(3 * modulus).map(value => value % base), modulus).1 == toy.walk().1
      }
    }
  }
}
