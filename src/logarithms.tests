import ./cycles { Factored }
import ./helpers { number, written }

// Raises the base to each exponent, and expects to get that back.
fn expect_round_trips(base: Str, modulus: Str, exponents: [Integer]) {
  powers = Factored.new(written(base, "0", modulus)).cycle(whole.of(1))
  var solver = Solver.new()
  for exponent in exponents {
    target = powers.generator.jump(whole.of(1), exponent)
    expect solver.logarithm(number(base), target, number(modulus), powers.period_primes)
      == whole.remainder(exponent, powers.period)
  }
}

test "finds every power of every base, modulo small primes" {
  modulus = each(2, 3, 5, 17, 19, 47, 61, 73)
  for base in 1..modulus {
    expect_round_trips("{base}", "{modulus}", List.filled_by(modulus, power => whole.of(power)))
  }
}

test "finds powers modulo 2^31-1" (exponents: List<u32>) {
  expect_round_trips("16807", "2^31-1", exponents.map(exponent => whole.of(Int(exponent))))
}

test "finds powers whose period is a prime of ten digits" {
  expect_round_trips("4", "4294967087", ["1", "10^9", "2147483542"].map(text => number(text)))
}

// Half of these powers have no bits in the part of a value that chooses a walk's hop.
test "finds powers that aren't at all random" {
  expect_round_trips("2", "2^127-1", List.filled_by(127, power => whole.of(power)))
}
