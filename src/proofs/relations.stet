part of relations

spec fn total(coefficients: [Integer]) -> Int {
  last = coefficients.last() else return 0
  total(coefficients[..coefficients.size - 1]) + last.value()
}

// The weighted sums follow a multiply-and-add rule of their own.
proof fn next_sum(generator: Generator, seed: Int, coefficients: [Integer], start: Int) {
  require start >= 0
  decreases coefficients.size

  spec modulus = generator.modulus.value()
  claim weighted_sum(generator, seed, coefficients, start + 1).floor_mod(modulus)
    == (
      generator.multiplier.value() * weighted_sum(generator, seed, coefficients, start)
        + generator.increment.value() * total(coefficients)
    ).floor_mod(modulus)

  if coefficients.last() is some(last) {
    earlier = coefficients[..coefficients.size - 1]
    (multiplier, increment) = (generator.multiplier.value(), generator.increment.value())
    next_sum(generator, seed, earlier, start)
    unreduced = multiplier * generator.after(seed, start + earlier.size) + increment
    real = weighted_sum(generator, seed, earlier, start + 1)
    prove weighted_sum(generator, seed, coefficients, start + 1)
      == last.value() * unreduced.floor_mod(modulus) + real
  }
}

spec fn is_like_first(
  generator: Generator,
  seed: Int,
  coefficients: [Integer],
  start: Int,
) -> Bool {
  weighted_sum(generator, seed, coefficients, start).floor_mod(generator.modulus.value())
    == weighted_sum(generator, seed, coefficients, 0).floor_mod(generator.modulus.value())
}

proof fn holds_at(generator: Generator, seed: Int, coefficients: [Integer], start: Int) {
  require start >= 0, is_like_first(generator, seed, coefficients, 1)
  decreases start
  claim is_like_first(generator, seed, coefficients, start)

  if start > 0 {
    holds_at(generator, seed, coefficients, start - 1)
    next_sum(generator, seed, coefficients, 0)
    next_sum(generator, seed, coefficients, start - 1)
    (multiplier, modulus) = (generator.multiplier.value(), generator.modulus.value())
    added = generator.increment.value() * total(coefficients)
    whole.reduce_factor(multiplier, weighted_sum(generator, seed, coefficients, 0), added, modulus)
    previous = weighted_sum(generator, seed, coefficients, start - 1)
    whole.reduce_factor(multiplier, previous, added, modulus)
  }
}

proof fn holds_everywhere(generator: Generator, seed: Int, coefficients: [Integer]) {
  require is_like_first(generator, seed, coefficients, 1)
  claim every position: Position {
    if position.steps >= 0 { is_like_first(generator, seed, coefficients, position.steps) }
  } by {
    holds_at(generator, seed, coefficients, position.steps)
  }
}
