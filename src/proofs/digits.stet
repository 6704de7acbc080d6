part of digits

spec fn is_reduced(full: Generator, small: Generator) -> Bool {
  divisor = small.modulus.value()
  full.modulus.value().floor_mod(divisor) == 0
    and small.multiplier.value() == full.multiplier.value().floor_mod(divisor)
    and small.increment.value() == full.increment.value().floor_mod(divisor)
}

proof fn follows_steps(full: Generator, small: Generator, seed: Int, steps: Int) {
  require is_reduced(full, small)
  claim small.after(seed.floor_mod(small.modulus.value()), steps)
    == full.after(seed, steps).floor_mod(small.modulus.value())

  if steps > 0 { follows_steps(full, small, seed, steps - 1) }
}

proof fn follows_the_low_digits(full: Generator, small: Generator, seed: Int) {
  require is_reduced(full, small)
  claim every position: Position {
    small.after(seed.floor_mod(small.modulus.value()), position.steps)
      == full.after(seed, position.steps).floor_mod(small.modulus.value())
  } by {
    follows_steps(full, small, seed, position.steps)
  }
}
