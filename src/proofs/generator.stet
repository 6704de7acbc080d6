part of generator

pub proof fn Generator.steps_add(self, seed: Int, first: Int, second: Int) {
  require first >= 0, second >= 0
  claim @after(@after(seed, first), second) == @after(seed, first + second)

  if second > 0 { @steps_add(seed, first, second - 1) }
}

spec fn is_composition(first: Generator, second: Generator, both: Generator) -> Bool {
  modulus = first.modulus.value()
  both.modulus.value() == modulus
    and second.modulus.value() == modulus
    and both.multiplier.value()
      == (second.multiplier.value() * first.multiplier.value()).floor_mod(modulus)
    and both.increment.value() == second.successor(first.increment.value())
}

proof fn composed_step(first: Generator, second: Generator, both: Generator, value: Int) {
  require is_composition(first, second, both)
  claim both.successor(value) == second.successor(first.successor(value))

  m = first.modulus.value()
  (a, c) = (first.multiplier.value(), first.increment.value())
  (b, d) = (second.multiplier.value(), second.increment.value())
  whole.reduce_factor(b, a * value + c, d, m)
  whole.reduce_factor(value, b * a, both.increment.value(), m)
  whole.reduce_factor(1, b * c + d, value * (b * a), m)
}

proof fn leaps_add(
  generator: Generator,
  first: Generator,
  first_steps: Int,
  second: Generator,
  second_steps: Int,
  both: Generator,
) {
  require first_steps >= 0, second_steps >= 0, is_composition(first, second, both)
  require generator.is_leap(first, first_steps), generator.is_leap(second, second_steps)
  claim generator.is_leap(both, first_steps + second_steps)

  prove every value in 0..generator.modulus.value() {
    both.successor(value) == generator.after(value, first_steps + second_steps)
  } by {
    composed_step(first, second, both, value)
    generator.steps_add(value, first_steps, second_steps)
  }
}
