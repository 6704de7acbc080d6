part of leaders

spec fn is_chosen(chosen: Map<Label, Integer>, generator: Generator, value: Int) -> Bool {
  any label, leader in chosen { label.generator == generator and leader.value() == value }
}

spec fn is_route(
  chosen: Map<Label, Integer>,
  generator: Generator,
  value: Int,
  route: Route,
) -> Bool {
  route.steps.value() >= 0
    and periods.is_exact(generator, value, 0, route.period.value())
    and is_chosen(chosen, generator, generator.after(value, route.steps.value()))
}

spec fn step_at(generator: Generator, value: Int) -> Int {
  (generator.successor(value) - value).floor_mod(generator.modulus.value())
}

spec fn raised_step(generator: Generator, value: Int, period: Int) -> Int {
  big.power(step_at(generator, value), period).floor_mod(generator.modulus.value())
}

spec fn is_label_of(label: Label, value: Int) -> Bool {
  period = label.period.value()
  periods.is_exact(label.generator, value, 0, period)
    and label.mark.value()
      == if period == 1 { value } else { raised_step(label.generator, value, period) }
}

proof fn next_step(generator: Generator, value: Int) {
  claim step_at(generator, generator.successor(value))
    == (generator.multiplier.value() * step_at(generator, value)).floor_mod(
      generator.modulus.value()
    )
}

// Each factor of the power gains the multiplier, and they can all be gathered in one step.
proof fn gathered(generator: Generator, value: Int, count: Int) {
  require count >= 1
  decreases count
  claim raised_step(generator, generator.successor(value), count)
    == (
      step_at(generator, generator.after(value, count))
        * big.power(step_at(generator, value), count - 1)
    ).floor_mod(generator.modulus.value())

  if count > 1 {
    (first, second) = (step_at(generator, value), step_at(generator, generator.successor(value)))
    rest = big.power(first, count - 2)
    gathered(generator, value, count - 1)
    next_step(generator, generator.after(value, count - 1))
    prove big.power(first, count - 1) == first * rest
    prove big.power(second, count) == second * big.power(second, count - 1)
  }
}

proof fn label_stays(label: Label, value: Int, steps: Int) {
  require is_label_of(label, value), steps >= 0
  decreases steps
  claim is_label_of(label, label.generator.after(value, steps))

  if steps > 0 {
    (generator, period) = (label.generator, label.period.value())
    label_stays(label, value, steps - 1)
    periods.exact_from(generator, value, 0, period, steps)
    gathered(generator, generator.after(value, steps - 1), period)
  }
}

proof fn label_is_unique(label: Label, other: Label, value: Int) {
  require is_label_of(label, value), is_label_of(other, value), label.generator == other.generator
  claim label == other

  label.period.equals_by_value(other.period)
  label.mark.equals_by_value(other.mark)
}
