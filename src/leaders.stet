// Picks one value to lead each cycle of a generator whose modulus is a prime, and finds the way to
// it from the others.
part proofs/leaders

import big { Integer }
import ./cycles { Cycle }
import ./generator { Generator }
import ./logarithms { Solver }
import ./periods
import ./whole

// A value is `steps` before its cycle's leader.
pub data Route { steps: Integer, period: Integer }

// The first value that's asked about on a cycle becomes its leader.
pub type Leaders {
  chosen: Map<Label, Integer>,
  routes: Map<(Generator, Integer), Route>,  // With a small prime, the same few come up again.
  solver: Solver,
}
  claim every label, leader in @chosen { is_label_of(label, leader.value()) }
  claim every start, route in @routes { is_route(@chosen, start.0, start.1.value(), route) }

pub spec fn Leaders.has(self, generator: Generator, value: Int) -> Bool {
  is_chosen(@chosen, generator, value)
}

// No leader is replaced.
pub spec fn Leaders.extends(self, earlier: Leaders) -> Bool {
  every label, leader in earlier.chosen { @chosen.get(label) == leader }
}

// No cycle has two leaders.
pub proof fn Leaders.are_apart(self, generator: Generator, leader: Int, other: Int, steps: Int) {
  require @has(generator, leader), @has(generator, other)
  require steps >= 0, generator.after(leader, steps) == other
  claim leader == other

  prove every label, first in @chosen {
    every other_label, second in @chosen {
      if label.generator == generator
          and other_label.generator == generator
          and first.value() == leader
          and second.value() == other {
        label == other_label
      }
    }
  } by {
    if label.generator == generator
        and other_label.generator == generator
        and first.value() == leader
        and second.value() == other {
      label_stays(label, leader, steps)
      label_is_unique(label, other_label, other)
    }
  }
}

pub fn Leaders.new() -> Leaders {
  Leaders { chosen: Map(), routes: Map(), solver: Solver.new() }
}

// The value has to be on a cycle, whose period divides the product of `candidates`.
pub fn Leaders.route(
  edit self,
  generator: Generator,
  value: Integer,
  candidates: [Integer],
) -> Route {
  proved require generator.holds(value.value()), whole.are_prime(candidates)
  claim result.steps.value() >= 0
  claim periods.is_exact(generator, value.value(), 0, result.period.value())
  claim @has(generator, generator.after(value.value(), result.steps.value()))
  claim @extends(old self)

  if @routes.get((generator, value)) is some(known) { return known }
  cycle = cycles.find(generator, value, candidates)
  if cycle.lead_in > 0 { panic("the value is on a cycle") }
  leader = copy @chosen.get_or_insert(label_of(cycle), value)
  steps = steps_to(leader, cycle, edit @solver)
  if steps.negative or generator.jump(value, steps) != leader {
    panic("values with the same label are on one cycle")
  }

  route = Route { steps, period: cycle.period }
  @routes[(generator, value)] = route
  route
}

// Every value on a cycle has the same label, and no other value has it.
data Label { generator: Generator, period: Integer, mark: Integer }

// Each step is the multiplier times the one before, so all of a cycle's steps are the same once
// they're raised to its period. Values that stand still have no step to tell them apart.
fn label_of(cycle: Cycle) -> Label {
  claim result.generator == cycle.generator
  claim if cycle.lead_in == 0 { is_label_of(result, cycle.seed.value()) }

  (generator, period) = (cycle.generator, cycle.period)
  mark = if whole.is_same(period, whole.of(1)) {
    cycle.seed
  } else {
    whole.pow_mod(step_from(generator, cycle.seed), period, generator.modulus)
  }

  Label { generator, period, mark }
}

fn step_from(generator: Generator, value: Integer) -> Integer {
  claim result.value() == step_at(generator, value.value())

  whole.remainder(generator.next(value).sub(value), generator.modulus)
}

// How many steps take the cycle's seed to the target.
fn steps_to(target: Integer, cycle: Cycle, edit solver: Solver) -> Integer {
  if target == cycle.seed { return whole.of(0) }
  (generator, prime) = (cycle.generator, cycle.generator.modulus)

  // By Fermat's little theorem, multiplying by this divides by the first step.
  inverse = whole.pow_mod(step_from(generator, cycle.seed), prime.sub_int(2), prime)
  if generator.multiplier == whole.of(1) {
    return whole.remainder(target.sub(cycle.seed).mul(inverse), prime)
  }

  growth = whole.remainder(step_from(generator, target).mul(inverse), prime)
  solver.logarithm(generator.multiplier, growth, prime, cycle.period_primes)
}
