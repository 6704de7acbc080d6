// Picks one value to lead each cycle of a generator whose modulus is a prime, and finds the way to
// it from the others.
import big { Integer }
import ./cycles { Cycle }
import ./generator { Generator }
import ./logarithms { Solver }
import ./whole

// A value is `steps` before its cycle's leader.
pub data Route { steps: Integer, period: Integer }

// The first value that's asked about on a cycle becomes its leader.
pub type Leaders {
  chosen: Map<Label, Integer>,
  routes: Map<(Generator, Integer), Route>,  // With a small prime, the same few come up again.
  solver: Solver,
}

pub fn Leaders.new() -> Leaders {
  Leaders { chosen: Map(), routes: Map(), solver: Solver.new() }
}

// The value has to be on a cycle, whose period divides the product of `candidates`.
pub fn Leaders.route(
  edit self,
  generator: Generator,
  value: Integer,
  candidates: [Integer],
) -> Route {
  proved require generator.holds(value.value()), whole.are_prime(candidates)

  if @routes.get((generator, value)) is some(known) { return known }
  cycle = cycles.find(generator, value, candidates)
  leader = copy @chosen.get_or_insert(label(cycle), value)
  steps = steps_to(leader, cycle, edit @solver)
  if cycle.lead_in > 0 or steps.negative or generator.jump(value, steps) != leader {
    panic("values with the same label are on one cycle")
  }

  route = Route { steps, period: cycle.period }
  @routes[(generator, value)] = route
  route
}

// Every value on a cycle has the same label, and no other value has it.
data Label { generator: Generator, period: Integer, mark: Integer }

// Each step is the multiplier times the one before, so all of a cycle's steps are the same once
// they're raised to its period. Values that stand still have no step to tell them apart.
fn label(cycle: Cycle) -> Label {
  (generator, period) = (cycle.generator, cycle.period)
  mark = if period == whole.of(1) {
    cycle.seed
  } else {
    whole.pow_mod(step_from(generator, cycle.seed), period, generator.modulus)
  }

  Label { generator, period, mark }
}

fn step_from(generator: Generator, value: Integer) -> Integer {
  whole.remainder(generator.next(value).sub(value), generator.modulus)
}

// How many steps take the cycle's seed to the target.
fn steps_to(target: Integer, cycle: Cycle, edit solver: Solver) -> Integer {
  if target == cycle.seed { return whole.of(0) }
  (generator, prime) = (cycle.generator, cycle.generator.modulus)

  // By Fermat's little theorem, multiplying by this divides by the first step.
  inverse = whole.pow_mod(step_from(generator, cycle.seed), prime.sub_int(2), prime)
  if generator.multiplier == whole.of(1) {
    return whole.remainder(target.sub(cycle.seed).mul(inverse), prime)
  }

  growth = whole.remainder(step_from(generator, target).mul(inverse), prime)
  solver.logarithm(generator.multiplier, growth, prime, cycle.period_primes)
}
