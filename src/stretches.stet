// Shares out a cycle among jobs, so that no two of them ever draw the same value.
part proofs/stretches

import big { Integer }
import ./cycles { Cycle }
import ./whole

// Each job's seed is `spacing` steps after the one before. The first is where the cycle begins, so
// no job draws from the lead-in.
pub type Plan {
  pub readonly cycle: Cycle,
  pub readonly jobs: Int,
  pub readonly draws: Integer,
  pub readonly spacing: Integer,
  roomy_spacing: Integer,  // The spacing that one draw each would get.
}
  claim 1 <= @draws.value() <= @spacing.value()
  claim @jobs >= 1 and @jobs * @spacing.value() <= @cycle.period.value()

// Jobs are numbered from 0.
pub spec fn Plan.seed_of(self, job: Int) -> Int {
  @cycle.generator.after(@cycle.seed.value(), @cycle.lead_in + job * @spacing.value())
}

// No value is drawn twice, by one job or by two, even if each job runs on for the whole spacing.
// A job's first draw is the value after its seed.
pub proof fn no_value_is_drawn_twice(plan: Plan, job: Int, draw: Int, other: Int, other_draw: Int) {
  require 0 <= job < plan.jobs, 1 <= draw <= plan.spacing.value()
  require 0 <= other < plan.jobs, 1 <= other_draw <= plan.spacing.value()
  require job != other or draw != other_draw
  claim plan.cycle.generator.after(plan.seed_of(job), draw)
    != plan.cycle.generator.after(plan.seed_of(other), other_draw)

  if job < other or (job == other and draw < other_draw) {
    later_draw_differs(plan, job, draw, other, other_draw)
  } else {
    later_draw_differs(plan, other, other_draw, job, draw)
  }
}

// A plan is crowded just when several jobs ask for more than the safe draws of `--draws 1`, and
// then that's the number that it advises.
pub proof fn crowding_is_exact(cycle: Cycle, jobs: Int, draws: Integer) {
  require jobs >= 1, draws.value() >= 1
  claim if plan(cycle, jobs, draws) is some(asked) {
    plan(cycle, jobs, whole.of(1)) is some(for_one)
      and if jobs >= 2 and draws.value() > for_one.spacing.value() {
        asked.draws_to_avoid_crowding() == for_one.spacing
      } else {
        asked.draws_to_avoid_crowding() is none
      }
  }
}

// Several jobs that get no warning have just the seeds that `--draws 1` would get.
pub proof fn unwarned_seeds_are_roomy(cycle: Cycle, jobs: Int, draws: Integer, job: Int) {
  require jobs >= 2, draws.value() >= 1, 0 <= job < jobs
  claim if plan(cycle, jobs, draws) is some(asked) and asked.draws_to_avoid_crowding() is none {
    plan(cycle, jobs, whole.of(1)) is some(for_one) and asked.seed_of(job) == for_one.seed_of(job)
  }
}

// Asking for the draws that a crowded plan advises is always granted, and never crowded.
pub proof fn advice_avoids_crowding(cycle: Cycle, jobs: Int, draws: Integer) {
  require jobs >= 1, draws.value() >= 1
  claim if plan(cycle, jobs, draws)?.draws_to_avoid_crowding() is some(fewer) {
    plan(cycle, jobs, fewer) is some(advised) and advised.draws_to_avoid_crowding() is none
  }
}

// Returns none if the request is too large.
pub fn plan(cycle: Cycle, jobs: Int, draws: Integer) -> Plan? {
  proved require jobs >= 1, draws.value() >= 1

  // A request is refused if it needs more values than the cycle has, and otherwise it's granted.
  claim (result is none) == (jobs * draws.value() > cycle.period.value())
  claim if result is some(granted) {
    granted.cycle == cycle and granted.jobs == jobs and granted.draws == draws
  }

  widest = whole.quotient(cycle.period, whole.of(jobs))
  if whole.is_less(widest, draws) { return none }
  roomy_spacing = choose_spacing(whole.of(1), widest, cycle.period)
  spacing = if whole.is_less(roomy_spacing, draws) {
    choose_spacing(draws, widest, cycle.period)
  } else {
    roomy_spacing
  }

  Plan { cycle, jobs, draws, spacing, roomy_spacing }
}

// A plan is crowded if its draws push several jobs toward equal shares, where they may draw related
// values in step. For such a plan, this returns the most draws that would avoid it.
pub fn Plan.draws_to_avoid_crowding(self) -> Integer? {
  if @jobs >= 2 and whole.is_less(@roomy_spacing, @draws) { @roomy_spacing } else { none }
}

// Equal shares would be the obvious choice, and a bad one: modulo a power of two, values that are
// half a period apart differ only in their top bit. So this takes the golden section of an equal
// share, which is far from any simple fraction, and then tries to avoid the period's factors.
fn choose_spacing(draws: Integer, widest: Integer, period: Integer) -> Integer {
  proved require draws.value() <= widest.value()
  claim draws.value() <= result.value() <= widest.value()

  times_root_five = widest.pow(2).mul_int(5).magnitude.sqrt().to_integer()
  golden = whole.quotient(times_root_five.sub(widest), whole.of(2))
  if whole.is_less(widest, golden) { panic("the golden section is a part of the share") }
  least = if whole.is_less(draws, golden) { golden } else { draws }
  var spacing = least
  while not whole.is_less(widest, spacing) {
    if whole.gcd(spacing, period) == whole.of(1) { return spacing }
    spacing = spacing.add_int(1)
  }

  least
}

// Returns the seeds of the jobs in `first..end`, so that a long plan can be printed in pieces.
pub fn Plan.seeds(self, first: Int, end: Int) -> List<Integer> {
  require 0 <= first <= end <= @jobs
  claim result.size == end - first
  claim every index, seed in result { seed.value() == @seed_of(first + index) }

  generator = @cycle.generator
  stride = generator.leap(@spacing)
  var seeds = List<Integer>()
  var seed = generator.jump(@cycle.seed, @spacing.mul_int(first).add_int(@cycle.lead_in))
  for job in first..end {
    invariant seeds.size == job - first and seed.value() == @seed_of(job)

    seeds.push(seed)
    seed = stride.next(seed)
    proof next_seed(self, job)
  }

  seeds
}
