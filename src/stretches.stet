// Shares out a cycle among jobs, so that none draws the same value as another, or as a kept job.
//
// Stretches are numbered from 0. The jobs have the first ones, and the spares have those that
// follow, as further jobs of the last block. The code comes first here, and then what's proved of
// it.
part proofs/stretches

import big { Integer }
import ./generator { Generator, Position }
import ./jobs { Usage }
import ./room { Room, Run }
import ./whole

// Each stretch has `spacing` values, and its seed is on the cycle, so none draws from the lead-in.
pub type Plan {
  pub readonly room: Room,
  pub readonly jobs: Int,
  pub readonly draws: Integer,
  pub readonly spacing: Integer,
  roomy_spacing: Integer,  // The spacing that one draw each would get.
  widest: Integer,         // The greatest spacing that would fit.
  blocks: List<Block>,
}
  claim 1 <= @draws.value() <= @spacing.value() <= @widest.value()
  claim @jobs >= 1 and is_layout(@room, @jobs, @widest.value(), @blocks)

// The jobs in `first_job..end_job` have their stretches side by side, going on or back from the
// value that's `edge` steps after the cycle's seed.
data Block { first_job: Int, end_job: Int, edge: Integer, goes_back: Bool }

// Returns none if the request is too large.
pub fn plan(room: Room, jobs: Int, draws: Integer) -> Plan? {
  proved require jobs >= 1, draws.value() >= 1

  // A request is granted if its stretches fit, and otherwise it's refused.
  claim (result is not none) == room.fits(jobs, draws.value())
  claim if result is some(granted) {
    granted.room == room and granted.jobs == jobs and granted.draws == draws
  }

  widest = room.share(jobs)
  proof room.shorter_fits(jobs, draws.value(), widest.value())
  if whole.is_less(widest, draws) { return none }
  roomy_spacing = choose_spacing(whole.of(1), widest, room.cycle.period)
  spacing = if whole.is_less(roomy_spacing, draws) {
    choose_spacing(draws, widest, room.cycle.period)
  } else {
    roomy_spacing
  }

  Plan { room, jobs, draws, spacing, roomy_spacing, widest, blocks: lay_out(room, jobs, widest) }
}

// With a whole cycle, the first job starts where it begins. A free run is filled from its end,
// which leaves the slack to the kept job before it.
fn lay_out(room: Room, jobs: Int, widest: Integer) -> List<Block> {
  proved require jobs >= 1, widest.value() >= 1, room.fits(jobs, widest.value())
  claim is_layout(room, jobs, widest.value(), result)

  :runs(runs) = room.free else return [
    Block { first_job: 0, end_job: jobs, edge: whole.of(room.cycle.lead_in), goes_back: false },
  ]

  var blocks = List<Block>(), first_job = 0
  for done, run in runs {
    invariant blocks.size == done
      and are_in_order(blocks, first_job)
      and fill_runs(blocks, runs, widest.value())
    invariant first_job
      == min(jobs, runs[..done].sum(filled => filled.length.value().floor_div(widest.value())))

    if first_job == jobs { break }
    held = whole.quotient(run.length, widest)
    end_job = if held.to_int() is some(count) and count < jobs - first_job {
      first_job + count
    } else {
      jobs
    }

    blocks.push(Block { first_job, end_job, edge: run.last, goes_back: true })
    first_job = end_job
  }

  blocks
}

// A plan is crowded if its draws push jobs toward equal shares, where they may draw related
// values in step. One job can only be crowded by kept ones. For such a plan, this returns the most
// draws that would avoid it.
pub fn Plan.draws_to_avoid_crowding(self) -> Integer? {
  has_company = @jobs >= 2 or @room.has_jobs_in_the_way()
  if has_company and whole.is_less(@roomy_spacing, @draws) { @roomy_spacing } else { none }
}

// Equal shares would be the obvious choice, and a bad one: modulo a power of two, values that are
// half a period apart differ only in their top bit. So this takes the golden section of an equal
// share, which is far from any simple fraction, and then tries to avoid the period's factors.
fn choose_spacing(draws: Integer, widest: Integer, period: Integer) -> Integer {
  proved require draws.value() <= widest.value()
  claim draws.value() <= result.value() <= widest.value()

  times_root_five = widest.pow(2).mul_int(5).magnitude.sqrt().to_integer()
  golden = whole.quotient(times_root_five.sub(widest), whole.of(2))
  if whole.is_less(widest, golden) { panic("the golden section is a part of the share") }
  least = if whole.is_less(draws, golden) { golden } else { draws }
  var spacing = least
  while not whole.is_less(widest, spacing) {
    if whole.gcd(spacing, period) == whole.of(1) { return spacing }
    spacing = spacing.add_int(1)
  }

  least
}

// Returns the seeds of the stretches in `first..end`, so that a long plan can be printed in pieces.
// Jobs and spares may number 2^63 or more between them, which is too many for an Int.
pub fn Plan.seeds(self, first: i128, end: i128) -> List<Integer> {
  require 0 <= first <= end, @has_room_for(end - @jobs)
  claim result.size == end - first
  claim every index, seed in result { seed.value() == @seed_of(first + index) }

  (cycle, generator) = (@room.cycle, @room.cycle.generator)
  var seeds = List<Integer>()
  for index, block in @blocks {
    invariant seeds.size == first_stretch_of(self, index).clamp(first, end) - first

    from = max(first, i128(block.first_job))
    to = if index == @blocks.size - 1 { end } else { min(end, i128(block.end_job)) }
    if from >= to { continue }

    stride = @stride(block)
    proof seed_in_block(self, index, from)
    var seed = generator.jump(cycle.seed, block.edge.add(@spacing.mul(block.offset(from))))
    for done in 0..Int(to - from) {
      invariant seeds.size == from + done - first
      invariant from + done == to or seed.value() == @seed_of(from + done)

      seeds.push(seed)
      seed = stride.next(seed)
      proof next_seed(self, index, from + done)
    }
  }

  seeds
}

// How many spacings a stretch's seed is after the edge.
fn Block.offset(self, stretch: i128) -> Integer {
  Integer.from_i128(if @goes_back { @first_job - stretch - 1 } else { stretch - @first_job })
}

// Leaps from one of the block's seeds to the next. Going back is the same as going on round the
// rest of the cycle.
fn Plan.stride(self, block: Block) -> Generator {
  steps = @spacing.mul_int(if block.goes_back { -1 } else { 1 })
  @room.cycle.generator.leap(whole.remainder(steps, @room.cycle.period))
}

// Spares carry on the last block, so they have what it leaves of its run, or of the whole cycle.
// One more would draw a value of a kept job, or of the first job.
pub fn Plan.most_spares(self) -> Integer {
  claim result.value() == @spares_that_fit() and result.value() >= 0

  proof spares_are_never_negative(self)
  last = @blocks.size - 1
  length = match @room.free {
    :whole_cycle => @room.cycle.period
    :runs(runs) => runs[last].length
  }

  whole.quotient(length, @spacing).sub_int(@jobs - @blocks[last].first_job)
}

pub fn Plan.has_room_for(self, spares: i128) -> Bool {
  claim result == (spares <= @spares_that_fit())

  not whole.is_less(@most_spares(), Integer.from_i128(spares))
}

// The proofs below show that this many spares are safe, and that one more isn't.
pub spec fn Plan.spares_that_fit(self) -> Int {
  block = @blocks.last() else return 0
  last_run_length(@room, @blocks).floor_div(@spacing.value()) - (@jobs - block.first_job)
}

// The stretch is a job's, or that of a spare that fits.
pub spec fn Plan.has(self, stretch: Int) -> Bool { 0 <= stretch < @jobs + @spares_that_fit() }

// So the claims below cover every job, however few spares fit.
pub proof fn every_job_has_a_stretch(plan: Plan, job: Int) {
  require 0 <= job < plan.jobs
  claim plan.has(job)

  spares_are_never_negative(plan)
}

pub spec fn Plan.seed_of(self, stretch: Int) -> Int { @room.cycle.draw(steps_to(self, stretch)) }

// No value is drawn twice, by one job or spare or by two, even if each runs on for the whole
// spacing. The first draw is the value after the seed.
pub proof fn no_value_is_drawn_twice(
  plan: Plan,
  stretch: Int,
  draw: Int,
  other: Int,
  other_draw: Int,
) {
  require plan.has(stretch), 1 <= draw <= plan.spacing.value()
  require plan.has(other), 1 <= other_draw <= plan.spacing.value()
  require stretch != other or draw != other_draw
  claim plan.room.cycle.generator.after(plan.seed_of(stretch), draw)
    != plan.room.cycle.generator.after(plan.seed_of(other), other_draw)

  stretch_is_in_room(plan, stretch, draw)
  stretch_is_in_room(plan, other, other_draw)
  stretches_are_apart(plan, stretch, other)
  plan.room.cycle.draws_match(steps_to(plan, stretch) + draw, steps_to(plan, other) + other_draw)
}

// Nor does any job or spare draw a value that a kept job does.
pub proof fn kept_values_are_avoided(plan: Plan, stretch: Int, draw: Int, kept: Usage) {
  require plan.has(stretch), 1 <= draw <= plan.spacing.value(), plan.room.kept.has(kept)
  claim not kept.takes(plan.room.cycle.generator.after(plan.seed_of(stretch), draw))

  stretch_is_in_room(plan, stretch, draw)
}

// Each spare is the safe draws on from the seed before it, or back if kept jobs are in the way.
pub proof fn spares_carry_on(plan: Plan, stretch: Int) {
  spec cycle = plan.room.cycle
  spec spacing = plan.spacing.value()

  require stretch >= plan.jobs, plan.has(stretch)

  claim if plan.room.has_jobs_in_the_way() {
    cycle.generator.after(plan.seed_of(stretch), spacing) == plan.seed_of(stretch - 1)
  } else {
    cycle.generator.after(plan.seed_of(stretch - 1), spacing) == plan.seed_of(stretch)
  }

  seed_in_block(plan, plan.blocks.size - 1, stretch)
  cycle.generator.steps_add(cycle.seed.value(), steps_to(plan, stretch - 1), spacing)
  cycle.generator.steps_add(cycle.seed.value(), steps_to(plan, stretch), spacing)
}

// No spare is refused needlessly: the stretch after the last one has the first job's first draw, or
// a kept job's value.
pub proof fn one_more_spare_overlaps(plan: Plan) {
  spec cycle = plan.room.cycle
  spec steps = steps_to(plan, plan.jobs + plan.spares_that_fit())

  claim any draw in 1..=plan.spacing.value() {
    if plan.room.has_jobs_in_the_way() {
      room.is_taken(cycle, plan.room.kept, steps + draw)
    } else {
      cycle.draw(steps + draw) == cycle.generator.after(plan.seed_of(0), 1)
    }
  }

  if plan.room.free is :runs(runs) {
    // The stretch reaches back to the kept value that comes just before the run.
    prove 1 <= runs[plan.blocks.size - 1].before() - steps <= plan.spacing.value()
  } else {
    // The stretch goes on into the second lap.
    draw = cycle.lead_in + cycle.period.value() + 1 - steps
    cycle.draws_match(cycle.lead_in + 1, steps + draw)
  }
}

// A plan is crowded just when several jobs, or one that kept jobs are in the way of, ask for more
// than the safe draws of `--draws 1`, and then that's the number that it advises.
pub proof fn crowding_is_exact(room: Room, jobs: Int, draws: Integer) {
  require jobs >= 1, draws.value() >= 1
  claim if plan(room, jobs, draws) is some(asked) {
    plan(room, jobs, whole.of(1)) is some(for_one)
      and if (jobs >= 2 or room.has_jobs_in_the_way()) and draws.value() > for_one.spacing.value() {
        asked.draws_to_avoid_crowding() == for_one.spacing
      } else {
        asked.draws_to_avoid_crowding() is none
      }
  }
}

// Jobs that could have been crowded, but get no warning, have just the seeds that `--draws 1` would
// get.
pub proof fn unwarned_seeds_are_roomy(room: Room, jobs: Int, draws: Integer, job: Int) {
  require jobs >= 2 or room.has_jobs_in_the_way(), draws.value() >= 1, 0 <= job < jobs
  claim if plan(room, jobs, draws) is some(asked) and asked.draws_to_avoid_crowding() is none {
    plan(room, jobs, whole.of(1)) is some(for_one) and asked.seed_of(job) == for_one.seed_of(job)
  }
}

// Asking for the draws that a crowded plan advises is always granted, and never crowded.
pub proof fn advice_avoids_crowding(room: Room, jobs: Int, draws: Integer) {
  require jobs >= 1, draws.value() >= 1
  claim if plan(room, jobs, draws)?.draws_to_avoid_crowding() is some(fewer) {
    plan(room, jobs, fewer) is some(advised) and advised.draws_to_avoid_crowding() is none
  }
}

// It leaves room for as many spares, too.
pub proof fn advice_keeps_spares(room: Room, jobs: Int, draws: Integer) {
  require jobs >= 1, draws.value() >= 1
  claim if plan(room, jobs, draws) is some(asked)
      and asked.draws_to_avoid_crowding() is some(fewer) {
    plan(room, jobs, fewer) is some(advised)
      and advised.spares_that_fit() >= asked.spares_that_fit()
  }

  if plan(room, jobs, draws) is some(asked)
      and asked.draws_to_avoid_crowding() is some(fewer)
      and plan(room, jobs, fewer) is some(advised) {
    shorter_leaves_more(asked, advised)
  }
}
