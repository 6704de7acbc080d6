part of stretches

spec fn Block.steps_to(self, job: Int, spacing: Int) -> Int {
  @edge.value() + spacing * if @goes_back { @first_job - job - 1 } else { job - @first_job }
}

// How many steps a job's seed is after the cycle's.
spec fn steps_to(plan: Plan, job: Int) -> Int {
  index = plan.blocks.find_where(block => block.first_job <= job < block.end_job) else return 0
  plan.blocks[index].steps_to(job, plan.spacing.value())
}

spec fn first_job_of(blocks: [Block], index: Int) -> Int {
  if 0 < index <= blocks.size { blocks[index - 1].end_job } else { 0 }
}

// The blocks have each of these jobs once.
spec fn are_in_order(blocks: [Block], jobs: Int) -> Bool {
  first_job_of(blocks, blocks.size) == jobs
    and every index, block in blocks {
      block.first_job == first_job_of(blocks, index)
        and 0 <= block.first_job <= block.end_job <= jobs
        and every earlier in 0..index { blocks[earlier].end_job <= block.first_job }
    }
    and every job in 0..jobs {
      any block in blocks { block.first_job <= job < block.end_job }
    }
}

spec fn fill_runs(blocks: [Block], runs: [Run], spacing: Int) -> Bool {
  blocks.size <= runs.size and every index, block in blocks {
    block.edge == runs[index].last
      and block.goes_back
      and (block.end_job - block.first_job) * spacing <= runs[index].length.value()
  }
}

spec fn is_layout(room: Room, jobs: Int, spacing: Int, blocks: [Block]) -> Bool {
  are_in_order(blocks, jobs)
    and every block in blocks { block.first_job < jobs }
    and match room.runs {
      some(runs) => fill_runs(blocks, runs, spacing)
      none => blocks.size == 1
        and blocks[0].edge.value() == room.cycle.lead_in
        and not blocks[0].goes_back
        and jobs * spacing <= room.cycle.period.value()
    }
}

proof fn seed_in_block(plan: Plan, index: Int, job: Int) {
  spec steps = steps_to(plan, job)
  spec cycle = plan.room.cycle

  require 0 <= index < plan.blocks.size,
    plan.blocks[index].first_job <= job < plan.blocks[index].end_job

  claim steps == plan.blocks[index].steps_to(job, plan.spacing.value()) and steps >= cycle.lead_in
  claim match plan.room.runs {
    none => steps + plan.spacing.value() <= cycle.lead_in + cycle.period.value()
    some(runs) => index < runs.size
      and runs[index].before() <= steps <= runs[index].last.value() - plan.spacing.value()
  }
}

proof fn next_seed(plan: Plan, index: Int, job: Int) {
  spec cycle = plan.room.cycle
  spec stride = plan.spacing.value()
    * if plan.blocks.get(index) is some(block) and block.goes_back { -1 } else { 1 }

  require 0 <= index < plan.blocks.size,
    plan.blocks[index].first_job <= job < plan.blocks[index].end_job

  claim cycle.generator.holds(plan.seed_of(job))
  claim if job + 1 < plan.blocks[index].end_job {
    cycle.generator.after(plan.seed_of(job), stride.floor_mod(cycle.period.value()))
      == plan.seed_of(job + 1)
  }

  if job + 1 < plan.blocks[index].end_job {
    period = cycle.period.value()
    steps = steps_to(plan, job)
    seed_in_block(plan, index, job)
    seed_in_block(plan, index, job + 1)
    prove steps_to(plan, job + 1) == steps + stride
    cycle.generator.steps_add(cycle.seed.value(), steps, stride.floor_mod(period))
    whole.division_is_unique(stride - stride.floor_mod(period), period, stride.floor_div(period), 0)
    cycle.draws_match(steps + stride.floor_mod(period), steps + stride)
  }
}

proof fn stretch_is_in_room(plan: Plan, job: Int, draw: Int) {
  spec cycle = plan.room.cycle
  spec steps = steps_to(plan, job)

  require 0 <= job < plan.jobs, 1 <= draw <= plan.spacing.value()

  claim steps >= cycle.lead_in
    and cycle.generator.after(plan.seed_of(job), draw) == cycle.draw(steps + draw)
  claim not room.is_taken(cycle, plan.room.kept, steps + draw)

  if plan.blocks.find_where(block => block.first_job <= job < block.end_job) is some(index) {
    seed_in_block(plan, index, job)
  }
}

// Two stretches are separate parts of one lap.
proof fn stretches_are_apart(plan: Plan, job: Int, other: Int) {
  spec gap = (steps_to(plan, job) - steps_to(plan, other)).abs()

  require 0 <= job < plan.jobs, 0 <= other < plan.jobs

  claim gap + plan.spacing.value() <= plan.room.cycle.period.value()
  claim job == other or gap >= plan.spacing.value()

  if plan.blocks.find_where(block => block.first_job <= job < block.end_job) is some(index)
      and plan.blocks.find_where(block => block.first_job <= other < block.end_job)
        is some(other_index) {
    seed_in_block(plan, index, job)
    seed_in_block(plan, other_index, other)
  }
}

// Spares are placed as if they were further jobs of the last block. So spare -1 is the last job.
spec fn steps_to_spare(plan: Plan, spare: Int) -> Int {
  block = plan.blocks.last() else return 0
  block.steps_to(plan.jobs + spare, plan.spacing.value())
}

// With no kept job in the way, the whole cycle is that run.
spec fn last_run_length(room: Room, blocks: [Block]) -> Int {
  runs = room.runs else return room.cycle.period.value()
  run = runs.get(blocks.size - 1) else return 0
  run.length.value()
}

proof fn shorter_leaves_more(longer: Plan, shorter: Plan) {
  require shorter.room == longer.room, shorter.jobs == longer.jobs, shorter.blocks == longer.blocks
  require shorter.spacing.value() <= longer.spacing.value()
  claim shorter.spares_that_fit() >= longer.spares_that_fit()

  length = last_run_length(longer.room, longer.blocks)
  prove length.floor_div(shorter.spacing.value()) >= length.floor_div(longer.spacing.value())
}

proof fn spare_is_in_room(plan: Plan, spare: Int) {
  spec steps = steps_to_spare(plan, spare)
  spec cycle = plan.room.cycle
  spec last = plan.blocks.size - 1

  require -1 <= spare < plan.spares_that_fit()

  claim steps >= cycle.lead_in
  claim match plan.room.runs {
    none => steps + plan.spacing.value() <= cycle.lead_in + cycle.period.value()
    some(runs) => 0 <= last < runs.size
      and runs[last].before() <= steps <= runs[last].last.value() - plan.spacing.value()
  }
}

proof fn next_spare(plan: Plan, spare: Int) {
  spec cycle = plan.room.cycle
  spec stride = plan.spacing.value() * if plan.room.runs is none { 1 } else { -1 }

  require 0 <= spare < plan.spares_that_fit()

  claim cycle.generator.holds(plan.spare_of(spare - 1))
  claim cycle.generator.after(plan.spare_of(spare - 1), stride.floor_mod(cycle.period.value()))
    == plan.spare_of(spare)

  period = cycle.period.value()
  steps = steps_to_spare(plan, spare - 1)
  spare_is_in_room(plan, spare)
  prove steps_to_spare(plan, spare) == steps + stride
  cycle.generator.steps_add(cycle.seed.value(), steps, stride.floor_mod(period))
  whole.division_is_unique(stride - stride.floor_mod(period), period, stride.floor_div(period), 0)
  cycle.draws_match(steps + stride.floor_mod(period), steps + stride)
}

proof fn spare_draw_is_free(plan: Plan, spare: Int, draw: Int) {
  spec cycle = plan.room.cycle
  spec steps = steps_to_spare(plan, spare)

  require 0 <= spare < plan.spares_that_fit(), 1 <= draw <= plan.spacing.value()

  claim steps >= cycle.lead_in
    and cycle.generator.after(plan.spare_of(spare), draw) == cycle.draw(steps + draw)
  claim not room.is_taken(cycle, plan.room.kept, steps + draw)

  spare_is_in_room(plan, spare)
}

proof fn spare_is_apart(plan: Plan, spare: Int, job: Int) {
  spec gap = (steps_to_spare(plan, spare) - steps_to(plan, job)).abs()

  require 0 <= spare < plan.spares_that_fit(), 0 <= job < plan.jobs

  claim plan.spacing.value() <= gap <= plan.room.cycle.period.value() - plan.spacing.value()

  spare_is_in_room(plan, spare)
  if plan.blocks.find_where(block => block.first_job <= job < block.end_job) is some(index) {
    seed_in_block(plan, index, job)
  }
}

proof fn spares_are_apart(plan: Plan, spare: Int, other: Int) {
  spec gap = (steps_to_spare(plan, spare) - steps_to_spare(plan, other)).abs()

  require 0 <= spare < plan.spares_that_fit(), 0 <= other < plan.spares_that_fit()

  claim gap + plan.spacing.value() <= plan.room.cycle.period.value()
  claim spare == other or gap >= plan.spacing.value()

  spare_is_in_room(plan, spare)
}
