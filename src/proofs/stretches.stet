part of stretches

spec fn Block.steps_to(self, stretch: Int, spacing: Int) -> Int {
  @edge.value() + spacing * if @goes_back { @first_job - stretch - 1 } else { stretch - @first_job }
}

// A stretch that comes after all of the jobs' belongs to the last block.
spec fn block_of(plan: Plan, stretch: Int) -> Int {
  plan.blocks.find_where(block => block.first_job <= stretch < block.end_job)
    else (plan.blocks.size - 1)
}

// How many steps a stretch's seed is after the cycle's.
spec fn steps_to(plan: Plan, stretch: Int) -> Int {
  block = plan.blocks.get(block_of(plan, stretch)) else return 0
  block.steps_to(stretch, plan.spacing.value())
}

// The last block ends where its spares do.
spec fn first_stretch_of(plan: Plan, index: Int) -> Int {
  first_job_of(plan.blocks, index)
    + if index == plan.blocks.size { plan.spares_that_fit() } else { 0 }
}

spec fn is_in_block(plan: Plan, index: Int, stretch: Int) -> Bool {
  0 <= index < plan.blocks.size
    and first_stretch_of(plan, index) <= stretch < first_stretch_of(plan, index + 1)
}

spec fn first_job_of(blocks: [Block], index: Int) -> Int {
  if 0 < index <= blocks.size { blocks[index - 1].end_job } else { 0 }
}

// The blocks have each of these jobs once.
spec fn are_in_order(blocks: [Block], jobs: Int) -> Bool {
  first_job_of(blocks, blocks.size) == jobs
    and every index, block in blocks {
      block.first_job == first_job_of(blocks, index)
        and 0 <= block.first_job <= block.end_job <= jobs
        and every earlier in 0..index { blocks[earlier].end_job <= block.first_job }
    }
    and every job in 0..jobs {
      any block in blocks { block.first_job <= job < block.end_job }
    }
}

spec fn fill_runs(blocks: [Block], runs: [Run], spacing: Int) -> Bool {
  blocks.size <= runs.size and every index, block in blocks {
    block.edge == runs[index].last
      and block.goes_back
      and (block.end_job - block.first_job) * spacing <= runs[index].length.value()
  }
}

spec fn is_layout(room: Room, jobs: Int, spacing: Int, blocks: [Block]) -> Bool {
  are_in_order(blocks, jobs)
    and every block in blocks { block.first_job < jobs }
    and match room.free {
      :runs(runs) => fill_runs(blocks, runs, spacing)
      :whole_cycle => blocks.size == 1
        and blocks[0].edge.value() == room.cycle.lead_in
        and not blocks[0].goes_back
        and jobs * spacing <= room.cycle.period.value()
    }
}

// The length of the run that the last block is in. With no kept job in the way, that's the cycle.
spec fn last_run_length(room: Room, blocks: [Block]) -> Int {
  :runs(runs) = room.free else return room.cycle.period.value()
  run = runs.get(blocks.size - 1) else return 0
  run.length.value()
}

// The last block's own jobs fit in its run.
proof fn spares_are_never_negative(plan: Plan) {
  claim plan.spares_that_fit() >= 0

  if plan.blocks.last() is some(block) {
    prove block.end_job == plan.jobs
    prove (plan.jobs - block.first_job) * plan.spacing.value()
      <= last_run_length(plan.room, plan.blocks)
  }
}

proof fn seed_in_block(plan: Plan, index: Int, stretch: Int) {
  spec steps = steps_to(plan, stretch)
  spec cycle = plan.room.cycle

  require is_in_block(plan, index, stretch)

  claim steps == plan.blocks[index].steps_to(stretch, plan.spacing.value())
    and steps >= cycle.lead_in
  claim match plan.room.free {
    :whole_cycle => steps + plan.spacing.value() <= cycle.lead_in + cycle.period.value()
    :runs(runs) => index < runs.size
      and runs[index].before() <= steps <= runs[index].last.value() - plan.spacing.value()
  }

  prove block_of(plan, stretch) == index

  // The block's stretches, up to the end of this one, fit in its run.
  filled = (stretch - plan.blocks[index].first_job + 1) * plan.spacing.value()
  if index == plan.blocks.size - 1 {
    prove filled <= last_run_length(plan.room, plan.blocks)
  } else {
    prove plan.room.free is :runs(runs) and filled <= runs[index].length.value()
  }
}

proof fn next_seed(plan: Plan, index: Int, stretch: Int) {
  spec cycle = plan.room.cycle
  spec stride = plan.spacing.value()
    * if plan.blocks.get(index) is some(block) and block.goes_back { -1 } else { 1 }

  require is_in_block(plan, index, stretch)

  claim cycle.generator.holds(plan.seed_of(stretch))
  claim if is_in_block(plan, index, stretch + 1) {
    cycle.generator.after(plan.seed_of(stretch), stride.floor_mod(cycle.period.value()))
      == plan.seed_of(stretch + 1)
  }

  if is_in_block(plan, index, stretch + 1) {
    period = cycle.period.value()
    steps = steps_to(plan, stretch)
    seed_in_block(plan, index, stretch)
    seed_in_block(plan, index, stretch + 1)
    prove steps_to(plan, stretch + 1) == steps + stride
    cycle.generator.steps_add(cycle.seed.value(), steps, stride.floor_mod(period))
    whole.division_is_unique(stride - stride.floor_mod(period), period, stride.floor_div(period), 0)
    cycle.draws_match(steps + stride.floor_mod(period), steps + stride)
  }
}

proof fn stretch_is_in_room(plan: Plan, stretch: Int, draw: Int) {
  spec cycle = plan.room.cycle
  spec steps = steps_to(plan, stretch)

  require plan.has(stretch), 1 <= draw <= plan.spacing.value()

  claim steps >= cycle.lead_in
    and cycle.generator.after(plan.seed_of(stretch), draw) == cycle.draw(steps + draw)
  claim not room.is_taken(cycle, plan.room.kept, steps + draw)

  seed_in_block(plan, block_of(plan, stretch), stretch)
}

// Two stretches are separate parts of one lap.
proof fn stretches_are_apart(plan: Plan, stretch: Int, other: Int) {
  spec gap = (steps_to(plan, stretch) - steps_to(plan, other)).abs()

  require plan.has(stretch), plan.has(other)

  claim gap + plan.spacing.value() <= plan.room.cycle.period.value()
  claim stretch == other or gap >= plan.spacing.value()

  seed_in_block(plan, block_of(plan, stretch), stretch)
  seed_in_block(plan, block_of(plan, other), other)
}

proof fn shorter_leaves_more(longer: Plan, shorter: Plan) {
  require shorter.room == longer.room, shorter.jobs == longer.jobs, shorter.blocks == longer.blocks
  require shorter.spacing.value() <= longer.spacing.value()
  claim shorter.spares_that_fit() >= longer.spares_that_fit()

  length = last_run_length(longer.room, longer.blocks)
  prove length.floor_div(shorter.spacing.value()) >= length.floor_div(longer.spacing.value())
}
