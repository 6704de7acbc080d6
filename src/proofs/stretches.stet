part of stretches

proof fn next_seed(plan: Plan, job: Int) {
  require job >= 0
  claim plan.room.cycle.generator.holds(plan.seed_of(job))
  claim plan.room.cycle.generator.after(plan.seed_of(job), plan.spacing.value())
    == plan.seed_of(job + 1)

  start = plan.room.cycle.lead_in + job * plan.spacing.value()
  plan.room.cycle.generator.steps_add(plan.room.cycle.seed.value(), start, plan.spacing.value())
}

proof fn later_draw_differs(plan: Plan, job: Int, draw: Int, other: Int, other_draw: Int) {
  require 0 <= job <= other < plan.jobs, job < other or draw < other_draw
  require 1 <= draw <= plan.spacing.value(), 1 <= other_draw <= plan.spacing.value()
  claim plan.room.cycle.generator.after(plan.seed_of(job), draw)
    != plan.room.cycle.generator.after(plan.seed_of(other), other_draw)

  (cycle, spacing) = (plan.room.cycle, plan.spacing.value())
  (start, other_start) = (cycle.lead_in + job * spacing, cycle.lead_in + other * spacing)
  cycle.generator.steps_add(cycle.seed.value(), start, draw)
  cycle.generator.steps_add(cycle.seed.value(), other_start, other_draw)

  // Both draws are in the cycle's first lap, where no value repeats.
  prove cycle.lead_in
    < start + draw
    < other_start + other_draw
    <= cycle.lead_in + cycle.period.value()
}
