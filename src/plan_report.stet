// Puts a plan of stretches, or its refusal, into words.
import big { Integer }
import ./cycles { Cycle }
import ./numbers { with_commas }
import ./stretches { Plan }
import ./whole

const jobs_per_piece = 4096

// Passes on the text a piece at a time, so that memory doesn't grow with the number of jobs.
pub fn write<E>(plan: Plan, add: fn([u8]) fails E) {
  width = max("job".size, "{plan.jobs}".size)
  add("Generator: {plan.cycle.generator.formula()}\n")
  add("Cycle: {with_commas(plan.cycle.period)}, from seed {plan.cycle.seed}\n")
  add("Draws asked for each job: {with_commas(plan.draws)}\n")
  add("Draws that are safe for each job: {with_commas(plan.spacing)}\n")
  if plan.draws_to_avoid_crowding() is some(fewer) {
    add("CROWDED: the jobs may draw related values in step. To avoid it, keep --draws to {fewer}\n")
  }

  add("\n{"job".pad_start(width)}  seed\n")
  for first in 0..plan.jobs by jobs_per_piece {
    for index, seed in plan.seeds(first, first + min(jobs_per_piece, plan.jobs - first)) {
      add("{"{first + index + 1}".pad_start(width)}  {seed}\n")
    }
  }
}

pub fn refusal(cycle: Cycle, jobs: Int, draws: Integer) -> Text {
  proved require jobs >= 1

  most = whole.quotient(cycle.period, whole.of(jobs))
  advice = if most.is_zero() {
    "There are more jobs than values"
  } else {
    fullest = stretches.plan(cycle, jobs, most) else panic("an equal share fits")
    roomier = fullest.draws_to_avoid_crowding().map(fewer => ", or {fewer} without crowding")
    "The most that --draws can be is {most}{roomier else ""}"
  }

  "refused: the request needs {with_commas(draws.mul_int(jobs))} values, but the cycle from seed "
    + "{cycle.seed} has only {with_commas(cycle.period)}. {advice}"
}
