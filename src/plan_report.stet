// Puts a plan of stretches, or its refusal, into words.
import big { Integer }
import ./numbers { with_commas }
import ./room { Room }
import ./stretches { Plan }
import ./whole

const jobs_per_piece = 4096

// Passes on the text a piece at a time, so that memory doesn't grow with the number of jobs.
pub fn write<E>(plan: Plan, add: fn([u8]) fails E) {
  width = max("job".size, "{plan.jobs}".size)
  add("Generator: {plan.room.cycle.generator.formula()}\n")
  add("Cycle: {with_commas(plan.room.cycle.period)}, from seed {plan.room.cycle.seed}\n")
  if not plan.room.kept.is_empty() {
    add("Free of kept jobs: {with_commas(plan.room.free_values())}\n")
  }

  add("Draws asked for each job: {with_commas(plan.draws)}\n")
  add("Draws that are safe for each job: {with_commas(plan.spacing)}\n")
  if plan.draws_to_avoid_crowding() is some(fewer) {
    add("CROWDED: the jobs may draw related values in step. To avoid it, keep --draws to {fewer}\n")
  }

  add("\n{"job".pad_start(width)}  seed\n")
  for first in 0..plan.jobs by jobs_per_piece {
    for index, seed in plan.seeds(first, first + min(jobs_per_piece, plan.jobs - first)) {
      add("{"{first + index + 1}".pad_start(width)}  {seed}\n")
    }
  }
}

pub fn refusal(room: Room, jobs: Int, draws: Integer) -> Text {
  proved require jobs >= 1

  cycle = room.cycle
  if room.runs is none {
    return "refused: the request needs {with_commas(draws.mul_int(jobs))} values, but the cycle from seed "
      + "{cycle.seed} has only {with_commas(cycle.period)}. "
      + (advice(room, jobs) else "There are more jobs than values")
  }

  "refused: kept jobs are in the way, and the request doesn't fit between them on the cycle "
    + "from seed {cycle.seed}. "
    + (advice(room, jobs) else "There's no room for even one draw each")
}

// Says how many draws would fit, if any would.
fn advice(room: Room, jobs: Int) -> Text? {
  proved require jobs >= 1

  most = room.share(jobs)
  if most.is_zero() { return none }
  fullest = stretches.plan(room, jobs, most) else panic("a share fits")
  roomier = fullest.draws_to_avoid_crowding().map(fewer => ", or {fewer} without crowding")
  "The most that --draws can be is {most}{roomier else ""}"
}
