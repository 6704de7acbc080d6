// Puts a plan of stretches, or its refusal, into words.
import ./numbers { with_commas }
import ./overlaps { Overlap }
import ./planning { Grant, Refusal, Request }
import ./room { Room }
import ./stretches { Plan }
import ./whole

const seeds_per_piece = 4096

// Passes on the text a piece at a time, so that memory doesn't grow with the number of seeds.
pub fn write<E>(grant: Grant, add: fn([u8]) fails E) {
  (plan, kept) = (grant.plan, grant.plan.room.kept)
  add("Generator: {plan.room.cycle.generator.formula()}\n")
  add("Cycle: {with_commas(plan.room.cycle.period)}, from seed {plan.room.cycle.seed}\n")
  if not kept.is_empty() {
    add("Free of kept jobs: {with_commas(plan.room.free_values())}\n")
  }

  add("Draws asked for each job: {with_commas(plan.draws)}\n")
  add("Draws that are safe for each job: {with_commas(plan.spacing)}\n")
  if plan.draws_to_avoid_crowding() is some(fewer) {
    add("CROWDED: the jobs may draw related values in step. To avoid it, keep --draws to {fewer}\n")
  }

  for Overlap { job, shared } in grant.kept_overlaps {
    add(
      "KEPT JOBS OVERLAP: draw {with_commas(shared.draw)} of {kept[job].name} "
        + "is draw {with_commas(shared.other_draw)} of {kept[shared.other].name}\n"
    )
  }

  write_table("job", plan, 0, plan.jobs, add)
  if grant.spares > 0 { write_table("spare", plan, plan.jobs, grant.spares, add) }
}

// Lists the seeds of `rows` stretches, and numbers them from 1.
fn write_table<E>(heading: Str, plan: Plan, first_stretch: i128, rows: Int, add: fn([u8]) fails E) {
  width = max(heading.size, "{rows}".size)
  add("\n{heading.pad_start(width)}  seed\n")
  for done in 0..rows by seeds_per_piece {
    first = first_stretch + done
    for index, seed in plan.seeds(first, first + min(seeds_per_piece, rows - done)) {
      add("{"{done + index + 1}".pad_start(width)}  {seed}\n")
    }
  }
}

pub fn explain(refusal: Refusal, request: Request) -> Text {
  proved require request.jobs >= 1

  reason = match refusal {
    :unchecked(job) => "can't check {job.name}, since its period has a prime factor above 10^13"
    :jobs_dont_fit(room) => why_jobs_dont_fit(room, request)
    :spares_dont_fit(plan) => why_spares_dont_fit(plan)
  }

  "refused: {reason}"
}

fn why_spares_dont_fit(plan: Plan) -> Text {
  owner = if plan.room.has_jobs_in_the_way() { "a kept job" } else { "job 1" }
  most = plan.most_spares()
  "spare {most.add_int(1)} would draw the same values as {owner}. "
    + "The most that --spare can be is {most}"
}

fn why_jobs_dont_fit(room: Room, request: Request) -> Text {
  proved require request.jobs >= 1

  (cycle, jobs, spares) = (room.cycle, request.jobs, request.spares)
  if room.has_jobs_in_the_way() {
    return "kept jobs are in the way, and the request doesn't fit between them on the cycle "
      + "from seed {cycle.seed}. "
      + (advice(room, jobs, spares) else "There's no room for even one draw each")
  }

  "the request needs {with_commas(request.draws.mul_int(jobs))} values, but the cycle from seed "
    + "{cycle.seed} has only {with_commas(cycle.period)}. "
    + (advice(room, jobs, spares) else "There are more jobs than values")
}

// Says how many draws would fit, if any would.
fn advice(room: Room, jobs: Int, spares: Int) -> Text? {
  proved require jobs >= 1

  most = room.share(jobs)
  if most.is_zero() { return none }
  fullest = stretches.plan(room, jobs, most) else panic("a share fits")
  text = "The most that --draws can be is {most}"
  fewer = fullest.draws_to_avoid_crowding() else return text + spare_limit(fullest, spares)
  roomy = stretches.plan(room, jobs, fewer) else panic("fewer draws fit too")
  "{text}, or {fewer} without crowding{spare_limit(fullest, spares)}{spare_limit(roomy, spares)}"
}

// Warns if taking the advice would only lead to a refusal of the spares.
fn spare_limit(advised: Plan, spares: Int) -> Text {
  if advised.has_room_for(spares) { return "" }
  ". With --draws {advised.draws}, the most that --spare can be is {advised.most_spares()}"
}
