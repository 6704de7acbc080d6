// Answers a request for seeds, with a plan or with the reason that there's none.
import big { Integer }
import ./cycles { Cycle, Factored }
import ./extremes
import ./generator { Generator }
import ./jobs { Job, Usage }
import ./overlaps { Overlap }
import ./places
import ./room { Room }
import ./stretches { Plan }

// `jobs` new jobs want `draws` values each, on the cycle of `seed`, or else on the longest one.
pub data Request { jobs: Int, draws: Integer, seed: Integer?, spares: Int, kept: List<Job> }

pub type Answer = granted(Grant) | refused(Refusal)

// The overlaps refer to the plan's own kept jobs.
pub type Grant {
  pub readonly plan: Plan,
  pub readonly spares: Int,
  pub readonly kept_overlaps: List<Overlap>,
}
  claim @spares <= @plan.spares_that_fit()

  // Each kept job's warning is the one that a report of the kept jobs would give.
  claim overlaps.are_overlaps_of(@plan.room.kept, @kept_overlaps)

  // A plan that gives no warning has no kept jobs that share a value.
  claim if @kept_overlaps.is_empty() { overlaps.are_apart(@plan.room.kept) }

pub type Refusal =
  | unchecked(Usage)  // This kept job can't be checked.
  | jobs_dont_fit(Room)
  | spares_dont_fit(Plan)

pub fn answer(generator: Generator, request: Request) -> Answer {
  proved require request.is_valid()
  claim match result {
    :granted(grant) => grant.answers(generator, request)
    :refused(refusal) => refusal.is_justified(generator, request)
  }

  // The plan is the one that the jobs alone would get, so spares change no seed or safe draws.
  claim if result is :granted(grant) {
    stretches.plan(grant.plan.room, request.jobs, request.draws) == grant.plan
  }

  factored = Factored.new(generator)
  cycle = if request.seed is some(seed) { factored.cycle(seed) } else { extremes.longest(factored) }
  room = Room.new(factored, cycle, usages_of(factored, request.kept)) catch e {
    return :refused(:unchecked(e.job))
  }

  plan =
    stretches.plan(room, request.jobs, request.draws) else return :refused(:jobs_dont_fit(room))
  if not plan.has_room_for(request.spares) { return :refused(:spares_dont_fit(plan)) }
  kept_overlaps = overlaps.among(factored, room.kept)
  :granted(Grant { plan, spares: request.spares, kept_overlaps })
}

fn usages_of(factored: Factored, kept: [Job]) -> List<Usage> {
  proved require every job in kept { job.draws is not none }
  claim result.size == kept.size
  claim every index, usage in result { usage.is_of(kept[index], factored.generator) }

  kept.map(job => job.usage(factored.cycle(job.seed)) else panic("a kept job has a count"))
}

pub spec fn Request.is_valid(self) -> Bool {
  @jobs >= 1
    and @draws.value() >= 1
    and @spares >= 0
    and every job in @kept { job.draws is not none }
}

pub spec fn Grant.answers(self, generator: Generator, request: Request) -> Bool {
  is_plan_for(generator, request, @plan) and @spares == request.spares
}

// A request that fits is never refused, unless a kept job can't be checked. With no seed and no
// kept jobs, that's one that fits any cycle at all.
pub spec fn Refusal.is_justified(self, generator: Generator, request: Request) -> Bool {
  match self {
    :unchecked(kept) => not places.is_within_limit(kept.cycle)
      and any job in request.kept { kept.is_of(job, generator) }
    :jobs_dont_fit(room) =>
      is_room_for(generator, request, room) and not room.fits(request.jobs, request.draws.value())
    :spares_dont_fit(plan) =>
      is_plan_for(generator, request, plan) and request.spares > plan.spares_that_fit()
  }
}

spec fn is_plan_for(generator: Generator, request: Request, plan: Plan) -> Bool {
  is_room_for(generator, request, plan.room)
    and plan.jobs == request.jobs
    and plan.draws == request.draws
}

// The room is on the cycle that was asked for, and avoids each kept job by its own seed and count.
spec fn is_room_for(generator: Generator, request: Request, room: Room) -> Bool {
  is_cycle_for(generator, request, room.cycle)
    and room.kept.size == request.kept.size
    and every index, kept in room.kept {
      kept.is_of(request.kept[index], generator) and places.is_within_limit(kept.cycle)
    }
}

spec fn is_cycle_for(generator: Generator, request: Request, cycle: Cycle) -> Bool {
  cycle.generator == generator
    and if request.seed is some(seed) {
      cycle.seed.value() == seed.value().floor_mod(generator.modulus.value())
    } else {
      extremes.is_longest(cycle)
    }
}
