// The jobs that use the generator today. One is a `Job` when it's read, which is before the slow
// work of factoring. If it has a count, it becomes a `Usage` once its cycle is known.
import big { Integer }
import ./cycles { Cycle }
import ./generator { Generator }

// A job as the operator listed it. Its seed may be above the modulus, and it may have no count.
pub data Job { name: Text, seed: Integer, draws: Integer? }

// The values that a job uses up, which are the first `draws` after its cycle's seed.
pub data Usage { name: Text, cycle: Cycle, draws: Integer }

// Returns none if the job has no count.
pub fn Job.usage(self, take cycle: Cycle) -> Usage? {
  Usage { name: @name, cycle, draws: try @draws }
}

// This is the cycle of the job's own seed.
pub spec fn Job.leads_to(self, cycle: Cycle) -> Bool {
  cycle.seed.value() == @seed.value().floor_mod(cycle.generator.modulus.value())
}

// This has the job's own name, seed and count.
pub spec fn Usage.is_of(self, job: Job, generator: Generator) -> Bool {
  @cycle.generator == generator
    and @name == job.name
    and job.leads_to(@cycle)
    and @draws == job.draws
}

// The job draws this value within its count.
pub spec fn Usage.takes(self, value: Int) -> Bool {
  any draw in 1..=@draws.value() { @cycle.draw(draw) == value }
}
