// Finds the parts of a cycle that kept jobs leave free, and how long a stretch new jobs can have.
part proofs/room

import big { Integer }
import ./cycles { Cycle, Factored }
import ./generator { Generator, Position }
import ./jobs { Usage }
import ./periods
import ./places { Place }
import ./whole

// Free values in a row, up to the one that the cycle's seed gives as its draw number `last`.
pub data Run { last: Integer, length: Integer, last_value: Integer }

// The values of a cycle that no kept job draws.
pub type Free =
  | whole_cycle
  // In the order that they're filled. There are none if kept jobs take everything.
  | runs(List<Run>)

pub type Room { pub readonly cycle: Cycle, pub readonly kept: List<Usage>, pub readonly free: Free }
  claim match @free {
    :whole_cycle => is_all_free(@cycle, @kept)
    :runs(runs) => not is_all_free(@cycle, @kept) and are_free_runs(@cycle, @kept, runs)
  }

// A kept job is in the way if it draws from this cycle. One on another cycle isn't.
pub fn Room.has_jobs_in_the_way(self) -> Bool {
  claim result == not is_all_free(@cycle, @kept)

  @free is not :whole_cycle
}

pub spec fn is_taken(cycle: Cycle, kept: [Usage], draw: Int) -> Bool {
  any job in kept { job.takes(cycle.draw(draw)) }
}

pub spec fn is_all_free(cycle: Cycle, kept: [Usage]) -> Bool {
  every at: Position {
    at.steps <= cycle.lead_in_draws() or not is_taken(cycle, kept, at.steps)
  }
}

// The draw just before the run.
pub spec fn Run.before(self) -> Int { @last.value() - @length.value() }

// The run is on the cycle, its values are free, and those on each side of it aren't.
pub spec fn is_free_run(cycle: Cycle, kept: [Usage], run: Run) -> Bool {
  cycle.lead_in_draws() < run.before() < run.last.value()
    and every draw in run.before() + 1..=run.last.value() { not is_taken(cycle, kept, draw) }
    and is_taken(cycle, kept, run.before())
    and is_taken(cycle, kept, run.last.value() + 1)
}

// The runs are separate parts of one lap.
pub spec fn are_apart(runs: [Run], period: Int) -> Bool {
  every index, run in runs {
    every other_index, other in runs {
      run.last.value() - other.before() <= period
        and (index == other_index
          or run.last.value() <= other.before()
          or other.last.value() <= run.before())
    }
  }
}

// Each free value of the cycle is in just one of the runs.
pub spec fn are_free_runs(cycle: Cycle, kept: [Usage], runs: [Run]) -> Bool {
  period = cycle.period.value()
  every run in runs { is_free_run(cycle, kept, run) }
    and are_apart(runs, period)
    and every at: Position {
      at.steps <= cycle.lead_in_draws()
        or is_taken(cycle, kept, at.steps)
        or is_in_a_run(runs, period, at.steps)
    }
}

pub spec fn is_in_a_run(runs: [Run], period: Int, draw: Int) -> Bool {
  period >= 1 and any run in runs {
    (run.last.value() - draw).floor_mod(period) < run.length.value()
  }
}

// There's room for this many separate stretches of this length.
pub spec fn Room.fits(self, jobs: Int, length: Int) -> Bool {
  :runs(runs) = @free else return jobs * length <= @cycle.period.value()
  length <= 0 or jobs <= runs.sum(run => run.length.value().floor_div(length))
}

// This kept job can't be located.
pub data Unchecked { job: Usage }

pub fn Room.new(factored: Factored, cycle: Cycle, kept: [Usage]) -> Room {
  proved require cycle.generator == factored.generator
  proved require every job in kept { job.cycle.generator == factored.generator }
  claim fails == any job in kept { not places.is_within_limit(job.cycle) }
  claim if fails Unchecked { job } { kept.has(job) and not places.is_within_limit(job.cycle) }
  claim if succeeds { result.cycle == cycle and result.kept == kept }

  if kept.is_empty() { return Room { cycle, kept, free: :whole_cycle } }
  located = places.locate(factored, kept.map(job => job.cycle) + [cycle])
  var arcs = List<Arc>()
  for index, job in kept {
    invariant are_arcs_of(cycle, kept[..index], arcs)

    place = located[index] else fail Unchecked { job }
    found = arc_on(cycle, located[kept.size], job, place)
    proof arc_is_exact(cycle, kept, located, index, place, found)
    if found is some(arc) { arcs.push(arc) }
  }

  if arcs.is_empty() { return Room { cycle, kept, free: :whole_cycle } }
  arcs.sort_with((left, right) => whole.is_less(left.start, right.start))
  var runs = runs_between(cycle, arcs)
  proof gaps_are_free(cycle, kept, arcs, runs)

  // The longest comes first, and of equal runs, the one whose last value is smaller.
  runs.sort_with((left, right) => {
    (right.length.compare(left.length), left.last_value.compare(right.last_value)) < (0, 0)
  })

  Room { cycle, kept, free: :runs(runs) }
}

// A kept job draws what the cycle's seed gives as its draws in `start..end`. Arcs start in that
// seed's second lap, so that a run that comes before them is still on the cycle.
data Arc { start: Integer, end: Integer }

// Returns none if the job draws nothing from this cycle.
fn arc_on(cycle: Cycle, cycle_place: Place?, job: Usage, place: Place) -> Arc? {
  claim is_arc_for(cycle, cycle_place, job, place, result)

  origin = try cycle_place
  length = job.draws.sub_int(job.cycle.lead_in_draws())
  if origin.landmark != place.landmark or whole.is_less(length, whole.of(1)) { return none }
  second_lap = cycle.period.add_int(cycle.lead_in_draws() + 1)
  start = second_lap.add(whole.remainder(place.position.sub(origin.position), cycle.period))
  Arc { start, end: start.add(length) }
}

fn runs_between(cycle: Cycle, arcs: [Arc]) -> List<Run> {
  proved require arcs.size >= 1, every arc in arcs { is_in_second_lap(cycle, arc) }
  proved require every later, arc in arcs {
    every earlier in 0..later { arcs[earlier].start.value() <= arc.start.value() }
  }

  claim every run in result { is_gap(cycle, arcs, run) }
  claim are_apart(result, cycle.period.value())
  claim every at: Position {
    is_covered(cycle, arcs, at.steps) or is_in_a_run(result, cycle.period.value(), at.steps)
  }

  // The lap before has the same arcs, and they may reach into this one.
  furthest = furthest_end(arcs)
  var runs = List<Run>(), reach = furthest.sub(cycle.period)
  spec low = reach.value()
  for done, arc in arcs {
    invariant low <= reach.value() <= furthest.value()
      and is_covered(cycle, arcs, reach.value() - 1)
    invariant every run in runs {
      is_gap(cycle, arcs, run) and low - 1 <= run.before() and run.last.value() < reach.value()
    }

    invariant is_swept(cycle, arcs, runs, low, reach.value())

    if whole.is_less(reach, arc.start) {
      proof gap_is_uncovered(cycle, arcs, done, reach.value())
      last = arc.start.sub_int(1)
      runs.push(Run {
        last,
        length: arc.start.sub(reach),
        last_value: cycle.generator.jump(cycle.seed, last),
      })
    }

    proof arc_is_covered(cycle, arcs, done)
    reach = whole.greater(reach, arc.end)
  }

  proof one_lap_is_enough(cycle, arcs, runs, low)
  runs
}

fn furthest_end(arcs: [Arc]) -> Integer {
  proved require arcs.size >= 1
  claim every arc in arcs { arc.end.value() <= result.value() }
  claim any arc in arcs { arc.end.value() == result.value() }

  var furthest = arcs[0].end
  for arc in arcs { furthest = whole.greater(furthest, arc.end) }
  furthest
}

// How many of the cycle's values no kept job draws.
pub fn Room.free_values(self) -> Integer {
  :runs(runs) = @free else return @cycle.period
  stretches_in(runs, whole.of(1))
}

// The greatest length of which this many stretches fit, or 0 if none does.
pub fn Room.share(self, jobs: Int) -> Integer {
  proved require jobs >= 1
  claim result.value() >= 0 and @fits(jobs, result.value()) and not @fits(jobs, result.value() + 1)

  :runs(runs) = @free else return whole.quotient(@cycle.period, whole.of(jobs))
  var fits = whole.of(0), too_long = @cycle.period.add_int(1)
  while whole.is_less(fits.add_int(1), too_long) {
    invariant 0 <= fits.value() < too_long.value()
    invariant @fits(jobs, fits.value()) and not @fits(jobs, too_long.value())

    middle = whole.quotient(fits.add(too_long), whole.of(2))
    if whole.is_less(stretches_in(runs, middle), whole.of(jobs)) {
      too_long = middle
    } else {
      fits = middle
    }
  }

  fits
}

fn stretches_in(runs: [Run], length: Integer) -> Integer {
  proved require length.value() >= 1
  claim result.value() == runs.sum(run => run.length.value().floor_div(length.value()))

  var count = whole.of(0)
  for run in runs { count = count.add(whole.quotient(run.length, length)) }
  count
}
