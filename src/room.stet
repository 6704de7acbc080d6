// Finds the parts of a cycle that kept jobs leave free, and how long a stretch new jobs can have.
import big { Integer }
import ./cycles { Cycle, Factored, Usage }
import ./places
import ./whole

// Free values in a row, up to the one that the cycle's seed gives as its draw number `last`.
pub data Run { last: Integer, length: Integer }

pub type Room {
  pub readonly cycle: Cycle,
  pub readonly kept: List<Usage>,

  // These are in the order that they're filled. It's none if no kept job draws from the cycle.
  pub readonly runs: List<Run>?,
}

// There's room for this many separate stretches of this length.
pub spec fn Room.fits(self, jobs: Int, length: Int) -> Bool {
  runs = @runs else return jobs * length <= @cycle.period.value()
  length <= 0 or jobs <= runs.sum(run => run.length.value().floor_div(length))
}

// The kept job at this index can't be located.
pub data Unchecked { job: Int }

pub fn Room.new(factored: Factored, cycle: Cycle, kept: [Usage]) -> Room {
  proved require cycle.generator == factored.generator
  proved require every job in kept { job.cycle.generator == factored.generator }

  if kept.is_empty() { return Room { cycle, kept, runs: none } }
  located = places.locate(factored, kept.map(job => job.cycle) + [cycle])
  var arcs = List<Arc>()
  for index, job in kept {
    place = located[index] else fail Unchecked { job: index }
    length = job.draws.sub_int(job.cycle.lead_in_draws())
    if located[kept.size] is some(own)
        and own.landmark == place.landmark
        and whole.is_less(whole.of(0), length) {
      start = whole.remainder(place.position.sub(own.position), cycle.period)
      arcs.push(Arc { start, end: start.add(length) })
    }
  }

  if arcs.is_empty() { return Room { cycle, kept, runs: none } }
  arcs.sort_with((left, right) => whole.is_less(left.start, right.start))
  Room { cycle, kept, runs: in_filling_order(cycle, runs_between(cycle, arcs)) }
}

// What a kept job draws, counted from the first draw that the cycle's seed makes on it. An arc
// starts within the first lap, and may go on into others.
data Arc { start: Integer, end: Integer }

// The arcs are in the order of their starts.
fn runs_between(cycle: Cycle, arcs: [Arc]) -> List<Run> {
  // The lap before this one has the same arcs, and they may reach into it.
  var reach = arcs[0].end
  for arc in arcs { reach = whole.greater(reach, arc.end) }
  reach = reach.sub(cycle.period)

  // The first run may begin in that lap too, so the draws are numbered a lap later.
  before_lap = cycle.period.add_int(cycle.lead_in_draws())
  var runs = List<Run>()
  for arc in arcs {
    if whole.is_less(reach, arc.start) {
      runs.push(Run { last: before_lap.add(arc.start), length: arc.start.sub(reach) })
    }

    reach = whole.greater(reach, arc.end)
  }

  runs
}

// The longest comes first, and of equal runs, the one whose last value is smaller.
fn in_filling_order(cycle: Cycle, runs: [Run]) -> List<Run> {
  var ranked = runs.map(run => (run, cycle.generator.jump(cycle.seed, run.last)))
  ranked.sort_with(((left, left_value), (right, right_value)) => {
    (right.length.compare(left.length), left_value.compare(right_value)) < (0, 0)
  })

  ranked.map(((run, _)) => run)
}

// How many of the cycle's values no kept job draws.
pub fn Room.free_values(self) -> Integer {
  runs = @runs else return @cycle.period
  stretches_in(runs, whole.of(1))
}

// The greatest length of which this many stretches fit, or 0 if none does.
pub fn Room.share(self, jobs: Int) -> Integer {
  proved require jobs >= 1

  runs = @runs else return whole.quotient(@cycle.period, whole.of(jobs))
  var fits = whole.of(0), too_long = @cycle.period.add_int(1)
  while whole.is_less(fits.add_int(1), too_long) {
    middle = whole.quotient(fits.add(too_long), whole.of(2))
    if whole.is_less(stretches_in(runs, middle), whole.of(jobs)) {
      too_long = middle
    } else {
      fits = middle
    }
  }

  fits
}

fn stretches_in(runs: [Run], length: Integer) -> Integer {
  var count = whole.of(0)
  for run in runs { count = count.add(whole.quotient(run.length, length)) }
  count
}
