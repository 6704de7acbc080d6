// Finds where jobs draw the same values.
//
// Each value gets an address, so that a job's draws become a few spans on one line of numbers. A
// cycle's values have consecutive addresses from its landmark on, and a value in a lead-in has one
// apart from any other.
import big { Integer }
import ./cycles { Factored, Usage }
import ./places { Place }
import ./whole

// A job's `draw` has the same value as another job's `other_draw`. Jobs are numbered from 0.
pub data Shared { draw: Integer, other: Int, other_draw: Integer }

pub data Finding {
  safe_draws: Integer,  // The most that the job could make with no value repeated or shared.
  overlap: Shared?,     // The first value that it shares, if that's within its own count.
}

// Gives each job's finding, or none if it can't be checked.
pub fn find(factored: Factored, jobs: [Usage]) -> List<Finding?> {
  proved require every job in jobs { job.cycle.generator == factored.generator }

  located = places.locate(factored, jobs.map(job => job.cycle))
  var spans = List<Span>()
  for index, job in jobs {
    if located[index] is some(place) { spans.append(spans_of(index, job, place)) }
  }

  spans.sort_with((left, right) => whole.is_less(left.start, right.start))
  firsts = first_shared(spans, jobs.size)
  List.filled_by(jobs.size, index => located[index].map(_ => finding(jobs[index], firsts[index])))
}

fn finding(job: Usage, first: Shared?) -> Finding {
  shared = first else return Finding { safe_draws: job.cycle.fresh_draws(), overlap: none }
  Finding {
    safe_draws: shared.draw.sub_int(1),
    overlap: if whole.is_less(job.draws, shared.draw) { none } else { shared },
  }
}

// A job could draw the addresses in `start..end`, and those before `drawn_end` are within its
// count.
data Span { job: Int, first_draw: Integer, start: Integer, drawn_end: Integer, end: Integer }

fn Span.draw_at(self, address: Integer) -> Integer { @first_draw.add(address.sub(@start)) }

// Returns the spans for all that a job could draw before it repeats.
fn spans_of(index: Int, job: Usage, place: Place) -> List<Span> {
  (cycle, generator) = (job.cycle, job.cycle.generator)
  var spans = List<Span>(), value = cycle.seed
  for draw in 1..cycle.lead_in_draws() + 1 {
    value = generator.next(value)
    spans.push(span(index, job, whole.of(draw), value.mul(generator.modulus), whole.of(1)))
  }

  // It goes on to the end of the cycle's addresses, and then from their start.
  origin = place.landmark.mul(generator.modulus)
  entry = whole.of(cycle.lead_in_draws() + 1)
  to_end = cycle.period.sub(place.position)
  spans.push(span(index, job, entry, origin.add(place.position), to_end))
  if not place.position.is_zero() {
    spans.push(span(index, job, entry.add(to_end), origin, place.position))
  }

  spans
}

fn span(index: Int, job: Usage, first_draw: Integer, start: Integer, size: Integer) -> Span {
  draws_left = job.draws.sub(first_draw).add_int(1)
  drawn = if whole.is_less(draws_left, size) { draws_left } else { copy size }
  Span { job: index, first_draw, start, drawn_end: start.add(drawn), end: start.add(size) }
}

// Gives each job's first draw of a value that another draws. The spans are in the order of their
// starts, and then of their jobs. So of those before a span, it's enough to try the earliest job's
// that reaches it, and of those after, the first that's drawn at all.
fn first_shared(spans: [Span], jobs: Size) -> List<Shared?> {
  var firsts = List<Shared?>.filled(jobs, none), passed = Heap<Int>(), ahead = 0
  for index, own in spans {
    while passed.peek() is some(top) and not whole.is_less(own.start, spans[top].drawn_end) {
      passed.pop((left, right) => spans[left].job < spans[right].job)
    }

    if passed.peek() is some(top) { keep_first(edit firsts[own.job], own, spans[top], own.start) }
    passed.push(index, (left, right) => spans[left].job < spans[right].job)

    ahead = max(ahead, index + 1)
    while spans.get(ahead) is some(next) and not whole.is_less(next.start, next.drawn_end) {
      ahead += 1
    }

    if spans.get(ahead) is some(next) and whole.is_less(next.start, own.end) {
      keep_first(edit firsts[own.job], own, next, next.start)
    }
  }

  firsts
}

// Keeps the earlier draw, and for the same draw, the job that's listed first.
fn keep_first(edit first: Shared?, own: Span, other: Span, address: Integer) {
  draw = own.draw_at(address)
  if first is some(kept) and (kept.draw.compare(draw), kept.other) < (0, other.job) { return }
  first = Shared { draw, other: other.job, other_draw: other.draw_at(address) }
}
