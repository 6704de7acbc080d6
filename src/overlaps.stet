// Finds where jobs draw the same values.
//
// Each value gets an address, so that a job's draws become a few spans on one line of numbers. A
// cycle's values have consecutive addresses from its landmark on, and a value in a lead-in has a
// negative one of its own.
part proofs/overlaps

import big { Integer }
import ./cycles { Cycle, Factored }
import ./generator { Generator }
import ./jobs { Usage }
import ./places { Place }
import ./whole

// A job's `draw` has the same value as another job's `other_draw`. Jobs are numbered from 0.
pub data Shared { draw: Integer, other: Int, other_draw: Integer }

pub data Finding {
  safe_draws: Integer,  // The most that the job could make with no value repeated or shared.
  overlap: Shared?,     // The first value that it shares, if that's within its own count.
}

// Another job draws the value of this draw, within that job's count.
spec fn is_shared(jobs: [Usage], own: Int, draw: Int) -> Bool {
  0 <= own < jobs.size
    and any other, job in jobs { other != own and job.takes(jobs[own].cycle.draw(draw)) }
}

// How many draws a job makes before it repeats itself.
spec fn fresh(job: Usage) -> Int { job.cycle.lead_in_draws() + job.cycle.period.value() }

// No safe draw is repeated or shared, and the very next one is.
spec fn are_safe_draws(jobs: [Usage], own: Int, safe: Int) -> Bool {
  0 <= own < jobs.size
    and 0 <= safe <= fresh(jobs[own])
    and every draw in 1..=safe { not is_shared(jobs, own, draw) }
    and (safe == fresh(jobs[own]) or is_shared(jobs, own, safe + 1))
}

// The job's draw has the value of the other job's, which is that job's first draw of it, and is
// within its count.
spec fn is_same_value(jobs: [Usage], own: Int, shared: Shared) -> Bool {
  if not (0 <= own < jobs.size and 0 <= shared.other < jobs.size) { return false }
  (other, other_draw) = (jobs[shared.other], shared.other_draw.value())
  shared.other != own
    and 1 <= other_draw <= min(other.draws.value(), fresh(other))
    and other.cycle.draw(other_draw) == jobs[own].cycle.draw(shared.draw.value())
}

// Of the job's draws up to `last`, this is the first that's shared, or none if none is. It names
// the earliest-listed other job that draws the value.
pub spec fn is_first_overlap(jobs: [Usage], own: Int, last: Int, overlap: Shared?) -> Bool {
  if not (0 <= own < jobs.size) { return false }
  shared = overlap else return every draw in 1..=last { not is_shared(jobs, own, draw) }
  value = jobs[own].cycle.draw(shared.draw.value())
  1 <= shared.draw.value() <= last
    and is_same_value(jobs, own, shared)
    and every draw in 1..shared.draw.value() { not is_shared(jobs, own, draw) }
    and every earlier in 0..shared.other { earlier == own or not jobs[earlier].takes(value) }
}

// The one that's reported is the first overlap within the job's own count.
pub spec fn is_overlap_in_count(jobs: [Usage], own: Int, overlap: Shared?) -> Bool {
  0 <= own < jobs.size and is_first_overlap(jobs, own, jobs[own].draws.value(), overlap)
}

pub spec fn is_exact(jobs: [Usage], own: Int, finding: Finding) -> Bool {
  safe = finding.safe_draws.value()
  are_safe_draws(jobs, own, safe)
    and is_overlap_in_count(jobs, own, finding.overlap)
    and if finding.overlap is some(shared) { shared.draw.value() == safe + 1 }
}

// No two of the jobs draw the same value within their counts.
pub spec fn are_apart(jobs: [Usage]) -> Bool {
  every own, job in jobs {
    every draw in 1..=job.draws.value() { not is_shared(jobs, own, draw) }
  }
}

// Gives each job's finding, or none if it can't be checked.
pub fn find(factored: Factored, jobs: [Usage]) -> List<Finding?> {
  proved require every job in jobs { job.cycle.generator == factored.generator }
  claim result.size == jobs.size
  claim every own, found in result {
    (found is not none) == places.is_within_limit(jobs[own].cycle)
      and if found is some(finding) { is_exact(jobs, own, finding) }
  }

  located = places.locate(factored, jobs.map(job => job.cycle))
  spans = sorted_spans(jobs, located)
  firsts = first_shared(spans, jobs.size)
  var findings = List<Finding?>()
  for own, first in firsts {
    proof first_is_exact(factored.generator, jobs, located, spans, firsts, own)
    findings.push(if located[own] is none { none } else { finding_for(jobs, own, first) })
  }

  findings
}

// The first value that this job shares.
pub data Overlap { job: Int, shared: Shared }

// Each job that shares a value is listed once, in order, with its first overlap.
pub spec fn are_overlaps_of(jobs: [Usage], listed: [Overlap]) -> Bool {
  every overlap in listed { is_overlap_in_count(jobs, overlap.job, overlap.shared) }
    and every later in 1..listed.size { listed[later - 1].job < listed[later].job }
    and every own in 0..jobs.size {
      is_overlap_in_count(jobs, own, none) or any overlap in listed { overlap.job == own }
    }
}

// Lists just the overlaps, for jobs that can all be checked.
pub fn among(factored: Factored, jobs: [Usage]) -> List<Overlap> {
  proved require every job in jobs {
    job.cycle.generator == factored.generator and places.is_within_limit(job.cycle)
  }

  claim are_overlaps_of(jobs, result)

  // One job has none to overlap, so it isn't worth locating.
  if jobs.size == 1 { return [] }
  var listed = List<Overlap>()
  for job, found in find(factored, jobs) {
    invariant every overlap in listed {
      overlap.job < job and is_overlap_in_count(jobs, overlap.job, overlap.shared)
    }

    invariant every own in 0..job {
      is_overlap_in_count(jobs, own, none) or any overlap in listed { overlap.job == own }
    }

    finding = found else panic("each job can be checked")
    if finding.overlap is some(shared) { listed.push(Overlap { job, shared }) }
  }

  listed
}

// `first` may come after the job's count, where it only limits the safe draws.
fn finding_for(jobs: [Usage], own: Int, first: Shared?) -> Finding {
  proved require 0 <= own < jobs.size, is_first_overlap(jobs, own, fresh(jobs[own]), first)
  claim is_exact(jobs, own, result)

  proof shares_nothing_later(jobs, own)
  job = jobs[own]
  shared = first else return Finding { safe_draws: job.cycle.fresh_draws(), overlap: none }
  Finding {
    safe_draws: shared.draw.sub_int(1),
    overlap: if whole.is_less(job.draws, shared.draw) { none } else { shared },
  }
}

// A job could draw the addresses in `start..end`, and those before `drawn_end` are within its
// count.
data Span { job: Int, first_draw: Integer, start: Integer, drawn_end: Integer, end: Integer }

fn Span.draw_at(self, address: Integer) -> Integer { @first_draw.add(address.sub(@start)) }

fn sorted_spans(jobs: [Usage], located: [Place?]) -> List<Span> {
  proved require located.size == jobs.size
  proved require every index, job in jobs {
    if located[index] is some(place) { 0 <= place.position.value() < job.cycle.period.value() }
  }

  claim are_spans_of(jobs, located, result, jobs.size) and are_in_order(result)

  var spans = List<Span>()
  for index, job in jobs {
    invariant are_spans_of(jobs, located, spans, index)

    if located[index] is some(place) { spans.append(spans_of(index, job, place)) }
  }

  spans.sort_with((left, right) => (left.start.compare(right.start), left.job) < (0, right.job))
  spans
}

// Returns the spans for all that a job could draw before it repeats.
fn spans_of(index: Int, job: Usage, place: Place) -> List<Span> {
  proved require 0 <= place.position.value() < job.cycle.period.value()
  claim every span in result { span.job == index and is_span_of(job, place, span) }
  claim every draw in 1..=fresh(job) { has_draw(result, index, draw) }

  (cycle, generator) = (job.cycle, job.cycle.generator)
  var spans = List<Span>(), value = cycle.seed
  for draw in 1..cycle.lead_in_draws() + 1 {
    invariant value.value() == cycle.draw(draw - 1)
    invariant every span in spans { span.job == index and is_span_of(job, place, span) }
    invariant every earlier in 1..draw { has_draw(spans, index, earlier) }

    value = generator.next(value)
    spans.push(Span.new(index, job, whole.of(draw), value.neg().sub_int(1), whole.of(1)))
  }

  // It goes on to the end of the cycle's addresses, and then from their start.
  origin = place.landmark.mul(generator.modulus)
  entry = whole.of(cycle.lead_in_draws() + 1)
  to_end = cycle.period.sub(place.position)
  spans.push(Span.new(index, job, entry, origin.add(place.position), to_end))
  if not place.position.is_zero() {
    spans.push(Span.new(index, job, entry.add(to_end), origin, place.position))
  }

  spans
}

fn Span.new(index: Int, job: Usage, first_draw: Integer, start: Integer, size: Integer) -> Span {
  draws_left = job.draws.sub(first_draw).add_int(1)
  drawn = if whole.is_less(draws_left, size) { draws_left } else { copy size }
  Span { job: index, first_draw, start, drawn_end: start.add(drawn), end: start.add(size) }
}

// Gives each job's first draw of a value that another draws. Of the spans before one, it's enough
// to try the earliest job's that reaches it, and of those after, the first that's drawn at all.
fn first_shared(spans: [Span], jobs: Size) -> List<Shared?> {
  proved require are_in_order(spans)
  proved require every span in spans {
    0 <= span.job < jobs and span.start.value() < span.end.value()
  }

  claim result.size == jobs and are_from(spans, result) and miss_nothing(spans, result, spans.size)

  var firsts = List<Shared?>.filled(jobs, none), passed = Heap<(Int, Int)>(), ahead = 0
  for index, own in spans {
    invariant firsts.size == jobs and are_from(spans, firsts) and miss_nothing(spans, firsts, index)
    invariant if index < spans.size { are_passed(spans, passed.items(), index) }
    invariant every skipped in index + 1..ahead { not is_drawn(spans[skipped]) }

    spec before = firsts
    if earliest_reaching(spans, index, edit passed) is some(earlier) {
      keep_first(edit firsts[own.job], own, spans[earlier])
    }

    passed.push((own.job, index), (left, right) => left < right)
    ahead = next_drawn(spans, max(ahead, index + 1))
    if spans.get(ahead) is some(next) and whole.is_less(next.start, own.end) {
      keep_first(edit firsts[own.job], own, next)
    }

    prove every other_index, other in spans {
      if other_index != index { is_not_missed(firsts[own.job], own, other) }
    }
  }

  firsts
}

// `passed` has the job and the index of each earlier span, apart from some that have ended. This
// drops more of those.
fn earliest_reaching(spans: [Span], index: Int, edit passed: Heap<(Int, Int)>) -> Int? {
  proved require 0 <= index < spans.size, are_passed(spans, passed.items(), index)
  proved require is_heap(passed.items(), (left, right) => left < right)
  claim are_passed(spans, passed.items(), index)
  claim is_heap(passed.items(), (left, right) => left < right)
  claim if result is some(found) { 0 <= found < index and reaches(spans[found], spans[index]) }
  claim every earlier in 0..index {
    if reaches(spans[earlier], spans[index]) {
      result is some(found) and spans[found].job <= spans[earlier].job
    }
  }

  while passed.peek() is some((_, top)) {
    if whole.is_less(spans[index].start, spans[top].drawn_end) { return top }
    passed.pop((left, right) => left < right)
  }

  none
}

// Returns the number of spans if none from here on is drawn at all.
fn next_drawn(spans: [Span], from: Int) -> Int {
  proved require 0 <= from <= spans.size
  claim from <= result <= spans.size and (result == spans.size or is_drawn(spans[result]))
  claim every skipped in from..result { not is_drawn(spans[skipped]) }

  for index in from..spans.size {
    if whole.is_less(spans[index].start, spans[index].drawn_end) { return index }
  }

  spans.size
}

// Keeps the earlier draw, and for the same draw, the job that's listed first.
fn keep_first(edit first: Shared?, own: Span, other: Span) {
  claim first == old first or (first is some(shared) and is_meeting(shared, own, other))
  claim is_as_early(first, own.draw_of(meeting(own, other)), other.job)
  claim if old first is some(kept) { is_as_early(first, kept.draw.value(), kept.other) }

  if own.job == other.job { panic("a job's own spans are apart") }
  address = whole.greater(own.start, other.start)
  draw = own.draw_at(address)
  if first is some(kept) and (kept.draw.compare(draw), kept.other) < (0, other.job) { return }
  first = Shared { draw, other: other.job, other_draw: other.draw_at(address) }
}
