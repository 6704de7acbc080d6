part of overlaps

spec fn address_of(cycle: Cycle, place: Place, draw: Int) -> Int {
  modulus = cycle.generator.modulus.value()
  if draw <= cycle.lead_in_draws() { return -cycle.draw(draw) - 1 }
  place.landmark.value() * modulus + place.of_draw(cycle, draw)
}

spec fn Span.draw_of(self, address: Int) -> Int { @first_draw.value() + address - @start.value() }

spec fn is_span_of(job: Usage, place: Place, span: Span) -> Bool {
  (first, end) = (span.first_draw.value(), span.draw_of(span.end.value()))
  1 <= first < end <= fresh(job) + 1
    and span.draw_of(span.drawn_end.value()) == min(end, job.draws.value() + 1)
    and every draw in first..end { span.draw_of(address_of(job.cycle, place, draw)) == draw }
}

spec fn Span.holds(self, job: Int, draw: Int) -> Bool {
  @job == job and @first_draw.value() <= draw < @draw_of(@end.value())
}

spec fn has_draw(spans: [Span], job: Int, draw: Int) -> Bool {
  any span in spans { span.holds(job, draw) }
}

// The spans are true, and have all of the fresh draws of the first `done` jobs.
spec fn are_spans_of(jobs: [Usage], located: [Place?], spans: [Span], done: Int) -> Bool {
  done <= jobs.size == located.size
    and every span in spans {
      0 <= span.job < done
        and located[span.job] is some(place)
        and is_span_of(jobs[span.job], place, span)
    }
    and every job in 0..done {
      located[job] is none or every draw in 1..=fresh(jobs[job]) { has_draw(spans, job, draw) }
    }
}

spec fn are_in_order(spans: [Span]) -> Bool {
  every later, second in spans {
    every earlier in 0..later {
      spans[earlier].start.value() < second.start.value()
        or (spans[earlier].start.value() == second.start.value()
          and spans[earlier].job <= second.job)
    }
  }
}

spec fn is_drawn(span: Span) -> Bool { span.start.value() < span.drawn_end.value() }

spec fn reaches(earlier: Span, span: Span) -> Bool {
  span.start.value() < earlier.drawn_end.value()
}

spec fn are_passed(spans: [Span], passed: [(Int, Int)], index: Int) -> Bool {
  0 <= index < spans.size
    and every entry in passed { 0 <= entry.1 < index and entry.0 == spans[entry.1].job }
    and every earlier in 0..index {
      if reaches(spans[earlier], spans[index]) {
        any entry in passed { entry.1 == earlier }
      }
    }
}

spec fn meeting(own: Span, other: Span) -> Int { max(own.start.value(), other.start.value()) }

spec fn meets(own: Span, other: Span) -> Bool {
  meeting(own, other) < min(own.end.value(), other.drawn_end.value())
}

spec fn is_meeting(shared: Shared, own: Span, other: Span) -> Bool {
  own.job != other.job
    and shared.other == other.job
    and shared.draw.value() == own.draw_of(meeting(own, other))
    and shared.other_draw.value() == other.draw_of(meeting(own, other))
}

spec fn is_as_early(first: Shared?, draw: Int, other: Int) -> Bool {
  first is some(shared)
    and (shared.draw.value() < draw or (shared.draw.value() == draw and shared.other <= other))
}

spec fn is_from(spans: [Span], job: Int, shared: Shared) -> Bool {
  any own in spans {
    any other in spans {
      own.job == job and meets(own, other) and is_meeting(shared, own, other)
    }
  }
}

spec fn are_from(spans: [Span], firsts: [Shared?]) -> Bool {
  every job, first in firsts {
    if first is some(shared) { is_from(spans, job, shared) }
  }
}

spec fn is_not_missed(first: Shared?, own: Span, other: Span) -> Bool {
  if meets(own, other) {
    is_as_early(first, own.draw_of(meeting(own, other)), other.job)
  }
}

spec fn miss_nothing(spans: [Span], firsts: [Shared?], done: Int) -> Bool {
  done <= spans.size and every index in 0..done {
    0 <= spans[index].job < firsts.size and every other_index, other in spans {
      if other_index != index { is_not_missed(firsts[spans[index].job], spans[index], other) }
    }
  }
}

// The first draw that has this one's value.
spec fn first_draw_like(job: Usage, draw: Int) -> Int {
  entry = job.cycle.lead_in_draws() + 1
  if draw < entry { draw } else { entry + (draw - entry).floor_mod(job.cycle.period.value()) }
}

proof fn repeats_a_fresh_draw(job: Usage, draw: Int) {
  require draw >= 1
  claim 1 <= first_draw_like(job, draw) <= min(draw, fresh(job))
  claim job.cycle.draw(first_draw_like(job, draw)) == job.cycle.draw(draw)

  job.cycle.draws_match(first_draw_like(job, draw), draw)
}

proof fn shares_nothing_later(jobs: [Usage], own: Int) {
  require 0 <= own < jobs.size
  claim if every draw in 1..=fresh(jobs[own]) { not is_shared(jobs, own, draw) } {
    every draw in 1..=jobs[own].draws.value() { not is_shared(jobs, own, draw) }
  }

  prove every draw in 1..=jobs[own].draws.value() {
    1 <= first_draw_like(jobs[own], draw) <= fresh(jobs[own])
      and is_shared(jobs, own, draw) == is_shared(jobs, own, first_draw_like(jobs[own], draw))
  } by {
    repeats_a_fresh_draw(jobs[own], draw)
  }
}

spec fn are_placed(generator: Generator, jobs: [Usage], located: [Place?]) -> Bool {
  places.are_located(generator, jobs.map(job => job.cycle), located)
}

// An address on a cycle tells both its landmark and the steps from there.
proof fn parts_of_address(
  generator: Generator,
  jobs: [Usage],
  located: [Place?],
  own: Int,
  place: Place,
  draw: Int,
) {
  require are_placed(generator, jobs, located),
    0 <= own < jobs.size == located.size,
    located[own] == place
  require draw > jobs[own].cycle.lead_in_draws()
  claim address_of(jobs[own].cycle, place, draw) >= 0
  claim address_of(jobs[own].cycle, place, draw).floor_div(generator.modulus.value())
    == place.landmark.value()
  claim address_of(jobs[own].cycle, place, draw).floor_mod(generator.modulus.value())
    == place.of_draw(jobs[own].cycle, draw)

  cycle = jobs[own].cycle
  places.place_is_on_cycle(generator, jobs.map(job => job.cycle), located, own)
  whole.division_is_unique(
    address_of(cycle, place, draw),
    generator.modulus.value(),
    place.landmark.value(),
    place.of_draw(cycle, draw),
  )
}

proof fn addresses_are_exact(
  generator: Generator,
  jobs: [Usage],
  located: [Place?],
  own: Int,
  place: Place,
  draw: Int,
  other: Int,
  other_draw: Int,
) {
  require are_placed(generator, jobs, located),
    0 <= own < jobs.size == located.size,
    located[own] == place
  require 0 <= other < jobs.size, draw >= 1, other_draw >= 1
  claim (jobs[own].cycle.draw(draw) == jobs[other].cycle.draw(other_draw))
    == (located[other] is some(other_place)
      and address_of(jobs[own].cycle, place, draw)
        == address_of(jobs[other].cycle, other_place, other_draw))

  (cycles, cycle, theirs) = (jobs.map(job => job.cycle), jobs[own].cycle, jobs[other].cycle)
  prove cycles[own] == cycle and cycles[other] == theirs

  // Draws that are equal stay equal, and so reach the same cycle.
  later = cycle.lead_in + theirs.lead_in
  generator.steps_add(cycle.seed.value(), draw, later)
  generator.steps_add(theirs.seed.value(), other_draw, later)
  places.places_are_exact(generator, cycles, located, own, draw + later, other, other_draw + later)
  if located[other] is some(other_place) {
    (is_early, is_other_early) =
      (draw <= cycle.lead_in_draws(), other_draw <= theirs.lead_in_draws())
    if not is_early { parts_of_address(generator, jobs, located, own, place, draw) }
    if not is_other_early {
      parts_of_address(generator, jobs, located, other, other_place, other_draw)
    }

    if not is_early and not is_other_early {
      places.places_are_exact(generator, cycles, located, own, draw, other, other_draw)
    } else if not is_other_early {
      cycle.lead_in_is_apart(draw, theirs, other_draw)
    } else if not is_early {
      theirs.lead_in_is_apart(other_draw, cycle, draw)
    }
  }
}

proof fn sharing_is_found(
  generator: Generator,
  jobs: [Usage],
  located: [Place?],
  spans: [Span],
  firsts: [Shared?],
  own: Int,
  draw: Int,
  other: Int,
  other_draw: Int,
) {
  require are_placed(generator, jobs, located), are_spans_of(jobs, located, spans, jobs.size)
  require firsts.size == jobs.size, miss_nothing(spans, firsts, spans.size)
  require 0 <= own < jobs.size, 0 <= other < jobs.size, own != other, located[own] is not none
  require 1 <= draw <= fresh(jobs[own]), 1 <= other_draw <= jobs[other].draws.value()
  require jobs[own].cycle.draw(draw) == jobs[other].cycle.draw(other_draw)
  claim is_as_early(firsts[own], draw, other)

  theirs = first_draw_like(jobs[other], other_draw)
  repeats_a_fresh_draw(jobs[other], other_draw)
  if located[own] is some(place) {
    addresses_are_exact(generator, jobs, located, own, place, draw, other, theirs)
    prove has_draw(spans, own, draw) and has_draw(spans, other, theirs)
    if spans.find_where(span => span.holds(own, draw)) is some(index)
        and spans.find_where(span => span.holds(other, theirs)) is some(other_index) {
      address = address_of(jobs[own].cycle, place, draw)
      prove spans[index].draw_of(address) == draw and spans[other_index].draw_of(address) == theirs
      prove meets(spans[index], spans[other_index])
      prove is_not_missed(firsts[own], spans[index], spans[other_index])
    }
  }
}

proof fn meeting_has_one_value(
  generator: Generator,
  jobs: [Usage],
  located: [Place?],
  spans: [Span],
  index: Int,
  other_index: Int,
  shared: Shared,
) {
  require are_placed(generator, jobs, located), are_spans_of(jobs, located, spans, jobs.size)
  require 0 <= index < spans.size, 0 <= other_index < spans.size
  require meets(spans[index], spans[other_index]),
    is_meeting(shared, spans[index], spans[other_index])
  claim is_same_value(jobs, spans[index].job, shared)
  claim 1 <= shared.draw.value() <= fresh(jobs[spans[index].job])

  own = spans[index].job
  if located[own] is some(place) {
    addresses_are_exact(
      generator,
      jobs,
      located,
      own,
      place,
      shared.draw.value(),
      shared.other,
      shared.other_draw.value(),
    )
  }
}

proof fn first_is_exact(
  generator: Generator,
  jobs: [Usage],
  located: [Place?],
  spans: [Span],
  firsts: [Shared?],
  own: Int,
) {
  require are_placed(generator, jobs, located), are_spans_of(jobs, located, spans, jobs.size)
  require firsts.size == jobs.size, are_from(spans, firsts), miss_nothing(spans, firsts, spans.size)
  require 0 <= own < jobs.size
  claim located[own] is none or is_first_overlap(jobs, own, fresh(jobs[own]), firsts[own])

  if located[own] is not none {
    prove every draw in 1..=fresh(jobs[own]) {
      every other, job in jobs {
        every other_draw in 1..=job.draws.value() {
          if other != own and job.cycle.draw(other_draw) == jobs[own].cycle.draw(draw) {
            is_as_early(firsts[own], draw, other)
          }
        }
      }
    } by {
      if other != own and job.cycle.draw(other_draw) == jobs[own].cycle.draw(draw) {
        sharing_is_found(generator, jobs, located, spans, firsts, own, draw, other, other_draw)
      }
    }

    if firsts[own] is some(shared) {
      prove every index, span in spans {
        every other_index, other in spans {
          if meets(span, other) and is_meeting(shared, span, other) {
            is_same_value(jobs, span.job, shared)
              and 1 <= shared.draw.value() <= fresh(jobs[span.job])
          }
        }
      } by {
        if meets(span, other) and is_meeting(shared, span, other) {
          meeting_has_one_value(generator, jobs, located, spans, index, other_index, shared)
        }
      }

      prove is_same_value(jobs, own, shared) and 1 <= shared.draw.value() <= fresh(jobs[own])
    }
  }
}
