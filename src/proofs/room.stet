part of room

spec fn covers(cycle: Cycle, arc: Arc, draw: Int) -> Bool {
  (draw - arc.start.value()).floor_mod(cycle.period.value()) < arc.end.value() - arc.start.value()
}

spec fn is_covered(cycle: Cycle, arcs: [Arc], draw: Int) -> Bool {
  any arc in arcs { covers(cycle, arc, draw) }
}

spec fn second_lap_of(cycle: Cycle) -> Int { cycle.lead_in_draws() + 1 + cycle.period.value() }

spec fn is_in_second_lap(cycle: Cycle, arc: Arc) -> Bool {
  0 <= arc.start.value() - second_lap_of(cycle) < cycle.period.value()
    and arc.start.value() < arc.end.value()
}

spec fn are_arcs_of(cycle: Cycle, kept: [Usage], arcs: [Arc]) -> Bool {
  every arc in arcs { is_in_second_lap(cycle, arc) } and every at: Position {
    at.steps <= cycle.lead_in_draws()
      or is_taken(cycle, kept, at.steps) == is_covered(cycle, arcs, at.steps)
  }
}

spec fn is_arc_for(
  cycle: Cycle,
  cycle_place: Place?,
  job: Usage,
  place: Place,
  found: Arc?,
) -> Bool {
  origin = cycle_place else return found is none
  length = job.draws.value() - job.cycle.lead_in_draws()
  arc = found else return origin.landmark != place.landmark or length < 1
  origin.landmark == place.landmark
    and length >= 1
    and arc.end.value() == arc.start.value() + length
    and arc.start.value()
      == second_lap_of(cycle)
        + (place.position.value() - origin.position.value()).floor_mod(cycle.period.value())
}

spec fn is_located(
  cycle: Cycle,
  kept: [Usage],
  located: [Place?],
  index: Int,
  place: Place,
) -> Bool {
  places.are_located(cycle.generator, kept.map(job => job.cycle) + [cycle], located)
    and 0 <= index < kept.size
    and located.size == kept.size + 1
    and located[index] == place
}

proof fn same_offset(from: Int, to: Int, first: Int, second: Int, period: Int) {
  require period >= 1
  claim ((to + second).floor_mod(period) == (from + first).floor_mod(period))
    == ((first - period - (to - from).floor_mod(period)).floor_mod(period)
      == second.floor_mod(period))

  whole.same_remainder(to + second, from + first - to - second, period)
  whole.same_remainder(second, from + first - to - second, period)
  whole.multiples_vanish(first - to + from, (to - from).floor_div(period) - 1, period)
}

proof fn draws_meet(
  cycle: Cycle,
  kept: [Usage],
  located: [Place?],
  index: Int,
  place: Place,
  found: Arc?,
  draw: Int,
  own_draw: Int,
) {
  require is_located(cycle, kept, located, index, place)
  require is_arc_for(cycle, located[kept.size], kept[index], place, found)
  require draw > cycle.lead_in_draws(), 1 <= own_draw <= kept[index].draws.value()
  claim (kept[index].cycle.draw(own_draw) == cycle.draw(draw))
    == (found is some(arc)
      and own_draw > kept[index].cycle.lead_in_draws()
      and (draw - arc.start.value()).floor_mod(cycle.period.value())
        == (own_draw - kept[index].cycle.lead_in_draws() - 1).floor_mod(cycle.period.value()))

  (cycles, own) = (kept.map(job => job.cycle) + [cycle], kept[index].cycle)
  if own_draw <= own.lead_in_draws() {
    own.lead_in_is_apart(own_draw, cycle, draw)
  } else {
    places.places_are_exact(cycle.generator, cycles, located, index, own_draw, kept.size, draw)
    if located[kept.size] is some(origin) and origin.landmark == place.landmark {
      places.place_is_on_cycle(cycle.generator, cycles, located, index)
      places.place_is_on_cycle(cycle.generator, cycles, located, kept.size)
      same_offset(
        origin.position.value(),
        place.position.value(),
        draw - cycle.lead_in_draws() - 1,
        own_draw - own.lead_in_draws() - 1,
        cycle.period.value(),
      )
    }
  }
}

proof fn arc_has_draw(
  cycle: Cycle,
  kept: [Usage],
  located: [Place?],
  index: Int,
  place: Place,
  found: Arc?,
  draw: Int,
) {
  require is_located(cycle, kept, located, index, place)
  require is_arc_for(cycle, located[kept.size], kept[index], place, found),
    draw > cycle.lead_in_draws()
  claim kept[index].takes(cycle.draw(draw)) == (found is some(arc) and covers(cycle, arc, draw))

  job = kept[index]
  if found is some(arc) and covers(cycle, arc, draw) {
    own_draw =
      job.cycle.lead_in_draws() + 1 + (draw - arc.start.value()).floor_mod(cycle.period.value())
    draws_meet(cycle, kept, located, index, place, found, draw, own_draw)
  } else {
    prove every own_draw in 1..=job.draws.value() {
      job.cycle.draw(own_draw) != cycle.draw(draw)
    } by {
      draws_meet(cycle, kept, located, index, place, found, draw, own_draw)
    }
  }
}

proof fn arc_is_exact(
  cycle: Cycle,
  kept: [Usage],
  located: [Place?],
  index: Int,
  place: Place,
  found: Arc?,
) {
  require is_located(cycle, kept, located, index, place)
  require is_arc_for(cycle, located[kept.size], kept[index], place, found)
  claim every at: Position {
    if at.steps > cycle.lead_in_draws() {
      kept[index].takes(cycle.draw(at.steps))
        == (found is some(arc) and covers(cycle, arc, at.steps))
    }
  } by {
    arc_has_draw(cycle, kept, located, index, place, found, at.steps)
  }
}

spec fn is_gap(cycle: Cycle, arcs: [Arc], run: Run) -> Bool {
  cycle.lead_in_draws() < run.before() < run.last.value()
    and every draw in run.before() + 1..=run.last.value() { not is_covered(cycle, arcs, draw) }
    and is_covered(cycle, arcs, run.before())
    and is_covered(cycle, arcs, run.last.value() + 1)
}

spec fn is_swept(cycle: Cycle, arcs: [Arc], runs: [Run], low: Int, reach: Int) -> Bool {
  every draw in low..reach {
    is_covered(cycle, arcs, draw) or any run in runs { run.before() < draw <= run.last.value() }
  }
}

proof fn arc_is_covered(cycle: Cycle, arcs: [Arc], index: Int) {
  require 0 <= index < arcs.size
  claim every draw in arcs[index].start.value()..arcs[index].end.value() {
    is_covered(cycle, arcs, draw)
  }
}

proof fn gap_is_uncovered(cycle: Cycle, arcs: [Arc], next: Int, reach: Int) {
  require 0 <= next < arcs.size
  require every index, arc in arcs {
    is_in_second_lap(cycle, arc)
      and arc.end.value() <= reach + cycle.period.value()
      and if index < next {
        arc.end.value() <= reach
      } else {
        arcs[next].start.value() <= arc.start.value()
      }
  }

  claim is_covered(cycle, arcs, arcs[next].start.value())
  claim every draw in reach..arcs[next].start.value() { not is_covered(cycle, arcs, draw) }
}

proof fn like_a_swept_draw(cycle: Cycle, arcs: [Arc], runs: [Run], low: Int, draw: Int) {
  require is_swept(cycle, arcs, runs, low, low + cycle.period.value())
  claim is_covered(cycle, arcs, draw) or is_in_a_run(runs, cycle.period.value(), draw)

  period = cycle.period.value()
  (laps, swept) = ((draw - low).floor_div(period), low + (draw - low).floor_mod(period))
  prove is_covered(cycle, arcs, swept)
    or any run in runs { run.before() < swept <= run.last.value() }
  if arcs.first_where(arc => covers(cycle, arc, swept)) is some(arc) {
    whole.multiples_vanish(swept - arc.start.value(), laps, period)
  } else if runs.first_where(run => run.before() < swept <= run.last.value()) is some(run) {
    whole.multiples_vanish(run.last.value() - swept, -laps, period)
  }
}

proof fn one_lap_is_enough(cycle: Cycle, arcs: [Arc], runs: [Run], low: Int) {
  require is_swept(cycle, arcs, runs, low, low + cycle.period.value())
  claim every at: Position {
    is_covered(cycle, arcs, at.steps) or is_in_a_run(runs, cycle.period.value(), at.steps)
  } by {
    like_a_swept_draw(cycle, arcs, runs, low, at.steps)
  }
}

proof fn taken_at(cycle: Cycle, kept: [Usage], arcs: [Arc], at: Position) {
  require are_arcs_of(cycle, kept, arcs), at.steps > cycle.lead_in_draws()
  claim is_taken(cycle, kept, at.steps) == is_covered(cycle, arcs, at.steps)
}

proof fn gaps_are_free(cycle: Cycle, kept: [Usage], arcs: [Arc], runs: [Run]) {
  require are_arcs_of(cycle, kept, arcs),
    arcs.size >= 1,
    every run in runs { is_gap(cycle, arcs, run) }
  claim not is_all_free(cycle, kept)
  claim every run in runs { is_free_run(cycle, kept, run) } by {
    taken_at(cycle, kept, arcs, Position { steps: run.before() })
    taken_at(cycle, kept, arcs, Position { steps: run.last.value() + 1 })
    prove every draw in run.before() + 1..=run.last.value() { not is_taken(cycle, kept, draw) } by {
      taken_at(cycle, kept, arcs, Position { steps: draw })
    }
  }

  prove covers(cycle, arcs[0], arcs[0].start.value())

  taken_at(cycle, kept, arcs, Position { steps: arcs[0].start.value() })
}

pub proof fn Room.shorter_fits(self, jobs: Int, shorter: Int, longer: Int) {
  require jobs >= 1
  claim if shorter <= longer and @fits(jobs, longer) { @fits(jobs, shorter) }

  if @free is :runs(runs) and 1 <= shorter <= longer {
    prove every run in runs {
      run.length.value().floor_div(longer) <= run.length.value().floor_div(shorter)
    }
  }
}
