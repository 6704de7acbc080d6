part of cycles

// None of the first `count` values comes back after a period.
spec fn is_before_cycle(generator: Generator, seed: Int, count: Int, period: Int) -> Bool {
  every position in 0..count {
    generator.after(generator.after(seed, position), period) != generator.after(seed, position)
  }
}

// If a value comes back after some steps, so does every later one.
proof fn later_comes_back(generator: Generator, seed: Int, early: Int, late: Int, steps: Int) {
  require 0 <= early <= late, steps >= 0
  require generator.after(seed, early + steps) == generator.after(seed, early)
  claim generator.after(seed, late + steps) == generator.after(seed, late)
}

// A value that comes back at all is also further on, so it comes back whenever those values do.
proof fn repeater_comes_back(
  generator: Generator,
  seed: Int,
  position: Int,
  gap: Int,
  settled: Int,
  period: Int,
) {
  require position >= 0, gap >= 1, settled >= 0, period >= 0
  require generator.after(seed, position + gap) == generator.after(seed, position)
  require generator.after(seed, settled + period) == generator.after(seed, settled)
  claim generator.after(generator.after(seed, position), period) == generator.after(seed, position)

  periods.comes_back_again(generator, generator.after(seed, position), gap, settled)
  later_comes_back(generator, seed, settled, position + settled * gap, period)
  generator.steps_add(seed, position + settled * gap, period)
}

// A repeat after `gap` steps shows up in the cycle at `settled` too, so the gap is a period or
// more.
proof fn no_shorter_gap(
  generator: Generator,
  seed: Int,
  position: Int,
  gap: Int,
  settled: Int,
  period: Int,
) {
  require position >= 0, 1 <= gap < period, settled >= 0
  require periods.is_exact(generator, generator.after(seed, settled), 0, period)
  claim generator.after(seed, position + gap) != generator.after(seed, position)

  start = generator.after(seed, settled)
  if generator.after(seed, position + gap) == generator.after(seed, position) {
    periods.comes_back_again(generator, start, period, position)
    later_comes_back(generator, seed, position, settled + position * period, gap)
    generator.steps_add(seed, settled + position * period, gap)
  }
}

proof fn cycle_is_exact(generator: Generator, seed: Int, lead_in: Int, period: Int, settled: Int) {
  require lead_in >= 0, settled >= 0, is_before_cycle(generator, seed, lead_in, period)
  require periods.is_exact(generator, generator.after(seed, settled), 0, period)
  require generator.after(generator.after(seed, lead_in), period) == generator.after(seed, lead_in)
  claim periods.is_exact(generator, seed, lead_in, period)

  generator.steps_add(seed, lead_in, period)
  prove every later in 0..lead_in + period {
    every earlier in 0..later {
      generator.after(seed, earlier) != generator.after(seed, later)
    }
  } by {
    if earlier >= lead_in {
      no_shorter_gap(generator, seed, earlier, later - earlier, settled, period)
    } else {
      repeater_comes_back(generator, seed, earlier, later - earlier, lead_in, period)
    }
  }
}

pub proof fn Cycle.draws_match(self, draw: Int, other: Int) {
  require draw >= 0, other >= 0
  claim (@draw(draw) == @draw(other))
    == (draw == other
      or (min(draw, other) >= @lead_in and (other - draw).floor_mod(@period.value()) == 0))

  if draw != other {
    (first, gap) = (min(draw, other), max(draw, other) - min(draw, other))
    periods.repeats_only_by_periods(
      @generator,
      @seed.value(),
      @lead_in,
      @period.value(),
      first,
      gap,
    )
  }
}

proof fn Cycle.lead_in_never_returns(self, draw: Int, steps: Int) {
  require 0 <= draw < @lead_in, steps >= 1
  claim @generator.after(@draw(draw), steps) != @draw(draw)

  @generator.steps_add(@seed.value(), draw, steps)
  @draws_match(draw, draw + steps)
}

// A value in one seed's lead-in isn't on any seed's cycle.
pub proof fn Cycle.lead_in_is_apart(self, draw: Int, other: Cycle, other_draw: Int) {
  require other.generator == @generator, 0 <= draw < @lead_in, other_draw >= other.lead_in
  claim @draw(draw) != other.draw(other_draw)

  @lead_in_never_returns(draw, other.period.value())
  @generator.steps_add(other.seed.value(), other_draw, other.period.value())
  other.draws_match(other_draw, other_draw + other.period.value())
}
