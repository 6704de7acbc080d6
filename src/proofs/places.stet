part of places

spec fn digit_at(value: Int, weight: Int, prime: Int) -> Int {
  if weight < 1 or prime < 1 { 0 } else { value.floor_div(weight).floor_mod(prime) }
}

// The values have the same digits below this weight.
spec fn match_below(value: Int, other: Int, weight: Int) -> Bool {
  weight >= 1 and value.floor_mod(weight) == other.floor_mod(weight)
}

spec fn is_digit_place(generator: Generator, weight: Int, prime: Int) -> Bool {
  weight >= 1 and prime >= 2 and generator.modulus.value().floor_mod(weight * prime) == 0
}

spec fn is_digit_generator(
  digits: Generator,
  leap: Generator,
  settled: Int,
  weight: Int,
  prime: Int,
) -> Bool {
  digits.modulus.value() == prime
    and digits.multiplier.value() == leap.multiplier.value().floor_mod(prime)
    and digits.increment.value() == digit_at(leap.successor(settled), weight, prime)
}

// The digits below the weight come back after each whole lap, and at no other time.
spec fn is_lap(generator: Generator, value: Int, weight: Int, lap: Int) -> Bool {
  lap >= 1 and every position: Position {
    if position.steps >= 0 {
      match_below(generator.after(value, position.steps), value, weight)
        == (position.steps.floor_mod(lap) == 0)
    }
  }
}

// If one value ever leads to the other's digits below the weight, it has them already.
spec fn agree(generator: Generator, value: Int, other: Int, weight: Int) -> Bool {
  match_below(value, other, weight) or every position: Position {
    not match_below(generator.after(value, position.steps), other, weight)
  }
}

spec fn is_place(cycle: Cycle, place: Place) -> Bool {
  (generator, landmark) = (cycle.generator, place.landmark.value())
  0 <= place.position.value() < cycle.period.value()
    and generator.holds(landmark)
    and periods.is_exact(generator, landmark, 0, cycle.period.value())
    and generator.after(landmark, place.position.value()) == cycle.draw(cycle.lead_in_draws() + 1)
}

spec fn are_walkers_of(generator: Generator, cycles: [Cycle], walkers: [Walker?]) -> Bool {
  walkers.size == cycles.size and every index, cycle in cycles {
    cycle.generator == generator
      and (walkers[index] is not none) == is_within_limit(cycle)
      and if walkers[index] is some(walker) { walker.cycle == cycle }
  }
}

spec fn are_settled(generator: Generator, walkers: [Walker?], weight: Int) -> Bool {
  every entry in walkers {
    if entry is some(walker) {
      is_lap(generator, walker.value.value(), weight, walker.lap.value())
        and every other_entry in walkers {
          if other_entry is some(other) {
            agree(generator, walker.value.value(), other.value.value(), weight)
          }
        }
    }
  }
}

spec fn has_settled(was: Walker, now: Walker, weight: Int, prime: Int, leaders: Leaders) -> Bool {
  (before, value) = (was.value.value(), now.value.value())
  match_below(value, before, weight)
    and is_lap(was.cycle.generator, value, weight * prime, now.lap.value())
    and any digits: Generator {
      is_digit_generator(digits, was.leap, before.floor_mod(weight), weight, prime)
        and leaders.has(digits, digit_at(value, weight, prime))
    }
}

proof fn one_more_digit(value: Int, weight: Int, prime: Int) {
  require weight >= 1, prime >= 1
  claim value.floor_mod(weight * prime)
    == value.floor_mod(weight) + weight * digit_at(value, weight, prime)
}

proof fn match_one_more(value: Int, other: Int, weight: Int, prime: Int) {
  require weight >= 1, prime >= 1
  claim match_below(value, other, weight * prime)
    == (match_below(value, other, weight)
      and digit_at(value, weight, prime) == digit_at(other, weight, prime))

  one_more_digit(value, weight, prime)
}

// The low digits of a step depend only on the low digits, and the next one follows its generator.
proof fn digits_of_step(generator: Generator, value: Int, weight: Int, prime: Int) {
  spec from_low = generator.successor(value.floor_mod(weight))

  require is_digit_place(generator, weight, prime)

  claim match_below(generator.successor(value), from_low, weight)
  claim digit_at(generator.successor(value), weight, prime)
    == (
      generator.multiplier.value().floor_mod(prime) * digit_at(value, weight, prime)
        + digit_at(from_low, weight, prime)
    ).floor_mod(prime)

  (a, c, m) = (generator.multiplier.value(), generator.increment.value(), generator.modulus.value())
  (high, low) = (value.floor_div(weight), value.floor_mod(weight))
  wraps = (a * low + c).floor_div(m) - (a * value + c).floor_div(m)
  above = m.floor_div(weight * prime)

  // The higher digits and the wraps only add multiples of the weight.
  prove generator.successor(value) == from_low + a * high * weight + wraps * m
  whole.division_is_unique(
    generator.successor(value),
    weight,
    a * high + from_low.floor_div(weight) + wraps * above * prime,
    from_low.floor_mod(weight),
  )
}

proof fn keep_matching(
  generator: Generator,
  value: Int,
  other: Int,
  weight: Int,
  prime: Int,
  steps: Int,
) {
  require is_digit_place(generator, weight, prime), match_below(value, other, weight)
  decreases steps
  claim match_below(generator.after(value, steps), generator.after(other, steps), weight)

  if steps > 0 {
    keep_matching(generator, value, other, weight, prime, steps - 1)
    digits_of_step(generator, generator.after(value, steps - 1), weight, prime)
    digits_of_step(generator, generator.after(other, steps - 1), weight, prime)
  }
}

proof fn leaps_multiply(generator: Generator, leap: Generator, lap: Int, value: Int, laps: Int) {
  require generator.is_leap(leap, lap), generator.holds(value), lap >= 0, laps >= 0
  decreases laps
  claim leap.after(value, laps) == generator.after(value, lap * laps)

  if laps > 0 {
    leaps_multiply(generator, leap, lap, value, laps - 1)
    generator.steps_add(value, lap * (laps - 1), lap)
  }
}

proof fn digit_follows(
  leap: Generator,
  digits: Generator,
  value: Int,
  weight: Int,
  prime: Int,
  laps: Int,
) {
  require is_digit_place(leap, weight, prime), match_below(leap.successor(value), value, weight)
  require is_digit_generator(digits, leap, value.floor_mod(weight), weight, prime)
  decreases laps
  claim match_below(leap.after(value, laps), value, weight)
  claim digit_at(leap.after(value, laps), weight, prime)
    == digits.after(digit_at(value, weight, prime), laps)

  if laps > 0 {
    digit_follows(leap, digits, value, weight, prime, laps - 1)
    digits_of_step(leap, value, weight, prime)
    digits_of_step(leap, leap.after(value, laps - 1), weight, prime)
  }
}

// What a walker knows about its settled digits holds for any value that has them.
spec fn can_stand_in(
  walker: Walker,
  value: Int,
  digits: Generator,
  weight: Int,
  prime: Int,
) -> Bool {
  generator = walker.cycle.generator
  is_digit_place(generator, weight, prime)
    and is_lap(generator, walker.value.value(), weight, walker.lap.value())
    and generator.holds(value)
    and match_below(value, walker.value.value(), weight)
    and is_digit_generator(digits, walker.leap, value.floor_mod(weight), weight, prime)
}

proof fn lap_at(generator: Generator, value: Int, weight: Int, lap: Int, position: Position) {
  require is_lap(generator, value, weight, lap), position.steps >= 0
  claim match_below(generator.after(value, position.steps), value, weight)
    == (position.steps.floor_mod(lap) == 0)
}

proof fn digits_after(
  walker: Walker,
  value: Int,
  digits: Generator,
  weight: Int,
  prime: Int,
  steps: Int,
) {
  spec reached = walker.cycle.generator.after(value, steps)
  spec lap = walker.lap.value()

  require can_stand_in(walker, value, digits, weight, prime), steps >= 0

  claim match_below(reached, value, weight) == (steps.floor_mod(lap) == 0)
  claim if steps.floor_mod(lap) == 0 {
    digit_at(reached, weight, prime)
      == digits.after(digit_at(value, weight, prime), steps.floor_div(lap))
  }

  (generator, own) = (walker.cycle.generator, walker.value.value())
  keep_matching(generator, value, own, weight, prime, steps)
  lap_at(generator, own, weight, lap, Position { steps })
  keep_matching(generator, value, own, weight, prime, lap)
  lap_at(generator, own, weight, lap, Position { steps: lap })
  digit_follows(walker.leap, digits, value, weight, prime, steps.floor_div(lap))
  leaps_multiply(generator, walker.leap, lap, value, steps.floor_div(lap))
}

proof fn longer_lap(
  walker: Walker,
  value: Int,
  digits: Generator,
  weight: Int,
  prime: Int,
  period: Int,
) {
  require can_stand_in(walker, value, digits, weight, prime)
  require periods.is_exact(digits, digit_at(value, weight, prime), 0, period)
  claim is_lap(walker.cycle.generator, value, weight * prime, walker.lap.value() * period)

  (generator, lap) = (walker.cycle.generator, walker.lap.value())
  prove every position: Position {
    if position.steps >= 0 {
      match_below(generator.after(value, position.steps), value, weight * prime)
        == (position.steps.floor_mod(lap * period) == 0)
    }
  } by {
    digits_after(walker, value, digits, weight, prime, position.steps)
    match_one_more(generator.after(value, position.steps), value, weight, prime)
    match_one_more(position.steps, 0, lap, period)
    laps = position.steps.floor_div(lap)
    if laps > 0 {
      periods.repeats_only_by_periods(digits, digit_at(value, weight, prime), 0, period, 0, laps)
    }
  }
}

proof fn follows_route(
  walker: Walker,
  digits: Generator,
  weight: Int,
  prime: Int,
  laps: Int,
  period: Int,
) {
  spec cycle = walker.cycle
  spec start = walker.value.value()
  spec lap = walker.lap.value()
  spec reached = walker.leap.after(start, laps)

  require can_stand_in(walker, start, digits, weight, prime), laps >= 0
  require periods.is_exact(digits, digit_at(start, weight, prime), 0, period)

  claim reached == cycle.draw(cycle.lead_in_draws() + 1 + walker.walked.value() + lap * laps)
  claim match_below(reached, start, weight)
  claim digit_at(reached, weight, prime) == digits.after(digit_at(start, weight, prime), laps)
  claim is_lap(cycle.generator, reached, weight * prime, lap * period)
  claim every value in 0..cycle.generator.modulus.value() {
    walker.leap.after(value, period) == cycle.generator.after(value, lap * period)
  }

  leaps_multiply(cycle.generator, walker.leap, lap, start, laps)
  cycle.generator.steps_add(
    cycle.seed.value(),
    cycle.lead_in_draws() + 1 + walker.walked.value(),
    lap * laps,
  )
  whole.division_is_unique(lap * laps, lap, laps, 0)
  digits_after(walker, start, digits, weight, prime, lap * laps)
  periods.exact_from(digits, digit_at(start, weight, prime), 0, period, laps)
  longer_lap(walker, reached, digits, weight, prime, period)
}

// Walkers that have the same settled digits have the same generator for the next.
proof fn same_generator(
  walker: Walker,
  other: Walker,
  digits: Generator,
  other_digits: Generator,
  weight: Int,
  prime: Int,
) {
  require walker.cycle.generator == other.cycle.generator
  require can_stand_in(walker, walker.value.value(), digits, weight, prime)
  require can_stand_in(other, walker.value.value(), other_digits, weight, prime)
  claim digits == other_digits

  (lap, other_lap) = (walker.lap.value(), other.lap.value())
  digits_after(walker, walker.value.value(), digits, weight, prime, lap)
  digits_after(walker, walker.value.value(), digits, weight, prime, other_lap)
  digits_after(other, walker.value.value(), other_digits, weight, prime, lap)
  digits_after(other, walker.value.value(), other_digits, weight, prime, other_lap)
  prove lap == other_lap
  prove walker.leap.successor(1) == other.leap.successor(1)
  same_constants(walker.leap, other.leap)
  digits.multiplier.equals_by_value(other_digits.multiplier)
  digits.increment.equals_by_value(other_digits.increment)
  digits.modulus.equals_by_value(other_digits.modulus)
}

proof fn same_constants(leap: Generator, other: Generator) {
  require leap.modulus.value() == other.modulus.value()
  require leap.successor(0) == other.successor(0), leap.successor(1) == other.successor(1)
  claim leap.multiplier.value() == other.multiplier.value()
  claim leap.increment.value() == other.increment.value()
}

spec fn has_moved(
  generator: Generator,
  was: Walker,
  now: Walker,
  weight: Int,
  prime: Int,
  leaders: Leaders,
) -> Bool {
  was.cycle.generator == generator
    and now.cycle.generator == generator
    and is_lap(generator, was.value.value(), weight, was.lap.value())
    and has_settled(was, now, weight, prime, leaders)
}

// If one walker still led to another's digits, its own would lead from one leader to another.
proof fn pair_settles(
  generator: Generator,
  was: Walker,
  now: Walker,
  other_was: Walker,
  other: Walker,
  weight: Int,
  prime: Int,
  leaders: Leaders,
  position: Position,
) {
  require is_digit_place(generator, weight, prime)
  require has_moved(generator, was, now, weight, prime, leaders)
  require has_moved(generator, other_was, other, weight, prime, leaders)
  require agree(generator, was.value.value(), other_was.value.value(), weight)
  require match_below(
    generator.after(now.value.value(), position.steps),
    other.value.value(),
    weight * prime,
  )
  claim match_below(now.value.value(), other.value.value(), weight * prime)

  (value, target, steps) = (now.value.value(), other.value.value(), position.steps)
  if steps > 0 {
    match_one_more(generator.after(value, steps), target, weight, prime)
    match_one_more(value, target, weight, prime)
    keep_matching(generator, value, was.value.value(), weight, prime, steps)
    prove match_below(was.value.value(), other_was.value.value(), weight)
    (digit, other_digit) = (digit_at(value, weight, prime), digit_at(target, weight, prime))
    prove every digits: Generator {
      every other_digits: Generator {
        if is_digit_generator(digits, was.leap, value.floor_mod(weight), weight, prime)
            and is_digit_generator(
              other_digits,
              other_was.leap,
              value.floor_mod(weight),
              weight,
              prime,
            )
            and leaders.has(digits, digit)
            and leaders.has(other_digits, other_digit) {
          digit == other_digit
        }
      }
    } by {
      if is_digit_generator(digits, was.leap, value.floor_mod(weight), weight, prime)
          and is_digit_generator(
            other_digits,
            other_was.leap,
            value.floor_mod(weight),
            weight,
            prime,
          )
          and leaders.has(digits, digit)
          and leaders.has(other_digits, other_digit) {
        same_generator(was, other_was, digits, other_digits, weight, prime)
        digits_after(was, value, digits, weight, prime, steps)
        leaders.are_apart(digits, digit, other_digit, steps.floor_div(was.lap.value()))
      }
    }
  }
}

proof fn all_settle(
  generator: Generator,
  cycles: [Cycle],
  before: [Walker?],
  walkers: [Walker?],
  weight: Int,
  prime: Int,
  leaders: Leaders,
) {
  require is_digit_place(generator, weight, prime), are_settled(generator, before, weight)
  require are_walkers_of(generator, cycles, before), are_walkers_of(generator, cycles, walkers)
  require every index in 0..walkers.size {
    if before[index] is some(was) and walkers[index] is some(now) {
      has_settled(was, now, weight, prime, leaders)
    }
  }

  claim are_settled(generator, walkers, weight * prime)

  prove every index, entry in walkers {
    every other_index, other_entry in walkers {
      every position: Position {
        if entry is some(now)
            and other_entry is some(other)
            and match_below(
              generator.after(now.value.value(), position.steps),
              other.value.value(),
              weight * prime,
            ) {
          match_below(now.value.value(), other.value.value(), weight * prime)
        }
      }
    }
  } by {
    if entry is some(now)
        and other_entry is some(other)
        and before[index] is some(was)
        and before[other_index] is some(other_was)
        and match_below(
          generator.after(now.value.value(), position.steps),
          other.value.value(),
          weight * prime,
        ) {
      pair_settles(generator, was, now, other_was, other, weight, prime, leaders, position)
    }
  }
}

proof fn landmark_leads_back(cycle: Cycle, walked: Int) {
  spec entry = cycle.lead_in_draws() + 1
  spec period = cycle.period.value()

  require walked >= 0

  claim periods.is_exact(cycle.generator, cycle.draw(entry + walked), 0, period)
  claim cycle.generator.after(cycle.draw(entry + walked), (-walked).floor_mod(period))
    == cycle.draw(entry)

  periods.exact_from(cycle.generator, cycle.seed.value(), cycle.lead_in, period, entry + walked)
  cycle.generator.steps_add(cycle.seed.value(), entry + walked, (-walked).floor_mod(period))
  whole.reduce_factor(1, -walked, walked, period)
  cycle.draws_match(entry, entry + walked + (-walked).floor_mod(period))
}

proof fn draw_from_landmark(cycle: Cycle, place: Place, draw: Int) {
  require is_place(cycle, place), draw > cycle.lead_in_draws()
  claim cycle.draw(draw)
    == cycle.generator.after(place.landmark.value(), place.of_draw(cycle, draw))

  (generator, landmark, entry) =
    (cycle.generator, place.landmark.value(), cycle.lead_in_draws() + 1)
  generator.steps_add(cycle.seed.value(), entry, draw - entry)
  generator.steps_add(landmark, place.position.value(), draw - entry)
  periods.is_in_first_lap(
    generator,
    landmark,
    0,
    cycle.period.value(),
    place.position.value() + draw - entry,
  )
}

proof fn compare_places(
  cycle: Cycle,
  place: Place,
  draw: Int,
  other: Cycle,
  other_place: Place,
  other_draw: Int,
) {
  spec generator = cycle.generator
  spec landmark = place.landmark.value()
  spec other_landmark = other_place.landmark.value()

  require is_place(cycle, place), is_place(other, other_place), other.generator == generator
  require draw > cycle.lead_in_draws(), other_draw > other.lead_in_draws()
  require agree(generator, landmark, other_landmark, generator.modulus.value())

  claim (cycle.draw(draw) == other.draw(other_draw))
    == (place.landmark == other_place.landmark
      and place.of_draw(cycle, draw) == other_place.of_draw(other, other_draw))

  (at, other_at) = (place.of_draw(cycle, draw), other_place.of_draw(other, other_draw))
  draw_from_landmark(cycle, place, draw)
  draw_from_landmark(other, other_place, other_draw)
  place.landmark.equals_by_value(other_place.landmark)
  if cycle.draw(draw) == other.draw(other_draw) {
    rest = other.period.value() - other_at
    generator.steps_add(landmark, at, rest)
    generator.steps_add(other_landmark, other_at, rest)
    position = Position { steps: at + rest }
    prove generator.after(landmark, position.steps) == other_landmark
    prove landmark == other_landmark
    periods.period_is_unique(generator, landmark, cycle.period.value(), other.period.value())
  }
}

proof fn shares_the_limit(cycle: Cycle, draw: Int, other: Cycle, other_draw: Int) {
  require cycle.generator == other.generator, is_within_limit(cycle)
  require draw >= cycle.lead_in,
    other_draw >= other.lead_in,
    cycle.draw(draw) == other.draw(other_draw)
  claim is_within_limit(other)

  (generator, period, other_period) = (cycle.generator, cycle.period.value(), other.period.value())
  periods.exact_from(generator, cycle.seed.value(), cycle.lead_in, period, draw)
  periods.exact_from(generator, other.seed.value(), other.lead_in, other_period, other_draw)
  prove every index, prime in other.period_primes { prime.value() <= 10_000_000_000_000 } by {
    whole.is_among_factors(other.period_primes, cycle.period_primes, index)
  }
}
