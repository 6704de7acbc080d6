part of periods

// The start doesn't come back if any one of the primes is left out of the period.
spec fn needs_each(generator: Generator, start: Int, period: Int, primes: [Integer]) -> Bool {
  every prime in primes {
    prime.value() > 0 and generator.after(start, period.floor_div(prime.value())) != start
  }
}

pub proof fn comes_back_again(generator: Generator, start: Int, steps: Int, laps: Int) {
  require steps >= 0, laps >= 0, generator.after(start, steps) == start
  decreases laps
  claim generator.after(start, laps * steps) == start

  if laps > 0 {
    comes_back_again(generator, start, steps, laps - 1)
    generator.steps_add(start, (laps - 1) * steps, steps)
  }
}

// If the start came back after `steps`, it would after `period mod steps` too. So `steps` would
// divide the period, and also the period without one of its primes.
proof fn no_sooner(generator: Generator, start: Int, primes: [Integer], steps: Int) {
  require whole.are_prime(primes), 0 < steps < whole.product_of(primes)
  require generator.after(start, whole.product_of(primes)) == start
  require needs_each(generator, start, whole.product_of(primes), primes)
  decreases steps
  claim generator.after(start, steps) != start

  period = whole.product_of(primes)
  (laps, rest) = (period.floor_div(steps), period.floor_mod(steps))
  if generator.after(start, steps) == start {
    // The whole laps change nothing, so the rest has to bring the start back.
    comes_back_again(generator, start, steps, laps)
    generator.steps_add(start, laps * steps, rest)
    if rest > 0 {
      no_sooner(generator, start, primes, rest)
    } else {
      whole.some_prime_divides(primes, laps, steps)
      if primes.first_where(prime => laps.floor_mod(prime.value()) == 0) is some(prime) {
        fewer = laps.floor_div(prime.value())
        whole.division_is_unique(period, prime.value(), fewer * steps, 0)
        comes_back_again(generator, start, steps, fewer)
      }
    }
  }
}

proof fn period_is_exact(generator: Generator, start: Int, primes: [Integer]) {
  require whole.are_prime(primes), generator.after(start, whole.product_of(primes)) == start
  require needs_each(generator, start, whole.product_of(primes), primes)
  claim is_exact(generator, start, 0, whole.product_of(primes))

  period = whole.product_of(primes)
  prove every later in 0..period {
    every earlier in 0..later {
      generator.after(start, earlier) != generator.after(start, later)
    }
  } by {
    generator.steps_add(start, earlier, period - later)
    generator.steps_add(start, later, period - later)
    no_sooner(generator, start, primes, earlier + period - later)
  }
}

// Where the value at this position first appears.
spec fn first_place(lead_in: Int, period: Int, position: Int) -> Int {
  if position < lead_in or period < 1 { return position }
  lead_in + (position - lead_in).floor_mod(period)
}

pub proof fn is_in_first_lap(
  generator: Generator,
  seed: Int,
  lead_in: Int,
  period: Int,
  position: Int,
) {
  require is_exact(generator, seed, lead_in, period), position >= 0
  decreases position
  claim generator.after(seed, position)
    == generator.after(seed, first_place(lead_in, period, position))

  if position >= lead_in + period {
    is_in_first_lap(generator, seed, lead_in, period, position - period)
    generator.steps_add(seed, lead_in + period, position - lead_in - period)
    generator.steps_add(seed, lead_in, position - lead_in - period)
  }
}

// Any value on a cycle has its period, with no lead-in.
pub proof fn exact_from(generator: Generator, seed: Int, lead_in: Int, period: Int, position: Int) {
  require is_exact(generator, seed, lead_in, period), position >= lead_in
  claim is_exact(generator, generator.after(seed, position), 0, period)

  start = generator.after(seed, position)
  repeats_only_by_periods(generator, seed, lead_in, period, position, period)
  prove every later in 0..period {
    every earlier in 0..later {
      generator.after(start, earlier) != generator.after(start, later)
    }
  } by {
    generator.steps_add(seed, position, earlier)
    repeats_only_by_periods(generator, seed, lead_in, period, position + earlier, later - earlier)
  }
}

pub proof fn period_is_unique(generator: Generator, start: Int, period: Int, other: Int) {
  require is_exact(generator, start, 0, period), is_exact(generator, start, 0, other)
  claim period == other
}
