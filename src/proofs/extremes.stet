part of extremes

spec fn first_step(generator: Generator, seed: Int) -> Int {
  (generator.multiplier.value() - 1) * seed + generator.increment.value()
}

// If one seed's first step is a multiple of another's, it moves that many times as far for good.
proof fn moves_in_proportion(generator: Generator, leader: Int, seed: Int, scale: Int, steps: Int) {
  spec modulus = generator.modulus.value()

  require generator.holds(seed), steps >= 0
  require (scale * first_step(generator, leader) - first_step(generator, seed)).floor_mod(modulus)
    == 0
  decreases steps

  claim generator.after(seed, steps)
    == (seed + scale * (generator.after(leader, steps) - leader)).floor_mod(modulus)

  if steps > 0 {
    moves_in_proportion(generator, leader, seed, scale, steps - 1)
    (a, c) = (generator.multiplier.value(), generator.increment.value())
    led = generator.after(leader, steps - 1)
    followed = seed + scale * (led - leader)

    // The next step misses the proportion by what the first one did, a multiple of the modulus.
    whole.same_remainder(
      a * followed + c,
      scale * first_step(generator, leader) - first_step(generator, seed),
      modulus,
    )
  }
}

proof fn every_seed_follows(cycle: Cycle, times: Int) {
  spec generator = cycle.generator
  spec leader = cycle.seed.value()
  spec excess = times * first_step(generator, leader) - (generator.multiplier.value() - 1)

  require excess.floor_mod(generator.modulus.value()) == 0

  claim is_longest(cycle)

  modulus = generator.modulus.value()
  lap_end = cycle.lead_in + cycle.period.value()
  prove every seed in 0..modulus {
    generator.after(seed, lap_end) == generator.after(seed, cycle.lead_in)
  } by {
    scale = 1 + times * (seed - leader)

    // This seed's first step is `scale` times the leader's, apart from a multiple of the modulus.
    prove scale * first_step(generator, leader) - first_step(generator, seed)
      == (seed - leader) * excess

    moves_in_proportion(generator, leader, seed, scale, cycle.lead_in)
    moves_in_proportion(generator, leader, seed, scale, lap_end)
  }
}
