part of primes

// With no increment, a multiple of one of the modulus's divisors is only followed by others.
proof fn stays_a_multiple(powers: Generator, divisor: Int, start: Int, steps: Int) {
  require powers.increment.value() == 0, divisor > 0
  require powers.modulus.value().floor_mod(divisor) == 0, start.floor_mod(divisor) == 0
  claim powers.after(start, steps).floor_mod(divisor) == 0

  if steps > 0 { stays_a_multiple(powers, divisor, start, steps - 1) }
}

// So no power is such a multiple, since the powers come back to 1.
proof fn no_power_is_a_multiple(powers: Generator, divisor: Int, steps: Int) {
  require powers.increment.value() == 0, powers.after(1, powers.modulus.value() - 1) == 1
  require divisor > 1, powers.modulus.value().floor_mod(divisor) == 0
  require 0 <= steps < powers.modulus.value()
  claim powers.after(1, steps).floor_mod(divisor) != 0

  rest = powers.modulus.value() - 1 - steps
  powers.steps_add(1, steps, rest)
  if powers.after(1, steps).floor_mod(divisor) == 0 {
    stays_a_multiple(powers, divisor, powers.after(1, steps), rest)
  }
}

// The powers are all different and none is 0, so every other remainder is one of them.
proof fn is_no_divisor(powers: Generator, divisor: Int) {
  require powers.increment.value() == 0, 1 < divisor < powers.modulus.value()
  require periods.is_exact(powers, 1, 0, powers.modulus.value() - 1)
  claim powers.modulus.value().floor_mod(divisor) != 0

  modulus = powers.modulus.value()
  if modulus.floor_mod(divisor) == 0 {
    positions = range_list(0, modulus - 1)
    prove every steps in positions {
      1 <= powers.after(1, steps) < modulus and powers.after(1, steps) != divisor
    } by {
      no_power_is_a_multiple(powers, divisor, steps)
    }

    pigeonhole_in_range(positions, steps => powers.after(1, steps), 1, modulus)
  }
}

proof fn full_cycle_means_prime(powers: Generator) {
  require powers.increment.value() == 0, periods.is_exact(powers, 1, 0, powers.modulus.value() - 1)
  claim whole.is_prime(powers.modulus.value())

  prove every divisor in 2..powers.modulus.value() {
    powers.modulus.value().floor_mod(divisor) != 0
  } by {
    is_no_divisor(powers, divisor)
  }
}
