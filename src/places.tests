import ./helpers { Dice, Toy, all_toys, number, small, written }

fn places_of(factored: Factored, seeds: [Integer]) -> List<Place> {
  locate(factored, seeds.map(seed => factored.cycle(seed)))
    .map(place => place else panic("it's within the limit"))
}

fn expect_as_walked(toy: Toy, seeds: [Int]) {
  factored = Factored.new(toy.real())
  var landmarks = Map<Int, Integer>()  // These go by each cycle's smallest value.
  for index, place in places_of(factored, seeds.map(seed => whole.of(seed))) {
    start = Toy { ..toy, seed: seeds[index] }
    (lead_in, period) = start.walk()
    on_cycle = start.run(max(lead_in, 1) + period).split_off(max(lead_in, 1))
    position = small(place.position)
    expect 0 <= position < period
    expect whole.of(on_cycle[(period - position) % period]) == place.landmark
    expect landmarks.get_or_insert(on_cycle.min() else 0, place.landmark) == place.landmark
  }
}

test "agrees with a walk, for every tiny generator and seed" {
  modulus = each(2..=24)
  for toy in all_toys(modulus) { expect_as_walked(toy, List.filled_by(modulus, seed => seed)) }
}

test "agrees with a walk, for larger ones" (dice: Dice, seeds: [u16; 12]) {
  expect_as_walked(dice.toy(), seeds.map(seed => Int(seed) % dice.modulus))
}

// Two seeds can share a cycle modulo each of these primes, and still not modulo their product.
test "tells cycles apart when the periods of the modulus's parts have factors in common" {
  modulus = each(7 * 13, 8 * 17, 9 * 19, 3 * 5 * 7)
  increment = each(0, 1)
  for multiplier in 1..modulus by 3 {
    toy = Toy { multiplier, increment, modulus, seed: 0 }
    expect_as_walked(toy, List.filled_by(modulus, seed => seed))
  }
}

test "finds how far apart two seeds are on a long cycle" (steps: u64) {
  generator = each(
    written("0x5DEECE66D", "11", "2^48"),
    written("16807", "12345", "2^31-1"),
    written("6225516706", "1", "10^10"),
    written("23", "0", "10^8+1"),
    written("3", "0", "2^61-1"),
  )
  factored = Factored.new(generator)
  first = factored.cycle(whole.of(1)).after_lead_in()
  apart = number("{steps}")
  found = places_of(factored, [copy first.seed, generator.jump(first.seed, apart)])
  expect found[0].landmark == found[1].landmark
  expect whole.divides(first.period, found[1].position.sub(found[0].position).sub(apart))
}

// These are the primes on each side of 10^13. With a multiplier of 1, the period is the modulus.
test "a period's primes may be as large as 10^13" {
  expect can_locate(Factored.new(written("1", "1", "10^13-29")).cycle(whole.of(0)))
  expect not can_locate(Factored.new(written("1", "1", "10^13+37")).cycle(whole.of(0)))
  expect can_locate(Factored.new(written("1", "0", "10^13+37")).cycle(whole.of(0)))
}
