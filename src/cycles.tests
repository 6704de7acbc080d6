import ./helpers { Dice, Toy, all_toys, number, written }

fn expect_as_walked(factored: Factored, toy: Toy) {
  cycle = factored.cycle(whole.of(toy.seed))
  (lead_in, period) = toy.walk()
  expect cycle.lead_in == lead_in and cycle.period == whole.of(period)
}

test "agrees with a walk, for every tiny generator and seed" {
  modulus = each(2..=18)
  for toy in all_toys(modulus) {
    factored = Factored.new(toy.real())
    for seed in 0..modulus { expect_as_walked(factored, Toy { ..toy, seed }) }
  }
}

test "agrees with a walk, for larger ones" (dice: Dice) {
  expect_as_walked(Factored.new(dice.toy().real()), dice.toy())
}

fn lead_in_and_period(generator: Generator, seed: Str) -> (Int, Integer) {
  cycle = Factored.new(generator).cycle(number(seed))
  (cycle.lead_in, cycle.period)
}

test "gives the published periods" {
  expect lead_in_and_period(written("65539", "0", "2^31"), "1") == (0, number("2^29"))
  expect lead_in_and_period(written("16807", "0", "2^31-1"), "1") == (0, number("2^31-2"))
  expect lead_in_and_period(written("23", "0", "10^8+1"), "47594118") == (0, number("5882352"))
  expect lead_in_and_period(written("6364136223846793005", "1442695040888963407", "2^64"), "0")
    == (0, number("2^64"))
}

test "counts the longest lead-in that a modulus allows" {
  expect lead_in_and_period(written("2", "0", "2^64"), "1") == (64, number("1"))
  expect lead_in_and_period(written("2", "0", "10^8"), "1") == (8, number("312500"))
}
