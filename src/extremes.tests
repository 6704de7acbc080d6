import ./helpers { Toy, all_toys, number, written }

fn expect_extremes(toy: Toy) {
  walked = List.filled_by(toy.modulus, seed => Toy { ..toy, seed }.walk().1)
  factored = Factored.new(toy.real())
  expect longest(factored).period.to_int() == walked.max()
  expect shortest(factored).period.to_int() == walked.min()
}

test "no seed of a small generator does better or worse" {
  for toy in all_toys(each(2..=30)) { expect_extremes(toy) }
}

test "nor of one whose modulus has several repeated primes" (multiplier: u8, increment: u8) {
  modulus = each(72, 100, 180)
  expect_extremes(Toy {
    multiplier: multiplier % modulus,
    increment: increment % modulus,
    modulus,
    seed: 0,
  })
}

test "finds the one seed that gets stuck" {
  generator = written("16807", "12345", "2^31-1")
  worst = shortest(Factored.new(generator))
  expect generator.next(worst.seed) == worst.seed
  expect longest(Factored.new(generator)).period == number("2^31-2")
}
