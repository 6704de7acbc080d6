import ./helpers { written }

fn is_period_of_one(multiplier: Str, primes: [Int]) -> Bool {
  is_period(written(multiplier, "0", "13"), whole.of(1), primes.map(prime => whole.of(prime)))
}

// Modulo 13, the powers of 2 repeat after 12 steps, those of 4 after 6, and those of 1 after 1.
test "accepts the smallest period" {
  expect is_period_of_one("2", [2, 2, 3])
  expect is_period_of_one("4", [2, 3])
  expect is_period_of_one("1", [])
}

test "refuses a multiple of the period, a part of it, and a start that never comes back" {
  expect not is_period_of_one("4", [2, 2, 3])
  expect not is_period_of_one("2", [2, 3])
  expect not is_period_of_one("0", [])
}
