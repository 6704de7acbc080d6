import ./helpers { number }

fn factored(text: Str) -> Text { product_text(factor(number(text))) }

fn by_trial_division(whole_number: Int) -> List<Integer> {
  var found = List<Integer>(), left = whole_number, divisor = 2
  while divisor * divisor <= left {
    if left % divisor == 0 {
      found.push(whole.of(divisor))
      left /= divisor
    } else {
      divisor += 1
    }
  }

  if left > 1 { found.push(whole.of(left)) }
  found
}

test "agrees with trial division on every small number" {
  for small in 1..3000 { expect factor(whole.of(small)) == by_trial_division(small) }
}

test "agrees with trial division on products" (left: u16, right: u16) {
  product = (Int(left) + 1000) * (Int(right) + 1000)
  expect powers(factor(whole.of(product))) == powers(by_trial_division(product))
}

test "factors well-known moduli" {
  expect factored("2^31-1") == "2147483647"
  expect factored("10^8+1") == "17 * 5882353"
  expect factored("10^10") == "2^10 * 5^10"
  expect factored("2^64+1") == "274177 * 67280421310721"
  expect factored("2^127-1") == "170141183460469231731687303715884105727"
}

test "isn't fooled by composites that pass the first tests" {
  expect factored("561") == "3 * 11 * 17"
  expect factored("3215031751") == "151 * 751 * 28351"
  expect factored("3825123056546413051") == "149491 * 747451 * 34233211"
}

test "splits powers of large primes, and a square that passes Fermat's test" {
  expect product_text(factor(number("2^61-1").pow(3))) == "2305843009213693951^3"
  expect factored("1093^2") == "1093^2"
}
