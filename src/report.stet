// Puts the audit's findings into words.
import ./generator { Generator }
import ./primes

pub fn text(generator: Generator) -> Text {
  factors = primes.factor(generator.modulus)
  note = if factors.size == 1 { ", a prime" } else { "" }
  "Generator: {generator.formula()}\nModulus: {primes.product_text(factors)}{note}\n"
}
