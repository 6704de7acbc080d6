// Puts the audit's findings into words.
import ./cycles { Cycle, Factored }
import ./extremes
import ./generator { Generator }
import ./numbers { with_commas }
import ./primes

pub fn text(generator: Generator) -> Text {
  factored = Factored.new(generator)
  overview(factored, extremes.longest(factored))
}

fn overview(factored: Factored, longest: Cycle) -> Text {
  shortest = extremes.shortest(factored)
  prime_note = if factored.modulus_primes.size == 1 { ", a prime" } else { "" }
  lines = [
    "Generator: {factored.generator.formula()}",
    "Modulus: {primes.product_text(factored.modulus_primes)}{prime_note}",
    "Longest cycle: {with_commas(longest.period)}, as from seed {longest.seed}",
    "Shortest cycle: {with_commas(shortest.period)}, as from seed {shortest.seed}",
  ]

  lines.join("\n") + "\n"
}
