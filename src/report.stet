// Puts the audit's findings into words.
import big { Integer }
import unicode
import ./cycles { Cycle, Factored }
import ./digits
import ./extremes
import ./generator { Generator }
import ./numbers { with_commas }
import ./primes
import ./whole

pub data Job { name: Text, seed: Integer }

data TracedJob { name: Text, cycle: Cycle }

// With no jobs, it audits a seed that has the longest cycle.
pub fn text(generator: Generator, jobs: [Job], draws: Integer?) -> Text {
  proved require every job in jobs { generator.holds(job.seed.value()) }

  factored = Factored.new(generator)
  longest = extremes.longest(factored)
  var traced = List<TracedJob>()
  for job in jobs {
    traced.push(TracedJob { name: job.name, cycle: factored.cycle(job.seed) })
  }

  if jobs.is_empty() { traced.push(TracedJob { name: "best seed", cycle: longest }) }

  sections = [
    overview(factored, longest),
    cycles_section(traced, longest, draws),
    digits_section(traced, factored),
  ]
  sections.join("\n")
}

fn overview(factored: Factored, longest: Cycle) -> Text {
  shortest = extremes.shortest(factored)
  prime_note = if factored.modulus_primes.size == 1 { ", a prime" } else { "" }
  lines = [
    "Generator: {factored.generator.formula()}",
    "Modulus: {primes.product_text(factored.modulus_primes)}{prime_note}",
    "Longest cycle: {with_commas(longest.period)}, as from seed {longest.seed}",
    "Shortest cycle: {with_commas(shortest.period)}, as from seed {shortest.seed}",
  ]

  lines.join("\n") + "\n"
}

fn cycles_section(jobs: [TracedJob], longest: Cycle, draws: Integer?) -> Text {
  var rows: List<List<Text>> = [["job", "seed", "lead-in", "period"]]
  for job in jobs {
    cycle = job.cycle
    var warnings = List<Text>()
    if shortness(cycle, longest) is some(reason) { warnings.push("SHORT: {reason}") }
    if draws is some(count) and whole.is_less(fresh_draws(cycle), count) {
      warnings.push("REPEATS after draw {with_commas(fresh_draws(cycle))}")
    }

    rows.push([
      job.name,
      "{cycle.seed}",
      "{cycle.lead_in}",
      with_commas(cycle.period),
      warnings.join("; "),
    ])
  }

  "CYCLES\n" + unicode.format_table(rows, [:left, :right, :right, :right])
}

// Says why a cycle counts as short, if it does.
fn shortness(cycle: Cycle, longest: Cycle) -> Text? {
  if cycle.period != longest.period {
    return "1/{with_commas(whole.quotient(longest.period, cycle.period))} of the longest cycle"
  }

  if whole.is_less(cycle.period.mul_int(100), cycle.generator.modulus) {
    return "under 1% of the modulus"
  }

  none
}

// How many draws are all different. The first draw is the value after the seed, so a seed in the
// lead-in is never drawn.
fn fresh_draws(cycle: Cycle) -> Integer { cycle.period.add_int(max(cycle.lead_in - 1, 0)) }

fn digits_section(jobs: [TracedJob], factored: Factored) -> Text {
  findings = jobs.map(job => digits_table(digits.weaknesses(job.cycle, factored.modulus_primes)))
  "WEAK LOW DIGITS\n" + by_finding(jobs, findings)
}

fn digits_table(weaknesses: [digits.Weakness]) -> Text {
  if weaknesses.is_empty() { return "none, in the bases that divide the modulus\n" }
  var rows: List<List<Text>> = [["last", "lead-in", "period"]]
  for weak in weaknesses {
    note = if weak.cycle.period == whole.of(1) { "STUCK" } else { "" }
    rows.push([digits_name(weak), "{weak.cycle.lead_in}", with_commas(weak.cycle.period), note])
  }

  unicode.format_table(rows, [:left, :right, :right])
}

fn digits_name(weak: digits.Weakness) -> Text {
  if weak.base == whole.of(2) { return weak.count.with_noun("bit", "bits") }
  if weak.base == whole.of(10) {
    return weak.count.with_noun("decimal digit", "decimal digits")
  }

  "{weak.count.with_noun("digit", "digits")} in base {weak.base}"
}

// Writes each finding once, below the names of the jobs that share it.
fn by_finding(jobs: [TracedJob], findings: [Text]) -> Text {
  var names = Map<Text, List<Text>>()
  for index, finding in findings { names.get_or_insert(finding, []).push(jobs[index].name) }
  var text = ""
  for finding, sharing in names {
    text.add("For {sharing.join(", ")}:\n")
    for line in finding.lines() { text.add("  {line}\n") }
  }

  text
}
