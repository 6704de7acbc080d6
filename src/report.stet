// Puts the audit's findings into words.
import big { Integer }
import unicode
import ./cycles { Cycle, Factored }
import ./digits
import ./extremes { is_longest }
import ./generator { Generator }
import ./jobs { Job, Usage }
import ./numbers { with_commas }
import ./overlaps
import ./primes
import ./relations { Relation }
import ./whole

const passing_merit = 0.1  // This is Knuth's pass mark.

// A job, beside the cycle of the seed that's shown for it.
type Audited { job: Job, cycle: Cycle }
  claim @job.leads_to(@cycle)

// With no jobs, it audits a seed that has the longest cycle. `draws` is for each job that has no
// count of its own.
pub fn text(generator: Generator, jobs: [Job], draws: Integer?) -> Text {
  claim before overview(factored, longest) {
    factored.generator == generator and longest.generator == generator and is_longest(longest)
  }

  factored = Factored.new(generator)
  longest = extremes.longest(factored)
  audited = jobs_to_audit(factored, jobs, longest, draws)
  var sections: List<Text> = [overview(factored, longest), cycles_section(audited, longest)]
  if overlaps_section(audited, factored) is some(section) { sections.push(section) }
  sections.push(digits_section(audited, factored))
  sections.push(planes_section(audited, generator.modulus))
  sections.join("\n")
}

fn jobs_to_audit(
  factored: Factored,
  jobs: [Job],
  longest: Cycle,
  draws: Integer?,
) -> List<Audited> {
  proved require longest.generator == factored.generator, is_longest(longest)

  // No job is left out, or is given another's seed or count.
  claim result.size == max(jobs.size, 1)
  claim every index, job in jobs {
    result[index].job == Job { ..job, draws: job.draws else draws }
  }

  claim every entry in result { entry.cycle.generator == factored.generator }
  claim if jobs.is_empty() { is_longest(result[0].cycle) }

  if jobs.is_empty() {
    return [Audited { job: Job { name: "best seed", seed: longest.seed, draws }, cycle: longest }]
  }

  jobs.map(job => Audited {
    job: Job { ..job, draws: job.draws else draws },
    cycle: factored.cycle(job.seed),
  })
}

fn overview(factored: Factored, longest: Cycle) -> Text {
  shortest = extremes.shortest(factored)
  prime_note = if factored.modulus_primes.size == 1 { ", a prime" } else { "" }
  lines = [
    "Generator: {factored.generator.formula()}",
    "Modulus: {primes.product_text(factored.modulus_primes)}{prime_note}",
    "Longest cycle: {with_commas(longest.period)}, as from seed {longest.seed}",
    "Shortest cycle: {with_commas(shortest.period)}, as from seed {shortest.seed}",
  ]

  lines.join("\n") + "\n"
}

fn cycles_section(audited: [Audited], longest: Cycle) -> Text {
  var rows: List<List<Text>> = [["job", "seed", "lead-in", "period"]]
  for Audited { job, cycle } in audited {
    var warnings = List<Text>()
    if shortness(cycle, longest) is some(reason) { warnings.push("SHORT: {reason}") }
    if job.draws is some(count) and whole.is_less(cycle.fresh_draws(), count) {
      warnings.push("REPEATS after draw {with_commas(cycle.fresh_draws())}")
    }

    rows.push([
      job.name,
      "{job.seed}",
      "{cycle.lead_in}",
      with_commas(cycle.period),
      warnings.join("; "),
    ])
  }

  "CYCLES\n" + unicode.format_table(rows, [:left, :right, :right, :right])
}

// Says why a cycle counts as short, if it does.
fn shortness(cycle: Cycle, longest: Cycle) -> Text? {
  if cycle.period != longest.period {
    return "1/{with_commas(whole.quotient(longest.period, cycle.period))} of the longest cycle"
  }

  if whole.is_less(cycle.period.mul_int(100), cycle.generator.modulus) {
    return "under 1% of the modulus"
  }

  none
}

// There's none unless there are several jobs, and they have counts.
fn overlaps_section(audited: [Audited], factored: Factored) -> Text? {
  proved require every entry in audited { entry.cycle.generator == factored.generator }

  // Each job is checked with its own name, seed and count.
  claim before overlaps.find(_, checked) {
    checked.size == audited.size and every index, entry in audited {
      checked[index].cycle == entry.cycle and checked[index].is_of(entry.job, factored.generator)
    }
  }

  if audited.size < 2 { return none }
  var usages = List<Usage>()
  for entry in audited { usages.push(try entry.job.usage(entry.cycle)) }

  var rows: List<List<Text>> = [["job", "draws", "safe draws"]]
  for index, found in overlaps.find(factored, usages) {
    job = usages[index]
    rows.push([job.name, with_commas(job.draws)] + overlap_cells(found, usages))
  }

  "OVERLAPS\n" + unicode.format_table(rows, [:left, :right, :right])
}

fn overlap_cells(found: overlaps.Finding?, jobs: [Usage]) -> List<Text> {
  finding = found else return ["unknown", "NOT CHECKED"]
  shared = finding.overlap else return [with_commas(finding.safe_draws)]
  [
    with_commas(finding.safe_draws),
    "OVERLAP: draw {with_commas(shared.draw)} is draw {with_commas(shared.other_draw)} of "
      + jobs[shared.other].name,
  ]
}

fn digits_section(audited: [Audited], factored: Factored) -> Text {
  findings =
    audited.map(entry => digits_table(digits.weaknesses(entry.cycle, factored.modulus_primes)))
  "WEAK LOW DIGITS\n" + by_finding(audited, findings)
}

fn digits_table(weaknesses: [digits.Weakness]) -> Text {
  if weaknesses.is_empty() {
    return "none repeat sooner than the whole value, in bases that divide the modulus\n"
  }

  var rows: List<List<Text>> = [["last", "lead-in", "period"]]
  for weak in weaknesses {
    note = if weak.cycle.period == whole.of(1) { "STUCK" } else { "" }
    rows.push([digits_name(weak), "{weak.cycle.lead_in}", with_commas(weak.cycle.period), note])
  }

  unicode.format_table(rows, [:left, :right, :right])
}

fn digits_name(weak: digits.Weakness) -> Text {
  if weak.base == whole.of(2) { return weak.count.with_noun("bit", "bits") }
  if weak.base == whole.of(10) {
    return weak.count.with_noun("decimal digit", "decimal digits")
  }

  "{weak.count.with_noun("digit", "digits")} in base {weak.base}"
}

fn planes_section(audited: [Audited], modulus: Integer) -> Text {
  var finder = relations.Finder.new(), findings = List<Text>()
  for Audited { cycle, .. } in audited {
    found = finder.find(cycle)
    var finding = planes_table(found)
    if cycle.lead_in > 0 {
      finding.add(wider_gaps_table(found, finder.find(cycle.after_lead_in())))
    }

    findings.push(finding)
  }

  "PLANES (each relation holds mod {modulus} for every n, where x[0] is the seed)\n"
    + by_finding(audited, findings)
}

fn planes_table(found: [Relation]) -> Text {
  var rows: List<List<Text>> = [measure_names + ["relation"]]
  for relation in found {
    rows.push(measures(relation) + ["{sum_text(relation.coefficients)} = {relation.remainder}"])
  }

  unicode.format_table(rows, [:right, :right, :right, :right])
}

// A few values of lead-in can hide the planes that all later ones are on. This leaves out the
// cycle's relations themselves, since each one that's reported has to hold for the whole sequence.
fn wider_gaps_table(overall: [Relation], on_cycle: [Relation]) -> Text {
  var rows: List<List<Text>> = [measure_names]
  for index, relation in on_cycle {
    if whole.is_less(relation.length_squared(), overall[index].length_squared()) {
      rows.push(measures(relation))
    }
  }

  if rows.size == 1 { return "" }
  "After the lead-in, the gaps are wider:\n"
    + unicode.format_table(rows, [:right, :right, :right, :right])
}

const measure_names: List<Text> = ["outputs", "max planes", "gap", "merit", ""]

fn measures(relation: Relation) -> List<Text> {
  [
    "{relation.coefficients.size}",
    with_commas(relation.planes()),
    gap_text(relation.length_squared()),
    merit_text(relation.merit()),
    if relation.merit() < passing_merit { "POOR" } else { "" },
  ]
}

// The distance between planes, as a part of the outputs' range, with its denominator cut to tenths.
fn gap_text(length_squared: Integer) -> Text {
  tenths = length_squared.mul_int(100).magnitude.sqrt().to_integer()
  ten = whole.of(10)
  "1/{with_commas(whole.quotient(tenths, ten))}.{whole.remainder(tenths, ten)}"
}

// Rounds down, so that a merit that fails is never shown as the pass mark.
fn merit_text(merit: F64) -> Text { ((merit * 1000.0).floor() / 1000.0).to_fixed(3) }

// Writes a weighted sum of outputs, as in "9 x[n] - 6 x[n+1] + x[n+2]".
fn sum_text(coefficients: [Integer]) -> Text {
  var text = ""
  for offset, coefficient in coefficients {
    if coefficient.is_zero() { continue }
    if coefficient.negative { text.add(" - ") } else if not text.is_empty() { text.add(" + ") }
    if coefficient.abs() != whole.of(1) { text.add("{coefficient.abs()} ") }
    text.add(if offset == 0 { "x[n]" } else { "x[n+{offset}]" })
  }

  text
}

// Writes each finding once, below the names of the jobs that share it.
fn by_finding(audited: [Audited], findings: [Text]) -> Text {
  var names = Map<Text, List<Text>>()
  for index, finding in findings {
    names.get_or_insert(finding, []).push(audited[index].job.name)
  }

  var text = ""
  for finding, sharing in names {
    text.add("For {sharing.join(", ")}:\n")
    for line in finding.lines() { text.add("  {line}\n") }
  }

  text
}
