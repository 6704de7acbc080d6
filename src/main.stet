// The command line: reads the operator's numbers, and prints what the other modules find.
import big { Integer }
import cli
import io
import printf
import system
import ./generator { Generator, is_remainder }
import ./numbers
import ./report
import ./whole

// Audits the random number generator x -> (A x + C) mod M.
// A number may be written as 65539, 0x5DEECE66D or 2^31-1.
data Options {
  multiplier: Text,       // what the generator multiplies by
  increment: Text = "0",  // what it then adds
  modulus: Text,          // what it divides by, to keep the remainder
  command: Command,
}

type Command =
  | report(seeds: List<Text>, Report)  // audit each SEED or JOB=SEED, or else the best seed

data Report {
  draws: Text?,  // warn of jobs that would repeat within N draws
}

Report is cli.Cli { draws as "-n --draws N" }

Options is cli.Cli {
  multiplier as "-a --multiplier A",
  increment as "-c --increment C",
  modulus as "-m --modulus M",
  command as "COMMAND"
}

// The ways that a run can fail. Each one holds the message for the user.
type Failure = bad_input(Text) | write_failed(Text)

fn read_number(what: Str, text: Str) -> Integer {
  numbers.parse(text) else fail Failure.bad_input(
    "{what} has to be a number such as 65539, 0x5DEECE66D or 2^31-1, of at most 5,000 digits"
  )
}

fn read_generator(options: Options) -> Generator {
  multiplier = read_number("the multiplier", options.multiplier)
  increment = read_number("the increment", options.increment)
  modulus = read_number("the modulus", options.modulus)
  Generator.new(multiplier, increment, modulus) catch e { fail Failure.bad_input(e.message) }
}

fn read_seed(what: Str, text: Str, generator: Generator) -> Integer {
  claim if succeeds { generator.holds(result.value()) }

  seed = read_number(what, text)
  if not is_remainder(seed, generator.modulus) {
    fail Failure.bad_input("{what} has to be at least 0 and below the modulus")
  }

  seed
}

fn read_count(what: Str, text: Str) -> Integer {
  claim if succeeds { result.value() >= 1 }

  count = read_number(what, text)
  if whole.is_less(count, whole.of(1)) { fail Failure.bad_input("{what} has to be at least 1") }
  count
}

// Reads SEED or JOB=SEED. A job that has no name goes by its position.
fn read_job(position: Int, text: Str, generator: Generator) -> report.Job {
  claim if succeeds { generator.holds(result.seed.value()) }

  (before, after) = text.cut_last('=')
  name = if after is none or before.is_blank() {
    "job {position}"
  } else {
    printf.replace_control_chars(before)
  }

  report.Job { name, seed: read_seed("the seed of {name}", after else before, generator) }
}

fn run_report(generator: Generator, seeds: [Text], options: Report) {
  var jobs = List<report.Job>()
  for index, text in seeds { jobs.push(read_job(index + 1, text, generator)) }
  draws = if options.draws is some(text) { read_count("--draws", text) } else { none }
  print(report.text(generator, jobs, draws))
}

fn print(text: Str) {
  io.with_stdout(add => add(text)) catch e {
    fail Failure.write_failed("the output is incomplete: {e.text()}")
  }
}

fn run(options: Options) {
  generator = read_generator(options)
  match options.command {
    :report(seeds, report_options) => run_report(generator, seeds, report_options)
  }
}

// Prints the message on standard error, with any control characters escaped, and returns the code.
fn report_error(exit_code: u8, message: Str) -> u8 {
  io.report(exit_code, "lcg-audit: {system.unquoted_line(message)}")
}

fn main() -> u8 {
  options = cli.read<Options>("lcg-audit") catch e { return cli.report(e) }
  run(options) catch failure {
    return match failure {
      :bad_input(message) => report_error(2, message)
      :write_failed(message) => report_error(3, message)
    }
  }

  0
}
