// The command line: reads the operator's numbers, and prints what the other modules find.
import big { Integer }
import cli
import io
import system
import ./generator { Generator }
import ./input { BadInput, read_count, read_number, read_seed, value_of }
import ./job_syntax
import ./plan_report
import ./planning { Request }
import ./report
import ./stretches
import ./whole

// Audits the random number generator x -> (A x + C) mod M.
// A number may be written as 65539, 0x5DEECE66D, 0o13 (octal) or 2^31-1.
// A job may have its own number of draws, as in SEED:DRAWS or JOB=SEED:DRAWS.
// With --spare N, space also lists N spare seeds below the jobs' own.
data Options {
  multiplier: Text,       // what the generator multiplies by
  increment: Text = "0",  // what it then adds
  modulus: Text,          // what it divides by, to keep the remainder
  command: Command,
}

type Command =
  | report(seeds: List<Text>, Report)  // audit each SEED or JOB=SEED, or else the best seed
  | space(kept: List<Text>, Space)     // suggest seeds that avoid each other and any kept jobs

data Report {
  draws: Text?,  // how many values a job draws, unless it has its own count
}

Report is cli.Cli { draws as "-n --draws N" }

Options is cli.Cli {
  multiplier as "-a --multiplier A",
  increment as "-c --increment C",
  modulus as "-m --modulus M",
  command as "COMMAND"
}

data Space {
  jobs: Text,         // how many new jobs need a seed
  draws: Text,        // how many values each new job draws
  seed: Text?,        // share out this seed's cycle, in place of the longest one
  spare: Text = "0",  // how many spare seeds to list below the plan
}

Space is cli.Cli {
  jobs as "-j --jobs N", draws as "-n --draws N", seed as "-s --seed SEED", spare as "--spare N"
}

// The ways that a run can fail once its input has been read. Each holds the message for the user.
type Failure = refused(Text) | write_failed(Text)

// The generator has the constants that were typed, each in its own place.
spec fn is_as_typed(generator: Generator, options: Options) -> Bool {
  value_of(options.modulus) == generator.modulus
    and is_remainder_of(generator, generator.multiplier, options.multiplier)
    and is_remainder_of(generator, generator.increment, options.increment)
}

spec fn is_remainder_of(generator: Generator, kept: Integer, typed: Str) -> Bool {
  value_of(typed) is some(number)
    and kept.value() == number.value().floor_mod(generator.modulus.value())
}

fn read_generator(options: Options) -> Generator {
  claim if succeeds { is_as_typed(result, options) }

  multiplier = read_number("the multiplier", options.multiplier)
  increment = read_number("the increment", options.increment)
  modulus = read_number("the modulus", options.modulus)
  Generator.new(multiplier, increment, modulus) catch e { fail BadInput(e.message) }
}

// The request has the numbers that were typed, each in its own place.
spec fn is_requested(request: Request, options: Space) -> Bool {
  is_count_of(request.jobs, options.jobs)
    and value_of(options.draws) == request.draws
    and is_count_of(request.spares, options.spare)
    and match options.seed {
      some(typed) => request.seed is not none and value_of(typed) == request.seed
      none => request.seed is none
    }
}

fn read_request(kept: [Text], options: Space) -> Request {
  claim if succeeds { result.is_valid() and is_requested(result, options) }

  Request {
    jobs: read_job_count(options.jobs),
    draws: read_count("--draws", options.draws),
    seed: if options.seed is some(text) { read_seed("--seed", text) } else { none },
    spares: read_spare_count(options.spare),
    kept: job_syntax.read_kept(kept),
  }
}

// Each job gets a line of output, so there's no use for more than an Int can count.
fn read_job_count(text: Str) -> Int {
  claim if succeeds { result >= 1 and is_count_of(result, text) }

  read_count("--jobs", text).to_int() else fail BadInput("--jobs has to be below 2^63")
}

fn read_spare_count(text: Str) -> Int {
  claim if succeeds { result >= 0 and is_count_of(result, text) }

  count = read_number("--spare", text)
  if whole.is_less(count, whole.of(0)) { fail BadInput("--spare can't be negative") }
  count.to_int() else fail BadInput("--spare has to be below 2^63")
}

spec fn is_count_of(count: Int, typed: Str) -> Bool {
  value_of(typed) is some(number) and number.value() == count
}

fn run_report(generator: Generator, seeds: [Text], options: Report) {
  claim before report.text(_, audited, _) { job_syntax.have_different_names(audited) }

  jobs = job_syntax.read_all(seeds)
  draws = if options.draws is some(text) { read_count("--draws", text) } else { none }
  if draws is none { job_syntax.refuse_partial_counts(jobs) }
  print(add => add(report.text(generator, jobs, draws)))
}

fn run_space(generator: Generator, request: Request) {
  proved require request.is_valid()

  // What's printed is a plan for this request, or a refusal that it deserves.
  claim before plan_report.write(grant, _) { grant.answers(generator, request) }
  claim before plan_report.write(grant, _) {
    stretches.plan(grant.plan.room, request.jobs, request.draws) == grant.plan
  }

  claim before plan_report.explain(refusal, asked) {
    asked == request and refusal.is_justified(generator, request)
  }

  claim if succeeds { plan_report.write called }
  claim if fails :refused(_) { plan_report.explain called }

  match planning.answer(generator, request) {
    :granted(grant) => print(add => plan_report.write(grant, add))
    :refused(refusal) => fail Failure.refused(plan_report.explain(refusal, request))
  }
}

fn print(write: fn(fn([u8]) fails io.Error) fails io.Error) {
  io.with_stdout(write) catch e {
    fail Failure.write_failed("the output is incomplete: {e.text()}")
  }
}

fn print_help(lines: [LogLine]) {
  print(add => for line in lines { add("{line.unquoted()}\n") })
}

fn run(options: Options) {
  claim before run_report(generator, _, _) { is_as_typed(generator, options) }
  claim before run_space(generator, request) {
    is_as_typed(generator, options)
      and options.command is :space(_, space_options)
      and is_requested(request, space_options)
  }

  generator = read_generator(options)
  match options.command {
    :report(seeds, report_options) => run_report(generator, seeds, report_options)
    :space(kept, space_options) => run_space(generator, read_request(kept, space_options))
  }
}

// Prints the message on standard error, with any control characters escaped, and returns the code.
fn report_error(exit_code: u8, message: Str) -> u8 {
  io.report(exit_code, "lcg-audit: {system.unquoted_line(message)}")
}

fn report_failure(failure: Failure) -> u8 {
  match failure {
    :refused(message) => report_error(1, message)
    :write_failed(message) => report_error(3, message)
  }
}

fn main() -> u8 {
  // The exit code is never 0 if a part of the answer was lost.
  claim if result == 0 { io.with_stdout never failed }

  // It's 3 if any output was lost. Console doesn't say when that happens, so nothing prints by it.
  claim if io.with_stdout failed { result == 3 }
  claim Console.print never called and Console.line never called

  options = cli.read<Options>("lcg-audit", reject_repeats: true, prints_help: false) catch e {
    if e.reason is not :help { return cli.report(e) }
    print_help(e.help) catch failure { return report_failure(failure) }
    return 0
  }

  run(options) catch e {
    return match e {
      BadInput(bad) => report_error(2, bad.message)
      Failure(failure) => report_failure(failure)
    }
  }

  0
}
