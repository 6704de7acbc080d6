// The command line: reads the operator's numbers, and prints what the other modules find.
import big { Integer }
import cli
import io
import system
import ./generator { Generator }
import ./numbers
import ./report

// Audits the random number generator x -> (A x + C) mod M.
// A number may be written as 65539, 0x5DEECE66D or 2^31-1.
data Options {
  multiplier: Text,       // what the generator multiplies by
  increment: Text = "0",  // what it then adds
  modulus: Text,          // what it divides by, to keep the remainder
  command: Command,
}

type Command =
  | report  // describe the generator

Options is cli.Cli {
  multiplier as "-a --multiplier A",
  increment as "-c --increment C",
  modulus as "-m --modulus M",
  command as "COMMAND"
}

// The ways that a run can fail. Each one holds the message for the user.
type Failure = bad_input(Text) | write_failed(Text)

fn read_number(what: Str, text: Str) -> Integer {
  numbers.parse(text) else fail Failure.bad_input(
    "{what} has to be a number such as 65539, 0x5DEECE66D or 2^31-1, of at most 5,000 digits"
  )
}

fn read_generator(options: Options) -> Generator {
  multiplier = read_number("the multiplier", options.multiplier)
  increment = read_number("the increment", options.increment)
  modulus = read_number("the modulus", options.modulus)
  Generator.new(multiplier, increment, modulus) catch e { fail Failure.bad_input(e.message) }
}

fn print(text: Str) {
  io.with_stdout(add => add(text)) catch e {
    fail Failure.write_failed("the output is incomplete: {e.text()}")
  }
}

fn run(options: Options) {
  audited = read_generator(options)
  match options.command {
    :report => print(report.text(audited))
  }
}

// Prints the message on standard error, with any control characters escaped, and returns the code.
fn report_error(exit_code: u8, message: Str) -> u8 {
  io.report(exit_code, "lcg-audit: {system.unquoted_line(message)}")
}

fn main() -> u8 {
  options = cli.read<Options>("lcg-audit") catch e { return cli.report(e) }
  run(options) catch failure {
    return match failure {
      :bad_input(message) => report_error(2, message)
      :write_failed(message) => report_error(3, message)
    }
  }

  0
}
