// These tests run the real main on a simulated machine. This file has its help and its output, and
// what the tests in end_to_end/ share. Those have a file for each other subject.
import server/scenarios { CommandResult, run_command, start_command }

pub fn with_tool(scene: fn()) { scenarios.run(main, autostart: false, scene) }

// The part of a report that starts with this heading.
pub fn section(heading: Str, arguments: Str) -> Text {
  output = run_command("report {arguments}").stdout
  found = output.split_text("\n\n").first_where(part => part.starts_with(heading))
  (found else panic("the report has that section")).trim_end()
}

pub fn refused(reason: Str) -> CommandResult {
  CommandResult { exit_code: 1, stderr: "lcg-audit: refused: {reason}\n" }
}

// The refusal of a request that's larger than a cycle with no kept jobs in the way.
pub fn too_large(needs: Str) -> CommandResult { refused("the request needs {needs}") }

pub type Small = Int where 2 <= it <= 40

test "the help mentions spares" with scenarios {
  command = each("--help", "space --help")
  with_tool(() => { expect run_command(command).stdout.contains("--spare N") })
}

test "a command's help is printed in full, however it's asked for" with scenarios {
  request = each("report --help", "report -h", "help report")
  with_tool(() => {
    expected = """
      usage: lcg-audit report [options] [SEEDS...]
      audit each SEED or JOB=SEED, or else the best seed
        -a, --multiplier A  what the generator multiplies by (required)
        -c, --increment C   what it then adds (0 by default)
        -m, --modulus M     what it divides by, to keep the remainder (required)
        -n, --draws N       how many values a job draws, unless it has its own count
        -h, --help
      """
    expect run_command(request) == CommandResult { stdout: expected + "\n" }
  })
}

test "the help for space is printed in full" with scenarios {
  with_tool(() => {
    expected = """
      usage: lcg-audit space [options] [KEPT...]
      suggest seeds that avoid each other and any kept jobs
        -a, --multiplier A  what the generator multiplies by (required)
        -c, --increment C   what it then adds (0 by default)
        -m, --modulus M     what it divides by, to keep the remainder (required)
        -j, --jobs N        how many new jobs need a seed (required)
        -n, --draws N       how many values each new job draws (required)
        -s, --seed SEED     share out this seed's cycle, in place of the longest one
        --spare N           how many spare seeds to list below the plan (0 by default)
        -h, --help
      """
    expect run_command("space --help") == CommandResult { stdout: expected + "\n" }
  })
}

test "a reader that goes away ends the tool with 141" with scenarios {
  request = each("report -a 5 -m 8", "--help")
  with_tool(() => {
    process = start_command(request)
    process.close_output()
    expect process.wait_for_exit(1m) == 141
  })
}
