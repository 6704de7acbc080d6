// These tests run the real main on a simulated machine.
import server/scenarios { CommandResult, run_command, start_command }

fn with_tool(scene: fn()) { scenarios.run(main, autostart: false, scene) }

fn bad_input(message: Str) -> CommandResult {
  CommandResult { exit_code: 2, stderr: "lcg-audit: {message}\n" }
}

test "the report names the generator and factors its modulus" with scenarios {
  with_tool(() => {
    expect run_command("report -a 0x5DEECE66D -c 11 -m 2^48").stdout
      .starts_with("Generator: x -> (25214903917 x + 11) mod 281474976710656\nModulus: 2^48\n")
  })
}

test "constants are checked" with scenarios {
  with_tool(() => {
    expect run_command("report -a 0 -m 1") == bad_input("the modulus has to be at least 2")
    expect run_command("report -a 0-1 -m 8") == bad_input("the multiplier can't be negative")
    expect run_command("report -a 5 -c 1-2 -m 8") == bad_input("the increment can't be negative")
    expect run_command("report -a 5 -m eight") == bad_input(
      "the modulus has to be a number such as 65539, 0x5DEECE66D or 2^31-1, of at most 5,000 digits"
    )
  })
}

test "seeds and counts are checked" with scenarios {
  with_tool(() => {
    expect run_command("report -a 5 -m 8 1 0-1") == bad_input("the seed of job 2 can't be negative")
    expect run_command("report -a 5 -m 8 payroll=1-2")
      == bad_input("the seed of payroll can't be negative")
    expect run_command("report -a 5 -m 8 --draws 0") == bad_input("--draws has to be at least 1")
  })
}

test "a second value doesn't replace an option's first" with scenarios {
  with_tool(() => {
    expect run_command("report -a 65539 -m 2^31 -n 10^7 pay=1 -n 10^6 tax=19")
      == bad_input("--draws was given twice (see --help)")
    expect run_command("-a 5 space --multiplier 5 -m 8 -j 1 -n 1")
      == bad_input("--multiplier was given twice (see --help)")
  })
}

test "no option can be given twice, in either spelling or on either side of the command"
    with scenarios {
  (command, others, short, long) = each(
    ("report", "-m 8", "-a", "--multiplier"),
    ("report", "-a 5 -m 8", "-c", "--increment"),
    ("report", "-a 5", "-m", "--modulus"),
    ("report", "-a 5 -m 8", "-n", "--draws"),
    ("space", "-m 8 -j 1 -n 1", "-a", "--multiplier"),
    ("space", "-a 5 -m 8 -j 1 -n 1", "-c", "--increment"),
    ("space", "-a 5 -j 1 -n 1", "-m", "--modulus"),
    ("space", "-a 5 -m 8 -n 1", "-j", "--jobs"),
    ("space", "-a 5 -m 8 -j 1", "-n", "--draws"),
    ("space", "-a 5 -m 8 -j 1 -n 1", "-s", "--seed"),
    ("space", "-a 5 -m 8 -j 1 -n 1", "--spare", "--spare"),
  )
  (first, second) = (each("{short} 2", "{long}=2"), each("{short} 2", "{long} 3"))
  twice = bad_input("{long} was given twice (see --help)")
  with_tool(() => {
    expect run_command("{command} {first} {others}").exit_code != 2
    expect run_command("{command} {first} {others} {second}") == twice

    // Only the generator's options can come before the command.
    if short is "-a" | "-c" | "-m" {
      expect run_command("{first} {command} {others} {second}") == twice
      expect run_command("{first} {second} {command} {others}") == twice
    }
  })
}

// The part of a report that starts with this heading.
fn section(heading: Str, arguments: Str) -> Text {
  output = run_command("report {arguments}").stdout
  found = output.split_text("\n\n").first_where(part => part.starts_with(heading))
  (found else panic("the report has that section")).trim_end()
}

test "a whole report for a best seed that has a lead-in" with scenarios {
  with_tool(() => {
    expected = """
      Generator: x -> (3141592622 x + 2718281829) mod 10000000000
      Modulus: 2^10 * 5^10
      Longest cycle: 7,812,500, as from seed 0
      Shortest cycle: 1, as from seed 8079704551

      CYCLES
      job        seed  lead-in     period
      best seed     0       10  7,812,500  SHORT: under 1% of the modulus

      WEAK LOW DIGITS
      For best seed:
        last              lead-in   period
        1 bit                   1        1  STUCK
        2 bits                  2        1  STUCK
        3 bits                  3        1  STUCK
        4 bits                  4        1  STUCK
        8 bits                  8        1  STUCK
        1 decimal digit         1        4
        2 decimal digits        2       20
        3 decimal digits        3      100
        4 decimal digits        4      500
        8 decimal digits        8  312,500

      PLANES (each relation holds mod 10000000000 for every n, where x[0] is the seed)
      For best seed:
        outputs  max planes         gap  merit        relation
              2      67,654  1/67,428.3  1.428        67428 x[n] + 226 x[n+1] = 4331693354
              3       1,479     1/965.1  0.376        626 x[n] - 723 x[n+1] - 130 x[n+2] = 5907066923
              4         334     1/243.9  1.746        96 x[n] + 8 x[n+1] + 224 x[n+2] - 6 x[n+3] = 1664865422
              5          78      1/40.5  0.057  POOR  8 x[n] + 32 x[n+1] - 12 x[n+2] - 19 x[n+3] - 7 x[n+4] = 6159409102
              6          78      1/40.5  2.287        8 x[n] + 32 x[n+1] - 12 x[n+2] - 19 x[n+3] - 7 x[n+4] = 6159409102
              7          53      1/26.0  3.854        2 x[n] + 5 x[n+1] - 10 x[n+2] - 2 x[n+3] - x[n+4] + 16 x[n+5] + 17 x[n+6] = 8152022877
              8          29      1/12.5  0.246        4 x[n] - 8 x[n+1] + x[n+2] + 7 x[n+3] + 4 x[n+4] - x[n+5] - x[n+6] + 3 x[n+7] = 2717340959
        After the lead-in, the gaps are wider:
        outputs  max planes        gap  merit
              2       2,371  1/1,733.4  0.000  POOR
              3         227    1/152.0  0.001  POOR
              4          74     1/43.7  0.001  POOR
              5          42     1/23.8  0.004  POOR
              6          20      1/8.9  0.000  POOR
              7          21      1/8.7  0.001  POOR
              8          18      1/7.6  0.004  POOR
      """
    expect run_command("report -a 3141592622 -c 2718281829 -m 10^10")
      == CommandResult { stdout: expected + "\n" }
  })
}

// 16807 * 1700123165 + 12345 leaves 1700123165 again, and the other seeds share one cycle.
test "the overview gives the longest and the shortest cycle, each with its seed" with scenarios {
  with_tool(() => {
    expect section("Generator", "-a 16807 -c 12345 -m 2^31-1 7") == """
      Generator: x -> (16807 x + 12345) mod 2147483647
      Modulus: 2147483647, a prime
      Longest cycle: 2,147,483,646, as from seed 0
      Shortest cycle: 1, as from seed 1700123165
      """
  })
}

test "with no seeds, one that has the longest cycle is audited" with scenarios {
  with_tool(() => {
    expect section("CYCLES", "-a 65539 -m 2^31").ends_with("best seed     1        0  536,870,912")
  })
}

test "constants and seeds above the modulus count as their remainders" with scenarios {
  with_tool(() => {
    expect run_command("report -a 69069 -c 65537 -m 2^16")
      == run_command("report -a 3533 -c 1 -m 2^16")
    expect run_command("space -a 5 -m 8 -j 1 -n 1 -s 11")
      == run_command("space -a 5 -m 8 -j 1 -n 1 -s 3")
    expect section("CYCLES", "-a 5 -m 8 11").ends_with("job 1    11        0       2")
  })
}

type Small = Int where 2 <= it <= 40

// Each # is a place where the command line takes a number.
test "a number means the same in every notation, wherever it's given" (number: Small)
    with scenarios {
  command = each(
    "report -a # -c # -m #+999 -n # # pay=# #:# tax=#:#",
    "space -a # -c # -m #+999 -j # -n # -s #",
    "space -a # -c # -m #+999 -j 1 -n 1 #:# pay=1:#",
    "space -a 1 -c 1 -m 2^20 -j 99 -n 1 --spare #",
  )
  notation =
    each("0x{number.hex(1)}", "0o{number.to_radix(8, 1)}", "{number}^1", "2^6-{64 - number}")
  with_tool(() => {
    in_decimal = run_command(command.replace("#", "{number}"))
    expect in_decimal.exit_code != 2
    expect run_command(command.replace("#", notation)) == in_decimal
  })
}

test "a leading zero is refused, with both ways to write the number" with scenarios {
  with_tool(() => {
    expect run_command("report -a 0273673163155 -c 013 -m 2^48") == bad_input(
      "the multiplier has a leading zero in 0273673163155. Write 273673163155 for decimal, or "
        + "0o273673163155 for octal"
    )
    expect run_command("report -a 5 -c 00 -m 8")
      == bad_input("the increment has a leading zero in 00. Write 0 for decimal, or 0o0 for octal")
    expect run_command("report -a 5 -m 2^031-1") == bad_input(
      "the modulus has a leading zero in 031. Write 31 for decimal, or 25 for octal, since 0o31 "
        + "can't be an exponent"
    )
    expect run_command("report -a 5 -m 8 pay=0090") == bad_input(
      "the seed of pay has a leading zero in 0090. Write 90 for decimal, since octal, as in 0o13, "
        + "has no 8 or 9"
    )
  })
}

test "a leading zero is refused wherever a number goes" with scenarios {
  (what, command) = each(
    ("the multiplier", "report -a # -m 8"),
    ("the increment", "report -a 5 -c # -m 8"),
    ("the modulus", "report -a 5 -m #"),
    ("--draws", "report -a 5 -m 8 -n #"),
    ("the seed of job 2", "report -a 5 -m 8 1 #"),
    ("the seed of pay", "report -a 5 -m 8 pay=#"),
    ("the seed of pay", "report -a 5 -m 8 pay=#:1"),
    ("the number of draws of pay", "report -a 5 -m 8 pay=1:#"),
    ("--jobs", "space -a 5 -m 8 -j # -n 1"),
    ("--draws", "space -a 5 -m 8 -j 1 -n #"),
    ("--seed", "space -a 5 -m 8 -j 1 -n 1 -s #"),
    ("--spare", "space -a 5 -m 8 -j 1 -n 1 --spare #"),
    ("the seed of job 1", "space -a 5 -m 8 -j 1 -n 1 #:1"),
    ("the number of draws of job 1", "space -a 5 -m 8 -j 1 -n 1 1:#"),
  )
  with_tool(() => {
    for number in ["013", "1+013", "'99 - 013'", "013^2", "2^013"] {
      outcome = run_command(command.replace("#", number))
      expect outcome.exit_code == 2 and outcome.stdout == ""
      expect outcome.stderr.starts_with("lcg-audit: {what} has a leading zero in 013. Write 13 for")
    }
  })
}

test "a job's name may begin with a zero" with scenarios {
  with_tool(() => {
    expect section("WEAK", "-a 5 -m 8 007=1").contains("For 007:")
  })
}

test "drand48's constants can be given in octal" with scenarios {
  with_tool(() => {
    expected = """
      Generator: x -> (25214903917 x + 11) mod 281474976710656
      Cycle: 281,474,976,710,656, from seed 0
      Draws asked for each job: 1,000,000
      Draws that are safe for each job: 86,980,551,294,885

      job  seed
        1  0
        2  104533330903775
      """
    expect run_command("space -a 0o273673163155 -c 0O013 -m 2^48 -j 2 -n 10^6")
      == CommandResult { stdout: expected + "\n" }
  })
}

test "a job's name can't control the terminal" with scenarios {
  with_tool(() => {
    output = run_command("report -a 5 -m 8 pay\u{1b}roll=1").stdout
    expect output.contains("For pay\u{fffd}roll:") and not output.contains("\u{1b}")
  })
}

test "two jobs that would be shown with one name are refused" with scenarios {
  (jobs, name) = each(
    ("pay=1 pay=1024", "pay"),
    ("pay=1 bill=2 pay=1", "pay"),
    ("'job 2=1' 5", "job 2"),
    ("=5 'job 1=1'", "job 1"),
    ("pay\u{1b}=1 pay\u{7}=2", "pay\u{fffd}"),
  )
  with_tool(() => {
    expect run_command("report -a 16807 -m 2^31-1 {jobs}")
      == bad_input("the job name \"{name}\" is used twice")
  })
}

test "names that differ at all are allowed, even with equal seeds" with scenarios {
  with_tool(() => {
    expect section("WEAK", "-a 5 -m 8 pay=1 Pay=1 'p ay=1' 'job 4=1' 1 =1")
      .contains("For pay, Pay, p ay, job 4, job 5, job 6:")
    expect section("WEAK", "-a 5 -m 8 \u{e9}=1 e\u{301}=1").contains("For \u{e9}, e\u{301}:")
  })
}

fn bad_name(name: Str) -> CommandResult {
  bad_input(
    "the job name \"{name}\" can't hold '=', ':' or ',', or begin or end with a space. "
      + "Give one job to an argument"
  )
}

test "jobs that are joined in one argument are refused" with scenarios {
  request = "space -a 65539 -m 2^31 -j 2 -n 10^7"
  with_tool(() => {
    expect run_command("{request} pay=1:10^7,odd=5:10^7") == bad_name("pay=1:10^7,odd")
    expect run_command("{request} '1:10^7 odd=5:10^7'") == bad_name("1:10^7 odd")
  })
}

data TypedJob { name: Int, seed: u8, draws: Small } where 0 <= name <= 4

fn TypedJob.text(self) -> Text {
  names = ["", "=", " =", "pay=", "night pay="]
  "{names[@name]}{@seed}:{@draws}"
}

type TypedJobs = List<TypedJob> where 2 <= it.size <= 4

test "jobs that are read one by one are refused as a list, however it's joined" (jobs: TypedJobs)
    with scenarios {
  command = each("report -a 5 -c 1 -m 2^10", "space -a 5 -c 1 -m 2^10 -j 1 -n 1")
  typed = jobs.map(job => job.text())
  with_tool(() => {
    for job in typed { expect run_command("{command} '{job}'").exit_code == 0 }
    for joint in ["", " ", ",", ", ", ";", "\t", "\n", "+", " and "] {
      outcome = run_command("{command} '{typed.join(joint)}'")
      expect outcome.exit_code == 2 and outcome.stdout == ""
    }
  })
}

test "a name can't pass for another, or for two" with scenarios {
  name = each("pay ", " pay", "a, b")
  with_tool(() => {
    expect run_command("report -a 65539 -m 2^31 -n 10 pay=3 '{name}=3'") == bad_name(name)
  })
}

test "a name can't hold a separator, in either command" with scenarios {
  command = each("report -a 5 -m 8", "space -a 5 -m 8 -j 1 -n 1")
  with_tool(() => {
    for name in ["night:2", "a=b", "a,b", "=", ":", ",", " : "] {
      expect run_command("{command} '{name}=1:1'") == bad_name(name)
    }

    expect run_command("{command} '\u{1b},=1:1'") == bad_name("\u{fffd},")
  })
}

test "a blank name goes by its position, and a name may have inner spaces" with scenarios {
  with_tool(() => {
    expect section("WEAK", "-a 5 -m 8 ' =1' ' \t =1' 'night  pay=1'")
      .contains("For job 1, job 2, night  pay:")
  })
}

test "short cycles are flagged" with scenarios {
  with_tool(() => {
    expect section("CYCLES", "-a 65539 -m 2^31 payroll=1 billing=1024 0 --draws 10^6") == """
      CYCLES
      job      seed  lead-in       period
      payroll     1        0  536,870,912
      billing  1024        0      524,288  SHORT: 1/1,024 of the longest cycle; REPEATS after draw 524,288
      job 3       0        0            1  SHORT: 1/536,870,912 of the longest cycle; REPEATS after draw 1
      """
    expect section("CYCLES", "-a 2 -m 2^31-1").ends_with("31  SHORT: under 1% of the modulus")
  })
}

// Every seed has the same period here, so only the modulus can make it short.
test "a cycle is short below 1% of the modulus, and not at it" with scenarios {
  with_tool(() => {
    expect section("CYCLES", "-a 1 -c 100 -m 700 0").ends_with("0       7")
    expect section("CYCLES", "-a 1 -c 101 -m 707 0").ends_with("7  SHORT: under 1% of the modulus")
    expect section("CYCLES", "-a 1 -m 101 0").ends_with("1  SHORT: under 1% of the modulus")
  })
}

// From 1 it draws 2, 4, 8, 16, 12 and then 4 again.
test "a job repeats only once it has drawn its lead-in and its cycle" with scenarios {
  with_tool(() => {
    expect section("CYCLES", "-a 2 -m 20 1 --draws 5").ends_with("job 1     1        2       4")
    expect section("CYCLES", "-a 2 -m 20 1 --draws 6").ends_with("4  REPEATS after draw 5")
  })
}

test "a job's own count overrides --draws" with scenarios {
  with_tool(() => {
    expect section("CYCLES", "-a 2 -m 20 fewer=1:5 usual=1 --draws 6") == """
      CYCLES
      job    seed  lead-in  period
      fewer     1        2       4
      usual     1        2       4  REPEATS after draw 5
      """
    expect section("CYCLES", "-a 2 -m 20 1:6 --draws 5").ends_with("4  REPEATS after draw 5")
    expect section("CYCLES", "-a 2 -m 20 1:6").ends_with("4  REPEATS after draw 5")
  })
}

test "a job's own count is checked" with scenarios {
  with_tool(() => {
    expect run_command("report -a 5 -m 8 pay=1:0")
      == bad_input("the number of draws of pay has to be at least 1")
    for job in ["1:", "1:2:3", "1:many"] {
      expect run_command("report -a 5 -m 8 {job}") == bad_input(
        "the number of draws of job 1 has to be a number such as 65539, 0x5DEECE66D or 2^31-1, of "
          + "at most 5,000 digits"
      )
    }
  })
}

test "if one job has a count, they all need one" with scenarios {
  jobs = each("pay=1:10^6 bill=1024", "bill=1024 pay=1:10^6 tax=5")
  with_tool(() => {
    expect run_command("report -a 16807 -m 2^31-1 {jobs}")
      == bad_input("bill needs a number of draws too. Write SEED:DRAWS, or give --draws")
  })
}

test "overlaps come after the cycles, and leave the exit code at 0" with scenarios {
  with_tool(() => {
    expected = """
      Generator: x -> (16807 x + 0) mod 2147483647
      Modulus: 2147483647, a prime
      Longest cycle: 2,147,483,646, as from seed 1
      Shortest cycle: 1, as from seed 0

      CYCLES
      job   seed  lead-in         period
      a        1        0  2,147,483,646
      b    16807        0  2,147,483,646
      c        1        0  2,147,483,646
      d    12345        0  2,147,483,646

      OVERLAPS
      job      draws     safe draws
      a    1,000,000              0  OVERLAP: draw 1 is draw 1 of c
      b    1,000,000              0  OVERLAP: draw 1 is draw 2 of a
      c    1,000,000              0  OVERLAP: draw 1 is draw 1 of a
      d    1,000,000  2,066,544,709

      WEAK LOW DIGITS
      For a, b, c, d:
        none repeat sooner than the whole value, in bases that divide the modulus

      PLANES (each relation holds mod 2147483647 for every n, where x[0] is the seed)
      For a, b, c, d:
        outputs  max planes         gap  merit    relation
              2      16,807  1/16,807.0  0.413    16807 x[n] - x[n+1] = 0
              3         764     1/638.9  0.508    90 x[n] - 44 x[n+1] + 631 x[n+2] = 0
              4         271     1/147.2  1.080    98 x[n] - 89 x[n+1] + 26 x[n+2] + 59 x[n+3] = 0
              5         146      1/66.6  3.217    24 x[n] - 26 x[n+1] - 33 x[n+2] + 37 x[n+3] + 27 x[n+4] = 0
              6          62      1/29.9  1.725    19 x[n] - 2 x[n+1] - 13 x[n+2] - 17 x[n+3] + 6 x[n+4] - 6 x[n+5] = 0
              7          36      1/16.5  0.749    4 x[n] + 2 x[n+2] + 9 x[n+3] + 10 x[n+4] + 3 x[n+5] + 8 x[n+6] = 0
              8          27      1/12.6  1.238    5 x[n] + 4 x[n+1] + 8 x[n+2] + x[n+3] + 7 x[n+4] - 2 x[n+5] + x[n+7] = 0
      """
    expect run_command("report -a 16807 -c 0 -m 2^31-1 a=1 b=16807 c=1 d=12345 -n 10^6")
      == CommandResult { stdout: expected + "\n" }
  })
}

test "an overlap begins at the very draw that's shared" with scenarios {
  with_tool(() => {
    arguments = "-a 65539 -c 0 -m 2^31 pay=1:7424637 tax=19 ship=17:6529140 stock=11 other=5 "
      + "bill=1024:10^6 -n 10^7"
    expect section("CYCLES", arguments).ends_with("longest cycle; REPEATS after draw 524,288")
    expect section("OVERLAPS", arguments) == """
      OVERLAPS
      job         draws   safe draws
      pay     7,424,637    7,424,637
      tax    10,000,000  459,117,367
      ship    6,529,140    6,529,139  OVERLAP: draw 6,529,140 is draw 1 of stock
      stock  10,000,000            0  OVERLAP: draw 1 is draw 6,529,140 of ship
      other  10,000,000  536,870,912
      bill    1,000,000      524,288
      """
  })
}

test "values in a lead-in can overlap too" with scenarios {
  with_tool(() => {
    arguments = "-a 6 -c 1 -m 400 0:2 1:1 2:4 8:8 4:3 11:2"
    expect section("OVERLAPS", arguments) == """
      OVERLAPS
      job    draws  safe draws
      job 1      2           1  OVERLAP: draw 2 is draw 1 of job 2
      job 2      1           0  OVERLAP: draw 1 is draw 2 of job 1
      job 3      4           3  OVERLAP: draw 4 is draw 8 of job 4
      job 4      8           7  OVERLAP: draw 8 is draw 4 of job 3
      job 5      3          12
      job 6      2          10
      """
  })
}

test "a job whose period has a huge prime isn't checked, and the others still are" with scenarios {
  with_tool(() => {
    arguments = "-a 4294957665 -c 0 -m 18446702708879523839 a=1 b=2 zero=0:5 nil=0:1 -n 10^9"
    expect section("OVERLAPS", arguments) == """
      OVERLAPS
      job           draws  safe draws
      a     1,000,000,000     unknown  NOT CHECKED
      b     1,000,000,000     unknown  NOT CHECKED
      zero              5           0  OVERLAP: draw 1 is draw 1 of nil
      nil               1           0  OVERLAP: draw 1 is draw 1 of zero
      """
  })
}

test "overlaps are left out for one job, or for jobs with no counts" with scenarios {
  jobs = each("1 1", "1:5", "1 -n 5", "-n 5")
  with_tool(() => {
    outcome = run_command("report -a 5 -m 8 {jobs}")
    expect outcome.exit_code == 0 and not outcome.stdout.contains("OVERLAP")
  })
}

test "weak low digits are listed once for the jobs that share them" with scenarios {
  with_tool(() => {
    expect section("WEAK", "-a 21 -m 10^3 one=1 three=3 zero=0") == """
      WEAK LOW DIGITS
      For one, three:
        last              lead-in  period
        1 bit                   0       1  STUCK
        2 bits                  0       1  STUCK
        3 bits                  0       2
        1 decimal digit         0       1  STUCK
        2 decimal digits        0       5
      For zero:
        none repeat sooner than the whole value, in bases that divide the modulus
      """
    expect section("WEAK", "-a 23 -m 10^8+1").ends_with("1 digit in base 17        0      16")
  })
}

// From 0, x -> (6 x + 1) mod 1000 gives 1 7 43 259 555 331 987 923.
test "low digits have lead-ins of their own" with scenarios {
  with_tool(() => {
    expect section("WEAK", "-a 6 -c 1 -m 1000 0") == """
      WEAK LOW DIGITS
      For job 1:
        last              lead-in  period
        1 bit                   1       1  STUCK
        2 bits                  2       1  STUCK
        3 bits                  3       1  STUCK
        1 decimal digit         1       5
        2 decimal digits        2      25
      """
  })
}

// This goes 0 5 0 5, so the last bit and the last decimal digit both have the whole period.
test "a stuck digit in base five isn't hidden by base ten" with scenarios {
  with_tool(() => {
    expect section("WEAK", "-a 1 -c 5 -m 10 0").ends_with("in base 5        0       1  STUCK")
  })
}

// With a full period, the last k bits repeat after 2^k steps.
test "beyond four digits, the count doubles" with scenarios {
  with_tool(() => {
    expect section("WEAK", "-a 0x5DEECE66D -c 11 -m 2^48 0") == """
      WEAK LOW DIGITS
      For job 1:
        last     lead-in         period
        1 bit          0              2
        2 bits         0              4
        3 bits         0              8
        4 bits         0             16
        8 bits         0            256
        16 bits        0         65,536
        32 bits        0  4,294,967,296
      """
  })
}

test "RANDU's planes are flagged" with scenarios {
  with_tool(() => {
    expect section("PLANES", "-a 65539 -m 2^31 1") == """
      PLANES (each relation holds mod 2147483648 for every n, where x[0] is the seed)
      For job 1:
        outputs  max planes         gap  merit        relation
              2      32,770  1/23,171.8  3.141        16387 x[n] + 16383 x[n+1] = 1073741824
              3          15      1/10.8  0.000  POOR  9 x[n] - 6 x[n+1] + x[n+2] = 0
              4          17      1/10.7  0.000  POOR  9 x[n] + 3 x[n+1] - 5 x[n+2] + x[n+3] = 0
              5          17      1/10.7  0.001  POOR  9 x[n] + 3 x[n+1] - 5 x[n+2] + x[n+3] = 0
              6          17      1/10.7  0.015  POOR  9 x[n] + 3 x[n+1] - 5 x[n+2] + x[n+3] = 0
              7          17      1/10.7  0.147        9 x[n] + 3 x[n+1] - 5 x[n+2] + x[n+3] = 0
              8          17      1/10.7  1.368        9 x[n] + 3 x[n+1] - 5 x[n+2] + x[n+3] = 0
      """
  })
}

test "with no increment, a good seed passes and one that reaches few values doesn't"
    with scenarios {
  with_tool(() => {
    expect section("PLANES", "-a 44485709377909 -m 2^48 odd=1 even=1024") == """
      PLANES (each relation holds mod 281474976710656 for every n, where x[0] is the seed)
      For odd:
        outputs  max planes            gap  merit    relation
              2   9,986,668  1/7,453,389.8  2.480    6679491 x[n] + 3307177 x[n+1] = 211106232532992
              3      49,108     1/34,364.4  2.415    3248 x[n] + 30637 x[n+1] + 15223 x[n+2] = 0
              4       2,142      1/1,372.0  0.248    532 x[n] - 100 x[n+1] - 1229 x[n+2] + 281 x[n+3] = 211106232532992
              5       1,063        1/529.0  3.101    118 x[n] - 131 x[n+1] - 253 x[n+2] + 397 x[n+3] + 165 x[n+4] = 0
              6         349        1/161.9  1.325    45 x[n] - 59 x[n+1] - 83 x[n+2] + 17 x[n+3] + 35 x[n+4] - 111 x[n+5] = 0
              7         174         1/85.3  2.220    24 x[n] + 70 x[n+1] - 19 x[n+2] + 12 x[n+3] + 3 x[n+4] - 12 x[n+5] + 34 x[n+6] = 211106232532992
              8          96         1/42.9  0.666    18 x[n] + 6 x[n+1] - 4 x[n+2] + 31 x[n+3] - 9 x[n+4] + 19 x[n+5] - 8 x[n+6] - x[n+7] = 211106232532992
      For even:
        outputs  max planes          gap  merit        relation
              2     364,006  1/257,717.0  0.002  POOR  191165 x[n] - 172841 x[n+1] = 140737488355328
              3       4,201    1/2,775.2  0.001  POOR  2153 x[n] + 1720 x[n+1] - 329 x[n+2] = 0
              4         786      1/418.5  0.002  POOR  197 x[n] - 125 x[n+1] + 313 x[n+2] + 151 x[n+3] = 70368744177664
              5         220      1/126.4  0.002  POOR  16 x[n] - 29 x[n+1] - 27 x[n+2] - 34 x[n+3] - 114 x[n+4] = 140737488355328
              6         125       1/61.6  0.004  POOR  17 x[n] + 42 x[n+1] - 2 x[n+2] - 11 x[n+3] + 36 x[n+4] + 18 x[n+5] = 0
              7          74       1/32.1  0.002  POOR  14 x[n] + 18 x[n+1] - 2 x[n+2] + 6 x[n+3] - 4 x[n+4] + 17 x[n+5] - 13 x[n+6] = 140737488355328
              8          30       1/14.2  0.000  POOR  6 x[n] - 3 x[n+1] + 2 x[n+2] + 7 x[n+3] - 2 x[n+6] - 10 x[n+7] = 140737488355328
      """
  })
}

// No relation that holds for the ten values of the lead-in is POOR.
test "a lead-in doesn't hide the planes of the cycle" with scenarios {
  with_tool(() => {
    lines = section("PLANES", "-a 6225516706 -c 1 -m 10^10 0").lines().map(line => line.trim())
    expect lines[3] == "2     106,110  1/87,624.4  2.412    21052 x[n] + 85058 x[n+1] = 85058"
    expect lines[10..].join("\n") == """
      After the lead-in, the gaps are wider:
      outputs  max planes        gap  merit
      2       1,955  1/1,417.4  0.000  POOR
      3         208    1/158.1  0.001  POOR
      4          60     1/33.7  0.000  POOR
      5          45     1/22.0  0.002  POOR
      6          20      1/9.3  0.000  POOR
      7          20      1/9.3  0.003  POOR
      8          17      1/6.7  0.001  POOR
      """
  })
}

// The relation's squared length is 5, so its merit is 5 pi / M: 0.10005 and then 0.09942.
test "a merit is poor just below 0.1, and not just above" with scenarios {
  with_tool(() => {
    expect section("PLANES", "-a 2 -c 1 -m 157 0").contains("0.100    2 x[n] - x[n+1] = 156")
    expect section("PLANES", "-a 2 -c 1 -m 158 0").contains("0.099  POOR  2 x[n] - x[n+1] = 157")
  })
}

// From 0, x -> (5 x + 1) mod 16 gives 1 6 15 12 13 2 11 8 9 14 7 4 5 10 3 0.
test "a request that just fits is granted" with scenarios {
  with_tool(() => {
    expected = """
      Generator: x -> (5 x + 1) mod 16
      Cycle: 16, from seed 0
      Draws asked for each job: 4
      Draws that are safe for each job: 4
      CROWDED: the jobs may draw related values in step. To avoid it, keep --draws to 3

      job  seed
        1  0
        2  12
        3  8
        4  4
      """
    expect run_command("space -a 5 -c 1 -m 16 --jobs 4 --draws 4")
      == CommandResult { stdout: expected + "\n" }
  })
}

test "a plan is crowded from one draw more than --draws 1 is safe for" with scenarios {
  with_tool(() => {
    roomy = """
      Generator: x -> (69069 x + 1) mod 4294967296
      Cycle: 4,294,967,296, from seed 0
      Draws asked for each job: 663,608,943
      Draws that are safe for each job: 663,608,943

      job  seed
        1  0
        2  3077106699
        3  86162818
        4  1284149013
      """
    expect run_command("space -a 69069 -c 1 -m 2^32 -j 4 -n 663608943")
      == CommandResult { stdout: roomy + "\n" }

    crowded = """
      Generator: x -> (69069 x + 1) mod 4294967296
      Cycle: 4,294,967,296, from seed 0
      Draws asked for each job: 663,608,944
      Draws that are safe for each job: 663,608,945
      CROWDED: the jobs may draw related values in step. To avoid it, keep --draws to 663608943

      job  seed
        1  0
        2  342093201
        3  4067242606
        4  2026282023
      """
    expect run_command("space -a 69069 -c 1 -m 2^32 -j 4 -n 663608944")
      == CommandResult { stdout: crowded + "\n" }
  })
}

test "one job is never crowded" with scenarios {
  with_tool(() => {
    expected = """
      Generator: x -> (16807 x + 0) mod 2147483647
      Cycle: 2,147,483,646, from seed 1
      Draws asked for each job: 2,147,483,646
      Draws that are safe for each job: 2,147,483,646

      job  seed
        1  1
      """
    expect run_command("space -a 16807 -m 2^31-1 -j 1 -n 2^31-2")
      == CommandResult { stdout: expected + "\n" }
  })
}

// An equal share is 10, and each of 6 to 10 has a factor in common with the period of 210.
test "jobs keep their margin when no spacing avoids the period's factors" with scenarios {
  with_tool(() => {
    expect run_command("space -a 2 -m 211 -j 20 -n 2").stdout.contains("safe for each job: 6\n")
  })
}

// Seed 0 stands still here, and all of the others are on one cycle.
test "with no seed, the longest cycle is shared out" with scenarios {
  with_tool(() => {
    granted = run_command("space -a 16807 -m 2^31-1 -j 2 -n 100")
    expect granted.exit_code == 0 and granted.stdout.contains("Cycle: 2,147,483,646, from seed 1\n")
    expect run_command("space -a 16807 -m 2^31-1 -j 2 -n 2^30-1").exit_code == 0
    expect run_command("space -a 16807 -m 2^31-1 -j 2 -n 2^30").exit_code == 1
    expect run_command("space -a 16807 -m 2^31-1 -j 2 -n 100 --seed 0").exit_code == 1
  })
}

// From 1, x -> 2 x mod 20 gives 2, and then goes round 4 8 16 12.
test "suggested seeds skip the lead-in" with scenarios {
  with_tool(() => {
    expect run_command("space -a 2 -m 20 --seed 1 -j 2 -n 2").stdout.ends_with("1  4\n  2  16\n")
  })
}

fn refused(message: Str) -> CommandResult {
  CommandResult { exit_code: 1, stderr: "lcg-audit: refused: the request needs {message}\n" }
}

test "a request that's too large is refused, with no seeds printed" with scenarios {
  with_tool(() => {
    expect run_command("space -a 5 -c 1 -m 16 -j 4 -n 5") == refused(
      "20 values, but the cycle from seed 0 has only 16. The most that --draws can be is 4, or 3 "
        + "without crowding"
    )
    expect run_command("space -a 2 -m 20 --seed 1 -j 5 -n 1")
      == refused("5 values, but the cycle from seed 1 has only 4. There are more jobs than values")
  })
}

test "a refusal mentions crowding only if the most that it names would be crowded" with scenarios {
  with_tool(() => {
    expect run_command("space -a 69069 -c 1 -m 2^32 -j 4 -n 2^31") == refused(
      "8,589,934,592 values, but the cycle from seed 0 has only 4,294,967,296. The most that "
        + "--draws can be is 1073741824, or 663608943 without crowding"
    )
    expect run_command("space -a 5 -c 1 -m 16 -j 1 -n 17").stderr.ends_with("can be is 16\n")

    // Even one draw each would get the whole share of 5 here.
    expect run_command("space -a 1 -c 1 -m 36 -j 7 -n 6").stderr.ends_with("can be is 5\n")
  })
}

test "new jobs fit around kept ones, which may overlap or be on other cycles" with scenarios {
  with_tool(() => {
    expected = """
      Generator: x -> (65539 x + 0) mod 2147483648
      Cycle: 536,870,912, from seed 1
      Free of kept jobs: 508,446,275
      Draws asked for each job: 10,000,000
      Draws that are safe for each job: 33,824,745
      KEPT JOBS OVERLAP: draw 7,424,638 of pay is draw 1 of tax
      KEPT JOBS OVERLAP: draw 1 of tax is draw 7,424,638 of pay

      job  seed
        1  833727139
        2  2052666817
        3  1312237451
        4  2086866361
        5  417738035
        6  581301745
        7  2120676763
        8  331245643
        9  1336208635
      """
    kept = "pay=1:10^7 tax=19:10^7 ship=17:10^7 odd=5:10^9 9:10^6"
    expect run_command("space -a 65539 -c 0 -m 2^31 -j 9 -n 10^7 {kept}")
      == CommandResult { stdout: expected + "\n" }
  })
}

// A report pairs each of these with pay=1, so they're what's left once pay has moved.
test "a plan says if its kept jobs overlap each other" with scenarios {
  with_tool(() => {
    expected = """
      Generator: x -> (65539 x + 0) mod 2147483648
      Cycle: 536,870,912, from seed 1
      Free of kept jobs: 524,722,364
      Draws asked for each job: 10,000,000
      Draws that are safe for each job: 324,296,255
      KEPT JOBS OVERLAP: draw 1 of tax is draw 2,148,549 of ship
      KEPT JOBS OVERLAP: draw 2,148,549 of ship is draw 1 of tax

      job  seed
        1  363930473
      """
    expect run_command("space -a 65539 -m 2^31 -j 1 -n 10^7 tax=19:10^7 ship=35:10^7")
      == CommandResult { stdout: expected + "\n" }
  })
}

// Night pay stops one draw short of tax.
test "kept jobs can overlap on another cycle, and only within their counts" with scenarios {
  with_tool(() => {
    expected = """
      Generator: x -> (65539 x + 0) mod 2147483648
      Cycle: 536,870,912, from seed 1
      Free of kept jobs: 519,446,275
      Draws asked for each job: 10,000,000
      Draws that are safe for each job: 80,258,863
      KEPT JOBS OVERLAP: draw 1 of odd is draw 1 of job 4
      KEPT JOBS OVERLAP: draw 1 of job 4 is draw 1 of odd

      job  seed
        1  1009584835
        2  822202505
        3  714879579
        4  1022421329

      spare  seed
          1  1406919347
      """
    kept = "'night pay=1:7424637' tax=19:10^7 odd=5:1000 5:10"
    expect run_command("space -a 65539 -m 2^31 -j 4 -n 10^7 --spare 1 {kept}")
      == CommandResult { stdout: expected + "\n" }
  })
}

test "each kept job's overlap is told by name, and one that has none gets no line" with scenarios {
  with_tool(() => {
    expected = """
      Generator: x -> (48271 x + 0) mod 2147483647
      Cycle: 2,147,483,646, from seed 1
      Free of kept jobs: 1,847,483,646
      Draws asked for each job: 1,000,000
      Draws that are safe for each job: 156,648,493
      KEPT JOBS OVERLAP: draw 1 of pay is draw 1 of job 5
      KEPT JOBS OVERLAP: draw 1 of tax is draw 2 of pay
      KEPT JOBS OVERLAP: draw 1 of job 5 is draw 1 of pay

      job  seed
        1  1893976144
        2  521578099
        3  910229555
        4  885336613
        5  693480569
        6  1856108972

      spare  seed
          1  291602509
      """
    expect run_command(
      "space -a 48271 -m 2^31-1 -j 6 -n 10^6 --spare 1 pay=1:10^8 2:10^8 tax=48271:5 ship=3:10^8 =1:2"
    ) == CommandResult { stdout: expected + "\n" }
  })
}

test "kept jobs can overlap in a lead-in, and that comes after CROWDED" with scenarios {
  with_tool(() => {
    expected = """
      Generator: x -> (6 x + 1) mod 400
      Cycle: 25, from seed 3
      Free of kept jobs: 23
      Draws asked for each job: 20
      Draws that are safe for each job: 21
      CROWDED: the jobs may draw related values in step. To avoid it, keep --draws to 14
      KEPT JOBS OVERLAP: draw 1 of a is draw 1 of b
      KEPT JOBS OVERLAP: draw 1 of b is draw 1 of a

      job  seed
        1  259
      """
    expect run_command("space -a 6 -c 1 -m 400 -s 3 -j 1 -n 20 a=0:1 b=200:1 c=2:5 d=4:3")
      == CommandResult { stdout: expected + "\n" }
  })
}

test "a kept job's lead-in takes no room, and one new job can be crowded" with scenarios {
  with_tool(() => {
    expected = """
      Generator: x -> (6 x + 1) mod 400
      Cycle: 25, from seed 3
      Free of kept jobs: 23
      Draws asked for each job: 20
      Draws that are safe for each job: 21
      CROWDED: the jobs may draw related values in step. To avoid it, keep --draws to 14

      job  seed
        1  259
      """
    expect run_command("space -a 6 -c 1 -m 400 -s 3 -j 1 -n 20 2:5 4:3")
      == CommandResult { stdout: expected + "\n" }
  })
}

// This counts up, so the free runs are 1 to 4, 6 to 9, and 11 to 19.
test "the longest run is filled first, from its end, and then the one that ends lower"
    with scenarios {
  kept = each("19:1 4:1 9:1", "9:1 4:1 19:1")
  with_tool(() => {
    expect run_command("space -a 1 -c 1 -m 20 -s 7 -j 3 -n 3 {kept}").stdout
      .ends_with("safe for each job: 3\n\njob  seed\n  1  16\n  2  13\n  3  1\n")
  })
}

test "kept jobs that never draw from the cycle change nothing else" with scenarios {
  request = each("-j 1 -n 4", "-j 2 -n 1", "-j 2 -n 3", "-j 5 -n 1")
  with_tool(() => {
    alone = run_command("space -a 2 -m 20 {request}")
    stdout = alone.stdout.replace("Draws asked", "Free of kept jobs: 4\nDraws asked")
    expect run_command("space -a 2 -m 20 {request} still=0:9 brief=1:1")
      == CommandResult { ..alone, stdout }
  })
}

fn in_the_way(seed: Int, advice: Str) -> CommandResult {
  CommandResult {
    exit_code: 1,
    stderr: "lcg-audit: refused: kept jobs are in the way, and the request doesn't fit between "
      + "them on the cycle from seed {seed}. {advice}\n",
  }
}

test "a refusal says that kept jobs are in the way" with scenarios {
  with_tool(() => {
    expect run_command("space -a 69069 -c 1 -m 2^32 -j 2 -n 2000000000 a=1:10^6 b=2:10^6 c=3:10^6")
      == in_the_way(0, "The most that --draws can be is 1654771653, or 1022705125 without crowding")
    expect run_command("space -a 5 -c 1 -m 16 -j 3 -n 1 0:14")
      == in_the_way(0, "There's no room for even one draw each")
    expect run_command("space -a 65539 -m 2^31 -j 1 -n 1 pay=1:2^28 tax=3:2^29")
      == in_the_way(1, "There's no room for even one draw each")

    // The cycle from seed 5 is as long, and is free.
    expect run_command("space -a 65539 -m 2^31 -j 1 -n 1 1:10^30")
      == in_the_way(1, "There's no room for even one draw each")
  })
}

fn unchecked(name: Str) -> CommandResult {
  CommandResult {
    exit_code: 1,
    stderr: "lcg-audit: refused: can't check {name}, since its period has a prime factor above "
      + "10^13\n",
  }
}

test "a job that can't be checked can't be kept, whatever its cycle" with scenarios {
  request = "space -a 4294957665 -m 18446702708879523839 -j 1 -n 1"
  with_tool(() => {
    for seed in [0, 1] {
      expect run_command("{request} -s {seed} 0:1 a=1:1") == unchecked("a")
    }

    expect run_command("{request} zero=0:1 pay=1:1") == unchecked("pay")
  })
}

test "kept jobs are checked" with scenarios {
  with_tool(() => {
    expect run_command("space -a 5 -m 8 -j 1 -n 1 1:1 3")
      == bad_input("job 2 is kept, so it needs its own number of draws. Write SEED:DRAWS")
    expect run_command("space -a 5 -m 8 -j 1 -n 1 pay=1:1 pay=3:1")
      == bad_input("the job name \"pay\" is used twice")
    expect run_command("space -a 5 -m 8 -j 1 -n 1 pay=1:0")
      == bad_input("the number of draws of pay has to be at least 1")
  })
}

test "the number of jobs may be written as a power" with scenarios {
  with_tool(() => {
    granted = run_command("space -a 5 -c 1 -m 16 -j 2^2 -n 4")
    expect granted.exit_code == 0 and granted.stdout.ends_with("  3  8\n  4  4\n")
  })
}

test "a request's numbers are checked" with scenarios {
  with_tool(() => {
    expect run_command("space -a 5 -m 8 -j 0 -n 1") == bad_input("--jobs has to be at least 1")
    expect run_command("space -a 5 -m 8 -j 2^63 -n 1") == bad_input("--jobs has to be below 2^63")
    expect run_command("space -a 5 -m 8 -j 2^63-1 -n 1").exit_code == 1
    expect run_command("space -a 5 -m 8 -j 1 -n 0") == bad_input("--draws has to be at least 1")
    expect run_command("space -a 5 -m 8 -j 1 -n 1 -s 0-1") == bad_input("--seed can't be negative")
  })
}

test "spares come below the jobs, in a table of their own" with scenarios {
  with_tool(() => {
    expected = """
      Generator: x -> (65539 x + 0) mod 2147483648
      Cycle: 536,870,912, from seed 1
      Draws asked for each job: 1,000,000
      Draws that are safe for each job: 82,951,117

      job  seed
        1  1
        2  1227889875
        3  677303785
        4  843041547

      spare  seed
          1  433688081
          2  369751043
      """
    expect run_command("space -a 65539 -m 2^31 --jobs 4 --draws 10^6 --spare 2")
      == CommandResult { stdout: expected + "\n" }
  })
}

// The answer is the plan that has no spares, and then these rows.
fn expect_spares(request: Str, spares: Str, rows: Str) {
  alone = run_command("space {request}")
  expect alone.exit_code == 0
  expect run_command("space {request} --spare {spares}")
    == CommandResult { stdout: "{alone.stdout}\nspare  seed\n{rows}" }
}

test "spares' numbers are right-aligned" with scenarios {
  with_tool(() => {
    rows = """
          1  35941504933076
          2  253467413919007
          3  250503015944910
          4  18247650973969
          5  152733611605848
          6  217722199977043
          7  213280409515250
          8  161177982414693
          9  149279333485084
         10  202259250632391
      """
    expect_spares("-a 0x5DEECE66D -c 11 -m 2^48 -j 20 -n 10^9", "0o12", rows + "\n")
  })
}

test "spares carry on after a lead-in, and in a crowded plan" with scenarios {
  with_tool(() => {
    expect_spares("-a 6 -c 1 -m 400 -s 0 -j 5 -n 2", "2", "    1  99\n    2  227\n")
    expect_spares(
      "-a 16807 -m 2^31-1 -j 10 -n 150000000",
      "2^1",
      "    1  657464134\n    2  1156880744\n",
    )
  })
}

test "spares go backward only if kept jobs are in the way" with scenarios {
  with_tool(() => {
    expect_spares(
      "-a 65539 -m 2^31 -j 4 -n 10^7 pay=1:10^7 ship=17:10^7",
      "2",
      "    1  1499889139\n    2  1001077641\n",
    )
    expect_spares("-a 65539 -m 2^31 -j 3 -n 10^6 odd=5:10^8", "1", "    1  1311387483\n")
  })
}

test "asking for no spares changes nothing" with scenarios {
  request = each("-j 2 -n 1000", "-j 2 -n 2^31", "-j 2 -n 2^32", "-j 1 -n 1 1:2^32")
  with_tool(() => {
    expect run_command("space -a 69069 -c 1 -m 2^32 {request} --spare 0")
      == run_command("space -a 69069 -c 1 -m 2^32 {request}")
  })
}

fn too_many_spares(most: Int, owner: Str) -> CommandResult {
  CommandResult {
    exit_code: 1,
    stderr: "lcg-audit: refused: spare {most + 1} would draw the same values as {owner}. "
      + "The most that --spare can be is {most}\n",
  }
}

test "spares that would come round to the first job are refused" with scenarios {
  with_tool(() => {
    for spares in ["3", "2^63-1"] {
      expect run_command("space -a 65539 -m 2^31 -j 4 -n 10^6 --spare {spares}")
        == too_many_spares(2, "job 1")
    }

    expect run_command("space -a 65539 -m 2^31 -j 1 -n 1 --spare 1") == too_many_spares(0, "job 1")
    expect run_command("space -a 48271 -m 2^31-1 -j 5 -n 10^6 --spare 4")
      == too_many_spares(3, "job 1")

    // These fill the cycle to its last value.
    expect_spares("-a 1 -c 1 -m 6 -j 3 -n 1", "3", "    1  3\n    2  4\n    3  5\n")
    expect run_command("space -a 1 -c 1 -m 6 -j 3 -n 1 --spare 4") == too_many_spares(3, "job 1")
  })
}

// This counts up, so the free runs are 1 to 6 and 8 to 19. The last job draws 4 to 6.
test "spares that would reach a kept job are refused, even if another run has room" with scenarios {
  request = "-a 1 -c 1 -m 20 -j 3 -n 1 19:1 6:1"
  with_tool(() => {
    expect_spares(request, "1", "    1  0\n")
    expect run_command("space {request} --spare 2") == too_many_spares(1, "a kept job")
    expect run_command("space -a 1 -c 1 -m 100 -j 3 -n 1 a=99:10 b=59:10 --spare 2")
      == too_many_spares(0, "a kept job")
  })
}

test "a refusal says if the draws that it names leave too little room for the spares"
    with scenarios {
  request = "space -a 69069 -c 1 -m 2^32 -j 4 -n 2^31"
  fullest = ". With --draws 1073741824, the most that --spare can be is 0"
  roomy = ". With --draws 663608943, the most that --spare can be is 2"
  with_tool(() => {
    alone = run_command(request)
    expect run_command("{request} --spare 2")
      == CommandResult { ..alone, stderr: "{alone.stderr.trim_end()}{fullest}\n" }
    expect run_command("{request} --spare 3")
      == CommandResult { ..alone, stderr: "{alone.stderr.trim_end()}{fullest}{roomy}\n" }
    expect run_command("space -a 1664525 -c 1013904223 -m 2^32 -j 8 -n 2^30 --spare 5") == refused(
      "8,589,934,592 values, but the cycle from seed 0 has only 4,294,967,296. The most that "
        + "--draws can be is 536870912, or 331804471 without crowding. With --draws 536870912, the "
        + "most that --spare can be is 0. With --draws 331804471, the most that --spare can be is 4"
    )

    // Seven jobs of one draw each leave room for six spares here.
    small = "space -a 1 -c 1 -m 13 -j 7 -n 2"
    expect run_command("{small} --spare 6") == run_command(small)
    expect run_command("{small} --spare 7").stderr
      .ends_with("can be is 1. With --draws 1, the most that --spare can be is 6\n")
  })
}

test "the number of spares is checked" with scenarios {
  request = "space -a 5 -m 8 -j 1 -n 1"
  with_tool(() => {
    expect run_command("{request} --spare 0-1") == bad_input("--spare can't be negative")
    expect run_command("{request} --spare 2^63") == bad_input("--spare has to be below 2^63")
    for spares in ["-1", "two", "''"] {
      expect run_command("{request} --spare {spares}") == bad_input(
        "--spare has to be a number such as 65539, 0x5DEECE66D or 2^31-1, of at most 5,000 digits"
      )
    }

    expect run_command("space -a 65539 -m 2^31 -j 4 -n 10^6 --spare 02")
      == bad_input("--spare has a leading zero in 02. Write 2 for decimal, or 0o2 for octal")
    expect run_command("report -a 5 -m 8 --spare 1").exit_code == 2
  })
}

test "the help mentions spares" with scenarios {
  command = each("--help", "space --help")
  with_tool(() => { expect run_command(command).stdout.contains("--spare N") })
}

test "a command's help is printed in full, however it's asked for" with scenarios {
  request = each("report --help", "report -h", "help report")
  with_tool(() => {
    expected = """
      usage: lcg-audit report [options] [SEEDS...]
      audit each SEED or JOB=SEED, or else the best seed
        -a, --multiplier A  what the generator multiplies by (required)
        -c, --increment C   what it then adds (0 by default)
        -m, --modulus M     what it divides by, to keep the remainder (required)
        -n, --draws N       how many values a job draws, unless it has its own count
        -h, --help
      """
    expect run_command(request) == CommandResult { stdout: expected + "\n" }
  })
}

test "the help for space is printed in full" with scenarios {
  with_tool(() => {
    expected = """
      usage: lcg-audit space [options] [KEPT...]
      suggest seeds that avoid each other and any kept jobs
        -a, --multiplier A  what the generator multiplies by (required)
        -c, --increment C   what it then adds (0 by default)
        -m, --modulus M     what it divides by, to keep the remainder (required)
        -j, --jobs N        how many new jobs need a seed (required)
        -n, --draws N       how many values each new job draws (required)
        -s, --seed SEED     share out this seed's cycle, in place of the longest one
        --spare N           how many spare seeds to list below the plan (0 by default)
        -h, --help
      """
    expect run_command("space --help") == CommandResult { stdout: expected + "\n" }
  })
}

test "a reader that goes away ends the tool with 141" with scenarios {
  request = each("report -a 5 -m 8", "--help")
  with_tool(() => {
    process = start_command(request)
    process.close_output()
    expect process.wait_for_exit(1m) == 141
  })
}
