// Input that gets exit code 2: options, then numbers, then jobs and their names.
import server/scenarios { CommandResult, run_command }
import ../main { Small, with_tool }

fn bad_input(message: Str) -> CommandResult {
  CommandResult { exit_code: 2, stderr: "lcg-audit: {message}\n" }
}

// Options

test "a second value doesn't replace an option's first" with scenarios {
  with_tool(() => {
    expect run_command("report -a 65539 -m 2^31 -n 10^7 pay=1 -n 10^6 tax=19")
      == bad_input("--draws was given twice (see --help)")
    expect run_command("-a 5 space --multiplier 5 -m 8 -j 1 -n 1")
      == bad_input("--multiplier was given twice (see --help)")
  })
}

test "no option can be given twice, in either spelling or on either side of the command"
    with scenarios {
  (command, others, short, long) = each(
    ("report", "-m 8", "-a", "--multiplier"),
    ("report", "-a 5 -m 8", "-c", "--increment"),
    ("report", "-a 5", "-m", "--modulus"),
    ("report", "-a 5 -m 8", "-n", "--draws"),
    ("space", "-m 8 -j 1 -n 1", "-a", "--multiplier"),
    ("space", "-a 5 -m 8 -j 1 -n 1", "-c", "--increment"),
    ("space", "-a 5 -j 1 -n 1", "-m", "--modulus"),
    ("space", "-a 5 -m 8 -n 1", "-j", "--jobs"),
    ("space", "-a 5 -m 8 -j 1", "-n", "--draws"),
    ("space", "-a 5 -m 8 -j 1 -n 1", "-s", "--seed"),
    ("space", "-a 5 -m 8 -j 1 -n 1", "--spare", "--spare"),
  )
  (first, second) = (each("{short} 2", "{long}=2"), each("{short} 2", "{long} 3"))
  twice = bad_input("{long} was given twice (see --help)")
  with_tool(() => {
    expect run_command("{command} {first} {others}").exit_code != 2
    expect run_command("{command} {first} {others} {second}") == twice

    // Only the generator's options can come before the command.
    if short is "-a" | "-c" | "-m" {
      expect run_command("{first} {command} {others} {second}") == twice
      expect run_command("{first} {second} {command} {others}") == twice
    }
  })
}

// Numbers

test "constants are checked" with scenarios {
  with_tool(() => {
    expect run_command("report -a 0 -m 1") == bad_input("the modulus has to be at least 2")
    expect run_command("report -a 0-1 -m 8") == bad_input("the multiplier can't be negative")
    expect run_command("report -a 5 -c 1-2 -m 8") == bad_input("the increment can't be negative")
    expect run_command("report -a 5 -m eight") == bad_input(
      "the modulus has to be a number such as 65539, 0x5DEECE66D or 2^31-1, of at most 5,000 digits"
    )
  })
}

test "seeds and counts are checked" with scenarios {
  with_tool(() => {
    expect run_command("report -a 5 -m 8 1 0-1") == bad_input("the seed of job 2 can't be negative")
    expect run_command("report -a 5 -m 8 payroll=1-2")
      == bad_input("the seed of payroll can't be negative")
    expect run_command("report -a 5 -m 8 --draws 0") == bad_input("--draws has to be at least 1")
  })
}

test "a request's numbers are checked" with scenarios {
  with_tool(() => {
    expect run_command("space -a 5 -m 8 -j 0 -n 1") == bad_input("--jobs has to be at least 1")
    expect run_command("space -a 5 -m 8 -j 2^63 -n 1") == bad_input("--jobs has to be below 2^63")
    expect run_command("space -a 5 -m 8 -j 2^63-1 -n 1").exit_code == 1
    expect run_command("space -a 5 -m 8 -j 1 -n 0") == bad_input("--draws has to be at least 1")
    expect run_command("space -a 5 -m 8 -j 1 -n 1 -s 0-1") == bad_input("--seed can't be negative")
  })
}

test "the number of spares is checked" with scenarios {
  request = "space -a 5 -m 8 -j 1 -n 1"
  with_tool(() => {
    expect run_command("{request} --spare 0-1") == bad_input("--spare can't be negative")
    expect run_command("{request} --spare 2^63") == bad_input("--spare has to be below 2^63")
    for spares in ["-1", "two", "''"] {
      expect run_command("{request} --spare {spares}") == bad_input(
        "--spare has to be a number such as 65539, 0x5DEECE66D or 2^31-1, of at most 5,000 digits"
      )
    }

    expect run_command("space -a 65539 -m 2^31 -j 4 -n 10^6 --spare 02")
      == bad_input("--spare has a leading zero in 02. Write 2 for decimal, or 0o2 for octal")
    expect run_command("report -a 5 -m 8 --spare 1").exit_code == 2
  })
}

test "a leading zero is refused, with both ways to write the number" with scenarios {
  with_tool(() => {
    expect run_command("report -a 0273673163155 -c 013 -m 2^48") == bad_input(
      "the multiplier has a leading zero in 0273673163155. Write 273673163155 for decimal, or "
        + "0o273673163155 for octal"
    )
    expect run_command("report -a 5 -c 00 -m 8")
      == bad_input("the increment has a leading zero in 00. Write 0 for decimal, or 0o0 for octal")
    expect run_command("report -a 5 -m 2^031-1") == bad_input(
      "the modulus has a leading zero in 031. Write 31 for decimal, or 25 for octal, since 0o31 "
        + "can't be an exponent"
    )
    expect run_command("report -a 5 -m 8 pay=0090") == bad_input(
      "the seed of pay has a leading zero in 0090. Write 90 for decimal, since octal, as in 0o13, "
        + "has no 8 or 9"
    )
  })
}

test "a leading zero is refused wherever a number goes" with scenarios {
  (what, command) = each(
    ("the multiplier", "report -a # -m 8"),
    ("the increment", "report -a 5 -c # -m 8"),
    ("the modulus", "report -a 5 -m #"),
    ("--draws", "report -a 5 -m 8 -n #"),
    ("the seed of job 2", "report -a 5 -m 8 1 #"),
    ("the seed of pay", "report -a 5 -m 8 pay=#"),
    ("the seed of pay", "report -a 5 -m 8 pay=#:1"),
    ("the number of draws of pay", "report -a 5 -m 8 pay=1:#"),
    ("--jobs", "space -a 5 -m 8 -j # -n 1"),
    ("--draws", "space -a 5 -m 8 -j 1 -n #"),
    ("--seed", "space -a 5 -m 8 -j 1 -n 1 -s #"),
    ("--spare", "space -a 5 -m 8 -j 1 -n 1 --spare #"),
    ("the seed of job 1", "space -a 5 -m 8 -j 1 -n 1 #:1"),
    ("the number of draws of job 1", "space -a 5 -m 8 -j 1 -n 1 1:#"),
  )
  with_tool(() => {
    for number in ["013", "1+013", "'99 - 013'", "013^2", "2^013"] {
      outcome = run_command(command.replace("#", number))
      expect outcome.exit_code == 2 and outcome.stdout == ""
      expect outcome.stderr.starts_with("lcg-audit: {what} has a leading zero in 013. Write 13 for")
    }
  })
}

// Jobs' counts

test "a job's own count is checked" with scenarios {
  with_tool(() => {
    expect run_command("report -a 5 -m 8 pay=1:0")
      == bad_input("the number of draws of pay has to be at least 1")
    for job in ["1:", "1:2:3", "1:many"] {
      expect run_command("report -a 5 -m 8 {job}") == bad_input(
        "the number of draws of job 1 has to be a number such as 65539, 0x5DEECE66D or 2^31-1, of "
          + "at most 5,000 digits"
      )
    }
  })
}

test "if one job has a count, they all need one" with scenarios {
  jobs = each("pay=1:10^6 bill=1024", "bill=1024 pay=1:10^6 tax=5")
  with_tool(() => {
    expect run_command("report -a 16807 -m 2^31-1 {jobs}")
      == bad_input("bill needs a number of draws too. Write SEED:DRAWS, or give --draws")
  })
}

test "kept jobs are checked" with scenarios {
  with_tool(() => {
    expect run_command("space -a 5 -m 8 -j 1 -n 1 1:1 3")
      == bad_input("job 2 is kept, so it needs its own number of draws. Write SEED:DRAWS")
    expect run_command("space -a 5 -m 8 -j 1 -n 1 pay=1:1 pay=3:1")
      == bad_input("the job name \"pay\" is used twice")
    expect run_command("space -a 5 -m 8 -j 1 -n 1 pay=1:0")
      == bad_input("the number of draws of pay has to be at least 1")
  })
}

// Jobs' names

test "two jobs that would be shown with one name are refused" with scenarios {
  (jobs, name) = each(
    ("pay=1 pay=1024", "pay"),
    ("pay=1 bill=2 pay=1", "pay"),
    ("'job 2=1' 5", "job 2"),
    ("=5 'job 1=1'", "job 1"),
    ("pay\u{1b}=1 pay\u{7}=2", "pay\u{fffd}"),
  )
  with_tool(() => {
    expect run_command("report -a 16807 -m 2^31-1 {jobs}")
      == bad_input("the job name \"{name}\" is used twice")
  })
}

fn bad_name(name: Str) -> CommandResult {
  bad_input(
    "the job name \"{name}\" can't hold '=', ':' or ',', or begin or end with a space. "
      + "Give one job to an argument"
  )
}

test "a name can't pass for another, or for two" with scenarios {
  name = each("pay ", " pay", "a, b")
  with_tool(() => {
    expect run_command("report -a 65539 -m 2^31 -n 10 pay=3 '{name}=3'") == bad_name(name)
  })
}

test "a name can't hold a separator, in either command" with scenarios {
  command = each("report -a 5 -m 8", "space -a 5 -m 8 -j 1 -n 1")
  with_tool(() => {
    for name in ["night:2", "a=b", "a,b", "=", ":", ",", " : "] {
      expect run_command("{command} '{name}=1:1'") == bad_name(name)
    }

    expect run_command("{command} '\u{1b},=1:1'") == bad_name("\u{fffd},")
  })
}

test "jobs that are joined in one argument are refused" with scenarios {
  request = "space -a 65539 -m 2^31 -j 2 -n 10^7"
  with_tool(() => {
    expect run_command("{request} pay=1:10^7,odd=5:10^7") == bad_name("pay=1:10^7,odd")
    expect run_command("{request} '1:10^7 odd=5:10^7'") == bad_name("1:10^7 odd")
  })
}

data TypedJob { name: Int, seed: u8, draws: Small } where 0 <= name <= 4

fn TypedJob.text(self) -> Text {
  names = ["", "=", " =", "pay=", "night pay="]
  "{names[@name]}{@seed}:{@draws}"
}

type TypedJobs = List<TypedJob> where 2 <= it.size <= 4

test "jobs that are read one by one are refused as a list, however it's joined" (jobs: TypedJobs)
    with scenarios {
  command = each("report -a 5 -c 1 -m 2^10", "space -a 5 -c 1 -m 2^10 -j 1 -n 1")
  typed = jobs.map(job => job.text())
  with_tool(() => {
    for job in typed { expect run_command("{command} '{job}'").exit_code == 0 }
    for joint in ["", " ", ",", ", ", ";", "\t", "\n", "+", " and "] {
      outcome = run_command("{command} '{typed.join(joint)}'")
      expect outcome.exit_code == 2 and outcome.stdout == ""
    }
  })
}
