// The ways that a number or a job may be written.
import server/scenarios { CommandResult, run_command }
import ../main { Small, section, with_tool }

// Numbers

// Each # is a place where the command line takes a number.
test "a number means the same in every notation, wherever it's given" (number: Small)
    with scenarios {
  command = each(
    "report -a # -c # -m #+999 -n # # pay=# #:# tax=#:#",
    "space -a # -c # -m #+999 -j # -n # -s #",
    "space -a # -c # -m #+999 -j 1 -n 1 #:# pay=1:#",
    "space -a 1 -c 1 -m 2^20 -j 99 -n 1 --spare #",
  )
  notation =
    each("0x{number.hex(1)}", "0o{number.to_radix(8, 1)}", "{number}^1", "2^6-{64 - number}")
  with_tool(() => {
    in_decimal = run_command(command.replace("#", "{number}"))
    expect in_decimal.exit_code != 2
    expect run_command(command.replace("#", notation)) == in_decimal
  })
}

test "drand48's constants can be given in octal" with scenarios {
  with_tool(() => {
    expected = """
      Generator: x -> (25214903917 x + 11) mod 281474976710656
      Cycle: 281,474,976,710,656, from seed 0
      Draws asked for each job: 1,000,000
      Draws that are safe for each job: 86,980,551,294,885

      job  seed
        1  0
        2  104533330903775
      """
    expect run_command("space -a 0o273673163155 -c 0O013 -m 2^48 -j 2 -n 10^6")
      == CommandResult { stdout: expected + "\n" }
  })
}

test "constants and seeds above the modulus count as their remainders" with scenarios {
  with_tool(() => {
    expect run_command("report -a 69069 -c 65537 -m 2^16")
      == run_command("report -a 3533 -c 1 -m 2^16")
    expect run_command("space -a 5 -m 8 -j 1 -n 1 -s 11")
      == run_command("space -a 5 -m 8 -j 1 -n 1 -s 3")
    expect section("CYCLES", "-a 5 -m 8 11").ends_with("job 1    11        0       2")
  })
}

// Jobs

test "a job's own count overrides --draws" with scenarios {
  with_tool(() => {
    expect section("CYCLES", "-a 2 -m 20 fewer=1:5 usual=1 --draws 6") == """
      CYCLES
      job    seed  lead-in  period
      fewer     1        2       4
      usual     1        2       4  REPEATS after draw 5
      """
    expect section("CYCLES", "-a 2 -m 20 1:6 --draws 5").ends_with("4  REPEATS after draw 5")
    expect section("CYCLES", "-a 2 -m 20 1:6").ends_with("4  REPEATS after draw 5")
  })
}

test "a job's name may begin with a zero" with scenarios {
  with_tool(() => {
    expect section("WEAK", "-a 5 -m 8 007=1").contains("For 007:")
  })
}

test "a job's name can't control the terminal" with scenarios {
  with_tool(() => {
    output = run_command("report -a 5 -m 8 pay\u{1b}roll=1").stdout
    expect output.contains("For pay\u{fffd}roll:") and not output.contains("\u{1b}")
  })
}

test "names that differ at all are allowed, even with equal seeds" with scenarios {
  with_tool(() => {
    expect section("WEAK", "-a 5 -m 8 pay=1 Pay=1 'p ay=1' 'job 4=1' 1 =1")
      .contains("For pay, Pay, p ay, job 4, job 5, job 6:")
    expect section("WEAK", "-a 5 -m 8 \u{e9}=1 e\u{301}=1").contains("For \u{e9}, e\u{301}:")
  })
}

test "a blank name goes by its position, and a name may have inner spaces" with scenarios {
  with_tool(() => {
    expect section("WEAK", "-a 5 -m 8 ' =1' ' \t =1' 'night  pay=1'")
      .contains("For job 1, job 2, night  pay:")
  })
}
