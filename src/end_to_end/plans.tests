// What `space` prints with no kept jobs and no spares.
import server/scenarios { CommandResult, run_command }
import ../main { too_large, with_tool }

// Grants

// From 0, x -> (5 x + 1) mod 16 gives 1 6 15 12 13 2 11 8 9 14 7 4 5 10 3 0.
test "a request that just fits is granted" with scenarios {
  with_tool(() => {
    expected = """
      Generator: x -> (5 x + 1) mod 16
      Cycle: 16, from seed 0
      Draws asked for each job: 4
      Draws that are safe for each job: 4
      CROWDED: the jobs may draw related values in step. To avoid it, keep --draws to 3

      job  seed
        1  0
        2  12
        3  8
        4  4
      """
    expect run_command("space -a 5 -c 1 -m 16 --jobs 4 --draws 4")
      == CommandResult { stdout: expected + "\n" }
  })
}

// Seed 0 stands still here, and all of the others are on one cycle.
test "with no seed, the longest cycle is shared out" with scenarios {
  with_tool(() => {
    granted = run_command("space -a 16807 -m 2^31-1 -j 2 -n 100")
    expect granted.exit_code == 0 and granted.stdout.contains("Cycle: 2,147,483,646, from seed 1\n")
    expect run_command("space -a 16807 -m 2^31-1 -j 2 -n 2^30-1").exit_code == 0
    expect run_command("space -a 16807 -m 2^31-1 -j 2 -n 2^30").exit_code == 1
    expect run_command("space -a 16807 -m 2^31-1 -j 2 -n 100 --seed 0").exit_code == 1
  })
}

// From 1, x -> 2 x mod 20 gives 2, and then goes round 4 8 16 12.
test "suggested seeds skip the lead-in" with scenarios {
  with_tool(() => {
    expect run_command("space -a 2 -m 20 --seed 1 -j 2 -n 2").stdout.ends_with("1  4\n  2  16\n")
  })
}

// An equal share is 10, and each of 6 to 10 has a factor in common with the period of 210.
test "jobs keep their margin when no spacing avoids the period's factors" with scenarios {
  with_tool(() => {
    expect run_command("space -a 2 -m 211 -j 20 -n 2").stdout.contains("safe for each job: 6\n")
  })
}

// Crowding

test "a plan is crowded from one draw more than --draws 1 is safe for" with scenarios {
  with_tool(() => {
    roomy = """
      Generator: x -> (69069 x + 1) mod 4294967296
      Cycle: 4,294,967,296, from seed 0
      Draws asked for each job: 663,608,943
      Draws that are safe for each job: 663,608,943

      job  seed
        1  0
        2  3077106699
        3  86162818
        4  1284149013
      """
    expect run_command("space -a 69069 -c 1 -m 2^32 -j 4 -n 663608943")
      == CommandResult { stdout: roomy + "\n" }

    crowded = """
      Generator: x -> (69069 x + 1) mod 4294967296
      Cycle: 4,294,967,296, from seed 0
      Draws asked for each job: 663,608,944
      Draws that are safe for each job: 663,608,945
      CROWDED: the jobs may draw related values in step. To avoid it, keep --draws to 663608943

      job  seed
        1  0
        2  342093201
        3  4067242606
        4  2026282023
      """
    expect run_command("space -a 69069 -c 1 -m 2^32 -j 4 -n 663608944")
      == CommandResult { stdout: crowded + "\n" }
  })
}

test "one job is never crowded" with scenarios {
  with_tool(() => {
    expected = """
      Generator: x -> (16807 x + 0) mod 2147483647
      Cycle: 2,147,483,646, from seed 1
      Draws asked for each job: 2,147,483,646
      Draws that are safe for each job: 2,147,483,646

      job  seed
        1  1
      """
    expect run_command("space -a 16807 -m 2^31-1 -j 1 -n 2^31-2")
      == CommandResult { stdout: expected + "\n" }
  })
}

// Refusals

test "a request that's too large is refused, with no seeds printed" with scenarios {
  with_tool(() => {
    expect run_command("space -a 5 -c 1 -m 16 -j 4 -n 5") == too_large(
      "20 values, but the cycle from seed 0 has only 16. The most that --draws can be is 4, or 3 "
        + "without crowding"
    )
    expect run_command("space -a 2 -m 20 --seed 1 -j 5 -n 1") == too_large(
      "5 values, but the cycle from seed 1 has only 4. There are more jobs than values"
    )
  })
}

test "a refusal mentions crowding only if the most that it names would be crowded" with scenarios {
  with_tool(() => {
    expect run_command("space -a 69069 -c 1 -m 2^32 -j 4 -n 2^31") == too_large(
      "8,589,934,592 values, but the cycle from seed 0 has only 4,294,967,296. The most that "
        + "--draws can be is 1073741824, or 663608943 without crowding"
    )
    expect run_command("space -a 5 -c 1 -m 16 -j 1 -n 17").stderr.ends_with("can be is 16\n")

    // Even one draw each would get the whole share of 5 here.
    expect run_command("space -a 1 -c 1 -m 36 -j 7 -n 6").stderr.ends_with("can be is 5\n")
  })
}
