// What `space --spare` prints.
import server/scenarios { CommandResult, run_command }
import ../main { refused, too_large, with_tool }

// Grants

test "spares come below the jobs, in a table of their own" with scenarios {
  with_tool(() => {
    expected = """
      Generator: x -> (65539 x + 0) mod 2147483648
      Cycle: 536,870,912, from seed 1
      Draws asked for each job: 1,000,000
      Draws that are safe for each job: 82,951,117

      job  seed
        1  1
        2  1227889875
        3  677303785
        4  843041547

      spare  seed
          1  433688081
          2  369751043
      """
    expect run_command("space -a 65539 -m 2^31 --jobs 4 --draws 10^6 --spare 2")
      == CommandResult { stdout: expected + "\n" }
  })
}

// The answer is the plan that has no spares, and then these rows.
fn expect_spares(request: Str, spares: Str, rows: Str) {
  alone = run_command("space {request}")
  expect alone.exit_code == 0
  expect run_command("space {request} --spare {spares}")
    == CommandResult { stdout: "{alone.stdout}\nspare  seed\n{rows}" }
}

test "spares' numbers are right-aligned" with scenarios {
  with_tool(() => {
    rows = """
          1  35941504933076
          2  253467413919007
          3  250503015944910
          4  18247650973969
          5  152733611605848
          6  217722199977043
          7  213280409515250
          8  161177982414693
          9  149279333485084
         10  202259250632391
      """
    expect_spares("-a 0x5DEECE66D -c 11 -m 2^48 -j 20 -n 10^9", "0o12", rows + "\n")
  })
}

test "spares carry on after a lead-in, and in a crowded plan" with scenarios {
  with_tool(() => {
    expect_spares("-a 6 -c 1 -m 400 -s 0 -j 5 -n 2", "2", "    1  99\n    2  227\n")
    expect_spares(
      "-a 16807 -m 2^31-1 -j 10 -n 150000000",
      "2^1",
      "    1  657464134\n    2  1156880744\n",
    )
  })
}

test "spares go backward only if kept jobs are in the way" with scenarios {
  with_tool(() => {
    expect_spares(
      "-a 65539 -m 2^31 -j 4 -n 10^7 pay=1:10^7 ship=17:10^7",
      "2",
      "    1  1499889139\n    2  1001077641\n",
    )
    expect_spares("-a 65539 -m 2^31 -j 3 -n 10^6 odd=5:10^8", "1", "    1  1311387483\n")
  })
}

test "asking for no spares changes nothing" with scenarios {
  request = each("-j 2 -n 1000", "-j 2 -n 2^31", "-j 2 -n 2^32", "-j 1 -n 1 1:2^32")
  with_tool(() => {
    expect run_command("space -a 69069 -c 1 -m 2^32 {request} --spare 0")
      == run_command("space -a 69069 -c 1 -m 2^32 {request}")
  })
}

// Refusals

fn too_many_spares(most: Int, owner: Str) -> CommandResult {
  refused(
    "spare {most + 1} would draw the same values as {owner}. The most that --spare can be is {most}"
  )
}

test "spares that would come round to the first job are refused" with scenarios {
  with_tool(() => {
    for spares in ["3", "2^63-1"] {
      expect run_command("space -a 65539 -m 2^31 -j 4 -n 10^6 --spare {spares}")
        == too_many_spares(2, "job 1")
    }

    expect run_command("space -a 65539 -m 2^31 -j 1 -n 1 --spare 1") == too_many_spares(0, "job 1")
    expect run_command("space -a 48271 -m 2^31-1 -j 5 -n 10^6 --spare 4")
      == too_many_spares(3, "job 1")

    // These fill the cycle to its last value.
    expect_spares("-a 1 -c 1 -m 6 -j 3 -n 1", "3", "    1  3\n    2  4\n    3  5\n")
    expect run_command("space -a 1 -c 1 -m 6 -j 3 -n 1 --spare 4") == too_many_spares(3, "job 1")
  })
}

// This counts up, so the free runs are 1 to 6 and 8 to 19. The last job draws 4 to 6.
test "spares that would reach a kept job are refused, even if another run has room" with scenarios {
  request = "-a 1 -c 1 -m 20 -j 3 -n 1 19:1 6:1"
  with_tool(() => {
    expect_spares(request, "1", "    1  0\n")
    expect run_command("space {request} --spare 2") == too_many_spares(1, "a kept job")
    expect run_command("space -a 1 -c 1 -m 100 -j 3 -n 1 a=99:10 b=59:10 --spare 2")
      == too_many_spares(0, "a kept job")
  })
}

test "a refusal says if the draws that it names leave too little room for the spares"
    with scenarios {
  request = "space -a 69069 -c 1 -m 2^32 -j 4 -n 2^31"
  fullest = ". With --draws 1073741824, the most that --spare can be is 0"
  roomy = ". With --draws 663608943, the most that --spare can be is 2"
  with_tool(() => {
    alone = run_command(request)
    expect run_command("{request} --spare 2")
      == CommandResult { ..alone, stderr: "{alone.stderr.trim_end()}{fullest}\n" }
    expect run_command("{request} --spare 3")
      == CommandResult { ..alone, stderr: "{alone.stderr.trim_end()}{fullest}{roomy}\n" }
    expect run_command("space -a 1664525 -c 1013904223 -m 2^32 -j 8 -n 2^30 --spare 5")
      == too_large(
        "8,589,934,592 values, but the cycle from seed 0 has only 4,294,967,296. The most that "
          + "--draws can be is 536870912, or 331804471 without crowding. With --draws 536870912, the "
          + "most that --spare can be is 0. With --draws 331804471, the most that --spare can be is 4"
      )

    // Seven jobs of one draw each leave room for six spares here.
    tight = "space -a 1 -c 1 -m 13 -j 7 -n 2"
    expect run_command("{tight} --spare 6") == run_command(tight)
    expect run_command("{tight} --spare 7").stderr
      .ends_with("can be is 1. With --draws 1, the most that --spare can be is 6\n")
  })
}
