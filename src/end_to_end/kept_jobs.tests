// What `space` prints when some jobs keep their seeds.
import server/scenarios { CommandResult, run_command }
import ../main { refused, with_tool }

// The room that they leave

test "new jobs fit around kept ones, which may overlap or be on other cycles" with scenarios {
  with_tool(() => {
    expected = """
      Generator: x -> (65539 x + 0) mod 2147483648
      Cycle: 536,870,912, from seed 1
      Free of kept jobs: 508,446,275
      Draws asked for each job: 10,000,000
      Draws that are safe for each job: 33,824,745
      KEPT JOBS OVERLAP: draw 7,424,638 of pay is draw 1 of tax
      KEPT JOBS OVERLAP: draw 1 of tax is draw 7,424,638 of pay

      job  seed
        1  833727139
        2  2052666817
        3  1312237451
        4  2086866361
        5  417738035
        6  581301745
        7  2120676763
        8  331245643
        9  1336208635
      """
    kept = "pay=1:10^7 tax=19:10^7 ship=17:10^7 odd=5:10^9 9:10^6"
    expect run_command("space -a 65539 -c 0 -m 2^31 -j 9 -n 10^7 {kept}")
      == CommandResult { stdout: expected + "\n" }
  })
}

test "a kept job's lead-in takes no room, and one new job can be crowded" with scenarios {
  with_tool(() => {
    expected = """
      Generator: x -> (6 x + 1) mod 400
      Cycle: 25, from seed 3
      Free of kept jobs: 23
      Draws asked for each job: 20
      Draws that are safe for each job: 21
      CROWDED: the jobs may draw related values in step. To avoid it, keep --draws to 14

      job  seed
        1  259
      """
    expect run_command("space -a 6 -c 1 -m 400 -s 3 -j 1 -n 20 2:5 4:3")
      == CommandResult { stdout: expected + "\n" }
  })
}

// This counts up, so the free runs are 1 to 4, 6 to 9, and 11 to 19.
test "the longest run is filled first, from its end, and then the one that ends lower"
    with scenarios {
  kept = each("19:1 4:1 9:1", "9:1 4:1 19:1")
  with_tool(() => {
    expect run_command("space -a 1 -c 1 -m 20 -s 7 -j 3 -n 3 {kept}").stdout
      .ends_with("safe for each job: 3\n\njob  seed\n  1  16\n  2  13\n  3  1\n")
  })
}

test "kept jobs that never draw from the cycle change nothing else" with scenarios {
  request = each("-j 1 -n 4", "-j 2 -n 1", "-j 2 -n 3", "-j 5 -n 1")
  with_tool(() => {
    alone = run_command("space -a 2 -m 20 {request}")
    stdout = alone.stdout.replace("Draws asked", "Free of kept jobs: 4\nDraws asked")
    expect run_command("space -a 2 -m 20 {request} still=0:9 brief=1:1")
      == CommandResult { ..alone, stdout }
  })
}

// Their overlaps with each other

// A report pairs each of these with pay=1, so they're what's left once pay has moved.
test "a plan says if its kept jobs overlap each other" with scenarios {
  with_tool(() => {
    expected = """
      Generator: x -> (65539 x + 0) mod 2147483648
      Cycle: 536,870,912, from seed 1
      Free of kept jobs: 524,722,364
      Draws asked for each job: 10,000,000
      Draws that are safe for each job: 324,296,255
      KEPT JOBS OVERLAP: draw 1 of tax is draw 2,148,549 of ship
      KEPT JOBS OVERLAP: draw 2,148,549 of ship is draw 1 of tax

      job  seed
        1  363930473
      """
    expect run_command("space -a 65539 -m 2^31 -j 1 -n 10^7 tax=19:10^7 ship=35:10^7")
      == CommandResult { stdout: expected + "\n" }
  })
}

// Night pay stops one draw short of tax.
test "kept jobs can overlap on another cycle, and only within their counts" with scenarios {
  with_tool(() => {
    expected = """
      Generator: x -> (65539 x + 0) mod 2147483648
      Cycle: 536,870,912, from seed 1
      Free of kept jobs: 519,446,275
      Draws asked for each job: 10,000,000
      Draws that are safe for each job: 80,258,863
      KEPT JOBS OVERLAP: draw 1 of odd is draw 1 of job 4
      KEPT JOBS OVERLAP: draw 1 of job 4 is draw 1 of odd

      job  seed
        1  1009584835
        2  822202505
        3  714879579
        4  1022421329

      spare  seed
          1  1406919347
      """
    kept = "'night pay=1:7424637' tax=19:10^7 odd=5:1000 5:10"
    expect run_command("space -a 65539 -m 2^31 -j 4 -n 10^7 --spare 1 {kept}")
      == CommandResult { stdout: expected + "\n" }
  })
}

test "each kept job's overlap is told by name, and one that has none gets no line" with scenarios {
  with_tool(() => {
    expected = """
      Generator: x -> (48271 x + 0) mod 2147483647
      Cycle: 2,147,483,646, from seed 1
      Free of kept jobs: 1,847,483,646
      Draws asked for each job: 1,000,000
      Draws that are safe for each job: 156,648,493
      KEPT JOBS OVERLAP: draw 1 of pay is draw 1 of job 5
      KEPT JOBS OVERLAP: draw 1 of tax is draw 2 of pay
      KEPT JOBS OVERLAP: draw 1 of job 5 is draw 1 of pay

      job  seed
        1  1893976144
        2  521578099
        3  910229555
        4  885336613
        5  693480569
        6  1856108972

      spare  seed
          1  291602509
      """
    expect run_command(
      "space -a 48271 -m 2^31-1 -j 6 -n 10^6 --spare 1 pay=1:10^8 2:10^8 tax=48271:5 ship=3:10^8 =1:2"
    ) == CommandResult { stdout: expected + "\n" }
  })
}

test "kept jobs can overlap in a lead-in, and that comes after CROWDED" with scenarios {
  with_tool(() => {
    expected = """
      Generator: x -> (6 x + 1) mod 400
      Cycle: 25, from seed 3
      Free of kept jobs: 23
      Draws asked for each job: 20
      Draws that are safe for each job: 21
      CROWDED: the jobs may draw related values in step. To avoid it, keep --draws to 14
      KEPT JOBS OVERLAP: draw 1 of a is draw 1 of b
      KEPT JOBS OVERLAP: draw 1 of b is draw 1 of a

      job  seed
        1  259
      """
    expect run_command("space -a 6 -c 1 -m 400 -s 3 -j 1 -n 20 a=0:1 b=200:1 c=2:5 d=4:3")
      == CommandResult { stdout: expected + "\n" }
  })
}

// Refusals

fn in_the_way(seed: Int, advice: Str) -> CommandResult {
  refused(
    "kept jobs are in the way, and the request doesn't fit between them on the cycle from seed "
      + "{seed}. {advice}"
  )
}

test "a refusal says that kept jobs are in the way" with scenarios {
  with_tool(() => {
    expect run_command("space -a 69069 -c 1 -m 2^32 -j 2 -n 2000000000 a=1:10^6 b=2:10^6 c=3:10^6")
      == in_the_way(0, "The most that --draws can be is 1654771653, or 1022705125 without crowding")
    expect run_command("space -a 5 -c 1 -m 16 -j 3 -n 1 0:14")
      == in_the_way(0, "There's no room for even one draw each")
    expect run_command("space -a 65539 -m 2^31 -j 1 -n 1 pay=1:2^28 tax=3:2^29")
      == in_the_way(1, "There's no room for even one draw each")

    // The cycle from seed 5 is as long, and is free.
    expect run_command("space -a 65539 -m 2^31 -j 1 -n 1 1:10^30")
      == in_the_way(1, "There's no room for even one draw each")
  })
}

fn unchecked(name: Str) -> CommandResult {
  refused("can't check {name}, since its period has a prime factor above 10^13")
}

test "a job that can't be checked can't be kept, whatever its cycle" with scenarios {
  request = "space -a 4294957665 -m 18446702708879523839 -j 1 -n 1"
  with_tool(() => {
    for seed in [0, 1] {
      expect run_command("{request} -s {seed} 0:1 a=1:1") == unchecked("a")
    }

    expect run_command("{request} zero=0:1 pay=1:1") == unchecked("pay")
  })
}
