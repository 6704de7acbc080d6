// What `report` prints, section by section.
import server/scenarios { CommandResult, run_command }
import ../main { section, with_tool }

test "a whole report for a best seed that has a lead-in" with scenarios {
  with_tool(() => {
    expected = """
      Generator: x -> (3141592622 x + 2718281829) mod 10000000000
      Modulus: 2^10 * 5^10
      Longest cycle: 7,812,500, as from seed 0
      Shortest cycle: 1, as from seed 8079704551

      CYCLES
      job        seed  lead-in     period
      best seed     0       10  7,812,500  SHORT: under 1% of the modulus

      WEAK LOW DIGITS
      For best seed:
        last              lead-in   period
        1 bit                   1        1  STUCK
        2 bits                  2        1  STUCK
        3 bits                  3        1  STUCK
        4 bits                  4        1  STUCK
        8 bits                  8        1  STUCK
        1 decimal digit         1        4
        2 decimal digits        2       20
        3 decimal digits        3      100
        4 decimal digits        4      500
        8 decimal digits        8  312,500

      PLANES (each relation holds mod 10000000000 for every n, where x[0] is the seed)
      For best seed:
        outputs  max planes         gap  merit        relation
              2      67,654  1/67,428.3  1.428        67428 x[n] + 226 x[n+1] = 4331693354
              3       1,479     1/965.1  0.376        626 x[n] - 723 x[n+1] - 130 x[n+2] = 5907066923
              4         334     1/243.9  1.746        96 x[n] + 8 x[n+1] + 224 x[n+2] - 6 x[n+3] = 1664865422
              5          78      1/40.5  0.057  POOR  8 x[n] + 32 x[n+1] - 12 x[n+2] - 19 x[n+3] - 7 x[n+4] = 6159409102
              6          78      1/40.5  2.287        8 x[n] + 32 x[n+1] - 12 x[n+2] - 19 x[n+3] - 7 x[n+4] = 6159409102
              7          53      1/26.0  3.854        2 x[n] + 5 x[n+1] - 10 x[n+2] - 2 x[n+3] - x[n+4] + 16 x[n+5] + 17 x[n+6] = 8152022877
              8          29      1/12.5  0.246        4 x[n] - 8 x[n+1] + x[n+2] + 7 x[n+3] + 4 x[n+4] - x[n+5] - x[n+6] + 3 x[n+7] = 2717340959
        After the lead-in, the gaps are wider:
        outputs  max planes        gap  merit
              2       2,371  1/1,733.4  0.000  POOR
              3         227    1/152.0  0.001  POOR
              4          74     1/43.7  0.001  POOR
              5          42     1/23.8  0.004  POOR
              6          20      1/8.9  0.000  POOR
              7          21      1/8.7  0.001  POOR
              8          18      1/7.6  0.004  POOR
      """
    expect run_command("report -a 3141592622 -c 2718281829 -m 10^10")
      == CommandResult { stdout: expected + "\n" }
  })
}

// The overview

test "the report names the generator and factors its modulus" with scenarios {
  with_tool(() => {
    expect run_command("report -a 0x5DEECE66D -c 11 -m 2^48").stdout
      .starts_with("Generator: x -> (25214903917 x + 11) mod 281474976710656\nModulus: 2^48\n")
  })
}

// 16807 * 1700123165 + 12345 leaves 1700123165 again, and the other seeds share one cycle.
test "the overview gives the longest and the shortest cycle, each with its seed" with scenarios {
  with_tool(() => {
    expect section("Generator", "-a 16807 -c 12345 -m 2^31-1 7") == """
      Generator: x -> (16807 x + 12345) mod 2147483647
      Modulus: 2147483647, a prime
      Longest cycle: 2,147,483,646, as from seed 0
      Shortest cycle: 1, as from seed 1700123165
      """
  })
}

// Cycles

test "with no seeds, one that has the longest cycle is audited" with scenarios {
  with_tool(() => {
    expect section("CYCLES", "-a 65539 -m 2^31").ends_with("best seed     1        0  536,870,912")
  })
}

test "short cycles are flagged" with scenarios {
  with_tool(() => {
    expect section("CYCLES", "-a 65539 -m 2^31 payroll=1 billing=1024 0 --draws 10^6") == """
      CYCLES
      job      seed  lead-in       period
      payroll     1        0  536,870,912
      billing  1024        0      524,288  SHORT: 1/1,024 of the longest cycle; REPEATS after draw 524,288
      job 3       0        0            1  SHORT: 1/536,870,912 of the longest cycle; REPEATS after draw 1
      """
    expect section("CYCLES", "-a 2 -m 2^31-1").ends_with("31  SHORT: under 1% of the modulus")
  })
}

// Every seed has the same period here, so only the modulus can make it short.
test "a cycle is short below 1% of the modulus, and not at it" with scenarios {
  with_tool(() => {
    expect section("CYCLES", "-a 1 -c 100 -m 700 0").ends_with("0       7")
    expect section("CYCLES", "-a 1 -c 101 -m 707 0").ends_with("7  SHORT: under 1% of the modulus")
    expect section("CYCLES", "-a 1 -m 101 0").ends_with("1  SHORT: under 1% of the modulus")
  })
}

// From 1 it draws 2, 4, 8, 16, 12 and then 4 again.
test "a job repeats only once it has drawn its lead-in and its cycle" with scenarios {
  with_tool(() => {
    expect section("CYCLES", "-a 2 -m 20 1 --draws 5").ends_with("job 1     1        2       4")
    expect section("CYCLES", "-a 2 -m 20 1 --draws 6").ends_with("4  REPEATS after draw 5")
  })
}

// Overlaps

test "overlaps come after the cycles, and leave the exit code at 0" with scenarios {
  with_tool(() => {
    expected = """
      Generator: x -> (16807 x + 0) mod 2147483647
      Modulus: 2147483647, a prime
      Longest cycle: 2,147,483,646, as from seed 1
      Shortest cycle: 1, as from seed 0

      CYCLES
      job   seed  lead-in         period
      a        1        0  2,147,483,646
      b    16807        0  2,147,483,646
      c        1        0  2,147,483,646
      d    12345        0  2,147,483,646

      OVERLAPS
      job      draws     safe draws
      a    1,000,000              0  OVERLAP: draw 1 is draw 1 of c
      b    1,000,000              0  OVERLAP: draw 1 is draw 2 of a
      c    1,000,000              0  OVERLAP: draw 1 is draw 1 of a
      d    1,000,000  2,066,544,709

      WEAK LOW DIGITS
      For a, b, c, d:
        none repeat sooner than the whole value, in bases that divide the modulus

      PLANES (each relation holds mod 2147483647 for every n, where x[0] is the seed)
      For a, b, c, d:
        outputs  max planes         gap  merit    relation
              2      16,807  1/16,807.0  0.413    16807 x[n] - x[n+1] = 0
              3         764     1/638.9  0.508    90 x[n] - 44 x[n+1] + 631 x[n+2] = 0
              4         271     1/147.2  1.080    98 x[n] - 89 x[n+1] + 26 x[n+2] + 59 x[n+3] = 0
              5         146      1/66.6  3.217    24 x[n] - 26 x[n+1] - 33 x[n+2] + 37 x[n+3] + 27 x[n+4] = 0
              6          62      1/29.9  1.725    19 x[n] - 2 x[n+1] - 13 x[n+2] - 17 x[n+3] + 6 x[n+4] - 6 x[n+5] = 0
              7          36      1/16.5  0.749    4 x[n] + 2 x[n+2] + 9 x[n+3] + 10 x[n+4] + 3 x[n+5] + 8 x[n+6] = 0
              8          27      1/12.6  1.238    5 x[n] + 4 x[n+1] + 8 x[n+2] + x[n+3] + 7 x[n+4] - 2 x[n+5] + x[n+7] = 0
      """
    expect run_command("report -a 16807 -c 0 -m 2^31-1 a=1 b=16807 c=1 d=12345 -n 10^6")
      == CommandResult { stdout: expected + "\n" }
  })
}

test "an overlap begins at the very draw that's shared" with scenarios {
  with_tool(() => {
    arguments = "-a 65539 -c 0 -m 2^31 pay=1:7424637 tax=19 ship=17:6529140 stock=11 other=5 "
      + "bill=1024:10^6 -n 10^7"
    expect section("CYCLES", arguments).ends_with("longest cycle; REPEATS after draw 524,288")
    expect section("OVERLAPS", arguments) == """
      OVERLAPS
      job         draws   safe draws
      pay     7,424,637    7,424,637
      tax    10,000,000  459,117,367
      ship    6,529,140    6,529,139  OVERLAP: draw 6,529,140 is draw 1 of stock
      stock  10,000,000            0  OVERLAP: draw 1 is draw 6,529,140 of ship
      other  10,000,000  536,870,912
      bill    1,000,000      524,288
      """
  })
}

test "values in a lead-in can overlap too" with scenarios {
  with_tool(() => {
    arguments = "-a 6 -c 1 -m 400 0:2 1:1 2:4 8:8 4:3 11:2"
    expect section("OVERLAPS", arguments) == """
      OVERLAPS
      job    draws  safe draws
      job 1      2           1  OVERLAP: draw 2 is draw 1 of job 2
      job 2      1           0  OVERLAP: draw 1 is draw 2 of job 1
      job 3      4           3  OVERLAP: draw 4 is draw 8 of job 4
      job 4      8           7  OVERLAP: draw 8 is draw 4 of job 3
      job 5      3          12
      job 6      2          10
      """
  })
}

test "a job whose period has a huge prime isn't checked, and the others still are" with scenarios {
  with_tool(() => {
    arguments = "-a 4294957665 -c 0 -m 18446702708879523839 a=1 b=2 zero=0:5 nil=0:1 -n 10^9"
    expect section("OVERLAPS", arguments) == """
      OVERLAPS
      job           draws  safe draws
      a     1,000,000,000     unknown  NOT CHECKED
      b     1,000,000,000     unknown  NOT CHECKED
      zero              5           0  OVERLAP: draw 1 is draw 1 of nil
      nil               1           0  OVERLAP: draw 1 is draw 1 of zero
      """
  })
}

test "overlaps are left out for one job, or for jobs with no counts" with scenarios {
  jobs = each("1 1", "1:5", "1 -n 5", "-n 5")
  with_tool(() => {
    outcome = run_command("report -a 5 -m 8 {jobs}")
    expect outcome.exit_code == 0 and not outcome.stdout.contains("OVERLAP")
  })
}

// Low digits

test "weak low digits are listed once for the jobs that share them" with scenarios {
  with_tool(() => {
    expect section("WEAK", "-a 21 -m 10^3 one=1 three=3 zero=0") == """
      WEAK LOW DIGITS
      For one, three:
        last              lead-in  period
        1 bit                   0       1  STUCK
        2 bits                  0       1  STUCK
        3 bits                  0       2
        1 decimal digit         0       1  STUCK
        2 decimal digits        0       5
      For zero:
        none repeat sooner than the whole value, in bases that divide the modulus
      """
    expect section("WEAK", "-a 23 -m 10^8+1").ends_with("1 digit in base 17        0      16")
  })
}

// From 0, x -> (6 x + 1) mod 1000 gives 1 7 43 259 555 331 987 923.
test "low digits have lead-ins of their own" with scenarios {
  with_tool(() => {
    expect section("WEAK", "-a 6 -c 1 -m 1000 0") == """
      WEAK LOW DIGITS
      For job 1:
        last              lead-in  period
        1 bit                   1       1  STUCK
        2 bits                  2       1  STUCK
        3 bits                  3       1  STUCK
        1 decimal digit         1       5
        2 decimal digits        2      25
      """
  })
}

// This goes 0 5 0 5, so the last bit and the last decimal digit both have the whole period.
test "a stuck digit in base five isn't hidden by base ten" with scenarios {
  with_tool(() => {
    expect section("WEAK", "-a 1 -c 5 -m 10 0").ends_with("in base 5        0       1  STUCK")
  })
}

// With a full period, the last k bits repeat after 2^k steps.
test "beyond four digits, the count doubles" with scenarios {
  with_tool(() => {
    expect section("WEAK", "-a 0x5DEECE66D -c 11 -m 2^48 0") == """
      WEAK LOW DIGITS
      For job 1:
        last     lead-in         period
        1 bit          0              2
        2 bits         0              4
        3 bits         0              8
        4 bits         0             16
        8 bits         0            256
        16 bits        0         65,536
        32 bits        0  4,294,967,296
      """
  })
}

// Planes

test "RANDU's planes are flagged" with scenarios {
  with_tool(() => {
    expect section("PLANES", "-a 65539 -m 2^31 1") == """
      PLANES (each relation holds mod 2147483648 for every n, where x[0] is the seed)
      For job 1:
        outputs  max planes         gap  merit        relation
              2      32,770  1/23,171.8  3.141        16387 x[n] + 16383 x[n+1] = 1073741824
              3          15      1/10.8  0.000  POOR  9 x[n] - 6 x[n+1] + x[n+2] = 0
              4          17      1/10.7  0.000  POOR  9 x[n] + 3 x[n+1] - 5 x[n+2] + x[n+3] = 0
              5          17      1/10.7  0.001  POOR  9 x[n] + 3 x[n+1] - 5 x[n+2] + x[n+3] = 0
              6          17      1/10.7  0.015  POOR  9 x[n] + 3 x[n+1] - 5 x[n+2] + x[n+3] = 0
              7          17      1/10.7  0.147        9 x[n] + 3 x[n+1] - 5 x[n+2] + x[n+3] = 0
              8          17      1/10.7  1.368        9 x[n] + 3 x[n+1] - 5 x[n+2] + x[n+3] = 0
      """
  })
}

test "with no increment, a good seed passes and one that reaches few values doesn't"
    with scenarios {
  with_tool(() => {
    expect section("PLANES", "-a 44485709377909 -m 2^48 odd=1 even=1024") == """
      PLANES (each relation holds mod 281474976710656 for every n, where x[0] is the seed)
      For odd:
        outputs  max planes            gap  merit    relation
              2   9,986,668  1/7,453,389.8  2.480    6679491 x[n] + 3307177 x[n+1] = 211106232532992
              3      49,108     1/34,364.4  2.415    3248 x[n] + 30637 x[n+1] + 15223 x[n+2] = 0
              4       2,142      1/1,372.0  0.248    532 x[n] - 100 x[n+1] - 1229 x[n+2] + 281 x[n+3] = 211106232532992
              5       1,063        1/529.0  3.101    118 x[n] - 131 x[n+1] - 253 x[n+2] + 397 x[n+3] + 165 x[n+4] = 0
              6         349        1/161.9  1.325    45 x[n] - 59 x[n+1] - 83 x[n+2] + 17 x[n+3] + 35 x[n+4] - 111 x[n+5] = 0
              7         174         1/85.3  2.220    24 x[n] + 70 x[n+1] - 19 x[n+2] + 12 x[n+3] + 3 x[n+4] - 12 x[n+5] + 34 x[n+6] = 211106232532992
              8          96         1/42.9  0.666    18 x[n] + 6 x[n+1] - 4 x[n+2] + 31 x[n+3] - 9 x[n+4] + 19 x[n+5] - 8 x[n+6] - x[n+7] = 211106232532992
      For even:
        outputs  max planes          gap  merit        relation
              2     364,006  1/257,717.0  0.002  POOR  191165 x[n] - 172841 x[n+1] = 140737488355328
              3       4,201    1/2,775.2  0.001  POOR  2153 x[n] + 1720 x[n+1] - 329 x[n+2] = 0
              4         786      1/418.5  0.002  POOR  197 x[n] - 125 x[n+1] + 313 x[n+2] + 151 x[n+3] = 70368744177664
              5         220      1/126.4  0.002  POOR  16 x[n] - 29 x[n+1] - 27 x[n+2] - 34 x[n+3] - 114 x[n+4] = 140737488355328
              6         125       1/61.6  0.004  POOR  17 x[n] + 42 x[n+1] - 2 x[n+2] - 11 x[n+3] + 36 x[n+4] + 18 x[n+5] = 0
              7          74       1/32.1  0.002  POOR  14 x[n] + 18 x[n+1] - 2 x[n+2] + 6 x[n+3] - 4 x[n+4] + 17 x[n+5] - 13 x[n+6] = 140737488355328
              8          30       1/14.2  0.000  POOR  6 x[n] - 3 x[n+1] + 2 x[n+2] + 7 x[n+3] - 2 x[n+6] - 10 x[n+7] = 140737488355328
      """
  })
}

// No relation that holds for the ten values of the lead-in is POOR.
test "a lead-in doesn't hide the planes of the cycle" with scenarios {
  with_tool(() => {
    lines = section("PLANES", "-a 6225516706 -c 1 -m 10^10 0").lines().map(line => line.trim())
    expect lines[3] == "2     106,110  1/87,624.4  2.412    21052 x[n] + 85058 x[n+1] = 85058"
    expect lines[10..].join("\n") == """
      After the lead-in, the gaps are wider:
      outputs  max planes        gap  merit
      2       1,955  1/1,417.4  0.000  POOR
      3         208    1/158.1  0.001  POOR
      4          60     1/33.7  0.000  POOR
      5          45     1/22.0  0.002  POOR
      6          20      1/9.3  0.000  POOR
      7          20      1/9.3  0.003  POOR
      8          17      1/6.7  0.001  POOR
      """
  })
}

// The relation's squared length is 5, so its merit is 5 pi / M: 0.10005 and then 0.09942.
test "a merit is poor just below 0.1, and not just above" with scenarios {
  with_tool(() => {
    expect section("PLANES", "-a 2 -c 1 -m 157 0").contains("0.100    2 x[n] - x[n+1] = 156")
    expect section("PLANES", "-a 2 -c 1 -m 158 0").contains("0.099  POOR  2 x[n] - x[n+1] = 157")
  })
}
