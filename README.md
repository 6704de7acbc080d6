# lcg-audit

This command audits an old random number generator of the form `x -> (A x + C) mod M`. It's for
people who run several jobs from one such generator, each with its own seed. It tells them whether a
job will repeat itself, whether two jobs draw the same values, and how regular the outputs are. It
can then suggest seeds that keep the jobs apart. It never runs through the sequence, so it works
even when that's far too long to try.

Build it with `stet release -o out/lcg-audit`.

## Audit the seeds that your jobs use
Give `report` the multiplier (`-a`), any increment (`-c`), the modulus (`-m`) and each job's seed.
With `--draws`, you also say how many values each job draws. Here two jobs draw ten million each:

    $ out/lcg-audit report -a 65539 -m 2^31 pay=1 tax=19 --draws 10^7
    Generator: x -> (65539 x + 0) mod 2147483648
    Modulus: 2^31
    Longest cycle: 536,870,912, as from seed 1
    Shortest cycle: 1, as from seed 0

    CYCLES
    job  seed  lead-in       period
    pay     1        0  536,870,912
    tax    19        0  536,870,912

    OVERLAPS
    job       draws  safe draws
    pay  10,000,000   7,424,637  OVERLAP: draw 7,424,638 is draw 1 of tax
    tax  10,000,000           0  OVERLAP: draw 1 is draw 7,424,638 of pay

    WEAK LOW DIGITS
    For pay, tax:
      last     lead-in  period
      1 bit          0       1  STUCK
      2 bits         0       2
      3 bits         0       2
      4 bits         0       4
      8 bits         0      64
      16 bits        0  16,384

    PLANES (each relation holds mod 2147483648 for every n, where x[0] is the seed)
    For pay, tax:
      outputs  max planes         gap  merit        relation
            2      32,770  1/23,171.8  3.141        16387 x[n] + 16383 x[n+1] = 1073741824
            3          15      1/10.8  0.000  POOR  9 x[n] - 6 x[n+1] + x[n+2] = 0
            4          17      1/10.7  0.000  POOR  9 x[n] + 3 x[n+1] - 5 x[n+2] + x[n+3] = 0
            5          17      1/10.7  0.001  POOR  9 x[n] + 3 x[n+1] - 5 x[n+2] + x[n+3] = 0
            6          17      1/10.7  0.015  POOR  9 x[n] + 3 x[n+1] - 5 x[n+2] + x[n+3] = 0
            7          17      1/10.7  0.147        9 x[n] + 3 x[n+1] - 5 x[n+2] + x[n+3] = 0
            8          17      1/10.7  1.368        9 x[n] + 3 x[n+1] - 5 x[n+2] + x[n+3] = 0

This report says that both jobs have the longest cycle there is, but that pay runs into tax's values
after 7,424,637 draws. It also says that the last bit never changes, and that all triples of outputs
lie on at most 15 planes. New seeds can cure the overlap, but the other two faults need a better
generator.

Job names and `--draws` are optional. With no seeds, it audits one that has the longest cycle.

### How to read a report
**CYCLES** gives each job's period, which is how many values it goes round for ever. The lead-in is
how many values, counting the seed, come before that cycle. A cycle is SHORT if another seed has a
longer one, or if it's under 1% of the modulus. A job is marked REPEATS if it would draw a value
twice within its count.

**OVERLAPS** is shown for two or more jobs that have counts. A job's safe draws are the most that it
could make without repeating itself, or drawing a value that another job draws within that job's
count. Values in a lead-in count too. A seed isn't a draw, so draw 1 is the value after it. If a job
shares a value within its own count, OVERLAP gives its first such draw, the earliest-listed other
job that draws that value, and that job's first draw of it.

**WEAK LOW DIGITS** lists the last digits that repeat sooner than the whole value does. Digits whose
period is 1 are STUCK.

**PLANES** gives a shortest relation among each number of consecutive outputs from 2 to 8. Taken as
points, those outputs all lie on the parallel planes that the relation describes. The gap is the
distance between the planes, as a part of the outputs' range. The merit is Knuth's figure for the
spectral test, where above 1 is good, and below 0.1 is POOR. A relation has to hold in the lead-in
too. If the cycle alone has wider gaps, a second table measures those, and you should judge a long
job by that one.

## Get seeds that don't overlap
Tell `space` how many jobs need a seed, and how many values each one draws:

    $ out/lcg-audit space -a 65539 -m 2^31 --jobs 4 --draws 10^6
    Generator: x -> (65539 x + 0) mod 2147483648
    Cycle: 536,870,912, from seed 1
    Draws asked for each job: 1,000,000
    Draws that are safe for each job: 82,951,117

    job  seed
      1  1
      2  1227889875
      3  677303785
      4  843041547

It shares out the longest cycle, or the one that `--seed` leads to. Every job has to move to its
new seed, unless you list it as kept (see below). Separate stretches of a poor generator are still
poor, and no plan makes jobs independent.

A plan for two or more jobs is **CROWDED** if `--draws` is more than the safe draws that `--draws 1`
would get. It's still granted, and its stretches still don't overlap. But they're nearer to equal
shares of the cycle, where the jobs' values may differ only in their top bits. The plan says how
many draws would avoid that:

    CROWDED: the jobs may draw related values in step. To avoid it, keep --draws to 82951117

A request that's too large for the cycle is refused. The refusal names the most that `--draws` can
be, and if that would be crowded, the most that wouldn't.

### Reseed just the jobs that overlap
In the report above, pay overlaps tax. Start by moving one of each such pair. Ask for a new seed for
tax, and list each job that keeps its seed, with its own count. `--jobs` and `--draws` are for the
new jobs alone.

    $ out/lcg-audit space -a 65539 -m 2^31 --jobs 1 --draws 10^7 pay=1:10^7
    Generator: x -> (65539 x + 0) mod 2147483648
    Cycle: 536,870,912, from seed 1
    Free of kept jobs: 526,870,912
    Draws asked for each job: 10,000,000
    Draws that are safe for each job: 325,624,131

    job  seed
      1  764032787

With that seed for tax, the report has no OVERLAP.

Moving one of each pair may not be enough, since a row names only its job's first overlap. A report
on `pay=1 tax=19 ship=35` pairs pay with each of the others, but moving pay leaves this:

    $ out/lcg-audit space -a 65539 -m 2^31 --jobs 1 --draws 10^7 tax=19:10^7 ship=35:10^7
    Generator: x -> (65539 x + 0) mod 2147483648
    Cycle: 536,870,912, from seed 1
    Free of kept jobs: 524,722,364
    Draws asked for each job: 10,000,000
    Draws that are safe for each job: 324,296,255
    KEPT JOBS OVERLAP: draw 1 of tax is draw 2,148,549 of ship
    KEPT JOBS OVERLAP: draw 2,148,549 of ship is draw 1 of tax

    job  seed
      1  363930473

There's a line for each kept job that would have an OVERLAP in a report of the kept jobs alone, on
any cycle or in a lead-in. The plan is still granted. Take one of each such pair off the list, raise
`--jobs` to match, and go on until no such line is left. Then use just the last plan's seeds.

The cycle is chosen just as it is with no kept jobs, and no other is tried. If they draw nothing
from it, the seeds are the same too. Otherwise each new job's stretch has to fit in an unbroken run
of free values, and even one new job can be CROWDED. If the request doesn't fit, the refusal says
that kept jobs are in the way, and you may find room on another cycle with `--seed`.

### File some spare seeds with the plan
`--spare N` lists N more seeds below the plan, and changes nothing above them. Use a spare just as
you would a job's seed, with the same safe draws.

    $ out/lcg-audit space -a 65539 -m 2^31 --jobs 4 --draws 10^6 --spare 2
    Generator: x -> (65539 x + 0) mod 2147483648
    Cycle: 536,870,912, from seed 1
    Draws asked for each job: 1,000,000
    Draws that are safe for each job: 82,951,117

    job  seed
      1  1
      2  1227889875
      3  677303785
      4  843041547

    spare  seed
        1  433688081
        2  369751043

Each spare is the safe draws on from the seed before it, or back if kept jobs are in the way.

Spares have only the room that the jobs leave. If one would come round to job 1's values, or back to
a kept job's, the request is refused:

    $ out/lcg-audit space -a 65539 -m 2^31 --jobs 4 --draws 10^6 --spare 3
    lcg-audit: refused: spare 3 would draw the same values as job 1. The most that --spare can be is 2

With no kept jobs, there's room for about six spares to every ten jobs, so usually none for a single
job. A CROWDED plan has less. Around kept jobs, spares stay in the last job's run of free values,
even if another has room. If you need more, raise `--jobs` before you file the plan, and keep the
extra seeds in reserve.

## Writing numbers and jobs
A number may be written as `65539`, `0x5DEECE66D`, `0o13` (octal) or `2^31-1`. An exponent is always
decimal. A leading zero, as in `013`, is bad input, since it could be octal or padding. Each term
can be as large as 5,000 decimal digits, however it's written. `--jobs` and `--spare` have to be
below 2^63, and `--spare` may be 0. An option that's given twice is bad input, even with the same
value.

A job is written as `SEED` or `JOB=SEED`. Adding `:DRAWS` gives it its own count, which overrides
`--draws` in a report. If one job has a count, they all need one.

Give one job to an argument. Its name ends at the last `=`, and is bad input if it holds `=`, `:` or
`,`, or begins or ends with a space. Inner spaces are fine, so `"1 odd=5"` is one job, called
`1 odd`. One with a blank name, or none, is called `job 2` if it comes second. Two jobs can't have
the same name. But names are compared exactly, so two that look alike may still differ, as two
spellings of `é` do.

## Exit codes
The exit code is 0 for an answer, whatever it says, 1 for a request that doesn't fit or a kept job
that can't be checked, 2 for bad input, and 3 if the answer or the help couldn't be written. It's
141 if the reader stops early, as `head` does.

## What the audit can't tell you
A job whose period has a prime factor above 10^13 can't be checked for overlaps. Its row in a report
says `unknown` and NOT CHECKED, and `space` refuses to keep it. The report's other rows are still
exact, since jobs with different periods never share a value.

Some weak digits can go unlisted. The audit tries the last 1, 2, 3, 4, 8, 16, ... digits in each
prime base, as long as that power of the base divides the modulus. An even modulus has ten in place
of five, and five too if nothing else is found. So `report -a 15626 -m 488281250 1` has six digits
in base five that are stuck, but shows one decimal digit, since 100 doesn't divide the modulus.

A good merit doesn't rule out planes, since only sums that leave a single remainder are measured.
`report -a 1028927 -c 1 -m 2^32` gives pairs up to 61,440 planes and a merit of 1.449. But they lie
on just 1,919 lines, since `373 x[n] - 587 x[n+1]` alternates between two remainders. With a
power-of-two modulus, beware of multipliers that are 1 less than a multiple of 16, as that one is.

The merit is measured against the modulus, and not against the seed's own cycle, so a seed that
reaches fewer values is marked down. If the modulus is a power of two from 8 up, with an odd
multiplier and no increment, it's measured against a quarter of it, since no seed reaches more.

## How long it takes
A modulus of up to 64 bits takes a small part of a second, 2^4096 about a second, and 10^4999 about
a minute. Beyond 64 bits, the time also depends on factoring the modulus, and p - 1 for each prime p
that turns up. Two prime factors of 17 digits or more in one of those take a minute, and each two
further digits take ten times as long. It then says on standard error that it's still factoring, and
keeps going. For a number of a thousand digits, that notice takes minutes to come. A modulus with
300 different primes takes about 40 seconds, however small they are, and one with 500 takes minutes.
Nothing bounds the wait: 2^128+1 takes a minute and a half, and 2^256-189 longer.

Checking 10,000 jobs for overlaps, or fitting new ones around them, takes about three seconds on
2^48 or 2^31-1, whatever their counts. It's slower if the period has a large prime factor. With one
near 10^13, two jobs take under a second, and 10,000 take half a minute, or a minute for a plan that
keeps them, since it also checks them against each other. That check, in a report or a plan, holds
every value of every lead-in, which is about 6 MB a job for 2^4096 with an even multiplier.

## What's proved, and what's only tested
The proofs hold for numbers of any size. They start from the numbers and jobs as they were read, and
stop at the findings, before those are put into words.

**A report's cycles, digits and relations are proved to be true.** The modulus's factors are primes
that multiply to it, each listed once with its true exponent. Each job gets the cycle of its own
seed, and the period is the smallest true one, with the lead-in counted separately. The draws before
a repeat are exact, and no seed has a longer period than the longest cycle's. The low digits that
are listed have just the lead-in and the period that are given, and repeat sooner than the whole
value. A seed gets one relation for each number of outputs from 2 to 8. Each holds for the whole
sequence, including the lead-in, and isn't one that any outputs at all would fit.

**Overlaps are proved to be exact.** A job's safe draws and its OVERLAP are just as described above,
so a checked job with no OVERLAP shares no value with any other, as long as each keeps to its count.
The same goes for the overlaps that a plan finds among its kept jobs. A job is NOT CHECKED, or can't
be kept, exactly when its period has a prime factor above 10^13.

**A plan's seeds are proved not to overlap.** It shares out the cycle that you asked for, and its
safe draws are at least your `--draws`. Within them, no new job or spare repeats a value, draws one
that another does, or draws one that a kept job draws within its count. Jobs are refused for lack of
room exactly when they can't each have an unbroken stretch of free values. Spares go where this page
says, never change a job's seed or safe draws, and are refused only if one would overlap there.

**Crowding is proved to follow its rule.** Asking for the draws that a CROWDED line advises is
granted, isn't crowded, and leaves room for at least as many spares. A plan for several jobs, or
with kept jobs in the way, has the seeds that `--draws 1` would get, unless it's CROWDED. That
doesn't prove that its jobs are out of step. If the kept jobs' values differ only in their top bit,
the new jobs' may too, with no warning.

**A little of the command line is proved.** The generator's constants and a plan's options each
reach their own place. No two jobs have exactly the same name. An argument that's read as a job has
at most one colon, so a list of kept jobs is never read as one. If writing the answer or the help
fails, and that doesn't end the program with 141, the exit code is 3.

**The searches are checked on every call.** Unproved code finds the primes, periods, relations, the
spacing, the seed with the longest cycle and the steps between two seeds. It's the checks of its
answers that are proved, so a faulty search could crash or never end, but not break the rules above.
That an overlap never names the job itself is checked on every call too.

**The rest of the input and the output is only tested.** That includes what a number's text stands
for, which input is bad, that each job you list is read with its own name, seed and count, and the
other exit codes. It also includes all of the printing, such as which job a finding is shown under,
that each seed is listed once, and when a section or a warning appears.

**Some findings are only tested too.** In a report, they're the shortest cycle, which low digits are
listed, that a relation is the shortest, its planes, gap and merit, and the wider gaps after a
lead-in. In a plan, they're how the spacing is chosen, how the free runs are filled, the number of
free values, and the draws and spares that a refusal names. That the searches succeed, and quickly,
is only tested as well.

For small generators, the scripts in test/ check what the built program prints by running through
the sequences. Large ones are tested against published figures.

## Finding your way in the code
src/main.stet is the command line, and reads numbers and jobs by src/input.stet and
src/job_syntax.stet. src/report.stet gathers a report. A plan starts in src/planning.stet, which
finds the free values by src/room.stet and shares them out by src/stretches.stet, and
src/plan_report.stet prints it. The lemmas are in src/proofs/, and the tests of the whole command
are in src/end_to_end/. NOTES.md has the rules that any change has to keep.

Check a change with `stet prove --thorough`, and then `stet test --thorough --scripts`.
