# lcg-audit

Audits a random number generator of the form `x -> (A x + C) mod M`, without running through its
sequence. It finds each seed's exact period, its weak low digits and the planes that its outputs
fall on, finds jobs that draw the same values, and suggests seeds for jobs that need separate
stretches.

Build it with `stet release -o out/lcg-audit`.

## Audit the seeds that your jobs use

    $ out/lcg-audit report -a 65539 -c 0 -m 2^31 payroll=1 billing=1024 --draws 10^6
    Generator: x -> (65539 x + 0) mod 2147483648
    Modulus: 2^31
    Longest cycle: 536,870,912, as from seed 1
    Shortest cycle: 1, as from seed 0

    CYCLES
    job      seed  lead-in       period
    payroll     1        0  536,870,912
    billing  1024        0      524,288  SHORT: 1/1,024 of the longest cycle; REPEATS after draw 524,288

    OVERLAPS
    job          draws   safe draws
    payroll  1,000,000  536,870,912
    billing  1,000,000      524,288

    WEAK LOW DIGITS
    For payroll:
      last     lead-in  period
      1 bit          0       1  STUCK
      2 bits         0       2
    ...
    PLANES (each relation holds mod 2147483648 for every n, where x[0] is the seed)
    For payroll:
      outputs  max planes         gap  merit        relation
            2      32,770  1/23,171.8  3.141        16387 x[n] + 16383 x[n+1] = 1073741824
            3          15      1/10.8  0.000  POOR  9 x[n] - 6 x[n+1] + x[n+2] = 0
    ...

Job names, `-c` and `--draws` are optional. With no seeds, it audits one that has the longest cycle.
A number may be written as `65539`, `0x5DEECE66D`, `0o13` (octal) or `2^31-1`. An exponent is always
decimal. A leading zero, as in `013`, is bad input, since it could be octal or padding. Each term
can be as large as 5,000 decimal digits, however it's written. An option that's given twice is bad
input, even with the same value.

Give one job to an argument. Its name ends at the last `=`, and is bad input if it holds `=`, `:` or
`,`, or begins or ends with a space. Inner spaces are fine, so `"1 odd=5"` is one job, called
`1 odd`. One with a blank name, or none, is called `job 2` if it comes second. Two jobs can't have
the same name. But names are compared exactly, so two that look alike may still differ, as two
spellings of `é` do.

`SEED:DRAWS` or `JOB=SEED:DRAWS` gives a job its own count, which overrides `--draws`. If one job
has a count, they all need one.

- The **lead-in** is how many values, counting the seed, come before the cycle. A cycle is SHORT if
  another seed has a longer one, or if it's under 1% of the modulus.
- **Overlaps** are listed for two or more jobs that have counts. A job's **safe draws** are the most
  that it could make without repeating itself, or drawing a value that another job draws within that
  job's count. Values in a lead-in count too, and a seed isn't a draw. If a job shares a value
  within its own count, OVERLAP gives its first such draw, the earliest-listed other job that draws
  that value, and that job's first draw of it.
- If a job's period has a **prime factor above 10^13**, its row says `unknown` and NOT CHECKED. The
  other rows are still exact, since jobs with different periods never share a value.
- **Low digits** are listed if they repeat sooner than the whole value does. It tries the last 1, 2,
  3, 4, 8, 16, ... digits in each prime base, as long as that power of the base divides the modulus.
  An even modulus has ten in place of five, and five too if nothing else is found. So weak digits in
  base five can go unlisted: `-a 15626 -m 488281250 1` has six that are stuck, but shows one decimal
  digit, since 100 doesn't divide the modulus. Digits whose period is 1 are STUCK.
- Each **relation** is a shortest one among 2 to 8 consecutive outputs. The gap is the distance
  between its planes, as a part of the outputs' range. The merit is Knuth's figure for the spectral
  test: above 1 is good, and below 0.1 is POOR. It's measured against the modulus. But if that's a
  power of two from 8 up, with an odd multiplier and no increment, it's measured against a quarter
  of it, since no seed reaches more. A seed that reaches fewer values is still marked down.
- **A good merit doesn't rule out planes.** Only sums that leave a single remainder are measured.
  `report -a 1028927 -c 1 -m 2^32` gives pairs up to 61,440 planes and a merit of 1.449. But they
  lie on just 1,919 lines, since `373 x[n] - 587 x[n+1]` alternates between two remainders. With a
  power-of-two modulus, beware of multipliers that are 1 less than a multiple of 16, as that one is.
- A relation has to hold in the lead-in too. If the cycle alone has **wider gaps**, a second table
  measures those. Judge a long job by that one.

## Get seeds that don't overlap

    $ out/lcg-audit space -a 65539 -m 2^31 --jobs 4 --draws 10^6
    Generator: x -> (65539 x + 0) mod 2147483648
    Cycle: 536,870,912, from seed 1
    Draws asked for each job: 1,000,000
    Draws that are safe for each job: 82,951,117

    job  seed
      1  1
      2  1227889875
      3  677303785
      4  843041547

It shares out the longest cycle, or the one that `--seed` leads to. Every job has to move to its
new seed, unless you list it as kept (see below). Separate stretches of a poor generator are still
poor, and no plan makes jobs independent.

A plan for two or more jobs is **CROWDED** if `--draws` is more than the safe draws that `--draws 1`
would get. The stretches still don't overlap, but they're nearer to equal shares of the cycle, where
the jobs' values may differ only in their top bits. The plan says how many draws would avoid that:

    CROWDED: the jobs may draw related values in step. To avoid it, keep --draws to 82951117

A refusal names the most that `--draws` can be, and if that would be crowded, this number too.

## File some spare seeds with the plan
`--spare N` lists N more seeds below the plan, and changes nothing above them. Use a spare just as
you would a job's seed, with the same safe draws.

    $ out/lcg-audit space -a 65539 -m 2^31 --jobs 4 --draws 10^6 --spare 2
    ...
      4  843041547

    spare  seed
        1  433688081
        2  369751043

Each spare is the safe draws on from the seed before it, or back if kept jobs are in the way. N may
be 0, and has to be below 2^63.

Spares have only the room that the jobs leave. If one would come round to job 1's values, or back to
a kept job's, the request is refused:

    lcg-audit: refused: spare 3 would draw the same values as job 1. The most that --spare can be is 2

With no kept jobs, there's room for about six spares to every ten jobs, so usually none for a single
job. A CROWDED plan has less. Around kept jobs, spares stay in the last job's run of free values. If
you need more, raise `--jobs` before you file the plan, and keep the extra seeds in reserve.

## Reseed just the jobs that overlap
First find them:

    $ out/lcg-audit report -a 65539 -m 2^31 -n 10^7 pay=1 tax=19 ship=17 stock=11 bill=3:10^8
    ...
    OVERLAPS
    job          draws   safe draws
    pay     10,000,000    7,424,637  OVERLAP: draw 7,424,638 is draw 1 of tax
    tax     10,000,000            0  OVERLAP: draw 1 is draw 7,424,638 of pay
    ship    10,000,000    6,529,139  OVERLAP: draw 6,529,140 is draw 1 of stock
    stock   10,000,000            0  OVERLAP: draw 1 is draw 6,529,140 of ship
    bill   100,000,000  261,135,795
    ...

Start by moving one of each pair. Ask for two new seeds, and list the jobs that keep theirs, each
with its own count:

    $ out/lcg-audit space -a 65539 -m 2^31 -j 2 -n 10^7 pay=1:10^7 ship=17:10^7 bill=3:10^8
    Generator: x -> (65539 x + 0) mod 2147483648
    Cycle: 536,870,912, from seed 1
    Free of kept jobs: 416,870,912
    Draws asked for each job: 10,000,000
    Draws that are safe for each job: 99,587,399

    job  seed
      1  1416770665
      2  870088275

With `tax=1416770665` and `stock=870088275`, the report has no OVERLAP.

Moving one of each pair may not be enough, since a row names only its job's first overlap. A report
on `pay=1 tax=19 ship=35` pairs pay with each of the others, but moving pay leaves this:

    $ out/lcg-audit space -a 65539 -m 2^31 -j 1 -n 10^7 tax=19:10^7 ship=35:10^7
    ...
    KEPT JOBS OVERLAP: draw 1 of tax is draw 2,148,549 of ship
    KEPT JOBS OVERLAP: draw 2,148,549 of ship is draw 1 of tax
    ...

There's a line for each kept job that would have an OVERLAP in a report of the kept jobs alone, on
any cycle or in a lead-in. The plan is still granted. Take one of each such pair off the list, raise
`--jobs` to match, and go on until no such line is left. Then use just the last plan's seeds.

`--jobs` and `--draws` are for the new jobs alone. `space` refuses to keep a job whose period has a
prime factor above 10^13.

The cycle is chosen just as it is with no kept jobs, and no other is tried. If they draw nothing
from it, the seeds are the same too. Otherwise each new job's stretch has to fit in an unbroken run
of free values, and even one new job can be CROWDED. If the request doesn't fit, the refusal says
that kept jobs are in the way, and you may find room on another cycle with `--seed`.

## Exit codes
The exit code is 0 for an answer, whatever it says, 1 for a request that doesn't fit or a kept job
that can't be checked, 2 for bad input, and 3 if the answer or the help couldn't be written. It's
141 if the reader stops early, as `head` does.

## How long it takes
A modulus of up to 64 bits takes a small part of a second, 2^4096 about a second, and 10^4999 about
a minute. Beyond 64 bits, the time also depends on factoring the modulus, and p - 1 for each prime p
that turns up. Two prime factors of 17 digits or more in one of those take a minute, and each two
further digits take ten times as long. It then says on standard error that it's still factoring, and
keeps going. For a number of a thousand digits, that notice takes minutes to come. A modulus with
300 different primes takes about 40 seconds, however small they are, and one with 500 takes minutes.
Nothing bounds the wait: 2^128+1 takes a minute and a half, and 2^256-189 longer.

Checking 10,000 jobs for overlaps, or fitting new ones around them, takes about three seconds on
2^48 or 2^31-1, whatever their counts. It's slower if the period has a large prime factor. With one
near 10^13, two jobs take under a second, and 10,000 take half a minute, or a minute for a plan that
keeps them, since it also checks them against each other. That check, in a report or a plan, holds
every value of every lead-in, which is about 6 MB a job for 2^4096 with an even multiplier.

## What's proved, and what's only tested
The proofs hold for numbers of any size. They start from the numbers and jobs as they were read, and
stop at the findings, before those are put into words. So printing the answer is only tested, and
so is reading the command line, except as listed here. It's also only tested that every job you
list, kept or not, reaches the proved code with its own seed and count.

Proved for a report:
- The modulus's factors are primes, and multiply to it. Each is listed once, with its true exponent.
- Each job gets the cycle of its own seed, which counts as its remainder by the modulus.
- The period is the smallest true one. A value of the lead-in never comes back, and any other comes
  back after each whole period and at no other time.
- The number of draws that a job gets before it repeats is exact.
- No seed has a longer period than the longest cycle's.
- The low digits that are listed have exactly the lead-in and the period that are given, and repeat
  sooner than the whole value.
- A seed gets one relation for each number of outputs from 2 to 8. Each holds at every place in the
  seed's sequence, including the lead-in, and isn't one that any outputs at all would fit.
- A job's safe draws are exact. None of them is a repeat, or a value that another job draws within
  its count, and the next one is.
- A checked job with no OVERLAP shares no value with any other, checked or not, as long as each
  keeps to its count.
- An OVERLAP gives the job's first shared draw, the earliest-listed other job that draws that value,
  and that job's first draw of it.
- No two jobs have exactly the same name. Names may still look alike, as two spellings of `é` do.

Proved for a plan:
- It shares out the cycle of `--seed`, or with no seed, the longest one.
- Its safe draws are at least the draws that you asked for.
- Within the safe draws, no new job or spare repeats a value, or draws one that another does. Nor
  does it draw one that a kept job draws within its count.
- A kept job is found to overlap exactly when it shares a value with another kept job, within their
  counts. What's found is its first shared draw, the earliest-listed other job that draws that
  value, and that job's first draw of it. So if none is found, no two jobs share a value within
  their counts, whether kept or new.
- The jobs are refused for lack of room exactly when they don't fit. If no kept job draws from the
  cycle, they fit if jobs times draws is at most its period. Otherwise each needs an unbroken
  stretch of free values.
- Asking for spares never changes a job's seed or its safe draws.
- Each spare is the safe draws on from the seed before it, or back if a kept job draws from the
  cycle. Spares are refused only if one that's placed in that way would overlap.
- A plan is CROWDED exactly when `--draws` is more than the safe draws that `--draws 1` would get. A
  single job never is, unless kept jobs are in the way.
- Asking for the draws that a CROWDED line advises is granted, isn't crowded, and leaves room for at
  least as many spares.
- A plan for several jobs, or with kept jobs in the way, has the seeds that `--draws 1` would get,
  unless it's CROWDED. That doesn't prove that its jobs are out of step. If the kept jobs' values
  differ only in their top bit, the new jobs' may too, with no warning.

Proved for both:
- An argument that's read as a job has at most one colon. So a list of jobs that have their own
  counts, as kept jobs must, is never read as one.
- The generator has the multiplier, the increment and the modulus that were read, each in its place.
- A job is NOT CHECKED, or can't be kept, exactly when its period has a prime factor above 10^13.
- If writing the answer or the help fails, and that doesn't end the program with 141, the exit code
  is 3.

Primes, periods, relations, the spacing, the seed with the longest cycle and the steps between two
seeds are found by unproved code, and checked on every call. It's those checks that are proved, so a
faulty search could crash or never end, but not break the rules above. That an overlap never names
the job itself is checked on every call too.

These are only tested:
- what number a text such as `2^31-1` stands for, and which input is refused as bad, such as a
  leading zero, 2^63 jobs, a repeated option or a missing count
- splitting each job into its name, seed and count, and which names are accepted
- printing each finding under the right job, and each job's and spare's seed once
- when SHORT, REPEATS, STUCK, POOR and the OVERLAPS section are shown, and that a plan's CROWDED
  and KEPT JOBS OVERLAP lines are printed, with the right names
- the number that's printed as free of kept jobs, the draws and spares that a refusal names, and the
  other exit codes
- how the spacing is chosen, the order in which free runs are filled, and how many new jobs each
  takes
- the shortest cycle, and which low digits are listed
- that a relation is the shortest, its planes, gap and merit, and the wider gaps after a lead-in
- that the searches succeed, and quickly

For small generators, the scripts in test/ check what the built program prints by running through
the sequences. Large ones are tested against published figures.
