# Notes

## Open questions about the spec
- Should the audit also say whether the seeds that the jobs use today overlap? The spec asks only
  for new, safely spaced seeds, so it doesn't. Suggested seeds are kept apart from each other, and
  not from a job that keeps its old seed. With `report -a 65539 -m 2^31 1 65539 1`, all three jobs
  draw the same values, at most one step apart, and nothing says so.
- Should `space` warn when the jobs will draw the same low digits in step? With
  `-a 69069 -c 1 -m 2^32 -j 4 -n 2^30`, the stretches don't overlap, but the jobs' values differ
  only in their top two bits. A refusal names that very number as the most that `--draws` can be.
- Should the merit be on the scale of Knuth's table when there's no increment? It's measured against
  the whole modulus, so that a seed that reaches few values can't look good. For a power of two,
  his table uses a quarter of the modulus. So `-a 44485709377909 -m 2^48` is POOR for 4 outputs, at
  0.062, where that scale would pass it, at 0.25.
- Should a number with a leading zero be refused? It's read as decimal, which suits a padded seed.
  But C means octal by it, so `-a 0273673163155 -c 013 -m 2^48`, which is drand48, audits another
  generator.
- Should two jobs with the same name be refused? With `pay=1 pay=1024` both are audited, and their
  digits and planes are each headed "For pay:", with no seed to tell them apart.
- Should base five be tried when ten runs out? `-a 15626 -m 488281250 1` has six stuck digits in
  base five, but only one decimal digit is listed, since 100 doesn't divide the modulus.
- Do moduli of more than 64 bits have to factor quickly? 2^128+1 takes a minute and a half, and
  2^256-189 longer. Elliptic curve factoring would help, at the cost of more code.
- The spec doesn't say when a cycle is short, when digits are weak or when planes are too few.
  README.md gives the thresholds that were chosen.

## Rules that must always hold
1. The period that I'm given is the smallest true one, and the lead-in is counted separately. The
   same goes for my low digits.
2. The factors that I'm given are primes, and multiply to my modulus.
3. A relation among consecutive outputs holds exactly, for my whole sequence.
4. Jobs that use the suggested seeds never draw the same value.
5. A request that's too large for the cycle is refused, and one that fits is granted. If I name no
   seed, it's granted if it fits any of the generator's cycles.
6. I get my answer without waiting for the generator to run through its sequence.

## Other rules that a user would notice
- The outputs are the generator's whole values. A job that scales them or drops their low bits has
  other patterns, which aren't audited.
- A job's first draw is the value after its seed.
- A constant or a seed that's at or above the modulus counts as its remainder, which gives the same
  outputs. The report shows such a seed as it was given, and counts the lead-in from its remainder.
- Negative numbers are refused, since languages disagree about their remainders. So is a modulus
  below 2.
- Each term of a number has at most 5,000 digits, which is the big number library's limit for
  reading. It stops a slip such as 2^3100000000000 from using up the memory.
- `--jobs` has to be below 2^63, since no longer list of seeds could be printed.
- An option that's given twice takes its last value.
- Relations belong to a seed, so a seed may do worse than a table that's for all seeds.
- A relation that holds only after the lead-in is measured, but isn't written out. To see it, audit
  a seed that's on the cycle, such as one that `space --seed` suggests.
- Suggested seeds are on the cycle, and the lead-in's values don't count toward a request.
- The spacing between suggested seeds is about 0.618 of an equal share, or the draws asked for if
  that's more. It's then raised until it has no factor in common with the period, if there's room.
  Equal shares would give the jobs the same low digits in step.
