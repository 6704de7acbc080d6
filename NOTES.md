# Notes

## Open questions about the spec
None.

## Rules that must always hold
1. The period that I'm given is the smallest true one, and the lead-in is counted separately. The
   same goes for my low digits.
2. The factors that I'm given are primes, and multiply to my modulus.
3. A relation among consecutive outputs holds exactly, for my whole sequence.
4. Within their safe draws, jobs that use the suggested seeds never draw the same value as each
   other, or as a job that I keep. A spare is a suggested seed too.
5. A request that's too large for the cycle is refused, and one that fits is granted. If I name no
   seed and keep no job, it's granted if it fits any of the generator's cycles. Around kept jobs,
   it's granted exactly when its stretches fit the chosen cycle's free runs, unless one of those
   jobs can't be checked. Spares fit if the stretches that carry on from the last job's are free.
6. I get my answer without waiting for the generator to run through its sequence.
7. A number that could be octal or decimal is never guessed at.
8. A plan for several jobs that has no CROWDED line has just the seeds that `--draws 1` would get.
   Asking for the draws that I'm told will avoid crowding is always granted, and never crowded.
9. A job's safe draws in a report are exact, and a checked job with no OVERLAP shares no value with
   any other.
10. Asking for spares never changes a job's seed or its safe draws.
11. An argument that lists several kept jobs is never read as one.
12. In a plan with no KEPT JOBS OVERLAP line, no two jobs share a value within their counts, whether
    kept or new.

## Other rules that a user would notice
- The outputs are the generator's whole values. A job that scales them or drops their low bits has
  other patterns, which aren't audited.
- A job's first draw is the value after its seed.
- A constant or a seed that's at or above the modulus counts as its remainder, which gives the same
  outputs. The report shows such a seed as it was given, and counts the lead-in from its remainder.
- Negative numbers are refused, since languages disagree about their remainders. So is a modulus
  below 2.
- Two or more decimal digits that begin with 0 are bad input wherever a number goes, even `00` or
  `09`. The message names the number, and shows how to write it as decimal and as octal.
- Octal is written `0o13` or `0O13`, wherever hex is. An exponent takes neither, so the message for
  `2^031` gives its octal meaning as 25.
- Each term of a number has at most 5,000 digits in decimal, which is the big number library's limit
  for reading. So octal reaches the same values as hex, though it takes up to 5,537 digits. The
  limit stops a slip such as 2^3100000000000 from using up the memory.
- `--jobs` has to be below 2^63, since no longer list of seeds could be printed.
- Only `-a`, `-c` and `-m` can come before the command. Any other is an unknown option there, even
  if it's given again after the command.
- Two jobs with the same name are bad input. That counts a name such as "job 2" that a job gets from
  its position, and all control characters count as the same. Case and inner spaces matter.
- If the modulus is a power of two from 8 up, the multiplier is odd and the increment's remainder is
  0, every seed's merit is measured against a quarter of the modulus, and then rounded down.
- Relations belong to a seed, so a seed may do worse than a table that's for all seeds.
- A relation that holds only after the lead-in is measured, but isn't written out. To see it, audit
  a seed that's on the cycle, such as one that `space --seed` suggests.
- Suggested seeds are on the cycle, and the lead-in's values don't count toward a request.
- The spacing between suggested seeds is about 0.618 of an equal share, or the draws asked for if
  that's more. It's then raised until it has no factor in common with the period, if there's room.
  Equal shares would give the jobs the same low digits in step.
- A plan for two or more jobs, or one that kept jobs are in the way of, is CROWDED if `--draws` is
  more than the safe draws that `--draws 1` would get. It's still granted. A refusal gives that
  number too, if the most that it names would be crowded.
- The space that a name can't begin or end with is the ordinary one. A tab there is shown as any
  control character is, and a no-break space is just a part of the name.
- A job that only repeats its own values has no OVERLAP. REPEATS says that.
- A kept job that can't be checked is refused even if it's on another cycle. The chosen cycle itself
  may have any period, so long as no kept job has that one.
- A kept job with no name is called by its position among the kept jobs.
- Around kept jobs, the greatest length for which the free runs hold a stretch for each new job
  takes the place of an equal share. The longest run is filled first, and of equal runs, the one
  whose last value is smaller. Each is filled from its end, so the slack follows a kept job.
- Spares that don't fit where they go are refused, even if another free run has room.
- Jobs that don't fit are refused for that, whatever `--spare` is. If the draws that the refusal
  names would leave too little room for the spares, it also says how many each would allow.
