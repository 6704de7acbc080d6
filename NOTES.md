# Notes

## Rules that must always hold
1. The period that I'm given is the smallest true one, and the lead-in is counted separately. The
   same goes for my low digits.
2. The factors that I'm given are primes, and multiply to my modulus.
3. A relation among consecutive outputs holds exactly, for my whole sequence.
4. Within their safe draws, a plan's new jobs and spares never draw the same value as each other, or
   as a job that I keep. If it has no KEPT JOBS OVERLAP line, the kept jobs share no value within
   their counts either.
5. A request that's too large for the cycle is refused, and one that fits is granted. If I name no
   seed and keep no job, it's granted if it fits any of the generator's cycles. Around kept jobs,
   it's granted exactly when its stretches fit the chosen cycle's free runs, unless one of those
   jobs can't be checked. Spares fit if the stretches that carry on from the last job's are free.
6. I get my answer without waiting for the generator to run through its sequence.
7. A number that could be octal or decimal is never guessed at. Two or more decimal digits that
   begin with 0 are bad input wherever a number goes, even `00` or `09`, and the message shows how
   to write each meaning.
8. A plan for several jobs that has no CROWDED line has just the seeds that `--draws 1` would get.
   Asking for the draws that I'm told will avoid crowding is always granted, and never crowded.
9. A job's safe draws in a report are exact, and a checked job with no OVERLAP shares no value with
   any other.
10. Asking for spares never changes a job's seed or its safe draws.
11. An argument that lists several kept jobs is never read as one.

## Other rules that a user would notice
Input:
- A constant or a seed that's at or above the modulus counts as its remainder, which gives the same
  outputs. The report shows such a seed as it was given, and counts the lead-in from its remainder.
- Negative numbers are refused, since languages disagree about their remainders. So is a modulus
  below 2.
- Octal may also be written `0O13`. An exponent can't be octal, so the message for `2^031` gives its
  octal meaning as 25.
- Only `-a`, `-c` and `-m` can come before the command. Any other is an unknown option there, even
  if it's given again after the command.
- A name such as "job 2" that a job gets from its position can't be given to another job. All
  control characters in names are shown alike, and count as the same.
- The space that a name can't begin or end with is the ordinary one. A tab there is shown as any
  control character is, and a no-break space is just a part of the name.

Reports:
- The outputs are the generator's whole values. A job that scales them or drops their low bits has
  other patterns, which aren't audited.
- A job that only repeats its own values has no OVERLAP. REPEATS says that.
- A merit is rounded down.
- Relations belong to a seed, so a seed may do worse than a table that's for all seeds.
- A relation that holds only after the lead-in is measured, but isn't written out. To see it, audit
  a seed that's on the cycle, such as one that `space --seed` suggests.

Plans:
- Suggested seeds are on the cycle, and the lead-in's values don't count toward a request.
- The spacing between suggested seeds is about 0.618 of an equal share, or the draws asked for if
  that's more. It's then raised until it has no factor in common with the period, if there's room.
  Equal shares would give the jobs the same low digits in step.
- Around kept jobs, the greatest length for which the free runs hold a stretch for each new job
  takes the place of an equal share. The longest run is filled first, and of equal runs, the one
  whose last value is smaller. Each is filled from its end, so the slack follows a kept job.
- A kept job that can't be checked is refused even if it's on another cycle. The chosen cycle itself
  may have any period, so long as no kept job has that one.
- Jobs that don't fit are refused for that, whatever `--spare` is. If the draws that the refusal
  names would leave too little room for the spares, it also says how many each would allow.
