# Notes

## Open questions about the spec
- Should the audit also say whether the seeds that the jobs use today overlap? The spec asks only
  for new, safely spaced seeds, so it doesn't. Suggested seeds are kept apart from each other, and
  not from a job that keeps its old seed.
- The spec doesn't say when a cycle is short, when digits are weak or when planes are too few.
  README.md gives the thresholds that were chosen.

## Rules that must always hold
1. The period that I'm given is the smallest true one, and the lead-in is counted separately.
2. The factors that I'm given are primes, and multiply to my modulus.
3. A relation among consecutive outputs holds exactly, for my whole sequence.
4. Jobs that use the suggested seeds never draw the same value.
5. A request that's too large for the cycle is refused, and one that fits is granted.
6. I get my answer without waiting for the generator to run through its sequence.
