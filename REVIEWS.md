# Reviews

## 2027-01-09, at 43e56bf
**No bug found.** Four things for the owner to decide are below.

### What I tried
- 76,000 random reports and plans for moduli up to about 17,000, against a model of my own that runs
  through the sequences: cycles, low digits, relations, merits, overlaps, kept jobs, spares, and
  following each refusal's advice. None differed.
- 5,000 generators of up to about 130 bits, each with a planted overlap, a kept job, the most spares
  that fit and one more. None differed.
- Moduli that pass weak tests for primes, powers of large primes, and the largest sizes. Two jobs
  with counts on 10^4999 took three minutes, on a busy machine.
- Odd numbers and names, the limits of `--spare`, and a full disk. There `report` and `space` exit
  with 3, though `--help` exits with 101.

### For the owner to decide, worst first
Each of these follows a rule in a ticket, NOTES.md or README.md, so I don't count it as a bug.

1. **Kept jobs in one argument count as one job, with no warning.**
   `space -a 65539 -m 2^31 -j 2 -n 10^7 pay=1:10^7,odd=5:10^7` exits with 0, and gives new job 1 the
   seed 1. That's pay's own seed, so they share every draw. A name ends at its last `=`, so this is
   one job called `pay=1:10^7,odd`, and a plan doesn't show the jobs that it kept. A quoted list
   with spaces, such as `"$KEPT"`, does the same. Should a name that holds `=` be bad input?
2. **Around kept jobs, new ones can be in step without being CROWDED.**
   `space -a 69069 -c 1 -m 2^32 -j 2 -n 1000 0:1000 2^31:1000` suggests 365707477 and 2513191125,
   with no CROWDED line. Their draws differ only in the top bit, which is what that line warns of
   elsewhere. It takes kept jobs that are in step themselves, as these are. Should the plan say so?
3. **A spare can be refused though most of the cycle is unused.** This is NOTES.md's open question.
   `space -a 65539 -m 2^31 -j 1 -n 10 --spare 1` is refused, and so is `--spare 1` with README.md's
   plan for reseeding. So is `space -a 1 -c 1 -m 1000 -j 2 -n 1 0:10 610:10 --spare 1`, where job
   1's run has room for one. The refusals are right by the ticket's rule for where a spare goes.
4. **Two names can still look the same.** `report -a 65539 -m 2^31 -n 10 pay=3 'pay =3'` is
   accepted, and each row says that `pay` overlaps `pay`. So is `é` as one character beside `e` with
   a combining accent. The ticket asked for names to be compared exactly, but NOTES.md says more:
   that names that would be shown alike are bad input.

### Gaps that the owner has already accepted
These are as README.md says.
- Factoring is slow above 64 bits. 2^128+1 took 101 s, where SymPy factors it in 5 s. The modulus of
  a 192-bit multiply-with-carry generator, 0xffa04e67b3c95d86 times 2^128 less 1, had no answer
  after 500 s, and SymPy splits the number that held it up in 33 s.
- `report -a 15626 -m 488281250 1` doesn't list its stuck digits in base five.
- Past the limit of 10^13, even two jobs with the same seed are just NOT CHECKED, as in
  `report -a 1 -c 12345 -m 2^61-1 -n 10^9 0 0`.

## 2027-01-09, at 136a6dc
**No bug found.** Four more things for the owner to decide are below. Two are README.md's wording.

### What I tried
The review above checked digits, relations and merits only for small moduli, so I began there. All
but the odd numbers were tried on a release build.
- 73,000 reports for moduli that reach past 200 bits, against a model of my own with its own lattice
  search: longest and shortest cycles, SHORT, low digits, that each relation holds and is a
  shortest, planes, gaps, merits and the wider gaps. Many multipliers were degenerate. None differed.
- 10,000 jobs, reported and kept, on each of 15 generators of 27 to 128 bits, mostly well-known
  ones. They took up to 7 s, or 22 s for 2^64-59, as README.md warns. 80,000 on 2^31-1 took 17 s.
- Forty odd ways to write a number, options before the command, and names in Latin-1 or with
  direction marks or escapes.
- Output to a terminal, a slow non-blocking pipe and a file that's cut short. A closed standard
  error, and signals while it's factoring or printing.
- Following README.md's steps for reseeding with other seeds, and checking its timings.

### For the owner to decide, worst first
In each of these, every figure that's printed is right by its rule, so I don't count it as a bug.

1. **"It's enough to move one of each pair" holds for README.md's example, but not in general.**
   `report -a 65539 -m 2^31 -n 10^7 pay=1 tax=19 ship=35` names just two pairs, pay with tax and pay
   with ship, since a row gives only its first overlap. So move pay:
   `space -a 65539 -m 2^31 -j 1 -n 10^7 tax=19:10^7 ship=35:10^7` exits with 0, with no warning. But
   tax's draw 1 is still ship's draw 2,148,549, so they share 7,851,452 values. A second report
   shows it, and README.md does say that `space` won't. Should it say to report again until there's
   no OVERLAP, or should `space` warn when kept jobs overlap?
2. **Outputs can lie on far fewer planes than the merit suggests.**
   `report -a 1028927 -c 1 -m 2^32` gives two outputs at most 61,440 planes, and a merit of 1.449,
   which README.md calls good. I ran through the cycle, and its pairs lie on just 1,919 lines:
   `373 x[n] - 587 x[n+1]` leaves only two remainders, and a relation has to leave one. Only the row
   for 8 outputs is POOR. `-a 1663855` has no POOR or SHORT at all, with 2,064 lines where it shows
   16,512. Both multipliers are 1 less than a multiple of 16, and I found them by searching. Should
   such planes be measured, or README.md say that they aren't?
3. **A second `-n` silently replaces the first, which can hide an overlap.** This is NOTES.md's rule
   for an option that's given twice. `report -a 65539 -m 2^31 -n 10^7 pay=1 -n 10^6 tax=19` reads as
   if each job had its own count, and with those counts they overlap. It checks both at 1,000,000,
   as its table shows, and has no OVERLAP. Should an option with two different values be bad input?
4. **README.md's "hundreds of different primes takes seconds" is too hopeful.** With `-c 1` and the
   next prime as the multiplier, a report on one seed took 8 s for the product of the first 200
   primes, 40 s for 300 and 336 s for 500. I doubt that anyone has such a modulus.
