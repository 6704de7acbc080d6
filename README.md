# lcg-audit

Audits a random number generator of the form `x -> (A x + C) mod M`, without running through its
sequence.
