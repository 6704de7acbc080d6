#!/bin/sh
# Runs the largest inputs through the built program, $PROGRAM. It runs in an empty folder.
set -eu
. "$(dirname "$0")/common.sh"

# None of these could finish if it ran through its sequence, or factored by trial division.
expect_exit 0 timeout 60 "$PROGRAM" report -a 12345 -c 1 -m 18446743979220271189
expect_text out 'Modulus: 4294967279 * 4294967291'

expect_exit 0 timeout 60 "$PROGRAM" report -a 6364136223846793005 -c 1 -m 2^64 $(seq 1000)
[ "$(grep -c '^job .* 18,446,744,073,709,551,616$' out)" = 1000 ]

# This is the generator that RANLUX is equivalent to.
expect_exit 0 timeout 60 "$PROGRAM" report -a 2^576-2^552-2^240+2^216+1 -m 2^576-2^240+1
expect_text out ', a prime'

expect_exit 0 timeout 60 "$PROGRAM" report -a 5^1763 -c 1 -m 2^4096
expect_text out 'Modulus: 2^4096'

expect_exit 0 timeout 60 "$PROGRAM" space -a 6364136223846793005 -c 1 -m 2^64 -j 1000000 -n 10^9
[ "$(tail -n +7 out | awk '{ print $2 }' | sort -u | wc -l)" -eq 1000000 ]

expect_exit 0 timeout 60 "$PROGRAM" space -a 5 -c 1 -m 2^64 -j 2^20 -n 2^44
[ "$(grep -c '^CROWDED: ' out)" = 1 ]

# The spares' numbers are wider than their heading here.
expect_exit 0 timeout 60 "$PROGRAM" space -a 5 -c 1 -m 2^64 -j 200000 -n 1 --spare 100000
[ "$(awk '/^ *[0-9]/ { print $2 }' out | sort -u | wc -l)" -eq 300000 ]
[ "$(tail -n 100001 out | head -n 1)" = ' spare  seed' ]

# Names aren't compared pair by pair.
expect_exit 2 timeout 60 "$PROGRAM" report -a 5 -m 8 $(seq 50000) 'job 1=1'
expect_text err '"job 1" is used twice'

# The advice isn't lost behind a very long list.
expect_exit 2 "$PROGRAM" space -a 5 -m 8 -j 1 -n 1 "$(seq -s , -f 'j%g=1:1' 10000)"
expect_text err 'one job to an argument'

# The rest are the largest checks for overlaps.
audit() { expect_exit 0 timeout 120 "$PROGRAM" "$@"; }

expect_rows() {
  found=$(sed -n '/^OVERLAPS/,/^$/p' out | grep -cE -- "$2" || true)
  [ "$found" = "$1" ] || { echo "expected $1 rows with '$2', but got $found"; exit 1; }
}

# A report on 10,000 jobs finds that no new one overlaps any other, in all of its safe draws.
for generator in '-a 0x5DEECE66D -c 11 -m 2^48' '-a 16807 -m 2^31-1'; do
  kept=$(seq -f '%g:10^5' 5000)
  audit space $generator -j 5000 -n 1 $kept
  safe=$(sed -n 's/^Draws that are safe for each job: //p' out | tr -d ,)
  audit report $generator -n "$safe" $(awk '/^ *[0-9]/ { print "new" $1 "=" $2 }' out) $kept
  expect_rows 5000 '^new[0-9, ]*$'
done

# Jobs aren't compared pair by pair, even if they have long lead-ins or each has its own cycle.
audit report -a 2 -c 1 -m 2^48 -n 10^30 $(seq 10000)
expect_rows 10000 ' OVERLAP: '

audit report -a 2^20+1 -m 2^48 -n 10^30 $(seq 10000)
expect_rows 10000 '^job [0-9, ]*$'

# Nor are kept jobs. Each of these has a twin, and there's still room for a new job.
audit space -a 0x5DEECE66D -c 11 -m 2^48 -j 1 -n 1 $(seq -f '%g:10^5' 5000) $(seq -f '%g:10^5' 5000)
[ "$(grep -c '^KEPT JOBS OVERLAP: ' out)" = 10000 ]

# This period is the largest prime below 10^13, and b starts 7,654,321,012,345 steps after a.
audit report -a 377594038135680 -m 559999999998377 a=1:10^13 b=382101863895842:1
expect_rows 1 'OVERLAP: draw 7,654,321,012,346 is draw 1 of b'
