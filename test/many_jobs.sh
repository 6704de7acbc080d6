#!/bin/sh
# Runs the largest overlap checks through the built program, $PROGRAM. It runs in an empty folder.
set -eu

audit() { timeout 120 "$PROGRAM" "$@" > out; }

expect_rows() {
  found=$(sed -n '/^OVERLAPS/,/^$/p' out | grep -cE -- "$2" || true)
  [ "$found" = "$1" ] || { echo "expected $1 rows with '$2', but got $found"; exit 1; }
}

# A report on 10,000 jobs finds that no new one overlaps any other, in all of its safe draws.
for generator in '-a 0x5DEECE66D -c 11 -m 2^48' '-a 16807 -m 2^31-1'; do
  kept=$(seq -f '%g:10^5' 5000)
  audit space $generator -j 5000 -n 1 $kept
  safe=$(sed -n 's/^Draws that are safe for each job: //p' out | tr -d ,)
  audit report $generator -n "$safe" $(awk '/^ *[0-9]/ { print "new" $1 "=" $2 }' out) $kept
  expect_rows 5000 '^new[0-9, ]*$'
done

# Jobs aren't compared pair by pair, even if they have long lead-ins or each has its own cycle.
audit report -a 2 -c 1 -m 2^48 -n 10^30 $(seq 10000)
expect_rows 10000 ' OVERLAP: '

audit report -a 2^20+1 -m 2^48 -n 10^30 $(seq 10000)
expect_rows 10000 '^job [0-9, ]*$'

# Nor are kept jobs. Each of these has a twin, and there's still room for a new job.
audit space -a 0x5DEECE66D -c 11 -m 2^48 -j 1 -n 1 $(seq -f '%g:10^5' 5000) $(seq -f '%g:10^5' 5000)
[ "$(grep -c '^KEPT JOBS OVERLAP: ' out)" = 10000 ]

# This period is the largest prime below 10^13, and b starts 7,654,321,012,345 steps after a.
audit report -a 377594038135680 -m 559999999998377 a=1:10^13 b=382101863895842:1
expect_rows 1 'OVERLAP: draw 7,654,321,012,346 is draw 1 of b'
