#!/bin/sh
# Tests the exit codes of the built program, $PROGRAM. It runs in an empty folder.
set -eu
. "$(dirname "$0")/common.sh"

expect_exit 0 "$PROGRAM" report -a 65539 -m 2^31
expect_text out 'mod 2147483648'

expect_exit 2 "$PROGRAM" report -a 65539
expect_text err 'is needed'

expect_exit 0 "$PROGRAM" --help
expect_text out usage

# Output that's lost mustn't pass for an answer, whether the last write fails or an early one.
# The last plan could never be printed in full, so it also has to stop at the failure.
without_output() { timeout 60 "$PROGRAM" "$@" >&-; }

expect_exit 3 without_output report -a 65539 -m 2^31
expect_text err 'lcg-audit: the output is incomplete'

for jobs in 2 1000000000000; do
  expect_exit 3 without_output space -a 5 -c 1 -m 2^64 -j $jobs -n 1
  expect_text err 'lcg-audit: the output is incomplete'
done

expect_exit 3 without_output space -a 5 -c 1 -m 2^128 -j 2^63-1 -n 1 --spare 2^62
expect_text err 'lcg-audit: the output is incomplete'

# Nor may help that's lost, however it was asked for.
to_full_disk() { timeout 60 "$PROGRAM" "$@" > /dev/full; }

for request in --help -h help 'help report' 'help space' 'report --help' 'space -a 5 -h'; do
  for lose in to_full_disk without_output; do
    expect_exit 3 $lose $request
    expect_text err 'lcg-audit: the output is incomplete'
  done
done
