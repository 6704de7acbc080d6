#!/bin/sh
# Tests the output and exit codes of the built program, $PROGRAM. It runs in an empty folder.
set -eu

# Runs a command, saves what it prints in the files out and err, and checks its exit code.
expect_exit() {
  expected_code=$1
  shift
  code=0
  "$@" > out 2> err || code=$?
  if [ "$code" != "$expected_code" ]; then
    echo "$*: expected exit code $expected_code, but got $code: $(cat err)"
    exit 1
  fi
}

expect_text() {
  grep -qF -- "$2" "$1" || { echo "expected '$2' in $1, but got: $(cat "$1")"; exit 1; }
}

expect_exit 0 "$PROGRAM" report -a 65539 -m 2^31
expect_text out 'mod 2147483648'

expect_exit 2 "$PROGRAM" report -a 65539
expect_text err 'is needed'

expect_exit 0 "$PROGRAM" --help
expect_text out usage

# None of these could finish if it ran through its sequence, or factored by trial division.
expect_exit 0 timeout 60 "$PROGRAM" report -a 12345 -c 1 -m 18446743979220271189
expect_text out 'Modulus: 4294967279 * 4294967291'

expect_exit 0 timeout 60 "$PROGRAM" report -a 6364136223846793005 -c 1 -m 2^64 $(seq 1000)
[ "$(grep -c '^job .* 18,446,744,073,709,551,616$' out)" = 1000 ]

# This is the generator that RANLUX is equivalent to.
expect_exit 0 timeout 60 "$PROGRAM" report -a 2^576-2^552-2^240+2^216+1 -m 2^576-2^240+1
expect_text out ', a prime'

expect_exit 0 timeout 60 "$PROGRAM" report -a 5^1763 -c 1 -m 2^4096
expect_text out 'Modulus: 2^4096'

expect_exit 0 timeout 60 "$PROGRAM" space -a 6364136223846793005 -c 1 -m 2^64 -j 1000000 -n 10^9
[ "$(tail -n +7 out | awk '{ print $2 }' | sort -u | wc -l)" -eq 1000000 ]

expect_exit 0 timeout 60 "$PROGRAM" space -a 5 -c 1 -m 2^64 -j 2^20 -n 2^44
[ "$(grep -c '^CROWDED: ' out)" = 1 ]

# The spares' numbers are wider than their heading here.
expect_exit 0 timeout 60 "$PROGRAM" space -a 5 -c 1 -m 2^64 -j 200000 -n 1 --spare 100000
[ "$(awk '/^ *[0-9]/ { print $2 }' out | sort -u | wc -l)" -eq 300000 ]
[ "$(tail -n 100001 out | head -n 1)" = ' spare  seed' ]

# Names aren't compared pair by pair.
expect_exit 2 timeout 60 "$PROGRAM" report -a 5 -m 8 $(seq 50000) 'job 1=1'
expect_text err '"job 1" is used twice'

# The advice isn't lost behind a very long list.
expect_exit 2 "$PROGRAM" space -a 5 -m 8 -j 1 -n 1 "$(seq -s , -f 'j%g=1:1' 10000)"
expect_text err 'one job to an argument'

# Output that's lost mustn't pass for an answer, whether the last write fails or an early one.
# The last plan could never be printed in full, so it also has to stop at the failure.
without_output() { timeout 60 "$PROGRAM" "$@" >&-; }

expect_exit 3 without_output report -a 65539 -m 2^31
expect_text err 'lcg-audit: the output is incomplete'

for jobs in 2 1000000000000; do
  expect_exit 3 without_output space -a 5 -c 1 -m 2^64 -j $jobs -n 1
  expect_text err 'lcg-audit: the output is incomplete'
done

expect_exit 3 without_output space -a 5 -c 1 -m 2^128 -j 2^63-1 -n 1 --spare 2^62
expect_text err 'lcg-audit: the output is incomplete'

# Nor may help that's lost, however it was asked for.
to_full_disk() { timeout 60 "$PROGRAM" "$@" > /dev/full; }

for request in --help -h help 'help report' 'help space' 'report --help' 'space -a 5 -h'; do
  for lose in to_full_disk without_output; do
    expect_exit 3 $lose $request
    expect_text err 'lcg-audit: the output is incomplete'
  done
done
