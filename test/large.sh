#!/bin/sh
# Runs the built program, $PROGRAM, on a large table, with many servers, with many clients, and
# through a long outage, and then on large scripts.
set -e
. "$(dirname "$0")/helpers.sh"

# Checks that the run succeeds, and that the ranges that it prints follow on from each other, from 0
# to the number of keys, and hold the rows that were kept.
check_run() {
  keys=$1
  keep=$2
  shift 2
  "$PROGRAM" --keys "$keys" --keep "$keep" "$@" > out
  found=$(sed -n '3,/^$/p' out | tr -d '[,)' | awk '
    NF { if ($2 != end + 0) gaps++; end = $3; rows += $5 }
    END { print gaps + 0, end, rows }')
  if [ "$found" != "0 $keys $keep" ]; then
    echo "$*: expected 0 gaps, $keys keys and $keep rows, but got $found"
    exit 1
  fi
}

check_run 4294967295 5000 --rows 50000 --max-rows 200 --clients 64 --crashes 100 --partitions 30
check_run 200 40 --rows 200 --servers 255
check_run 10000 100 --rows 2000 --clients 2000
check_run 10000 40 --servers 2 --clients 100 --partitions 2000

# Runs script.txt, and checks that it prints the same with no loss as with the most.
run_at_both_losses() {
  "$PROGRAM" --script script.txt --loss 0 "$@" > out
  "$PROGRAM" --script script.txt --loss 50 --seed 2 "$@" > lossy
  cmp out lossy
}

{
  puts 0 49999
  seq 1000 1000 49000 | sed 's/^/split /'
  seq 0 49999 | awk '{ print "get " $1 " at " $1 % 5 }'
  echo get 49999
} > script.txt
run_at_both_losses --keys 4294967295
expect_answers 1 'get 49999: 49999'
expect_answers 50000 'get \([0-9]*\) at [0-4]: \1'

splits_and_merges 5 5000 > script.txt
run_at_both_losses
expect_answers 1 'commit r5001: ok'

# With the barest majority of the most servers, every election and entry needs all of their votes.
{
  echo split 50
  seq 0 126 | sed 's/^/crash /'
  printf 'put 70 1\nfreeze r2\ncommit r2\nsplit 60\ncut 200\nheal 0\nget 70\n'
  reads_at_servers 70 255
} > script.txt
run_at_both_losses --servers 255
expect_answers 1 'get 70: 1'
expect_answers 128 'get 70 at [0-9]*: 1'
expect_answers 127 'get 70 at [0-9]*: unavailable'
