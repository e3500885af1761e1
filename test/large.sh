#!/bin/sh
# Runs the built program, $PROGRAM, on a large table, with many servers, with many clients, and
# through a long outage.
set -e

# Checks that the run succeeds, and that the ranges that it prints follow on from each other, from 0
# to the number of keys, and hold the rows that were kept.
check_run() {
  keys=$1
  keep=$2
  shift 2
  "$PROGRAM" --keys "$keys" --keep "$keep" "$@" > out
  found=$(sed -n '3,/^$/p' out | tr -d '[,)' | awk '
    NF { if ($2 != end + 0) gaps++; end = $3; rows += $5 }
    END { print gaps + 0, end, rows }')
  if [ "$found" != "0 $keys $keep" ]; then
    echo "$*: expected 0 gaps, $keys keys and $keep rows, but got $found"
    exit 1
  fi
}

check_run 4294967295 5000 --rows 50000 --max-rows 200 --clients 64 --crashes 100 --partitions 30
check_run 200 40 --rows 200 --servers 255
check_run 10000 100 --rows 2000 --clients 2000
check_run 10000 40 --servers 2 --clients 100 --partitions 2000
