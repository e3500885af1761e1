#!/bin/sh
# Checks that splits and merges of 100,000 rows fit in 1 GB. It takes a few minutes and needs GNU
# time, so the gate leaves it out. Run it as `PROGRAM=$PWD/tmp/main slow/memory.sh`.
set -e
. "$(dirname "$0")/../test/helpers.sh"
folder=$(mktemp -d)
trap 'rm -r "$folder"' EXIT
cd "$folder"

# Runs script.txt, has every server read the last row, and prints the peak with the title $1.
run_in_1_gb() {
  { echo heal; reads_at_servers 99999 5; } >> script.txt
  env time -f %M -o peak "$PROGRAM" --script script.txt --keys 100000 > out
  echo "$1: $(($(cat peak) / 1000)) MB"
  expect_answers 5 'get 99999 at [0-4]: 99999'
  [ "$(cat peak)" -lt 1000000 ] || fail "the run took over 1 GB"
}

{ puts 0 99999; splits_and_merges 50000 1000; } > script.txt
run_in_1_gb '1,000 merges'

{ puts 0 99999; echo crash 3; echo cut 4; splits_and_merges 50000 1000; } > script.txt
run_in_1_gb '1,000 merges with two servers missing'

{ puts 0 99999; seq 50 50 50000 | sed 's/^/split /'; } > script.txt
run_in_1_gb '1,000 splits'
