#!/bin/sh
# Checks that splits and merges of 100,000 rows fit in 1 GB. It takes a few minutes and needs GNU
# time, so the gate leaves it out. Run it as `PROGRAM=$PWD/tmp/main slow/memory.sh`.
set -e
folder=$(mktemp -d)
trap 'rm -r "$folder"' EXIT
cd "$folder"

puts() { seq 0 99999 | sed 's/.*/put & &/'; }
rounds() { seq 2 1001 | awk '{ print "split 50000\nfreeze r" $1 "\ncommit r" $1 }'; }

# Runs script.txt, and then has every server read the last row.
check_script() {
  { echo heal; seq 0 4 | sed 's/^/get 99999 at /'; } >> script.txt
  env time -f %M -o peak "$PROGRAM" --script script.txt --keys 100000 > out
  echo "$1: $(($(cat peak) / 1000)) MB"
  [ "$(grep -cx '  get 99999 at [0-4]: 99999' out)" = 5 ] || { echo "a row was lost"; exit 1; }
  [ "$(cat peak)" -lt 1000000 ] || { echo "that's over 1 GB"; exit 1; }
}

{ puts; rounds; } > script.txt
check_script '1,000 merges'

{ puts; echo crash 3; echo cut 4; rounds; } > script.txt
check_script '1,000 merges with two servers missing'

{ puts; seq 50 50 50000 | sed 's/^/split /'; } > script.txt
check_script '1,000 splits'
