#!/bin/sh
# Tests the output and exit codes of the built program, $PROGRAM. It runs in an empty folder.
set -e

# Runs a command, saves what it prints in the files out and err, and checks its exit code.
expect_exit() {
  expected_code=$1
  shift
  code=0
  "$@" > out 2> err || code=$?
  if [ "$code" != "$expected_code" ]; then
    echo "$*: expected exit code $expected_code, but got $code: $(cat err)"
    exit 1
  fi
}

expect_text() {
  grep -qF -- "$2" "$1" || { echo "expected '$2' in $1, but got: $(cat "$1")"; exit 1; }
}

expect_exit 0 "$PROGRAM"
expect_text out 'merged into'
expect_text out 'No rule was broken'

# A table that's emptied is one range again.
expect_exit 0 "$PROGRAM" --keep 0 --rounds 3
expect_text out 'r1     [0, 10000)'

expect_exit 2 "$PROGRAM" --servers 0
expect_text err '--servers must be'

for option in --help -h; do
  expect_exit 0 "$PROGRAM" "$option"
  expect_text out 'usage: ranges'
done

# Small ranges and many faults, so that merges abort and servers fall far behind.
for seed in $(seq 1 50); do
  expect_exit 0 "$PROGRAM" --seed "$seed" --servers $((seed % 5 + 2)) --keys 100 --rows 60 \
    --keep 4 --rounds 3 --max-rows 4 --crashes 40 --partitions 15 --loss "$seed"
done

# A script is read from a real file, wherever that is.
mkdir cases
printf 'split 50\r\nfreeze r2\r\nget 70\r\n' > cases/frozen.txt
expect_exit 0 "$PROGRAM" --script "$PWD/cases/frozen.txt"
expect_text out 'get 70: frozen'

expect_exit 2 "$PROGRAM" --script cases
expect_text err 'cases'

# Whatever the program prints, it says so if standard output is full or closed.
for arguments in '' '--script cases/frozen.txt' --help -h '--script cases/frozen.txt --help'; do
  for output in '> /dev/full' '>&-'; do
    if [ "$output" = '> /dev/full' ] && [ ! -w /dev/full ]; then continue; fi
    expect_exit 3 sh -c "\"\$PROGRAM\" $arguments $output"
    expect_text err 'the output is incomplete'
  done
done
