#!/bin/sh
# Runs the built program, $PROGRAM, on scripts of 100,000 lines that work through an outage.
set -e
. "$(dirname "$0")/helpers.sh"

# That's the processor's time, so a busy machine doesn't fail it.
run_in_10_seconds() {
  (ulimit -t 10; exec "$PROGRAM" --script script.txt --keys 100000 "$@" > out) \
    || fail "the run failed, or took over 10 seconds"
}

for faults in 'crash 4' 'cut 4' 'crash 4\ncrash 3' 'cut leader r1\ncut 0'; do
  {
    puts 0 99
    printf '%b\n' "$faults"
    puts 100 99999
    echo heal
    reads_at_servers 99999 5
  } > script.txt
  run_in_10_seconds --loss 0
  expect_answers 5 'get 99999 at [0-4]: 99999'
done

{ puts 0 49999; echo crash 4; seq 0 49999 | sed 's/^/get /'; } > script.txt
run_in_10_seconds
expect_answers 50000 'get \([0-9]*\): \1'
