#!/bin/sh
# Runs the built program, $PROGRAM, on scripts of 100,000 lines that work through an outage.
set -e

puts() { seq "$1" "$2" | sed 's/.*/put & &/'; }

# Checks that script.txt runs in 10 seconds, and how many of its answers match a pattern. That's the
# processor's time, so a busy machine doesn't fail it.
check_script() {
  count=$1
  answer=$2
  shift 2
  script="$(grep -v '^put\|^get' script.txt | tr '\n' ' ')$*"
  (ulimit -t 10; exec "$PROGRAM" --script script.txt --keys 100000 "$@" > out) \
    || { echo "$script: failed, or took over 10 seconds"; exit 1; }
  [ "$(grep -cx "  $answer" out)" = "$count" ] \
    || { echo "$script: expected $count answers like '$answer'"; exit 1; }
}

for faults in 'crash 4' 'cut 4' 'crash 4\ncrash 3' 'cut leader r1\ncut 0'; do
  {
    puts 0 99
    printf '%b\n' "$faults"
    puts 100 99999
    echo heal
    seq 0 4 | sed 's/^/get 99999 at /'
  } > script.txt
  check_script 5 'get 99999 at [0-4]: 99999' --loss 0
done

{ puts 0 49999; echo crash 4; seq 0 49999 | sed 's/^/get /'; } > script.txt
check_script 50000 'get \([0-9]*\): \1'
