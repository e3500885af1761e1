# What large.sh, outage.sh and slow/memory.sh share. Each writes script.txt, runs it in its own way
# with the output going to the file out, and then counts the answers there.

# Prints lines that write each key from $1 to $2, with the key as its value.
puts() { seq "$1" "$2" | sed 's/.*/put & &/'; }

# Prints lines that split r1 at the key $1 and merge it again, $2 times over.
splits_and_merges() {
  seq 2 $(($2 + 1)) | awk -v key="$1" '{ print "split " key "\nfreeze r" $1 "\ncommit r" $1 }'
}

# Prints lines that read the key $1 at each of the first $2 servers.
reads_at_servers() { seq 0 $(($2 - 1)) | sed "s/^/get $1 at /"; }

# Ends the test with the message $1, and enough of script.txt to tell which one it was.
fail() {
  echo "$1, in the script that has: $(grep -v '^put\|^get' script.txt | head -5 | tr '\n' ';')"
  exit 1
}

# Checks that just $1 of the script's answers match the pattern $2.
expect_answers() {
  [ "$(grep -cx "  $2" out)" = "$1" ] || fail "expected $1 answers like '$2'"
}
