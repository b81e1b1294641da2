#!/bin/sh
# Checks how many splits a large archive makes, without trusting the servers' count of overflows.
set -eu
. "$(dirname "$0")/helpers.sh"

expect_splits() {
  grep -q "^overflows $1, splits $1, " out || fail "expected $1 splits: $(tail -2 out)"
}

# With one put to a line, each split is done before the next put, so no fault may change the count.
awk 'BEGIN { for (key = i = 1; i <= 20000; i++) print "put a", key = key * 75 % 65537, "v" }' > script
splits=$(awk -v capacity=4 '
  function home(key) { return key % (2 * span) < buckets ? key % (2 * span) : key % span }
  function store(key) { keys[home(key)] = keys[home(key)] " " key; size[home(key)]++ }
  function fit(b) { for (room[b] = capacity; room[b] < size[b];) room[b] += capacity }
  BEGIN { span = buckets = 1; fit(0) }
  { store($3) }
  size[home($3)] > room[home($3)] {
    room[home($3)] += capacity
    giver = buckets++ - span
    count = split(keys[giver], moved)
    keys[giver] = ""; size[giver] = 0
    for (i = 1; i <= count; i++) store(moved[i])
    fit(giver); fit(buckets - 1)
    if (buckets == 2 * span) span *= 2
  }
  END { print buckets - 1 }' script)
"$PROGRAM" --quiet --capacity 4 --lose 20 --repeat 50 --crash 5 script > out
expect_splits "$splits"

# In a batch, puts overtake splits, so this count also depends on the delays that seed 1 gives.
echo 'put a k{1..10000} v' | "$PROGRAM" --quiet > out
expect_splits 2275
