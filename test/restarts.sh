#!/bin/sh
# Restarts many servers of a large archive at once, which a scan does too under --crash.
set -eu

fail() { echo "$1"; exit 1; }

# The run has to finish with that many records and one split for each overflow, within that many
# messages.
expect_finished() {
  records=$1 most=$2
  shift 2
  "$PROGRAM" --quiet "$@" script > out || fail "it gave up with options '$*'"
  grep -q "^$records records in " out || fail "options '$*' didn't leave $records records"
  grep -q '^overflows \([0-9]*\), splits \1,' out || fail "the splits don't match the overflows"
  messages=$(sed -n 's/^messages \([0-9]*\),.*/\1/p' out)
  [ "$messages" -le "$most" ] || fail "options '$*' took $messages messages"
}

printf 'put a k{1..3000} v\nscan b k1\n' > script
expect_finished 3,000 1500000 --capacity 1 --crash 85

printf 'put a k{1..100000} v\nscan b k1\n' > script
expect_finished 100,000 6000000 --crash 65

printf 'put a k{1..200000} v\nscan b k1\n' > script
expect_finished 200,000 7000000 --crash 50

{ echo 'put a k{1..500000} v'; seq 0 99999 | sed 's/^/restart server /' | paste -sd';' -; } > script
expect_finished 500,000 3500000 --lose 20 --repeat 20 --crash 5
