#!/bin/sh
# Restarts many servers of a large archive at once, which a scan does too under --crash.
set -eu

fail() { echo "$1"; exit 1; }

# The run has to finish with that many records, and with one split for each overflow.
expect_finished() {
  records=$1
  shift
  "$PROGRAM" --quiet "$@" script > out || fail "it gave up with options '$*'"
  grep -q "^$records records in " out || fail "options '$*' didn't leave $records records"
  grep -q '^overflows \([0-9]*\), splits \1,' out || fail "the splits don't match the overflows"
}

printf 'put a k{1..3000} v\nscan b k1\n' > script
expect_finished 3,000 --capacity 1 --crash 85
