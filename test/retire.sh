#!/bin/sh
# Retires 100,000 clients: first with one name between them under faults, and then with a name each.
set -eu
. "$(dirname "$0")/helpers.sh"

# Each loader overwrites a record that the one before it has just stored.
awk 'BEGIN {
  for (i = 1; i <= 100000; i++) print "put loader k{" i ".." i + 1 "} " i "; retire loader"
  print "delete loader k100001; retire loader; scan loader; retire loader"
}' | "$PROGRAM" --quiet --lose 10 --repeat 50 --crash 2 > out
awk 'BEGIN { for (i = 1; i <= 100000; i++) print "  k" i "=\"" i "\"" }' > records
grep '^  k' out | cmp -s - records || fail "a loader's write was dropped or undone"
if grep -q '^client ' out; then fail "a retired client is still shown"; fi

# The oldest retire first, and every tenth stays.
awk 'BEGIN {
  for (i = 1; i <= 100000; i++) print "get c" i " k"
  for (i = 1; i <= 100000; i++) if (i % 10) print "retire c" i
}' | "$PROGRAM" --quiet > out
awk 'BEGIN { for (i = 10; i <= 100000; i += 10) print "c" i }' > clients
grep -oE '^c[0-9]+' out | cmp -s - clients || fail "the table has the wrong clients or order"
