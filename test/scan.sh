#!/bin/sh
# Scans 100,000 records from a new client: with no faults, with many, and while the archive changes.
set -eu
. "$(dirname "$0")/helpers.sh"

echo 'put ann k{1..100000} v' > fill
awk 'BEGIN { for (i = 1; i <= 100000; i++) print "  k" i "=\"v\"" }' > records

# Plays the line after the fill. The one scan has to list just those records, in order.
expect_records() {
  line=$1
  shift
  { cat fill; echo "$line"; } | "$PROGRAM" "$@" > out
  grep '^  k' out | cmp -s - records || fail "'$line' with options '$*' listed the wrong records"
}

"$PROGRAM" fill > filled
buckets=$(sed -n 's/^100,000 records in \([0-9,]*\) buckets.*/\1/p' filled | tr -d ,)

expect_records 'scan eve'
[ "$(message_total out)" = $(($(message_total filled) + 2 * buckets)) ] ||
  fail "it took the wrong number of messages"
grep -q '^eve .* up to date$' out || fail "the client wasn't corrected"

# The scan began no sooner than the last news before it.
ticks=$(awk '/^> scan/ { began = tick } { tick = $1 } / eve scan: / { print tick - began }' out)
[ "$ticks" -lt 2000 ] || fail "it took $ticks ticks"

expect_records 'scan eve' --quiet --lose 20 --repeat 20 --crash 5

# A late repeat may restart the client after its answer, so look at the correction that it had then.
layout=$(sed -n 's/^100,000 records in .* buckets //p' out)
grep -q "^eve scan: .* to $layout\$" out || fail "the client wasn't corrected under faults"

expect_records 'scan eve k*; put ann a{1..9000} w; put bob b{1..9000} w' --quiet --lose 10 --crash 1
