#!/bin/sh
# Grows a large archive under every kind of fault, and then shrinks it. After each, a client that
# has been idle reads every key.
set -eu

cat > script <<'END'
get idle k1
put ann k{1..50000} a; put bob k{50001..100000} b
get idle k{1..100000}
delete ann k{1..49000}; delete bob k{50001..100000}
get idle k{1..100000}
END
"$PROGRAM" --lose 10 --repeat 10 --crash 1 script > out

expect_lines() {
  count=$(grep -cE -- "$2" out) || true
  [ "$count" = "$1" ] || { echo "expected $1 lines like '$2', but got $count"; exit 1; }
}

expect_lines 100000 ' (ann|bob) put .* found nothing'
expect_lines 99000 ' (ann delete .* found "a"|bob delete .* found "b")'
expect_lines 51000 ' idle get .* found "a"'
expect_lines 50000 ' idle get .* found "b"'
expect_lines 99001 ' idle get .* found nothing'
expect_lines 1 '^1,000 records in '
expect_lines 1 '^messages [0-9]+, lost [1-9][0-9]*, repeated [1-9][0-9]*, restarts [1-9][0-9]*$'

# While it grew, each overflow had one split, however often it was reported.
sed '/^> delete/q' out > growth
count() { grep -cE "bucket [0-9]+ $2" "$1"; }
[ "$(count growth splits)" = "$(count growth overflows)" ] ||
  { echo "the splits don't match the overflows"; exit 1; }

# So it did while it shrank.
[ "$(count out splits)" = "$(count out overflows)" ] || { echo "a split is extra or missing"; exit 1; }
expect_lines 1 "^1,000 records in $((1 + $(count out splits) - $(count out rejoins))) buckets "
