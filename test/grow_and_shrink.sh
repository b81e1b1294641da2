#!/bin/sh
# Grows a large archive under every kind of fault, and then shrinks it. After each, a client that
# has been idle reads every key.
set -eu
. "$(dirname "$0")/helpers.sh"

cat > script <<'END'
get idle k1
put ann k{1..50000} a; put bob k{50001..100000} b
get idle k{1..100000}
delete ann k{1..49000}; delete bob k{50001..100000}
get idle k{1..100000}
END
"$PROGRAM" --lose 10 --repeat 10 --crash 1 script > out

expect_lines 100000 ' (ann|bob) put .* found nothing'
expect_lines 99000 ' (ann delete .* found "a"|bob delete .* found "b")'
expect_lines 51000 ' idle get .* found "a"'
expect_lines 50000 ' idle get .* found "b"'
expect_lines 99001 ' idle get .* found nothing'
expect_lines 1 '^1,000 records in '
expect_lines 1 '^messages [0-9]+, lost [1-9][0-9]*, repeated [1-9][0-9]*, restarts [1-9][0-9]*$'

# count_news FILE VERB
count_news() { count_lines "bucket [0-9]+ $2" "$1"; }

# While it grew, each overflow had one split, however often it was reported.
sed '/^> delete/q' out > growth
[ "$(count_news growth splits)" = "$(count_news growth overflows)" ] ||
  fail "the splits don't match the overflows"

# So it did while it shrank.
splits=$(count_news out splits)
[ "$splits" = "$(count_news out overflows)" ] || fail "a split is extra or missing"
expect_lines 1 "^1,000 records in $((1 + splits - $(count_news out rejoins))) buckets "
