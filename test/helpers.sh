# What the scripts here share. It has no #! line, so it isn't run as a test.
# Where these take no file, the tool's input is in `script` and its output in `out`.

fail() { echo "$1"; exit 1; }

# count_lines PATTERN FILE
count_lines() { grep -cE -- "$1" "$2" || [ $? = 1 ]; }  # grep exits with 1 for a count of 0.

# expect_lines COUNT PATTERN
expect_lines() {
  count=$(count_lines "$2" out)
  [ "$count" = "$1" ] || fail "expected $1 lines like '$2', but got $count"
}

# message_total FILE
message_total() { sed -n 's/^messages \([0-9]*\),.*/\1/p' "$1"; }

# play_within MESSAGES OPTION...
# The run has to finish within that many messages, with one split for each overflow.
play_within() {
  most=$1
  shift
  "$PROGRAM" "$@" script > out || fail "it gave up with options '$*'"
  grep -q '^overflows \([0-9]*\), splits \1,' out || fail "the splits don't match the overflows"
  messages=$(message_total out)
  [ "$messages" -le "$most" ] || fail "options '$*' took $messages messages"
}
