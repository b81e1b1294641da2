#!/bin/sh
# Restarts many servers of a large archive at once, which a scan does too under --crash.
set -eu
. "$(dirname "$0")/helpers.sh"

printf 'put a k{1..3000} v\nscan b k1\n' > script
play_within 1500000 --quiet --capacity 1 --crash 85
expect_lines 1 '^3,000 records in '

printf 'put a k{1..100000} v\nscan b k1\n' > script
play_within 6000000 --quiet --crash 65
expect_lines 1 '^100,000 records in '

printf 'put a k{1..200000} v\nscan b k1\n' > script
play_within 7000000 --quiet --crash 50
expect_lines 1 '^200,000 records in '

{ echo 'put a k{1..500000} v'; seq 0 99999 | sed 's/^/restart server /' | paste -sd';' -; } > script
play_within 3500000 --quiet --lose 20 --repeat 20 --crash 5
expect_lines 1 '^500,000 records in '
