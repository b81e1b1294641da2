#!/bin/sh
# Starts many clients together under --crash, so that they all come to the same few servers.
set -eu
. "$(dirname "$0")/helpers.sh"

# One line, with the command for each client from 1 to N. An & stands for its number.
crowd() { seq "$1" | sed "s/.*/$2/" | paste -sd';' -; }

crowd 500 'put c& k&_{1..5} v' > script
play_within 40000 --quiet --repeat 20 --crash 20 --seed 3
expect_lines 1 '^2,500 records in '

# Each put takes effect once, and a new client finds every record.
{ crowd 4000 'put c& k&_{1..5} v'; crowd 4000 'get new k&_{1..5}'; } > script
play_within 300000 --repeat 20 --crash 5
expect_lines 20000 ' c[0-9]+ put .* found nothing'
expect_lines 20000 ' new get .* found "v"'
expect_lines 1 '^20,000 records in '

{ echo 'put a k v'; crowd 100000 'get c& k'; } > script
play_within 1000000 --repeat 20 --crash 5
expect_lines 100000 ' c[0-9]+ get .* found "v"'

# Even a few clients can keep an order out, if their tries always come just before it.
crowd 8 'put c& k&_{1..12} v' > script
for seed in 1 2 3 4 5; do play_within 500000 --quiet --crash 90 --seed $seed; done

# One client still outlasts heavy faults.
echo 'put a k{1..100} v' > script
for fault in --lose --crash; do play_within 500000 --quiet $fault 90; done
