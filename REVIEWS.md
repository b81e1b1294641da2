# Reviews

## 2027-01-08, at 6e48aa4

One bug, which needs hundreds of clients at once. No lost record, wrong answer or panic was seen.

### Bug: many clients at once stop a split from finishing, and the run gives up under mild faults

**Input.** 4,000 clients start together, and each stores five records. The faults are those of
README.md's example, less its `--lose`.

    seq 4000 | sed 's/.*/put c& k&_{1..5} v/' | paste -sd';' | tmp/main --repeat 20 --crash 5

**The right answer** is 20,000 records and exit 0, in seconds. SPEC.md has buckets split "surviving
repeated messages and restarts", and nothing limits the number of clients. The same puts take 0.1 s
under the same faults with one client to a line, and 3 s all together without `--crash`. NOTES.md
lets a run give up when progress is very slow, "as with `--lose 95`", but here the network drops
nothing, and only one message in 20 causes a restart.

**What it did.** After about 150 s it printed "gave up, as nothing got done for 1,000,000 ticks",
showed no state and exited with 1. It had answered 8,155 puts and begun two splits. `--seed 3` gave
up too, and `--seed 2` finished in 64 s.

Fewer clients do it at `--repeat 20 --crash 20`: 1,000 with each of seeds 1 to 3, and 500 with
`--seed 3`, which takes only 7 s. With 1,000 and seed 1, `--trace` shows that the very first split
is still open at the end.

### For the owner to decide

README.md or NOTES.md allows each of these, but they could hurt a user.

- **Retired clients still cost memory in every bucket.** Run `put cN kN v; retire cN` for N from 1 to
  10,000, then `delete a k{1..10000}` and `put a k{1..10000} v`. That takes 1.8 GB, against 14 MB if
  the clients share one name, and grows as the square: 5,000 take 470 MB. The cost was accepted before
  `retire`, whose ticket is about many short-lived clients. Is it still acceptable?
- **A comment after a command is taken as data, with no warning.** `scan ann # everything` finds 0
  records in an archive that has some, and `put ann inv1 paid # by cheque` stores the comment.
- **A `;` in a value runs what follows, if that reads as a command.** `put ann todo call Sam; retire
  bob` stores "call Sam" and retires Bob. An earlier ticket chose this.
- **Two clients can look the same.** `a`, and `a` followed by U+200E, are both `a` in the table of
  beliefs. Keys are quoted to prevent this, but names aren't.
- **Bunched keys keep empty buckets.** Store the first 256 multiples of 64, and then put and delete
  `k{1..20000}`. That leaves 256 records in 2,880 buckets. An earlier ticket accepted this.

### What else was tried, and was right

- 3,000 random scripts through the built tool, with up to four clients at once, every command, and up
  to `--lose 40 --repeat 100 --crash 25`. A separate checker confirmed that some order of the requests
  explains each key's answers, scans and `show`. It also checked the rotation, one split for each
  overflow, the limits on forwards, a scan's cost, ranges against written-out keys, and the totals.
- Every Unicode character that a key or a value can hold, read back from a scan and from `show`, and
  4,000 pairs of patterns with `?`, `\`, `[` and emoji against regular expressions.
- The given cases and the tour. An empty script, CRLF, a byte-order mark, bad and extreme ranges and
  options, a folder as the script, a full disk, and the tool piped into itself.
- A million records stored, scanned and deleted (9 s), 100,000 keys with one hash, 200,000 commands on
  a line, a 5 MB value, 300 scans at once under faults, and one writer at `--lose 90` or `--crash 90`.

## 2027-01-08, second review, at 1c1f528

One more bug, of time, which needs a large archive and `--crash`. No lost record, wrong answer or
panic was seen. The code hasn't changed since the review above, so that one's bug is still open.

### Bug: once many servers have restarted, the run spends minutes on reports that say nothing new

**Input.** One client fills the archive, and then most of its servers restart together, as in a power
cut. The faults are those of README.md's example.

    { echo 'put a k{1..500000} v'; seq 0 99999 | sed 's/^/restart server /' | paste -sd';'; } |
      tmp/main --quiet --lose 20 --repeat 20 --crash 5

**The right answer** is the same state, in seconds, since no request is open and no split is owed.
The same restarts take 2.5 s under the same faults with one to a line, and 3 s all together without
`--crash`. Neither run sends more than 3.6 million messages.

**What it did.** It took 148 s and sent 84 million messages. `--seed 2` took 159 s, and `--crash 5`
alone 166 s. An 18 s case: 100,000 records, 22,000 servers and `--crash 20`.

One scan does it too, with no `restart` in the script, if crashes are more frequent:

    printf 'put a k{1..200000} v\nscan b k1\n' | tmp/main --quiet --crash 50

That took 118 s, of which the puts need 4, and went on for 668,000 ticks after the scan's answer.
With 50,000 records, `--trace` shows 4,042,320 messages after that answer, and 4,037,147 of them are
reports to the coordinator, nearly all lost.

### For the owner to decide

- **A run can give up after every command has been answered.** With 100,000 records and `--crash 65`,
  the scan above prints its answer, and then the run says that "nothing got done", shows no state and
  exits with 1. Seeds 1 to 3 all do so, in 100 to 160 s, while the puts alone finish in 3 s. A 19 s
  case: 10,000 records and `--crash 90`. NOTES.md allows giving up under such heavy faults, but should
  that discard the state of a script that has finished?
- **A carriage return alone doesn't end a line.** `put a 1 x\rput a 2 y\rget a 1\r` stores one record,
  whose value is the rest of the script, with no warning. README.md doesn't say what ends a line.
- **A no-break space is part of a word, and a key isn't quoted for it.** So `m`, U+00A0, `n` is one
  key, which is shown as if it were two words. Text that's pasted into a script may have these.

### What else was tried, and was right

- 3,000 random scripts with every command, up to seven clients, capacities from 1 to 8, and up to
  `--lose 40 --repeat 100 --crash 25`. A separate model followed each `--trace`. It checked each
  client's turns, request numbers and belief, where each answered request was first sent, when each
  client retires, and the order of the table. Each node was down for 30 ticks, nothing reached a node
  that was down or a free name, and each emptied archive folded to one bucket.
- The last two tickets' promises that older scripts print the same. 3,000 random scripts with no
  `retire` gave the same `--trace` as a build of 17eb0fb, and 3,000 with no scan either as ff67f67.
- Long churn: windows sliding over 300,000 hashed, consecutive and evenly spaced keys, 200,000 passing
  keys, and 100 rounds of loading and deleting. None left more than two buckets for each record.
- 100,000 records with up to 128 writers, or 100 readers, at once under faults. Scans by clients that
  believe in over 20,000 buckets too many, and a scan of a million records under faults (7 s).
- Keys such as `+5`, `0x5` and 2^64, `/` and `.` in patterns, clients named `coordinator` and `show`,
  and restarting the highest server, or a name that no client has.

## Since these reviews

Both bugs are fixed. So are three of the points for the owner: giving up on a script that has
finished, a carriage return alone, and a comment after a command. The owner has left the others.
