# linhash: growing without a directory

linhash simulates an archive of records that spreads over more servers as it fills, and over fewer
as it empties.

Such an archive usually has a directory that says which server has each record. Every client has to
consult it, so it slows them all when it's busy and stops them all when it's down. This archive has
none. It uses *linear hashing*, in which two small numbers tell where every record is. Each client
keeps its own copy of them, and nobody has to keep those copies up to date. If a client asks the
wrong server, that server forwards the request, and the reply corrects the client.

Use the program to see how that design behaves, and what it costs, when messages are lost or
repeated and machines restart. You give it a script of requests, and it plays them on a simulated
network. It uses no real network, and keeps nothing from one run to the next.

## A first run

In this script, Ann stores four records in an archive whose servers are meant for two each. Bob then
reads one of them twice. Run it from the top of the project:

```sh
stet build
tmp/main --capacity 2 <<'END'
put ann {1..4} paid
get bob 3
get bob 3
END
```

The program prints:

```
> put ann {1..4} paid
     4  ann put 1 "paid": path 0, found nothing
    12  ann put 2 "paid": path 0, found nothing
    13  bucket 0 overflows
    17  ann put 3 "paid": path 0, found nothing
    18  bucket 0 splits, and new bucket 1 gets 1 3
    21  ann put 4 "paid": path 0, found nothing
> get bob 3
    37  bob get 3: path 0 -> 1, found "paid", corrected from (level 0, next 0) to (level 1, next 0)
> get bob 3
    39  bob get 3: path 1, found "paid"

4 records in 2 buckets (level 1, next 0)

bucket    hash ends in  records
0 (next)             0  2="paid" 4="paid"
1                    1  1="paid" 3="paid"

client  believes           which is
ann     (level 0, next 0)  1 bucket too few
bob     (level 1, next 0)  up to date

overflows 1, splits 1, underflows 0, rejoins 0
messages 19, lost 0, repeated 0, restarts 0
```

**What happened.** A line that begins with `>` echoes the script. Each line below it begins with the
simulated time, in *ticks*. A request's `path` lists the servers that it went to, and `found` is the
value that its key had just before.

A server keeps its records in one *bucket*, which has the server's number. Ann's third record is
more than bucket 0 is meant for, so the bucket *overflows*. It then *splits*, and records 1 and 3
move to a new bucket. Bob doesn't know that, so he asks server 0, which forwards his request to
server 1. The reply corrects his two numbers, and his second request goes straight there.

**The final state.** The first table shows each bucket's records. A key belongs to the bucket that
the last `level` bits of its hash name, or one more bit if that bucket is below `next`, and so has
split in this round. A key that's a number is its own hash, so here bucket 0 has the even keys and
bucket 1 the odd ones. `(next)` marks the bucket that will split next.

The second table shows what each client believes. Ann never asked the wrong server, so she still
believes in one bucket. The last two lines count the changes, the messages and the faults.

For a longer run with restarts and shrinking, try `tmp/main --capacity 2 examples/tour.txt`, which
prints [examples/tour.out](examples/tour.out).

## How the archive grows and shrinks

There are three kinds of *node*: clients, servers and one *coordinator*, which clients never talk
to. A server reports each overflow to the coordinator, which orders one split for it. Buckets split
in a fixed rotation, so the one that splits needn't be the one that overflowed.

A bucket that's left nearly empty *underflows*. The newest bucket then *rejoins* the one that it
split from, and its server becomes a *spare*, which is a server with no bucket. A spare forwards
every request to bucket 0, since an outdated client may still believe in it.

Any message may be lost, so a node that gets no answer tries again, and a request may arrive more
than once. So each bucket keeps a *receipt* for the latest request that it has served under each
client's name, and uses it to recognize a copy.

## How far to trust it

Whatever is lost, repeated, reordered or restarted, it's proved that:

- No record is lost or served by two buckets, and no request takes effect twice.
- While no split or rejoin is under way, a request from even the most outdated client is at most
  three forwards from its record.
- Only the next bucket in the rotation splits, and a repeated report never causes an extra split.
- A split moves exactly the records whose address changes.

It's only tested that the work ever finishes, and that a client's answers are right from end to end.
So are reading the script and printing the results. [What's proved](#whats-proved) and
[What's only tested](#whats-only-tested) have the details.

## Options

`tmp/main [options] [SCRIPT]` plays the file SCRIPT, or else standard input. The same script and
options always give the same run.

| Option | What it does | Default |
|-|-|-|
| `--capacity N` | Sets how many records a bucket is meant for. A bucket never refuses a record. | 4 |
| `--lose PERCENT` | Sets the chance that a message is lost. | 0 |
| `--repeat PERCENT` | Sets the chance that a message comes again later. | 0 |
| `--crash PERCENT` | Sets the chance that a message restarts the node that it comes to. | 0 |
| `--seed N` | Decides every delay and fault. | 1 |
| `--quiet` | Prints only the state, the totals and scans' answers. | |
| `--trace` | Prints every message too. It can't be used with `--quiet`. | |
| `--help` | Lists the commands and the options. | |

This plays the tour under every kind of fault, and shows each message:

    tmp/main --capacity 2 --lose 20 --repeat 20 --crash 5 --seed 7 --trace examples/tour.txt

The program exits with 1 if so much fails that it gives up on the work that's left, with 2 for a
mistake in the script or the options, and with 3 if its output can't be written.

## Scripts

| Line | What it does |
|-|-|
| `put CLIENT KEY VALUE` | Stores a record. Any word names a client, and the value may be several words. |
| `get CLIENT KEY`, `delete CLIENT KEY` | Reads or removes one. |
| `scan CLIENT [KEYS [VALUES]]` | Lists the records that match. |
| `retire CLIENT` | Dismisses a client, and frees its name. |
| `restart server NUMBER`, `restart client NAME`, `restart coordinator` | Takes a node down for a while. |
| `show` | Prints the buckets and the clients' beliefs. |
| `# …` | A comment, on a line of its own. |

Commands that are joined by `;` start together, and a line runs until every node has its answers.

A line ends at a line feed, a carriage return, or a carriage return and then a line feed, which is
one ending. Mistakes number their lines that way.

A key may have a range, as in `page{1..30}`. If either end has two or more digits and begins with 0,
every number is padded with zeros to the length of the longer end, so `{8..010}` is 008, 009 and
010. A key that's a number is its own hash, so you can tell where it will go. 007 and 7 share a
bucket, but are two records.

A value runs from its first word to its last, and keeps the spaces and tabs between them. It can't
hold a `;`, which always ends a command.

A comment has to be alone on its line, so a `#` that's a whole word of any command is a mistake, and
comes before any other in that line's commands. No value has `#` as a word. A `#` in a longer word,
as in `#1` or `C#`, is data, so `#note` after a command isn't a comment.

Take care with text that's pasted into a script:

- A no-break space (U+00A0) is part of a word, and a key isn't quoted for having one. So one key may
  be shown as if it were two words.
- Clients' names aren't quoted, so two can look the same in the output. `a`, and `a` followed by
  U+200E, are both `a` in the table of beliefs.

## Scans

`scan CLIENT [KEYS [VALUES]]` finds the records whose whole key matches the pattern KEYS and whose
whole value matches VALUES. In a pattern, `*` stands for any run of characters, or none, and every
other character for itself. One that's left out matches everything. KEYS is one word, with no brace,
and VALUES is read as a put's value is. A scan takes its turn among its client's commands.

Its answer is printed once it's complete, even with `--quiet`. This is for `scan bob inv* un*`:

        74  bob scan inv* "un*": found 2 records, corrected from (level 0, next 0) to (level 1, next 1)
      inv9="unpaid"
      inv10="unsent"

Records are ordered and quoted as `show` has them. Inside quotes, a character that's unsafe to show
is escaped, as in `\u007f`.

The client asks the buckets side by side. Each answers with its matches and the hashes that it owns,
which shows the client any buckets that it didn't know of. The scan is complete when every hash has
been answered for, and after a loss or a restart it only asks for those that it lacks. Unless a
split or a rejoin overlapped the scan, that leaves the client exactly up to date.

Other requests, splits and rejoins go on meanwhile, so a scan isn't a snapshot. It lists every
record that matches from its start to its end. One that's written meanwhile may be listed with any
matching value that it had during the scan, or left out if at some moment it was absent or didn't
match.

When nothing fails or changes, a scan costs two messages for each bucket, and at most one for each
spare that the client believed in. For 100,000 records, a new client takes about 110 ticks, or about
50,000 with `--lose 20 --repeat 20 --crash 5`.

## Retiring a client

`retire CLIENT` takes its turn among that client's commands, so `put ann {1..3} x; retire ann`
stores all three records first, and a client that's down retires once it's back. It takes no time
and sends no message. Except under `--quiet`, it prints:

        12  client ann retires

The client leaves the table of beliefs, which is left out if it's empty, and its records stay.
Retiring a name that no client has does nothing, and a message that comes to such a name is lost.

A later put, get, delete or scan under that name, even on the same line, starts a new client. It
believes (level 0, next 0), goes at the end of the table and numbers its requests from 1. Each
request also carries its client's session, which `--trace` doesn't show. That's how a bucket tells
the new client's request 1 from a late copy of the old one's, and how the new client knows to ignore
a late answer to the old one.

## At scale

- **Bunched keys can leave many buckets empty.** The number of buckets follows single buckets'
  overflows and underflows, so one crowded pair stops all shrinking. 256 keys that are multiples of
  64 can be left with about 2,000 buckets.
- **Under `--crash`, a crowd waits longer.** Any message may restart a server, so the more nodes are
  waiting, the more thinly they spread their tries. 4,000 clients that store five records each at
  `--repeat 20 --crash 5` take about 120,000 ticks, twice what they do with no faults.
- **Memory grows with clients' names times buckets.** A message may come however late, so each
  bucket keeps its receipt for each name for good, even once that client has retired. 1,000 names
  and then 20,000 records take 330 MB. Clients that take one name in turn count as one.

## What's proved

The proofs say that no step breaks the rules below. They don't say that a request, a scan or a split
ever finishes.

Below, a *change* is a split or a rejoin, and only one is open at a time. The coordinator sends an
*order* to one server, the *giver*, which sends a *parcel* of records to another, the *taker*.

### Of the whole cluster

These hold at every step of every run, whatever is lost, repeated, reordered or restarted. The
proofs let any message that was ever sent arrive at any time, and the simulation is proved to
deliver only messages that they cover.

- **No record is lost or doubled.** Each key belongs to exactly one bucket, which during a split or
  a rejoin may be on its way between two servers. No other bucket serves the key or has its record,
  though the giver keeps a copy of what it sent until that's acknowledged. The record only changes
  when a request for that key is served.
- **A request takes effect at most once.** A key's bucket remembers what has been served through
  every split and rejoin, and a copy of such a request changes no record.
- **Any client can reach any record,** which is proved for when no change is open. A request then
  takes at most two forwards if its client has missed splits, and three for any client at all. The
  key's bucket answers it, unless it has served a later request under that client's name.
- **A request that was forwarded gets a correction.** If no change was open on its whole way, that
  names only buckets that exist, and leads straight to that key's bucket.
- **The rotation.** Every server's bucket is where the coordinator's two numbers put it, but for the
  one change that's open. That splits the next bucket in the rotation, or rejoins the newest.
- **Reports.** The coordinator never hears of more overflows or underflows than a server has
  counted, and until it has heard of them all, that server has a report to repeat.
- **A restart doesn't change which nodes are waiting for an answer.** So a server doesn't go back to
  repeating a report that has been noted.
- **A bucket's answer to a scan is true when it's sent.** It has every matching record in the
  archive whose hash it answers for, with its value at that moment, and no other record.
- **A scan changes nothing.** Its messages change no bucket, no count of overflows or underflows and
  nothing at the coordinator, and they lead to no messages but a scan's.
- **Retiring a client removes it and nothing else.** That step changes no server, no other client
  and nothing at the coordinator.
- **A name's clients are kept apart.** A new client believes in one bucket, and starts at number 1.
  Each request or scan has a *serial*, made of its session and its number, and a name's serials only
  ever rise. An answer to a retired client is ignored, whoever has the name now.

### Of each node, for any message

- **Splits and rejoins.** A split moves exactly the records whose address changes. The giver keeps
  the rest, and sends that very parcel for each copy of the order until it's acknowledged. The taker
  keeps all of it. A rejoin keeps the records of both halves. An order or a parcel that a server has
  had before doesn't change it.
- **Counting.** A server counts an overflow or an underflow exactly when its records call for one,
  by the rules in NOTES.md, and reports it at once. A request or a parcel that has taken effect
  never counts again.
- **Earning a split.** Each overflow that's new to the coordinator earns exactly one split, and a
  report that it has heard before earns nothing. What's owed is ordered as soon as the last change
  is done. There are never more rejoins than underflows, and none begins while a split is owed.
- **A rejoin that overflows is heard of in time.** The taker's acknowledgement has its counts, the
  giver passes them on, and the coordinator hears them before it begins another change.
- **Serving.** A new request finds what was stored, and changes its own record and no other. A
  server only holds a request back while its parcel is unacknowledged, and then forwards it, unless
  a restart has lost it.
- **Clients.** A client sends each request, and each retry, where its two numbers say, and never
  reuses a serial. Only a restart, the answer to its open request or the end of its scan changes
  those numbers, and it always takes a request's correction.
- **Gathering a scan.** A scan begins with no records, and isn't complete until every hash has been
  answered for. It takes an answer's records whole or not at all, never drops a key that it has
  found, and takes nothing from an answer that has another scan's serial.

### Where the proofs stop

They say what a step does if it returns, so they don't rule out a panic, such as at the split that
would make 2^32 buckets. Working out a correction is proved not to panic, for any bucket of any
layout. A server checks at run time that each new order or parcel finds it where the change expects,
and it's proved that each one does. Each step is taken to be saved whole, as NOTES.md says.

A restart is a step of its own. Under `--crash`, even a message that's said above to change nothing,
or to be ignored, may restart the node that it comes to. A client then forgets its two numbers.

No client can reach the records in a parcel until the taker has it, and the giver forwards nothing
until it hears so. While faults go on, nothing limits that wait.

## What's only tested

- That all work finishes once the faults stop, including requests and scans that meet an open
  change, and that the simulation passes on what each node sends and wakes it to try again.
- That a crowd of clients finishes while the faults go on, what that costs, and when a run gives up.
- That what a client is told is what its own request found, from end to end, and so that no new
  request is taken for a repeat.
- That a scan, from end to end, lists all that it must and only values from its own time. The proofs
  above cover each step, but aren't joined into one.
- Which records a pattern matches, what a scan costs, and that it leaves its client up to date.
- That `retire` waits its turn and takes no time, that a message to a free name is counted as lost,
  and the order of the table of beliefs.
- That, from end to end, a rejoin that overflows is undone before any other rejoin.
- That a range does what its keys do when they're written out, that a value keeps its spacing from
  the script to a get's answer, and that the totals count every lost message, as `--trace` shows it.
- The network's delays and faults, hashing a key, reading scripts, the options and the output.

src/model.tests is a plain archive that does its own addressing, and its own counting of overflows
and underflows. src/cluster.tests runs several clients at once against an adversary that loses,
reorders and replays messages, restarts nodes and retires clients, and compares the buckets and the
counts with that model after each delivery, and each scan with all that the model held while it ran.
src/simulation.tests has the model predict each split and rejoin under faults. src/main.tests and the
files in src/end_to_end/ run the whole command, and check what it prints.

The scripts in test/ try the built program at scale. grow_and_shrink.sh takes 100,000 records
through every kind of fault, scan.sh scans as many, retire.sh retires as many clients, and splits.sh
checks the splits for 20,000 against a model of its own. crowds.sh starts up to 100,000 clients
together, and restarts.sh restarts as many servers.

## The code

`stet prove --thorough` checks the proofs, and `stet test --thorough --scripts` runs the tests.

| Files in src/ | What they have |
|-|-|
| layout, routing, key | The arithmetic of linear hashing. |
| message | All that nodes say to each other. |
| server, bucket, gauge | A server's rules, its records, and its counts of overflows and underflows. |
| client, scan, gaps, filter | A client's rules, its open scan, the hashes that it lacks, and its patterns. |
| coordinator | The rules for when to split and rejoin. |
| cluster, reaction | All the nodes together, and what one did with a message, including what counts as progress. |
| cluster_waiting | When a node waits, what it sends again, and what sets its timer. |
| server_rules, coordinator_rules, cluster_rules, cluster_proofs | The terms that the claims use, and the cluster's lemmas. |
| simulation, network, timers | The clock, the faults and the timers. The nodes know nothing of these. |
| main, script, display | The command, its input and its output. |
