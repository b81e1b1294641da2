# linhash: growing without a directory

Simulated record servers that grow and shrink one bucket at a time, by linear hashing. Two numbers
describe the whole layout: a key belongs to the bucket that the low `level` bits of its hash name,
or one more bit if that bucket is below `next`, and so has split in this round. Each client keeps its
own copy of the two numbers, which may be far out of date. Servers forward a misdirected request,
and the reply corrects the client. A coordinator, which clients never talk to, orders the splits.

    stet build
    tmp/main --capacity 2 examples/tour.txt
    tmp/main --capacity 2 --lose 20 --repeat 20 --crash 5 --seed 7 --trace examples/tour.txt
    echo 'put ann page{1..30} draft' | tmp/main --quiet

The first run prints [examples/tour.out](examples/tour.out). Here Bob has missed six splits:

       121  bob get 7: path 0 -> 3, found "old", corrected from (level 0, next 0) to (level 2, next 1)

Each such line has the simulated time, the servers that the request went to, and the value that
the key had just before. A run ends by showing each bucket's records and what each client believes.

## Scripts

| Line | What it does |
|-|-|
| `put CLIENT KEY VALUE` | Stores a record. Any word names a client, and the value may be several words. |
| `get CLIENT KEY`, `delete CLIENT KEY` | Reads or removes one. |
| `restart server NUMBER`, `restart client NAME`, `restart coordinator` | Takes a node down for a while. |
| `show` | Prints the buckets and the clients' beliefs. |
| `# …` | A comment, on a line of its own. |

A key may have a range, as in `page{1..30}`. A key that's a number is its own hash, so you can tell
where it will go. Commands that are joined by `;` start together, and a line runs until every node
has its answers. `--help` lists the options, and the same script and options always give the same
run. It exits with 2 for a mistake in either, and with 1 if so much fails that nothing gets done.

## What's proved

These hold for every layout and hash, and for any message that one node is given.

- **Reaching a record.** While no split or rejoin is under way, the forwarding rule takes a client
  that has missed splits to the right bucket within two forwards, and any client at all within
  three. A correction that's made then names no missing bucket, and sends that key straight there.
- **The rotation.** The coordinator only orders the next bucket in the rotation to split, or the
  newest to rejoin, and not until it has heard that the last change is done.
- **Repeated reports.** A report that the coordinator has heard before starts no split and adds none
  to those owed. It never orders more splits than the servers have reported overflows.
- **Splits and rejoins.** A split moves exactly the records whose address changes. A rejoin keeps
  the records of both halves. A bucket only ever holds keys that its own address and level own.
- **Other repeats.** A bucket isn't changed by a request that it has served, or that was served by a
  bucket that it split from or took back. A server isn't changed by an order or a parcel of records
  that it has had before.
- **Clients.** A reply only changes what a client believes if it answers the client's open request,
  and then only to the correction that it carries.

## What's only tested

That the nodes together keep these rules is tested, not proved: that servers apply the forwarding
rule, that no record is lost or doubled on its way between them, that each request takes effect
once, and that all work finishes once the faults stop. src/cluster.tests runs several clients at
once against an adversary that loses, reorders and replays messages and restarts nodes, and compares
every bucket with a plain model after each delivery. When a bucket counts as too full or too empty,
the simulated network, reading scripts and the output are tested too, and test/run.sh takes 100,000
records through every kind of fault.

It's checked at run time that a bucket is where the coordinator thinks when it splits or takes
another back.

## The code

The nodes' rules are in src/server.stet, src/client.stet and src/coordinator.stet, and
src/message.stet has the protocol. They rest on the arithmetic in src/layout.stet and
src/routing.stet, and know nothing of the simulation.
