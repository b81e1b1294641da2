# Notes

## Rules that must always hold
These hold whatever is lost, repeated or restarted, and however many clients or restarts come
together.

1. Every stored record can be reached by every client, however outdated its two numbers are.
2. Only the next bucket in the rotation splits, and only the newest bucket rejoins.
3. Each overflow earns exactly one split, even if its report is copied or its bucket restates it.
4. A split moves exactly the records whose address changes.
5. No record is lost or kept in two buckets.
6. A request takes effect once. A late copy never undoes a newer write or revives a deleted record.
7. A client learns the layout only from corrections to its own misdirected requests. A scan from an
   outdated client is one of those.
8. A command with a range does just what it would with each key written out in turn, joined by `;`.
9. A get finds a value exactly as its put wrote it.
10. The totals are the same with `--quiet`, with `--trace` and with neither, and `lost` is the number
    of messages that `--trace` marks as lost.
11. A scan lists every record that's stored and matches from its start to its end, and lists no key
    twice, however outdated its client is, and whatever splits or rejoins meanwhile.
12. Each listed record matches, and had that value at some moment during that scan. A late answer to
    an earlier scan never shows in a later one.
13. A scan changes no record, and causes no split or rejoin. Nothing but its own client waits for it.
14. Retiring a client changes no record and no other client's belief, and causes no split or rejoin.
15. A client that takes a retired client's name is a new client. None of its requests is taken for a
    repeat of the old one's, and no answer to the old one answers or corrects it. Rules 6 and 12 hold
    across the two.

## Other rules

### Splits and rejoins
- A bucket's room starts at the capacity. Each time that it's outgrown, the bucket overflows, and the
  room grows by the capacity. A split or a rejoin resets it to as few buckets' worth as will hold the
  records, and at least one.
- A bucket underflows when a delete or a rejoin leaves it a quarter full or less. It doesn't again
  until it has been more than half full, or has split or rejoined.
- Each underflow earns one rejoin, unless the changes that are owed would leave only one bucket.
  Splits go first.
- A rejoin is an overflow if it leaves a bucket with more than twice the capacity, and more than four
  records. The next change then splits that bucket again.
- If a bucket overflows while it's taking a rejoin, all but one of the rejoins still owed are dropped.

### Requests
- A correction has only what the servers on the path knew, so the client may still be behind. One that
  believes in too many buckets isn't told until a spare forwards its request.
- While its records are on their way to another server, a server holds requests that it can't serve.
- A request that meets an open change may take more than three forwards, or pass a server twice. Its
  correction may name a bucket that's still on its way, or just what the client believed already.

### Scans
- A scan asks the buckets that its client believes in, and each that an answer shows to be missing.
  It begins with up to 64, and each part that's newly answered lets it ask two more.
- A spare ignores a scan that only believed in it, since the bucket that it rejoined is asked too. It
  forwards one that has had word of its bucket. A server never holds a scan: where it would hold a
  request, it ignores the scan, which asks again.
- A scan that a split or a rejoin overlapped leaves its client with the largest layout that the
  answers implied, which may be out of date either way.
- A line goes on until its scans' messages have arrived, even those to spares, but not for repeats.
  One of those may still restart a client just after its scan, so that it forgets the correction.

### Clients' names
- A client starts, and joins the table, when its first request or scan begins.
- Buckets aren't told that a client has retired, and may still answer a late copy of its request or
  search. If no client has the name, the lost answer restarts nothing. If a new one does, the answer
  reaches it, and `--trace` shows it with the number that the old client gave it.

### Restarts and retries
- A node saves each step whole, before it sends that step's messages. Disks are never lost or torn.
- A restart takes a node down for 30 ticks, and it always comes back. That loses a client's two
  numbers, a server's held requests, and any message that arrives meanwhile.
- `restart client NAME` doesn't wait its turn, so it takes down whoever has the name at that moment.
  If nobody does, it starts no client, but one that's to start under that name waits until it's back.
- A message takes 1 to 5 ticks, and a repeat up to 500. A node that has no answer tries again after
  50, or as soon as it's back from a restart. A client repeats its open request, and a server only a
  report that hasn't been noted. A scan's wait runs from when it last asked. It keeps the answers that
  it has had, and begins again with up to 64 of the parts that it lacks.
- Under `--crash`, a client or a server waits longer by a random time: up to 30 ticks, times the
  chance of a crash, for each node that's up and waiting. The coordinator doesn't. The simulation
  keeps that count along with the timers, and no message carries it.

### Giving up
- The run gives up after 1,000,000 ticks with no request answered, no part of a scan newly answered,
  no report newly noted and no split or rejoin begun. It then shows no state. Very slow progress, as
  with `--lose 95`, can end that way too.
- It doesn't give up if every command is answered, every report has been heard and no change is
  open. The line ends then, and a server that's still repeating its report goes on during the next.

### Hashes and output
- Hashes have 32 bits. A key that's a number below 2^64 keeps its low 32, and any other gets XXH32.
- In the totals, `lost` counts messages that the network dropped, or that came to a node that was
  down or a name that no client had. A repeat that's lost counts too, though `messages` leaves
  repeats out. `repeated` includes repeats that were still on their way at the end.
- The output quotes values as JSON does. It quotes a key that has a `"` or a character that's unsafe
  to show, or is `nothing` or `(lost)`. In the `>` echo and in clients' names, such a character is
  replaced or left out.
