# Notes

## Open questions about the spec
- **What is a "repeated overflow report"?** It could be one message that arrives twice, or a bucket
  that keeps saying that it's too full. Neither causes a split here. A bucket overflows once when it
  outgrows its room, and not again until it has taken a whole bucket's worth of records more, or has
  split or rejoined.
- **What survives a restart?** The spec doesn't say. Here a node saves each step whole, before it
  sends that step's messages. Disks are never lost or torn, and a node always comes back.

## Rules that must always hold
1. Every stored record can be reached by every client, however outdated its two numbers are.
2. Only the next bucket in the rotation splits, and only the newest bucket rejoins.
3. Repeated overflow reports never cause an extra split.
4. A split moves exactly the records whose address changes.
5. No record is lost or kept in two buckets, whatever is lost, repeated or restarted.
6. A request takes effect once. A late copy never undoes a newer write or revives a deleted record.
7. A client learns the layout only from corrections to its own misdirected requests.
