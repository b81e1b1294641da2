// All that nodes say to each other. Any message may be lost, repeated or overtaken.
//
// A split or a rejoin takes four messages: the coordinator's order to the giver, the giver's parcel
// of records to the taker, the taker's `received`, and the giver's `done`. The coordinator repeats
// its order until it hears `done`, and that makes up for the loss of any of the four. The last two
// carry the taker's tally, so the coordinator learns what a change did before it begins the next.
//
// A scan takes two messages for each bucket: the client's search, and the bucket's matches.
import ./bucket { Bucket, Receipt, Request, Serial }
import ./filter { Filter }
import ./gauge { Tally }
import ./key { Key }
import ./layout { Address, Layout, Place, one_bucket }

pub type Node = coordinator | server(Address) | client(Text)

pub type Message =
  | to_coordinator(ToCoordinator)
  | to_server(Address, ToServer)
  | to_client(Text, ToClient)

pub type ToCoordinator = report(Address, Tally) | done(Change, Tally)

pub type ToServer =
  | request(Request, Route)
  | search(Search)
  | noted(Tally)
  | order(Change)
  | parcel(Change, Bucket)
  | received(Change, Tally)

pub type ToClient = reply(Reply) | matches(Matches)

// The servers that a request has been to, and the most that they knew of the layout.
pub data Route { path: List<Address> = [], known: Layout = one_bucket }

// It only has a correction if the request was misdirected.
pub data Reply { receipt: Receipt, path: List<Address>, correction: Layout? }

// What a scan is after. A client numbers its scans along with its requests.
pub data Query { client: Text, serial: Serial, filter: Filter }

// Asks for the matches in the bucket at `address`, or in whichever bucket that has rejoined. It's a
// guess if the client believes in that bucket, but no answer to this scan has shown that it exists.
pub data Search { query: Frozen<Query>, address: Address, is_guess: Bool }

// All the records in one bucket that matched at one moment, and the place that it had then.
pub data Matches { serial: Serial, place: Place, records: Map<Key, Text> }

pub type ChangeKind = split | rejoin

// A step between the layouts `smaller` and `smaller.grown()`. Changes are numbered from 1.
pub data Change { number: Int, kind: ChangeKind, smaller: Layout }

// The server that records leave.
pub fn Change.giver(self) -> Address {
  match @kind {
    :split => @smaller.next
    :rejoin => @smaller.bucket_count()
  }
}

// The server that they go to.
pub fn Change.taker(self) -> Address {
  match @kind {
    :split => @smaller.bucket_count()
    :rejoin => @smaller.next
  }
}

// The layouts on either side of a change. No change is made to a layout that can't grow.
pub spec fn Change.larger(self) -> Layout {
  if @smaller.can_grow() { @smaller.grown() } else { @smaller }
}

pub spec fn Change.before(self) -> Layout {
  if @kind == :split { @smaller } else { @larger() }
}

pub spec fn Change.after(self) -> Layout {
  if @kind == :split { @larger() } else { @smaller }
}

pub fn Message.recipient(self) -> Node {
  match self {
    :to_coordinator(_) => :coordinator
    :to_server(address, _) => :server(address)
    :to_client(name, _) => :client(name)
  }
}

pub fn Message.is_for_scan(self) -> Bool {
  self is :to_server(_, :search(_)) | :to_client(_, :matches(_))
}
