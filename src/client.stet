// The rules that each client follows. It has two numbers, and only corrections change them.
import ./bucket { Action, Request, Serial }
import ./filter { Filter }
import ./key { Key }
import ./layout { Hash, Layout, one_bucket }
import ./message { Matches, Message, Query, Reply, Route }
import ./scan { Scan, takes_in }

pub type Client {
  pub readonly name: Text,
  // This is the only field that a restart loses.
  pub readonly believed: Layout = one_bucket,
  pub readonly open_request: Request? = none,
  pub readonly open_scan: Scan? = none,
  pub readonly last_serial: Serial,
}
  claim if @open_request is some(request) {
    request.client == @name and request.serial == @last_serial
  }

  claim if @open_scan is some(scan) {
    scan.query.client == @name and scan.query.serial == @last_serial and @open_request is none
  }

// A request that has been answered, and what its client believed before the reply.
pub data Answer { request: Request, reply: Reply, believed: Layout }

// A scan that's complete, what its client believed until then, and what it believes now.
pub data Listing { query: Query, records: Map<Key, Text>, believed: Layout, corrected: Layout }

// What comes of an answer that a scan lacked.
pub type ScanProgress = asks(List<Message>) | complete(Listing)

pub fn Client.new(name: Str, session: Int) -> Client {
  claim result.believed.bucket_count() == 1 and not result.is_waiting()

  Client { name, last_serial: Serial { session, number: 0 } }
}

pub fn Client.is_waiting(self) -> Bool { @open_request is not none or @open_scan is not none }

pub fn Client.restart(edit self) {
  // If it forgot its serial, its next request would be taken for a repeat.
  claim self == Client { ..old self, believed: one_bucket }

  @believed = one_bucket
}

pub fn Client.begin(edit self, key: Key, action: Action) -> Message {
  require not @is_waiting()
  claim @believed == old @believed and @name == old @name

  // It asks for what it was told to, under a new serial.
  claim is_next(old @last_serial, @last_serial)
  claim @open_request is some(open)
    and open.key == key
    and open.action == action
    and is_sent_as_believed(result, open, @believed)

  @last_serial.number += 1
  request = Request { client: @name, serial: @last_serial, key, action }
  @open_request = request
  @addressed(request)
}

// Returns none for a reply to a request that has been answered already.
pub fn Client.receive(edit self, reply: Reply) -> Answer? {
  claim (result is not none) == (old @open_request?.serial == reply.receipt.serial)

  // An answer closes the request, and its correction is always taken.
  claim if result is some(answer) {
    old @open_request == answer.request
      and answer.reply == reply
      and @open_request is none
      and @believed == (reply.correction else old @believed)
  } else {
    identical(self, old self)
  }

  claim @last_serial == old @last_serial and @name == old @name
  claim identical(@open_scan, old @open_scan)

  request = try @open_request
  if request.serial != reply.receipt.serial { return none }

  answer = Answer { request, reply, believed: @believed }
  @open_request = none

  // This may be smaller than what it believed, if buckets have rejoined.
  if reply.correction is some(layout) { @believed = layout }
  answer
}

pub fn Client.begin_scan(edit self, filter: Filter) -> List<Message> {
  require not @is_waiting()
  claim @believed == old @believed and @name == old @name

  // It starts from nothing, under a new serial.
  claim is_next(old @last_serial, @last_serial)
  claim @open_scan is some(scan)
    and scan.query.filter == filter
    and scan.found.is_empty()
    and scan.may_send(result)
    and every hash: Hash { scan.lacks(hash) }

  @last_serial.number += 1
  @open_scan = Scan(Query { client: @name, serial: @last_serial, filter }, @believed)
  @retry()
}

// Returns none unless the open scan lacked this answer.
pub fn Client.receive_matches(edit self, matches: Matches) -> ScanProgress? {
  claim if matches.serial != old @last_serial { result is none and identical(self, old self) }
  claim if old @open_scan is some(before) {
    follows_matches(before, matches, @open_scan, result)
  } else {
    result is none and @open_scan is none
  }

  claim @believed
    == if result is some(:complete(listing)) { listing.corrected } else { old @believed }
  claim identical(self, Client { ..old self, believed: @believed, open_scan: @open_scan })

  edit scan = @open_scan else return none
  sent = try scan.receive(matches)
  if not scan.is_complete() { return :asks(sent) }

  listing = Listing {
    query: scan.query.value,
    records: scan.found,
    believed: @believed,
    corrected: scan.known,
  }

  @believed = scan.known
  @open_scan = none
  :complete(listing)
}

// What it sends when no answer has come, or when it's back from a restart.
pub fn Client.retry(edit self) -> List<Message> {
  claim if old @open_scan is some(before) {
    @open_scan is some(scan) and scan.has_heard_the_same_as(before) and scan.may_send(result)
  } else if @open_request is some(open) {
    @open_scan is none and result is [sent] and is_sent_as_believed(sent, open, @believed)
  } else {
    @open_scan is none and result.is_empty()
  }

  claim identical(self, Client { ..old self, open_scan: @open_scan })

  if edit @open_scan is some(scan) { return scan.ask_afresh() }
  if @open_request is some(request) { [@addressed(request)] } else { [] }
}

fn Client.addressed(self, request: Request) -> Message {
  :to_server(@believed.address_of(request.key.hash), :request(request, Route {}))
}

spec fn is_next(last: Serial, next: Serial) -> Bool {
  next.session == last.session and next.number == last.number + 1
}

// A request goes where the client's two numbers say. It carries neither of them, so a correction
// can only come from the servers.
spec fn is_sent_as_believed(sent: Message, request: Request, believed: Layout) -> Bool {
  sent is :to_server(address, :request(asked, route))
    and address == believed.address_of(request.key.hash)
    and asked == request
    and route.path.is_empty()
    and route.known == one_bucket
}

// An answer is either taken whole or ignored. It crosses off no hashes but its own bucket's, and
// the scan is only complete once none is left.
spec fn follows_matches(
  before: Scan,
  matches: Matches,
  after: Scan?,
  progress: ScanProgress?,
) -> Bool {
  match progress {
    none => after is some(scan)
      and identical(scan.query, before.query)
      and identical(scan.found, before.found)
      and every hash: Hash { not before.lacks(hash) or scan.lacks(hash) }
    some(:asks(sent)) => after is some(scan)
      and identical(scan.query, before.query)
      and takes_in(before, matches, scan.found)
      and scan.may_send(sent)
      and every hash: Hash {
        not before.lacks(hash) or scan.lacks(hash) or matches.place.owns(hash)
      }
    some(:complete(listing)) => after is none
      and listing.query == before.query.value
      and takes_in(before, matches, listing.records)
      and every hash: Hash { not before.lacks(hash) or matches.place.owns(hash) }
  }
}
