// The rules that each record server follows. It knows only its own bucket's place.
part server_rules

import ./bucket { Bucket, Receipt, Request, is_rejoined, is_served, is_split }
import ./filter { Filter }
import ./gauge { Capacity, Gauge, Tally, follows_rejoin, follows_request, follows_split }
import ./key { Key }
import ./layout { Address, Place }
import ./message { Change, Matches, Message, Reply, Route, Search, ToServer }
import ./routing { known_after }

// A server saves all of this but `held` before it sends each step's messages.
pub type Server {
  pub readonly address: Address,
  // A spare has none.
  pub readonly bucket: Bucket?,
  // Records that it has given up. It keeps them, but doesn't serve them, until the taker has them.
  pub readonly parcel: Bucket? = none,
  // The number of the latest change that it has had a part in.
  pub readonly last_change: Int = 0,
  // What came with the acknowledgement of its latest parcel. Each copy of `done` passes it on.
  pub readonly takers_tally: Tally = Tally {},
  pub readonly gauge: Gauge,
  // The totals that the coordinator is known to have heard. The server saves them so that a restart
  // doesn't make it report them again.
  pub readonly noted: Tally = Tally {},
  // Requests that wait for the parcel to arrive, since forwarding them would send them in circles.
  held: List<(Request, Route)> = [],
}
  // No overflow goes uncounted.
  claim size_of(@bucket) <= @gauge.room

  // It only holds a request while it has a parcel, and never one that it could serve.
  claim every (request, _) in @held { @parcel is not none and not owns(@bucket, request.key) }

// Server 0 starts with the only bucket, and the others start as spares.
pub fn Server.new(address: Address, capacity: Capacity) -> Server {
  bucket: Bucket? = if address == 0 { Bucket.first() } else { none }
  Server { address, bucket, gauge: Gauge(capacity) }
}

pub fn Server.restart(edit self) {
  claim identical(self, Server { ..old self, held: [] })

  @held = []
}

pub fn Server.receive(edit self, message: ToServer) -> List<Message> {
  claim handles(old self, message, self, without_report(result))
  claim gauge_follows(old self, message, self)
  claim @address == old @address

  // Nothing that comes again is an overflow. It takes a new rejoin, or one more record in a bucket
  // that held an exact number of buckets' worth.
  claim if @gauge.tally.overflows != old @gauge.tally.overflows {
    size_of(@bucket) > @gauge.capacity and match message {
      :request(_, _) =>
        size_of(@bucket) == size_of(old @bucket) + 1 and size_of(old @bucket) % @gauge.capacity == 0
      :parcel(change, _) => change.kind == :rejoin and change.number > old @last_change
      else => false
    }
  }

  claim (old @gauge.tally).is_within(@gauge.tally)

  // It reports at once when its tally changes, and only takes that very tally as noted.
  claim if @gauge.tally != old @gauge.tally {
    result.last() is some(last) and is_report(last, self)
  } else {
    without_report(result).size == result.size
  }

  claim @noted
    == if message is :noted(noted) and noted == @gauge.tally { noted } else { old @noted }

  // A request that it holds stays held for as long as it has the parcel.
  claim if @parcel is not none and message is not :request(_, _) { @held == old @held }

  tally = @gauge.tally
  var sent = match message {
    :request(request, route) => @serve_or_forward(request, route)
    :search(search) => @match_or_forward(search)
    :noted(noted) => @remember_noted(noted)
    :order(change) => @give(change)
    :parcel(change, parcel) => @accept(change, parcel)
    :received(change, takers_tally) => @finish(change, takers_tally)
  }

  if @gauge.tally != tally { sent.push(@report()) }
  sent
}

pub fn Server.is_waiting(self) -> Bool { @noted != @gauge.tally }

pub fn Server.retry(self) -> List<Message> {
  claim if @noted == @gauge.tally {
    not @is_waiting() and result.is_empty()
  } else {
    @is_waiting() and result is [sent] and is_report(sent, self)
  }

  if @is_waiting() { [@report()] } else { [] }
}

fn Server.report(self) -> Message { :to_coordinator(:report(@address, @gauge.tally)) }

fn Server.remember_noted(edit self, noted: Tally) -> List<Message> {
  if noted == @gauge.tally { @noted = noted }
  []
}

fn Server.serve_or_forward(edit self, request: Request, route: Route) -> List<Message> {
  claim handles_request(old self, request, route, self, result)
  claim follows_request(old @gauge, size_of(old @bucket), size_of(@bucket), @gauge)

  place: Place? = @bucket?.place
  path = route.path + [@address]
  known = if place is some(here) { routing.corrected(route.known, here) } else { route.known }

  if edit @bucket is some(bucket) and bucket.place.owns(request.key.hash) {
    before = bucket.records.size
    receipt = bucket.serve(request)
    if receipt.serial > request.serial { return [] }  // The client has moved on.

    after = bucket.records.size
    if after > before { @gauge.note_insert(after) }
    if after < before { @gauge.note_delete(after) }

    reply = Reply { receipt, path, correction: if path.size > 1 { known } else { none } }
    return [:to_client(request.client, :reply(reply))]
  }

  if @parcel is not none {
    @held.push((request, route))
    return []
  }

  [:to_server(routing.next_stop(place, request.key.hash), :request(request, Route { path, known }))]
}

// A search goes the way of a request whose hash is the bucket's address. It leaves nothing behind.
fn Server.match_or_forward(self, search: Search) -> List<Message> {
  if @bucket is some(bucket) and bucket.place.owns(search.address) {
    query = search.query
    records = bucket.records.filter((key, value) => query.filter.matches(key, value))
    matches = Matches { serial: query.serial, place: bucket.place, records }
    return [:to_client(query.client, :matches(matches))]
  }

  // The bucket that a wrong guess has rejoined gets a search of its own. And a parcel may be out of
  // date already, so the client has to ask again for what's in it.
  if search.is_guess or @parcel is not none { return [] }
  [:to_server(routing.next_stop(@bucket?.place, search.address), :search(search))]
}

fn Server.give(edit self, change: Change) -> List<Message> {
  claim handles_order(old self, change, self, result)

  if change.number < @last_change { return [] }
  if change.number > @last_change {
    if @parcel is not none { panic("a change began before the last one was done") }
    var bucket = @bucket.take() else panic("a spare was ordered to give up records")
    @last_change = change.number
    match change.kind {
      :split => {
        @parcel = bucket.split(change.smaller)
        @gauge.note_split(bucket.records.size)
        @bucket = bucket
      }
      :rejoin => @parcel = bucket
    }
  }

  parcel = @parcel else return [:to_coordinator(:done(change, @takers_tally))]
  [:to_server(change.taker(), :parcel(change, parcel))]
}

fn Server.accept(edit self, change: Change, parcel: Bucket) -> List<Message> {
  claim handles_parcel(old self, change, parcel, self, result)

  if change.number > @last_change {
    if @parcel is not none { panic("a parcel came before the last change was done") }
    @last_change = change.number
    match change.kind {
      :split => {
        if @bucket is not none { panic("a new bucket was sent to a server that has one") }
        @bucket = parcel
        @gauge.note_split(parcel.records.size)
      }
      :rejoin => {
        edit bucket = @bucket else panic("a bucket was sent to rejoin a spare")
        bucket.rejoin(parcel, change.smaller)
        @gauge.note_rejoin(bucket.records.size)
      }
    }
  }

  [:to_server(change.giver(), :received(change, @gauge.tally))]
}

fn Server.finish(edit self, change: Change, takers_tally: Tally) -> List<Message> {
  claim handles_received(old self, change, takers_tally, self, result) and @gauge == old @gauge

  if change.number != @last_change { return [] }
  @parcel = none
  @takers_tally = takers_tally

  var sent: List<Message> = [:to_coordinator(:done(change, @takers_tally))]
  for (request, route) in replace(edit @held, []) { sent.append(@serve_or_forward(request, route)) }

  sent
}
