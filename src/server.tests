import ./bucket { Receipt, Serial }
import ./filter { Pattern }
import ./key { Key }
import ./layout { one_bucket }
import ./message { Query }

const first_split = Change { number: 1, kind: :split, smaller: one_bucket }
const first_rejoin = Change { number: 2, kind: :rejoin, smaller: one_bucket }

fn nth(number: Int) -> Serial { Serial { session: 1, number } }

fn put(number: Int, name: Str) -> ToServer {
  serial = nth(number)
  :request(Request { client: "ann", serial, key: Key(name), action: :put("x") }, Route {})
}

// Server 0, with the records 1, 2 and 3 in a bucket that's meant for two.
fn overflowed() -> Server {
  var server = Server(0, 2)
  for number in 1..=3 { _ = server.receive(put(number, "{number}")) }
  server
}

// Gives a server an order, and returns the parcel that it sends.
fn Server.parcel_for(edit self, change: Change) -> ToServer {
  [:to_server(_, parcel)] = @receive(:order(change)) else panic("it sent no parcel")
  parcel
}

test "a request that came straight to its bucket gets no correction" {
  var server = Server(0, 2)
  reply = Reply { receipt: Receipt { serial: nth(1), found: none }, path: [0], correction: none }
  expect server.receive(put(1, "a")) == [:to_client("ann", :reply(reply))]
}

test "a late copy of an earlier request gets no reply" {
  var server = overflowed()
  expect server.receive(put(1, "1")).is_empty()
}

test "an overflow is reported until it's noted, whatever restarts come before or after" {
  tally = Tally { overflows: 1 }
  var server = overflowed()
  _ = server.receive(:noted(Tally {}))
  expect server.retry() == [:to_coordinator(:report(0, tally))]
  server.restart()
  expect server.retry() == [:to_coordinator(:report(0, tally))]
  _ = server.receive(:noted(tally))
  expect server.retry().is_empty()
  server.restart()
  expect server.retry().is_empty()
}

test "a repeated order gets the same parcel, even after a restart, and then `done`" {
  var server = overflowed()
  parcel = server.parcel_for(first_split)
  server.restart()
  expect server.parcel_for(first_split) == parcel

  tally = Tally { underflows: 5 }
  done = Message.to_coordinator(:done(first_split, tally))
  expect server.receive(:received(first_split, tally)) == [done]
  server.restart()
  expect server.receive(:order(first_split)) == [done]
  expect server.bucket?.place == Place { address: 0, level: 1 }
}

test "a request for a record that's on its way waits, and then follows it" {
  var server = overflowed()
  _ = server.parcel_for(first_split)
  expect server.receive(put(4, "3")).is_empty()
  expect server.receive(:received(first_split, Tally {})).map(sent => sent.recipient())
    == [:coordinator, :server(1)]
}

test "a late parcel doesn't bring back a bucket that has rejoined" {
  var giver = overflowed(), taker = Server(1, 2)
  parcel = giver.parcel_for(first_split)
  _ = taker.receive(parcel)
  _ = giver.receive(:received(first_split, Tally {}))
  _ = giver.receive(taker.parcel_for(first_rejoin))
  _ = taker.receive(:received(first_rejoin, Tally {}))

  _ = taker.receive(parcel)
  expect taker.bucket is none and giver.bucket?.records.size == 3
}

fn search_for(address: Address, is_guess: Bool, keys: Str = "*") -> ToServer {
  query = Query { client: "bob", serial: nth(7), filter: Filter { keys: Pattern(keys) } }
  :search(Search { query: Frozen.of(query), address, is_guess })
}

fn only_match(name: Str, level: Int) -> Message {
  records = Map<Key, Text>.of_pairs([(Key(name), "x")])
  :to_client("bob", :matches(Matches {
    serial: nth(7),
    place: Place { address: 0, level },
    records,
  }))
}

test "a bucket answers a search with its place, and just the records that match" {
  var server = overflowed()
  expect server.receive(search_for(0, each(false, true), "3")) == [only_match("3", 0)]
  expect server == overflowed()
}

test "a spare ignores a guess, and forwards a search for a bucket that has rejoined" {
  var spare = Server(1, 2), taker = overflowed()
  expect spare.receive(search_for(1, is_guess: true)).is_empty()

  search = search_for(1, is_guess: false, "3")
  expect spare.receive(search) == [:to_server(0, search)]
  expect taker.receive(search) == [only_match("3", 0)]
}

test "no search is answered from a parcel, which the taker may have changed since" {
  var server = overflowed()
  _ = server.parcel_for(first_split)
  expect server.receive(search_for(0, is_guess: false)) == [only_match("2", 1)]

  search = search_for(1, is_guess: false)
  expect server.receive(search).is_empty()
  _ = server.receive(:received(first_split, Tally {}))
  expect server.receive(search) == [:to_server(1, search)]
}
