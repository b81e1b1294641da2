import ./bucket { Receipt }
import ./key { Key }
import ./layout { one_bucket }

const first_split = Change { number: 1, kind: :split, smaller: one_bucket }
const first_rejoin = Change { number: 2, kind: :rejoin, smaller: one_bucket }

fn put(serial: Int, name: Str) -> ToServer {
  :request(Request { client: "ann", serial, key: Key(name), action: :put("x") }, Route {})
}

// Server 0, with the records 1, 2 and 3 in a bucket that's meant for two.
fn overflowed() -> Server {
  var server = Server(0, 2)
  for number in 1..=3 { _ = server.receive(put(number, "{number}")) }
  server
}

// Gives a server an order, and returns the parcel that it sends.
fn Server.parcel_for(edit self, change: Change) -> ToServer {
  [:to_server(_, parcel)] = @receive(:order(change)) else panic("it sent no parcel")
  parcel
}

test "a request that came straight to its bucket gets no correction" {
  var server = Server(0, 2)
  reply = Reply { receipt: Receipt { serial: 1, found: none }, path: [0], correction: none }
  expect server.receive(put(1, "a")) == [:to_client("ann", reply)]
}

test "a late copy of an earlier request gets no reply" {
  var server = overflowed()
  expect server.receive(put(1, "1")).is_empty()
}

test "an overflow is reported until it's noted, and again after a restart" {
  tally = Tally { overflows: 1 }
  var server = overflowed()
  _ = server.receive(:noted(Tally {}))
  expect server.unanswered() == :to_coordinator(:report(0, tally))
  _ = server.receive(:noted(tally))
  expect server.unanswered() is none
  server.restart()
  expect server.unanswered() == :to_coordinator(:report(0, tally))
}

test "a repeated order gets the same parcel, even after a restart, and then `done`" {
  var server = overflowed()
  parcel = server.parcel_for(first_split)
  server.restart()
  expect server.parcel_for(first_split) == parcel

  tally = Tally { underflows: 5 }
  done = Message.to_coordinator(:done(first_split, tally))
  expect server.receive(:received(first_split, tally)) == [done]
  server.restart()
  expect server.receive(:order(first_split)) == [done]
  expect server.bucket?.place == Place { address: 0, level: 1 }
}

test "a request for a record that's on its way waits, and then follows it" {
  var server = overflowed()
  _ = server.parcel_for(first_split)
  expect server.receive(put(4, "3")).is_empty()
  expect server.receive(:received(first_split, Tally {})).map(sent => sent.recipient())
    == [:coordinator, :server(1)]
}

test "a late parcel doesn't bring back a bucket that has rejoined" {
  var giver = overflowed(), taker = Server(1, 2)
  parcel = giver.parcel_for(first_split)
  _ = taker.receive(parcel)
  _ = giver.receive(:received(first_split, Tally {}))
  _ = giver.receive(taker.parcel_for(first_rejoin))
  _ = taker.receive(:received(first_rejoin, Tally {}))

  _ = taker.receive(parcel)
  expect taker.bucket is none and giver.bucket?.records.size == 3
}
