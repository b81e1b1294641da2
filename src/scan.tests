import ./bucket { Serial }
import ./filter { Filter }

const own_serial = Serial { session: 2, number: 2 }

fn scan_of(believed: Layout) -> Scan {
  Scan(Query { client: "ann", serial: own_serial, filter: Filter {} }, believed)
}

fn answer(address: Int, level: Int, value: Str = "x", serial: Serial = own_serial) -> Matches {
  records = Map<Key, Text>.of_pairs([(Key("{address}"), "{value}")])
  Matches { serial, place: Place { address, level }, records }
}

// The servers that are asked, with a question mark for each guess.
fn targets(sent: [Message]?) -> Text {
  messages = sent else return "no news"
  messages
    .map(message => {
      :to_server(address, :search(search)) = message else panic("a scan only sends searches")
      if search.is_guess { "{address}?" } else { "{address}" }
    })
    .join(" ")
}

test "a scan asks the buckets that it believes in, and then those that it's told of" {
  var scan = scan_of(Layout { level: 1, next: 0 })
  expect targets(scan.ask_afresh()) == "0 1?"
  expect targets(scan.receive(answer(0, 3))) == "2 4"
  expect targets(scan.receive(answer(1, 2))) == "3"
  for (address, level) in [(4, 3), (3, 2), (2, 2)] {
    expect not scan.is_complete()
    expect targets(scan.receive(answer(address, level))) == ""
  }

  expect scan.is_complete() and scan.found.size == 5 and scan.known == Layout { level: 2, next: 1 }
}

test "it asks again only for what it lacks" {
  var scan = scan_of(Layout { level: 3, next: 0 })
  _ = scan.ask_afresh()
  for (address, level) in [(0, 2), (2, 2)] { _ = scan.receive(answer(address, level)) }
  expect targets(scan.ask_afresh()) == "1 3? 5? 7?"
}

test "a repeat, or an answer to another scan, changes nothing" {
  var scan = scan_of(one_bucket)
  _ = scan.ask_afresh()
  _ = scan.receive(answer(0, 1))
  before = scan
  earlier = each(Serial { ..own_serial, number: 1 }, Serial { ..own_serial, session: 1 })
  expect scan.receive(each(answer(0, 1, "y"), answer(0, 2), answer(1, 1, serial: earlier))) is none
  expect scan == before
}

test "it starts with a few searches, and does again after a loss" {
  var scan = scan_of(Layout { level: 10, next: 0 })
  expect scan.ask_afresh().size == 64
  for address in 0..60 { expect scan.receive(answer(address, 10))?.size == 2 }

  again = scan.ask_afresh()
  expect again.size == 64 and again[0].recipient() == :server(60)
}
