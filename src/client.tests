import ./bucket { Receipt }

const six_buckets = Layout { level: 2, next: 2 }

fn reply_to(number: Int, correction: Layout?) -> Reply {
  serial = Serial { session: 1, number }
  Reply { receipt: Receipt { serial, found: none }, path: [], correction }
}

test "a client asks bucket 0 until it's corrected, and again after a restart" {
  var client = Client("ann", session: 1)
  expect client.begin(Key("5"), :get).recipient() == :server(0)
  expect client.receive(reply_to(1, six_buckets)) is not none
  expect client.begin(Key("5"), :get).recipient() == :server(5)
  client.restart()
  expect client.retry() is [:to_server(0, _)]
}

test "a late reply neither answers the next request nor corrects the client" {
  var client = Client("ann", session: 1)
  _ = client.begin(Key("5"), :get)
  _ = client.receive(reply_to(1, none))
  _ = client.begin(Key("5"), :get)
  expect client.receive(reply_to(1, six_buckets)) is none
  expect client.believed == one_bucket and client.retry() is [:to_server(_, :request(_, _))]
}

test "a reply to an earlier session is ignored, though it has the open request's number" {
  var client = Client("ann", session: 2)
  _ = client.begin(Key("5"), :get)
  expect client.receive(reply_to(1, six_buckets)) is none
  expect client.believed == one_bucket and client.retry() is [:to_server(_, :request(_, _))]
}
