import ./bucket { Receipt }

const six_buckets = Layout { level: 2, next: 2 }

fn reply_to(serial: Int, correction: Layout?) -> Reply {
  Reply { receipt: Receipt { serial, found: none }, path: [], correction }
}

test "a client asks bucket 0 until it's corrected, and again after a restart" {
  var client = Client("ann")
  expect client.begin(Key("5"), :get).recipient() == :server(0)
  expect client.receive(reply_to(1, six_buckets)) is not none
  expect client.begin(Key("5"), :get).recipient() == :server(5)
  client.restart()
  expect client.unanswered()?.recipient() == :server(0)
}

test "a late reply neither answers the next request nor corrects the client" {
  var client = Client("ann")
  _ = client.begin(Key("5"), :get)
  _ = client.receive(reply_to(1, none))
  _ = client.begin(Key("5"), :get)
  expect client.receive(reply_to(1, six_buckets)) is none
  expect client.believed == one_bucket and client.unanswered() is not none
}
