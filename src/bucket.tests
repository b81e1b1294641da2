import ./layout { one_bucket }

fn Bucket.ask(edit self, number: Int, name: Str, action: Action, session: Int = 1) -> Receipt {
  @serve(Request { client: "ann", serial: Serial { session, number }, key: Key(name), action })
}

fn Bucket.names(self) -> List<Text> { @records.map((key, _) => key.name).sorted() }

test "each request finds the value that the one before it left" {
  var bucket = Bucket.first()
  expect bucket.ask(1, "a", :put("old")).found is none
  expect bucket.ask(2, "a", :put("new")).found == "old"
  expect bucket.ask(3, "a", :get).found == "new"
  expect bucket.ask(4, "a", :delete).found == "new"
  expect bucket.ask(5, "a", :get).found is none
}

test "a repeated request gets the answer that it got the first time" {
  var bucket = Bucket.first()
  _ = bucket.ask(1, "a", :put("x"))
  receipt = Receipt { serial: Serial { session: 1, number: 2 }, found: "x" }
  expect bucket.ask(2, "a", :delete) == receipt
  expect bucket.ask(2, "a", :delete) == receipt
}

test "a split moves the records whose next bit is set, and a rejoin brings them back" {
  var bucket = Bucket.first()
  for number in 1..=5 { _ = bucket.ask(number, "{number}", :put("x")) }
  newest = bucket.split(one_bucket)
  expect bucket.names() == ["2", "4"] and newest.names() == ["1", "3", "5"]

  bucket.rejoin(newest, one_bucket)
  expect bucket.names() == ["1", "2", "3", "4", "5"]
}

test "a late put doesn't revive a record that was deleted in the other half" {
  var bucket = Bucket.first()
  var newest = bucket.split(one_bucket)
  _ = newest.ask(1, "1", :put("x"))
  _ = newest.ask(2, "1", :delete)
  bucket.rejoin(newest, one_bucket)
  expect bucket.ask(1, "1", :put("x")).serial == Serial { session: 1, number: 2 }
  expect bucket.records.is_empty()
}

test "a later session's first request is new, and an earlier session's last is then a repeat" {
  var bucket = Bucket.first()
  _ = bucket.ask(9, "1", :put("x"))
  var newest = bucket.split(one_bucket)
  expect newest.ask(1, "1", :delete, session: 2).found == "x"

  bucket.rejoin(newest, one_bucket)
  expect bucket.ask(9, "1", :put("x")).serial == Serial { session: 2, number: 1 }
  expect bucket.records.is_empty() and bucket.receipts.size == 1
}
