import ./layout { one_bucket }

// These are made of the output's own words and punctuation.
const names: List<Text> = ["a", "b", "-", "nothing", `"nothing"`, `a="x`, `a="x"`]
const values: List<Text> = ["x", `x"`, `x\`, `x\"`, `x="x`, `x" b="x`, `x\" b=\"x`]

fn Bucket.with_record(take self, name: Str, value: Str) -> Bucket {
  var bucket = self
  serial = bucket.records.size + 1
  _ = bucket.serve(Request { client: "ann", serial, key: Key(name), action: :put(value) })
  bucket
}

// Every bucket that has at most two such records.
fn small_buckets() -> List<Bucket> {
  var buckets: List<Bucket> = [Bucket.first()]
  for name in names {
    for bucket in buckets.filter(bucket => bucket.records.size < 2) {
      for value in values { buckets.push(bucket.with_record(name, value)) }
    }
  }

  buckets
}

test "buckets with different records never look the same" {
  rows = small_buckets().map(bucket => bucket_row(bucket, one_bucket))
  expect Set.of(rows).size == rows.size
}

test "changes that move different keys never look the same" {
  change = Change { number: 1, kind: each(:split, :rejoin), smaller: one_bucket }
  parcels = Set.of(small_buckets().map(bucket => bucket.records.keys())).keys()
  expect Set.of(parcels.map(keys => handover_line(change, keys))).size == parcels.size
}
