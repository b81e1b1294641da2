import printf
import ./bucket { Serial }
import ./layout { one_bucket }

// These are made of the output's own words and punctuation.
const names: List<Text> = ["a", "b", "-", "nothing", `"nothing"`, `a="x`, `a="x"`]
const values: List<Text> = ["x", `x"`, `x\`, `x\"`, `x="x`, `x" b="x`, `x\" b=\"x`]

fn Bucket.with_record(take self, name: Str, value: Str) -> Bucket {
  var bucket = self
  serial = Serial { session: 1, number: bucket.records.size + 1 }
  _ = bucket.serve(Request { client: "ann", serial, key: Key(name), action: :put(value) })
  bucket
}

// Every bucket that has at most two such records.
fn small_buckets() -> List<Bucket> {
  var buckets: List<Bucket> = [Bucket.first()]
  for name in names {
    for bucket in buckets.filter(bucket => bucket.records.size < 2) {
      for value in values { buckets.push(bucket.with_record(name, value)) }
    }
  }

  buckets
}

test "buckets with different records never look the same" {
  rows = small_buckets().map(bucket => bucket_row(bucket, one_bucket))
  expect Set.of(rows).size == rows.size
}

test "changes that move different keys never look the same" {
  change = Change { number: 1, kind: each(:split, :rejoin), smaller: one_bucket }
  parcels = Set.of(small_buckets().map(bucket => bucket.records.keys())).keys()
  expect Set.of(parcels.map(keys => handover_line(change, keys))).size == parcels.size
}

test "every character is shown, and can be read back from between its quotes" {
  set_time_limit(120s)
  for first in 0..0x11_0000 by 0x100 {
    var text = ""
    for code in first..first + 0x100 {
      if Char.of(u32(code)) is some(char) { text.push_char(char) }
    }

    shown = quoted(text)
    expect json.decode<Text>(shown) == text
    expect printf.replace_control_chars(shown) == shown
    expect unicode.format_table([[shown]], []) == shown + "\n"
  }
}

test "only a character that's unsafe to show is escaped, and has its key quoted" {
  expect quoted("é\t\u{7f}\u{85}\u{61c}\u{2028}😀") == `"é\t\u007f\u0085\u061c\u2028😀"`
  expect key_name(Key("k\u{200e}")) == `"k\u200e"`
  expect key_name(Key(`é\u200e`)) == `é\u200e`
}

test "clients keep their order when one retires, and a new one with its name comes last" {
  var cluster = Cluster(4)
  for reply in cluster.deliver(cluster.begin("dan", Key("1"), :get)).sent {
    _ = cluster.deliver(reply)
  }

  for name in ["cat", "ann", "eve"] { _ = cluster.begin(name, Key("1"), :get) }
  expect cluster.retire("dan") and not cluster.retire("dan")
  _ = cluster.begin("dan", Key("1"), :get)
  expect state(cluster).lines().last_items(5).map(row => "{row.cut(' ').0}")
    == ["client", "cat", "ann", "eve", "dan"]
}
