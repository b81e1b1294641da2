test "buckets split in a fixed rotation, and rejoin in the opposite order" {
  var layout = one_bucket, splitting = List<Int>()
  for _ in 0..9 {
    splitting.push(layout.next)
    expect layout.grown().shrunk() == layout
    layout = layout.grown()
  }

  expect splitting == [0, 0, 1, 0, 1, 2, 3, 0, 1]
  expect layout == Layout { level: 3, next: 2 }
}

test "buckets that have split use one more bit" {
  layout = Layout { level: 2, next: 1 }
  expect List.filled_by(9, hash => Int(layout.address_of(hash))) == [0, 1, 2, 3, 4, 1, 2, 3, 0]
  expect List.filled_by(5, address => Int(layout.place_of(address).level)) == [3, 2, 2, 2, 3]
}
