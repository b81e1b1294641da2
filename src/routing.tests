test "a request goes by way of the older bucket, in case the newer one doesn't exist" {
  expect next_stop(Place { address: 0, level: 3 }, 7) == 3
  expect next_stop(Place { address: 3, level: 3 }, 7) == 7
  expect next_stop(Place { address: 3, level: 2 }, 7) == 3
}

test "a spare sends everything to bucket 0" { expect next_stop(none, 7) == 0 }

test "both halves of a split imply the layout that it made" {
  expect implied_layout(Place { address: 1, level: 3 }) == Layout { level: 2, next: 2 }
  expect implied_layout(Place { address: 5, level: 3 }) == Layout { level: 2, next: 2 }
  expect implied_layout(Place { address: 3, level: 3 }) == Layout { level: 3, next: 0 }
}

test "a correction keeps the most that any bucket on the path knew" {
  six_buckets = Layout { level: 2, next: 2 }
  expect corrected(one_bucket, Place { address: 5, level: 3 }) == six_buckets
  expect corrected(six_buckets, Place { address: 3, level: 2 }) == six_buckets
}

test "the last buckets of the largest layout can still correct a client" {
  largest = Layout { level: 31, next: (1 << 31) - 1 }
  expect corrected(one_bucket, largest.place_of(largest.bucket_count() - 1)) == largest
  expect corrected(one_bucket, largest.place_of(largest.next)) == Layout { level: 31, next: 0 }
}
