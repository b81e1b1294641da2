test "a bucket overflows once for each bucket's worth of records" {
  var gauge = Gauge(4), overflows = List<Int>()
  for records in 1..=9 {
    gauge.note_insert(records)
    overflows.push(gauge.tally.overflows)
  }

  expect overflows == [0, 0, 0, 0, 1, 1, 1, 1, 2]
}

test "hovering at a limit is counted once" {
  var gauge = Gauge(4)
  for _ in 0..3 {
    gauge.note_insert(5)
    gauge.note_delete(4)
  }

  for _ in 0..3 {
    gauge.note_delete(1)
    gauge.note_insert(2)
  }

  expect gauge.tally == Tally { overflows: 1, underflows: 1 }
}

test "a bucket that has refilled can underflow again" {
  var gauge = Gauge(4)
  gauge.note_delete(1)
  gauge.note_insert(3)
  gauge.note_delete(1)
  expect gauge.tally.underflows == 2
}

test "a thin bucket underflows after a rejoin, but not after a split" {
  var gauge = Gauge(4)
  gauge.note_split(0)
  expect gauge.tally == Tally {} and gauge.room == 4
  gauge.note_rejoin(1)
  expect gauge.tally == Tally { underflows: 1 }
  gauge.note_rejoin(6)
  expect gauge.tally == Tally { underflows: 1 } and gauge.room == 8
}

test "a rejoin overflows if it leaves more than two buckets' worth" {
  var gauge = Gauge(4)
  gauge.note_rejoin(8)
  expect gauge.tally == Tally {}
  gauge.note_rejoin(9)
  expect gauge.tally == Tally { overflows: 1 }
}

test "a rejoin of four records doesn't overflow, however small the capacity" {
  var gauge = Gauge(1)
  gauge.note_rejoin(4)
  expect gauge.tally == Tally {}
  gauge.note_rejoin(5)
  expect gauge.tally == Tally { overflows: 1 }
}
