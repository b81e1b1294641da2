// Finishes every change that's owed, and returns the server that gave up records in each.
fn Coordinator.finish_changes(edit self) -> List<Int> {
  var givers = List<Int>()
  while @open_change is some(change) {
    givers.push(change.giver())
    _ = @receive(:done(change))
  }

  givers
}

test "the next bucket in the rotation splits, whichever one overflowed" {
  var coordinator = Coordinator()
  _ = coordinator.receive(:report(0, Tally { overflows: 5 }))
  expect coordinator.finish_changes() == [0, 0, 1, 0, 1]

  _ = coordinator.receive(:report(1, Tally { underflows: 2 }))
  expect coordinator.finish_changes() == [5, 4]
}

test "a report that's repeated during or after its split is only acknowledged" {
  tally = Tally { overflows: 1 }
  var coordinator = Coordinator()
  expect coordinator.receive(:report(0, tally)).size == 2
  expect coordinator.receive(:report(0, tally)) == [:to_server(0, :noted(tally))]
  expect coordinator.finish_changes() == [0]
  expect coordinator.receive(:report(0, tally)) == [:to_server(0, :noted(tally))]
  expect coordinator.splits == 1
}

test "a late `done` doesn't finish the change after it" {
  var coordinator = Coordinator()
  _ = coordinator.receive(:report(0, Tally { overflows: 3 }))
  first = Change { number: 1, kind: :split, smaller: one_bucket }
  expect coordinator.receive(:done(first)).size == 1
  expect coordinator.receive(:done(first)).is_empty()
  expect coordinator.open_change?.number == 2
}

test "underflows of the only bucket don't count against later overflows" {
  var coordinator = Coordinator()
  _ = coordinator.receive(:report(0, Tally { underflows: 3 }))
  _ = coordinator.receive(:report(0, Tally { overflows: 1, underflows: 3 }))
  expect coordinator.finish_changes() == [0]
}
