// Finishes every change that's owed, and returns the server that gave up records in each.
fn Coordinator.finish_changes(edit self) -> List<Int> {
  var givers = List<Int>()
  while @open_change is some(change) {
    givers.push(change.giver())
    _ = @receive(:done(change, Tally {}))
  }

  givers
}

test "the next bucket in the rotation splits, whichever one overflowed" {
  var coordinator = Coordinator()
  _ = coordinator.receive(:report(0, Tally { overflows: 5 }))
  expect coordinator.finish_changes() == [0, 0, 1, 0, 1]

  _ = coordinator.receive(:report(1, Tally { underflows: 2 }))
  expect coordinator.finish_changes() == [5, 4]
}

test "a report that's repeated during or after its split is only acknowledged" {
  tally = Tally { overflows: 1 }
  var coordinator = Coordinator()
  expect coordinator.receive(:report(0, tally)).size == 2
  expect coordinator.receive(:report(0, tally)) == [:to_server(0, :noted(tally))]
  expect coordinator.finish_changes() == [0]
  expect coordinator.receive(:report(0, tally)) == [:to_server(0, :noted(tally))]
  expect coordinator.splits == 1
}

test "a late `done` doesn't finish the change after it" {
  var coordinator = Coordinator()
  _ = coordinator.receive(:report(0, Tally { overflows: 3 }))
  first = Change { number: 1, kind: :split, smaller: one_bucket }
  expect coordinator.receive(:done(first, Tally {})).size == 1
  expect coordinator.receive(:done(first, Tally {})).is_empty()
  expect coordinator.open_change?.number == 2
}

test "underflows of the only bucket don't count against later overflows" {
  var coordinator = Coordinator()
  _ = coordinator.receive(:report(0, Tally { underflows: 3 }))
  _ = coordinator.receive(:report(0, Tally { overflows: 1, underflows: 3 }))
  expect coordinator.finish_changes() == [0]
}

test "an underflow doesn't cancel a split, but waits for it" {
  var coordinator = Coordinator()
  _ = coordinator.receive(:report(0, Tally { overflows: 3, underflows: 1 }))
  expect coordinator.finish_changes() == [0, 0, 1, 3]
}

test "a rejoin that overflows is undone once, whichever message tells of it, and tried once more" {
  var coordinator = Coordinator()
  _ = coordinator.receive(:report(0, Tally { overflows: 7 }))
  _ = coordinator.finish_changes()
  _ = coordinator.receive(:report(1, Tally { underflows: 5 }))
  rejoin = coordinator.open_change else panic("no rejoin began")

  crowded = Tally { overflows: 1 }
  if each(true, false) { _ = coordinator.receive(:report(3, crowded)) }
  _ = coordinator.receive(:done(rejoin, crowded))
  _ = coordinator.receive(:report(3, crowded))
  expect coordinator.finish_changes() == [3, 7]
}
