// What the coordinator has to do with each message, job by job. `Coordinator.receive` claims these.
// In each, `before` and `after` are the coordinator's states, and `sent` is what it sends.
part of coordinator

spec fn hears_report(before: Coordinator, message: ToCoordinator, after: Coordinator) -> Bool {
  // By the end of a change, it has heard what that did to the taker.
  has_heard = match message {
    :report(address, tally) => is_old_news(tally, after.heard.get(address))
    :done(change, tally) =>
      before.open_change != change or is_old_news(tally, after.heard.get(change.taker()))
  }

  // It remembers the highest totals that each server has reported, and no more.
  has_heard and every server: Address {
    if before.report_in(message) is some((address, tally)) and address == server {
      after.heard.get(server) == highest(tally, before.heard.get(server) else Tally {})
    } else {
      after.heard.get(server) == before.heard.get(server)
    }
  }
}

// A report that's no newer than one that it has heard changes nothing.
spec fn ignores_old_news(before: Coordinator, message: ToCoordinator, after: Coordinator) -> Bool {
  :report(address, tally) = message else return true
  if not is_old_news(tally, before.heard.get(address)) { return true }
  after.owed == before.owed
    and after.layout == before.layout
    and after.open_change == before.open_change
}

spec fn is_old_news(tally: Tally, heard: Tally?) -> Bool {
  heard is some(most) and tally.overflows <= most.overflows and tally.underflows <= most.underflows
}

spec fn highest(a: Tally, b: Tally) -> Tally {
  Tally { overflows: max(a.overflows, b.overflows), underflows: max(a.underflows, b.underflows) }
}

// Each new underflow earns one rejoin, down to the last bucket. The splits that overflows earn are
// in the claims on the type.
spec fn owes_rejoins(before: Coordinator, message: ToCoordinator, after: Coordinator) -> Bool {
  after.rejoins + after.owed.rejoins - before.rejoins
    == if before.report_in(message) is some((address, tally)) {
      min(rejoins_due(before, address, tally), after.splits + after.owed.splits - before.rejoins)
    } else {
      before.owed.rejoins
    }
}

// How many rejoins are due after a report, if there are buckets enough. Those that were owed
// already stay owed, unless the open rejoin's taker has overflowed.
spec fn rejoins_due(before: Coordinator, address: Address, tally: Tally) -> Int {
  heard = before.heard.get(address) else Tally {}
  has_folded_too_far = tally.overflows > heard.overflows
    and before.open_change is some(open)
    and open.kind == :rejoin
    and address == before.layout.next
  still_owed = if has_folded_too_far { min(before.owed.rejoins, 1) } else { before.owed.rejoins }
  still_owed + highest(tally, heard).underflows - heard.underflows
}

spec fn acknowledges_report(message: ToCoordinator, sent: [Message]) -> Bool {
  :report(address, tally) = message else return true
  sent.first() is some(:to_server(server, :noted(noted))) and server == address and noted == tally
}

// A change stays open until its own `done` comes. Then none is open, unless the layout moves on.
spec fn closes_change(before: Coordinator, message: ToCoordinator, after: Coordinator) -> Bool {
  if is_free(before, message) {
    after.open_change is none or after.layout != before.layout
  } else {
    after.open_change == before.open_change
  }
}

// Whether the message leaves it free to begin a change.
spec fn is_free(before: Coordinator, message: ToCoordinator) -> Bool {
  before.open_change is none or (message is :done(done, _) and before.open_change == done)
}

// What's owed begins once no other change is open, and nothing else ever does.
spec fn begins_what_is_owed(
  before: Coordinator,
  message: ToCoordinator,
  after: Coordinator,
) -> Bool {
  begun = if is_free(before, message) and after.open_change is not none { 1 } else { 0 }
  after.splits + after.rejoins == before.splits + before.rejoins + begun
    and after.splits >= before.splits
    and after.rejoins >= before.rejoins
    // The archive never shrinks while an overflow is waiting for its split.
    and (after.rejoins == before.rejoins
      or after.splits == after.heard.values().sum(tally => tally.overflows))
}

// The layout moves by one step of the rotation at a time, and only once the last step is done.
spec fn follows_rotation(before: Coordinator, message: ToCoordinator, after: Coordinator) -> Bool {
  after.layout == before.layout
    or (after.open_change is some(change)
      and is_step(change, before.layout, after.layout)
      and change.before() == before.layout
      and is_free(before, message))
}

// Only the next bucket in the rotation splits, and only the newest bucket rejoins.
spec fn is_step(change: Change, before: Layout, after: Layout) -> Bool {
  match change.kind {
    :split => change.smaller == before
      and after.bucket_count() == before.bucket_count() + 1
      and change.giver() == before.next
    :rejoin => change.smaller == after
      and after.bucket_count() == before.bucket_count() - 1
      and change.giver() == before.bucket_count() - 1
  }
}

// It sends the order for a step as soon as it takes it. It sends no other order, and no other
// message but a report's acknowledgement.
spec fn sends_order(
  before: Coordinator,
  message: ToCoordinator,
  after: Coordinator,
  sent: [Message],
) -> Bool {
  has_moved = after.layout != before.layout
  sent.size == (if message is :report(_, _) { 1 } else { 0 }) + (if has_moved { 1 } else { 0 })
    and (not has_moved or sent.last() is some(:to_server(_, :order(_))))
    and every outgoing in sent {
      if outgoing is :to_server(address, :order(change)) {
        has_moved and after.open_change == change and address == change.giver()
      }
    }
}
