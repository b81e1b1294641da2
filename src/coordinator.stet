// The node that decides when the archive grows or shrinks. Clients never talk to it, and it never
// sees a key. All of its state is saved, so a restart loses only the messages that it misses.
import ./gauge { Tally }
import ./layout { Address, Layout, one_bucket }
import ./message { Change, Message, ToCoordinator }

pub type Coordinator {
  // The layout as it will be once `open_change` is done.
  pub readonly layout: Layout = one_bucket,
  pub readonly open_change: Change? = none,
  // How many buckets the reports so far call for.
  wanted: Int = 1,
  // The highest totals that each server has reported.
  pub readonly heard: Map<Address, Tally> = Map(),
  pub readonly splits: Size = 0,
  pub readonly rejoins: Size = 0,
}
  claim @wanted >= 1 and @layout.bucket_count() == 1 + @splits - @rejoins

  // Every split, whether it's made or still owed, has an overflow of its own.
  claim @splits + max(@wanted - @layout.bucket_count(), 0)
    <= @heard.values().sum(tally => tally.overflows)

  // Every overflow has its split, made or still owed, unless an underflow has cancelled it.
  claim @wanted + @heard.values().sum(tally => tally.underflows)
    >= 1 + @heard.values().sum(tally => tally.overflows)

  // Every rejoin, whether it's made or still owed, has an underflow of its own.
  claim @rejoins + max(@layout.bucket_count() - @wanted, 0)
    <= @heard.values().sum(tally => tally.underflows)

  // Changes are numbered in order, which is how a server tells a new one from a repeat.
  claim if @open_change is some(open) { open.number == @splits + @rejoins }
  claim if @open_change is some(open) { open.smaller.can_grow() and open.after() == @layout }

  // It's only idle when nothing is owed.
  claim @open_change is not none or @wanted == @layout.bucket_count()

pub fn Coordinator.new() -> Coordinator { Coordinator {} }

pub fn Coordinator.receive(edit self, message: ToCoordinator) -> List<Message> {
  // A report that's no newer than one that it has heard changes nothing.
  claim if message is :report(address, tally) and is_old_news(tally, (old @heard).get(address)) {
    @wanted == old @wanted and @layout == old @layout and @open_change == old @open_change
  }

  // Each new overflow earns one bucket, and each new underflow gives one up, down to the last.
  claim @wanted == match message {
    :report(address, tally) => max(old @wanted + earned(tally, (old @heard).get(address)), 1)
    :done(_) => old @wanted
  }

  // What's owed begins as soon as no other change is open, and nothing else ever does.
  spec is_free =
    (old @open_change) is none or (message is :done(done) and (old @open_change) == done)
  claim @splits
    == old @splits + if is_free and @wanted > (old @layout).bucket_count() { 1 } else { 0 }
  claim @rejoins
    == old @rejoins + if is_free and @wanted < (old @layout).bucket_count() { 1 } else { 0 }
  claim if is_free and @layout == old @layout { @open_change is none }

  // The archive never shrinks while an overflow is waiting for its split.
  claim if @rejoins != old @rejoins { @splits == @heard.values().sum(tally => tally.overflows) }

  // It remembers the highest totals that each server has reported, and no more.
  claim every server: Address {
    if message is :report(address, tally) and address == server {
      @heard.get(server) == highest(tally, (old @heard).get(server) else Tally {})
    } else {
      @heard.get(server) == (old @heard).get(server)
    }
  }

  // The layout moves by one step of the rotation at a time, and only once the last step is done.
  claim @layout == old @layout
    or (@open_change is some(change)
      and is_step(change, old @layout, @layout)
      and change.before() == old @layout
      and (old @open_change is none or (message is :done(done) and old @open_change == done)))

  claim @splits >= old @splits and @rejoins >= old @rejoins

  // A change stays open until its own `done` comes.
  claim if old @open_change is some(open) and message != :done(open) { @open_change == open }
  claim @layout != old @layout or @open_change is none or @open_change == old @open_change

  // The only order that it sends is for a step that it has just taken.
  claim every sent in result {
    if sent is :to_server(address, :order(change)) {
      @layout != old @layout and @open_change == change and address == change.giver()
    }
  }

  // It sends that order at once. Its only other message acknowledges the report that it was given.
  claim if @layout != old @layout { result.last() is some(:to_server(_, :order(_))) }
  claim if message is :report(address, tally) {
    result.first() is some(:to_server(server, :noted(noted)))
      and server == address
      and noted == tally
  }

  claim result.size
    == (if message is :report(_, _) { 1 } else { 0 }) + if @layout != old @layout { 1 } else { 0 }

  var sent = List<Message>()
  match message {
    :report(address, tally) => {
      edit heard = @heard.get_or_insert(address, Tally {})
      overflows = max(tally.overflows - heard.overflows, 0)
      underflows = max(tally.underflows - heard.underflows, 0)
      heard.overflows += overflows
      heard.underflows += underflows
      @wanted = max(@wanted + overflows - underflows, 1)  // Bucket 0 has nothing to rejoin.
      sent.push(:to_server(address, :noted(tally)))
    }
    :done(change) => if @open_change == change { @open_change = none }
  }

  if @open_change is none and @wanted != @layout.bucket_count() {
    number = @splits + @rejoins + 1
    if @wanted > @layout.bucket_count() {
      @open_change = Change { number, kind: :split, smaller: @layout }
      @layout = @layout.grown()
      @splits += 1
    } else {
      @layout = @layout.shrunk()
      @open_change = Change { number, kind: :rejoin, smaller: @layout }
      @rejoins += 1
    }

    if @unanswered() is some(order) { sent.push(order) }
  }

  sent
}

// The message to send again if no answer comes.
pub fn Coordinator.unanswered(self) -> Message? {
  claim if @open_change is some(open) {
    result is some(:to_server(address, :order(order))) and order == open and address == open.giver()
  } else {
    result is none
  }

  change = try @open_change
  :to_server(change.giver(), :order(change))
}

spec fn is_old_news(tally: Tally, heard: Tally?) -> Bool {
  heard is some(most) and tally.overflows <= most.overflows and tally.underflows <= most.underflows
}

// How many more buckets a report calls for than the server's earlier reports did.
spec fn earned(tally: Tally, heard: Tally?) -> Int {
  before = heard else Tally {}
  after = highest(tally, before)
  (after.overflows - before.overflows) - (after.underflows - before.underflows)
}

spec fn highest(a: Tally, b: Tally) -> Tally {
  Tally { overflows: max(a.overflows, b.overflows), underflows: max(a.underflows, b.underflows) }
}

// Only the next bucket in the rotation splits, and only the newest bucket rejoins.
spec fn is_step(change: Change, before: Layout, after: Layout) -> Bool {
  match change.kind {
    :split => change.smaller == before
      and after.bucket_count() == before.bucket_count() + 1
      and change.giver() == before.next
    :rejoin => change.smaller == after
      and after.bucket_count() == before.bucket_count() - 1
      and change.giver() == before.bucket_count() - 1
  }
}
