// The node that decides when the archive grows or shrinks. Clients never talk to it, and it never
// sees a key. All of its state is saved, so a restart loses only the messages that it misses.
import ./gauge { Tally }
import ./layout { Address, Layout, one_bucket }
import ./message { Change, Message, ToCoordinator }

pub type Coordinator {
  // The layout as it will be once `open_change` is done.
  pub readonly layout: Layout = one_bucket,
  pub readonly open_change: Change? = none,
  // The changes that the reports so far call for, and that haven't begun.
  owed: Owed = Owed {},
  // The highest totals that each server has reported.
  pub readonly heard: Map<Address, Tally> = Map(),
  pub readonly splits: Size = 0,
  pub readonly rejoins: Size = 0,
}
  claim @layout.bucket_count() == 1 + @splits - @rejoins

  // Each overflow has exactly one split, made or still owed.
  claim @splits + @owed.splits == @heard.values().sum(tally => tally.overflows)

  // Every rejoin, whether it's made or still owed, has an underflow of its own.
  claim @rejoins + @owed.rejoins <= @heard.values().sum(tally => tally.underflows)

  // What's owed leaves at least one bucket.
  claim @owed.rejoins < @layout.bucket_count() + @owed.splits

  // Changes are numbered in order, which is how a server tells a new one from a repeat.
  claim if @open_change is some(open) { open.number == @splits + @rejoins }
  claim if @open_change is some(open) { open.smaller.can_grow() and open.after() == @layout }

  // It's only idle when nothing is owed.
  claim @open_change is not none or @owed == Owed {}

data Owed { splits: Size = 0, rejoins: Size = 0 }

pub fn Coordinator.new() -> Coordinator { Coordinator {} }

pub fn Coordinator.receive(edit self, message: ToCoordinator) -> List<Message> {
  spec report = (old self).report_in(message)

  // A report that's no newer than one that it has heard changes nothing.
  claim if message is :report(address, tally) and is_old_news(tally, (old @heard).get(address)) {
    @owed == old @owed and @layout == old @layout and @open_change == old @open_change
  }

  // Each new underflow earns one rejoin, down to the last bucket. Those that were owed already
  // stay owed, unless the open rejoin's taker has overflowed.
  claim @rejoins + @owed.rejoins - old @rejoins
    == if report is some((address, tally)) {
      min(rejoins_due(old self, address, tally), @splits + @owed.splits - old @rejoins)
    } else {
      old @owed.rejoins
    }

  // What's owed begins once no other change is open, and nothing else ever does.
  spec is_free =
    (old @open_change) is none or (message is :done(done, _) and (old @open_change) == done)
  claim @splits + @rejoins
    == old @splits + old @rejoins + if is_free and @open_change is not none { 1 } else { 0 }
  claim if is_free and @layout == old @layout { @open_change is none }

  // The archive never shrinks while an overflow is waiting for its split.
  claim if @rejoins != old @rejoins { @splits == @heard.values().sum(tally => tally.overflows) }

  // It hears each report. By the end of a change, it has heard what that did to the taker.
  claim match message {
    :report(address, tally) => is_old_news(tally, @heard.get(address))
    :done(change, tally) =>
      old @open_change != change or is_old_news(tally, @heard.get(change.taker()))
  }

  // It remembers the highest totals that each server has reported, and no more.
  claim every server: Address {
    if report is some((address, tally)) and address == server {
      @heard.get(server) == highest(tally, (old @heard).get(server) else Tally {})
    } else {
      @heard.get(server) == (old @heard).get(server)
    }
  }

  // The layout moves by one step of the rotation at a time, and only once the last step is done.
  claim @layout == old @layout
    or (@open_change is some(change)
      and is_step(change, old @layout, @layout)
      and change.before() == old @layout
      and is_free)

  claim @splits >= old @splits and @rejoins >= old @rejoins

  // A change stays open until its own `done` comes.
  claim is_free or @open_change == old @open_change
  claim @layout != old @layout or @open_change is none or @open_change == old @open_change

  // The only order that it sends is for a step that it has just taken.
  claim every sent in result {
    if sent is :to_server(address, :order(change)) {
      @layout != old @layout and @open_change == change and address == change.giver()
    }
  }

  // It sends that order at once. Its only other message acknowledges the report that it was given.
  claim if @layout != old @layout { result.last() is some(:to_server(_, :order(_))) }
  claim if message is :report(address, tally) {
    result.first() is some(:to_server(server, :noted(noted)))
      and server == address
      and noted == tally
  }

  claim result.size
    == (if message is :report(_, _) { 1 } else { 0 }) + if @layout != old @layout { 1 } else { 0 }

  if @report_in(message) is some((address, tally)) {
    is_rejoining = @open_change is some(open) and open.kind == :rejoin and open.taker() == address
    edit heard = @heard.get_or_insert(address, Tally {})
    overflows = max(tally.overflows - heard.overflows, 0)
    underflows = max(tally.underflows - heard.underflows, 0)
    heard.overflows += overflows
    heard.underflows += underflows

    // This rejoin will be undone, and each that's owed would only make it again. One is kept, in
    // case the records have been deleted since.
    if is_rejoining and overflows > 0 { @owed.rejoins = min(@owed.rejoins, 1) }

    @owed.splits += overflows
    most_rejoins = @layout.bucket_count() + @owed.splits - 1  // Bucket 0 has nothing to rejoin.
    @owed.rejoins = min(@owed.rejoins + underflows, most_rejoins)
  }

  var sent = List<Message>()
  match message {
    :report(address, tally) => sent.push(:to_server(address, :noted(tally)))
    :done(change, _) => if @open_change == change { @open_change = none }
  }

  if @open_change is none and @owed != Owed {} {
    number = @splits + @rejoins + 1
    if @owed.splits > 0 {
      @open_change = Change { number, kind: :split, smaller: @layout }
      @layout = @layout.grown()
      @owed.splits -= 1
      @splits += 1
    } else {
      @layout = @layout.shrunk()
      @open_change = Change { number, kind: :rejoin, smaller: @layout }
      @owed.rejoins -= 1
      @rejoins += 1
    }

    if @open_change is some(change) { sent.push(order_for(change)) }
  }

  sent
}

// The open change's `done` stands for a report from its taker.
fn Coordinator.report_in(self, message: ToCoordinator) -> (Address, Tally)? {
  match message {
    :report(address, tally) => (address, tally)
    :done(change, tally) => if @open_change == change { (change.taker(), tally) } else { none }
  }
}

pub fn Coordinator.is_waiting(self) -> Bool { @open_change is not none }

pub fn Coordinator.retry(self) -> List<Message> {
  claim if @open_change is some(open) {
    result is [:to_server(address, :order(order))] and order == open and address == open.giver()
  } else {
    result.is_empty()
  }

  if @open_change is some(change) { [order_for(change)] } else { [] }
}

fn order_for(change: Change) -> Message { :to_server(change.giver(), :order(change)) }

spec fn is_old_news(tally: Tally, heard: Tally?) -> Bool {
  heard is some(most) and tally.overflows <= most.overflows and tally.underflows <= most.underflows
}

// How many rejoins are due after a report, if there are buckets enough.
spec fn rejoins_due(before: Coordinator, address: Address, tally: Tally) -> Int {
  heard = before.heard.get(address) else Tally {}
  has_folded_too_far = tally.overflows > heard.overflows
    and before.open_change is some(open)
    and open.kind == :rejoin
    and address == before.layout.next
  still_owed = if has_folded_too_far { min(before.owed.rejoins, 1) } else { before.owed.rejoins }
  still_owed + highest(tally, heard).underflows - heard.underflows
}

spec fn highest(a: Tally, b: Tally) -> Tally {
  Tally { overflows: max(a.overflows, b.overflows), underflows: max(a.underflows, b.underflows) }
}

// Only the next bucket in the rotation splits, and only the newest bucket rejoins.
spec fn is_step(change: Change, before: Layout, after: Layout) -> Bool {
  match change.kind {
    :split => change.smaller == before
      and after.bucket_count() == before.bucket_count() + 1
      and change.giver() == before.next
    :rejoin => change.smaller == after
      and after.bucket_count() == before.bucket_count() - 1
      and change.giver() == before.bucket_count() - 1
  }
}
