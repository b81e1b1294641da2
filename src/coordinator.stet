// The node that decides when the archive grows or shrinks. Clients never talk to it, and it never
// sees a key. All of its state is saved, so a restart loses only the messages that it misses.
part coordinator_rules

import ./gauge { Tally }
import ./layout { Address, Layout, one_bucket }
import ./message { Change, ChangeKind, Message, ToCoordinator }

pub type Coordinator {
  // The layout as it will be once `open_change` is done.
  pub readonly layout: Layout = one_bucket,
  pub readonly open_change: Change? = none,
  // The changes that the reports so far call for, and that haven't begun.
  owed: Owed = Owed {},
  // The highest totals that each server has reported.
  pub readonly heard: Map<Address, Tally> = Map(),
  pub readonly splits: Size = 0,
  pub readonly rejoins: Size = 0,
}
  claim @layout.bucket_count() == 1 + @splits - @rejoins

  // Each overflow has exactly one split, made or still owed.
  claim @splits + @owed.splits == @heard.values().sum(tally => tally.overflows)

  // Every rejoin, whether it's made or still owed, has an underflow of its own.
  claim @rejoins + @owed.rejoins <= @heard.values().sum(tally => tally.underflows)

  // What's owed leaves at least one bucket.
  claim @owed.rejoins < @layout.bucket_count() + @owed.splits

  // Changes are numbered in order, which is how a server tells a new one from a repeat.
  claim if @open_change is some(open) { open.number == @splits + @rejoins }
  claim if @open_change is some(open) { open.smaller.can_grow() and open.after() == @layout }

  // It's only idle when nothing is owed.
  claim @open_change is not none or @owed == Owed {}

data Owed { splits: Size = 0, rejoins: Size = 0 }

pub fn Coordinator.new() -> Coordinator { Coordinator {} }

pub fn Coordinator.receive(edit self, message: ToCoordinator) -> List<Message> {
  // coordinator_rules.stet defines these.
  claim hears_report(old self, message, self)
  claim ignores_old_news(old self, message, self)
  claim owes_rejoins(old self, message, self)
  claim acknowledges_report(message, result)
  claim closes_change(old self, message, self)
  claim begins_what_is_owed(old self, message, self)
  claim follows_rotation(old self, message, self)
  claim sends_order(old self, message, self, result)

  // The type's claims don't hold between these jobs, so the helpers take fields and not `self`.
  if @report_in(message) is some((address, tally)) {
    newly_heard = hear(edit @heard, address, tally)
    if newly_heard.overflows > 0 and is_taking_rejoin(@open_change, address) {
      @owed.drop_rejoins()
    }

    @owed.earn(newly_heard, @layout)
  }

  var sent = List<Message>()
  match message {
    :report(address, tally) => sent.push(:to_server(address, :noted(tally)))
    :done(change, _) => if @open_change == change { @open_change = none }
  }

  if @open_change is none and @owed.take_next() is some(kind) {
    if kind == :split { @splits += 1 } else { @rejoins += 1 }
    change = step_rotation(edit @layout, kind, number: @splits + @rejoins)
    @open_change = change
    sent.push(order_for(change))
  }

  sent
}

pub fn Coordinator.is_waiting(self) -> Bool { @open_change is not none }

pub fn Coordinator.retry(self) -> List<Message> {
  claim if @open_change is some(open) {
    result is [:to_server(address, :order(order))] and order == open and address == open.giver()
  } else {
    result.is_empty()
  }

  if @open_change is some(change) { [order_for(change)] } else { [] }
}

// The open change's `done` stands for a report from its taker.
fn Coordinator.report_in(self, message: ToCoordinator) -> (Address, Tally)? {
  match message {
    :report(address, tally) => (address, tally)
    :done(change, tally) => if @open_change == change { (change.taker(), tally) } else { none }
  }
}

// Raises a server's totals to those of its report, and returns how much each rose.
fn hear(edit heard: Map<Address, Tally>, address: Address, tally: Tally) -> Tally {
  edit totals = heard.get_or_insert(address, Tally {})
  overflows = max(tally.overflows - totals.overflows, 0)
  underflows = max(tally.underflows - totals.underflows, 0)
  totals.overflows += overflows
  totals.underflows += underflows
  Tally { overflows, underflows }
}

fn is_taking_rejoin(open_change: Change?, address: Address) -> Bool {
  open_change is some(open) and open.kind == :rejoin and open.taker() == address
}

// A rejoin that overflows will be undone, and each that's owed would only make it again. One is
// kept, in case the records have been deleted since.
fn Owed.drop_rejoins(edit self) { @rejoins = min(@rejoins, 1) }

fn Owed.earn(edit self, newly_heard: Tally, layout: Layout) {
  @splits += newly_heard.overflows
  most_rejoins = layout.bucket_count() + @splits - 1  // Bucket 0 has nothing to rejoin.
  @rejoins = min(@rejoins + newly_heard.underflows, most_rejoins)
}

// Splits go first.
fn Owed.take_next(edit self) -> ChangeKind? {
  if @splits > 0 {
    @splits -= 1
    :split
  } else if @rejoins > 0 {
    @rejoins -= 1
    :rejoin
  } else {
    none
  }
}

// Moves the layout by one bucket, and returns the change that will bring the servers into line.
fn step_rotation(edit layout: Layout, kind: ChangeKind, number: Int) -> Change {
  smaller = if kind == :split { layout } else { layout.shrunk() }
  layout = if kind == :split { smaller.grown() } else { smaller }
  Change { number, kind, smaller }
}

fn order_for(change: Change) -> Message { :to_server(change.giver(), :order(change)) }
