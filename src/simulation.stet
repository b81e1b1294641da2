// Runs a cluster on the simulated network: it carries the messages, keeps each node's retry timer,
// and takes nodes down and brings them back.
import ./client { Answer, Listing }
import ./cluster { Cluster, sets_timer }
import ./gauge { Capacity }
import ./key { Key }
import ./layout { Address }
import ./message { Change, Message, Node }
import ./network { Faults, Network }
import ./reaction { Progress }
import ./script { Batch, Command, Job }
import ./timers { Timers }

// How many ticks may pass with no progress.
pub const patience = 1_000_000

// What an onlooker sees.
pub type News =
  | answered(Answer)
  | scanned(Listing)
  | retired(client: Text)
  | overflowed(Address)
  | underflowed(Address)
  | handed_over(Change, List<Key>)
  | went_down(Node)
  | came_up(Node)
  | delivered(Node, Message)
  | lost(Node, Message)

// So much has failed that nothing got done for `patience` ticks, though there was work to do.
pub data Stalled {}

type LineStatus = running | finished | stalled

pub type Simulation {
  pub readonly cluster: Cluster,
  pub readonly network: Network,
  pub readonly restarts: Int = 0,
  // Messages that the network dropped or that nobody was listening for.
  pub readonly lost: Int = 0,
  // What has yet to begin under each name. All that follows a `retire` is for a new client.
  backlogs: Map<Text, Deque<Job>> = Map(),
  timers: Timers = Timers(),
  // The tick of the latest `Progress`, or of the line's start if there has been none since.
  last_progress: Int = 0,
  // What has happened at this tick, and hasn't been told yet.
  news: List<News> = [],
}
  // This is what lets the cluster's claims cover every run.
  claim every message: Message {
    if @network.carries(message) { @cluster.admits(message) }
  }

pub fn Simulation.new(capacity: Capacity, faults: Faults, seed: Int) -> Simulation {
  Simulation { cluster: Cluster(capacity), network: Network(faults, seed) }
}

// Starts a line's commands together, and runs until the line is finished. Repeats that are still on
// their way then arrive during later lines.
pub fn Simulation.run<E>(edit self, commands: [Command], tell: fn(Int, News) fails E) {
  @start_line(commands)
  loop {
    for news in @news { tell(@network.now, news) }
    @news.clear()
    match @line_status() {
      :running => @take_next_event()
      :finished => return
      :stalled => fail Stalled {}
    }
  }
}

fn Simulation.start_line(edit self, commands: [Command]) {
  @last_progress = @network.now
  for command in commands {
    match command {
      :restart(node) => @take_down(node)
      :ask(client, job) => {
        @backlogs.get_or_insert(client, Deque()).push_back(job)
        @work_through_backlog(client)
      }
    }
  }
}

fn Simulation.line_status(self) -> LineStatus {
  // With no timers, every node is up and has its answers. But a scan doesn't wait for spares, so it
  // may be complete before all its messages have arrived.
  if @timers.is_empty() and not @network.may_carry_scan() { return :finished }
  if @network.now - @last_progress <= patience { return :running }

  // If all the work is done, the reports that were never noted are left for later lines.
  if @cluster.is_settled() { :finished } else { :stalled }
}

fn Simulation.take_next_event(edit self) {
  match @network.next() else panic("an alarm was never scheduled") {
    :arrival(from, message) => @arrive(from, message)
    :alarm(node) => if @timers.is_due(node, @network.now) { @wake(node) }
  }
}

// Goes on until the client has to wait. Retiring takes no time, so that may be several jobs on.
fn Simulation.work_through_backlog(edit self, client: Str) {
  node = Node.client(client)
  while not @timers.is_down(node) and not @cluster.is_waiting(node) {
    edit backlog = @backlogs.get(client) else return
    match backlog.pop_front() else return {
      :retire => if @cluster.retire(client) { @news.push(:retired(client)) }
      :scan(filter) => @end_step(node, @cluster.begin_scan(client, filter))
      :batch(batch) => {
        (name, rest) = batch.keys.split_first()
        if rest is some(keys) {
          backlog.push_front(:batch(Batch { keys, action: batch.action }))
        }

        @end_step(node, [@cluster.begin(client, Key(name), batch.action)])
      }
    }
  }
}

fn Simulation.is_listening(self, node: Node) -> Bool {
  if node is :client(name) and not @cluster.clients.has(name) { return false }
  not @timers.is_down(node)
}

fn Simulation.arrive(edit self, from: Node, message: Message) {
  proved require @cluster.admits(message)

  node = message.recipient()
  is_listening = @is_listening(node)
  crash = if is_listening { @network.draw_crash() } else { none }
  if crash == :before_reading { @take_down(node) }
  if not is_listening or crash == :before_reading {
    @lose(from, message)
    return
  }

  @news.push(:delivered(from, message))
  reaction = @cluster.deliver(message)
  if take reaction.progress is some(progress) { @note_progress(progress) }
  if node is :server(address) {
    if reaction.has_overflowed { @news.push(:overflowed(address)) }
    if reaction.has_underflowed { @news.push(:underflowed(address)) }
  }

  if crash == :before_sending { @take_down(node) } else { @end_step(node, reaction.sent) }
  if node is :client(name) { @work_through_backlog(name) }
}

fn Simulation.note_progress(edit self, take progress: Progress) {
  @last_progress = @network.now
  match take progress {
    :answered(answer) => @news.push(:answered(answer))
    :scanned(listing) => @news.push(:scanned(listing))
    :handed_over(change, keys) => @news.push(:handed_over(change, keys))
    :partly_scanned | :report_noted => {}
  }
}

// The timer and the messages both draw from the seed, so swapping them would change its run.
fn Simulation.end_step(edit self, node: Node, sent: [Message]) {
  proved require every message in sent { @cluster.admits(message) }

  @update_retry_timer(node, sent)
  for message in sent {
    if not @network.send(node, message) { @lose(node, message) }
  }
}

fn Simulation.update_retry_timer(edit self, node: Node, sent: [Message]) {
  if not @cluster.is_waiting(node) {
    @timers.clear_retry(node)
  } else if sent.any(message => sets_timer(node, message)) {
    @timers.set_retry(node, edit @network)
  }
}

// Every loss comes through here, so that the total can't differ from the trace.
fn Simulation.lose(edit self, from: Node, message: Message) {
  @lost += 1
  @news.push(:lost(from, message))
}

fn Simulation.take_down(edit self, node: Node) {
  if @timers.is_down(node) { return }
  @timers.begin_downtime(node, edit @network)
  @restarts += 1
  @cluster.restart(node)
  @news.push(:went_down(node))
}

fn Simulation.wake(edit self, node: Node) {
  @timers.clear_retry(node)
  if @timers.end_downtime(node) { @news.push(:came_up(node)) }
  @end_step(node, @cluster.retry(node))
  if node is :client(name) { @work_through_backlog(name) }
}
