// Runs a cluster on the simulated network: it carries the messages, keeps each node's retry timer,
// and takes nodes down and brings them back.
import ./client { Answer, Listing }
import ./cluster { Cluster, sets_timer }
import ./gauge { Capacity }
import ./key { Key }
import ./layout { Address }
import ./message { Change, Message, Node }
import ./network { Faults, Network, longest_delay }
import ./reaction { Reaction }
import ./script { Batch, Command, Job }
import ./timers { Timers }

// How many ticks may pass with no progress.
pub const patience = 1_000_000

// What an onlooker sees.
pub type News =
  | answered(Answer)
  | scanned(Listing)
  | retired(client: Text)
  | overflowed(Address)
  | underflowed(Address)
  | handed_over(Change, List<Key>)
  | went_down(Node)
  | came_up(Node)
  | delivered(Node, Message)
  | lost(Node, Message)

// So much has failed that nothing got done for `patience` ticks, though there was work to do.
pub data Stalled {}

pub type Simulation {
  pub readonly cluster: Cluster,
  pub readonly network: Network,
  pub readonly restarts: Int = 0,
  // Messages that the network dropped or that nobody was listening for. They're counted as the news
  // is told, so that the total can't differ from the trace.
  pub readonly lost: Int = 0,
  // What has yet to begin under each name. All that follows a `retire` is for a new client.
  backlogs: Map<Text, Deque<Job>> = Map(),
  timers: Timers = Timers(),
  last_progress: Int = 0,
  // A scan doesn't wait for spares, so it may be complete before all its messages have arrived.
  scan_messages_due: Int = 0,
  news: List<News> = [],
}
  // This is what lets the cluster's claims cover every run.
  claim every message: Message {
    if @network.carries(message) { @cluster.admits(message) }
  }

pub fn Simulation.new(capacity: Capacity, faults: Faults, seed: Int) -> Simulation {
  Simulation { cluster: Cluster(capacity), network: Network(faults, seed) }
}

// Starts the commands together, and runs until every node is up and has its answers. Repeats that
// are still on their way then arrive during later commands. If patience runs out when all the work
// is done, the reports that were never noted are left for later too.
pub fn Simulation.run<E>(edit self, commands: [Command], tell: fn(Int, News) fails E) {
  for command in commands {
    match command {
      :restart(node) => @take_down(node)
      :ask(client, job) => {
        @backlogs.get_or_insert(client, Deque()).push_back(job)
        @work_through_backlog(client)
      }
    }
  }

  @last_progress = @network.now
  loop {
    for news in @news {
      if news is :lost(_, _) { @lost += 1 }
      tell(@network.now, news)
    }

    @news.clear()
    if @timers.is_empty() and not @network.has_event_by(@scan_messages_due) { return }
    if @network.now - @last_progress > patience {
      if @cluster.is_settled() { return }
      fail Stalled {}
    }

    match @network.next() else panic("an alarm was never scheduled") {
      :arrival(from, message) => @arrive(from, message)
      :alarm(node) => if @timers.is_due(node, @network.now) { @wake(node) }
    }
  }
}

// Goes on until the client has to wait. Retiring takes no time, so that may be several jobs on.
fn Simulation.work_through_backlog(edit self, client: Str) {
  node = Node.client(client)
  while not @timers.is_down(node) and not @cluster.is_waiting(node) {
    edit backlog = @backlogs.get(client) else return
    match backlog.pop_front() else return {
      :retire => if @cluster.retire(client) { @news.push(:retired(client)) }
      :scan(filter) => @send(node, @cluster.begin_scan(client, filter))
      :batch(batch) => {
        (name, rest) = batch.keys.split_first()
        if rest is some(keys) {
          backlog.push_front(:batch(Batch { keys, action: batch.action }))
        }

        @send(node, [@cluster.begin(client, Key(name), batch.action)])
      }
    }
  }
}

fn Simulation.is_listening(self, node: Node) -> Bool {
  if node is :client(name) and not @cluster.clients.has(name) { return false }
  not @timers.is_down(node)
}

fn Simulation.arrive(edit self, from: Node, message: Message) {
  proved require @cluster.admits(message)

  node = message.recipient()
  is_listening = @is_listening(node)
  crash = if is_listening { @network.draw_crash() } else { none }
  if crash == :before_reading { @take_down(node) }
  if not is_listening or crash == :before_reading {
    @news.push(:lost(from, message))
    return
  }

  @news.push(:delivered(from, message))
  reaction = @cluster.deliver(message)
  if reaction.progress is not none { @last_progress = @network.now }
  @add_news_of(node, reaction)

  if crash == :before_sending { @take_down(node) } else { @send(node, reaction.sent) }
  if node is :client(name) { @work_through_backlog(name) }
}

fn Simulation.add_news_of(edit self, node: Node, reaction: Reaction) {
  match reaction.progress {
    some(:answered(answer)) => @news.push(:answered(answer))
    some(:scanned(listing)) => @news.push(:scanned(listing))
    some(:handed_over(change, keys)) => @news.push(:handed_over(change, keys))
    some(:partly_scanned | :report_noted) | none => {}
  }

  :server(address) = node else return
  if reaction.has_overflowed { @news.push(:overflowed(address)) }
  if reaction.has_underflowed { @news.push(:underflowed(address)) }
}

// Sends what a node has to say, and sets or clears its retry timer.
fn Simulation.send(edit self, from: Node, messages: [Message]) {
  proved require every message in messages { @cluster.admits(message) }

  if not @cluster.is_waiting(from) {
    @timers.clear_retry(from)
  } else if messages.any(message => sets_timer(from, message)) {
    @timers.set_retry(from, edit @network)
  }

  for message in messages {
    if message is :to_server(_, :search(_)) | :to_client(_, :matches(_)) {
      @scan_messages_due = @network.now + longest_delay
    }

    if not @network.send(from, message) { @news.push(:lost(from, message)) }
  }
}

fn Simulation.take_down(edit self, node: Node) {
  if @timers.is_down(node) { return }
  @timers.begin_downtime(node, edit @network)
  @restarts += 1
  @cluster.restart(node)
  @news.push(:went_down(node))
}

fn Simulation.wake(edit self, node: Node) {
  @timers.clear_retry(node)
  if @timers.end_downtime(node) { @news.push(:came_up(node)) }
  @send(node, @cluster.retry(node))
  if node is :client(name) { @work_through_backlog(name) }
}
