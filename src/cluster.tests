// Runs whole clusters against an adversary, which keeps every message that was ever sent and may
// deliver any of them at any time. Each step is checked against the plain model.
import random
import ./bucket { Bucket, Request, Serial }
import ./client { Answer, Listing }
import ./filter { Pattern }
import ./model { Model, home }

type Trial {
  cluster: Cluster,
  rng: random.Rng,
  in_flight: List<Message> = [],
  ever_sent: List<Message> = [],
  model: Model,
  // What each request found when it took effect.
  found: Map<(Text, Serial), Text?> = Map(),
  values_written: Int = 0,
  // By client.
  scans: Map<Text, ScanRecord> = Map(),
  scans_completed: Int = 0,
}

// What the model has had since a scan began.
type ScanRecord {
  // The scan asks for values that end like this.
  ending: Text,
  // The keys that have matched all along, and each record that has matched at any moment.
  must_list: Set<Key>,
  may_list: Set<(Key, Text)>,
  has_met_a_change: Bool,
}

fn Trial.new(capacity: Capacity, seed: Int) -> Trial {
  Trial { cluster: Cluster(capacity), rng: random.new(seed), model: Model(capacity) }
}

fn Trial.send(edit self, message: Message) {
  @in_flight.push(message)
  @ever_sent.push(message)
}

fn Trial.retry(edit self, node: Node) {
  for message in @cluster.retry(node) { @send(message) }
}

fn Trial.nodes(self) -> List<Node> {
  var nodes: List<Node> = [:coordinator]
  for server in @cluster.servers { nodes.push(:server(server.address)) }
  for name, _ in @cluster.clients { nodes.push(:client(name)) }
  nodes
}

// The servers' buckets, and any parcel that its taker doesn't have yet.
fn Trial.buckets(self) -> List<Bucket> {
  var buckets = @cluster.servers.filter_map(server => server.bucket)
  if @cluster.coordinator.open_change is some(change)
      and @cluster.servers[change.giver()].parcel is some(parcel)
      and @cluster.servers.get(change.taker())?.last_change != change.number {
    buckets.push(parcel)
  }

  buckets
}

// The model carries out a request the first time that a server replies to it, and never again.
fn Trial.take_effect(edit self, request: Request) {
  if @found.has((request.client, request.serial)) { return }
  expect @cluster.clients[request.client].open_request == request
  @found[(request.client, request.serial)] = @model.apply(request.key, request.action)
  for _, edit scan in @scans {
    if @model.records.get(request.key) is some(value) and value.ends_with(scan.ending) {
      scan.may_list.add((request.key, value))
    } else {
      scan.must_list.swap_remove(request.key)
    }
  }
}

fn Trial.begin_scan(edit self, client: Str, ending: Str) {
  if @cluster.is_waiting(:client(client)) { return }

  matching = @model.records.filter((_, value) => value.ends_with(ending))
  @scans[client] = ScanRecord {
    ending,
    must_list: Set.of(matching.keys()),
    may_list: Set.of(matching.into_list()),
    has_met_a_change: @cluster.coordinator.open_change is not none,
  }

  for sent in @cluster.begin_scan(client, Filter { values: Pattern("*{ending}") }) { @send(sent) }
}

fn Trial.check_listing(edit self, listing: Listing) {
  client = listing.query.client
  scan = @scans.swap_remove(client) else panic("a scan was answered twice")
  expect scan.must_list.all(key => listing.records.has(key))
  expect listing.records.all((key, value) => scan.may_list.has((key, value)))
  expect scan.has_met_a_change or @cluster.clients[client].believed == @cluster.coordinator.layout
  @scans_completed += 1
}

fn Trial.deliver(edit self, message: Message) -> Answer? {
  buckets_before = @model.buckets()
  reaction = @cluster.deliver(message)
  for sent in reaction.sent {
    @send(sent)
    if sent is :to_client(name, :reply(reply)) and not @found.has((name, reply.receipt.serial)) {
      @take_effect(@cluster.clients[name].open_request else panic("nobody asked for this reply"))
    }
  }

  if reaction.progress is some(:answered(answer)) {
    expect answer.reply.receipt.found == @found[(answer.request.client, answer.request.serial)]
  }

  if reaction.progress is some(:scanned(listing)) { @check_listing(listing) }
  if @cluster.coordinator.open_change is not none {
    for _, edit scan in @scans { scan.has_met_a_change = true }
  }

  // Only the next bucket in the rotation splits.
  buckets = @buckets()
  if buckets.size > buckets_before {
    expect message.recipient() == :server(home(buckets_before, buckets_before))
    @model.split()
  }

  // The archive never folds on past a rejoin that crowded a bucket.
  if buckets.size < buckets_before {
    expect not @model.has_folded_too_far
    @model.rejoin()
  }

  expect buckets.size == @model.buckets()

  // Every record is in one place, which is its home.
  expect buckets.sum(bucket => bucket.records.size) == @model.records.size
  expect buckets.map(bucket => Int(bucket.place.address)).sorted()
    == List.filled_by(buckets.size, address => address)
  for bucket in buckets {
    for key, value in bucket.records {
      expect @model.records.get(key) == value
      expect home(key.hash, buckets.size) == bucket.place.address
    }
  }

  // The model does its own counting, so a server that miscounts can't excuse a split or a rejoin.
  expect @cluster.servers.sum(server => server.gauge.tally.overflows) == @model.overflows
  expect @cluster.servers.sum(server => server.gauge.tally.underflows) == @model.underflows
  expect @cluster.coordinator.splits <= @model.overflows
  expect @cluster.coordinator.rejoins <= @model.underflows
  if reaction.progress is some(:answered(answer)) { answer } else { none }
}

fn Trial.begin_any_request(edit self, is_growing: Bool) {
  name = "client{@rng.below(3)}"
  if @cluster.is_waiting(:client(name)) { return }

  @values_written += 1
  action: Action = match @rng.below(8) {
    0 => :get
    1 => if is_growing { :delete } else { :put("{@values_written}") }
    else => if is_growing { :put("{@values_written}") } else { :delete }
  }

  @send(@cluster.begin(name, Key("{@rng.below(20)}"), action))

  // If a serial were used twice, the model would take the request for a repeat, as a bucket would.
  expect @cluster.clients[name].open_request is some(open) and not @found.has((name, open.serial))
}

fn Trial.retire(edit self, name: Str) {
  if @cluster.is_waiting(:client(name)) { return }

  before = @cluster
  expect @cluster.retire(name) == before.clients.has(name)
  expect @cluster.clients == before.clients.filter((other, _) => other != name)
  expect @cluster.coordinator == before.coordinator and @cluster.servers == before.servers
}

fn Trial.take_any_step(edit self, is_growing: Bool) {
  nodes = @nodes()
  node = nodes[@rng.below(nodes.size)]
  match @rng.below(20) {
    0 => @cluster.restart(node)
    1 => if not @in_flight.is_empty() { _ = @in_flight.swap_remove(@rng.below(@in_flight.size)) }
    2 => if @rng.choice(@ever_sent) is some(message) { _ = @deliver(message) }
    3 => if @rng.choice(@ever_sent.last_items(20)) is some(message) { _ = @deliver(message) }
    4..=6 => @retry(node)
    7..=9 => @begin_any_request(is_growing)
    else => if not @in_flight.is_empty() {
      _ = @deliver(@in_flight.swap_remove(@rng.below(@in_flight.size)))
    }
  }
}

// Has each node try again, and delivers all that follows. Returns the last answer.
fn Trial.retry_all(edit self) -> Answer? {
  for node in @nodes() { @retry(node) }

  var last: Answer? = none, deliveries = 0
  while not @in_flight.is_empty() {
    deliveries += 1
    expect deliveries < 10_000
    if @deliver(@in_flight.swap_remove(@rng.below(@in_flight.size))) is some(answer) {
      last = answer
    }
  }

  last
}

// With no more faults, one retry from each node finishes all work, but for a scan that met a
// change. That takes one more. Returns the last answer.
fn Trial.settle(edit self) -> Answer? {
  last = @retry_all()
  waiting = @nodes().filter(node => @cluster.is_waiting(node))
  expect waiting.all(node => node is :client(name) and @cluster.clients[name].open_scan is not none)
  expect @scans.all((_, scan) => scan.has_met_a_change)

  if not @scans.is_empty() { _ = @retry_all() }
  expect @scans.is_empty() and not @nodes().any(node => @cluster.is_waiting(node))
  expect @buckets().size == @cluster.coordinator.layout.bucket_count()
  expect not @model.has_folded_too_far
  last
}

fn Trial.ask(edit self, client: Str, name: Str, action: Action) -> Answer {
  // `settle` sends it, as it does any request that's unanswered.
  _ = @cluster.begin(client, Key(name), action)
  @settle() else panic("the request wasn't answered")
}

// Reads a record twice. The first read may be misdirected, but the second may not.
fn Trial.expect_reachable(edit self, client: Str, name: Str) {
  buckets = @buckets().size
  first = @ask(client, name, :get)
  expect first.reply.receipt.found == @model.records.get(Key(name))
  expect first.reply.path.size <= if first.believed.bucket_count() <= buckets { 3 } else { 4 }
  expect (first.reply.correction is none) == (first.reply.path.size == 1)
  expect @ask(client, name, :get).reply.path == [home(Key(name).hash, buckets)]
}

type SmallCapacity = Int where 1 <= it <= 4

test "the rules hold whatever is lost, repeated, reordered or restarted" (
  seed: Int,
  capacity: SmallCapacity,
) {
  set_time_limit(120s)
  var trial = Trial(capacity, seed)
  for is_growing in [true, false, true, false] {
    for _ in 0..500 { trial.take_any_step(is_growing) }
  }

  _ = trial.settle()
  for number in 0..20 {
    trial.expect_reachable("client{number % 3}", "{number}")
    trial.expect_reachable("newcomer{number}", "{number}")
  }
}

// Three of the scanning clients also write. The others only learn the layout from their scans.
test "scans list what they must and no more, whatever is lost, repeated, reordered or restarted" (
  seed: Int,
  capacity: SmallCapacity,
) {
  set_time_limit(120s)
  var trial = Trial(capacity, seed)

  // These stay put, and the adversary's writes make the buckets that they're in split and rejoin.
  for number in [21, 26, 39, 44] { _ = trial.ask("ann", "{number}", :put("{number}")) }
  for step in 0..3000 {
    trial.take_any_step(is_growing: step / 750 % 2 == 0)
    if trial.rng.below(40) == 0 {
      trial.begin_scan("client{trial.rng.below(5)}", ["", "", "1", "4"][trial.rng.below(4)])
    }
  }

  _ = trial.settle()
  expect trial.scans_completed > 0

  // However outdated each is by now, a scan of a quiet archive is exact, and changes no server.
  before = trial.cluster
  for number in 0..6 { trial.begin_scan("client{number}", "") }
  _ = trial.settle()
  expect trial.cluster.coordinator == before.coordinator and trial.cluster.servers == before.servers
}

// Most of these clients last for a request or two, so old messages often have a new one's number.
test "the rules hold while clients retire and others take their names" (
  seed: Int,
  capacity: SmallCapacity,
) {
  set_time_limit(120s)
  var trial = Trial(capacity, seed)
  for step in 0..2000 {
    trial.take_any_step(is_growing: step / 500 % 2 == 0)
    if trial.rng.below(8) == 0 { trial.retire("client{trial.rng.below(4)}") }
    if trial.rng.below(40) == 0 { trial.begin_scan("client{trial.rng.below(4)}", "") }
  }

  _ = trial.settle()
  expect trial.cluster.sessions > 4
  for number in 0..20 { trial.expect_reachable("client{number % 4}", "{number}") }
}

// The adversary's own keys are too few to crowd a bucket often.
test "the rules hold while the archive shrinks toward records that are bunched together" (
  seed: Int,
) {
  set_time_limit(120s)
  var trial = Trial(1, seed)
  for number in 0..10 { _ = trial.ask("ann", "{100 + 4 * number}", :put("x")) }
  for step in 0..1000 { trial.take_any_step(is_growing: step / 100 % 2 == 0) }
  _ = trial.settle()
}

test "delivering every message again, in any order, changes nothing" (seed: Int) {
  var trial = Trial(2, seed)
  for number in 0..12 { _ = trial.ask("ann", "{number}", :put("x")) }
  for number in 0..8 { _ = trial.ask("bob", "{number}", :delete) }
  before = trial.cluster.coordinator
  expect before.splits > 0 and before.rejoins > 0

  trial.in_flight = trial.ever_sent
  _ = trial.settle()
  expect trial.cluster.coordinator == before
  expect trial.model.records.map((key, _) => key.name).sorted() == ["10", "11", "8", "9"]
}

test "a client that believes in buckets that have rejoined is sent on by way of bucket 0" {
  var trial = Trial(1, 0)
  for number in 0..8 { _ = trial.ask("ann", "{number}", :put("x")) }
  expect trial.ask("bob", "7", :get).reply.path == [0, 3, 7]
  for number in 0..4 { _ = trial.ask("ann", "{number}", :delete) }

  answer = trial.ask("bob", "7", :get)
  expect answer.reply.receipt.found == "x"
  expect answer.reply.path.first_items(2) == [7, 0]
  expect trial.cluster.clients["bob"].believed.bucket_count() <= trial.buckets().size
}
