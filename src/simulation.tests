// After the helpers, the subjects are growing and shrinking, many clients at once, losses and
// restarts, giving up, the cost of large values, scans, and retiring.
import random
import sim
import ./bucket { Action }
import ./model { Model }

// Runs one line of a script, and tells the news as it happens.
fn Simulation.watch(edit self, line: Str, tell: fn(Int, News)) {
  some(:commands(commands)) = script.parse_line(line) else panic("that line has no commands")
  @run(commands, tell)
}

// Runs one line of a script, and returns the news.
fn Simulation.play(edit self, line: Str) -> List<News> {
  var seen = List<News>()
  @watch(line, (_, news) => seen.push(news))
  seen
}

// What each request on the line found, in the order that they were answered.
fn Simulation.found_by(edit self, line: Str) -> List<Text> {
  @play(line).filter_map(news => {
    :answered(answer) = news else return none
    answer.reply.receipt.found else "nothing"
  })
}

// What a line with one scan found, and what that took.
data Scanned { listing: Listing, ticks: Int, messages: Int, news: List<News> }

fn Simulation.scan(edit self, line: Str) -> Scanned {
  (began, sent) = (@network.now, @network.sent)
  news = @play(line)
  some(:scanned(listing)) = news.first_where(it => it is :scanned(_)) else panic("no scan ended")
  Scanned { listing, ticks: @network.now - began, messages: @network.sent - sent, news }
}

// Lets every late repeat arrive, and returns the news. A repeat takes up to 500 ticks, and may lead
// to more messages, so this waits until nothing has been sent for that long.
fn Simulation.wait_for_repeats(edit self) -> List<News> {
  var seen = List<News>(), quiet_since = @network.now
  while @network.now - quiet_since <= 500 {
    sent = @network.sent
    seen += @play("restart server 9999")  // Nothing goes to this spare, so it only passes the time.
    if @network.sent > sent { quiet_since = @network.now }
  }

  seen
}

fn Simulation.buckets(self) -> Int { @cluster.coordinator.layout.bucket_count() }

fn Simulation.overflows(self) -> Int {
  @cluster.servers.sum(server => server.gauge.tally.overflows)
}

type Chance = Int where 0 <= it <= 30

// ---- Growing and shrinking ----

test "an idle client finds every record, through growth and shrinkage, whatever fails" (
  seed: Int,
  lose: Chance,
  repeat: Chance,
  crash: Chance,
) {
  var simulation = Simulation(2, Faults { lose, repeat, crash }, seed)
  expect simulation.found_by(`put ann a{1..20} x; put bob b{1..20} y`) == List.filled(40, "nothing")
  expect simulation.found_by(`get eve a{1..20}`) == List.filled(20, "x")

  // Each overflow has had one split, however often it was reported.
  expect simulation.cluster.coordinator.splits == simulation.overflows()

  _ = simulation.play(`delete ann b{1..20}; delete bob a{1..17}`)
  expect simulation.cluster.coordinator.rejoins > 0
  expect simulation.found_by(`get eve a{16..20}`) == ["nothing", "nothing", "x", "x", "x"]
  expect simulation.found_by(`get eve b{1..20}`) == List.filled(20, "nothing")
}

type SmallCapacity = Int where 1 <= it <= 5

// With one request to a line, nothing depends on timing, so the model can predict every count.
test "no fault adds a split or a rejoin, or leaves one out" (
  seed: Int,
  capacity: SmallCapacity,
  chance: Chance,
) {
  faults = Faults { lose: chance, repeat: 2 * chance, crash: chance }
  var simulation = Simulation(capacity, faults, seed), model = Model(capacity)
  var rng = random.new(seed)
  for step in 0..240 {
    // Puts and deletes take turns to prevail.
    is_put = (rng.below(8) > 0) == (step / 60 % 2 == 0)
    name = "{rng.below(32)}"
    line = if is_put { "put ann {name} v{step}" } else { "delete bob {name}" }
    action: Action = if is_put { :put("v{step}") } else { :delete }
    expect simulation.found_by(line) == [model.apply_and_settle(Key(name), action) else "nothing"]
    expect simulation.cluster.coordinator.splits == model.splits
    expect simulation.cluster.coordinator.rejoins == model.rejoins
  }
}

test "deletes that outrun the rejoins don't fold the archive too far" {
  var simulation = Simulation(1, Faults {}, 1)
  _ = simulation.play(`put ann k{1..2000} x`)
  _ = simulation.play(`delete ann k{1..900}; delete bob k{901..1800}`)
  expect 50 <= simulation.buckets() <= 400
}

// Keys that end in 0 leave every odd bucket empty, so thin rejoins alternate with crowded ones.
test "a few keys that come and go don't fold a full archive" {
  var simulation = Simulation(1, Faults {}, 1)
  _ = simulation.play(`put ann {1..200}0 x`)
  round = [1, 3, 5, 7].map(key => "put client{key} {key} x; delete client{key} {key}").join("; ")
  _ = simulation.play(List.filled(200, round).join("; "))
  expect simulation.buckets() >= 100
}

// ---- Many clients at once ----

test "clients that write one key at the same time each replace a different value" (seed: Int) {
  var simulation = Simulation(1, Faults { lose: 20, repeat: 50, crash: 5 }, seed)
  found = simulation.found_by("put ann 7 a; put bob 7 b; put cat 7 c; put dan 7 d")
  last = simulation.found_by("get eve 7")
  expect (found + last).sorted() == ["a", "b", "c", "d", "nothing"]
}

type CrowdSize = Int where 1 <= it <= 400
type Errand = put | get | delete | scan | restart_and_put

fn errand_line(errand: Errand, number: Int) -> Text {
  match errand {
    :put => "put c{number} new{number} x"
    :get => "get c{number} k1"
    :delete => "delete c{number} k{number}"
    :scan => "scan c{number} k1"
    :restart_and_put => "restart client c{number}; put c{number} new{number} x"
  }
}

// The messages that it takes to do all that the lines say, in an archive that starts small.
fn messages_for(lines: [Text], faults: Faults, seed: Int) -> Int {
  var simulation = Simulation(4, faults, seed), answers = 0
  _ = simulation.play(`put ann k{1..8} x`)
  for line in lines {
    answers += simulation.play(line).count(news => news is :answered(_) | :scanned(_))
  }

  expect answers == simulation.cluster.clients.size - 1
  expect simulation.cluster.coordinator.splits == simulation.overflows()
  simulation.network.sent
}

test "a crowd finishes, and costs at most a few times what its clients do in turn" (
  seed: Int,
  size: CrowdSize,
  errands: [Errand; 2],
  lose: Chance,
  repeat: Chance,
  crash: Chance,
) {
  set_time_limit(120s)
  faults = Faults { lose, repeat, crash }
  lines = List.filled_by(size, number => errand_line(errands[number % 2], number))
  expect messages_for([lines.join("; ")], faults, seed) <= 5 * messages_for(lines, faults, seed)
}

// ---- Losses and restarts ----

test "a request to a server that's down is lost, and is answered when it's sent again" {
  var simulation = Simulation(4, Faults {}, 1)
  expect simulation.play("restart server 0; get ann a") is [
    :went_down(:server(0)),
    :lost(:client("ann"), _),
    :came_up(:server(0)),
    :delivered(:client("ann"), _),
    :delivered(:server(0), _),
    :answered(_),
  ]
}

test "each message and each repeat is either delivered or counted as lost" (
  seed: Int,
  lose: Chance,
  repeat: Chance,
  crash: Chance,
) {
  var simulation = Simulation(1, Faults { lose, repeat, crash }, seed)
  var seen = simulation.play(`restart server 0; put ann {1..5} x; put bob {6..10} y`)
  seen += simulation.wait_for_repeats()
  delivered = seen.count(news => news is :delivered(_, _))
  expect simulation.lost == simulation.network.sent + simulation.network.repeated - delivered
}

test "a client that restarts goes on with its work" {
  var simulation = Simulation(4, Faults {}, 1)
  expect simulation.found_by("put ann a x; restart client ann; get ann a") == ["nothing", "x"]
  expect simulation.found_by("restart client ann; get ann a") == ["x"]
}

type UsedAddress = Int where 0 <= it < 20
type Restarted = coordinator | server(UsedAddress) | every_server | client

test "restarts cost no messages when no work is open, however many come together" (
  seed: Int,
  chance: Chance,
  first: Restarted,
  others: List<Restarted>,
) {
  var simulation = Simulation(1, Faults { lose: chance, crash: chance }, seed)
  _ = simulation.play(`put ann k{1..30} x; delete ann k{1..10}`)

  // The last change's messages may outlast its line.
  _ = simulation.play("restart client idle")
  line = ([first] + others).map(restarted => match restarted {
    :coordinator => "restart coordinator"
    :server(address) => "restart server {address}"
    :every_server => List.filled_by(40, address => "restart server {address}").join("; ")
    :client => "restart client ann"
  })

  sent = simulation.network.sent
  _ = simulation.play(line.join("; "))
  expect simulation.network.sent == sent
}

test "a node that's down can't go down again" {
  var simulation = Simulation(4, Faults {}, 1)
  expect simulation.play("restart coordinator; restart coordinator")
    is [:went_down(:coordinator), :came_up(:coordinator)]
}

// ---- Giving up ----

test "it gives up if nothing gets through" {
  var simulation = Simulation(4, each(Faults { lose: 100 }, Faults { crash: 100 }), 1)
  expect simulation.play("get ann a") fails Stalled {}
}

test "it gives up on a scan if nothing gets through" {
  var simulation = Simulation(4, each(Faults { lose: 100 }, Faults { crash: 100 }), 1)
  expect simulation.play("scan ann") fails Stalled {}
}

type Unlikely = Int where 98 <= it <= 99

// Each line has one request, so the model knows what it calls for. At these rates, any step of the
// work may be the one that takes too long.
test "it gives up just when a command is unanswered or a change is unfinished" (
  seed: Int,
  lose: Unlikely,
  crash: Chance,
) {
  set_time_limit(120s)
  var simulation = Simulation(1, Faults {}, seed), model = Model(1)
  _ = simulation.play("put ann 1 x")
  _ = model.apply_and_settle(Key("1"), :put("x"))
  simulation.network = Network(Faults { lose, crash }, seed)

  (line, name, action) =
    each(("put ann 2 x", "2", Action.put("x")), ("delete ann 1", "1", Action.delete))
  _ = model.apply_and_settle(Key(name), action)
  var is_answered = false, has_given_up = false
  simulation.watch(line, (_, news) => if news is :answered(_) { is_answered = true }) catch _ {
    has_given_up = true
  }

  coordinator = simulation.cluster.coordinator
  has_finished = is_answered
    and coordinator.open_change is none
    and coordinator.splits == model.splits
    and coordinator.heard.values().sum(tally => tally.underflows) == model.underflows
  expect has_given_up != has_finished
}

test "it doesn't give up while splits are still being made" {
  var simulation = Simulation(1, Faults { lose: 88 }, 1), last_answer = 0
  line = List.filled_by(60, number => "put client{number} {number} x").join("; ")
  simulation.watch(line, (tick, news) => if news is :answered(_) { last_answer = tick })
  expect simulation.network.now - last_answer > patience
}

test "it doesn't give up while a scan is still getting answers" {
  var simulation = Simulation(1, Faults {}, 1)
  _ = simulation.play(`put ann {1..120} x`)
  simulation.network = Network(Faults { lose: 98 }, 1)
  scanned = simulation.scan("scan eve")
  expect scanned.ticks > patience and scanned.listing.records.size == 120
}

test "a report that's noted counts as progress" {
  var simulation = Simulation(4, Faults {}, 1)
  seen = simulation.play("put ann 1 x; delete ann 1; restart coordinator")
  expect seen.last() is some(:delivered(:coordinator, :to_server(0, :noted(_))))
  expect simulation.last_progress == simulation.network.now
}

// ---- The cost of large values ----

test "a large value that was read isn't copied into each new bucket" {
  var simulation = Simulation(1, Faults {}, 1)
  _ = simulation.play("put ann 0 {"x".repeat(100_000)}")
  _ = simulation.play("get bob 0")
  expect sim.bytes_allocated(() => { _ = simulation.play(`put ann {1..200} x`) }) < 10_000_000
}

// What it costs to grow and shrink, once Bob has done something to a record that never moves.
fn bytes_to_grow_and_shrink(line: Str, value_size: Size, seed: Int) -> Int {
  var simulation = Simulation(1, Faults { lose: 10, repeat: 20, crash: 5 }, seed)
  _ = simulation.play("put ann 0 {"x".repeat(value_size)}")
  _ = simulation.play(line)

  // A late copy of either request would rightly carry the value, so let them all arrive.
  _ = simulation.wait_for_repeats()
  sim.bytes_allocated(() => { _ = simulation.play(`put ann {1..30} x; delete ann {1..30}`) })
}

test "splits and rejoins cost nothing for a value that doesn't move" (seed: Int) {
  line = each("get bob 0", "put bob 0 y", "delete bob 0")
  extra = bytes_to_grow_and_shrink(line, 10_000, seed) - bytes_to_grow_and_shrink(line, 1, seed)
  expect extra == 0
}

// ---- Scans ----

fn is_delivery_for_scan(news: News) -> Bool {
  news is :delivered(_, :to_server(_, :search(_)) | :to_client(_, :matches(_)))
}

type RecordCount = Int where 1 <= it <= 300

test "a scan costs two messages a bucket, and at most one for each spare that was believed in" (
  seed: Int,
  most: RecordCount,
  deleted: RecordCount,
) {
  var simulation = Simulation(1, Faults {}, seed)
  _ = simulation.play("put ann \{1..{most}} x")
  _ = simulation.play("scan eve")
  _ = simulation.play("delete ann \{1..{deleted}}")

  // Eve may believe in too many buckets. Bob believes in one, and the second time he's up to date.
  for client in ["eve", "bob", "bob", "ann"] {
    scanned = simulation.scan("scan {client}")
    spares = max(scanned.listing.believed.bucket_count() - simulation.buckets(), 0)
    to_spares = scanned.news.count(news => {
      news is :delivered(_, :to_server(address, :search(_))) and address >= simulation.buckets()
    })

    expect scanned.messages == 2 * simulation.buckets() + to_spares and to_spares <= spares

    // Every one of them arrives before the line ends.
    expect scanned.news.count(is_delivery_for_scan) == scanned.messages
    expect scanned.listing.records.size == max(most - deleted, 0)
    expect simulation.cluster.clients[client].believed == simulation.cluster.coordinator.layout
  }
}

test "a scan's cost is the same when an earlier line's message is still on its way" {
  var simulation = Simulation(1, Faults {}, 32513)
  for line in [`put ann {1..2} x`, "scan eve", `delete ann {1..2}`] { _ = simulation.play(line) }
  scanned = simulation.scan("scan eve")
  expect scanned.news.first() is some(:delivered(:coordinator, _))
  expect scanned.messages == 3 and scanned.news.count(is_delivery_for_scan) == 3
}

test "a bucket sends only its matches" {
  var simulation = Simulation(4, Faults {}, 1)
  _ = simulation.play(`put ann k{1..99} paid; put bob k{100..120} unpaid`)
  sent = simulation.scan("scan eve *0 un*").news.flat_map(news => {
    :delivered(_, :to_client(_, :matches(matches))) = news else return List<Key>()
    matches.records.keys()
  })

  expect sent.map(key => key.name).sorted() == ["k100", "k110", "k120"]
}

test "a scan of a quiet archive is exact and corrects its client, whatever fails" (
  seed: Int,
  lose: Chance,
  repeat: Chance,
  crash: Chance,
) {
  var simulation = Simulation(1, Faults { lose, repeat, crash }, seed)
  for (line, left) in [(`put ann {1..30} x`, 30), (`delete ann {6..30}`, 5)] {
    _ = simulation.play(line)
    before = simulation.cluster.coordinator
    listing = simulation.scan("scan eve").listing
    expect listing.records.size == left
    expect listing.records.all((key, value) => 1 <= key.hash <= left and value == "x")
    expect listing.corrected == before.layout
    expect simulation.cluster.coordinator == before
  }
}

test "clients that scan while others write miss nothing that stays put" (
  seed: Int,
  chance: Chance,
) {
  var simulation = Simulation(1, Faults { lose: chance, repeat: chance, crash: chance / 3 }, seed)
  _ = simulation.play(`put ann still{1..10} x`)
  scans = List.filled(6, "scan eve still*; scan dan * x").join("; ")
  for writes in [`put ann {1..20} y; put bob {21..40} y`, `delete ann {1..40}`] {
    found = simulation.play("{writes}; {scans}").filter_map(news => {
      :scanned(listing) = news else return none
      listing.records.size
    })

    expect found == List.filled(12, 10)
  }
}

test "a write doesn't wait for a scan that's held up" {
  var simulation = Simulation(1, Faults {}, 1)
  _ = simulation.play(`put ann {0..1} x`)
  news = simulation.play("restart server 1; scan eve; put ann 0 y")
  expect news.filter(it => it is :answered(_) | :scanned(_)) is [:answered(_), :scanned(_)]
}

test "a scan goes on from where it was when its client restarts" {
  var simulation = Simulation(1, Faults { crash: 5 }, 1)
  _ = simulation.play(`put ann {1..200} x`)
  scanned = simulation.scan("scan eve")
  expect scanned.news.count(news => news is :went_down(:client("eve"))) > 1

  // It never asks again for an answer that it has had.
  heard = scanned.news.count(news => news is :delivered(_, :to_client("eve", _)))
  expect heard == simulation.buckets() and scanned.listing.records.size == 200
}

// ---- Retiring ----

test "a reply that comes after its client has retired is lost" {
  var simulation = Simulation(4, Faults { repeat: 100 }, 1)
  expect simulation.play("put ann 1 x; retire ann") is [.., :answered(_), :retired("ann")]

  // These are the reply's repeat, and both copies of the reply to the request's repeat.
  seen = simulation.wait_for_repeats()
  expect seen.count(news => news is :lost(_, :to_client("ann", _))) == 3
  expect simulation.lost == 3 and simulation.cluster.clients.is_empty()
}

test "a message to a name that no client has is lost, and restarts nothing" (seed: Int) {
  var simulation = Simulation(1, Faults { repeat: 100, crash: 20 }, seed)
  _ = simulation.play(`put ann {1..4} x; scan ann; retire ann`)
  for news in simulation.wait_for_repeats() {
    expect news is not :delivered(_, :to_client(_, _)) | :went_down(:client(_))
  }
}

test "a retire waits out a restart, and then all that takes no time is done at once" {
  var simulation = Simulation(4, Faults {}, 1)
  seen = simulation.play("get ann 1; retire ann; retire ann; get ann 1; restart client ann")
  expect seen.filter(news => news is not :delivered(_, _) | :lost(_, _))
    is [:went_down(_), :came_up(_), :answered(_), :retired("ann"), :answered(_)]
}

test "a restart starts no client to retire" {
  var simulation = Simulation(4, Faults {}, 1)
  expect simulation.play("restart client ann; retire ann") is [:went_down(_), :came_up(_)]
}

fn outcome_for(name: Str, news: News) -> Text? {
  match news {
    :answered(answer) if answer.request.client == name =>
      "put found {answer.reply.receipt.found else "0"}"
    :scanned(listing) if listing.query.client == name =>
      "scan found {listing.records.values().join(" ")}"
    :retired(client) if client == name => "retired"
    else => none
  }
}

test "each client with a name finds just what the one before it left, whatever fails" (
  seed: Int,
  chance: Chance,
) {
  var simulation = Simulation(1, Faults { lose: chance, repeat: 80, crash: chance / 3 }, seed)
  var commands = List<Text>(), expected = List<Text>()
  for round in 1..=12 {
    for name in ["ann", "bob"] {
      commands.push("put {name} {name} {round}; retire {name}; scan {name} {name}; retire {name}")
    }

    expected += ["put found {round - 1}", "retired", "scan found {round}", "retired"]
  }

  seen = simulation.play(commands.join("; "))
  for name in ["ann", "bob"] {
    expect expected == seen.filter_map(news => outcome_for(name, news))
  }
}

test "retiring a client at the end of its work changes nothing else that happens" (seed: Int) {
  var kept = Simulation(1, Faults {}, seed), retired = Simulation(1, Faults {}, seed)
  line = `put ann {1..8} x; put bob {9..30} y; delete bob {1..20}`
  expect retired.play("{line}; retire ann").filter(news => news != :retired("ann"))
    == kept.play(line)
  expect retired.network.now == kept.network.now and retired.network.sent == kept.network.sent
}
