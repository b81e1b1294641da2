// Puts what happens, and the state that it leaves, into words.
import json
import unicode
import ./bucket { Bucket, Request }
import ./client { Answer, Client, Listing }
import ./cluster { Cluster }
import ./filter { Filter }
import ./gauge { Tally }
import ./key { Key }
import ./layout { Layout, Place }
import ./message { Change, Matches, Message, Node, Search }
import ./simulation { News, Simulation }

pub fn news_line(news: News) -> Text {
  match news {
    :answered(answer) => answer_line(answer)
    :scanned(listing) => listing_line(listing)
    :retired(client) => "{node_name(:client(client))} retires"
    :overflowed(address) => "bucket {address} overflows"
    :underflowed(address) => "bucket {address} underflows"
    :handed_over(change, keys) => handover_line(change, keys)
    :went_down(node) => "{node_name(node)} goes down"
    :came_up(node) => "{node_name(node)} is back"
    :delivered(from, message) => "    {message_line(from, message)}"
    :lost(from, message) => "    {message_line(from, message)} (lost)"
  }
}

fn answer_line(answer: Answer) -> Text {
  Answer { request, reply, believed } = answer
  path = reply.path.map(address => "{address}").join(" -> ")
  line =
    "{request.client} {request_words(request)}: path {path}, {found_words(reply.receipt.found)}"
  correction = reply.correction else return line
  "{line}, {correction_words(believed, correction)}"
}

fn listing_line(listing: Listing) -> Text {
  query = listing.query
  line = "{query.client} {scan_words(query.filter)}: found {count_records(listing.records.size)}"
  if listing.corrected == listing.believed { return line }
  "{line}, {correction_words(listing.believed, listing.corrected)}"
}

fn correction_words(believed: Layout, corrected: Layout) -> Text {
  "corrected from {numbers(believed)} to {numbers(corrected)}"
}

// Each record with its value, in order.
pub fn record_list(records: Map<Key, Text>) -> List<Text> {
  records.keys().sorted_by(key_order).map(key => "{key_name(key)}={quoted(records[key])}")
}

fn handover_line(change: Change, keys: [Key]) -> Text {
  moved = if keys.is_empty() {
    "nothing"
  } else {
    keys.sorted_by(key_order).map(key_name).join(" ")
  }

  match change.kind {
    :split => "bucket {change.giver()} splits, and new bucket {change.taker()} gets {moved}"
    :rejoin => "bucket {change.giver()} rejoins bucket {change.taker()}, which gets {moved}"
  }
}

fn message_line(from: Node, message: Message) -> Text {
  words = match message {
    :to_coordinator(:report(_, tally)) => "report {tally_words(tally)}"
    :to_coordinator(:done(change, tally)) =>
      "done with {change_name(change)}, whose taker has had {tally_words(tally)}"
    :to_server(_, :request(request, _)) =>
      "{request.client}'s request {request.serial.number}, {request_words(request)}"
    :to_server(_, :search(search)) => search_words(search)
    :to_server(_, :noted(tally)) => "noted {tally_words(tally)}"
    :to_server(_, :order(change)) => "order {change_name(change)}"
    :to_server(_, :parcel(change, parcel)) =>
      "{count_records(parcel.records.size)} for {change_name(change)}"
    :to_server(_, :received(change, tally)) =>
      "received the records for {change_name(change)}, and has had {tally_words(tally)}"
    :to_client(_, :reply(reply)) =>
      "reply {reply.receipt.serial.number}, {found_words(reply.receipt.found)}"
    :to_client(_, :matches(matches)) => matches_words(matches)
  }

  "{node_name(from)} -> {node_name(message.recipient())}: {words}"
}

fn node_name(node: Node) -> Text {
  match node {
    :coordinator => "coordinator"
    :server(address) => "server {address}"
    :client(name) => "client {name}"
  }
}

// A key is only quoted if it could be taken for something else.
fn key_name(key: Key) -> Text {
  name = key.name
  is_unclear = name is "nothing" | "(lost)" or name.has('"') or has_unsafe_char(name)
  if is_unclear { quoted(name) } else { name }
}

fn has_unsafe_char(text: Str) -> Bool { text.chars.any(char => char.is_unsafe_to_print()) }

// JSON allows some characters that a line or a table would replace or drop, so those are escaped
// too.
fn quoted(text: Str) -> Text {
  plain = json.quote(text)
  if not has_unsafe_char(plain) { return plain }

  var escaped = ""
  for char in plain.chars {
    if char.is_unsafe_to_print() { escaped.add(json_escape(char)) } else { escaped.push_char(char) }
  }

  escaped
}

// One that's beyond 16 bits takes a pair of surrogates.
fn json_escape(char: Char) -> Text {
  code = Int(char)
  if code < 0x10000 { return "\\u{code.hex(4)}" }
  beyond = code - 0x10000
  "\\u{(0xd800 + beyond / 0x400).hex(4)}\\u{(0xdc00 + beyond % 0x400).hex(4)}"
}

fn request_words(request: Request) -> Text {
  match request.action {
    :get => "get {key_name(request.key)}"
    :put(value) => "put {key_name(request.key)} {quoted(value)}"
    :delete => "delete {key_name(request.key)}"
  }
}

fn scan_words(filter: Filter) -> Text {
  var words = "scan"
  if filter.keys is some(keys) { words.add(" {key_name(Key(keys.text))}") }
  if filter.values is some(values) { words.add(" {quoted(values.text)}") }
  words
}

fn search_words(search: Search) -> Text {
  query = search.query
  request = "{query.client}'s request {query.serial.number}"
  "{request} for bucket {search.address}, {scan_words(query.filter)}"
}

fn matches_words(matches: Matches) -> Text {
  found = count_records(matches.records.size)
  "reply {matches.serial.number}, found {found} where the hash ends in {owned_bits(matches.place)}"
}

fn found_words(found: Text?) -> Text {
  if found is some(value) { "found {quoted(value)}" } else { "found nothing" }
}

fn tally_words(tally: Tally) -> Text {
  overflows = tally.overflows.with_noun("overflow", "overflows")
  "{overflows} and {tally.underflows.with_noun("underflow", "underflows")}"
}

fn change_name(change: Change) -> Text { "change {change.number} ({change.kind.name})" }

fn numbers(layout: Layout) -> Text { "(level {layout.level}, next {layout.next})" }

// Shorter names come first, so that 9 is before 10.
fn key_order(key: Key) -> (Int, Text) { (key.name.size, key.name) }

// The layout, each bucket's records and what each client believes, while no change is open.
pub fn state(cluster: Cluster) -> Text {
  layout = cluster.coordinator.layout
  var buckets: List<List<Text>> = [["bucket", "hash ends in", "records"]], records = 0
  for server in cluster.servers {
    bucket = server.bucket else continue
    records += bucket.records.size
    buckets.push(bucket_row(bucket, layout))
  }

  var clients: List<List<Text>> = [["client", "believes", "which is"]]
  for at in oldest_first(cluster.clients) {
    client = cluster.clients.value_at(at)
    clients.push([client.name, numbers(client.believed), staleness(client.believed, layout)])
  }

  size = "{count_records(records)} in {count_buckets(layout.bucket_count())}"
  var text = "{size} {numbers(layout)}\n\n" + unicode.format_table(buckets, [:left, :right])
  if not cluster.clients.is_empty() { text += "\n" + unicode.format_table(clients, []) }
  text
}

// Returns the clients' positions in the map, since sorting the clients themselves would copy each.
fn oldest_first(clients: Map<Text, Client>) -> List<Int> {
  var positions = List.filled_by(clients.size, at => at)
  positions.sort_by(at => clients.value_at(at).last_serial.session)
  positions
}

fn bucket_row(bucket: Bucket, layout: Layout) -> List<Text> {
  address = bucket.place.address
  name = if address == layout.next { "{address} (next)" } else { "{address}" }
  records = record_list(bucket.records)
  [name, owned_bits(bucket.place), if records.is_empty() { "-" } else { records.join(" ") }]
}

fn owned_bits(place: Place) -> Text {
  if place.level == 0 { "anything" } else { place.address.to_radix(2, place.level) }
}

fn staleness(believed: Layout, actual: Layout) -> Text {
  missing = actual.bucket_count() - believed.bucket_count()
  if missing == 0 { return "up to date" }
  "{count_buckets(missing.abs())} too {if missing > 0 { "few" } else { "many" }}"
}

fn count_records(count: Int) -> Text { count.with_noun("record", "records") }

fn count_buckets(count: Int) -> Text { count.with_noun("bucket", "buckets") }

pub fn totals(simulation: Simulation) -> Text {
  servers = simulation.cluster.servers
  coordinator = simulation.cluster.coordinator
  network = simulation.network
  "overflows {servers.sum(server => server.gauge.tally.overflows)}, "
    + "splits {coordinator.splits}, "
    + "underflows {servers.sum(server => server.gauge.tally.underflows)}, "
    + "rejoins {coordinator.rejoins}\n"
    + "messages {network.sent}, lost {simulation.lost}, repeated {network.repeated}, "
    + "restarts {simulation.restarts}\n"
}
