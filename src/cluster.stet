// Every node in one value, with no network between them. Whoever drives it chooses which messages
// arrive, and when. No node is ever shown another's state.
part cluster_waiting, cluster_rules, cluster_proofs

import ./bucket { Action, Bucket, Request, Serial, is_rejoined, is_served, remembers }
import ./client { Client }
import ./coordinator { Coordinator }
import ./filter { Filter }
import ./gauge { Capacity, Tally }
import ./key { Key }
import ./layout { Address, Layout, Place, growth_readdresses_only_the_next_bucket, place_in }
import ./message { Change, Message, Node, Query, Route, Search, ToClient, ToServer }
import ./reaction { Reaction }
import ./routing {
  corrections_mend_the_mistake, corrections_never_overshoot, every_bucket_can_correct, hop,
}
import ./server { Server, handles, match_in, owns, without_report }

pub type Cluster {
  pub readonly capacity: Capacity,
  pub readonly coordinator: Coordinator,
  // By address. A spare is added when a message first needs it.
  pub readonly servers: List<Server>,
  // By name, in no set order. Their sessions tell which started first.
  pub readonly clients: Map<Text, Client>,
  // How many clients have ever started.
  sessions: Int = 0,
}
  claim @servers.size > 0 and every address, server in @servers { server.address == address }
  claim every server in @servers { server.gauge.capacity == @capacity }
  claim is_in_step(@coordinator, @servers)

  // The coordinator has heard no more than each server has counted, and all that it has noted.
  claim every address: Address {
    heard_from(@coordinator, address).is_within(counted_by(@servers, address))
  }

  claim every server in @servers {
    server.noted.is_within(heard_from(@coordinator, server.address))
  }

  claim if @coordinator.open_change is some(change) { relays_truly(@servers, change) }

  // A serial that's spent or retired stays so, whoever takes the name.
  claim every _, client in @clients { client.last_serial.session <= @sessions }
  claim every pub method { keeps_serials(old self, self) }

pub fn Cluster.new(capacity: Capacity) -> Cluster {
  claim result.capacity == capacity
  claim every key: Key {
    result.keeper(key) is some(bucket) and bucket.records.is_empty()
  }

  Cluster { capacity, coordinator: Coordinator(), servers: [Server(0, capacity)], clients: Map() }
}

// Has a client begin a request. A name that no client has starts a new one.
pub fn Cluster.begin(edit self, name: Str, key: Key, action: Action) -> Message {
  claim @admits(result) and begins_afresh(old self, name, self)
  claim result is :to_server(_, :request(request, _))
    and request.serial == @clients.get(name)?.last_serial
  claim identical(self, Cluster { ..old self, clients: @clients, sessions: @sessions })

  @start_if_free(name)
  @clients[name].begin(key, action)
}

pub fn Cluster.begin_scan(edit self, name: Str, filter: Filter) -> List<Message> {
  claim begins_afresh(old self, name, self)
  claim every sent in result { @admits(sent) }
  claim identical(self, Cluster { ..old self, clients: @clients, sessions: @sessions })

  @start_if_free(name)
  @clients[name].begin_scan(filter)
}

fn Cluster.start_if_free(edit self, name: Str) {
  if @clients.has(name) { return }
  @sessions += 1
  @clients[name] = Client(name, @sessions)
}

// Frees a client's name, and tells no other node. Returns false if no client has that name.
pub fn Cluster.retire(edit self, name: Str) -> Bool {
  require not @is_waiting(:client(name))
  claim result == (old @clients).has(name) and not @clients.has(name)
  claim identical(self, Cluster { ..old self, clients: @clients })
  claim every other: Text {
    other == name or identical(@clients.get(other), (old @clients).get(other))
  }

  claim every serial: Serial {
    if (old self).is_spent(name, serial) { @is_retired(name, serial) }
  }

  @clients.swap_remove(name) is not none
}

pub fn Cluster.deliver(edit self, message: Message) -> Reaction {
  // Any message that a node has ever sent will do. cluster_rules.stet defines these terms.
  proved require @admits(message)
  claim every key: Key { keeps_record(old self, message, self, key) }
  claim if message is :to_server(address, body) {
    identical(@coordinator, old @coordinator)
      and routes(self, address, body, without_report(result.sent))
  }

  claim if message is :to_server(_, :search(search)) {
    every key: Key { tells_truly(self, search.query.value, result.sent, key) }
  }

  // A scan's messages change no bucket, and count toward no split or rejoin.
  claim if message is :to_server(_, :search(_)) | :to_client(_, :matches(_)) {
    identical(@coordinator, old @coordinator)
      and (every sent in result.sent {
        sent is :to_server(_, :search(_)) | :to_client(_, :matches(_))
      })
      and every address: Address {
        identical(holding(@servers, address), holding(old @servers, address))
          and counted_by(@servers, address) == counted_by(old @servers, address)
      }
  }

  // An answer to a retired client does nothing, even to one that has taken its name.
  claim if message is :to_client(name, body) and (old self).is_retired(name, serial_of(body)) {
    identical(self, old self) and result == Reaction {}
  }

  claim every sent in result.sent { @admits(sent) }
  claim every earlier: Message {
    if (old self).admits(earlier) { @admits(earlier) }
  }

  match message {
    :to_coordinator(body) => {
      sent = @coordinator.receive(body)
      prove every key: Key { identical(@keeper(key), (old self).keeper(key)) }
      Reaction { sent }
    }
    :to_client(name, _) if not @clients.has(name) => Reaction {}
    :to_client(name, body) => reaction.of_client(edit @clients[name], body)
    :to_server(address, body) => {
      @add_spares_up_to(address)
      spec ready = self
      outcome = reaction.of_server(edit @servers[address], body)
      spec sent = outcome.sent

      // The prover can do without this step, but takes over twice as long.
      proof a_server_keeps_step(ready, address, body, without_report(sent), @servers[address])
      prove is_server_step(ready, address, body, without_report(sent), self)
      prove every key: Key { keeps_record(ready, message, self, key) } by {
        a_server_keeps_each_record(ready, address, body, without_report(sent), self, key)
      }

      proof a_settled_server_routes(ready, address, body, without_report(sent), self)
      if body is :search(search) {
        prove every key: Key { tells_truly(self, search.query.value, sent, key) } by {
          a_server_tells_truly(ready, address, search, sent, self, key)
        }
      }

      outcome
    }
  }
}

fn Cluster.add_spares_up_to(edit self, address: Address) {
  claim address < @servers.size and identical(self, Cluster { ..old self, servers: @servers })
  claim every other: Address {
    identical(holding(@servers, other), holding(old @servers, other))
  }

  claim every other: Address {
    counted_by(@servers, other) == counted_by(old @servers, other)
  }

  claim every key: Key { identical(@keeper(key), (old self).keeper(key)) }

  while @servers.size <= address { @servers.push(Server(@servers.size, @capacity)) }
}

// Whether all the work is done. A server may still be repeating a report that has been heard.
pub fn Cluster.is_settled(self) -> Bool {
  // Each overflow that any server has counted has had its split.
  claim if result {
    (every address: Address {
      heard_from(@coordinator, address) == counted_by(@servers, address)
    }) and @coordinator.splits == @coordinator.heard.values().sum(tally => tally.overflows)
  }

  @coordinator.open_change is none
    and not @clients.any((_, client) => client.is_waiting())
    and @servers.all(server => {
      server.gauge.tally == (@coordinator.heard.get(server.address) else Tally {})
    })
}

// A node that hasn't been used yet has nothing to forget.
pub fn Cluster.restart(edit self, node: Node) {
  // A restart gives no node anything new to repeat, so any number may come together.
  claim every other: Node { @is_waiting(other) == (old self).is_waiting(other) }
  claim every key: Key { identical(@keeper(key), (old self).keeper(key)) }
  claim every earlier: Message {
    if (old self).admits(earlier) { @admits(earlier) }
  }

  match node {
    :coordinator => {}
    :server(address) => if edit @servers.get(address) is some(server) { server.restart() }
    :client(name) => if edit @clients.get(name) is some(client) { client.restart() }
  }
}
