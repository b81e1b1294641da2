// Every node in one value, with no network between them. Whoever drives it chooses which messages
// arrive, and when. No node is ever shown another's state.
part cluster_rules

import ./bucket { Action, Bucket }
import ./client { Answer, Client }
import ./coordinator { Coordinator }
import ./gauge { Capacity }
import ./key { Key }
import ./layout { Address, Place, growth_moves_only_two_servers, place_in }
import ./message { Change, Message, Node }
import ./server { Server }

pub type Cluster {
  pub readonly capacity: Capacity,
  pub readonly coordinator: Coordinator,
  // By address. A spare is added when a message first needs it.
  pub readonly servers: List<Server>,
  pub readonly clients: Map<Text, Client>,
}
  claim @servers.size > 0 and every address, server in @servers { server.address == address }
  claim is_in_step(@coordinator, @servers)

// What a node did with one message.
pub data Reaction { sent: List<Message> = [], answer: Answer? = none }

pub fn Cluster.new(capacity: Capacity) -> Cluster {
  Cluster { capacity, coordinator: Coordinator(), servers: [Server(0, capacity)], clients: Map() }
}

// Has a client begin a request. A name that hasn't been used before is a new client.
pub fn Cluster.begin(edit self, name: Str, key: Key, action: Action) -> Message {
  claim @admits(result) and identical(self, Cluster { ..old self, clients: @clients })

  @clients.get_or_insert(name, Client(name)).begin(key, action)
}

pub fn Cluster.deliver(edit self, message: Message) -> Reaction {
  proved require @admits(message)
  claim every sent in result.sent { @admits(sent) }
  claim every earlier: Message {
    if (old self).admits(earlier) { @admits(earlier) }
  }

  match message {
    :to_coordinator(body) => Reaction { sent: @coordinator.receive(body) }
    :to_client(name, reply) => Reaction { answer: @clients[name].receive(reply) }
    :to_server(address, body) => {
      while @servers.size <= address { @servers.push(Server(@servers.size, @capacity)) }
      Reaction { sent: @servers[address].receive(body) }
    }
  }
}

// The message that a node will send again if no answer comes.
pub fn Cluster.unanswered(self, node: Node) -> Message? {
  claim if result is some(message) { @admits(message) }

  match node {
    :coordinator => @coordinator.unanswered()
    :server(address) => (try @servers.get(address)).unanswered()
    :client(name) => (try @clients.get(name)).unanswered()
  }
}

// A node that hasn't been used yet has nothing to forget.
pub fn Cluster.restart(edit self, node: Node) {
  claim every earlier: Message {
    if (old self).admits(earlier) { @admits(earlier) }
  }

  match node {
    :coordinator => {}
    :server(address) => if edit @servers.get(address) is some(server) { server.restart() }
    :client(name) => if edit @clients.get(name) is some(client) { client.restart() }
  }
}
