// Any message may be lost, so a node that asks for something waits, and tries again if no answer
// comes. Whoever drives the cluster keeps a timer for each node that's waiting.
//
//   Node         Waits until                 Sends again
//   coordinator  its open change is done     the order
//   server       its latest tally is noted   the report
//   client       its request is answered     the request
//                or its scan is complete     searches for the parts that it lacks
part of cluster

pub fn Cluster.is_waiting(self, node: Node) -> Bool {
  match node {
    :coordinator => @coordinator.is_waiting()
    :server(address) => @servers.get(address)?.is_waiting() else false
    :client(name) => @clients.get(name)?.is_waiting() else false
  }
}

// What a node sends when its timer runs out, or when it's back from a restart.
pub fn Cluster.retry(edit self, node: Node) -> List<Message> {
  claim every sent in result { @admits(sent) }
  claim identical(self, Cluster { ..old self, clients: @clients })

  // Only a node that's waiting tries again, and each try sets its timer for the next.
  claim every sent in result { @is_waiting(node) and sets_timer(node, sent) }

  match node {
    :coordinator => @coordinator.retry()
    :server(address) => @servers.get(address)?.retry() else []
    :client(name) => if edit @clients.get(name) is some(client) { client.retry() } else { [] }
  }
}

// A node's wait starts afresh each time that it asks, and not when it answers or forwards for
// another. So a scan only tries again once it has had nothing more to ask for a while.
pub fn sets_timer(sender: Node, message: Message) -> Bool {
  match sender {
    :coordinator => message is :to_server(_, :order(_))
    :server(_) => message is :to_coordinator(:report(_, _))
    :client(_) => message is :to_server(_, :request(_, _) | :search(_))
  }
}
