// When each node is next to be woken. A node that's down is woken to come back, and one that's up
// and waiting is woken to try again.
import ./message { Node }
import ./network { Network, Percent }

// In ticks. The wait is longer than an answer takes when nothing fails.
const retry_wait = 50
const downtime = 30

// No node is in both maps.
pub type Timers { down_until: Map<Node, Int> = Map(), retry_at: Map<Node, Int> = Map() }

pub fn Timers.new() -> Timers { Timers {} }

pub fn Timers.is_empty(self) -> Bool { @down_until.is_empty() and @retry_at.is_empty() }

pub fn Timers.is_down(self, node: Node) -> Bool { @down_until.has(node) }

// The network can't cancel an alarm, so one may ring for a timer that has been moved or cleared.
pub fn Timers.is_due(self, node: Node, now: Int) -> Bool {
  (@retry_at.get(node) else @down_until.get(node)) == now
}

pub fn Timers.begin_downtime(edit self, node: Node, edit network: Network) {
  @clear_retry(node)
  tick = network.now + downtime
  @down_until[node] = tick
  network.set_alarm(node, tick)
}

// Returns false if the node wasn't down.
pub fn Timers.end_downtime(edit self, node: Node) -> Bool {
  @down_until.swap_remove(node) is not none
}

pub fn Timers.set_retry(edit self, node: Node, edit network: Network) {
  extra_wait = network.draw_wait(@spread(node, network.faults.crash))
  tick = network.now + retry_wait + extra_wait
  @retry_at[node] = tick
  network.set_alarm(node, tick)
}

pub fn Timers.clear_retry(edit self, node: Node) { @retry_at.swap_remove(node) }

// Where a message may restart its recipient, a crowd that tried again at a fixed rate would keep a
// server down, and even a few nodes that stayed in step would keep each other out. So the tries are
// spread at random, over the downtime that one from each waiting node would be expected to cause.
// The coordinator goes first, since there's only one, and the others may be waiting for its change.
fn Timers.spread(self, node: Node, crash: Percent) -> Int {
  if node is :coordinator { 0 } else { @retry_at.size * downtime * crash / 100 }
}
