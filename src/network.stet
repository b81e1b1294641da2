// A simulated network and clock. One seed decides every delay and every fault.
import random
import ./message { Message, Node }

pub type Percent = Int where 0 <= it <= 100, "must be from 0 to 100"

// The chance of each fault, for each message.
pub data Faults { lose: Percent = 0, repeat: Percent = 0, crash: Percent = 0 }

// In ticks. A repeat may come long after its request was answered and its bucket split.
const longest_delay = 5
const longest_repeat_delay = 500

pub type Event = arrival(Node, Message) | alarm(Node)

// When a message makes its recipient crash.
pub type Crash = before_reading | before_sending

// `order` keeps the events of one tick in the order that they were scheduled.
type Scheduled { tick: Int, order: Int, event: Event }

fn is_earlier(a: Scheduled, b: Scheduled) -> Bool { (a.tick, a.order) < (b.tick, b.order) }

pub type Network {
  pub readonly faults: Faults,
  rng: random.Rng,
  queue: Heap<Scheduled> = Heap(),
  scheduled: Int = 0,
  // The tick by which each scan's messages will have arrived, apart from repeats.
  scan_messages_due: Int = 0,
  pub readonly now: Int = 0,
  pub readonly sent: Int = 0,
  pub readonly repeated: Int = 0,
}

pub spec fn Network.carries(self, message: Message) -> Bool {
  any scheduled in @queue.items() {
    scheduled.event is :arrival(_, carried) and identical(carried, message)
  }
}

// The network makes up no message and alters none.
spec fn Network.adds_nothing_to(self, earlier: Network) -> Bool {
  every message: Message {
    if @carries(message) { earlier.carries(message) }
  }
}

pub fn Network.new(faults: Faults, seed: Int) -> Network {
  claim every message: Message { not result.carries(message) }

  Network { faults, rng: random.new(seed) }
}

// Returns false if the message was lost. Its repeat may arrive even so.
pub fn Network.send(edit self, from: Node, take message: Message) -> Bool {
  claim every other: Message {
    if @carries(other) { (old self).carries(other) or identical(other, message) }
  }

  @sent += 1
  if message.is_for_scan() { @scan_messages_due = @now + longest_delay }
  if @happens(@faults.repeat) {
    @repeated += 1
    @schedule(@now + 1 + @rng.below(longest_repeat_delay), :arrival(from, message))
  }

  if @happens(@faults.lose) { return false }

  @schedule(@now + 1 + @rng.below(longest_delay), :arrival(from, message))
  true
}

pub fn Network.set_alarm(edit self, node: Node, tick: Int) {
  claim @adds_nothing_to(old self)

  @schedule(tick, :alarm(node))
}

// Moves the clock to the next event, and returns it.
pub fn Network.next(edit self) -> Event? {
  claim @adds_nothing_to(old self)
  claim if result is some(:arrival(_, message)) { (old self).carries(message) }

  Scheduled { tick, event, .. } = try @queue.pop(is_earlier)
  @now = tick
  event
}

// Whether a scan's message may still be on its way. Repeats don't count.
pub fn Network.may_carry_scan(self) -> Bool {
  @queue.peek() is some(first) and first.tick <= @scan_messages_due
}

pub fn Network.draw_crash(edit self) -> Crash? {
  if not @happens(@faults.crash) { return none }
  if @happens(50) { :before_reading } else { :before_sending }
}

// From 0 to `most` ticks. If there's no choice it draws nothing, and so moves no later delay or
// fault.
pub fn Network.draw_wait(edit self, most: Size) -> Int {
  if most == 0 { 0 } else { @rng.below(most + 1) }
}

fn Network.happens(edit self, chance: Percent) -> Bool { @rng.below(100) < chance }

fn Network.schedule(edit self, tick: Int, take event: Event) {
  @scheduled += 1
  @queue.push(Scheduled { tick, order: @scheduled, event }, is_earlier)
}
