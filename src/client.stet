// The rules that each client follows. It has two numbers, and only corrections change them.
import ./bucket { Action, Request }
import ./key { Key }
import ./layout { Layout, one_bucket }
import ./message { Message, Reply, Route }

pub type Client {
  pub readonly name: Text,
  // This is the only field that a restart loses.
  pub readonly believed: Layout = one_bucket,
  pub readonly open_request: Request? = none,
  last_serial: Int = 0,
}

// A request that has been answered, and what its client believed before the reply.
pub data Answer { request: Request, reply: Reply, believed: Layout }

pub fn Client.new(name: Str) -> Client { Client { name } }

pub fn Client.restart(edit self) { @believed = one_bucket }

pub fn Client.begin(edit self, key: Key, action: Action) -> Message {
  require @open_request is none
  claim @believed == old @believed

  @last_serial += 1
  request = Request { client: @name, serial: @last_serial, key, action }
  @open_request = request
  @addressed(request)
}

// Returns none for a reply to a request that has been answered already.
pub fn Client.receive(edit self, reply: Reply) -> Answer? {
  claim (result is not none) == (old @open_request?.serial == reply.receipt.serial)
  claim @believed == old @believed or (result is not none and reply.correction == @believed)

  request = try @open_request
  if request.serial != reply.receipt.serial { return none }

  answer = Answer { request, reply, believed: @believed }
  @open_request = none

  // This may be smaller than what it believed, if buckets have rejoined.
  if reply.correction is some(layout) { @believed = layout }
  answer
}

// The message to send again if no answer comes.
pub fn Client.unanswered(self) -> Message? { @addressed(try @open_request) }

fn Client.addressed(self, request: Request) -> Message {
  :to_server(@believed.address_of(request.key.hash), :request(request, Route {}))
}
