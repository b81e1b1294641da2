// The rules that each client follows. It has two numbers, and only corrections change them.
import ./bucket { Action, Request }
import ./key { Key }
import ./layout { Layout, one_bucket }
import ./message { Message, Reply, Route }

pub type Client {
  pub readonly name: Text,
  // This is the only field that a restart loses.
  pub readonly believed: Layout = one_bucket,
  pub readonly open_request: Request? = none,
  last_serial: Int = 0,
}
  claim if @open_request is some(request) {
    request.client == @name and request.serial == @last_serial
  }

// A request that has been answered, and what its client believed before the reply.
pub data Answer { request: Request, reply: Reply, believed: Layout }

pub fn Client.new(name: Str) -> Client {
  claim result.believed.bucket_count() == 1 and result.open_request is none

  Client { name }
}

pub fn Client.restart(edit self) {
  // If it forgot its serial, its next request would be taken for a repeat.
  claim self == Client { ..old self, believed: one_bucket }

  @believed = one_bucket
}

pub fn Client.begin(edit self, key: Key, action: Action) -> Message {
  require @open_request is none
  claim @believed == old @believed and @name == old @name

  // It asks for what it was told to, under a new serial.
  claim @last_serial == old @last_serial + 1
  claim @open_request is some(open)
    and open.key == key
    and open.action == action
    and is_sent_as_believed(result, open, @believed)

  @last_serial += 1
  request = Request { client: @name, serial: @last_serial, key, action }
  @open_request = request
  @addressed(request)
}

// Returns none for a reply to a request that has been answered already.
pub fn Client.receive(edit self, reply: Reply) -> Answer? {
  claim (result is not none) == (old @open_request?.serial == reply.receipt.serial)
  claim @believed == old @believed or (result is not none and reply.correction == @believed)

  // An answer closes the request, and its correction is always taken.
  claim if result is some(answer) {
    old @open_request == answer.request
      and answer.reply == reply
      and @open_request is none
      and @believed == (reply.correction else old @believed)
  } else {
    self == old self
  }

  claim @last_serial == old @last_serial and @name == old @name

  request = try @open_request
  if request.serial != reply.receipt.serial { return none }

  answer = Answer { request, reply, believed: @believed }
  @open_request = none

  // This may be smaller than what it believed, if buckets have rejoined.
  if reply.correction is some(layout) { @believed = layout }
  answer
}

// The message to send again if no answer comes.
pub fn Client.unanswered(self) -> Message? {
  claim if @open_request is some(open) {
    result is some(sent) and is_sent_as_believed(sent, open, @believed)
  } else {
    result is none
  }

  @addressed(try @open_request)
}

fn Client.addressed(self, request: Request) -> Message {
  :to_server(@believed.address_of(request.key.hash), :request(request, Route {}))
}

// A request goes where the client's two numbers say. It carries neither of them, so a correction
// can only come from the servers.
spec fn is_sent_as_believed(sent: Message, request: Request, believed: Layout) -> Bool {
  sent is :to_server(address, :request(asked, route))
    and address == believed.address_of(request.key.hash)
    and asked == request
    and route.path.is_empty()
    and route.known == one_bucket
}
