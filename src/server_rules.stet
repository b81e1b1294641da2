// What a server has to do with each message. `Server.receive` claims these. In each, `before` and
// `after` are the server's states, and `sent` is what it sends, apart from any report.
part of server

pub spec fn owns(bucket: Bucket?, key: Key) -> Bool {
  bucket is some(own) and own.place.owns(key.hash)
}

pub spec fn handles(before: Server, message: ToServer, after: Server, sent: [Message]) -> Bool {
  match message {
    :request(request, route) => handles_request(before, request, route, after, sent)
    :search(search) => identical(after, before) and handles_search(before, search, sent)
    :noted(_) => identical(after, Server { ..before, noted: after.noted }) and sent.is_empty()
    :order(change) => handles_order(before, change, after, sent)
    :parcel(change, parcel) => handles_parcel(before, change, parcel, after, sent)
    :received(change, tally) => handles_received(before, change, tally, after, sent)
  }
}

// It serves a key that it owns. It holds any other while its parcel is on its way, and otherwise
// forwards it.
spec fn handles_request(
  before: Server,
  request: Request,
  route: Route,
  after: Server,
  sent: [Message],
) -> Bool {
  if not identical(after.parcel, before.parcel)
      or after.last_change != before.last_change
      or after.takers_tally != before.takers_tally {
    return false
  }

  if owns(before.bucket, request.key) {
    return before.bucket is some(bucket)
      and after.bucket is some(served)
      and is_served(bucket, request, served)
      and after.held == before.held
      and served.receipts.get(request.client)?.value is some(receipt)
      and if receipt.serial > request.serial {
        sent.is_empty()
      } else {
        sent is [reply] and is_reply(reply, before, request, route, receipt)
      }
  }

  identical(after.bucket, before.bucket)
    and if before.parcel is not none {
      sent.is_empty() and after.held == before.held + [(request, route)]
    } else {
      sent is [forward] and is_forward(forward, before, request, route)
    }
}

// A reply has the whole path, and has a correction just if the request came from another server.
pub spec fn is_reply(
  sent: Message,
  server: Server,
  request: Request,
  route: Route,
  receipt: Receipt,
) -> Bool {
  sent is :to_client(name, :reply(reply))
    and name == request.client
    and reply.receipt == receipt
    and reply.path == route.path + [server.address]
    and if route.path.is_empty() {
      reply.correction is none
    } else {
      reply.correction == known_after(route.known, server.bucket?.place)
    }
}

// The same request goes to its next stop, and carries what this server knows of the layout.
pub spec fn is_forward(sent: Message, server: Server, request: Request, route: Route) -> Bool {
  sent is :to_server(address, :request(forwarded, onward))
    and address == routing.next_stop(server.bucket?.place, request.key.hash)
    and forwarded == request
    and onward.path == route.path + [server.address]
    and onward.known == known_after(route.known, server.bucket?.place)
}

// Only the bucket that owns the address answers a search, and it sends all of its records that
// match and no others. Another server forwards it, unless it's a guess or a parcel is on its way.
spec fn handles_search(server: Server, search: Search, sent: [Message]) -> Bool {
  query = search.query
  if server.bucket is some(bucket) and bucket.place.owns(search.address) {
    return sent is [:to_client(name, :matches(matches))]
      and name == query.client
      and matches.serial == query.serial
      and matches.place == bucket.place
      and every key: Key {
        matches.records.get(key) == match_in(bucket, query.filter, key)
      }
  }

  if search.is_guess or server.parcel is not none { return sent.is_empty() }
  sent is [:to_server(address, :search(forwarded))]
    and address == routing.next_stop(server.bucket?.place, search.address)
    and forwarded == search
}

// A key's value, if the bucket has it and the record matches.
pub spec fn match_in(bucket: Bucket, filter: Filter, key: Key) -> Text? {
  if bucket.records.get(key) is some(value) and filter.matches(key, value) { value } else { none }
}

// A new order makes the parcel: the readdressed records for a split, or all of them for a rejoin.
// A copy of the order changes nothing, and sends that very parcel again until the taker has it.
spec fn handles_order(before: Server, change: Change, after: Server, sent: [Message]) -> Bool {
  is_new = change.number > before.last_change
  if not (if is_new { has_given(before, change, after) } else { identical(after, before) }) {
    return false
  }

  if change.number < before.last_change { return sent.is_empty() }
  if after.parcel is some(parcel) {
    sent is [:to_server(address, :parcel(about, contents))]
      and address == change.taker()
      and about == change
      and identical(contents, parcel)
  } else {
    sent is [:to_coordinator(:done(about, tally))]
      and about == change
      and tally == after.takers_tally
  }
}

spec fn has_given(before: Server, change: Change, after: Server) -> Bool {
  after.last_change == change.number
    and before.parcel is none
    and before.bucket is some(whole)
    and after.parcel is some(parcel)
    and match change.kind {
      :split => after.bucket is some(kept) and is_split(whole, change.smaller, kept, parcel)
      :rejoin => after.bucket is none and identical(parcel, whole)
    }
}

// The taker keeps all of a new parcel, and acknowledges every copy. A copy changes nothing.
spec fn handles_parcel(
  before: Server,
  change: Change,
  parcel: Bucket,
  after: Server,
  sent: [Message],
) -> Bool {
  sent is [:to_server(address, :received(about, tally))]
    and address == change.giver()
    and about == change
    and tally == after.gauge.tally
    and if change.number > before.last_change {
      has_taken(before, change, parcel, after)
    } else {
      identical(after, before)
    }
}

spec fn has_taken(before: Server, change: Change, parcel: Bucket, after: Server) -> Bool {
  after.last_change == change.number
    and before.parcel is none
    and after.parcel is none
    and after.bucket is some(whole)
    and match change.kind {
      :split => before.bucket is none and identical(whole, parcel)
      :rejoin => before.bucket is some(kept) and is_rejoined(kept, parcel, change.smaller, whole)
    }
}

// Once the taker has the parcel, the giver drops it, says so, and forwards each request it held.
// No other message drops or replaces a parcel.
spec fn handles_received(
  before: Server,
  change: Change,
  tally: Tally,
  after: Server,
  sent: [Message],
) -> Bool {
  if change.number != before.last_change { return identical(after, before) and sent.is_empty() }

  held = before.held
  after.parcel is none
    and after.last_change == before.last_change
    and identical(after.bucket, before.bucket)
    and after.takers_tally == tally
    and sent.size == 1 + held.size
    and sent[0] == :to_coordinator(:done(change, tally))
    and every at, (request, route) in held { is_forward(sent[1 + at], before, request, route) }
}

// The gauge counts what happened to the records, and nothing else.
spec fn gauge_follows(before: Server, message: ToServer, after: Server) -> Bool {
  has = size_of(after.bucket)
  match message {
    :request(_, _) => follows_request(before.gauge, size_of(before.bucket), has, after.gauge)
    :order(change) if change.number > before.last_change and change.kind == :split =>
      follows_split(before.gauge, has, after.gauge)
    :parcel(change, _) if change.number > before.last_change => match change.kind {
      :split => follows_split(before.gauge, has, after.gauge)
      :rejoin => follows_rejoin(before.gauge, has, after.gauge)
    }
    else => after.gauge == before.gauge
  }
}

spec fn size_of(bucket: Bucket?) -> Int { bucket?.records.size else 0 }

spec fn is_report(sent: Message, server: Server) -> Bool {
  sent is :to_coordinator(:report(address, tally))
    and address == server.address
    and tally == server.gauge.tally
}

pub spec fn without_report(sent: [Message]) -> [Message] {
  if sent.last() is some(:to_coordinator(:report(_, _))) { sent[..sent.size - 1] } else { sent }
}
