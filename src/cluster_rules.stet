// What holds of all the nodes together, in every state that any loss, repeat, reordering or restart
// can lead to. Only proofs look at more than one node like this.
part of cluster

// What the server at an address has saved. One that no message has needed yet is a spare.
spec data Holding { bucket: Bucket?, parcel: Bucket?, last_change: Int }

spec fn holding(servers: [Server], address: Address) -> Holding {
  if address >= servers.size {
    return Holding { bucket: none, parcel: none, last_change: 0 }
  }

  server = servers[address]
  Holding { bucket: server.bucket, parcel: server.parcel, last_change: server.last_change }
}

spec fn has_acted(servers: [Server], address: Address, change: Change) -> Bool {
  holding(servers, address).last_change >= change.number
}

spec fn counted_by(servers: [Server], address: Address) -> Tally {
  if address < servers.size { servers[address].gauge.tally } else { Tally {} }
}

spec fn heard_from(coordinator: Coordinator, address: Address) -> Tally {
  coordinator.heard.get(address) else Tally {}
}

// Every server is where the layout puts it, but for its part in the open change. The giver acts
// first, and has the newest bucket as its parcel until the taker does.
spec fn is_in_step(coordinator: Coordinator, servers: [Server]) -> Bool {
  (every address: Address { keeps_step(coordinator, address, holding(servers, address)) })
    and if coordinator.open_change is some(change) {
      if has_acted(servers, change.taker(), change) {
        has_acted(servers, change.giver(), change)
      } else if has_acted(servers, change.giver(), change) {
        holding(servers, change.giver()).parcel is some(parcel)
          and parcel.place == place_in(change.larger(), change.smaller.bucket_count())
      } else {
        true
      }
    }
}

spec fn keeps_step(coordinator: Coordinator, address: Address, server: Holding) -> Bool {
  place: Place? = server.bucket?.place
  if server.last_change > coordinator.splits + coordinator.rejoins { return false }
  change = coordinator.open_change
    else return place == place_in(coordinator.layout, address) and server.parcel is none

  if server.last_change < change.number {
    place == place_in(change.before(), address) and server.parcel is none
  } else {
    place == place_in(change.after(), address)
      and (address == change.giver() or (address == change.taker() and server.parcel is none))
  }
}

// A giver that's done passes on no more than its taker has counted.
spec fn relays_truly(servers: [Server], change: Change) -> Bool {
  giver = servers.get(change.giver()) else return true
  is_done = giver.last_change == change.number and giver.parcel is none
  not is_done or giver.takers_tally.is_within(counted_by(servers, change.taker()))
}

// This is true of each message that a node sends, and stays true for good. So the network may
// deliver any of them, at any time and however often.
pub spec fn Cluster.admits(self, message: Message) -> Bool {
  is_admitted(@coordinator, @servers, message)
}

spec fn is_admitted(coordinator: Coordinator, servers: [Server], message: Message) -> Bool {
  open = coordinator.open_change
  match message {
    :to_server(address, :order(change)) => was_ordered(coordinator, change)
      and address == change.giver()
      and (open == change or has_acted(servers, address, change))
    :to_server(address, :parcel(change, parcel)) => was_ordered(coordinator, change)
      and address == change.taker()
      and (has_acted(servers, address, change)
        or (open == change
          and holding(servers, change.giver()).parcel is some(kept)
          and identical(kept, parcel)))
    :to_server(address, :received(change, tally)) => was_ordered(coordinator, change)
      and address == change.giver()
      and tally.is_within(counted_by(servers, change.taker()))
      and (open != change or has_acted(servers, change.taker(), change))
    :to_coordinator(:done(change, tally)) => was_ordered(coordinator, change)
      and (open != change
        or (has_acted(servers, change.giver(), change)
          and holding(servers, change.giver()).parcel is none
          and tally.is_within(counted_by(servers, change.taker()))))
    :to_coordinator(:report(address, tally)) => tally.is_within(counted_by(servers, address))
    :to_server(address, :noted(tally)) => tally.is_within(heard_from(coordinator, address))
    :to_server(_, :request(_, _) | :search(_)) | :to_client(_, _) => true
  }
}

spec fn was_ordered(coordinator: Coordinator, change: Change) -> Bool {
  if coordinator.open_change is some(open) {
    change == open or change.number < open.number
  } else {
    change.number <= coordinator.splits + coordinator.rejoins
  }
}

// The server that has a key's bucket, or none while the key is on its way to another server.
spec fn Cluster.home(self, key: Key) -> Address? {
  change = @coordinator.open_change else return @coordinator.layout.address_of(key.hash)
  from = change.before().address_of(key.hash)
  to = change.after().address_of(key.hash)
  if from == to or not has_acted(@servers, change.giver(), change) { return from }
  if has_acted(@servers, change.taker(), change) { to } else { none }
}

// The bucket that a key belongs in, which is the giver's parcel while it's on its way.
spec fn Cluster.keeper(self, key: Key) -> Bucket? {
  if @home(key) is some(address) { return holding(@servers, address).bucket }
  holding(@servers, (try @coordinator.open_change).giver()).parcel
}

// The request that a message has a server carry out, or find that it has already.
spec fn Cluster.serves(self, message: Message) -> Request? {
  :to_server(address, :request(request, _)) = message else return none
  if owns(holding(@servers, address).bucket, request.key) { request } else { none }
}

// A record only changes when a request for it is served. What has been served is never forgotten,
// wherever the key goes, so a late copy of a request changes nothing.
spec fn keeps_record(before: Cluster, message: Message, after: Cluster, key: Key) -> Bool {
  if before.serves(message) is some(request) and request.key == key {
    before.keeper(key) is some(was)
      and after.keeper(key) is some(now)
      and is_served(was, request, now)
      and remembers(now, was)
  } else {
    carries_over(before.keeper(key), after.keeper(key), key)
  }
}

spec fn carries_over(before: Bucket?, after: Bucket?, key: Key) -> Bool {
  before is some(was)
    and after is some(now)
    and now.records.get(key) == was.records.get(key)
    and remembers(now, was)
}

// While no change is open, the key's own bucket answers a request, and any other server forwards it
// by `hop`. If its correction began with no missing bucket, as a client's does, it ends with none,
// and sends that key straight to its bucket.
spec fn routes(after: Cluster, address: Address, body: ToServer, sent: [Message]) -> Bool {
  :request(request, route) = body else return true
  if after.coordinator.open_change is not none { return true }

  layout = after.coordinator.layout
  hash = request.key.hash
  was_sound = route.known.bucket_count() <= layout.bucket_count()
  if address != layout.address_of(hash) {
    return sent is [:to_server(next, :request(forwarded, onward))]
      and next == hop(layout, address, hash)
      and forwarded == request
      and not onward.path.is_empty()
      and (not was_sound or onward.known.bucket_count() <= layout.bucket_count())
  }

  receipt = after.keeper(request.key)?.receipts.get(request.client) else return false
  if receipt.serial > request.serial { return sent.is_empty() }  // The client has moved on.
  sent is [:to_client(name, :reply(reply))]
    and name == request.client
    and reply.receipt == receipt.value
    and receipt.serial == request.serial
    and if reply.correction is some(correction) {
      not was_sound
        or (correction.bucket_count() <= layout.bucket_count()
          and correction.address_of(hash) == address)
    } else {
      route.path.is_empty()
    }
}

// An answer to a search has the archive's very record for each key that its place owns, if that
// matches, and has no other. So a record can't be elsewhere while an answer crosses off its hash.
spec fn tells_truly(cluster: Cluster, query: Query, sent: [Message], key: Key) -> Bool {
  every message in sent {
    if message is :to_client(name, :matches(matches)) {
      name == query.client
        and matches.serial == query.serial
        and if matches.place.owns(key.hash) {
          cluster.keeper(key) is some(bucket)
            and matches.records.get(key) == match_in(bucket, query.filter, key)
        } else {
          not matches.records.has(key)
        }
    }
  }
}

// Whether it's too late for a new request or scan under this name to have this serial.
spec fn Cluster.is_spent(self, name: Str, serial: Serial) -> Bool {
  client = @clients.get(name) else return serial.session <= @sessions
  serial <= client.last_serial
}

// Whether a serial is from before the client that has this name, or that takes it next.
spec fn Cluster.is_retired(self, name: Str, serial: Serial) -> Bool {
  client = @clients.get(name) else return serial.session <= @sessions
  serial.session < client.last_serial.session
}

spec fn keeps_serials(before: Cluster, after: Cluster) -> Bool {
  every name: Text {
    every serial: Serial {
      (not before.is_spent(name, serial) or after.is_spent(name, serial))
        and (not before.is_retired(name, serial) or after.is_retired(name, serial))
    }
  }
}

// A request or a scan gets a serial that's later than any that its name has had. If the name was
// free, that's a new client's number 1, and the client believes in one bucket.
spec fn begins_afresh(before: Cluster, name: Str, after: Cluster) -> Bool {
  after.clients.get(name) is some(client)
    and not before.is_spent(name, client.last_serial)
    and (before.clients.has(name)
      or (client.last_serial.number == 1 and client.believed.bucket_count() == 1))
}

spec fn serial_of(answer: ToClient) -> Serial {
  match answer {
    :reply(reply) => reply.receipt.serial
    :matches(matches) => matches.serial
  }
}

// Every key has a bucket, and no other server's bucket has its record.
pub proof fn each_record_is_in_one_bucket(cluster: Cluster, key: Key, address: Address) {
  spec bucket = holding(cluster.servers, address).bucket
  claim owns(cluster.keeper(key), key)
  claim if bucket is some(own) and own.records.has(key) { cluster.home(key) == address }
  claim owns(bucket, key) == (cluster.home(key) == address)

  every_key_has_a_keeper(cluster, key)
  only_the_keeper_owns(cluster, key, address)
}

// A server goes on reporting until the coordinator has heard exactly what it has counted.
pub proof fn no_overflow_goes_unheard(cluster: Cluster, address: Address) {
  require address < cluster.servers.size

  spec server = cluster.servers[address]
  claim if server.retry().is_empty() {
    heard_from(cluster.coordinator, address) == server.gauge.tally
  }
}

// A new order or parcel finds its server as the change expects, with no parcel of its own. So the
// cluster's claims don't rest on the checks that a server makes of these at run time.
pub proof fn no_change_surprises_a_server(cluster: Cluster, address: Address, body: ToServer) {
  require cluster.admits(:to_server(address, body))

  spec server = holding(cluster.servers, address)
  claim if body is :order(change) | :parcel(change, _) and change.number > server.last_change {
    cluster.coordinator.open_change == change
      and server.parcel is none
      and server.bucket?.place == place_in(change.before(), address)
      and if body is :parcel(_, parcel) {
        parcel.place == place_in(change.larger(), change.smaller.bucket_count())
      } else {
        server.bucket is not none
      }
  }
}
