// Why each step of a server keeps the rules in cluster_rules.stet.
part of cluster

proof fn a_bucket_owns_what_its_layout_gives_it(layout: Layout, address: Address, key: Key) {
  claim (place_in(layout, address) is some(place) and place.owns(key.hash))
    == (layout.address_of(key.hash) == address)
}

proof fn a_change_readdresses_from_giver_to_taker(change: Change, key: Key) {
  require change.smaller.can_grow()

  spec from = change.before().address_of(key.hash)
  spec to = change.after().address_of(key.hash)
  claim from == to or (from == change.giver() and to == change.taker())
  claim if change.kind == :split { from != change.taker() } else { to != change.giver() }

  // A rejoin is the same step of the rotation, taken backward.
  growth_readdresses_only_the_next_bucket(change.smaller, key.hash)
}

proof fn only_the_keeper_owns(cluster: Cluster, key: Key, address: Address) {
  claim owns(holding(cluster.servers, address).bucket, key) == (cluster.home(key) == address)

  if cluster.coordinator.open_change is some(change) {
    a_change_readdresses_from_giver_to_taker(change, key)
    a_bucket_owns_what_its_layout_gives_it(change.before(), address, key)
    a_bucket_owns_what_its_layout_gives_it(change.after(), address, key)
  } else {
    a_bucket_owns_what_its_layout_gives_it(cluster.coordinator.layout, address, key)
  }
}

proof fn every_key_has_a_keeper(cluster: Cluster, key: Key) {
  claim owns(cluster.keeper(key), key)

  if cluster.home(key) is some(address) {
    only_the_keeper_owns(cluster, key, address)
  } else if cluster.coordinator.open_change is some(change) {
    a_change_readdresses_from_giver_to_taker(change, key)
    a_bucket_owns_what_its_layout_gives_it(change.larger(), change.smaller.bucket_count(), key)
  }
}

proof fn a_server_keeps_step(
  before: Cluster,
  address: Address,
  body: ToServer,
  sent: [Message],
  after: Server,
) {
  require address < before.servers.size and before.admits(:to_server(address, body))
  require handles(before.servers[address], body, after, sent)

  spec saved = Holding {
    bucket: after.bucket,
    parcel: after.parcel,
    last_change: after.last_change,
  }

  claim keeps_step(before.coordinator, address, saved)
}

// Only the server at this address differs, and it has handled an admitted message.
spec fn is_server_step(
  before: Cluster,
  address: Address,
  body: ToServer,
  sent: [Message],
  after: Cluster,
) -> Bool {
  address < before.servers.size
    and after.servers.size == before.servers.size
    and identical(after.coordinator, before.coordinator)
    and (every other: Address {
      other == address or identical(holding(after.servers, other), holding(before.servers, other))
    })
    and before.admits(:to_server(address, body))
    and handles(before.servers[address], body, after.servers[address], sent)
}

proof fn a_server_keeps_each_record(
  before: Cluster,
  address: Address,
  body: ToServer,
  sent: [Message],
  after: Cluster,
  key: Key,
) {
  require is_server_step(before, address, body, sent, after)
  claim keeps_record(before, :to_server(address, body), after, key)

  every_key_has_a_keeper(before, key)
  match body {
    :request(request, route) => serving_keeps(before, address, request, route, sent, after, key)
    :order(change) if not has_acted(before.servers, address, change) =>
      giving_keeps(before, change, sent, after, key)
    :parcel(change, parcel) if not has_acted(before.servers, address, change) =>
      taking_keeps(before, change, parcel, sent, after, key)
    else => prove identical(after.keeper(key), before.keeper(key))
  }
}

proof fn serving_keeps(
  before: Cluster,
  address: Address,
  request: Request,
  route: Route,
  sent: [Message],
  after: Cluster,
  key: Key,
) {
  require is_server_step(before, address, :request(request, route), sent, after)
  claim keeps_record(before, :to_server(address, :request(request, route)), after, key)

  every_key_has_a_keeper(before, key)
  only_the_keeper_owns(before, key, address)
  prove after.home(key) == before.home(key)
  if before.home(key) != address or not owns(before.servers[address].bucket, request.key) {
    prove identical(after.keeper(key), before.keeper(key))
  } else if before.keeper(key) is some(was) and after.keeper(key) is some(now) {
    prove is_served(was, request, now)
    prove remembers(now, was)
  }
}

proof fn giving_keeps(before: Cluster, change: Change, sent: [Message], after: Cluster, key: Key) {
  require is_server_step(before, change.giver(), :order(change), sent, after)
  require not has_acted(before.servers, change.giver(), change)
  claim carries_over(before.keeper(key), after.keeper(key), key)

  every_key_has_a_keeper(before, key)
  every_key_has_a_keeper(after, key)
  a_change_readdresses_from_giver_to_taker(change, key)
  prove not has_acted(before.servers, change.taker(), change)
  prove before.home(key) == change.before().address_of(key.hash)
  if before.home(key) != change.giver() { prove identical(after.keeper(key), before.keeper(key)) }
}

proof fn taking_keeps(
  before: Cluster,
  change: Change,
  parcel: Bucket,
  sent: [Message],
  after: Cluster,
  key: Key,
) {
  require is_server_step(before, change.taker(), :parcel(change, parcel), sent, after)
  require not has_acted(before.servers, change.taker(), change)
  claim carries_over(before.keeper(key), after.keeper(key), key)

  every_key_has_a_keeper(before, key)
  every_key_has_a_keeper(after, key)
  a_change_readdresses_from_giver_to_taker(change, key)
  prove has_acted(before.servers, change.giver(), change)
  prove after.home(key) == change.after().address_of(key.hash)
  prove if before.home(key) is none { identical(before.keeper(key), parcel) }
  if after.home(key) != change.taker() or change.kind == :split {
    prove identical(after.keeper(key), before.keeper(key))
  } else if before.servers[change.taker()].bucket is some(kept)
      and after.keeper(key) is some(whole) {
    prove is_rejoined(kept, parcel, change.smaller, whole)
    prove remembers(whole, kept) and remembers(whole, parcel)
    if before.home(key) is none {
      only_the_keeper_owns(before, key, change.taker())
      prove not kept.records.has(key)
      prove whole.records.get(key) == parcel.records.get(key)
    } else {
      a_bucket_owns_what_its_layout_gives_it(change.larger(), change.giver(), key)
      prove not parcel.records.has(key)
      prove whole.records.get(key) == kept.records.get(key)
    }
  }
}

proof fn a_settled_server_routes(
  before: Cluster,
  address: Address,
  body: ToServer,
  sent: [Message],
  after: Cluster,
) {
  require is_server_step(before, address, body, sent, after)
  claim routes(after, address, body, sent)

  :request(request, route) = body else return
  if before.coordinator.open_change is not none { return }

  layout = before.coordinator.layout
  only_the_keeper_owns(before, request.key, address)
  prove keeps_step(before.coordinator, address, holding(before.servers, address))
  if address < layout.bucket_count() {
    every_bucket_can_correct(layout, address)
    if route.known.bucket_count() <= layout.bucket_count() {
      corrections_never_overshoot(layout, route.known, address)
      corrections_mend_the_mistake(layout, route.known, request.key.hash)
    }
  }
}

proof fn a_server_tells_truly(
  before: Cluster,
  address: Address,
  search: Search,
  sent: [Message],
  after: Cluster,
  key: Key,
) {
  require is_server_step(before, address, :search(search), sent, after)
  claim tells_truly(after, search.query.value, sent, key)

  only_the_keeper_owns(after, key, address)
}
