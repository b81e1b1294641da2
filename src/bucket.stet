// One bucket's records, and how they're served, split and rejoined.
import ./key { Key }
import ./layout { Layout, Place }

pub type Action = get | put(Text) | delete

// A client has one request open at a time, and numbers them from 1. It has a higher session than
// any client that started before it, so a name's serials go on rising when a new client takes it.
pub data Serial { session: Int, number: Int }

pub Serial is Ordered

pub data Request { client: Text, serial: Serial, key: Key, action: Action }

// Shows that a request was carried out. `found` is the value that its key had just before.
pub data Receipt { serial: Serial, found: Text? }

pub type Bucket {
  pub readonly place: Place,
  pub readonly records: Map<Key, Text>,
  // The latest receipt for each name. These go wherever the records go, since a late copy of a
  // request is forwarded to its key's new bucket. So many buckets share one, and the value in it.
  pub readonly receipts: Map<Text, Frozen<Receipt>>,
}
  // No record is ever in the wrong bucket.
  claim every key, _ in @records { @place.owns(key.hash) }

pub fn Bucket.first() -> Bucket {
  claim result.place.level == 0 and result.records.is_empty() and result.receipts.is_empty()

  Bucket { place: Place { address: 0, level: 0 }, records: Map(), receipts: Map() }
}

pub fn Bucket.has_served(self, client: Str, serial: Serial) -> Bool {
  @receipts.get(client) is some(receipt) and receipt.serial >= serial
}

// Carries out a request, unless it has been already. Returns the client's latest receipt.
pub fn Bucket.serve(edit self, request: Request) -> Receipt {
  require @place.owns(request.key.hash)
  claim is_served(old self, request, self) and @receipts.get(request.client)?.value == result

  // No request is ever forgotten, so a late copy can't undo a newer write.
  claim @has_served(request.client, request.serial) and remembers(self, old self)

  if @has_served(request.client, request.serial) { return @receipts[request.client].value }
  found: Text? = match request.action {
    :get => @records.get(request.key)
    :put(value) => @records.put(request.key, value)
    :delete => @records.swap_remove(request.key)
  }

  receipt = Receipt { serial: request.serial, found }
  @receipts[request.client] = Frozen.of(receipt)
  receipt
}

// Takes this bucket's turn in the rotation, and returns the bucket that `layout.grown()` adds.
pub fn Bucket.split(edit self, layout: Layout) -> Bucket {
  require @place == layout.place_of(layout.next)
  claim is_split(old self, layout, self, result)

  grown = layout.grown()
  kept = grown.place_of(layout.next)
  moved = @records.filter((key, _) => not kept.owns(key.hash))
  @records.retain((key, _) => kept.owns(key.hash))
  @place = kept
  Bucket { place: grown.place_of(layout.bucket_count()), records: moved, receipts: @receipts }
}

// Undoes the split of `layout.next`, by taking back the bucket that it made.
pub fn Bucket.rejoin(edit self, newest: Bucket, layout: Layout) {
  require @place == layout.grown().place_of(layout.next)
  require newest.place == layout.grown().place_of(layout.bucket_count())
  claim is_rejoined(old self, newest, layout, self)
  claim remembers(self, old self) and remembers(self, newest)

  @place = layout.place_of(layout.next)
  for key, value in newest.records {
    invariant every other: Key {
      if newest.records.has(other) and not _rest.has(other) {
        @records.get(other) == newest.records.get(other)
      } else {
        @records.get(other) == (old @records).get(other)
      }
    }

    @records[key] = value
  }

  for client, receipt in newest.receipts {
    invariant every other: Text {
      if _rest.has(other) {
        @receipts.get(other) == (old @receipts).get(other)
      } else {
        @receipts.get(other) == later((old @receipts).get(other), newest.receipts.get(other))
      }
    }

    edit latest = @receipts.get_or_insert(client, receipt)
    if latest.serial < receipt.serial { latest = receipt }
  }
}

// What it means to serve, split and rejoin. The server's claims use these too.

pub spec fn is_served(before: Bucket, request: Request, after: Bucket) -> Bool {
  // A request that comes again changes nothing.
  if before.has_served(request.client, request.serial) { return identical(after, before) }

  // A new one finds what was stored, and changes its own record and receipt and no others.
  found: Text? = before.records.get(request.key)
  after.place == before.place
    and after.receipts.get(request.client)?.value == Receipt { serial: request.serial, found }
    and match request.action {
      :get => after.records.get(request.key) == found
      :put(value) => after.records.get(request.key) == value
      :delete => not after.records.has(request.key)
    }
    and every key: Key {
      key == request.key or after.records.get(key) == before.records.get(key)
    }
    and every client: Text {
      client == request.client or after.receipts.get(client) == before.receipts.get(client)
    }
}

pub spec fn is_split(whole: Bucket, layout: Layout, kept: Bucket, moved: Bucket) -> Bool {
  if not layout.can_grow() { return false }
  grown = layout.grown()
  kept.place == grown.place_of(layout.next)
    and moved.place == grown.place_of(layout.bucket_count())
    // A record moves if its address changes, and otherwise stays. None is altered or made up.
    and every key: Key {
      if grown.address_of(key.hash) != layout.address_of(key.hash) {
        moved.records.get(key) == whole.records.get(key) and not kept.records.has(key)
      } else {
        kept.records.get(key) == whole.records.get(key) and not moved.records.has(key)
      }
    }
    // Both halves remember what has been served.
    and identical(kept.receipts, whole.receipts)
    and identical(moved.receipts, whole.receipts)
}

pub spec fn is_rejoined(kept: Bucket, newest: Bucket, layout: Layout, whole: Bucket) -> Bool {
  whole.place == layout.place_of(layout.next)
    // It has the records of both halves, and no others.
    and every key, value in kept.records { whole.records.get(key) == value }
    and every key, value in newest.records { whole.records.get(key) == value }
    and every key, _ in whole.records { kept.records.has(key) or newest.records.has(key) }
    // It remembers what either half has served, and nothing else.
    and every client: Text {
      whole.receipts.get(client) == later(kept.receipts.get(client), newest.receipts.get(client))
    }
}

spec fn later(a: Frozen<Receipt>?, b: Frozen<Receipt>?) -> Frozen<Receipt>? {
  if a is some(first) and b is some(second) and first.serial < second.serial { b } else { a else b }
}

pub spec fn remembers(later: Bucket, earlier: Bucket) -> Bool {
  every client, receipt in earlier.receipts { later.has_served(client, receipt.serial) }
}
