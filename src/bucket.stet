// One bucket's records, and how they're served, split and rejoined.
import ./key { Key }
import ./layout { Layout, Place }

pub type Action = get | put(Text) | delete

// A client has one request open at a time, and numbers them from 1.
pub data Request { client: Text, serial: Int, key: Key, action: Action }

// Shows that a request was carried out. `found` is the value that its key had just before.
pub data Receipt { serial: Int, found: Text? }

pub type Bucket {
  pub readonly place: Place,
  pub readonly records: Map<Key, Text>,
  // The latest receipt for each client. These go wherever the records go, since a late copy of a
  // request is forwarded to its key's new bucket.
  pub readonly receipts: Map<Text, Receipt>,
}
  // No record is ever in the wrong bucket.
  claim every key, _ in @records { @place.owns(key.hash) }

pub fn Bucket.first() -> Bucket {
  Bucket { place: Place { address: 0, level: 0 }, records: Map(), receipts: Map() }
}

pub fn Bucket.has_served(self, client: Str, serial: Int) -> Bool {
  @receipts.get(client) is some(receipt) and receipt.serial >= serial
}

// Carries out a request, unless it has been already. Returns the client's latest receipt.
pub fn Bucket.serve(edit self, request: Request) -> Receipt {
  require @place.owns(request.key.hash)

  // A request that comes again changes nothing.
  claim @has_served(request.client, request.serial)
  claim if (old self).has_served(request.client, request.serial) { identical(self, old self) }

  // A new one finds what was stored, and changes its own record and no other.
  claim if not (old self).has_served(request.client, request.serial) {
    result == Receipt { serial: request.serial, found: (old @records).get(request.key) }
      and match request.action {
        :get => @records.get(request.key) == result.found
        :put(value) => @records.get(request.key) == value
        :delete => not @records.has(request.key)
      }
  }

  claim every key: Key {
    key == request.key or @records.get(key) == (old @records).get(key)
  }

  claim every client: Text {
    client == request.client or @receipts.get(client) == (old @receipts).get(client)
  }

  claim @receipts.get(request.client) == result and @place == old @place

  if @has_served(request.client, request.serial) { return @receipts[request.client] }
  found: Text? = match request.action {
    :get => @records.get(request.key)
    :put(value) => @records.put(request.key, value)
    :delete => @records.swap_remove(request.key)
  }

  receipt = Receipt { serial: request.serial, found }
  @receipts[request.client] = receipt
  receipt
}

// Takes this bucket's turn in the rotation, and returns the bucket that `layout.grown()` adds.
pub fn Bucket.split(edit self, layout: Layout) -> Bucket {
  require @place == layout.place_of(layout.next)

  claim @place == layout.grown().place_of(layout.next)
  claim result.place == layout.grown().place_of(layout.bucket_count())

  // A record moves if its address changes, and otherwise stays. None is altered or made up.
  claim every key: Key {
    if layout.grown().address_of(key.hash) != layout.address_of(key.hash) {
      result.records.get(key) == (old @records).get(key) and not @records.has(key)
    } else {
      @records.get(key) == (old @records).get(key) and not result.records.has(key)
    }
  }

  // Both halves remember what has been served.
  claim @receipts == old @receipts and result.receipts == old @receipts

  grown = layout.grown()
  kept = grown.place_of(layout.next)
  moved = @records.filter((key, _) => not kept.owns(key.hash))
  @records.retain((key, _) => kept.owns(key.hash))
  @place = kept
  Bucket { place: grown.place_of(layout.bucket_count()), records: moved, receipts: @receipts }
}

// Undoes the split of `layout.next`, by taking back the bucket that it made.
pub fn Bucket.rejoin(edit self, newest: Bucket, layout: Layout) {
  require @place == layout.grown().place_of(layout.next)
  require newest.place == layout.grown().place_of(layout.bucket_count())

  claim @place == layout.place_of(layout.next)

  // It has the records of both halves, and no others.
  claim every key, value in old @records { @records.get(key) == value }
  claim every key, value in newest.records { @records.get(key) == value }
  claim every key, _ in @records { (old @records).has(key) or newest.records.has(key) }

  // It remembers what either half has served.
  claim every client, receipt in old @receipts { @has_served(client, receipt.serial) }
  claim every client, receipt in newest.receipts { @has_served(client, receipt.serial) }

  @place = layout.place_of(layout.next)
  for key, value in newest.records { @records[key] = value }
  for client, receipt in newest.receipts {
    edit latest = @receipts.get_or_insert(client, receipt)
    if latest.serial < receipt.serial { latest = receipt }
  }
}
