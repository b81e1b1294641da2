// The arithmetic of linear hashing: which buckets exist, and which of them a hash belongs to.

pub type Hash = Int where 0 <= it < 1 << 32

// How many of a hash's low bits are used.
pub type Level = Int where 0 <= it <= 32

// A bucket's number, which is also the number of the server that keeps it.
pub type Address = Int where 0 <= it < 1 << 32

pub fn low_bits(hash: Hash, level: Level) -> Address {
  claim result == hash % (1 << level)

  hash & ((1 << level) - 1)
}

// All that one bucket knows of the layout. It owns the hashes whose low `level` bits are `address`.
pub data Place { address: Address, level: Level } where address < 1 << level

pub fn Place.owns(self, hash: Hash) -> Bool { low_bits(hash, @level) == @address }

// The two places that a split makes of this one.
pub fn Place.halves(self) -> (Place, Place) {
  require @level < 32
  claim every hash: Hash { @owns(hash) == (result.0.owns(hash) or result.1.owns(hash)) }

  level = @level + 1
  (Place { address: @address, level }, Place { address: @address + (1 << @level), level })
}

// The two numbers that describe every bucket. A round starts with 2^level buckets and splits each
// in turn. Those below `next` have had their turn, and use one more bit of the hash.
pub data Layout { level: Level, next: Address } where level < 32 and next < 1 << level

pub const one_bucket = Layout { level: 0, next: 0 }

pub fn Layout.bucket_count(self) -> Int { (1 << @level) + @next }

pub fn Layout.address_of(self, hash: Hash) -> Address {
  claim result < @bucket_count()

  // The textbook's rule: use one more bit, unless that names a bucket that isn't there yet.
  spec longer = hash % (1 << (@level + 1))
  claim result == if longer < (1 << @level) + @next { longer } else { hash % (1 << @level) }

  address = low_bits(hash, @level)
  if address < @next { low_bits(hash, @level + 1) } else { address }
}

pub fn Layout.place_of(self, address: Address) -> Place {
  require address < @bucket_count()

  has_split = address < @next or address >= 1 << @level
  Place { address, level: if has_split { @level + 1 } else { @level } }
}

pub fn Layout.can_grow(self) -> Bool { @bucket_count() < (1 << 32) - 1 }

// The layout after bucket `next` has split.
pub fn Layout.grown(self) -> Layout {
  require @can_grow()
  claim result.bucket_count() == @bucket_count() + 1

  if @next + 1 < 1 << @level {
    Layout { level: @level, next: @next + 1 }
  } else {
    Layout { level: @level + 1, next: 0 }
  }
}

// The layout before the latest split.
pub fn Layout.shrunk(self) -> Layout {
  require @bucket_count() > 1
  claim result.grown() == self

  if @next > 0 {
    Layout { level: @level, next: @next - 1 }
  } else {
    Layout { level: @level - 1, next: (1 << (@level - 1)) - 1 }
  }
}

// Each hash is owned by one bucket, which is the one that the layout gives as its address.
pub proof fn one_bucket_owns_each_hash(layout: Layout, address: Address, hash: Hash) {
  require address < layout.bucket_count()

  claim layout.place_of(address).owns(hash) == (layout.address_of(hash) == address)
}

// A split only changes addresses from the next bucket in the rotation to the new bucket.
pub proof fn growth_readdresses_only_the_next_bucket(layout: Layout, hash: Hash) {
  require layout.can_grow()

  claim if layout.grown().address_of(hash) != layout.address_of(hash) {
    layout.address_of(hash) == layout.next
      and layout.grown().address_of(hash) == layout.bucket_count()
  }
}

// Where a layout puts a server's bucket, which is nowhere if the server is a spare.
pub spec fn place_in(layout: Layout, address: Address) -> Place? {
  if address < layout.bucket_count() { layout.place_of(address) } else { none }
}

// A split leaves every other server as it was.
pub proof fn growth_moves_only_two_servers(layout: Layout, address: Address) {
  require layout.can_grow() and address != layout.next and address != layout.bucket_count()

  claim place_in(layout.grown(), address) == place_in(layout, address)
}
