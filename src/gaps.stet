// The hashes that a scan has had no answer for. It keeps track of hashes and not of servers, so a
// record can't slip past it by moving.
import ./layout { Hash, Layout, Level, Place, low_bits, one_bucket_owns_each_hash }

pub type Gaps {
  // No two of these overlap.
  parts: Set<Place>,
  // No part uses more bits than this.
  deepest: Level,
}

pub spec fn Gaps.lacks(self, hash: Hash) -> Bool {
  any part in @parts { part.owns(hash) }
}

// At first it lacks every bucket of a layout.
pub fn Gaps.new(layout: Layout) -> Gaps {
  claim every hash: Hash { result.lacks(hash) }

  var parts = Set<Place>()
  for address in 0..layout.bucket_count() { parts.add(layout.place_of(address)) }

  prove every hash: Hash {
    parts.has(layout.place_of(layout.address_of(hash)))
      and layout.place_of(layout.address_of(hash)).owns(hash)
  } by {
    one_bucket_owns_each_hash(layout, layout.address_of(hash), hash)
  }

  Gaps { parts, deepest: layout.level + 1 }
}

pub fn Gaps.is_empty(self) -> Bool {
  claim every hash: Hash { not (result and @lacks(hash)) }

  @parts.is_empty()
}

pub fn Gaps.has(self, part: Place) -> Bool { @parts.has(part) }

pub fn Gaps.list(self) -> List<Place> { @parts.keys() }

// Crosses off the hashes of a bucket that has answered. Returns none if none of them was lacking,
// and otherwise the new parts that are left over from a wider one.
pub fn Gaps.fill(edit self, answered: Place) -> List<Place>? {
  claim every hash: Hash {
    if (old self).lacks(hash) { @lacks(hash) or (result is not none and answered.owns(hash)) }
  }

  halves = @halve_down_to(answered)
  if not @remove_within(answered) { return none }
  halves.filter(half => @parts.has(half))
}

// If the bucket has split more often than the scan knew, it's only a piece of some part.
fn Gaps.halve_down_to(edit self, answered: Place) -> List<Place> {
  claim every hash: Hash {
    if (old self).lacks(hash) { @lacks(hash) }
  }

  var halves = List<Place>()
  for level in 0..answered.level {
    wider = Place { address: low_bits(answered.address, level), level }
    if not @parts.swap_remove(wider) { continue }

    (low, high) = wider.halves()
    @parts.add(low)
    @parts.add(high)
    halves.extend([low, high])
    @deepest = max(@deepest, level + 1)
  }

  halves
}

// If other buckets have rejoined it, it has several parts. Returns false if it has none.
fn Gaps.remove_within(edit self, place: Place) -> Bool {
  claim every hash: Hash {
    if (old self).lacks(hash) { @lacks(hash) or (result and place.owns(hash)) }
  }

  if @parts.swap_remove(place) { return true }
  if place.level >= @deepest { return false }

  (low, high) = place.halves()
  was_in_low = @remove_within(low)
  @remove_within(high) or was_in_low
}
