// How a request finds its bucket with no directory. Each server decides from its own place alone,
// which is none if it's a spare: a server whose bucket has rejoined, or hasn't been made yet.
import ./layout { Address, Hash, Layout, Place, low_bits, one_bucket }

// Where a server sends a request. That's its own address if it owns the hash.
pub fn next_stop(place: Place?, hash: Hash) -> Address {
  // Bucket 0 always exists, and is where a client that knows nothing would begin.
  here = place else return 0
  if here.owns(hash) { return here.address }

  // The bucket that all of our bits name may not exist yet, so prefer the one that it splits from.
  far = low_bits(hash, here.level)
  near = low_bits(hash, here.level - 1)
  if here.address < near < far { near } else { far }
}

// The largest layout stops one split short of 2^32 buckets, so no bucket is a half of that split.
fn is_in_some_layout(place: Place) -> Bool {
  place.level < 32 or low_bits(place.address, 31) < (1 << 31) - 1
}

// The smallest layout that has a bucket in this place.
pub fn implied_layout(place: Place) -> Layout {
  require is_in_some_layout(place)
  claim never panics

  if place.level == 0 { return one_bucket }
  Layout { level: place.level - 1, next: low_bits(place.address, place.level - 1) }.grown()
}

// Improves the correction that a misdirected request carries with what one more bucket knows.
pub fn corrected(so_far: Layout, place: Place) -> Layout {
  require is_in_some_layout(place)
  claim never panics

  implied = implied_layout(place)
  if implied.bucket_count() > so_far.bucket_count() { implied } else { so_far }
}

// What a request knows of the layout once it has been to a server. A spare adds nothing.
pub spec fn known_after(so_far: Layout, place: Place?) -> Layout {
  if place is some(here) and is_in_some_layout(here) { corrected(so_far, here) } else { so_far }
}

// One step of a request, while every server is where `actual` puts it. `Cluster.deliver` claims
// that the servers take this step.
pub spec fn hop(actual: Layout, from: Address, hash: Hash) -> Address {
  if from < actual.bucket_count() {
    next_stop(actual.place_of(from), hash)
  } else {
    next_stop(none, hash)
  }
}

// A client that has missed any number of splits reaches the right bucket within two forwards, and
// by way of a bucket that exists.
pub proof fn two_forwards_catch_up(actual: Layout, believed: Layout, hash: Hash) {
  require believed.bucket_count() <= actual.bucket_count()

  spec second = hop(actual, believed.address_of(hash), hash)
  claim second < actual.bucket_count()
  claim hop(actual, second, hash) == actual.address_of(hash)
}

// Whatever a client believes, even in buckets that have since rejoined, three forwards are enough.
pub proof fn three_forwards_reach_any_record(actual: Layout, believed: Layout, hash: Hash) {
  spec second = hop(actual, believed.address_of(hash), hash)
  claim hop(actual, hop(actual, second, hash), hash) == actual.address_of(hash)
}

// Every bucket of every layout can work out a correction.
pub proof fn every_bucket_can_correct(actual: Layout, address: Address) {
  require address < actual.bucket_count()

  claim is_in_some_layout(actual.place_of(address))
}

// A correction never names a bucket that doesn't exist.
pub proof fn corrections_never_overshoot(actual: Layout, so_far: Layout, address: Address) {
  require so_far.bucket_count() <= actual.bucket_count() and address < actual.bucket_count()

  claim corrected(so_far, actual.place_of(address)).bucket_count() <= actual.bucket_count()
}

// Once its owner has added to a correction, the corrected client sends that hash straight there.
pub proof fn corrections_mend_the_mistake(actual: Layout, so_far: Layout, hash: Hash) {
  require so_far.bucket_count() <= actual.bucket_count()

  spec owner = actual.address_of(hash)
  claim corrected(so_far, actual.place_of(owner)).address_of(hash) == owner
}
