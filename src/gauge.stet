// Watches how full a server's bucket is, and counts its overflows and underflows.

// How many records a bucket is meant to hold. It never refuses one for lack of room.
pub type Capacity = Int where it >= 1, "must be at least 1"

// A server's totals since it was first started. It reports these and not single events, so that a
// report says nothing new when it's repeated, and makes up for any that were lost.
pub data Tally { overflows: Size = 0, underflows: Size = 0 }

pub spec fn Tally.is_within(self, other: Tally) -> Bool {
  @overflows <= other.overflows and @underflows <= other.underflows
}

pub type Gauge {
  pub readonly capacity: Capacity,
  // The bucket overflows when it has more records than this.
  pub readonly room: Int,
  // Whether its present lack of records has been counted.
  has_underflowed: Bool = false,
  pub readonly tally: Tally = Tally {},
}
  claim @room >= @capacity and @room % @capacity == 0

pub fn Gauge.new(capacity: Capacity) -> Gauge {
  claim result.capacity == capacity and just_fits(result, 0)
  claim result.tally.overflows == 0 and result.tally.underflows == 0 and not result.has_underflowed

  Gauge { capacity, room: capacity }
}

pub fn Gauge.note_insert(edit self, records: Size) {
  // One overflow is counted once: it adds another bucket's worth of room.
  claim if records > old @room {
    @tally.overflows == old @tally.overflows + 1 and @room == old @room + @capacity
  } else {
    @tally.overflows == old @tally.overflows and @room == old @room
  }

  if records > @capacity / 2 { @has_underflowed = false }
  if records > @room {
    @room += @capacity
    @tally.overflows += 1
  }
}

pub fn Gauge.note_delete(edit self, records: Size) {
  if records <= @capacity / 4 and not @has_underflowed {
    @has_underflowed = true
    @tally.underflows += 1
  }
}

// A split counts as neither. If a thin half were an underflow, each split would undo itself.
pub fn Gauge.note_split(edit self, records: Size) {
  claim follows_split(old self, records, self)

  @room = max(records, 1).round_up(@capacity)
  @has_underflowed = false
}

// A bucket that's still nearly empty asks for another rejoin, so an emptied archive folds up. One
// that's crowded overflows, which splits it again, so the archive doesn't fold too far.
pub fn Gauge.note_rejoin(edit self, records: Size) {
  claim follows_rejoin(old self, records, self)

  @note_split(records)
  @note_delete(records)

  // A few records meet by chance even in a sparse archive, and mustn't stop it from shrinking.
  if records - @capacity > @capacity and records > 4 { @tally.overflows += 1 }
}

// How a gauge has to follow its bucket, which now `has` that many records. The server's claims use
// these to tie each count to the records themselves.

pub spec fn follows_request(before: Gauge, had: Int, has: Int, after: Gauge) -> Bool {
  overflows = has > had and has > before.room
  underflows = has < had and 4 * has <= before.capacity and not before.has_underflowed
  refills = has > had and 2 * has > before.capacity
  counts(before, overflows, underflows, after)
    and after.room == before.room + (if overflows { before.capacity } else { 0 })
    and after.has_underflowed == (underflows or (before.has_underflowed and not refills))
}

pub spec fn follows_split(before: Gauge, has: Int, after: Gauge) -> Bool {
  counts(before, false, false, after) and just_fits(after, has) and not after.has_underflowed
}

pub spec fn follows_rejoin(before: Gauge, has: Int, after: Gauge) -> Bool {
  underflows = 4 * has <= before.capacity
  counts(before, has > max(2 * before.capacity, 4), underflows, after)
    and just_fits(after, has)
    and after.has_underflowed == underflows
}

spec fn counts(before: Gauge, overflows: Bool, underflows: Bool, after: Gauge) -> Bool {
  after.capacity == before.capacity
    and after.tally.overflows == before.tally.overflows + (if overflows { 1 } else { 0 })
    and after.tally.underflows == before.tally.underflows + (if underflows { 1 } else { 0 })
}

// The room is as few buckets' worth as will hold the records.
spec fn just_fits(gauge: Gauge, records: Int) -> Bool {
  gauge.room - gauge.capacity < max(records, 1) <= gauge.room
}
