// Watches how full a server's bucket is, and counts its overflows and underflows.

// How many records a bucket is meant to hold. It never refuses one for lack of room.
pub type Capacity = Int where it >= 1, "must be at least 1"

// A server's totals since it was first started. It reports these and not single events, so that a
// report says nothing new when it's repeated, and makes up for any that were lost.
pub data Tally { overflows: Size = 0, underflows: Size = 0 }

pub type Gauge {
  capacity: Capacity,
  // The bucket overflows when it has more records than this.
  pub readonly room: Int,
  // Whether its present lack of records has been counted.
  has_underflowed: Bool = false,
  pub readonly tally: Tally = Tally {},
}

pub fn Gauge.new(capacity: Capacity) -> Gauge { Gauge { capacity, room: capacity } }

pub fn Gauge.note_insert(edit self, records: Size) {
  // One overflow is counted once: it adds another bucket's worth of room.
  claim if records > old @room {
    @tally.overflows == old @tally.overflows + 1 and @room == old @room + @capacity
  } else {
    @tally.overflows == old @tally.overflows and @room == old @room
  }

  if records > @capacity / 2 { @has_underflowed = false }
  if records > @room {
    @room += @capacity
    @tally.overflows += 1
  }
}

pub fn Gauge.note_delete(edit self, records: Size) {
  if records <= @capacity / 4 and not @has_underflowed {
    @has_underflowed = true
    @tally.underflows += 1
  }
}

// A split counts as neither. If a thin half were an underflow, each split would undo itself.
pub fn Gauge.note_split(edit self, records: Size) {
  claim @tally == old @tally

  @room = max(records, 1).round_up(@capacity)
  @has_underflowed = false
}

// A bucket that's still nearly empty asks for another rejoin, so an emptied archive folds up. One
// that's crowded overflows, which cancels a rejoin that's still owed, so it doesn't fold too far.
pub fn Gauge.note_rejoin(edit self, records: Size) {
  claim @tally.overflows == old @tally.overflows + if records > 2 * @capacity { 1 } else { 0 }

  @note_split(records)
  @note_delete(records)
  if records - @capacity > @capacity { @tally.overflows += 1 }
}
