// A plain archive for the tests to compare with: one Map of records, and a number of buckets. It
// follows NOTES.md by arithmetic of its own, and asks no node how full a bucket is.
import ./bucket { Action }
import ./key { Key }

// The textbook's address, among a number of buckets.
pub fn home(hash: Int, buckets: Int) -> Int {
  var span = 1
  while span < buckets { span *= 2 }
  if hash % span < buckets { hash % span } else { hash % (span / 2) }
}

// The limits that one bucket is watched for.
data Watch { room: Int, may_underflow: Bool = true }

pub type Model {
  capacity: Int,
  pub readonly records: Map<Key, Text> = Map(),
  // There's one for each bucket.
  watches: List<Watch>,
  pub readonly overflows: Int = 0,
  pub readonly underflows: Int = 0,
  pub readonly splits: Int = 0,
  pub readonly rejoins: Int = 0,
  // Whether the latest change was a rejoin that overflowed.
  pub readonly has_folded_too_far: Bool = false,
}

pub fn Model.new(capacity: Int) -> Model { Model { capacity, watches: [Watch { room: capacity }] } }

pub fn Model.buckets(self) -> Int { @watches.size }

// Returns the value that the key had.
pub fn Model.apply(edit self, key: Key, action: Action) -> Text? {
  found: Text? = @records.get(key)
  address = home(key.hash, @buckets())
  match action {
    :get => {}
    :put(value) => {
      @records[key] = value
      if found is none { @check_overflow(address) }
    }
    :delete => if @records.swap_remove(key) is not none { @check_underflow(address) }
  }

  found
}

pub fn Model.split(edit self) {
  newest = @buckets()
  @watches.push(Watch { room: 0 })
  for address in [home(newest, newest), newest] { @watch_afresh(address) }
  @has_folded_too_far = false
  @splits += 1
}

pub fn Model.rejoin(edit self) {
  _ = @watches.pop()
  address = home(@buckets(), @buckets())
  @watch_afresh(address)
  @check_underflow(address)
  @has_folded_too_far = @size_of(address) > max(2 * @capacity, 4)
  if @has_folded_too_far { @overflows += 1 }
  @rejoins += 1
}

// Applies an action, and then makes each split or rejoin as soon as it's earned.
pub fn Model.apply_and_settle(edit self, key: Key, action: Action) -> Text? {
  var overflows = @overflows, underflows = @underflows
  found = @apply(key, action)
  while overflows < @overflows or underflows < @underflows {
    if overflows < @overflows {
      overflows += 1
      @split()
    } else {
      underflows += 1
      if @buckets() > 1 { @rejoin() }
    }
  }

  found
}

fn Model.size_of(self, address: Int) -> Int {
  @records.count((key, _) => home(key.hash, @buckets()) == address)
}

fn Model.check_overflow(edit self, address: Int) {
  size = @size_of(address)
  if 2 * size > @capacity { @watches[address].may_underflow = true }
  if size > @watches[address].room {
    @watches[address].room += @capacity
    @overflows += 1
  }
}

fn Model.check_underflow(edit self, address: Int) {
  if 4 * @size_of(address) <= @capacity and @watches[address].may_underflow {
    @watches[address].may_underflow = false
    @underflows += 1
  }
}

fn Model.watch_afresh(edit self, address: Int) {
  var room = @capacity
  while room < @size_of(address) { room += @capacity }
  @watches[address] = Watch { room }
}
