// A client's open scan: what it has found, what it lacks, and which buckets it asks next. All of it
// is saved, so a restart loses only the answers that come meanwhile.
import ./gaps { Gaps }
import ./key { Key }
import ./layout { Hash, Layout, Place, one_bucket }
import ./message { Matches, Message, Query, Search }
import ./routing

// A client that goes down loses every answer that's on its way. If it asked for all that it lacked
// each time, its cost under faults would be the square of the number of buckets. So it starts with
// a few searches, and doubles them with each round of answers.
const first_searches = 64
const searches_per_answer = 2

pub type Scan {
  pub readonly query: Frozen<Query>,
  pub readonly found: Map<Key, Text> = Map(),
  // The most that the answers have shown of the layout.
  pub readonly known: Layout = one_bucket,
  gaps: Gaps,
  // Each gap is in one of these, among parts that have since been answered. They keep their order,
  // so that the buckets which do exist are asked before any spares, which won't answer.
  unasked: Deque<Place>,
  asked: List<Place> = [],
  // How many more searches it may send.
  allowance: Size = 0,
}

pub spec fn Scan.lacks(self, hash: Hash) -> Bool { @gaps.lacks(hash) }

// It sends nothing but searches, and each has its own query.
pub spec fn Scan.may_send(self, sent: [Message]) -> Bool {
  every message in sent {
    message is :to_server(_, :search(search)) and search.query.value == @query.value
  }
}

// All that it has heard is as it was, though it may have asked for more.
pub spec fn Scan.has_heard_the_same_as(self, earlier: Scan) -> Bool {
  identical(self, Scan { ..earlier, unasked: @unasked, asked: @asked, allowance: @allowance })
}

// The answer is to this very scan, and all of its records have been added to what was found.
pub spec fn takes_in(before: Scan, matches: Matches, found: Map<Key, Text>) -> Bool {
  matches.serial == before.query.serial and every key: Key {
    found.get(key) == (matches.records.get(key) else before.found.get(key))
  }
}

pub fn Scan.new(take query: Query, believed: Layout) -> Scan {
  claim result.query.value == query and result.found.is_empty()
  claim every hash: Hash { result.lacks(hash) }

  gaps = Gaps(believed)
  var unasked = Deque<Place>()
  for part in gaps.list() { unasked.push_back(part) }
  Scan { query: Frozen.of(query), gaps, unasked }
}

pub fn Scan.is_complete(self) -> Bool {
  claim every hash: Hash { not (result and @lacks(hash)) }

  @gaps.is_empty()
}

// Starts asking for what it lacks. Any search that's still unanswered is taken to be lost.
pub fn Scan.ask_afresh(edit self) -> List<Message> {
  claim @may_send(result) and @has_heard_the_same_as(old self)

  while @asked.pop() is some(part) { @unasked.push_front(part) }
  @allowance = first_searches
  @ask_more()
}

// Returns the searches that an answer leads to, or none if it's a repeat or is for another scan.
pub fn Scan.receive(edit self, matches: Matches) -> List<Message>? {
  claim identical(@query, old @query)
  claim if matches.serial != @query.serial { identical(self, old self) }
  claim if result is some(sent) {
    takes_in(old self, matches, @found) and @may_send(sent)
  } else {
    identical(@found, old @found)
  }

  // Only the answer of the bucket that owns a hash crosses it off.
  claim every hash: Hash {
    if (old self).lacks(hash) {
      @lacks(hash) or (result is not none and matches.place.owns(hash))
    }
  }

  if matches.serial != @query.serial { return none }
  for part in try @gaps.fill(matches.place) { @unasked.push_back(part) }
  for key, value in matches.records { @found[key] = value }
  @known = routing.corrected(@known, matches.place)
  @allowance += searches_per_answer
  @ask_more()
}

fn Scan.ask_more(edit self) -> List<Message> {
  claim @may_send(result) and @has_heard_the_same_as(old self)

  var sent = List<Message>()
  while @allowance > 0 and @unasked.pop_front() is some(part) {
    if not @gaps.has(part) { continue }

    @allowance -= 1
    @asked.push(part)
    is_guess = part.address >= @known.bucket_count()
    search = Search { query: @query, address: part.address, is_guess }
    sent.push(:to_server(part.address, :search(search)))
  }

  sent
}
