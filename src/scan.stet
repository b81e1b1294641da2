// A client's open scan: what it has found, what it lacks, and which buckets it asks next. All of it
// is saved, so a restart loses only the answers that come meanwhile.
import ./gaps { Gaps }
import ./key { Key }
import ./layout { Layout, Place, one_bucket }
import ./message { Matches, Message, Query, Search }
import ./routing

// A client that goes down loses every answer that's on its way. If it asked for all that it lacked
// each time, its cost under faults would be the square of the number of buckets. So it starts with
// a few searches, and doubles them with each round of answers.
const first_searches = 64
const searches_per_answer = 2

pub type Scan {
  pub readonly query: Frozen<Query>,
  pub readonly found: Map<Key, Text> = Map(),
  // The most that the answers have shown of the layout.
  pub readonly known: Layout = one_bucket,
  gaps: Gaps,
  // Each gap is in one of these, among parts that have since been answered. They keep their order,
  // so that the buckets which do exist are asked before any spares, which won't answer.
  unasked: Deque<Place>,
  asked: List<Place> = [],
  // How many more searches it may send.
  allowance: Size = 0,
}

pub fn Scan.new(take query: Query, believed: Layout) -> Scan {
  gaps = Gaps(believed)
  var unasked = Deque<Place>()
  for part in gaps.list() { unasked.push_back(part) }
  Scan { query: Frozen.of(query), gaps, unasked }
}

pub fn Scan.is_complete(self) -> Bool { @gaps.is_empty() }

// Starts asking for what it lacks. Any search that's still unanswered is taken to be lost.
pub fn Scan.ask_afresh(edit self) -> List<Message> {
  while @asked.pop() is some(part) { @unasked.push_front(part) }
  @allowance = first_searches
  @ask_more()
}

// Returns the searches that an answer leads to, or none if it's a repeat or is for another scan.
pub fn Scan.receive(edit self, matches: Matches) -> List<Message>? {
  if matches.serial != @query.serial { return none }
  for part in try @gaps.fill(matches.place) { @unasked.push_back(part) }
  for key, value in matches.records { @found[key] = value }
  @known = routing.corrected(@known, matches.place)
  @allowance += searches_per_answer
  @ask_more()
}

fn Scan.ask_more(edit self) -> List<Message> {
  var sent = List<Message>()
  while @allowance > 0 and @unasked.pop_front() is some(part) {
    if not @gaps.has(part) { continue }

    @allowance -= 1
    @asked.push(part)
    is_guess = part.address >= @known.bucket_count()
    search = Search { query: @query, address: part.address, is_guess }
    sent.push(:to_server(part.address, :search(search)))
  }

  sent
}
