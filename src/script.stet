// Reads the lines of a script. README.md describes them.
import ./bucket { Action }
import ./filter { Filter, Pattern }
import ./layout { Address }
import ./message { Node }

// The commands on one line start at the same time.
pub type Line = show | commands(List<Command>)

pub type Command = ask(client: Text, Job) | restart(Node)

// A client does one of these at a time.
pub type Job = batch(Batch) | scan(Filter) | retire

// The same action on each of some keys in turn.
pub data Batch { keys: Keys, action: Action }

pub type Keys = one(Text) | numbered(prefix: Text, Span, suffix: Text)

// Each number is written with at least `width` digits.
pub data Span { first: Int, last: Int, width: Size } where 0 <= first <= last

pub table Mistake | message: Str {
  not_utf8        | "this isn't UTF-8"
  bad_comment     | "a comment has to be alone on its line"
  unknown_command | "expected put, get, delete, scan, retire, restart or show"
  bad_put         | "expected put CLIENT KEY VALUE"
  bad_get         | "expected get CLIENT KEY"
  bad_delete      | "expected delete CLIENT KEY"
  bad_scan        | "expected scan CLIENT [KEYS [VALUES]]"
  bad_pattern     | "a scan's KEYS can't have a brace"
  bad_retire      | "expected retire CLIENT"
  bad_restart     | "expected restart server NUMBER, restart client NAME or restart coordinator"
  bad_show        | "show has to be alone on its line"
  bad_range       | "a key may have one range, from low to high, as in page\{1..20}"
}

// Returns none for a blank line or a comment.
pub fn parse_line(bytes: [u8]) -> Line? {
  text = (bytes.utf8() else fail Mistake.not_utf8).trim()
  if text.is_empty() or text.starts_with("#") { return none }
  if text == "show" { return :show }

  commands = text.split(';')
  if text.has('#') and commands.any(command => command.words().has("#")) {
    fail Mistake.bad_comment
  }

  :commands(commands.map(parse_command))
}

fn parse_command(command: Str) -> Command {
  // All that follows the third word stays in one piece, as a put's value or a scan's VALUES.
  words = command.words_n(4)
  match words {
    ["put", client, key, value] => ask(client, key, :put(value))
    ["put", ..] => fail Mistake.bad_put
    ["get", client, key] => ask(client, key, :get)
    ["get", ..] => fail Mistake.bad_get
    ["delete", client, key] => ask(client, key, :delete)
    ["delete", ..] => fail Mistake.bad_delete
    ["scan", client, ..] => :ask(client, :scan(parse_filter(words[2..])))
    ["scan"] => fail Mistake.bad_scan
    ["retire", client] => :ask(client, :retire)
    ["retire", ..] => fail Mistake.bad_retire
    ["restart", ..] => :restart(parse_node(words[1..]) else fail Mistake.bad_restart)
    ["show", ..] => fail Mistake.bad_show
    else => fail Mistake.unknown_command
  }
}

fn ask(client: Str, key: Str, action: Action) -> Command {
  :ask(client, :batch(Batch { keys: parse_keys(key) else fail Mistake.bad_range, action }))
}

fn parse_filter(patterns: [Str]) -> Filter {
  keys = patterns.first() else return Filter {}
  if keys.has('{') or keys.has('}') { fail Mistake.bad_pattern }
  Filter { keys: Pattern(keys), values: patterns.get(1).map(values => Pattern(values)) }
}

fn parse_node(words: [Str]) -> Node? {
  match words {
    ["coordinator"] => :coordinator
    ["client", name] => :client(name)
    ["server", number] => :server(try Address.of(try number.parse_digits(10)))
    else => none
  }
}

fn parse_keys(word: Str) -> Keys? {
  if word.count("\{") != word.count("}") or word.count("}") > 1 { return none }
  (prefix, some(rest)) = word.cut('{') else return :one(word)
  (range, suffix) = rest.cut('}')
  (low, some(high)) = range.cut_text("..") else return none
  first = try Int.of(try low.parse_digits(10))
  last = try Int.of(try high.parse_digits(10))
  if first > last { return none }
  :numbered(prefix, Span { first, last, width: range_width(low, high) }, try suffix)
}

// As in a shell, a leading zero at either end pads every number to the longer end.
fn range_width(low: Str, high: Str) -> Size {
  is_padded = [low, high].any(end => end.size > 1 and end.starts_with("0"))
  if is_padded { max(low.size, high.size) } else { 1 }
}

// Returns the first key's name, and the keys after it if there are any.
pub fn Keys.split_first(self) -> (Text, Keys?) {
  match self {
    :one(name) => (name, none)
    :numbered(prefix, span, suffix) => {
      name = "{prefix}{span.first.zero_pad(span.width)}{suffix}"
      if span.first == span.last { return (name, none) }
      (name, :numbered(prefix, Span { ..span, first: span.first + 1 }, suffix))
    }
  }
}
