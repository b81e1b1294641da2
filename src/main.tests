// These tests run the real main on a simulated machine.
import json
import server/scenarios { CommandResult, run_command }

const tour: [u8] = embed "../examples/tour.txt"
const tour_output: [u8] = embed "../examples/tour.out"

fn with_tool(scene: fn()) { scenarios.run(main, autostart: false, files: [], scene) }

fn expect_output(arguments: Str, input: Str, stdout: Str) {
  with_tool(() => {
    expect run_command(arguments, input: input) == CommandResult { stdout }
  })
}

fn expect_mistake(input: Str, message: Str) {
  refusal = CommandResult { exit_code: 2, stderr: "linhash: {message}\n" }
  with_tool(() => { expect run_command("", input: input) == refusal })
}

// What a run ends by showing. It's spelled out here, and shares nothing with display.stet.
data FinalState {
  buckets: Text,
  // The rows of the table of beliefs.
  clients: List<Text> = ["a       (level 0, next 0)  up to date"],
  // There have to be as many overflows.
  splits: Int = 0,
  underflows: Int = 0,
  rejoins: Int = 0,
  messages: Int,
  lost: Int = 0,
  repeated: Int = 0,
  restarts: Int = 0,
}

fn FinalState.alone(self) -> Text {
  var text = "\n{@buckets}\n\n"
  if not @clients.is_empty() {
    text += "client  believes           which is\n{@clients.join("\n")}\n\n"
  }

  text += "overflows {@splits}, splits {@splits}, underflows {@underflows}, rejoins {@rejoins}\n"
  text + "messages {@messages}, lost {@lost}, repeated {@repeated}, restarts {@restarts}\n"
}

fn FinalState.after(self, news: Str) -> Text { "{news}\n{@alone()}" }

fn one_bucket(count: Str, records: Str) -> Text {
  """
    {count} in 1 bucket (level 0, next 0)

    bucket    hash ends in  records
    0 (next)      anything  {records}
    """
}

fn two_buckets(count: Str, even: Str, odd: Str) -> Text {
  """
    {count} in 2 buckets (level 1, next 0)

    bucket    hash ends in  records
    0 (next)             0  {even}
    1                    1  {odd}
    """
}

test "the tour shows its paths, corrections, buckets and beliefs" with scenarios {
  with_tool(() => {
    expect run_command("--capacity 2", input: tour.utf8_lossy())
      == CommandResult { stdout: tour_output.utf8_lossy() }
  })
}

test "a new bucket has room for all that it was given" with scenarios {
  // The split moves 1, 3 and 5 to bucket 1, which then has room for four.
  input = "put a 1 v\nput a 3 v\nput a 5 v\nput a 7 v\n"
  with_tool(() => {
    expect run_command("--capacity 2", input: input).stdout.contains("\noverflows 1, splits 1, ")
  })
}

test "an empty script shows the one empty bucket" with scenarios {
  state = FinalState { buckets: one_bucket("0 records", "-"), clients: [], messages: 0 }
  expect_output("", input: "", state.alone())
}

test "--trace adds the messages, and --quiet leaves only the state" with scenarios {
  input = "put ann \{1..3} x\n"
  with_tool(() => {
    traced = run_command("--capacity 2 --trace", input: input).stdout
    expect traced.contains("server 0 -> coordinator: report 1 overflow and 0 underflows\n")
    expect traced.contains("coordinator -> server 0: order change 1 (split)\n")
    expect traced.contains("server 0 -> server 1: 2 records for change 1 (split)\n")
    expect run_command("--quiet", input: input).stdout.starts_with("\n3 records in 1 bucket")
  })
}

test "each fault's option causes that fault and no other" with scenarios {
  // A crash also loses the messages that come while its node is down.
  raised_totals: List<(Text, List<Text>)> = [
    ("lose", ["lost"]),
    ("repeat", ["repeated"]),
    ("crash", ["restarts", "lost"]),
  ]
  with_tool(() => {
    for (option, raised) in raised_totals {
      output = run_command("--quiet --{option} 20", input: `put ann {1..20} x`).stdout
      for total in ["lost", "repeated", "restarts"] {
        expect output.contains("{total} 0") != raised.has(total)
      }
    }
  })
}

test "--crash loses just the messages that come to a node that's down" with scenarios {
  with_tool(() => {
    output = run_command("--trace --crash 20", input: `put ann {1..20} x`).stdout
    var down = Set<Text>()
    for line in output.lines() {
      [_, news] = line.words_n(2) else continue
      if news.strip_suffix(" goes down") is some(node) { down.add(node) }
      if news.strip_suffix(" is back") is some(node) { down.swap_remove(node) }
      expect news.ends_with(" (lost)") == down.any(node => news.contains(" -> {node}: "))
    }
  })
}

test "the seed decides the run, and --trace shows what's lost" with scenarios {
  input = `put ann {1..20} x`
  with_tool(() => {
    first = run_command("--trace --lose 20 --seed 1", input: input).stdout
    expect first == run_command("--trace --lose 20 --seed 1", input: input).stdout
    expect first != run_command("--trace --lose 20 --seed 2", input: input).stdout
    expect first.contains(", lost {first.count(" (lost)\n")}, ")
  })
}

test "a script's control characters aren't printed" with scenarios {
  with_tool(() => {
    output = run_command("--trace", input: "put a\u{1b}n k\u{1b}y v\u{1b}l").stdout
    expect output.contains("1 record") and not output.has('\u{1b}')
  })
}

test "a mistake is reported before anything is played" with scenarios {
  with_tool(() => {
    expect run_command("", input: "get ann a\n\nget ann\n")
      == CommandResult { exit_code: 2, stderr: "linhash: line 3: expected get CLIENT KEY\n" }
    expect run_command("x")
      == CommandResult { exit_code: 2, stderr: "linhash: \"x\": no such file or folder\n" }
    for arguments in ["--capacity 0", "--lose 101", "--quiet --trace"] {
      result = run_command(arguments)
      expect result.exit_code == 2 and result.stdout == ""
    }
  })
}

test "it exits with 1 if nothing gets through" with scenarios {
  stderr = "linhash: gave up, as nothing got done for 1,000,000 ticks\n"
  with_tool(() => {
    expect run_command("--lose 100", input: "get ann a")
      == CommandResult { exit_code: 1, stdout: "> get ann a\n", stderr }
  })
}

test "a script that has finished shows its state, though a report was never noted" with scenarios {
  with_tool(() => {
    result = run_command("--quiet --lose 99 --seed 38", input: "put a 1 x\ndelete a 1\n")
    expect result.exit_code == 0 and result.stdout.starts_with("\n0 records in 1 bucket")
  })
}

test "a script's words can't pass for the program's own" with scenarios {
  with_tool(() => {
    expect run_command("--quiet", input: `put ann 1 x" 2="y`).stdout.contains(`1="x\" 2=\"y"`)

    input = "put ann nothing x\nput ann \{1..20} x"
    expect run_command("--capacity 1", input: input).stdout.contains(` "nothing"`)
  })
}

test "a character that's unsafe to show is escaped everywhere but in the echo" with scenarios {
  with_tool(() => {
    output = run_command("--trace", input: "put a k\u{1} x\u{7f}y\u{200e}z\nget a k\u{1}").stdout
    expect output.starts_with("> put a k\u{fffd} x\u{fffd}y\u{fffd}z\n")
    expect output.contains(`a's request 1, put "k\u0001" "x\u007fy\u200ez"`)
    expect output.contains(`a get "k\u0001": path 0, found "x\u007fy\u200ez"`)
    expect output.contains(`anything  "k\u0001"="x\u007fy\u200ez"`)
  })
}

test "the key (lost) doesn't pass for the mark of a lost message" with scenarios {
  with_tool(() => {
    output = run_command("--trace", input: "get a (lost)").stdout
    expect output.contains(`get "(lost)"`) and output.count(" (lost)\n") == 1  // The echo.
  })
}

test "a carriage return ends a line" with scenarios {
  state = FinalState { buckets: one_bucket("2 records", `1="x" 2="y"`), messages: 6 }
  expect_output("--quiet", "# header\rput a 1 x\rput a 2 y\r\nget a 1\r", state.alone())
  expect_mistake("put a 1 x\r\n\rget a\r", "line 3: expected get CLIENT KEY")
}

table Ending      | written: Str {
  line_feed       | "\n"
  carriage_return | "\r"
  both            | "\r\n"
}

table AnyLine | written: Str {
  empty       | ""
  blank       | " "
  comment     | "# note"
  put         | "put a k x y"
  get         | "get a k"
  show        | "show"
  mistake     | "get a"
}

test "a script does the same, and names the same line for a mistake, however its lines end" (
  lines: List<(AnyLine, Ending)>,
  last: AnyLine,
) with scenarios {
  var plain = "", mixed = ""
  for (line, ending) in lines {
    plain += "{line.written}\n"
    mixed += line.written

    // A line feed that came straight after a carriage return wouldn't be an ending of its own.
    mixed += if mixed.ends_with("\r") and ending == :line_feed { "\r\n" } else { ending.written }
  }

  with_tool(() => {
    expect run_command("", input: mixed + last.written)
      == run_command("", input: plain + last.written)
  })
}

test "a comment after a command is refused, before any other mistake" with scenarios {
  message = "a comment has to be alone on its line"
  expect_mistake("put ann inv1 paid\nscan ann # everything\n", "line 2: {message}")
  expect_mistake("get ann; put ann inv1 paid # by cheque\n", "line 1: {message}")
}

test "a # in a longer word is data" with scenarios {
  input = "  # a note; # and more\nput a #1 we are #1; put a 2 C#\nscan a #*\n"
  state = FinalState { buckets: one_bucket("2 records", `2="C#" #1="we are #1"`), messages: 6 }
  expect_output("--quiet", input, state.after("a scan #*: found 1 record\n  #1=\"we are #1\""))
}

test "a range keeps its leading zeros" with scenarios {
  invoices = FinalState {
    buckets: one_bucket("3 records", `inv008="paid" inv009="paid" inv010="paid"`),
    messages: 6,
  }

  expect_output("--quiet", "put a inv\{008..010} paid\n", invoices.alone())

  uneven = FinalState {
    buckets: one_bucket("4 records", `n00="w" n01="w" k009x="v" k010x="v"`),
    messages: 8,
  }

  expect_output("--quiet", "put a k\{9..010}x v\nput a n\{00..1} w\n", uneven.alone())
}

test "a padded range leaves the unpadded key's record alone" with scenarios {
  deleting = "put a inv8 old\nput a inv008 new\nput a z 1\ndelete a inv\{008..008}\n"
  after_delete = FinalState { buckets: one_bucket("2 records", `z="1" inv8="old"`), messages: 8 }
  expect_output("--quiet", deleting, after_delete.alone())

  putting = "put a \{0..10} x\nput a \{007..007} y\n"
  records = `0="x" 1="x" 2="x" 3="x" 4="x" 5="x" 6="x" 7="x" 8="x" 9="x" 10="x" 007="y"`
  after_put = FinalState { buckets: one_bucket("12 records", records), messages: 24 }
  expect_output("--quiet --capacity 16", putting, after_put.alone())
}

type Verb = put | get | delete
type FirstNumber = Int where 0 <= it <= 99
type KeyCount = Int where 1 <= it <= 12
type Width = Int where 1 <= it <= 25

// All that a run under faults prints, but for its echo of the script.
fn traced_under_faults(input: Str, seed: Int) -> List<Text> {
  result = run_command("--trace --lose 10 --repeat 10 --crash 5 --seed={seed}", input: input)
  expect result.exit_code == 0
  result.stdout.lines().filter(line => not line.starts_with("> ")).map(line => "{line}")
}

test "a range from one key to another does just what the keys do when they're written out" (
  verb: Verb,
  first: FirstNumber,
  count: KeyCount,
  width: Width,
  seed: Int,
) with scenarios {
  numbers = List.filled_by(count, at => "{first + at}".pad_start(width, '0'))
  value = if verb == :put { "new" } else { "" }
  written_out = numbers.map(number => "{verb.name} a k{number}x {value}").join("; ")
  ranged = "{verb.name} a k\{{numbers[0]}..{numbers[count - 1]}}x {value}"

  // The command meets both spellings of its first key, and shares its line with other work.
  before = "put b k{first}x bare; put b k{numbers[0]}x padded\nput b \{1..5} other"
  after = "restart client a; get a k{first}x"
  with_tool(() => {
    expect traced_under_faults("{before}; {ranged}; {after}", seed)
      == traced_under_faults("{before}; {written_out}; {after}", seed)
  })
}

test "a value keeps the spaces and tabs between its words" with scenarios {
  input = "put a n   two   spaces  ; put a t left\tright\t\n"
  buckets = one_bucket("2 records", `n="two   spaces" t="left\tright"`)
  expect_output("--quiet", input, FinalState { buckets, messages: 4 }.alone())
}

table Gap | written: Str {
  space   | " "
  spaces  | "   "
  tab     | "\t"
  mixed   | " \t\u{c} "
}

// Some of these also come earlier in the command, or mean something elsewhere in a script.
table Word       | written: Str {
  verb           | "put"
  client         | "a"
  key            | "k"
  comment        | "#note"
  range          | `{01..2}`
  quoted         | `"\t"`
  no_break_space | "\u{a0}"
}

test "a get finds a value exactly as its put wrote it" (
  gaps: [Gap; 5],
  first: Word,
  rest: List<(Gap, Word)>,
) with scenarios {
  var value = "{first.written}"
  for (gap, word) in rest { value += gap.written + word.written }
  var put = "{gaps[0].written}"
  for at, part in ["put", "a", "k", value] { put += part + gaps[at + 1].written }
  ending = each(";", "\n", "\r", "\r\n")
  with_tool(() => {
    output = run_command("", input: "{put}{ending}get a k").stdout
    expect output.contains("a get k: path 0, found {json.quote(value)}\n")
  })
}

test "the totals count a message to a node that's down as lost" with scenarios {
  (input, messages) =
    each(("restart server 0; put a 1 x\n", 3), ("put a 1 x; restart client a\n", 4))
  state = FinalState { buckets: one_bucket("1 record", `1="x"`), messages, lost: 1, restarts: 1 }
  expect_output("--quiet", input, state.alone())
}

type Chance = Int where 0 <= it <= 30

test "the totals count what --trace marks as lost, whatever fails and whatever is printed" (
  lose: Chance,
  repeat: Chance,
  crash: Chance,
  seed: Int,
) with scenarios {
  options = "--capacity 1 --lose {lose} --repeat {repeat} --crash {crash} --seed={seed}"
  input = """
    restart server 0; put a \{1..4} x; put b \{5..8} (lost); restart client b
    restart coordinator; delete a \{1..4}; delete b \{5..8}
    """
  with_tool(() => {
    traced = run_command("--trace {options}", input: input).stdout
    totals = traced.lines().last_items(2).join("\n")
    expect totals.contains(", lost {traced.count(" (lost)\n")}, ")
    expect run_command(options, input: input).stdout.ends_with("\n{totals}\n")
    expect run_command("--quiet {options}", input: input).stdout.ends_with("\n{totals}\n")
  })
}

test "a scan takes its turn among its client's commands" with scenarios {
  input = "scan a; put a 1 x; scan a; put a 1 y; scan a\n"
  news = """
    a scan: found 0 records
    a scan: found 1 record
      1="x"
    a scan: found 1 record
      1="y"
    """
  state = FinalState { buckets: one_bucket("1 record", `1="y"`), messages: 10 }
  expect_output("--quiet", input, state.after(news))
}

test "a scan lists every bucket's records in order, and brings its client up to date"
    with scenarios {
  input = "put ann \{1..13} old\nscan bob\nscan ann 1*\nget bob 6\n"
  news = """
    bob scan: found 13 records, corrected from (level 0, next 0) to (level 2, next 3)
      1="old"
      2="old"
      3="old"
      4="old"
      5="old"
      6="old"
      7="old"
      8="old"
      9="old"
      10="old"
      11="old"
      12="old"
      13="old"
    ann scan 1*: found 5 records, corrected from (level 2, next 2) to (level 2, next 3)
      1="old"
      10="old"
      11="old"
      12="old"
      13="old"
    """
  buckets = """
    13 records in 7 buckets (level 2, next 3)

    bucket    hash ends in  records
    0                  000  8="old"
    1                  001  1="old" 9="old"
    2                  010  2="old" 10="old"
    3 (next)            11  3="old" 7="old" 11="old"
    4                  100  4="old" 12="old"
    5                  101  5="old" 13="old"
    6                  110  6="old"
    """
  state = FinalState {
    buckets,
    clients: ["ann     (level 2, next 3)  up to date", "bob     (level 2, next 3)  up to date"],
    splits: 6,
    messages: 95,
  }

  expect_output("--quiet --capacity 2", input, state.after(news))
}

test "a scan's patterns match whole keys and whole values" with scenarios {
  input = """
    put ann inv9 unpaid
    put ann inv10 unsent
    put ann inv11 paid
    put ann Inv12 unpaid
    put ann inv paid  late
    put ann oldinv1 unpaid
    scan bob inv* un*
    scan bob inv*
    scan bob *v1* paid
    scan bob *   paid  late\u{20}
    scan bob inv1
    scan bob inv?
    """
  news = """
    bob scan inv* "un*": found 2 records, corrected from (level 0, next 0) to (level 1, next 1)
      inv9="unpaid"
      inv10="unsent"
    bob scan inv*: found 4 records
      inv="paid  late"
      inv9="unpaid"
      inv10="unsent"
      inv11="paid"
    bob scan *v1* "paid": found 1 record
      inv11="paid"
    bob scan * "paid  late": found 1 record
      inv="paid  late"
    bob scan inv1: found 0 records
    bob scan inv?: found 0 records
    """
  buckets = """
    6 records in 3 buckets (level 1, next 1)

    bucket    hash ends in  records
    0                   00  inv="paid  late" inv9="unpaid" inv10="unsent" oldinv1="unpaid"
    1 (next)             1  Inv12="unpaid"
    2                   10  inv11="paid"
    """
  state = FinalState {
    buckets,
    clients: [
      "ann     (level 1, next 0)  1 bucket too few",
      "bob     (level 1, next 1)  up to date",
    ],
    splits: 2,
    messages: 61,
  }

  expect_output("--quiet --capacity 2", input, state.after(news))
}

test "a scan finds the records of buckets that have rejoined" with scenarios {
  input = "put ann \{1..13} old\ndelete ann \{5..13}\nscan cat\nget cat 4\n"
  news = """
    cat scan: found 4 records, corrected from (level 0, next 0) to (level 2, next 1)
      1="old"
      2="old"
      3="old"
      4="old"
    """
  buckets = """
    4 records in 5 buckets (level 2, next 1)

    bucket    hash ends in  records
    0                  000  -
    1 (next)            01  1="old"
    2                   10  2="old"
    3                   11  3="old"
    4                  100  4="old"
    """
  state = FinalState {
    buckets,
    clients: ["ann     (level 2, next 1)  up to date", "cat     (level 2, next 1)  up to date"],
    splits: 6,
    underflows: 2,
    rejoins: 2,
    messages: 110,
  }

  expect_output("--quiet --capacity 2", input, state.after(news))
}

test "a scan asks again for just the bucket whose server was down" with scenarios {
  input = "put a 1 x\nput a 2 y\nput a 3 z\nget a 1\nrestart server 1; scan a\n"
  news = """
    a scan: found 3 records
      1="x"
      2="y"
      3="z"
    """
  state = FinalState {
    buckets: two_buckets("3 records", `2="y"`, `1="x" 3="z"`),
    clients: ["a       (level 1, next 0)  up to date"],
    splits: 1,
    messages: 20,
    lost: 1,
    restarts: 1,
  }

  expect_output("--quiet --capacity 2", input, state.after(news))
}

test "a scan waits for its client's restart, and needs no coordinator" with scenarios {
  input =
    "put a 1 x\nput a 2 y\nput a 3 z\nget a 1\nrestart client a; restart coordinator; scan a\n"
  news = """
    a scan: found 3 records, corrected from (level 0, next 0) to (level 1, next 0)
      1="x"
      2="y"
      3="z"
    """
  state = FinalState {
    buckets: two_buckets("3 records", `2="y"`, `1="x" 3="z"`),
    clients: ["a       (level 1, next 0)  up to date"],
    splits: 1,
    messages: 19,
    restarts: 2,
  }

  expect_output("--quiet --capacity 2", input, state.after(news))
}

test "listed records never look alike" with scenarios {
  input = "put a k\u{1} one\nput a k\u{2} x\u{7f}y\u{200e}z\nput a (lost) z\nscan a\n"
  news = """
    a scan: found 3 records
      "k\\u0001"="one"
      "k\\u0002"="x\\u007fy\\u200ez"
      "(lost)"="z"
    """
  state = FinalState {
    buckets: one_bucket("3 records", `"k\u0001"="one" "k\u0002"="x\u007fy\u200ez" "(lost)"="z"`),
    messages: 8,
  }

  expect_output("--quiet", input, state.after(news))
}

test "a brace in a scan's KEYS is a mistake" with scenarios {
  expect_mistake("scan a\nscan a page\{1..3}*\n", "line 2: a scan's KEYS can't have a brace")
}

test "a retired client leaves the table, and its records stay" with scenarios {
  input = "put ann 1 x\nput bob 2 y\nput cat 3 z\nretire ann\nretire ghost\nscan bob\n"
  news = """
    bob scan: found 3 records
      1="x"
      2="y"
      3="z"
    """
  state = FinalState {
    buckets: one_bucket("3 records", `1="x" 2="y" 3="z"`),
    clients: ["bob     (level 0, next 0)  up to date", "cat     (level 0, next 0)  up to date"],
    messages: 8,
  }

  expect_output("--quiet", input, state.after(news))
}

test "a client finishes its work before it retires, and an empty table is left out" with scenarios {
  input = "put ann \{1..3} x; retire ann\n"
  state = FinalState {
    buckets: two_buckets("3 records", `2="x"`, `1="x" 3="x"`),
    clients: [],
    splits: 1,
    messages: 12,
  }

  expect_output("--quiet --capacity 2", input, state.alone())
}

test "a client retires at once, and only once" with scenarios {
  input = "put ann 1 x; retire ann\nretire ann\n"
  news = """
    > put ann 1 x; retire ann
         4  ann put 1 "x": path 0, found nothing
         4  client ann retires
    > retire ann
    """
  state = FinalState { buckets: one_bucket("1 record", `1="x"`), clients: [], messages: 2 }
  expect_output("", input, state.after(news))
}

test "a client that's down retires once it's back" with scenarios {
  input = "put ann 1 x\nrestart client ann; retire ann\n"
  news = """
    > put ann 1 x
         4  ann put 1 "x": path 0, found nothing
    > restart client ann; retire ann
         4  client ann goes down
        34  client ann is back
        34  client ann retires
    """
  state = FinalState {
    buckets: one_bucket("1 record", `1="x"`),
    clients: [],
    messages: 2,
    restarts: 1,
  }

  expect_output("", input, state.after(news))
}

test "a retired name starts a new client, at the end of the table" with scenarios {
  input = "put ann \{1..3} x\nscan bob 1\nscan cat 2\nretire bob; get bob 2\n"
  news = """
    bob scan 1: found 1 record, corrected from (level 0, next 0) to (level 1, next 0)
      1="x"
    cat scan 2: found 1 record, corrected from (level 0, next 0) to (level 1, next 0)
      2="x"
    """
  state = FinalState {
    buckets: two_buckets("3 records", `2="x"`, `1="x" 3="x"`),
    clients: [
      "ann     (level 0, next 0)  1 bucket too few",
      "cat     (level 1, next 0)  up to date",
      "bob     (level 0, next 0)  1 bucket too few",
    ],
    splits: 1,
    messages: 22,
  }

  expect_output("--quiet --capacity 2", input, state.after(news))
}

test "a new client numbers its requests from 1" with scenarios {
  input = "scan ann\nretire ann\nput ann 1 x\n"
  news = """
    > scan ann
         3      client ann -> server 0: ann's request 1 for bucket 0, scan
         4      server 0 -> client ann: reply 1, found 0 records where the hash ends in anything
         4  ann scan: found 0 records
    > retire ann
         4  client ann retires
    > put ann 1 x
         9      client ann -> server 0: ann's request 1, put 1 "x"
        12      server 0 -> client ann: reply 1, found nothing
        12  ann put 1 "x": path 0, found nothing
    """
  state = FinalState {
    buckets: one_bucket("1 record", `1="x"`),
    clients: ["ann     (level 0, next 0)  up to date"],
    messages: 4,
  }

  expect_output("--trace", input, state.after(news))
}

test "retire takes just one name" with scenarios {
  expect_mistake("put ann 1 x\nretire ann bob\n", "line 2: expected retire CLIENT")
}

test "the message for an unknown command names every command" with scenarios {
  expect_mistake(
    "dismiss ann\n",
    "line 1: expected put, get, delete, scan, retire, restart or show",
  )
}

test "a client believes in a rejoined bucket until a spare forwards its request" with scenarios {
  input = "put a 0 x\nput a 1 y\nget b 1\ndelete a 0\nshow\nget b 1\nshow\n"
  news = """
    > put a 0 x
         4  a put 0 "x": path 0, found nothing
    > put a 1 y
         9  bucket 0 overflows
        12  a put 1 "y": path 0, found nothing
        14  bucket 0 splits, and new bucket 1 gets 1
    > get b 1
        33  b get 1: path 0 -> 1, found "y", corrected from (level 0, next 0) to (level 1, next 0)
    > delete a 0
        38  bucket 0 underflows
        41  a delete 0: path 0, found "x"
        47  bucket 1 rejoins bucket 0, which gets 1

    {one_bucket("1 record", `1="y"`)}

    client  believes           which is
    a       (level 0, next 0)  up to date
    b       (level 1, next 0)  1 bucket too many

    > get b 1
        63  b get 1: path 1 -> 0, found "y", corrected from (level 1, next 0) to (level 0, next 0)
    """
  state = FinalState {
    buckets: one_bucket("1 record", `1="y"`),
    clients: ["a       (level 0, next 0)  up to date", "b       (level 0, next 0)  up to date"],
    splits: 1,
    underflows: 1,
    rejoins: 1,
    messages: 24,
  }

  expect_output("--capacity 1", input, state.after(news))
}

test "a rejoin that overflows is split again" with scenarios {
  input = "put a 0 x\nput a 2 x\nput a 4 x\nput a 6 x\nput a 8 x\nput a 1 x\ndelete a 1\n"
  news = """
    > put a 0 x
         4  a put 0 "x": path 0, found nothing
    > put a 2 x
        12  a put 2 "x": path 0, found nothing
    > put a 4 x
        13  bucket 0 overflows
        17  a put 4 "x": path 0, found nothing
        18  bucket 0 splits, and new bucket 1 gets nothing
    > put a 6 x
        36  a put 6 "x": path 0, found nothing
    > put a 8 x
        39  bucket 0 overflows
        41  a put 8 "x": path 0, found nothing
        46  bucket 0 splits, and new bucket 2 gets 2 6
    > put a 1 x
        65  a put 1 "x": path 0 -> 1, found nothing, corrected from (level 0, next 0) to (level 1, next 1)
    > delete a 1
        67  bucket 1 underflows
        68  a delete 1: path 1, found "x"
        73  bucket 2 rejoins bucket 0, which gets 2 6
        75  bucket 0 overflows
        88  bucket 0 splits, and new bucket 2 gets 2 6
    """
  buckets = """
    5 records in 3 buckets (level 1, next 1)

    bucket    hash ends in  records
    0                   00  0="x" 4="x" 8="x"
    1 (next)             1  -
    2                   10  2="x" 6="x"
    """
  state = FinalState {
    buckets,
    clients: ["a       (level 1, next 1)  up to date"],
    splits: 3,
    underflows: 1,
    rejoins: 1,
    messages: 39,
  }

  expect_output("--capacity 2", input, state.after(news))
}

test "--trace shows each message of a split and of a rejoin" with scenarios {
  input = "put a 0 x\nput a 1 y\ndelete a 1\n"
  news = """
    > put a 0 x
         3      client a -> server 0: a's request 1, put 0 "x"
         4      server 0 -> client a: reply 1, found nothing
         4  a put 0 "x": path 0, found nothing
    > put a 1 y
         9      client a -> server 0: a's request 2, put 1 "y"
         9  bucket 0 overflows
        12      server 0 -> client a: reply 2, found nothing
        12  a put 1 "y": path 0, found nothing
        12      server 0 -> coordinator: report 1 overflow and 0 underflows
        14      coordinator -> server 0: order change 1 (split)
        14  bucket 0 splits, and new bucket 1 gets 1
        16      coordinator -> server 0: noted 1 overflow and 0 underflows
        19      server 0 -> server 1: 1 record for change 1 (split)
        23      server 1 -> server 0: received the records for change 1 (split), and has had 0 overflows and 0 underflows
        25      server 0 -> coordinator: done with change 1 (split), whose taker has had 0 overflows and 0 underflows
    > delete a 1
        28      client a -> server 0: a's request 3, delete 1
        31      server 0 -> server 1: a's request 3, delete 1
        31  bucket 1 underflows
        33      server 1 -> client a: reply 3, found "y"
        33  a delete 1: path 0 -> 1, found "y", corrected from (level 0, next 0) to (level 1, next 0)
        36      server 1 -> coordinator: report 0 overflows and 1 underflow
        39      coordinator -> server 1: noted 0 overflows and 1 underflow
        40      coordinator -> server 1: order change 2 (rejoin)
        40  bucket 1 rejoins bucket 0, which gets nothing
        43      server 1 -> server 0: 0 records for change 2 (rejoin)
        44      server 0 -> server 1: received the records for change 2 (rejoin), and has had 1 overflow and 0 underflows
        45      server 1 -> coordinator: done with change 2 (rejoin), whose taker has had 1 overflow and 0 underflows
    """
  state = FinalState {
    buckets: one_bucket("1 record", `0="x"`),
    clients: ["a       (level 1, next 0)  1 bucket too many"],
    splits: 1,
    underflows: 1,
    rejoins: 1,
    messages: 19,
  }

  expect_output("--capacity 1 --trace", input, state.after(news))
}

test "a restart takes down a spare or a free name too, but not a node that's down" with scenarios {
  input = "restart client a; restart server 9; restart server 9; get a 1\nrestart client ghost\n"
  news = """
    > restart client a; restart server 9; restart server 9; get a 1
         0  client a goes down
         0  server 9 goes down
        30  client a is back
        30  server 9 is back
        34  a get 1: path 0, found nothing
    > restart client ghost
        34  client ghost goes down
        64  client ghost is back
    """
  state = FinalState { buckets: one_bucket("0 records", "-"), messages: 2, restarts: 3 }
  expect_output("", input, state.after(news))
}

test "the script goes on after a line whose report was never noted" with scenarios {
  input = "put a 1 x\ndelete a 1\nrestart coordinator\n"
  news = """
    > put a 1 x
    252557  a put 1 "x": path 0, found nothing
    > delete a 1
    253960  bucket 0 underflows
    592811  a delete 1: path 0, found "x"
    > restart coordinator
    1592860  coordinator goes down
    1592890  coordinator is back
    """
  state = FinalState {
    buckets: one_bucket("0 records", "-"),
    underflows: 1,
    messages: 59210,
    lost: 58636,
    restarts: 1,
  }

  expect_output("--lose 99 --seed 38", input, state.after(news))
}

test "clients write, scan and retire together under every kind of fault" with scenarios {
  input = "put a \{1..3} x; put b \{4..6} y; scan c\ndelete a \{1..3}; retire a; scan b; get a 4\n"
  stdout = """
    c scan: found 4 records, corrected from (level 0, next 0) to (level 1, next 0)
      1="x"
      2="x"
      4="y"
      5="y"
    b scan: found 5 records, corrected from (level 0, next 0) to (level 2, next 1)
      2="x"
      3="x"
      4="y"
      5="y"
      6="y"

    3 records in 4 buckets (level 2, next 0)

    bucket    hash ends in  records
    0 (next)            00  4="y"
    1                   01  5="y"
    2                   10  6="y"
    3                   11  -

    client  believes           which is
    b       (level 2, next 1)  1 bucket too many
    c       (level 1, next 0)  2 buckets too few
    a       (level 0, next 0)  3 buckets too few

    overflows 5, splits 5, underflows 2, rejoins 2
    messages 196, lost 79, repeated 35, restarts 32

    """
  with_tool(() => {
    expect run_command(
      "--quiet --capacity 1 --lose 20 --repeat 20 --crash 20 --seed 7",
      input: input,
    ) == CommandResult { stdout }
  })
}

test "a run that gives up shows no state, though the script asks for it" with scenarios {
  with_tool(() => {
    result = run_command("--quiet --crash 100", input: "scan a\nshow\n")
    expect result.exit_code == 1 and result.stdout == "" and result.stderr.contains("gave up")
  })
}

test "--quiet and --trace can't be used together" with scenarios {
  with_tool(() => {
    result = run_command("--quiet --trace", input: "put a 1 x\n")
    expect result.exit_code == 2 and result.stdout == "" and result.stderr.contains("together")
  })
}
