// How the command reads a script: mistakes, line endings, comments, ranges and values.
import json
import server/scenarios { CommandResult, run_command }
import ../main { FinalState, expect_mistake, expect_output, one_bucket, with_tool }

test "a mistake is reported before anything is played" with scenarios {
  with_tool(() => {
    expect run_command("", input: "get ann a\n\nget ann\n")
      == CommandResult { exit_code: 2, stderr: "linhash: line 3: expected get CLIENT KEY\n" }
    expect run_command("x")
      == CommandResult { exit_code: 2, stderr: "linhash: \"x\": no such file or folder\n" }
    for arguments in ["--capacity 0", "--lose 101", "--quiet --trace"] {
      result = run_command(arguments)
      expect result.exit_code == 2 and result.stdout == ""
    }
  })
}

test "the message for an unknown command names every command" with scenarios {
  expect_mistake(
    "dismiss ann\n",
    "line 1: expected put, get, delete, scan, retire, restart or show",
  )
}

test "a carriage return ends a line" with scenarios {
  state = FinalState { buckets: one_bucket("2 records", `1="x" 2="y"`), messages: 6 }
  expect_output("--quiet", "# header\rput a 1 x\rput a 2 y\r\nget a 1\r", state.alone())
  expect_mistake("put a 1 x\r\n\rget a\r", "line 3: expected get CLIENT KEY")
}

table Ending      | written: Str {
  line_feed       | "\n"
  carriage_return | "\r"
  both            | "\r\n"
}

table AnyLine | written: Str {
  empty       | ""
  blank       | " "
  comment     | "# note"
  put         | "put a k x y"
  get         | "get a k"
  show        | "show"
  mistake     | "get a"
}

test "a script does the same, and names the same line for a mistake, however its lines end" (
  lines: List<(AnyLine, Ending)>,
  last: AnyLine,
) with scenarios {
  var plain = "", mixed = ""
  for (line, ending) in lines {
    plain += "{line.written}\n"
    mixed += line.written

    // A line feed that came straight after a carriage return wouldn't be an ending of its own.
    mixed += if mixed.ends_with("\r") and ending == :line_feed { "\r\n" } else { ending.written }
  }

  with_tool(() => {
    expect run_command("", input: mixed + last.written)
      == run_command("", input: plain + last.written)
  })
}

test "a comment after a command is refused, before any other mistake" with scenarios {
  message = "a comment has to be alone on its line"
  expect_mistake("put ann inv1 paid\nscan ann # everything\n", "line 2: {message}")
  expect_mistake("get ann; put ann inv1 paid # by cheque\n", "line 1: {message}")
}

test "a # in a longer word is data" with scenarios {
  input = "  # a note; # and more\nput a #1 we are #1; put a 2 C#\nscan a #*\n"
  state = FinalState { buckets: one_bucket("2 records", `2="C#" #1="we are #1"`), messages: 6 }
  expect_output("--quiet", input, state.after("a scan #*: found 1 record\n  #1=\"we are #1\""))
}

test "a range keeps its leading zeros" with scenarios {
  invoices = FinalState {
    buckets: one_bucket("3 records", `inv008="paid" inv009="paid" inv010="paid"`),
    messages: 6,
  }

  expect_output("--quiet", "put a inv\{008..010} paid\n", invoices.alone())

  uneven = FinalState {
    buckets: one_bucket("4 records", `n00="w" n01="w" k009x="v" k010x="v"`),
    messages: 8,
  }

  expect_output("--quiet", "put a k\{9..010}x v\nput a n\{00..1} w\n", uneven.alone())
}

test "a padded range leaves the unpadded key's record alone" with scenarios {
  deleting = "put a inv8 old\nput a inv008 new\nput a z 1\ndelete a inv\{008..008}\n"
  after_delete = FinalState { buckets: one_bucket("2 records", `z="1" inv8="old"`), messages: 8 }
  expect_output("--quiet", deleting, after_delete.alone())

  putting = "put a \{0..10} x\nput a \{007..007} y\n"
  records = `0="x" 1="x" 2="x" 3="x" 4="x" 5="x" 6="x" 7="x" 8="x" 9="x" 10="x" 007="y"`
  after_put = FinalState { buckets: one_bucket("12 records", records), messages: 24 }
  expect_output("--quiet --capacity 16", putting, after_put.alone())
}

type Verb = put | get | delete
type FirstNumber = Int where 0 <= it <= 99
type KeyCount = Int where 1 <= it <= 12
type Width = Int where 1 <= it <= 25

// All that a run under faults prints, but for its echo of the script.
fn traced_under_faults(input: Str, seed: Int) -> List<Text> {
  result = run_command("--trace --lose 10 --repeat 10 --crash 5 --seed={seed}", input: input)
  expect result.exit_code == 0
  result.stdout.lines().filter(line => not line.starts_with("> ")).map(line => "{line}")
}

test "a range from one key to another does just what the keys do when they're written out" (
  verb: Verb,
  first: FirstNumber,
  count: KeyCount,
  width: Width,
  seed: Int,
) with scenarios {
  numbers = List.filled_by(count, at => "{first + at}".pad_start(width, '0'))
  value = if verb == :put { "new" } else { "" }
  written_out = numbers.map(number => "{verb.name} a k{number}x {value}").join("; ")
  ranged = "{verb.name} a k\{{numbers[0]}..{numbers[count - 1]}}x {value}"

  // The command meets both spellings of its first key, and shares its line with other work.
  before = "put b k{first}x bare; put b k{numbers[0]}x padded\nput b \{1..5} other"
  after = "restart client a; get a k{first}x"
  with_tool(() => {
    expect traced_under_faults("{before}; {ranged}; {after}", seed)
      == traced_under_faults("{before}; {written_out}; {after}", seed)
  })
}

test "a value keeps the spaces and tabs between its words" with scenarios {
  input = "put a n   two   spaces  ; put a t left\tright\t\n"
  buckets = one_bucket("2 records", `n="two   spaces" t="left\tright"`)
  expect_output("--quiet", input, FinalState { buckets, messages: 4 }.alone())
}

table Gap | written: Str {
  space   | " "
  spaces  | "   "
  tab     | "\t"
  mixed   | " \t\u{c} "
}

// Some of these also come earlier in the command, or mean something elsewhere in a script.
table Word       | written: Str {
  verb           | "put"
  client         | "a"
  key            | "k"
  comment        | "#note"
  range          | `{01..2}`
  quoted         | `"\t"`
  no_break_space | "\u{a0}"
}

test "a get finds a value exactly as its put wrote it" (
  gaps: [Gap; 5],
  first: Word,
  rest: List<(Gap, Word)>,
) with scenarios {
  var value = "{first.written}"
  for (gap, word) in rest { value += gap.written + word.written }
  var put = "{gaps[0].written}"
  for at, part in ["put", "a", "k", value] { put += part + gaps[at + 1].written }
  ending = each(";", "\n", "\r", "\r\n")
  with_tool(() => {
    output = run_command("", input: "{put}{ending}get a k").stdout
    expect output.contains("a get k: path 0, found {json.quote(value)}\n")
  })
}
