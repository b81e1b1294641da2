// These tests run the real main on a simulated machine. This file has the helpers, and the tests of
// growing and shrinking. Each other subject has a file in end_to_end/.
import server/scenarios { CommandResult, run_command }

pub fn with_tool(scene: fn()) { scenarios.run(main, autostart: false, files: [], scene) }

pub fn expect_output(arguments: Str, input: Str, stdout: Str) {
  with_tool(() => {
    expect run_command(arguments, input: input) == CommandResult { stdout }
  })
}

pub fn expect_mistake(input: Str, message: Str) {
  refusal = CommandResult { exit_code: 2, stderr: "linhash: {message}\n" }
  with_tool(() => { expect run_command("", input: input) == refusal })
}

// What a run ends by showing. It's spelled out here, and shares nothing with display.stet.
pub data FinalState {
  buckets: Text,
  // The rows of the table of beliefs.
  clients: List<Text> = ["a       (level 0, next 0)  up to date"],
  // There have to be as many overflows.
  splits: Int = 0,
  underflows: Int = 0,
  rejoins: Int = 0,
  messages: Int,
  lost: Int = 0,
  repeated: Int = 0,
  restarts: Int = 0,
}

pub fn FinalState.alone(self) -> Text {
  var text = "\n{@buckets}\n\n"
  if not @clients.is_empty() {
    text += "client  believes           which is\n{@clients.join("\n")}\n\n"
  }

  text += "overflows {@splits}, splits {@splits}, underflows {@underflows}, rejoins {@rejoins}\n"
  text + "messages {@messages}, lost {@lost}, repeated {@repeated}, restarts {@restarts}\n"
}

pub fn FinalState.after(self, news: Str) -> Text { "{news}\n{@alone()}" }

pub fn one_bucket(count: Str, records: Str) -> Text {
  """
    {count} in 1 bucket (level 0, next 0)

    bucket    hash ends in  records
    0 (next)      anything  {records}
    """
}

pub fn two_buckets(count: Str, even: Str, odd: Str) -> Text {
  """
    {count} in 2 buckets (level 1, next 0)

    bucket    hash ends in  records
    0 (next)             0  {even}
    1                    1  {odd}
    """
}

const readme: [u8] = embed "../README.md"
const tour: [u8] = embed "../examples/tour.txt"
const tour_output: [u8] = embed "../examples/tour.out"

test "README.md's first run prints just what it shows" with scenarios {
  input = "put ann \{1..4} paid\nget bob 3\nget bob 3\n"
  expect readme.contains("tmp/main --capacity 2 <<'END'\n{input}END\n")
  with_tool(() => {
    expect readme.contains("```\n{run_command("--capacity 2", input: input).stdout}```\n")
  })
}

test "the tour shows its paths, corrections, buckets and beliefs" with scenarios {
  with_tool(() => {
    expect run_command("--capacity 2", input: tour.utf8_lossy())
      == CommandResult { stdout: tour_output.utf8_lossy() }
  })
}

test "an empty script shows the one empty bucket" with scenarios {
  state = FinalState { buckets: one_bucket("0 records", "-"), clients: [], messages: 0 }
  expect_output("", input: "", state.alone())
}

test "a new bucket has room for all that it was given" with scenarios {
  // The split moves 1, 3 and 5 to bucket 1, which then has room for four.
  input = "put a 1 v\nput a 3 v\nput a 5 v\nput a 7 v\n"
  with_tool(() => {
    expect run_command("--capacity 2", input: input).stdout.contains("\noverflows 1, splits 1, ")
  })
}

test "a rejoin that overflows is split again" with scenarios {
  input = "put a 0 x\nput a 2 x\nput a 4 x\nput a 6 x\nput a 8 x\nput a 1 x\ndelete a 1\n"
  news = """
    > put a 0 x
         4  a put 0 "x": path 0, found nothing
    > put a 2 x
        12  a put 2 "x": path 0, found nothing
    > put a 4 x
        13  bucket 0 overflows
        17  a put 4 "x": path 0, found nothing
        18  bucket 0 splits, and new bucket 1 gets nothing
    > put a 6 x
        36  a put 6 "x": path 0, found nothing
    > put a 8 x
        39  bucket 0 overflows
        41  a put 8 "x": path 0, found nothing
        46  bucket 0 splits, and new bucket 2 gets 2 6
    > put a 1 x
        65  a put 1 "x": path 0 -> 1, found nothing, corrected from (level 0, next 0) to (level 1, next 1)
    > delete a 1
        67  bucket 1 underflows
        68  a delete 1: path 1, found "x"
        73  bucket 2 rejoins bucket 0, which gets 2 6
        75  bucket 0 overflows
        88  bucket 0 splits, and new bucket 2 gets 2 6
    """
  buckets = """
    5 records in 3 buckets (level 1, next 1)

    bucket    hash ends in  records
    0                   00  0="x" 4="x" 8="x"
    1 (next)             1  -
    2                   10  2="x" 6="x"
    """
  state = FinalState {
    buckets,
    clients: ["a       (level 1, next 1)  up to date"],
    splits: 3,
    underflows: 1,
    rejoins: 1,
    messages: 39,
  }

  expect_output("--capacity 2", input, state.after(news))
}

test "a client believes in a rejoined bucket until a spare forwards its request" with scenarios {
  input = "put a 0 x\nput a 1 y\nget b 1\ndelete a 0\nshow\nget b 1\nshow\n"
  news = """
    > put a 0 x
         4  a put 0 "x": path 0, found nothing
    > put a 1 y
         9  bucket 0 overflows
        12  a put 1 "y": path 0, found nothing
        14  bucket 0 splits, and new bucket 1 gets 1
    > get b 1
        33  b get 1: path 0 -> 1, found "y", corrected from (level 0, next 0) to (level 1, next 0)
    > delete a 0
        38  bucket 0 underflows
        41  a delete 0: path 0, found "x"
        47  bucket 1 rejoins bucket 0, which gets 1

    {one_bucket("1 record", `1="y"`)}

    client  believes           which is
    a       (level 0, next 0)  up to date
    b       (level 1, next 0)  1 bucket too many

    > get b 1
        63  b get 1: path 1 -> 0, found "y", corrected from (level 1, next 0) to (level 0, next 0)
    """
  state = FinalState {
    buckets: one_bucket("1 record", `1="y"`),
    clients: ["a       (level 0, next 0)  up to date", "b       (level 0, next 0)  up to date"],
    splits: 1,
    underflows: 1,
    rejoins: 1,
    messages: 24,
  }

  expect_output("--capacity 1", input, state.after(news))
}
