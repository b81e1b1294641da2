// What --quiet and --trace print, and how a script's own words are shown.
import server/scenarios { run_command }
import ../main { FinalState, expect_output, one_bucket, with_tool }

test "--trace adds the messages, and --quiet leaves only the state" with scenarios {
  input = "put ann \{1..3} x\n"
  with_tool(() => {
    traced = run_command("--capacity 2 --trace", input: input).stdout
    expect traced.contains("server 0 -> coordinator: report 1 overflow and 0 underflows\n")
    expect traced.contains("coordinator -> server 0: order change 1 (split)\n")
    expect traced.contains("server 0 -> server 1: 2 records for change 1 (split)\n")
    expect run_command("--quiet", input: input).stdout.starts_with("\n3 records in 1 bucket")
  })
}

test "--trace shows each message of a split and of a rejoin" with scenarios {
  input = "put a 0 x\nput a 1 y\ndelete a 1\n"
  news = """
    > put a 0 x
         3      client a -> server 0: a's request 1, put 0 "x"
         4      server 0 -> client a: reply 1, found nothing
         4  a put 0 "x": path 0, found nothing
    > put a 1 y
         9      client a -> server 0: a's request 2, put 1 "y"
         9  bucket 0 overflows
        12      server 0 -> client a: reply 2, found nothing
        12  a put 1 "y": path 0, found nothing
        12      server 0 -> coordinator: report 1 overflow and 0 underflows
        14      coordinator -> server 0: order change 1 (split)
        14  bucket 0 splits, and new bucket 1 gets 1
        16      coordinator -> server 0: noted 1 overflow and 0 underflows
        19      server 0 -> server 1: 1 record for change 1 (split)
        23      server 1 -> server 0: received the records for change 1 (split), and has had 0 overflows and 0 underflows
        25      server 0 -> coordinator: done with change 1 (split), whose taker has had 0 overflows and 0 underflows
    > delete a 1
        28      client a -> server 0: a's request 3, delete 1
        31      server 0 -> server 1: a's request 3, delete 1
        31  bucket 1 underflows
        33      server 1 -> client a: reply 3, found "y"
        33  a delete 1: path 0 -> 1, found "y", corrected from (level 0, next 0) to (level 1, next 0)
        36      server 1 -> coordinator: report 0 overflows and 1 underflow
        39      coordinator -> server 1: noted 0 overflows and 1 underflow
        40      coordinator -> server 1: order change 2 (rejoin)
        40  bucket 1 rejoins bucket 0, which gets nothing
        43      server 1 -> server 0: 0 records for change 2 (rejoin)
        44      server 0 -> server 1: received the records for change 2 (rejoin), and has had 1 overflow and 0 underflows
        45      server 1 -> coordinator: done with change 2 (rejoin), whose taker has had 1 overflow and 0 underflows
    """
  state = FinalState {
    buckets: one_bucket("1 record", `0="x"`),
    clients: ["a       (level 1, next 0)  1 bucket too many"],
    splits: 1,
    underflows: 1,
    rejoins: 1,
    messages: 19,
  }

  expect_output("--capacity 1 --trace", input, state.after(news))
}

test "--quiet and --trace can't be used together" with scenarios {
  with_tool(() => {
    result = run_command("--quiet --trace", input: "put a 1 x\n")
    expect result.exit_code == 2 and result.stdout == "" and result.stderr.contains("together")
  })
}

test "a script's control characters aren't printed" with scenarios {
  with_tool(() => {
    output = run_command("--trace", input: "put a\u{1b}n k\u{1b}y v\u{1b}l").stdout
    expect output.contains("1 record") and not output.has('\u{1b}')
  })
}

test "a script's words can't pass for the program's own" with scenarios {
  with_tool(() => {
    expect run_command("--quiet", input: `put ann 1 x" 2="y`).stdout.contains(`1="x\" 2=\"y"`)

    input = "put ann nothing x\nput ann \{1..20} x"
    expect run_command("--capacity 1", input: input).stdout.contains(` "nothing"`)
  })
}

test "a character that's unsafe to show is escaped everywhere but in the echo" with scenarios {
  with_tool(() => {
    output = run_command("--trace", input: "put a k\u{1} x\u{7f}y\u{200e}z\nget a k\u{1}").stdout
    expect output.starts_with("> put a k\u{fffd} x\u{fffd}y\u{fffd}z\n")
    expect output.contains(`a's request 1, put "k\u0001" "x\u007fy\u200ez"`)
    expect output.contains(`a get "k\u0001": path 0, found "x\u007fy\u200ez"`)
    expect output.contains(`anything  "k\u0001"="x\u007fy\u200ez"`)
  })
}

test "the key (lost) doesn't pass for the mark of a lost message" with scenarios {
  with_tool(() => {
    output = run_command("--trace", input: "get a (lost)").stdout
    expect output.contains(`get "(lost)"`) and output.count(" (lost)\n") == 1  // The echo.
  })
}

test "listed records never look alike" with scenarios {
  input = "put a k\u{1} one\nput a k\u{2} x\u{7f}y\u{200e}z\nput a (lost) z\nscan a\n"
  news = """
    a scan: found 3 records
      "k\\u0001"="one"
      "k\\u0002"="x\\u007fy\\u200ez"
      "(lost)"="z"
    """
  state = FinalState {
    buckets: one_bucket("3 records", `"k\u0001"="one" "k\u0002"="x\u007fy\u200ez" "(lost)"="z"`),
    messages: 8,
  }

  expect_output("--quiet", input, state.after(news))
}
