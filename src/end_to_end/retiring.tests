// When `retire` takes effect, and what becomes of the client and its name.
import server/scenarios
import ../main { FinalState, expect_mistake, expect_output, one_bucket, two_buckets }

test "a retired client leaves the table, and its records stay" with scenarios {
  input = "put ann 1 x\nput bob 2 y\nput cat 3 z\nretire ann\nretire ghost\nscan bob\n"
  news = """
    bob scan: found 3 records
      1="x"
      2="y"
      3="z"
    """
  state = FinalState {
    buckets: one_bucket("3 records", `1="x" 2="y" 3="z"`),
    clients: ["bob     (level 0, next 0)  up to date", "cat     (level 0, next 0)  up to date"],
    messages: 8,
  }

  expect_output("--quiet", input, state.after(news))
}

test "a client finishes its work before it retires, and an empty table is left out" with scenarios {
  input = "put ann \{1..3} x; retire ann\n"
  state = FinalState {
    buckets: two_buckets("3 records", `2="x"`, `1="x" 3="x"`),
    clients: [],
    splits: 1,
    messages: 12,
  }

  expect_output("--quiet --capacity 2", input, state.alone())
}

test "a client retires at once, and only once" with scenarios {
  input = "put ann 1 x; retire ann\nretire ann\n"
  news = """
    > put ann 1 x; retire ann
         4  ann put 1 "x": path 0, found nothing
         4  client ann retires
    > retire ann
    """
  state = FinalState { buckets: one_bucket("1 record", `1="x"`), clients: [], messages: 2 }
  expect_output("", input, state.after(news))
}

test "a client that's down retires once it's back" with scenarios {
  input = "put ann 1 x\nrestart client ann; retire ann\n"
  news = """
    > put ann 1 x
         4  ann put 1 "x": path 0, found nothing
    > restart client ann; retire ann
         4  client ann goes down
        34  client ann is back
        34  client ann retires
    """
  state = FinalState {
    buckets: one_bucket("1 record", `1="x"`),
    clients: [],
    messages: 2,
    restarts: 1,
  }

  expect_output("", input, state.after(news))
}

test "a retired name starts a new client, at the end of the table" with scenarios {
  input = "put ann \{1..3} x\nscan bob 1\nscan cat 2\nretire bob; get bob 2\n"
  news = """
    bob scan 1: found 1 record, corrected from (level 0, next 0) to (level 1, next 0)
      1="x"
    cat scan 2: found 1 record, corrected from (level 0, next 0) to (level 1, next 0)
      2="x"
    """
  state = FinalState {
    buckets: two_buckets("3 records", `2="x"`, `1="x" 3="x"`),
    clients: [
      "ann     (level 0, next 0)  1 bucket too few",
      "cat     (level 1, next 0)  up to date",
      "bob     (level 0, next 0)  1 bucket too few",
    ],
    splits: 1,
    messages: 22,
  }

  expect_output("--quiet --capacity 2", input, state.after(news))
}

test "a new client numbers its requests from 1" with scenarios {
  input = "scan ann\nretire ann\nput ann 1 x\n"
  news = """
    > scan ann
         3      client ann -> server 0: ann's request 1 for bucket 0, scan
         4      server 0 -> client ann: reply 1, found 0 records where the hash ends in anything
         4  ann scan: found 0 records
    > retire ann
         4  client ann retires
    > put ann 1 x
         9      client ann -> server 0: ann's request 1, put 1 "x"
        12      server 0 -> client ann: reply 1, found nothing
        12  ann put 1 "x": path 0, found nothing
    """
  state = FinalState {
    buckets: one_bucket("1 record", `1="x"`),
    clients: ["ann     (level 0, next 0)  up to date"],
    messages: 4,
  }

  expect_output("--trace", input, state.after(news))
}

test "retire takes just one name" with scenarios {
  expect_mistake("put ann 1 x\nretire ann bob\n", "line 2: expected retire CLIENT")
}
