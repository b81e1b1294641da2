// What `scan` lists, what it costs, and how it corrects its client.
import server/scenarios
import ../main { FinalState, expect_mistake, expect_output, one_bucket, two_buckets }

test "a scan takes its turn among its client's commands" with scenarios {
  input = "scan a; put a 1 x; scan a; put a 1 y; scan a\n"
  news = """
    a scan: found 0 records
    a scan: found 1 record
      1="x"
    a scan: found 1 record
      1="y"
    """
  state = FinalState { buckets: one_bucket("1 record", `1="y"`), messages: 10 }
  expect_output("--quiet", input, state.after(news))
}

test "a scan lists every bucket's records in order, and brings its client up to date"
    with scenarios {
  input = "put ann \{1..13} old\nscan bob\nscan ann 1*\nget bob 6\n"
  news = """
    bob scan: found 13 records, corrected from (level 0, next 0) to (level 2, next 3)
      1="old"
      2="old"
      3="old"
      4="old"
      5="old"
      6="old"
      7="old"
      8="old"
      9="old"
      10="old"
      11="old"
      12="old"
      13="old"
    ann scan 1*: found 5 records, corrected from (level 2, next 2) to (level 2, next 3)
      1="old"
      10="old"
      11="old"
      12="old"
      13="old"
    """
  buckets = """
    13 records in 7 buckets (level 2, next 3)

    bucket    hash ends in  records
    0                  000  8="old"
    1                  001  1="old" 9="old"
    2                  010  2="old" 10="old"
    3 (next)            11  3="old" 7="old" 11="old"
    4                  100  4="old" 12="old"
    5                  101  5="old" 13="old"
    6                  110  6="old"
    """
  state = FinalState {
    buckets,
    clients: ["ann     (level 2, next 3)  up to date", "bob     (level 2, next 3)  up to date"],
    splits: 6,
    messages: 95,
  }

  expect_output("--quiet --capacity 2", input, state.after(news))
}

test "a scan's patterns match whole keys and whole values" with scenarios {
  input = """
    put ann inv9 unpaid
    put ann inv10 unsent
    put ann inv11 paid
    put ann Inv12 unpaid
    put ann inv paid  late
    put ann oldinv1 unpaid
    scan bob inv* un*
    scan bob inv*
    scan bob *v1* paid
    scan bob *   paid  late\u{20}
    scan bob inv1
    scan bob inv?
    """
  news = """
    bob scan inv* "un*": found 2 records, corrected from (level 0, next 0) to (level 1, next 1)
      inv9="unpaid"
      inv10="unsent"
    bob scan inv*: found 4 records
      inv="paid  late"
      inv9="unpaid"
      inv10="unsent"
      inv11="paid"
    bob scan *v1* "paid": found 1 record
      inv11="paid"
    bob scan * "paid  late": found 1 record
      inv="paid  late"
    bob scan inv1: found 0 records
    bob scan inv?: found 0 records
    """
  buckets = """
    6 records in 3 buckets (level 1, next 1)

    bucket    hash ends in  records
    0                   00  inv="paid  late" inv9="unpaid" inv10="unsent" oldinv1="unpaid"
    1 (next)             1  Inv12="unpaid"
    2                   10  inv11="paid"
    """
  state = FinalState {
    buckets,
    clients: [
      "ann     (level 1, next 0)  1 bucket too few",
      "bob     (level 1, next 1)  up to date",
    ],
    splits: 2,
    messages: 61,
  }

  expect_output("--quiet --capacity 2", input, state.after(news))
}

test "a scan finds the records of buckets that have rejoined" with scenarios {
  input = "put ann \{1..13} old\ndelete ann \{5..13}\nscan cat\nget cat 4\n"
  news = """
    cat scan: found 4 records, corrected from (level 0, next 0) to (level 2, next 1)
      1="old"
      2="old"
      3="old"
      4="old"
    """
  buckets = """
    4 records in 5 buckets (level 2, next 1)

    bucket    hash ends in  records
    0                  000  -
    1 (next)            01  1="old"
    2                   10  2="old"
    3                   11  3="old"
    4                  100  4="old"
    """
  state = FinalState {
    buckets,
    clients: ["ann     (level 2, next 1)  up to date", "cat     (level 2, next 1)  up to date"],
    splits: 6,
    underflows: 2,
    rejoins: 2,
    messages: 110,
  }

  expect_output("--quiet --capacity 2", input, state.after(news))
}

test "a scan asks again for just the bucket whose server was down" with scenarios {
  input = "put a 1 x\nput a 2 y\nput a 3 z\nget a 1\nrestart server 1; scan a\n"
  news = """
    a scan: found 3 records
      1="x"
      2="y"
      3="z"
    """
  state = FinalState {
    buckets: two_buckets("3 records", `2="y"`, `1="x" 3="z"`),
    clients: ["a       (level 1, next 0)  up to date"],
    splits: 1,
    messages: 20,
    lost: 1,
    restarts: 1,
  }

  expect_output("--quiet --capacity 2", input, state.after(news))
}

test "a scan waits for its client's restart, and needs no coordinator" with scenarios {
  input =
    "put a 1 x\nput a 2 y\nput a 3 z\nget a 1\nrestart client a; restart coordinator; scan a\n"
  news = """
    a scan: found 3 records, corrected from (level 0, next 0) to (level 1, next 0)
      1="x"
      2="y"
      3="z"
    """
  state = FinalState {
    buckets: two_buckets("3 records", `2="y"`, `1="x" 3="z"`),
    clients: ["a       (level 1, next 0)  up to date"],
    splits: 1,
    messages: 19,
    restarts: 2,
  }

  expect_output("--quiet --capacity 2", input, state.after(news))
}

test "a brace in a scan's KEYS is a mistake" with scenarios {
  expect_mistake("scan a\nscan a page\{1..3}*\n", "line 2: a scan's KEYS can't have a brace")
}
