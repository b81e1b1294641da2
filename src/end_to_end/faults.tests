// The options that cause faults, `restart`, and the totals that count them.
import server/scenarios { CommandResult, run_command }
import ../main { FinalState, expect_output, one_bucket, with_tool }

test "each fault's option causes that fault and no other" with scenarios {
  // A crash also loses the messages that come while its node is down.
  raised_totals: List<(Text, List<Text>)> = [
    ("lose", ["lost"]),
    ("repeat", ["repeated"]),
    ("crash", ["restarts", "lost"]),
  ]
  with_tool(() => {
    for (option, raised) in raised_totals {
      output = run_command("--quiet --{option} 20", input: `put ann {1..20} x`).stdout
      for total in ["lost", "repeated", "restarts"] {
        expect output.contains("{total} 0") != raised.has(total)
      }
    }
  })
}

test "--crash loses just the messages that come to a node that's down" with scenarios {
  with_tool(() => {
    output = run_command("--trace --crash 20", input: `put ann {1..20} x`).stdout
    var down = Set<Text>()
    for line in output.lines() {
      [_, news] = line.words_n(2) else continue
      if news.strip_suffix(" goes down") is some(node) { down.add(node) }
      if news.strip_suffix(" is back") is some(node) { down.swap_remove(node) }
      expect news.ends_with(" (lost)") == down.any(node => news.contains(" -> {node}: "))
    }
  })
}

test "the seed decides the run, and --trace shows what's lost" with scenarios {
  input = `put ann {1..20} x`
  with_tool(() => {
    first = run_command("--trace --lose 20 --seed 1", input: input).stdout
    expect first == run_command("--trace --lose 20 --seed 1", input: input).stdout
    expect first != run_command("--trace --lose 20 --seed 2", input: input).stdout
    expect first.contains(", lost {first.count(" (lost)\n")}, ")
  })
}

test "a restart takes down a spare or a free name too, but not a node that's down" with scenarios {
  input = "restart client a; restart server 9; restart server 9; get a 1\nrestart client ghost\n"
  news = """
    > restart client a; restart server 9; restart server 9; get a 1
         0  client a goes down
         0  server 9 goes down
        30  client a is back
        30  server 9 is back
        34  a get 1: path 0, found nothing
    > restart client ghost
        34  client ghost goes down
        64  client ghost is back
    """
  state = FinalState { buckets: one_bucket("0 records", "-"), messages: 2, restarts: 3 }
  expect_output("", input, state.after(news))
}

test "the totals count a message to a node that's down as lost" with scenarios {
  (input, messages) =
    each(("restart server 0; put a 1 x\n", 3), ("put a 1 x; restart client a\n", 4))
  state = FinalState { buckets: one_bucket("1 record", `1="x"`), messages, lost: 1, restarts: 1 }
  expect_output("--quiet", input, state.alone())
}

type Chance = Int where 0 <= it <= 30

test "the totals count what --trace marks as lost, whatever fails and whatever is printed" (
  lose: Chance,
  repeat: Chance,
  crash: Chance,
  seed: Int,
) with scenarios {
  options = "--capacity 1 --lose {lose} --repeat {repeat} --crash {crash} --seed={seed}"
  input = """
    restart server 0; put a \{1..4} x; put b \{5..8} (lost); restart client b
    restart coordinator; delete a \{1..4}; delete b \{5..8}
    """
  with_tool(() => {
    traced = run_command("--trace {options}", input: input).stdout
    totals = traced.lines().last_items(2).join("\n")
    expect totals.contains(", lost {traced.count(" (lost)\n")}, ")
    expect run_command(options, input: input).stdout.ends_with("\n{totals}\n")
    expect run_command("--quiet {options}", input: input).stdout.ends_with("\n{totals}\n")
  })
}

test "clients write, scan and retire together under every kind of fault" with scenarios {
  input = "put a \{1..3} x; put b \{4..6} y; scan c\ndelete a \{1..3}; retire a; scan b; get a 4\n"
  stdout = """
    c scan: found 4 records, corrected from (level 0, next 0) to (level 1, next 0)
      1="x"
      2="x"
      4="y"
      5="y"
    b scan: found 5 records, corrected from (level 0, next 0) to (level 2, next 1)
      2="x"
      3="x"
      4="y"
      5="y"
      6="y"

    3 records in 4 buckets (level 2, next 0)

    bucket    hash ends in  records
    0 (next)            00  4="y"
    1                   01  5="y"
    2                   10  6="y"
    3                   11  -

    client  believes           which is
    b       (level 2, next 1)  1 bucket too many
    c       (level 1, next 0)  2 buckets too few
    a       (level 0, next 0)  3 buckets too few

    overflows 5, splits 5, underflows 2, rejoins 2
    messages 196, lost 79, repeated 35, restarts 32

    """
  with_tool(() => {
    expect run_command(
      "--quiet --capacity 1 --lose 20 --repeat 20 --crash 20 --seed 7",
      input: input,
    ) == CommandResult { stdout }
  })
}
