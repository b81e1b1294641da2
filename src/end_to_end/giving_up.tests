// What the command shows when it gives up, and when it nearly does. simulation.tests checks just
// when that happens.
import server/scenarios { CommandResult, run_command }
import ../main { FinalState, expect_output, one_bucket, with_tool }

test "it exits with 1 if nothing gets through" with scenarios {
  stderr = "linhash: gave up, as nothing got done for 1,000,000 ticks\n"
  with_tool(() => {
    expect run_command("--lose 100", input: "get ann a")
      == CommandResult { exit_code: 1, stdout: "> get ann a\n", stderr }
  })
}

test "a run that gives up shows no state, though the script asks for it" with scenarios {
  with_tool(() => {
    result = run_command("--quiet --crash 100", input: "scan a\nshow\n")
    expect result.exit_code == 1 and result.stdout == "" and result.stderr.contains("gave up")
  })
}

test "a script that has finished shows its state, though a report was never noted" with scenarios {
  with_tool(() => {
    result = run_command("--quiet --lose 99 --seed 38", input: "put a 1 x\ndelete a 1\n")
    expect result.exit_code == 0 and result.stdout.starts_with("\n0 records in 1 bucket")
  })
}

test "the script goes on after a line whose report was never noted" with scenarios {
  input = "put a 1 x\ndelete a 1\nrestart coordinator\n"
  news = """
    > put a 1 x
    252557  a put 1 "x": path 0, found nothing
    > delete a 1
    253960  bucket 0 underflows
    592811  a delete 1: path 0, found "x"
    > restart coordinator
    1592860  coordinator goes down
    1592890  coordinator is back
    """
  state = FinalState {
    buckets: one_bucket("0 records", "-"),
    underflows: 1,
    messages: 59210,
    lost: 58636,
    restarts: 1,
  }

  expect_output("--lose 99 --seed 38", input, state.after(news))
}
