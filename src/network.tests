import ./gauge { Tally }

// Sends the numbers below 50, and returns them as they arrive.
fn arrivals(faults: Faults, seed: Int) -> List<Int> {
  var network = Network(faults, seed), arrived = List<Int>()
  for number in 0..50 {
    _ = network.send(:coordinator, :to_server(number, :noted(Tally {})))
  }

  while network.next() is some(:arrival(_, :to_server(number, _))) { arrived.push(number) }
  arrived
}

test "with no faults, each message arrives once, though not in order" {
  arrived = arrivals(Faults {}, 1)
  expect arrived.sorted() == List.filled_by(50, number => number)
  expect not arrived.is_sorted()
}

test "messages are lost and repeated" {
  expect arrivals(Faults { lose: 100 }, 1).is_empty()
  expect arrivals(Faults { repeat: 100 }, 1).sorted() == List.filled_by(100, at => at / 2)
}

test "a message takes at most 5 ticks, but a repeat may come hundreds later" {
  var network = Network(Faults { repeat: 100 }, 1), ticks = List<Int>()
  for _ in 0..50 {
    _ = network.send(:coordinator, :to_server(0, :noted(Tally {})))
  }

  while network.next() is not none { ticks.push(network.now) }
  expect ticks[0] >= 1 and ticks[49] <= 5
  expect 400 < ticks[99] <= 500
}

test "the seed decides what happens" {
  faults = Faults { lose: 30, repeat: 30 }
  expect arrivals(faults, 1) == arrivals(faults, 1)
  expect arrivals(faults, 1) != arrivals(faults, 2)
}

test "an alarm moves the clock to its tick" {
  var network = Network(Faults {}, 1)
  network.set_alarm(:server(1), 40)
  network.set_alarm(:coordinator, 30)
  expect network.next() == :alarm(:coordinator) and network.now == 30
  expect network.next() == :alarm(:server(1)) and network.now == 40
}
