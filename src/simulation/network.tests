import random

test "each fault does what it says, and is counted" {
  faults = Faults { lost: 0, repeated: 100, late: 100, max_delay: 10h }
  var slow = Network(faults, random.new(1))
  expect slow.transmit().count(delay => 1s < delay <= 10h) == 2
  expect slow.traffic == Traffic { sent: 1, repeated: 1, late: 2 }

  var dead = Network(Faults { ..faults, lost: 100 }, random.new(1))
  expect dead.transmit().is_empty() and dead.traffic == Traffic { sent: 1, lost: 1 }
}
