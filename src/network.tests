fn send_many(faults: Faults) -> List<List<Duration>> {
  var rng = random.new(1)
  List.filled_by(1000, _ => trips(faults, edit rng))
}

test "with no faults, each message arrives once and promptly" {
  expect send_many(Faults {}).all(copies => copies is [time] and 20ms <= time <= 80ms)
}

test "each fault happens about as often as it's asked to" {
  expect 250 < send_many(Faults { loss: 30 }).count(copies => copies.is_empty()) < 350
  expect 250 < send_many(Faults { repeat: 30 }).count(copies => copies.size == 2) < 350
  expect 250 < send_many(Faults { late: 30, delay: 1h }).count(copies => copies[0] > 80ms) < 350
  expect send_many(Faults { loss: 100 }).all(copies => copies.is_empty())
  expect send_many(Faults { late: 100, delay: 1s }).all(copies => copies[0] <= 1080ms)
}

test "a repeat makes its own trip, and a late message can take the whole delay" {
  sent = send_many(Faults { repeat: 100, late: 50, delay: 1s })
  expect sent.any(copies => copies[0] <= 80ms and copies[1] > 1s)
}
