import random

test "lines are sent at once, and again until they're confirmed" {
  var outbox = Outbox()
  outbox.push("a")
  expect outbox.take_datagrams(1s, false) == ["lines 0\na\n"]
  outbox.push("b")
  expect outbox.take_datagrams(1100ms, true) == ["lines 1\nb\n"]
  expect outbox.take_datagrams(1500ms, false) == []
  expect outbox.take_datagrams(1500ms, true) == ["lines 0\na\nb\n"]
  outbox.confirm(1)
  expect outbox.take_datagrams(2s, true) == ["lines 1\nb\n"]
  outbox.confirm(99)
  outbox.push("c")
  expect outbox.take_datagrams(9s, true) == ["lines 2\nc\n"]
}

test "every line gets through a link that loses a third of everything" (seed: u64) {
  var rng = random.new(seed), outbox = Outbox(), received = List<Text>(), now = 0s
  lines = List.filled_by(300, i => "line {i} {"x".repeat(i % 40)}")
  for line in lines { outbox.push(line) }
  while received.size < lines.size {
    now += 250ms
    expect now < 10m
    for datagram in outbox.take_datagrams(now, true) {
      expect datagram.size <= max_datagram_size
      if rng.below(3) == 0 { continue }
      parts = datagram.lines()
      first = parts[0].trim_prefix("lines ").to_int() else panic("no number")
      for i, line in parts[1..] {
        if first + i == received.size { received.push(line) }
      }

      if rng.below(3) != 0 { outbox.confirm(received.size) }
    }
  }

  expect received == lines
}

test "an instrument that's too far behind gets nothing more" {
  var outbox = Outbox()
  for _ in 0..max_unconfirmed { outbox.push("a") }
  expect not outbox.has_overflowed
  outbox.push("b")
  expect outbox.has_overflowed and outbox.take_datagrams(0s, true) == []
}
