import random

test "lines are sent at once, and again until they're confirmed" {
  var outbox = Outbox()
  outbox.push("a")
  expect outbox.take_datagrams(1s, false) == ["lines 0\na\n"]
  outbox.push("b")
  expect outbox.take_datagrams(1100ms, true) == ["lines 1\nb\n"]
  expect outbox.take_datagrams(1500ms, false) == []
  expect outbox.take_datagrams(1500ms, true) == ["lines 0\na\nb\n"]
  outbox.confirm(1)
  expect outbox.take_datagrams(2s, true) == ["lines 1\nb\n"]
  outbox.confirm(99)
  outbox.push("c")
  expect outbox.take_datagrams(9s, true) == ["lines 2\nc\n"]
}

test "every line gets through a link that loses a third of everything" (seed: u64) {
  var rng = random.new(seed), outbox = Outbox(), received = List<Text>(), now = 0s
  lines = List.filled_by(300, i => "line {i} {"x".repeat(i % 40)}")
  for line in lines { outbox.push(line) }
  while received.size < lines.size {
    now += 250ms
    expect now < 10m
    for datagram in outbox.take_datagrams(now, true) {
      expect datagram.size <= max_datagram_size
      if rng.below(3) == 0 { continue }
      parts = datagram.lines()
      first = parts[0].trim_prefix("lines ").to_int() else panic("no number")
      for i, line in parts[1..] {
        if first + i == received.size { received.push(line) }
      }

      if rng.below(3) != 0 { outbox.confirm(received.size) }
    }
  }

  expect received == lines
}

test "an outbox that blocks turns is stalled until a new line is confirmed, and drops nothing" {
  var outbox = Outbox()
  for _ in 1..lines_to_block_turns { outbox.push("a") }
  _ = outbox.take_datagrams(1s, true)
  expect not outbox.blocks_turns() and outbox.stalled_since is none

  for line in ["b", "c"] { outbox.push(line) }
  _ = outbox.take_datagrams(2s, true)
  outbox.confirm(0)
  _ = outbox.take_datagrams(3s, true)
  expect outbox.blocks_turns() and outbox.stalled_since == 2s

  outbox.confirm(1)
  _ = outbox.take_datagrams(4s, true)
  expect outbox.stalled_since == 4s and outbox.lines.get(lines_to_block_turns - 1) == "c"
}
