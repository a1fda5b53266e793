// The lines that an instrument has yet to confirm. They're numbered from 0, and sent again until it
// does, so it gets each one in order whatever the link loses.
import shared_state { Queue, Visitor }

const max_datagram_size = 1200  // small enough that no link has to split it
const max_in_flight = 256
const resend_interval = 500ms

// How many lines may be unconfirmed. src/backlog.stet says how the limits on waiting fit together.
const lines_to_block_turns = 4096
const lines_to_block_joins = 8192

pub type Outbox {
  lines: Queue<Text> = Queue(),
  confirmed: Int = 0,  // the number of the first of `lines`
  in_flight: Int = 0,  // how many of `lines` have been sent
  resend_at: Duration = 0s,
  // It has blocked turns since then, with nothing confirmed.
  pub readonly stalled_since: Duration? = none,
}

pub fn Outbox.new() -> Outbox { Outbox {} }

pub fn Outbox.visit_tables(edit self, edit visitor: Visitor) { @lines.visit(edit visitor) }

pub fn Outbox.push(edit self, take line: Text) { @lines.push_back(line) }

pub fn Outbox.blocks_turns(self) -> Bool { @lines.size() >= lines_to_block_turns }

pub fn Outbox.blocks_joins(self) -> Bool { @lines.size() >= lines_to_block_joins }

// The instrument has the first `count` lines. It can't confirm one that hasn't been sent.
pub fn Outbox.confirm(edit self, count: Int) {
  while @confirmed < count and @in_flight > 0 {
    @lines.pop_front()
    @confirmed += 1
    @in_flight -= 1
    @stalled_since = none
  }
}

// Returns the datagrams to send now. Lines are sent again only if `was_just_heard`, so an
// instrument that has gone isn't flooded.
pub fn Outbox.take_datagrams(edit self, now: Duration, was_just_heard: Bool) -> List<Text> {
  if @blocks_turns() and @stalled_since is none { @stalled_since = now }
  var datagrams = List<Text>()
  from = if was_just_heard and now >= @resend_at { 0 } else { @in_flight }
  if from == 0 { @resend_at = now + resend_interval }
  @in_flight = min(@lines.size(), max_in_flight)
  for i in from..@in_flight {
    line = @lines.get(i) else panic("the lines in flight are in the queue")
    if datagrams.is_empty() or datagrams[datagrams.size - 1].size + line.size >= max_datagram_size {
      datagrams.push("lines {@confirmed + i}\n")
    }

    datagrams[datagrams.size - 1].add("{line}\n")
  }

  datagrams
}
