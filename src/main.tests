// These tests run the real main on a simulated network and clock, as far as a ticket. Those in
// src/scenes go on to whole lessons.
import server/scenarios { checkpoint, send_sigterm, udp_connect_to, write_bytes }

with scenarios

pub fn with_server(scenario: fn()) {
  scenarios.run(main, settings: ["--listen", "127.0.0.1:8090"], scenario)
}

// Sends a datagram, unless it's empty, and returns the text of all that come back.
pub fn exchange(client: Str, text: Str) -> Text {
  udp_connect_to(client, 8090)
  var received = "", next = write_bytes(client, text, 10ms).bytes()
  while not next.is_empty() {
    received.add(next.utf8_lossy())
    next = write_bytes(client, "", 10ms).bytes()
  }

  received
}

pub fn ticket_for(client: Str) -> Text {
  reply = exchange(client, "hello".pad_end(100))
  reply.trim().strip_prefix("ticket ") else panic("no ticket in: {reply}")
}

test "a ticket works only from the address that it was sent to" {
  with_server(() => {
    issued = ticket_for("ana")
    expect exchange("ana", "{issued} dance") == "error bad-request\n"
    expect exchange("stranger", "{issued} dance") == "error bad-ticket\n"
    expect exchange("ana", "1{issued} dance") == "error bad-ticket\n"
  })
}

test "a stranger never gets more bytes than it sent, and other protocols get nothing" {
  with_server(() => {
    for text in ["hello", "1 x", "error bad-ticket\n", "GET / HTTP/1.1\r\nHost: relay\r\n\r\n"] {
      expect exchange("stranger", text) == ""
    }
  })
}

test "the relay stops at once when it's told to" {
  with_server(() => {
    _ = ticket_for("ana")
    since = checkpoint()
    send_sigterm()
    expect since.exit_codes() == [0] and checkpoint().at - since.at < 1000
  })
}
