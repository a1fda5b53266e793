// These tests run the real main on a simulated network and clock.
import server/scenarios { checkpoint, send_sigterm, udp_connect_to, wait, write_bytes }

with scenarios

fn with_server(scenario: fn()) {
  scenarios.run(main, settings: ["--listen", "127.0.0.1:8090"], scenario)
}

// Sends a datagram, unless it's empty, and returns the text of all that come back.
fn exchange(client: Str, text: Str) -> Text {
  udp_connect_to(client, 8090)
  var received = "", next = write_bytes(client, text, 10ms).bytes()
  while not next.is_empty() {
    received.add(next.utf8_lossy())
    next = write_bytes(client, "", 10ms).bytes()
  }

  received
}

fn ticket_for(client: Str) -> Text {
  reply = exchange(client, "hello".pad_end(100))
  reply.trim().strip_prefix("ticket ") else panic("no ticket in: {reply}")
}

test "a ticket works only from the address that it was sent to" {
  with_server(() => {
    issued = ticket_for("ana")
    expect exchange("ana", "{issued} dance") == "error bad-request\n"
    expect exchange("stranger", "{issued} dance") == "error bad-ticket\n"
    expect exchange("ana", "1{issued} dance") == "error bad-ticket\n"
  })
}

test "a stranger never gets more bytes than it sent, and other protocols get nothing" {
  with_server(() => {
    for text in ["hello", "1 x", "error bad-ticket\n", "GET / HTTP/1.1\r\nHost: relay\r\n\r\n"] {
      expect exchange("stranger", text) == ""
    }
  })
}

test "the relay stops at once when it's told to" {
  with_server(() => {
    _ = ticket_for("ana")
    since = checkpoint()
    send_sigterm()
    expect since.exit_codes() == [0] and checkpoint().at - since.at < 1000
  })
}

const secret = "00112233445566778899aabbccddeeff"
const code = "5947d7c33d783f94b3b4c1a96ebc8991"

// An instrument, which keeps the lines that it's sent in order and confirms them.
type Player { name: Text, ticket: Text, lines: List<Text> = [], lines_read: Int = 0 }

fn Player.new(name: Str) -> Player { Player { name, ticket: ticket_for(name) } }

fn joined(name: Str, request: Str) -> Player {
  var player = Player(name)
  expect player.say(request) == []
  player
}

// Keeps a datagram's numbered lines, or returns it if it's of another kind.
fn Player.take_in(edit self, datagram: Str) -> Text? {
  parts = datagram.lines()
  number = parts[0].strip_prefix("lines ") else return datagram.trim()
  first = number.to_int() else panic("no number in: {datagram}")
  for i, line in parts[1..] {
    if first + i == @lines.size { @lines.push(line) }
  }

  none
}

// Sends a request, and returns the answers that aren't numbered lines.
fn Player.say(edit self, request: Str) -> List<Text> {
  var answers = List<Text>(), outgoing = "{@ticket} {request}"
  loop {
    datagram = write_bytes(@name, outgoing, 1ms).bytes().utf8_lossy()
    if datagram.is_empty() { return answers }
    outgoing = ""
    if @take_in(datagram) is some(answer) { answers.push(answer) }
  }
}

// Returns the lines that are new since the last call.
fn Player.news(edit self) -> List<Text> {
  loop {
    count = @lines.size
    _ = @say("got {count}")
    if @lines.size == count { break }
  }

  copy @lines[replace(edit @lines_read, @lines.size)..]
}

// A teacher and a pupil who have met, and have read the lines that say so.
fn lesson_of_two() -> (Player, Player) {
  var teacher = joined("teacher", "teach {secret}"), pupil = joined("pupil", "learn {code}")
  expect teacher.news() == ["joined teacher {code}", "present pupil"]
  expect pupil.news() == ["joined pupil {code}", "present teacher"]
  (teacher, pupil)
}

test "a join can be repeated, but a ticket is for one seat" {
  with_server(() => {
    var (teacher, pupil) = lesson_of_two()
    expect pupil.say("learn {code}") == []
    expect pupil.say("teach {secret}") == ["error stale-ticket"]
    expect teacher.news() == [] and pupil.news() == []
  })
}

test "the pupil's code doesn't make anyone the teacher" {
  with_server(() => {
    var (teacher, pupil) = lesson_of_two()
    var impostor = joined("impostor", "teach {code}")
    expect impostor.news().size == 1
    expect teacher.news() == [] and pupil.news() == []
  })
}

test "a restarted instrument takes its seat back, and a late join can't undo that" {
  with_server(() => {
    var (teacher, pupil) = lesson_of_two()
    var restarted = joined("restarted", "learn {code}")
    expect pupil.say("got 0") == ["error not-joined"]
    expect pupil.say("learn {code}") == ["error stale-ticket"]
    expect restarted.news() == ["joined pupil {code}", "present teacher"]
    expect teacher.news() == ["absent pupil", "present pupil"]
  })
}

test "a silent instrument loses its seat, and needs a new ticket" {
  with_server(() => {
    var (teacher, pupil) = lesson_of_two()
    wait(25s)
    expect teacher.news() == []
    wait(7s)
    expect teacher.news() == ["absent pupil"]
    expect pupil.say("got 0") == ["error not-joined"]
    expect pupil.say("learn {code}") == ["error stale-ticket"]
  })
}

test "of pupils who join at once, just one has the seat" {
  with_server(() => {
    var pupils = List.filled_by(3, i => Player("pupil-{i}"))
    simulate(only: [], () => tasks.each(edit pupils, (_, pupil) => {
      _ = pupil.say("learn {code}")
    }))

    var seated = List<Bool>()
    for edit pupil in pupils { seated.push(not pupil.say("got 0").has("error not-joined")) }
    expect seated == [false, false, true]
  })
}
