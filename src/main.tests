// These tests run the real main on a simulated network and clock.
import random
import server/scenarios { checkpoint, send_sigterm, udp_connect_to, wait, write_bytes }
import ./music { Tune, echo, notes_of, scales, son }
import ./phrase { Entry, Note }
import ./plain
import ./script { Script, Transcript }

with scenarios

pub fn with_server(scenario: fn()) {
  scenarios.run(main, settings: ["--listen", "127.0.0.1:8090"], scenario)
}

// Sends a datagram, unless it's empty, and returns the text of all that come back.
pub fn exchange(client: Str, text: Str) -> Text {
  udp_connect_to(client, 8090)
  var received = "", next = write_bytes(client, text, 10ms).bytes()
  while not next.is_empty() {
    received.add(next.utf8_lossy())
    next = write_bytes(client, "", 10ms).bytes()
  }

  received
}

pub fn ticket_for(client: Str) -> Text {
  reply = exchange(client, "hello".pad_end(100))
  reply.trim().strip_prefix("ticket ") else panic("no ticket in: {reply}")
}

test "a ticket works only from the address that it was sent to" {
  with_server(() => {
    issued = ticket_for("ana")
    expect exchange("ana", "{issued} dance") == "error bad-request\n"
    expect exchange("stranger", "{issued} dance") == "error bad-ticket\n"
    expect exchange("ana", "1{issued} dance") == "error bad-ticket\n"
  })
}

test "a stranger never gets more bytes than it sent, and other protocols get nothing" {
  with_server(() => {
    for text in ["hello", "1 x", "error bad-ticket\n", "GET / HTTP/1.1\r\nHost: relay\r\n\r\n"] {
      expect exchange("stranger", text) == ""
    }
  })
}

test "the relay stops at once when it's told to" {
  with_server(() => {
    _ = ticket_for("ana")
    since = checkpoint()
    send_sigterm()
    expect since.exit_codes() == [0] and checkpoint().at - since.at < 1000
  })
}

const secret = "00112233445566778899aabbccddeeff"
const code = "5947d7c33d783f94b3b4c1a96ebc8991"

// An instrument, which keeps the lines that it's sent in order and confirms them.
type Player {
  name: Text,
  ticket: Text,
  lines: List<Text> = [],
  lines_read: Int = 0,
  played: List<Note> = [],
}

fn Player.new(name: Str) -> Player { Player { name, ticket: ticket_for(name) } }

fn joined(name: Str, request: Str) -> Player {
  var player = Player(name)
  expect player.say(request) == []
  player
}

// Keeps a datagram's numbered lines, or returns it if it's of another kind.
fn Player.take_in(edit self, datagram: Str) -> Text? {
  parts = datagram.lines()
  number = parts[0].strip_prefix("lines ") else return datagram.trim()
  first = number.to_int() else panic("no number in: {datagram}")
  for i, line in parts[1..] {
    if first + i == @lines.size { @lines.push(line) }
  }

  none
}

// Sends a request, and returns the answers that aren't numbered lines.
fn Player.say(edit self, request: Str) -> List<Text> {
  var answers = List<Text>(), outgoing = "{@ticket} {request}"
  loop {
    datagram = write_bytes(@name, outgoing, 1ms).bytes().utf8_lossy()
    if datagram.is_empty() { return answers }
    outgoing = ""
    if @take_in(datagram) is some(answer) { answers.push(answer) }
  }
}

// Returns the lines that are new since the last call.
fn Player.news(edit self) -> List<Text> {
  loop {
    count = @lines.size
    _ = @say("got {count}")
    if @lines.size == count { break }
  }

  copy @lines[replace(edit @lines_read, @lines.size)..]
}

// A teacher and a pupil who have met, and have read the lines that say so.
fn lesson_of_two() -> (Player, Player) {
  var teacher = joined("teacher", "teach {secret}"), pupil = joined("pupil", "learn {code}")
  expect teacher.news() == ["joined teacher {code}", "present pupil"]
  expect pupil.news() == ["joined pupil {code}", "present teacher"]
  (teacher, pupil)
}

fn note_request(note: Note) -> Text {
  Note { number, start, length, pitch, velocity, answers } = note
  "note {number} {start} {length} {pitch} {velocity} {answers}"
}

fn Player.send_note(edit self, index: Int) -> List<Text> { @say(note_request(@played[index])) }

// Reports silence, this many milliseconds after the last note began.
fn Player.rest(edit self, ms: Int = 2500) -> List<Text> {
  @say("quiet {@played.size} {@played[@played.size - 1].start + ms}")
}

fn note_lines(tune: Tune) -> List<Text> {
  tune.map(((start, pitch)) => "note {start} 150 {pitch} 90")
}

// The numbers that a receipt says to send again.
fn asked_for(receipt: Str) -> List<Int> {
  expect receipt.starts_with("have ")
  receipt.words().list()[2..].filter_map(word => word.to_int())
}

// Plays a tune over a link that loses, delays and reorders notes and reports.
fn Player.play_badly_linked(edit self, tune: Tune, answers: Int, edit rng: random.Rng) {
  @played = notes_of(tune, 0, answers)
  var wanted = List.filled_by(tune.size, i => i)
  for _ in 0..100 {
    rng.shuffle(edit wanted)
    for number in wanted {
      wait(Duration.from_ms(rng.below(400)))
      if rng.below(3) != 0 { _ = @send_note(number) }
    }

    wait(250ms)
    [receipt] = @rest() else panic("a report gets one receipt")
    if receipt == "have {tune.size}" { return }
    wanted = asked_for(receipt)
  }

  panic("the notes never got through")
}

test "both see the same marks, whatever the link does" {
  with_server(() => {
    var rng = random.new(u64(each(0..20))), (teacher, pupil) = lesson_of_two()
    teacher.play_badly_linked(son, 0, edit rng)
    expect pupil.news() == ["phrase 1 9"] + note_lines(son)
    expect teacher.news() == ["taught 1 9"]

    reply: Tune = [
      (0, 67),
      (300, 71),
      (600, 74),
      (1200, 74),
      (1380, 71),
      (1800, 72),
      (2100, 73),
      (2550, 69),
    ] + [(3000, 66)]
    pupil.play_badly_linked(echo(reply, 31_007), 1, edit rng)
    marks: List<Text> = [
      "grade 1 mistakes 67 0 4",
      "missed 3 74",
      "early 5 71 120",
      "late 7 69 150",
      "added 6 73",
    ]
    expect pupil.news() == marks
    expect teacher.news() == ["reply 1 9"] + note_lines(reply) + marks
  })
}

fn Player.say_all(edit self, requests: [Text]) {
  for request in requests { _ = @say(request) }
}

// One direction of a link that loses, repeats and reorders datagrams.
type Link { in_flight: List<Text> = [] }

fn Link.arrivals(edit self, edit rng: random.Rng) -> List<Text> {
  var arrived = List<Text>()
  rng.shuffle(edit @in_flight)
  for datagram in replace(edit @in_flight, []) {
    match rng.below(8) {
      0 => {}
      1 | 2 => @in_flight.push(datagram)
      3 => {
        @in_flight.push(datagram)
        arrived.push(datagram)
      }
      else => arrived.push(datagram)
    }
  }

  arrived
}

// A player who follows the protocol over such a link, and has `part` to play.
type Performer {
  player: Player,
  part: List<Entry>,
  played: Int = 0,
  up: Link = Link {},
  down: Link = Link {},
}

fn entry_request(entry: Entry) -> Text {
  match entry {
    :ordinary(note) => note_request(note)
    :marked(note, first) => "{note_request(note)} {first}"
    :keep(number) => "keep {number}"
    :scrap(number) => "scrap {number}"
    :leeway(number, ms) => "leeway {number} {ms}"
  }
}

// Plays the next entry, unless it answers a phrase that has yet to come. Reports a silence, if any.
fn Performer.play_on(edit self, edit rng: random.Rng) {
  heard = @player.lines.count(line => line.starts_with("phrase "))
  if @part.get(@played) is some(entry)
      and plain.notes_in([entry]).all(note => note.answers <= heard) {
    @played += 1
    @up.in_flight.push(entry_request(entry))
  }

  count = @played
  silent_from = plain.end_of(plain.notes_in(@part[..count]))
  until = plain.notes_in(@part[count..]).first()?.start else (silent_from + 200_000)
  if silent_from <= until {
    time = plain.pick(edit rng, [rng.between(silent_from, until), until])
    @up.in_flight.push("quiet {count} {time}")
  }
}

fn Performer.take_turn(edit self, edit rng: random.Rng) {
  @play_on(edit rng)
  @up.in_flight.push("got {@player.lines.size}")
  for request in @up.arrivals(edit rng) {
    var datagram = write_bytes(@player.name, "{@player.ticket} {request}", 1ms).bytes()
    while not datagram.is_empty() {
      @down.in_flight.push(datagram.utf8_lossy())
      datagram = write_bytes(@player.name, "", 1ms).bytes()
    }
  }

  for datagram in @down.arrivals(edit rng) {
    receipt = @player.take_in(datagram) else continue
    for number in asked_for(receipt) { @up.in_flight.push(entry_request(@part[number])) }
  }
}

fn Performer.transcript(self) -> Transcript { Transcript.of(@player.lines[@player.lines_read..]) }

type Duet { teacher: Performer, pupil: Performer, expected: (Transcript, Transcript) }

fn Duet.new(number: Int, parts: Script) -> Duet {
  var teacher = joined("teacher-{number}", "teach {number.hex(32)}")
  var pupil = joined("pupil-{number}", "learn {teacher.lines[0].trim_prefix("joined teacher ")}")
  expect teacher.news().size == 2 and pupil.news().size == 2
  Duet {
    teacher: Performer { player: teacher, part: parts.teacher },
    pupil: Performer { player: pupil, part: parts.pupil },
    expected: parts.transcripts(),
  }
}

fn Duet.transcripts(self) -> (Transcript, Transcript) {
  (@teacher.transcript(), @pupil.transcript())
}

// Runs until everyone has what's expected, and then a little longer in case more comes.
fn perform(edit duets: List<Duet>, edit rng: random.Rng) {
  var turns_left = 5
  for _ in 0..200 {
    for edit duet in duets {
      duet.teacher.take_turn(edit rng)
      duet.pupil.take_turn(edit rng)
    }

    wait(250ms)
    if duets.all(duet => duet.transcripts() == duet.expected) { turns_left -= 1 }
    if turns_left == 0 { return }
  }
}

fn expect_drawn_lessons(seed: u64, has_takes: Bool, has_leeways: Bool = false) {
  with_server(() => {
    var rng = random.new(seed), duets = List<Duet>()
    for number in 0..2 {
      duets.push(Duet(number, script.draw(edit rng, has_takes, has_leeways)))
    }

    perform(edit duets, edit rng)
    for duet in duets { expect duet.transcripts() == duet.expected }
  })
}

test "a lesson's phrases and marks depend on its own playing, and on no link or other lesson" (
  seed: u64,
) {
  set_time_limit(120s)
  expect_drawn_lessons(seed, has_takes: false)
}

test "so do those of a lesson in which both players keep and scrap takes" (seed: u64) {
  set_time_limit(120s)
  expect_drawn_lessons(seed, has_takes: true)
}

test "so do those of a lesson in which the teacher changes the leeway as the pupil plays" (
  seed: u64,
) {
  set_time_limit(120s)
  expect_drawn_lessons(seed, has_takes: true, has_leeways: true)
}

// Takes of these sizes, each naming phrase `answers`.
fn takes_of_sizes(sizes: [Int], answers: Int) -> List<Entry> {
  var entries = List<Entry>()
  for size in sizes {
    first = entries.size
    for note in notes_of(echo(copy scales()[..size], 200 * first), first, answers) {
      entries.push(:marked(note, first))
    }

    entries.push(:keep(entries.size))
  }

  entries
}

// Sends the next 60 entries backward, so that they all come due at once, and whatever is asked for.
// It confirms no more than `pace` new lines.
fn Performer.flood(edit self, edit confirmed: Int, pace: Int) {
  burst = @part[@played..].first_items(60).reversed()
  @played += burst.size
  @player.say_all(burst.map(entry => entry_request(entry)))
  wait(250ms)
  asked = asked_for(@player.say("quiet {@played} {200 * @played}")[0])
  @player.say_all(asked.map(number => entry_request(@part[number])))
  confirmed = min(confirmed + pace, @player.lines.size)
  _ = @player.say("got {confirmed}")
}

fn Performer.has_as_many(self, expected: Transcript) -> Bool {
  @player.lines.size - @player.lines_read >= expected.of_teaching.size + expected.of_replies.size
}

test "a player who keeps confirming, however slowly, gets every line of any flood in order" {
  set_time_limit(120s)
  with_server(() => {
    var rng = random.new(u64(each(0..4)))
    taught = [512] + List.filled_by(rng.between(1, 8), _ => plain.pick(edit rng, [1, 512, 512]))
    replies = List.filled_by(rng.between(12, 20), _ => plain.pick(edit rng, [1, 1, 3, 200]))
    parts = Script { teacher: takes_of_sizes(taught, 0), pupil: takes_of_sizes(replies, 1) }
    var duet = Duet(0, parts), confirmed = (0, 0)
    duet.teacher.player.say_all(parts.teacher[..513].map(entry => entry_request(entry)))
    duet.teacher.played = 513

    paces = (plain.pick(edit rng, [40, 256]), plain.pick(edit rng, [40, 256]))
    for _ in 0..1000 {
      duet.teacher.flood(edit confirmed.0, paces.0)
      duet.pupil.flood(edit confirmed.1, paces.1)
      if duet.teacher.has_as_many(duet.expected.0) and duet.pupil.has_as_many(duet.expected.1) {
        break
      }
    }

    expect duet.transcripts() == duet.expected
  })
}
