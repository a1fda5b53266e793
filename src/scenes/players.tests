// Instruments for the scenes in this folder, which run the real main on a simulated network and
// clock.
import server/scenarios { wait, write_bytes }
import ../main { ticket_for }
import ../music { Tune, notes_of }
import ../phrase { Entry, Leeway, Note }
import ../plain

pub const secret = "00112233445566778899aabbccddeeff"
pub const code = "5947d7c33d783f94b3b4c1a96ebc8991"

// An instrument. It numbers what it plays, and keeps the lines that it's sent in order.
pub data Player {
  name: Text,
  ticket: Text,
  lines: List<Text> = [],
  lines_read: Int = 0,
  played: List<Entry> = [],  // The next number is always the size of this.
  lost: List<Int> = [],      // These numbers don't arrive when they're played.
  take_first: Int? = none,   // the FIRST of the take that's open
}

pub fn Player.new(name: Str) -> Player { Player { name, ticket: ticket_for(name) } }

pub fn joined(name: Str, request: Str) -> Player {
  var player = Player(name)
  expect player.say(request) == []
  player
}

// Sends a request, and returns the answers that aren't numbered lines.
pub fn Player.say(edit self, request: Str) -> List<Text> {
  var answers = List<Text>(), outgoing = "{@ticket} {request}"
  loop {
    datagram = write_bytes(@name, outgoing, 1ms).bytes().utf8_lossy()
    if datagram.is_empty() { return answers }
    outgoing = ""
    if @take_in(datagram) is some(answer) { answers.push(answer) }
  }
}

// Keeps a datagram's numbered lines, or returns it if it's of another kind.
pub fn Player.take_in(edit self, datagram: Str) -> Text? {
  parts = datagram.lines()
  number = parts[0].strip_prefix("lines ") else return datagram.trim()
  first = number.to_int() else panic("no number in: {datagram}")
  for i, line in parts[1..] {
    if first + i == @lines.size { @lines.push(line) }
  }

  none
}

// Confirms its lines until no more come, and returns those that are new since the last call.
pub fn Player.news(edit self) -> List<Text> {
  loop {
    count = @lines.size
    _ = @say("got {count}")
    if @lines.size == count { break }
  }

  copy @lines[replace(edit @lines_read, @lines.size)..]
}

pub fn request_for(entry: Entry) -> Text {
  match entry {
    :ordinary(note) => note_request(note)
    :marked(note, first) => "{note_request(note)} {first}"
    :keep(number) => "keep {number}"
    :scrap(number) => "scrap {number}"
    :leeway(number, ms) => "leeway {number} {ms}"
  }
}

fn note_request(note: Note) -> Text {
  Note { number, start, length, pitch, velocity, answers } = note
  "note {number} {start} {length} {pitch} {velocity} {answers}"
}

// Sends an entry that has been played. It arrives this time, whatever happened to it then.
pub fn Player.send(edit self, number: Int) -> List<Text> { @say(request_for(@played[number])) }

// Plays the next entry, and returns the answers to it.
pub fn Player.enter(edit self, entry: Entry) -> List<Text> {
  number = @played.size
  expect entry.number() == number
  @played.push(entry)
  if @lost.has(number) { [] } else { @send(number) }
}

// Gives the notes the next numbers, and plays them `from` milliseconds later than they say.
pub fn Player.play_notes(edit self, notes: [Note], from: Int = 0) {
  for given in notes {
    note = Note { ..given, number: @played.size, start: from + given.start }
    _ = @enter(if @take_first is some(first) { :marked(note, first) } else { :ordinary(note) })
  }
}

pub fn Player.play(edit self, tune: Tune, answers: Int = 0) {
  @play_notes(notes_of(tune, answers: answers))
}

pub fn Player.begin_take(edit self) { @take_first = @played.size }

pub fn Player.keep(edit self) -> List<Text> {
  @take_first = none
  @enter(:keep(@played.size))
}

pub fn Player.scrap(edit self) -> List<Text> {
  @take_first = none
  @enter(:scrap(@played.size))
}

// Plays the notes as a take, and keeps it.
pub fn Player.play_take(edit self, notes: [Note], from: Int = 0) {
  @begin_take()
  @play_notes(notes, from)
  _ = @keep()
}

pub fn Player.set_leeway(edit self, ms: Leeway) -> List<Text> { @enter(:leeway(@played.size, ms)) }

// Reports silence at `time`.
pub fn Player.quiet_at(edit self, time: Int) -> List<Text> { @say("quiet {@played.size} {time}") }

// Reports silence, this many milliseconds after the last note began.
pub fn Player.rest(edit self, ms: Int = 2500) -> List<Text> {
  last = plain.notes_in(@played).last()?.start else panic("a rest follows a note")
  @quiet_at(last + ms)
}

// Reports four times a second, until the one number that's lost has been asked for and given up.
pub fn Player.wait_out_loss(edit self, report: fn(edit Player, Int) -> List<Text>) {
  [missing] = @lost else panic("just one number is lost")
  for beat in 0..45 {
    wait(250ms)
    receipts = report(edit self, beat)
    if beat == 0 { expect receipts == ["have {missing} resend {missing}"] }
  }
}

// A time that's well after all that it has played.
pub fn Player.next_start(self) -> Int {
  if @played.is_empty() { 0 } else { plain.end_of(plain.notes_in(@played)) + 5000 }
}

// The numbers that a receipt says to send again.
pub fn asked_for(receipt: Str) -> List<Int> {
  expect receipt.starts_with("have ")
  receipt.words().list()[2..].filter_map(word => word.to_int())
}
