// Players who follow the protocol by themselves, each with a part to play, over links that are bad.
import random
import server/scenarios { wait, write_bytes }
import ../phrase { Entry }
import ../plain
import ../script { Script, Transcript }
import ./players { Player, asked_for, joined, request_for }

// One direction of a link that loses, repeats and reorders datagrams.
type Link { in_flight: List<Text> = [] }

fn Link.arrivals(edit self, edit rng: random.Rng) -> List<Text> {
  var arrived = List<Text>()
  rng.shuffle(edit @in_flight)
  for datagram in replace(edit @in_flight, []) {
    match rng.below(8) {
      0 => {}
      1 | 2 => @in_flight.push(datagram)
      3 => {
        @in_flight.push(datagram)
        arrived.push(datagram)
      }
      else => arrived.push(datagram)
    }
  }

  arrived
}

pub type Performer {
  player: Player,
  part: List<Entry>,
  confirmed: Int = 0,  // how many lines it has confirmed, in a flood
  up: Link = Link {},
  down: Link = Link {},
}

// What's left of its part.
fn Performer.unplayed(self) -> [Entry] { @part[@player.played.size..] }

// Plays the next entry, unless it answers a phrase that has yet to come. Reports a silence, if any.
fn Performer.play_on(edit self, edit rng: random.Rng) {
  heard = @player.lines.count(line => line.starts_with("phrase "))
  if @unplayed().first() is some(entry)
      and plain.notes_in([entry]).all(note => note.answers <= heard) {
    @player.played.push(entry)
    @up.in_flight.push(request_for(entry))
  }

  silent_from = plain.end_of(plain.notes_in(@player.played))
  until = plain.notes_in(@unplayed()).first()?.start else (silent_from + 200_000)
  if silent_from <= until {
    time = plain.pick(edit rng, [rng.between(silent_from, until), until])
    @up.in_flight.push("quiet {@player.played.size} {time}")
  }
}

fn Performer.take_turn(edit self, edit rng: random.Rng) {
  @play_on(edit rng)
  @up.in_flight.push("got {@player.lines.size}")
  for request in @up.arrivals(edit rng) {
    var datagram = write_bytes(@player.name, "{@player.ticket} {request}", 1ms).bytes()
    while not datagram.is_empty() {
      @down.in_flight.push(datagram.utf8_lossy())
      datagram = write_bytes(@player.name, "", 1ms).bytes()
    }
  }

  for datagram in @down.arrivals(edit rng) {
    receipt = @player.take_in(datagram) else continue
    for number in asked_for(receipt) { @up.in_flight.push(request_for(@player.played[number])) }
  }
}

// Plays the next `count` entries in order, and they all arrive.
pub fn Performer.play_next(edit self, count: Int) {
  for entry in copy @unplayed()[..count] { _ = @player.enter(entry) }
}

// Sends the next 60 entries backward, so that they all come due at once, and whatever is asked for.
// It confirms no more than `pace` new lines.
pub fn Performer.flood(edit self, pace: Int) {
  burst = copy @unplayed().first_items(60)
  @player.played.append(burst)
  for entry in burst.reversed() { _ = @player.send(entry.number()) }
  wait(250ms)
  receipts = @player.quiet_at(200 * @player.played.size)
  for number in asked_for(receipts[0]) { _ = @player.send(number) }
  @confirmed = min(@confirmed + pace, @player.lines.size)
  _ = @player.say("got {@confirmed}")
}

fn Performer.transcript(self) -> Transcript { Transcript.of(@player.lines[@player.lines_read..]) }

fn Performer.has_as_many(self, expected: Transcript) -> Bool {
  @player.lines.size - @player.lines_read >= expected.of_teaching.size + expected.of_replies.size
}

pub data Duet { teacher: Performer, pupil: Performer, expected: (Transcript, Transcript) }

pub fn Duet.new(number: Int, parts: Script) -> Duet {
  var teacher = joined("teacher-{number}", "teach {number.hex(32)}")
  var pupil = joined("pupil-{number}", "learn {teacher.lines[0].trim_prefix("joined teacher ")}")
  expect teacher.news().size == 2 and pupil.news().size == 2
  Duet {
    teacher: Performer { player: teacher, part: parts.teacher },
    pupil: Performer { player: pupil, part: parts.pupil },
    expected: parts.transcripts(),
  }
}

pub fn Duet.transcripts(self) -> (Transcript, Transcript) {
  (@teacher.transcript(), @pupil.transcript())
}

// Each player has as many lines as are expected, whether or not they're the right ones.
pub fn Duet.has_enough_lines(self) -> Bool {
  @teacher.has_as_many(@expected.0) and @pupil.has_as_many(@expected.1)
}

// Runs until everyone has what's expected, and then a little longer in case more comes.
pub fn perform(edit duets: List<Duet>, edit rng: random.Rng) {
  var turns_left = 5
  for _ in 0..200 {
    for edit duet in duets {
      duet.teacher.take_turn(edit rng)
      duet.pupil.take_turn(edit rng)
    }

    wait(250ms)
    if duets.all(duet => duet.transcripts() == duet.expected) { turns_left -= 1 }
    if turns_left == 0 { return }
  }
}
