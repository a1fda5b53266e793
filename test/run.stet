// Runs the built relay on real sockets, with many lessons open and the longest phrases, and then
// with every seat taken.
import exec
import net
import settings
import tasks

const lesson_count = 50
const seat_count = 2000
const note_count = 512
const take_count = 512

type Player { socket: net.Socket, ticket: Text, lines: List<Text> = [], next_number: Int = 0 }

data Note { start: Int, pitch: Int }

fn receive(socket: net.Socket) -> Text {
  var bytes = List<u8>()
  received = tasks.limit_waits(20s, () => Udp.receive(socket, edit bytes, 1200))
  if received is not :ok(_, _) { panic("the relay didn't answer") }
  bytes.utf8_lossy()
}

fn connect(port: net.Port) -> Player {
  :ok(socket) = Udp.connect("127.0.0.1", port) else panic("no socket")
  _ = Udp.write(socket, "hello".pad_end(100))
  ticket: Text = receive(socket).trim().trim_prefix("ticket ")
  Player { socket, ticket }
}

fn join(port: net.Port, request: Str) -> Player {
  var player = connect(port)
  player.send(request)
  player.read_lines(1)
  player
}

// Returns the teacher and the pupil.
fn open_lesson(port: net.Port, secret: Str) -> (Player, Player) {
  teacher = join(port, "teach {secret}")
  pupil = join(port, "learn {teacher.lines[0].trim_prefix("joined teacher ")}")
  (teacher, pupil)
}

fn Player.send(self, request: Str) { _ = Udp.write(@socket, "{@ticket} {request}") }

// Reads one datagram, and returns its first line.
fn Player.read(edit self) -> Text {
  datagram = receive(@socket)
  parts = datagram.lines()
  if parts[0].strip_prefix("lines ")?.to_int() is some(first) {
    for i, line in parts[1..] {
      if first + i == @lines.size { @lines.push(line) }
    }

    @send("got {@lines.size}")
  }

  parts[0]
}

fn Player.read_lines(edit self, count: Int) {
  while @lines.size < count { _ = @read() }
}

fn Player.await_receipt(edit self, count: Int, time: Int) {
  @send("quiet {count} {time}")
  while @read() != "have {count}" {}
}

// Waits until the relay has read all that was sent, where a receipt might be for an earlier
// request.
fn Player.await_relay(edit self) {
  @send("dance")
  while @read() != "error bad-request" {}
}

// Waits for a receipt now and then, so that the socket's buffer loses nothing.
fn Player.send_notes(edit self, notes: [Note], answers: Int, is_take: Bool) {
  first = if is_take { " {@next_number}" } else { "" }
  for i, note in notes {
    @send("note {@next_number} {note.start} 50 {note.pitch} 90 {answers}{first}")
    @next_number += 1
    if i % 64 == 63 { @await_receipt(@next_number, note.start + 50) }
  }
}

fn Player.play(edit self, notes: [Note], answers: Int) {
  @send_notes(notes, answers, is_take: false)
  @send("quiet {@next_number} {notes[notes.size - 1].start + 5000}")
}

fn Player.play_take(edit self, notes: [Note], answers: Int, closing: Str = "keep") {
  @send_notes(notes, answers, is_take: true)
  @send("{closing} {@next_number}")
  @next_number += 1
}

fn Player.set_leeway(edit self, ms: Int) {
  @send("leeway {@next_number} {ms}")
  @next_number += 1
}

fn melody(index: Int) -> Int { 60 + index * index % 7 }

// The longest phrase, with its notes `gap` apart.
fn longest(gap: Int, from: Int = 0) -> List<Note> {
  List.filled_by(note_count, i => Note { start: from + i * gap, pitch: melody(i) })
}

fn run_lesson(edit teacher: Player, edit pupil: Player) {
  teacher.play(longest(100), 0)
  pupil.read_lines(3 + note_count)
  expected = List.filled_by(note_count, i => "note {i * 100} 50 {melody(i)} 90")
  if pupil.lines[3..] != expected { panic("the phrase changed on its way") }

  var reply = longest(150).map(note => Note { ..note, pitch: note.pitch - 12 })
  reply[300].pitch = 30
  pupil.play(reply, 1)
  marks: List<Text> = ["grade 1 mistakes 67 -1 2", "missed 300 {melody(300)}", "added 300 30"]
  pupil.read_lines(6 + note_count)
  teacher.read_lines(7 + note_count)
  if pupil.lines.last_items(3) != marks or teacher.lines.last_items(3) != marks {
    panic("the marks are wrong")
  }
}

// The longest phrase that's one chord, with every note at once, is picked apart.
fn run_chord_lesson(edit teacher: Player, edit pupil: Player) {
  teacher.play(longest(0), 0)
  pupil.read_lines(3 + note_count)
  pupil.play(longest(100), 1)
  pupil.read_lines(3 + 2 * note_count)
  marks = pupil.lines[3 + note_count..]
  if marks[0] != "grade 1 mistakes 100 0 {note_count - 1}"
      or not marks[1..].all(mark => mark.starts_with("early ") or mark.starts_with("late ")) {
    panic("the chord's marks are wrong")
  }
}

// The pupil scraps one echo of the longest take, and keeps another that lasts nearly an hour.
fn run_take_lesson(edit teacher: Player, edit pupil: Player) {
  teacher.play_take(longest(3500), 0)
  pupil.read_lines(3 + note_count)
  expected = List.filled_by(note_count, i => "note {i * 3500} 50 {melody(i)} 90")
  if pupil.lines[3..] != expected { panic("the take changed on its way") }

  pupil.play_take(longest(100), 1, "scrap")
  pupil.play_take(longest(7000, from: 60_000), 1)
  pupil.read_lines(5 + note_count)
  if pupil.lines[3 + note_count..] != ["scrapped pupil", "grade 1 correct 50 0 0"] {
    panic("the takes' marks are wrong")
  }
}

// With the most leeway, the longest reply has every fifth note 140 ms late, and one wrong note.
fn run_leeway_lesson(edit teacher: Player, edit pupil: Player) {
  teacher.set_leeway(150)
  teacher.play_take(longest(400), 0)
  pupil.read_lines(4 + note_count)
  if pupil.lines[2] != "leeway 150" { panic("the pupil wasn't told the leeway") }

  var reply = longest(400)
  for i in 2..note_count by 5 { reply[i].start += 140 }
  reply[300].pitch = 30
  pupil.play_take(reply, 1)
  pupil.read_lines(7 + note_count)
  marks: List<Text> = ["grade 1 mistakes 100 0 2", "missed 300 {melody(300)}", "added 300 30"]
  if pupil.lines[4 + note_count..] != marks { panic("the marks with a leeway are wrong") }
}

// As many short takes as the relay will keep wait behind one note, in answer to the longest phrase.
fn run_flood_lesson(edit teacher: Player, edit pupil: Player) {
  teacher.play_take(longest(200), 0)
  pupil.read_lines(3 + note_count)
  for i in reverse 0..take_count {
    pupil.send("keep {2 * i + 1}")
    pupil.send("note {2 * i} {1000 * i} 50 {melody(0)} 90 1 {2 * i}")
    if i % 32 == 1 { pupil.await_relay() }
  }

  marks =
    ["grade 1 mistakes 100 0 511"] + List.filled_by(511, i => "missed {i + 1} {melody(i + 1)}")
  for i in 1..=take_count {
    (to_pupil, to_teacher) = (3 + note_count + i * marks.size, 3 + i * (marks.size + 2))
    pupil.read_lines(to_pupil)
    teacher.read_lines(to_teacher)
    if pupil.lines[..to_pupil].last_items(marks.size) != marks
        or teacher.lines[..to_teacher].last_items(marks.size) != marks {
      panic("the marks for a flood of takes are wrong")
    }
  }
}

// A port that's used twice gives up its first seat, so this can take more joins than there are
// seats.
fn fill_seats(port: net.Port) {
  for seated in 2 * (lesson_count + 4)..4 * seat_count {
    // Of two tickets from the same millisecond, neither is newer, so neither takes a seat over.
    _ = tasks.sleep(1ms)
    var newcomer = connect(port)
    newcomer.send("teach {seated.hex(32)}")
    answer = newcomer.read()
    if answer == "lines 0" { continue }
    if answer != "error full" or seated < seat_count { panic("a newcomer was wrongly refused") }

    // There's still room for an instrument to take its own seat back.
    newcomer.send("teach {(seated - 1).hex(32)}")
    if newcomer.read() != "lines 0" { panic("a restarted instrument was refused") }
    return
  }

  panic("the relay never filled up")
}

fn main() {
  program = Env.get("PROGRAM") else panic("PROGRAM isn't set")
  port = settings.port("PORT") else panic("PORT isn't set")
  command = exec.any_program(program, ["--listen", "127.0.0.1:{port}"])
  :started(server) = exec.start(command, exec.Start { output: :pipe, error: :inherit })
    else panic("the server didn't start")
  if Exec.stream(server, :output)?.next() is none { panic("the server didn't start") }

  var lessons = List<(Player, Player)>()
  for number in 0..lesson_count { lessons.push(open_lesson(port, number.hex(32))) }
  for edit lesson in lessons { run_lesson(edit lesson.0, edit lesson.1) }
  var on_chord = open_lesson(port, "c".repeat(32)), on_take = open_lesson(port, "d".repeat(32))
  run_chord_lesson(edit on_chord.0, edit on_chord.1)
  run_take_lesson(edit on_take.0, edit on_take.1)
  var eased = open_lesson(port, "e".repeat(32))
  run_leeway_lesson(edit eased.0, edit eased.1)
  var flooded = open_lesson(port, "f".repeat(32))
  run_flood_lesson(edit flooded.0, edit flooded.1)
  fill_seats(port)
  if exec.stop(server, :term, 10s) is not :exited(0) { panic("the server didn't stop cleanly") }
}
