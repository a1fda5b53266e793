// A teacher and a pupil in one lesson, and the lines that the scenes expect them to get.
import ../phrase { Leeway, Note }
import ../plain
import ./players { Player, code, joined, secret }

pub data Classroom { teacher: Player, pupil: Player }

// They have met, and have read the lines that say so.
pub fn Classroom.new() -> Classroom {
  var teacher = joined("teacher", "teach {secret}"), pupil = joined("pupil", "learn {code}")
  expect teacher.news() == ["joined teacher {code}", "present pupil"]
  expect pupil.news() == ["joined pupil {code}", "present teacher"]
  Classroom { teacher, pupil }
}

pub fn Classroom.expect_both(edit self, lines: List<Text>) {
  expect @teacher.news() == lines and @pupil.news() == lines
}

// The lines that bring the teacher's phrase to the pupil.
pub fn phrase_lines(number: Int, notes: [Note]) -> List<Text> {
  ["phrase {number} {notes.size}"] + note_lines(notes)
}

// The lines that bring the pupil's reply to the teacher.
pub fn reply_lines(notes: [Note]) -> List<Text> {
  ["reply {notes[0].answers} {notes.size}"] + note_lines(notes)
}

fn note_lines(notes: [Note]) -> List<Text> {
  notes.map(note => "note {note.start - notes[0].start} {note.length} {note.pitch} {note.velocity}")
}

// The teacher has just been told of this phrase, and the pupil has just been sent it.
pub fn Classroom.expect_taught(edit self, number: Int, notes: [Note]) {
  expect @teacher.news() == ["taught {number} {notes.size}"]
  expect @pupil.news() == phrase_lines(number, notes)
}

// The teacher has just been sent this reply, and both players these marks.
pub fn Classroom.expect_marks(edit self, reply: [Note], marks: List<Text>) {
  expect @pupil.news() == marks
  expect @teacher.news() == reply_lines(reply) + marks
}

// The teacher plays phrase `number`, and both players read the lines that it brings.
pub fn Classroom.teach(edit self, number: Int, notes: [Note], is_take: Bool = false) {
  from = @teacher.next_start()
  if is_take {
    @teacher.play_take(notes, from)
  } else {
    @teacher.play_notes(notes, from)
    _ = @teacher.quiet_at(from + plain.end_of(notes) + 2000)
  }

  @expect_taught(number, notes)
}

// The pupil keeps `reply` as a take, and both players get these marks.
pub fn Classroom.answer(edit self, reply: [Note], marks: List<Text>) {
  @pupil.play_take(reply, from: @pupil.next_start())
  @expect_marks(reply, marks)
}

pub fn Classroom.set_leeway(edit self, ms: Leeway) {
  expect @teacher.set_leeway(ms) == []
  @expect_both(["leeway {ms}"])
}

pub fn lesson_on(notes: [Note]) -> Classroom {
  var room = Classroom()
  room.teach(1, notes)
  room
}
