// A drawn lesson, and the lines that it should come to on any link.
import random
import ./grading
import ./music { whole_of }
import ./phrase { Entry, Note }
import ./plain
import ./wire

pub data Script { teacher: List<Entry>, pupil: List<Entry> }

// The pupil tries each phrase up to twice, as slowly as a quarter of the tempo, and sometimes slips
// or hurries on to the next attempt.
pub fn draw(edit rng: random.Rng, has_takes: Bool, has_leeways: Bool) -> Script {
  notes = plain.draw_notes(edit rng, rng.between(3, 10))
  teacher = if has_takes {
    plain.draw_takes(edit rng, notes, has_leeways)
  } else {
    plain.without_takes(notes)
  }

  var pupil = List<Note>(), start = rng.below(100_000)
  for i, model in plain.heard_in(plain.turns_in(teacher)) {
    for _ in 0..plain.pick(edit rng, [0, 1, 1, 2]) {
      percent = plain.pick(edit rng, [60, 100, 150, 400])
      shift = 12 * rng.between(-1, 1)
      for note in model {
        if rng.below(8) == 0 { continue }
        due = start + (note.start - model[0].start) * percent / 100
        pupil.push(Note {
          ..note,
          number: pupil.size,
          start: max(
            due + plain.pick(edit rng, [0, 0, 0, 15, 90, 250]),
            pupil.last()?.start else 0,
          ),
          pitch: note.pitch + shift + plain.pick(edit rng, [0, 0, 0, 0, 0, 0, 0, 1]),
          answers: i + 1,
        })
      }

      start = max(start, plain.end_of(pupil)) + plain.pick(edit rng, [1999, 2000, 5000, 30_000])
    }
  }

  Script {
    teacher,
    pupil: if has_takes { plain.draw_takes(edit rng, pupil) } else { plain.without_takes(pupil) },
  }
}

fn note_lines(notes: [Note]) -> List<Text> {
  notes.map(note => "note {note.start - notes[0].start} {note.length} {note.pitch} {note.velocity}")
}

// A player's lines. How the two kinds interleave depends on the link, and nothing else does.
pub data Transcript { of_teaching: List<Text> = [], of_replies: List<Text> = [] }

pub fn Transcript.of(lines: [Text]) -> Transcript {
  var transcript = Transcript {}, is_teaching = false
  for line in lines {
    word = line.cut(' ').0
    if word != "note" {
      is_teaching = word is "taught" | "phrase" | "leeway" or line == "scrapped teacher"
    }

    edit kind = if is_teaching { transcript.of_teaching } else { transcript.of_replies }
    kind.push(line)
  }

  transcript
}

// What the teacher should be told, and what the pupil should.
pub fn Script.transcripts(self) -> (Transcript, Transcript) {
  var teacher = Transcript {}, pupil = Transcript {}
  var taught = List<List<Note>>()
  turns = plain.turns_in(@teacher)
  for entry in @teacher {
    if entry is :leeway(_, ms) {
      teacher.of_teaching.push("leeway {ms}")
      pupil.of_teaching.push("leeway {ms}")
    }

    turn = turns.first_where(turn => turn.notes[0].number == entry.number()) else continue
    if turn.is_scrapped() {
      teacher.of_teaching.push("scrapped teacher")
      pupil.of_teaching.push("scrapped teacher")
      continue
    }

    taught.push(turn.notes)
    teacher.of_teaching.push("taught {taught.size} {turn.notes.size}")
    pupil.of_teaching.append(["phrase {taught.size} {turn.notes.size}"] + note_lines(turn.notes))
  }

  for turn in plain.turns_in(@pupil, taught) {
    if turn.is_scrapped() {
      teacher.of_replies.push("scrapped pupil")
      pupil.of_replies.push("scrapped pupil")
      continue
    }

    notes = turn.notes
    answers = notes[0].answers
    (model, reply) = (whole_of(taught[answers - 1]), whole_of(notes))
    grade = grading.grade(model, reply, plain.leeway_for(model.notes, @teacher))
    marks = wire.grade_lines(model, reply, grade).map(line => line.encode())
    teacher.of_replies.append(["reply {answers} {notes.size}"] + note_lines(notes) + marks)
    pupil.of_replies.append(marks)
  }

  (teacher, pupil)
}
