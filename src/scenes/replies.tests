// Replies in ordinary notes: where they end, which phrase they answer, and what a lost note costs.
import tasks
import server/scenarios
import ../main { with_server }
import ../music { echo, held_notes, notes_of, short, son }
import ../phrase { Note }
import ../plain
import ./classroom { Classroom, lesson_on, phrase_lines }
import ./players { Player, joined, secret }

with scenarios

// Plays a reply to the held phrase, and reports its silences until its note 1 is given up.
fn Player.play_without_note_1(edit self, notes: [Note]) {
  @lost = [1]
  for note in notes {
    @play_notes([note])
    _ = @rest(note.length)
  }

  @wait_out_loss((pupil, beat) => pupil.rest(2000 + 100 * beat))
}

test "a faithful reply at half the tempo is correct, with its long rest and an octave down" {
  with_server(() => {
    var room = lesson_on(notes_of([(0, 67), (300, 71), (2200, 74)]))
    reply = notes_of([(500, 55), (1100, 59), (4900, 62)], answers: 1)
    room.pupil.play_notes(reply[..2])
    _ = room.pupil.rest(3700)
    room.pupil.play_notes(reply[2..])
    _ = room.pupil.rest()
    room.expect_marks(reply, ["grade 1 correct 50 -1 0"])
  })
}

test "a faithful reply is correct, though the pupil left the phrase before it unfinished" {
  with_server(() => {
    var room = lesson_on(notes_of([(0, 60), (400, 64), (2300, 67), (2700, 72)]))
    room.pupil.play([(0, 60), (400, 64), (2300, 67)], answers: 1)
    room.teach(2, notes_of(son))
    room.pupil.play(echo(son, 9000), answers: 2)
    _ = room.pupil.rest(30_000)
    expect room.pupil.news()
      == ["grade 1 mistakes 100 0 1", "missed 3 72", "grade 2 correct 100 0 0"]
  })
}

test "a delayed reply is graded against the phrase that the pupil heard" {
  with_server(() => {
    var room = lesson_on(notes_of(son))
    room.teach(2, notes_of([(0, 40), (500, 41)]))
    room.pupil.play(son, answers: 1)
    _ = room.pupil.rest()
    expect room.pupil.news() == ["grade 1 correct 100 0 0"]
  })
}

test "a reply is graded against the phrase that the pupil heard, though the teacher has restarted" {
  with_server(() => {
    var room = lesson_on(notes_of(son))
    var restarted = joined("restarted", "teach {secret}")
    restarted.play([(0, 40)])
    _ = restarted.rest()
    expect room.pupil.news()
      == ["absent teacher", "present teacher", "phrase 2 1", "note 0 150 40 90"]
    room.pupil.play(son, answers: 1)
    _ = room.pupil.rest()
    expect room.pupil.news() == ["grade 1 correct 100 0 0"]
  })
}

test "playing that answers no phrase is passed on without a grade" {
  with_server(() => {
    var room = lesson_on(notes_of(son))
    answers = each(0, 2)
    room.pupil.play([(0, 60)], answers)
    _ = room.pupil.rest()
    expect room.pupil.news() == ["ungraded {answers}"]
    expect room.teacher.news() == ["reply {answers} 1", "note 0 150 60 90", "ungraded {answers}"]
  })
}

test "players who finish at the same moment each get whole messages" {
  with_server(() => {
    var room = lesson_on(notes_of(son))
    room.teacher.play(echo(son, 9000))
    room.pupil.play(son, answers: 1)
    var both = [room.teacher, room.pupil]
    simulate(only: [], () => tasks.each(edit both, (_, player) => { _ = player.rest() }))
    next_phrase = phrase_lines(2, notes_of(son))
    grade: List<Text> = ["grade 1 correct 100 0 0"]
    news = both[1].news()
    expect news == next_phrase + grade or news == grade + next_phrase
  })
}

test "a reply with a lost note isn't graded, and the pupil can try again" {
  with_server(() => {
    var room = lesson_on(notes_of(son))
    room.pupil.lost = [each(0, 4, 8)]
    room.pupil.play(son, answers: 1)
    room.pupil.wait_out_loss((pupil, beat) => pupil.rest(250 + 250 * beat))
    room.expect_both(["dropped pupil lost-notes"])

    room.pupil.play(echo(son, 20_000), answers: 1)
    _ = room.pupil.rest()
    expect room.pupil.news() == ["grade 1 correct 100 0 0"]
  })
}

test "after a lost note, replies to later phrases are graded unless they could be more of it" {
  with_server(() => {
    var room = lesson_on(held_notes())
    room.pupil.play_without_note_1(held_notes(answers: 1))
    room.expect_both(["dropped pupil lost-notes"])

    opening = each(62, 60)  // A 60 could be the held phrase's 72, played slowly.
    for number in 2..=7 {
      tune = if number == 2 { [(0, opening)] + copy short[1..] } else { short }
      room.teach(number, notes_of(tune))
      reply = notes_of(tune, answers: number)
      room.pupil.play_notes(reply, from: plain.end_of(plain.notes_in(room.pupil.played)) + 8000)
      _ = room.pupil.rest()
      if tune[0].1 == 60 {
        room.expect_both(["dropped pupil lost-notes"])
      } else {
        room.expect_marks(reply, ["grade {number} correct 100 0 0"])
      }
    }
  })
}

test "the end of a slow reply with a lost note isn't graded, though it names the next phrase" {
  with_server(() => {
    var room = lesson_on(held_notes())
    room.teach(2, notes_of(short))
    var notes = held_notes([0, 1000, 2000, 8200, 9200], answers: 1)
    for edit note in notes[3..] { note.answers = 2 }
    room.pupil.play_without_note_1(notes)
    room.expect_both(["dropped pupil lost-notes", "dropped pupil lost-notes"])
  })
}
