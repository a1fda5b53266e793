// Phrases that a player marks, and then keeps or scraps.
import server/scenarios
import ../main { with_server }
import ../music { Tune, echo, held_notes, notes_of, short, son }
import ../phrase { Note }
import ./classroom { Classroom, lesson_on, phrase_lines, reply_lines }
import ./players { Player, code, joined }

with scenarios

const correct: List<Text> = ["grade 1 correct 100 0 0"]
const dropped: List<Text> = ["dropped pupil lost-notes"]

// A phrase with a bar's rest in it.
fn ranchera(answers: Int = 0) -> List<Note> {
  tune: Tune = [(0, 67), (750, 71), (1500, 74), (4500, 72), (5250, 71), (6000, 67)]
  notes_of(tune, 0, answers).map(note => Note { ..note, length: 700 })
}

// Scraps a stumble, and then keeps the short tune. That takes eight numbers.
fn Player.stumble_and_recover(edit self, answers: Int) {
  @begin_take()
  @play([(0, 62), (300, 65)], answers)
  _ = @scrap()
  @play_take(notes_of(short, answers: answers), from: 950)
}

test "no rest ends a take, and an ordinary reply may answer one" {
  with_server(() => {
    var room = Classroom()
    room.teacher.begin_take()
    room.teacher.play_notes(ranchera()[..3])
    _ = room.teacher.quiet_at(4400)
    room.teacher.play_notes(ranchera()[3..])
    _ = room.teacher.quiet_at(60_000)
    room.expect_both([])
    expect room.teacher.keep() == []
    room.expect_taught(1, ranchera())
    expect room.teacher.quiet_at(60_250) == ["have 7"]

    room.pupil.play_notes(ranchera(answers: 1))
    _ = room.pupil.rest(2700)
    room.expect_marks(ranchera(answers: 1), correct)
  })
}

test "a very slow take is graded whole, against the phrase that its first note names" {
  with_server(() => {
    var room = lesson_on(notes_of(short))
    var notes = notes_of(echo(short, 0, percent: 1000), answers: 1)
    for edit note in notes[2..] { note.answers = 2 }
    room.pupil.begin_take()
    for i, note in notes {
      if i == 2 { room.teach(2, notes_of(son)) }
      if i > 0 { _ = room.pupil.quiet_at(note.start - 1) }
      room.pupil.play_notes([note])
    }

    room.expect_both([])
    _ = room.pupil.keep()
    room.expect_marks(notes, ["grade 1 correct 10 0 0"])
  })
}

test "a take that misses a note is graded as soon as it's kept" {
  with_server(() => {
    var room = lesson_on(held_notes())
    notes = held_notes(answers: 1).filter(note => note.pitch != 74)
    room.pupil.play_take(notes)
    room.expect_marks(notes, ["grade 1 mistakes 100 0 1", "missed 2 74"])
  })
}

test "a scrapped take is never heard or numbered, in whatever order it arrives" {
  with_server(() => {
    var room = Classroom()
    room.teacher.stumble_and_recover(answers: 0)
    expect room.teacher.news() == ["scrapped teacher", "taught 1 4"]
    expect room.pupil.news() == ["scrapped teacher"] + phrase_lines(1, notes_of(short))

    numbers = List.filled_by(8, i => i)
    room.pupil.lost = numbers
    room.pupil.stumble_and_recover(answers: 1)
    for number in each(numbers, numbers.reversed().flat_map(number => [number, number])) {
      _ = room.pupil.send(number)
    }

    expect room.pupil.news() == ["scrapped pupil"] + correct
    expect room.teacher.news()
      == ["scrapped pupil"] + reply_lines(notes_of(short, answers: 1)) + correct
  })
}

test "a take's first note ends an ordinary phrase, and another begins after its closing" {
  with_server(() => {
    var teacher = Classroom().teacher
    notes = notes_of(short)
    teacher.play_notes(notes)
    expect teacher.news() == []
    teacher.begin_take()
    teacher.play_notes(notes[..1], from: 1250)
    expect teacher.news() == ["taught 1 4"]
    teacher.play_notes(notes[1..], from: 1250)
    expect teacher.news() == []
    _ = teacher.keep()
    expect teacher.news() == ["taught 2 4"]
    teacher.play_notes(notes, from: 2500)
    _ = teacher.quiet_at(5549)
    expect teacher.news() == []
    _ = teacher.quiet_at(5550)
    expect teacher.news() == ["taught 3 4"]
  })
}

test "a take that's too long is dropped whole, even what follows a rest" {
  with_server(() => {
    var room = Classroom()
    notes = notes_of(List.filled_by(513, i => (200 * i, 60)))
    room.teacher.begin_take()
    room.teacher.play_notes(notes)
    _ = room.teacher.quiet_at(107_500)
    room.teacher.play([(107_550, 60)])
    _ = room.teacher.keep()
    room.expect_both(["dropped teacher too-long"])
    room.teacher.play_take(notes[..512], from: 110_000)
    expect room.teacher.news() == ["taught 1 512"]
  })
}

test "a take that's never closed is bad, and a closing that follows no take only uses its number" {
  with_server(() => {
    var room = Classroom()
    expect room.teacher.say("note 0 0 150 60 90 0 1") == ["error bad-request"]
    notes = notes_of(short)
    room.teacher.begin_take()
    room.teacher.play_notes(notes[..2])
    room.teacher.play_take(notes[2..])
    expect room.teacher.news() == ["dropped teacher bad-take", "taught 1 2"]
    expect room.pupil.news() == ["dropped teacher bad-take"] + phrase_lines(1, notes[2..])
    expect room.teacher.scrap() == [] and room.teacher.quiet_at(5000) == ["have 6"]
    room.expect_both([])
  })
}

test "an open take is dropped when its player loses the seat" {
  with_server(() => {
    var room = lesson_on(notes_of(short))
    room.pupil.begin_take()
    room.pupil.play(short, answers: 1)
    _ = room.pupil.quiet_at(60_000)
    var restarted = joined("restarted", "learn {code}")
    _ = restarted.keep()
    expect room.teacher.news() == dropped + ["absent pupil", "present pupil"]
  })
}

test "a take that loses a note or its closing is dropped, and the one beside it is graded" {
  with_server(() => {
    var room = lesson_on(held_notes())
    notes = held_notes(answers: 1)
    lost = each(0..12)
    room.pupil.lost = [lost]
    room.pupil.play_take(notes)
    room.pupil.play_take(notes, from: 7100)
    room.pupil.wait_out_loss((pupil, _) => pupil.quiet_at(13_700))
    reply = reply_lines(notes) + correct
    expect room.pupil.news() == if lost < 6 { dropped + correct } else { correct + dropped }
    expect room.teacher.news() == if lost < 6 { dropped + reply } else { reply + dropped }
  })
}

test "an ordinary reply is graded just after a take that lost a note" {
  with_server(() => {
    var room = lesson_on(held_notes())
    notes = held_notes(answers: 1)
    room.pupil.lost = [1]
    room.pupil.play_take(notes)
    room.pupil.play_notes(notes, from: 7100)
    room.pupil.wait_out_loss((pupil, _) => pupil.quiet_at(15_700))
    expect room.pupil.news() == dropped + correct
  })
}

test "a take gets past an earlier loss, even if every quiet is lost too" {
  with_server(() => {
    var room = lesson_on(notes_of(short))
    notes = notes_of(short, answers: 1)
    room.pupil.lost = [each(0..4)]
    room.pupil.play_notes(notes)
    room.pupil.play_take(notes, from: 1250)
    room.pupil.wait_out_loss((pupil, _) => pupil.send(pupil.played.size - 1))
    expect room.pupil.news() == dropped + correct
  })
}
