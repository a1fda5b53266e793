// Delivering the teacher's phrases in ordinary notes.
import server/scenarios { wait }
import ../main { with_server }
import ../music { echo, notes_of, son }
import ./classroom { Classroom, phrase_lines }
import ./players { code, joined, secret }

with scenarios

test "a phrase is delivered whole and in its own timing, despite a long stall" {
  with_server(() => {
    var room = Classroom()
    room.teacher.play(echo(copy son[..4], 70_000))
    wait(12s)
    expect room.pupil.news() == []
    room.teacher.play(echo(copy son[4..], 70_000))
    expect room.teacher.rest(2149) == ["have 9"] and room.pupil.news() == []
    _ = room.teacher.rest(2150)
    room.expect_taught(1, notes_of(son))
  })
}

test "missing notes are asked for, and the phrase waits for them" {
  with_server(() => {
    var room = Classroom()
    room.teacher.lost = [3, 8]
    room.teacher.play(son)
    wait(1s)
    expect room.teacher.rest() == ["have 3 resend 3 8"]
    _ = room.teacher.send(8)
    expect room.pupil.news() == []
    _ = room.teacher.send(3)
    room.expect_taught(1, notes_of(son))
  })
}

test "a phrase whose note never comes isn't delivered, and the next one is" {
  with_server(() => {
    var room = Classroom()
    room.teacher.lost = [each(0, 4, 8)]
    room.teacher.play(son)
    room.teacher.wait_out_loss((teacher, beat) => teacher.rest(250 + 250 * beat))
    room.expect_both(["dropped teacher lost-notes"])

    room.teacher.play(echo(son, 20_000))
    expect room.teacher.rest() == ["have 18"]
    room.expect_taught(1, notes_of(son))
  })
}

test "a pupil who comes late gets the latest phrase, and other lessons get nothing" {
  with_server(() => {
    var teacher = joined("teacher", "teach {secret}"), other = joined("other", "learn {secret}")
    teacher.play([(0, 60)] + echo(son, 5000))
    _ = teacher.rest()
    var pupil = joined("pupil", "learn {code}")
    expect pupil.news()[2..] == phrase_lines(2, notes_of(son))
    expect other.news() == ["joined pupil {secret}"]
  })
}
