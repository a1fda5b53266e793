// Setting the leeway, who is told of it, and which replies it applies to.
import server/scenarios { wait }
import ../main { with_server }
import ../music { brief_notes_of, echo, even, notes_of, uneven }
import ./classroom { Classroom, phrase_lines }
import ./players { code, joined, secret }

with scenarios

const correct: List<Text> = ["grade 1 correct 100 0 0"]
const late_by_90: List<Text> = ["grade 1 mistakes 100 0 1", "late 2 64 90"]

test "a lesson begins with a leeway of 50, which nobody is told" {
  with_server(() => {
    var room = Classroom()
    room.teach(1, notes_of(even), is_take: true)
    room.answer(notes_of(uneven(890), answers: 1), late_by_90)
  })
}

test "the teacher eases the leeway, and tightens it again" {
  with_server(() => {
    var room = Classroom()
    room.set_leeway(100)
    room.teach(1, notes_of(even), is_take: true)
    room.answer(notes_of(uneven(900), answers: 1), correct)
    room.answer(notes_of(uneven(901), answers: 1), ["grade 1 mistakes 100 0 1", "late 2 64 101"])
    room.set_leeway(50)
    room.teach(2, notes_of(even), is_take: true)
    room.answer(notes_of(uneven(890), answers: 2), ["grade 2 mistakes 100 0 1", "late 2 64 90"])
  })
}

test "the leeway stretches with a slower tempo" {
  with_server(() => {
    var room = Classroom()
    room.set_leeway(80)
    room.teach(1, notes_of(even), is_take: true)
    room.answer(notes_of(uneven(1760, percent: 200), answers: 1), ["grade 1 correct 50 0 0"])
    late = notes_of(uneven(1761, percent: 200), answers: 1)
    room.answer(late, ["grade 1 mistakes 50 0 1", "late 2 64 161"])
  })
}

test "the most leeway stops at 200 ms, and forgives neither a wrong note nor rushing" {
  with_server(() => {
    var room = Classroom(), wrong = notes_of(even, answers: 1)
    wrong[2].pitch = 63
    room.set_leeway(150)
    room.teach(1, notes_of(even), is_take: true)
    room.answer(notes_of(uneven(1800, percent: 200), answers: 1), ["grade 1 correct 50 0 0"])
    late = notes_of(uneven(1801, percent: 200), answers: 1)
    room.answer(late, ["grade 1 mistakes 50 0 1", "late 2 64 201"])
    room.answer(wrong, ["grade 1 mistakes 100 0 2", "missed 2 64", "added 2 63"])
    room.answer(notes_of(echo(even, 0, percent: 75), answers: 1), ["grade 1 rushed 133 0 0"])
  })
}

test "a reply has its phrase's leeway, whether it arrives before or after a new one" {
  with_server(() => {
    var room = Classroom()
    room.teach(1, notes_of(even), is_take: true)
    room.set_leeway(100)
    room.teach(2, notes_of(even), is_take: true)
    room.set_leeway(50)
    room.answer(notes_of(uneven(890), answers: 2), ["grade 2 correct 100 0 0"])
    room.set_leeway(150)
    room.answer(notes_of(uneven(890), answers: 1), late_by_90)
  })
}

test "a leeway ends an ordinary phrase, and spoils a take" {
  with_server(() => {
    var room = Classroom()
    room.teacher.play(even)
    _ = room.teacher.set_leeway(100)
    expect room.teacher.news() == ["taught 1 6", "leeway 100"]
    expect room.pupil.news() == phrase_lines(1, notes_of(even)) + ["leeway 100"]

    room.teacher.begin_take()
    room.teacher.play_notes(notes_of(even)[..2], from: 5000)
    _ = room.teacher.set_leeway(120)
    _ = room.teacher.keep()
    _ = room.teacher.quiet_at(60_000)
    room.expect_both(["dropped teacher bad-take", "leeway 120"])
  })
}

test "leeways are put in order, and a repeat is harmless" {
  with_server(() => {
    var room = Classroom()
    room.teacher.lost = [0]
    _ = room.teacher.set_leeway(150)
    expect room.teacher.set_leeway(100) == ["have 0 resend 0"]
    room.expect_both([])
    for number in [0, 1, 0] { _ = room.teacher.send(number) }
    room.expect_both(["leeway 150", "leeway 100"])
    expect room.teacher.quiet_at(1000) == ["have 2"]

    room.set_leeway(100)  // It's told each time, though it hasn't changed.
  })
}

test "a leeway that never comes is asked for and given up, and changes nothing" {
  with_server(() => {
    var room = Classroom()
    room.teacher.lost = [0]
    _ = room.teacher.set_leeway(100)
    room.teacher.play_take(notes_of(even))
    room.teacher.wait_out_loss((teacher, _) => teacher.quiet_at(3000))
    expect room.teacher.send(0) == []
    expect room.teacher.news() == ["dropped teacher lost-notes", "taught 1 6"]
    expect room.pupil.news() == ["dropped teacher lost-notes"] + phrase_lines(1, notes_of(even))
    room.answer(notes_of(uneven(890), answers: 1), late_by_90)
  })
}

test "a leeway that's out of range or from the pupil is refused, and uses no number" {
  with_server(() => {
    var room = Classroom()
    for request in ["leeway 0 49", "leeway 0 151", "leeway 0"] {
      expect room.teacher.say(request) == ["error bad-request"]
    }

    expect room.pupil.say("leeway 0 100") == ["error bad-request"]
    room.expect_both([])
    room.teach(1, notes_of(even), is_take: true)
    room.answer(notes_of(uneven(890), answers: 1), late_by_90)
  })
}

test "another lesson's teacher can't change the leeway, and nor can one who has lost the seat" {
  with_server(() => {
    var room = Classroom(), other = joined("other", "teach {code}")
    expect other.set_leeway(150) == []
    var earlier = replace(edit room.teacher, joined("restarted", "teach {secret}"))
    expect earlier.set_leeway(150) == ["error not-joined"]
    expect room.teacher.news() == ["joined teacher {code}", "present pupil"]
    expect room.pupil.news() == ["absent teacher", "present teacher"]
    room.teach(1, notes_of(even), is_take: true)
    room.answer(notes_of(uneven(890), answers: 1), late_by_90)
  })
}

test "a pupil who comes late is told the leeway first" {
  with_server(() => {
    var teacher = joined("teacher", "teach {secret}")
    _ = teacher.set_leeway(100)
    teacher.play_take(notes_of(even))
    var room = Classroom { teacher, pupil: joined("pupil", "learn {code}") }
    expect room.pupil.news()
      == ["joined pupil {code}", "leeway 100", "present teacher"] + phrase_lines(1, notes_of(even))
    expect room.teacher.news()[1..] == ["leeway 100", "taught 1 6", "present pupil"]
    room.answer(notes_of(uneven(890), answers: 1), correct)
  })
}

test "a pupil who joins is told the latest leeway, but is marked with the phrase's own" {
  with_server(() => {
    var teacher = joined("teacher", "teach {secret}")
    notes = brief_notes_of(even)
    teacher.play_take(notes)
    _ = teacher.set_leeway(150)
    var room = Classroom { teacher, pupil: joined("pupil", "learn {code}") }
    expect room.pupil.news()
      == ["joined pupil {code}", "leeway 150", "present teacher"] + phrase_lines(1, notes)
    expect room.teacher.news()[1..] == ["taught 1 6", "leeway 150", "present pupil"]
    room.answer(brief_notes_of(uneven(890), answers: 1), late_by_90)
  })
}

test "a player who joins isn't told a leeway that's back at 50" {
  with_server(() => {
    var teacher = joined("teacher", "teach {secret}")
    _ = teacher.set_leeway(100)
    _ = teacher.set_leeway(50)
    var pupil = joined("pupil", "learn {code}")
    expect pupil.news() == ["joined pupil {code}", "present teacher"]
  })
}

test "the leeway outlasts either player, and a restart of one who's alone" {
  with_server(() => {
    var room = Classroom()
    room.set_leeway(100)
    wait(25s)
    expect room.pupil.news() == []
    wait(7s)
    expect room.pupil.news() == ["absent teacher"]
    var restarted = joined("restarted", "learn {code}")
    expect restarted.news() == ["joined pupil {code}", "leeway 100"]
    var teacher = joined("returned", "teach {secret}")
    expect teacher.news() == ["joined teacher {code}", "leeway 100", "present pupil"]
  })
}

test "the leeway is forgotten as soon as both seats are free" {
  with_server(() => {
    var teacher = joined("teacher", "teach {secret}")
    _ = teacher.set_leeway(100)
    teacher.play_take(notes_of(even))
    if each(true, false) { wait(32s) } else { _ = joined("teacher", "teach {code}") }
    var pupil = joined("pupil", "learn {code}")
    expect pupil.news() == ["joined pupil {code}"]
  })
}
