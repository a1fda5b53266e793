// Joining a lesson, taking a seat over, and losing one.
import tasks
import server/scenarios { wait }
import ../main { exchange, with_server }
import ../music { son }
import ./classroom { Classroom }
import ./players { Player, code, joined, secret }

with scenarios

test "a join can be repeated, but a ticket is for one seat" {
  with_server(() => {
    var room = Classroom()
    expect room.pupil.say("learn {code}") == []
    expect room.pupil.say("teach {secret}") == ["error stale-ticket"]
    room.expect_both([])
  })
}

test "the pupil's code doesn't make anyone the teacher" {
  with_server(() => {
    var room = Classroom()
    var impostor = joined("impostor", "teach {code}")
    expect impostor.news().size == 1
    room.expect_both([])
  })
}

test "of pupils who join at once, just one has the seat" {
  with_server(() => {
    var pupils = List.filled_by(3, i => Player("pupil-{i}"))
    simulate(only: [], () => tasks.each(edit pupils, (_, pupil) => {
      _ = pupil.say("learn {code}")
    }))

    var seated = List<Bool>()
    for edit pupil in pupils { seated.push(not pupil.say("got 0").has("error not-joined")) }
    expect seated == [false, false, true]
  })
}

test "a restarted instrument takes its seat back, and a late join can't undo that" {
  with_server(() => {
    var room = Classroom()
    var restarted = joined("restarted", "learn {code}")
    expect room.pupil.say("got 0") == ["error not-joined"]
    expect room.pupil.say("learn {code}") == ["error stale-ticket"]
    expect restarted.news() == ["joined pupil {code}", "present teacher"]
    expect room.teacher.news() == ["absent pupil", "present pupil"]
  })
}

test "a phrase that's cut off by a restart is dropped" {
  with_server(() => {
    var room = Classroom()
    room.pupil.play(son)
    _ = joined("restarted", "learn {code}")
    expect room.teacher.news() == ["dropped pupil lost-notes", "absent pupil", "present pupil"]
  })
}

test "an instrument that moves to another lesson hears no more of the first" {
  with_server(() => {
    var room = Classroom()
    var moved = joined("pupil", "learn {secret}")
    room.teacher.play(son)
    _ = room.teacher.rest()
    expect exchange("pupil", "") == ""
    expect room.teacher.news() == ["absent pupil", "taught 1 9"]

    // Late datagrams from its first run can neither play into the new lesson nor take it back.
    expect room.pupil.say("note 0 0 100 60 90 0") == ["error not-joined"]
    expect room.pupil.say("learn {code}") == ["error stale-ticket"]
    expect moved.news() == ["joined pupil {secret}"] and room.teacher.news() == []
  })
}

test "a silent instrument loses its seat, and needs a new ticket" {
  with_server(() => {
    var room = Classroom()
    wait(25s)
    expect room.teacher.news() == []
    wait(7s)
    expect room.teacher.news() == ["absent pupil"]
    expect room.pupil.say("got 0") == ["error not-joined"]
    expect room.pupil.say("learn {code}") == ["error stale-ticket"]
  })
}
