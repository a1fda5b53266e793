// More lines than a player has confirmed, and the limits on what then waits.
import server/scenarios { checkpoint, wait }
import ../main { with_server }
import ../music { brief_notes_of, even, notes_of, scales, uneven }
import ./classroom { Classroom, lesson_on, phrase_lines }
import ./players { Player, asked_for, code, joined }

with scenarios

// Keeps this many takes of a single 50, which answer phrase 1.
fn Player.play_short_takes(edit self, count: Int) {
  for i in 0..count {
    @play_take(brief_notes_of([(0, 50)], answers: 1), from: 1000 * i)
  }
}

// What both players are told of each of those, if phrase 1 is the scales.
fn marks_for_one_note() -> List<Text> {
  ["grade 1 mistakes 100 0 511"] + List.filled_by(511, i => "missed {i + 1} {50 + (i + 1) % 20}")
}

fn pupils_flood(count: Int) -> List<Text> { List.filled(count, marks_for_one_note()).join([]) }

fn teachers_flood(count: Int) -> List<Text> {
  List.filled(count, ["reply 1 1", "note 0 60 50 90"] + marks_for_one_note()).join([])
}

// A lesson in which the pupil has kept ten short takes, and nobody has confirmed their lines. So
// two are waiting.
fn lesson_in_arrears() -> Classroom {
  var room = lesson_on(notes_of(scales()))
  room.pupil.play_short_takes(10)
  room
}

// Confirms this many of the lines that haven't been read, which is enough to keep the seat.
fn Player.confirm_only(edit self, count: Int) { _ = @say("got {@lines_read + count}") }

test "takes that wait behind one delayed note are all graded, and both players keep their seats" {
  with_server(() => {
    var room = Classroom()
    room.set_leeway(100)
    room.teach(1, notes_of(scales()), is_take: true)

    count = each(9, 40)
    room.pupil.lost = [0]
    room.pupil.play_short_takes(count)
    _ = room.pupil.send(0)
    var to_teacher = List<Text>(), to_pupil = List<Text>()
    for _ in 0..12 {
      wait(250ms)
      expect room.teacher.quiet_at(200_000) == ["have 514"]
      expect room.pupil.quiet_at(200_000) == ["have {2 * count}"]
      to_teacher.append(room.teacher.news())
      to_pupil.append(room.pupil.news())
    }

    expect to_pupil == pupils_flood(count)
    expect to_teacher == teachers_flood(count)
  })
}

test "a leeway waits its turn behind marks, and is in force for the phrase behind it" {
  with_server(() => {
    var room = Classroom()
    room.teach(1, brief_notes_of(scales()), is_take: true)
    room.pupil.play_short_takes(10)
    _ = room.teacher.set_leeway(100)
    room.teacher.play_take(brief_notes_of(even), from: 200_000)

    var to_teacher = List<Text>(), to_pupil = List<Text>()
    for _ in 0..2 {
      to_teacher.append(room.teacher.news())
      to_pupil.append(room.pupil.news())
    }

    expect to_teacher == teachers_flood(10) + ["leeway 100", "taught 2 6"]
    expect to_pupil == pupils_flood(10) + ["leeway 100"] + phrase_lines(2, brief_notes_of(even))
    room.answer(brief_notes_of(uneven(890), answers: 2), ["grade 2 correct 100 0 0"])
  })
}

test "a reply that waits is graded, though the teacher plays on and the pupil restarts" {
  with_server(() => {
    var teacher = lesson_in_arrears().teacher
    for i in 0..20 {
      teacher.play_take(notes_of([(0, 60)]), from: 200_000 + 1000 * i)
    }

    _ = joined("restarted", "learn {code}")
    news = teacher.news()
    expect news.count(line => line == marks_for_one_note()[0]) == 10
    expect news.last_items(20) == List.filled_by(20, i => "taught {i + 2} 1")
  })
}

test "an instrument that never confirms its lines loses its seat, and its partner then goes on" {
  with_server(() => {
    var room = lesson_on(notes_of(List.filled_by(500, i => (i * 100, 60))))
    for attempt in 0..10 {
      room.pupil.play([(attempt * 5000, 60)], answers: 1)
      _ = room.pupil.rest()
      expect room.pupil.news().size == if attempt < 9 { 500 } else { 0 }
    }

    stalled = checkpoint().at
    while checkpoint().at - stalled < 27_000 {
      wait(1s)
      expect room.teacher.say("got 0") == [] and room.pupil.news() == []
    }

    wait(4s)
    expect room.teacher.say("got 0") == ["error not-joined"]
    expect room.pupil.news()[..2] == ["absent teacher", "grade 1 mistakes 100 0 499"]
  })
}

test "the relay stops taking in a player's notes while 1,024 wait, and loses none of them" {
  set_time_limit(120s)
  with_server(() => {
    var room = lesson_in_arrears()
    for count in 1..=5 {
      room.teacher.play_take(notes_of(scales()))
      room.teacher.confirm_only(count)
      room.pupil.confirm_only(count)
    }

    for _ in 0..45 {
      wait(250ms)
      expect room.teacher.quiet_at(200_000) == ["have {512 + 2 * 513}"]
    }

    var heard = List<Text>()
    for _ in 0..20 {
      wait(250ms)
      for number in asked_for(room.teacher.quiet_at(200_000)[0]) { _ = room.teacher.send(number) }
      _ = room.teacher.news()
      heard.append(room.pupil.news())
    }

    phrases = List.filled_by(5, i => phrase_lines(i + 2, notes_of(scales())))
    expect heard == pupils_flood(10) + phrases.join([])
  })
}

test "a partner who joins again and again is refused before a player's queue passes its limit" {
  set_time_limit(120s)
  with_server(() => {
    var teacher = lesson_in_arrears().teacher, joins = 0
    loop {
      var restarted = Player("restarted")
      if restarted.say("learn {code}") == ["error full"] { break }
      joins += 1
      expect joins < 2100
      if joins % 100 == 0 { teacher.confirm_only(joins / 100) }
    }

    expect teacher.news().count(line => line == "present pupil") == joins
    _ = joined("restarted", "learn {code}")
  })
}
