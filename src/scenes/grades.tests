// The grades that both players get. src/grading.tests has many more, without the relay around them.
import server/scenarios
import ../main { with_server }
import ../music { Tune, brief_notes_of, even, notes_of, tune_of }
import ../phrase { Leeway }
import ./classroom { Classroom, lesson_on }

with scenarios

// In a new lesson, both players play ordinary notes.
fn expect_ordinary_grade(model: Tune, reply: Tune, marks: List<Text>) {
  with_server(() => {
    var room = lesson_on(notes_of(model))
    room.pupil.play(reply, answers: 1)
    _ = room.pupil.rest()
    room.expect_marks(notes_of(reply, answers: 1), marks)
  })
}

// In a new lesson, the teacher sets the leeway, and both players play takes.
fn expect_take_grade(model: Tune, reply: Tune, leeway: Leeway, marks: List<Text>) {
  with_server(() => {
    var room = Classroom()
    room.set_leeway(leeway)
    room.teach(1, brief_notes_of(model), is_take: true)
    room.answer(brief_notes_of(reply, answers: 1), marks)
  })
}

test "a chord with one note far behind isn't correct" {
  marks: List<Text> = ["grade 1 mistakes 100 0 1", "late 2 67 400"]
  expect_ordinary_grade(tune_of("60@0 64@10 67@20"), tune_of("60@0 64@10 67@420"), marks)
}

test "a chord that's picked apart isn't correct" {
  marks: List<Text> = ["grade 1 mistakes 100 0 2", "late 1 64 690", "late 2 67 1380"]
  expect_ordinary_grade(tune_of("60@0 64@10 67@20"), tune_of("60@0 64@700 67@1400"), marks)
}

test "a chord is correct at a quarter of the tempo, or within 20 ms of it" {
  reply = tune_of(each("60@0 64@80 67@160", "60@0 64@100 67@200"))
  expect_ordinary_grade(tune_of("60@0 64@20 67@40"), reply, ["grade 1 correct 25 0 0"])
}

test "two notes within 100 ms are a chord" {
  marks: List<Text> = ["grade 1 mistakes 100 0 1", "late 1 64 1400"]
  expect_ordinary_grade(tune_of("60@0 64@100"), tune_of("60@0 64@1500"), marks)
}

test "two notes that are over 100 ms apart have no slowest tempo" {
  expect_ordinary_grade(tune_of("60@0 64@101"), tune_of("60@0 64@1500"), ["grade 1 correct 7 0 0"])
}

test "a chord that's too slow passes at a quarter of the tempo if it's within the leeway of that" {
  expect_take_grade(tune_of("60@0 64@10"), tune_of("60@0 64@90"), 50, ["grade 1 correct 25 0 0"])
}

test "a chord that's too slow by more than the leeway is marked at the teacher's tempo" {
  marks: List<Text> = ["grade 1 mistakes 100 0 1", "late 1 64 81"]
  expect_take_grade(tune_of("60@0 64@10"), tune_of("60@0 64@91"), 50, marks)
}

test "a reply that's as good in two octaves is read in the nearer one" {
  (reply, octaves, mark) = each(("60@0", -1, "missed 0 36"), ("48@0", 1, "missed 1 72"))
  marks: List<Text> = ["grade 1 mistakes 100 {octaves} 1", mark]
  expect_take_grade(tune_of("36@0 72@400"), tune_of(reply), 50, marks)
}

test "a wider leeway forgives a late note, and then marks one of two that changed places" {
  model = tune_of("60@0 62@400 64@470 65@900 67@1300 69@1700")
  reply = tune_of("60@0 64@435 62@445 65@980 67@1300 69@1700")
  (leeway, mark) = each((50, "late 3 65 80"), (100, "late 1 62 45"))
  expect_take_grade(model, reply, leeway, ["grade 1 mistakes 100 0 1", mark])
}

test "a long phrase has just the leeway that was set, though it's searched at every tenth" {
  model: Tune = List.filled_by(40, i => (400 * i, 50 + i))
  var reply = copy model
  reply[20].0 = each(8095, 8096)
  marks: List<Text> = if reply[20].0 == 8095 {
    ["grade 1 correct 100 0 0"]
  } else {
    ["grade 1 mistakes 100 0 1", "late 20 70 96"]
  }

  expect_take_grade(model, reply, 95, marks)
}

test "a reply is ungraded once 16 newer phrases have been taught" {
  with_server(() => {
    var room = Classroom()
    for number in 1..=17 { room.teach(number, brief_notes_of(even), is_take: true) }
    room.answer(brief_notes_of(even, answers: 1), ["ungraded 1"])
    room.answer(brief_notes_of(even, answers: 2), ["grade 2 correct 100 0 0"])
  })
}
