import random
import ./music { Tune, echo, notes_of, phrase_of, son, whole_of }
import ./plain

// Describes each phrase by its number of notes. The notes at the indexes in `lost` never come.
fn cut(notes: [Note], model: Tune = [], lost: [Int] = [], next_model: Tune = []) -> List<Text> {
  var cutter = Cutter(), models = Models(), passages = List<Passage?>()
  if not model.is_empty() { models.add(phrase_of(model)) }
  if not next_model.is_empty() { models.add(phrase_of(next_model)) }
  for i, note in notes {
    if lost.has(i) {
      cutter.lose(note.start + note.length, models)
    } else {
      passages.push(cutter.add(note, models))
    }
  }

  passages.push(cutter.pass_time(1 << 40, models))
  passages.filter_map(passage => match try passage {
    :whole(whole) => "{whole.notes.size}"
    :spoiled(fault) => copy fault.word
  })
}

test "two seconds of silence end a phrase" {
  expect cut(notes_of([(0, 60), (2149, 62)])) == ["2"]
  expect cut(notes_of([(0, 60), (2150, 62)])) == ["1", "1"]

  var cutter = Cutter()
  _ = cutter.add(notes_of([(0, 60)])[0], Models())
  expect cutter.pass_time(2149, Models()) is none
  expect cutter.pass_time(2150, Models()) is some(:whole(_))
  expect cutter.pass_time(9000, Models()) is none
}

test "a held note isn't silence" {
  var notes = notes_of([(0, 43), (10, 67), (5000, 69)])
  notes[0].length = 4000
  expect cut(notes) == ["3"]
}

const with_pause: Tune = [(0, 60), (300, 62), (2200, 64), (2500, 65)]

test "a slow reply isn't cut at its long rests" {
  reply = echo(with_pause, 0, percent: each(100, 200, 400), octaves: each(-1, 0))
  expect cut(notes_of(reply, answers: 1), model: with_pause) == ["4"]
}

test "no faithful reply is cut, down to a quarter of the tempo" (seed: u64) {
  var rng = random.new(seed)
  model = plain.draw_chords(edit rng)
  percent = plain.pick(edit rng, [100, rng.between(100, 400), 400])
  var notes = notes_of(plain.draw_echo(edit rng, model, percent, rng.between(-2, 2)), answers: 1)
  for edit note in notes { note.length = plain.pick(edit rng, [0, 150]) }
  expect cut(notes, model) == ["{model.size}"]
}

test "a faithful reply isn't cut when the teacher's next phrase comes during it" (seed: u64) {
  var rng = random.new(seed)
  model = plain.draw_chords(edit rng)
  percent = plain.pick(edit rng, [100, rng.between(100, 400), 400])
  var notes = notes_of(plain.draw_echo(edit rng, model, percent, rng.between(-2, 2)), answers: 1)
  for edit note in notes[rng.between(1, notes.size)..] { note.answers = 2 }
  expect cut(notes, model, next_model: son) == ["{model.size}"]
}

// The next phrase is a semitone up, so that nobody could take it for more of the first.
test "a reply to the next phrase stands alone, whatever was played to the one before" (seed: u64) {
  var rng = random.new(seed)
  model = plain.draw_chords(edit rng)
  next_model = plain.draw_chords(edit rng).map(((start, pitch)) => (start, pitch + 1))
  slips = rng.sample(model, rng.below(min(3, model.size)))
  attempt = notes_of(
    rng.sample(model + slips, rng.between(1, model.size + slips.size)).sorted(),
    answers: 1,
  )
  start = plain.end_of(attempt) + plain.pick(edit rng, [2000, 5000, 20_000])
  reply = notes_of(echo(next_model, start, rng.between(100, 400)), attempt.size, answers: 2)
  expect cut(attempt + reply, model, next_model: next_model)
    == cut(attempt, model) + ["{next_model.size}"]
}

test "a reply stands alone if it begins on the note that the last one lacked, but too late for it" {
  attempt = notes_of(copy with_pause[..3], answers: 1)
  reply = notes_of([(4350, 65), (4650, 60)], attempt.size, answers: 2)
  expect cut(attempt + reply, with_pause, next_model: [(0, 65), (300, 60)]) == ["3", "2"]
}

test "a slow reply with an added note isn't cut before its last" {
  model: Tune = [(0, 60), (300, 62), (2200, 64)]
  expect cut(notes_of([(0, 60), (300, 61), (600, 62), (4400, 64)], answers: 1), model) == ["4"]
}

test "a reply that has reached the model's end needs only the usual rest" {
  twice = with_pause + echo(with_pause, 4650)
  expect cut(notes_of(twice, answers: 1), model: with_pause) == ["4", "4"]
}

test "a reply whose last chord is strummed the other way needs only the usual rest" {
  model: Tune = [(0, 60), (1500, 55), (1510, 59), (1520, 62)]
  reply: Tune = [(0, 60), (1500, 62), (1510, 59), (1520, 55)]
  expect cut(notes_of(reply + echo(reply, 3670), answers: 1), model) == ["4", "4"]
}

test "a lost note spoils each phrase that it might belong to, and no other" {
  notes = notes_of(son + echo(son, 5000) + echo(son, 10_000))
  expect cut(notes, lost: [each(0..9)]) == ["lost-notes", "9", "9"]
  expect cut(notes, lost: [each(10..18)]) == ["9", "lost-notes", "9"]
  expect cut(notes, lost: [9]) == ["lost-notes", "9"]
}

test "what follows a lost note in a slow reply doesn't pass for a phrase" {
  notes = notes_of(echo(with_pause, 0, percent: 400), answers: 1)
  expect cut(notes, model: with_pause, lost: [each(0..4)]).all(passage => passage == "lost-notes")
}

test "a lost first note may have answered an earlier phrase than the notes after it" {
  var cutter = Cutter(), models = Models()
  models.add(phrase_of(with_pause))
  models.add(phrase_of(son))

  // Had it come, a note at 0 that answered phrase 1 would have made one reply with these.
  cutter.lose(150, models)
  notes = notes_of([(4000, 64), (4600, 65)], first_number: 1, answers: 2)
  passages = notes.map(note => cutter.add(note, models)) + [cutter.pass_time(1 << 40, models)]
  expect passages.all(passage => passage is not some(:whole(_)))
}

// A reply to phrase 1 whose second note is lost, and then one note that names `answers`. Returns
// whether that note is a whole reply.
fn is_new_after_loss(start: Int, pitch: Int, answers: Int = 2, ended_by: Int = 450) -> Bool {
  var cutter = Cutter(), models = Models()
  models.add(phrase_of(with_pause))
  notes = notes_of([(0, 60), (300, 62), (2200, 64)], answers: 1)
  _ = cutter.add(notes[0], models)
  cutter.lose(ended_by, models)
  _ = cutter.add(notes[2], models)
  for _ in 2..=answers { models.add(phrase_of(son)) }
  _ = cutter.add(notes_of([(start, pitch)], 3, answers)[0], models)
  cutter.pass_time(1 << 40, models) is some(:whole(_))
}

test "the silence before a new reply has to be known, though a lost note may have been held" {
  expect is_new_after_loss(5000, 67, ended_by: 3000)
  expect not is_new_after_loss(5000, 67, ended_by: 3001)
}

test "a spoiled reply could go on just as before, once the lesson has forgotten its phrase" {
  answers = each(2, 20)
  expect not is_new_after_loss(11_700, 76, answers)
  expect is_new_after_loss(11_701, 76, answers) and is_new_after_loss(5000, 67, answers)
}

test "going on to the next phrase ends a reply with bad times" {
  attempt = notes_of([(500, 60), (400, 62)], answers: 1)
  reply = notes_of(echo(son, 2650), attempt.size, answers: 2)
  expect cut(attempt + reply, with_pause, next_model: son) == ["bad-times", "9"]
}

// The teacher's phrases have long notes and chords. The pupil goes on to later ones often, and may
// skip one, after rests on either side of those that matter.
fn draw_lossy(edit rng: random.Rng) -> plain.Lossy {
  var taught = List<List<Note>>(), notes = List<Note>(), start = 0, answers = 0
  for _ in 0..8 {
    var tune: Tune = [], at = 0
    for _ in 0..rng.between(1, 5) {
      tune.push((at, plain.pick(edit rng, [60, 62, 64, 65, 67, 72])))
      at += plain.pick(edit rng, [0, 40, 41, 300, 430, 1000, 3000])
    }

    taught.push(notes_of(tune))
  }

  for number in 0..rng.between(2, 16) {
    answers = min(taught.size, answers + plain.pick(edit rng, [0, 0, 0, 1, 1, 2]))
    notes.append(notes_of([(start, plain.pick(edit rng, [48, 62, 64, 65, 67]))], number, answers))
    start += plain.pick(edit rng, [0, 300, 2149, 2150, 2151, 5000, 5001, 15_000, 15_001, 15_150])
  }

  plain.Lossy { notes, lost: List.filled_by(rng.between(1, 3), _ => rng.below(notes.size)), taught }
}

test "whichever notes are lost, just the replies that might be part of theirs are dropped" (
  seed: u64,
) {
  var rng = random.new(seed)
  for _ in 0..50 {
    lossy = draw_lossy(edit rng)
    var cutter = Cutter(), models = Models(), passages = List<Passage?>()
    for model in lossy.taught { models.add(whole_of(model)) }
    for note in lossy.notes {
      if lossy.lost.has(note.number) {
        cutter.lose(note.start + note.length, models)
      } else {
        passages.push(cutter.add(note, models))
      }
    }

    passages.push(cutter.pass_time(1 << 40, models))
    passed = passages.filter_map(passage => {
      if passage is some(:whole(whole)) { copy whole.notes } else { none }
    })

    expect passed == lossy.phrases()
  }
}

test "a clock that goes backward spoils its phrase" {
  expect cut(notes_of([(500, 60), (400, 62), (600, 64), (5000, 65)])) == ["bad-times", "1"]
}

test "a note from within a phrase that has ended doesn't begin another" {
  var cutter = Cutter()
  notes = notes_of([(0, 60), (300, 62)])
  _ = cutter.add(notes[0], Models())
  _ = cutter.pass_time(3000, Models())
  _ = cutter.add(notes[1], Models())
  expect cutter.pass_time(6000, Models()) == :spoiled(:bad_times)
}

test "a phrase that's too long is refused as a whole" {
  expect cut(notes_of(List.filled_by(512, i => (i * 100, 60)))) == ["512"]
  expect cut(notes_of(List.filled_by(520, i => (i * 100, 60)))) == ["too-long"]
}
