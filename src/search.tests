import random
import ./drawn { draw_beats, draw_fragment, draw_tune }
import ./music { Tune, echo, son, tune_of }
import ./plain

// Missed, added, early and late notes.

test "one slip is one mistake, of its own kind" (seed: u64, percent: Percent, octaves: Octaves) {
  var rng = random.new(seed)
  model = draw_tune(edit rng)
  faithful = echo(model, 9000, percent, octaves)
  at = rng.between(1, model.size - 2)
  (start, pitch) = faithful[at]
  before = copy faithful[..at]
  after = copy faithful[at + 1..]
  expect graded(model, before + after).mistakes() == ["missed {at}"]
  expect graded(model, before + [(start + percent, pitch)] + after).mistakes() == ["late {at}"]
  expect graded(model, before + [(start - percent, pitch)] + after).mistakes() == ["early {at}"]
  expect graded(model, before + [(start, pitch + 1)] + after).mistakes()
    == ["missed {at}", "added {at}"]
  expect graded(model, before + [(start, pitch), (start + percent, pitch)] + after).mistakes()
    == ["added {at + 1}"]
}

test "a pupil who leaves out a few notes, from anywhere, has just that many mistakes" (
  seed: u64,
  percent: Percent,
) {
  var rng = random.new(seed)
  for _ in 0..20 {
    model = copy draw_tune(edit rng).first_items(rng.between(5, 10))
    count = rng.between(1, 3)
    reply = rng.sample(model, model.size - count).sorted()
    expect graded(model, echo(reply, 9000, percent)).mistake_count() == count
  }
}

test "notes that were played out of time are marked as just that, in any chords" (
  seed: u64,
  percent: Percent,
) {
  var rng = random.new(seed), model: Tune = [], reply: Tune = [], expected = List<Text>()
  for number, beat in draw_beats(edit rng) {
    for (start, pitch) in beat {
      slip = if number % 4 == 2 { plain.pick(edit rng, [-160, 0, 160]) } else { 0 }
      if slip != 0 {
        expected.push("{if slip < 0 { "early" } else { "late" }} {model.size}")
      }

      model.push((start, pitch))
      reply.push((start + slip + rng.below(10), pitch))  // enough to change a chord's order
    }
  }

  expect graded(model, echo(reply.sorted(), 9000, percent)).mistakes() == expected
}

// Another reading may be kinder, as when a repeated note passes for its neighbor.
test "a pupil who hesitates gets no more mistakes than the notes that came late" (
  seed: u64,
  percent: Percent,
) {
  var rng = random.new(seed)
  for _ in 0..10 {
    beats = draw_beats(edit rng)
    at = rng.between(beats.size * 2 / 3, beats.size - 1)
    (before, after) = (beats[..at].join([]), beats[at..].join([]))
    played = before + echo(after, 100 * rng.between(2, 16))
    reply = played.map(((start, pitch)) => (start + rng.below(10), pitch)).sorted()
    expect graded(before + after, echo(reply, 9000, percent)).mistake_count() <= after.size
  }
}

// At five sixths of the tempo, it would also pass for the first six notes, loosely played.
test "of two readings with one mistake each, the exact one wins" {
  model = tune_of("60@0 60@200 60@400 60@1000 60@1200 60@1400 60@1600")
  expect graded(model, copy model[..3] + copy model[4..]).mistakes() == ["missed 3"]
}

test "a reply may lack either end, or have a false start" {
  slow = echo(son, 1000, percent: 150)
  expect graded(son, copy slow[1..]).mistakes() == ["missed 0"]
  expect graded(son, copy slow[..6]).mistakes() == ["missed 6", "missed 7", "missed 8"]
  expect graded(son, tune_of("67@0 70@300") + slow).mistakes() == ["added 0", "added 1"]
}

test "a reply that lacks its first note and a later one has just those mistakes" {
  model = tune_of("57@0 69@200 69@400 72@800 65@1000")
  expect graded(model, tune_of("69@200 69@400 65@1000")).mistakes() == ["missed 0", "missed 3"]
}

test "the notes after a hesitation are late" {
  reply = copy son[..6] + echo(copy son[6..], 700)
  expect graded(son, reply).mistakes() == ["late 6", "late 7", "late 8"]
}

test "notes after a hesitation are late even if they land on a later note of the same pitch" {
  turn = tune_of("72@2400 67@2600 72@2800")
  expect graded(son + turn, son + echo(turn, 400)).mistakes() == ["late 9", "late 10", "late 11"]
}

test "playing the 3/4 bar as 6/8 isn't correct" {
  reply = copy son[..7] + tune_of("69@1400 66@1600")
  expect graded(son, reply).mistakes() == ["early 7", "early 8"]
}

test "a chord's notes that are out of time are early or late, in whatever order they come" {
  opening = tune_of("55@0 57@500")
  close = tune_of("59@1500 55@2000")
  model = opening + tune_of("60@1000 64@1005 67@1010") + close
  expect graded(model, opening + tune_of("67@1150 64@1155 60@1160") + close).mistakes()
    == ["late 2", "late 3", "late 4"]
  expect graded(model, opening + tune_of("64@1005 67@1010 60@1100") + close).mistakes()
    == ["late 2"]
  expect graded(model, opening + tune_of("67@900 60@1000 64@1005") + close).mistakes()
    == ["early 4"]
}

// Which octave a flawed reply is read in.

test "another key isn't another octave, and nor is one note's leap" {
  expect graded(son, son.map(((at, pitch)) => (at, pitch + 1))).verdict() == :mistakes
  expect graded(son, tune_of("79@0") + copy son[1..]).mistakes() == ["missed 0", "added 0"]
}

test "half a phrase is read in the octave that it was played in" {
  model = tune_of("48@0 50@400 52@800 53@1200 55@1600 67@2000 65@2400 64@2800 62@3200 60@3600")
  octaves = each(0, 1, 2)
  outcome = graded(model, echo(copy model[..5], 0, octaves: octaves))
  expect outcome.tempo.percent() == 100 and outcome.octaves == octaves
  expect outcome.mistakes() == ["missed 5", "missed 6", "missed 7", "missed 8", "missed 9"]
}

test "two notes of three are read in their own octave, though another has both their pitches" {
  outcome = graded(tune_of("43@0 67@400 55@800"), tune_of("55@0 67@800"))
  expect outcome.tempo.percent() == 100 and outcome.octaves == 1
  expect outcome.mistakes() == ["missed 1"]
}

test "a reply has as many mistakes in one octave as in any other" (seed: u64, leeway: Leeway) {
  var rng = random.new(seed)
  for _ in 0..10 {
    (model, reply) = draw_fragment(edit rng)
    for allowed in [50, leeway] {
      counts = [-4, -1, 0, 1, 4].map(octaves => {
        graded(model, echo(reply, 0, octaves: octaves), allowed).mistake_count()
      })

      expect counts.min() == counts.max()
    }
  }
}
