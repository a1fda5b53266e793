// The tests of flawed replies are in src/search.tests, and those of a wider leeway in
// src/easing.tests. They share these helpers.
import codec
import random
import sha256
import ./drawn { draw_beats, draw_chord, draw_flawed, draw_tune, draw_wobble }
import ./music { Tune, echo, phrase_of, son, tune_of }
import ./plain
import ./wire

type Percent = Int where 100 <= it <= 400
type Octaves = Int where -3 <= it <= 3
type Step = Int where 0 <= it <= 3000
type Pitch = Int where 58 <= it <= 62

fn graded(model: Tune, reply: Tune, leeway: Leeway = 50) -> Grade {
  grade(phrase_of(model), phrase_of(reply), leeway)
}

// Each mistake's kind, and the index of its note.
fn Grade.mistakes(self) -> List<Text> {
  var found = List<Text>()
  for i, mark in @marks {
    match mark {
      :missed => found.push("missed {i}")
      :played(_, timing, _) => if timing != :on_time { found.push("{timing.name} {i}") }
    }
  }

  found + @added.map(j => "added {j}")
}

fn tune_from(steps: [(Step, Pitch)]) -> Tune {
  var tune = tune_of("60@0")
  for (gap, pitch) in steps.first_items(511) { tune.push((tune[tune.size - 1].0 + gap, pitch)) }
  tune
}

// Replies with no slip.

test "a faithful reply is correct at any slower tempo and in any octave" (
  seed: u64,
  percent: Percent,
  octaves: Octaves,
) {
  var rng = random.new(seed)
  model = draw_tune(edit rng)
  reply = draw_wobble(edit rng, echo(model, 9000, percent, octaves), 20)
  outcome = graded(model, reply)
  expect outcome.verdict() == :correct and outcome.octaves == octaves
}

test "a faithful reply is correct with its chords in any order" (seed: u64, octaves: Octaves) {
  var rng = random.new(seed)
  for _ in 0..20 {
    model = plain.draw_chords(edit rng)
    slowest = if phrase_of(model).span() <= 100 { 400 } else { 1000 }
    percent = plain.pick(edit rng, [100, 101, rng.between(100, slowest)])
    reply = plain.draw_echo(edit rng, model, percent, octaves)
    outcome = graded(model, reply)
    expect outcome.verdict() == :correct and outcome.octaves == octaves
  }
}

// Most of its notes lie closest to a faster tempo.
test "a quick figure isn't called rushed because a chord's notes changed places" {
  model = tune_of("64@0 62@47 71@47 67@47 64@47 67@97")
  reply = tune_of("64@20 71@43 64@66 62@67 67@67 67@78")
  expect graded(model, reply).verdict() == :correct
}

test "strums are correct with their strings in either order" {
  down: Tune = List.filled_by(24, i => (i / 4 * 300 + i % 4 * 8, 55 + 4 * (i % 4)))
  up: Tune = List.filled_by(24, i => (i / 4 * 450 + i % 4 * 8, 67 - 4 * (i % 4)))
  expect graded(down, up).verdict() == :correct
}

test "a reply that's within half the leeway of a steady tempo is correct" (
  seed: u64,
  percent: Percent,
  leeway: Leeway,
) {
  var rng = random.new(seed)
  model = if rng.below(2) == 0 { draw_tune(edit rng) } else { draw_beats(edit rng).join([]) }
  reply = draw_wobble(edit rng, echo(model, 9000, percent), leeway / 2 - 1)
  expect graded(model, reply, leeway).verdict() == :correct
}

test "quick repeated notes that are within half the leeway are correct" {
  (model, reply, leeway) = each(
    ("60@0 65@500 64@625 64@750 64@1000", "60@0 65@500 64@550 64@640 64@1015", 150),
    ("60@0 65@100 65@200 65@300 60@400 67@800", "60@0 65@100 65@260 65@370 60@400 67@805", 100),
    ("64@0 64@125 64@250 60@375", "64@0 64@240 64@360 60@390", 150),
  )
  expect graded(tune_of(model), tune_of(reply), leeway).verdict() == :correct
}

test "the right notes in order, within half the leeway of any steady tempo, have no mistakes" (
  seed: u64,
  leeway: Leeway,
) {
  var rng = random.new(seed)
  for allowed in [50, leeway].flat_map(ms => List.filled(15, ms)) {
    var model: Tune = [], start = 0
    beat = plain.pick(edit rng, [0, 10, 30, 60, 100, 125, 150, 400])
    for _ in 0..rng.between(2, 9) {
      model.push((start, plain.pick(edit rng, [60, 64, 64, 64, 65])))
      start += beat * plain.pick(edit rng, [1, 1, 1, 2, 4])
    }

    // Each percentage gives whole milliseconds, and a note that would pass another is played with
    // it.
    slowest = if phrase_of(model).is_one_chord() { 400 } else { 1000 }
    percent = plain.pick(edit rng, [20, 60, 80, 100, 100, 100, 200, 400, slowest])
    most = (allowed - 1) / 2
    var reply = echo(model, 9000, percent, rng.between(-1, 1)), latest = 0
    for edit note in reply {
      note.0 = max(latest, note.0 + plain.pick(edit rng, [-most, most, rng.between(-most, most)]))
      latest = note.0
    }

    expect graded(model, reply, allowed).mistakes() == []
  }
}

test "a faster reply is rushed, with no note marked wrong" {
  outcome = graded(son, echo(son, 0, percent: 50))
  expect outcome.verdict() == :rushed and outcome.tempo.percent() == 200
}

// Replies to one chord.

test "a single note or chord can be echoed" {
  expect graded(tune_of("60@0"), tune_of("72@500")).verdict() == :correct
  expect graded(tune_of("60@0 64@0"), tune_of("64@500 60@520")).verdict() == :correct
  expect graded(tune_of("60@0 64@0"), tune_of("60@500 64@900")).mistakes() == ["late 1"]
}

test "a chord has the tolerance of a quarter of the tempo only if two of its notes show that" {
  strum = tune_of("60@0 64@10 67@20")
  expect graded(strum, tune_of("60@0 64@200 67@400")).mistakes() == ["late 1", "late 2"]
  expect graded(strum, tune_of("60@0 64@40 67@270")).verdict() == :correct
  expect graded(strum, tune_of("60@0 64@40 67@281")).mistakes() == ["late 2"]
}

test "a chord that the search passes keeps that tempo, though it would pass at a quarter too" {
  outcome = graded(tune_of("60@0 64@10 67@20"), tune_of("60@0 64@35 67@125"), each(50, 150))
  expect outcome.verdict() == :correct and outcome.tempo.percent() == 29
}

test "a chord that's spread out more slowly than a quarter of the tempo isn't correct" (seed: u64) {
  var rng = random.new(seed)
  for _ in 0..20 {
    model = draw_chord(edit rng)
    var reply = echo(model, 0, percent: 400), delay = 0
    for edit note in reply[1..] {
      delay += plain.pick(edit rng, [51, rng.between(51, 200), rng.between(51, 1500)])
      note.0 += delay
    }

    // Two notes of one pitch may pass for each other, and so show a tempo that allows 200 ms.
    is_doubled = model.count(((_, pitch)) => pitch == 62) == 2
    expect graded(model, reply).verdict() == :mistakes or (is_doubled and delay <= 2 * 200)
  }
}

test "a chord's notes are at worst early or late, whenever and in whatever order they come" (
  seed: u64,
) {
  var rng = random.new(seed)
  for _ in 0..20 {
    model = draw_chord(edit rng)
    spread = plain.pick(edit rng, [100, 500, 3000])
    reply = model.map(((_, pitch)) => (rng.below(spread), pitch)).sorted()
    outcome = graded(model, reply)
    expect outcome.tempo.percent() >= 25 and outcome.mistake_count() < model.size
    expect outcome.added.is_empty() and not outcome.marks.has(:missed)
  }
}

test "a faithful chord is correct down to a quarter of the tempo, and one stray is one mistake" (
  seed: u64,
  octaves: Octaves,
) {
  var rng = random.new(seed)
  for _ in 0..20 {
    model = draw_chord(edit rng)
    percent = plain.pick(edit rng, [100, rng.between(100, 400), 400])
    var reply = plain.draw_echo(edit rng, model, percent, octaves)
    expect graded(model, reply).verdict() == :correct

    // Notes of one pitch have no other order, so one that passes its twin may move them both.
    at = rng.below(reply.size)
    slip = plain.pick(edit rng, [-1, 1]) * rng.between(1300, 2000)
    passed = if slip < 0 { reply[..at] } else { reply[at + 1..] }
    twins = passed.count(((_, pitch)) => pitch == reply[at].1)
    reply[at].0 += slip
    expect 1 <= graded(model, reply.sorted()).mistake_count() <= 1 + twins
  }
}

// Any reply at all.

test "every note of any two phrases is marked once" (
  a: List<(Step, Pitch)>,
  b: List<(Step, Pitch)>,
  leeway: Leeway,
) {
  (model, reply) = (tune_from(a), tune_from(b))
  outcome = graded(model, reply, each(50, leeway))
  echoes = outcome.marks.filter_map(mark => if mark is :played(j, _, _) { j } else { none })
  expect outcome.marks.size == model.size
  expect (echoes + outcome.added).sorted() == List.filled_by(reply.size, j => j)
}

// A panic would drop the datagram that ends the reply, and then each of its repeats.
test "phrases at the limits of time, pitch and size are graded" {
  extremes: List<Tune> = [
    tune_of("0@0"),
    tune_of("127@0 0@1"),
    tune_of("0@0 127@0 0@1 127@3600000"),
    List.filled(512, (1 << 48, 60)),
    List.filled_by(512, i => (i * 3_600_000 / 511, i % 128)),
  ]
  (model, reply) = (each(0..5), each(0..5))
  outcome = graded(extremes[model], extremes[reply], leeway: each(50, 150))
  expect (outcome.verdict() == :correct) == (model == reply)
}

// The hash is of what the relay said before it had a leeway.
test "with no leeway set, drawn replies get the marks that they always did" {
  var rng = random.new(1), text = ""
  for _ in 0..1000 {
    (taught, played) = draw_flawed(edit rng)
    for line in wire.grade_lines(phrase_of(taught), phrase_of(played), graded(taught, played)) {
      text.add("{line.encode()}\n")
    }
  }

  expect codec.hex(sha256.sha256(text)[..8]) == "31b96bab7ec4ef16"
}
