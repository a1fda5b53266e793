import codec
import random
import sha256
import ./drawn {
  draw_beats, draw_chord, draw_flawed, draw_fragment, draw_run, draw_tune, draw_wobble,
}
import ./music { Tune, echo, phrase_of, son, tune_of }
import ./plain
import ./wire

fn graded(model: Tune, reply: Tune, leeway: Leeway = 50) -> Grade {
  grade(phrase_of(model), phrase_of(reply), leeway)
}

// Each mistake's kind, and the index of its note.
fn Grade.mistakes(self) -> List<Text> {
  var found = List<Text>()
  for i, mark in @marks {
    match mark {
      :missed => found.push("missed {i}")
      :played(_, timing, _) => if timing != :on_time { found.push("{timing.name} {i}") }
    }
  }

  found + @added.map(j => "added {j}")
}

type Percent = Int where 100 <= it <= 400
type Octaves = Int where -3 <= it <= 3

test "a faithful reply is correct at any slower tempo and in any octave" (
  seed: u64,
  percent: Percent,
  octaves: Octaves,
) {
  var rng = random.new(seed)
  model = draw_tune(edit rng)
  reply = draw_wobble(edit rng, echo(model, 9000, percent, octaves), 20)
  outcome = graded(model, reply)
  expect outcome.verdict() == :correct and outcome.octaves == octaves
}

test "a faithful reply is correct with its chords in any order" (seed: u64, octaves: Octaves) {
  var rng = random.new(seed)
  for _ in 0..20 {
    model = plain.draw_chords(edit rng)
    slowest = if phrase_of(model).span() <= 100 { 400 } else { 1000 }
    percent = plain.pick(edit rng, [100, 101, rng.between(100, slowest)])
    reply = plain.draw_echo(edit rng, model, percent, octaves)
    outcome = graded(model, reply)
    expect outcome.verdict() == :correct and outcome.octaves == octaves
  }
}

// Most of its notes lie closest to a faster tempo.
test "a quick figure isn't called rushed because a chord's notes changed places" {
  model = tune_of("64@0 62@47 71@47 67@47 64@47 67@97")
  reply = tune_of("64@20 71@43 64@66 62@67 67@67 67@78")
  expect graded(model, reply).verdict() == :correct
}

test "one slip is one mistake, of its own kind" (seed: u64, percent: Percent, octaves: Octaves) {
  var rng = random.new(seed)
  model = draw_tune(edit rng)
  faithful = echo(model, 9000, percent, octaves)
  at = rng.between(1, model.size - 2)
  (start, pitch) = faithful[at]
  before = copy faithful[..at]
  after = copy faithful[at + 1..]
  expect graded(model, before + after).mistakes() == ["missed {at}"]
  expect graded(model, before + [(start + percent, pitch)] + after).mistakes() == ["late {at}"]
  expect graded(model, before + [(start - percent, pitch)] + after).mistakes() == ["early {at}"]
  expect graded(model, before + [(start, pitch + 1)] + after).mistakes()
    == ["missed {at}", "added {at}"]
  expect graded(model, before + [(start, pitch), (start + percent, pitch)] + after).mistakes()
    == ["added {at + 1}"]
}

test "a pupil who leaves out a few notes, from anywhere, has just that many mistakes" (
  seed: u64,
  percent: Percent,
) {
  var rng = random.new(seed)
  for _ in 0..20 {
    model = copy draw_tune(edit rng).first_items(rng.between(5, 10))
    count = rng.between(1, 3)
    reply = rng.sample(model, model.size - count).sorted()
    expect graded(model, echo(reply, 9000, percent)).mistake_count() == count
  }
}

test "notes that were played out of time are marked as just that, in any chords" (
  seed: u64,
  percent: Percent,
) {
  var rng = random.new(seed), model: Tune = [], reply: Tune = [], expected = List<Text>()
  for number, beat in draw_beats(edit rng) {
    for (start, pitch) in beat {
      slip = if number % 4 == 2 { plain.pick(edit rng, [-160, 0, 160]) } else { 0 }
      if slip != 0 {
        expected.push("{if slip < 0 { "early" } else { "late" }} {model.size}")
      }

      model.push((start, pitch))
      reply.push((start + slip + rng.below(10), pitch))  // enough to change a chord's order
    }
  }

  expect graded(model, echo(reply.sorted(), 9000, percent)).mistakes() == expected
}

// Another reading may be kinder, as when a repeated note passes for its neighbor.
test "a pupil who hesitates gets no more mistakes than the notes that came late" (
  seed: u64,
  percent: Percent,
) {
  var rng = random.new(seed)
  for _ in 0..10 {
    beats = draw_beats(edit rng)
    at = rng.between(beats.size * 2 / 3, beats.size - 1)
    (before, after) = (beats[..at].join([]), beats[at..].join([]))
    played = before + echo(after, 100 * rng.between(2, 16))
    reply = played.map(((start, pitch)) => (start + rng.below(10), pitch)).sorted()
    expect graded(before + after, echo(reply, 9000, percent)).mistake_count() <= after.size
  }
}

// At five sixths of the tempo, it would also pass for the first six notes, loosely played.
test "of two readings with one mistake each, the exact one wins" {
  model = tune_of("60@0 60@200 60@400 60@1000 60@1200 60@1400 60@1600")
  expect graded(model, copy model[..3] + copy model[4..]).mistakes() == ["missed 3"]
}

test "a reply may lack either end, or have a false start" {
  slow = echo(son, 1000, percent: 150)
  expect graded(son, copy slow[1..]).mistakes() == ["missed 0"]
  expect graded(son, copy slow[..6]).mistakes() == ["missed 6", "missed 7", "missed 8"]
  expect graded(son, tune_of("67@0 70@300") + slow).mistakes() == ["added 0", "added 1"]
}

test "a reply that lacks its first note and a later one has just those mistakes" {
  model = tune_of("57@0 69@200 69@400 72@800 65@1000")
  expect graded(model, tune_of("69@200 69@400 65@1000")).mistakes() == ["missed 0", "missed 3"]
}

test "the notes after a hesitation are late" {
  reply = copy son[..6] + echo(copy son[6..], 700)
  expect graded(son, reply).mistakes() == ["late 6", "late 7", "late 8"]
}

test "notes after a hesitation are late even if they land on a later note of the same pitch" {
  turn = tune_of("72@2400 67@2600 72@2800")
  expect graded(son + turn, son + echo(turn, 400)).mistakes() == ["late 9", "late 10", "late 11"]
}

test "playing the 3/4 bar as 6/8 isn't correct" {
  reply = copy son[..7] + tune_of("69@1400 66@1600")
  expect graded(son, reply).mistakes() == ["early 7", "early 8"]
}

test "another key isn't another octave, and nor is one note's leap" {
  expect graded(son, son.map(((at, pitch)) => (at, pitch + 1))).verdict() == :mistakes
  expect graded(son, tune_of("79@0") + copy son[1..]).mistakes() == ["missed 0", "added 0"]
}

test "half a phrase is read in the octave that it was played in" {
  model = tune_of("48@0 50@400 52@800 53@1200 55@1600 67@2000 65@2400 64@2800 62@3200 60@3600")
  octaves = each(0, 1, 2)
  outcome = graded(model, echo(copy model[..5], 0, octaves: octaves))
  expect outcome.tempo.percent() == 100 and outcome.octaves == octaves
  expect outcome.mistakes() == ["missed 5", "missed 6", "missed 7", "missed 8", "missed 9"]
}

test "two notes of three are read in their own octave, though another has both their pitches" {
  outcome = graded(tune_of("43@0 67@400 55@800"), tune_of("55@0 67@800"))
  expect outcome.tempo.percent() == 100 and outcome.octaves == 1
  expect outcome.mistakes() == ["missed 1"]
}

test "a reply has as many mistakes in one octave as in any other" (seed: u64, leeway: Leeway) {
  var rng = random.new(seed)
  for _ in 0..10 {
    (model, reply) = draw_fragment(edit rng)
    for allowed in [50, leeway] {
      counts = [-4, -1, 0, 1, 4].map(octaves => {
        graded(model, echo(reply, 0, octaves: octaves), allowed).mistake_count()
      })

      expect counts.min() == counts.max()
    }
  }
}

test "a faster reply is rushed, with no note marked wrong" {
  outcome = graded(son, echo(son, 0, percent: 50))
  expect outcome.verdict() == :rushed and outcome.tempo.percent() == 200
}

test "strums are correct with their strings in either order" {
  down: Tune = List.filled_by(24, i => (i / 4 * 300 + i % 4 * 8, 55 + 4 * (i % 4)))
  up: Tune = List.filled_by(24, i => (i / 4 * 450 + i % 4 * 8, 67 - 4 * (i % 4)))
  expect graded(down, up).verdict() == :correct
}

test "a chord's notes that are out of time are early or late, in whatever order they come" {
  opening = tune_of("55@0 57@500")
  close = tune_of("59@1500 55@2000")
  model = opening + tune_of("60@1000 64@1005 67@1010") + close
  expect graded(model, opening + tune_of("67@1150 64@1155 60@1160") + close).mistakes()
    == ["late 2", "late 3", "late 4"]
  expect graded(model, opening + tune_of("64@1005 67@1010 60@1100") + close).mistakes()
    == ["late 2"]
  expect graded(model, opening + tune_of("67@900 60@1000 64@1005") + close).mistakes()
    == ["early 4"]
}

test "a single note or chord can be echoed" {
  expect graded(tune_of("60@0"), tune_of("72@500")).verdict() == :correct
  expect graded(tune_of("60@0 64@0"), tune_of("64@500 60@520")).verdict() == :correct
  expect graded(tune_of("60@0 64@0"), tune_of("60@500 64@900")).mistakes() == ["late 1"]
}

test "a chord has the tolerance of a quarter of the tempo only if two of its notes show that" {
  strum = tune_of("60@0 64@10 67@20")
  expect graded(strum, tune_of("60@0 64@200 67@400")).mistakes() == ["late 1", "late 2"]
  expect graded(strum, tune_of("60@0 64@40 67@270")).verdict() == :correct
  expect graded(strum, tune_of("60@0 64@40 67@281")).mistakes() == ["late 2"]
}

test "a chord that the search passes keeps that tempo, though it would pass at a quarter too" {
  outcome = graded(tune_of("60@0 64@10 67@20"), tune_of("60@0 64@35 67@125"), each(50, 150))
  expect outcome.verdict() == :correct and outcome.tempo.percent() == 29
}

test "a chord that's spread out more slowly than a quarter of the tempo isn't correct" (seed: u64) {
  var rng = random.new(seed)
  for _ in 0..20 {
    model = draw_chord(edit rng)
    var reply = echo(model, 0, percent: 400), delay = 0
    for edit note in reply[1..] {
      delay += plain.pick(edit rng, [51, rng.between(51, 200), rng.between(51, 1500)])
      note.0 += delay
    }

    // Two notes of one pitch may pass for each other, and so show a tempo that allows 200 ms.
    is_doubled = model.count(((_, pitch)) => pitch == 62) == 2
    expect graded(model, reply).verdict() == :mistakes or (is_doubled and delay <= 2 * 200)
  }
}

test "a chord's notes are at worst early or late, whenever and in whatever order they come" (
  seed: u64,
) {
  var rng = random.new(seed)
  for _ in 0..20 {
    model = draw_chord(edit rng)
    spread = plain.pick(edit rng, [100, 500, 3000])
    reply = model.map(((_, pitch)) => (rng.below(spread), pitch)).sorted()
    outcome = graded(model, reply)
    expect outcome.tempo.percent() >= 25 and outcome.mistake_count() < model.size
    expect outcome.added.is_empty() and not outcome.marks.has(:missed)
  }
}

test "a faithful chord is correct down to a quarter of the tempo, and one stray is one mistake" (
  seed: u64,
  octaves: Octaves,
) {
  var rng = random.new(seed)
  for _ in 0..20 {
    model = draw_chord(edit rng)
    percent = plain.pick(edit rng, [100, rng.between(100, 400), 400])
    var reply = plain.draw_echo(edit rng, model, percent, octaves)
    expect graded(model, reply).verdict() == :correct

    // Notes of one pitch have no other order, so one that passes its twin may move them both.
    at = rng.below(reply.size)
    slip = plain.pick(edit rng, [-1, 1]) * rng.between(1300, 2000)
    passed = if slip < 0 { reply[..at] } else { reply[at + 1..] }
    twins = passed.count(((_, pitch)) => pitch == reply[at].1)
    reply[at].0 += slip
    expect 1 <= graded(model, reply.sorted()).mistake_count() <= 1 + twins
  }
}

type Step = Int where 0 <= it <= 3000
type Pitch = Int where 58 <= it <= 62

fn tune_from(steps: [(Step, Pitch)]) -> Tune {
  var tune = tune_of("60@0")
  for (gap, pitch) in steps.first_items(511) { tune.push((tune[tune.size - 1].0 + gap, pitch)) }
  tune
}

test "every note of any two phrases is marked once" (
  a: List<(Step, Pitch)>,
  b: List<(Step, Pitch)>,
  leeway: Leeway,
) {
  (model, reply) = (tune_from(a), tune_from(b))
  outcome = graded(model, reply, each(50, leeway))
  echoes = outcome.marks.filter_map(mark => if mark is :played(j, _, _) { j } else { none })
  expect outcome.marks.size == model.size
  expect (echoes + outcome.added).sorted() == List.filled_by(reply.size, j => j)
}

// A panic would drop the datagram that ends the reply, and then each of its repeats.
test "phrases at the limits of time, pitch and size are graded" {
  extremes: List<Tune> = [
    tune_of("0@0"),
    tune_of("127@0 0@1"),
    tune_of("0@0 127@0 0@1 127@3600000"),
    List.filled(512, (1 << 48, 60)),
    List.filled_by(512, i => (i * 3_600_000 / 511, i % 128)),
  ]
  (model, reply) = (each(0..5), each(0..5))
  outcome = graded(extremes[model], extremes[reply], leeway: each(50, 150))
  expect (outcome.verdict() == :correct) == (model == reply)
}

// The hash is of what the relay said before it had a leeway.
test "with no leeway set, drawn replies get the marks that they always did" {
  var rng = random.new(1), text = ""
  for _ in 0..1000 {
    (taught, played) = draw_flawed(edit rng)
    for line in wire.grade_lines(phrase_of(taught), phrase_of(played), graded(taught, played)) {
      text.add("{line.encode()}\n")
    }
  }

  expect codec.hex(sha256.sha256(text)[..8]) == "31b96bab7ec4ef16"
}

test "a note is on time within the leeway, which stretches up to 200 ms" (leeway: Leeway) {
  model: Tune = List.filled_by(6, i => (400 * i, 60 + i))
  percent = each(100, 150, 200, 400)
  sign = each(-1, 1)
  var reply = echo(model, 9000, percent)
  reply[2].0 += sign * min(leeway * percent / 100, 200)
  expect graded(model, reply, leeway).verdict() == :correct

  reply[2].0 += sign
  expect graded(model, reply, leeway).mistakes() == [if sign < 0 { "early 2" } else { "late 2" }]
}

test "a reply that's within half the leeway of a steady tempo is correct" (
  seed: u64,
  percent: Percent,
  leeway: Leeway,
) {
  var rng = random.new(seed)
  model = if rng.below(2) == 0 { draw_tune(edit rng) } else { draw_beats(edit rng).join([]) }
  reply = draw_wobble(edit rng, echo(model, 9000, percent), leeway / 2 - 1)
  expect graded(model, reply, leeway).verdict() == :correct
}

test "quick repeated notes that are within half the leeway are correct" {
  (model, reply, leeway) = each(
    ("60@0 65@500 64@625 64@750 64@1000", "60@0 65@500 64@550 64@640 64@1015", 150),
    ("60@0 65@100 65@200 65@300 60@400 67@800", "60@0 65@100 65@260 65@370 60@400 67@805", 100),
    ("64@0 64@125 64@250 60@375", "64@0 64@240 64@360 60@390", 150),
  )
  expect graded(tune_of(model), tune_of(reply), leeway).verdict() == :correct
}

test "the right notes in order, within half the leeway of any steady tempo, have no mistakes" (
  seed: u64,
  leeway: Leeway,
) {
  var rng = random.new(seed)
  for allowed in [50, leeway].flat_map(ms => List.filled(15, ms)) {
    var model: Tune = [], start = 0
    beat = plain.pick(edit rng, [0, 10, 30, 60, 100, 125, 150, 400])
    for _ in 0..rng.between(2, 9) {
      model.push((start, plain.pick(edit rng, [60, 64, 64, 64, 65])))
      start += beat * plain.pick(edit rng, [1, 1, 1, 2, 4])
    }

    // Each percentage gives whole milliseconds, and a note that would pass another is played with
    // it.
    slowest = if phrase_of(model).is_one_chord() { 400 } else { 1000 }
    percent = plain.pick(edit rng, [20, 60, 80, 100, 100, 100, 200, 400, slowest])
    most = (allowed - 1) / 2
    var reply = echo(model, 9000, percent, rng.between(-1, 1)), latest = 0
    for edit note in reply {
      note.0 = max(latest, note.0 + plain.pick(edit rng, [-most, most, rng.between(-most, most)]))
      latest = note.0
    }

    expect graded(model, reply, allowed).mistakes() == []
  }
}

test "repeated notes that are within the leeway aren't taken for their neighbors" {
  repeated: Tune = List.filled_by(4, i => (2400 + 140 * i, 60))
  model = son + repeated + echo(son, 3400)
  reply = son + echo(repeated, 120) + echo(son, 3400)
  expect graded(model, reply).mistakes() == ["missed 9", "added 12"]
  expect graded(model, reply, leeway: 120).mistakes() == []
}

test "no leeway forgives a missed, added or wrong note" (seed: u64, leeway: Leeway) {
  var rng = random.new(seed)
  gap = plain.pick(edit rng, [60, 100, 125, 400])
  model: Tune = List.filled_by(12, i => (gap * i, 60 + i))
  at = rng.between(1, 9)
  (start, pitch) = model[at]
  (before, after) = (copy model[..at], copy model[at + 1..])
  expect graded(model, before + after, leeway).mistakes() == ["missed {at}"]
  expect graded(model, before + [(start, pitch), (start + 30, pitch)] + after, leeway).mistakes()
    == ["added {at + 1}"]
  expect graded(model, before + [(start, pitch + 1)] + after, leeway).mistakes()
    == ["missed {at}", "added {at}"]

  // Each of two notes that change places may be within the leeway of its own time.
  swapped = before + [(start, pitch + 1), (start + gap, pitch)] + copy after[1..]
  outcome = graded(model, swapped, leeway)
  expect outcome.marks.has(:missed) and outcome.added.size == 1
}

// At 60% of the tempo, the last two notes would be close enough for a chord.
test "no leeway finds a tempo that forgives notes in the wrong order" (leeway: Leeway) {
  model = tune_of("69@0 68@250 63@320")
  outcome = graded(model, tune_of("69@0 63@332 68@415"), leeway)
  expect outcome.marks.has(:missed) and outcome.added.size == 1
}

test "notes in the wrong order that are marked with a leeway of 50 are marked with any" (
  seed: u64,
) {
  var rng = random.new(seed)
  for _ in 0..20 {
    var model: Tune = [], start = 0
    for pitch in rng.sample([55, 57, 59, 60, 62, 64, 66], rng.between(2, 7)) {
      model.push((start, pitch))
      start += plain.pick(edit rng, [70, 100, 125, 250])
    }

    at = rng.below(model.size - 1)
    var reply = plain.draw_echo(edit rng, model, plain.pick(edit rng, [100, 130, 200]), 0)
    reply[at].1 = model[at + 1].1
    reply[at + 1].1 = model[at].1
    if graded(model, reply).marks.has(:missed) {
      expect graded(model, reply, leeway: 150).marks.has(:missed)
    }
  }
}

test "two notes that have changed places are marked, though each is within the leeway" {
  (model, reply, swapped) = each(
    ("60@0 62@125 64@250 65@375", "60@0 64@165 62@210 65@375", 1),
    ("60@0 62@250 64@500 65@750 67@1000", "60@0 62@250 65@600 64@650 67@1000", 2),
  )
  found = graded(tune_of(model), tune_of(reply), each(50..=150)).mistakes()
  expect 1 <= found.size <= 2
  expect found.all(
    mistake => mistake.ends_with(" {swapped}") or mistake.ends_with(" {swapped + 1}")
  )
}

test "a leeway still passes notes that stay in order, and a chord that's struck the other way" {
  run = tune_of("60@0 62@125 64@250 65@375")
  expect graded(run, tune_of("60@0 62@200 64@260 65@375"), 100).verdict() == :correct

  strum = tune_of("60@0 64@20 67@40 72@500 76@1000")
  expect graded(strum, tune_of("67@0 64@20 60@40 72@590 76@1000"), 100).verdict() == :correct
}

test "two notes of one pitch can't be in the wrong order, however they're paired" {
  model = tune_of("76@0 76@70 79@140 60@210 72@420")
  expect graded(model, tune_of("64@0 64@0 67@43 48@179 60@448"), 75).verdict() == :correct
}

// The notes of a run that the reply has on the wrong side of one that's over 50 ms from them.
fn swapped_in(run: Tune, reply: Tune) -> List<Int> {
  places = run.map(note => reply.find_where(other => other.1 == note.1) else panic("it's played"))
  all = List.filled_by(run.size, i => i)
  all.filter(i => {
    all.any(k => (run[i].0 - run[k].0).abs() > 50 and (i < k) != (places[i] < places[k]))
  })
}

test "no leeway passes a wrong order that 50 marks, or blames another note for it" (
  seed: u64,
  leeway: Leeway,
) {
  var rng = random.new(seed)
  for _ in 0..20 {
    model = draw_run(edit rng)
    reply = draw_wobble(edit rng, echo(model, 9000, plain.pick(edit rng, [80, 100, 200])), leeway)
    swapped = swapped_in(model, reply)
    outcome = graded(model, reply, leeway)
    if not swapped.is_empty() and graded(model, reply).verdict() == :mistakes {
      expect outcome.verdict() == :mistakes
    }

    for i, mark in outcome.marks {
      if mark is :played(_, :early | :late, lateness) and not swapped.has(i) {
        expect lateness.abs() > leeway
      }
    }
  }
}

test "no leeway adds a mistake, or changes a grade that has none" (seed: u64, leeway: Leeway) {
  var rng = random.new(seed)
  for _ in 0..10 {
    (model, reply) = draw_flawed(edit rng)
    (usual, eased) = (graded(model, reply), graded(model, reply, leeway))
    expect eased.mistake_count() <= usual.mistake_count()
    if usual.verdict() != :mistakes { expect eased == Grade { ..usual, leeway } }
  }
}

test "of any two leeways, the wider never gives a worse grade" (seed: u64) {
  var rng = random.new(seed)
  run = draw_run(edit rng)
  loose = draw_wobble(edit rng, echo(run, 9000, rng.between(80, 120)), rng.between(40, 150))
  for (model, reply) in [(run, loose), draw_flawed(edit rng), draw_fragment(edit rng)] {
    var leeway: Leeway = 50, strict = graded(model, reply)
    while leeway < 150 {
      leeway = min(leeway + rng.between(1, 20), 150)
      eased = graded(model, reply, leeway)
      expect eased.mistake_count() <= strict.mistake_count()
      if strict.verdict() == :correct { expect eased.verdict() == :correct }
      strict = eased
    }
  }
}

test "a reply that's correct with one leeway isn't rushed with a wider one" {
  model = tune_of("60@0 62@400 64@800 65@1200")
  expect graded(model, tune_of("60@0 62@285 64@560 65@991"), each(80..=150)).verdict() == :correct
}

test "a reply that's correct with one leeway gains no mistake with a wider one" {
  model = tune_of("69@0 69@400 67@800 67@1000 69@1600 67@1800 67@2400 67@3000 69@3400 67@3800")
    + tune_of("69@4200 69@4400 67@5000 67@5400 67@6000 69@6600 67@6800 69@7200 67@7400 67@8000")
  reply = tune_of("69@0 69@244 67@660 67@869 69@1519 67@1624 67@2393 67@2844 69@3277 67@3708")
    + tune_of("69@4072 69@4298 67@4936 67@5392 67@5807 69@6432 67@6675 69@7079 67@7335 67@7898")
  expect graded(model, reply, each(100..=150)).verdict() == :correct
}

test "a reply with two notes swapped has no more mistakes with 80 than with 60" {
  model = tune_of("71@0 67@150 72@300 62@450 72@600 62@750 69@900 72@1050")
  reply = tune_of("71@0 67@165 72@386 62@510 72@612 69@808 62@863 72@1096")
  expect 1 <= graded(model, reply, 80).mistakes().size <= graded(model, reply, 60).mistakes().size
}

test "the usual reading is kept if the search finds only worse ones with more leeway" {
  model = tune_of("62@0 71@0 59@10 55@112")
  reply = tune_of("59@0 55@107 62@162 71@196")
  expect graded(model, reply, leeway: 100).mistake_count() <= graded(model, reply).mistake_count()
}

test "the leeway doesn't move the line between correct and rushed" (leeway: Leeway) {
  model = tune_of("60@0 62@500 64@1000")
  expect graded(model, tune_of("60@0 62@425 64@850"), leeway).verdict() == :correct
  expect graded(model, tune_of("60@0 62@424 64@848"), leeway).verdict() == :rushed

  var uneven = echo(son, 0, percent: 80)
  uneven[4].0 += leeway
  expect graded(son, uneven, leeway).verdict() == :rushed
}

test "a chord has the leeway, but isn't correct when it's picked apart" {
  strum = tune_of("60@0 64@10 67@20")
  expect graded(strum, tune_of("60@0 64@160 67@320"), leeway: 150).verdict() == :correct
  expect graded(strum, tune_of("60@0 64@200 67@400"), leeway: 150).mistakes()
    == ["late 1", "late 2"]
}
