import random
import ./drawn { draw_flawed, draw_fragment, draw_run, draw_wobble }
import ./music { Tune, echo, son, tune_of }
import ./plain

// The notes of a run that the reply has on the wrong side of one that's over 50 ms from them.
fn swapped_in(run: Tune, reply: Tune) -> List<Int> {
  places = run.map(note => reply.find_where(other => other.1 == note.1) else panic("it's played"))
  all = List.filled_by(run.size, i => i)
  all.filter(i => {
    all.any(k => (run[i].0 - run[k].0).abs() > 50 and (i < k) != (places[i] < places[k]))
  })
}

// What a wider leeway forgives, and what it doesn't.

test "a note is on time within the leeway, which stretches up to 200 ms" (leeway: Leeway) {
  model: Tune = List.filled_by(6, i => (400 * i, 60 + i))
  percent = each(100, 150, 200, 400)
  sign = each(-1, 1)
  var reply = echo(model, 9000, percent)
  reply[2].0 += sign * min(leeway * percent / 100, 200)
  expect graded(model, reply, leeway).verdict() == :correct

  reply[2].0 += sign
  expect graded(model, reply, leeway).mistakes() == [if sign < 0 { "early 2" } else { "late 2" }]
}

test "repeated notes that are within the leeway aren't taken for their neighbors" {
  repeated: Tune = List.filled_by(4, i => (2400 + 140 * i, 60))
  model = son + repeated + echo(son, 3400)
  reply = son + echo(repeated, 120) + echo(son, 3400)
  expect graded(model, reply).mistakes() == ["missed 9", "added 12"]
  expect graded(model, reply, leeway: 120).mistakes() == []
}

test "a chord has the leeway, but isn't correct when it's picked apart" {
  strum = tune_of("60@0 64@10 67@20")
  expect graded(strum, tune_of("60@0 64@160 67@320"), leeway: 150).verdict() == :correct
  expect graded(strum, tune_of("60@0 64@200 67@400"), leeway: 150).mistakes()
    == ["late 1", "late 2"]
}

test "the leeway doesn't move the line between correct and rushed" (leeway: Leeway) {
  model = tune_of("60@0 62@500 64@1000")
  expect graded(model, tune_of("60@0 62@425 64@850"), leeway).verdict() == :correct
  expect graded(model, tune_of("60@0 62@424 64@848"), leeway).verdict() == :rushed

  var uneven = echo(son, 0, percent: 80)
  uneven[4].0 += leeway
  expect graded(son, uneven, leeway).verdict() == :rushed
}

test "no leeway forgives a missed, added or wrong note" (seed: u64, leeway: Leeway) {
  var rng = random.new(seed)
  gap = plain.pick(edit rng, [60, 100, 125, 400])
  model: Tune = List.filled_by(12, i => (gap * i, 60 + i))
  at = rng.between(1, 9)
  (start, pitch) = model[at]
  (before, after) = (copy model[..at], copy model[at + 1..])
  expect graded(model, before + after, leeway).mistakes() == ["missed {at}"]
  expect graded(model, before + [(start, pitch), (start + 30, pitch)] + after, leeway).mistakes()
    == ["added {at + 1}"]
  expect graded(model, before + [(start, pitch + 1)] + after, leeway).mistakes()
    == ["missed {at}", "added {at}"]

  // Each of two notes that change places may be within the leeway of its own time.
  swapped = before + [(start, pitch + 1), (start + gap, pitch)] + copy after[1..]
  outcome = graded(model, swapped, leeway)
  expect outcome.marks.has(:missed) and outcome.added.size == 1
}

// Notes in the wrong order.

// At 60% of the tempo, the last two notes would be close enough for a chord.
test "no leeway finds a tempo that forgives notes in the wrong order" (leeway: Leeway) {
  model = tune_of("69@0 68@250 63@320")
  outcome = graded(model, tune_of("69@0 63@332 68@415"), leeway)
  expect outcome.marks.has(:missed) and outcome.added.size == 1
}

test "notes in the wrong order that are marked with a leeway of 50 are marked with any" (
  seed: u64,
) {
  var rng = random.new(seed)
  for _ in 0..20 {
    var model: Tune = [], start = 0
    for pitch in rng.sample([55, 57, 59, 60, 62, 64, 66], rng.between(2, 7)) {
      model.push((start, pitch))
      start += plain.pick(edit rng, [70, 100, 125, 250])
    }

    at = rng.below(model.size - 1)
    var reply = plain.draw_echo(edit rng, model, plain.pick(edit rng, [100, 130, 200]), 0)
    reply[at].1 = model[at + 1].1
    reply[at + 1].1 = model[at].1
    if graded(model, reply).marks.has(:missed) {
      expect graded(model, reply, leeway: 150).marks.has(:missed)
    }
  }
}

test "two notes that have changed places are marked, though each is within the leeway" {
  (model, reply, swapped) = each(
    ("60@0 62@125 64@250 65@375", "60@0 64@165 62@210 65@375", 1),
    ("60@0 62@250 64@500 65@750 67@1000", "60@0 62@250 65@600 64@650 67@1000", 2),
  )
  found = graded(tune_of(model), tune_of(reply), each(50..=150)).mistakes()
  expect 1 <= found.size <= 2
  expect found.all(
    mistake => mistake.ends_with(" {swapped}") or mistake.ends_with(" {swapped + 1}")
  )
}

test "a leeway still passes notes that stay in order, and a chord that's struck the other way" {
  run = tune_of("60@0 62@125 64@250 65@375")
  expect graded(run, tune_of("60@0 62@200 64@260 65@375"), 100).verdict() == :correct

  strum = tune_of("60@0 64@20 67@40 72@500 76@1000")
  expect graded(strum, tune_of("67@0 64@20 60@40 72@590 76@1000"), 100).verdict() == :correct
}

test "two notes of one pitch can't be in the wrong order, however they're paired" {
  model = tune_of("76@0 76@70 79@140 60@210 72@420")
  expect graded(model, tune_of("64@0 64@0 67@43 48@179 60@448"), 75).verdict() == :correct
}

test "no leeway passes a wrong order that 50 marks, or blames another note for it" (
  seed: u64,
  leeway: Leeway,
) {
  var rng = random.new(seed)
  for _ in 0..20 {
    model = draw_run(edit rng)
    reply = draw_wobble(edit rng, echo(model, 9000, plain.pick(edit rng, [80, 100, 200])), leeway)
    swapped = swapped_in(model, reply)
    outcome = graded(model, reply, leeway)
    if not swapped.is_empty() and graded(model, reply).verdict() == :mistakes {
      expect outcome.verdict() == :mistakes
    }

    for i, mark in outcome.marks {
      if mark is :played(_, :early | :late, lateness) and not swapped.has(i) {
        expect lateness.abs() > leeway
      }
    }
  }
}

// More leeway is never worse.

test "no leeway adds a mistake, or changes a grade that has none" (seed: u64, leeway: Leeway) {
  var rng = random.new(seed)
  for _ in 0..10 {
    (model, reply) = draw_flawed(edit rng)
    (usual, eased) = (graded(model, reply), graded(model, reply, leeway))
    expect eased.mistake_count() <= usual.mistake_count()
    if usual.verdict() != :mistakes { expect eased == Grade { ..usual, leeway } }
  }
}

test "of any two leeways, the wider never gives a worse grade" (seed: u64) {
  var rng = random.new(seed)
  run = draw_run(edit rng)
  loose = draw_wobble(edit rng, echo(run, 9000, rng.between(80, 120)), rng.between(40, 150))
  for (model, reply) in [(run, loose), draw_flawed(edit rng), draw_fragment(edit rng)] {
    var leeway: Leeway = 50, strict = graded(model, reply)
    while leeway < 150 {
      leeway = min(leeway + rng.between(1, 20), 150)
      eased = graded(model, reply, leeway)
      expect eased.mistake_count() <= strict.mistake_count()
      if strict.verdict() == :correct { expect eased.verdict() == :correct }
      strict = eased
    }
  }
}

test "a reply that's correct with one leeway isn't rushed with a wider one" {
  model = tune_of("60@0 62@400 64@800 65@1200")
  expect graded(model, tune_of("60@0 62@285 64@560 65@991"), each(80..=150)).verdict() == :correct
}

test "a reply that's correct with one leeway gains no mistake with a wider one" {
  model = tune_of("69@0 69@400 67@800 67@1000 69@1600 67@1800 67@2400 67@3000 69@3400 67@3800")
    + tune_of("69@4200 69@4400 67@5000 67@5400 67@6000 69@6600 67@6800 69@7200 67@7400 67@8000")
  reply = tune_of("69@0 69@244 67@660 67@869 69@1519 67@1624 67@2393 67@2844 69@3277 67@3708")
    + tune_of("69@4072 69@4298 67@4936 67@5392 67@5807 69@6432 67@6675 69@7079 67@7335 67@7898")
  expect graded(model, reply, each(100..=150)).verdict() == :correct
}

test "a reply with two notes swapped has no more mistakes with 80 than with 60" {
  model = tune_of("71@0 67@150 72@300 62@450 72@600 62@750 69@900 72@1050")
  reply = tune_of("71@0 67@165 72@386 62@510 72@612 69@808 62@863 72@1096")
  expect 1 <= graded(model, reply, 80).mistakes().size <= graded(model, reply, 60).mistakes().size
}

test "the usual reading is kept if the search finds only worse ones with more leeway" {
  model = tune_of("62@0 71@0 59@10 55@112")
  reply = tune_of("59@0 55@107 62@162 71@196")
  expect graded(model, reply, leeway: 100).mistake_count() <= graded(model, reply).mistake_count()
}
