// Drawn tunes and replies for the tests of grading. One of those has a hash of what `draw_flawed`
// gives for a fixed seed, so a change to that, or to what it calls, changes the hash.
import random
import ./music { Tune, echo }
import ./plain

// From 6 to 40 notes on a few pitches, or on just one, so that many repeat.
pub fn draw_tune(edit rng: random.Rng) -> Tune {
  pitch_count = rng.between(1, 7)
  var tune: Tune = [], start = 0
  for _ in 0..rng.between(6, 40) {
    tune.push((start, 60 + 2 * rng.below(pitch_count)))
    start += 200 * rng.between(1, 3)
  }

  tune
}

// From 9 to 20 beats, each a note or a chord, on a few pitches.
pub fn draw_beats(edit rng: random.Rng) -> List<Tune> {
  var beats = List<Tune>(), start = 0
  for _ in 0..rng.between(9, 20) {
    pitches = rng.sample([55, 59, 62, 64, 67, 71], rng.between(1, 4))
    beats.push(List.filled_by(pitches.size, i => (start + 3 * i, pitches[i])))
    start += 200 * rng.between(2, 4)
  }

  beats
}

// From 2 to 6 notes, in order and all within 100 ms. A pitch may be doubled, as on two strings.
pub fn draw_chord(edit rng: random.Rng) -> Tune {
  span = plain.pick(edit rng, [0, 1, 20, rng.below(100), 100])
  starts = [0, span] + List.filled_by(rng.below(5), _ => rng.between(0, span))
  pitches = rng.sample([55, 59, 62, 62, 64, 67, 71], starts.size)
  List.filled_by(starts.size, i => (starts.sorted()[i], pitches[i]))
}

// From 3 to 8 quick notes, some of them chords, that all have different pitches.
pub fn draw_run(edit rng: random.Rng) -> Tune {
  var tune: Tune = [], start = 0
  for pitch in rng.sample([55, 57, 59, 60, 62, 64, 66, 67], rng.between(3, 8)) {
    tune.push((start, pitch))
    start += plain.pick(edit rng, [20, 50, 51, 70, 100, 125, 250])
  }

  tune
}

// The tune with each note up to `wobble` out, so that some may change places.
pub fn draw_wobble(edit rng: random.Rng, tune: Tune, wobble: Int) -> Tune {
  tune.map(((at, pitch)) => (at + rng.between(-wobble, wobble), pitch)).sorted_by(note => note.0)
}

// A tune whose pitches come again in other octaves, and a wobbly echo of part of it.
pub fn draw_fragment(edit rng: random.Rng) -> (Tune, Tune) {
  var model: Tune = [], start = 0
  for _ in 0..rng.between(3, 12) {
    model.push((start, plain.pick(edit rng, [48, 52, 55]) + 12 * rng.below(3)))
    start += 200 * rng.between(1, 3)
  }

  part = rng.sample(model, rng.between(1, model.size / 2 + 1)).sorted()
  (model, draw_wobble(edit rng, echo(part, 9000), plain.pick(edit rng, [0, 60, 150])))
}

// A tune, and an echo that wobbles, at any tempo, and may lack notes or have wrong or added ones.
pub fn draw_flawed(edit rng: random.Rng) -> (Tune, Tune) {
  model = if rng.below(2) == 0 { draw_tune(edit rng) } else { plain.draw_chords(edit rng) }
  percent = plain.pick(edit rng, [70, 88, 100, 100, 150, 400])
  wobble = plain.pick(edit rng, [10, 30, 60, 150])
  rarity = plain.pick(edit rng, [10, 40, 1000])
  var reply: Tune = []
  for (start, pitch) in echo(model, 9000, percent, rng.between(-1, 1)) {
    at = start + rng.between(-wobble, wobble)
    match rng.below(rarity) {
      0 if not reply.is_empty() => {}
      1 => reply.push((at, pitch + 2))
      2 => reply.append([(at, pitch), (at + 100, pitch)])
      else => reply.push((at, pitch))
    }
  }

  (model, reply.sorted())
}
