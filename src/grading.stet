// Grades a reply against the teacher's phrase. It tries a few tempos and octaves, and keeps the
// reading that gives the pupil the fewest mistakes.
part easing, faithful, search, steady, unhurried, unscattered

import ./marks { Alignment, Grade }
import ./pairing { Matching }
import ./phrase { Leeway, Phrase, max_leeway, usual_leeway }
import ./tempo { Point, Tempo }

// If two phrases have more notes than this between them, it's too slow to search at every leeway.
const max_notes_for_every_leeway = 64

pub fn grade(model: Phrase, reply: Phrase, leeway: Leeway) -> Grade uses nothing {
  claim marks.is_truthful(model, reply, result) and result.leeway == leeway

  // Nobody is told that they were right when they weren't.
  claim if result.verdict() != :mistakes { marks.is_note_perfect(model, reply, result) }
  claim if result.verdict() == :correct { not marks.is_rushed(model, result.tempo) }
  claim every matching: Matching {
    if keeps_overall_tempo(model, reply, matching) { result.verdict() == :correct }
  }

  claim every matching: Matching {
    if keeps_nearest_tempo(model, reply, leeway, matching) { result.verdict() != :mistakes }
  }

  // One chord is never marked at less than a quarter of the tempo.
  claim if model.last().start - model.notes[0].start <= 100 {
    result.tempo.suits_chord() and result.tempo.percent() >= 25
  }

  // A grade that has no mistakes is the same with any leeway.
  claim if read_with_usual_leeway(model, reply) returns readings {
    strict = best_reading(readings)
    if leeway == 50 or strict.verdict() != :mistakes { result == Grade { ..strict, leeway } }
  }

  // If the usual leeway finds any mistake, a wider one passes only notes in the teacher's order.
  claim if read_with_usual_leeway(model, reply) returns readings {
    if best_reading(readings).verdict() == :mistakes and result.verdict() != :mistakes {
      result.keeps_order(model)
    }
  }

  readings = read_with_usual_leeway(model, reply)
  usual = best_reading(readings)
  if leeway == usual_leeway { return usual }

  // With more leeway other tempos fit too, and one might turn `correct` into `rushed`, or back.
  proof tempo.leeway_only_widens(usual.tempo, usual_leeway, leeway)
  if usual.verdict() != :mistakes { return Grade { ..usual, leeway } }
  grade_with_wider_leeway(model, reply, readings, leeway)
}

// Its marks are true, and one chord has at least a quarter of the tempo.
spec fn is_sound(model: Phrase, reply: Phrase, marked: Grade) -> Bool {
  marks.is_truthful(model, reply, marked) and if model.is_one_chord() { marked.tempo.suits_chord() }
}

// Of two with as few, it takes one that's correct, then the nearer octave, and then the first.
fn best_reading(readings: [Grade]) -> Grade {
  claim readings.has(result)
  claim every reading in readings { marks.is_no_worse(result, reading) }

  readings.min_by(
    reading => (reading.mistake_count(), reading.verdict() != :correct, reading.octaves.abs())
  ) else panic("there are readings")
}

// Its only mistakes are those that the pitches alone show, so no other reading has fewer.
fn is_unbeatable(model: Phrase, reply: Phrase, reading: Grade) -> Bool {
  reading.mistake_count() == pairing.count_unmatched(model, reply, reading.octaves)
}

// Reads a reply with the usual leeway, in each octave that it may be in.
fn read_with_usual_leeway(model: Phrase, reply: Phrase) -> List<Grade> {
  claim every reading in result {
    is_sound(model, reply, reading) and reading.leeway == usual_leeway
  }

  claim every matching: Matching {
    if keeps_overall_tempo(model, reply, matching) {
      every reading in result { reading.verdict() == :correct }
    }
  }

  claim every matching: Matching {
    if keeps_nearest_tempo(model, reply, usual_leeway, matching) {
      any reading in result { reading.verdict() != :mistakes }
    }
  }

  first_reading = read_in_any_order(model, reply)
  if first_reading.verdict() == :correct { return [first_reading] }

  readings = search_octaves(model, reply)
  if best_reading(readings).verdict() == :mistakes
      and read_in_order(model, reply, usual_leeway) is some(steady) {
    return [steady]
  }

  readings
}

fn search_octaves(model: Phrase, reply: Phrase) -> List<Grade> {
  claim every reading in result {
    is_sound(model, reply, reading) and reading.leeway == usual_leeway
  }

  var readings = List<Grade>()
  for octaves in pairing.likeliest_octaves(model, reply) {
    reading = search(model, reply, octaves, usual_leeway)
    if is_unbeatable(model, reply, reading) { return [reading] }
    readings.push(reading)
  }

  readings
}

// Grades a reply that has mistakes in all its `usual` readings, with more leeway.
fn grade_with_wider_leeway(model: Phrase, reply: Phrase, usual: [Grade], leeway: Leeway) -> Grade {
  proved require leeway > 50 and every reading in usual { is_sound(model, reply, reading) }
  claim is_sound(model, reply, result) and result.leeway == leeway
  claim if result.verdict() != :mistakes { result.keeps_order(model) }
  claim every matching: Matching {
    if keeps_nearest_tempo(model, reply, leeway, matching) { result.verdict() != :mistakes }
  }

  steady = read_in_order(model, reply, leeway)
  if steady is some(reading) and reading.verdict() == :correct { return reading }

  best = best_when_eased(model, reply, search_wider_leeways(model, reply, usual, leeway), leeway)
  if steady is some(reading) and best.verdict() == :mistakes { reading } else { best }
}

fn best_when_eased(model: Phrase, reply: Phrase, readings: [Grade], leeway: Leeway) -> Grade {
  proved require leeway > 50 and every reading in readings { is_sound(model, reply, reading) }
  claim is_sound(model, reply, result) and result.leeway == leeway
  claim if result.verdict() != :mistakes { result.keeps_order(model) }
  claim every reading in readings { marks.ease(model, reply, reading, leeway) returns _ }
  claim any reading in readings { result == marks.ease(model, reply, reading, leeway) }
  claim every reading in readings {
    marks.is_no_worse(result, marks.ease(model, reply, reading, leeway))
  }

  best_reading(readings.map(reading => marks.ease(model, reply, reading, leeway)))
}

// Searches again in the octave of the best `usual` reading, at each step up to the leeway. So a
// wider leeway has every reading that a narrower one has, which a single search wouldn't give it.
// The widest comes first, and the usual ones last.
fn search_wider_leeways(
  model: Phrase,
  reply: Phrase,
  usual: [Grade],
  leeway: Leeway,
) -> List<Grade> {
  proved require every reading in usual { is_sound(model, reply, reading) }
  claim every reading in result { is_sound(model, reply, reading) }

  // A tie goes to the lowest octave. The nearest would change when the whole reply is moved.
  best = usual.min_by(reading => (reading.mistake_count(), reading.octaves))
    else panic("there are readings")
  if is_unbeatable(model, reply, best) { return usual }

  step = if model.notes.size + reply.notes.size <= max_notes_for_every_leeway { 1 } else { 10 }
  steps = (leeway - usual_leeway).ceil_div(step)
  found = List.filled_by(steps, i => {
    search(model, reply, best.octaves, usual_leeway + (steps - i) * step)
  })

  // A new reading may have a tempo at which two wrong notes pass for a chord.
  found.filter(reading => reading.added.size >= best.added.size or reading.keeps_order(model))
    + usual
}

// The tempo at which both phrases begin and end together, unless that's too slow for one chord.
fn overall_tempo(model: Phrase, reply: Phrase) -> Tempo {
  last = Point { model: model.span(), reply: reply.span() }
  Tempo.through(Point { model: 0, reply: 0 }, last, model.is_one_chord())
}

// The shift that takes the teacher's lowest note to the pupil's.
fn overall_octaves(model: Phrase, reply: Phrase) -> Int {
  (reply.lowest_pitch() - model.lowest_pitch()) / 12
}

// Supposes that nothing was missed or added, which settles the tempo and the octave.
fn read_in_any_order(model: Phrase, reply: Phrase) -> Grade {
  claim is_sound(model, reply, result)
  claim every matching: Matching {
    if keeps_overall_tempo(model, reply, matching) { result.verdict() == :correct }
  }

  tempo = overall_tempo(model, reply)
  octaves = overall_octaves(model, reply)
  partners = pairing.pair_in_time(model, reply, octaves, tempo, usual_leeway)
  marks.mark(model, reply, Alignment { partners, octaves, tempo, leeway: usual_leeway })
}

// Supposes the same, and returns a grade only if it has no mistakes and keeps the teacher's order.
// It pairs the notes of each pitch in their order, where a search may pair one with its neighbor.
// Notes within half the leeway of any line are within the leeway of the one through both ends.
fn read_in_order(model: Phrase, reply: Phrase, leeway: Leeway) -> Grade? {
  claim if result is some(steady) {
    is_sound(model, reply, steady)
      and steady.leeway == leeway
      and steady.verdict() != :mistakes
      and steady.keeps_order(model)
  }

  claim every matching: Matching {
    if keeps_nearest_tempo(model, reply, leeway, matching) { result is not none }
  }

  tempo = Tempo.nearest(model.span(), reply.span(), model.is_one_chord())
  octaves = overall_octaves(model, reply)
  partners = pairing.pair_in_time(model, reply, octaves, tempo, max_leeway)
  steady = marks.mark(model, reply, Alignment { partners, octaves, tempo, leeway })
  if steady.verdict() == :mistakes or not steady.keeps_order(model) { return none }

  // A chord that's too slow to show a tempo doesn't get the slowest one's wide tolerance.
  is_scattered =
    tempo != overall_tempo(model, reply) and steady.marks.any(mark => mark.error() > leeway)
  if is_scattered { none } else { steady }
}
