// Grades a reply against the teacher's phrase, which is its model.
//
// A reading is the Grade that a reply gets for one octave, one tempo and one pairing of its notes.
// Every reading is truthful, so trying another may find a kinder grade, but never a false one.
//
// The first pass has the usual leeway, whatever the teacher has set. A second follows only if that
// finds mistakes and the teacher allows more. Both passes have the same three steps:
// 1. Suppose that no note was missed or added, and stop if that reading is correct. It's cheap, and
//    unlike a search it's sure to find a reply that has no slip. The first pass lets such a reply
//    be in any order, and the second asks for the teacher's, since leeway mustn't excuse an order.
// 2. Search, and take the best reading. The first pass searches each likely octave. The second
//    searches one of those at wider and wider leeways, and eases all the readings so far.
// 3. If the best has mistakes, fall back on the reading in the teacher's order, if that has none. A
//    search can pair a quick repeated note with its neighbor, and so blame a reply that was right.
part easing, faithful, search, steady, unhurried, unscattered

import ./marks { Alignment, Grade }
import ./pairing { Matching }
import ./phrase { Leeway, Phrase, max_leeway, usual_leeway }
import ./tempo { Point, Tempo }

// If two phrases have more notes than this between them, it's too slow to search at every leeway.
// They're then searched only at leeways that are `coarse_leeway_step` apart.
const max_notes_for_every_leeway = 64
const coarse_leeway_step = 10

pub fn grade(model: Phrase, reply: Phrase, leeway: Leeway) -> Grade uses nothing {
  claim marks.is_truthful(model, reply, result) and result.leeway == leeway

  // Nobody is told that they were right when they weren't.
  claim if result.verdict() != :mistakes { marks.is_note_perfect(model, reply, result) }
  claim if result.verdict() == :correct { not marks.is_rushed(model, result.tempo) }
  claim every matching: Matching {
    if keeps_overall_tempo(model, reply, matching) { result.verdict() == :correct }
  }

  claim every matching: Matching {
    if keeps_nearest_tempo(model, reply, leeway, matching) { result.verdict() != :mistakes }
  }

  // One chord is never marked at less than a quarter of the tempo.
  claim if model.last().start - model.notes[0].start <= 100 {
    result.tempo.suits_chord() and result.tempo.percent() >= 25
  }

  // A grade that has no mistakes is the same with any leeway.
  claim if read_with_usual_leeway(model, reply) returns readings {
    strict = best_reading(readings)
    if leeway == 50 or strict.verdict() != :mistakes { result == Grade { ..strict, leeway } }
  }

  // If the usual leeway finds any mistake, a wider one passes only notes in the teacher's order.
  claim if read_with_usual_leeway(model, reply) returns readings {
    if best_reading(readings).verdict() == :mistakes and result.verdict() != :mistakes {
      result.keeps_order(model)
    }
  }

  readings = read_with_usual_leeway(model, reply)
  usual = best_reading(readings)
  if leeway == usual_leeway { return usual }

  // With more leeway other tempos fit too, and one might turn `correct` into `rushed`, or back.
  proof tempo.leeway_only_widens(usual.tempo, usual_leeway, leeway)
  if usual.verdict() != :mistakes { return Grade { ..usual, leeway } }
  grade_with_wider_leeway(model, reply, readings, leeway)
}

// The first pass. It returns a reading for each octave that the reply may be in, since the second
// pass eases them all.
fn read_with_usual_leeway(model: Phrase, reply: Phrase) -> List<Grade> {
  claim every reading in result {
    is_sound(model, reply, reading) and reading.leeway == usual_leeway
  }

  claim every matching: Matching {
    if keeps_overall_tempo(model, reply, matching) {
      every reading in result { reading.verdict() == :correct }
    }
  }

  claim every matching: Matching {
    if keeps_nearest_tempo(model, reply, usual_leeway, matching) {
      any reading in result { reading.verdict() != :mistakes }
    }
  }

  in_any_order = read_in_any_order(model, reply)
  if in_any_order.verdict() == :correct { return [in_any_order] }

  found = search_octaves(model, reply)
  rescued = fall_back(best_reading(found), () => read_in_order(model, reply, usual_leeway))
  if rescued is some(reading) { [reading] } else { found }
}

// The second pass, for a reply that has mistakes in all its `usual` readings.
fn grade_with_wider_leeway(model: Phrase, reply: Phrase, usual: [Grade], leeway: Leeway) -> Grade {
  proved require leeway > 50 and every reading in usual { is_sound(model, reply, reading) }
  claim is_sound(model, reply, result) and result.leeway == leeway
  claim if result.verdict() != :mistakes { result.keeps_order(model) }
  claim every matching: Matching {
    if keeps_nearest_tempo(model, reply, leeway, matching) { result.verdict() != :mistakes }
  }

  in_order = read_in_order(model, reply, leeway)
  if in_order is some(reading) and reading.verdict() == :correct { return reading }

  found = search_wider_leeways(model, reply, usual, leeway)
  best = best_when_eased(model, reply, found, leeway)
  fall_back(best, () => in_order) else best
}

// Step 3. A reading that passed is never replaced, since its tempo was fitted to all the notes, and
// not just to the first and the last.
fn fall_back(best: Grade, in_order: fn() -> Grade?) -> Grade? {
  if best.verdict() == :mistakes { in_order() } else { none }
}

// Pairs each of the teacher's notes with the first of its pitch that's on time with the
// `pairing_leeway`. That supposes that nothing was missed or added, so the lowest notes settle the
// octave.
fn read_note_for_note(
  model: Phrase,
  reply: Phrase,
  tempo: Tempo,
  pairing_leeway: Leeway,
  leeway: Leeway,
) -> Grade {
  octaves = overall_octaves(model, reply)
  partners = pairing.pair_in_time(model, reply, octaves, tempo, pairing_leeway)
  marks.mark(model, reply, Alignment { partners, octaves, tempo, leeway })
}

// Notes that are on time may have changed places, as a chord's do. src/faithful.stet proves that
// this reading of a faithful reply is correct.
fn read_in_any_order(model: Phrase, reply: Phrase) -> Grade {
  claim is_sound(model, reply, result)
  claim every matching: Matching {
    if keeps_overall_tempo(model, reply, matching) { result.verdict() == :correct }
  }

  tempo = overall_tempo(model, reply)
  read_note_for_note(model, reply, tempo, pairing_leeway: usual_leeway, leeway: usual_leeway)
}

// Returns a reading only if it has no mistakes and keeps the teacher's order. src/steady.stet
// proves that there's one for the right notes in order, within half the leeway.
fn read_in_order(model: Phrase, reply: Phrase, leeway: Leeway) -> Grade? {
  claim if result is some(reading) {
    is_sound(model, reply, reading)
      and reading.leeway == leeway
      and reading.verdict() != :mistakes
      and reading.keeps_order(model)
  }

  claim every matching: Matching {
    if keeps_nearest_tempo(model, reply, leeway, matching) { result is not none }
  }

  // The pairs don't depend on the leeway, so a wider one passes whatever a narrower one does.
  tempo = nearest_tempo(model, reply)
  reading = read_note_for_note(model, reply, tempo, pairing_leeway: max_leeway, leeway)
  passes = reading.verdict() != :mistakes and reading.keeps_order(model)
  if passes and not is_scattered_chord(model, reply, reading) { reading } else { none }
}

// A chord that's too slow to show a tempo may still be read at the slowest. But it hasn't earned
// that tempo's stretched tolerance, so each note has to be within the leeway itself.
fn is_scattered_chord(model: Phrase, reply: Phrase, reading: Grade) -> Bool {
  reading.tempo != overall_tempo(model, reply)
    and reading.marks.any(mark => mark.error() > reading.leeway)
}

// The tempo at which both phrases begin and end together, or the teacher's if the ends show none.
fn overall_tempo(model: Phrase, reply: Phrase) -> Tempo {
  last = Point { model: model.span(), reply: reply.span() }
  Tempo.through(Point { model: 0, reply: 0 }, last, model.is_one_chord())
}

// It differs from the overall tempo only for a chord that's too slow, or notes struck all at once.
fn nearest_tempo(model: Phrase, reply: Phrase) -> Tempo {
  Tempo.nearest(model.span(), reply.span(), model.is_one_chord())
}

// The shift that takes the teacher's lowest note to the pupil's.
fn overall_octaves(model: Phrase, reply: Phrase) -> Int {
  (reply.lowest_pitch() - model.lowest_pitch()) / 12
}

fn search_octaves(model: Phrase, reply: Phrase) -> List<Grade> {
  claim every reading in result {
    is_sound(model, reply, reading) and reading.leeway == usual_leeway
  }

  var readings = List<Grade>()
  for octaves in pairing.likeliest_octaves(model, reply) {
    reading = search(model, reply, octaves, usual_leeway)
    if is_unbeatable(model, reply, reading) { return [reading] }
    readings.push(reading)
  }

  readings
}

// Searches one octave again, at each step up to the leeway. So a wider leeway has every reading
// that a narrower one has, which a single search wouldn't give it. The widest comes first, and the
// `usual` ones last.
fn search_wider_leeways(
  model: Phrase,
  reply: Phrase,
  usual: [Grade],
  leeway: Leeway,
) -> List<Grade> {
  proved require every reading in usual { is_sound(model, reply, reading) }
  claim every reading in result { is_sound(model, reply, reading) }

  start = reading_to_search_from(usual)
  if is_unbeatable(model, reply, start) { return usual }

  is_short = model.notes.size + reply.notes.size <= max_notes_for_every_leeway
  step = if is_short { 1 } else { coarse_leeway_step }
  steps = (leeway - usual_leeway).ceil_div(step)
  found = List.filled_by(steps, i => {
    search(model, reply, start.octaves, usual_leeway + (steps - i) * step)
  })

  // A new reading may have a tempo at which two wrong notes pass for a chord.
  found.filter(reading => reading.added.size >= start.added.size or reading.keeps_order(model))
    + usual
}

// Its only mistakes are those that the pitches alone show, so no other reading has fewer.
fn is_unbeatable(model: Phrase, reply: Phrase, reading: Grade) -> Bool {
  reading.mistake_count() == pairing.count_unmatched(model, reply, reading.octaves)
}

// The one to show the players. Of two with as few mistakes, it takes one that's correct, then the
// nearer octave, and then the first.
fn best_reading(readings: [Grade]) -> Grade {
  claim readings.has(result)
  claim every reading in readings { is_no_worse(result, reading) }

  readings.min_by(
    reading => (reading.mistake_count(), reading.verdict() != :correct, reading.octaves.abs())
  ) else panic("there are readings")
}

// Here a tie goes to the lowest octave. The nearest would change when the whole reply is moved, and
// then so would what the search finds, and the count of mistakes.
fn reading_to_search_from(readings: [Grade]) -> Grade {
  readings.min_by(reading => (reading.mistake_count(), reading.octaves))
    else panic("there are readings")
}

// Its marks are true, and one chord has at least a quarter of the tempo.
spec fn is_sound(model: Phrase, reply: Phrase, marked: Grade) -> Bool {
  marks.is_truthful(model, reply, marked) and if model.is_one_chord() { marked.tempo.suits_chord() }
}
