// Searches for a reading of a reply that may have missed or added notes, in one octave and with one
// leeway.
part of grading

// How many notes near each end of the model are tried as the one that a reply begins or ends on.
const max_end_candidates = 4

// Pairing needs a tempo and a tempo needs pairs, so this starts from guesses and refines each. One
// missed or added note leaves the two phrases in step either before it or after it, but
// several may not. Of two readings with as few mistakes, it returns the closer fit.
fn search(model: Phrase, reply: Phrase, octaves: Int, leeway: Leeway) -> Grade {
  claim is_sound(model, reply, result) and result.leeway == leeway

  var guesses: List<Tempo> = [
    fit_tempo(model, reply, in_step(model, reply, 0), leeway),
    fit_tempo(model, reply, in_step(model, reply, reply.notes.size - model.notes.size), leeway),
    overall_tempo(model, reply),
  ]
  if tempo_by_ends(model, reply, octaves) is some(guess) { guesses.push_unique(guess) }

  readings = guesses.map(guess => {
    guessed = pairing.find_partners(model, reply, octaves, guess, leeway)
    tempo = fit_tempo(model, reply, guessed, leeway)
    partners = pairing.find_partners(model, reply, octaves, tempo, leeway)
    marks.mark(model, reply, Alignment { partners, octaves, tempo, leeway })
  })

  readings.min_by(reading => (reading.mistake_count(), reading.total_error()))
    else panic("there are guesses")
}

// Pairs the teacher's note i with the pupil's note i + shift, whatever their pitches.
fn in_step(model: Phrase, reply: Phrase, shift: Int) -> List<Int?> {
  List.filled_by(model.notes.size, i => {
    if 0 <= i + shift < reply.notes.size { i + shift } else { none }
  })
}

fn fit_tempo(model: Phrase, reply: Phrase, partners: [Int?], leeway: Leeway) -> Tempo {
  claim if model.is_one_chord() { result.suits_chord() }

  var points = List<Point>()
  for i, partner in partners {
    if partner is some(j) {
      points.push(Point { model: model.offset(i), reply: reply.offset(j) })
    }
  }

  Tempo.fit(points, leeway, model.is_one_chord()) else overall_tempo(model, reply)
}

// Takes the pupil's first and last notes for any of their pitch near the ends of the model, and
// returns the tempo that then puts the most notes in time.
fn tempo_by_ends(model: Phrase, reply: Phrase, octaves: Int) -> Tempo? {
  firsts = points_for(model, reply, 0, octaves)
  lasts = points_for(model, reply, reply.notes.size - 1, octaves)
  var tempos = List<Tempo>()
  for first in firsts.first_items(max_end_candidates) {
    for last in lasts.last_items(max_end_candidates) {
      tempos.push(Tempo.through(first, last, model.is_one_chord()))
    }
  }

  tempos.max_by(tempo => {
    pairing.pair_in_time(model, reply, octaves, tempo, usual_leeway)
      .count(partner => partner is not none)
  })
}

// The pupil's note `j`, against each of the teacher's that has its pitch.
fn points_for(model: Phrase, reply: Phrase, j: Int, octaves: Int) -> List<Point> {
  var points = List<Point>()
  for i, note in model.notes {
    if note.pitch + 12 * octaves == reply.notes[j].pitch {
      points.push(Point { model: model.offset(i), reply: reply.offset(j) })
    }
  }

  points
}
