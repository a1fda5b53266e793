// The proof that a scattered chord isn't marked correct, in terms of the notes alone.
part of grading

// The 400 ms are each end's tolerance at a quarter of the tempo.
pub proof fn a_correct_chord_is_not_scattered(model: Phrase, reply: Phrase, leeway: Leeway) {
  spec strum = model.last().start - model.notes[0].start
  claim if strum <= 100 and grade(model, reply, leeway) returns marked {
    if marked.verdict() != :mistakes {
      reply.last().start - reply.notes[0].start <= 4 * strum + 400
    }
  }

  if strum <= 100 and grade(model, reply, leeway) returns marked {
    if marked.verdict() != :mistakes { keeps_together(model, reply, marked) }
  }
}

proof fn keeps_together(model: Phrase, reply: Phrase, marked: Grade) {
  require marks.is_truthful(model, reply, marked) and marked.verdict() != :mistakes
  require marked.tempo.suits_chord()
  claim reply.span() <= 4 * model.span() + 400

  // The reply's first and last notes each echo some note of the chord.
  tempo = marked.tempo
  prove marked.added.count_of(0) == 0 and marked.added.count_of(reply.notes.size - 1) == 0
  prove every i in 0..model.notes.size {
    tempo.due(0) <= tempo.due(model.offset(i)) <= tempo.due(0) + 4 * model.span()
  }
}
