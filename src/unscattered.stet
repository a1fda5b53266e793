// The proof that a scattered chord isn't marked correct, in terms of the notes alone.
part of grading

// The 400 ms are each end's tolerance at a quarter of the tempo.
pub proof fn a_correct_chord_is_not_scattered(model: Phrase, reply: Phrase) {
  spec strum = model.last().start - model.notes[0].start
  claim if strum <= 100 and grade(model, reply) returns marked {
    if marked.verdict() != :mistakes {
      reply.last().start - reply.notes[0].start <= 4 * strum + 400
    }
  }
}
