// The proof that a hurried reply isn't marked correct, in terms of the notes alone.
part of grading

// The 50 ms are the grace that `is_rushed` gives, and each end has the leeway.
pub proof fn a_correct_reply_is_not_hurried(model: Phrase, reply: Phrase, leeway: Leeway) {
  claim if grade(model, reply, leeway) returns marked {
    if marked.verdict() == :correct {
      reply.last().start - reply.notes[0].start
        >= (model.last().start - model.notes[0].start) * 9 / 10 - 50 - 2 * leeway
    }
  }

  if grade(model, reply, leeway) returns marked {
    if marked.verdict() == :correct { spans_agree(model, reply, marked) }
  }
}

proof fn spans_agree(model: Phrase, reply: Phrase, marked: Grade) {
  require marks.is_note_perfect(model, reply, marked) and not marks.is_rushed(model, marked.tempo)
  claim reply.span() >= model.span() * 9 / 10 - 50 - 2 * marked.leeway

  tempo = marked.tempo

  // A slower tempo has a wider tolerance, but it lengthens the phrase by more than that.
  prove reply.span() >= tempo.due(model.span()) - tempo.due(0) - 2 * tempo.tolerance(marked.leeway)
}
