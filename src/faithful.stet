// The proof that a faithful reply is marked correct.
part of grading

spec fn keeps_overall_tempo(model: Phrase, reply: Phrase) -> Bool {
  tempo = overall_tempo(model, reply)
  octaves = (reply.notes[0].pitch - model.notes[0].pitch) / 12
  model.notes.size == reply.notes.size
    and not marks.is_rushed(model, tempo)
    and every i in 0..model.notes.size { marks.echoes(model, i, reply, i, octaves, tempo) }
}

// Whether `played` is within 20 ms of `due * slow / fast`.
spec fn is_close(played: Int, due: Int, slow: Int, fast: Int) -> Bool {
  -20 * fast <= played * fast - due * slow <= 20 * fast
}

// The pupil plays the teacher's notes from any `start`, in any octave, taking `slow / fast` times
// as long, and each note may be 20 ms out.
pub proof fn a_faithful_reply_is_correct(
  model: Phrase,
  reply: Phrase,
  octaves: Int,
  start: Int,
  slow: Int,
  fast: Int,
) {
  require 1 <= fast <= slow
  require reply.notes.size == model.notes.size
  require every i in 0..model.notes.size {
    reply.notes[i].pitch == model.notes[i].pitch + 12 * octaves
      and is_close(
        reply.notes[i].start - start,
        model.notes[i].start - model.notes[0].start,
        slow,
        fast,
      )
  }

  claim grade(model, reply).verdict() == :correct

  lead = reply.notes[0].start - start
  tempo = overall_tempo(model, reply)
  prove every i in 0..model.notes.size {
    (reply.offset(i) - tempo.due(model.offset(i))).abs() <= 41
  } by {
    near_overall_tempo(
      lead,
      model.offset(i),
      reply.offset(i),
      model.span(),
      reply.span(),
      slow,
      fast,
    )
  }

  not_shorter(lead, model.span(), reply.span(), slow, fast)

  // So `grade` accepts its first reading, and the search plays no part.
  prove keeps_overall_tempo(model, reply)
}

proof fn not_shorter(lead: Int, model: Int, reply: Int, slow: Int, fast: Int) {
  require 1 <= fast <= slow and model >= 0
  require is_close(lead, 0, slow, fast) and is_close(lead + reply, model, slow, fast)
  claim reply >= model - 40
  claim if model == 0 { reply <= 40 }
}

// A note is within 20 ms of the true line, and so is the line through the first and last notes.
proof fn near_overall_tempo(
  lead: Int,
  model: Int,
  reply: Int,
  model_span: Int,
  reply_span: Int,
  slow: Int,
  fast: Int,
) {
  require 1 <= fast <= slow and 0 <= model <= model_span and 0 <= reply <= reply_span
  require is_close(lead, 0, slow, fast)
  require is_close(lead + reply, model, slow, fast)
  require is_close(lead + reply_span, model_span, slow, fast)
  claim if model_span > 0 {
    (reply - (model * reply_span).floor_div(model_span)).abs() <= 41
  }

  error = reply * model_span - model * reply_span
  prove -40 * model_span * fast <= error * fast <= 40 * model_span * fast
}
