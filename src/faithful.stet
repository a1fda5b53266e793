// The proof that a faithful reply is marked correct.
part of grading

spec fn keeps_overall_tempo(model: Phrase, reply: Phrase, matching: Matching) -> Bool {
  tempo = overall_tempo(model, reply)
  pairing.is_timely(model, reply, overall_octaves(model, reply), tempo, usual_leeway, matching)
    and not marks.is_rushed(model, tempo)
}

// Whether `played` is within 20 ms of `due * slow / fast`.
pub spec fn is_close(played: Int, due: Int, slow: Int, fast: Int) -> Bool {
  -20 * fast <= played * fast - due * slow <= 20 * fast
}

// The pupil plays the teacher's notes from any `start`, in any octave, taking `slow / fast` times
// as long.
pub spec data Echo { matching: Matching, octaves: Int, start: Int, slow: Int, fast: Int }

// Each note may be 20 ms out, so those of a chord may change places.
pub spec fn is_faithful(model: Phrase, reply: Phrase, how: Echo) -> Bool {
  1 <= how.fast <= how.slow
    and pairing.has_same_notes(model, reply, how.octaves, how.matching)
    and every i in 0..model.notes.size {
      is_close(
        reply.notes[how.matching.echo[i]].start - how.start,
        model.notes[i].start - model.notes[0].start,
        how.slow,
        how.fast,
      )
    }
}

pub proof fn a_faithful_reply_is_correct(model: Phrase, reply: Phrase, how: Echo, leeway: Leeway) {
  require is_faithful(model, reply, how)

  // Only one chord has a slowest tempo.
  require if model.last().start - model.notes[0].start <= 100 { how.slow <= 4 * how.fast }
  claim if grade(model, reply, leeway) returns marked { marked.verdict() == :correct }

  Echo { matching, octaves, start, slow, fast } = how

  // The reply begins and ends on time, whichever of a chord's notes does that.
  lead = reply.notes[0].start - start
  prove is_close(lead, 0, slow, fast)
  prove is_close(lead + reply.span(), model.span(), slow, fast)

  tempo = overall_tempo(model, reply)
  prove every i in 0..model.notes.size {
    marks.echoes(model, i, reply, matching.echo[i], octaves, tempo, usual_leeway)
  } by {
    near_overall_tempo(
      lead,
      Point { model: model.offset(i), reply: reply.offset(matching.echo[i]) },
      Point { model: model.span(), reply: reply.span() },
      slow,
      fast,
      model.is_one_chord(),
    )
  }

  not_shorter(lead, model.span(), reply.span(), slow, fast)

  // So `grade` accepts its first reading, and the search plays no part.
  prove keeps_overall_tempo(model, reply, matching)
}

proof fn not_shorter(lead: Int, model: Int, reply: Int, slow: Int, fast: Int) {
  require 1 <= fast <= slow and model >= 0
  require is_close(lead, 0, slow, fast) and is_close(lead + reply, model, slow, fast)
  claim reply >= model - 40
  claim if model == 0 { reply <= 40 }
}

// A note is within 20 ms of the true line, and so is the line through the first and last notes.
// Where a chord's line is too slow, a quarter of the tempo is within 40 ms of that.
proof fn near_overall_tempo(
  lead: Int,
  note: Point,
  last: Point,
  slow: Int,
  fast: Int,
  is_one_chord: Bool,
) {
  require if is_one_chord { slow <= 4 * fast }
  require 1 <= fast <= slow and note.model <= last.model and note.reply <= last.reply
  require is_close(lead, 0, slow, fast)
  require is_close(lead + note.reply, note.model, slow, fast)
  require is_close(lead + last.reply, last.model, slow, fast)

  spec tempo = Tempo.through(Point { model: 0, reply: 0 }, last, is_one_chord)
  claim tempo.lateness(note).abs() <= tempo.tolerance(usual_leeway)

  near_line(lead, note.model, note.reply, last.model, last.reply, slow, fast)
  if is_one_chord and last.reply > 4 * last.model > 0 {
    near_quarter_tempo(note.model, last.model, last.reply)
    prove tempo.due(note.model) == 4 * note.model and tempo.tolerance(usual_leeway) == 200
  }
}

proof fn near_quarter_tempo(model: Int, model_span: Int, reply_span: Int) {
  require 0 <= model <= model_span and 0 < 4 * model_span < reply_span <= 4 * model_span + 40
  claim 0 <= (model * reply_span).floor_div(model_span) - 4 * model <= 40
}

proof fn near_line(
  lead: Int,
  model: Int,
  reply: Int,
  model_span: Int,
  reply_span: Int,
  slow: Int,
  fast: Int,
) {
  require 1 <= fast <= slow and 0 <= model <= model_span and 0 <= reply <= reply_span
  require is_close(lead, 0, slow, fast)
  require is_close(lead + reply, model, slow, fast)
  require is_close(lead + reply_span, model_span, slow, fast)
  claim if model_span > 0 {
    (reply - (model * reply_span).floor_div(model_span)).abs() <= 41
  }

  error = reply * model_span - model * reply_span
  prove -40 * model_span * fast <= error * fast <= 40 * model_span * fast
}
