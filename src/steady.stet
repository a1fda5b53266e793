// The proof that the right notes in the right order, within half the leeway, have no mistakes.
part of grading

spec fn is_in_order(matching: Matching) -> Bool {
  every i in 0..matching.echo.size { matching.echo[i] == i }
}

spec fn keeps_nearest_tempo(
  model: Phrase,
  reply: Phrase,
  leeway: Leeway,
  matching: Matching,
) -> Bool {
  tempo = nearest_tempo(model, reply)
  pairing.has_same_notes(model, reply, overall_octaves(model, reply), matching)
    and is_in_order(matching)
    and every i in 0..model.notes.size {
      (reply.offset(i) - tempo.due(model.offset(i))).abs() <= leeway
    }
}

// Whether `played` is less than half the leeway from `due * slow / fast`.
spec fn is_within_half(played: Int, due: Int, slow: Int, fast: Int, leeway: Int) -> Bool {
  -leeway * fast < 2 * (played * fast - due * slow) < leeway * fast
}

// The tempo may be faster than the teacher's too.
pub proof fn a_steady_reply_has_no_mistakes(
  model: Phrase,
  reply: Phrase,
  how: Echo,
  leeway: Leeway,
) {
  require pairing.has_same_notes(model, reply, how.octaves, how.matching)
    and is_in_order(how.matching)
  require how.slow >= 1 and how.fast >= 1
  require every i in 0..model.notes.size {
    is_within_half(
      reply.notes[i].start - how.start,
      model.notes[i].start - model.notes[0].start,
      how.slow,
      how.fast,
      leeway,
    )
  }

  // Only one chord has a slowest tempo.
  require if model.last().start - model.notes[0].start <= 100 { how.slow <= 4 * how.fast }
  claim if grade(model, reply, leeway) returns marked { marked.verdict() != :mistakes }

  tempo = nearest_tempo(model, reply)
  prove every i in 0..model.notes.size {
    (reply.offset(i) - tempo.due(model.offset(i))).abs() <= leeway
  } by {
    near_nearest_tempo(
      reply.notes[0].start - how.start,
      Point { model: model.offset(i), reply: reply.offset(i) },
      Point { model: model.span(), reply: reply.span() },
      how.slow,
      how.fast,
      leeway,
      model.is_one_chord(),
    )
  }

  // So `read_in_order` passes it, whatever the search finds.
  prove keeps_nearest_tempo(model, reply, leeway, how.matching)
}

proof fn near_nearest_tempo(
  lead: Int,
  note: Point,
  last: Point,
  slow: Int,
  fast: Int,
  leeway: Leeway,
  is_one_chord: Bool,
) {
  require slow >= 1 and fast >= 1 and if is_one_chord { slow <= 4 * fast }
  require note.model <= last.model and note.reply <= last.reply
  require is_within_half(lead, 0, slow, fast, leeway)
  require is_within_half(lead + note.reply, note.model, slow, fast, leeway)
  require is_within_half(lead + last.reply, last.model, slow, fast, leeway)

  spec tempo = Tempo.nearest(last.model, last.reply, is_one_chord)
  claim tempo.lateness(note).abs() <= leeway

  near_ends(lead, note.model, note.reply, last.model, last.reply, slow, fast, leeway)
  if is_one_chord and last.reply > 4 * last.model > 0 {
    prove tempo.due(note.model) == 4 * note.model
    prove (note.reply - 4 * note.model) * fast < leeway * fast
  }
}

// The note is less than the leeway from the line through the first and the last.
proof fn near_ends(
  lead: Int,
  model: Int,
  reply: Int,
  model_span: Int,
  reply_span: Int,
  slow: Int,
  fast: Int,
  leeway: Int,
) {
  require fast >= 1 and 0 <= model <= model_span
  require is_within_half(lead, 0, slow, fast, leeway)
  require is_within_half(lead + reply, model, slow, fast, leeway)
  require is_within_half(lead + reply_span, model_span, slow, fast, leeway)
  claim if model_span > 0 {
    -leeway * model_span < reply * model_span - model * reply_span < leeway * model_span
  }

  claim if model_span == 0 { -leeway < reply < leeway }
}
