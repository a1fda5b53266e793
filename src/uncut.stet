// The proof that a faithful reply is one phrase, down to a quarter of the tempo.
part of performance

// The pupil begins a phrase at note `first`, and plays `reply` in answer to `model`.
pub proof fn a_faithful_reply_is_one_phrase(
  real: Performance,
  first: Int,
  model: Phrase,
  reply: Phrase,
  how: Echo,
) {
  require real.is_orderly() and 0 <= first <= real.notes.size - reply.notes.size
  require real.breaks_at(first) and real.notes[first..first + reply.notes.size] == reply.notes
  require real.models[first] is some(named) and identical(named, model)
  require grading.is_faithful(model, reply, how) and how.slow <= 4 * how.fast
  claim real.phrase_start(first + reply.notes.size) == first

  // And two seconds of silence end it, so it's handed on just as it is.
  spec end = first + reply.notes.size
  claim if real.was_quiet(end, real.silent_from(end) + 2000) { real.has_phrase(reply) }
  claim real.is_over(end, real.silent_from(end) + 2000)

  holds_together(real, first, model, reply, how, reply.notes.size)
  ends_on_last_chord(model, reply, how)
}

proof fn ends_on_last_chord(model: Phrase, reply: Phrase, how: Echo) {
  require grading.is_faithful(model, reply, how) and how.slow <= 4 * how.fast

  spec echoed = model.notes[how.matching.source[reply.notes.size - 1]]
  claim model.last().start - echoed.start <= 40 and echoed.pitch % 12 == reply.last().pitch % 12
}

proof fn holds_together(
  real: Performance,
  first: Int,
  model: Phrase,
  reply: Phrase,
  how: Echo,
  count: Int,
) {
  require real.is_orderly() and 0 <= first <= real.notes.size - reply.notes.size
  require real.breaks_at(first) and real.notes[first..first + reply.notes.size] == reply.notes
  require real.models[first] is some(named) and identical(named, model)
  require grading.is_faithful(model, reply, how) and how.slow <= 4 * how.fast
  require 1 <= count <= reply.notes.size
  claim real.phrase_start(first + count) == first

  if count > 1 {
    holds_together(real, first, model, reply, how, count - 1)
    gaps_are_short(model, reply, how, count - 1)
  }
}

// If the gap before the pupil's note `j` were longer, no two neighbors in the model could be echoed
// on its two sides. Then all the notes would be on one side.
proof fn gaps_are_short(model: Phrase, reply: Phrase, how: Echo, j: Int) {
  require grading.is_faithful(model, reply, how) and how.slow <= 4 * how.fast
  require 1 <= j < reply.notes.size
  claim reply.notes[j].start - reply.notes[j - 1].start <= 4 * model.longest_gap() + 40

  if reply.notes[j].start - reply.notes[j - 1].start > 4 * model.longest_gap() + 40 {
    same_side(model, reply, how, j, how.matching.source[j - 1])
    same_side(model, reply, how, j, how.matching.source[j])
  }
}

proof fn same_side(model: Phrase, reply: Phrase, how: Echo, j: Int, i: Int) {
  require grading.is_faithful(model, reply, how) and how.slow <= 4 * how.fast
  require 1 <= j < reply.notes.size and 0 <= i < model.notes.size
  require reply.notes[j].start - reply.notes[j - 1].start > 4 * model.longest_gap() + 40
  claim (how.matching.echo[i] < j) == (how.matching.echo[0] < j)

  if i > 0 {
    same_side(model, reply, how, j, i - 1)
    stay_near(
      reply.notes[how.matching.echo[i - 1]].start - how.start,
      model.offset(i - 1),
      reply.notes[how.matching.echo[i]].start - how.start,
      model.offset(i),
      how.slow,
      how.fast,
    )
  }
}

proof fn stay_near(a: Int, a_due: Int, b: Int, b_due: Int, slow: Int, fast: Int) {
  require 1 <= fast <= slow <= 4 * fast and a_due <= b_due
  require is_close(a, a_due, slow, fast) and is_close(b, b_due, slow, fast)
  claim b_due - a_due - 40 <= b - a <= 4 * (b_due - a_due) + 40
}
