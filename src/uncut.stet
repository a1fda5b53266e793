// The proof that a faithful reply in ordinary notes is one phrase, down to a quarter of the tempo.
part of performance

// The pupil begins a phrase at note `first`, and plays `reply` in answer to `model`.
pub proof fn a_faithful_reply_is_one_phrase(
  real: Performance,
  first: Int,
  model: Phrase,
  reply: Phrase,
  how: Echo,
) {
  require real.is_orderly() and 0 <= first <= real.notes.size - reply.notes.size
  require real.breaks_at(first) and real.notes[first..first + reply.notes.size] == reply.notes
  require every i in first..first + reply.notes.size { real.is_ordinary(i) }
  require real.models[first] is some(named) and identical(named, model)
  require grading.is_faithful(model, reply, how) and how.slow <= 4 * how.fast
  claim real.phrase_start(first + reply.notes.size) == first

  // And two seconds of silence end it, so it's handed on just as it is.
  spec end = first + reply.notes.size
  claim if real.was_quiet(end, real.silent_from(end) + 2000) { real.has_phrase(reply) }
  claim real.is_over(end, real.silent_from(end) + 2000)

  holds_together(real, first, model, reply, how, reply.notes.size)
  keeps_its_place(model, reply, how, reply.notes.size - 1)
}

proof fn holds_together(
  real: Performance,
  first: Int,
  model: Phrase,
  reply: Phrase,
  how: Echo,
  count: Int,
) {
  require real.is_orderly() and 0 <= first <= real.notes.size - reply.notes.size
  require real.breaks_at(first) and real.notes[first..first + reply.notes.size] == reply.notes
  require every i in first..first + reply.notes.size { real.is_ordinary(i) }
  require real.models[first] is some(named) and identical(named, model)
  require grading.is_faithful(model, reply, how) and how.slow <= 4 * how.fast
  require 1 <= count <= reply.notes.size
  claim real.phrase_start(first + count) == first

  if count > 1 {
    holds_together(real, first, model, reply, how, count - 1)
    follows_on(model, reply, how, count - 1)
  }
}

// The pupil's note `j` comes after no longer a gap than the teacher's, slowed down, and has a pitch
// of that note's chord.
proof fn follows_on(model: Phrase, reply: Phrase, how: Echo, j: Int) {
  require grading.is_faithful(model, reply, how) and how.slow <= 4 * how.fast
  require 1 <= j < reply.notes.size
  claim reply.notes[j].start - reply.notes[j - 1].start
    <= 4 * (model.notes[j].start - model.notes[j - 1].start) + 40
  claim is_in_chord(model, reply, how, j)

  keeps_its_place(model, reply, how, j - 1)
  keeps_its_place(model, reply, how, j)
}

spec fn is_in_chord(model: Phrase, reply: Phrase, how: Echo, j: Int) -> Bool {
  how.matching.source.get(j) is some(i)
    and model.notes.get(i) is some(echoed)
    and model.notes.get(j) is some(due)
    and reply.notes.get(j) is some(played)
    and -40 <= echoed.start - due.start <= 40
    and echoed.pitch % 12 == played.pitch % 12
}

// Whichever notes have changed places, the pupil's note `j` comes when the teacher's note `j` is
// due.
proof fn keeps_its_place(model: Phrase, reply: Phrase, how: Echo, j: Int) {
  require grading.is_faithful(model, reply, how) and 0 <= j < reply.notes.size
  claim is_close(
    reply.notes[j].start - how.start,
    model.notes[j].start - model.notes[0].start,
    how.slow,
    how.fast,
  )
  claim is_in_chord(model, reply, how, j)

  one_reaches(how.matching.echo, j)
  one_reaches(how.matching.source, j)
}

// Of the first `j + 1` of some different indexes, one is at least `j`.
proof fn one_reaches(indexes: [Int], j: Int) {
  require 0 <= j < indexes.size and every index in indexes { index >= 0 }
  require every i in 0..indexes.size, k in 0..i { indexes[k] != indexes[i] }
  claim any i in 0..=j { indexes[i] >= j }

  if every i in 0..=j { indexes[i] < j } {
    pigeonhole_in_range(indexes[..j + 1], index => index, 0, j)
  }
}
