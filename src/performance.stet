// For proofs: all that an instrument really plays, and where its phrases really begin and end.
// Nothing here depends on what reaches the relay, or when.
part uncut

import ./grading { Echo, is_close }
import ./models { Models }
import ./phrase { Entry, Note, Phrase }

// `models` has the teacher's phrase that each note names, if there is one.
pub spec data Performance { notes: List<Note>, models: List<Phrase?> }

// The notes are numbered as they begin, and a pupil hears the teacher's phrases in order.
pub spec fn Performance.is_orderly(self) -> Bool {
  @models.size == @notes.size
    and (every i in 0..@notes.size { @notes[i].number == i })
    and every i in 0..@notes.size, k in 0..i {
      @notes[k].start <= @notes[i].start and @notes[k].answers <= @notes[i].answers
    }
}

// The instrument really sent this.
pub spec fn Performance.has_entry(self, entry: Entry) -> Bool {
  entry is :ordinary(note) and @notes.get(note.number) == note
}

pub spec fn Performance.is_ended_by(self, number: Int, time: Int) -> Bool {
  @notes.get(number) is some(note) and note.start + note.length <= time
}

// When the first `count` notes have all ended.
pub spec fn Performance.silent_from(self, count: Int) -> Int {
  note = @notes.get(count - 1) else return 0
  max(@silent_from(count - 1), note.start + note.length)
}

// At `time` nothing was sounding, and `count` notes had been played.
pub spec fn Performance.was_quiet(self, count: Int, time: Int) -> Bool {
  count <= @notes.size
    and (every i in 0..count { @notes[i].start + @notes[i].length <= time })
    and if @notes.get(count) is some(next) { time <= next.start }
}

// The silence that ends a phrase that begins with note `first`, however little has been played.
pub spec fn Performance.longest_rest(self, first: Int) -> Int {
  claim result >= 2000

  if @models.get(first) is some(some(model)) { max(2000, 5 * model.longest_gap()) } else { 2000 }
}

// The silence that ends the phrase that has the notes `first..end` so far.
pub spec fn Performance.rest(self, first: Int, end: Int) -> Int {
  claim 2000 <= result <= @longest_rest(first)

  is_finished = @models.get(first) is some(some(model))
    and @notes.get(end - 1) is some(last)
    and end - first >= model.notes.size
    and any note in model.notes {
      model.last().start - note.start <= 40 and note.pitch % 12 == last.pitch % 12
    }

  if is_finished { 2000 } else { @longest_rest(first) }
}

// The first note of the phrase that has the last of the first `count` notes.
pub spec fn Performance.phrase_start(self, count: Int) -> Int {
  claim 0 <= result < max(count, 1)

  if count <= 1 { return 0 }
  first = @phrase_start(count - 1)
  if @breaks_before(count - 1, first) { count - 1 } else { first }
}

spec fn Performance.breaks_before(self, next: Int, first: Int) -> Bool {
  note = @notes.get(next) else return true
  has_moved_on = @notes.get(first)?.answers != note.answers and not @is_due_next(first, next)
  note.start >= @silent_from(next) + if has_moved_on { 2000 } else { @rest(first, next) }
}

// By its pitch and the gap before it, note `next` could go on with a slow echo that began at
// `first`.
spec fn Performance.is_due_next(self, first: Int, next: Int) -> Bool {
  @models.get(first) is some(some(model))
    and model.notes.get(next - first) is some(due)
    and model.notes.get(next - first - 1) is some(before_due)
    and @notes.get(next) is some(played)
    and @notes.get(next - 1) is some(before_played)
    and played.start - before_played.start <= 5 * (due.start - before_due.start)
    and any note in model.notes {
      -40 <= note.start - due.start <= 40 and note.pitch % 12 == played.pitch % 12
    }
}

// By `time`, the silence after the first `count` notes is long enough to end their last phrase.
pub spec fn Performance.is_over(self, count: Int, time: Int) -> Bool {
  time >= @silent_from(count) + @rest(@phrase_start(count), count)
}

// No phrase goes on from the first `count` notes into the next.
pub spec fn Performance.breaks_at(self, count: Int) -> Bool {
  count == 0 or @breaks_before(count, @phrase_start(count))
}

// No phrase has more than 512 notes, or goes on for more than an hour.
pub spec fn Performance.is_within_limits(self) -> Bool {
  every i in 0..@notes.size {
    first = @phrase_start(i + 1)
    i - first < 512 and @notes[i].start - @notes[first].start <= 3_600_000
  }
}

// `whole` has exactly the notes of one phrase, from its real first note to its real last.
pub spec fn Performance.has_phrase(self, whole: Phrase) -> Bool {
  first = whole.notes[0].number
  end = first + whole.notes.size
  end <= @notes.size
    and whole.notes == @notes[first..end]
    and @phrase_start(end) == first
    and @breaks_at(end)
}

// The relay has the models that were named from the phrase in progress after `count` notes, up to
// note `end`.
pub spec fn Performance.can_look_up(self, models: Models, count: Int, end: Int) -> Bool {
  every i in @phrase_start(count)..min(end, min(@notes.size, @models.size)) {
    match models.get(@notes[i].answers) {
      some(model) => @models[i] is some(named) and identical(named, model.value)
      none => @models[i] is none
    }
  }
}
