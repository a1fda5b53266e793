// For proofs: all that an instrument really plays, and where its phrases really begin and end.
// Nothing here depends on what reaches the relay, or when.
part uncut

import ./grading { Echo, is_close }
import ./models { Models }
import ./phrase { Entry, Note, Phrase }

pub spec type Kind = ordinary | marked(first: Int) | keep | scrap | leeway(ms: Int)

// Each list has an item for every number. `models` has the teacher's phrase that each note names,
// if there is one. In `notes`, a closing or a leeway stands as a note of no length, at the time
// that it was sent.
pub spec data Performance { notes: List<Note>, kinds: List<Kind>, models: List<Phrase?> }

// The notes are numbered as they begin, and a pupil hears the teacher's phrases in order.
pub spec fn Performance.is_orderly(self) -> Bool {
  @models.size == @notes.size
    and (every i in 0..@notes.size { @notes[i].number == i })
    and every i in 0..@notes.size, k in 0..i {
      @notes[k].start <= @notes[i].start and @notes[k].answers <= @notes[i].answers
    }
}

// The instrument really sent this.
pub spec fn Performance.has_entry(self, entry: Entry) -> Bool {
  match entry {
    :ordinary(note) => @notes.get(note.number) == note and @is_ordinary(note.number)
    :marked(note, first) => @notes.get(note.number) == note and @is_marked(note.number, first)
    :keep(number) => number < @notes.size and @kinds.get(number) is some(:keep)
    :scrap(number) => number < @notes.size and @kinds.get(number) is some(:scrap)
    :leeway(number, sent) =>
      number < @notes.size and @kinds.get(number) is some(:leeway(ms)) and ms == sent
  }
}

pub spec fn Performance.is_ordinary(self, number: Int) -> Bool {
  @kinds.get(number) is some(:ordinary)
}

pub spec fn Performance.is_marked(self, number: Int, first: Int) -> Bool {
  @kinds.get(number) is some(:marked(given)) and given == first
}

pub spec fn Performance.has_leeway(self, leeway: Int) -> Bool {
  any kind in @kinds { kind is :leeway(ms) and ms == leeway }
}

pub spec fn Performance.is_ended_by(self, number: Int, time: Int) -> Bool {
  @notes.get(number) is some(note) and note.start + note.length <= time
}

// When the first `count` notes have all ended, of those since the last take, closing or leeway.
pub spec fn Performance.silent_from(self, count: Int) -> Int {
  note = @notes.get(count - 1) else return 0
  if not @is_ordinary(count - 1) { return 0 }
  max(@silent_from(count - 1), note.start + note.length)
}

// At `time` nothing was sounding, and `count` entries had been sent.
pub spec fn Performance.was_quiet(self, count: Int, time: Int) -> Bool {
  count <= @notes.size
    and (every i in 0..count { @notes[i].start + @notes[i].length <= time })
    and if @notes.get(count) is some(next) { time <= next.start }
}

// The silence that ends a phrase that begins with note `first`, however little has been played.
pub spec fn Performance.longest_rest(self, first: Int) -> Int {
  claim result >= 2000

  if @models.get(first) is some(some(model)) { max(2000, 5 * model.longest_gap()) } else { 2000 }
}

// The silence that ends the phrase that has the notes `first..end` so far.
pub spec fn Performance.rest(self, first: Int, end: Int) -> Int {
  claim 2000 <= result <= @longest_rest(first)

  is_finished = @models.get(first) is some(some(model))
    and @notes.get(end - 1) is some(last)
    and end - first >= model.notes.size
    and any note in model.notes {
      model.last().start - note.start <= 40 and note.pitch % 12 == last.pitch % 12
    }

  if is_finished { 2000 } else { @longest_rest(first) }
}

// The first note of the ordinary phrase that has the last of the first `count` notes. Here, and in
// `breaks_at`, a take's note, a closing or a leeway stands alone.
pub spec fn Performance.phrase_start(self, count: Int) -> Int {
  claim 0 <= result < max(count, 1)

  if count <= 1 { return 0 }
  first = @phrase_start(count - 1)
  if @breaks_before(count - 1, first) { count - 1 } else { first }
}

spec fn Performance.breaks_before(self, next: Int, first: Int) -> Bool {
  note = @notes.get(next) else return true
  if not @is_ordinary(next - 1) or not @is_ordinary(next) { return true }
  has_moved_on = @notes.get(first)?.answers != note.answers and not @is_due_next(first, next)
  note.start >= @silent_from(next) + if has_moved_on { 2000 } else { @rest(first, next) }
}

// By its pitch and the gap before it, note `next` could go on with a slow echo that began at
// `first`.
spec fn Performance.is_due_next(self, first: Int, next: Int) -> Bool {
  @models.get(first) is some(some(model))
    and model.notes.get(next - first) is some(due)
    and model.notes.get(next - first - 1) is some(before_due)
    and @notes.get(next) is some(played)
    and @notes.get(next - 1) is some(before_played)
    and played.start - before_played.start <= 5 * (due.start - before_due.start)
    and any note in model.notes {
      -40 <= note.start - due.start <= 40 and note.pitch % 12 == played.pitch % 12
    }
}

// By `time`, the silence after the first `count` notes is long enough to end their last phrase.
pub spec fn Performance.is_over(self, count: Int, time: Int) -> Bool {
  time >= @silent_from(count) + @rest(@phrase_start(count), count)
}

// No phrase goes on from the first `count` notes into the next.
pub spec fn Performance.breaks_at(self, count: Int) -> Bool {
  count == 0 or @breaks_before(count, @phrase_start(count))
}

// There are only ordinary notes, and no phrase has more than 512 or goes on for more than an hour.
pub spec fn Performance.is_plain(self) -> Bool {
  every i in 0..@notes.size {
    first = @phrase_start(i + 1)
    @is_ordinary(i) and i - first < 512 and @notes[i].start - @notes[first].start <= 3_600_000
  }
}

// `whole` has exactly the notes of one ordinary phrase, from its real first note to its real last.
pub spec fn Performance.has_phrase(self, whole: Phrase) -> Bool {
  first = whole.notes[0].number
  end = first + whole.notes.size
  end <= @notes.size
    and whole.notes == @notes[first..end]
    and (every i in first..end { @is_ordinary(i) })
    and @phrase_start(end) == first
    and @breaks_at(end)
}

// The notes `first..end` are marked as one take, or as much of it as there is so far.
pub spec fn Performance.is_take(self, first: Int, end: Int) -> Bool {
  0 <= first < end <= @notes.size and every i in first..end { @is_marked(i, first) }
}

pub spec fn Performance.is_kept(self, first: Int, end: Int) -> Bool {
  @is_take(first, end) and @kinds.get(end) is some(:keep)
}

// The take was kept, and has at most 512 notes, which begin within an hour.
pub spec fn Performance.is_kept_within_limits(self, first: Int, end: Int) -> Bool {
  @is_kept(first, end)
    and end - first <= 512
    and @notes[end - 1].start - @notes[first].start <= 3_600_000
}

// `whole` has exactly the notes of a take that was kept.
pub spec fn Performance.has_take(self, whole: Phrase) -> Bool {
  first = whole.notes[0].number
  end = first + whole.notes.size
  @is_kept(first, end) and whole.notes == @notes[first..end]
}

pub spec fn Performance.has_whole(self, whole: Phrase) -> Bool {
  @has_phrase(whole) or @has_take(whole)
}

// A phrase that has any note of a closed take has just that take's notes, and it wasn't scrapped.
pub proof fn a_take_is_heard_whole_or_not_at_all(
  real: Performance,
  whole: Phrase,
  first: Int,
  end: Int,
) {
  require real.is_take(first, end) and real.kinds.get(end) is some(:keep | :scrap)
  require real.has_whole(whole) and any note in whole.notes { first <= note.number < end }
  claim whole.notes == real.notes[first..end] and real.kinds[end] is not :scrap
}

// The relay has the models that were named from the phrase in progress after `count` notes, up to
// note `end`.
pub spec fn Performance.can_look_up(self, models: Models, count: Int, end: Int) -> Bool {
  every i in @phrase_start(count)..min(end, min(@notes.size, @models.size)) {
    match models.get(@notes[i].answers) {
      some(model) => @models[i] is some(named) and identical(named, model.value)
      none => @models[i] is none
    }
  }
}
