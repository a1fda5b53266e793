// Finds where phrases end in one instrument's ordinary notes, which it's given in order. It goes
// only by the instrument's clock, so a stall on the link never looks like a rest.
import ./chord
import ./models { Models }
import ./performance { Performance }
import ./phrase { Count, Entry, Fault, Note, Phrase, Time }
import ./reach { Reach }

// This much silence ends a phrase, unless it's an unfinished reply.
pub const ending_rest = 2000

// A reply at a quarter of the tempo has gaps four times as long. The fifth is for its wobble.
pub const max_stretch = 5

// A run of ordinary notes, from one rest to the next.
pub type Passage = whole(Phrase) | spoiled(Fault)

// A lost note may have been part of a slow reply, so the notes after it are spoiled too, until a
// `rest` that would have ended any such reply, or the pupil goes on to a later phrase with a note
// that's out of `reach` of them all.
data Doubt { fault: Fault, rest: Int, reach: Reach }

pub type Cutter {
  open: Passage? = none,  // what the phrase in progress would be if it ended now
  doubt: Doubt? = none,
  silent_from: Int = 0,      // when all the notes so far had ended, at the latest
  ended_at: Int = 0,         // when the previous phrase was found to be over
  last_answers: Count = 0,   // the model that was named by the latest note to arrive
  last_start: Time? = none,  // when the latest note began, unless it was lost
}

pub fn Cutter.new() -> Cutter { Cutter {} }

// The silence that ends a reply to the model numbered `answers`, however little has been played.
fn longest_rest(models: Models, answers: Count) -> Int {
  model = models.get(answers) else return ending_rest
  max(ending_rest, max_stretch * model.longest_gap())
}

// The same, for a reply to any of the models from `first` to `last`.
fn longest_rest_among(models: Models, first: Count, last: Count) -> Int {
  claim every number in first..=last { longest_rest(models, number) <= result }
  claim result >= ending_rest

  var longest = ending_rest
  for number in max(first, models.earliest())..min(last, models.latest) + 1 {
    longest = max(longest, longest_rest(models, number))
  }

  longest
}

fn has_reached_end(reply: Phrase, model: Phrase) -> Bool {
  reply.notes.size >= model.notes.size and model.notes.any(note => {
    note.start >= model.last().start - chord.swap_width
      and note.pitch % 12 == reply.last().pitch % 12
  })
}

// Whether `note` has the pitch of the model's next note or chord, and comes soon enough to echo it.
fn could_continue(reply: Phrase, note: Note, model: Phrase) -> Bool {
  due = model.notes.get(reply.notes.size) else return false
  gap = due.start - model.notes[reply.notes.size - 1].start
  note.start - reply.last().start <= max_stretch * gap and model.notes.any(other => {
    (other.start - due.start).abs() <= chord.swap_width and other.pitch % 12 == note.pitch % 12
  })
}

fn rest_that_ends(open: Passage, models: Models) -> Int {
  :whole(reply) = open else return ending_rest
  answers = reply.notes[0].answers
  if models.get(answers) is some(model) and has_reached_end(reply, model.value) {
    ending_rest
  } else {
    longest_rest(models, answers)
  }
}

// Call this when no other note began before `time`. Returns the phrase that ended, if one did.
pub fn Cutter.pass_time(edit self, time: Time, models: Models) -> Passage? {
  // A phrase that's called whole has really ended, and lacks no note.
  claim every real: Performance, count: Int {
    if (old self).follows(real, count)
        and real.can_look_up(models, count, count)
        and (if real.notes.get(count) is some(next) { time <= next.start }) {
      @follows(real, count) and if result is some(:whole(whole)) { real.has_phrase(whole) }
    }
  }

  // If all is clear, the phrase is handed on as soon as its rest is over.
  claim if (old self).is_clear() { @is_clear() }
  claim every real: Performance, count: Int {
    if (old self).follows(real, count) and (old self).is_clear() {
      hands_on(result, count - (old self).held(), count - @held())
        and if real.can_look_up(models, count, count) and real.is_over(count, time) { @held() == 0 }
    }
  }

  // In doubt, the usual rest ends what's spoiled.
  claim if (old @open) is some(:spoiled(_)) and time >= @silent_from + ending_rest { @open is none }

  end = try @rest_ends_at(models)
  if time < end { return none }
  @ended_at = end
  @open.take()
}

// When the phrase in progress will be over, if no other note begins.
pub fn Cutter.rest_ends_at(self, models: Models) -> Int? {
  @silent_from + rest_that_ends(try @open, models)
}

fn Cutter.spoil(edit self, fault: Fault, models: Models) {
  var rest = @doubt?.rest else ending_rest, reach = @doubt?.reach else Reach()
  if @open is some(:whole(reply)) {
    answers = reply.notes[0].answers
    rest = longest_rest(models, answers)
    reach.add_among(models, answers, answers)
  }

  @doubt = Doubt { fault, rest, reach }
  @open = :spoiled(fault)
}

// Takes the next note, and returns the phrase that had ended before it, if one had.
pub fn Cutter.add(edit self, note: Note, models: Models) -> Passage? {
  claim every real: Performance {
    if (old self).follows(real, note.number)
        and real.can_look_up(models, note.number, note.number + 1)
        and real.has_entry(:ordinary(note)) {
      @follows(real, note.number + 1)
        and (if result is some(:whole(whole)) { real.has_phrase(whole) })
        and if (old self).is_clear() and real.is_plain() {
          @is_clear()
            and hands_on(result, note.number - (old self).held(), note.number + 1 - @held())
        }
    }
  }

  ended = @pass_time(note.start, models) else @move_on(note, models)
  @review_doubt(note, models)
  if @place(note) is some(fault) { @spoil(fault, models) }
  @widen_doubt(note, models)
  @silent_from = max(@silent_from, note.start + note.length)
  @last_answers = note.answers
  @last_start = note.start
  ended
}

// Ends an unfinished reply after the usual rest, if the pupil has gone on to another phrase. Having
// heard one isn't enough to show that, since it may arrive in the middle of a slow reply.
fn Cutter.move_on(edit self, note: Note, models: Models) -> Passage? {
  some(:whole(reply)) = @open else return none
  answers = reply.notes[0].answers
  end = @silent_from + ending_rest
  if note.answers == answers or note.start < end { return none }
  if models.get(answers) is some(model) and could_continue(reply, note, model.value) { return none }
  @ended_at = end
  @open.take()
}

// Ends the doubt if any reply that's in doubt would have ended before `note`.
fn Cutter.review_doubt(edit self, note: Note, models: Models) {
  claim identical(self, Cutter { ..old self, doubt: @doubt })
  claim if (old @doubt) is none { @doubt is none }
  claim if (old @doubt) is not none and @doubt is none { note.start >= @silent_from + ending_rest }
  claim every real: Performance {
    if (old self).follows(real, note.number)
        and real.can_look_up(models, note.number, note.number + 1)
        and real.has_entry(:ordinary(note))
        and (old @doubt) is not none {
      match @doubt {
        some(doubt) => doubt.rest >= real.longest_rest(real.phrase_start(note.number))
        none => real.breaks_at(note.number)
      }
    }
  }

  doubt = @doubt else return
  if @has_gone_on(note, doubt) {
    @doubt = none
    return
  }

  // A lost note may have begun a reply to any model that the pupil has heard since the last note.
  heard_from = min(@last_answers, note.answers)
  rest = max(doubt.rest, longest_rest_among(models, heard_from, note.answers))
  @doubt = if note.start < @silent_from + rest { Doubt { ..doubt, rest } } else { none }
}

// As in `move_on`, but for spoiled notes, where it isn't known which note was due.
fn Cutter.has_gone_on(self, note: Note, doubt: Doubt) -> Bool {
  last_start = @last_start else return false
  note.start >= @silent_from + ending_rest
    and @last_answers < note.answers
    and not doubt.reach.allows(note.pitch, note.start - last_start)
}

// A spoiled note might have answered the model that it names, and lost ones just before it any that
// the pupil has heard since the last to arrive.
fn Cutter.widen_doubt(edit self, note: Note, models: Models) {
  edit doubt = @doubt else return
  heard_from = if @last_start is none { min(@last_answers, note.answers) } else { note.answers }
  doubt.reach.add_among(models, heard_from, note.answers)
}

// Puts the note in the open phrase or begins one with it, or else says what's wrong.
fn Cutter.place(edit self, note: Note) -> Fault? {
  if @doubt is some(doubt) { return doubt.fault }
  if note.start < @ended_at { return :bad_times }
  if edit @open is some(:whole(playing)) { return playing.add(note) }
  @open = :whole(Phrase(note))
  none
}

// Takes the place of `add` for a note that will never come. All that's known of it is that it was
// over by `ended_by`, so it may belong to the phrase before it, the one after it, or both.
pub fn Cutter.lose(edit self, ended_by: Int, models: Models) {
  claim every real: Performance, count: Int {
    if (old self).follows(real, count)
        and real.can_look_up(models, count, count)
        and real.notes.get(count) is some(lost)
        and lost.start + lost.length <= ended_by {
      @follows(real, count + 1)
    }
  }

  @spoil(:lost_notes, models)
  @silent_from = max(@silent_from, ended_by)
  @last_start = none
}

// Takes the place of `add` for a take's note, a closing or a leeway, which no ordinary phrase goes
// on past. Returns the phrase that was in progress.
pub fn Cutter.cut(edit self, entry: Entry) -> Passage? {
  claim result == old @open and @is_clear() and @held() == 0
  claim every real: Performance {
    if (old self).follows(real, entry.number())
        and real.has_entry(entry)
        and entry is not :ordinary(_) {
      @follows(real, entry.number() + 1)
        and if result is some(:whole(whole)) { real.has_phrase(whole) }
    }
  }

  if entry is :marked(note, _) { @last_answers = note.answers }
  @last_start = none
  @doubt = none
  @silent_from = 0  // After a loss it's only a bound, which may be later than the notes to come.
  @open.take()
}

// The latest loss has been reported already. What follows it is still in doubt.
pub fn Cutter.dismiss_loss(edit self) {
  claim every real: Performance, count: Int {
    if (old self).follows(real, count) { @follows(real, count) }
  }

  if @doubt is not none { @open = none }
}

pub fn Cutter.is_in_phrase(self) -> Bool { @open is not none }

// The rest of this file defines terms for the claims above.

// What's true of a cutter that has been given, or told that it has lost, the first `count`
// entries.
pub spec fn Cutter.follows(self, real: Performance, count: Int) -> Bool {
  first = real.phrase_start(count)
  real.is_orderly()
    and 0 <= count <= real.notes.size
    and (every i in count..real.notes.size {
      @last_answers <= real.notes[i].answers and @ended_at <= real.notes[i].start
    })
    and (if @last_start is some(start) {
      real.notes.get(count - 1) is some(last)
        and last.start == start
        and last.answers == @last_answers
    })
    and match @doubt {
      // The doubt covers the real phrase, or will at the next note, if its first was lost.
      some(doubt) => count > 0
        and @open is none | some(:spoiled(_))
        and @silent_from >= real.silent_from(count)
        and (doubt.rest >= real.longest_rest(first) or @last_answers <= real.notes[first].answers)
        and (doubt.covers(real, first)
          or (@last_start is none and @last_answers <= real.notes[first].answers))
      none => @is_exact(real, count)
    }
}

spec fn Doubt.covers(self, real: Performance, first: Int) -> Bool {
  if real.models.get(first) is some(some(model)) { @reach.covers(model) }
}

spec fn Cutter.is_exact(self, real: Performance, count: Int) -> Bool {
  @silent_from == real.silent_from(count) and match @open {
    some(:whole(open)) => 0 < count <= real.notes.size
      and open.notes == real.notes[real.phrase_start(count)..count]
      and every i in real.phrase_start(count)..count { real.is_ordinary(i) }
    some(:spoiled(_)) => false
    none => real.breaks_at(count)
  }
}

// Nothing that it has been given is spoiled, or in doubt.
pub spec fn Cutter.is_clear(self) -> Bool { @doubt is none and @open is none | some(:whole(_)) }

// How many notes it's keeping for the phrase in progress.
pub spec fn Cutter.held(self) -> Int {
  if @open is some(:whole(open)) { open.notes.size } else { 0 }
}

// `ended` has the notes `first..end`, or is none if there are none.
spec fn hands_on(ended: Passage?, first: Int, end: Int) -> Bool {
  passage = ended else return first == end
  passage is :whole(whole) and whole.notes[0].number == first and whole.notes.size == end - first
}
