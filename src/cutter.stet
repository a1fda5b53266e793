// Finds where phrases end in one instrument's notes, which it's given in order. It goes only by the
// instrument's clock, so a stall on the link never looks like a rest.
import ./models { Models }
import ./phrase { Fault, Note, Phrase, Time }

// This much silence ends a phrase, unless it's an unfinished reply.
pub const ending_rest = 2000

// A reply at a quarter of the tempo has gaps four times as long. The fifth is for its wobble.
const max_stretch = 5

pub type Ending = whole(Phrase) | spoiled(Fault)

// A lost note may have been part of a slow reply, so the notes after it are spoiled too, until a
// `rest` that would have ended any such reply.
data Doubt { fault: Fault, rest: Int }

pub type Cutter {
  open: Ending? = none,  // what the phrase in progress would be if it ended now
  doubt: Doubt? = none,
  silent_from: Int = 0,   // when all the notes so far had ended, at the latest
  ended_at: Int = 0,      // when the previous phrase was found to be over
  last_answers: Int = 0,  // the model that was named by the latest note to arrive
}

pub fn Cutter.new() -> Cutter { Cutter {} }

// The silence that ends a reply to the model numbered `answers`, however little has been played.
fn longest_rest(models: Models, answers: Int) -> Int {
  model = models.get(answers) else return ending_rest
  max(ending_rest, max_stretch * model.longest_gap())
}

// The same, for a reply to any of the models from `first` to `last`.
fn longest_rest_among(models: Models, first: Int, last: Int) -> Int {
  var longest = ending_rest
  for number in max(first, models.earliest())..min(last, models.latest) + 1 {
    longest = max(longest, longest_rest(models, number))
  }

  longest
}

fn has_reached_end(reply: Phrase, model: Phrase) -> Bool {
  reply.notes.size >= model.notes.size and reply.last().pitch % 12 == model.last().pitch % 12
}

fn rest_that_ends(open: Ending, models: Models) -> Int {
  :whole(reply) = open else return ending_rest
  answers = reply.notes[0].answers
  if models.get(answers) is some(model) and has_reached_end(reply, model.value) {
    ending_rest
  } else {
    longest_rest(models, answers)
  }
}

// Call this when no other note began before `time`. Returns the phrase that ended, if one did.
pub fn Cutter.pass_time(edit self, time: Time, models: Models) -> Ending? {
  end = @silent_from + rest_that_ends(try @open, models)
  if time < end { return none }
  @ended_at = end
  @open.take()
}

fn Cutter.spoil(edit self, fault: Fault, models: Models) {
  var rest = @doubt?.rest else ending_rest
  if @open is some(:whole(reply)) { rest = longest_rest(models, reply.notes[0].answers) }
  @doubt = Doubt { fault, rest }
  @open = :spoiled(fault)
}

// Takes the next note, and returns the phrase that had ended before it, if one had.
pub fn Cutter.add(edit self, note: Note, models: Models) -> Ending? {
  ended = @pass_time(note.start, models)
  if @doubt is some(doubt) {
    // A lost note may have begun a reply to any model that the pupil has heard since the last note.
    heard_from = min(@last_answers, note.answers)
    rest = max(doubt.rest, longest_rest_among(models, heard_from, note.answers))
    @doubt = if note.start < @silent_from + rest { Doubt { ..doubt, rest } } else { none }
  }

  if @place(note) is some(fault) { @spoil(fault, models) }
  @silent_from = max(@silent_from, note.start + note.length)
  @last_answers = note.answers
  ended
}

// Puts the note in the open phrase or begins one with it, or else says what's wrong.
fn Cutter.place(edit self, note: Note) -> Fault? {
  if @doubt is some(doubt) { return doubt.fault }
  if note.start < @ended_at { return :bad_times }
  if edit @open is some(:whole(playing)) { return playing.add(note) }
  @open = :whole(Phrase(note))
  none
}

// Takes the place of `add` for a note that will never come. All that's known of it is that it was
// over by `ended_by`, so it may belong to the phrase before it, the one after it, or both.
pub fn Cutter.lose(edit self, ended_by: Time, models: Models) {
  @spoil(:lost_notes, models)
  @silent_from = max(@silent_from, ended_by)
}

pub fn Cutter.is_in_phrase(self) -> Bool { @open is not none }
