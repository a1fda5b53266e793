// Makes phrases of one instrument's entries, which it's given in order. The cutter finds those of
// ordinary notes, and the recorder the takes.
import ./cutter { Cutter, Ending }
import ./models { Models }
import ./performance { Performance }
import ./phrase { Entry, Phrase, Time }
import ./recorder { Recorder }

// An ordinary phrase that a closing has followed. No note can join it, but a closing that follows
// no take brings no line, so it waits for the next note or the end of its rest.
data Resting { phrase: Phrase, until: Int }

pub type Phraser {
  cutter: Cutter = Cutter(),
  recorder: Recorder = Recorder(),
  resting: Resting? = none,
}

pub fn Phraser.new() -> Phraser { Phraser {} }

// Takes the next entry, and returns the phrases that it ends, in the order that they were played.
pub fn Phraser.add(edit self, entry: Entry, models: Models) -> List<Ending> {
  recorded = listed(@recorder.add(entry))
  match entry {
    :ordinary(note) => @end_rest() + recorded + listed(@cutter.add(note, models))
    :marked(_, _) => @end_rest() + listed(@cutter.cut(entry)) + recorded
    :keep(_) | :scrap(_) => listed(@close(entry, models)) + recorded
  }
}

// Returns the ordinary phrase that a closing follows if it's spoiled, since it may be a lost take.
fn Phraser.close(edit self, closing: Entry, models: Models) -> Ending? {
  until = @cutter.rest_ends_at(models)
  ended = @cutter.cut(closing)
  if ended is some(:whole(phrase)) and until is some(time) {
    @resting = Resting { phrase, until: time }
    return none
  }

  ended
}

fn Phraser.end_rest(edit self) -> List<Ending> {
  resting = @resting.take() else return []
  [:whole(resting.phrase)]
}

// Call this when no other note began before `time`.
pub fn Phraser.pass_time(edit self, time: Time, models: Models) -> List<Ending> {
  rested = if @resting is some(resting) and time >= resting.until { @end_rest() } else { [] }
  rested + listed(@cutter.pass_time(time, models))
}

// Takes the place of `add` for an entry that will never come. If it was a note, it was over by
// `ended_by`. Even in a take it may have been an ordinary one, so the cutter is always told.
pub fn Phraser.lose(edit self, ended_by: Int, models: Models) -> List<Ending> {
  @cutter.lose(ended_by, models)
  dropped = @recorder.lose()
  if dropped is not none { @cutter.dismiss_loss() }
  @end_rest() + listed(dropped)
}

pub fn Phraser.is_in_phrase(self) -> Bool {
  @cutter.is_in_phrase() or @recorder.is_recording() or @resting is not none
}

fn listed(take ended: Ending?) -> List<Ending> {
  ending = ended else return []
  [ending]
}

// The rest of this file defines terms for claims.

pub spec fn Phraser.follows(self, real: Performance, count: Int) -> Bool {
  @cutter.follows(real, count)
}

// Nothing that it has been given is spoiled, or in doubt.
pub spec fn Phraser.is_clear(self) -> Bool { @cutter.is_clear() }

// How many notes it's keeping for an ordinary phrase in progress.
pub spec fn Phraser.held(self) -> Int { @cutter.held() }
