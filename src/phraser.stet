// Makes phrases of one instrument's entries, which it's given in order. The cutter finds those of
// ordinary notes, and the recorder the takes.
import ./cutter { Cutter, Passage }
import ./models { Models }
import ./performance { Performance }
import ./phrase { Entry, Outcome, Phrase, Time }
import ./recorder { Recorder }

// An ordinary phrase that a closing has followed. No note can join it, but a closing that follows
// no take brings no line, so it waits for the next note or the end of its rest.
data Resting { phrase: Phrase, until: Int }

pub type Phraser {
  cutter: Cutter = Cutter(),
  recorder: Recorder = Recorder(),
  resting: Resting? = none,
}

pub fn Phraser.new() -> Phraser { Phraser {} }

// Takes the next entry, and returns the outcomes that it settles, in the order of their playing.
pub fn Phraser.add(edit self, entry: Entry, models: Models) -> List<Outcome> {
  spec number = entry.number()
  claim every real: Performance {
    if (old self).follows(real, number)
        and real.can_look_up(models, number, number + 1)
        and real.has_entry(entry) {
      @follows(real, number + 1)
        and are_real(result, real)
        and if (old self).is_clear() and real.is_plain() {
          @is_clear() and hands_on(result, number - (old self).held(), number + 1 - @held())
        }
    }
  }

  claim every real: Performance, first: Int, end: Int {
    if (old self).follows(real, number)
        and real.has_entry(entry)
        and real.is_kept_within_limits(first, end)
        and (old self).has_kept_up(first, number) {
      (if number < end { @has_kept_up(first, number + 1) })
        and if number == end { includes(result, first, end) }
    }
  }

  recorded = listed(@recorder.add(entry))
  match entry {
    :ordinary(note) => @end_rest() + recorded + outcomes_of(@cutter.add(note, models))
    :marked(_, _) => @end_rest() + outcomes_of(@cutter.cut(entry)) + recorded
    :keep(_) | :scrap(_) => outcomes_of(@close(entry, models)) + recorded
    :leeway(_, leeway) =>
      @end_rest() + outcomes_of(@cutter.cut(entry)) + recorded + [:leeway(leeway)]
  }
}

// Returns the ordinary phrase that a closing follows if it's spoiled, since it may be a lost take.
fn Phraser.close(edit self, closing: Entry, models: Models) -> Passage? {
  until = @cutter.rest_ends_at(models)
  ended = @cutter.cut(closing)
  if ended is some(:whole(phrase)) and until is some(time) {
    @resting = Resting { phrase, until: time }
    return none
  }

  ended
}

fn Phraser.end_rest(edit self) -> List<Outcome> {
  resting = @resting.take() else return []
  [:whole(resting.phrase)]
}

// Call this when no other note began before `time`.
pub fn Phraser.pass_time(edit self, time: Time, models: Models) -> List<Outcome> {
  claim identical(@recorder, old @recorder)
  claim every real: Performance, count: Int {
    if (old self).follows(real, count)
        and real.can_look_up(models, count, count)
        and real.was_quiet(count, time) {
      @follows(real, count)
        and are_real(result, real)
        and if (old self).is_clear() {
          @is_clear()
            and hands_on(result, count - (old self).held(), count - @held())
            and if real.is_over(count, time) { @held() == 0 }
        }
    }
  }

  rested = if @resting is some(resting) and time >= resting.until { @end_rest() } else { [] }
  rested + outcomes_of(@cutter.pass_time(time, models))
}

// Takes the place of `add` for an entry that will never come. If it was a note, it was over by
// `ended_by`. Even in a take it may have been an ordinary one, so the cutter is always told.
pub fn Phraser.lose(edit self, ended_by: Int, models: Models) -> List<Outcome> {
  claim every real: Performance, count: Int {
    if (old self).follows(real, count)
        and real.can_look_up(models, count, count)
        and real.is_ended_by(count, ended_by) {
      @follows(real, count + 1) and are_real(result, real)
    }
  }

  @cutter.lose(ended_by, models)
  dropped = @recorder.lose()
  if dropped is not none { @cutter.dismiss_loss() }
  @end_rest() + listed(dropped)
}

pub fn Phraser.is_in_phrase(self) -> Bool {
  @cutter.is_in_phrase() or @recorder.is_recording() or @resting is not none
}

fn listed(take ended: Outcome?) -> List<Outcome> {
  outcome = ended else return []
  [outcome]
}

fn outcomes_of(take ended: Passage?) -> List<Outcome> {
  match take ended {
    some(:whole(phrase)) => [:whole(phrase)]
    some(:spoiled(fault)) => [:spoiled(fault)]
    none => []
  }
}

// The rest of this file defines terms for the claims above.

pub spec fn Phraser.follows(self, real: Performance, count: Int) -> Bool {
  @cutter.follows(real, count)
    and @recorder.follows(real, count)
    and if @resting is some(resting) { real.has_phrase(resting.phrase) }
}

// Nothing that it has been given is spoiled or in doubt, and the cutter has all that it holds.
pub spec fn Phraser.is_clear(self) -> Bool {
  @cutter.is_clear() and not @recorder.is_recording() and @resting is none
}

// How many notes it's keeping for an ordinary phrase in progress.
pub spec fn Phraser.held(self) -> Int { @cutter.held() }

pub spec fn are_real(outcomes: [Outcome], real: Performance) -> Bool {
  every outcome in outcomes {
    match outcome {
      :whole(whole) => real.has_whole(whole)
      :leeway(ms) => real.has_leeway(ms)
      :spoiled(_) | :scrapped => true
    }
  }
}

// `outcomes` is one phrase with the notes `first..end`, or is empty if there are none.
spec fn hands_on(outcomes: [Outcome], first: Int, end: Int) -> Bool {
  outcome = outcomes.first() else return first == end
  outcomes.size == 1 and recorder.is_phrase_of(outcome, first, end)
}

pub spec fn Phraser.has_kept_up(self, first: Int, count: Int) -> Bool {
  @recorder.has_kept_up(first, count)
}

// One of `outcomes` is a whole phrase with the notes `first..end`.
pub spec fn includes(outcomes: [Outcome], first: Int, end: Int) -> Bool {
  any outcome in outcomes { recorder.is_phrase_of(outcome, first, end) }
}
