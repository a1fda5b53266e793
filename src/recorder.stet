// Collects one instrument's takes from its entries, which it's given in order. It goes only by
// their numbers, so no silence ends a take.
import ./performance { Performance }
import ./phrase { Count, Entry, Fault, Note, Outcome, Phrase }

// A take is reported as soon as it's spoiled, since a number that's lost may have been its closing.
// The rest of it is then `skipping`.
type State = idle | recording(Phrase) | skipping

pub type Recorder {
  state: State = :idle,
  lost_from: Int = 0,  // No entry from this number on has arrived.
}

pub fn Recorder.new() -> Recorder { Recorder {} }

// Takes the next entry, and returns what it has made of a take, if it has ended one.
pub fn Recorder.add(edit self, entry: Entry) -> Outcome? {
  // What's called whole is exactly a take that was kept.
  claim every real: Performance {
    if (old self).follows(real, entry.number()) and real.has_entry(entry) {
      @follows(real, entry.number() + 1)
        and if result is some(:whole(whole)) { real.has_take(whole) }
    }
  }

  // Nothing that came before a take's first note keeps it from being passed on at its closing.
  claim every real: Performance, first: Int, end: Int {
    if (old self).follows(real, entry.number())
        and real.is_orderly()
        and real.has_entry(entry)
        and real.is_kept_within_limits(first, end)
        and (old self).has_kept_up(first, entry.number()) {
      (if entry.number() < end { @has_kept_up(first, entry.number() + 1) })
        and if entry.number() == end {
          result is some(outcome) and is_phrase_of(outcome, first, end)
        }
    }
  }

  claim if entry is :ordinary(_) and not (old self).is_recording() {
    result is none and not @is_recording()
  }

  ended: Outcome? = match entry {
    :marked(note, first) => @record(note, first)
    :ordinary(_) => @break_off(:bad_take, :idle)
    :keep(_) => if replace(edit @state, :idle) is :recording(kept) { :whole(kept) } else { none }
    :scrap(_) => if replace(edit @state, :idle) is :idle { none } else { :scrapped }
    :leeway(_, _) => if @is_recording() { @break_off(:bad_take, :skipping) } else { none }
  }

  @lost_from = entry.number() + 1
  ended
}

fn Recorder.record(edit self, note: Note, first: Count) -> Outcome? {
  if first == note.number { return @break_off(:bad_take, :recording(Phrase(note))) }
  if edit @state is :recording(playing) {
    fault = if first == playing.notes[0].number { try playing.add(note) } else { Fault.bad_take }
    return @break_off(fault, :skipping)
  }

  // If the take's earlier notes were all lost, that loss is what gets reported.
  is_bad = @state is :idle and first < @lost_from
  @state = :skipping
  if is_bad { :spoiled(:bad_take) } else { none }
}

// Takes the place of `add` for an entry that will never come.
pub fn Recorder.lose(edit self) -> Outcome? {
  claim not @is_recording()
  claim result == if (old self).is_recording() { :spoiled(:lost_notes) } else { none }

  if @is_recording() { @break_off(:lost_notes, :skipping) } else { none }
}

// Goes on to `next`, and drops the take that was being recorded, if there was one.
fn Recorder.break_off(edit self, fault: Fault, take next: State) -> Outcome? {
  if replace(edit @state, next) is :recording(_) { :spoiled(fault) } else { none }
}

pub fn Recorder.is_recording(self) -> Bool { @state is :recording(_) }

// The rest of this file defines terms for the claims above.

// What's true of a recorder that has been given, or told that it has lost, the first `count`
// entries.
pub spec fn Recorder.follows(self, real: Performance, count: Int) -> Bool {
  if @state is :recording(playing) {
    first = playing.notes[0].number
    real.is_take(first, count) and playing.notes == real.notes[first..count]
  }
}

// It has all of the take from `first` that there is among the first `count` entries.
pub spec fn Recorder.has_kept_up(self, first: Int, count: Int) -> Bool {
  count <= first or (@state is :recording(playing) and playing.notes[0].number == first)
}

pub spec fn is_phrase_of(outcome: Outcome, first: Int, end: Int) -> Bool {
  outcome is :whole(whole) and whole.notes[0].number == first and whole.notes.size == end - first
}
