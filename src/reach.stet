// Which notes could go on with a slow reply to any of some phrases, when there's no telling how far
// the reply had got. It keeps no phrase, so it stays small, and holds after they're forgotten.
import ./chord
import ./cutter { max_stretch }
import ./models { Models }
import ./phrase { Count, Midi, Phrase }

// For each pitch of the octave, how long after the note before it such a note could begin.
pub type Reach { gaps: [Int; 12] = [0; 12] }

pub fn Reach.new() -> Reach { Reach {} }

// It's only asked about notes that follow a rest, so it ignores the gaps within a chord.
pub fn Reach.allows(self, pitch: Midi, gap: Int) -> Bool { gap <= @gaps[pitch % 12] }

// Takes in the models from `first` to `last`.
pub fn Reach.add_among(edit self, models: Models, first: Count, last: Count) {
  claim @includes(old self)
  claim every number in first..=last {
    if models.get(number) is some(model) { @covers(model.value) }
  }

  for number in max(first, models.earliest())..min(last, models.latest) + 1 {
    if models.get(number) is some(model) { @add(model.value) }
  }
}

fn Reach.add(edit self, model: Phrase) {
  claim @covers(model) and @includes(old self)

  var chord_start = 0, longest = 0
  for i in 1..model.notes.size {
    // The notes so far are covered, and the two variables describe the chord that's in progress.
    invariant @includes(old self) and @covers_until(model, i)
    invariant every k in 1..i {
      if gap_before(model, k) > 40 and model.notes[i - 1].start - model.notes[k].start <= 40 {
        chord_start == model.notes[k].start and longest == 5 * gap_before(model, k)
      }
    }

    note = model.notes[i]
    gap = note.start - model.notes[i - 1].start
    if gap > chord.swap_width {
      chord_start = note.start
      longest = max_stretch * gap
    }

    if note.start - chord_start <= chord.swap_width {
      @gaps[note.pitch % 12] = max(@gaps[note.pitch % 12], longest)
    }
  }
}

// The rest of this file defines terms for the claims above.

// It allows any note of a chord of `model`, within five times the gap before that chord.
pub spec fn Reach.covers(self, model: Phrase) -> Bool { @covers_until(model, model.notes.size) }

spec fn Reach.covers_until(self, model: Phrase, end: Int) -> Bool {
  every j in 1..min(end, model.notes.size), i in 1..=j {
    if gap_before(model, i) > 40 and model.notes[j].start - model.notes[i].start <= 40 {
      5 * gap_before(model, i) <= @gaps[model.notes[j].pitch % 12]
    }
  }
}

spec fn gap_before(model: Phrase, i: Int) -> Int {
  if 1 <= i < model.notes.size { model.notes[i].start - model.notes[i - 1].start } else { 0 }
}

pub spec fn Reach.includes(self, other: Reach) -> Bool {
  every pitch in 0..12 { other.gaps[pitch] <= @gaps[pitch] }
}
