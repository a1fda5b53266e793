// Notes and whole phrases. All times here are milliseconds on the clock of the instrument that
// played them, so nothing that the network does can change one.
import ./chord

pub const max_notes = 512
pub const max_span = 3_600_000  // from a phrase's first note to its last

pub type Count = Int where 0 <= it <= 1 << 48
pub type Time = Int where 0 <= it <= 1 << 48
pub type Offset = Int where 0 <= it <= max_span
pub type Length = Int where 0 <= it <= 600_000
pub type Midi = Int where 0 <= it <= 127

// How many milliseconds a note may be out by at the teacher's tempo, and still be on time.
pub type Leeway = Int where 50 <= it <= 150
pub const usual_leeway: Leeway = 50
pub const max_leeway: Leeway = 150

// No note can end later than this.
pub const latest_end = (1 << 48) + 600_000

pub data Note {
  number: Count,  // how many entries came before this one
  start: Time,
  length: Length,
  pitch: Midi,
  velocity: Midi,
  answers: Count = 0,  // the teacher's phrase that a pupil last heard, or 0
}

// What an instrument numbers, all in one sequence. `keep` and `scrap` are a take's closings.
pub type Entry =
  | ordinary(Note)
  | marked(Note, first: Count)
  | keep(Count)
  | scrap(Count)
  | leeway(Count, Leeway)

pub fn Entry.number(self) -> Count {
  match self {
    :ordinary(note) | :marked(note, _) => note.number
    :keep(number) | :scrap(number) | :leeway(number, _) => number
  }
}

// Why some notes don't make a Phrase.
pub table Fault | word: Str {
  lost_notes    | "lost-notes"
  bad_times     | "bad-times"
  too_long      | "too-long"
  bad_take      | "bad-take"
}

// What an instrument's entries come to. A lesson is handed these in the order that they were
// played.
pub type Outcome = whole(Phrase) | spoiled(Fault) | scrapped | leeway(Leeway)

// Only a Phrase can be delivered or graded.
pub type Phrase { pub readonly notes: List<Note> }
  claim 1 <= @notes.size <= max_notes
  // No note is missing between the first and the last, and none is there twice.
  claim every i in 0..@notes.size { @notes[i].number == @notes[0].number + i }
  claim every i in 0..@notes.size, j in i..@notes.size { @notes[i].start <= @notes[j].start }
  claim @notes[@notes.size - 1].start - @notes[0].start <= max_span

pub fn Phrase.new(first: Note) -> Phrase {
  claim result.notes == [first]

  Phrase { notes: [first] }
}

pub fn Phrase.last(self) -> Note { @notes[@notes.size - 1] }

// Adds the next note, or says why it can't follow the others.
pub fn Phrase.add(edit self, note: Note) -> Fault? {
  claim @notes == if result is none { old @notes + [note] } else { old @notes }

  if note.number != @last().number + 1 { return :lost_notes }
  if note.start < @last().start { return :bad_times }
  if @notes.size == max_notes or note.start - @notes[0].start > max_span { return :too_long }
  @notes.push(note)
  none
}

// How long after the first note the one at `index` began.
pub fn Phrase.offset(self, index: Int) -> Offset {
  require 0 <= index < @notes.size

  @notes[index].start - @notes[0].start
}

pub fn Phrase.span(self) -> Offset { @offset(@notes.size - 1) }

pub fn Phrase.is_one_chord(self) -> Bool { @span() <= chord.strum_width }

pub fn Phrase.longest_gap(self) -> Int {
  claim 0 <= result <= max_span
  claim every i in 1..@notes.size { @notes[i].start - @notes[i - 1].start <= result }
  claim result == 0 or any i in 1..@notes.size { @notes[i].start - @notes[i - 1].start == result }

  var longest = 0
  for i in 1..@notes.size { longest = max(longest, @offset(i) - @offset(i - 1)) }
  longest
}

pub fn Phrase.lowest_pitch(self) -> Int {
  claim every note in @notes { result <= note.pitch }
  claim any note in @notes { result == note.pitch }

  @notes.min_by(note => note.pitch)?.pitch else panic("a phrase has notes")
}
