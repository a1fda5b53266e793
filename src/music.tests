// Music for the other tests.
import ./phrase { Entry, Note, Outcome, Phrase }

// Each note is a start and a pitch.
pub type Tune = List<(Int, Int)>

// A bar of 6/8 and a bar of 3/4, as in a son jalisciense.
pub const son: Tune = tune_of("67@0 71@200 74@400 74@600 74@800 71@1000 72@1200 69@1600 66@2000")

pub const short: Tune = tune_of("62@0 64@300 66@600 67@900")

pub const even: Tune = tune_of("60@0 62@400 64@800 65@1200 67@1600 69@2000")

// That tune taking `percent` as long, with its 64 at `start`.
pub fn uneven(start: Int, percent: Int = 100) -> Tune {
  var tune = echo(even, 0, percent)
  tune[2].0 = start
  tune
}

// The longest phrase, whose pitches go from 50 up to 69 again and again.
pub fn scales() -> Tune { List.filled_by(512, i => (200 * i, 50 + i % 20)) }

// A phrase with a three-second note, so that a slow reply to it may have a long rest.
pub fn held_notes(starts: [Int] = [0, 500, 1000, 4100, 4600], answers: Int = 0) -> List<Note> {
  var notes = notes_of(List.filled_by(5, i => (starts[i], [67, 71, 74, 72, 71][i])), 0, answers)
  for i, length in [400, 400, 3000, 400, 2000] { notes[i].length = length }
  notes
}

// Reads notes that are written PITCH@START.
pub fn tune_of(text: Str) -> Tune {
  text.words().map(word => {
    [pitch, start] =
      word.split('@').filter_map(part => part.to_int()) else panic("not a note: {word}")
    (start, pitch)
  })
}

pub fn notes_of(tune: Tune, first_number: Int = 0, answers: Int = 0) -> List<Note> {
  List.filled_by(tune.size, i => {
    (start, pitch) = tune[i]
    Note { number: first_number + i, start, length: 150, pitch, velocity: 90, answers }
  })
}

// The same, but each lasts just 60 ms.
pub fn brief_notes_of(tune: Tune, answers: Int = 0) -> List<Note> {
  notes_of(tune, answers: answers).map(note => Note { ..note, length: 60 })
}

pub fn phrase_of(tune: Tune) -> Phrase { whole_of(notes_of(tune)) }

pub fn whole_of(notes: [Note]) -> Phrase {
  var whole = Phrase(notes[0])
  for note in notes[1..] { expect whole.add(note) is none }
  whole
}

// The same tune from `start`, taking `percent` as long.
pub fn echo(tune: Tune, start: Int, percent: Int = 100, octaves: Int = 0) -> Tune {
  tune.map(((at, pitch)) => (start + at * percent / 100, pitch + 12 * octaves))
}

// A sequence in shorthand, with a word for each number. That's `o` for an ordinary note, a FIRST
// for a take's, `keep`, `scrap`, `leeway`, or `?` for a number that's lost. The notes are `gap`
// apart.
pub fn entries_of(shorthand: Str, gap: Int = 300) -> List<Entry?> {
  words = shorthand.words().list()
  List.filled_by(words.size, number => {
    note = notes_of([(number * gap, 60)], number)[0]
    match words[number] {
      "?" => none
      "o" => :ordinary(note)
      "keep" => :keep(number)
      "scrap" => :scrap(number)
      "leeway" => :leeway(number, 100)
      else => :marked(note, words[number].to_int() else panic("not shorthand: {shorthand}"))
    }
  })
}

// A whole phrase is described by the numbers of its first and last notes.
pub fn describe(outcome: Outcome) -> Text {
  match outcome {
    :whole(whole) => "{whole.notes[0].number}-{whole.last().number}"
    :spoiled(fault) => copy fault.word
    :scrapped => "scrapped"
    :leeway(_) => "leeway"
  }
}
