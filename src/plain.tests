// Drawn playing, and a slow, plain account of where its phrases end. That's written from NOTES.md,
// sees all the notes at once, and shares no code with the cutter.
import random
import ./music { Tune }
import ./phrase { Entry, Leeway, Note }

pub fn pick(edit rng: random.Rng, choices: [Int]) -> Int { choices[rng.below(choices.size)] }

// When all of these notes have ended.
pub fn end_of(notes: [Note]) -> Int { notes.map(note => note.start + note.length).max() else 0 }

fn could_go_on(reply: [Note], next: Note, model: [Note]) -> Bool {
  if reply.size >= model.size { return false }
  due = model[reply.size].start
  chord = model.filter(note => (note.start - due).abs() <= 40)
  chord.any(note => (next.pitch - note.pitch) % 12 == 0)
    and next.start <= reply[reply.size - 1].start + 5 * (due - model[reply.size - 1].start)
}

// `taught` has the teacher's phrases, from phrase 1.
fn rest_between(reply: [Note], next: Note, taught: [List<Note>]) -> Int {
  model = taught.get(reply[0].answers - 1) else return 2000
  if next.answers > reply[0].answers and not could_go_on(reply, next, model) { return 2000 }
  last_chord = model.filter(note => model[model.size - 1].start - note.start <= 40)
  is_on_last_pitch = last_chord.any(note => (reply[reply.size - 1].pitch - note.pitch) % 12 == 0)
  if reply.size >= model.size and is_on_last_pitch { return 2000 }
  longest_rest(model)
}

fn longest_rest(model: [Note]) -> Int {
  gaps = List.filled_by(model.size - 1, i => model[i + 1].start - model[i].start)
  max(2000, 5 * (gaps.max() else 0))
}

pub fn phrases_in(notes: [Note], taught: [List<Note>] = []) -> List<List<Note>> {
  var phrases = List<List<Note>>()
  for i, note in notes {
    if phrases.last() is some(open)
        and note.start < end_of(notes[..i]) + rest_between(open, note, taught) {
      phrases[phrases.size - 1].push(note)
    } else {
      phrases.push([note])
    }
  }

  phrases
}

// The notes among these entries.
pub fn notes_in(entries: [Entry]) -> List<Note> {
  entries.filter_map(entry => if entry is :ordinary(note) | :marked(note, _) { note } else { none })
}

// An ordinary phrase, or a take with its closing.
pub data Turn { notes: List<Note>, closing: Entry? = none }

// The turns in playing that has no bad take.
pub fn turns_in(entries: [Entry], taught: [List<Note>] = []) -> List<Turn> {
  var turns = List<Turn>()
  for run in entries.split_where(entry => entry is not :ordinary(_)) {
    turns.append(phrases_in(notes_in(run), taught).map(notes => Turn { notes }))
  }

  for start in 0..entries.size {
    notes = notes_in(entries.filter(entry => entry is :marked(_, first) and first == start))
    if not notes.is_empty() {
      turns.push(Turn { notes, closing: entries[start + notes.size] })
    }
  }

  turns.sorted_by(turn => turn.notes[0].number)
}

pub fn Turn.is_scrapped(self) -> Bool { @closing is some(:scrap(_)) }

// The phrases that are passed on.
pub fn heard_in(turns: [Turn]) -> List<List<Note>> {
  turns.filter(turn => not turn.is_scrapped()).map(turn => turn.notes)
}

// Each leeway among these entries, with its number.
pub fn leeways_in(entries: [Entry]) -> List<(Int, Leeway)> {
  entries.filter_map(entry => if entry is :leeway(number, ms) { (Int(number), ms) } else { none })
}

// The leeway for replies to the teacher's phrase that has these notes.
pub fn leeway_for(model: [Note], teacher: [Entry]) -> Leeway {
  leeways_in(teacher[..model[0].number]).last()?.1 else 50
}

// Playing in which the notes numbered in `lost` never come. It's known when each of those ended,
// but not when it began, so one that begins a phrase spoils the one before it too.
pub data Lossy { notes: List<Note>, lost: List<Int>, taught: List<List<Note>> }

// The first note that's spoiled, and the first that was lost.
data Loss { from: Int, gone: Int }

// The phrase that a note named, or those that it might have if it's lost.
fn Lossy.might_name(self, number: Int) -> List<Int> {
  arrived = @notes.filter(note => not @lost.has(note.number))
  first = arrived.last_where(note => note.number <= number)?.answers else 0
  last = arrived.first_where(note => note.number >= number)?.answers else first
  List.filled_by(last - first + 1, i => first + i)
}

fn could_go_on_anywhere(before: Note, next: Note, model: [Note]) -> Bool {
  for i in 1..model.size {
    chord = model.filter(note => (note.start - model[i].start).abs() <= 40)
    if chord.any(note => (next.pitch - note.pitch) % 12 == 0)
        and next.start <= before.start + 5 * (model[i].start - model[i - 1].start) {
      return true
    }
  }

  false
}

fn Lossy.has_gone_on(self, loss: Loss, next: Note) -> Bool {
  before = @notes[next.number - 1]
  answered = @might_name(loss.from)
    + @notes[loss.gone..next.number].flat_map(note => @might_name(note.number))
  next.start >= end_of(@notes[..next.number]) + 2000
    and not @lost.has(before.number)
    and before.answers < next.answers
    and not answered.any(number => {
      @taught.get(number - 1) is some(model) and could_go_on_anywhere(before, next, model)
    })
}

fn Lossy.has_rested(self, loss: Loss, next: Note) -> Bool {
  var rest = 2000
  for i, model in @taught {
    is_heard_since = @might_name(loss.gone)[0] <= i + 1 <= next.answers
    if is_heard_since or @might_name(loss.from).has(i + 1) { rest = max(rest, longest_rest(model)) }
  }

  next.start >= end_of(@notes[..next.number]) + rest
}

// The phrases that get through.
pub fn Lossy.phrases(self) -> List<List<Note>> {
  var kept = List<List<Note>>(), latest: Loss? = none
  for phrase in phrases_in(@notes, @taught) {
    first = phrase[0]
    if latest is some(loss) {
      if @lost.has(first.number) { continue }
      if not @has_gone_on(loss, first) and not @has_rested(loss, first) { continue }
    }

    gone = @lost.filter(number => first.number <= number <= first.number + phrase.size).min()
    latest = gone.map(number => Loss { from: first.number, gone: number })
    if latest is none { kept.push(phrase) }
  }

  kept
}

// Notes on a few pitches, with chords, held notes and rests on either side of those that end a
// phrase. As they go on they name later phrases, up to `latest`, even in the middle of a reply.
pub fn draw_notes(edit rng: random.Rng, count: Int, latest: Int = 0) -> List<Note> {
  var notes = List<Note>(), start = rng.below(100_000), answers = 0
  for number in 0..count {
    if answers < latest and rng.below(4) == 0 { answers = rng.between(answers + 1, latest) }
    length = pick(edit rng, [0, 100, 100, 100, 700, 3000])
    pitch = pick(edit rng, [60, 62, 64, 72])
    notes.push(Note { number, start, length, pitch, velocity: rng.below(128), answers })
    start += pick(edit rng, [0, 40, 41, 300, 300, 900, 1900, 2099, 2100, 4599, 4600, 9600, 30_000])
  }

  notes
}

// The same playing, with some stretches kept or scrapped as takes, and some closings that follow no
// take. There may be leeways between the stretches. What comes after a closing or a leeway is put
// off until the notes before it have ended.
pub fn draw_takes(edit rng: random.Rng, notes: [Note], has_leeways: Bool = false) -> List<Entry> {
  var entries = List<Entry>(), done = 0, delay = 0
  while done < notes.size {
    stretch = notes[done..].first_items(rng.between(1, 5))
    first = entries.size
    is_take = rng.below(3) != 0
    for note in stretch {
      played = Note { ..note, number: entries.size, start: note.start + delay }
      entries.push(if is_take { :marked(played, first) } else { :ordinary(played) })
    }

    done += stretch.size
    for _ in 0..pick(edit rng, if is_take { [1, 1, 1, 2] } else { [0, 0, 0, 1] }) {
      entries.push(if rng.below(3) == 0 { :scrap(entries.size) } else { :keep(entries.size) })
    }

    while has_leeways and rng.below(2) == 0 {
      entries.push(:leeway(entries.size, pick(edit rng, [50, 100, 150])))
    }

    if entries.size > first + stretch.size and notes.get(done) is some(next) {
      delay = max(delay, end_of(notes_in(entries)) - next.start)
    }
  }

  entries
}

pub fn without_takes(notes: [Note]) -> List<Entry> { notes.map(note => :ordinary(note)) }

// From 1 to 12 beats, each a note or a chord, of a quick figure or a slow one.
pub fn draw_chords(edit rng: random.Rng) -> Tune {
  var tune: Tune = [], start = 0
  longest_gap = pick(edit rng, [60, 150, 500, 6000])
  for _ in 0..rng.between(1, pick(edit rng, [3, 12])) {
    for pitch in rng.sample([55, 59, 62, 64, 67, 71], rng.between(1, 4)) {
      tune.push((start, pitch))
      start += pick(edit rng, [0, 0, 3, 10])
    }

    start += rng.between(longest_gap / 2, longest_gap)
  }

  tune
}

// The tune taking `percent` as long, with each note up to 20 ms out. That's enough to change the
// order of a chord's notes.
pub fn draw_echo(edit rng: random.Rng, tune: Tune, percent: Int, octaves: Int) -> Tune {
  var echo: Tune = []
  for (start, pitch) in tune {
    wobble = pick(edit rng, [-19, 20, rng.between(-19, 20)])  // The division may take 1 more.
    echo.push((9000 + start * percent / 100 + wobble, pitch + 12 * octaves))
  }

  rng.shuffle(edit echo)
  echo.sorted_by(((start, _)) => start)
}
