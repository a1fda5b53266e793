// Works out which of the pupil's notes echo which of the teacher's, at a given tempo.
import ./chord { pairing_width }
import ./marks
import ./phrase { Leeway, Midi, Phrase, usual_leeway }
import ./tempo { Tempo }

// A pair in time saves two mistakes, a missed note and an added one, and a pair out of time saves
// one. The milliseconds that it's out by only break ties, as among repeated notes.
const saved_mistake = 1 << 30
const max_tie_break = 1 << 20

// A note's pitch and time, both as the pupil should play them or did.
data Onset { pitch: Int, time: Int }

// An onset with its place in its phrase. Notes that follow each other within the pairing width
// make one chord, and chords are numbered in order.
data ChordNote { index: Int, chord: Int, pitch: Int, time: Int }

type Move = pair | skip_wanted | skip_played

// The shifts, in octaves, that give the two phrases the most pitches in common, smallest first.
pub fn likeliest_octaves(model: Phrase, reply: Phrase) -> List<Int> {
  shifts = List.filled_by(21, i => (i - 10, count_unmatched(model, reply, i - 10)))
  fewest = shifts.map(((_, unmatched)) => unmatched).min()
  shifts
    .filter_map(((octaves, unmatched)) => if unmatched == fewest { octaves } else { none })
    .sorted_by(octaves => octaves.abs())
}

// How many notes are missed or added in this octave, however the others are paired.
pub fn count_unmatched(model: Phrase, reply: Phrase, octaves: Int) -> Int {
  var unplayed = [0; 128], pairs = 0
  for note in model.notes { unplayed[note.pitch] += 1 }
  for note in reply.notes {
    pitch = Midi.of(note.pitch - 12 * octaves) else continue
    if unplayed[pitch] > 0 {
      unplayed[pitch] -= 1
      pairs += 1
    }
  }

  model.notes.size + reply.notes.size - 2 * pairs
}

fn wanted_onsets(model: Phrase, octaves: Int, tempo: Tempo) -> List<Onset> {
  List.filled_by(model.notes.size, i => {
    Onset { pitch: model.notes[i].pitch + 12 * octaves, time: tempo.due(model.offset(i)) }
  })
}

fn played_onsets(reply: Phrase) -> List<Onset> {
  List.filled_by(reply.notes.size, j => Onset {
    pitch: reply.notes[j].pitch,
    time: reply.offset(j),
  })
}

fn in_chords(onsets: [Onset], width: Int) -> List<ChordNote> {
  var notes = List<ChordNote>(), chord = 0
  for index, onset in onsets {
    if index > 0 and onset.time - onsets[index - 1].time > width { chord += 1 }
    notes.push(ChordNote { index, chord, pitch: onset.pitch, time: onset.time })
  }

  notes
}

// Returns the index of the pupil's note for each of the teacher's. The leeway says only what a pair
// is worth. If it said which notes may change places too, it would forgive wrong notes in a quick
// run.
pub fn find_partners(
  model: Phrase,
  reply: Phrase,
  octaves: Int,
  tempo: Tempo,
  leeway: Leeway,
) -> List<Int?> {
  claim result.size == model.notes.size

  tolerance = tempo.tolerance(leeway)
  chord_width = tempo.tolerance(pairing_width)
  var wanted = in_chords(wanted_onsets(model, octaves, tempo), chord_width)
  if model.is_one_chord() {
    for edit note in wanted { note.chord = 0 }
  }

  played = in_chords(played_onsets(reply), chord_width)

  // Timing alone is misled by a late note that lands on another of its pitch, and order alone by
  // quick notes that have changed places.
  var by_time = pair_in_time(model, reply, octaves, tempo, usual_leeway)
  var by_order = pair_in_order(wanted, played, tolerance)
  pair_strays(wanted, played, edit by_time)
  pair_strays(wanted, played, edit by_order)
  is_order_better =
    total_gain(wanted, played, by_order, tolerance) > total_gain(wanted, played, by_time, tolerance)
  if is_order_better { by_order } else { by_time }
}

// What a pair is worth, or 0 if the two notes can't be one.
fn gain_of(note: ChordNote, other: ChordNote, tolerance: Int) -> Int {
  if other.pitch != note.pitch { return 0 }
  error = (other.time - note.time).abs()
  (if error <= tolerance { 2 * saved_mistake } else { saved_mistake }) - min(error, max_tie_break)
}

fn total_gain(wanted: [ChordNote], played: [ChordNote], partners: [Int?], tolerance: Int) -> Int {
  var total = 0
  for i, partner in partners {
    if partner is some(j) { total += gain_of(wanted[i], played[j], tolerance) }
  }

  total
}

// The index of the pupil's note for each of the teacher's, and the other way round.
pub spec data Matching { echo: List<Int>, source: List<Int> }

// The pupil played each of the teacher's notes in this octave, and no others. Notes may have
// changed places, unless they have the same pitch.
pub spec fn has_same_notes(model: Phrase, reply: Phrase, octaves: Int, matching: Matching) -> Bool {
  Matching { echo, source } = matching
  size = model.notes.size
  reply.notes.size == size
    and echo.size == size
    and source.size == size
    and (every i in 0..size { 0 <= echo[i] < size and source[echo[i]] == i })
    and (every j in 0..size { 0 <= source[j] < size and echo[source[j]] == j })
    and (every i in 0..size {
      reply.notes[echo[i]].pitch == model.notes[i].pitch + 12 * octaves
    })
    and every i in 0..size, k in 0..i {
      if model.notes[k].pitch == model.notes[i].pitch { echo[k] < echo[i] }
    }
}

// And each was on time.
pub spec fn is_timely(
  model: Phrase,
  reply: Phrase,
  octaves: Int,
  tempo: Tempo,
  leeway: Leeway,
  matching: Matching,
) -> Bool {
  has_same_notes(model, reply, octaves, matching) and every i in 0..model.notes.size {
    marks.echoes(model, i, reply, matching.echo[i], octaves, tempo, leeway)
  }
}

// Pairs only the notes that are on time. Order doesn't matter here, since the notes of a chord are
// never struck in the same order twice.
pub fn pair_in_time(
  model: Phrase,
  reply: Phrase,
  octaves: Int,
  tempo: Tempo,
  leeway: Leeway,
) -> List<Int?> {
  claim result.size == model.notes.size
  claim every matching: Matching {
    if is_timely(model, reply, octaves, tempo, leeway, matching) {
      every i in 0..result.size { result[i] is some(j) and j == matching.echo[i] }
    }
  }

  played = played_onsets(reply)
  var partners = List<Int?>(), is_used = List.filled(played.size, false)
  for i, note in wanted_onsets(model, octaves, tempo) {
    invariant every matching: Matching {
      if is_timely(model, reply, octaves, tempo, leeway, matching) {
        (every k in 0..i { partners[k] is some(j) and j == matching.echo[k] })
          and every j in 0..is_used.size { is_used[j] == (matching.source[j] < i) }
      }
    }

    partner = first_in_time(note, played, is_used, tempo.tolerance(leeway))
    prove every matching: Matching {
      if is_timely(model, reply, octaves, tempo, leeway, matching) {
        partner is some(j) and j == matching.echo[i]
      }
    } by {
      prove is_free_and_near(note, played, is_used, tempo.tolerance(leeway), matching.echo[i])
    }

    if partner is some(j) { is_used[j] = true }
    partners.push(partner)
  }

  partners
}

spec fn is_free_and_near(
  note: Onset,
  played: [Onset],
  is_used: [Bool],
  tolerance: Int,
  j: Int,
) -> Bool {
  0 <= j < played.size
    and j < is_used.size
    and not is_used[j]
    and played[j].pitch == note.pitch
    and (played[j].time - note.time).abs() <= tolerance
}

fn first_in_time(note: Onset, played: [Onset], is_used: [Bool], tolerance: Int) -> Int? {
  proved require every j in 0..played.size, k in 0..j { played[k].time <= played[j].time }
  claim if result is some(j) { is_free_and_near(note, played, is_used, tolerance, j) }
  claim every k in 0..(result else played.size) {
    not is_free_and_near(note, played, is_used, tolerance, k)
  }

  first = played.partition_point(other => other.time < note.time - tolerance)
  prove every j in first..played.size { played[j].time >= note.time - tolerance }
  for j in first..played.size {
    if played[j].time > note.time + tolerance { break }
    if not is_used[j] and played[j].pitch == note.pitch { return j }
  }

  none
}

// Pairs notes, however early or late, where that keeps the melody's order. It's a weighted longest
// common subsequence.
fn pair_in_order(wanted: [ChordNote], played: [ChordNote], tolerance: Int) -> List<Int?> {
  // The order of a chord's notes means nothing, so both phrases are given the same one.
  rows = wanted.sorted_by(note => (note.chord, note.pitch))
  columns = played.sorted_by(note => (note.chord, note.pitch))
  var moves = List<Move>(), best = List.filled(columns.size + 1, 0)
  for note in rows {
    var diagonal = 0
    for j, other in columns {
      gain = gain_of(note, other, tolerance)
      above = best[j + 1]
      best[j + 1] = max(diagonal + gain, max(above, best[j]))
      is_pair = gain > 0 and best[j + 1] == diagonal + gain
      moves.push(
        if is_pair { :pair } else if above >= best[j] { :skip_wanted } else { :skip_played }
      )
      diagonal = above
    }
  }

  var partners: List<Int?> = List.filled(rows.size, none)
  var row = rows.size - 1, column = columns.size - 1
  while row >= 0 and column >= 0 {
    move = moves[row * columns.size + column]
    if move == :pair { partners[rows[row].index] = columns[column].index }
    if move != :skip_played { row -= 1 }
    if move != :skip_wanted { column -= 1 }
  }

  partners
}

// Pairs the notes that are left, each with the nearest that's free. A note may pass the others of
// its own chord, but not those of another.
fn pair_strays(wanted: [ChordNote], played: [ChordNote], edit partners: List<Int?>) {
  // For each of the pupil's notes, the teacher's chord that it echoes.
  var echoed: List<Int?> = List.filled(played.size, none)
  for i, partner in partners {
    if partner is some(j) { echoed[j] = wanted[i].chord }
  }

  for i, note in wanted {
    if partners[i] is not none { continue }
    var first_chord = 0, last_chord = played.size
    for j, other in played {
      chord = echoed[j] else continue
      if chord < note.chord { first_chord = max(first_chord, other.chord) }
      if chord > note.chord { last_chord = min(last_chord, other.chord) }
    }

    strays = played.filter(other => {
      other.pitch == note.pitch
        and echoed[other.index] is none
        and first_chord <= other.chord <= last_chord
    })

    nearest = strays.min_by(other => (other.time - note.time).abs()) else continue
    partners[i] = nearest.index
    echoed[nearest.index] = note.chord
  }
}
