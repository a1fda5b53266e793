// Works out which of the pupil's notes echo which of the teacher's, at a given tempo.
import ./marks
import ./phrase { Phrase }
import ./tempo { Tempo }

// A pair in time saves two mistakes, a missed note and an added one, and a pair out of time saves
// one. The milliseconds that it's out by only break ties, as among repeated notes.
const saved_mistake = 1 << 30
const max_tie_break = 1 << 20

// A note's pitch and time, both as the pupil should play them or did.
data Onset { pitch: Int, time: Int }

// An onset with its place in its phrase. Notes that follow each other within the tolerance make one
// chord, and chords are numbered in order.
data ChordNote { index: Int, chord: Int, pitch: Int, time: Int }

type Move = pair | skip_wanted | skip_played

// The shift, in octaves, that gives the two phrases the most pitches in common. A tie goes to the
// smallest.
pub fn likeliest_octaves(model: Phrase, reply: Phrase) -> Int {
  wanted = pitch_counts(model)
  played = pitch_counts(reply)
  shifts = List.filled_by(21, i => i - 10)
  shifts.max_by(octaves => {
    var shared = 0
    for pitch, count in wanted {
      shared += min(count, played.get(pitch + 12 * octaves) else 0)
    }

    (shared, -octaves.abs())
  }) else panic("there are shifts")
}

fn pitch_counts(phrase: Phrase) -> Map<Int, Int> {
  var counts = Map<Int, Int>()
  for note in phrase.notes { counts.increment(note.pitch) }
  counts
}

fn wanted_onsets(model: Phrase, octaves: Int, tempo: Tempo) -> List<Onset> {
  List.filled_by(model.notes.size, i => {
    Onset { pitch: model.notes[i].pitch + 12 * octaves, time: tempo.due(model.offset(i)) }
  })
}

fn played_onsets(reply: Phrase) -> List<Onset> {
  List.filled_by(reply.notes.size, j => Onset {
    pitch: reply.notes[j].pitch,
    time: reply.offset(j),
  })
}

fn in_chords(onsets: [Onset], tolerance: Int) -> List<ChordNote> {
  var notes = List<ChordNote>(), chord = 0
  for index, onset in onsets {
    if index > 0 and onset.time - onsets[index - 1].time > tolerance { chord += 1 }
    notes.push(ChordNote { index, chord, pitch: onset.pitch, time: onset.time })
  }

  notes
}

// Returns the index of the pupil's note for each of the teacher's.
pub fn find_partners(model: Phrase, reply: Phrase, octaves: Int, tempo: Tempo) -> List<Int?> {
  claim result.size == model.notes.size

  wanted = in_chords(wanted_onsets(model, octaves, tempo), tempo.tolerance())
  played = in_chords(played_onsets(reply), tempo.tolerance())
  var partners = pair_in_time(model, reply, octaves, tempo)
  pair_in_order(by_pitch_within_chords(wanted), by_pitch_within_chords(played), edit partners)
  pair_strays(wanted, played, edit partners)
  partners
}

// The index of the pupil's note for each of the teacher's, and the other way round.
pub spec data Matching { echo: List<Int>, source: List<Int> }

// The pupil played each of the teacher's notes in this octave, and no others. Notes may have
// changed places, unless they have the same pitch.
pub spec fn has_same_notes(model: Phrase, reply: Phrase, octaves: Int, matching: Matching) -> Bool {
  Matching { echo, source } = matching
  size = model.notes.size
  reply.notes.size == size
    and echo.size == size
    and source.size == size
    and (every i in 0..size { 0 <= echo[i] < size and source[echo[i]] == i })
    and (every j in 0..size { 0 <= source[j] < size and echo[source[j]] == j })
    and (every i in 0..size {
      reply.notes[echo[i]].pitch == model.notes[i].pitch + 12 * octaves
    })
    and every i in 0..size, k in 0..i {
      if model.notes[k].pitch == model.notes[i].pitch { echo[k] < echo[i] }
    }
}

// And each was on time.
pub spec fn is_timely(
  model: Phrase,
  reply: Phrase,
  octaves: Int,
  tempo: Tempo,
  matching: Matching,
) -> Bool {
  has_same_notes(model, reply, octaves, matching) and every i in 0..model.notes.size {
    marks.echoes(model, i, reply, matching.echo[i], octaves, tempo)
  }
}

// Pairs only the notes that are on time. Order doesn't matter here, since the notes of a chord are
// never struck in the same order twice.
pub fn pair_in_time(model: Phrase, reply: Phrase, octaves: Int, tempo: Tempo) -> List<Int?> {
  claim result.size == model.notes.size
  claim every matching: Matching {
    if is_timely(model, reply, octaves, tempo, matching) {
      every i in 0..result.size { result[i] is some(j) and j == matching.echo[i] }
    }
  }

  played = played_onsets(reply)
  var partners = List<Int?>(), is_used = List.filled(played.size, false)
  for i, note in wanted_onsets(model, octaves, tempo) {
    invariant every matching: Matching {
      if is_timely(model, reply, octaves, tempo, matching) {
        (every k in 0..i { partners[k] is some(j) and j == matching.echo[k] })
          and every j in 0..is_used.size { is_used[j] == (matching.source[j] < i) }
      }
    }

    partner = first_in_time(note, played, is_used, tempo.tolerance())
    prove every matching: Matching {
      if is_timely(model, reply, octaves, tempo, matching) {
        partner is some(j) and j == matching.echo[i]
      }
    } by {
      prove is_free_and_near(note, played, is_used, tempo.tolerance(), matching.echo[i])
    }

    if partner is some(j) { is_used[j] = true }
    partners.push(partner)
  }

  partners
}

spec fn is_free_and_near(
  note: Onset,
  played: [Onset],
  is_used: [Bool],
  tolerance: Int,
  j: Int,
) -> Bool {
  0 <= j < played.size
    and j < is_used.size
    and not is_used[j]
    and played[j].pitch == note.pitch
    and (played[j].time - note.time).abs() <= tolerance
}

fn first_in_time(note: Onset, played: [Onset], is_used: [Bool], tolerance: Int) -> Int? {
  proved require every j in 0..played.size, k in 0..j { played[k].time <= played[j].time }
  claim if result is some(j) { is_free_and_near(note, played, is_used, tolerance, j) }
  claim every k in 0..(result else played.size) {
    not is_free_and_near(note, played, is_used, tolerance, k)
  }

  first = played.partition_point(other => other.time < note.time - tolerance)
  prove every j in first..played.size { played[j].time >= note.time - tolerance }
  for j in first..played.size {
    if played[j].time > note.time + tolerance { break }
    if not is_used[j] and played[j].pitch == note.pitch { return j }
  }

  none
}

// The order of a chord's notes means nothing, so this gives both phrases the same one.
fn by_pitch_within_chords(notes: [ChordNote]) -> List<ChordNote> {
  notes.sorted_by(note => (note.chord, note.pitch))
}

// Which of the pupil's `count` notes have a partner.
fn used_by(partners: [Int?], count: Int) -> List<Bool> {
  var is_used = List.filled(count, false)
  for j in partners.filter_map(partner => partner) { is_used[j] = true }
  is_used
}

// Pairs the notes that are left, however early or late, where that keeps the melody's order. It's
// a weighted longest common subsequence, in which the pairs already made are the landmarks.
fn pair_in_order(wanted: [ChordNote], played: [ChordNote], edit partners: List<Int?>) {
  is_used = used_by(partners, played.size)
  var moves = List<Move>(), best = List.filled(played.size + 1, 0)
  for note in wanted {
    partner = partners[note.index]
    var diagonal = 0
    for j, other in played {
      gain = if partner == other.index {
        2 * saved_mistake
      } else if other.pitch == note.pitch and partner is none and not is_used[other.index] {
        saved_mistake - min((other.time - note.time).abs(), max_tie_break)
      } else {
        0
      }

      above = best[j + 1]
      best[j + 1] = max(diagonal + gain, max(above, best[j]))
      is_pair = gain > 0 and best[j + 1] == diagonal + gain
      moves.push(
        if is_pair { :pair } else if above >= best[j] { :skip_wanted } else { :skip_played }
      )
      diagonal = above
    }
  }

  var row = wanted.size - 1, column = played.size - 1
  while row >= 0 and column >= 0 {
    move = moves[row * played.size + column]
    if move == :pair { partners[wanted[row].index] = played[column].index }
    if move != :skip_played { row -= 1 }
    if move != :skip_wanted { column -= 1 }
  }
}

// Pairs the notes that have strayed from their chords. Such a note may pass the others of its own
// chord, but not those of another.
fn pair_strays(wanted: [ChordNote], played: [ChordNote], edit partners: List<Int?>) {
  var is_used = used_by(partners, played.size)
  for i, note in wanted {
    if partners[i] is not none { continue }
    var first_chord = 0, last_chord = played.size
    for k, other in wanted {
      j = partners[k] else continue
      if other.chord < note.chord { first_chord = max(first_chord, played[j].chord) }
      if other.chord > note.chord { last_chord = min(last_chord, played[j].chord) }
    }

    strays = played.filter(other => {
      other.pitch == note.pitch
        and not is_used[other.index]
        and first_chord <= other.chord <= last_chord
    })

    nearest = strays.min_by(other => (other.time - note.time).abs()) else continue
    partners[i] = nearest.index
    is_used[nearest.index] = true
  }
}
