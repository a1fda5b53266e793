// Works out which of the pupil's notes echo which of the teacher's, at a given tempo.
import ./phrase { Phrase }
import ./tempo { Tempo }

// A pair in time saves two mistakes, a missed note and an added one, and a pair out of time saves
// one. The milliseconds that it's out by only break ties, as among repeated notes.
const saved_mistake = 1 << 30
const max_tie_break = 1 << 20

// A note's pitch and time, both as the pupil should play them or did.
data Onset { pitch: Int, time: Int }

type Move = pair | skip_wanted | skip_played

// The shift, in octaves, that gives the two phrases the most pitches in common. A tie goes to the
// smallest.
pub fn likeliest_octaves(model: Phrase, reply: Phrase) -> Int {
  wanted = pitch_counts(model)
  played = pitch_counts(reply)
  shifts = List.filled_by(21, i => i - 10)
  shifts.max_by(octaves => {
    var shared = 0
    for pitch, count in wanted {
      shared += min(count, played.get(pitch + 12 * octaves) else 0)
    }

    (shared, -octaves.abs())
  }) else panic("there are shifts")
}

fn pitch_counts(phrase: Phrase) -> Map<Int, Int> {
  var counts = Map<Int, Int>()
  for note in phrase.notes { counts.increment(note.pitch) }
  counts
}

// Returns the index of the pupil's note for each of the teacher's.
pub fn find_partners(model: Phrase, reply: Phrase, octaves: Int, tempo: Tempo) -> List<Int?> {
  wanted = List.filled_by(model.notes.size, i => {
    Onset { pitch: model.notes[i].pitch + 12 * octaves, time: tempo.due(model.offset(i)) }
  })

  played = List.filled_by(reply.notes.size, j => {
    Onset { pitch: reply.notes[j].pitch, time: reply.offset(j) }
  })

  var partners = pair_in_time(wanted, played, tempo.tolerance())
  pair_in_order(wanted, played, edit partners)
  partners
}

// Order doesn't matter here, since the notes of a chord are never struck in the same order twice.
fn pair_in_time(wanted: [Onset], played: [Onset], tolerance: Int) -> List<Int?> {
  var partners = List<Int?>(), is_used = List.filled(played.size, false)
  for note in wanted {
    var partner: Int? = none
    for j in played.partition_point(other => other.time < note.time - tolerance)..played.size {
      if played[j].time > note.time + tolerance { break }
      if is_used[j] or played[j].pitch != note.pitch { continue }
      partner = j
      is_used[j] = true
      break
    }

    partners.push(partner)
  }

  partners
}

// Pairs the notes that are left, however early or late, where that keeps the melody's order. It's
// a weighted longest common subsequence, in which the pairs already made are the landmarks.
fn pair_in_order(wanted: [Onset], played: [Onset], edit partners: List<Int?>) {
  var is_used = List.filled(played.size, false)
  for j in partners.filter_map(partner => partner) { is_used[j] = true }

  var moves = List<Move>(), best = List.filled(played.size + 1, 0)
  for i, note in wanted {
    var diagonal = 0
    for j, other in played {
      gain = if partners[i] == j {
        2 * saved_mistake
      } else if other.pitch == note.pitch and partners[i] is none and not is_used[j] {
        saved_mistake - min((other.time - note.time).abs(), max_tie_break)
      } else {
        0
      }

      above = best[j + 1]
      best[j + 1] = max(diagonal + gain, max(above, best[j]))
      is_pair = gain > 0 and best[j + 1] == diagonal + gain
      moves.push(
        if is_pair { :pair } else if above >= best[j] { :skip_wanted } else { :skip_played }
      )
      diagonal = above
    }
  }

  var row = wanted.size - 1, column = played.size - 1
  while row >= 0 and column >= 0 {
    move = moves[row * played.size + column]
    if move == :pair { partners[row] = column }
    if move != :skip_played { row -= 1 }
    if move != :skip_wanted { column -= 1 }
  }
}
