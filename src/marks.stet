// Marks a reply, given a proposal of which of its notes echo which of the teacher's. A poor
// proposal can cost a pupil marks, but can't earn any.
import ./chord { unordered_width }
import ./phrase { Leeway, Phrase }
import ./tempo { Point, Tempo }

// A reply may be this much more than a tenth shorter than the model, whatever the leeway.
const rushing_grace = 50

pub data Alignment {
  partners: List<Int?>,  // for each of the teacher's notes, the index of the pupil's
  octaves: Int,
  tempo: Tempo,
  leeway: Leeway,
}

pub type Timing = on_time | early | late
pub type Mark = missed | played(index: Int, timing: Timing, lateness: Int)
pub type Verdict = correct | rushed | mistakes

pub data Grade {
  marks: List<Mark>,  // one for each of the teacher's notes
  added: List<Int>,   // the indexes of the pupil's notes that echo nothing
  octaves: Int,
  tempo: Tempo,
  leeway: Leeway,
  is_rushed: Bool,
}

pub fn Mark.is_on_time(self) -> Bool { self is :played(_, :on_time, _) }

// How many milliseconds the note is out by, if it was played.
pub fn Mark.error(self) -> Int {
  if self is :played(_, _, lateness) { lateness.abs() } else { 0 }
}

pub fn Grade.mistake_count(self) -> Int {
  @added.size + @marks.count(mark => not mark.is_on_time())
}

// How many milliseconds the notes that were played are out by, in all.
pub fn Grade.total_error(self) -> Int { @marks.sum(mark => mark.error()) }

pub fn Grade.verdict(self) -> Verdict {
  if not @added.is_empty() or not @marks.all(mark => mark.is_on_time()) { return :mistakes }
  if @is_rushed { :rushed } else { :correct }
}

// The notes that were played are in the teacher's order, apart from those that the teacher began
// within 50 ms of each other. Two of one pitch sound the same in either order.
pub fn Grade.keeps_order(self, model: Phrase) -> Bool {
  require @marks.size == model.notes.size
  claim result == every i in 0..@marks.size, k in 0..i { not are_swapped(model, @marks, k, i) }

  for i in 0..@marks.size {
    if @has_swapped(model, i) { return false }
  }

  true
}

// Whether the teacher's note `i` has changed places with another.
pub fn Grade.has_swapped(self, model: Phrase, i: Int) -> Bool {
  require 0 <= i < @marks.size == model.notes.size
  claim result == is_swapped(model, @marks, i)

  :played(own, _, _) = @marks[i] else return false
  for k, mark in @marks {
    :played(other, _, _) = mark else continue
    if model.notes[k].pitch == model.notes[i].pitch { continue }
    gap = model.offset(k) - model.offset(i)
    if gap > unordered_width and other < own { return true }
    if gap < -unordered_width and other > own { return true }
  }

  false
}

fn timing_of(lateness: Int, tolerance: Int) -> Timing {
  if lateness > tolerance { :late } else if lateness < -tolerance { :early } else { :on_time }
}

// The same mark, judged by another tolerance.
pub fn Mark.within(self, tolerance: Int) -> Mark {
  :played(j, _, lateness) = self else return :missed
  :played(j, timing_of(lateness, tolerance), lateness)
}

// Whether the whole of `model` would be over a tenth shorter at this tempo.
pub fn is_rushed(model: Phrase, tempo: Tempo) -> Bool {
  tempo.due(model.span()) - tempo.due(0) + rushing_grace < model.span() * 9 / 10
}

// The pupil's note `j` has the pitch of the teacher's note `i`, and is in time.
pub spec fn echoes(
  model: Phrase,
  i: Int,
  reply: Phrase,
  j: Int,
  octaves: Int,
  tempo: Tempo,
  leeway: Leeway,
) -> Bool {
  0 <= i < model.notes.size
    and 0 <= j < reply.notes.size
    and reply.notes[j].pitch == model.notes[i].pitch + 12 * octaves
    and (reply.offset(j) - tempo.due(model.offset(i))).abs() <= tempo.tolerance(leeway)
}

// Each of the teacher's notes is echoed by a note of its own, and the pupil played no others.
pub spec fn is_note_perfect(model: Phrase, reply: Phrase, grade: Grade) -> Bool {
  model.notes.size == reply.notes.size
    and grade.marks.size == model.notes.size
    and (every i in 0..grade.marks.size {
      grade.marks[i] is :played(j, _, _)
        and echoes(model, i, reply, j, grade.octaves, grade.tempo, grade.leeway)
    })
    and has_no_shared_note(grade.marks)
}

spec fn has_no_shared_note(marks: [Mark]) -> Bool {
  every i in 0..marks.size, k in 0..i {
    if marks[i] is :played(a, _, _) and marks[k] is :played(b, _, _) { a != b }
  }
}

// The pupil played the teacher's note `later` before the note `earlier`. They differ in pitch, and
// aren't a chord.
spec fn are_swapped(model: Phrase, marks: [Mark], earlier: Int, later: Int) -> Bool {
  0 <= earlier < later < marks.size
    and later < model.notes.size
    and model.notes[later].start - model.notes[earlier].start > 50
    and model.notes[later].pitch != model.notes[earlier].pitch
    and marks[earlier] is :played(a, _, _)
    and marks[later] is :played(b, _, _)
    and b < a
}

pub spec fn is_swapped(model: Phrase, marks: [Mark], i: Int) -> Bool {
  any k in 0..marks.size {
    are_swapped(model, marks, k, i) or are_swapped(model, marks, i, k)
  }
}

// Each mark is true of the note that it names, and `added` has just the notes that no mark names.
// Only a note that has changed places is early or late within the leeway, and never with 50.
pub spec fn is_truthful(model: Phrase, reply: Phrase, grade: Grade) -> Bool {
  grade.marks.size == model.notes.size
    and (every i in 0..grade.marks.size {
      is_true_of(model, i, reply, grade.marks[i], grade.octaves, grade.tempo, grade.leeway)
        and (is_lenient(grade.marks[i], grade.tempo, grade.leeway)
          or (grade.leeway > 50 and is_swapped(model, grade.marks, i)))
    })
    and has_no_shared_note(grade.marks)
    and grade.is_rushed == is_rushed(model, grade.tempo)
    and (if grade.added.is_empty() and not grade.marks.has(:missed) {
      model.notes.size == reply.notes.size
    })
    and (every j in grade.added { 0 <= j < reply.notes.size })
    and every j in 0..reply.notes.size {
      grade.added.count_of(j) == if names(grade.marks, j) { 0 } else { 1 }
    }
}

spec fn is_true_of(
  model: Phrase,
  i: Int,
  reply: Phrase,
  mark: Mark,
  octaves: Int,
  tempo: Tempo,
  leeway: Leeway,
) -> Bool {
  :played(j, timing, lateness) = mark else return true
  0 <= i < model.notes.size
    and 0 <= j < reply.notes.size
    and reply.notes[j].pitch == model.notes[i].pitch + 12 * octaves
    and lateness == reply.offset(j) - tempo.due(model.offset(i))
    and match timing {
      :on_time => lateness.abs() <= tempo.tolerance(leeway)
      :early => lateness < 0
      :late => lateness >= 0
    }
}

// It isn't early or late by just the leeway or less.
spec fn is_lenient(mark: Mark, tempo: Tempo, leeway: Leeway) -> Bool {
  if mark is :played(_, :early | :late, lateness) { lateness.abs() > tempo.tolerance(leeway) }
}

spec fn names(marks: [Mark], j: Int) -> Bool {
  any mark in marks { mark is :played(index, _, _) and index == j }
}

// The proposal pairs off all the notes of both phrases, and each pair is right.
pub spec fn pairs_all(model: Phrase, reply: Phrase, alignment: Alignment) -> Bool {
  Alignment { partners, octaves, tempo, leeway } = alignment
  model.notes.size == reply.notes.size
    and (every i in 0..partners.size {
      partners[i] is some(j) and echoes(model, i, reply, j, octaves, tempo, leeway)
    })
    and every i in 0..partners.size, k in 0..i { partners[k] != partners[i] }
}

pub fn mark(model: Phrase, reply: Phrase, alignment: Alignment) -> Grade {
  require alignment.partners.size == model.notes.size
  claim is_truthful(model, reply, result)
  claim if result.verdict() != :mistakes { is_note_perfect(model, reply, result) }
  claim result.tempo == alignment.tempo and result.leeway == alignment.leeway
  claim result.octaves == alignment.octaves
  claim every i, each in result.marks {
    if each is :played(j, _, _) { alignment.partners[i] == j }
  }

  claim if pairs_all(model, reply, alignment) { result.verdict() != :mistakes }

  Alignment { partners, octaves, tempo, leeway } = alignment
  var marks = List<Mark>(), is_used = List.filled(reply.notes.size, false)
  for i, partner in partners {
    invariant marks.size == i and is_used.size == reply.notes.size
    invariant every j in 0..is_used.size { is_used[j] == names(marks, j) }
    invariant every k in 0..i {
      is_true_of(model, k, reply, marks[k], octaves, tempo, leeway)
        and is_lenient(marks[k], tempo, leeway)
    }

    invariant if pairs_all(model, reply, alignment) {
      (every k in 0..i { marks[k] is :played(_, :on_time, _) })
        and every k in i..partners.size { partners[k] is some(j) and not is_used[j] }
    }

    invariant has_no_shared_note(marks)
    invariant is_used.count(used => used) == marks.count(each => each is :played(_, _, _))

    pitch = model.notes[i].pitch + 12 * octaves
    if partner is some(j) and not is_used[j] and reply.notes[j].pitch == pitch {
      lateness = tempo.lateness(Point { model: model.offset(i), reply: reply.offset(j) })
      marks.push(:played(j, timing_of(lateness, tempo.tolerance(leeway)), lateness))
      is_used[j] = true
    } else {
      marks.push(:missed)
    }
  }

  var added = List<Int>()
  for j, used in is_used {
    invariant added.size + is_used[..j].count(each => each) == j
    invariant every k in added { 0 <= k < j }

    if not used { added.push(j) }
  }

  Grade { marks, added, octaves, tempo, leeway, is_rushed: is_rushed(model, tempo) }
}
