// Marks a reply, given a proposal of which of its notes echo which of the teacher's. A poor
// proposal can cost a pupil marks, but can't earn any.
import ./phrase { Leeway, Phrase, usual_leeway }
import ./tempo { Point, Tempo }

// A reply may be this much more than a tenth shorter than the model, whatever the leeway.
const rushing_grace = 50

pub data Alignment {
  partners: List<Int?>,  // for each of the teacher's notes, the index of the pupil's
  octaves: Int,
  tempo: Tempo,
  leeway: Leeway,
}

pub type Timing = on_time | early | late
pub type Mark = missed | played(index: Int, timing: Timing, lateness: Int)
pub type Verdict = correct | rushed | mistakes

pub data Grade {
  marks: List<Mark>,  // one for each of the teacher's notes
  added: List<Int>,   // the indexes of the pupil's notes that echo nothing
  octaves: Int,
  tempo: Tempo,
  leeway: Leeway,
  is_rushed: Bool,
}

fn Mark.is_on_time(self) -> Bool { self is :played(_, :on_time, _) }

pub fn Grade.mistake_count(self) -> Int {
  @added.size + @marks.count(mark => not mark.is_on_time())
}

// How many milliseconds the notes that were played are out by, in all.
pub fn Grade.total_error(self) -> Int {
  @marks.sum(mark => if mark is :played(_, _, lateness) { lateness.abs() } else { 0 })
}

pub fn Grade.verdict(self) -> Verdict {
  if not @added.is_empty() or not @marks.all(mark => mark.is_on_time()) { return :mistakes }
  if @is_rushed { :rushed } else { :correct }
}

// The same pairs and tempo, to be marked with another leeway.
pub fn Grade.alignment_with(self, leeway: Leeway) -> Alignment {
  claim result.partners.size == @marks.size
  claim every i, partner in result.partners {
    if partner is some(j) { @marks[i] is :played(index, _, _) and index == j }
  }

  partners: List<Int?> = @marks.map(mark => if mark is :played(j, _, _) { j } else { none })
  Alignment { partners, octaves: @octaves, tempo: @tempo, leeway }
}

// The notes that were played are in the teacher's order, apart from those that the teacher began
// within 50 ms of each other.
pub fn Grade.keeps_order(self, model: Phrase) -> Bool {
  require @marks.size == model.notes.size
  claim result == every i in 0..@marks.size, k in 0..i {
    if @marks[k] is :played(a, _, _) and @marks[i] is :played(b, _, _) {
      a <= b or model.notes[i].start - model.notes[k].start <= 50
    }
  }

  for i, later in @marks {
    :played(b, _, _) = later else continue
    for k, earlier in @marks[..i] {
      :played(a, _, _) = earlier else continue
      if a > b and model.offset(i) - model.offset(k) > usual_leeway { return false }
    }
  }

  true
}

fn timing_of(lateness: Int, tolerance: Int) -> Timing {
  if lateness > tolerance { :late } else if lateness < -tolerance { :early } else { :on_time }
}

// Whether the whole of `model` would be over a tenth shorter at this tempo.
pub fn is_rushed(model: Phrase, tempo: Tempo) -> Bool {
  tempo.due(model.span()) - tempo.due(0) + rushing_grace < model.span() * 9 / 10
}

// The pupil's note `j` has the pitch of the teacher's note `i`, and is in time.
pub spec fn echoes(
  model: Phrase,
  i: Int,
  reply: Phrase,
  j: Int,
  octaves: Int,
  tempo: Tempo,
  leeway: Leeway,
) -> Bool {
  0 <= i < model.notes.size
    and 0 <= j < reply.notes.size
    and reply.notes[j].pitch == model.notes[i].pitch + 12 * octaves
    and (reply.offset(j) - tempo.due(model.offset(i))).abs() <= tempo.tolerance(leeway)
}

// Each of the teacher's notes is echoed by a note of its own, and the pupil played no others.
pub spec fn is_note_perfect(model: Phrase, reply: Phrase, grade: Grade) -> Bool {
  model.notes.size == reply.notes.size
    and grade.marks.size == model.notes.size
    and (every i in 0..grade.marks.size {
      grade.marks[i] is :played(j, _, _)
        and echoes(model, i, reply, j, grade.octaves, grade.tempo, grade.leeway)
    })
    and has_no_shared_note(grade.marks)
}

spec fn has_no_shared_note(marks: [Mark]) -> Bool {
  every i in 0..marks.size, k in 0..i {
    if marks[i] is :played(a, _, _) and marks[k] is :played(b, _, _) { a != b }
  }
}

// Each mark is true of the note that it names, and `added` has just the notes that no mark names.
pub spec fn is_truthful(model: Phrase, reply: Phrase, grade: Grade) -> Bool {
  grade.marks.size == model.notes.size
    and (every i in 0..grade.marks.size {
      is_true_of(model, i, reply, grade.marks[i], grade.octaves, grade.tempo, grade.leeway)
    })
    and has_no_shared_note(grade.marks)
    and (every j in grade.added { 0 <= j < reply.notes.size })
    and every j in 0..reply.notes.size {
      grade.added.count_of(j) == if names(grade.marks, j) { 0 } else { 1 }
    }
}

spec fn is_true_of(
  model: Phrase,
  i: Int,
  reply: Phrase,
  mark: Mark,
  octaves: Int,
  tempo: Tempo,
  leeway: Leeway,
) -> Bool {
  :played(j, timing, lateness) = mark else return true
  0 <= i < model.notes.size
    and 0 <= j < reply.notes.size
    and reply.notes[j].pitch == model.notes[i].pitch + 12 * octaves
    and lateness == reply.offset(j) - tempo.due(model.offset(i))
    and (timing == :late) == (lateness > tempo.tolerance(leeway))
    and (timing == :early) == (lateness < -tempo.tolerance(leeway))
}

spec fn names(marks: [Mark], j: Int) -> Bool {
  any mark in marks { mark is :played(index, _, _) and index == j }
}

// The proposal pairs off all the notes of both phrases, and each pair is right.
pub spec fn pairs_all(model: Phrase, reply: Phrase, alignment: Alignment) -> Bool {
  Alignment { partners, octaves, tempo, leeway } = alignment
  model.notes.size == reply.notes.size
    and (every i in 0..partners.size {
      partners[i] is some(j) and echoes(model, i, reply, j, octaves, tempo, leeway)
    })
    and every i in 0..partners.size, k in 0..i { partners[k] != partners[i] }
}

pub fn mark(model: Phrase, reply: Phrase, alignment: Alignment) -> Grade {
  require alignment.partners.size == model.notes.size
  claim is_truthful(model, reply, result)
  claim if result.verdict() != :mistakes { is_note_perfect(model, reply, result) }
  claim result.tempo == alignment.tempo and result.leeway == alignment.leeway
  claim every i, each in result.marks {
    if each is :played(j, _, _) { alignment.partners[i] == j }
  }

  claim result.is_rushed == is_rushed(model, result.tempo)
  claim if pairs_all(model, reply, alignment) and not is_rushed(model, alignment.tempo) {
    result.verdict() == :correct
  }

  Alignment { partners, octaves, tempo, leeway } = alignment
  var marks = List<Mark>(), is_used = List.filled(reply.notes.size, false)
  for i, partner in partners {
    invariant marks.size == i and is_used.size == reply.notes.size
    invariant every j in 0..is_used.size { is_used[j] == names(marks, j) }
    invariant every k in 0..i {
      is_true_of(model, k, reply, marks[k], octaves, tempo, leeway)
    }

    invariant if pairs_all(model, reply, alignment) {
      (every k in 0..i { marks[k] is :played(_, :on_time, _) })
        and every k in i..partners.size { partners[k] is some(j) and not is_used[j] }
    }

    invariant has_no_shared_note(marks)
    invariant is_used.count(used => used) == marks.count(each => each is :played(_, _, _))

    pitch = model.notes[i].pitch + 12 * octaves
    if partner is some(j) and not is_used[j] and reply.notes[j].pitch == pitch {
      lateness = tempo.lateness(Point { model: model.offset(i), reply: reply.offset(j) })
      marks.push(:played(j, timing_of(lateness, tempo.tolerance(leeway)), lateness))
      is_used[j] = true
    } else {
      marks.push(:missed)
    }
  }

  var added = List<Int>()
  for j, used in is_used {
    invariant added.size + is_used[..j].count(each => each) == j
    invariant every k in added { 0 <= k < j }

    if not used { added.push(j) }
  }

  Grade { marks, added, octaves, tempo, leeway, is_rushed: is_rushed(model, tempo) }
}
