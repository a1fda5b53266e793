// Marks a reply, given a proposal of which of its notes echo which of the teacher's. A poor
// proposal can cost a pupil marks, but can't earn any.
import ./phrase { Phrase }
import ./tempo { Point, Tempo, base_tolerance }

pub data Alignment {
  partners: List<Int?>,  // for each of the teacher's notes, the index of the pupil's
  octaves: Int,
  tempo: Tempo,
}

pub type Timing = on_time | early | late
pub type Mark = missed | played(index: Int, timing: Timing, lateness: Int)
pub type Verdict = correct | rushed | mistakes

pub data Grade {
  marks: List<Mark>,  // one for each of the teacher's notes
  added: List<Int>,   // the indexes of the pupil's notes that echo nothing
  octaves: Int,
  tempo: Tempo,
  is_rushed: Bool,
}

fn Mark.is_on_time(self) -> Bool { self is :played(_, :on_time, _) }

pub fn Grade.mistake_count(self) -> Int {
  @added.size + @marks.count(mark => not mark.is_on_time())
}

pub fn Grade.verdict(self) -> Verdict {
  if not @added.is_empty() or not @marks.all(mark => mark.is_on_time()) { return :mistakes }
  if @is_rushed { :rushed } else { :correct }
}

fn timing_of(lateness: Int, tolerance: Int) -> Timing {
  if lateness > tolerance { :late } else if lateness < -tolerance { :early } else { :on_time }
}

// Whether the whole of `model` would be over a tenth shorter at this tempo.
fn is_rushed(model: Phrase, tempo: Tempo) -> Bool {
  tempo.due(model.span()) - tempo.due(0) + base_tolerance < model.span() * 9 / 10
}

pub fn mark(model: Phrase, reply: Phrase, alignment: Alignment) -> Grade {
  require alignment.partners.size == model.notes.size

  Alignment { partners, octaves, tempo } = alignment
  var marks = List<Mark>(), is_used = List.filled(reply.notes.size, false)
  for i, partner in partners {
    pitch = model.notes[i].pitch + 12 * octaves
    if partner is some(j) and not is_used[j] and reply.notes[j].pitch == pitch {
      lateness = tempo.lateness(Point { model: model.offset(i), reply: reply.offset(j) })
      marks.push(:played(j, timing_of(lateness, tempo.tolerance()), lateness))
      is_used[j] = true
    } else {
      marks.push(:missed)
    }
  }

  var added = List<Int>()
  for j, used in is_used {
    if not used { added.push(j) }
  }

  Grade { marks, added, octaves, tempo, is_rushed: is_rushed(model, tempo) }
}
