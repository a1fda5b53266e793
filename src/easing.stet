// Eases a reading, by marking it again with a wider leeway, and proves that more leeway never makes
// a grade worse. The argument has two halves. Easing one reading further never makes it worse, and
// a wider leeway has every reading that a narrower one has.
part of grading

fn best_when_eased(model: Phrase, reply: Phrase, readings: [Grade], leeway: Leeway) -> Grade {
  proved require leeway > 50 and every reading in readings { is_sound(model, reply, reading) }
  claim is_sound(model, reply, result) and result.leeway == leeway
  claim if result.verdict() != :mistakes { result.keeps_order(model) }
  claim every reading in readings { ease(model, reply, reading, leeway) returns _ }
  claim any reading in readings { result == ease(model, reply, reading, leeway) }
  claim every reading in readings { is_no_worse(result, ease(model, reply, reading, leeway)) }

  best_reading(readings.map(reading => ease(model, reply, reading, leeway)))
}

// Marks the same pairs at the same tempo, with a leeway that's wider than the usual one. Notes that
// have changed places don't get it. If that leaves no mistake, the one of them that's furthest out
// is marked anyway. Marking them all could give a reply more mistakes than the usual leeway does.
fn ease(model: Phrase, reply: Phrase, grade: Grade, leeway: Leeway) -> Grade {
  proved require marks.is_truthful(model, reply, grade) and leeway > 50
  claim marks.is_truthful(model, reply, result)
  claim result == Grade { ..grade, marks: result.marks, leeway }
  claim if result.verdict() != :mistakes { result.keeps_order(model) and grade.keeps_order(model) }
  claim every i, mark in result.marks {
    if mark.is_on_time() { is_forgiven(model, grade, i, leeway) }
  }

  claim (result.mistake_count() == 1 and not grade.keeps_order(model))
    or every i, mark in result.marks {
      if is_forgiven(model, grade, i, leeway) { mark.is_on_time() }
    }

  swapped = List.filled_by(grade.marks.size, i => grade.has_swapped(model, i))
  judged = List.filled_by(grade.marks.size, i => {
    grade.marks[i].within(grade.tempo.tolerance(if swapped[i] { usual_leeway } else { leeway }))
  })

  var eased = Grade { ..grade, marks: judged, leeway }
  if eased.verdict() != :mistakes and swapped.has(true) {
    furthest = List
        .filled_by(judged.size, i => i)
        .filter(i => swapped[i])
        .max_by(i => judged[i].error())
      else panic("a note has changed places")
    :played(j, _, lateness) = judged[furthest] else panic("that note was played")
    eased.marks[furthest] = :played(j, if lateness < 0 { :early } else { :late }, lateness)
  }

  eased
}

// The rest of this file is the proof, from its conclusion down.

pub proof fn more_leeway_is_never_worse(
  model: Phrase,
  reply: Phrase,
  narrow: Leeway,
  wide: Leeway,
) {
  require narrow <= wide
  claim if grade(model, reply, narrow) returns strict and grade(model, reply, wide) returns eased {
    eased.mistake_count() <= strict.mistake_count()
      and if strict.verdict() == :correct { eased.verdict() == :correct }
  }

  if wide > 50
      and read_with_usual_leeway(model, reply) returns usual
      and best_reading(usual) returns best {
    if best.verdict() == :mistakes {
      if narrow == 50 {
        usual_readings_stay(model, reply, usual, best, wide)
      } else {
        all_readings_stay(model, reply, usual, narrow, wide)
      }
    }
  }
}

proof fn usual_readings_stay(
  model: Phrase,
  reply: Phrase,
  usual: [Grade],
  best: Grade,
  leeway: Leeway,
) {
  require leeway > 50 and every reading in usual { is_sound(model, reply, reading) }
  require usual.has(best) and best.leeway == 50 and best.verdict() == :mistakes
  claim if grade_with_wider_leeway(model, reply, usual, leeway) returns eased {
    is_no_worse(eased, best)
  }

  easing_adds_no_mistake(model, reply, best, leeway)
}

proof fn all_readings_stay(
  model: Phrase,
  reply: Phrase,
  usual: [Grade],
  narrow: Leeway,
  wide: Leeway,
) {
  require 50 < narrow <= wide and every reading in usual { is_sound(model, reply, reading) }
  claim if grade_with_wider_leeway(model, reply, usual, narrow) returns strict
      and grade_with_wider_leeway(model, reply, usual, wide) returns eased {
    is_no_worse(eased, strict)
  }

  reading_in_order_stays(model, reply, narrow, wide)
  found_readings_stay(model, reply, usual, narrow, wide)
  if search_wider_leeways(model, reply, usual, narrow) returns few
      and search_wider_leeways(model, reply, usual, wide) returns more {
    best_only_improves(model, reply, few, more, narrow, wide)
  }
}

proof fn best_only_improves(
  model: Phrase,
  reply: Phrase,
  few: [Grade],
  more: [Grade],
  narrow: Leeway,
  wide: Leeway,
) {
  require 50 < narrow <= wide and every reading in more { is_sound(model, reply, reading) }
  require every reading in few { more.has(reading) }
  claim if best_when_eased(model, reply, few, narrow) returns strict
      and best_when_eased(model, reply, more, wide) returns eased {
    is_no_worse(eased, strict)
  }

  prove every reading in few {
    if ease(model, reply, reading, narrow) returns strict
        and ease(model, reply, reading, wide) returns eased {
      is_no_worse(eased, strict)
    }
  } by {
    easing_further_is_no_worse(model, reply, reading, narrow, wide)
  }
}

proof fn found_readings_stay(
  model: Phrase,
  reply: Phrase,
  usual: [Grade],
  narrow: Leeway,
  wide: Leeway,
) {
  require narrow <= wide and every reading in usual { is_sound(model, reply, reading) }
  claim if search_wider_leeways(model, reply, usual, narrow) returns few
      and search_wider_leeways(model, reply, usual, wide) returns more {
    every reading in few { more.has(reading) }
  }
}

proof fn reading_in_order_stays(model: Phrase, reply: Phrase, narrow: Leeway, wide: Leeway) {
  require narrow <= wide
  claim if read_in_order(model, reply, narrow) returns strict
      and read_in_order(model, reply, wide) returns eased {
    if strict is some(passed) { eased is some(again) and again.verdict() == passed.verdict() }
  }

  tempo.leeway_only_widens(nearest_tempo(model, reply), narrow, wide)
}

pub proof fn easing_adds_no_mistake(model: Phrase, reply: Phrase, grade: Grade, leeway: Leeway) {
  require marks.is_truthful(model, reply, grade) and grade.leeway == 50 < leeway
  require grade.verdict() == :mistakes
  claim if ease(model, reply, grade, leeway) returns eased {
    eased.mistake_count() <= grade.mistake_count()
  }

  tempo.leeway_only_widens(grade.tempo, usual_leeway, leeway)
  if ease(model, reply, grade, leeway) returns eased { count_no_more(eased.marks, grade.marks) }
}

pub proof fn easing_further_is_no_worse(
  model: Phrase,
  reply: Phrase,
  grade: Grade,
  narrow: Leeway,
  wide: Leeway,
) {
  require marks.is_truthful(model, reply, grade) and 50 < narrow <= wide
  claim if ease(model, reply, grade, narrow) returns strict
      and ease(model, reply, grade, wide) returns eased {
    is_no_worse(eased, strict)
  }

  tempo.leeway_only_widens(grade.tempo, narrow, wide)
  if ease(model, reply, grade, narrow) returns strict
      and ease(model, reply, grade, wide) returns eased {
    count_no_more(eased.marks, strict.marks)
  }
}

proof fn count_no_more(eased: [marks.Mark], strict: [marks.Mark]) {
  require eased.size == strict.size
  claim if every i in 0..eased.size {
    if strict[i].is_on_time() { eased[i].is_on_time() }
  } {
    eased.count(mark => not mark.is_on_time()) <= strict.count(mark => not mark.is_on_time())
  }

  if not eased.is_empty() {
    count_no_more(eased[..eased.size - 1], strict[..strict.size - 1])
  }
}

spec fn is_no_worse(eased: Grade, strict: Grade) -> Bool {
  eased.mistake_count() <= strict.mistake_count()
    and if strict.verdict() == :correct { eased.verdict() == :correct }
}

spec fn is_forgiven(model: Phrase, grade: Grade, i: Int, leeway: Leeway) -> Bool {
  allowed = if marks.is_swapped(model, grade.marks, i) { usual_leeway } else { leeway }
  grade.marks.get(i) is some(:played(_, _, lateness))
    and lateness.abs() <= grade.tempo.tolerance(allowed)
}
