// The proof that more leeway never makes a grade worse.
part of grading

pub proof fn more_leeway_is_never_worse(
  model: Phrase,
  reply: Phrase,
  narrow: Leeway,
  wide: Leeway,
) {
  require narrow <= wide
  claim if grade(model, reply, narrow) returns strict and grade(model, reply, wide) returns eased {
    eased.mistake_count() <= strict.mistake_count()
      and if strict.verdict() == :correct { eased.verdict() == :correct }
  }

  if wide > 50
      and read_with_usual_leeway(model, reply) returns usual
      and best_reading(usual) returns best {
    if best.verdict() == :mistakes {
      if narrow == 50 {
        usual_readings_stay(model, reply, usual, best, wide)
      } else {
        all_readings_stay(model, reply, usual, narrow, wide)
      }
    }
  }
}

proof fn usual_readings_stay(
  model: Phrase,
  reply: Phrase,
  usual: [Grade],
  best: Grade,
  leeway: Leeway,
) {
  require leeway > 50 and every reading in usual { is_sound(model, reply, reading) }
  require usual.has(best) and best.leeway == 50 and best.verdict() == :mistakes
  claim if grade_with_wider_leeway(model, reply, usual, leeway) returns eased {
    marks.is_no_worse(eased, best)
  }

  marks.easing_adds_no_mistake(model, reply, best, leeway)
}

proof fn all_readings_stay(
  model: Phrase,
  reply: Phrase,
  usual: [Grade],
  narrow: Leeway,
  wide: Leeway,
) {
  require 50 < narrow <= wide and every reading in usual { is_sound(model, reply, reading) }
  claim if grade_with_wider_leeway(model, reply, usual, narrow) returns strict
      and grade_with_wider_leeway(model, reply, usual, wide) returns eased {
    marks.is_no_worse(eased, strict)
  }

  reading_in_order_stays(model, reply, narrow, wide)
  found_readings_stay(model, reply, usual, narrow, wide)
  if search_wider_leeways(model, reply, usual, narrow) returns few
      and search_wider_leeways(model, reply, usual, wide) returns more {
    best_only_improves(model, reply, few, more, narrow, wide)
  }
}

proof fn best_only_improves(
  model: Phrase,
  reply: Phrase,
  few: [Grade],
  more: [Grade],
  narrow: Leeway,
  wide: Leeway,
) {
  require 50 < narrow <= wide and every reading in more { is_sound(model, reply, reading) }
  require every reading in few { more.has(reading) }
  claim if best_when_eased(model, reply, few, narrow) returns strict
      and best_when_eased(model, reply, more, wide) returns eased {
    marks.is_no_worse(eased, strict)
  }

  prove every reading in few {
    if marks.ease(model, reply, reading, narrow) returns strict
        and marks.ease(model, reply, reading, wide) returns eased {
      marks.is_no_worse(eased, strict)
    }
  } by {
    marks.nor_does_easing_further(model, reply, reading, narrow, wide)
  }
}

proof fn found_readings_stay(
  model: Phrase,
  reply: Phrase,
  usual: [Grade],
  narrow: Leeway,
  wide: Leeway,
) {
  require narrow <= wide and every reading in usual { is_sound(model, reply, reading) }
  claim if search_wider_leeways(model, reply, usual, narrow) returns few
      and search_wider_leeways(model, reply, usual, wide) returns more {
    every reading in few { more.has(reading) }
  }
}

proof fn reading_in_order_stays(model: Phrase, reply: Phrase, narrow: Leeway, wide: Leeway) {
  require narrow <= wide
  claim if read_in_order(model, reply, narrow) returns strict
      and read_in_order(model, reply, wide) returns eased {
    if strict is some(passed) { eased is some(again) and again.verdict() == passed.verdict() }
  }

  tempo.leeway_only_widens(nearest_tempo(model, reply), narrow, wide)
}
