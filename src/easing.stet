// The proof that more leeway never makes a grade worse.
part of grading

pub proof fn more_leeway_is_never_worse(
  model: Phrase,
  reply: Phrase,
  narrow: Leeway,
  wide: Leeway,
) {
  require narrow <= wide
  claim if grade(model, reply, narrow) returns strict and grade(model, reply, wide) returns eased {
    eased.mistake_count() <= strict.mistake_count()
      and if strict.verdict() == :correct { eased.verdict() == :correct }
  }
}
