import ./music { echo, notes_of, phrase_of, son }

test "offsets count from the first note" {
  whole = phrase_of(echo(son, 5000))
  expect whole.offset(0) == 0 and whole.offset(2) == 400
  expect whole.span() == 2000 and whole.longest_gap() == 400
}

test "a phrase refuses a note that can't be its next" {
  var whole = phrase_of(son)
  next = notes_of([(2400, 67)], first_number: son.size)[0]
  expect whole.add(Note { ..next, number: son.size + 1 }) == :lost_notes
  expect whole.add(Note { ..next, start: 1999 }) == :bad_times
  expect whole.add(Note { ..next, start: max_span + 1 }) == :too_long
  expect whole.add(Note { ..next, start: 2000 }) is none

  var full = phrase_of(List.filled_by(max_notes, i => (i, 60)))
  expect full.add(Note { ..next, number: max_notes }) == :too_long
}
