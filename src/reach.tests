import ./music { phrase_of }

test "each note of a chord may come within five times the gap before the chord" {
  var reach = Reach()
  reach.add(phrase_of([(0, 60), (1000, 62), (1020, 64), (1040, 65), (1041, 67)]))
  expect [50, 64, 77].all(pitch => reach.allows(Midi(pitch), 5000))
  expect [50, 64, 77].all(pitch => not reach.allows(Midi(pitch), 5001))

  // Nothing comes before the first note, and the last is too late to be in that chord.
  expect not reach.allows(60, 2000) and not reach.allows(67, 2000)
}
