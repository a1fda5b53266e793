import ./music { phrase_of }

test "the latest phrases are found by their numbers" {
  var models = Models()
  expect models.get(0) is none and models.get(1) is none
  for pitch in 1..=20 { models.add(phrase_of([(0, pitch)])) }
  for number in 0..=21 {
    pitch = models.get(number).map(model => Int(model.notes[0].pitch))
    expect pitch == if 5 <= number <= 20 { number } else { none }
  }
}

test "a phrase keeps the leeway that it was taught with" {
  var models = Models()
  models.add(phrase_of([(0, 60)]))
  expect models.leeway_of(1) == 50
  for number in 2..=20 {
    models.set_leeway(100 + number)
    models.add(phrase_of([(0, 60)]))
  }

  models.set_leeway(50)
  for number in 5..=20 { expect models.leeway_of(number) == 100 + number }
}
