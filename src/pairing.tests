import ./music { Tune, echo, phrase_of, son }
import ./tempo { Point }

fn partners_of(model: Tune, reply: Tune) -> List<Int?> {
  tempo = Tempo { anchor: Point { model: 0, reply: 0 } }
  find_partners(phrase_of(model), phrase_of(reply), 0, tempo, usual_leeway)
}

test "the octave is the one that most notes are in" {
  octaves = each(-2, 0, 3)
  reply = echo(son, 0, octaves: octaves) + [(3000, 7)]
  expect likeliest_octaves(phrase_of(son), phrase_of(reply)) == [octaves]
  expect likeliest_octaves(phrase_of(son), phrase_of([(0, 61)]))[0] == 0
}

test "octaves that have as many of the notes are all given, the nearest first" {
  model = phrase_of([(0, 36), (100, 48), (200, 72), (300, 84)])
  expect likeliest_octaves(model, phrase_of([(0, 60)])) == [-1, 1, -2, 2]
}

test "timing says which of three repeated notes was missed" {
  model: Tune = [(0, 60), (500, 62), (1000, 62), (1500, 62)]
  expect partners_of(model, [(0, 60), (500, 62), (1500, 62)]) == [0, 1, none, 2]
  expect partners_of(model, [(0, 60), (900, 62), (1600, 62)]) == [0, none, 1, 2]
}

test "a chord's notes may come in any order" {
  expect partners_of([(0, 60), (5, 64), (9, 67)], [(0, 67), (4, 64), (9, 60)]) == [2, 1, 0]
}

test "a note can be very late, but can't jump over the melody" {
  model: Tune = [(0, 60), (500, 62), (1000, 64), (1500, 65)]
  expect partners_of(model, [(0, 60), (500, 62), (2500, 64), (3000, 65)]) == [0, 1, 2, 3]
  expect partners_of(model, [(0, 60), (1000, 64), (1500, 65), (2000, 62)]) == [0, none, 1, 2]
}
