import ./music { Tune, phrase_of }

const scale: Tune = [(0, 60), (500, 62), (1000, 64)]

fn marked(reply: Tune, partners: List<Int?>, reply_span: Int = 1000) -> Grade {
  tempo = Tempo { anchor: Point { model: 0, reply: 0 }, model_span: 1000, reply_span }
  mark(phrase_of(scale), phrase_of(reply), Alignment { partners, octaves: 0, tempo, leeway: 50 })
}

test "a note is on time within 50 ms" {
  expect marked([(0, 60), (450, 62), (1050, 64)], [0, 1, 2]).verdict() == :correct

  grade = marked([(0, 60), (449, 62), (1051, 64)], [0, 1, 2])
  expect grade.marks == [:played(0, :on_time, 0), :played(1, :early, -51), :played(2, :late, 51)]
  expect grade.verdict() == :mistakes and grade.mistake_count() == 2
}

test "a wrong pitch is one note missed and one added, whatever was proposed" {
  grade = marked([(0, 60), (500, 63), (1000, 64)], [0, 1, 2])
  expect grade.marks[1] == :missed and grade.added == [1] and grade.verdict() == :mistakes
}

test "an added note alone is a mistake" {
  expect marked(scale + [(1500, 65)], [0, 1, 2]).verdict() == :mistakes
}

test "a reply may be a little faster, but not much" {
  expect marked([(0, 60), (425, 62), (850, 64)], [0, 1, 2], reply_span: 850).verdict() == :correct
  expect marked([(0, 60), (425, 62), (849, 64)], [0, 1, 2], reply_span: 849).verdict() == :rushed
}
