// The lateness of each note of a reply to notes that are 500 ms apart.
fn lateness_of(reply: [Int]) -> List<Int> {
  points = List.filled_by(reply.size, i => Point { model: 500 * i, reply: reply[i] })
  tempo = Tempo.fit(points, usual_leeway) else panic("there are points")
  points.map(point => tempo.lateness(point))
}

test "one stray note doesn't move the tempo, even at either end" {
  expect lateness_of([0, 1000, 2300, 3000, 4000]) == [0, 0, 300, 0, 0]
  expect lateness_of([0, 1000, 2000, 3000, 4400]) == [0, 0, 0, 0, 400]
  expect lateness_of([0, 1400, 2400, 3400, 4400]) == [-400, 0, 0, 0, 0]
}

test "when three notes disagree, the teacher's tempo decides" {
  expect lateness_of([0, 700, 1000]) == [0, 200, 0]
  expect lateness_of([0, 500, 1300]) == [0, 0, 300]
}

test "a slower tempo is given more room, and a faster one no less" {
  start = Point { model: 0, reply: 0 }
  tempos = [500, 1000, 2000, 9000].map(reply => Tempo.through(start, Point { model: 1000, reply }))
  expect tempos.map(tempo => tempo.tolerance(50)) == [50, 50, 100, 200]
  expect tempos.map(tempo => tempo.tolerance(80)) == [80, 80, 160, 200]
  expect tempos.map(tempo => tempo.tolerance(150)) == [150, 150, 200, 200]
  expect tempos.map(tempo => tempo.percent()) == [200, 100, 50, 11]
}

test "any notes have a tempo" (points: List<Point>, leeway: Leeway) {
  expect (Tempo.fit(points, leeway) is none) == points.is_empty()
}
