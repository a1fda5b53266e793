import ./grading
import ./music { echo, phrase_of, son }

test "any note reads back as it was sent" (note: Note) {
  Note { number, start, length, pitch, velocity, answers } = note
  text = "note {number} {start} {length} {pitch} {velocity} {answers}\n"
  expect parse_request(text) == :report(:entry(:ordinary(note)))
}

test "a take's note gives a FIRST that's no later than itself" (note: Note) {
  Note { number, start, length, pitch, velocity, answers } = note
  text = "note {number} {start} {length} {pitch} {velocity} {answers}"
  first = each(0, number / 2, number)
  expect parse_request("{text} {first}") == :report(:entry(:marked(note, first)))
  expect parse_request("{text} {number + 1}") is none
}

test "the requests that aren't notes are read" {
  key = "0123456789abcdef".repeat(2)
  expect parse_request("teach {key}") == :teach(key)
  expect parse_request("learn {key}") == :learn(key)
  expect parse_request("quiet 3 4000") == :report(:quiet(Quiet { count: 3, time: 4000 }))
  expect parse_request("keep 5") == :report(:entry(:keep(5)))
  expect parse_request("scrap 6") == :report(:entry(:scrap(6)))
  expect parse_request("leeway 8 50") == :report(:entry(:leeway(8, 50)))
  expect parse_request("leeway 9 150") == :report(:entry(:leeway(9, 150)))
  expect parse_request("got 7") == :report(:got(7))
}

test "a request that's out of range or misshapen is refused" {
  text = each(
    "",
    "teach password",
    "note 0 0 100 128 90 0",
    "note 0 -1 100 60 90 0",
    "note 0 0 600001 60 90 0",
    "note 0 0 100 60 90",
    "note 1 0 100 60 90 0 -1",
    "note 1 0 100 60 90 0 0 0",
    "keep",
    "keep 1 0",
    "scrap 281474976710657",
    "leeway 0 -100",
    "leeway 0 100.5",
    "leeway 0 100 0",
    "leeway 281474976710657 100",
    "quiet 1 281474976710657",
    "got 99999999999999999999999",
  )
  expect parse_request(text) is none
}

test "a phrase is delivered from its first note" {
  lines = note_lines(phrase_of([(7001, 60), (7334, 64)]))
  expect lines.map(line => line.encode()) == ["note 0 150 60 90", "note 333 150 64 90"]
}

test "a grade lists each mistake" {
  model = phrase_of(son)
  reply = phrase_of(
    [(0, 55), (400, 59), (800, 62), (1600, 62), (1850, 59), (2400, 60), (2800, 61), (3400, 57)]
      + [(4000, 54)]
  )
  expect grade_lines(model, reply, grading.grade(model, reply, 50)).map(line => line.encode())
    == ["grade 0 mistakes 50 -1 4", "missed 3 74", "early 5 71 150", "late 7 69 200", "added 6 61"]
}

test "a rushed reply is called that, with no mistakes to follow" {
  (model, reply) = (phrase_of(son), phrase_of(echo(son, 0, percent: 50, octaves: 1)))
  expect grade_lines(model, reply, grading.grade(model, reply, 50)).map(line => line.encode())
    == ["grade 0 rushed 200 1 0"]
}
