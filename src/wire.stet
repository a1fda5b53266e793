// The protocol's words: what a ticket's holder may ask, and the lines that the relay tells it.
import ./gatherer { Quiet }
import ./marks { Grade, Mark, Verdict }
import ./phrase { Count, Entry, Fault, Leeway, Length, Midi, Note, Phrase, Time }

pub type Role = teacher | pupil

pub fn Role.other(self) -> Role {
  if self == :teacher { :pupil } else { :teacher }
}

pub type Request = teach(secret: Text) | learn(code: Text) | report(Report)

// What an instrument says once it has joined a lesson.
pub type Report = entry(Entry) | quiet(Quiet) | got(Count)

const hex_digits = ascii_set("0123456789abcdef")

fn is_128_bits(word: Str) -> Bool { word.size == 32 and word.skip(0, hex_digits) == 32 }

fn number_in(word: Str) -> Int? { word.parse_digits(10) }

fn parse_note(words: [Str]) -> Note? {
  [number, start, length, pitch, velocity, answers] = words else return none
  Note {
    number: try Count.of(try number_in(number)),
    start: try Time.of(try number_in(start)),
    length: try Length.of(try number_in(length)),
    pitch: try Midi.of(try number_in(pitch)),
    velocity: try Midi.of(try number_in(velocity)),
    answers: try Count.of(try number_in(answers)),
  }
}

fn parse_entry(words: [Str]) -> Entry? {
  match words {
    ["keep", number] => :keep(try Count.of(try number_in(number)))
    ["scrap", number] => :scrap(try Count.of(try number_in(number)))
    ["leeway", number, ms] =>
      :leeway(try Count.of(try number_in(number)), try Leeway.of(try number_in(ms)))
    ["note", _, _, _, _, _, _, last_word] => {
      note = try parse_note(words[1..7])
      first = try Count.of(try number_in(last_word))
      if first <= note.number { :marked(note, first) } else { none }
    }
    ["note", ..] => :ordinary(try parse_note(words[1..]))
    else => none
  }
}

fn parse_quiet(count: Str, time: Str) -> Quiet? {
  Quiet { count: try Count.of(try number_in(count)), time: try Time.of(try number_in(time)) }
}

pub fn parse_request(text: Str) -> Request? {
  words = text.words().list()
  match words {
    ["teach", secret] if is_128_bits(secret) => :teach(secret)
    ["learn", code] if is_128_bits(code) => :learn(code)
    ["quiet", count, time] => :report(:quiet(try parse_quiet(count, time)))
    ["got", count] => :report(:got(try Count.of(try number_in(count))))
    else => :report(:entry(try parse_entry(words)))
  }
}

// Tells an instrument how many of its entries it may forget, and which to send again.
pub fn receipt(count: Int, missing: [Int]) -> Text {
  if missing.is_empty() { return "have {count}\n" }
  "have {count} resend {missing.map(number => "{number}").join(" ")}\n"
}

pub type Line =
  | joined(Role, code: Text)
  | present(Role)
  | absent(Role)
  | phrase(number: Int, note_count: Int)
  | reply(answers: Int, note_count: Int)
  | note(offset: Int, length: Int, pitch: Int, velocity: Int)
  | taught(number: Int, note_count: Int)
  | dropped(Role, Fault)
  | scrapped(Role)
  | leeway(ms: Int)
  | ungraded(answers: Int)
  | grade(answers: Int, Verdict, tempo: Int, octaves: Int, mistake_count: Int)
  | missed(index: Int, pitch: Int)
  | added(index: Int, pitch: Int)
  | early(index: Int, pitch: Int, ms: Int)
  | late(index: Int, pitch: Int, ms: Int)

pub spec fn Line.is_mark(self) -> Bool {
  self is :grade(_, _, _, _, _)
    | :missed(_, _)
    | :added(_, _)
    | :early(_, _, _)
    | :late(_, _, _)
    | :ungraded(_)
}

pub fn Line.encode(self) -> Text {
  match self {
    :joined(role, code) => "joined {role.name} {code}"
    :present(role) => "present {role.name}"
    :absent(role) => "absent {role.name}"
    :phrase(number, count) => "phrase {number} {count}"
    :reply(answers, count) => "reply {answers} {count}"
    :note(offset, length, pitch, velocity) => "note {offset} {length} {pitch} {velocity}"
    :taught(number, count) => "taught {number} {count}"
    :dropped(role, fault) => "dropped {role.name} {fault.word}"
    :scrapped(role) => "scrapped {role.name}"
    :leeway(ms) => "leeway {ms}"
    :ungraded(answers) => "ungraded {answers}"
    :grade(answers, verdict, tempo, octaves, count) =>
      "grade {answers} {verdict.name} {tempo} {octaves} {count}"
    :missed(index, pitch) => "missed {index} {pitch}"
    :added(index, pitch) => "added {index} {pitch}"
    :early(index, pitch, ms) => "early {index} {pitch} {ms}"
    :late(index, pitch, ms) => "late {index} {pitch} {ms}"
  }
}

pub fn note_lines(whole: Phrase) -> List<Line> {
  // Every note is delivered as it was played, and the gaps between them are exact.
  claim result.size == whole.notes.size
  claim every i in 0..result.size {
    result[i] is :note(offset, length, pitch, velocity)
      and offset == whole.notes[i].start - whole.notes[0].start
      and length == whole.notes[i].length
      and pitch == whole.notes[i].pitch
      and velocity == whole.notes[i].velocity
  }

  List.filled_by(whole.notes.size, i => {
    note = whole.notes[i]
    :note(whole.offset(i), note.length, note.pitch, note.velocity)
  })
}

// Whether `line` is the one for this mark of the teacher's note `i`.
spec fn reports_mark(line: Line, i: Int, pitch: Int, mark: Mark) -> Bool {
  match line {
    :missed(index, said) => index == i and said == pitch and mark is :missed
    :early(index, said, ms) =>
      index == i and said == pitch and mark is :played(_, :early, lateness) and ms == -lateness
    :late(index, said, ms) =>
      index == i and said == pitch and mark is :played(_, :late, lateness) and ms == lateness
    else => false
  }
}

spec fn is_mistake(mark: Mark) -> Bool { mark is not :played(_, :on_time, _) }

// The verdict, and then a line for each mistake.
pub fn grade_lines(model: Phrase, reply: Phrase, grade: Grade) -> List<Line> {
  proved require marks.is_truthful(model, reply, grade)

  // The players read the grade's verdict, and the number of lines that follow.
  claim result.first() is some(:grade(answers, verdict, percent, octaves, count))
    and answers == reply.notes[0].answers
    and verdict == grade.verdict()
    and percent == grade.tempo.percent()
    and octaves == grade.octaves
    and count == result.size - 1
    and (count > 0) == (verdict == :mistakes)

  // Those are the grade's mistakes in order, with none left out or made up.
  claim result.size == 1 + grade.marks.count(is_mistake) + grade.added.size
  claim every i, mark in grade.marks {
    if is_mistake(mark) {
      reports_mark(result[1 + grade.marks[..i].count(is_mistake)], i, model.notes[i].pitch, mark)
    }
  }

  claim every k, j in grade.added {
    result[result.size - grade.added.size + k] is :added(index, pitch)
      and index == j
      and pitch == reply.notes[j].pitch
  }

  answers = reply.notes[0].answers
  var lines: List<Line> = [
    :grade(answers, grade.verdict(), grade.tempo.percent(), grade.octaves, grade.mistake_count()),
  ]
  spec heading = lines[0]
  for i, mark in grade.marks {
    invariant lines.size == 1 + grade.marks[..i].count(is_mistake) and lines[0] == heading
    invariant every k in 0..i {
      if is_mistake(grade.marks[k]) {
        1 + grade.marks[..k].count(is_mistake) < lines.size
          and reports_mark(
            lines[1 + grade.marks[..k].count(is_mistake)],
            k,
            model.notes[k].pitch,
            grade.marks[k],
          )
      }
    }

    pitch = model.notes[i].pitch
    match mark {
      :missed => lines.push(:missed(i, pitch))
      :played(_, :early, lateness) => lines.push(:early(i, pitch, -lateness))
      :played(_, :late, lateness) => lines.push(:late(i, pitch, lateness))
      :played(_, :on_time, _) => {}
    }
  }

  added: List<Line> = grade.added.map(j => :added(j, reply.notes[j].pitch))
  lines + added
}
