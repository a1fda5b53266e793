// Whole lessons over links that lose, delay, repeat and reorder datagrams.
import random
import server/scenarios { wait }
import ../main { with_server }
import ../music { echo, notes_of, scales, son, tune_of }
import ../phrase { Entry, Note }
import ../plain
import ../script { Script }
import ./classroom { Classroom }
import ./performers { Duet, perform }
import ./players { Player, asked_for }

with scenarios

// Plays its first phrase over a link that loses, delays and reorders notes and reports.
fn Player.play_badly_linked(edit self, notes: [Note], edit rng: random.Rng) {
  var wanted = List.filled_by(notes.size, i => i)
  @lost = wanted
  @play_notes(notes)
  for _ in 0..100 {
    rng.shuffle(edit wanted)
    for number in wanted {
      wait(Duration.from_ms(rng.below(400)))
      if rng.below(3) != 0 { _ = @send(number) }
    }

    wait(250ms)
    [receipt] = @rest() else panic("a report gets one receipt")
    if receipt == "have {notes.size}" { return }
    wanted = asked_for(receipt)
  }

  panic("the notes never got through")
}

fn expect_drawn_lessons(seed: u64, has_takes: Bool, has_leeways: Bool = false) {
  with_server(() => {
    var rng = random.new(seed), duets = List<Duet>()
    for number in 0..2 {
      duets.push(Duet(number, script.draw(edit rng, has_takes, has_leeways)))
    }

    perform(edit duets, edit rng)
    for duet in duets { expect duet.transcripts() == duet.expected }
  })
}

// Takes of these sizes, each naming phrase `answers`.
fn takes_of_sizes(sizes: [Int], answers: Int) -> List<Entry> {
  var entries = List<Entry>()
  for size in sizes {
    first = entries.size
    for note in notes_of(echo(copy scales()[..size], 200 * first), first, answers) {
      entries.push(:marked(note, first))
    }

    entries.push(:keep(entries.size))
  }

  entries
}

test "both players see the same marks, whatever the link does" {
  with_server(() => {
    var rng = random.new(u64(each(0..20))), room = Classroom()
    room.teacher.play_badly_linked(notes_of(son), edit rng)
    room.expect_taught(1, notes_of(son))

    tune = tune_of("67@0 71@300 74@600 74@1200 71@1380 72@1800 73@2100 69@2550 66@3000")
    reply = notes_of(echo(tune, 31_007), answers: 1)
    room.pupil.play_badly_linked(reply, edit rng)
    marks: List<Text> = [
      "grade 1 mistakes 67 0 4",
      "missed 3 74",
      "early 5 71 120",
      "late 7 69 150",
      "added 6 73",
    ]
    room.expect_marks(reply, marks)
  })
}

test "a lesson's phrases and marks depend on its own playing, and on no link or other lesson" (
  seed: u64,
) {
  set_time_limit(120s)
  expect_drawn_lessons(seed, has_takes: false)
}

test "a lesson with kept and scrapped takes depends on no link or other lesson" (seed: u64) {
  set_time_limit(120s)
  expect_drawn_lessons(seed, has_takes: true)
}

test "a lesson whose leeway changes as the pupil plays depends on no link or other lesson" (
  seed: u64,
) {
  set_time_limit(120s)
  expect_drawn_lessons(seed, has_takes: true, has_leeways: true)
}

test "a player who keeps confirming, however slowly, gets every line of any flood in order" {
  set_time_limit(120s)
  with_server(() => {
    var rng = random.new(u64(each(0..4)))
    taught = [512] + List.filled_by(rng.between(1, 8), _ => plain.pick(edit rng, [1, 512, 512]))
    replies = List.filled_by(rng.between(12, 20), _ => plain.pick(edit rng, [1, 1, 3, 200]))
    parts = Script { teacher: takes_of_sizes(taught, 0), pupil: takes_of_sizes(replies, 1) }
    var duet = Duet(0, parts)
    duet.teacher.play_next(513)

    paces = (plain.pick(edit rng, [40, 256]), plain.pick(edit rng, [40, 256]))
    for _ in 0..1000 {
      duet.teacher.flood(paces.0)
      duet.pupil.flood(paces.1)
      if duet.has_enough_lines() { break }
    }

    expect duet.transcripts() == duet.expected
  })
}
