import random
import ./music { echo, notes_of, son }

type Rig { gatherer: Gatherer = Gatherer(), cutter: Cutter = Cutter(), endings: List<Ending> = [] }
type Packet = note(Note) | quiet(Quiet)

fn Rig.deliver(edit self, packet: Packet) {
  match packet {
    :note(note) => @gatherer.receive(note)
    :quiet(quiet) => @gatherer.receive_quiet(quiet)
  }

  @endings.append(@gatherer.feed(edit @cutter, Models()))
}

fn Rig.whole_phrases(self) -> List<List<Note>> {
  @endings.filter_map(ending => if ending is :whole(whole) { copy whole.notes } else { none })
}

// Three phrases of nine notes, with a report after each note and in each rest.
const notes: List<Note> = notes_of(son + echo(son, 5000) + echo(son, 10_000))

fn packets() -> List<Packet> {
  var all = List<Packet>()
  for i, note in notes {
    all.push(:note(note))
    all.push(:quiet(Quiet { count: i + 1, time: note.start + note.length }))
    if i % 9 == 8 {
      all.push(:quiet(Quiet { count: i + 1, time: note.start + 2500 }))
    }
  }

  all
}

test "the phrases are the same however datagrams are reordered and repeated" (seed: u64) {
  var rng = random.new(seed), rig = Rig {}, arrivals = packets()
  arrivals.append(rng.sample(packets(), 20))
  rng.shuffle(edit arrivals)
  for packet in arrivals { rig.deliver(packet) }
  expect rig.endings.size == 3
  expect rig.whole_phrases() == [copy notes[..9], copy notes[9..18], copy notes[18..]]
}

test "a phrase waits for a missing note, even its first or last" {
  missing = notes[each(0..9)]
  var rig = Rig {}
  for packet in packets().filter(packet => packet != :note(missing)) { rig.deliver(packet) }
  expect rig.endings.is_empty()
  expect rig.gatherer.ask(1s) == [missing.number]
  expect rig.gatherer.ask(1100ms) == []
  expect rig.gatherer.ask(1200ms) == [missing.number]

  rig.deliver(:note(missing))
  expect rig.whole_phrases().size == 3 and rig.gatherer.ask(2s) == []
}

test "a note that never comes is given up, and only its phrase is spoiled" {
  missing = notes[each(0..9)]
  var rig = Rig {}
  for packet in packets().filter(packet => packet != :note(missing)) { rig.deliver(packet) }
  for round in 0..=max_asks {
    expect rig.endings.is_empty()
    _ = rig.gatherer.ask(ask_interval * round)
    rig.deliver(:note(notes[26]))
  }

  rig.deliver(:note(missing))
  expect rig.endings[0] == :spoiled(:lost_notes) and rig.endings.size == 3
  expect rig.whole_phrases() == [copy notes[9..18], copy notes[18..]]
}

test "a note far ahead takes up no more than the window" {
  var rig = Rig {}
  rig.deliver(:note(Note { ..notes[0], number: 1 << 48 }))
  rig.deliver(:quiet(Quiet { count: 1 << 48, time: 1 << 48 }))
  expect rig.gatherer.slots.size == window and rig.endings.is_empty()
  expect rig.gatherer.ask(0s).size == max_numbers_per_ask
}
