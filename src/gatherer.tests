import random
import ./music { echo, notes_of, son, whole_of }
import ./phrase { Note }
import ./plain

type Rig {
  gatherer: Gatherer = Gatherer(),
  phraser: Phraser = Phraser(),
  models: Models = Models(),
  outcomes: List<Outcome> = [],
  now: Duration = 0s,
}

type Packet = entry(Entry) | quiet(Quiet)

fn Rig.deliver(edit self, packet: Packet) {
  match packet {
    :entry(entry) => @gatherer.receive(entry)
    :quiet(quiet) => @gatherer.receive_quiet(quiet)
  }

  @outcomes.append(@gatherer.feed(edit @phraser, @models))
}

fn Rig.whole_phrases(self) -> List<List<Note>> {
  @outcomes.filter_map(outcome => if outcome is :whole(whole) { copy whole.notes } else { none })
}

// Three phrases of nine notes, with a report after each note and in each rest.
const notes: List<Note> = notes_of(son + echo(son, 5000) + echo(son, 10_000))

fn packets() -> List<Packet> {
  var all = List<Packet>()
  for i, note in notes {
    all.push(:entry(:ordinary(note)))
    all.push(:quiet(Quiet { count: i + 1, time: note.start + note.length }))
    if i % 9 == 8 {
      all.push(:quiet(Quiet { count: i + 1, time: note.start + 2500 }))
    }
  }

  all
}

test "the phrases are the same however datagrams are reordered and repeated" (seed: u64) {
  var rng = random.new(seed), rig = Rig {}, arrivals = packets()
  arrivals.append(rng.sample(packets(), 20))
  rng.shuffle(edit arrivals)
  for packet in arrivals { rig.deliver(packet) }
  expect rig.outcomes.size == 3
  expect rig.whole_phrases() == [copy notes[..9], copy notes[9..18], copy notes[18..]]
}

test "a phrase waits for a missing note, even its first or last" {
  missing = notes[each(0..9)]
  var rig = Rig {}
  for packet in packets().filter(packet => packet != :entry(:ordinary(missing))) {
    rig.deliver(packet)
  }

  expect rig.outcomes.is_empty()
  expect rig.gatherer.ask(1s) == [missing.number]
  expect rig.gatherer.ask(1100ms) == []
  expect rig.gatherer.ask(1200ms) == [missing.number]

  rig.deliver(:entry(:ordinary(missing)))
  expect rig.whole_phrases().size == 3 and rig.gatherer.ask(2s) == []
}

test "a note that never comes is given up, and only its phrase is spoiled" {
  missing = notes[each(0..9)]
  var rig = Rig {}
  for packet in packets().filter(packet => packet != :entry(:ordinary(missing))) {
    rig.deliver(packet)
  }

  for round in 0..=max_asks {
    expect rig.outcomes.is_empty()
    _ = rig.gatherer.ask(ask_interval * round)
    rig.deliver(:entry(:ordinary(notes[26])))
  }

  rig.deliver(:entry(:ordinary(missing)))
  expect rig.outcomes[0] == :spoiled(:lost_notes) and rig.outcomes.size == 3
  expect rig.whole_phrases() == [copy notes[9..18], copy notes[18..]]
}

test "a note far ahead takes up no more than the window" {
  var rig = Rig {}
  rig.deliver(:entry(:ordinary(Note { ..notes[0], number: 1 << 48 })))
  rig.deliver(:quiet(Quiet { count: 1 << 48, time: 1 << 48 }))
  expect rig.gatherer.slots.size == window and rig.outcomes.is_empty()
  expect rig.gatherer.ask(0s).size == max_numbers_per_ask
}

// Asks until the entries that are missing have had all their chances.
fn Rig.give_up(edit self) {
  for _ in 0..=max_asks {
    @now += ask_interval
    _ = @gatherer.ask(@now)
  }
}

test "a note that no quiet has counted is given up for a closing, and may have been long" {
  var rig = Rig {}
  for note in notes[1..] { rig.deliver(:entry(:ordinary(note))) }
  rig.give_up()
  rig.deliver(:entry(:ordinary(notes[1])))
  expect rig.gatherer.next == 0

  rig.deliver(:entry(each(Entry.keep(27), Entry.scrap(27))))
  expect rig.gatherer.next == 28 and rig.outcomes == [:spoiled(:lost_notes)]
}

test "a number that no quiet has counted is given up for a leeway" {
  var rig = Rig {}
  rig.deliver(:entry(:leeway(1, 100)))
  expect rig.outcomes.is_empty()
  rig.give_up()
  rig.deliver(:entry(:leeway(1, 100)))
  expect rig.outcomes == [:spoiled(:lost_notes), :leeway(100)]
}

// A teacher's phrases, and what a pupil plays after them. With no phrases, it's as for a teacher.
data Playing { taught: List<List<Note>>, played: List<Note> }

fn draw_playing(edit rng: random.Rng) -> Playing {
  taught = plain.phrases_in(plain.draw_notes(edit rng, rng.below(12)))
  Playing { taught, played: plain.draw_notes(edit rng, rng.between(1, 25), taught.size) }
}

fn Playing.rig(self) -> Rig {
  var rig = Rig {}
  for model in @taught { rig.models.add(whole_of(model)) }
  rig
}

fn Playing.last_report(self) -> Packet {
  :quiet(Quiet { count: @played.size, time: plain.end_of(@played) + 100_000 })
}

// The entries, and reports from the start, the end or any moment of the silences between them. Some
// come twice, and each is overtaken by a few others or by many.
fn draw_arrivals(edit rng: random.Rng, entries: [Entry]) -> List<Packet> {
  var sent = List<Packet>()
  for count, entry in entries {
    silent_from = plain.end_of(plain.notes_in(entries[..count]))
    until = plain.notes_in(entries[count..]).first()?.start else (silent_from + 100_000)
    if silent_from <= until {
      times = [silent_from, rng.between(silent_from, until), until]
      for time in rng.sample(times, rng.below(4)) { sent.push(:quiet(Quiet { count, time })) }
    }

    sent.push(:entry(entry))
  }

  jitter = plain.pick(edit rng, [1, 5, 100])
  var timed = List<(Int, Packet)>()
  for at, packet in sent {
    for _ in 0..plain.pick(edit rng, [1, 1, 2]) { timed.push((at + rng.below(jitter), packet)) }
  }

  timed.sorted_by(((at, _)) => at).map(((_, packet)) => packet)
}

fn Playing.arrivals(self, edit rng: random.Rng) -> List<Packet> {
  draw_arrivals(edit rng, plain.without_takes(@played))
}

test "any playing makes the same phrases on any link" (seed: u64) {
  var rng = random.new(seed)
  for _ in 0..20 {
    playing = draw_playing(edit rng)
    var rig = playing.rig()
    for packet in playing.arrivals(edit rng) + [playing.last_report()] { rig.deliver(packet) }
    expect rig.whole_phrases() == plain.phrases_in(playing.played, playing.taught)
    expect rig.outcomes.all(outcome => outcome is :whole(_))
  }
}

test "whichever notes are lost, no part of a phrase passes for a whole one" (seed: u64) {
  var rng = random.new(seed)
  for _ in 0..20 {
    playing = draw_playing(edit rng)
    lost = rng.sample(playing.played, rng.between(1, min(4, playing.played.size)))
    var rig = playing.rig()
    for packet in playing.arrivals(edit rng) + [playing.last_report()] {
      if rng.below(8) == 0 { rig.give_up() }  // even on notes that are only late
      if packet is :entry(:ordinary(note)) and lost.has(note) { continue }
      rig.deliver(packet)
    }

    rig.give_up()
    rig.deliver(playing.last_report())
    intact = plain.phrases_in(playing.played, playing.taught)
      .filter(phrase => not phrase.any(note => lost.has(note)))
    whole = rig.whole_phrases()
    expect whole == intact.filter(phrase => whole.has(phrase))

    // The losses are reported, and playing that comes after a long rest isn't held against them.
    start = plain.end_of(playing.played) + 1_000_000
    again = notes_of([(start, 60)], playing.played.size, playing.taught.size)
    rig.deliver(:entry(:ordinary(again[0])))
    rig.deliver(:quiet(Quiet { count: playing.played.size + 1, time: start + 100_000 }))
    expect rig.outcomes.has(:spoiled(:lost_notes)) and rig.whole_phrases() == whole + [again]
  }
}

fn long_after(entries: [Entry], ms: Int = 1_000_000) -> Packet {
  :quiet(Quiet { count: entries.size, time: plain.end_of(plain.notes_in(entries)) + ms })
}

test "any playing with takes makes the same phrases on any link" (seed: u64, has_leeways: Bool) {
  var rng = random.new(seed)
  for _ in 0..20 {
    playing = draw_playing(edit rng)
    entries = plain.draw_takes(edit rng, playing.played, has_leeways)
    var rig = playing.rig()
    for packet in draw_arrivals(edit rng, entries) + [long_after(entries)] { rig.deliver(packet) }
    var expected = List<(Int, Outcome)>()
    for (number, ms) in plain.leeways_in(entries) { expected.push((number, :leeway(ms))) }
    for turn in plain.turns_in(entries, playing.taught) {
      outcome: Outcome = if turn.is_scrapped() { :scrapped } else { :whole(whole_of(turn.notes)) }
      expected.push((turn.notes[0].number, outcome))
    }

    expect rig.outcomes
      == expected.sorted_by(((number, _)) => number).map(((_, outcome)) => outcome)
  }
}

test "whatever is lost, a kept take or a leeway gets through just if all of it arrives" (
  seed: u64,
  has_leeways: Bool,
) {
  var rng = random.new(seed)
  for _ in 0..20 {
    playing = draw_playing(edit rng)
    entries = plain.draw_takes(edit rng, playing.played, has_leeways)
    lost = rng.sample(entries, rng.between(1, min(4, entries.size)))
    var rig = playing.rig()
    for packet in draw_arrivals(edit rng, entries) + [long_after(entries)] {
      if packet is not :entry(entry) or not lost.has(entry) { rig.deliver(packet) }
    }

    // A lost note may have sounded until the first report that counts it, so the rest comes later.
    rig.give_up()
    rig.deliver(long_after(entries, 1_002_000))
    expect rig.outcomes.has(:spoiled(:lost_notes))
    expect rig.outcomes.all(outcome => outcome is not :spoiled(:bad_take | :bad_times | :too_long))

    set = rig.outcomes.filter_map(outcome => if outcome is :leeway(ms) { ms } else { none })
    expect set
      == plain.leeways_in(entries.filter(entry => not lost.has(entry))).map(((_, ms)) => ms)

    // An ordinary phrase may be spoiled too, but only by a loss since the last closing or leeway to
    // arrive.
    whole = rig.whole_phrases()
    var expected = List<List<Note>>()
    for turn in plain.turns_in(entries, playing.taught).filter(turn => not turn.is_scrapped()) {
      first = turn.notes[0].number
      end = first + turn.notes.size
      since = entries[..first].find_last_where(entry => {
        entry is :keep(_) | :scrap(_) | :leeway(_, _) and not lost.has(entry)
      }) else 0

      is_any_lost = lost.any(entry => first <= entry.number() < end or turn.closing == entry)
      is_in_doubt = turn.closing is none and lost.any(entry => since <= entry.number() <= end)
      if not is_any_lost and (not is_in_doubt or whole.has(turn.notes)) {
        expected.push(turn.notes)
      }
    }

    expect whole == expected
  }
}
