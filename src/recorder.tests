import ./music { describe, entries_of, notes_of }

fn takes_in(entries: [Entry?]) -> List<Text> {
  var recorder = Recorder(), outcomes = List<Text>()
  for entry in entries {
    ended = if entry is some(arrived) { recorder.add(arrived) } else { recorder.lose() }
    if ended is some(outcome) { outcomes.push(describe(outcome)) }
  }

  outcomes
}

fn takes(shorthand: Str, gap: Int = 300) -> List<Text> { takes_in(entries_of(shorthand, gap)) }

test "a take ends at its closing, whatever its silences" {
  gap = each(0, 300, 60_000)
  expect takes("0 0 0", gap) == []
  expect takes("0 0 0 keep 4 scrap o 7 keep", gap) == ["0-2", "scrapped", "7-7"]
}

test "a closing that follows no take does nothing" {
  expect takes("keep scrap o keep o scrap") == []
  expect takes("0 keep keep scrap") == ["0-0"]
  expect takes("0 scrap keep scrap") == ["scrapped"]
}

test "a take is dropped as soon as a number in it is lost, and only that take" {
  expect takes("0 0 ?") == ["lost-notes"]
  expect takes("0 ? 0 keep 4 4 keep ?") == ["lost-notes", "4-5"]
  expect takes("0 0 ? 3 keep") == ["lost-notes", "3-3"]
  expect takes("0 ? 0 scrap") == ["lost-notes", "scrapped"]
}

test "a later keep doesn't save a take whose scrap was lost" {
  expect takes("0 0 ? keep") == ["lost-notes"]
  expect takes("0 0 ? ? 3 keep") == ["lost-notes"]
}

test "a take whose first notes are lost isn't passed on, and isn't called bad" {
  expect takes("? 0 0 keep") == [] and takes("o ? ? 1 keep") == []
}

test "a take is bad if anything else arrives between its FIRST and its closing" {
  shorthand = each("0 0 o keep", "0 0 1 0 keep", "o 0 0 keep", "o ? 0 keep", "keep 0 keep")
  expect takes(shorthand) == ["bad-take"]
  expect takes("0 0 2 2 keep") == ["bad-take", "2-3"]
  expect takes("0 keep 0 keep") == ["0-0", "bad-take"]
  expect takes("0 o 0 keep") == ["bad-take", "bad-take"]
}

test "a take has the limits of any phrase" {
  expect takes("0 ".repeat(512) + "keep") == ["0-511"]
  expect takes("0 ".repeat(each(513, 2000)) + "keep") == ["too-long"]
  expect takes("0 0 keep", gap: 3_600_000) == ["0-1"]
  expect takes("0 0 keep", gap: 3_600_001) == ["too-long"]

  backward: List<Entry?> =
    notes_of([(500, 60), (400, 62), (9000, 64)]).map(note => :marked(note, 0))
  expect takes_in(backward + [:keep(3)]) == ["bad-times"]
}
