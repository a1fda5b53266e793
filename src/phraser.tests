import ./music { describe, entries_of }

// A lost number is known to have been over by `ended_by`, or else just when it was.
fn Phraser.play(edit self, shorthand: Str, gap: Int = 300, ended_by: Int? = none) -> List<Text> {
  var outcomes = List<Outcome>()
  for number, entry in entries_of(shorthand, gap) {
    outcomes.append(match entry {
      some(arrived) => @add(arrived, Models())
      none => @lose(ended_by else (number * gap + 150), Models())
    })
  }

  outcomes.map(describe)
}

fn Phraser.rest(edit self, time: Time) -> List<Text> { @pass_time(time, Models()).map(describe) }

// What's ended at once, then `rest`, and then what a long silence ends.
fn phrases(shorthand: Str, gap: Int = 300, ended_by: Int? = none) -> Text {
  var phraser = Phraser()
  at_once = phraser.play(shorthand, gap, ended_by)
  (at_once + ["rest"] + phraser.rest(1 << 40)).join(" ")
}

test "a take's first note ends an ordinary phrase, and the note after its closing begins one" {
  expect phrases("o o 2") == "0-1 rest"
  expect phrases("o o 2 2 keep o o") == "0-1 2-3 rest 5-6"
  expect phrases("o o 2 2 scrap o o") == "0-1 scrapped rest 5-6"
}

test "a closing that follows no take neither hurries an ordinary phrase nor throws it away" {
  var phraser = Phraser()
  expect phraser.play(each("o o keep", "o o scrap", "o o scrap keep")) == []
  expect phraser.rest(2449) == [] and phraser.is_in_phrase()
  expect phraser.rest(2450) == ["0-1"] and not phraser.is_in_phrase()
}

test "nothing after a closing is part of the ordinary phrase before it" {
  expect phrases("o o scrap o o") == "0-1 rest 3-4"
  expect phrases("o o keep 3 keep") == "0-1 3-3 rest"
  expect phrases("o o keep ? o") == "0-1 rest lost-notes"
}

test "a loss anywhere in a take is reported without a rest, and spoils no other take" {
  for spoiled in ["? 0 0 keep", "0 ? 0 keep", "0 0 ? keep", "0 0 0 ?", "? ? ? keep", "? ? ? ?"] {
    expect phrases("{spoiled} 4 4 keep") == "lost-notes 4-5 rest"
  }

  expect phrases("0 0 ?") == "lost-notes rest"
  expect phrases("0 0 keep ? 3 keep") == "0-1 lost-notes rest"
  expect phrases("0 0 keep ?") == "0-1 rest lost-notes"
}

test "a lost number spoils the ordinary notes beside it, even if it was a take's" {
  expect phrases("o o ? 2 keep") == "lost-notes rest"
  expect phrases("0 0 ? o o") == "lost-notes rest lost-notes"
  expect phrases("0 0 ? o", gap: 2150) == "lost-notes rest 3-3"
}

test "a closing clears all doubt, however late the lost note might have ended" {
  expect phrases("0 ? 0 keep o o") == "lost-notes rest 4-5"
  expect phrases("o ? scrap o o") == "lost-notes rest 3-4"
  expect phrases("0 ? keep o o", gap: 2150, ended_by: 60_000) == "lost-notes 3-3 rest 4-4"
}

test "ordinary notes stand on their own beside a bad take" {
  expect phrases("0 0 o o") == "bad-take rest 2-3"
  expect phrases("o o 0 keep") == "0-1 bad-take rest"
  expect phrases("0 o 0 scrap") == "bad-take 1-1 bad-take scrapped rest"
}

test "a leeway ends an ordinary phrase at once, and comes after it" {
  expect phrases("o o leeway o o") == "0-1 leeway rest 3-4"
  expect phrases("o o keep leeway") == "0-1 leeway rest"
  expect phrases("leeway 1 1 keep leeway leeway keep scrap") == "leeway 1-2 leeway leeway rest"
}

test "a leeway inside a take makes it bad, just once, and still takes effect" {
  expect phrases(each("0 0 leeway keep", "0 leeway 0 keep")) == "bad-take leeway rest"
  expect phrases("0 leeway leeway 0 scrap") == "bad-take leeway leeway scrapped rest"
  expect phrases("0 leeway 2 keep") == "bad-take leeway 2-2 rest"
  expect phrases("leeway 0 keep") == "leeway bad-take rest"
}

test "a leeway clears all doubt, and no loss spoils it" {
  expect phrases("o ? leeway o o") == "lost-notes leeway rest 3-4"
  expect phrases("0 ? leeway 0 keep") == "lost-notes leeway rest"
}
