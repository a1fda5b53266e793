// Puts one instrument's entries back in order, and asks again for those that are missing. An entry
// is a note, a closing or a leeway.
import ./models { Models }
import ./performance { Performance }
import ./phrase { Count, Entry, Outcome, Time, latest_end }
import ./phraser { Phraser, are_real, includes }

const window = 1024  // Entries that are further ahead than this are asked for later.
const ask_interval = 200ms
const max_asks = 40
const max_numbers_per_ask = 64

// An instrument's report that at `time` nothing was sounding, and it had sent `count` entries.
pub data Quiet { count: Count, time: Time }

data Gap { asks: Int = 0, ended_by: Time? = none }
type Slot = arrived(Entry) | missing(Gap)
type Step = entry(Entry) | lost(ended_by: Int) | silence(until: Time)

pub type Gatherer {
  pub readonly next: Int = 0,  // Every entry before this has been passed on, or given up.
  slots: List<Slot> = [],
  latest_quiet: Quiet? = none,
  next_ask: Duration = 0s,
}
  claim every i in 0..@slots.size {
    if @slots[i] is :arrived(entry) { entry.number() == @next + i }
  }

pub fn Gatherer.new() -> Gatherer { Gatherer {} }

fn Gatherer.expect_entries(edit self, count: Int) {
  claim @next == old @next and @latest_quiet == old @latest_quiet
  claim @slots.size == max(old @slots.size, min(count - @next, window))
  claim every i, slot in @slots { slot == ((old @slots).get(i) else :missing(Gap {})) }

  while @slots.size < min(count - @next, window) { @slots.push(:missing(Gap {})) }
}

pub fn Gatherer.receive(edit self, entry: Entry) {
  claim if @next <= entry.number() < @next + window {
    @slots.get(entry.number() - @next) is some(:arrived(_))
  }

  claim @next == old @next and if (old self).is_patient() { @is_patient() }
  claim @keeps_entries(old self) and @keeps_waiting(old self)
  claim every real: Performance {
    if (old self).follows(real) and real.has_entry(entry) { @follows(real) }
  }

  @expect_entries(entry.number() + 1)
  index = entry.number() - @next
  if @slots.get(index) is some(:missing(_)) { @slots[index] = :arrived(entry) }
}

pub fn Gatherer.receive_quiet(edit self, quiet: Quiet) {
  claim if quiet.time >= ((old @latest_quiet)?.time else 0) { @latest_quiet == quiet }
  claim @next == old @next and if (old self).is_patient() { @is_patient() }
  claim @keeps_entries(old self) and @keeps_waiting(old self)
  claim every real: Performance {
    if (old self).follows(real) and real.was_quiet(quiet.count, quiet.time) { @follows(real) }
  }

  @expect_entries(quiet.count)
  for i in 0..min(quiet.count - @next, @slots.size) {
    :missing(gap) = @slots[i] else continue
    @slots[i] = :missing(Gap { ..gap, ended_by: min(gap.ended_by else quiet.time, quiet.time) })
  }

  if quiet.time >= (@latest_quiet?.time else 0) { @latest_quiet = quiet }
}

// Returns the numbers of the entries to ask for now. Call it only on hearing from the instrument,
// so that a link that's down doesn't use up an entry's chances.
pub fn Gatherer.ask(edit self, now: Duration) -> List<Int> {
  claim @next == old @next and @known() == (old self).known() and @keeps_entries(old self)
  claim every real: Performance {
    if (old self).follows(real) { @follows(real) }
  }

  var numbers = List<Int>()
  if now < @next_ask { return numbers }
  for i in 0..@slots.size {
    if numbers.size == max_numbers_per_ask { break }
    :missing(gap) = @slots[i] else continue
    @slots[i] = :missing(Gap { ..gap, asks: gap.asks + 1 })
    numbers.push(@next + i)
  }

  if not numbers.is_empty() { @next_ask = now + ask_interval }
  numbers
}

fn Gatherer.pop(edit self) -> Step? {
  // Entries leave in order, and none is skipped without being called lost.
  claim if result is some(:entry(entry)) { entry.number() == old @next }
  claim @next == old @next + if result is some(:entry(_) | :lost(_)) { 1 } else { 0 }

  // Silence counts only once every entry before it has been accounted for.
  claim if result is some(:silence(until)) {
    (old @latest_quiet) is some(quiet) and quiet.count == @next and quiet.time == until
  }

  claim if (old self).is_patient() { @is_patient() and result is not some(:lost(_)) }
  claim if result is none {
    @slots.first() is not some(:arrived(_)) and @latest_quiet?.count != @next
  }

  claim @keeps_waiting(old self)
    and if result is some(:lost(_)) { (old self).is_out_of_asks(old @next) }
  claim @latest_quiet == if result is some(:silence(_)) { none } else { old @latest_quiet }
  claim @known() == (old self).known() and @keeps_entries(old self)
  claim every real: Performance {
    if (old self).follows(real) {
      @follows(real) and match result {
        some(:entry(entry)) => real.has_entry(entry)
        some(:lost(time)) => real.is_ended_by(old @next, time)
        some(:silence(time)) => real.was_quiet(@next, time)
        none => true
      }
    }
  }

  if @latest_quiet is some(quiet) and quiet.count == @next {
    @latest_quiet = none
    return :silence(quiet.time)
  }

  step: Step = match try @slots.first() {
    :arrived(entry) => :entry(entry)
    :missing(gap) if gap.asks > max_asks => :lost(try @give_up_time(gap))
    :missing(_) => return none
  }

  _ = @slots.remove(0)
  @next += 1
  step
}

// When a missing entry had ended, in case it was a note, or none if it has to wait for a `quiet` to
// say. A take mustn't wait for one, and once a closing or a leeway has come the worst can be
// supposed, since those clear all doubt.
fn Gatherer.give_up_time(self, gap: Gap) -> Int? {
  if gap.ended_by is some(time) { return time }
  if @slots.any(slot => slot is :arrived(:keep(_) | :scrap(_) | :leeway(_, _))) {
    latest_end
  } else {
    none
  }
}

// Gives `phraser` all that's now in order, and returns the outcomes.
pub fn Gatherer.feed(edit self, edit phraser: Phraser, models: Models) -> List<Outcome> {
  claim @known() == (old self).known() and @keeps_entries(old self)

  // Whichever entries are lost, what's called whole is all of a phrase that was really played.
  claim every real: Performance {
    if (old self).can_feed(old phraser, models, real) {
      @follows(real) and phraser.follows(real, @next) and are_real(result, real)
    }
  }

  // With only ordinary notes, unless one is given up or a phrase is too long, nothing is spoiled,
  // skipped or repeated.
  claim every real: Performance {
    if (old self).can_feed(old phraser, models, real)
        and (old self).is_clear(old phraser)
        and real.is_plain() {
      @is_clear(phraser) and cover(result, old @next - (old phraser).held(), @next - phraser.held())
    }
  }

  // A phrase waits no longer than for its notes and a report that its rest is over.
  claim @slots.first() is not some(:arrived(_))
  claim every real: Performance {
    if (old self).can_feed(old phraser, models, real)
        and (old self).is_clear(old phraser)
        and real.is_plain() {
      if is_closed_by(old @latest_quiet, @next, real) { phraser.held() == 0 }
    }
  }

  // A kept take is handed on with its closing, unless one of its own numbers is given up.
  claim every real: Performance, first: Int, end: Int {
    if (old self).can_feed(old phraser, models, real)
        and real.is_kept_within_limits(first, end)
        and (old self).awaits(old phraser, first, end) {
      @awaits(phraser, first, end) or includes(result, first, end)
    }
  }

  var outcomes = List<Outcome>()
  while @pop() is some(step) {
    invariant @known() == (old self).known() and @next >= old @next and @keeps_entries(old self)
    invariant @latest_quiet == old @latest_quiet
      or (@latest_quiet is none and (old @latest_quiet) is some(used) and used.count <= @next)
    invariant every real: Performance {
      if (old self).can_feed(old phraser, models, real) {
        @can_feed(phraser, models, real) and are_real(outcomes, real)
      }
    }

    invariant every real: Performance {
      if (old self).can_feed(old phraser, models, real)
          and (old self).is_clear(old phraser)
          and real.is_plain() {
        @is_clear(phraser)
          and cover(outcomes, old @next - (old phraser).held(), @next - phraser.held())
          and if @latest_quiet is none and is_closed_by(old @latest_quiet, @next, real) {
            phraser.held() == 0
          }
      }
    }

    invariant every real: Performance, first: Int, end: Int {
      if (old self).can_feed(old phraser, models, real)
          and real.is_kept_within_limits(first, end)
          and (old self).awaits(old phraser, first, end) {
        @awaits(phraser, first, end) or includes(outcomes, first, end)
      }
    }

    outcomes.append(match step {
      :entry(entry) => phraser.add(entry, models)
      :silence(until) => phraser.pass_time(until, models)
      :lost(ended_by) => phraser.lose(ended_by, models)
    })
  }

  outcomes
}

pub fn Gatherer.is_waiting(self) -> Bool { not @slots.is_empty() }

// The rest of this file defines terms for the claims above.

// How many entries it knows to have been sent.
pub spec fn Gatherer.known(self) -> Int { @next + @slots.size }

// The entry has arrived, or has been given up.
pub spec fn Gatherer.accounts_for(self, number: Int) -> Bool {
  number < @next or @slots.get(number - @next) is some(:arrived(_))
}

// It holds no later report.
pub spec fn Gatherer.is_news(self, quiet: Quiet) -> Bool {
  quiet.time >= (@latest_quiet?.time else 0)
}

// It has forgotten no entry since `before`.
pub spec fn Gatherer.keeps_entries(self, before: Gatherer) -> Bool {
  every number: Int {
    if before.accounts_for(number) { @accounts_for(number) }
  }
}

// All that it holds is true of what was really played.
pub spec fn Gatherer.follows(self, real: Performance) -> Bool {
  real.is_orderly()
    and 0 <= @next
    and @known() <= real.notes.size
    and (every i in 0..@slots.size { is_true_of(@slots[i], real, @next + i) })
    and if @latest_quiet is some(quiet) { real.was_quiet(quiet.count, quiet.time) }
}

spec fn is_true_of(slot: Slot, real: Performance, number: Int) -> Bool {
  match slot {
    :arrived(entry) => real.has_entry(entry)
    :missing(gap) => if gap.ended_by is some(time) { real.is_ended_by(number, time) }
  }
}

spec fn Gatherer.can_feed(self, phraser: Phraser, models: Models, real: Performance) -> Bool {
  @follows(real) and phraser.follows(real, @next) and real.can_look_up(models, @next, @known())
}

// No entry is about to be given up, or has been lately.
pub spec fn Gatherer.is_clear(self, phraser: Phraser) -> Bool {
  phraser.is_clear() and @is_patient()
}

spec fn Gatherer.is_patient(self) -> Bool {
  every slot in @slots {
    if slot is :missing(gap) { gap.asks <= max_asks }
  }
}

// The closing `end` has yet to be reached, and no number of its take has been given up or is about
// to be.
pub spec fn Gatherer.awaits(self, phraser: Phraser, first: Int, end: Int) -> Bool {
  @next <= end
    and phraser.has_kept_up(first, @next)
    and every number in first..=end { not @is_out_of_asks(number) }
}

spec fn Gatherer.is_out_of_asks(self, number: Int) -> Bool {
  @slots.get(number - @next) is some(:missing(gap)) and gap.asks > max_asks
}

// No number has run out of asks since `before`.
pub spec fn Gatherer.keeps_waiting(self, before: Gatherer) -> Bool {
  every number: Int {
    if @is_out_of_asks(number) { before.is_out_of_asks(number) }
  }
}

// `outcomes` are whole phrases, which have the notes `first..end` between them, in order.
pub spec fn cover(outcomes: [Outcome], first: Int, end: Int) -> Bool {
  last = outcomes.last() else return first == end
  last is :whole(whole)
    and whole.notes[0].number + whole.notes.size == end
    and cover(outcomes[..outcomes.size - 1], first, whole.notes[0].number)
}

// The report shows that the phrase which the first `count` entries end with is over.
spec fn is_closed_by(report: Quiet?, count: Int, real: Performance) -> Bool {
  report is some(quiet) and quiet.count == count and real.is_over(count, quiet.time)
}
