// One player's seat in a lesson. It takes in that player's reports, and holds the lines that are on
// their way back.
import shared_state { Visitor }
import ./gatherer { Gatherer }
import ./models { Models }
import ./outbox { Outbox }
import ./performance { Performance }
import ./phrase { Outcome }
import ./phraser { Phraser }
import ./ticket { Ticket }
import ./wire { Line, Report }

pub type Seat {
  pub readonly ticket: Ticket,
  pub readonly gatherer: Gatherer = Gatherer(),
  phraser: Phraser = Phraser(),
  pub readonly outbox: Outbox = Outbox(),
  pub readonly told: ProofOnly<List<Line>> = proof_only([]),  // every line put in the outbox
}

pub fn Seat.new(ticket: Ticket) -> Seat { Seat { ticket } }

pub fn Seat.visit_tables(edit self, edit visitor: Visitor) { @outbox.visit_tables(edit visitor) }

// Returns the outcomes that the report settles. If the intake `is_blocked`, they're left for a
// later report to return.
pub fn Seat.take_in(edit self, report: Report, models: Models, is_blocked: Bool) -> List<Outcome> {
  claim @ticket == old @ticket and @told == old @told
  claim if is_blocked { result.is_empty() and @gatherer.next == old @gatherer.next }

  // Whichever true reports arrive, in whatever order, a whole phrase is one that was really played.
  claim every real: Performance {
    if (old self).follows(real)
        and is_true_of(report, real)
        and real.can_look_up(models, old @gatherer.next, @gatherer.known()) {
      @follows(real) and phraser.are_real(result, real)
    }
  }

  // With only ordinary notes, and until one is given up, those come one after another, with none
  // spoiled or left out.
  claim every real: Performance {
    if (old self).follows(real)
        and is_true_of(report, real)
        and real.can_look_up(models, old @gatherer.next, @gatherer.known())
        and (old @gatherer).is_clear(old @phraser)
        and real.is_plain() {
      @gatherer.is_clear(@phraser) and gatherer.cover(result, (old self).handed_on(), @handed_on())
    }
  }

  // A kept take is handed on with its closing, whatever is lost that isn't part of it.
  claim every real: Performance, first: Int, end: Int {
    if (old self).follows(real)
        and is_true_of(report, real)
        and real.can_look_up(models, old @gatherer.next, @gatherer.known())
        and real.is_kept_within_limits(first, end)
        and (old @gatherer).awaits(old @phraser, first, end) {
      @gatherer.awaits(@phraser, first, end) or phraser.includes(result, first, end)
    }
  }

  // No entry is ignored, unless it's far ahead, and one waits only for those before it.
  claim if report is :entry(entry) and entry.number() < old @gatherer.next + 1024 {
    @gatherer.accounts_for(entry.number())
  }

  claim @gatherer.keeps_entries(old @gatherer)
  claim is_blocked or not @gatherer.accounts_for(@gatherer.next)

  // Once a phrase's notes are in, a new report that its rest is over hands it on.
  claim every real: Performance {
    if (old self).follows(real)
        and is_true_of(report, real)
        and real.can_look_up(models, old @gatherer.next, @gatherer.known())
        and (old @gatherer).is_clear(old @phraser)
        and real.is_plain()
        and not is_blocked
        and report is :quiet(quiet)
        and (old @gatherer).is_news(quiet)
        and quiet.count == @gatherer.next
        and real.is_over(quiet.count, quiet.time) {
      @handed_on() == quiet.count
    }
  }

  match report {
    :entry(entry) => @gatherer.receive(entry)
    :quiet(quiet) => @gatherer.receive_quiet(quiet)
    :got(count) => @outbox.confirm(count)
  }

  if is_blocked { [] } else { @gatherer.feed(edit @phraser, models) }
}

// The `have` that answers a report, if it's a `quiet` or it's time to ask for missing entries.
pub fn Seat.receipt_for(edit self, report: Report, now: Duration) -> Text? {
  missing = @gatherer.ask(now)
  if report is :quiet(_) or not missing.is_empty() {
    wire.receipt(@gatherer.next, missing)
  } else {
    none
  }
}

// Whether some of the player's playing would be lost if the seat were.
pub fn Seat.has_unsettled_playing(self) -> Bool {
  @phraser.is_in_phrase() or @gatherer.is_waiting()
}

pub fn Seat.tell(edit self, lines: [Line]) {
  claim identical(self, Seat { ..old self, outbox: @outbox, told: @told })
  claim @told == old @told + lines
  claim Outbox.push.calls.size == lines.size
  claim before Outbox.push(_, text) { text == lines[Outbox.push.calls.size].encode() }

  for line in lines { @outbox.push(line.encode()) }
  @told = proof_only(@told + lines)
}

pub fn Seat.take_datagrams(edit self, now: Duration, was_just_heard: Bool) -> List<Text> {
  @outbox.take_datagrams(now, was_just_heard)
}

// The rest of this file defines terms for the claims above, and for the lesson's.

// Its gatherer and phraser hold only what's true of `real`.
pub spec fn Seat.follows(self, real: Performance) -> Bool {
  @gatherer.follows(real) and @phraser.follows(real, @gatherer.next)
}

pub spec fn is_true_of(report: Report, real: Performance) -> Bool {
  match report {
    :entry(entry) => real.has_entry(entry)
    :quiet(quiet) => real.was_quiet(quiet.count, quiet.time)
    :got(_) => true
  }
}

spec fn Seat.handed_on(self) -> Int { @gatherer.next - @phraser.held() }

// It has the same holder as `earlier`, and nothing more of their playing.
pub spec fn Seat.keeps(self, earlier: Seat) -> Bool {
  identical(self, Seat { ..earlier, outbox: @outbox, told: @told })
}
