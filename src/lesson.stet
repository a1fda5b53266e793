// One lesson, with a seat for the teacher and one for the pupil. A seat takes in its player's
// reports, what they come to waits in the backlog, and src/telling.stet then passes it on.
part telling

import net
import shared_state { Visitor }
import ./backlog { Backlog, Turn }
import ./grading
import ./models { Models }
import ./performance { Performance }
import ./phrase { Leeway, Outcome, Phrase, usual_leeway }
import ./seat { Seat, is_true_of }
import ./ticket { Ticket }
import ./wire { Line, Report, Role }

pub data Outgoing { peer: net.Peer, text: Text }

pub type Lesson {
  teacher: Seat? = none,
  pupil: Seat? = none,
  models: Models = Models(),
  backlog: Backlog = Backlog(),
}

pub fn Lesson.new() -> Lesson { Lesson {} }

pub fn Lesson.visit_tables(edit self, edit visitor: Visitor) {
  for role in Role.all {
    if edit @seat(role) is some(seat) { seat.visit_tables(edit visitor) }
  }
}

fn Lesson.seat(self, role: Role) -> edit Seat? {
  if role == :teacher { @teacher } else { @pupil }
}

fn Lesson.set_seat(edit self, role: Role, take seat: Seat?) {
  if role == :teacher { @teacher = seat } else { @pupil = seat }
}

pub fn Lesson.holder(self, role: Role) -> Ticket? { @seat(role)?.ticket }

pub fn Lesson.is_empty(self) -> Bool { @teacher is none and @pupil is none }

pub fn Lesson.stalled_since(self, role: Role) -> Duration? { @seat(role)?.outbox.stalled_since }

// Whoever has the other seat has no room to be told of a newcomer to this one.
pub fn Lesson.blocks_joins(self, role: Role) -> Bool {
  @seat(role.other()) is some(partner) and partner.outbox.blocks_joins()
}

fn Lesson.blocks_turns(self) -> Bool {
  (@teacher is some(teacher) and teacher.outbox.blocks_turns())
    or (@pupil is some(pupil) and pupil.outbox.blocks_turns())
}

pub fn Lesson.join(edit self, role: Role, ticket: Ticket, code: Str) {
  require @holder(role) is none
  claim @holder(role) == ticket and @keeps(old self, role.other())
  claim identical(@models, old @models) and @backlog == old @backlog
  claim every real: Performance {
    if real.is_orderly() { @follows(role, real) }
  }

  @set_seat(role, Seat(ticket))
  @tell(role, [:joined(role, code)])
  if @models.leeway_in_force != usual_leeway { @tell(role, [:leeway(@models.leeway_in_force)]) }
  if @holder(role.other()) is not none { @tell(role, [:present(role.other())]) }
  @tell(role.other(), [:present(role)])
  if role == :pupil { @deliver_latest_model() }
}

pub fn Lesson.leave(edit self, role: Role) {
  claim @holder(role) is none and @keeps(old self, role.other())
  claim identical(@models, old @models) and @backlog == old @backlog

  if @seat(role) is some(seat) and seat.has_unsettled_playing() {
    @tell(role.other(), [:dropped(role, :lost_notes)])
  }

  @set_seat(role, none)
  @tell(role.other(), [:absent(role)])
}

// Passes on the turns that are waiting, until an outbox blocks them.
fn Lesson.catch_up(edit self) {
  claim @keeps(old self, :teacher) and @keeps(old self, :pupil)
  claim @models.continues(old @models) and @requested_leeway() == (old self).requested_leeway()
  claim if (old @backlog.turns).all(turn => turn.role == :pupil) { identical(@models, old @models) }

  // Each is passed on once and in its order, and waits only while an outbox blocks it.
  claim before Lesson.pass_on(lesson, role, outcome) {
    not lesson.blocks_turns()
      and (old @backlog.turns).get(Lesson.pass_on.calls.size) == Turn { role, outcome }
  }

  claim Lesson.pass_on.calls.size <= old @backlog.turns.size
    and @backlog.turns == (old @backlog.turns)[Lesson.pass_on.calls.size..]
  claim @backlog.turns.is_empty() or @blocks_turns()

  while not @backlog.turns.is_empty() and not @blocks_turns() {
    invariant Lesson.pass_on.calls.size <= old @backlog.turns.size
      and @backlog.turns == (old @backlog.turns)[Lesson.pass_on.calls.size..]

    turn = @backlog.take_oldest()
    @pass_on(turn.role, turn.outcome)
  }
}

fn Lesson.answerable_by(self, role: Role) -> Models {
  if role == :pupil { @models } else { Models() }
}

// Takes in a report, and returns the datagrams that it calls for.
pub fn Lesson.hear(edit self, role: Role, report: Report, now: Duration) -> List<Outgoing> {
  claim @holder(role) == (old self).holder(role) and @keeps(old self, role.other())
  claim @models.continues(old @models) and @is_audience_of(result)
  claim if role == :pupil { @requested_leeway() == (old self).requested_leeway() }
  claim if role == :pupil and (old @backlog.turns).all(turn => turn.role == :pupil) {
    identical(@models, old @models)
  }

  // The report is taken in once, and just what that returned joins the waiting turns, in order.
  claim Seat.take_in.calls.size == 1
  claim before Seat.take_in(seat, taken, models, is_blocked) {
    identical((old self).seat(role), seat)
      and taken == report
      and identical(models, (old self).answerable_by(role))
      and is_blocked == (old @backlog).blocks_intake(role)
  }

  claim Lesson.catch_up.calls.size == 1
  claim before Lesson.catch_up(lesson) {
    last Seat.take_in returned ended
      and lesson.backlog.turns == old @backlog.turns + ended.map(outcome => Turn { role, outcome })
  }

  claim every real: Performance {
    if (old self).follows(role, real)
        and is_true_of(report, real)
        and (old self).seat(role) is some(earlier)
        and @seat(role) is some(later)
        and real.can_look_up(
          (old self).answerable_by(role),
          earlier.gatherer.next,
          later.gatherer.known(),
        ) {
      @follows(role, real)
        and (@requested_leeway() == (old self).requested_leeway()
          or real.has_leeway(@requested_leeway()))
    }
  }

  answerable = @answerable_by(role)
  is_blocked = @backlog.blocks_intake(role)
  edit seat = @seat(role) else panic("a report comes from a seat's holder")
  outcomes = seat.take_in(report, answerable, is_blocked)
  var outgoing = List<Outgoing>()
  if seat.receipt_for(report, now) is some(text) {
    outgoing.push(Outgoing { peer: seat.ticket.peer, text })
  }

  spec added = outcomes.map(outcome => Turn { role, outcome })
  proof backlog.later_turns_decide(@backlog.turns, added, @models.leeway_in_force)
  @backlog.add(role, outcomes)
  @catch_up()
  outgoing + @take_datagrams(role, now)
}

// Returns the lines that are due to both seats. `heard` is the one that has just sent something.
pub fn Lesson.take_datagrams(edit self, heard: Role?, now: Duration) -> List<Outgoing> {
  claim @keeps(old self, :teacher) and @keeps(old self, :pupil)
  claim identical(@models, old @models) and @backlog == old @backlog and @is_audience_of(result)

  var outgoing = List<Outgoing>()
  for role in Role.all {
    invariant (old self).is_audience_of(outgoing)

    edit seat = @seat(role) else continue
    for text in seat.take_datagrams(now, heard == role) {
      outgoing.push(Outgoing { peer: seat.ticket.peer, text })
    }
  }

  outgoing
}

// The rest of this file defines terms for the claims above.

// The latest leeway that the teacher has asked for, which the teacher's next phrase will have. It's
// ahead of the models' `leeway_in_force` while it waits in the backlog.
pub spec fn Lesson.requested_leeway(self) -> Int {
  backlog.leeway_after(@backlog.turns, @models.leeway_in_force)
}

// Each datagram is for someone who has a seat here.
pub spec fn Lesson.is_audience_of(self, outgoing: [Outgoing]) -> Bool {
  every datagram in outgoing {
    @holder(:teacher)?.peer == datagram.peer or @holder(:pupil)?.peer == datagram.peer
  }
}

// The seat has the same holder as `before`, and nothing more of their playing.
spec fn Lesson.keeps(self, before: Lesson, role: Role) -> Bool {
  earlier = before.seat(role) else return @seat(role) is none
  @seat(role) is some(seat) and seat.keeps(earlier)
}

spec fn Lesson.follows(self, role: Role, real: Performance) -> Bool {
  @seat(role) is some(seat) and seat.follows(real)
}
