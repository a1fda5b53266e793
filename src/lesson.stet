// One lesson, with a seat for the teacher and one for the pupil.
import net
import shared_state { Visitor }
import ./grading
import ./models { Models }
import ./performance { Performance }
import ./phrase { Leeway, Outcome, Phrase, usual_leeway }
import ./seat { Seat, is_true_of }
import ./ticket { Ticket }
import ./wire { Line, Report, Role }

// Once this many of a player's notes are waiting to be passed on, the rest stay in the gatherer.
// That has a window, so the instrument has to keep whatever is beyond it.
const max_waiting_notes = 1024

pub data Outgoing { peer: net.Peer, text: Text }

data Turn { role: Role, outcome: Outcome }

// What has no notes counts as one.
fn Turn.size(self) -> Int {
  if @outcome is :whole(whole) { whole.notes.size } else { 1 }
}

pub type Lesson {
  teacher: Seat? = none,
  pupil: Seat? = none,
  models: Models = Models(),

  // What has ended, and waits for room in the outboxes. Both players' turns are in one list, so
  // that later phrases can't make the lesson forget the one that a waiting reply answers.
  waiting: List<Turn> = [],
}

pub fn Lesson.new() -> Lesson { Lesson {} }

pub fn Lesson.visit_tables(edit self, edit visitor: Visitor) {
  for role in Role.all {
    if edit @seat(role) is some(seat) { seat.visit_tables(edit visitor) }
  }
}

fn Lesson.seat(self, role: Role) -> edit Seat? {
  if role == :teacher { @teacher } else { @pupil }
}

fn Lesson.set_seat(edit self, role: Role, take seat: Seat?) {
  if role == :teacher { @teacher = seat } else { @pupil = seat }
}

pub fn Lesson.holder(self, role: Role) -> Ticket? { @seat(role)?.ticket }

pub fn Lesson.is_empty(self) -> Bool { @teacher is none and @pupil is none }

pub fn Lesson.stalled_since(self, role: Role) -> Duration? { @seat(role)?.outbox.stalled_since }

// Whoever has the other seat has room to be told of it.
pub fn Lesson.can_admit(self, role: Role) -> Bool {
  not (@seat(role.other()) is some(seat) and seat.outbox.is_at_limit())
}

fn Lesson.has_room(self) -> Bool {
  not (@teacher is some(teacher) and teacher.outbox.is_full())
    and not (@pupil is some(pupil) and pupil.outbox.is_full())
}

fn Lesson.is_held_up(self, role: Role) -> Bool {
  @waiting.sum(turn => if turn.role == role { turn.size() } else { 0 }) >= max_waiting_notes
}

fn Lesson.tell(edit self, role: Role, lines: [Line]) {
  // Marks can only be told to both players.
  proved require every line in lines { not line.is_mark() }
  claim @has_told(old self, role, lines) and @has_told(old self, role.other(), [])
  claim identical(@models, old @models)

  if edit @seat(role) is some(seat) { seat.tell(lines) }
}

fn Lesson.tell_both(edit self, lines: [Line]) {
  claim @has_told(old self, :teacher, lines) and @has_told(old self, :pupil, lines)
  claim identical(@models, old @models)

  if edit @teacher is some(seat) { seat.tell(lines) }
  if edit @pupil is some(seat) { seat.tell(lines) }
}

pub fn Lesson.join(edit self, role: Role, ticket: Ticket, code: Str) {
  require @holder(role) is none
  claim @holder(role) == ticket and @keeps(old self, role.other())
  claim identical(@models, old @models) and @waiting == old @waiting
  claim every real: Performance {
    if real.is_orderly() { @follows(role, real) }
  }

  @set_seat(role, Seat(ticket))
  @tell(role, [:joined(role, code)])
  if @models.leeway != usual_leeway { @tell(role, [:leeway(@models.leeway)]) }
  if @holder(role.other()) is not none { @tell(role, [:present(role.other())]) }
  @tell(role.other(), [:present(role)])
  if role == :pupil { @deliver_latest_model() }
}

pub fn Lesson.leave(edit self, role: Role) {
  claim @holder(role) is none and @keeps(old self, role.other())
  claim identical(@models, old @models) and @waiting == old @waiting

  if @seat(role) is some(seat) and seat.has_unsettled_playing() {
    @tell(role.other(), [:dropped(role, :lost_notes)])
  }

  @set_seat(role, none)
  @tell(role.other(), [:absent(role)])
}

fn Lesson.deliver_latest_model(edit self) {
  claim identical(@models, old @models) and @has_told(old self, :teacher, [])
  claim match @models.get(@models.latest) {
    some(model) => @has_told(
      old self,
      :pupil,
      [:phrase(@models.latest, model.notes.size)] + wire.note_lines(model.value),
    )
    none => @has_told(old self, :pupil, [])
  }

  model = @models.get(@models.latest) else return
  @tell(:pupil, [:phrase(@models.latest, model.notes.size)])
  @tell(:pupil, wire.note_lines(model.value))
}

fn Lesson.pass_on_model(edit self, model: Phrase) {
  // The pupil is sent this phrase, under the number by which replies are graded against it.
  claim @models.latest == old @models.latest + 1 and @models.continues(old @models)
  claim @models.get(@models.latest) is some(kept) and identical(kept.value, model)
  claim @models.leeway == old @models.leeway and @models.leeway_of(@models.latest) == @models.leeway
  claim @has_told(old self, :teacher, [:taught(@models.latest, model.notes.size)])
  claim @has_told(
    old self,
    :pupil,
    [:phrase(@models.latest, model.notes.size)] + wire.note_lines(model),
  )

  @models.add(model)
  @tell(:teacher, [:taught(@models.latest, model.notes.size)])
  @deliver_latest_model()
}

fn Lesson.pass_on_reply(edit self, reply: Phrase) {
  // The teacher is sent the reply, and both get its grade against the phrase that it names, with
  // that phrase's leeway.
  spec named = reply.notes[0].answers
  spec heard = [Line.reply(named, reply.notes.size)] + wire.note_lines(reply)
  claim identical(@models, old @models)
  claim match @models.get(named) {
    some(model) => {
      grade = grading.grade(model.value, reply, @models.leeway_of(named))
      marks = wire.grade_lines(model.value, reply, grade)
      @has_told(old self, :teacher, heard + marks) and @has_told(old self, :pupil, marks)
    }
    none => @has_told(old self, :teacher, heard + [:ungraded(named)])
      and @has_told(old self, :pupil, [:ungraded(named)])
  }

  answers = reply.notes[0].answers
  @tell(:teacher, [:reply(answers, reply.notes.size)])
  @tell(:teacher, wire.note_lines(reply))
  model = @models.get(answers) else return @tell_both([:ungraded(answers)])
  grade = grading.grade(model.value, reply, @models.leeway_of(answers))
  @tell_both(wire.grade_lines(model.value, reply, grade))
}

fn Lesson.set_leeway(edit self, role: Role, leeway: Leeway) {
  require role == :teacher  // The relay refuses a pupil's before it's counted.
  claim @models.leeway == leeway and @models.continues(old @models)
  claim @has_told(old self, :teacher, [:leeway(leeway)])
    and @has_told(old self, :pupil, [:leeway(leeway)])

  @models.set_leeway(leeway)
  @tell_both([:leeway(leeway)])
}

fn Lesson.pass_on(edit self, role: Role, outcome: Outcome) {
  claim @keeps(old self, :teacher) and @keeps(old self, :pupil)
  claim @models.continues(old @models) and @waiting == old @waiting

  // Of a spoiled phrase, nothing is delivered, graded or kept to grade against.
  claim if outcome is :spoiled(fault) {
    identical(@models, old @models)
      and @has_told(old self, :teacher, [:dropped(role, fault)])
      and @has_told(old self, :pupil, [:dropped(role, fault)])
  }

  // Nor of a scrapped take, which so uses no phrase number.
  claim if outcome is :scrapped {
    identical(@models, old @models)
      and @has_told(old self, :teacher, [:scrapped(role)])
      and @has_told(old self, :pupil, [:scrapped(role)])
  }

  // The leeway changes only when the teacher sets it, and then both are told.
  claim @models.leeway == if outcome is :leeway(ms) { ms } else { old @models.leeway }
  claim if outcome is :leeway(ms) {
    role == :teacher
      and @has_told(old self, :teacher, [:leeway(ms)])
      and @has_told(old self, :pupil, [:leeway(ms)])
  }

  claim if role == :pupil { identical(@models, old @models) }
  claim before Lesson.pass_on_model(_, model) { role == :teacher and outcome == :whole(model) }
  claim before Lesson.pass_on_reply(_, reply) { role == :pupil and outcome == :whole(reply) }
  claim Lesson.pass_on_model.calls.size + Lesson.pass_on_reply.calls.size
    == if outcome is :whole(_) { 1 } else { 0 }

  match outcome {
    :whole(whole) => if role == :teacher { @pass_on_model(whole) } else { @pass_on_reply(whole) }
    :spoiled(fault) => @tell_both([:dropped(role, fault)])
    :scrapped => @tell_both([:scrapped(role)])
    :leeway(leeway) => @set_leeway(role, leeway)
  }
}

// Passes on the turns that are waiting, for as long as both outboxes have room.
fn Lesson.catch_up(edit self) {
  claim @keeps(old self, :teacher) and @keeps(old self, :pupil)
  claim @models.continues(old @models) and @leeway() == (old self).leeway()
  claim if (old @waiting).all(turn => turn.role == :pupil) { identical(@models, old @models) }

  // Each is passed on once and in its order, and waits only while an outbox is full.
  claim before Lesson.pass_on(lesson, role, outcome) {
    lesson.has_room() and (old @waiting).get(Lesson.pass_on.calls.size) == Turn { role, outcome }
  }

  claim Lesson.pass_on.calls.size <= old @waiting.size
    and @waiting == (old @waiting)[Lesson.pass_on.calls.size..]
  claim @waiting.is_empty() or not @has_room()

  while not @waiting.is_empty() and @has_room() {
    invariant Lesson.pass_on.calls.size <= old @waiting.size
      and @waiting == (old @waiting)[Lesson.pass_on.calls.size..]

    turn = @waiting.remove(0)
    @pass_on(turn.role, turn.outcome)
  }
}

fn Lesson.answerable_by(self, role: Role) -> Models {
  if role == :pupil { @models } else { Models() }
}

// Takes in a report, and returns the datagrams that it calls for.
pub fn Lesson.hear(edit self, role: Role, report: Report, now: Duration) -> List<Outgoing> {
  claim @holder(role) == (old self).holder(role) and @keeps(old self, role.other())
  claim @models.continues(old @models) and @is_audience_of(result)
  claim if role == :pupil { @leeway() == (old self).leeway() }
  claim if role == :pupil and (old @waiting).all(turn => turn.role == :pupil) {
    identical(@models, old @models)
  }

  // The report is taken in once, and just what that returned joins the waiting turns, in order.
  claim Seat.take_in.calls.size == 1
  claim before Seat.take_in(seat, taken, models, is_held_up) {
    identical((old self).seat(role), seat)
      and taken == report
      and identical(models, (old self).answerable_by(role))
      and is_held_up == (old self).is_held_up(role)
  }

  claim Lesson.catch_up.calls.size == 1
  claim before Lesson.catch_up(lesson) {
    last Seat.take_in returned ended
      and lesson.waiting == old @waiting + ended.map(outcome => Turn { role, outcome })
  }

  claim every real: Performance {
    if (old self).follows(role, real)
        and is_true_of(report, real)
        and (old self).seat(role) is some(earlier)
        and @seat(role) is some(later)
        and real.can_look_up(
          (old self).answerable_by(role),
          earlier.gatherer.next,
          later.gatherer.known(),
        ) {
      @follows(role, real) and (@leeway() == (old self).leeway() or real.has_leeway(@leeway()))
    }
  }

  answerable = @answerable_by(role)
  is_held_up = @is_held_up(role)
  edit seat = @seat(role) else panic("a report comes from a seat's holder")
  outcomes = seat.take_in(report, answerable, is_held_up)
  var outgoing = List<Outgoing>()
  if seat.receipt_for(report, now) is some(text) {
    outgoing.push(Outgoing { peer: seat.ticket.peer, text })
  }

  turns = outcomes.map(outcome => Turn { role, outcome })
  proof later_turns_decide(@waiting, turns, @models.leeway)
  @waiting.append(turns)
  @catch_up()
  outgoing + @take_datagrams(role, now)
}

// Returns the lines that are due to both seats. `heard` is the one that has just sent something.
pub fn Lesson.take_datagrams(edit self, heard: Role?, now: Duration) -> List<Outgoing> {
  claim @keeps(old self, :teacher) and @keeps(old self, :pupil)
  claim identical(@models, old @models) and @waiting == old @waiting and @is_audience_of(result)

  var outgoing = List<Outgoing>()
  for role in Role.all {
    invariant (old self).is_audience_of(outgoing)

    edit seat = @seat(role) else continue
    for text in seat.take_datagrams(now, heard == role) {
      outgoing.push(Outgoing { peer: seat.ticket.peer, text })
    }
  }

  outgoing
}

// The rest of this file defines terms for the claims above.

// The leeway for the teacher's next phrase, which will follow all the turns that are waiting.
pub spec fn Lesson.leeway(self) -> Int { leeway_after(@waiting, @models.leeway) }

spec fn leeway_after(turns: [Turn], leeway: Int) -> Int {
  claim result == leeway or any turn in turns {
    turn.role == :teacher and turn.outcome is :leeway(ms) and ms == result
  }

  first = turns.first() else return leeway
  next: Int = if first.role == :teacher and first.outcome is :leeway(ms) { ms } else { leeway }
  leeway_after(turns[1..], next)
}

proof fn later_turns_decide(earlier: [Turn], later: [Turn], leeway: Int) {
  claim leeway_after(earlier + later, leeway) == leeway_after(later, leeway_after(earlier, leeway))

  if not earlier.is_empty() {
    later_turns_decide(earlier[1..], later, leeway_after(earlier[..1], leeway))
  }
}

// Each datagram is for someone who has a seat here.
pub spec fn Lesson.is_audience_of(self, outgoing: [Outgoing]) -> Bool {
  every datagram in outgoing {
    @holder(:teacher)?.peer == datagram.peer or @holder(:pupil)?.peer == datagram.peer
  }
}

// Whoever has this seat has been told just `lines` since `before`, and it's otherwise as it was.
spec fn Lesson.has_told(self, before: Lesson, role: Role, lines: [Line]) -> Bool {
  @keeps(before, role)
    and if before.seat(role) is some(earlier) and @seat(role) is some(seat) {
      seat.told == earlier.told + lines
    }
}

// The seat has the same holder as `before`, and nothing more of their playing.
spec fn Lesson.keeps(self, before: Lesson, role: Role) -> Bool {
  earlier = before.seat(role) else return @seat(role) is none
  @seat(role) is some(seat) and seat.keeps(earlier)
}

spec fn Lesson.follows(self, role: Role, real: Performance) -> Bool {
  @seat(role) is some(seat) and seat.follows(real)
}
