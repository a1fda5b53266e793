// One lesson, with a seat for the teacher and one for the pupil.
import net
import shared_state { Visitor }
import ./cutter { Cutter, Ending }
import ./gatherer { Gatherer }
import ./grading
import ./models { Models }
import ./outbox { Outbox }
import ./phrase { Phrase }
import ./ticket { Ticket }
import ./wire { Line, Report, Role }

pub data Outgoing { peer: net.Peer, text: Text }

type Seat {
  ticket: Ticket,
  gatherer: Gatherer = Gatherer(),
  cutter: Cutter = Cutter(),
  outbox: Outbox = Outbox(),
  told: ProofOnly<List<Line>> = proof_only([]),  // every line that has gone into the outbox
}

fn Seat.tell(edit self, lines: [Line]) {
  claim identical(self, Seat { ..old self, outbox: @outbox, told: @told })
  claim @told == old @told + lines
  claim Outbox.push.calls.size == lines.size
  claim before Outbox.push(_, text) { text == lines[Outbox.push.calls.size].encode() }

  for line in lines { @outbox.push(line.encode()) }
  @told = proof_only(@told + lines)
}

pub type Lesson { teacher: Seat? = none, pupil: Seat? = none, models: Models = Models() }

pub fn Lesson.new() -> Lesson { Lesson {} }

pub fn Lesson.visit_tables(edit self, edit visitor: Visitor) {
  for role in Role.all {
    if edit @seat(role) is some(seat) { seat.outbox.visit_tables(edit visitor) }
  }
}

fn Lesson.seat(self, role: Role) -> edit Seat? {
  if role == :teacher { @teacher } else { @pupil }
}

fn Lesson.set_seat(edit self, role: Role, take seat: Seat?) {
  if role == :teacher { @teacher = seat } else { @pupil = seat }
}

pub fn Lesson.holder(self, role: Role) -> Ticket? { @seat(role)?.ticket }

pub fn Lesson.is_empty(self) -> Bool { @teacher is none and @pupil is none }

pub fn Lesson.is_too_far_behind(self, role: Role) -> Bool {
  @seat(role) is some(seat) and seat.outbox.has_overflowed
}

// Whoever has this seat has been told just `lines` since `before`, and it's otherwise as it was.
spec fn Lesson.has_told(self, before: Lesson, role: Role, lines: [Line]) -> Bool {
  earlier = before.seat(role) else return @seat(role) is none
  @seat(role) is some(seat)
    and seat.told == earlier.told + lines
    and identical(seat, Seat { ..earlier, outbox: seat.outbox, told: seat.told })
}

fn Lesson.tell(edit self, role: Role, lines: [Line]) {
  // Marks can only be told to both players.
  proved require every line in lines { not line.is_mark() }
  claim @has_told(old self, role, lines) and @has_told(old self, role.other(), [])
  claim identical(@models, old @models)

  if edit @seat(role) is some(seat) { seat.tell(lines) }
}

fn Lesson.tell_both(edit self, lines: [Line]) {
  claim @has_told(old self, :teacher, lines) and @has_told(old self, :pupil, lines)
  claim identical(@models, old @models)

  if edit @teacher is some(seat) { seat.tell(lines) }
  if edit @pupil is some(seat) { seat.tell(lines) }
}

pub fn Lesson.join(edit self, role: Role, ticket: Ticket, code: Str) {
  require @holder(role) is none

  @set_seat(role, Seat { ticket })
  @tell(role, [:joined(role, code)])
  if @holder(role.other()) is not none { @tell(role, [:present(role.other())]) }
  @tell(role.other(), [:present(role)])
  if role == :pupil { @deliver_latest_model() }
}

pub fn Lesson.leave(edit self, role: Role) {
  if @seat(role) is some(seat) and (seat.cutter.is_in_phrase() or seat.gatherer.is_waiting()) {
    @tell(role.other(), [:dropped(role, :lost_notes)])
  }

  @set_seat(role, none)
  @tell(role.other(), [:absent(role)])
}

fn Lesson.deliver_latest_model(edit self) {
  model = @models.get(@models.latest) else return
  @tell(:pupil, [:phrase(@models.latest, model.notes.size)])
  @tell(:pupil, wire.note_lines(model.value))
}

fn Lesson.pass_on_model(edit self, model: Phrase) {
  // The pupil is sent this phrase, under the number by which replies are graded against it.
  claim @models.latest == old @models.latest + 1
  claim @models.get(@models.latest) is some(kept) and identical(kept.value, model)
  claim @has_told(old self, :teacher, [:taught(@models.latest, model.notes.size)])
  claim @has_told(
    old self,
    :pupil,
    [:phrase(@models.latest, model.notes.size)] + wire.note_lines(model),
  )

  @models.add(model)
  @tell(:teacher, [:taught(@models.latest, model.notes.size)])
  @deliver_latest_model()
}

fn Lesson.pass_on_reply(edit self, reply: Phrase) {
  // The teacher is sent the reply, and both get its grade against the phrase that it names.
  spec named = reply.notes[0].answers
  spec heard = [Line.reply(named, reply.notes.size)] + wire.note_lines(reply)
  claim identical(@models, old @models)
  claim match @models.get(named) {
    some(model) => {
      marks = wire.grade_lines(model.value, reply, grading.grade(model.value, reply))
      @has_told(old self, :teacher, heard + marks) and @has_told(old self, :pupil, marks)
    }
    none => @has_told(old self, :teacher, heard + [:ungraded(named)])
      and @has_told(old self, :pupil, [:ungraded(named)])
  }

  answers = reply.notes[0].answers
  @tell(:teacher, [:reply(answers, reply.notes.size)])
  @tell(:teacher, wire.note_lines(reply))
  model = @models.get(answers) else return @tell_both([:ungraded(answers)])
  @tell_both(wire.grade_lines(model.value, reply, grading.grade(model.value, reply)))
}

fn Lesson.pass_on(edit self, role: Role, ending: Ending) {
  // Of a spoiled phrase, nothing is delivered, graded or kept to grade against.
  claim if ending is :spoiled(fault) {
    identical(@models, old @models)
      and @has_told(old self, :teacher, [:dropped(role, fault)])
      and @has_told(old self, :pupil, [:dropped(role, fault)])
  }

  claim before Lesson.pass_on_model(_, model) { role == :teacher and ending == :whole(model) }
  claim before Lesson.pass_on_reply(_, reply) { role == :pupil and ending == :whole(reply) }
  claim Lesson.pass_on_model.calls.size + Lesson.pass_on_reply.calls.size
    == if ending is :whole(_) { 1 } else { 0 }

  match ending {
    :whole(whole) => if role == :teacher { @pass_on_model(whole) } else { @pass_on_reply(whole) }
    :spoiled(fault) => @tell_both([:dropped(role, fault)])
  }
}

// Takes in a report, and returns the datagrams that it calls for.
pub fn Lesson.hear(edit self, role: Role, report: Report, now: Duration) -> List<Outgoing> {
  answerable = if role == :pupil { copy @models } else { Models() }
  edit seat = @seat(role) else panic("a report comes from a seat's holder")
  match report {
    :note(note) => seat.gatherer.receive(note)
    :quiet(quiet) => seat.gatherer.receive_quiet(quiet)
    :got(count) => seat.outbox.confirm(count)
  }

  endings = seat.gatherer.feed(edit seat.cutter, answerable)
  missing = seat.gatherer.ask(now)
  var outgoing = List<Outgoing>()
  if report is :quiet(_) or not missing.is_empty() {
    outgoing.push(Outgoing {
      peer: seat.ticket.peer,
      text: wire.receipt(seat.gatherer.next, missing),
    })
  }

  for ending in endings { @pass_on(role, ending) }
  outgoing + @take_datagrams(role, now)
}

// Returns the lines that are due to both seats. `heard` is the one that has just sent something.
pub fn Lesson.take_datagrams(edit self, heard: Role?, now: Duration) -> List<Outgoing> {
  var outgoing = List<Outgoing>()
  for role in Role.all {
    edit seat = @seat(role) else continue
    for text in seat.outbox.take_datagrams(now, heard == role) {
      outgoing.push(Outgoing { peer: seat.ticket.peer, text })
    }
  }

  outgoing
}
