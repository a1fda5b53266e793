// One lesson, with a seat for the teacher and one for the pupil.
import net
import shared_state { Visitor }
import ./outbox { Outbox }
import ./ticket { Ticket }
import ./wire { Line, Report, Role }

pub data Outgoing { peer: net.Peer, text: Text }

type Seat { ticket: Ticket, outbox: Outbox = Outbox() }

pub type Lesson { teacher: Seat? = none, pupil: Seat? = none }

pub fn Lesson.new() -> Lesson { Lesson {} }

pub fn Lesson.visit_tables(edit self, edit visitor: Visitor) {
  for role in Role.all {
    if edit @seat(role) is some(seat) { seat.outbox.visit_tables(edit visitor) }
  }
}

fn Lesson.seat(self, role: Role) -> edit Seat? {
  if role == :teacher { @teacher } else { @pupil }
}

fn Lesson.set_seat(edit self, role: Role, take seat: Seat?) {
  if role == :teacher { @teacher = seat } else { @pupil = seat }
}

pub fn Lesson.holder(self, role: Role) -> Ticket? { @seat(role)?.ticket }

pub fn Lesson.is_empty(self) -> Bool { @teacher is none and @pupil is none }

pub fn Lesson.is_too_far_behind(self, role: Role) -> Bool {
  @seat(role) is some(seat) and seat.outbox.has_overflowed
}

fn Lesson.tell(edit self, role: Role, lines: [Line]) {
  edit seat = @seat(role) else return
  for line in lines { seat.outbox.push(line.encode()) }
}

pub fn Lesson.join(edit self, role: Role, ticket: Ticket, code: Str) {
  require @holder(role) is none

  @set_seat(role, Seat { ticket })
  @tell(role, [:joined(role, code)])
  if @holder(role.other()) is not none { @tell(role, [:present(role.other())]) }
  @tell(role.other(), [:present(role)])
}

pub fn Lesson.leave(edit self, role: Role) {
  @set_seat(role, none)
  @tell(role.other(), [:absent(role)])
}

// Takes in a report, and returns the datagrams that it calls for.
pub fn Lesson.hear(edit self, role: Role, report: Report, now: Duration) -> List<Outgoing> {
  edit seat = @seat(role) else panic("a report comes from a seat's holder")
  if report is :got(count) { seat.outbox.confirm(count) }
  @take_datagrams(role, now)
}

// Returns the lines that are due to both seats. `heard` is the one that has just sent something.
pub fn Lesson.take_datagrams(edit self, heard: Role?, now: Duration) -> List<Outgoing> {
  var outgoing = List<Outgoing>()
  for role in Role.all {
    edit seat = @seat(role) else continue
    for text in seat.outbox.take_datagrams(now, heard == role) {
      outgoing.push(Outgoing { peer: seat.ticket.peer, text })
    }
  }

  outgoing
}
