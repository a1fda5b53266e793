// All the lessons, and who sits where. A request that's refused, or that panics, changes nothing.
import addr
import codec
import net
import sha256
import shared_state { SharedState, Table, Visitor }
import ./lesson { Lesson, Outgoing }
import ./ticket { Ticket, address_of }
import ./wire { Report, Request, Role }

const max_seats = 2000
const max_seats_per_network = 128

// A seat outlasts its ticket's time to join, so a late copy of a join can't begin a second run.
const time_to_join = 20s
const silence_limit = 30s

pub table Refusal | word: Str {
  stale_ticket    | "stale-ticket"
  not_joined      | "not-joined"
  full            | "full"
}

data Place { ticket: Ticket, code: Text, role: Role, heard_at: Duration }

pub shared port Shared = SharedState<Relay>

// A peer has at most one place, since a datagram doesn't say which seat its lines are for.
pub type Relay { lessons: Table<Text, Lesson> = Table(), places: Table<net.Peer, Place> = Table() }

fn Relay.visit_tables(edit self, edit visitor: Visitor) {
  @lessons.visit_with_rows(edit visitor, Lesson.visit_tables)
  @places.visit(edit visitor)
}

pub fn new() -> SharedState<Relay> { shared_state.new(Relay {}, Relay.visit_tables) }

// The pupil's code is a hash of the teacher's secret, so it doesn't lead to the teacher's seat, and
// the relay needn't remember either between lessons.
fn code_for(secret: Str) -> Text { codec.hex(sha256.sha256(secret)[..16]) }

pub fn Relay.handle(edit self, ticket: Ticket, request: Request, now: Duration) -> List<Outgoing>
    fails Refusal {
  match request {
    :teach(secret) => @join(ticket, code_for(secret), :teacher, now)
    :learn(code) => @join(ticket, code, :pupil, now)
    :report(report) => @hear(ticket, report, now)
  }
}

fn Relay.join(edit self, ticket: Ticket, code: Str, role: Role, now: Duration) -> List<Outgoing>
    fails Refusal {
  if @places.get(ticket.peer) is some(place) and place.ticket == ticket {
    if place.code != code or place.role != role { fail :stale_ticket }
    return @lessons.at_to_edit(code).take_datagrams(role, now)
  }

  if now - ticket.issued > time_to_join { fail :stale_ticket }

  // An instrument that has restarted, or changed its address or its lesson, takes over from its
  // earlier run.
  if @places.get(ticket.peer)?.ticket is some(earlier) { @take_over(earlier, ticket) }
  if @lessons.get(code)?.holder(role) is some(earlier) { @take_over(earlier, ticket) }

  seated = @places.keys().map(peer => address_of(peer))
  if not has_room(seated, address_of(ticket.peer)) { fail :full }
  @places.put(ticket.peer, Place { ticket, code, role, heard_at: now })
  edit joined = @lessons.get_or_insert(code, Lesson())
  joined.join(role, ticket, code)
  joined.take_datagrams(role, now)
}

fn Relay.take_over(edit self, earlier: Ticket, ticket: Ticket) fails Refusal {
  if earlier.issued >= ticket.issued { fail :stale_ticket }
  @unseat(earlier.peer)
}

// One IPv4 address, or one IPv6 /48, since a client often has many addresses in that.
fn network_of(address: addr.Addr) -> addr.Addr {
  if address is :v6(high, _) { :v6(high >> 16 << 16, 0) } else { address }
}

fn has_room(seated: [addr.Addr], newcomer: addr.Addr) -> Bool {
  if seated.size >= max_seats { return false }
  newcomer.scope() is not :public
    or seated.count(other => network_of(other) == network_of(newcomer)) < max_seats_per_network
}

fn Relay.hear(edit self, ticket: Ticket, report: Report, now: Duration) -> List<Outgoing>
    fails Refusal {
  edit place = @places.get_to_edit(ticket.peer) else fail :not_joined
  if place.ticket != ticket { fail :not_joined }
  place.heard_at = now
  @lessons.at_to_edit(place.code).hear(place.role, report, now)
}

// The lesson stays, even if it's now empty.
fn Relay.unseat(edit self, peer: net.Peer) {
  place = @places.at(peer)
  @lessons.at_to_edit(place.code).leave(place.role)
  @places.remove(peer)
}

// Frees the seats of instruments that have gone silent or stopped confirming lines. Their partners
// hear of it when they next report.
pub fn Relay.sweep(edit self, now: Duration) {
  gone = @places.keys_where((_, place) => {
    now - place.heard_at > silence_limit or @lessons.at(place.code).is_too_far_behind(place.role)
  })

  for peer in gone { @unseat(peer) }
  @lessons.retain((_, lesson) => not lesson.is_empty())
}
