// All the lessons, and who sits where. A request that's refused, or that panics, changes nothing.
part apart

import addr
import codec
import net
import sha256
import shared_state { SharedState, Table, Visitor }
import ./lesson { Lesson, Outgoing }
import ./ticket { Ticket, address_of }
import ./wire { Report, Request, Role }

const max_seats = 2000
const max_seats_per_network = 128

// A seat outlasts its ticket's time to join, so a late copy of a join can't begin a second run.
const time_to_join = 20s
const silence_limit = 30s
const stall_limit = 30s

pub table Refusal | word: Str {
  bad_request     | "bad-request"
  stale_ticket    | "stale-ticket"
  not_joined      | "not-joined"
  full            | "full"
}

data Place { ticket: Ticket, code: Text, role: Role, heard_at: Duration }

pub shared port Shared = SharedState<Relay>

// A peer has at most one place, since a datagram doesn't say which seat its lines are for.
pub type Relay { lessons: Table<Text, Lesson> = Table(), places: Table<net.Peer, Place> = Table() }

fn Relay.visit_tables(edit self, edit visitor: Visitor) {
  @lessons.visit_with_rows(edit visitor, Lesson.visit_tables)
  @places.visit(edit visitor)
}

pub fn new() -> SharedState<Relay> { shared_state.new(Relay {}, Relay.visit_tables) }

// The pupil's code is a hash of the teacher's secret, so it doesn't lead to the teacher's seat, and
// the relay needn't remember either between lessons.
fn code_for(secret: Str) -> Text { codec.hex(sha256.sha256(secret)[..16]) }

pub fn Relay.handle(edit self, ticket: Ticket, request: Request, now: Duration) -> List<Outgoing>
    fails Refusal {
  claim if succeeds and (old self).is_consistent() { @is_consistent() }

  // Whatever a request causes to be sent goes only to those in the sender's own lesson.
  claim if succeeds and (old self).is_consistent() {
    @places.get(ticket.peer) is some(own)
      and own.ticket == ticket
      and every datagram in result { @places.get(datagram.peer)?.code == own.code }
  }

  // The only way into a pupil's seat is the code, and the only way into a teacher's is a secret
  // whose hash is the code.
  claim every code: Text, role: Role {
    if succeeds
        and @holder(code, role) is some(holder)
        and (old self).holder(code, role) != holder {
      holder == ticket and match request {
        :teach(secret) => role == :teacher and code == code_for(secret)
        :learn(given) => role == :pupil and code == given
        :report(_) => false
      }
    }
  }

  // Playing changes no lesson but the one in which the ticket has a seat.
  claim every code: Text {
    if succeeds
        and request is :report(_)
        and not identical(@lessons.get(code), (old @lessons).get(code)) {
      (old @places).get(ticket.peer) is some(own) and own.ticket == ticket and own.code == code
    }
  }

  // A lesson begins with a leeway of 50, and while it lasts only its teacher can change that.
  claim every code: Text {
    if succeeds
        and (old self).is_consistent()
        and @is_in_session(code)
        and @requested_leeway(code)
          != if (old self).is_in_session(code) { (old self).requested_leeway(code) } else { 50 } {
      request is :report(_) and (old self).holder(code, :teacher) == ticket
    }
  }

  match request {
    :teach(secret) => @join(ticket, code_for(secret), :teacher, now)
    :learn(code) => @join(ticket, code, :pupil, now)
    :report(report) => @hear(ticket, report, now)
  }
}

fn Relay.join(edit self, ticket: Ticket, code: Str, role: Role, now: Duration) -> List<Outgoing>
    fails Refusal {
  claim if succeeds and (old self).is_consistent() {
    @is_consistent()
      and @holder(code, role) == ticket
      and @lessons.get(code) is some(lesson)
      and lesson.is_audience_of(result)
  }

  claim every other: Text, seat: Role {
    if succeeds
        and @holder(other, seat) is some(holder)
        and (old self).holder(other, seat) != holder {
      holder == ticket and other == code and seat == role
    }
  }

  claim every other: Text {
    if succeeds and @is_in_session(other) {
      @requested_leeway(other)
        == if (old self).is_in_session(other) { (old self).requested_leeway(other) } else { 50 }
    }
  }

  if @places.get(ticket.peer) is some(place) and place.ticket == ticket {
    if place.code != code or place.role != role { fail :stale_ticket }
    return @lessons.at_to_edit(code).take_datagrams(role, now)
  }

  if now - ticket.issued > time_to_join { fail :stale_ticket }

  // A lesson whose last player has just moved to another is over, though no sweep has removed it.
  if @lessons.get(code)?.is_empty() == true { @lessons.remove(code) }

  // An instrument that has restarted, or changed its address or its lesson, takes over from its
  // earlier run.
  if @places.get(ticket.peer)?.ticket is some(earlier) { @take_over(earlier, ticket) }
  if @lessons.get(code)?.holder(role) is some(earlier) { @take_over(earlier, ticket) }

  seated = @places.keys().map(peer => address_of(peer))
  if not quotas_allow(seated, address_of(ticket.peer)) { fail :full }
  if @lessons.get(code)?.blocks_joins(role) == true { fail :full }
  @seat(ticket, code, role, now)
}

fn Relay.seat(edit self, ticket: Ticket, code: Str, role: Role, now: Duration) -> List<Outgoing> {
  claim if (old self).is_consistent() and not (old @places).has(ticket.peer) { @is_consistent() }
  claim @lessons.get(code) is some(lesson) and lesson.is_audience_of(result)
  claim (old self).holder(code, role) is none
  claim every other: Text, seat: Role {
    @holder(other, seat)
      == if other == code and seat == role { ticket } else { (old self).holder(other, seat) }
  }

  claim every other: Text {
    @requested_leeway(other) == (old self).requested_leeway(other)
  }

  @places.put(ticket.peer, Place { ticket, code, role, heard_at: now })
  edit joined = @lessons.get_or_insert(code, Lesson())
  joined.join(role, ticket, code)
  joined.take_datagrams(role, now)
}

fn Relay.take_over(edit self, earlier: Ticket, ticket: Ticket) fails Refusal {
  claim if succeeds {
    @has_only_lost_seats(old self)
      and not @places.has(earlier.peer)
      and every code: Text { @requested_leeway(code) == (old self).requested_leeway(code) }
  }

  if earlier.issued >= ticket.issued { fail :stale_ticket }
  @unseat(earlier.peer)
}

// One IPv4 address, or one IPv6 /48, since a client often has many addresses in that.
fn network_of(address: addr.Addr) -> addr.Addr {
  if address is :v6(high, _) { :v6(high >> 16 << 16, 0) } else { address }
}

fn quotas_allow(seated: [addr.Addr], newcomer: addr.Addr) -> Bool {
  if seated.size >= max_seats { return false }
  newcomer.scope() is not :public
    or seated.count(other => network_of(other) == network_of(newcomer)) < max_seats_per_network
}

fn Relay.hear(edit self, ticket: Ticket, report: Report, now: Duration) -> List<Outgoing>
    fails Refusal {
  claim if succeeds { Lesson.hear.calls.size == 1 }

  // A report counts only for the seat that its ticket holds, so a pupil can't play as the teacher.
  claim before Lesson.hear(lesson, role, heard, _) {
    heard == report and if (old self).is_consistent() { lesson.holder(role) == ticket }
  }

  // A pupil's leeway is refused before it can use a number.
  claim before Lesson.hear(_, role, heard, _) {
    if heard is :entry(:leeway(_, _)) { role == :teacher }
  }

  edit place = @places.get_to_edit(ticket.peer) else fail :not_joined
  if place.ticket != ticket { fail :not_joined }
  if report is :entry(:leeway(_, _)) and place.role != :teacher { fail :bad_request }
  place.heard_at = now
  @lessons.at_to_edit(place.code).hear(place.role, report, now)
}

// The lesson stays, even if it's now empty.
fn Relay.unseat(edit self, peer: net.Peer) {
  claim @has_only_lost_seats(old self) and not @places.has(peer)
  claim every code: Text { @requested_leeway(code) == (old self).requested_leeway(code) }

  place = @places.at(peer)
  @lessons.at_to_edit(place.code).leave(place.role)
  @places.remove(peer)
}

// Frees the seats of instruments that have gone silent or stopped confirming lines. Their partners
// hear of it when they next report.
pub fn Relay.sweep(edit self, now: Duration) {
  claim @has_only_lost_seats(old self)
  claim every code: Text {
    if @is_in_session(code) { @requested_leeway(code) == (old self).requested_leeway(code) }
  }

  gone = @places.keys_where((_, place) => {
    now - place.heard_at > silence_limit
      or (@lessons.at(place.code).stalled_since(place.role) is some(since)
        and now - since > stall_limit)
  })

  for peer in gone {
    invariant @has_only_lost_seats(old self)

    @unseat(peer)
  }

  spec unseated = self
  for code in @lessons.keys() {
    invariant every other: Text, role: Role { @holder(other, role) == unseated.holder(other, role) }

    if @lessons.at(code).is_empty() { @lessons.remove(code) }
  }
}

// The rest of this file defines terms for the claims above.

spec fn Relay.holder(self, code: Str, role: Role) -> Ticket? { @lessons.get(code)?.holder(role) }

spec fn Relay.is_in_session(self, code: Str) -> Bool {
  @holder(code, :teacher) is not none or @holder(code, :pupil) is not none
}

spec fn Relay.requested_leeway(self, code: Str) -> Int {
  @lessons.get(code)?.requested_leeway() else 50
}

// Each seat's holder is placed there, and each place is a seat that its peer holds.
spec fn Relay.is_consistent(self) -> Bool {
  (every code: Text, role: Role {
    if @holder(code, role) is some(holder) {
      @places.get(holder.peer) is some(place)
        and place.ticket == holder
        and place.code == code
        and place.role == role
    }
  })
    and every peer: net.Peer {
      if @places.get(peer) is some(place) {
        place.ticket.peer == peer and @holder(place.code, place.role) == place.ticket
      }
    }
}

// Since `before`, nobody has gained a seat or a place.
spec fn Relay.has_only_lost_seats(self, before: Relay) -> Bool {
  (if before.is_consistent() { @is_consistent() })
    and (every peer: net.Peer {
      if @places.has(peer) { before.places.has(peer) }
    })
    and every code: Text, role: Role {
      @holder(code, role) is none or @holder(code, role) == before.holder(code, role)
    }
}

pub proof fn a_new_relay_is_consistent() { claim (Relay {}).is_consistent() }
