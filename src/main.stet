// relay --listen HOST:PORT
//
// Relays whole phrases between a teacher and a pupil over UDP, and marks the pupil's replies.
// README.md gives the protocol.
import cli
import keys
import net
import serving
import shared_state
import tasks
import ./cutter
import ./grading
import ./lesson
import ./models
import ./outbox
import ./phrase
import ./recorder
import ./relay { Shared }
import ./seat
import ./ticket { Ticket }
import ./wire

// Lines reach an outbox only by the two methods whose claims say who is told what.
claim never uses outbox.Outbox.push except [seat.Seat.tell]
claim never uses seat.Seat.tell except [lesson.Lesson.tell, lesson.Lesson.tell_both]

// Nothing is passed on out of its turn, or while an outbox blocks it.
claim never uses lesson.Lesson.pass_on except [lesson.Lesson.catch_up]

// Only the cutter and the recorder make phrases, and only what they hand on is graded or kept to
// grade against.
claim never uses phrase.Phrase.new except [cutter.Cutter.place, recorder.Recorder.record]
claim never uses grading.grade except [lesson.Lesson.pass_on]
claim never uses models.Models.add except [lesson.Lesson.pass_on]
claim never uses models.Models.set_leeway except [lesson.Lesson.pass_on]

const max_request_size = 256

data Options is cli.Cli {
  listen: net.Address,  // where instruments send their datagrams
}

data Datagram { sender: net.Peer, bytes: List<u8> }

type Server { socket: net.Socket, key: keys.Key, started: MonotonicTime }

fn Server.now(self) -> Duration { Clock.monotonic() - @started }

// A datagram that can't be sent is like one that's lost, which the protocol recovers from.
fn Server.send(self, peer: net.Peer, text: Str) { _ = Udp.reply(@socket, peer, text) }

// The sender may be forged, so it never gets more bytes than it sent.
fn Server.answer_stranger(self, datagram: Datagram, text: Str) {
  if text.size <= datagram.bytes.size { @send(datagram.sender, text) }
}

fn Server.handle(self, datagram: Datagram) {
  text = datagram.bytes.utf8() else return
  (first_word, rest) = text.trim().cut(' ')
  if first_word == "hello" {
    issued = ticket.issue(@key, datagram.sender, @now()) else return
    return @answer_stranger(datagram, "ticket {issued}\n")
  }

  // Every ticket begins with a digit and no error does, so two relays can't keep each other busy.
  request = rest else return
  if first_word.get(0) is not some('0'..='9') { return }
  verified = ticket.verify(@key, datagram.sender, first_word) catch _ { return }
  holder = verified else return @answer_stranger(datagram, "error bad-ticket\n")
  @handle_request(holder, request)
}

fn Server.handle_request(self, holder: Ticket, text: Str) {
  request = wire.parse_request(text) else return @send(holder.peer, "error bad-request\n")
  now = @now()
  outgoing = shared_state.change(
    Shared,
    (state, _) => state.handle(holder, request, now),
  ) catch refusal {
    return @send(holder.peer, "error {refusal.word}\n")
  }

  for datagram in outgoing { @send(datagram.peer, datagram.text) }
}

fn Server.sweep_each_second(self) {
  while tasks.sleep(1s) is :woke {
    now = @now()
    tasks.isolated(() => shared_state.change(Shared, (state, _) => state.sweep(now))) catch why {
      Log.line("a sweep failed: {why}")
    }
  }
}

fn Server.next_datagram(self) -> tasks.Next<Datagram> {
  var bytes = List<u8>()
  match Udp.receive(@socket, edit bytes, max_request_size) {
    :ok(_, sender) => :ok(Datagram { sender, bytes })
    :refused | :timed_out => :not_yet
    :closed | :canceled | :malformed => :done
  }
}

// Returns true if it was canceled, and false if the socket failed.
fn Server.serve(self) -> Bool {
  tasks.workers<Datagram>(
    max_tasks: 1,  // With more, one's lines could overtake another's, and have to be sent again.
    limits: tasks.request_limits,
    () => @next_datagram(),
    datagram => @handle(datagram),
  )
  tasks.is_canceled()
}

fn main() -> u8 {
  Options { listen: address } = cli.read<Options>("relay")
  _serving = serving.begin()
  socket = net.listen_udp(address.host, address.port)
  server = Server { socket, key: Keys.random(), started: Clock.monotonic() }
  Console.line("listening on {address}")
  with Shared = relay.new() {
    was_told_to_stop = tasks.cancel_when(
      () => tasks.cancel_when(() => server.serve(), () => server.sweep_each_second()),
      () => { _ = Signal.wait_for_term() },
    )
    if was_told_to_stop { return 0 }
  }

  Log.line("the socket failed")
  1
}
