// The proof that one lesson can learn nothing of another's playing. Nothing calls this.
part of relay

type Answer = sent(List<Outgoing>) | refused(Refusal)

fn Relay.answer(edit self, ticket: Ticket, request: Request, now: Duration) -> Answer {
  :sent(@handle(ticket, request, now) catch refusal { return :refused(refusal) })
}

// Whatever another lesson holds, a report gets the same datagrams or the same refusal, and leaves
// its own lesson the same.
pub fn keeps_lessons_apart(
  relay: Relay,
  ticket: Ticket,
  report: Report,
  now: Duration,
  other_code: Text,
  other: Lesson,
) -> ProofOnly<Bool> fails nothing {
  claim result

  own_code = relay.places.get(ticket.peer)?.code
  if own_code == other_code { return proof_only(true) }
  var first = copy relay, second = copy relay
  second.lessons.put(other_code, other)
  first_answer = first.answer(ticket, :report(report), now)
  second_answer = second.answer(ticket, :report(report), now)
  proof_only(
    identical(first_answer, second_answer)
      and if own_code is some(code) { identical(first.lessons.get(code), second.lessons.get(code)) }
  )
}
