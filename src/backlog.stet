// The turns that have ended, and wait for room in the outboxes. Both players' are in one list, so
// that later phrases can't make the lesson forget the one that a waiting reply answers.
//
// Three limits bound what waits, and each is named for what it blocks:
// - `Outbox.blocks_turns`: while either player has 4,096 lines unconfirmed, turns wait here.
// - `Backlog.blocks_intake`: while 1,024 of a player's notes wait here, the rest stay in the
//   gatherer. That has a window, so the instrument has to keep whatever is beyond it.
// - `Outbox.blocks_joins`: a partner's comings and goings are told without waiting, so while a
//   player has 8,192 lines unconfirmed, no partner may join.
import ./phrase { Outcome }
import ./wire { Role }

const notes_to_block_intake = 1024

pub data Turn { role: Role, outcome: Outcome }

// What has no notes counts as one.
fn Turn.size(self) -> Int {
  if @outcome is :whole(whole) { whole.notes.size } else { 1 }
}

pub type Backlog { pub readonly turns: List<Turn> = [] }

pub fn Backlog.new() -> Backlog { Backlog {} }

pub fn Backlog.add(edit self, role: Role, outcomes: [Outcome]) {
  @turns.append(outcomes.map(outcome => Turn { role, outcome }))
}

pub fn Backlog.take_oldest(edit self) -> Turn { @turns.remove(0) }

pub fn Backlog.blocks_intake(self, role: Role) -> Bool {
  @turns.sum(turn => if turn.role == role { turn.size() } else { 0 }) >= notes_to_block_intake
}

// The rest of this file is for the lesson's claims.

// What `leeway` will have become once these turns have been passed on.
pub spec fn leeway_after(turns: [Turn], leeway: Int) -> Int {
  claim result == leeway or any turn in turns {
    turn.role == :teacher and turn.outcome is :leeway(ms) and ms == result
  }

  first = turns.first() else return leeway
  next: Int = if first.role == :teacher and first.outcome is :leeway(ms) { ms } else { leeway }
  leeway_after(turns[1..], next)
}

pub proof fn later_turns_decide(earlier: [Turn], later: [Turn], leeway: Int) {
  claim leeway_after(earlier + later, leeway) == leeway_after(later, leeway_after(earlier, leeway))

  if not earlier.is_empty() {
    later_turns_decide(earlier[1..], later, leeway_after(earlier[..1], leeway))
  }
}
