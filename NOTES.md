# Notes

## Open questions about the spec
None.

## Rules that must always hold
1. I hear a phrase whole, and the gaps between its notes are exactly those that were played.
2. Network delay never counts against me. My marks depend only on what my teacher and I played.
3. If I echo the phrase faithfully at a steady slower tempo, in any octave, I'm marked correct. The
   right notes in the right order, each less than half the leeway from any one steady tempo, get no
   mistakes. For a phrase that's one chord, both hold down to a quarter of the tempo.
4. However the link delays, reorders, repeats or loses what I send, a phrase is heard and graded
   whole or not at all, and a take has exactly the notes that I marked. A phrase with lost notes, or
   a take that I scrapped, is never heard, graded or graded against.
5. Whatever the leeway, I'm never told that I was correct when I missed a note, added one, played a
   wrong one, was out of time or scattered a chord.
6. More leeway never passes a wrong order that 50 marks, and never makes my grade worse.
7. I get as many mistakes in one octave as in any other.
8. My teacher and I see the same marks.
9. A take that I kept, within the limits, gets through if all of it arrives, whatever was lost
   around it. After a lost note, my whole reply to a later phrase is graded whenever the rule under
   "Lost notes" says that it's new.
10. Nobody without our lesson's code can hear it or play into it. The code doesn't make anyone the
    teacher, and only my teacher can change my leeway.
11. While I keep confirming lines, I keep my seat and get every line, whatever my partner plays.

## Other rules
### Where a reply in ordinary notes ends
- A reply is unfinished until it has as many notes as the model and ends on a pitch of the model's
  last chord, in any octave. That chord is the notes that begin within 40 ms of the last. Till then
  it takes a silence of five times the model's longest gap to end it, or two seconds if that's
  longer.
- But after two seconds of silence, a note that names a later phrase begins a new reply, unless the
  unfinished one could go on with it. That is, it has a pitch of the model's next note or chord, in
  any octave, and comes within five times the model's gap before that note.
- So the relay is sure to wait only for a reply at a quarter of the tempo or faster that misses and
  adds no note. One slip in a slow reply can end it early, and then each half gets a grade.
- Starting again before the first attempt has ended is part of that attempt, even after a pause of
  several seconds.

### Lost notes
- A missing number is asked for at most five times a second, and only when its instrument is heard
  from. It's given up after some 40 asks, which take at least eight seconds, once a `quiet` has
  counted it or a later closing or leeway has arrived. Later phrases wait till then.
- Asks count even if they don't arrive, so a stall of ten seconds toward an instrument can cost it a
  phrase or a take that lost a note meanwhile.
- A lost note spoils each ordinary phrase that it might belong to, so one that's lost between two
  phrases may spoil both. The ordinary notes that follow are dropped too, until a rest that would
  end an unfinished reply to any phrase that the lost note might have answered, or until a note is
  new by the next rule.
- After spoiled notes, whatever spoiled them, an ordinary note begins a new reply if all of these
  hold:
  - It follows two seconds that are known to have been silent. A lost note is taken to have sounded
    until the earliest `quiet` that counts it, or if none has, until the next take, closing or
    leeway.
  - The note just before it arrived, and named an earlier phrase than it does.
  - It couldn't go on with any phrase that the spoiled notes might have answered. It could if any
    note of such a phrase, or that note's chord, has its pitch in some octave, and it comes within
    five times the gap before that note.
- The spoiled notes might have answered the phrase of the reply that was in progress, and any that's
  named from then on. A lost note might have named any from the one that was named before it, or
  from the first if there's none, to the one that's named after it.
- A lost number might have been an ordinary note. So a take's lost first note spoils an ordinary
  phrase that's still in progress, and its lost closing spoils the ordinary notes that follow, by
  the rules above. No doubt from before a take's note, a closing or a leeway carries past it.
- A leeway that's given up is like any lost number. Both players get `lost-notes`, the ordinary
  notes beside it may be spoiled, and the leeway stays as it was.

### Takes
- A take is dropped as soon as it's found to be spoiled, and not at its closing. The first fault is
  the one that's reported, but later losses may each bring `lost-notes` too. If it's then scrapped,
  both players get `scrapped` as well, unless none of its notes arrived or an ordinary one has ended
  it.
- A take has `bad-times` if one of its notes begins before the one before it. Its times aren't
  compared with those of earlier phrases.
- After a closing amid ordinary notes, the phrase before it still waits for its rest, or for the
  next note.
- An ordinary note inside a take makes it a bad one, and then stands on its own. So it's delivered
  or graded, even if the bad take goes on after it or is scrapped.
- Any note with a FIRST ends the ordinary phrase in progress, even if its take is a bad one.
- A bad take that goes on after an ordinary note is reported again. One that goes on after a leeway
  isn't.

### Tempo and octave
- A reply is marked at the tempo that most of its notes keep, of those through two of them. So after
  a hesitation, the shorter side of it is late or early as a whole, unless another reading has no
  more mistakes.
- A reply whose tempo makes it shorter than the model by more than a tenth, and 50 ms besides, is
  `rushed`, whatever the leeway. Its notes are marked at its own tempo.
- There's no fastest tempo, so striking all of a tune's keys at once may be just `rushed`, with no
  note marked.
- The whole reply has to be in one octave. It's read in the one that has most of its pitches. Of
  several such, that's the one that gives the fewest mistakes, and then the nearest.
- A note's length and loudness are delivered, but aren't graded.

### Chords and order
- In a reply to one chord, two notes that are too far apart for a quarter of the tempo count as a
  quarter if they're within 40 ms of it, and otherwise as the teacher's own tempo. So a chord whose
  notes are all far apart is marked at a TEMPO of 100. But it passes at a quarter if it's in order
  and each note is within the leeway of that, counting from the first.
- In a slow reply to several chords, each note has the stretched leeway, so every chord may be
  picked apart over 400 ms and still be correct.
- The notes of a chord may come in any order, even when they're early or late. A note that comes
  after a later note or chord, or before an earlier one, is missed and added if it's out of time for
  a leeway of 50. A stray note that passes another of its own pitch may get them both marked.
- Notes that are missed and added with a leeway of 50 are paired with a wider one only if the whole
  reply is then in the teacher's order, apart from notes within 50 ms of each other. So repeated
  notes that are all a little late can be on time, and aren't taken for their neighbors.
- With a wider leeway, notes that changed places are marked missed and added, or early or late as
  with 50, so that may be by less than the leeway. If that would leave no mistake, the one of them
  that's furthest out is marked early or late, however little it's out by.

### Leeway
- A reply that first passes as `rushed` with more than 50 may be `correct` with more still, at
  another tempo.
- Both players are told each time that the leeway is set, even if it hasn't changed.
- A player who joins is told the latest leeway, though the latest phrase may have an earlier one.

### Seats
- A ticket that's newer by a millisecond or more takes the seat from an older one, and any phrase in
  progress is dropped.
- Nobody is told that a seat was taken over, so two instruments with one code that both start again
  on `not-joined` throw each other out without end.
- A mistyped code gets `joined`, in an empty lesson, which looks the same as an absent teacher.
- An address and port hold one seat at a time. Joining with a newer ticket gives up the earlier
  seat, even in another lesson.
- A lesson's phrases and leeway are forgotten when both seats are free. A seat that's taken over is
  never free.
- A pupil who joins is sent the teacher's latest phrase. Only that and the leeway are kept for an
  absent player, so a teacher who loses the seat never sees the replies and marks from the time
  away.
- There are 2,000 seats. One public IPv4 address, or IPv6 /48, may hold 128 of them.

### Waiting for a slow player
- Phrases and marks that wait for a slow player go out in the order that they ended, even if their
  player has left. `present` and `absent` don't wait, so they may come first, and a player who joins
  gets what's still waiting.
- Notes that no `have` could count yet are dropped when their player leaves. They have no place in
  the order yet, so 16 newer phrases can leave such a reply `ungraded`.
