# Play It Back to Me

This is a UDP relay for music lessons over a jittery link, where good rhythm can sound bad. The
teacher plays a phrase, and the relay gathers its notes and passes it on whole, in its original
timing. It does the same with the pupil's echo, and then shows both players which notes were missed,
added, early or late. The marks depend only on what was played, and never on the network.

## Running a lesson
Build the relay and start it.

    stet build
    tmp/main --listen 127.0.0.1:9000

It keeps nothing on disk. Datagrams aren't encrypted, so anyone who can read them can join a lesson.

1. **Join.** The teacher's instrument gets a code for the lesson, and the pupil joins with that.
2. **Play.** Two seconds of silence end a phrase, though an unfinished reply may be given longer.
   The pupil may answer more slowly, and in any octave.
3. **Use takes for long rests.** A phrase that you mark with a pedal is a *take*, and no rest can
   split it. Keep it, and it's passed on at once, like any other phrase. Scrap it, and you both see
   that, but nobody hears it. You can mix takes with ordinary playing, and answer either kind with
   either.
4. **Give a beginner more leeway.** A note is on time if it's within 50 ms, and the teacher can set
   that *leeway* to anything from 50 to 150 ms. Set it between phrases, and then play the phrase,
   since a reply is marked with the leeway that its phrase was taught with.

With the relay running, this bash script plays both instruments. The pupil answers at half the tempo
and an octave down, and comes in late on the third note. The teacher then sets a leeway of 100 and
plays the phrase again, as a take, and the same echo is correct.

```bash
exec 3<>/dev/udp/127.0.0.1/9000 4<>/dev/udp/127.0.0.1/9000
hear() { timeout 0.2 cat <&"$1"; }
ticket() { printf '%-100s' hello >&"$1"; hear "$1" | cut -d' ' -f2; }
T=$(ticket 3) P=$(ticket 4)
teacher() { for request; do echo "$T $request" >&3; done; }
pupil() { for request; do echo "$P $request" >&4; done; }

teacher "teach $(od -An -N16 -tx1 /dev/urandom | tr -d ' ')"
pupil "learn $(hear 3 | awk '/^joined/ { print $3 }')" "got 2"
teacher "note 0 0 250 67 90 0" "note 1 300 250 71 90 0" "note 2 600 250 74 90 0" \
  "note 3 900 500 79 90 0" "quiet 4 4000"
pupil "got 7" "note 0 5000 500 55 80 1" "note 1 5600 500 59 80 1" "note 2 6380 400 62 80 1" \
  "note 3 6800 900 67 80 1" "quiet 4 10000" "got 9"

teacher "leeway 4 100" "note 5 11000 250 67 90 0 5" "note 6 11300 250 71 90 0 5" \
  "note 7 11600 250 74 90 0 5" "note 8 11900 500 79 90 0 5" "keep 9"
pupil "got 15" "note 4 15000 500 55 80 2" "note 5 15600 500 59 80 2" "note 6 16380 400 62 80 2" \
  "note 7 16800 900 67 80 2" "quiet 8 20000"
hear 4 | grep -Ev '^(lines|have|joined)'
```

It prints what the pupil is told.

```
present teacher
phrase 1 4
note 0 250 67 90
note 300 250 71 90
note 600 250 74 90
note 900 500 79 90
grade 1 mistakes 50 -1 1
late 2 74 180
leeway 100
phrase 2 4
note 0 250 67 90
note 300 250 71 90
note 600 250 74 90
note 900 500 79 90
grade 2 correct 50 -1 0
```

## How a reply is marked
The relay finds the octave and the steady tempo that suit the reply, and marks each note against
those. A reply with no mistakes is `correct`, or `rushed` if it's too fast.

- **The leeway stretches with a slower tempo,** up to 200 ms. So a leeway of 80 allows 160 ms at
  half the tempo. Only half of the leeway is sure to be enough, and a reply that wobbles by more may
  be marked.
- **The leeway is only for timing.** It doesn't forgive a missed, added or wrong note, or a wrong
  order that 50 would mark, and it doesn't change the test for `rushed`.
- **A reply has no slowest tempo.** Below a quarter of the teacher's, play it as a take, or it may
  be cut into several replies, each with missed notes.
- **One chord is the exception,** and is never marked at less than a quarter of the tempo. A phrase
  is one chord if its notes all begin within 100 ms of the first.
- **A loose chord can pass** if two of its notes show a slow tempo. Against a strum at 0, 10 and
  20 ms, a reply at 0, 40 and 270 is correct, though one at 0, 200 and 400 isn't. With a leeway of
  150, one at 0, 160 and 320 is correct too.

NOTES.md has the finer rules, on marks and on everything else.

## Making an instrument
Datagrams are text. Times are milliseconds on the sender's own clock, which needn't agree with any
other. Pitches and velocities are MIDI's, from 0 to 127.

### What an instrument sends
It begins with `hello`, padded with spaces to 100 bytes, and gets `ticket TICKET`. A ticket works
from one address, for one seat, and has to join within 20 seconds. Every later datagram is the
ticket, a space and one request, in at most 256 bytes. Repeating one is harmless.

| Request | Meaning |
|-|-|
| `teach SECRET` | Take the teacher's seat. SECRET is 32 random hex digits, in lower case. Repeat it until `joined` gives the lesson's CODE, which is always the same for that secret. |
| `learn CODE` | Take the pupil's seat. Repeat it until `joined` comes. |
| `note NUMBER START LENGTH PITCH VELOCITY ANSWERS` | An *ordinary* note has ended. Number and send notes in the order that they began, from 0. ANSWERS is the teacher's phrase that the pupil had last heard, and is 0 for a teacher or if there's been none since joining. |
| `note NUMBER START LENGTH PITCH VELOCITY ANSWERS FIRST` | A note of a take has ended. FIRST is the NUMBER of the take's first note, and can't be above NUMBER. |
| `keep NUMBER`, `scrap NUMBER` | This *closing* passes the take on or throws it away. Send it once the take's notes have ended, with the next number in the notes' own sequence. |
| `leeway NUMBER MS` | The teacher sets the leeway for the phrases that follow, from 50 to 150. It has the next number in the same sequence. |
| `quiet COUNT TIME` | At TIME nothing was sounding, and COUNT notes, closings and leeways had been sent. Send it four times a second. While a note sounds, repeat the previous one. |
| `got COUNT` | The first COUNT numbered lines have arrived. |

A take's first note, or a `leeway`, ends an ordinary phrase at once. Every number from FIRST up to
the closing has to be a note that gives that FIRST, or it's a `bad-take`. A `leeway` inside a take
still takes effect. The note after any closing begins a new phrase, and a closing that follows no
take brings no line.

An instrument that joins again has to use a new port, or it may take lines that were on their way
for new ones. It also has to leave out the rest of any phrase in progress, or that will be graded.

### What the relay sends
| Datagram | Meaning |
|-|-|
| `have COUNT`, `have COUNT resend NUMBER…` | The first COUNT notes, closings and leeways can be forgotten, and those listed have to be sent again. |
| `lines FIRST`, and then some lines | Lines are numbered from 0, and these begin at FIRST. Take each once and in order, and answer with `got`. They're sent again until then. |
| `error bad-request` | It was misshapen, a number was out of range, or it was a pupil's `leeway`. It uses no NUMBER. |
| `error bad-ticket`, `stale-ticket`, `not-joined` or `full` | Start again from `hello`. |

| Line | To | Meaning |
|-|-|-|
| `joined ROLE CODE` | either | You have the seat. |
| `leeway MS` | both | The teacher has set the leeway. It also comes straight after `joined`, unless it's 50. |
| `present ROLE`, `absent ROLE` | either | Your partner has come or gone. |
| `taught PHRASE COUNT` | teacher | Your phrase has this number, and COUNT notes. |
| `phrase PHRASE COUNT` | pupil | COUNT `note` lines follow. Play them once they've all come. |
| `reply PHRASE COUNT` | teacher | COUNT `note` lines follow, with the pupil's answer to that phrase. |
| `note OFFSET LENGTH PITCH VELOCITY` | either | OFFSET counts from the phrase's first note. |
| `grade PHRASE VERDICT TEMPO OCTAVES COUNT` | both | VERDICT is `correct`, `rushed` or `mistakes`, and TEMPO is a percentage of the teacher's. COUNT mistakes follow. |
| `missed INDEX PITCH`, `early INDEX PITCH MS`, `late INDEX PITCH MS` | both | INDEX is a note of the teacher's phrase, counted from 0. |
| `added INDEX PITCH` | both | INDEX is a note of the reply. A wrong pitch is one note missed and one added. |
| `ungraded PHRASE` | both | The reply answers no phrase that the relay has. |
| `dropped ROLE REASON` | both | A phrase was neither delivered nor graded, for `lost-notes`, `bad-times`, being `too-long` or being a `bad-take`. One phrase may bring several of these, and a lost note may also cost the ordinary phrases beside it and after it. |
| `scrapped ROLE` | both | A take was thrown away. If it was spoiled too, `dropped` may come as well, or instead. |

### Limits
- A phrase has at most 512 notes, which begin within an hour. A note lasts at most ten minutes, and
  a time or a count is at most 2^48.
- A reply answers the phrase that its first note names, and a lesson keeps the teacher's last 16.
- A seat is freed after 30 seconds without a note, a closing, a leeway, a `quiet` or a `got`.
- While either player has 4,096 lines unconfirmed, phrases, marks and leeways wait for both. The one
  that reaches that limit goes out whole, and may have up to 1,538 lines.
- A player who has 4,096 lines unconfirmed, and confirms no new one for 30 seconds, loses the seat.
  The partner then gets what was waiting.
- While 1,024 of a player's notes are waiting, `have` stops rising. The relay keeps the next 1,024
  numbers, and asks for the rest later.
- While a player has 8,192 lines unconfirmed, a partner who joins gets `error full`.

## What's proved
`stet prove` checks these for every input. The proofs start at a request that has been read and
whose ticket has been checked, and stop at the lines that are handed to each player's queue.

**Phrases.** These suppose that an instrument reports truly, and that a pupil's notes name one of
the last 16 phrases and never go back to an earlier one.
- Whatever the link does, a phrase that's delivered, graded or graded against is the whole of one
  that was played, with its exact gaps, lengths, pitches and velocities. If it has any note of a
  take, it's exactly that take, and the take was kept.
- While its player keeps the seat, a kept take that's within the limits is passed on, unless one of
  its own numbers is given up. It waits only for those, and for earlier ones.
- While a player keeps the seat and sends only ordinary notes, with none given up and no phrase too
  long, no phrase is dropped, skipped, repeated or out of order. One waits only for its notes, and
  for a new report that its rest is over.
- Either kind may also wait for a player who's slow to confirm, as it says under Limits. Whatever
  has ended is then passed on once and in its order.
- A faithful reply in ordinary notes that begins a phrase isn't cut short, down to a quarter of the
  tempo, even if the teacher's next phrase comes meanwhile. Two seconds of silence end it.

A *faithful* reply has just the teacher's notes, in one octave, each within 20 ms of a steady tempo
that's no faster than the teacher's. Notes of different pitches may change places, as a chord's do.

**Marks.** These hold with any leeway.
- A faithful reply that's passed on whole is `correct`. The teacher's notes in the teacher's order,
  in one octave and each less than half the leeway from any steady tempo, have no mistakes. For one
  chord, both hold down to a quarter of the tempo.
- A reply that has no mistakes has just the teacher's notes, in one octave and on time for one
  steady tempo, though quick notes may be on time and yet out of order.
- Every note is paired with one of the right pitch, or else is marked missed or added. A paired note
  is early or late just when it's out by more than the stretched leeway, except that with more than
  50, one that changed places may be marked for less.
- A `correct` reply takes at least nine tenths as long as the teacher's phrase, less 50 ms and twice
  the leeway. A reply to one chord has a TEMPO of at least 25, and if it has no mistakes, it takes
  at most four times as long as the chord, plus 400 ms.
- Both players are sent the same grade and just its mistakes, if both have their seats. It depends
  only on the reply, the phrase that it names and the leeway that the phrase was taught with.

**Leeway.**
- A lesson begins with 50. While anyone has a seat in it, that changes only to a leeway that its
  teacher sent, and both players are told. A pupil's `leeway` is refused before it's counted.
- A wider leeway never gives a reply more mistakes, and keeps a `correct` reply correct. A reply
  that has no mistakes with 50 gets the same grade with any.
- A reply that has mistakes with 50 passes with more only if it's in the teacher's order, apart from
  notes that the teacher began within 50 ms of each other.

**Lessons.**
- A pupil's seat is taken only with the lesson's code, and a teacher's only with a secret that the
  code is made from.
- A report counts only for the seat that its ticket holds, and changes no other lesson. What an
  accepted request causes to be sent goes only to the sender's lesson, and the answer to a report
  depends on no other.

The proofs trust SHA-256 to hide the secret, and trust the library that holds the relay's state to
keep it and to undo a refused request. They don't cover how long an answer takes, and `error full`
does show that other lessons have the seats. They speak of the calls that pass the checks on indexes
and arithmetic, and a check that fails drops just that datagram.

## What's only tested
`stet test --scripts` runs drawn lessons through the whole relay, on links that are bad in both
directions, and compares each player's lines with a plain account of the playing. These things rest
on the tests alone.

- **A flawed reply gets a fair pairing and tempo.** Drawn replies with one kind of slip get no more
  mistakes than were made, and the marks for 1,000 others are compared with a record. Among repeated
  notes the pairing can fail, so that two slips are marked as five and a right note is blamed.
- **A reply has as many mistakes in one octave as in any other.**
- **The right notes are marked in a loose chord, or when notes change places.** A chord's stray
  notes are early or late, and not missed, and half the leeway is enough for a chord in any order.
- **Losses are handled as NOTES.md says.** That covers asking again, how long a number is waited
  for, which ordinary phrases get through afterward, and when `dropped` and `scrapped` are sent.
- **Takes, leeways and the ordinary phrases beside them** each take effect once and in their turn,
  and a player who joins is told the leeway.
- **A player who keeps confirming keeps the seat,** and gets every line in order. The limits on what
  the relay holds, the seat quotas and the freeing of seats are only tested too.
- **Datagrams are read and written correctly.** That includes tickets, accepting a valid request,
  and sending each queue's lines to its own player.
