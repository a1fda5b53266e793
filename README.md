# Play It Back to Me

A UDP relay for music lessons over a jittery link. The teacher plays a phrase, and the relay finds
where it ends, gathers any missing notes, and passes it on whole in its original timing. It does the
same with the pupil's reply, aligns that with the teacher's phrase at a slower tempo and in any
octave, and shows both players which notes were missed, added, early or late. Either player
can also mark a phrase with a pedal, and then keep it or scrap it. The teacher can give a beginner
more leeway.

    stet build
    tmp/main --listen 127.0.0.1:9000

It keeps nothing on disk. Datagrams aren't encrypted, so anyone who can read them can join the
lesson.

## Try it
With the relay running, this plays both instruments in bash. The pupil answers at half the tempo and
an octave down, and comes in late on the third note.

```bash
exec 3<>/dev/udp/127.0.0.1/9000 4<>/dev/udp/127.0.0.1/9000
hear() { timeout 0.2 cat <&"$1"; }
ticket() { printf '%-100s' hello >&"$1"; hear "$1" | cut -d' ' -f2; }
T=$(ticket 3) P=$(ticket 4)
teacher() { for request; do echo "$T $request" >&3; done; }
pupil() { for request; do echo "$P $request" >&4; done; }

teacher "teach $(od -An -N16 -tx1 /dev/urandom | tr -d ' ')"
pupil "learn $(hear 3 | awk '/^joined/ { print $3 }')" "got 2"
teacher "note 0 0 250 67 90 0" "note 1 300 250 71 90 0" "note 2 600 250 74 90 0" \
  "note 3 900 500 79 90 0" "quiet 4 4000"
pupil "got 7" "note 0 5000 500 55 80 1" "note 1 5600 500 59 80 1" "note 2 6380 400 62 80 1" \
  "note 3 6800 900 67 80 1" "quiet 4 10000"
hear 4 | grep -Ev '^(lines|have|joined)'
```
```
present teacher
phrase 1 4
note 0 250 67 90
note 300 250 71 90
note 600 250 74 90
note 900 500 79 90
grade 1 mistakes 50 -1 1
late 2 74 180
```

## Takes
The relay has to guess where a phrase ends, from its silences. To say so yourself, mark the phrase
with a pedal. It's then a *take*, and no rest can split it, however long. When its notes have ended,
close it in one of two ways:
- **Keep it,** and it's passed on at once. It's a phrase like any other, with the same numbers,
  limits and marks. Your reply answers the phrase that you had last heard when you began it.
- **Scrap it,** and nobody hears it or grades it. You both see that it was scrapped.

You can mix takes with ordinary playing, and answer either with either. Beginning a take ends the
phrase that you were playing, and the note after a take begins a new one. If the link loses any of a
take for good, all of it is dropped, and you're both told. A take that arrives whole gets through,
whatever was lost around it.

In this lesson, the teacher keeps a phrase with a bar's rest in it. The pupil stumbles, scraps that
try, and keeps the next. The last number on each note is that of its take's first note.

```bash
exec 3<>/dev/udp/127.0.0.1/9000 4<>/dev/udp/127.0.0.1/9000
hear() { timeout 0.2 cat <&"$1"; }
ticket() { printf '%-100s' hello >&"$1"; hear "$1" | cut -d' ' -f2; }
T=$(ticket 3) P=$(ticket 4)
teacher() { for request; do echo "$T $request" >&3; done; }
pupil() { for request; do echo "$P $request" >&4; done; }

teacher "teach $(od -An -N16 -tx1 /dev/urandom | tr -d ' ')"
pupil "learn $(hear 3 | awk '/^joined/ { print $3 }')" "got 2"
teacher "note 0 0 700 67 90 0 0" "note 1 750 700 71 90 0 0" "note 2 4500 700 72 90 0 0" "keep 3"
pupil "got 6" "note 0 9000 700 67 80 1 0" "note 1 9750 300 70 80 1 0" "scrap 2" \
  "note 3 11000 700 67 80 1 3" "note 4 11750 700 71 80 1 3" "note 5 15500 700 72 80 1 3" "keep 6"
hear 4 | grep -Ev '^(lines|have|joined)'
```
```
present teacher
phrase 1 3
note 0 700 67 90
note 750 700 71 90
note 4500 700 72 90
scrapped pupil
grade 1 correct 100 0 0
```

## Leeway
A note is on time if it's within 50 ms, which can dishearten a beginner. The teacher can set that
*leeway* to anything from 50 to 150 ms, and tighten it again as the pupil improves. You're both told
each time. It lasts until the teacher changes it, or you've both left.
- **Set it, and then play the phrase.** A reply is marked with the leeway that its phrase was taught
  with, so a slow link can't change your marks. To ease a phrase that you've already played, set the
  leeway and play it again.
- **Set it between phrases.** It ends the phrase that you were playing, and spoils an open take.
- **It's only for timing.** A missed, added or wrong note is still a mistake. The test for `rushed`
  is the same.
- **It doesn't forgive the wrong order.** A reply that has mistakes with 50 passes with more only if
  it's in the teacher's order, apart from notes that the teacher began within 50 ms of each other.
  Notes that changed places are marked missed and added, or early or late as with a leeway of 50, so
  that may be by less than your leeway. If that would leave no mistake, the one of them that's
  furthest out is marked early or late, however little it's out by.
- **More is never worse.** A wider leeway never gives the same reply more mistakes, and never turns
  `correct` into `rushed`.
- **Half of it is sure to be enough.** The teacher's notes in the teacher's order, each less than
  half the leeway from one steady tempo, have no mistakes. The reply may still be `rushed`, and one
  chord keeps its slowest tempo, a quarter of the teacher's. A reply that wobbles by more may be
  marked, even if it's all within the leeway.
- **It stretches with a slower tempo,** up to 200 ms. So a leeway of 80 allows 160 ms at half the
  tempo.

In this lesson, the pupil's third note is 90 ms late. The teacher allows 100 ms and plays the phrase
again, and then the same echo is correct.

```bash
exec 3<>/dev/udp/127.0.0.1/9000 4<>/dev/udp/127.0.0.1/9000
hear() { timeout 0.2 cat <&"$1"; }
ticket() { printf '%-100s' hello >&"$1"; hear "$1" | cut -d' ' -f2; }
T=$(ticket 3) P=$(ticket 4)
teacher() { for request; do echo "$T $request" >&3; done; }
pupil() { for request; do echo "$P $request" >&4; done; }

teacher "teach $(od -An -N16 -tx1 /dev/urandom | tr -d ' ')"
pupil "learn $(hear 3 | awk '/^joined/ { print $3 }')" "got 2"
teacher "note 0 0 150 60 90 0" "note 1 400 150 62 90 0" "note 2 800 150 64 90 0" \
  "note 3 1200 150 65 90 0" "quiet 4 4000"
pupil "got 7" "note 0 5000 150 60 80 1" "note 1 5400 150 62 80 1" "note 2 5890 150 64 80 1" \
  "note 3 6200 150 65 80 1" "quiet 4 9000" "got 9"
teacher "leeway 4 100" "note 5 10000 150 60 90 0" "note 6 10400 150 62 90 0" \
  "note 7 10800 150 64 90 0" "note 8 11200 150 65 90 0" "quiet 9 14000"
pupil "got 15" "note 4 15000 150 60 80 2" "note 5 15400 150 62 80 2" "note 6 15890 150 64 80 2" \
  "note 7 16200 150 65 80 2" "quiet 8 19000"
hear 4 | grep -Ev '^(lines|have|joined|note)'
```
```
present teacher
phrase 1 4
grade 1 mistakes 100 0 1
late 2 64 90
leeway 100
phrase 2 4
grade 2 correct 100 0 0
```

## The protocol
Datagrams are text. Times are milliseconds on the sender's own clock, which needn't agree with any
other. Pitches and velocities are MIDI's, from 0 to 127.

### What an instrument sends
It begins with `hello`, padded with spaces to 100 bytes, and gets `ticket TICKET`. Every later
datagram is the ticket, a space and one request, in at most 256 bytes. Repeating one is harmless.

| Request | Meaning |
|-|-|
| `teach SECRET` | Take the teacher's seat. SECRET is 32 random hex digits, in lower case. Repeat it until `joined` gives the lesson's CODE, which is always the same for that secret. |
| `learn CODE` | Take the pupil's seat. Repeat it until `joined` comes. |
| `note NUMBER START LENGTH PITCH VELOCITY ANSWERS` | An *ordinary* note that has ended. Number and send them in the order that they began, from 0. ANSWERS is the teacher's phrase that the pupil had last heard, and is 0 for a teacher or if there's been none since joining. |
| `note NUMBER START LENGTH PITCH VELOCITY ANSWERS FIRST` | A note of a take. FIRST is the NUMBER of the take's first note, and can't be above NUMBER. |
| `keep NUMBER`, `scrap NUMBER` | A *closing*, which passes the take on or throws it away. Send it once the take's notes have ended, with the next number in the notes' own sequence. |
| `leeway NUMBER MS` | From the teacher only. Sets the leeway for the phrases that follow to MS, from 50 to 150. It has the next number in the same sequence. |
| `quiet COUNT TIME` | At TIME nothing was sounding, and COUNT notes, closings and leeways had been sent. Send it four times a second. While a note sounds, repeat the previous one. |
| `got COUNT` | The first COUNT numbered lines have arrived. |

Every number from FIRST up to the closing has to be a note that gives that FIRST, or it's a
`bad-take`. A closing that follows no take brings no line, but the next note begins a new phrase. A
`leeway` ends an ordinary phrase at once. Inside a take, it makes that a `bad-take`, and still takes
effect.

An instrument that joins again in the middle of a phrase has to leave out the rest of that phrase.
It has to use a new port too, or it may take lines that were already on their way for new ones.

### What the relay sends
| Datagram | Meaning |
|-|-|
| `have COUNT`, `have COUNT resend NUMBER…` | The first COUNT notes, closings and leeways can be forgotten, and those listed have to be sent again. |
| `lines FIRST`, and then some lines | Lines are numbered from 0, and these begin at FIRST. Take each once and in order, and answer with `got`. They're sent again until then. |
| `error bad-request` | It was misshapen, a number was out of range, or it was a pupil's `leeway`. It uses no NUMBER. |
| `error bad-ticket`, `stale-ticket`, `not-joined` or `full` | Start again from `hello`. |

| Line | To | Meaning |
|-|-|-|
| `joined ROLE CODE` | either | You have the seat. |
| `leeway MS` | both | The teacher has set the leeway. It also comes straight after `joined`, unless it's 50. |
| `present ROLE`, `absent ROLE` | either | Your partner has come or gone. |
| `taught PHRASE COUNT` | teacher | Your phrase has this number, and COUNT notes. |
| `phrase PHRASE COUNT` | pupil | COUNT `note` lines follow. Play them once they've all come. |
| `reply PHRASE COUNT` | teacher | The same, for the pupil's answer to that phrase. |
| `note OFFSET LENGTH PITCH VELOCITY` | either | OFFSET counts from the phrase's first note. |
| `grade PHRASE VERDICT TEMPO OCTAVES COUNT` | both | VERDICT is `correct`, `rushed` or `mistakes`, and TEMPO is a percentage of the teacher's. COUNT mistakes follow. |
| `missed INDEX PITCH`, `early INDEX PITCH MS`, `late INDEX PITCH MS` | both | A note of the teacher's phrase, counted from 0. |
| `added INDEX PITCH` | both | A note of the reply. A wrong pitch is one note missed and one added. |
| `ungraded PHRASE` | both | The reply answers no phrase that the relay has. |
| `dropped ROLE REASON` | both | A phrase was neither delivered nor graded, for `lost-notes`, `bad-times`, being `too-long` or being a `bad-take`. One phrase may bring several of these. |
| `scrapped ROLE` | both | A take was thrown away. If it was spoiled too, `dropped` may come as well, or instead. |

Two seconds of silence end an ordinary phrase, and an unfinished reply may be given longer. A note
is on time within the leeway of the tempo that's found for the reply, and that stretches with a
slower tempo up to 200 ms. A teacher's phrase whose notes all begin within 100 ms of its first is
one chord, and a reply to it is never marked at less than a quarter of the tempo. A longer phrase
has no slowest tempo. One chord has the usual tolerance, so a loose one may pass if two of its notes
show a slow tempo. Against a strum at 0, 10 and 20 ms, a reply at 0, 40 and 270 is correct, though
one at 0, 200 and 400 isn't. With a leeway of 150, one at 0, 160 and 320 is correct too.

A player who keeps confirming lines keeps the seat, and gets every line in order, however much comes
due at once. These limits bound what the relay holds:
- While either player has 4,096 lines unconfirmed, phrases, marks and leeways wait for both. The one
  that reaches that limit goes out whole, and may have up to 1,538 lines.
- **A player who has 4,096 lines unconfirmed, and confirms no new one for 30 seconds, loses the
  seat.** What was waiting then goes to the partner.
- While 1,024 of a player's notes are waiting, `have` stops rising. The relay keeps the next 1,024
  numbers, and asks for the rest later.
- While a player has 8,192 lines unconfirmed, a partner who joins gets `error full`.

After a lost note, and until a closing arrives or the pupil takes a long rest, a whole reply in
ordinary notes may still be dropped if it's next to a lost note, follows less than two seconds of
known silence, names no later phrase than the note before it, or begins on a note that could be more
of a spoiled reply, played slowly.

NOTES.md has the finer rules.

## What's proved
The proofs start at a request that has been read and whose ticket has been checked. They stop at the
lines that are handed to each player's queue, and at which lesson each datagram's addressee is in.

**Phrases.** These suppose that an instrument reports truly, as the protocol says, that a pupil's
notes never go back to naming an earlier phrase, and that the one named is among the last 16.
src/performance.stet says where phrases really begin and end, from the playing alone. A phrase may
also wait for a player who's slow to confirm, as the last of these says.
- However reports are delayed, reordered, repeated or lost, a phrase that's delivered or graded has
  exactly the notes of one that was played, from its first to its last. So no part of a phrase is
  graded, and nothing is graded against one.
- That goes for takes too. A phrase that has any note of a take has all of that take's notes and no
  others, and the take was kept. So a scrapped take is never delivered, graded or graded against.
- So long as the player keeps the seat, a kept take that's within the limits is passed on unless one
  of its own notes or its closing is given up. It waits only for those, and for earlier numbers to
  arrive or be given up. That it's passed on just once and in its turn is only tested, and so is
  when `scrapped` and `dropped` are sent.
- So long as the player keeps the seat and sends only ordinary notes, no note has been given up and
  no phrase is too long, phrases are passed on in order, and none is dropped, skipped or repeated.
  One waits only for its notes and a new report that its rest is over. The same is only tested for
  ordinary phrases beside takes and leeways. So is how long a missing number is waited for, and
  which later ordinary phrases get through once it's given up.
- A phrase's `note` lines have exactly the gaps, lengths, pitches and velocities that were played.
- A faithful reply in ordinary notes that begins a phrase isn't cut short, down to a quarter of the
  tempo, and two seconds of silence after it end it. That holds even if the teacher's next phrase
  comes meanwhile. If the reply before it hasn't ended, by the rules in NOTES.md, the two run
  together.
- Whatever has ended is passed on once and in its order, when neither player's queue is full. While
  1,024 of a player's notes are waiting for that, no more of them are made into phrases. That a
  player who keeps confirming keeps the seat is only tested, and so are the limits on what's held.

**Marks.** A faithful reply has the teacher's notes and no others, in any one octave, each within
20 ms of a steady tempo that's no faster than the teacher's. Notes of different pitches may change
places, as a chord's do. All of these hold with any leeway.
- A faithful reply that's passed on whole is graded `correct`, however slow it is, or for one chord,
  down to a quarter of the tempo. Below a quarter, play it as a take, since ordinary notes may be
  cut into several replies, each with missed notes.
- A reply to one chord has a TEMPO of at least 25. From first note to last, a `correct` or `rushed`
  one takes at most four times as long as the teacher's, plus 400 ms. A looser chord than the
  teacher's may pass within that, as it says above. Which of those are marked is only tested, and so
  is that a chord's stray notes are called early or late, and not missed.
- A reply that's graded `correct` or `rushed` has each of the teacher's notes and no others, all in
  one octave and on time for one steady tempo. Quick notes may be on time and yet out of order.
- From first note to last, a `correct` reply takes at least nine tenths as long as the teacher's
  phrase, less 50 ms and twice the leeway.
- Each of the teacher's notes is marked missed or is paired with its own note of the right pitch,
  and the pupil's other notes are marked added. A note is marked early or late just when it's out
  at the grade's tempo, by more than the leeway, stretched as above. With a leeway above 50, one
  that changed places may be marked for less. Finding a fair pairing and tempo for a flawed reply is
  only tested. Among repeated notes it can fail, so that two slips are marked as five, and a note
  that was right is blamed.
- It's only tested that moving a whole reply by octaves leaves it with as many mistakes.
- The `grade` line has that verdict and tempo, and is followed by just those mistakes. The same
  lines go to both players' queues, if both have their seats.
- A reply is graded against the phrase that the pupil was sent under the number that it names.
  Grading sees only those two phrases and the leeway that the first was taught with, and can't read
  a clock or the network.

**Leeway.**
- A lesson begins with a leeway of 50. While anyone has a seat in it, only a report from its teacher
  changes the leeway for the next phrase, and to one that the teacher really sent, on the
  suppositions under Phrases. Both players are told in its turn. A pupil's `leeway` is refused
  before it's counted.
- No leeway makes a reply `correct` or `rushed` if it lacks one of the teacher's notes or has any
  other.
- A reply that has mistakes with a leeway of 50 passes with a wider one only if it's in the
  teacher's order, apart from notes that the teacher began within 50 ms of each other. Which notes
  are then marked is only tested.
- A reply that's `correct` or `rushed` with a leeway of 50 gets the same grade with any.
- Of any two leeways, the wider never gives a reply more mistakes, and a reply that's `correct` with
  the narrower is `correct` with the wider.
- A reply with just the teacher's notes, in one octave and in the teacher's order, each less than
  half the leeway from one steady tempo, has no mistakes. It may still be `rushed`, and for one
  chord that tempo has to be at least a quarter of the teacher's. The same is only tested when a
  chord's notes come in another order.
- It's only tested that a leeway takes effect once and in its turn, and that a player who joins is
  told it. That marks with 50 change only for fewer mistakes is tested on 1,000 drawn replies, none
  of whose marks has changed since before there was a leeway.

**Lessons.**
- A pupil's seat is taken only with the lesson's code, and a teacher's only with a secret that the
  code is made from. That the secret can't be worked out from the code rests on SHA-256.
- A report counts only for the seat that its ticket holds, and changes no other lesson.
- All that an accepted request causes to be sent goes to players in the sender's lesson. What a
  report causes to be sent, or its refusal, depends on no other lesson. The time that it takes
  isn't covered, and `error full` does show that other lessons have the seats.

The rest is only tested: reading and writing datagrams as text, tickets, that a valid request is
accepted, asking again for notes, that a queue's lines go to its own player and are sent until
they're confirmed, the seat quotas, and when a seat is freed. Drawn lessons, with and without takes
and leeways, run side by side through the whole relay, on links that are bad in both directions, and
each player's lines are compared with a plain account of the playing. So are the replies and takes
that get through when drawn notes are lost. Drawn replies with one kind of slip (missed notes, a
hesitation or chords out of time) get no more mistakes than were made.

Indexes and arithmetic that the compiler doesn't prove are checked at run time, where a failure
drops just that datagram. The proofs speak of the calls that don't fail so. They also take it that
the library that holds the relay's state keeps it unchanged between requests, and undoes a refused
one.
