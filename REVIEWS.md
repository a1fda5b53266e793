# Reviews

## 2027-01-09, at 456245b
I played the built relay over UDP, and found three bugs, all in the marks.

Tried: about 58,000 drawn wobbly replies at six leeways each, 230,000 with known slips, and more by
hand. Also a stranger, the code used as a secret, a refused takeover, reversed and repeated
requests, lost notes and a lost leeway, either player restarting, the relay restarting, an absent
teacher, a forgotten phrase, misshapen and oversized datagrams, and the largest numbers. Badly
flawed 512-note replies took at most 40 ms, with the teaching. Nothing panicked, and both players
had the same marks for every drawn reply.

Notes below are written PITCH@START. Each example is a new lesson, in which the teacher sets the
leeway and then plays the phrase. Phrases are kept takes unless it says otherwise.

### Bugs
**1. A wider leeway calls notes in the wrong order `correct`.**
- Input: a leeway of 100 or 150. The teacher plays C D E F, `60@0 62@125 64@250 65@375`, and the
  pupil plays C E D F, `60@0 64@165 62@210 65@375`.
- Right: `mistakes`. README.md says that quick notes in the wrong order are still a mistake.
  NOTES.md says that notes may change places only as they may with 50, and gives this very tune as
  one that mustn't pass, by rule 14. With 50 this reply gets `mistakes`.
- Got: `grade 1 correct 100 0 0`. At 100, I tried ordinary notes too, with the same result.
- It isn't only sixteenths. With 150, `60@0 62@250 64@500 65@750 67@1000` echoed as
  `60@0 62@250 65@600 64@650 67@1000` is `correct`. Of the drawn wobbly replies, 712 were `correct`
  at 150 with their pitches out of order, though the teacher's notes were at least 125 ms apart.

**2. Among repeated notes, two slips can be marked as five, and blame a note that was right.**
- Input: the usual leeway. The teacher plays
  `67@0 67@400 67@800 67@1200 67@1600 69@2000 67@2400 67@2800`. The pupil plays one opening 67 too
  few, keeps exact time, and brushes a key at the end:
  `67@0 67@400 67@800 67@1200 69@1600 67@2000 67@2400 68@2500`.
- Right: `missed 0 67` and `added 7 68`. NOTES.md says that a reply is marked at the tempo that most
  of its notes keep, and seven of the eight keep this one exactly. Without the 68, the relay itself
  says just `missed 0 67`.
- Got: `grade 1 mistakes 100 0 5`, `late 4 67 400`, `missed 5 69`, `missed 7 67`, `added 4 69` and
  `added 7 68`.
- It's rare: 38 of the 230,000 drawn replies got more mistakes than were made.

**3. Easing the leeway further can make the same reply's grade worse.** README.md said that a leeway
never adds to a reply's mistakes, and says that the test for `rushed` is the same. The right grade
in each case is one that's no worse than with the tighter leeway.
- The teacher plays `60@0 62@400 64@800 65@1200`, and the pupil `60@0 62@285 64@560 65@991`. With 80
  it's `correct 113`, and with 100 or 150 it's `rushed 121`.
- The teacher plays `71@0 67@150 72@300 62@450 72@600 62@750 69@900 72@1050`, and the pupil
  `71@0 67@165 72@386 62@510 72@612 69@808 62@863 72@1096`. It has one mistake with 60, and two
  with 80.
- Both play the pitches 69 69 67 67 69 67 67 67 69 67 69 69 67 67 67 69 67 69 67 67. The teacher's
  start at 0 400 800 1000 1600 1800 2400 3000 3400 3800 4200 4400 5000 5400 6000 6600 6800 7200 7400
  8000, and the pupil's at 0 244 660 869 1519 1624 2393 2844 3277 3708 4072 4298 4936 5392 5807 6432
  6675 7079 7335 7898. It's `correct` with 100 and with 150, but with 120 it gets `late 0 69 135`.
- Of the 58,000 drawn replies, 154 went from `correct` to `rushed`, and 2 to `mistakes`.

### For the owner to decide
README.md or NOTES.md allows each of these. I saw each happen, and each could hurt a player.
- **A pupil can throw the teacher out, and so reset the leeway.** The teacher sets 100 and plays 512
  notes. The pupil keeps nine one-note takes, and the first datagram arrives last. That makes over
  4,096 lines at once, so both seats are freed, though both players confirm promptly. Neither gets a
  grade, and the phrases and the leeway are forgotten. Sent in order, all nine are graded. This sits
  badly with rules 2 and 13.
- **A reply that's all within the leeway of a steady tempo may still be marked.** With each note up
  to the full leeway out, about a quarter of drawn replies were, at 50, 100 and 150 alike. With up
  to half of it, none was. With 150, `60@0 62@524 64@975 65@1155` against notes 400 ms apart gets
  `early 3 65 307`, though each note is within 110 ms of the teacher's tempo.
- **A very slow faithful reply in ordinary notes is cut up,** despite rule 3 and SPEC.md. Six notes
  400 ms apart, echoed 2,400 ms apart, get six grades of five missed notes each. At 2,000 ms apart
  they're `correct`.
- **One slip can split a slow reply in ordinary notes, even if it misses no note.** Against
  `60@0 62@750 64@1500 67@2250 67@3000`, an echo at a third of the tempo with an added `61@1200`
  gets two grades, with five `missed` lines between them. A missed note splits it too.
- **Starting again can count as one attempt, even after six seconds.** Against
  `60@0 62@500 64@1000 65@3000`, two ordinary notes, that pause and a perfect echo get two `added`.
- **The leeway that a pupil is shown may not be the one that marks the reply.** If the teacher sets
  150 after playing, the pupil is told `leeway 150` and then `late 2 64 90`. One who joins then is
  told `leeway 150` before the phrase, and so can't know. See the first question in NOTES.md.
- **A scattered chord can be `correct`.** Against a strum at 0, 10 and 20 ms, so is 0, 40 and 270,
  and with 150 so is 0, 160 and 320. Against one at 0, 50 and 101, so is 0, 5000 and 10100.
- **A teacher who's cut off for 30 seconds never sees the replies and marks from the time away.**
- **Part of a phrase is graded** if an instrument joins again and sends the rest of it.
