# Notes

## Open questions about the spec
- **How slow may a reply be?** Grading takes any steady slower tempo. But a relay can't tell a very
  long rest from the end of a reply, so it's only sure to wait for a pupil who plays at a quarter of
  the teacher's tempo or faster.
- **Is a faster reply correct?** The spec only allows for a slower one. A reply that's more than a
  tenth shorter than the model is called `rushed`, and its notes are marked at its own tempo.
- **Are a note's length and loudness graded?** The spec names missed, added, early and late notes,
  so they're delivered but not graded.
- **What happens to a phrase whose lost notes never come?** It's neither delivered nor graded, and
  both players are told.

## Rules that must always hold
1. I hear a phrase whole, and the gaps between its notes are exactly those that were played.
2. Network delay never counts against me. My marks depend only on what my teacher and I played.
3. If I echo the phrase faithfully at a steady slower tempo, in any octave, I'm marked correct.
4. A phrase with lost notes is never graded, and nothing is graded against one.
5. I'm never told that I was correct when I missed a note, added one or was out of time.
6. My teacher and I see the same marks.
7. Nobody without our lesson's code can hear it or play into it, and the code doesn't make anyone
   the teacher.
