// How close notes have to be to count as a chord, in milliseconds. The relay asks that for four
// purposes, and each has its own width. None is worked out from another, and none follows the
// leeway that the teacher sets.
//
// The claims, the tests' plain accounts and the documents write out the first three as numbers, so
// whoever changes one has to change it there too.

// For finding where a reply ends: which of the teacher's notes might the pupil play next? It's
// twice the 20 ms that a faithful note may be out, since notes this close can change places. It
// can't be less unless that promise is, or a faithful reply could be cut short.
pub const swap_width = 40

// For the slowest tempo: is a whole phrase one chord, from its first note to its last? It's a
// musical judgment that no proof depends on, so it can change alone.
pub const strum_width = 100

// For what a wider leeway forgives: did the teacher give these two notes an order at all? It only
// happens to equal the usual leeway, and can change alone.
pub const unordered_width = 50

// For pairing: which notes may pass each other? It's the gap from one note to the next, so a chord
// can be any length. It's measured in the pupil's time, and so is stretched as a leeway is, and has
// to be in a leeway's range. No claim depends on it, so it can change alone, though that changes
// the marks for flawed replies.
pub const pairing_width = 50
