// The teacher's latest phrases, which are numbered from 1. A reply names the one that it answers,
// since on a slow link the teacher may have moved on by the time it arrives.
import ./phrase { Phrase }

const max_kept = 16

pub type Models { kept: List<Frozen<Phrase>> = [], pub readonly latest: Int = 0 }
  claim @kept.size == min(@latest, max_kept)

pub fn Models.new() -> Models { Models {} }

pub fn Models.add(edit self, take model: Phrase) {
  // A number never comes to mean another phrase, and only the oldest is forgotten.
  claim @latest == old @latest + 1
  claim @get(@latest) is some(newest) and identical(newest.value, old model)
  claim every number in 0..@latest {
    identical(@get(number), if number > @latest - 16 { (old self).get(number) } else { none })
  }

  if @kept.size == max_kept { _ = @kept.remove(0) }
  @kept.push(Frozen.of(model))
  @latest += 1
}

// The number of the oldest phrase that's kept.
pub fn Models.earliest(self) -> Int { @latest - @kept.size + 1 }

pub fn Models.get(self, number: Int) -> Frozen<Phrase>? {
  @kept.get(@kept.size - 1 - (@latest - number))
}

// No number that was given out by `before` has come to mean another phrase.
pub spec fn Models.continues(self, before: Models) -> Bool {
  @latest >= before.latest and every number in 0..=before.latest {
    @get(number) is none or identical(@get(number), before.get(number))
  }
}
