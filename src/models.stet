// The teacher's latest phrases, which are numbered from 1. A reply names the one that it answers,
// since on a slow link the teacher may have moved on by the time it arrives. For the same
// reason, each keeps the leeway that it was taught with.
import ./phrase { Leeway, Phrase, usual_leeway }

const max_kept = 16

data Taught { phrase: Frozen<Phrase>, leeway: Leeway }

pub type Models {
  kept: List<Taught> = [],
  pub readonly latest: Int = 0,
  pub readonly leeway_in_force: Leeway = usual_leeway,  // for the next phrase that's added
}
  claim @kept.size == min(@latest, max_kept)

pub fn Models.new() -> Models { Models {} }

pub fn Models.add(edit self, take model: Phrase) {
  // A number never comes to mean another phrase, and only the oldest is forgotten.
  claim @latest == old @latest + 1
  claim @get(@latest) is some(newest) and identical(newest.value, old model)
  claim every number in 0..@latest {
    identical(@get(number), if number > @latest - 16 { (old self).get(number) } else { none })
  }

  claim @leeway_in_force == old @leeway_in_force
    and @leeway_of(@latest) == @leeway_in_force
    and @continues(old self)

  if @kept.size == max_kept { _ = @kept.remove(0) }
  @kept.push(Taught { phrase: Frozen.of(model), leeway: @leeway_in_force })
  @latest += 1
}

pub fn Models.set_leeway(edit self, leeway: Leeway) {
  claim identical(self, Models { ..old self, leeway_in_force: leeway })

  @leeway_in_force = leeway
}

// The number of the oldest phrase that's kept.
pub fn Models.earliest(self) -> Int { @latest - @kept.size + 1 }

pub fn Models.get(self, number: Int) -> Frozen<Phrase>? { @kept.get(number - @earliest())?.phrase }

// The leeway for replies to a phrase that's kept.
pub fn Models.leeway_of(self, number: Int) -> Leeway {
  require @get(number) is not none

  @kept[number - @earliest()].leeway
}

// No number that was given out by `before` has come to mean another phrase, or another leeway.
pub spec fn Models.continues(self, before: Models) -> Bool {
  @latest >= before.latest and every number in 0..=before.latest {
    @get(number) is none
      or (identical(@get(number), before.get(number))
        and @leeway_of(number) == before.leeway_of(number))
  }
}
