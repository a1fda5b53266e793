// The steady tempo that a reply is measured against.
import ./phrase { Leeway, Offset, max_span, usual_leeway }

// A note is on time within the leeway. That grows as the tempo slows, up to this limit.
pub const max_tolerance = 200

// A phrase that's one chord may take at most this many times as long.
const max_chord_stretch = 4

// Two notes that are each 20 ms out may be this much further apart than their tempo puts them.
const max_wobble = 40

const max_anchors = 12

type Span = Int where 1 <= it <= max_span

// Where one note falls in the teacher's phrase, and where in the pupil's.
pub data Point { model: Offset, reply: Offset }

// A line through `anchor`, on which the pupil takes `reply_span` to play the teacher's
// `model_span`.
pub data Tempo { anchor: Point, model_span: Span = 1, reply_span: Span = 1 }

// How long a reply may take for `model_span`, of the `reply_span` that it did. Only a phrase that's
// one chord has a slowest tempo.
fn allowed_span(model_span: Int, reply_span: Int, is_one_chord: Bool) -> Int {
  if is_one_chord { min(reply_span, max_chord_stretch * model_span) } else { reply_span }
}

// Two notes that are together or have changed places show no tempo, and then it's taken to be the
// teacher's. Nor do two that are too far apart for a phrase that's one chord. Giving those the
// slowest tempo would give them its wide tolerance too, and a scattered chord could pass.
pub fn Tempo.through(first: Point, last: Point, is_one_chord: Bool = false) -> Tempo {
  claim if is_one_chord { result.suits_chord() }

  model_span = last.model - first.model
  reply_span = last.reply - first.reply
  if model_span <= 0 or reply_span <= 0 { return Tempo { anchor: first } }
  allowed = allowed_span(model_span, reply_span, is_one_chord)
  if reply_span > allowed + max_wobble { return Tempo { anchor: first } }
  Tempo { anchor: first, model_span, reply_span: allowed }
}

// The tempo that's nearest to taking `reply_span` for `model_span`, of those that a reply may have.
// Unlike `through`, it gives a scattered chord the slowest, so its caller has to look out for that.
pub fn Tempo.nearest(model_span: Offset, reply_span: Offset, is_one_chord: Bool) -> Tempo {
  claim if is_one_chord { result.suits_chord() }

  allowed = allowed_span(model_span, reply_span, is_one_chord)
  last = Point { model: model_span, reply: max(1, allowed) }
  Tempo.through(Point { model: 0, reply: 0 }, last)
}

// It's at least a quarter of the teacher's.
pub spec fn Tempo.suits_chord(self) -> Bool { @reply_span <= 4 * @model_span }

// When the note at this offset in the model is due in the reply.
pub fn Tempo.due(self, model: Offset) -> Int {
  // It's on the line, to within a millisecond.
  claim 0
    <= (model - @anchor.model) * @reply_span - (result - @anchor.reply) * @model_span
    < @model_span

  @anchor.reply + ((model - @anchor.model) * @reply_span).floor_div(@model_span)
}

pub fn Tempo.lateness(self, point: Point) -> Int { point.reply - @due(point.model) }

pub fn Tempo.tolerance(self, leeway: Leeway) -> Int {
  // These are the numbers that players are promised, so they don't use the constants.
  claim leeway <= result <= 200
  claim result * @model_span <= leeway * max(@model_span, @reply_span)
  claim result == 200 or (result + 1) * @model_span > leeway * @reply_span

  (leeway * @reply_span / @model_span).clamp(leeway, max_tolerance)
}

// A note that's on time with one leeway is on time with any wider one.
pub proof fn leeway_only_widens(tempo: Tempo, narrow: Leeway, wide: Leeway) {
  require narrow <= wide
  claim tempo.tolerance(narrow) <= tempo.tolerance(wide)
}

// 100 is the teacher's tempo, and 50 is half of it.
pub fn Tempo.percent(self) -> Int {
  claim 2 * (result * @reply_span - 100 * @model_span).abs() <= @reply_span

  (100 * @model_span + @reply_span / 2) / @reply_span
}

// Less is better. It puts fewer notes out of time, then the rest closer, and then it's nearer to
// the teacher's tempo.
fn Tempo.misfit(self, points: [Point], leeway: Leeway) -> (Int, Int, Int) {
  tolerance = @tolerance(leeway)
  var out_of_time = 0, total_error = 0
  for point in points {
    error = @lateness(point).abs()
    if error > tolerance { out_of_time += 1 } else { total_error += error }
  }

  (out_of_time, total_error, (@percent() - 100).abs())
}

// Finds the tempo that most of the notes keep, among lines through two of them. An average would
// let one late note pull the line away from those that were right.
pub fn Tempo.fit(points: [Point], leeway: Leeway, is_one_chord: Bool = false) -> Tempo? {
  claim if is_one_chord and result is some(tempo) { tempo.suits_chord() }

  var best = Tempo { anchor: try points.first() }
  var least = best.misfit(points, leeway)
  count = min(points.size, max_anchors)
  for a in 0..count {
    for b in a + 1..count {
      first = points[a * (points.size - 1) / (count - 1)]
      last = points[b * (points.size - 1) / (count - 1)]
      tempo = Tempo.through(first, last, is_one_chord)
      misfit = tempo.misfit(points, leeway)
      if misfit < least {
        best = tempo
        least = misfit
      }
    }
  }

  best
}
