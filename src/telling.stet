// What each player is told of a turn, once it's passed on.
part of lesson

fn Lesson.pass_on(edit self, role: Role, outcome: Outcome) {
  claim @keeps(old self, :teacher) and @keeps(old self, :pupil)
  claim @models.continues(old @models) and @backlog == old @backlog

  // Of a spoiled phrase, nothing is delivered, graded or kept to grade against.
  claim if outcome is :spoiled(fault) {
    identical(@models, old @models)
      and @has_told(old self, :teacher, [:dropped(role, fault)])
      and @has_told(old self, :pupil, [:dropped(role, fault)])
  }

  // Nor of a scrapped take, which so uses no phrase number.
  claim if outcome is :scrapped {
    identical(@models, old @models)
      and @has_told(old self, :teacher, [:scrapped(role)])
      and @has_told(old self, :pupil, [:scrapped(role)])
  }

  // The leeway changes only when the teacher sets it, and then both are told.
  claim @models.leeway_in_force
    == if outcome is :leeway(ms) { ms } else { old @models.leeway_in_force }
  claim if outcome is :leeway(ms) {
    role == :teacher
      and @has_told(old self, :teacher, [:leeway(ms)])
      and @has_told(old self, :pupil, [:leeway(ms)])
  }

  claim if role == :pupil { identical(@models, old @models) }
  claim before Lesson.pass_on_model(_, model) { role == :teacher and outcome == :whole(model) }
  claim before Lesson.pass_on_reply(_, reply) { role == :pupil and outcome == :whole(reply) }
  claim Lesson.pass_on_model.calls.size + Lesson.pass_on_reply.calls.size
    == if outcome is :whole(_) { 1 } else { 0 }

  match outcome {
    :whole(whole) => if role == :teacher { @pass_on_model(whole) } else { @pass_on_reply(whole) }
    :spoiled(fault) => @tell_both([:dropped(role, fault)])
    :scrapped => @tell_both([:scrapped(role)])
    :leeway(leeway) => @set_leeway(role, leeway)
  }
}

fn Lesson.pass_on_model(edit self, model: Phrase) {
  // The pupil is sent this phrase, under the number by which replies are graded against it.
  claim @models.latest == old @models.latest + 1 and @models.continues(old @models)
  claim @models.get(@models.latest) is some(kept) and identical(kept.value, model)
  claim @models.leeway_in_force == old @models.leeway_in_force
    and @models.leeway_of(@models.latest) == @models.leeway_in_force
  claim @has_told(old self, :teacher, [:taught(@models.latest, model.notes.size)])
  claim @has_told(
    old self,
    :pupil,
    [:phrase(@models.latest, model.notes.size)] + wire.note_lines(model),
  )

  @models.add(model)
  @tell(:teacher, [:taught(@models.latest, model.notes.size)])
  @deliver_latest_model()
}

fn Lesson.pass_on_reply(edit self, reply: Phrase) {
  // The teacher is sent the reply, and both get its grade against the phrase that it names, with
  // that phrase's leeway.
  spec named = reply.notes[0].answers
  spec heard = [Line.reply(named, reply.notes.size)] + wire.note_lines(reply)
  claim identical(@models, old @models)
  claim match @models.get(named) {
    some(model) => {
      grade = grading.grade(model.value, reply, @models.leeway_of(named))
      marks = wire.grade_lines(model.value, reply, grade)
      @has_told(old self, :teacher, heard + marks) and @has_told(old self, :pupil, marks)
    }
    none => @has_told(old self, :teacher, heard + [:ungraded(named)])
      and @has_told(old self, :pupil, [:ungraded(named)])
  }

  answers = reply.notes[0].answers
  @tell(:teacher, [:reply(answers, reply.notes.size)])
  @tell(:teacher, wire.note_lines(reply))
  model = @models.get(answers) else return @tell_both([:ungraded(answers)])
  grade = grading.grade(model.value, reply, @models.leeway_of(answers))
  @tell_both(wire.grade_lines(model.value, reply, grade))
}

fn Lesson.set_leeway(edit self, role: Role, leeway: Leeway) {
  require role == :teacher  // The relay refuses a pupil's before it's counted.
  claim @models.leeway_in_force == leeway and @models.continues(old @models)
  claim @has_told(old self, :teacher, [:leeway(leeway)])
    and @has_told(old self, :pupil, [:leeway(leeway)])

  @models.set_leeway(leeway)
  @tell_both([:leeway(leeway)])
}

fn Lesson.deliver_latest_model(edit self) {
  claim identical(@models, old @models) and @has_told(old self, :teacher, [])
  claim match @models.get(@models.latest) {
    some(model) => @has_told(
      old self,
      :pupil,
      [:phrase(@models.latest, model.notes.size)] + wire.note_lines(model.value),
    )
    none => @has_told(old self, :pupil, [])
  }

  model = @models.get(@models.latest) else return
  @tell(:pupil, [:phrase(@models.latest, model.notes.size)])
  @tell(:pupil, wire.note_lines(model.value))
}

fn Lesson.tell(edit self, role: Role, lines: [Line]) {
  // Marks can only be told to both players.
  proved require every line in lines { not line.is_mark() }
  claim @has_told(old self, role, lines) and @has_told(old self, role.other(), [])
  claim identical(@models, old @models)

  if edit @seat(role) is some(seat) { seat.tell(lines) }
}

fn Lesson.tell_both(edit self, lines: [Line]) {
  claim @has_told(old self, :teacher, lines) and @has_told(old self, :pupil, lines)
  claim identical(@models, old @models)

  if edit @teacher is some(seat) { seat.tell(lines) }
  if edit @pupil is some(seat) { seat.tell(lines) }
}

// Whoever has this seat has been told just `lines` since `before`, and it's otherwise as it was.
spec fn Lesson.has_told(self, before: Lesson, role: Role, lines: [Line]) -> Bool {
  @keeps(before, role)
    and if before.seat(role) is some(earlier) and @seat(role) is some(seat) {
      seat.told == earlier.told + lines
    }
}
