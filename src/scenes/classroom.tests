// A teacher and a pupil in one lesson, and the lines that the scenes expect them to get.
import ../phrase { Leeway, Note }
import ./players { Player, code, joined, secret }

pub data Classroom { teacher: Player, pupil: Player }

// They have met, and have read the lines that say so.
pub fn Classroom.new() -> Classroom {
  var teacher = joined("teacher", "teach {secret}"), pupil = joined("pupil", "learn {code}")
  expect teacher.news() == ["joined teacher {code}", "present pupil"]
  expect pupil.news() == ["joined pupil {code}", "present teacher"]
  Classroom { teacher, pupil }
}

pub fn Classroom.expect_both(edit self, lines: List<Text>) {
  expect @teacher.news() == lines and @pupil.news() == lines
}
