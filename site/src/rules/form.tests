import ./condition { answered, everyone }
import ./samples { all_interviews, random_survey, yes_or_no }

fn Form.stops_after(self, at: Size) -> List<Stop> { @rows[at].exits.map(exit => exit.to) }

test "an answer skips the questions that it rules out, and those that hang on them" {
  form = Form(yes_or_no([everyone, answered(0, [1]), answered(1, [1]), everyone]))
  expect form.stops_after(0) == [:question(1), :question(3)]
  expect form.stops_after(1) == [:question(2), :question(3)]
  expect form.stops_after(3) == [:end, :end]
  expect form.rows.all(row => row.check is none)
}

test "a run of questions that depends on a much earlier answer gets one check box" {
  either_yes = either(answered(0, [1]), answered(1, [1]))
  form = Form(yes_or_no([everyone, everyone, everyone, either_yes, either_yes, everyone]))
  expect form.stops_after(2) == [:check(3), :check(3)]
  expect form.rows[3].check?.looks_for == either_yes
  expect form.rows[3].check?.otherwise == :question(5)
  expect form.rows.count(row => row.check is not none) == 1
}

test "an answer that settles the matter goes round the check box, which doesn't ask about it" {
  form = Form(yes_or_no([everyone, everyone, both(answered(0, [1]), answered(1, [1]))]))
  expect form.stops_after(1) == [:check(2), :end]
  expect form.rows[2].check?.looks_for == answered(0, [1])
}

test "an answer only leads to a check box if it leaves that question in doubt" {
  form = Form(
    random_survey(each(0..300), has_numbers: each(false, true), has_endings: each(false, true))
  )
  interviews = all_interviews(form.survey)
  for from, row in form.rows {
    for exit in row.exits {
      :check(at) = exit.to else continue
      for value in exit.values.low..=exit.values.high {
        arriving = interviews.filter(record => record[from] == value)
        expect 0 < arriving.count(record => record[at] is none) < arriving.size
      }
    }
  }
}

test "an answer that ends the interview leads to the end, even if nobody could give it" {
  form = Form(random_survey(each(0..300), has_numbers: true, has_endings: true))
  for at, question in form.survey.questions {
    for code in question.endings {
      expect form.printed_skip(at, code) == if at + 1 < form.rows.size { some(:end) } else { none }
    }
  }
}
