import ../rules/condition { everyone }
import ../rules/samples { all_interviews, random_survey, yes_or_no }

test "only the replies that are in the way are changed" {
  survey = yes_or_no([everyone, everyone, everyone, answered(1, [2])])
  expect steer(survey, [2, 1, 2], 3, 1) == some([2, 2, 2, 1])
}

test "any answer that someone could give is reached, by a real interview" {
  survey = random_survey(each(0..200))
  interviews = all_interviews(survey)
  for at, question in survey.questions {
    for code in question.codes {
      wanted = interviews.filter(whole => whole[at] == code)
      match steer(survey, [], at, code) {
        some(sheet) => expect wanted.any(whole => whole[..at + 1] == sheet)
        none => expect wanted.is_empty()
      }
    }
  }
}
