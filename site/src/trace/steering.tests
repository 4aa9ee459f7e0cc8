import ../rules/condition { everyone }
import ../rules/route { follow }
import ../rules/samples { all_interviews, random_survey, yes_or_no }
import ../text/author { random_plan }
import ../text/fixtures { accepted, sheet_of }

test "only the replies that are in the way are changed" {
  survey = yes_or_no([everyone, everyone, everyone, answered(1, [2])])
  expect steer(survey, [2, 1, 2], 3, 1) == some([2, 2, 2, 1])
}

test "any answer that someone could give is reached, by a real interview" {
  survey = random_survey(each(0..200))
  interviews = all_interviews(survey)
  for at, question in survey.questions {
    for code in question.codes {
      wanted = interviews.filter(whole => whole[at] == code)
      match steer(survey, [], at, code) {
        some(sheet) => expect wanted.any(whole => whole[..at + 1] == sheet)
        none => expect wanted.is_empty()
      }
    }
  }
}

test "on a full-sized form, one respondent's route can be steered to each of another's answers" {
  set_time_limit(120s)
  plan = random_plan(each(0..6), 120)
  form = accepted(plan.text()).form
  replies = sheet_of(plan, plan.random_interview(0))
  for at, mark in sheet_of(plan, plan.random_interview(1)) {
    code = mark else continue
    sheet = steer(form.survey, replies, at, code) else panic("question {at + 1} wasn't reached")
    expect mark_at(follow(form, sheet).sheet, at) == code
  }
}
