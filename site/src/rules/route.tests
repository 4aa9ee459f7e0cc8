import ./condition { answered, everyone }
import ./samples { all_interviews, random_survey, yes_or_no }

test "a route passes through a check box, and waits at the first question that has no reply" {
  form = Form(yes_or_no([everyone, everyone, answered(0, [1]), everyone, everyone]))
  route = follow(form, [2, 1, 1, each(none, some(7)), 1])
  expect route.stops == [:question(0), :question(1), :check(2), :question(3)]
  expect route.record == [2, 1, none]
}

test "a form with no questions ends at once" {
  expect follow(Form(yes_or_no([])), []).stops == [:end]
}

test "the skips lead to every interview that the conditions allow" {
  form = Form(
    random_survey(each(0..300), has_numbers: each(false, true), has_endings: each(false, true))
  )
  for record in all_interviews(form.survey) {
    // This respondent would also answer the questions that they shouldn't be asked.
    route = follow(form, record.map(reply => some(reply else 1)))
    expect route.record == record and route.stops.last() == :end
  }
}
