import random
import ./condition { answered, asked }
import ./samples { all_interviews, is_over, random_condition, random_survey, yes_or_no }

test "being asked a question implies each condition that led to it" {
  chain = yes_or_no([everyone, answered(0, [1]), answered(1, [1])])
  expect implies(chain, asked(2), answered(0, [1]))
  expect implies(chain, answered(0, [2]), opposite(asked(2)))
  expect not implies(chain, answered(0, [1]), asked(2))
}

test "a condition loses the parts that are known, or that its other parts imply" {
  survey = yes_or_no([everyone, answered(0, [1]), everyone])
  whole = both(answered(0, [1]), both(answered(1, [2]), answered(2, [1])))
  expect shortened(survey, whole, answered(2, [1])) == answered(1, [2])
}

test "a search that gives up says that the goal can happen" {
  survey = yes_or_no([everyone])
  impossible = both(answered(0, [1]), answered(0, [2]))
  var budget = 0
  expect search(survey, impossible, Facts(), edit budget)
  expect not can_happen(survey, impossible)
}

test "a goal can happen exactly when some interview meets it" {
  seed = each(0..500)
  survey = random_survey(seed, has_numbers: each(false, true))
  var rng = random.new(-seed)
  goal = random_condition(edit rng, survey.questions, 3)
  expect can_happen(survey, goal) == all_interviews(survey).any(record => goal.holds(record))
}

test "with endings, a goal can happen exactly when some interview that gets that far meets it" {
  seed = each(0..500)
  survey = random_survey(seed, has_numbers: each(false, true), has_endings: true)
  var rng = random.new(-seed)
  goal = random_condition(edit rng, survey.questions, 3)
  meeting = all_interviews(survey).filter(record => goal.holds(record))
  for reached in 0..survey.questions.size {
    expect can_happen(survey, goal, reached: reached)
      == meeting.any(record => not is_over(survey, record[..reached]))
  }
}
