import random
import ../rules/condition { everyone }
import ../rules/route { follow }
import ../rules/samples { all_interviews, each_value, random_survey, yes_or_no }
import ../text/author { random_plan, spelled_out, with_endings }
import ../text/fixtures { accepted, sheet_of }

test "only the replies that are in the way are changed" {
  survey = yes_or_no([everyone, everyone, everyone, answered(1, [2])])
  expect steer(survey, [2, 1, 2], 3, 1) == some([2, 2, 2, 1])
}

test "any answer that someone could give is reached, by a real interview" {
  survey =
    random_survey(each(0..200), has_numbers: each(false, true), has_endings: each(false, true))
  interviews = all_interviews(survey)
  for at, question in survey.questions {
    for value in each_value(question) {
      wanted = interviews.filter(whole => whole[at] == value)
      match steer(survey, [], at, value) {
        some(sheet) => expect wanted.any(whole => whole[..at + 1] == sheet)
        none => expect wanted.is_empty()
      }
    }
  }
}

test "on a full-sized form, one respondent's route can be steered to each of another's answers" {
  set_time_limit(120s)
  plan = random_plan(each(0..6), 120, has_numbers: each(false, true))
  form = accepted(plan.text()).form
  replies = sheet_of(plan, plan.random_interview(0))
  for at, mark in sheet_of(plan, plan.random_interview(1)) {
    code = mark else continue
    sheet = steer(form.survey, replies, at, code) else panic("question {at + 1} wasn't reached")
    expect mark_at(follow(form, sheet).sheet, at) == code
  }
}

// Steers a man of 20 with 3 nets to a question that has this condition.
fn steered_for(ask_if: Str) -> List<Int> {
  text =
    "sex: Sex?\n1\n2\nage: Age?\n[__]\nallow 12-95\n98\nnets: Nets?\n[_]\nd: D?\nask if {ask_if}\n1"
  sheet = steer(accepted(text).form.survey, [1, 20, 3], 3, 1) else panic("it wasn't reached")
  sheet[..3].filter_map(mark => mark)
}

test steered_for {
  "age > 17"             => [1, 20, 3]
  "age > 60"             => [1, 61, 3]
  "not age >= 12"        => [1, 98, 3]
  "age > 60 or sex = 2"  => [2, 20, 3]
  "age > 60 or nets = 0" => [1, 20, 0]
}

test "a number is kept whenever some interview with it has the clicked answer" {
  seed = each(0..300)
  survey = random_survey(seed, has_numbers: true, has_endings: each(false, true))
  interviews = all_interviews(survey)
  var rng = random.new(-seed)
  (mine, theirs) = (interviews[rng.below(interviews.size)], interviews[rng.below(interviews.size)])
  at = survey.questions.find_where(question => question.range is not none) else return
  for target in at + 1..theirs.size {
    value = theirs[target] else continue
    sheet = steer(survey, mine[..at + 1], target, value) else panic("it wasn't reached")
    if mine[at] is none or sheet[at] is none { continue }
    expect (sheet[at] == mine[at])
      == interviews.any(it => it[at] == mine[at] and it[target] == value)
  }
}

// The owner's rule for a click, applied to all the interviews that have the clicked answer, lowest
// first. `traced` has the marks above that answer.
fn best_interview(survey: Survey, take left: List<List<Mark>>, traced: [Mark]) -> List<Mark> {
  for at, mark in traced {
    is_number = mark is some(value) and not survey.questions[at].codes.has(value)
    if is_number and left.any(it => it[at] == mark) { left.retain(it => it[at] == mark) }
  }

  for at, mark in traced {
    chosen = if left.any(it => it[at] == mark) { mark } else { left[0][at] }
    left.retain(it => it[at] == chosen)
  }

  left[0]
}

test "a click keeps each traced number that can stay with the earlier ones, and then the codes" {
  set_time_limit(120s)
  seed = each(0..600)
  survey = random_survey(seed, has_numbers: true, has_endings: seed % 3 == 0)
  interviews = all_interviews(survey)
  var rng = random.new(-seed)
  for target, question in survey.questions {
    for value in each_value(question) {
      reaching = interviews.filter(it => it[target] == value)
      if reaching.is_empty() { continue }
      mine = interviews[rng.below(interviews.size)]
      expect steer(survey, mine, target, value)
        == best_interview(survey, reaching, mine[..target])[..target + 1]
    }
  }
}

test "a click is steered round marks just as it would be round conditions" {
  set_time_limit(120s)
  seed = each(0..100)
  plan = with_endings(random_plan(seed, 8, has_numbers: true), seed)
  (marked, spelled) = (accepted(plan.text()).form, accepted(spelled_out(plan)).form)
  replies = sheet_of(plan, plan.random_interview(seed))
  for at, row in marked.rows {
    for value in row.exits.map(exit => exit.values.low) {
      expect steer(marked.survey, replies, at, value) == steer(spelled.survey, replies, at, value)
    }
  }
}
