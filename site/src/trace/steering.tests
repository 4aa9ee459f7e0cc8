import random
import ../rules/condition { everyone }
import ../rules/route { follow }
import ../rules/samples { all_interviews, each_value, random_survey, yes_or_no }
import ../text/author { random_plan, spelled_out, with_endings }
import ../text/fixtures { accepted, record_of }

// README.md's rule for a click, applied to all the interviews that have the clicked answer, lowest
// first. `traced` has the replies above that answer.
fn best_interview(survey: Survey, take left: List<List<Reply>>, traced: [Reply]) -> List<Reply> {
  for at, reply in traced {
    is_number = reply is some(value) and not survey.questions[at].codes.has(value)
    if is_number and left.any(it => it[at] == reply) { left.retain(it => it[at] == reply) }
  }

  for at, reply in traced {
    chosen = if left.any(it => it[at] == reply) { reply } else { left[0][at] }
    left.retain(it => it[at] == chosen)
  }

  left[0]
}

// For each traced number in turn, whether a record still has it.
fn numbers_kept(survey: Survey, traced: [Reply], record: [Reply]) -> List<Bool> {
  List
    .filled_by(traced.size, at => at)
    .filter(at => traced[at] is some(value) and not survey.questions[at].codes.has(value))
    .map(at => record[at] == traced[at])
}

// The clicked answer is reached.

test "any answer that someone could give is reached, by a real interview" {
  survey =
    random_survey(each(0..200), has_numbers: each(false, true), has_endings: each(false, true))
  (form, interviews) = (Form(survey), all_interviews(survey))
  for at, question in survey.questions {
    for value in each_value(question) {
      wanted = interviews.filter(whole => whole[at] == value)
      match steer(form, [], at, value) {
        some(record) => expect wanted.any(whole => whole[..at + 1] == record)
        none => expect wanted.is_empty()
      }
    }
  }
}

test "on a full-sized form, one respondent's route can be steered to each of another's answers" {
  set_time_limit(120s)
  plan = random_plan(each(0..6), 120, has_numbers: each(false, true))
  form = accepted(plan.text()).form
  replies = record_of(plan, plan.random_interview(0))
  for at, reply in record_of(plan, plan.random_interview(1)) {
    code = reply else continue
    record = steer(form, replies, at, code) else panic("question {at + 1} wasn't reached")
    expect reply_at(follow(form, record).record, at) == code
  }
}

test "a click is steered round endings just as it would be round conditions" {
  set_time_limit(120s)
  seed = each(0..100)
  plan = with_endings(random_plan(seed, 8, has_numbers: true), seed)
  (ended, spelled) = (accepted(plan.text()).form, accepted(spelled_out(plan)).form)
  replies = record_of(plan, plan.random_interview(seed))
  for at, row in ended.rows {
    for value in row.exits.map(exit => exit.values.low) {
      expect steer(ended, replies, at, value) == steer(spelled, replies, at, value)
    }
  }
}

// Traced numbers are kept, and then codes.

test "only the replies that are in the way are changed" {
  survey = yes_or_no([everyone, everyone, everyone, answered(1, [2])])
  expect steer(Form(survey), [2, 1, 2], 3, 1) == some([2, 2, 2, 1])
}

// Steers a man of 20 with 3 nets to a question that has this condition.
fn steered_for(ask_if: Str) -> List<Int> {
  text =
    "sex: Sex?\n1\n2\nage: Age?\n[__]\nallow 12-95\n98\nnets: Nets?\n[_]\nd: D?\nask if {ask_if}\n1"
  record = steer(accepted(text).form, [1, 20, 3], 3, 1) else panic("it wasn't reached")
  record[..3].filter_map(reply => reply)
}

test steered_for {
  "age > 17"             => [1, 20, 3]
  "age > 60"             => [1, 61, 3]
  "not age >= 12"        => [1, 98, 3]
  "age > 60 or sex = 2"  => [2, 20, 3]
  "age > 60 or nets = 0" => [1, 20, 0]
}

test "a number is kept whenever some interview with it has the clicked answer" {
  seed = each(0..300)
  survey = random_survey(seed, has_numbers: true, has_endings: each(false, true))
  (form, interviews) = (Form(survey), all_interviews(survey))
  var rng = random.new(-seed)
  (mine, theirs) = (interviews[rng.below(interviews.size)], interviews[rng.below(interviews.size)])
  at = survey.questions.find_where(question => question.range is not none) else return
  for target in at + 1..theirs.size {
    value = theirs[target] else continue
    record = steer(form, mine[..at + 1], target, value) else panic("it wasn't reached")
    if mine[at] is none or record[at] is none { continue }
    expect (record[at] == mine[at])
      == interviews.any(it => it[at] == mine[at] and it[target] == value)
  }
}

test "a click keeps each traced number that can stay with the earlier ones, and then the codes" {
  set_time_limit(120s)
  seed = each(0..600)
  survey = random_survey(seed, has_numbers: true, has_endings: seed % 3 == 0)
  (form, interviews) = (Form(survey), all_interviews(survey))
  var rng = random.new(-seed)
  for target, question in survey.questions {
    for value in each_value(question) {
      reaching = interviews.filter(it => it[target] == value)
      if reaching.is_empty() { continue }
      mine = interviews[rng.below(interviews.size)]
      expect steer(form, mine, target, value)
        == best_interview(survey, reaching, mine[..target])[..target + 1]
    }
  }
}

test "on a full-sized form, a click keeps the numbers of a respondent who gives that answer" {
  set_time_limit(120s)
  seed = each(0..10)
  plan = random_plan(seed, 120, has_numbers: true)
  form = accepted(plan.text()).form
  (theirs, other) =
    (record_of(plan, plan.random_interview(0)), record_of(plan, plan.random_interview(1)))

  // The trace has that respondent's numbers, and someone else's codes.
  replies = List.filled_by(theirs.size, at => {
    question = form.survey.questions[at]
    own = if question.range is none { other[at] } else { theirs[at] }
    some(own else form.rows[at].exits[0].values.low)
  })

  traced = follow(form, replies).record
  for at, reply in theirs {
    record = steer(form, replies, at, reply else continue) else panic("it wasn't reached")
    expect numbers_kept(form.survey, traced[..at], record)
      >= numbers_kept(form.survey, traced[..at], theirs)
  }
}

test "a click keeps 150 numbers, though each needs a code of its own to change" {
  set_time_limit(120s)
  roster =
    List.filled_by(150, at => "c{at}: C?\n1\n2\nn{at}: N?\nask if a = 1 or c{at} = 2\n[__]\n")
  form = accepted("a: A?\n1\n2\n{roster.join("")}last: Well?\nask if a = 2\n1").form
  replies = List.filled_by(301, at => some(if at > 0 and at % 2 == 0 { 25 } else { 1 }))
  expect steer(form, replies, 301, 1)
    == replies.map(it => if it == 1 { some(2) } else { it }) + [some(1)]
}

// A reply that's only remembered comes last.

test "a number that's off the route comes back if it can, but changes nothing that's traced" {
  text = "a: A?\n1\n2\nage: Age?\n[__]\nc: C?\nask if age > 60 or a = 2\n1"
  expect steer(accepted(text).form, [none, 25], 2, 1) == some([2, 25, 1])

  // The route now stops at a question between the code and the number.
  later = accepted(text.replace("age: ", "b: B?\n1\nage: ")).form
  expect steer(later, [1, none, 25], 3, 1) == some([1, 1, 61, 1])
}

test "a reply that's off the route never costs a traced number, or moves a route that gets there" {
  set_time_limit(120s)
  seed = each(0..300)
  survey = random_survey(seed, has_numbers: true, has_endings: seed % 3 == 0)
  (form, interviews) = (Form(survey), all_interviews(survey))
  var rng = random.new(-seed), replies = List<Reply>()
  for question in survey.questions {
    replies.push(if rng.below(8) == 0 { none } else { rng.sample(each_value(question), 1)[0] })
  }

  route = follow(form, replies)
  for target, value in interviews[rng.below(interviews.size)] {
    record = steer(form, replies, target, value else continue) else panic("it wasn't reached")
    traced = route.record[..min(target, route.record.size)]
    best = best_interview(survey, interviews.filter(it => it[target] == value), traced)
    expect numbers_kept(survey, traced, record) == numbers_kept(survey, traced, best)
    if route.stops.has(:question(target)) { expect record[..target] == traced }
  }
}
