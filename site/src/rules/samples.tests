// Generated surveys, and a slow, plain account of their interviews to compare the rules with.
import random
import ./condition { Condition, Mark, Test, everyone }
import ./survey { Question, Survey }

pub fn random_survey(seed: Int) -> Survey {
  var rng = random.new(seed)
  var questions = List<Question>()

  // Without a few questions for everyone, most conditions would be settled before they're reached.
  openers = 1 + rng.below(4)
  for at in 0..openers + 1 + rng.below(6) {
    ask_if = if at < openers or rng.below(4) == 0 {
      everyone
    } else {
      random_condition(edit rng, questions, 2)
    }

    questions.push(Question {
      codes: List.filled_by([1, 2, 2, 2, 3, 3][rng.below(6)], i => i + 1),
      ask_if,
    })
  }

  Survey.from(questions) else panic("a generated condition only looks back")
}

pub fn random_condition(edit rng: random.Rng, earlier: [Question], depth: Int) -> Condition {
  kind = if depth == 0 { 3 } else { rng.below(5) }
  if kind >= 3 {
    question = rng.below(earlier.size)
    offered = earlier[question].codes
    is_excluding = rng.below(3) == 0
    count = min([if is_excluding { 0 } else { 2 }, 1, 1, 1][rng.below(4)], offered.size)
    return :answer(Test { question, codes: rng.sample(offered, count), is_excluding })
  }

  first = random_condition(edit rng, earlier, depth - 1)
  if kind == 0 { return :opposite(first) }
  second = random_condition(edit rng, earlier, depth - 1)
  if kind == 1 { :both(first, second) } else { :either(first, second) }
}

// Lists every interview that could take place, by reading each condition in turn.
pub fn all_interviews(survey: Survey) -> List<List<Mark>> {
  var sheets: List<List<Mark>> = [[]]
  for question in survey.questions {
    var longer = List<List<Mark>>()
    for sheet in sheets {
      if question.ask_if.holds(sheet) {
        for code in question.codes { longer.push(sheet + [some(code)]) }
      } else {
        longer.push(sheet + [none])
      }
    }

    sheets = longer
  }

  sheets
}

// A survey whose questions all have the codes 1 and 2.
pub fn yes_or_no(conditions: [Condition]) -> Survey {
  Survey.from(conditions.map(ask_if => Question { codes: [1, 2], ask_if }))
    else panic("a condition was refused")
}
