// Generated surveys, and a slow, plain account of their interviews to compare the rules with.
import random
import ./condition { Condition, Reply, Test, everyone }
import ./span { Span, single }
import ./survey { Question, Survey }

pub fn random_survey(seed: Int, has_numbers: Bool = false, has_endings: Bool = false) -> Survey {
  var rng = random.new(seed)
  var questions = List<Question>()

  // Without a few questions for everyone, most conditions would be settled before they're reached.
  openers = 1 + rng.below(4)
  for at in 0..openers + 1 + rng.below(6) {
    ask_if = if at < openers or rng.below(4) == 0 {
      everyone
    } else {
      random_condition(edit rng, questions, 2)
    }

    if has_numbers and rng.below(3) == 0 {
      low = rng.below(2)
      range = Span { low, high: low + 1 + rng.below(4) }
      codes = List.filled_by(rng.below(3), i => range.high + 1 + 2 * i)
      questions.push(Question { codes, range, ask_if })
      continue
    }

    questions.push(Question {
      codes: List.filled_by([1, 2, 2, 2, 3, 3][rng.below(6)], i => i + 1),
      ask_if,
    })
  }

  if has_endings {
    for edit question in questions {
      question.endings = question.codes.filter(_ => rng.below(4) == 0)
    }
  }

  Survey.from(questions) else panic("a generated condition only looks back")
}

pub fn random_condition(edit rng: random.Rng, earlier: [Question], depth: Int) -> Condition {
  kind = if depth == 0 { 3 } else { rng.below(5) }
  if kind >= 3 {
    question = rng.below(earlier.size)
    offered = earlier[question].codes
    is_excluding = rng.below(3) == 0
    count = min([if is_excluding { 0 } else { 2 }, 1, 1, 1][rng.below(4)], offered.size)
    var values = rng.sample(offered, count).map(single)
    if earlier[question].range is some(range) {
      for _ in 0..rng.below(3) {
        low = range.low + rng.below(range.high - range.low + 1)
        values.push(Span { low, high: low + rng.below(range.high - low + 1) })
      }
    }

    return :answer(Test { question, values, is_excluding })
  }

  first = random_condition(edit rng, earlier, depth - 1)
  if kind == 0 { return :opposite(first) }
  second = random_condition(edit rng, earlier, depth - 1)
  if kind == 1 { :both(first, second) } else { :either(first, second) }
}

pub fn each_value(question: Question) -> List<Int> {
  range = question.range else return question.codes
  List.filled_by(range.high - range.low + 1, i => range.low + i) + question.codes
}

// Lists every interview that could take place, by reading each condition in turn.
pub fn all_interviews(survey: Survey) -> List<List<Reply>> {
  var records: List<List<Reply>> = [[]]
  for question in survey.questions {
    var longer = List<List<Reply>>()
    for record in records {
      if question.ask_if.holds(record) and not is_over(survey, record) {
        for value in each_value(question) { longer.push(record + [some(value)]) }
      } else {
        longer.push(record + [none])
      }
    }

    records = longer
  }

  records
}

pub fn is_over(survey: Survey, record: [Reply]) -> Bool {
  for at, reply in record {
    if reply is some(code) and survey.questions[at].endings.has(code) { return true }
  }

  false
}

// A survey whose questions all have the codes 1 and 2.
pub fn yes_or_no(conditions: [Condition]) -> Survey {
  Survey.from(conditions.map(ask_if => Question { codes: [1, 2], ask_if }))
    else panic("a condition was refused")
}
