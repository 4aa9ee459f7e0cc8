// The proof that `follow` asks the right questions. It compares the interviewer's sheet with the
// one that the conditions would give.
part of route

// The interview that the author intends. It takes a question's first value where there's no reply.
fn interview_for(survey: Survey, replies: [Mark]) -> List<Mark> {
  claim survey.is_interview(result)
  claim every at, mark in result {
    if mark is not none and usable_reply(survey, replies, at) is some(value) { mark == value }
  }

  var sheet = List<Mark>(), is_over = false
  for at, question in survey.questions {
    invariant sheet.size == at and is_over == survey.has_ended(sheet, at)
    invariant every i, mark in sheet { (mark is not none) == survey.asks(sheet[..i], i) }

    invariant every i, mark in sheet {
      mark is none
        or mark == (usable_reply(survey, replies, i) else first_value(survey.questions[i]))
    }

    value = usable_reply(survey, replies, at) else first_value(question)
    sheet.push(if question.ask_if.holds(sheet) and not is_over { value } else { none })
    if question.ends_on(sheet[at]) { is_over = true }
  }

  prove every at in 0..survey.questions.size {
    survey.asks(sheet[..at], at) == survey.asks(sheet, at)
  } by {
    asks_by_the_start(survey, sheet[..at], sheet, at)
  }

  sheet
}

fn first_value(question: Question) -> Value {
  claim question.offers(result)

  question.range?.low else question.codes[0]
}

// An interviewer who has dealt with `done` questions has been sent to a stop that's right for them.
spec fn is_on_course(form: Form, intended: [Mark], done: Size, stop: Stop) -> Bool {
  done <= form.position(stop) <= intended.size
    and (every at, mark in intended {
      if done <= at < form.position(stop) { mark is none }
    })
    and match stop {
      :question(at) => mark_at(intended, at) is not none
      :check(at) => at < form.rows.size
        and form.rows[at].check is some(check)
        and check.reached_by.holds(intended)
        and not form.survey.has_ended(intended, at)
      :end => true
    }
}

proof fn asks_by_the_start(survey: Survey, start: [Mark], whole: [Mark], at: Size) {
  require at < survey.questions.size and at <= start.size <= whole.size
  require start == whole[..start.size]
  claim survey.asks(start, at) == survey.asks(whole, at)

  survey.looks_back(at)
  ignores_the_rest(survey.questions[at].ask_if, start, whole, at)
}

proof fn ignores_the_rest(condition: Condition, start: [Mark], whole: [Mark], at: Size) {
  require condition.is_before(at) and at <= start.size <= whole.size
  require start == whole[..start.size]
  claim condition.holds(start) == condition.holds(whole)
}
