// The proof that `follow` asks the right questions. It compares the interviewer's record with the
// one that the conditions would give.
part of route

// The interview that the author intends. It takes a question's first value where there's no reply.
fn interview_for(survey: Survey, replies: [Reply]) -> List<Reply> {
  claim survey.is_interview(result)
  claim every at, reply in result {
    if reply is not none and usable_reply(survey, replies, at) is some(value) { reply == value }
  }

  var record = List<Reply>(), is_over = false
  for at, question in survey.questions {
    invariant record.size == at and is_over == survey.has_ended(record, at)
    invariant every i, reply in record { (reply is not none) == survey.asks(record[..i], i) }

    invariant every i, reply in record {
      reply is none
        or reply == (usable_reply(survey, replies, i) else first_value(survey.questions[i]))
    }

    value = usable_reply(survey, replies, at) else first_value(question)
    record.push(if question.ask_if.holds(record) and not is_over { value } else { none })
    if question.ends_on(record[at]) { is_over = true }
  }

  prove every at in 0..survey.questions.size {
    survey.asks(record[..at], at) == survey.asks(record, at)
  } by {
    asks_by_the_start(survey, record[..at], record, at)
  }

  record
}

fn first_value(question: Question) -> Value {
  claim question.offers(result)

  question.range?.low else question.codes[0]
}

// An interviewer who has dealt with `done` questions has been sent to a stop that's right for them.
spec fn is_on_course(form: Form, intended: [Reply], done: Size, stop: Stop) -> Bool {
  done <= form.position(stop) <= intended.size
    and (every at, reply in intended {
      if done <= at < form.position(stop) { reply is none }
    })
    and match stop {
      :question(at) => reply_at(intended, at) is not none
      :check(at) => at < form.rows.size
        and form.rows[at].check is some(check)
        and check.reached_by.holds(intended)
        and not form.survey.has_ended(intended, at)
      :end => true
    }
}

proof fn asks_by_the_start(survey: Survey, start: [Reply], whole: [Reply], at: Size) {
  require at < survey.questions.size and at <= start.size <= whole.size
  require start == whole[..start.size]
  claim survey.asks(start, at) == survey.asks(whole, at)

  survey.looks_back(at)
  ignores_the_rest(survey.questions[at].ask_if, start, whole, at)
}

proof fn ignores_the_rest(condition: Condition, start: [Reply], whole: [Reply], at: Size) {
  require condition.is_before(at) and at <= start.size <= whole.size
  require start == whole[..start.size]
  claim condition.holds(start) == condition.holds(whole)
}
