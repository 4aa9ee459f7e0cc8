// Follows a form as an interviewer would, who sees its skips and check boxes but no conditions.
import ./condition { Condition, Mark, Value, mark_at }
import ./form { Form, Stop, is_blank_between }
import ./survey { Question, Survey }

part proofs/route

// `stops` ends with the question that's waiting for an answer, or with `:end`. `sheet` has a mark
// for each question before that.
pub data Route { stops: List<Stop>, sheet: List<Mark> }

// `replies` has what the respondent would say to each question. The interview goes on until it
// comes to a question that has no reply, or one that isn't offered.
pub fn follow(form: Form, replies: [Mark]) -> Route {
  spec questions = form.survey.questions
  claim result.sheet.size <= questions.size

  // An interviewer is never sent round in circles, or to a place that isn't on the paper.
  claim terminates
  claim never panics except ["deep recursion"]

  // As far as the interview has got, it asks exactly the questions that it should.
  claim every at in 0..questions.size {
    result.stops.has(:question(at))
      == (at <= result.sheet.size and form.survey.asks(result.sheet, at))
  }

  // It records the reply to each of those, and nothing for the others.
  claim every at, mark in result.sheet {
    if result.stops.has(:question(at)) {
      mark is not none and mark == mark_at(replies, at)
    } else {
      mark is none
    }
  }

  // Whoever gives an answer that ends the interview is sent on to no other question.
  claim every at, mark in result.sheet {
    if mark is some(code) and questions[at].endings.has(code) {
      result.sheet.size == questions.size
        and every later in at + 1..questions.size { not result.stops.has(:question(later)) }
    }
  }

  // It only stops short of the end for want of a reply.
  claim if result.sheet.size < questions.size {
    result.stops.has(:question(result.sheet.size))
      and usable_reply(form.survey, replies, result.sheet.size) is none
  }

  spec intended = interview_for(form.survey, replies)
  var stops = List<Stop>(), sheet = List<Mark>()
  var stop = form.first_stop()
  loop {
    decreases (form.rows.size - form.position(stop), if stop is :check(_) { 1 } else { 0 })
    invariant is_on_course(form, intended, sheet.size, stop)
    invariant sheet == intended[..sheet.size]
    invariant every at: Size { stops.has(:question(at)) == (mark_at(sheet, at) is not none) }

    stops.push(stop)
    sheet.grow_by(form.position(stop) - sheet.size, none)
    match stop {
      :end => break
      :check(at) => {
        check = form.rows[at].check else panic("a form only leads to check boxes that it has")
        proof ignores_the_rest(check.looks_for, sheet, intended, at)
        stop = if check.looks_for.holds(sheet) { :question(at) } else { check.otherwise }
      }
      :question(at) => {
        value = usable_reply(form.survey, replies, at) else break
        sheet.push(value)
        stop = form.printed_skip(at, value) else form.printed_below(at)
      }
    }
  }

  // A condition only looks back, so the part of the sheet that's filled in is enough to decide it.
  prove every at in 0..questions.size {
    if at <= sheet.size {
      form.survey.asks(sheet, at) == form.survey.asks(intended, at)
    }
  } by {
    asks_by_the_start(form.survey, sheet, intended, at)
  }

  Route { stops, sheet }
}

pub fn usable_reply(survey: Survey, replies: [Mark], at: Size) -> Value? {
  require at < survey.questions.size

  value = try mark_at(replies, at)
  if survey.questions[at].offers(value) { value } else { none }
}
