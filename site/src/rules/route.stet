// Follows a form as an interviewer would, who sees its skips and check boxes but no conditions.
import ./condition { Condition, Reply, Value, reply_at }
import ./form { Form, Stop, is_blank_between }
import ./survey { Question, Survey }

part proofs/route

// `stops` ends with the question that's waiting for an answer, or with `:end`. `record` has a reply
// for each question before that.
pub data Route { stops: List<Stop>, record: List<Reply> }

// `replies` has what the respondent would say to each question. The interview goes on until it
// comes to a question that has no reply, or one that isn't offered.
pub fn follow(form: Form, replies: [Reply]) -> Route {
  spec questions = form.survey.questions
  claim result.record.size <= questions.size

  // An interviewer is never sent round in circles, or to a place that isn't on the paper.
  claim terminates
  claim never panics except ["deep recursion"]

  // As far as the interview has got, it asks exactly the questions that it should.
  claim every at in 0..questions.size {
    result.stops.has(:question(at))
      == (at <= result.record.size and form.survey.asks(result.record, at))
  }

  // It records the reply to each of those, and nothing for the others.
  claim every at, reply in result.record {
    if result.stops.has(:question(at)) {
      reply is not none and reply == reply_at(replies, at)
    } else {
      reply is none
    }
  }

  // Whoever gives an answer that ends the interview is sent on to no other question.
  claim every at, reply in result.record {
    if reply is some(code) and questions[at].endings.has(code) {
      result.record.size == questions.size
        and every later in at + 1..questions.size { not result.stops.has(:question(later)) }
    }
  }

  // It only stops short of the end for want of a reply.
  claim if result.record.size < questions.size {
    result.stops.has(:question(result.record.size))
      and usable_reply(form.survey, replies, result.record.size) is none
  }

  spec intended = interview_for(form.survey, replies)
  var stops = List<Stop>(), record = List<Reply>()
  var stop = form.first_stop()
  loop {
    decreases (form.rows.size - form.position(stop), if stop is :check(_) { 1 } else { 0 })
    invariant is_on_course(form, intended, record.size, stop)
    invariant record == intended[..record.size]
    invariant every at: Size {
      stops.has(:question(at)) == (reply_at(record, at) is not none)
    }

    stops.push(stop)
    record.grow_by(form.position(stop) - record.size, none)
    match stop {
      :end => break
      :check(at) => {
        check = form.rows[at].check else panic("a form only leads to check boxes that it has")
        proof ignores_the_rest(check.looks_for, record, intended, at)
        stop = if check.looks_for.holds(record) { :question(at) } else { check.otherwise }
      }
      :question(at) => {
        value = usable_reply(form.survey, replies, at) else break
        record.push(value)
        stop = form.printed_skip(at, value) else form.printed_below(at)
      }
    }
  }

  // A condition only looks back, so the part of the record that's filled in is enough to decide it.
  prove every at in 0..questions.size {
    if at <= record.size {
      form.survey.asks(record, at) == form.survey.asks(intended, at)
    }
  } by {
    asks_by_the_start(form.survey, record, intended, at)
  }

  Route { stops, record }
}

pub fn usable_reply(survey: Survey, replies: [Reply], at: Size) -> Value? {
  require at < survey.questions.size

  value = try reply_at(replies, at)
  if survey.questions[at].offers(value) { value } else { none }
}
