// Finds an interview that gets to a given answer, so that any answer on the form can be clicked.
import ../rules/condition { Condition, Reply, Value, answered, both, reply_at }
import ../rules/form { Form }
import ../rules/reasoning { can_happen_after_replies }
import ../rules/route { follow, usable_reply }
import ../rules/survey { Survey }

// `record` meets the goal, and has the wanted reply to each question in `kept`.
type Way { goal: Condition, record: List<Reply>, kept: List<Int> = [] }

// Returns the record as far as that answer, or none if nobody is asked its question. Each traced
// number is kept if it can be, earliest first, and then each reply unless it would lead elsewhere.
pub fn steer(form: Form, replies: [Reply], target: Size, value: Value) -> List<Reply>? {
  require form.survey.questions[target].offers(value)

  (survey, traced) = (form.survey, follow(form, replies).record)
  wanted = List.filled_by(target, at => usable_reply(survey, replies, at)) + [some(value)]
  goal = answered(target, [value])
  var way = Way { goal, record: try fill_in(survey, wanted, goal, []) }

  above = List.filled_by(target, at => at)
  numbers = above.filter(at => wanted[at] is some(it) and survey.questions[at].has_number(it))
  for at in numbers {
    if reply_at(traced, at) is not none { way.keep(survey, wanted, at) }
  }

  // A number that's off the route can't be seen, so nothing that can be is changed for its sake.
  way.kept = above.filter(at => way.record[at] is some(it) and reply_at(traced, at) == it)
  for at in numbers {
    if reply_at(traced, at) is none and way.record[at] is not none { way.keep(survey, wanted, at) }
  }

  way.record
}

// Keeps one more reply, unless no interview has it along with the others. A reply only joins the
// goal once a record has lost it, so that a form with hundreds of numbers is still a short search.
fn Way.keep(edit self, survey: Survey, wanted: [Reply], at: Size) {
  proved require survey.covers(@goal) and wanted.size <= survey.questions.size
  claim survey.covers(@goal)

  target = wanted.size - 1
  var way = copy self
  way.kept.push(at)
  while way.kept.first_where(it => way.record[it] != wanted[it]) is some(lost) {
    reply = wanted[lost] else panic("only a reply that was given is kept")
    way.goal = both(answered(lost, [reply]), way.goal)

    // The top of the record needn't be worked out again, as far as it still leads to the goal.
    sizes = List.filled_by(lost, it => it + 1)
    settled = sizes.partition_point(
      it => can_happen_after_replies(survey, way.record[..it], way.goal, target)
    )
    way.record = fill_in(survey, wanted, way.goal, way.record[..settled]) else return
  }

  self = way
}

// Goes on down the form from `start`, and takes each wanted reply if the goal can still be met
// after it.
fn fill_in(survey: Survey, wanted: [Reply], goal: Condition, start: [Reply]) -> List<Reply>? {
  proved require survey.covers(goal)

  var record: List<Reply> = start
  for at in start.size..wanted.size {
    reply = wanted[at]
    if not survey.questions[at].ask_if.holds(record) {
      record.push(none)
      continue
    }

    var wanted_first = survey.cases(at).map(case => case.low).filter(other => other != reply)
    if reply is some(first) { wanted_first.insert(0, first) }
    chosen = try wanted_first.first_where(
      next => can_happen_after_replies(survey, (copy record) + [some(next)], goal, wanted.size - 1)
    )
    record.push(chosen)
  }

  if goal.holds(record) { record } else { none }
}
