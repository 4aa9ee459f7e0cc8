// Finds an interview that gets to a given answer, so that any answer on the form can be clicked.
import ../rules/condition { Condition, Mark, Value, answered, both, mark_at }
import ../rules/form { Form }
import ../rules/reasoning { can_happen_after }
import ../rules/route { follow, usable_reply }
import ../rules/survey { Survey }

// `sheet` meets the goal, and has the wanted reply to each question in `kept`.
type Way { goal: Condition, sheet: List<Mark>, kept: List<Int> = [] }

// Returns the sheet as far as that answer, or none if nobody is asked its question. Each traced
// number is kept if it can be, earliest first, and then each reply unless it would lead elsewhere.
pub fn steer(form: Form, replies: [Mark], target: Size, value: Value) -> List<Mark>? {
  require form.survey.questions[target].offers(value)

  (survey, traced) = (form.survey, follow(form, replies).sheet)
  wanted = List.filled_by(target, at => usable_reply(survey, replies, at)) + [some(value)]
  goal = answered(target, [value])
  var way = Way { goal, sheet: try reach(survey, wanted, goal, []) }

  above = List.filled_by(target, at => at)
  numbers = above.filter(at => wanted[at] is some(it) and survey.questions[at].has_number(it))
  for at in numbers {
    if mark_at(traced, at) is not none { way.keep(survey, wanted, at) }
  }

  // A number that's off the route can't be seen, so nothing that can be is changed for its sake.
  way.kept = above.filter(at => way.sheet[at] is some(it) and mark_at(traced, at) == it)
  for at in numbers {
    if mark_at(traced, at) is none and way.sheet[at] is not none { way.keep(survey, wanted, at) }
  }

  way.sheet
}

// Keeps one more reply, unless no interview has it along with the others. A reply only joins the
// goal once a sheet has lost it, so that a form with hundreds of numbers is still a short search.
fn Way.keep(edit self, survey: Survey, wanted: [Mark], at: Size) {
  proved require survey.covers(@goal) and wanted.size <= survey.questions.size
  claim survey.covers(@goal)

  target = wanted.size - 1
  var way = copy self
  way.kept.push(at)
  while way.kept.first_where(it => way.sheet[it] != wanted[it]) is some(lost) {
    reply = wanted[lost] else panic("only a reply that was given is kept")
    way.goal = both(answered(lost, [reply]), way.goal)

    // The top of the sheet needn't be worked out again, as far as it still leads to the goal.
    sizes = List.filled_by(lost, it => it + 1)
    settled =
      sizes.partition_point(it => can_happen_after(survey, way.sheet[..it], way.goal, target))
    way.sheet = reach(survey, wanted, way.goal, way.sheet[..settled]) else return
  }

  self = way
}

// Goes on down the form from `start`, and takes each wanted reply if the goal can still be met
// after it.
fn reach(survey: Survey, wanted: [Mark], goal: Condition, start: [Mark]) -> List<Mark>? {
  proved require survey.covers(goal)

  var sheet: List<Mark> = start
  for at in start.size..wanted.size {
    reply = wanted[at]
    if not survey.questions[at].ask_if.holds(sheet) {
      sheet.push(none)
      continue
    }

    var wanted_first = survey.cases(at).map(case => case.low).filter(other => other != reply)
    if reply is some(first) { wanted_first.insert(0, first) }
    chosen = try wanted_first.first_where(
      next => can_happen_after(survey, (copy sheet) + [some(next)], goal, wanted.size - 1)
    )
    sheet.push(chosen)
  }

  if goal.holds(sheet) { sheet } else { none }
}
