// Finds an interview that gets to a given answer, so that any answer on the form can be clicked.
import ../rules/condition { Mark, Value, answered, mark_at }
import ../rules/reasoning { can_happen_after }
import ../rules/route { usable_reply }
import ../rules/survey { Survey }

// Returns the sheet as far as that answer, or none if nobody is asked its question. Each earlier
// reply is kept unless it would lead elsewhere.
pub fn steer(survey: Survey, replies: [Mark], target: Size, value: Value) -> List<Mark>? {
  require survey.questions[target].offers(value)

  goal = answered(target, [value])
  var sheet = List<Mark>()
  for at, question in survey.questions[..target + 1] {
    if not question.ask_if.holds(sheet) {
      sheet.push(none)
      continue
    }

    preferred = if at == target { some(value) } else { usable_reply(survey, replies, at) }
    var preferred_first = survey.cases(at).map(case => case.low).filter(other => other != preferred)
    if preferred is some(first) { preferred_first.insert(0, first) }
    chosen = try preferred_first.first_where(
      next => can_happen_after(survey, (copy sheet) + [some(next)], goal)
    )
    sheet.push(chosen)
  }

  if goal.holds(sheet) { sheet } else { none }
}
