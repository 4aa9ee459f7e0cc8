// Finds an interview that gets to a given answer, so that any answer on the form can be clicked.
import ../rules/condition { Code, Mark, answered, mark_at }
import ../rules/reasoning { can_happen_after }
import ../rules/survey { Survey }

// Returns the sheet as far as that answer, or none if nobody is asked its question. Each earlier
// reply is kept unless it would lead elsewhere.
pub fn steer(survey: Survey, replies: [Mark], target: Size, code: Code) -> List<Mark>? {
  goal = answered(target, [code])
  var sheet = List<Mark>()
  for at, question in survey.questions[..target + 1] {
    if not question.ask_if.holds(sheet) {
      sheet.push(none)
      continue
    }

    preferred_first = question.codes.sorted_by(offered => mark_at(replies, at) != offered)
    chosen = try preferred_first.first_where(
      next => can_happen_after(survey, (copy sheet) + [some(next)], goal)
    )
    sheet.push(chosen)
  }

  if goal.holds(sheet) { sheet } else { none }
}
