// Finds an interview that gets to a given answer, so that any answer on the form can be clicked.
import ../rules/condition { Condition, Mark, Value, answered, both, mark_at }
import ../rules/reasoning { can_happen_after }
import ../rules/route { usable_reply }
import ../rules/survey { Survey }

// Returns the sheet as far as that answer, or none if nobody is asked its question. Each earlier
// reply is kept unless it would lead elsewhere, and a code gives way before a number does.
pub fn steer(survey: Survey, replies: [Mark], target: Size, value: Value) -> List<Mark>? {
  require survey.questions[target].offers(value)

  wanted = List.filled_by(target, at => usable_reply(survey, replies, at)) + [some(value)]
  var goal = answered(target, [value])
  var sheet = try reach(survey, wanted, goal)
  for at in 0..target {
    number = wanted[at] else continue
    if not loses_number(survey, wanted, sheet, at) { continue }
    keeping = both(answered(at, [number]), copy goal)
    other = reach(survey, wanted, keeping) else continue
    if numbers_lost(survey, wanted, other) < numbers_lost(survey, wanted, sheet) {
      goal = keeping
      sheet = other
    }
  }

  sheet
}

// Goes down the form, and takes each wanted reply if the goal can still be met after it.
fn reach(survey: Survey, wanted: [Mark], goal: Condition) -> List<Mark>? {
  proved require survey.covers(goal)

  var sheet = List<Mark>()
  for at, reply in wanted {
    if not survey.questions[at].ask_if.holds(sheet) {
      sheet.push(none)
      continue
    }

    var wanted_first = survey.cases(at).map(case => case.low).filter(other => other != reply)
    if reply is some(first) { wanted_first.insert(0, first) }
    chosen = try wanted_first.first_where(
      next => can_happen_after(survey, (copy sheet) + [some(next)], goal, wanted.size - 1)
    )
    sheet.push(chosen)
  }

  if goal.holds(sheet) { sheet } else { none }
}

// Whether a sheet has another answer where a number was wanted.
fn loses_number(survey: Survey, wanted: [Mark], sheet: [Mark], at: Size) -> Bool {
  (some(number), some(given)) = (wanted[at], sheet[at]) else return false
  given != number and survey.questions[at].has_number(number)
}

fn numbers_lost(survey: Survey, wanted: [Mark], sheet: [Mark]) -> Size {
  List.filled_by(sheet.size, at => at).count(at => loses_number(survey, wanted, sheet, at))
}
