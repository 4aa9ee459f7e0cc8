import ./draft { written_in }
import ./plans { Interview, Plan }
import ./questionnaire { Questionnaire, read_questionnaire }
import ../rules/condition { Mark }

pub fn accepted(text: Str) -> Questionnaire {
  match read_questionnaire(text) {
    :accepted(questionnaire) => questionnaire
    :refused(problems) => panic("{problems[0].message}")
  }
}

// An interview as the rules record it.
pub fn sheet_of(plan: Plan, interview: Interview) -> List<Mark> {
  plan.questions()
    .map(question => interview.get(question.name).map(it => it.digits.to_int() else written_in))
}
