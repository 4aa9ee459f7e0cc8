import ./questionnaire { Questionnaire, read_questionnaire }

pub fn accepted(text: Str) -> Questionnaire {
  match read_questionnaire(text) {
    :accepted(questionnaire) => questionnaire
    :refused(problems) => panic("{problems[0].message}")
  }
}
