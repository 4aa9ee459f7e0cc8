import ./draft { written_in }
import ./plans { Interview, Plan }
import ./questionnaire { Questionnaire, read_questionnaire }
import ../rules/condition { Reply }

pub fn accepted(text: Str) -> Questionnaire {
  match read_questionnaire(text) {
    :accepted(questionnaire) => questionnaire
    :refused(problems) => panic("{problems[0].message}")
  }
}

// Each reason that a text is refused, after its line's number as the author sees it.
pub fn refusals(text: Str) -> List<(Int, Text)> {
  :refused(problems) = read_questionnaire(text) else return []
  problems.map(problem => (problem.line + 1, problem.message))
}

// An interview as the rules record it.
pub fn record_of(plan: Plan, interview: Interview) -> List<Reply> {
  plan.questions()
    .map(question => interview.get(question.name).map(it => it.value() else written_in))
}

// Number questions, with and without a range and a code, and conditions that compare them.
pub const ages_and_prices: Str = """
  sex: Record the respondent's sex.
    1 Male
    2 Female

  age: How old are you?
    [__] years
    allow 12-95
    98 Don't know

  married: Are you married?
    ask if age >= 18
    1 Yes
    2 No

  pregnant: Are you pregnant?
    ask if sex = 2 and age = 15-49
    1 Yes
    2 No

  nets: How many nets do you have?
    [__] nets

  price: What did the newest one cost?
    ask if nets > 0
    [______] shillings

  loan: Did you borrow to pay for it?
    ask if price > 5000
    1 Yes
    2 No
  """

// Two endings: one that anyone may give, and one that's only offered to those under 18.
pub const consent_and_parent: Str = """
  consent: May I begin?
    1 Yes
    2 No -> end

  age: How old are you?
    [__] years
    allow 12-95
    98 Don't know

  ## Water

  source: Where do you get drinking water?
    1 Tap
    2 Borehole
    3 River

  parent: Does your parent agree to more questions?
    ask if age < 18
    1 Yes
    2 No -> end

  ## Nets

  nets: How many nets do you have?
    [__] nets

  hung: Did anyone sleep under one last night?
    ask if nets > 0
    1 Yes
    2 No
  """
