import ./draft { written_in }
import ./plans { Interview, Plan }
import ./questionnaire { Questionnaire, read_questionnaire }
import ../rules/condition { Reply }

pub fn accepted(text: Str) -> Questionnaire {
  match read_questionnaire(text) {
    :accepted(questionnaire) => questionnaire
    :refused(problems) => panic("{problems[0].message}")
  }
}

// An interview as the rules record it.
pub fn record_of(plan: Plan, interview: Interview) -> List<Reply> {
  plan.questions()
    .map(question => interview.get(question.name).map(it => it.value() else written_in))
}

// The text that the owner's cases for number questions begin with.
pub const ages_and_prices: Str = """
  sex: Record the respondent's sex.
    1 Male
    2 Female

  age: How old are you?
    [__] years
    allow 12-95
    98 Don't know

  married: Are you married?
    ask if age >= 18
    1 Yes
    2 No

  pregnant: Are you pregnant?
    ask if sex = 2 and age = 15-49
    1 Yes
    2 No

  nets: How many nets do you have?
    [__] nets

  price: What did the newest one cost?
    ask if nets > 0
    [______] shillings

  loan: Did you borrow to pay for it?
    ask if price > 5000
    1 Yes
    2 No
  """

// The text that the owner's cases for ending the interview begin with.
pub const consent_and_parent: Str = """
  consent: May I begin?
    1 Yes
    2 No -> end

  age: How old are you?
    [__] years
    allow 12-95
    98 Don't know

  ## Water

  source: Where do you get drinking water?
    1 Tap
    2 Borehole
    3 River

  parent: Does your parent agree to more questions?
    ask if age < 18
    1 Yes
    2 No -> end

  ## Nets

  nets: How many nets do you have?
    [__] nets

  hung: Did anyone sleep under one last night?
    ask if nets > 0
    1 Yes
    2 No
  """

// The owner's text in which a section has a condition, at line 6, and no questions.
pub const empty_part_b: Str = """
  consent: May I begin?
    1 Yes
    2 No

  ## Part B
    ask if consent = 1

  ## Nets

  nets: Do you have a net?
    1 Yes
    2 No
  """

pub const for_no_question =
  "This “ask if” applies to no question, since a section ends at the next heading."

pub const skips_nothing = "This arrow is printed as typed, and skips nothing. To skip a question, give it an “ask if”. To end the interview, finish the line with “-> end”."
