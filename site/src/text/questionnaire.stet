// Everything that follows from the author's text.
import ./ask_if { read_condition }
import ./draft { AskIf, Draft, Problem }
import ../rules/condition { Condition, asked, both, everyone }
import ../rules/form { Form }
import ../rules/reasoning { can_happen }
import ../rules/survey { Question, Survey }

// The draft's entries and the form's rows are the same questions, in the same order.
pub type Questionnaire { pub readonly draft: Draft, pub readonly form: Form }
  claim @draft.entries.size == @form.rows.size
  claim @draft.problems.is_empty()

// A text with any problem is refused as a whole, so that no form is printed from a guess.
pub type Reading = accepted(Questionnaire) | refused(List<Problem>)

pub fn read_questionnaire(text: Str) -> Reading {
  draft = Draft(text)
  var problems = copy draft.problems
  questions = read_questions(draft, edit problems)
  if not problems.is_empty() { return :refused(problems.sorted_by(problem => problem.line)) }

  survey = Survey.from(questions) else panic("each test was checked as it was read")
  :accepted(Questionnaire { draft, form: Form(survey) })
}

// A question is asked if both its section's condition and its own hold.
fn read_questions(draft: Draft, edit problems: List<Problem>) -> List<Question> {
  offered = draft.entries.map(entry => Question { codes: entry.answers.map(answer => answer.code) })
  by_section = draft.sections.map(
    section => read_or_report(section.ask_if, draft, offered, section.start, edit problems)
  )

  var questions = copy offered
  for at, entry in draft.entries {
    inherited = entry.section.map(section => by_section[section]) else everyone
    questions[at].ask_if =
      both(inherited, read_or_report(entry.ask_if, draft, offered, at, edit problems))
  }

  questions
}

fn read_or_report(
  ask_if: AskIf?,
  draft: Draft,
  offered: [Question],
  at: Size,
  edit problems: List<Problem>,
) -> Condition {
  typed = ask_if else return everyone
  read_condition(typed.text, draft, offered, at) catch refused {
    problems.push(Problem { line: typed.line, message: refused.message })
    everyone
  }
}

// A condition that nobody meets breaks no rule, but is sure to be a slip.
pub fn Questionnaire.warnings(self) -> List<Problem> {
  var warnings = List<Problem>()
  for at, entry in @draft.entries {
    if can_happen(@form.survey, asked(at)) { continue }
    message = "Nobody will be asked “{entry.name}”, because its condition can never hold."
    warnings.push(Problem { line: entry.ask_if?.line else entry.line, message })
  }

  warnings
}
