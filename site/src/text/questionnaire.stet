// Everything that follows from the author's text.
import ./ask_if { read_condition }
import ./draft { AskIf, Draft, Problem }
import ../rules/condition { Condition, asked, both, everyone }
import ../rules/form { Form }
import ../rules/reasoning { can_happen }
import ../rules/survey { Question, Survey, are_all_allowed, opens_for_everyone, stays_allowed }

// The draft's entries and the form's rows are the same questions, in the same order.
pub type Questionnaire { pub readonly draft: Draft, pub readonly form: Form }
  claim @draft.entries.size == @form.rows.size
  claim @draft.problems.is_empty()
  // The values that a condition may rely on, and that are routed, are those that are printed.
  claim every at, entry in @draft.entries {
    @form.survey.questions[at].codes == entry.routed_codes()
      and @form.survey.questions[at].range == entry.boxes?.range
      and @form.survey.questions[at].endings == entry.endings()
  }

// A text with any problem is refused as a whole, so that no form is printed from a guess.
pub type Reading = accepted(Questionnaire) | refused(List<Problem>)

pub fn read_questionnaire(text: Str) -> Reading {
  claim terminates
  claim never panics except ["deep recursion"]

  draft = Draft(text)
  survey = read_survey(draft) catch refused { return :refused(refused.problems) }
  :accepted(Questionnaire { draft, form: Form(survey) })
}

pub data RefusedDraft { problems: List<Problem> }

// Stops short of working out the skips, which is the slow part.
pub fn read_survey(draft: Draft) -> Survey fails RefusedDraft {
  var problems = copy draft.problems
  questions = read_questions(draft, edit problems)
  if not problems.is_empty() {
    fail RefusedDraft { problems: problems.sorted_by(problem => problem.line) }
  }

  Survey.from(questions) else panic("each test was checked as it was read")
}

// A question is asked if both its section's condition and its own hold.
fn read_questions(draft: Draft, edit problems: List<Problem>) -> List<Question> {
  claim result.size == draft.entries.size and opens_for_everyone(result)
  claim every at, question in result {
    question.codes == draft.entries[at].routed_codes()
      and question.range == draft.entries[at].boxes?.range
      and question.endings == draft.entries[at].endings()
      and are_all_allowed(question.ask_if, result, at)
  }

  offered = draft.entries.map(entry => entry.offered())
  var by_section = List<Condition>()
  for at, section in draft.sections {
    invariant by_section.size == at
    invariant every i, condition in by_section {
      suits(condition, offered, draft.sections[i].start)
    }

    by_section.push(read_or_report(section.ask_if, draft, offered, section.start, edit problems))
  }

  var questions = copy offered
  for at, entry in draft.entries {
    invariant questions.size == offered.size and opens_for_everyone(questions)
    invariant every i, question in questions {
      question.codes == offered[i].codes
        and question.range == offered[i].range
        and question.endings == offered[i].endings
        and are_all_allowed(question.ask_if, offered, i)
    }

    inherited = entry.section.map(section => by_section[section]) else everyone
    prove suits(inherited, offered, at) by {
      if entry.section is some(section) {
        stays_allowed(inherited, offered, draft.sections[section].start, offered, at)
      }
    }

    questions[at].ask_if =
      both(inherited, read_or_report(entry.ask_if, draft, offered, at, edit problems))
  }

  prove every at, question in questions { are_all_allowed(question.ask_if, questions, at) } by {
    stays_allowed(question.ask_if, offered, at, questions, at)
  }

  questions
}

// Whether a survey would accept this condition on the question at `at`.
spec fn suits(condition: Condition, offered: [Question], at: Size) -> Bool {
  are_all_allowed(condition, offered, at) and (at > 0 or condition is :settled(true))
}

fn read_or_report(
  ask_if: AskIf?,
  draft: Draft,
  offered: [Question],
  at: Size,
  edit problems: List<Problem>,
) -> Condition {
  proved require offered.size == draft.entries.size
  claim suits(result, offered, at)

  typed = ask_if else return everyone
  read_condition(typed.text, draft, offered, at) catch refused {
    problems.push(Problem { line: typed.line, message: refused.message })
    everyone
  }
}

// These break no rule, but are likely to be slips.
pub fn Questionnaire.warnings(self) -> List<Problem> {
  claim terminates
  claim never panics except ["deep recursion"]

  // No section's condition is silently lost.
  claim every at, section in @draft.sections {
    if section.ask_if is some(ask_if) {
      (any entry in @draft.entries { entry.section == at })
        or any warning in result { warning.line == ask_if.line }
    }
  }

  // No code is printed with an arrow that could be taken for a skip, unless its author is told.
  claim every entry in @draft.entries {
    every answer in entry.answers {
      label = answer.label
      if label.contains("->") or label.contains("→") or label.contains("=>") {
        any warning in result { warning.line == answer.line }
      }
    }
  }

  var warnings = List<Problem>()
  for at, section in @draft.sections {
    if section.ask_if is some(ask_if) and not @draft.entries.any(entry => entry.section == at) {
      message = "This “ask if” applies to no question, since a section ends at the next heading."
      warnings.push(Problem { line: ask_if.line, message })
    }
  }

  for at, entry in @draft.entries {
    if not can_happen(@form.survey, asked(at), reached: at) {
      message = "Nobody will be asked “{entry.name}”, because its condition can never hold."
      warnings.push(Problem { line: entry.ask_if?.line else entry.line, message })
    }

    if entry.stray_line is some(line) {
      message = "This is printed as part of “{entry.name}”. If that’s right, remove the blank line."
      warnings.push(Problem { line, message })
    }

    for answer in entry.answers {
      if has_arrow(answer.label) {
        message = "This arrow is printed as typed, and skips nothing. To skip a question, give it an “ask if”. To end the interview, finish the line with “-> end”."
        warnings.push(Problem { line: answer.line, message })
      }
    }
  }

  warnings.sorted_by(warning => warning.line)
}

fn has_arrow(label: Str) -> Bool { ["->", "→", "=>"].any(arrow => label.contains(arrow)) }
