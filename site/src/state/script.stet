// The author's text, which is kept in this browser, and what follows from it.
import storage
import ../text/draft { Problem }
import ../text/example
import ../text/questionnaire { Questionnaire, read_questionnaire }

live saved = storage.slot("questionnaire", Text(example.water_and_nets), area: :unsent)

pub live text: Text = @saved.value

live reading = read_questionnaire(@text)

pub live accepted: Questionnaire? = if @reading is :accepted(questionnaire) {
  questionnaire
} else {
  none
}

pub live is_refused = @accepted is none

// The reasons for a refusal, or else any warnings.
pub live problems: List<Problem> = match @reading {
  :accepted(questionnaire) => questionnaire.warnings()
  :refused(reasons) => reasons
}

pub fn type_text(typed: Str) { @saved.set(typed) }

pub fn replace_text(new_text: Str) { @saved.set(new_text) }
