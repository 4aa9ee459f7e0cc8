// The author's text, which is kept in this browser, and what follows from it.
import storage
import extra/undo
import ../text/draft { Problem }
import ../text/example
import ../text/questionnaire { Questionnaire, read_questionnaire }

// Typing is one step of Undo until it pauses for this long.
const typing_pause = 1s

var history = undo.History<Text>.new()
var last_typed: Moment? = none

live saved = storage.slot(
  "questionnaire",
  Text(example.water_and_nets),
  area: :unsent,
  on.outside_change: forget_history(),
)

pub live text: Text = @saved.value

live reading = read_questionnaire(@text)

pub live accepted: Questionnaire? = if @reading is :accepted(questionnaire) {
  questionnaire
} else {
  none
}

pub live is_refused = @accepted is none

// The reasons for a refusal, or else any warnings.
pub live problems: List<Problem> = match @reading {
  :accepted(questionnaire) => questionnaire.warnings()
  :refused(reasons) => reasons
}

pub live can_undo = @history.can_undo()
pub live can_redo = @history.can_redo()

pub fn type_text(typed: Str) {
  now = Clock.now()
  is_same_burst = @last_typed is some(then) and now - then < typing_pause
  if not is_same_burst { @history.record(@text) }
  @saved.set(typed)
  @last_typed = now
}

pub fn replace_text(new_text: Str) {
  if new_text == @text { return }
  @history.record(@text)
  settle_on(new_text)
}

pub fn undo_change() {
  var restored = copy @text
  if @history.undo(edit restored) { settle_on(restored) }
}

pub fn redo_change() {
  var restored = copy @text
  if @history.redo(edit restored) { settle_on(restored) }
}

fn settle_on(new_text: Str) {
  @saved.set(new_text)
  @last_typed = none
}

// Undo would otherwise erase what was typed in another tab.
fn forget_history() {
  @history.clear()
  @last_typed = none
}
