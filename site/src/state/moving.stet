// Makes a move, or says why it's refused.
import widgets/toasts
import ./script
import ../moves/move { move }
import ../moves/outline { Item, item_at, outline }
import ../paper/layout { number }
import ../text/listing { line_at, text_through }

const report_time = 5s

// A refusal may quote a condition and give advice, so it takes longer to read.
const refusal_time = 10s

pub data Notice { text: Text, is_refusal: Bool }

// What the latest nudge did. It's shown under the text, since toasts would pile up over it.
pub var notice: Notice? = none

pub live items: List<Item> = script.accepted.map(it => outline(it.draft)) else []

pub fn drop_item(from: Size, to: Size) {
  if from == to { return }
  outcome = move_item(from, to)
  kind: toasts.Kind = if outcome.is_refusal { :error } else { :success }
  toasts.show(outcome.text, kind: kind, duration: outcome.reading_time())
}

// Moves the question that the caret is in by one place, and keeps the caret with it.
pub fn nudge(caret: Size, step: Int) {
  from = item_at(script.text, @items, line_at(script.text, caret)) else return
  if @items[from].question is none or not (0 <= from + step < @items.size) { return }
  outcome = move_item(from, from + step)
  announce(outcome)

  item = @items[if outcome.is_refusal { from } else { from + step }]
  if not outcome.is_refusal {
    Window.place_caret("script", text_through(script.text, item.line))
  }

  show_in_text(item)
}

fn move_item(from: Size, to: Size) -> Notice {
  moved = move(script.text, from, to) catch refused {
    return Notice { text: "That can’t be moved there. {refused.message}", is_refusal: true }
  }

  script.replace_text(moved.text)
  show_on_form(moved.line)
  Notice { text: moved.report, is_refusal: false }
}

fn Notice.reading_time(self) -> Duration {
  if @is_refusal { refusal_time } else { report_time }
}

action announce(latest: Notice) {
  restart if running

  @notice = latest
  await sleep(latest.reading_time())
  @notice = none
}

// Scrolls the text to the whole of a question, or to its top if it's too tall.
fn show_in_text(item: Item) {
  (some(questionnaire), some(at)) = (script.accepted, item.question) else return
  Window.scroll_into_view("line-{questionnaire.draft.entries[at].last_line}")
  Window.scroll_into_view("line-{item.line}")
}

// Scrolls the form to the question that a line of the text belongs to.
pub fn show_on_form(line: Size) {
  item = item_at(script.text, @items, line) else return
  at = @items[item].question else return
  Window.scroll_into_view("stop-{number(:question(at))}")
}
