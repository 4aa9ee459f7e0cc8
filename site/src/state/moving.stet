// Makes a move, or says why it's refused.
import widgets/toasts
import ./script
import ../paper/layout { number }
import ../text/listing { line_at, text_through }
import ../text/outline { Item, item_at, move, outline }

// A refusal may quote a condition and give advice, so it takes longer to read than most toasts.
const reading_time = 10s

pub live items: List<Item> = script.accepted.map(it => outline(it.draft)) else []

// Returns the line on which the item now begins, or none if the move is refused.
pub fn move_item(from: Size, to: Size) -> Size? {
  if from == to { return none }
  moved = move(script.text, from, to) catch refused {
    toasts.show(
      "That can’t be moved there. {refused.message}",
      kind: :error,
      duration: reading_time,
    )
    return none
  }

  script.replace_text(moved.text)
  toasts.show(moved.report, kind: :success)
  show_on_form(moved.line)
  moved.line
}

// Moves the question that the caret is in by one place, and keeps the caret with it.
pub fn nudge(caret: Size, step: Int) {
  from = item_at(script.text, @items, line_at(script.text, caret)) else return
  if @items[from].question is none or not (0 <= from + step < @items.size) { return }
  line = move_item(from, from + step) else return
  Window.place_caret("script", text_through(script.text, line))
  Window.scroll_into_view("line-{line}")
}

// Scrolls the form to the question that a line of the text belongs to.
pub fn show_on_form(line: Size) {
  item = item_at(script.text, @items, line) else return
  at = @items[item].question else return
  Window.scroll_into_view("stop-{number(:question(at))}")
}
