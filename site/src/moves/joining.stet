// Adds a condition to a question's own, in the author's text.
import ./outline { Item }
import ../text/ask_if { joined }
import ../text/line { read_line }

// The indent, the keyword and any comment stay as they were typed.
pub fn with_condition(text: Str, question: Item, added: Str) -> Text {
  var lines = text.split('\n').list().map(line => Text(line))
  if question.ask_if is some(own) {
    line = read_line(lines[own.line])
    lines[own.line] = "{line.start} {joined(added, own.text)}{line.padding}{line.comment}"
  } else {
    lines.insert(question.line + 1, "  ask if {added}")
  }

  lines.join("\n")
}
