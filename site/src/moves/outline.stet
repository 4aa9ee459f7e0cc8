// A text as a list of the things that can be moved.
import ../text/draft { Draft }
import ../text/line { Kind, read_line }

// A question, or a heading if `question` is none. Its id stays the same when it moves.
pub data Item { id: Text, line: Size, name: Text, wording: Text, ask_if: Text?, question: Size? }

pub fn outline(draft: Draft) -> List<Item> {
  var items = List<Item>()
  for at, entry in draft.entries {
    items.push(Item {
      id: entry.name,
      line: entry.line,
      name: entry.name,
      wording: entry.wording,
      ask_if: entry.ask_if?.text,
      question: at,
    })
  }

  for at, section in draft.sections {
    namesakes = draft.sections[..at].count(other => other.title == section.title)
    items.push(Item {
      id: "{namesakes} {section.title}",
      line: section.line,
      name: section.title,
      wording: section.title,
      ask_if: section.ask_if?.text,
      question: none,
    })
  }

  items.sorted_by(item => item.line)
}

// The position of the item that a line of the text belongs to.
pub fn item_at(text: Str, items: [Item], line: Size) -> Size? {
  first_lines(text.split('\n').list(), items).find_last_where(first => first <= line)
}

// An item begins with any comment that's just above it.
pub fn first_lines(lines: [Str], items: [Item]) -> List<Size> {
  items.map(item => back_over(lines, item.line, :comment))
}

// Where the run of such lines just above `from` begins.
pub fn back_over(lines: [Str], from: Size, kind: Kind) -> Size {
  lines[..from].find_last_where(typed => read_line(typed).kind != kind).map(at => at + 1) else 0
}
