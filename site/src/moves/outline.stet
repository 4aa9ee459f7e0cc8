// A text as a list of the things that can be moved.
import ../text/ask_if { names_in }
import ../text/draft { AskIf, Draft }
import ../text/line { Kind, read_line }

// A question, or a heading if `question` is none. Its id stays the same when it moves.
pub data Item { id: Text, line: Size, name: Text, wording: Text, ask_if: AskIf?, question: Size? }

pub fn outline(draft: Draft) -> List<Item> {
  var items = List<Item>()
  for at, entry in draft.entries {
    items.push(Item {
      id: entry.name,
      line: entry.line,
      name: entry.name,
      wording: entry.wording,
      ask_if: entry.ask_if,
      question: at,
    })
  }

  for at, section in draft.sections {
    namesakes = draft.sections[..at].count(other => other.title == section.title)
    items.push(Item {
      id: "{namesakes} {section.title}",
      line: section.line,
      name: section.title,
      wording: section.title,
      ask_if: section.ask_if,
      question: none,
    })
  }

  items.sorted_by(item => item.line)
}

// The condition of the section that the question at `at` is in.
pub fn section_condition(items: [Item], at: Size) -> Text? {
  items[..at].last_where(item => item.question is none)?.ask_if?.text
}

// The last question below `at` that a condition names, and so the one that it has to come after.
pub fn needed_below(items: [Item], at: Size, condition: Str) -> Item? {
  names = names_in(condition)
  items[at + 1..].last_where(item => {
    item.question is not none and names.any(name => name.equals_no_case_ascii(item.name))
  })
}

// The position of the item that a line of the text belongs to.
pub fn item_at(text: Str, items: [Item], line: Size) -> Size? {
  first_lines(text.split('\n').list(), items).find_last_where(first => first <= line)
}

// An item begins with any comment that's just above it.
pub fn first_lines(lines: [Str], items: [Item]) -> List<Size> {
  items.map(item => back_over(lines, item.line, :comment))
}

// Where the run of such lines just above `from` begins.
pub fn back_over(lines: [Str], from: Size, kind: Kind) -> Size {
  lines[..from].find_last_where(typed => read_line(typed).kind != kind).map(at => at + 1) else 0
}
