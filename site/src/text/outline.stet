// Moves a question or a section, by moving its lines in the author's text.
import ./ask_if { names_in }
import ./draft { Draft, Refusal, refusal }
import ./line { read_line }
import ./questionnaire { read_questionnaire }
import ../rules/reordering { ask_the_same_people }

// A question, or a heading if `question` is none. Its id stays the same when it moves.
pub data Item { id: Text, line: Size, name: Text, wording: Text, ask_if: Text?, question: Size? }

pub fn outline(draft: Draft) -> List<Item> {
  var items = List<Item>()
  for at, entry in draft.entries {
    items.push(Item {
      id: entry.name,
      line: entry.line,
      name: entry.name,
      wording: entry.wording,
      ask_if: entry.ask_if?.text,
      question: at,
    })
  }

  for at, section in draft.sections {
    namesakes = draft.sections[..at].count(other => other.title == section.title)
    items.push(Item {
      id: "{namesakes} {section.title}",
      line: section.line,
      name: section.title,
      wording: section.title,
      ask_if: section.ask_if?.text,
      question: none,
    })
  }

  items.sorted_by(item => item.line)
}

// The position of the item that a line of the text belongs to.
pub fn item_at(text: Str, items: [Item], line: Size) -> Size? {
  first_lines(text.split('\n').list(), items).find_last_where(first => first <= line)
}

// An item begins with any comment that's just above it.
fn first_lines(lines: [Str], items: [Item]) -> List<Size> {
  items.map(item => back_over(lines, item.line, :comment))
}

// `line` is where the item now begins, and `report` tells the author what the move did.
pub data Moved { text: Text, line: Size, report: Text }

// `from` and `to` are positions in the outline of a text that's accepted.
pub fn move(text: Str, from: Size, to: Size) -> Moved fails Refusal {
  claim if succeeds { keeps_who_is_asked(text, result.text) }

  before = Draft(text)
  items = outline(before)
  order = new_order(items, from, to)
  rearranged = rearrange(text, items, order)
  after = Draft(rearranged)
  if read_questionnaire(rearranged) is :refused(problems) { fail explain(after, problems[0].line) }

  landed = outline(after)[order.find(from) else panic("an order has every item")]
  Moved { text: rearranged, line: landed.line, report: report(before, after, landed) }
}

// An accepted text stays so, and each question is put to just those who were asked its namesake.
spec fn keeps_who_is_asked(text: Str, moved: Str) -> Bool {
  :accepted(before) = read_questionnaire(text) else return true
  read_questionnaire(moved) is :accepted(after) and any origins: List<Size> {
    are_namesakes(before.draft, after.draft, origins)
      and ask_the_same_people(before.form.survey, after.form.survey, origins)
  }
}

spec fn are_namesakes(before: Draft, after: Draft, origins: [Size]) -> Bool {
  origins.size == after.entries.size and every at, origin in origins {
    origin < before.entries.size and before.entries[origin].name == after.entries[at].name
  }
}

// Lists the items' old positions in their new order.
fn new_order(items: [Item], from: Size, to: Size) -> List<Int> {
  if items[from].question is not none {
    return shifted(items.size, from, from + 1, if to > from { to + 1 } else { to })
  }

  // A heading takes its questions with it, and never lands inside another section.
  headings = List.filled_by(items.size, at => at).filter(at => items[at].question is none)
  end = headings.first_where(at => at > from) else items.size
  gap = if to > from {
    headings.first_where(at => at > to) else items.size
  } else {
    headings.last_where(at => at <= to) else headings[0]
  }

  if from <= gap <= end {
    fail refusal("A section moves as a whole, so take it past another heading.")
  }

  shifted(items.size, from, end, gap)
}

// The numbers below `count`, with those from `start` up to `end` moved to just before `gap`.
fn shifted(count: Size, start: Size, end: Size, gap: Size) -> List<Int> {
  all = List.filled_by(count, at => at)
  if gap <= start {
    return all[..gap] + all[start..end] + all[gap..start] + all[end..]
  }

  all[..start] + all[end..gap] + all[start..end] + all[gap..]
}

// An item takes its own lines, and the blank lines after it stay where they were.
fn rearrange(text: Str, items: [Item], order: [Int]) -> Text {
  lines = text.split('\n').list()
  starts = first_lines(lines, items) + [lines.size]
  ends = starts[1..].map(next => back_over(lines, next, :empty))

  var rearranged = List<Str>()
  rearranged.extend(lines[..starts[0]])
  for slot, item in order {
    rearranged.extend(lines[starts[item]..ends[item]])
    rearranged.extend(lines[ends[slot]..starts[slot + 1]])
  }

  rearranged.join("\n")
}

// Where the run of such lines just above `from` begins.
fn back_over(lines: [Str], from: Size, kind: line.Line) -> Size {
  lines[..from].find_last_where(typed => read_line(typed) != kind).map(at => at + 1) else 0
}

// All that a move can break is the order of a condition and a question that it names.
fn explain(after: Draft, refused_line: Size) -> Refusal {
  owner = outline(after).last_where(item => item.line < refused_line) else panic("it has an owner")
  named = names_in(owner.ask_if else "").filter_map(name => after.find(name))
  needed = after.entries[named.max() else panic("a condition names a question")]
  refusal("“{owner.name}” relies on “{needed.name}”, so it has to come after it.")
}

fn report(before: Draft, after: Draft, landed: Item) -> Text {
  at = landed.question else return "“{landed.name}” has moved, with its questions."
  done = "“{landed.name}” is now question {at + 1}."
  inherited = section_condition(after, landed.name)
  if inherited == section_condition(before, landed.name) { return done }
  match inherited {
    some(ask_if) => "{done} Its new section is only asked if {ask_if}."
    none => "{done} Its old section’s condition no longer applies."
  }
}

fn section_condition(draft: Draft, name: Str) -> Text? {
  entry = draft.entries[try draft.find(name)]
  draft.sections[try entry.section].ask_if?.text
}
