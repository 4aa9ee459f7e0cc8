// Moves a question or a section, by moving its lines in the author's text. A move changes only
// the order, and never who is asked.
import ./ask_if { joined, names_in }
import ./draft { Draft, Entry, Refusal, refusal }
import ./line { Kind, read_line }
import ./questionnaire { RefusedDraft, read_questionnaire, read_survey }
import ../rules/reordering { Crossing, Effect, ask_the_same_people, effect_of_reordering }

// A question, or a heading if `question` is none. Its id stays the same when it moves.
pub data Item { id: Text, line: Size, name: Text, wording: Text, ask_if: Text?, question: Size? }

pub fn outline(draft: Draft) -> List<Item> {
  var items = List<Item>()
  for at, entry in draft.entries {
    items.push(Item {
      id: entry.name,
      line: entry.line,
      name: entry.name,
      wording: entry.wording,
      ask_if: entry.ask_if?.text,
      question: at,
    })
  }

  for at, section in draft.sections {
    namesakes = draft.sections[..at].count(other => other.title == section.title)
    items.push(Item {
      id: "{namesakes} {section.title}",
      line: section.line,
      name: section.title,
      wording: section.title,
      ask_if: section.ask_if?.text,
      question: none,
    })
  }

  items.sorted_by(item => item.line)
}

// The position of the item that a line of the text belongs to.
pub fn item_at(text: Str, items: [Item], line: Size) -> Size? {
  first_lines(text.split('\n').list(), items).find_last_where(first => first <= line)
}

// An item begins with any comment that's just above it.
fn first_lines(lines: [Str], items: [Item]) -> List<Size> {
  items.map(item => back_over(lines, item.line, :comment))
}

// `line` is where the item now begins, and `report` tells the author what the move did.
pub data Moved { text: Text, line: Size, report: Text }

// `from` and `to` are positions in the outline of a text that's accepted.
pub fn move(text: Str, from: Size, to: Size) -> Moved fails Refusal {
  claim if succeeds { keeps_who_is_asked(text, result.text) }

  before = Draft(text)
  items = outline(before)
  order = new_order(items, from, to)
  rearranged = rearrange(text, items, order)
  after = Draft(rearranged)
  effect = effect_of_move(text, rearranged) catch refused {
    fail explain(after, refused.problems[0].line)
  }

  landed = outline(after)[order.find(from) else panic("an order has every item")]
  moved = Moved { text: rearranged, line: landed.line, report: report(landed) }
  match effect {
    :same_people => moved
    :more_people => keeping_old_condition(text, moved, landed.name)
    :loses_people => fail refusal(
      "Its new section is only asked if {section_condition(after, landed.name)}, which could keep “{landed.name}” from people who are asked it now. If that’s what you mean, cut and paste the question."
    )
    :cut_off(crossing) => fail cut_off(before, crossing)
    :let_through(crossing) => fail let_through(before, crossing)
  }
}

// Gives a question that has moved the condition of the section that it was in.
fn keeping_old_condition(original: Str, moved: Moved, name: Str) -> Moved fails Refusal {
  claim if succeeds { keeps_who_is_asked(original, result.text) }

  (before, after) = (Draft(original), Draft(moved.text))
  kept = section_condition(before, name)
  (entry, needed) = (after.entries[position_of(after, name)], latest_named(after, kept))
  if needed.line > entry.line {
    fail refusal(
      "“{name}” relies on “{needed.name}” through its section, so it has to come after it."
    )
  }

  text = with_condition(moved.text, entry, kept)
  needs = "“{name}” would have to keep its section’s condition"
  effect = effect_of_move(original, text) catch refused {
    fail refusal("{needs}, and its own would then be too long. {refused.problems[0].message}")
  }

  match effect {
    :same_people => {}
    :more_people | :loses_people => fail refusal("{needs}, which is too tangled to check.")
    :cut_off(crossing) => fail cut_off(before, crossing)
    :let_through(crossing) => fail let_through(before, crossing)
  }

  report = "{moved.report} “{kept}” was added to its “ask if”, so the same people are asked."
  Moved { text, line: moved.line, report }
}

fn with_condition(text: Str, entry: Entry, added: Str) -> Text {
  var lines = text.split('\n').list().map(line => Text(line))
  if entry.ask_if is some(own) {
    line = read_line(lines[own.line])
    lines[own.line] = "{line.start} {joined(added, own.text)}{line.padding}{line.comment}"
  } else {
    lines.insert(entry.line + 1, "  ask if {added}")
  }

  lines.join("\n")
}

// Reads both texts afresh, so that no slip in moving or joining their lines can get past it.
fn effect_of_move(text: Str, moved: Str) -> Effect fails RefusedDraft {
  claim if succeeds and result == :same_people { keeps_who_is_asked(text, moved) }

  (before, after) = (Draft(text), Draft(moved))
  origins = after.entries.map(entry => position_of(before, entry.name))
  effect_of_reordering(read_survey(before), read_survey(after), origins)
}

// An accepted text stays so, and each question is put to just those who were asked its namesake.
spec fn keeps_who_is_asked(text: Str, moved: Str) -> Bool {
  :accepted(before) = read_questionnaire(text) else return true
  read_questionnaire(moved) is :accepted(after) and any origins: List<Size> {
    are_namesakes(before.draft, after.draft, origins)
      and ask_the_same_people(before.form.survey, after.form.survey, origins)
  }
}

spec fn are_namesakes(before: Draft, after: Draft, origins: [Size]) -> Bool {
  origins.size == after.entries.size and every at, origin in origins {
    origin < before.entries.size and before.entries[origin].name == after.entries[at].name
  }
}

// Lists the items' old positions in their new order.
fn new_order(items: [Item], from: Size, to: Size) -> List<Int> {
  if items[from].question is not none {
    return shifted(items.size, from, from + 1, if to > from { to + 1 } else { to })
  }

  // A heading takes its questions with it, and never lands inside another section.
  headings = List.filled_by(items.size, at => at).filter(at => items[at].question is none)
  end = headings.first_where(at => at > from) else items.size
  gap = if to > from {
    headings.first_where(at => at > to) else items.size
  } else {
    headings.last_where(at => at <= to) else headings[0]
  }

  if from <= gap <= end {
    fail refusal("A section moves as a whole, so take it past another heading.")
  }

  shifted(items.size, from, end, gap)
}

// The numbers below `count`, with those from `start` up to `end` moved to just before `gap`.
fn shifted(count: Size, start: Size, end: Size, gap: Size) -> List<Int> {
  all = List.filled_by(count, at => at)
  if gap <= start {
    return all[..gap] + all[start..end] + all[gap..start] + all[end..]
  }

  all[..start] + all[end..gap] + all[start..end] + all[gap..]
}

// An item takes its own lines, and the blank lines after it stay where they were.
fn rearrange(text: Str, items: [Item], order: [Int]) -> Text {
  lines = text.split('\n').list()
  starts = first_lines(lines, items) + [lines.size]
  ends = starts[1..].map(next => back_over(lines, next, :empty))

  var rearranged = List<Str>()
  rearranged.extend(lines[..starts[0]])
  for slot, item in order {
    rearranged.extend(lines[starts[item]..ends[item]])
    rearranged.extend(lines[ends[slot]..starts[slot + 1]])
  }

  rearranged.join("\n")
}

// Where the run of such lines just above `from` begins.
fn back_over(lines: [Str], from: Size, kind: Kind) -> Size {
  lines[..from].find_last_where(typed => read_line(typed).kind != kind).map(at => at + 1) else 0
}

// All that a move can break is the order of a condition and a question that it names.
fn explain(after: Draft, refused_line: Size) -> Refusal {
  owner = outline(after).last_where(item => item.line < refused_line) else panic("it has an owner")
  needed = latest_named(after, owner.ask_if else "")
  refusal("“{owner.name}” relies on “{needed.name}”, so it has to come after it.")
}

fn cut_off(before: Draft, crossing: Crossing) -> Refusal {
  (name, ending) = (before.entries[crossing.question].name, before.entries[crossing.ending].name)
  refusal(
    "“{ending}” can end the interview, which could then keep “{name}” from people who are asked it now. If that’s what you mean, cut and paste."
  )
}

fn let_through(before: Draft, crossing: Crossing) -> Refusal {
  (name, ending) = (before.entries[crossing.question].name, before.entries[crossing.ending].name)
  refusal(
    "“{ending}” can end the interview, and “{name}” could then be put to people who aren’t asked it now. If that’s what you mean, cut and paste."
  )
}

fn latest_named(draft: Draft, ask_if: Str) -> Entry {
  named = names_in(ask_if).filter_map(name => draft.find(name))
  draft.entries[named.max() else panic("a condition names a question")]
}

fn report(landed: Item) -> Text {
  at = landed.question else return "“{landed.name}” has moved, with its questions."
  "“{landed.name}” is now question {at + 1}."
}

fn section_condition(draft: Draft, name: Str) -> Text {
  section = draft.entries[position_of(draft, name)].section.map(at => draft.sections[at])
  section?.ask_if?.text else panic("only a section's condition can make a move change who is asked")
}

fn position_of(draft: Draft, name: Str) -> Size {
  draft.entries.find_where(entry => entry.name == name) else panic("a move keeps every name")
}
