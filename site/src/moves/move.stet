// Moves a question or a section, by moving its lines in the author's text. A move changes only
// the order, and never who is asked.
import ./outline { Item, outline }
import ./shuffle { shuffle }
import ../text/ask_if { joined, names_in }
import ../text/draft { Draft, Entry, Refusal, refusal }
import ../text/line { read_line }
import ../text/questionnaire { RefusedDraft, read_questionnaire, read_survey }
import ../rules/reordering { Crossing, Effect, ask_the_same_people, effect_of_reordering }

// `line` is where the item now begins, and `report` tells the author what the move did.
pub data Moved { text: Text, line: Size, report: Text }

// `from` and `to` are positions in the outline of a text that's accepted.
pub fn move(text: Str, from: Size, to: Size) -> Moved fails Refusal {
  claim if succeeds { keeps_who_is_asked(text, result.text) }

  before = Draft(text)
  shuffled = shuffle(text, outline(before), from, to)
    else fail refusal("A section moves as a whole, so take it past another heading.")
  after = Draft(shuffled.text)
  effect = effect_of_move(text, shuffled.text) catch refused {
    fail explain(after, refused.problems[0].line)
  }

  landed = outline(after)[shuffled.landed]
  moved = Moved { text: shuffled.text, line: landed.line, report: report(landed) }
  match effect {
    :same_people => moved
    :more_people => keeping_old_condition(text, moved, landed.name)
    :loses_people => fail refusal(
      "Its new section is only asked if {section_condition(after, landed.name)}, which could keep “{landed.name}” from people who are asked it now. If that’s what you mean, cut and paste the question."
    )
    :cut_off(crossing) => fail cut_off(before, crossing)
    :let_through(crossing) => fail let_through(before, crossing)
  }
}

// Gives a question that has moved the condition of the section that it was in.
fn keeping_old_condition(original: Str, moved: Moved, name: Str) -> Moved fails Refusal {
  claim if succeeds { keeps_who_is_asked(original, result.text) }

  (before, after) = (Draft(original), Draft(moved.text))
  kept = section_condition(before, name)
  (entry, needed) = (after.entries[position_of(after, name)], latest_named(after, kept))
  if needed.line > entry.line {
    fail refusal(
      "“{name}” relies on “{needed.name}” through its section, so it has to come after it."
    )
  }

  text = with_condition(moved.text, entry, kept)
  needs = "“{name}” would have to keep its section’s condition"
  effect = effect_of_move(original, text) catch refused {
    fail refusal("{needs}, and its own would then be too long. {refused.problems[0].message}")
  }

  match effect {
    :same_people => {}
    :more_people | :loses_people => fail refusal("{needs}, which is too tangled to check.")
    :cut_off(crossing) => fail cut_off(before, crossing)
    :let_through(crossing) => fail let_through(before, crossing)
  }

  report = "{moved.report} “{kept}” was added to its “ask if”, so the same people are asked."
  Moved { text, line: moved.line, report }
}

fn with_condition(text: Str, entry: Entry, added: Str) -> Text {
  var lines = text.split('\n').list().map(line => Text(line))
  if entry.ask_if is some(own) {
    line = read_line(lines[own.line])
    lines[own.line] = "{line.start} {joined(added, own.text)}{line.padding}{line.comment}"
  } else {
    lines.insert(entry.line + 1, "  ask if {added}")
  }

  lines.join("\n")
}

// Reads both texts afresh, so that no slip in moving or joining their lines can get past it.
fn effect_of_move(text: Str, moved: Str) -> Effect fails RefusedDraft {
  claim if succeeds and result == :same_people { keeps_who_is_asked(text, moved) }

  (before, after) = (Draft(text), Draft(moved))
  origins = after.entries.map(entry => position_of(before, entry.name))
  effect_of_reordering(read_survey(before), read_survey(after), origins)
}

// An accepted text stays so, and each question is put to just those who were asked its namesake.
spec fn keeps_who_is_asked(text: Str, moved: Str) -> Bool {
  :accepted(before) = read_questionnaire(text) else return true
  read_questionnaire(moved) is :accepted(after) and any origins: List<Size> {
    are_namesakes(before.draft, after.draft, origins)
      and ask_the_same_people(before.form.survey, after.form.survey, origins)
  }
}

spec fn are_namesakes(before: Draft, after: Draft, origins: [Size]) -> Bool {
  origins.size == after.entries.size and every at, origin in origins {
    origin < before.entries.size and before.entries[origin].name == after.entries[at].name
  }
}

// All that a move can break is the order of a condition and a question that it names.
fn explain(after: Draft, refused_line: Size) -> Refusal {
  owner = outline(after).last_where(item => item.line < refused_line) else panic("it has an owner")
  needed = latest_named(after, owner.ask_if else "")
  refusal("“{owner.name}” relies on “{needed.name}”, so it has to come after it.")
}

fn cut_off(before: Draft, crossing: Crossing) -> Refusal {
  (name, ending) = (before.entries[crossing.question].name, before.entries[crossing.ending].name)
  refusal(
    "“{ending}” can end the interview, which could then keep “{name}” from people who are asked it now. If that’s what you mean, cut and paste."
  )
}

fn let_through(before: Draft, crossing: Crossing) -> Refusal {
  (name, ending) = (before.entries[crossing.question].name, before.entries[crossing.ending].name)
  refusal(
    "“{ending}” can end the interview, and “{name}” could then be put to people who aren’t asked it now. If that’s what you mean, cut and paste."
  )
}

fn latest_named(draft: Draft, ask_if: Str) -> Entry {
  named = names_in(ask_if).filter_map(name => draft.find(name))
  draft.entries[named.max() else panic("a condition names a question")]
}

fn report(landed: Item) -> Text {
  at = landed.question else return "“{landed.name}” has moved, with its questions."
  "“{landed.name}” is now question {at + 1}."
}

fn section_condition(draft: Draft, name: Str) -> Text {
  section = draft.entries[position_of(draft, name)].section.map(at => draft.sections[at])
  section?.ask_if?.text else panic("only a section's condition can make a move change who is asked")
}

fn position_of(draft: Draft, name: Str) -> Size {
  draft.entries.find_where(entry => entry.name == name) else panic("a move keeps every name")
}
