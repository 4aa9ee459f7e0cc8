// What the author is told about a move.
import ./outline { Item }
import ../rules/reordering { Crossing }
import ../text/draft { Draft, Problem, Refusal, refusal }

pub fn has_moved(item: Item) -> Text {
  at = item.question else return "“{item.name}” has moved, with its questions."
  "“{item.name}” is now question {at + 1}."
}

pub fn has_moved_keeping(question: Item, kept: Str) -> Text {
  "{has_moved(question)} “{kept}” was added to its “ask if”, so the same people are asked."
}

pub fn splits_section() -> Refusal {
  refusal("A section moves as a whole, so take it past another heading.")
}

pub fn relies_on(item: Item, needed: Item) -> Refusal {
  refusal("“{item.name}” relies on “{needed.name}”, so it has to come after it.")
}

pub fn relies_through_section(question: Item, needed: Item) -> Refusal {
  refusal(
    "“{question.name}” relies on “{needed.name}” through its section, so it has to come after it."
  )
}

pub fn loses_people(question: Item, section_condition: Str) -> Refusal {
  refusal(
    "Its new section is only asked if {section_condition}, which could keep “{question.name}” from people who are asked it now. If that’s what you mean, cut and paste the question."
  )
}

pub fn passes_ending(before: Draft, crossing: Crossing) -> Refusal {
  (name, ending) = (before.entries[crossing.question].name, before.entries[crossing.ending].name)
  harm = match crossing.harm {
    :cut_off => "which could then keep “{name}” from people who are asked it now"
    :let_through => "and “{name}” could then be put to people who aren’t asked it now"
  }

  refusal("“{ending}” can end the interview, {harm}. If that’s what you mean, cut and paste.")
}

pub fn too_long_to_keep(question: Item, problem: Problem) -> Refusal {
  cannot_keep(question, "and its own would then be too long. {problem.message}")
}

pub fn too_tangled_to_keep(question: Item) -> Refusal {
  cannot_keep(question, "which is too tangled to check.")
}

fn cannot_keep(question: Item, why: Str) -> Refusal {
  refusal("“{question.name}” would have to keep its section’s condition, {why}")
}
