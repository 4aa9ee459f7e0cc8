// Moves a question or a section, by moving its lines in the author's text. A move changes only
// the order, and never who is asked.
import ./check { effect_of_move, keeps_who_is_asked }
import ./joining { with_condition }
import ./messages
import ./outline { Item, needed_below, outline, section_condition }
import ./shuffle { Shuffled, shuffle }
import ../text/draft { Draft, Problem, Refusal }
import ../text/questionnaire { RefusedDraft }

// `line` is where the item now begins, and `report` tells the author what the move did.
pub data Moved { text: Text, line: Size, report: Text }

// `from` and `to` are positions in the outline of a text that's accepted.
pub fn move(text: Str, from: Size, to: Size) -> Moved fails Refusal {
  claim if succeeds { keeps_who_is_asked(text, result.text) }

  items = outline(Draft(text))
  shuffled = shuffle(text, items, from, to) else fail messages.splits_section()
  effect = effect_of_move(text, shuffled.text) catch RefusedDraft(refused) {
    fail out_of_order(shuffled.items, refused.problems[0])
  }

  item = shuffled.items[shuffled.landed]
  match effect {
    :same_people => Moved { text: shuffled.text, line: item.line, report: messages.has_moved(item) }
    :more_people if section_condition(items, from) is some(kept) => keeping(kept, text, shuffled)
    :loses_people if section_condition(shuffled.items, shuffled.landed) is some(narrower) =>
      fail messages.loses_people(item, narrower)
    else => panic("only a section's condition can make a move change who is asked")
  }
}

// Finishes a move by giving the question the condition of the section that it was in.
fn keeping(kept: Str, original: Str, shuffled: Shuffled) -> Moved fails Refusal {
  claim if succeeds { keeps_who_is_asked(original, result.text) }

  question = shuffled.items[shuffled.landed]
  if needed_below(shuffled.items, shuffled.landed, kept) is some(needed) {
    fail messages.relies_through_section(question, needed)
  }

  text = with_condition(shuffled.text, question, kept)
  effect = effect_of_move(original, text) catch RefusedDraft(refused) {
    fail messages.too_long_to_keep(question, refused.problems[0])
  }

  if effect != :same_people { fail messages.too_tangled_to_keep(question) }
  Moved { text, line: question.line, report: messages.has_moved_keeping(question, kept) }
}

// Says why a shuffled text is refused, in terms of the move.
fn out_of_order(items: [Item], problem: Problem) -> Refusal {
  for at, item in items {
    if item.ask_if is some(ask_if)
        and ask_if.line == problem.line
        and needed_below(items, at, ask_if.text) is some(needed) {
      return messages.relies_on(item, needed)
    }
  }

  panic("all that a shuffle can break is the order of a condition and a question that it names")
}
