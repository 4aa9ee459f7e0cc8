// Puts a check box's condition into words. They speak of what's circled, so that they're plainly
// true or false even of a question that was skipped.
import ./blanks { without_blanks }
import ../rules/condition { Condition, Test }
import ../text/draft { Answer, Draft }

// A line of a check box. The lines under "All of these:" or "At least one of these:" are deeper.
pub data Clause { depth: Int, text: Text }

table Join | text: Str {
  all_of   | "All of these:"
  any_of   | "At least one of these:"
}

pub fn clauses(draft: Draft, looks_for: Condition) -> List<Clause> {
  proved require looks_for.is_before(draft.entries.size)

  spell_out(draft, looks_for, true, none)
}

// An opposite is pushed down to the tests, so that nobody has to negate a whole list in their head.
fn spell_out(draft: Draft, part: Condition, is_wanted: Bool, within: Join?) -> List<Clause> {
  proved require part.is_before(draft.entries.size)
  claim every line in result { line.depth < result.size }

  match part {
    :settled(is_true) => [
      Clause { depth: 0, text: if is_true == is_wanted { "Always." } else { "Never." } },
    ]
    :answer(test) => [Clause { depth: 0, text: statement(draft, test, is_wanted) }]
    :opposite(inner) => spell_out(draft, inner, not is_wanted, within)
    :both(left, right) | :either(left, right) => {
      join: Join = if (part is :both(_, _)) == is_wanted { :all_of } else { :any_of }
      lines = spell_out(draft, left, is_wanted, join) + spell_out(draft, right, is_wanted, join)
      if within == join { return lines }
      [Clause { depth: 0, text: join.text }] + lines.map(it => Clause { ..it, depth: it.depth + 1 })
    }
  }
}

fn statement(draft: Draft, test: Test, is_wanted: Bool) -> Text {
  require test.question < draft.entries.size

  number = test.question + 1
  answers = draft.entries[test.question].answers
  passing = answers.filter(answer => test.passes(answer.code))
  failing = answers.filter(answer => not test.passes(answer.code))
  if failing.is_empty() {
    return "Question {number} was {if is_wanted { "asked" } else { "skipped" }}."
  }

  place = "circled at question {number}."
  if passing.is_empty() or passing.size > failing.size + 2 {
    return "{if is_wanted { "A" } else { "No" }} code other than {listed(failing)} is {place}"
  }

  if is_wanted { return "Code {listed(passing)} is {place}" }
  if passing.size == 1 { return "Code {listed(passing)} is not {place}" }
  "None of the codes {listed(passing)} is {place}"
}

// Gives "1 (Tap), 2 (Well) or 3 (River)".
fn listed(answers: [Answer]) -> Text {
  var names = answers.map(named)
  last = names.pop() else return ""
  if names.is_empty() { last } else { "{names.join(", ")} or {last}" }
}

fn named(answer: Answer) -> Text {
  label = without_blanks(answer.label)
  if label.is_empty() { answer.digits } else { "{answer.digits} ({label})" }
}
