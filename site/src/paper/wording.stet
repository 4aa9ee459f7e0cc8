// Puts a check box's condition into words. They speak of what's circled or written, so that they're
// plainly true or false even of a question that was skipped.
import ./blanks { without_blanks }
import ../rules/condition { Condition, Test }
import ../rules/span { Span }
import ../text/draft { Answer, Boxes, Draft }

// A line of a check box. The lines under "All of these:" or "At least one of these:" are deeper.
pub data Clause { depth: Int, text: Text }

table Join | text: Str {
  all_of   | "All of these:"
  any_of   | "At least one of these:"
}

pub fn clauses(draft: Draft, looks_for: Condition) -> List<Clause> {
  proved require looks_for.is_before(draft.entries.size)

  spell_out(draft, looks_for, true, none)
}

// An opposite is pushed down to the tests, so that nobody has to negate a whole list in their head.
fn spell_out(draft: Draft, part: Condition, is_wanted: Bool, within: Join?) -> List<Clause> {
  proved require part.is_before(draft.entries.size)
  claim every line in result { line.depth < result.size }

  match part {
    :settled(is_true) => [
      Clause { depth: 0, text: if is_true == is_wanted { "Always." } else { "Never." } },
    ]
    :answer(test) => {
      lines = statements(draft, test, is_wanted).map(text => Clause { depth: 0, text })
      headed(lines, if is_wanted { :any_of } else { :all_of }, within)
    }
    :opposite(inner) => spell_out(draft, inner, not is_wanted, within)
    :both(left, right) | :either(left, right) => {
      join: Join = if (part is :both(_, _)) == is_wanted { :all_of } else { :any_of }
      lines = spell_out(draft, left, is_wanted, join) + spell_out(draft, right, is_wanted, join)
      headed(lines, join, within)
    }
  }
}

fn headed(take lines: List<Clause>, join: Join, within: Join?) -> List<Clause> {
  proved require every line in lines { line.depth < lines.size }

  if within == join or lines.size == 1 { return lines }
  [Clause { depth: 0, text: join.text }] + lines.map(it => Clause { ..it, depth: it.depth + 1 })
}

// A statement for each run of numbers that passes a test, and one for the codes that do.
fn statements(draft: Draft, test: Test, is_wanted: Bool) -> List<Text> {
  require test.question < draft.entries.size

  (entry, number) = (draft.entries[test.question], test.question + 1)
  passing = entry.answers.filter(answer => test.passes(answer.code))
  failing = entry.answers.filter(answer => not test.passes(answer.code))
  has_failing_number = entry.boxes is some(boxes) and not test.sift([boxes.range], false).is_empty()
  if failing.is_empty() and not has_failing_number {
    return ["Question {number} was {if is_wanted { "asked" } else { "skipped" }}."]
  }

  boxes = entry.boxes else return [code_statement(passing, failing, number, is_wanted)]
  var lines = boxes.range
    .runs(test.values, value => test.passes(value))
    .filter(run => test.passes(run.low))
    .map(run => number_statement(boxes, run, number, is_wanted))
  if not passing.is_empty() {
    lines.push(code_statement(passing, failing, number, is_wanted))
  }

  if not lines.is_empty() { return lines }

  // No answer passes. Such a test is only left in a check box if the search has given up.
  range = "{boxes.range.low} to {boxes.range.high}"
  ["{if is_wanted { "A" } else { "No" }} number outside {range} is written at question {number}."]
}

// "The number is not 5" would be neither true nor false where there's no number, so it's never
// said.
fn number_statement(boxes: Boxes, run: Span, number: Int, is_wanted: Bool) -> Text {
  (place, words) = ("written at question {number}", numbers_in_words(boxes, run))
  if run == boxes.range {
    return "{if is_wanted { "A" } else { "No" }} number is {place}."
  }

  if is_wanted { return "The number {place} is {words}." }
  if run.low == run.high { return "The number {words} is not {place}." }
  "No number {if is_open_ended(boxes, run) { "of" } else { "from" }} {words} is {place}."
}

// Gives "0", "15 to 49" or "5001 or more".
pub fn numbers_in_words(boxes: Boxes, run: Span) -> Text {
  if run.low == run.high { return "{run.low}" }
  if is_open_ended(boxes, run) { "{run.low} or more" } else { "{run.low} to {run.high}" }
}

fn is_open_ended(boxes: Boxes, run: Span) -> Bool {
  boxes.allow_line is none and run.high == boxes.range.high
}

fn code_statement(passing: [Answer], failing: [Answer], number: Int, is_wanted: Bool) -> Text {
  place = "circled at question {number}."
  if passing.is_empty() or 0 < failing.size < passing.size - 2 {
    return "{if is_wanted { "A" } else { "No" }} code other than {listed(failing)} is {place}"
  }

  if is_wanted { return "Code {listed(passing)} is {place}" }
  if passing.size == 1 { return "Code {listed(passing)} is not {place}" }
  "None of the codes {listed(passing)} is {place}"
}

// Gives "1 (Tap), 2 (Well) or 3 (River)".
fn listed(answers: [Answer]) -> Text {
  var names = answers.map(named)
  last = names.pop() else return ""
  if names.is_empty() { last } else { "{names.join(", ")} or {last}" }
}

fn named(answer: Answer) -> Text {
  label = without_blanks(answer.label)
  if label.is_empty() { answer.digits } else { "{answer.digits} ({label})" }
}
