// Lays a questionnaire out as the numbered lines of a paper form.
import ./wording { Clause, clauses }
import ../rules/form { Check, Stop }
import ../text/draft { Answer }
import ../text/questionnaire { Questionnaire }

pub type Content =
  | heading(Text)
  | question(Text)
  | note(Text)
  | answer(at: Size, answer: Answer)
  | check
  | clause(Clause)
  | outcome(at: Size, is_yes: Bool)
  | end

// One line of the form, with the go-to instruction that's printed at its end.
pub data Strip { content: Content, skip: Stop? = none }

// The lines of a question or a check box, with any heading above it. They're kept on one page.
pub data Block { stop: Stop, strips: List<Strip> }

// A check box takes its number from the question above it, so it can be found by leafing forward.
pub fn number(stop: Stop) -> Text {
  match stop {
    :question(at) => "{at + 1}"
    :check(at) => "{at}a"
    :end => "End"
  }
}

pub fn instruction(skip: Stop) -> Text {
  if skip is :end { "End interview" } else { "Go to {number(skip)}" }
}

pub fn lay_out(questionnaire: Questionnaire) -> List<Block> {
  var blocks = List<Block>()
  for at in 0..=questionnaire.form.rows.size {
    var here = blocks_at(questionnaire, at)
    sections = questionnaire.draft.sections.filter(section => section.start == at)
    for i, section in sections {
      here[0].strips.insert(i, Strip { content: :heading(section.title) })
    }

    blocks.append(here)
  }

  blocks
}

fn blocks_at(questionnaire: Questionnaire, at: Size) -> List<Block> {
  row = questionnaire.form.rows.get(at)
    else return [Block { stop: :end, strips: [Strip { content: :end }] }]
  question = question_block(questionnaire, at)
  if row.check is some(check) {
    [check_block(questionnaire, at, check), question]
  } else {
    [question]
  }
}

fn question_block(questionnaire: Questionnaire, at: Size) -> Block {
  entry = questionnaire.draft.entries[at]
  var strips: List<Strip> = [Strip { content: :question(entry.wording) }]
  for note in entry.notes { strips.push(Strip { content: :note(note) }) }
  for answer in entry.answers {
    skip = questionnaire.form.printed_skip(at, answer.code)
    strips.push(Strip { content: :answer(at, answer), skip })
  }

  Block { stop: :question(at), strips }
}

fn check_block(questionnaire: Questionnaire, at: Size, check: Check) -> Block {
  var strips: List<Strip> = [Strip { content: :check }]
  for clause in clauses(questionnaire.draft, check.looks_for) {
    strips.push(Strip { content: :clause(clause) })
  }

  strips.push(Strip { content: :outcome(at, true) })
  strips.push(Strip { content: :outcome(at, false), skip: check.otherwise })
  Block { stop: :check(at), strips }
}
