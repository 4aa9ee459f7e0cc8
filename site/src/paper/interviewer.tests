// An interviewer who has nothing but the words on the paper, and takes each one literally.
import ./blanks { without_blanks }
import ./layout { Block, instruction, lay_out, number }
import ./wording { Clause }
import ../text/fixtures { accepted }
import ../text/plans { Choice, Interview, Plan }

// An answer, a run, or a check box's Yes or No, with any instruction that's beside it.
pub data Option { choice: Choice, instruction: Text? }

// A question, or a check box if it has clauses.
pub data Printed {
  number: Text,
  wording: Text = "",
  clauses: List<Clause> = [],
  options: List<Option> = [],
}

pub fn paper_of(text: Str) -> List<Printed> { printed(lay_out(accepted(text))) }

pub fn printed(blocks: [Block]) -> List<Printed> {
  blocks.filter(block => block.stop is not :end).map(block => {
    var item = Printed { number: number(block.stop) }
    for strip in block.strips {
      if strip.content is :question(wording) { item.wording = wording }
      if strip.content is :clause(clause) { item.clauses.push(clause) }
      choice = match strip.content {
        :boxes(_, boxes, _) => Choice { digits: "", words: without_blanks(boxes.label) }
        :write_in(_, write_in) => Choice { digits: "", words: without_blanks(write_in.label) }
        :run(_, _, text) => Choice { digits: "", words: text }
        :answer(_, answer) => Choice { digits: answer.digits, words: without_blanks(answer.label) }
        :outcome(_, is_yes) => Choice { digits: "", words: if is_yes { "Yes" } else { "No" } }
        else => continue
      }

      item.options.push(Option { choice, instruction: strip.skip.map(instruction) })
    }

    item
  })
}

// What has been circled, written in or ticked, by the number that's printed above it.
pub type FilledIn = Map<Text, Option>

pub fn expect_interview(paper: [Printed], plan: Plan, meant: Interview) -> FilledIn {
  wordings = Map.of(plan.questions(), part => (part.name, part.wording))
  expect_asked(paper, Map.of(meant.keys(), name => (wordings[name], meant[name])))
}

// The respondent knows a question only by its wording. They have to be asked all of those that they
// have a reply to, in order, and no other.
pub fn expect_asked(paper: [Printed], meant: Map<Text, Choice>) -> FilledIn {
  var filled_in = FilledIn(), asked = List<Text>(), looking_for: Text? = none

  // The interviewer only leafs forward.
  for item in paper {
    if looking_for is some(words) and words != "Go to {item.number}" { continue }
    reply = if item.clauses.is_empty() {
      asked.push(item.wording)
      meant.get(item.wording) else panic("question {item.number} isn't for them")
    } else {
      Choice {
        digits: "",
        words: if is_ticked(item.clauses, paper, filled_in) { "Yes" } else { "No" },
      }
    }

    option = way_on(item, reply)
    filled_in[item.number] = Option {
      ..option,
      choice: Choice { ..option.choice, number: reply.number },
    }

    looking_for = option.instruction
  }

  expect looking_for is none | some("End interview")
  expect asked == meant.keys()
  filled_in
}

// The one line that says where to go after a reply.
fn way_on(item: Printed, reply: Choice) -> Option {
  own = item.options.first_where(it => it.choice == Choice { ..reply, number: none })
    else panic("it isn't offered")
  number = reply.number else return own
  runs = item.options.filter(it => it.choice.words.starts_with("If "))
  if runs.is_empty() { return own }

  expect own.instruction is none and runs.size > 1
  for i in 1..runs.size { expect runs[i - 1].instruction != runs[i].instruction }
  [run] = runs.filter(it => is_named(number, it.choice.words["If ".size..]))
    else panic("{number} isn't in just one run")
  run
}

// Reads "5", "15 to 49" or "5001 or more".
fn is_named(number: Int, words: Str) -> Bool {
  ends = words.words().list().filter_map(word => word.to_int())
  if words == "{ends[0]}" { return number == ends[0] }
  if words == "{ends[0]} or more" { return number >= ends[0] }
  expect words == "{ends[0]} to {ends[1]}"
  ends[0] <= number <= ends[1]
}

fn is_ticked(lines: [Clause], paper: [Printed], filled_in: FilledIn) -> Bool {
  [outcome] = judge(lines, 0, paper, filled_in) else panic("a check box asks one thing")
  outcome
}

// Whether each line of a list is true. A line may head a list of deeper ones.
fn judge(lines: [Clause], depth: Int, paper: [Printed], filled_in: FilledIn) -> List<Bool> {
  var outcomes = List<Bool>()
  for at, line in lines {
    if line.depth < depth { break }
    if line.depth > depth { continue }
    outcomes.push(match line.text {
      "All of these:" => not judge(lines[at + 1..], depth + 1, paper, filled_in).has(false)
      "At least one of these:" => judge(lines[at + 1..], depth + 1, paper, filled_in).has(true)
      else => is_true(line.text, paper, filled_in)
    })
  }

  expect depth == 0 or outcomes.size >= 2
  outcomes
}

fn is_true(sentence: Str, paper: [Printed], filled_in: FilledIn) -> Bool {
  if between("Question ", sentence, " was asked.") is some(it) { return filled_in.has(it) }
  if between("Question ", sentence, " was skipped.") is some(it) { return not filled_in.has(it) }
  if sentence.contains(" written at ") { return is_true_of_number(sentence, filled_in) }

  (subject, some(ending)) = sentence.cut_text(" circled at question ") else panic("{sentence}")
  question = paper.first_where(it => between("", ending, ".") == it.number) else panic("{sentence}")
  circled = filled_in.get(question.number)?.choice
  for (start, end, is_listed, is_circled) in phrases {
    list = between(start, subject, end) else continue
    listed = choices_named(list, question)
    return is_circled == (circled is some(it) and it.digits != "" and listed.has(it) == is_listed)
  }

  panic("{sentence}")
}

fn is_true_of_number(sentence: Str, filled_in: FilledIn) -> Bool {
  (subject, some(ending)) = sentence.cut_text(" written at question ") else panic("{sentence}")
  (question, numbers) = ending.cut('.').0.cut_text(" is ")
  written = filled_in.get(question)?.choice.number
  if subject == "The number" { return written is some(it) and is_named(it, numbers else "") }
  if subject == "A number is" { return written is not none }
  if subject == "No number is" { return written is none }

  denied = between("The number ", subject, " is not")
    else between("No number from ", subject, " is")
    else between("No number of ", subject, " is")
    else panic("{sentence}")
  not (written is some(it) and is_named(it, denied))
}

// The words around a list, whether they're about its codes or the others, and whether they say that
// one of those is circled.
const phrases: List<(Text, Text, Bool, Bool)> = [
  ("Code ", " is", true, true),
  ("Code ", " is not", true, false),
  ("None of the codes ", " is", true, false),
  ("A code other than ", " is", false, true),
  ("No code other than ", " is", false, false),
]

fn between(start: Str, text: Str, end: Str) -> Text? {
  Text(try (try text.strip_prefix(start)).strip_suffix(end))
}

// Reads "01 (Tap), 02 or 96 (Other)". Each code and label has to be just as the question has it.
fn choices_named(list: Str, question: Printed) -> List<Choice> {
  digits = list[..list.bytes.find_where(byte => not byte.is_digit()) else list.size]
  choice =
    question.options.first_where(it => it.choice.digits == digits)?.choice else panic("{list}")
  label = if choice.words == "" { "" } else { " ({choice.words})" }
  rest = between("{digits}{label}", list, "") else panic("{list}")
  if rest == "" { return [choice] }
  others = rest.strip_prefix(", ") else rest.strip_prefix(" or ") else panic("{list}")
  [choice] + choices_named(others, question)
}
