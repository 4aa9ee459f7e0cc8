// Gathers the author's lines into a cover, sections and questions. Lines are counted from 0.
import ./line { Line, read_line }
import ../paper/blanks { has_boxes }
import ../rules/condition { Code }

// A question with no coded answers is routed as if it had just this one, which can't be typed.
pub const written_in: Code = -1

pub data Problem { line: Size, message: Text }

// The words that follow "ask if".
pub data AskIf { line: Size, text: Text }

// `digits` is the code as it was typed, so that "01" prints as "01".
pub data Answer { line: Size, code: Code, digits: Text, label: Text }

// `stray_line` is the first note or answer that a blank line cuts off from the question.
pub data Entry {
  line: Size,
  last_line: Size,
  name: Text,
  wording: Text,
  section: Size?,
  ask_if: AskIf? = none,
  notes: List<Text> = [],
  answers: List<Answer> = [],
  stray_line: Size? = none,
}

// `start` is the number of questions above the heading.
pub data Section { line: Size, last_line: Size, title: Text, start: Size, ask_if: AskIf? = none }

pub type Draft {
  pub readonly title: Text? = none,
  pub readonly cover: List<Text> = [],
  pub readonly sections: List<Section> = [],
  pub readonly entries: List<Entry> = [],
  pub readonly problems: List<Problem> = [],
}
  // A question's section is one that begins above it.
  claim every at, entry in @entries {
    if entry.section is some(section) {
      section < @sections.size and @sections[section].start <= at
    }
  }
  claim every section in @sections { section.start <= @entries.size }

// Why a line can't be accepted, in words for its author.
pub data Refusal { message: Text }

pub fn refusal(message: Str) -> Refusal { Refusal { message } }

pub fn Draft.new(text: Str) -> Draft {
  claim every entry in result.entries { not entry.answers.is_empty() }

  var draft = Draft {}
  var is_after_gap = false  // Whether there's been a blank line since the last question or heading.
  for number, typed in text.split('\n').list() {
    line = read_line(typed)
    if line is :empty { is_after_gap = true }
    if line is :question(_, _) | :heading(_) { is_after_gap = false }
    draft.add(number, line, is_after_gap) catch refused {
      draft.problems.push(Problem { line: number, message: refused.message })
    }
  }

  for edit entry in draft.entries {
    if entry.answers.is_empty() { entry.answers.push(blank_answer(entry.line, "___")) }
  }

  draft
}

pub fn Draft.find(self, name: Str) -> Size? {
  @entries.find_where(entry => entry.name.equals_no_case_ascii(name))
}

pub fn Entry.is_written_in(self) -> Bool { @answers.any(answer => answer.code == written_in) }

fn blank_answer(line: Size, label: Str) -> Answer {
  Answer { line, code: written_in, digits: "", label }
}

fn Draft.add(edit self, number: Size, line: Line, is_after_gap: Bool) {
  is_on_cover = @entries.is_empty() and @sections.is_empty()
  match line {
    :empty | :comment => {}
    :title(title) if is_on_cover and @title is none => @title = title
    :title(_) => fail refusal("A form has one title, at the top. Begin a section with ## instead.")
    :heading(title) =>
      @sections.push(Section { line: number, last_line: number, title, start: @entries.size })
    :subheading =>
      fail refusal("There are no subsections. Begin a new section with ##, or remove this line.")
    :question(name, wording) => @add_question(number, name, wording)
    // Its author may have meant it for the question below, and a guess could ask the wrong people.
    :ask_if(_) if is_after_gap or @is_after_answer() => fail @cut_off_condition()
    :ask_if(text) => @add_condition(AskIf { line: number, text })
    :note(text) | :write_in(text) if is_on_cover => @cover.push(text)
    :note(text) => @entries[@extend_question(number)].notes.push(text)
    :write_in(text) => @add_answer(blank_answer(number, text))
    :answer(digits, label) => {
      code = digits.to_int() else fail refusal("That code is too long.")
      @add_answer(Answer { line: number, code, digits, label })
    }
    :unknown => fail refusal(
      "Begin a question with a short name, as in “age: How old are you?”, and an answer with its code, as in “1 Yes”."
    )
  }

  if is_after_gap and edit @entries.last() is some(entry) and entry.last_line == number {
    entry.stray_line = entry.stray_line else number
  }
}

fn Draft.cut_off_condition(self) -> Refusal {
  advice = if @is_after_answer() {
    "Put “ask if” just under the question that it’s for, above any answers."
  } else {
    "Put “ask if” under its question or heading, with no blank line between."
  }

  if not @is_under_heading() and @entries.last()?.stray_line is some(line) {
    return refusal("{advice} Line {line + 1} isn’t a question such as “age: How old are you?”.")
  }

  refusal(advice)
}

// A question is kept even if it's refused, so that its answers aren't given to the one above.
fn Draft.add_question(edit self, line: Size, name: Str, wording: Str) {
  namesake = @find(name)
  section = if @sections.is_empty() { none } else { some(@sections.size - 1) }
  @entries.push(Entry { line, last_line: line, name, wording, section })

  if namesake is some(at) { fail refusal("Question {at + 1} is already named “{name}”.") }
  if name.lower_ascii() is "and" | "or" | "not" {
    fail refusal("Conditions use the word “{name}”, so choose another name.")
  }

  if wording.is_empty() { fail refusal("Type the question after “{name}:”.") }
  if has_boxes(wording) {
    fail refusal("Digit boxes can’t go in a question’s wording. Put them on the next line.")
  }
}

fn Draft.add_condition(edit self, take ask_if: AskIf) {
  one_only = "There’s already an “ask if” here. Join the two with “and” or “or”."
  if @is_under_heading() {
    edit section = @sections[@sections.size - 1]
    section.last_line = ask_if.line
    if section.ask_if is not none { fail refusal(one_only) }
    section.ask_if = ask_if
  } else {
    edit entry = @entries[@extend_question(ask_if.line)]
    if entry.ask_if is not none { fail refusal(one_only) }
    entry.ask_if = ask_if
  }
}

fn Draft.add_answer(edit self, take answer: Answer) {
  edit entry = @entries[@extend_question(answer.line)]
  if entry.is_written_in() or (answer.code == written_in and not entry.answers.is_empty()) {
    fail refusal("When a question has several answers, each needs a code, as in “96 Other: ___”.")
  }

  if entry.answers.any(other => other.code == answer.code) {
    fail refusal("“{entry.name}” already has an answer with the code {answer.code}.")
  }

  entry.answers.push(answer)
}

// Whether the latest heading has no question yet.
fn Draft.is_under_heading(self) -> Bool { @sections.last()?.start == @entries.size }

// Whether the question that's being read has an answer yet.
fn Draft.is_after_answer(self) -> Bool {
  not @is_under_heading() and @entries.last() is some(entry) and not entry.answers.is_empty()
}

// Makes a line part of the question that's being read, and returns that question's position.
fn Draft.extend_question(edit self, line: Size) -> Size {
  if @entries.is_empty() or @is_under_heading() {
    fail refusal("This belongs under a question, such as “age: How old are you?”.")
  }

  at = @entries.size - 1
  @entries[at].last_line = line
  at
}
