// Gathers the author's lines into a cover, sections and questions. Lines are counted from 0.
import ./line { Kind, Line, read_line }
import ../paper/blanks { has_boxes, lone_boxes }
import ../rules/condition { Code }
import ../rules/span { Span }
import ../rules/survey { Question }

// A question with no codes or number is routed as if it had just this code, which can't be typed.
pub const written_in: Code = -1

const max_boxes = 9

pub data Problem { line: Size, message: Text }

// The words that follow "ask if".
pub data AskIf { line: Size, text: Text }

// `digits` is the code as it was typed, so that "01" prints as "01".
pub data Answer { line: Size, code: Code, digits: Text, label: Text, is_ending: Bool = false }

// Where a number is written. `label` is the whole line, and `range` is what may be written there.
pub data Boxes { line: Size, label: Text, range: Span, allow_line: Size? = none }

// `stray_line` is the first note or answer that a blank line cuts off from the question.
pub data Entry {
  line: Size,
  last_line: Size,
  name: Text,
  wording: Text,
  section: Size?,
  ask_if: AskIf? = none,
  notes: List<Text> = [],
  boxes: Boxes? = none,
  answers: List<Answer> = [],
  stray_line: Size? = none,
}

// `start` is the number of questions above the heading.
pub data Section { line: Size, last_line: Size, title: Text, start: Size, ask_if: AskIf? = none }

pub type Draft {
  pub readonly title: Text? = none,
  pub readonly cover: List<Text> = [],
  pub readonly sections: List<Section> = [],
  pub readonly entries: List<Entry> = [],
  pub readonly problems: List<Problem> = [],
}
  // A question's section is one that begins above it.
  claim every at, entry in @entries {
    if entry.section is some(section) {
      section < @sections.size and @sections[section].start <= at
    }
  }
  claim every section in @sections { section.start <= @entries.size }
  claim every entry in @entries { entry.has_distinct_codes() }

// Why a line can't be accepted, in words for its author.
pub data Refusal { message: Text }

pub fn refusal(message: Str) -> Refusal { Refusal { message } }

pub fn Draft.new(text: Str) -> Draft {
  claim every entry in result.entries { entry.has_answer() }

  var draft = Draft {}
  var is_after_gap = false  // Whether there's been a blank line since the last question or heading.
  var above = Kind.empty    // The last line that wasn't a comment.
  for number, typed in text.split('\n').list() {
    line = read_line(typed)
    if line.kind is :empty { is_after_gap = true }
    if line.kind is :question(_, _) | :heading(_) { is_after_gap = false }
    var problem: Text? = none
    draft.add(number, line, above, is_after_gap) catch refused { problem = refused.message }

    // The rest of such a line has still been read, so that no other line is blamed for its loss.
    if line.has_ending and line.kind is not :answer(_, _) {
      problem = "Only a code can have “-> end”, as in “2 No -> end”."
    }

    if problem is some(message) { draft.problems.push(Problem { line: number, message }) }

    if line.kind is not :comment { above = line.kind }
  }

  for edit entry in draft.entries {
    if not entry.has_answer() { entry.answers.push(blank_answer(entry.line, "___")) }
  }

  draft
}

pub fn Draft.find(self, name: Str) -> Size? {
  @entries.find_where(entry => entry.name.equals_no_case_ascii(name))
}

pub fn Entry.is_written_in(self) -> Bool { @answers.any(answer => answer.code == written_in) }

pub fn Entry.has_answer(self) -> Bool { @boxes is not none or not @answers.is_empty() }

// No code is used twice, or is also a number that could be written.
pub spec fn Entry.has_distinct_codes(self) -> Bool {
  every j, answer in @answers {
    (every i in 0..j { @answers[i].code != answer.code })
      and if @boxes is some(boxes) { answer.code > boxes.range.high }
  }
}

// What a question offers, without its condition.
pub fn Entry.offered(self) -> Question {
  require @has_answer()
  proved require @has_distinct_codes()

  Question { codes: @answers.map(answer => answer.code), range: @boxes?.range, endings: @endings() }
}

pub fn Entry.endings(self) -> List<Code> {
  @answers.filter(answer => answer.is_ending).map(answer => answer.code)
}

fn blank_answer(line: Size, label: Str) -> Answer {
  Answer { line, code: written_in, digits: "", label }
}

fn Draft.add(edit self, number: Size, line: Line, above: Kind, is_after_gap: Bool) {
  is_on_cover = @entries.is_empty() and @sections.is_empty()
  match line.kind {
    :empty | :comment => {}
    :title(title) if is_on_cover and @title is none => @title = title
    :title(_) => fail refusal("A form has one title, at the top. Begin a section with ## instead.")
    :heading(title) =>
      @sections.push(Section { line: number, last_line: number, title, start: @entries.size })
    :subheading =>
      fail refusal("There are no subsections. Begin a new section with ##, or remove this line.")
    :question(name, wording) => @add_question(number, name, wording)
    // Its author may have meant it for the question below, and a guess could ask the wrong people.
    :ask_if(_) if is_after_gap or @is_after_answer() => fail @cut_off_condition()
    :ask_if(text) => @add_condition(AskIf { line: number, text })
    :note(text) | :write_in(text) if is_on_cover => @cover.push(text)
    :note(text) => @entries[@extend_question(number)].notes.push(text)
    :write_in(text) => @add_write_in(number, text)
    :allow(text) if above is :write_in(_) and @is_under_boxes() => @add_allow(number, text)
    :allow(_) => fail refusal(
      "Put “allow” just under a number’s boxes. A number has one group of up to nine, and no other blank."
    )
    :answer(digits, label) => {
      code = digits.to_int() else fail refusal("That code is too long.")
      @add_answer(Answer { line: number, code, digits, label, is_ending: line.has_ending })
    }
    :unknown => fail refusal(
      "Begin a question with a short name, as in “age: How old are you?”, and an answer with its code, as in “1 Yes”."
    )
  }

  if is_after_gap and edit @entries.last() is some(entry) and entry.last_line == number {
    entry.stray_line = entry.stray_line else number
  }
}

fn Draft.cut_off_condition(self) -> Refusal {
  advice = if @is_after_answer() {
    "Put “ask if” just under the question that it’s for, above any answers."
  } else {
    "Put “ask if” under its question or heading, with no blank line between."
  }

  if not @is_under_heading() and @entries.last()?.stray_line is some(line) {
    return refusal("{advice} Line {line + 1} isn’t a question such as “age: How old are you?”.")
  }

  refusal(advice)
}

// A question is kept even if it's refused, so that its answers aren't given to the one above.
fn Draft.add_question(edit self, line: Size, name: Str, wording: Str) {
  namesake = @find(name)
  section = if @sections.is_empty() { none } else { some(@sections.size - 1) }
  @entries.push(Entry { line, last_line: line, name, wording, section })

  if namesake is some(at) { fail refusal("Question {at + 1} is already named “{name}”.") }
  if name.lower_ascii() is "and" | "or" | "not" {
    fail refusal("Conditions use the word “{name}”, so choose another name.")
  }

  if wording.is_empty() { fail refusal("Type the question after “{name}:”.") }
  if has_boxes(wording) {
    fail refusal("Digit boxes can’t go in a question’s wording. Put them on the next line.")
  }
}

fn Draft.add_condition(edit self, take ask_if: AskIf) {
  one_only = "There’s already an “ask if” here. Join the two with “and” or “or”."
  if @is_under_heading() {
    edit section = @sections[@sections.size - 1]
    section.last_line = ask_if.line
    if section.ask_if is not none { fail refusal(one_only) }
    section.ask_if = ask_if
  } else {
    edit entry = @entries[@extend_question(ask_if.line)]
    if entry.ask_if is not none { fail refusal(one_only) }
    entry.ask_if = ask_if
  }
}

fn Draft.add_write_in(edit self, line: Size, label: Str) {
  at = @extend_question(line)
  if not @entries[at].has_answer() and lone_boxes(label) is some(count) and count <= max_boxes {
    @entries[at].boxes = Boxes { line, label, range: Span { low: 0, high: 10.pow(count) - 1 } }
  } else {
    @add_answer(blank_answer(line, label))
  }
}

fn Draft.add_allow(edit self, line: Size, text: Str) {
  edit entry = @entries[@extend_question(line)]
  if edit entry.boxes is some(boxes) {
    boxes.allow_line = line
    boxes.range = read_range(text, boxes.range.high)
  }
}

fn read_range(text: Str, most: Int) -> Span {
  [some(low), some(high)] = text.replace("–", "-")
      .split('-')
      .list()
      .map(end => end.trim().bytes.parse_digits(10))
    else fail refusal("Give the lowest and highest numbers, as in “allow 1-{most}”.")
  if high < low {
    fail refusal("Put the lower number first, as in “allow {high}-{low}”.")
  }

  if high > most {
    fail refusal("{high} doesn’t fit the boxes, which hold up to {most}.")
  }

  Span { low, high }
}

fn Draft.add_answer(edit self, take answer: Answer) {
  edit entry = @entries[@extend_question(answer.line)]
  if entry.is_written_in() or (answer.code == written_in and entry.has_answer()) {
    fail refusal("When a question has several answers, each needs a code, as in “96 Other: ___”.")
  }

  if entry.answers.any(other => other.code == answer.code) {
    fail refusal("“{entry.name}” already has an answer with the code {answer.code}.")
  }

  if entry.boxes is some(boxes) and answer.code <= boxes.range.high {
    // The range isn't known until a refused "allow" is mended, so the code isn't blamed as well.
    if @problems.any(problem => problem.line == boxes.allow_line) { return }
    fail code_too_low(answer, boxes.range)
  }

  entry.answers.push(answer)
}

fn code_too_low(answer: Answer, range: Span) -> Refusal {
  rule = "A code has to be above all the numbers, which here are {range.low} to {range.high}."
  if answer.code <= range.low { return refusal("{rule} Use a code above {range.high}.") }
  refusal(
    "{rule} Use a code above {range.high}, or narrow them with a line such as “allow {range.low}-{answer.code - 1}” just under the boxes."
  )
}

// Whether the question that's being read has had nothing since a number's boxes.
fn Draft.is_under_boxes(self) -> Bool {
  @entries.last() is some(entry) and entry.boxes?.line == entry.last_line
}

// Whether the latest heading has no question yet.
fn Draft.is_under_heading(self) -> Bool { @sections.last()?.start == @entries.size }

// Whether the question that's being read has an answer yet.
fn Draft.is_after_answer(self) -> Bool {
  not @is_under_heading() and @entries.last() is some(entry) and entry.has_answer()
}

// Makes a line part of the question that's being read, and returns that question's position.
fn Draft.extend_question(edit self, line: Size) -> Size {
  if @entries.is_empty() or @is_under_heading() {
    fail refusal("This belongs under a question, such as “age: How old are you?”.")
  }

  at = @entries.size - 1
  @entries[at].last_line = line
  at
}
