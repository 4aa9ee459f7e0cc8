// Gathers the author's lines into a draft, from the top down, and refuses those that are misplaced.
part of draft

const max_boxes = 9

const each_needs_a_code =
  "When a question has several answers, each needs a code, as in “96 Other: ___”."

type Gatherer {
  draft: Draft = Draft {},
  is_after_gap: Bool = false,       // There's been a blank line since the last question or heading.
  is_after_write_in: Bool = false,  // The last line that wasn't a comment had a space to write in.
}

// What's part of the question above it, even after a blank line.
type Addition = note(Text) | write_in(Text) | code(Answer)

fn Gatherer.take_in(edit self, number: Size, line: Line) {
  @add_line(number, line) catch refused {
    @draft.problems.push(Problem { line: number, message: refused.message })
  }

  if line.kind is :empty { @is_after_gap = true }
  if line.kind is :question(_, _) | :heading(_) { @is_after_gap = false }
  if line.kind is not :comment { @is_after_write_in = line.kind is :write_in(_) }
}

fn Gatherer.add_line(edit self, number: Size, line: Line) {
  if not line.has_ending or line.kind is :answer(_, _) { return @add_by_kind(number, line) }

  // The rest of the line is still added, so that no other line is blamed for its loss. Any fault
  // in it can wait until the ending is gone.
  @add_by_kind(number, line) catch _ {}
  fail refusal("Only a code can have “-> end”, as in “2 No -> end”.")
}

fn Gatherer.add_by_kind(edit self, number: Size, line: Line) {
  is_on_cover = @draft.entries.is_empty() and @draft.sections.is_empty()
  match line.kind {
    :empty | :comment => {}
    :title(title) if is_on_cover and @draft.title is none => @draft.title = title
    :title(_) => fail refusal("A form has one title, at the top. Begin a section with ## instead.")
    :heading(title) => @draft.add_section(number, title)
    :subheading =>
      fail refusal("There are no subsections. Begin a new section with ##, or remove this line.")
    :question(name, wording) => @draft.add_question(number, name, wording)
    // Its author may have meant it for the question below, and a guess could ask the wrong people.
    :ask_if(_) if @is_after_gap or @draft.is_after_answer() => fail @draft.cut_off_condition()
    :ask_if(text) => @draft.add_condition(AskIf { line: number, text })
    :allow(text) if @is_after_write_in and @draft.is_under_boxes() => @draft.add_allow(number, text)
    :allow(_) => fail refusal(
      "Put “allow” just under a number’s boxes. A number has one group of up to nine, and no other blank."
    )
    :note(text) | :write_in(text) if is_on_cover => @draft.cover.push(text)
    :note(text) => @add_to_question(number, :note(text))
    :write_in(label) => @add_to_question(number, :write_in(label))
    :answer(digits, label) => {
      code = digits.to_int() else fail refusal("That code is too long.")
      answer = Answer { line: number, code, digits, label, is_ending: line.has_ending }
      @add_to_question(number, :code(answer))
    }
    :unknown => fail refusal(
      "Begin a question with a short name, as in “age: How old are you?”, and an answer with its code, as in “1 Yes”."
    )
  }
}

fn Gatherer.add_to_question(edit self, line: Size, take addition: Addition) {
  at = @draft.extend_question(line)
  match take addition {
    :note(text) => @draft.entries[at].notes.push(text)
    :write_in(label) => @draft.add_write_in(at, line, label)
    :code(answer) => @draft.add_answer(at, answer)
  }

  edit entry = @draft.entries[at]
  if @is_after_gap and entry.stray_line is none { entry.stray_line = line }
}

fn Draft.add_section(edit self, line: Size, title: Str) {
  @sections.push(Section { line, last_line: line, title, start: @entries.size })
}

fn Draft.cut_off_condition(self) -> Refusal {
  advice = if @is_after_answer() {
    "Put “ask if” just under the question that it’s for, above any answers."
  } else {
    "Put “ask if” under its question or heading, with no blank line between."
  }

  if not @is_under_heading() and @entries.last()?.stray_line is some(line) {
    return refusal("{advice} Line {line + 1} isn’t a question such as “age: How old are you?”.")
  }

  refusal(advice)
}

// A question is kept even if it's refused, so that its answers aren't given to the one above.
fn Draft.add_question(edit self, line: Size, name: Str, wording: Str) {
  namesake = @find(name)
  section = if @sections.is_empty() { none } else { some(@sections.size - 1) }
  @entries.push(Entry { line, last_line: line, name, wording, section })

  if namesake is some(at) { fail refusal("Question {at + 1} is already named “{name}”.") }
  if name.lower_ascii() is "and" | "or" | "not" {
    fail refusal("Conditions use the word “{name}”, so choose another name.")
  }

  if wording.is_empty() { fail refusal("Type the question after “{name}:”.") }
  if has_boxes(wording) {
    fail refusal("Digit boxes can’t go in a question’s wording. Put them on the next line.")
  }
}

fn Draft.add_condition(edit self, take ask_if: AskIf) {
  one_only = "There’s already an “ask if” here. Join the two with “and” or “or”."
  if @is_under_heading() {
    edit section = @sections[@sections.size - 1]
    section.last_line = ask_if.line
    if section.ask_if is not none { fail refusal(one_only) }
    section.ask_if = ask_if
  } else {
    edit entry = @entries[@extend_question(ask_if.line)]
    if entry.ask_if is not none { fail refusal(one_only) }
    entry.ask_if = ask_if
  }
}

fn Draft.add_write_in(edit self, at: Size, line: Size, label: Str) {
  edit entry = @entries[at]
  if entry.has_answer() { fail refusal(each_needs_a_code) }
  if lone_boxes(label) is some(count) and count <= max_boxes {
    entry.boxes = Boxes { line, label, range: Span { low: 0, high: 10.pow(count) - 1 } }
  } else {
    entry.write_in = WriteIn { line, label }
  }
}

fn Draft.add_allow(edit self, line: Size, text: Str) {
  edit entry = @entries[@extend_question(line)]
  if edit entry.boxes is some(boxes) {
    boxes.allow_line = line
    boxes.range = read_range(text, boxes.range.high)
  }
}

fn read_range(text: Str, most: Int) -> Span {
  [some(low), some(high)] = text.replace("–", "-")
      .split('-')
      .list()
      .map(end => end.trim().bytes.parse_digits(10))
    else fail refusal("Give the lowest and highest numbers, as in “allow 1-{most}”.")
  if high < low {
    fail refusal("Put the lower number first, as in “allow {high}-{low}”.")
  }

  if high > most {
    fail refusal("{high} doesn’t fit the boxes, which hold up to {most}.")
  }

  Span { low, high }
}

fn Draft.add_answer(edit self, at: Size, take answer: Answer) {
  edit entry = @entries[at]
  if entry.write_in is not none { fail refusal(each_needs_a_code) }
  if entry.answers.any(other => other.code == answer.code) {
    fail refusal("“{entry.name}” already has an answer with the code {answer.code}.")
  }

  if entry.boxes is some(boxes) and answer.code <= boxes.range.high {
    // The range isn't known until a refused "allow" is mended, so the code isn't blamed as well.
    if @problems.any(problem => problem.line == boxes.allow_line) { return }
    fail code_too_low(answer, boxes.range)
  }

  entry.answers.push(answer)
}

fn code_too_low(answer: Answer, range: Span) -> Refusal {
  rule = "A code has to be above all the numbers, which here are {range.low} to {range.high}."
  if answer.code <= range.low { return refusal("{rule} Use a code above {range.high}.") }
  refusal(
    "{rule} Use a code above {range.high}, or narrow them with a line such as “allow {range.low}-{answer.code - 1}” just under the boxes."
  )
}

// Whether the question that's being read has had nothing since a number's boxes.
fn Draft.is_under_boxes(self) -> Bool {
  @entries.last() is some(entry) and entry.boxes?.line == entry.last_line
}

// Whether the latest heading has no question yet.
fn Draft.is_under_heading(self) -> Bool { @sections.last()?.start == @entries.size }

// Whether the question that's being read has an answer yet.
fn Draft.is_after_answer(self) -> Bool {
  not @is_under_heading() and @entries.last() is some(entry) and entry.has_answer()
}

// Makes a line part of the question that's being read, and returns that question's position.
fn Draft.extend_question(edit self, line: Size) -> Size {
  if @entries.is_empty() or @is_under_heading() {
    fail refusal("This belongs under a question, such as “age: How old are you?”.")
  }

  at = @entries.size - 1
  @entries[at].last_line = line
  at
}
