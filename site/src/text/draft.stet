// The author's text as a cover, sections and questions. Lines are counted from 0.
import ./line { Line, read_line }
import ../paper/blanks { has_boxes, lone_boxes }
import ../rules/condition { Code, Value }
import ../rules/span { Span }
import ../rules/survey { Question }

part gathering

// What's recorded for an answer that's written in, unless it's a number. No code can be typed so.
pub const written_in: Value = -1

pub data Problem { line: Size, message: Text }

// The words that follow "ask if".
pub data AskIf { line: Size, text: Text }

// An answer to circle. `digits` is its code as it was typed, so that "01" prints as "01".
pub data Answer { line: Size, code: Code, digits: Text, label: Text, is_ending: Bool = false }

// Where a number is written. `label` is the whole line, and `range` is what may be written there.
pub data Boxes { line: Size, label: Text, range: Span, allow_line: Size? = none }

// Where any other answer is written. `label` is the whole line.
pub data WriteIn { line: Size, label: Text }

// A question has a `write_in`, or else boxes, coded answers or both.
// `stray_line` is the first note or answer that a blank line cuts off from the question.
pub data Entry {
  line: Size,
  last_line: Size,
  name: Text,
  wording: Text,
  section: Size?,
  ask_if: AskIf? = none,
  notes: List<Text> = [],
  boxes: Boxes? = none,
  answers: List<Answer> = [],
  write_in: WriteIn? = none,
  stray_line: Size? = none,
}

// `start` is the number of questions above the heading.
pub data Section { line: Size, last_line: Size, title: Text, start: Size, ask_if: AskIf? = none }

pub type Draft {
  pub readonly title: Text? = none,
  pub readonly cover: List<Text> = [],
  pub readonly sections: List<Section> = [],
  pub readonly entries: List<Entry> = [],
  pub readonly problems: List<Problem> = [],
}
  // A question's section is one that begins above it.
  claim every at, entry in @entries {
    if entry.section is some(section) {
      section < @sections.size and @sections[section].start <= at
    }
  }
  claim every section in @sections { section.start <= @entries.size }
  claim every entry in @entries { entry.has_distinct_codes() }

// Why a line can't be accepted, in words for its author.
pub data Refusal { message: Text }

pub fn refusal(message: Str) -> Refusal { Refusal { message } }

pub fn Draft.new(text: Str) -> Draft {
  claim every entry in result.entries { entry.has_answer() }

  var gatherer = Gatherer {}
  for number, typed in text.split('\n').list() { gatherer.take_in(number, read_line(typed)) }

  var draft = take gatherer.draft
  for edit entry in draft.entries {
    if not entry.has_answer() { entry.write_in = WriteIn { line: entry.line, label: "___" } }
  }

  draft
}

pub fn Draft.find(self, name: Str) -> Size? {
  @entries.find_where(entry => entry.name.equals_no_case_ascii(name))
}

pub fn Entry.has_answer(self) -> Bool {
  @boxes is not none or not @answers.is_empty() or @write_in is not none
}

// No code is used twice, or is also a number that could be written. A write-in stands alone.
pub spec fn Entry.has_distinct_codes(self) -> Bool {
  (every j, answer in @answers {
    (every i in 0..j { @answers[i].code != answer.code })
      and if @boxes is some(boxes) { answer.code > boxes.range.high }
  }) and if @write_in is not none { @boxes is none and @answers.is_empty() }
}

// What a question offers, without its condition.
pub fn Entry.offered(self) -> Question {
  require @has_answer()
  proved require @has_distinct_codes()

  Question { codes: @routed_codes(), range: @boxes?.range, endings: @endings() }
}

// A question that's written in is routed as if it had a single code.
pub fn Entry.routed_codes(self) -> List<Code> {
  if @write_in is none { @answers.map(answer => answer.code) } else { [written_in] }
}

pub fn Entry.endings(self) -> List<Code> {
  @answers.filter(answer => answer.is_ending).map(answer => answer.code)
}
