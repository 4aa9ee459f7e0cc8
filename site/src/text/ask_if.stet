// Reads the words after "ask if", such as `nets = 1 and (source != 1, 3-5 or age > 17)`.
import ./draft { Draft, Entry, Refusal, refusal }
import ./line { is_name_letter }
import ../rules/condition { Condition, Test, Value }
import ../rules/span { Span, single }
import ../rules/survey { Question, Sign, are_all_allowed, find_flaw }

// No interviewer could work through more, and the limit keeps the reasoning about it shallow.
const max_tests = 50

// `at` is the position of the first question that the condition is for.
type Reader {
  draft: read Draft,
  questions: [Question],
  at: Size,
  words: List<Text>,
  next: Size = 0,
  tests: Int = 0,
}
  claim @questions.size == @draft.entries.size and @next <= @words.size

// Whether this is the same reader, no further back in its words.
spec fn Reader.follows(self, earlier: Reader) -> Bool {
  @questions == earlier.questions
    and @at == earlier.at
    and @words == earlier.words
    and @next >= earlier.next
}

// Every condition has a test, so the first question can have none.
spec fn Reader.allows(self, condition: Condition) -> Bool {
  @at > 0 and are_all_allowed(condition, @questions, @at)
}

pub fn read_condition(text: Str, draft: Draft, questions: [Question], at: Size) -> Condition
    fails Refusal {
  proved require questions.size == draft.entries.size
  claim if succeeds { at > 0 and are_all_allowed(result, questions, at) }

  var reader = Reader { draft, questions, at, words: split_words(text) }
  whole = reader.any_of() catch TooDeep(_) { fail refusal("This condition is nested too deeply.") }
  if reader.next < reader.words.size { fail reader.expected("“and” or “or”") }
  whole
}

// The questions that a condition names. One may be named "asked", so each is told by its next word.
pub fn names_in(text: Str) -> List<Text> {
  words = split_words(text)
  var names = List<Text>()
  for at in 1..words.size {
    if words[at].lower_ascii() is "=" | "≠" | "<" | "≤" | ">" | "≥" | "asked" | "skipped" {
      names.push(words[at - 1])
    }
  }

  names
}

// The words for a condition that needs both of these.
pub fn joined(first: Str, second: Str) -> Text { "{bracketed(first)} and {bracketed(second)}" }

// Brackets are only needed if there's an "or" outside any that it has.
fn bracketed(text: Str) -> Text {
  var depth = 0
  for word in split_words(text) {
    if word == "(" { depth += 1 }
    if word == ")" { depth -= 1 }
    if depth == 0 and word.equals_no_case_ascii("or") { return "({text})" }
  }

  text
}

// A word is a name, a number or one sign. A comma keeps a space after it, to tell 5, 0 from 5,000.
fn split_words(text: Str) -> List<Text> {
  signed = text
    .replace("!=", "≠")
    .replace("<>", "≠")
    .replace("==", "=")
    .replace("<=", "≤")
    .replace(">=", "≥")
  var words = List<Text>()
  for at, part in signed.split(',').list() {
    if at > 0 {
      words.push(if part.bytes.first()?.is_space() == true { ", " } else { "," })
    }

    var spaced = ""
    for letter in part.chars {
      spaced.add(if is_name_letter(letter) { "{letter}" } else { " {letter} " })
    }

    for word in spaced.words() { words.push(word) }
  }

  words
}

fn Reader.any_of(edit self) -> Condition {
  claim @follows(old self) and if succeeds { @allows(result) }

  var whole = @all_of()
  while @accept("or") {
    decreases @words.size - @next

    whole = :either(whole, @all_of())
  }

  whole
}

fn Reader.all_of(edit self) -> Condition {
  claim @follows(old self) and if succeeds { @allows(result) }

  var whole = @term()
  while @accept("and") {
    decreases @words.size - @next

    whole = :both(whole, @term())
  }

  whole
}

fn Reader.term(edit self) -> Condition {
  max_depth 30
  claim @follows(old self) and if succeeds { @allows(result) }

  if @accept("not") { return :opposite(@term()) }
  if not @accept("(") { return @comparison() }
  inner = @any_of()
  if not @accept(")") { fail @expected("a closing bracket") }
  inner
}

fn Reader.comparison(edit self) -> Condition {
  claim @follows(old self) and if succeeds { @allows(result) }

  if @tests >= max_tests {
    fail refusal("A condition can have at most {max_tests} parts.")
  }

  @tests += 1
  question = @question_name()
  any_answer = @allowed(Test { question, values: [], is_excluding: true })
  if @accept("asked") { return any_answer }
  if @accept("skipped") { return :opposite(any_answer) }
  if read_sign(@peek()) is some(sign) {
    @next += 1
    values = @compared_numbers(question, sign)
    return @allowed(Test { question, values })
  }

  is_excluding = @accept("≠")
  if not is_excluding and not @accept("=") {
    signs = if @is_number(question) { "=, !=, <, <=, >, >=" } else { "=, !=" }
    fail @expected("{signs}, “asked” or “skipped”")
  }

  values = @listed_values(question)
  @allowed(Test { question, values, is_excluding })
}

fn Reader.question_name(edit self) -> Size {
  name = Text(@peek())
  if not name.chars.any(is_name_letter) { fail @expected("the name of a question") }
  @next += 1
  @draft.find(name) else fail refusal("No question is named “{name}”.")
}

table read_sign(word: Str) -> Sign? {
  "<"  => :below
  "≤"  => :at_most
  ">"  => :above
  "≥"  => :at_least
  else => none
}

// Reads the number after a sign, and returns the numbers that the comparison is true of.
fn Reader.compared_numbers(edit self, question: Size, sign: Sign) -> List<Span> {
  require question < @questions.size
  claim @follows(old self)

  entry = @draft.entries[question]
  range = @questions[question].range else fail refusal(
    "“{entry.name}” can’t be compared, since it isn’t a number in one group of up to nine boxes."
  )

  limit = @value(question)
  if @questions[question].codes.has(limit) {
    fail not_a_number(entry, limit, "be used in a comparison")
  }

  if not range.has(limit) { fail not_offered(entry, limit) }
  if @peek() is ", " | "-" | "–" {
    fail refusal("Compare with one number. A list needs = or !=.")
  }

  @questions[question].numbers_that_are(sign, limit)
}

// Reads a list such as "1, 3-5 or 9".
fn Reader.listed_values(edit self, question: Size) -> List<Span> {
  require question < @questions.size
  claim @follows(old self)

  var values = List<Span>()
  loop {
    decreases @words.size - @next

    first = @value(question)
    if @accept("-") or @accept("–") {
      last = @value(question)
      values.append(values_between(@questions[question], first, last))
    } else {
      values.push(single(first))
    }

    has_more =
      @accept(", ") or @accept(",") or (@peek(ahead: 1).to_int() is not none and @accept("or"))
    if not has_more { return values }
  }
}

// A range of codes has its two ends, and whatever is offered between them.
fn values_between(question: Question, first: Value, last: Value) -> List<Span> {
  is_of_numbers = question.has_number(first)
  if last <= first {
    kind = if is_of_numbers { "number" } else { "code" }
    fail refusal("Write a range with its lower {kind} first, as in 1-3.")
  }

  if is_of_numbers { return [Span { low: first, high: last }] }
  ([first] + question.codes.filter(code => first < code < last) + [last]).map(single)
}

fn Reader.value(edit self, question: Size) -> Value {
  require question < @questions.size

  is_number = @is_number(question)
  value =
    @peek().to_int() else fail @expected(if is_number { "a number" } else { "an answer’s code" })
  @next += 1
  if is_number and @peek() == "." { fail refusal("A condition can only use whole numbers.") }
  if is_number and @peek() == "," {
    fail refusal(
      "Write a number with no commas, as in 5000. In a list, put a space after each comma."
    )
  }

  value
}

fn Reader.is_number(self, question: Size) -> Bool { @questions[question].range is not none }

// The survey's own rule decides whether a test is refused. This only puts its reason into words.
fn Reader.allowed(self, take test: Test) -> Condition {
  entry = @draft.entries[test.question]
  match find_flaw(test, @questions, @at) {
    none => :answer(test)
    some(:not_earlier) => fail refusal(
      "“{entry.name}” is question {test.question + 1}, which hasn’t been answered yet. A condition can only rely on an earlier question."
    )
    some(:not_offered(value)) => fail not_offered(entry, value)
    some(:runs_into_code(code)) => fail not_a_number(entry, code, "end a range of numbers")
  }
}

fn not_offered(entry: Entry, value: Value) -> Refusal {
  lack = if entry.boxes is none { "doesn’t offer the code" } else { "can’t be" }
  refusal("“{entry.name}” {lack} {value}. {describe_values(entry)}")
}

fn not_a_number(entry: Entry, code: Value, use: Str) -> Refusal {
  refusal("{code} is a code of “{entry.name}”, so it can’t {use}. {describe_values(entry)}")
}

fn describe_values(entry: Entry) -> Text {
  if entry.write_in is not none { return "Its answer is written in, so it has no codes." }
  codes = entry.answers.map(answer => answer.digits).join(", ")
  boxes = entry.boxes else return "It offers {codes}."
  numbers = "It takes a number from {boxes.range.low} to {boxes.range.high}"
  if codes.is_empty() { "{numbers}." } else { "{numbers}, or a code: {codes}." }
}

// Returns an empty word past the end.
fn Reader.peek(self, ahead: Size = 0) -> Str { @words.get(@next + ahead) else "" }

fn Reader.accept(edit self, word: Str) -> Bool {
  proved require not word.is_empty()

  if not @peek().equals_no_case_ascii(word) { return false }
  @next += 1
  true
}

fn Reader.expected(self, wanted: Str) -> Refusal {
  if @peek().is_empty() {
    return refusal("This condition isn’t finished. Next comes {wanted}.")
  }

  refusal("In place of “{@peek().trim()}”, this needs {wanted}.")
}
