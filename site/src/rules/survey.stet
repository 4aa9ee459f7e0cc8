// The logic of a questionnaire without its words, and the conditions that are refused.
import ./condition { Code, Condition, Reply, Test, Value, both, everyone, reply_at, none_of }
import ./span { Span, is_among, single }

// `range` has the numbers that may be written, if it's a number question. `endings` has the codes
// that end the interview.
pub data Question {
  codes: List<Code>,
  range: Span? = none,
  endings: List<Code> = [],
  ask_if: Condition = everyone,
} where are_distinct_answers(codes, range) and endings.all(code => codes.has(code))

// There's some answer to give, and no code could be taken for a number.
fn are_distinct_answers(codes: [Code], range: Span?) -> Bool {
  numbers = range else return codes.size > 0
  codes.all(code => code > numbers.high)
}

pub fn Question.has_number(self, value: Value) -> Bool {
  @range is some(range) and range.has(value)
}

pub fn Question.offers(self, value: Value) -> Bool { @has_number(value) or @codes.has(value) }

pub fn Question.ends_on(self, reply: Reply) -> Bool { reply is some(value) and @endings.has(value) }

// Whether every answer to a question ends the interview.
pub fn Question.is_dead_end(self) -> Bool {
  @range is none and @codes.all(code => @endings.has(code))
}

// All that a question offers, numbers first, with its range cut at the ends of the other spans.
pub fn Question.values(self, others: [Span]) -> List<Span> {
  claim every value: Value { is_among(value, result) == @offers(value) }
  claim @are_codes_apart(result)

  codes = @codes.map(single)
  if @range is some(range) { range.cut_by(others) + codes } else { codes }
}

// Whether no span has both a code and some other value.
pub spec fn Question.are_codes_apart(self, spans: [Span]) -> Bool {
  every span in spans {
    every code in @codes {
      if span.has(code) { span.low == span.high }
    }
  }
}

pub type Sign = below | at_most | above | at_least

pub fn Question.numbers_that_are(self, sign: Sign, limit: Int) -> List<Span> {
  require @has_number(limit)
  claim every value: Value {
    is_among(value, result)
      == (@has_number(value) and match sign {
        :below => value < limit
        :at_most => value <= limit
        :above => value > limit
        :at_least => value >= limit
      })
  }

  // "98 Don't know" is never taken for an age over 17.
  claim every code in @codes { not is_among(code, result) }

  Span { low, high } = @range else panic("it has a number")
  match sign {
    :below => if limit == low { [] } else { [Span { low, high: limit - 1 }] }
    :at_most => [Span { low, high: limit }]
    :above => if limit == high { [] } else { [Span { low: limit + 1, high }] }
    :at_least => [Span { low: limit, high }]
  }
}

// Why a test is refused.
pub type Flaw = not_earlier | not_offered(Value) | runs_into_code(Code)

// Whether the question at `at` may rely on this test. Each span is one code, or else all numbers.
pub spec fn is_allowed(test: Test, questions: [Question], at: Size) -> Bool {
  test.question < min(at, questions.size) and every span in test.values {
    question = questions[test.question]
    (span.low == span.high and question.codes.has(span.low))
      or (question.has_number(span.low) and question.has_number(span.high))
  }
}

pub spec fn are_all_allowed(condition: Condition, questions: [Question], at: Size) -> Bool {
  match condition {
    :settled(_) => true
    :answer(test) => is_allowed(test, questions, at)
    :opposite(inner) => are_all_allowed(inner, questions, at)
    :both(left, right) | :either(left, right) =>
      are_all_allowed(left, questions, at) and are_all_allowed(right, questions, at)
  }
}

pub fn find_flaw(test: Test, questions: [Question], at: Size) -> Flaw? {
  claim (result is none) == is_allowed(test, questions, at)

  if test.question >= min(at, questions.size) { return :not_earlier }
  question = questions[test.question]
  for span in test.values {
    if not question.offers(span.low) { return :not_offered(span.low) }
    if not question.offers(span.high) { return :not_offered(span.high) }
    if span.low < span.high and not question.has_number(span.high) {
      return :runs_into_code(span.high)
    }
  }

  none
}

fn is_flawless(condition: Condition, questions: [Question], at: Size) -> Bool {
  claim result == are_all_allowed(condition, questions, at)

  match condition {
    :settled(_) => true
    :answer(test) => find_flaw(test, questions, at) is none
    :opposite(inner) => is_flawless(inner, questions, at)
    :both(left, right) | :either(left, right) =>
      is_flawless(left, questions, at) and is_flawless(right, questions, at)
  }
}

// No condition relies on a later question, on its own, or on a value that isn't offered.
pub type Survey { pub readonly questions: List<Question> }
  claim every at, question in @questions { are_all_allowed(question.ask_if, @questions, at) }
  // An interviewer starts at the top, so nothing can skip the first question.
  claim opens_for_everyone(@questions)

pub fn opens_for_everyone(questions: [Question]) -> Bool {
  questions.is_empty() or questions[0].ask_if is :settled(true)
}

// Returns none if a condition is refused.
pub fn Survey.from(questions: [Question]) -> Survey? {
  spec are_allowed = every at, question in questions {
    are_all_allowed(question.ask_if, questions, at)
  }

  claim (result is not none) == (are_allowed and opens_for_everyone(questions))
  claim if result is some(survey) { survey.questions == questions }

  if not opens_for_everyone(questions) { return none }
  for at, question in questions {
    if not is_flawless(question.ask_if, questions, at) { return none }
  }

  Survey { questions }
}

// A question's values, in spans within which no condition tells one from another.
pub fn Survey.cases(self, at: Size) -> List<Span> {
  require at < @questions.size
  claim every value: Value { is_among(value, result) == @questions[at].offers(value) }
  claim @questions[at].are_codes_apart(result)

  question = @questions[at]
  if question.range is none { return question.values([]) }
  question.values(@questions[at..].flat_map(later => later.ask_if.values_tested(at)))
}

// A test for each question from `from` up to `to` that can end the interview, which passes if it
// has.
pub fn Survey.endings(self, from: Size, to: Size) -> List<Test> {
  require to <= @questions.size
  claim every test in result { test.question < to }
  claim every record: List<Reply> {
    (any test in result { test.passes(reply_at(record, test.question)) })
      == any at in from..to { @questions[at].ends_on(reply_at(record, at)) }
  }

  var tests = List<Test>()
  for at in from..to {
    codes = @questions[at].endings
    if not codes.is_empty() { tests.push(Test { question: at, values: codes.map(single) }) }
  }

  tests
}

// Who is asked the question at `at`, of those whose interview gets as far as `reached`.
pub fn Survey.full_condition(self, at: Size, reached: Size = 0) -> Condition {
  require at < @questions.size
  claim result.is_before(at) and @covers(result)
  claim every record: List<Reply> {
    if @gets_to(record, reached) { result.holds(record) == (record[at] is not none) }
  }

  proof @looks_back(at)
  if at <= reached { return @questions[at].ask_if }
  both(copy @questions[at].ask_if, none_of(@endings(reached, at)))
}

// Whether an answer above the question at `at` has ended the interview.
pub spec fn Survey.has_ended(self, record: [Reply], at: Size) -> Bool {
  any earlier, question in @questions {
    earlier < at and question.ends_on(reply_at(record, earlier))
  }
}

// This is who should be asked a question. All that's proved about a form is in terms of it.
pub spec fn Survey.asks(self, record: [Reply], at: Size) -> Bool {
  require at < @questions.size

  @questions[at].ask_if.holds(record) and not @has_ended(record, at)
}

// Whether a record is of a whole interview as the author meant it: each question that should be
// asked has one of its codes or numbers, and the others are blank.
pub spec fn Survey.is_interview(self, record: [Reply]) -> Bool {
  record.size == @questions.size and every at, question in @questions {
    match record[at] {
      some(value) => @asks(record, at) and question.offers(value)
      none => not @asks(record, at)
    }
  }
}

// Whether a record is of an interview that gets as far as a question, if only to skip it.
pub spec fn Survey.gets_to(self, record: [Reply], at: Size) -> Bool {
  @is_interview(record) and not @has_ended(record, at)
}

// Whether all the questions that a condition looks at are in the survey.
pub spec fn Survey.covers(self, condition: Condition) -> Bool {
  condition.is_before(@questions.size)
}

pub proof fn Survey.looks_back(self, at: Size) {
  require at < @questions.size
  claim @questions[at].ask_if.is_before(at)
  claim @covers(@questions[at].ask_if)

  allowed_is_before(@questions[at].ask_if, @questions, at)
}

// What's allowed is also allowed further down, whatever the questions' own conditions are.
pub proof fn stays_allowed(
  condition: Condition,
  questions: [Question],
  at: Size,
  others: [Question],
  later: Size,
) {
  require at <= later and others.size == questions.size
  require every i, question in questions {
    others[i].codes == question.codes and others[i].range == question.range
  }

  claim if are_all_allowed(condition, questions, at) { are_all_allowed(condition, others, later) }
}

proof fn allowed_is_before(condition: Condition, questions: [Question], at: Size) {
  require are_all_allowed(condition, questions, at)
  claim condition.is_before(at) and condition.is_before(questions.size)
}
