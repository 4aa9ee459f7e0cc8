// Who should be asked a question, as a condition on what has been recorded so far.
import ./span { Span, is_among, single }

// The number that an interviewer circles.
pub type Code = Int

// A code that's circled, or a number that's written. A question's codes are above all its numbers.
pub type Value = Int

// What's said to one question. It's none if the question wasn't asked. An interview's *record* is a
// list of these, with one for each question in order.
pub type Reply = Value?

pub fn reply_at(record: [Reply], question: Size) -> Reply {
  if question < record.size { record[question] } else { none }
}

// Says that a question was answered with one of the values or, if `is_excluding`, with any other.
// A question that wasn't asked passes no test.
pub data Test { question: Size, values: List<Span>, is_excluding: Bool = false }

pub fn Test.passes(self, reply: Reply) -> Bool {
  reply is some(value) and is_among(value, @values) != @is_excluding
}

// The values for which a test has this outcome.
pub fn Test.sift(self, values: [Span], passes: Bool) -> List<Span> {
  claim every value: Value {
    is_among(value, result) == (is_among(value, values) and @passes(value) == passes)
  }

  var kept = List<Span>()
  for span in values {
    if span.low < span.high {
      kept.append(span.cut_by(@values).filter(piece => @passes(piece.low) == passes))
    } else if @passes(span.low) == passes {
      kept.push(span)
    }
  }

  kept
}

pub type Condition =
  | settled(Bool)
  | answer(Test)
  | opposite(Condition)
  | both(Condition, Condition)
  | either(Condition, Condition)

pub const everyone: Condition = :settled(true)
pub const nobody: Condition = :settled(false)

// This is what a condition means. All that's proved about a form is in terms of it.
pub fn Condition.holds(self, record: [Reply]) -> Bool {
  match self {
    :settled(is_true) => is_true
    :answer(test) => test.passes(reply_at(record, test.question))
    :opposite(inner) => not inner.holds(record)
    :both(left, right) => left.holds(record) and right.holds(record)
    :either(left, right) => left.holds(record) or right.holds(record)
  }
}

// Whether a condition only looks at questions before the one at `at`.
pub spec fn Condition.is_before(self, at: Size) -> Bool {
  match self {
    :settled(_) => true
    :answer(test) => test.question < at
    :opposite(inner) => inner.is_before(at)
    :both(left, right) | :either(left, right) => left.is_before(at) and right.is_before(at)
  }
}

// Used in place of `==`, so that the claims never to panic needn't excuse every deep comparison.
pub fn Condition.is_same_as(self, other: Condition) -> Bool {
  claim result == (self == other)

  match self {
    :settled(is_true) => other is :settled(theirs) and is_true == theirs
    :answer(test) => other is :answer(theirs) and test == theirs
    :opposite(inner) => other is :opposite(theirs) and inner.is_same_as(theirs)
    :both(left, right) =>
      other is :both(first, second) and left.is_same_as(first) and right.is_same_as(second)
    :either(left, right) =>
      other is :either(first, second) and left.is_same_as(first) and right.is_same_as(second)
  }
}

// The values of one question that a condition singles out.
pub fn Condition.values_tested(self, question: Size) -> List<Span> {
  match self {
    :answer(test) if test.question == question => test.values
    :settled(_) | :answer(_) => []
    :opposite(inner) => inner.values_tested(question)
    :both(left, right) | :either(left, right) =>
      left.values_tested(question) + right.values_tested(question)
  }
}

pub fn answered(question: Size, values: [Value]) -> Condition {
  answered_within(question, values.map(single))
}

pub fn answered_within(question: Size, take values: List<Span>) -> Condition {
  :answer(Test { question, values })
}

pub fn asked(question: Size) -> Condition {
  :answer(Test { question, values: [], is_excluding: true })
}

// The last test comes first, so that two of these that differ are told apart at once.
pub fn none_of(tests: [Test]) -> Condition {
  claim every record: List<Reply> {
    result.holds(record) == not any test in tests { test.passes(reply_at(record, test.question)) }
  }

  claim every at: Size {
    if every test in tests { test.question < at } { result.is_before(at) }
  }

  var whole = everyone
  for test in tests { whole = both(:opposite(:answer(test)), whole) }

  whole
}

// The next three build a condition, and leave out any part of it that's settled.

pub fn opposite(take inner: Condition) -> Condition {
  claim every record: List<Reply> { result.holds(record) == not inner.holds(record) }
  claim every at: Size { result.is_before(at) == inner.is_before(at) }

  match inner {
    :settled(is_true) => :settled(not is_true)
    :opposite(original) => original
    else => :opposite(inner)
  }
}

pub fn both(take left: Condition, take right: Condition) -> Condition {
  claim every record: List<Reply> {
    result.holds(record) == (left.holds(record) and right.holds(record))
  }

  claim every at: Size {
    if left.is_before(at) and right.is_before(at) { result.is_before(at) }
  }

  if left is :settled(is_true) {
    return if is_true { right } else { nobody }
  }

  if right is :settled(is_true) {
    return if is_true { left } else { nobody }
  }

  :both(left, right)
}

pub fn either(take left: Condition, take right: Condition) -> Condition {
  claim every record: List<Reply> {
    result.holds(record) == (left.holds(record) or right.holds(record))
  }

  claim every at: Size {
    if left.is_before(at) and right.is_before(at) { result.is_before(at) }
  }

  if left is :settled(is_true) {
    return if is_true { everyone } else { right }
  }

  if right is :settled(is_true) {
    return if is_true { everyone } else { left }
  }

  :either(left, right)
}
