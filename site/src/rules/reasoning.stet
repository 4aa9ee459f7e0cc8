// Decides whether anyone could ever meet a condition. The routing asks this to learn what an answer
// settles. Someone who was asked how old their net is, for example, must have said they have one.
//
// It supposes one test at a time to be true and then false, and looks for a contradiction.
//
// `reached` keeps it to the interviews that get as far as that question. The answers above it that
// would have ended one then count as not offered, so they cost nothing however many there are.
import ./condition { Condition, Reply, Test, both, either, everyone, reply_at, nobody, opposite }
import ./span { Span, is_among, single }
import ./survey { Survey }

// The search can take exponential time, so it gives up after this many suppositions. That can cost
// a check box that wasn't needed, but it can't make a skip wrong.
const max_suppositions = 1000

// The replies that are still possible for each question about which something has been supposed.
type Facts = Map<Size, Possible>

type Possible { may_be_blank: Bool, values: List<Span> }

spec fn Possible.has(self, reply: Reply) -> Bool {
  if reply is some(value) { is_among(value, @values) } else { @may_be_blank }
}

// Whether a test has this outcome for any of the replies.
fn Possible.can_give(self, test: Test, passes: Bool) -> Bool {
  claim every reply: Reply {
    if @has(reply) and test.passes(reply) == passes { result }
  }

  (@may_be_blank and not passes) or @values.any(span => {
    test.passes(span.low) == passes
      or (span.low < span.high and not test.sift([span], passes).is_empty())
  })
}

spec fn agrees(facts: Facts, record: [Reply]) -> Bool {
  every question, possible in facts { possible.has(reply_at(record, question)) }
}

// Returns false only if no interview meets the goal.
pub fn can_happen(survey: Survey, goal: Condition, reached: Size = 0) -> Bool {
  proved require survey.covers(goal)
  claim every record: List<Reply> {
    if survey.gets_to(record, reached) and goal.holds(record) { result }
  }

  search_past_dead_ends(survey, goal, Facts(), reached)
}

// Returns false only if no interview that begins with the replies in `start` meets the goal.
pub fn can_happen_after_replies(
  survey: Survey,
  start: [Reply],
  goal: Condition,
  reached: Size,
) -> Bool {
  proved require survey.covers(goal)

  var facts = Facts()
  for at, reply in start {
    if at < reached and survey.questions[at].ends_on(reply) { return false }
    values: List<Span> = if reply is some(value) { [single(value)] } else { [] }
    facts[at] = Possible { may_be_blank: reply is none, values }
  }

  search_past_dead_ends(survey, goal, facts, reached)
}

// The search only looks at the questions that a goal leads it to, and would miss a dead end on the
// way. Those are added afterwards, so that they can't use up the budget of an easy search.
fn search_past_dead_ends(
  survey: Survey,
  goal: Condition,
  take facts: Facts,
  reached: Size,
) -> Bool {
  proved require survey.covers(goal)
  claim every record: List<Reply> {
    if survey.gets_to(record, reached) and agrees(old facts, record) and goal.holds(record) {
      result
    }
  }

  var budget = max_suppositions
  if not search(survey, goal, copy facts, edit budget, reached: reached) { return false }
  clear = avoids_dead_ends(survey, reached)
  clear is :settled(true)
    or search(survey, both(copy goal, clear), facts, edit budget, reached: reached)
}

// To get as far as `reached`, an interview has to skip each dead end above it.
fn avoids_dead_ends(survey: Survey, reached: Size) -> Condition {
  claim survey.covers(result)
  claim every record: List<Reply> {
    if survey.gets_to(record, reached) { result.holds(record) }
  }

  var clear = everyone
  for at in 0..min(reached, survey.questions.size) {
    question = survey.questions[at]
    proof survey.looks_back(at)
    if question.is_dead_end() { clear = both(opposite(copy question.ask_if), clear) }
  }

  clear
}

// Returns true only if every interview that meets `known` also meets `conclusion`.
pub fn implies(survey: Survey, known: Condition, conclusion: Condition, reached: Size = 0) -> Bool {
  proved require survey.covers(known) and survey.covers(conclusion)
  claim every record: List<Reply> {
    if result and survey.gets_to(record, reached) and known.holds(record) {
      conclusion.holds(record)
    }
  }

  not can_happen(survey, both(opposite(conclusion), known), reached: reached)
}

// The same, for conditions that share most of their parts. A shared part needs no search, however
// tangled it is.
pub fn implies_each_part(survey: Survey, known: Condition, conclusion: Condition) -> Bool {
  proved require survey.covers(known) and survey.covers(conclusion)
  claim every record: List<Reply> {
    if result and survey.is_interview(record) and known.holds(record) { conclusion.holds(record) }
  }

  if demands(known, true, conclusion, true) { return true }
  :both(left, right) = conclusion else return implies(survey, known, conclusion)
  implies_each_part(survey, known, left) and implies_each_part(survey, known, right)
}

fn search(
  survey: Survey,
  goal: Condition,
  take facts: Facts,
  edit budget: Int,
  reached: Size = 0,
) -> Bool {
  proved require survey.covers(goal)
  decreases max(budget, 0)
  claim budget <= old budget
  claim every record: List<Reply> {
    if survey.gets_to(record, reached) and agrees(old facts, record) and goal.holds(record) {
      result
    }
  }

  rest = still_open(goal, facts)
  latest = latest_test(rest) else return rest is not :settled(false)
  if budget <= 0 { return true }
  budget -= 1

  if forced_outcome(rest, true) is some((test, passes)) {
    consequence = suppose(survey, edit facts, test, passes, reached)
    return search(survey, both(consequence, rest), facts, edit budget, reached: reached)
  }

  if rules_out(rest, rest, true) { return false }

  var passing = copy facts
  if_passed = suppose(survey, edit passing, latest, true, reached)
  if search(survey, both(if_passed, copy rest), passing, edit budget, reached: reached) {
    return true
  }

  if_failed = suppose(survey, edit facts, latest, false, reached)
  search(survey, both(if_failed, rest), facts, edit budget, reached: reached)
}

// Finds a test that has to pass, or has to fail, if the goal is to come out as wanted. Supposing
// those first keeps the search from branching.
fn forced_outcome(goal: Condition, wanted: Bool) -> (Test, Bool)? {
  claim every at: Size {
    if result is some((test, _)) and goal.is_before(at) { test.question < at }
  }

  claim every record: List<Reply> {
    if result is some((test, passes)) and goal.holds(record) == wanted {
      test.passes(reply_at(record, test.question)) == passes
    }
  }

  match goal {
    :answer(test) => (test, wanted)
    :opposite(inner) => forced_outcome(inner, not wanted)
    :both(left, right) if wanted => forced_outcome(left, true) else forced_outcome(right, true)
    :either(left, right) if not wanted =>
      forced_outcome(left, false) else forced_outcome(right, false)
    else => none
  }
}

// Whether the shape of `goal` keeps a part from having an outcome. The questions of a section share
// a condition, and going through a long one test by test would never show that it implies itself.
fn rules_out(goal: Condition, part: Condition, outcome: Bool) -> Bool {
  claim every record: List<Reply> {
    if result and goal.holds(record) { part.holds(record) != outcome }
  }

  demands(goal, true, part, not outcome) or match part {
    :settled(_) | :answer(_) => false
    :opposite(inner) => rules_out(goal, inner, not outcome)
    :both(left, right) | :either(left, right) if (part is :both(_, _)) == outcome =>
      rules_out(goal, left, outcome) or rules_out(goal, right, outcome)
    :both(left, right) | :either(left, right) =>
      rules_out(goal, left, outcome) and rules_out(goal, right, outcome)
  }
}

// Whether the goal has this very part, and only comes out as wanted if the part has this outcome.
fn demands(goal: Condition, wanted: Bool, part: Condition, outcome: Bool) -> Bool {
  claim every record: List<Reply> {
    if result and goal.holds(record) == wanted { part.holds(record) == outcome }
  }

  (wanted == outcome and goal.is_same_as(part)) or match goal {
    :opposite(inner) => demands(inner, not wanted, part, outcome)
    :both(left, right) | :either(left, right) if (goal is :both(_, _)) == wanted =>
      demands(left, wanted, part, outcome) or demands(right, wanted, part, outcome)
    else => false
  }
}

// The search works back up the form, so that it meets a contradiction among recent answers before
// it tries all the ways of getting to them.
fn latest_test(goal: Condition) -> Test? {
  claim every at: Size {
    if result is some(test) and goal.is_before(at) { test.question < at }
  }

  match goal {
    :settled(_) => none
    :answer(test) => test
    :opposite(inner) => latest_test(inner)
    :both(left, right) | :either(left, right) => {
      test = latest_test(left) else return latest_test(right)
      if latest_test(right) is some(other) and other.question > test.question {
        other
      } else {
        test
      }
    }
  }
}

// What's left of a condition once the tests that the facts decide have been taken out.
fn still_open(goal: Condition, facts: Facts) -> Condition {
  claim every at: Size {
    if goal.is_before(at) { result.is_before(at) }
  }

  claim every record: List<Reply> {
    if agrees(facts, record) { result.holds(record) == goal.holds(record) }
  }

  match goal {
    :settled(_) => goal
    :answer(test) => {
      possible = facts.get(test.question) else return goal
      if not possible.can_give(test, false) { return :settled(true) }
      if possible.can_give(test, true) { goal } else { :settled(false) }
    }
    :opposite(inner) => opposite(still_open(inner, facts))
    :both(left, right) => both(still_open(left, facts), still_open(right, facts))
    :either(left, right) => either(still_open(left, facts), still_open(right, facts))
  }
}

// Adds a test's outcome to the facts, and returns what follows from it. Once it's known whether a
// question was asked, it's also known whether its condition held.
fn suppose(
  survey: Survey,
  edit facts: Facts,
  test: Test,
  passes: Bool,
  reached: Size,
) -> Condition {
  proved require test.question < survey.questions.size
  claim survey.covers(result)
  claim every record: List<Reply> {
    if survey.gets_to(record, reached)
        and agrees(old facts, record)
        and test.passes(reply_at(record, test.question)) == passes {
      result.holds(record) and agrees(facts, record)
    }
  }

  at = test.question
  before = facts.get(at) else possible_replies(survey, at, reached)
  was_in_doubt = before.may_be_blank
  may_be_blank = was_in_doubt and not passes
  values = test.sift(before.values, passes)
  is_blank = values.is_empty()
  facts[at] = Possible { may_be_blank, values }

  if is_blank {
    return if may_be_blank { opposite(survey.full_condition(at, reached: reached)) } else { nobody }
  }

  if was_in_doubt and not may_be_blank {
    survey.full_condition(at, reached: reached)
  } else {
    everyone
  }
}

fn possible_replies(survey: Survey, at: Size, reached: Size) -> Possible {
  proved require at < survey.questions.size
  claim every record: List<Reply> {
    if survey.gets_to(record, reached) { result.has(record[at]) }
  }

  question = survey.questions[at]
  var values = question.values([])
  if at < reached and not question.endings.is_empty() {
    values.retain(span => not question.ends_on(span.low))
  }

  Possible { may_be_blank: true, values }
}

// Shortens a condition for an interviewer who only reads it when `known` holds.
pub fn shortened(
  survey: Survey,
  whole: Condition,
  known: Condition,
  reached: Size = 0,
) -> Condition {
  proved require survey.covers(whole) and survey.covers(known)
  claim every record: List<Reply> {
    if survey.gets_to(record, reached) and known.holds(record) {
      result.holds(record) == whole.holds(record)
    }
  }

  claim every at: Size {
    if whole.is_before(at) { result.is_before(at) }
  }

  // What isn't settled still looks at some question.
  claim result is :settled(_) or not result.is_before(0)

  if implies(survey, known, whole, reached: reached) { return :settled(true) }
  if implies(survey, known, opposite(whole), reached: reached) { return :settled(false) }

  // One side only matters when the other hasn't already decided the outcome.
  match whole {
    :settled(_) | :answer(_) => whole
    :opposite(inner) => opposite(shortened(survey, inner, known, reached: reached))
    :both(left, right) => {
      first = shortened(survey, left, both(copy right, copy known), reached: reached)
      both(first, shortened(survey, right, both(first, copy known), reached: reached))
    }
    :either(left, right) => {
      first = shortened(survey, left, both(opposite(copy right), copy known), reached: reached)
      either(first, shortened(survey, right, both(opposite(first), copy known), reached: reached))
    }
  }
}
