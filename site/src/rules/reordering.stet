// Compares who is asked by two surveys that have the same questions in different orders. For each
// question in `after`, `origins` has its position in `before`.
import ./condition { Condition, Reply, Test, both, reply_at, none_of }
import ./reasoning { implies_each_part }
import ./survey { Survey }

// Only `same_people` is certain. The others may just mean that it's too tangled to tell.
pub type Effect = same_people | more_people | loses_people

// A question has passed one that can end the interview, and that may change who is asked it. Both
// are given by their positions in `before`.
pub data Crossing { question: Size, ending: Size, harm: Harm }

pub type Harm =
  | cut_off      // The question has come to be below the ending.
  | let_through  // It's no longer below it.

// Tells of the first question whose people may differ, and fails if an ending is the cause.
pub fn effect_of_reordering(before: Survey, after: Survey, origins: [Size]) -> Effect
    fails Crossing {
  proved require origins.size == after.questions.size
  proved require every origin in origins { origin < before.questions.size }
  claim if succeeds and result == :same_people { ask_the_same_people(before, after, origins) }

  for at, origin in origins {
    invariant every first: List<Reply> {
      every second: List<Reply> {
        if are_of_one_person(before, first, after, second, origins) {
          every i in 0..at { reply_at(second, i) == reply_at(first, origins[i]) }
        }
      }
    }

    proof before.looks_back(origin)
    old_rule = before.questions[origin].ask_if
    new_rule = renumbered(after.questions[at].ask_if, origins[..at])
    old_endings = before.endings(0, origin)
    new_endings =
      after.endings(0, at).map(test => Test { ..test, question: origins[test.question] })
    was = both(copy old_rule, none_of(old_endings))
    now = both(copy new_rule, none_of(new_endings))

    if not implies_each_part(before, was, new_rule) { return :loses_people }
    if ending_met(before, was, new_endings) is some(ending) {
      fail Crossing { question: origin, ending, harm: :cut_off }
    }

    if not implies_each_part(before, now, old_rule) { return :more_people }
    if ending_met(before, now, old_endings) is some(ending) {
      fail Crossing { question: origin, ending, harm: :let_through }
    }
  }

  :same_people
}

// Finds a question at which someone who meets `known` may have ended the interview.
fn ending_met(survey: Survey, known: Condition, endings: [Test]) -> Size? {
  proved require survey.covers(known)
  proved require every test in endings { test.question < survey.questions.size }
  claim every record: List<Reply> {
    if result is none and survey.is_interview(record) and known.holds(record) {
      every test in endings { not test.passes(reply_at(record, test.question)) }
    }
  }

  if implies_each_part(survey, known, none_of(endings)) { return none }
  endings.first_where(
    test => not implies_each_part(survey, known, :opposite(:answer(test)))
  )?.question
}

fn renumbered(condition: Condition, origins: [Size]) -> Condition {
  proved require condition.is_before(origins.size)
  claim every end: Size {
    if every origin in origins { origin < end } { result.is_before(end) }
  }

  claim every first: List<Reply> {
    every second: List<Reply> {
      if every at, origin in origins { reply_at(second, at) == reply_at(first, origin) } {
        result.holds(first) == condition.holds(second)
      }
    }
  }

  match condition {
    :settled(_) => condition
    :answer(test) => :answer(Test { ..test, question: origins[test.question] })
    :opposite(inner) => :opposite(renumbered(inner, origins))
    :both(left, right) => :both(renumbered(left, origins), renumbered(right, origins))
    :either(left, right) => :either(renumbered(left, origins), renumbered(right, origins))
  }
}

// Whoever is interviewed with both, each question is put to them both times or neither time.
pub spec fn ask_the_same_people(before: Survey, after: Survey, origins: [Size]) -> Bool {
  every first: List<Reply> {
    every second: List<Reply> {
      if are_of_one_person(before, first, after, second, origins) {
        every at, origin in origins { reply_at(second, at) == reply_at(first, origin) }
      }
    }
  }
}

// Whether two whole interviews have the same answer to any question that's asked in both.
spec fn are_of_one_person(
  before: Survey,
  first: [Reply],
  after: Survey,
  second: [Reply],
  origins: [Size],
) -> Bool {
  before.is_interview(first) and after.is_interview(second) and every at, origin in origins {
    if reply_at(second, at) is some(one) and reply_at(first, origin) is some(other) { one == other }
  }
}
