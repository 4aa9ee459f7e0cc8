// Compares who is asked by two surveys that have the same questions in different orders. For each
// question in `after`, `origins` has its position in `before`.
import ./condition { Condition, Mark, Test, mark_at }
import ./reasoning { implies_each_part }
import ./survey { Survey }

// Only `same_people` is certain. The others may just mean that it's too tangled to tell.
pub type Reach = same_people | more_people | loses_people

// Tells of the first question whose people may differ.
pub fn compare_reach(before: Survey, after: Survey, origins: [Size]) -> Reach {
  proved require origins.size == after.questions.size
  proved require every origin in origins { origin < before.questions.size }
  claim if result == :same_people { ask_the_same_people(before, after, origins) }

  for at, origin in origins {
    invariant every first: List<Mark> {
      every second: List<Mark> {
        if are_of_one_person(before, first, after, second, origins) {
          every i in 0..at { mark_at(second, i) == mark_at(first, origins[i]) }
        }
      }
    }

    proof before.looks_back(origin)
    was = before.questions[origin].ask_if
    now = renumbered(after.questions[at].ask_if, origins[..at])
    if not implies_each_part(before, was, now) { return :loses_people }
    if not implies_each_part(before, now, was) { return :more_people }
  }

  :same_people
}

fn renumbered(condition: Condition, origins: [Size]) -> Condition {
  proved require condition.is_before(origins.size)
  claim every end: Size {
    if every origin in origins { origin < end } { result.is_before(end) }
  }

  claim every first: List<Mark> {
    every second: List<Mark> {
      if every at, origin in origins { mark_at(second, at) == mark_at(first, origin) } {
        result.holds(first) == condition.holds(second)
      }
    }
  }

  match condition {
    :settled(_) => condition
    :answer(test) => :answer(Test { ..test, question: origins[test.question] })
    :opposite(inner) => :opposite(renumbered(inner, origins))
    :both(left, right) => :both(renumbered(left, origins), renumbered(right, origins))
    :either(left, right) => :either(renumbered(left, origins), renumbered(right, origins))
  }
}

// Whoever is interviewed with both, each question is put to them both times or neither time.
pub spec fn ask_the_same_people(before: Survey, after: Survey, origins: [Size]) -> Bool {
  every first: List<Mark> {
    every second: List<Mark> {
      if are_of_one_person(before, first, after, second, origins) {
        every at, origin in origins { mark_at(second, at) == mark_at(first, origin) }
      }
    }
  }
}

// Whether two whole interviews have the same answer to any question that's asked in both.
spec fn are_of_one_person(
  before: Survey,
  first: [Mark],
  after: Survey,
  second: [Mark],
  origins: [Size],
) -> Bool {
  before.is_interview(first) and after.is_interview(second) and every at, origin in origins {
    if mark_at(second, at) is some(one) and mark_at(first, origin) is some(other) { one == other }
  }
}
