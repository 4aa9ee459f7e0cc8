// Compares who is asked by two surveys that have the same questions in different orders. For each
// question in `after`, `origins` has its position in `before`.
import ./condition { Mark, mark_at }
import ./survey { Survey }

// Whoever is interviewed with both, each question is put to them both times or neither time.
pub spec fn ask_the_same_people(before: Survey, after: Survey, origins: [Size]) -> Bool {
  every first: List<Mark> {
    every second: List<Mark> {
      if are_of_one_person(before, first, after, second, origins) {
        every at, origin in origins { mark_at(second, at) == mark_at(first, origin) }
      }
    }
  }
}

// Whether two whole interviews have the same answer to any question that's asked in both.
spec fn are_of_one_person(
  before: Survey,
  first: [Mark],
  after: Survey,
  second: [Mark],
  origins: [Size],
) -> Bool {
  before.is_interview(first) and after.is_interview(second) and every at, origin in origins {
    if mark_at(second, at) is some(code) and mark_at(first, origin) is some(other) { code == other }
  }
}
