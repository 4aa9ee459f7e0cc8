import ./condition { answered, asked, both, either, opposite }

// Three questions with the codes 1 and 2, of which the second has the condition.
fn with_second_asked_if(ask_if: Condition) -> Survey? {
  plain = Question { codes: [1, 2] }
  Survey.from([plain, Question { codes: [1, 2], ask_if }, plain])
}

test "a condition may rely on the codes that an earlier question offers" {
  expect with_second_asked_if(answered(0, [1, 2])) is not none
  expect Survey.from([]) is not none
}

test "a condition on a later question, its own or a missing one is refused" {
  expect with_second_asked_if(answered(each(1, 2, 3), [1])) is none
}

test "a code that isn't offered is refused, even where it's only ruled out" {
  test = Test { question: 0, values: [single(1), single(3)], is_excluding: each(false, true) }
  expect with_second_asked_if(:answer(test)) is none
  expect find_flaw(test, [Question { codes: [1, 2] }], 1) == :not_offered(3)
}

test "a flaw is found deep inside a condition" {
  expect with_second_asked_if(either(asked(0), both(asked(0), opposite(asked(2))))) is none
}

fn flaw_in_ages(low: Int, high: Int) -> Flaw? {
  age = Question { codes: [96, 98], range: Span { low: 12, high: 95 } }
  find_flaw(Test { question: 0, values: [Span { low, high }] }, [age], 1)
}

test flaw_in_ages {
  12, 95 => none
  98, 98 => none
  11, 20 => :not_offered(11)
  20, 97 => :not_offered(97)
  95, 96 => :runs_into_code(96)
}
