test "a question that wasn't asked has neither that answer nor another" {
  other_than_one: Condition = :answer(Test { question: 0, values: [single(1)], is_excluding: true })
  expect other_than_one.holds([2]) and not other_than_one.holds([1])
  expect not other_than_one.holds([none])
  expect not answered(0, [1]).holds([none])
  expect opposite(answered(0, [1])).holds([none])
}

test "both needs each side, and either needs one" {
  (first, second) = (each(1, 2), each(1, 2))
  (left, right) = (answered(0, [1]), answered(1, [1]))
  expect both(left, right).holds([first, second]) == (first + second == 2)
  expect either(left, right).holds([first, second]) == (first + second < 4)
}
