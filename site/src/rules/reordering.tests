import ./condition { answered, asked, both, everyone }
import ./samples { yes_or_no }

// The last question was for those who said yes to the second, and the first two have been swapped.
fn effect_of(ask_if: Condition) -> Effect {
  before = yes_or_no([everyone, everyone, answered(1, [1]), answered(1, [1])])
  after = yes_or_no([everyone, everyone, answered(0, [1]), ask_if])
  effect_of_reordering(before, after, [1, 0, 2, 3])
}

test "conditions are compared by who meets them, wherever their questions have gone" {
  expect effect_of(each(answered(0, [1]), asked(2))) == :same_people
  expect effect_of(everyone) == :more_people
  expect effect_of(both(asked(2), answered(1, [1]))) == :loses_people
}

test "a question that both gains and loses people is said to lose them" {
  expect effect_of(answered(1, [1])) == :loses_people
}
