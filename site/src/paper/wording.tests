import ../text/ask_if { read_condition }

const numbers = "age: Age?\n[__]\nallow 12-95\n97\n98 Unsure\n99\nnets: Nets?\n[__]"

fn words_for(ask_if: Str) -> List<Text> {
  typed = Draft("a: A?\n1 Yes\n2 No\nb: B?\n01 Tap\n02 Well\n03\n04\n96 Other ___\n{numbers}")
  offered = typed.entries.map(entry => entry.offered())
  clauses(typed, read_condition(ask_if, typed, offered, 4))
    .map(clause => "{"-".repeat(clause.depth)}{clause.text}")
}

expect words_for("b = 1, 2, 96")
  == ["Code 01 (Tap), 02 (Well) or 96 (Other) is circled at question 2."]

expect words_for("a != 1") == ["Code 2 (No) is circled at question 1."]
expect words_for("b != 1") == ["A code other than 01 (Tap) is circled at question 2."]
expect words_for("not b != 1") == ["No code other than 01 (Tap) is circled at question 2."]
expect words_for("not a = 1") == ["Code 1 (Yes) is not circled at question 1."]
expect words_for("not b = 3, 4") == ["None of the codes 03 or 04 is circled at question 2."]

expect words_for("a asked and not (b asked and a = 2) and b = 3") == [
  "All of these:",
  "-Question 1 was asked.",
  "-At least one of these:",
  "--Question 2 was skipped.",
  "--Code 2 (No) is not circled at question 1.",
  "-Code 03 is circled at question 2.",
]

test words_for {
  "age = 15-30, 31-49" => ["The number written at question 3 is 15 to 49."]
  "not age = 15-49"    => ["No number from 15 to 49 is written at question 3."]
  "age > 17"           => ["The number written at question 3 is 18 to 95."]
  "nets != 0"          => ["The number written at question 4 is 1 or more."]
  "not nets > 0"       => ["No number of 1 or more is written at question 4."]
  "nets > 98"          => ["The number written at question 4 is 99."]
  "not nets < 1"       => ["The number 0 is not written at question 4."]
  "age >= 12"          => ["A number is written at question 3."]
  "not age != 97-99"   => ["No number is written at question 3."]
  "age = 97-99"        => ["Code 97, 98 (Unsure) or 99 is circled at question 3."]
  "not nets >= 0"      => ["Question 4 was skipped."]
}

expect words_for("age != 15-49, 97, 99") == [
  "At least one of these:",
  "-The number written at question 3 is 12 to 14.",
  "-The number written at question 3 is 50 to 95.",
  "-Code 98 (Unsure) is circled at question 3.",
]

expect words_for("a = 1 and not age = 15-49, 98") == [
  "All of these:",
  "-Code 1 (Yes) is circled at question 1.",
  "-No number from 15 to 49 is written at question 3.",
  "-Code 98 (Unsure) is not circled at question 3.",
]
