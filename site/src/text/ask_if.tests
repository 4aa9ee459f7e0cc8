import ./author { random_plan }
import ./fixtures { accepted, ages_and_prices, refusals }
import ./plans { ask_if_line }
import ./questionnaire { read_questionnaire }
import ../rules/condition { answered, asked }

// The condition is on c, the third of four questions.
fn text_with(ask_if: Str) -> Text {
  "a: A?\n1\n2\n5\n9\nb: B?\nc: C?\nask if {ask_if}\n1\nd: D?\n1"
}

fn meaning_of(ask_if: Str) -> Condition {
  accepted(text_with(ask_if)).form.survey.questions[2].ask_if
}

fn refusal_of(ask_if: Str) -> Text {
  :refused([problem]) = read_questionnaire(text_with(ask_if)) else return "accepted"
  problem.message
}

// What a condition means.

test "codes can be listed, given as a range or ruled out" {
  expect meaning_of(each("a = 1, 2, 5", "A=1-5", "a == 1 or 02 OR 5")) == answered(0, [1, 2, 5])
  expect meaning_of("a != 9")
    == :answer(Test { question: 0, values: [single(9)], is_excluding: true })
  expect meaning_of("b skipped") == :opposite(asked(1))
}

test "not binds tighter than and, which binds tighter than or" {
  (one, two) = (answered(0, [1]), answered(0, [2]))
  expect meaning_of("a = 1 or not a = 2 and b asked")
    == :either(one, :both(:opposite(two), asked(1)))
  expect meaning_of("(a = 1 or a = 2) and b asked") == :both(:either(one, two), asked(1))
}

// Conditions that can't be read.

test "a condition that can't be read says what it needs" {
  expect refusal_of("") == "This condition isn’t finished. Next comes the name of a question."
  expect refusal_of("(a = 1") == "This condition isn’t finished. Next comes a closing bracket."
  expect refusal_of("e = 1") == "No question is named “e”."
  expect refusal_of("a = yes") == "In place of “yes”, this needs an answer’s code."
  expect refusal_of("a = 1 2") == "In place of “2”, this needs “and” or “or”."
  expect refusal_of("a = 5-1").starts_with("Write a range")
  expect refusal_of("(".repeat(5000)) == "This condition is nested too deeply."
  expect refusal_of("a = 1 and ".repeat(5000)) == "A condition can have at most 50 parts."
}

test "a word in place of a sign is refused, with the signs that suit its question" {
  text = "age: How old?\n  [__]\nnets: Any?\n  1 Yes\nhung: Hung?\n  ask if"
  expect refusals("{text} age is 5")
    == [(6, "In place of “is”, this needs =, !=, <, <=, >, >=, “asked” or “skipped”.")]
  expect refusals("{text} nets is 1")
    == [(6, "In place of “is”, this needs =, !=, “asked” or “skipped”.")]
}

test "no jumble of words makes the reader panic" (picks: List<u8>) {
  words = ["a", "b", "d", "=", "!=", "1", "5", ",", "-", "(", ")", "and", "or", "not", "asked", "é"]
  _ = refusal_of(picks.map(pick => words[pick % 16]).join(" "))
}

test "no jumble of numbers and signs makes the reader panic" (picks: List<u8>) {
  words = [
    "age", "=", "!", "<", ">", "12", "95", "98", "9223372036854775807", ",", "-", " or ", " ",
  ]
  ask_if = "age{picks.map(pick => words[pick % 13]).join("")}"
  _ = refusals(ages_and_prices.replace("age >= 18", ask_if))
}

// Conditions that rely on what they may not.

test "a condition on a later question, or on its own, is refused" {
  expect refusal_of(each("d = 1", "d skipped")).starts_with("“d” is question 4, which hasn’t")
  expect refusal_of("a = 1 or c = 1").starts_with("“c” is question 3, which hasn’t")
}

test "a code that isn't offered is refused" {
  expect refusal_of(each("a = 3", "a != 1, 3", "a = 1-3", "a = 3-5"))
    == "“a” doesn’t offer the code 3. It offers 1, 2, 5, 9."
  expect refusal_of("b = 1").ends_with("so it has no codes.")
  expect refusal_of("b = -1") == "In place of “-”, this needs an answer’s code."
}

test "wherever a test is put, it's refused just if its question isn't above or lacks its code" {
  plan = random_plan(each(0..25), 5)
  shapes = ["TEST", "not (TEST)", "FINE or FINE and TEST", "(TEST or FINE) and FINE"]
  fine = "{plan.questions()[0].name} asked"
  for at, part in plan.parts {
    bare = plan.without_ask_if(at)
    for named, question in plan.parts {
      if question.is_heading() { continue }
      for i, code in [0, 1, 2, 9, 10, 96] {
        test = "{question.name} {if (at + i) % 2 == 0 { "=" } else { "!=" }} {code}"
        ask_if = shapes[(named + i) % 4].replace("FINE", fine).replace("TEST", test)
        text = bare.with_line(at, part.opening() + 1, ask_if_line(ask_if, lead: "ASK IF ")).text()
        refused_lines = match read_questionnaire(text) {
          :accepted(_) => List<Text>()
          :refused(problems) => problems.map(problem => Text(text.lines()[problem.line]))
        }

        is_allowed = named < at and question.choices.any(choice => choice.value() == code)
        expect refused_lines == if is_allowed { [] } else { ["ASK IF {ask_if}"] }
      }
    }
  }
}

// Conditions on numbers.

const ages = "It takes a number from 12 to 95, or a code: 98."

const no_commas =
  "Write a number with no commas, as in 5000. In a list, put a space after each comma."

// Why a condition is refused at line 11, which is under `married`.
fn refusal_for_married(ask_if: Str) -> Text {
  [(11, message)] = refusals(ages_and_prices.replace("age >= 18", ask_if)) else panic("it isn't")
  message
}

test refusal_for_married {
  "age < 98"        => "98 is a code of “age”, so it can’t be used in a comparison. {ages}"
  "age = 50-98"     => "98 is a code of “age”, so it can’t end a range of numbers. {ages}"
  "age = 96"        => "“age” can’t be 96. {ages}"
  "age != 5-20"     => "“age” can’t be 5. {ages}"
  "age >= 11"       => "“age” can’t be 11. {ages}"
  "age > 17.5"      => "A condition can only use whole numbers."
  "age > 17, 20"    => "Compare with one number. A list needs = or !=."
  "age = 49-15"     => "Write a range with its lower number first, as in 1-3."
  "age = 15-49 ,98" => no_commas
  "sex > 1"         => "“sex” can’t be compared, since it isn’t a number in one group of up to nine boxes."
}

test "a number can't be compared before it's asked, with another answer, or with commas in it" {
  expect refusal_for_married("nets > 0").starts_with("“nets” is question 5, which hasn’t")
  expect refusals(ages_and_prices.replace("> 5000", each("= 5,000", "> 5,000")))
    == [(28, no_commas)]
  expect refusals(ages_and_prices.replace("5000", "nets"))
    == [(28, "In place of “nets”, this needs a number.")]
}

test "a date, a decimal or ten boxes can't be compared, though they can have been asked" {
  answer = each("[__] / [__] / [____]", "[__].[_] kg", "[__________]")
  text = ages_and_prices.replace("[__] nets", answer)
  expect refusals(text).map(it => it.0) == [24]
  expect refusals(text.replace("nets > 0", "nets asked")) == []
}
