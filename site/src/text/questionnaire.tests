import ./author {
  random_plan, with_end_comments, with_endings, with_mixed_spaces, without_other_spaces,
}
import ./fixtures { accepted, ages_and_prices, consent_and_parent, record_of }
import ./plans { TypedLine, ask_if_line }
import ../paper/blanks { pieces }
import ../rules/condition { Test, answered }
import ../rules/samples { all_interviews }
import ../rules/span { single }

// The condition is on c, the third of four questions.
fn text_with(ask_if: Str) -> Text {
  "a: A?\n1\n2\n5\n9\nb: B?\nc: C?\nask if {ask_if}\n1\nd: D?\n1"
}

fn meaning_of(ask_if: Str) -> Condition {
  accepted(text_with(ask_if)).form.survey.questions[2].ask_if
}

fn refusal_of(ask_if: Str) -> Text {
  :refused([problem]) = read_questionnaire(text_with(ask_if)) else return "accepted"
  problem.message
}

test "codes can be listed, given as a range or ruled out" {
  expect meaning_of(each("a = 1, 2, 5", "A=1-5", "a == 1 or 02 OR 5")) == answered(0, [1, 2, 5])
  expect meaning_of("a != 9")
    == :answer(Test { question: 0, values: [single(9)], is_excluding: true })
  expect meaning_of("b skipped") == :opposite(asked(1))
}

test "not binds tighter than and, which binds tighter than or" {
  (one, two) = (answered(0, [1]), answered(0, [2]))
  expect meaning_of("a = 1 or not a = 2 and b asked")
    == :either(one, :both(:opposite(two), asked(1)))
  expect meaning_of("(a = 1 or a = 2) and b asked") == :both(:either(one, two), asked(1))
}

test "a condition on a later question, or on its own, is refused" {
  expect refusal_of(each("d = 1", "d skipped")).starts_with("“d” is question 4, which hasn’t")
  expect refusal_of("a = 1 or c = 1").starts_with("“c” is question 3, which hasn’t")
}

test "a code that isn't offered is refused" {
  expect refusal_of(each("a = 3", "a != 1, 3", "a = 1-3", "a = 3-5"))
    == "“a” doesn’t offer the code 3. It offers 1, 2, 5, 9."
  expect refusal_of("b = 1").ends_with("so it has no codes.")
  expect refusal_of("b = -1") == "In place of “-”, this needs an answer’s code."
}

test "a condition that can't be read says what it needs" {
  expect refusal_of("") == "This condition isn’t finished. Next comes the name of a question."
  expect refusal_of("(a = 1") == "This condition isn’t finished. Next comes a closing bracket."
  expect refusal_of("e = 1") == "No question is named “e”."
  expect refusal_of("a = yes") == "In place of “yes”, this needs an answer’s code."
  expect refusal_of("a = 1 2") == "In place of “2”, this needs “and” or “or”."
  expect refusal_of("a = 5-1").starts_with("Write a range")
  expect refusal_of("(".repeat(5000)) == "This condition is nested too deeply."
  expect refusal_of("a = 1 and ".repeat(5000)) == "A condition can have at most 50 parts."
}

test "a section's condition applies to its own questions, and can't rely on them" {
  text = "a: A?\n1\n2\n## S\nask if a = 1\nb: B?\n1\n2\nc: C?\nask if b = 2\n## T\nd: D?"
  expect accepted(text).form.survey.questions.map(question => question.ask_if)
    == [everyone, answered(0, [1]), :both(answered(0, [1]), answered(1, [2])), everyone]
  expect read_questionnaire(text.replace("a = 1", "b = 1")) is :refused([Problem { line: 4, .. }])
}

test "no jumble of words makes the reader panic" (picks: List<u8>) {
  words = ["a", "b", "d", "=", "!=", "1", "5", ",", "-", "(", ")", "and", "or", "not", "asked", "é"]
  _ = refusal_of(picks.map(pick => words[pick % 16]).join(" "))
}

test "a typed plan is read as allowing just the interviews that its author meant" {
  seed = each(0..300)
  plan = random_plan(seed, 2 + seed % 6)
  meant = plan.every_interview().map(interview => record_of(plan, interview))
  expect all_interviews(accepted(plan.text()).form.survey) == meant
}

test "wherever a test is put, it's refused just if its question isn't above or lacks its code" {
  plan = random_plan(each(0..25), 5)
  shapes = ["TEST", "not (TEST)", "FINE or FINE and TEST", "(TEST or FINE) and FINE"]
  fine = "{plan.questions()[0].name} asked"
  for at, part in plan.parts {
    bare = plan.without_ask_if(at)
    for named, question in plan.parts {
      if question.is_heading() { continue }
      for i, code in [0, 1, 2, 9, 10, 96] {
        test = "{question.name} {if (at + i) % 2 == 0 { "=" } else { "!=" }} {code}"
        ask_if = shapes[(named + i) % 4].replace("FINE", fine).replace("TEST", test)
        text = bare.with_line(at, part.opening() + 1, ask_if_line(ask_if, lead: "ASK IF ")).text()
        refused_lines = match read_questionnaire(text) {
          :accepted(_) => List<Text>()
          :refused(problems) => problems.map(problem => Text(text.lines()[problem.line]))
        }

        is_allowed = named < at and question.choices.any(choice => choice.value() == code)
        expect refused_lines == if is_allowed { [] } else { ["ASK IF {ask_if}"] }
      }
    }
  }
}

// Each reason that a text is refused, after its line's number as the author sees it.
fn refusals(text: Str) -> List<(Int, Text)> {
  :refused(problems) = read_questionnaire(text) else return []
  problems.map(problem => (problem.line + 1, problem.message))
}

const no_subsections = "There are no subsections. Begin a new section with ##, or remove this line."

test "a subsection is refused, and doesn't end the section above" {
  text = "consent: May I?\n1\n2\n## Nets\nask if consent = 1\n### Old nets\ncount: How many?"
  expect refusals(text) == [(6, no_subsections)]
}

test "wherever it is, a line of two # begins a section, and one with more is refused" {
  plan = random_plan(each(0..10), 5)
  (indent, rest) = (each("", "\u{a0}\t"), each("", "Old", " Old: #2", " Old ###"))
  for at in 0..plan.parts.size {
    line = plan.first_line_of(at) + 1
    for hashes in 2..=6 {
      changed = plan.with_line(at, 0, TypedLine { words: "{indent}{"#".repeat(hashes)}{rest}" })
      expect refusals(changed.text()).map(it => it.0) == if hashes == 2 { [] } else { [line] }
    }
  }
}

const above_answers = "Put “ask if” just under the question that it’s for, above any answers."

test "with no blank lines, a condition above its question isn't given to the one before" {
  text = "nets: Any nets?\n1 Yes\n2 No\nfever: Any fever?\n1 Yes\n2 No\nask if nets = 1"
  expect refusals("{text}\ncount: How many?") == [(7, above_answers)]
}

test "a condition may follow a note, but not a blank to write in" {
  start = "nets: Any nets?\n1 Yes\n2 No\ncount: How many?\n> Ask to see them."
  expect accepted("{start}\nask if nets = 1\n[__] nets").form.printed_skip(0, 2) == :end
  expect refusals("{start}\n[__] nets\nask if nets = 1") == [(7, above_answers)]
}

test "a condition is its question's on any line above the answers, and is refused below one" {
  plan = random_plan(each(0..60), 6)
  ask_if = "{plan.questions()[0].name} asked"
  for at, part in plan.parts {
    above = plan.questions_above(at).size
    if part.is_heading() or above == 0 { continue }
    bare = plan.without_ask_if(at)
    lines = bare.parts[at].lines
    for place in part.opening() + 1..=lines.size {
      text = bare.with_line(at, place, ask_if_line(ask_if)).text()
      if lines[..place].any(line => line.role is :code(_) | :write_in) {
        expect refusals(text) == [(plan.first_line_of(at) + place + 1, above_answers)]
      } else {
        expect accepted(text).draft.entries[above].ask_if?.text == ask_if
      }
    }
  }
}

// The paper is drawn from the questionnaire alone.
test "comments at the ends of any lines leave the whole questionnaire as it was" {
  seed = each(0..200)
  plan = random_plan(seed, 8)
  expect read_questionnaire(with_end_comments(plan, seed).text())
    == :accepted(accepted(plan.text()))
}

test "the kinds of space leave the whole questionnaire as it was" {
  seed = each(0..200)
  plan = with_endings(random_plan(seed, 8, has_numbers: seed % 2 == 0), seed)
  text = without_other_spaces(with_end_comments(plan, seed).text().replace("\n", " \n"))
  expect read_questionnaire(with_mixed_spaces(text, seed)) == :accepted(accepted(text))
}

const boxes_below = "Digit boxes can’t go in a question’s wording. Put them on the next line."

test "digit boxes in a question's wording are refused" {
  expect refusals("age: How old? [__] years") == [(1, boxes_below)]
  expect refusals("age: How old?\n[__] years") == []
}

test "a wording is refused if it would make boxes on an answer's line, and is otherwise kept" {
  signs = ["", "[", "]", "_", "___", "é "]
  wording = "A{List.filled_by(5, _ => signs[each(0..6)]).join("")}"
  text = "a: {wording}\n1 Yes"
  if pieces(wording).any(piece => piece is :boxes(_)) {
    expect refusals(text) == [(1, boxes_below)]
  } else {
    expect accepted(text).draft.entries[0].wording == wording.trim()
  }
}

const ages = "It takes a number from 12 to 95, or a code: 98."

const no_commas =
  "Write a number with no commas, as in 5000. In a list, put a space after each comma."

// Why a condition is refused at line 11, which is under `married`.
fn refusal_for_married(ask_if: Str) -> Text {
  [(11, message)] = refusals(ages_and_prices.replace("age >= 18", ask_if)) else panic("it isn't")
  message
}

test refusal_for_married {
  "age < 98"        => "98 is a code of “age”, so it can’t be used in a comparison. {ages}"
  "age = 50-98"     => "98 is a code of “age”, so it can’t end a range of numbers. {ages}"
  "age = 96"        => "“age” can’t be 96. {ages}"
  "age != 5-20"     => "“age” can’t be 5. {ages}"
  "age >= 11"       => "“age” can’t be 11. {ages}"
  "age > 17.5"      => "A condition can only use whole numbers."
  "age > 17, 20"    => "Compare with one number. A list needs = or !=."
  "age = 49-15"     => "Write a range with its lower number first, as in 1-3."
  "age = 15-49 ,98" => no_commas
  "sex > 1"         => "“sex” can’t be compared, since it isn’t a number in one group of up to nine boxes."
}

test "a number can't be compared before it's asked, with another answer, or with commas in it" {
  expect refusal_for_married("nets > 0").starts_with("“nets” is question 5, which hasn’t")
  expect refusals(ages_and_prices.replace("> 5000", each("= 5,000", "> 5,000")))
    == [(28, no_commas)]
  expect refusals(ages_and_prices.replace("5000", "nets"))
    == [(28, "In place of “nets”, this needs a number.")]
}

fn lines_refused_with(original: Str, changed: Str) -> List<Int> {
  refusals(ages_and_prices.replace(original, changed)).map(it => it.0)
}

test lines_refused_with {
  "  allow 12-95\n", ""             => [7]
  "12-95", "12-98"                  => [8]
  "12-95", "95-12"                  => [7]
  "12-95", "12-100"                 => [7]
  "2 Female", "2 Female\nallow 1-2" => [4]
}

test "a date, a decimal or ten boxes can't be compared, though they can have been asked" {
  answer = each("[__] / [__] / [____]", "[__].[_] kg", "[__________]")
  text = ages_and_prices.replace("[__] nets", answer)
  expect refusals(text).map(it => it.0) == [24]
  expect refusals(text.replace("nets > 0", "nets asked")) == []
}

test "no jumble of numbers and signs makes the reader panic" (picks: List<u8>) {
  words = [
    "age", "=", "!", "<", ">", "12", "95", "98", "9223372036854775807", ",", "-", " or ", " ",
  ]
  ask_if = "age{picks.map(pick => words[pick % 13]).join("")}"
  _ = refusals(ages_and_prices.replace("age >= 18", ask_if))
}

const only_a_code = "Only a code can have “-> end”, as in “2 No -> end”."

test "an ending on any line but a code's is refused, and no other line is blamed" {
  (line, number) = each(
    ("[__] nets", 25),
    ("allow 12-95", 7),
    ("## Nets", 22),
    ("ask if age < 18", 18),
    ("drinking water?", 12),
  )
  expect refusals(consent_and_parent.replace(line, "{line} -> end")) == [(number, only_a_code)]
}

test "so is one on a note, on the cover, by itself, or on a line that's wrong anyway" {
  line = each("> If no -> end", "-> end", "Why not→END // Ask", "### Old -> end")
  expect refusals(consent_and_parent.replace("night?", "night?\n{line}")) == [(28, only_a_code)]
  expect refusals("{each("# Nets", "Village ___")} -> end\n{consent_and_parent}")
    == [(1, only_a_code)]
}

test "endings use up none of a condition's parts" {
  above = List.filled_by(60, at => "q{at}: Well?\n1\n2 -> end\n3\n").join("")
  ask_if = List.filled_by(50, at => "q{at} = 1").join(" or ")
  form = accepted("{above}last: Well?\nask if {ask_if}").form
  expect form.rows.count(row => row.check is not none) == 1
}

test "a word in place of a sign is refused, with the signs that suit its question" {
  text = "age: How old?\n  [__]\nnets: Any?\n  1 Yes\nhung: Hung?\n  ask if"
  expect refusals("{text} age is 5")
    == [(6, "In place of “is”, this needs =, !=, <, <=, >, >=, “asked” or “skipped”.")]
  expect refusals("{text} nets is 1")
    == [(6, "In place of “is”, this needs =, !=, “asked” or “skipped”.")]
}
