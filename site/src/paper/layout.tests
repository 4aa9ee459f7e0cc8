// The proofs begin after the text is read, and end before the form is put into words. So here a
// survey is typed out, and an interviewer follows nothing but the numbers and words that are
// printed.
import random
import ./blanks { without_blanks }
import ./interviewer { expect_asked, expect_interview, paper_of, printed }
import ../rules/condition { Condition }
import ../rules/samples { all_interviews, random_survey }
import ../rules/survey { Survey }
import ../text/author {
  gave, plain_plan, random_plan, spelled_out, with_end_comments, with_endings,
}
import ../text/fixtures { accepted }
import ../text/plans { Choice, Plan, Rule, TypedLine }

fn expect_every_interview(plan: Plan) {
  paper = paper_of(plan.text())
  for meant in plan.every_interview() { _ = expect_interview(paper, plan, meant) }
}

fn expect_some_interviews(plan: Plan, count: Int = 100) {
  paper = paper_of(plan.text())
  for respondent in 0..count {
    _ = expect_interview(paper, plan, plan.random_interview(respondent))
  }
}

// What's printed.

test "each heading, question, note and answer is printed once, in the order typed" {
  plan = random_plan(each(0..100), 12)
  var meant = List<Text>(), count = 0
  for part in plan.parts {
    if not part.is_heading() { count += 1 }
    meant.push(if part.is_heading() { part.wording } else { "{count}. {part.wording}" })
    if part.find(:note) is not none { meant.push("Probe about {part.name}.") }

    // All of a question's numbers share its boxes.
    var answers = part.choices.map(choice => "{choice.digits} {choice.words}")
    answers.dedup()
    meant.append(answers)
  }

  var lines = List<Text>()
  for block in lay_out(accepted(plan.text())) {
    for strip in block.strips {
      match strip.content {
        :heading(text) | :note(text) => lines.push(text)
        :question(wording) => lines.push("{number(block.stop)}. {wording}")
        :boxes(_, boxes, _) => lines.push(" {without_blanks(boxes.label)}")
        :write_in(_, write_in) => lines.push(" {without_blanks(write_in.label)}")
        :answer(_, answer) => lines.push("{answer.digits} {without_blanks(answer.label)}")
        else => {}
      }
    }
  }

  expect lines == meant
}

test "a section's heading goes above its check box" {
  blocks = lay_out(accepted("a: A?\n1\n2\nb: B?\n## Nets\nask if a = 1\nc: C?"))
  expect blocks.map(block => number(block.stop)) == ["1", "2", "2a", "3", "End"]
  expect blocks[2].strips[0].content == :heading("Nets")
}

test "the generated forms have every kind of sentence that a check box uses" {
  sentences = List
    .filled_by(400, seed => [
      random_plan(seed, 2 + seed % 6),
      random_plan(seed, 2 + seed % 5, has_numbers: true),
    ])
    .flat_map(pair => pair)
    .flat_map(plan => paper_of(plan.text()))
    .flat_map(item => item.clauses.map(clause => clause.text))
  kinds = [
    "All of", "At least", "was asked", "was skipped", "is not circled", "None of", "A code other",
    "No code other", "Code 0 ", "Code 01", " or 96", "The number written", "is not written",
    "No number from", "No number of", "A number is", "No number is",
  ]
  expect kinds.filter(kind => not sentences.any(sentence => sentence.contains(kind))) == []
}

// Following small forms through all of their interviews.

fn typed_condition(ask_if: Condition) -> Text {
  match ask_if {
    :settled(_) => panic("a settled condition isn't typed")
    :answer(test) if test.values.is_empty() => "q{test.question} asked"
    :answer(test) => {
      codes = test.values.map(code => "{code.low}").join(",")
      "q{test.question} {if test.is_excluding { "!=" } else { "=" }} {codes}"
    }
    :opposite(inner) => "not {typed_condition(inner)}"
    :both(left, right) => "({typed_condition(left)} and {typed_condition(right)})"
    :either(left, right) => "({typed_condition(left)} or {typed_condition(right)})"
  }
}

fn typed_survey(survey: Survey) -> Text {
  var text = ""
  for at, question in survey.questions {
    text.add("q{at}: And {at}?\n")
    if question.ask_if is not :settled(_) {
      text.add("ask if {typed_condition(question.ask_if)}\n")
    }

    for code in question.codes { text.add("{code}\n") }
  }

  text
}

test "the printed words lead to every interview that the conditions allow" {
  survey = random_survey(each(0..400))
  paper = paper_of(typed_survey(survey))
  for record in all_interviews(survey) {
    var meant = Map<Text, Choice>()
    for at, reply in record {
      if reply is some(code) { meant["And {at}?"] = Choice { digits: "{code}", words: "" } }
    }

    _ = expect_asked(paper, meant)
  }
}

test "the printed words ask the right questions with sections, ranges, labels and any codes" {
  seed = each(0..400)
  expect_every_interview(random_plan(seed, 2 + seed % 6))
}

test "the printed words ask the right questions on either side of each number that's named" {
  set_time_limit(120s)
  seed = each(0..400)
  expect_every_interview(random_plan(seed, 2 + seed % 5, has_numbers: true))
}

test "the printed words ask the right questions with endings, whose “-> end” isn't printed" {
  set_time_limit(120s)
  seed = each(0..400)
  ended = with_endings(random_plan(seed, 2 + seed % 5, has_numbers: seed % 2 == 0), seed)
  plan = with_end_comments(ended, seed)
  expect_every_interview(plan)
  for item in paper_of(plan.text()) {
    words = item.options.map(it => it.choice.words) + item.clauses.map(it => it.text)
    expect not words.any(it => it.contains("->") or it.contains("→"))
  }
}

test "endings give the form and the warnings that a condition on each later question would" {
  set_time_limit(120s)
  seed = each(0..400)
  plan = with_endings(random_plan(seed, 3 + seed % 10, has_numbers: seed % 3 == 0), seed, one_in: 6)
  (ended, spelled) = (accepted(plan.text()), accepted(spelled_out(plan)))
  warnings = spelled.warnings().map(it => it.message)
  expect ended.warnings().map(it => it.message) == warnings

  // An ending says “End interview” even on a question that's for nobody.
  var expected = printed(lay_out(spelled))
  for question in plan.questions()[..plan.questions().size - 1] {
    if not warnings.any(it => it.contains("“{question.name}”")) { continue }
    for edit item in expected {
      if item.wording != question.wording { continue }
      for edit option in item.options {
        if question.endings.has(option.choice) { option.instruction = "End interview" }
      }
    }
  }

  expect printed(lay_out(ended)) == expected
}

// Following long and tangled forms.

test "the printed words of a full-sized form ask the right questions" {
  set_time_limit(120s)
  (seed, size) = (each(0..4), each(100, 150, 300))
  expect_some_interviews(random_plan(seed + size, size, has_numbers: each(false, true)), count: 50)
}

test "the printed words of a full-sized form with endings ask the right questions" {
  set_time_limit(120s)
  seed = each(0..6)
  expect_some_interviews(with_endings(random_plan(seed, 150, has_numbers: true), seed, one_in: 60))
}

test "two hundred check boxes in a row can be followed" {
  set_time_limit(120s)
  rules = List.filled_by(400, at => if at < 200 { none } else { some(gave(at - 200, 1)) })
  expect_some_interviews(plain_plan(rules, 2))
}

test "a question can have a code for each of Uganda's districts" {
  set_time_limit(120s)
  northern: Rule = :any_of(List.filled_by(50, i => gave(0, 2 * i + 1)))
  expect_some_interviews(plain_plan([none, northern, none, some(:negation(northern))], 146))
}

test "conditions that are tangled enough for the search to give up are still followed" {
  set_time_limit(120s)
  var rng = random.new(each(0..2))
  rules = List.filled_by(34, at => {
    if at < 24 { return none }
    some(Rule.any_of(List.filled_by(16, _ => {
      Rule.all_of(List.filled_by(3, _ => gave(rng.below(at), 1 + rng.below(3))))
    })))
  })

  expect_some_interviews(plain_plan(rules, 3))
}

// No more check boxes than are needed.

test "a hundred questions that each hang on the last need no check box" {
  set_time_limit(120s)
  plan = plain_plan([none] + List.filled_by(100, at => some(gave(at, 1))) + [none], 2)
  expect paper_of(plan.text()).size == 102
  expect_every_interview(plan)
}

test "three hundred questions that can each end the interview need no check box" {
  set_time_limit(120s)
  var plan = with_endings(plain_plan(List.filled(300, none), 2), 0, one_in: 1)
  for edit part in plan.parts { part.lines.insert(1, TypedLine { words: "0 Go on" }) }
  paper = paper_of(plan.text())
  expect paper.size == 300
  for item in paper[..299] {
    expect item.options.map(it => it.instruction)
      == [none, some("End interview"), some("End interview")]
  }
}

fn check_boxes(plan: Plan) -> List<Text> {
  paper_of(plan.text()).filter(it => not it.clauses.is_empty()).map(it => it.number)
}

// Each of ten people is asked whether they're under five, and whether they slept under a net.
test "a run of questions for homes where any child had no net gets one check box" {
  no_net: Rule = :any_of(List.filled_by(10, i => Rule.all_of([gave(2 * i, 1), gave(2 * i + 1, 2)])))
  rules = List.filled_by(24, at => if at < 20 { none } else { some(no_net) })
  expect check_boxes(plain_plan(rules, 2)) == ["20a"]
}

test "a section for homes where any child had no net gets one check box" {
  people = List.filled_by(10, i => "child{i}: Under five?\n1\n2\nnet{i}: Under a net?\n1\n2\n")
  no_net = List.filled_by(10, i => "child{i} = 1 and net{i} = 2").join(" or ")
  text = "{people.join("")}## No net\nask if {no_net}\na: A?\n1\n2\nb: B?\n1\n2\nc: C?"
  checks = lay_out(accepted(text)).filter(block => block.stop is :check(_))
  expect checks.map(block => number(block.stop)) == ["20a"]
}

// Has 48 questions for `shared` to rely on, one that it doesn't, and then some that make use of it.
fn plan_around(shared: Rule, seed: Int) -> Plan {
  var rng = random.new(seed), rules = List<Rule?>.filled(49, none) + [some(shared)]
  for at in 50..58 {
    recent = gave(at - 1 - rng.below(2), 1)
    uses: List<Rule> = [
      shared,
      :negation(shared),
      recent,
      :all_of([shared, recent]),
      :any_of([recent, shared]),
    ]
    rules.push(uses[rng.below(uses.size)])
  }

  plain_plan(rules, 2)
}

test "a long condition is routed just as a short one in its place would be" {
  set_time_limit(120s)
  seed = each(0..40)
  var rng = random.new(-seed)
  width = 2 + rng.below(3)
  groups = List.filled_by(48 / width, i => {
    List.filled_by(width, j => gave(i * width + j, 1 + rng.below(2)))
  })

  long: Rule = if seed % 2 == 0 {
    :any_of(groups.map(group => Rule.all_of(group)))
  } else {
    :all_of(groups.map(group => Rule.any_of(group)))
  }

  routings = [long, gave(0, 1)].map(shared => {
    paper_of(plan_around(shared, seed).text())[48..]
      .map(item => (item.number, item.options.map(option => option.instruction)))
  })

  expect routings[0] == routings[1]
}

test "no check box only says “Always.” or “Never.”, even where the search gives up" {
  set_time_limit(120s)
  plan = random_plan(each(184, 332, 501, 1217, 1943), 300)
  sentences = paper_of(plan.text()).flat_map(item => item.clauses.map(it => it.text))
  expect sentences.filter(it => it is "Always." | "Never.") == []
  expect_some_interviews(plan)
}
