import ./author {
  random_plan, with_end_comments, with_endings, with_mixed_spaces, without_other_spaces,
}
import ./fixtures { accepted, ages_and_prices, consent_and_parent, record_of, refusals }
import ./plans { TypedLine, ask_if_line }
import ../paper/blanks { pieces }
import ../rules/condition { answered }
import ../rules/samples { all_interviews }

// Whole texts.

test "a typed plan is read as allowing just the interviews that its author meant" {
  seed = each(0..300)
  plan = random_plan(seed, 2 + seed % 6)
  meant = plan.every_interview().map(interview => record_of(plan, interview))
  expect all_interviews(accepted(plan.text()).form.survey) == meant
}

// The paper is drawn from the questionnaire alone.
test "comments at the ends of any lines leave the whole questionnaire as it was" {
  seed = each(0..200)
  plan = random_plan(seed, 8)
  expect read_questionnaire(with_end_comments(plan, seed).text())
    == :accepted(accepted(plan.text()))
}

test "the kinds of space leave the whole questionnaire as it was" {
  seed = each(0..200)
  plan = with_endings(random_plan(seed, 8, has_numbers: seed % 2 == 0), seed)
  text = without_other_spaces(with_end_comments(plan, seed).text().replace("\n", " \n"))
  expect read_questionnaire(with_mixed_spaces(text, seed)) == :accepted(accepted(text))
}

// Sections.

test "a section's condition applies to its own questions, and can't rely on them" {
  text = "a: A?\n1\n2\n## S\nask if a = 1\nb: B?\n1\n2\nc: C?\nask if b = 2\n## T\nd: D?"
  expect accepted(text).form.survey.questions.map(question => question.ask_if)
    == [everyone, answered(0, [1]), :both(answered(0, [1]), answered(1, [2])), everyone]
  expect read_questionnaire(text.replace("a = 1", "b = 1")) is :refused([Problem { line: 4, .. }])
}

const no_subsections = "There are no subsections. Begin a new section with ##, or remove this line."

test "a subsection is refused, and doesn't end the section above" {
  text = "consent: May I?\n1\n2\n## Nets\nask if consent = 1\n### Old nets\ncount: How many?"
  expect refusals(text) == [(6, no_subsections)]
}

test "wherever it is, a line of two # begins a section, and one with more is refused" {
  plan = random_plan(each(0..10), 5)
  (indent, rest) = (each("", "\u{a0}\t"), each("", "Old", " Old: #2", " Old ###"))
  for at in 0..plan.parts.size {
    line = plan.first_line_of(at) + 1
    for hashes in 2..=6 {
      changed = plan.with_line(at, 0, TypedLine { words: "{indent}{"#".repeat(hashes)}{rest}" })
      expect refusals(changed.text()).map(it => it.0) == if hashes == 2 { [] } else { [line] }
    }
  }
}

// Where a condition may stand.

const above_answers = "Put “ask if” just under the question that it’s for, above any answers."

test "with no blank lines, a condition above its question isn't given to the one before" {
  text = "nets: Any nets?\n1 Yes\n2 No\nfever: Any fever?\n1 Yes\n2 No\nask if nets = 1"
  expect refusals("{text}\ncount: How many?") == [(7, above_answers)]
}

test "a condition may follow a note, but not a blank to write in" {
  start = "nets: Any nets?\n1 Yes\n2 No\ncount: How many?\n> Ask to see them."
  expect accepted("{start}\nask if nets = 1\n[__] nets").form.printed_skip(0, 2) == :end
  expect refusals("{start}\n[__] nets\nask if nets = 1") == [(7, above_answers)]
}

test "a condition is its question's on any line above the answers, and is refused below one" {
  plan = random_plan(each(0..60), 6)
  ask_if = "{plan.questions()[0].name} asked"
  for at, part in plan.parts {
    above = plan.questions_above(at).size
    if part.is_heading() or above == 0 { continue }
    bare = plan.without_ask_if(at)
    lines = bare.parts[at].lines
    for place in part.opening() + 1..=lines.size {
      text = bare.with_line(at, place, ask_if_line(ask_if)).text()
      if lines[..place].any(line => line.role is :code(_) | :write_in) {
        expect refusals(text) == [(plan.first_line_of(at) + place + 1, above_answers)]
      } else {
        expect accepted(text).draft.entries[above].ask_if?.text == ask_if
      }
    }
  }
}

// Digit boxes and their ranges.

const boxes_below = "Digit boxes can’t go in a question’s wording. Put them on the next line."

test "digit boxes in a question's wording are refused" {
  expect refusals("age: How old? [__] years") == [(1, boxes_below)]
  expect refusals("age: How old?\n[__] years") == []
}

test "a wording is refused if it would make boxes on an answer's line, and is otherwise kept" {
  signs = ["", "[", "]", "_", "___", "é "]
  wording = "A{List.filled_by(5, _ => signs[each(0..6)]).join("")}"
  text = "a: {wording}\n1 Yes"
  if pieces(wording).any(piece => piece is :boxes(_)) {
    expect refusals(text) == [(1, boxes_below)]
  } else {
    expect accepted(text).draft.entries[0].wording == wording.trim()
  }
}

fn lines_refused_with(original: Str, changed: Str) -> List<Int> {
  refusals(ages_and_prices.replace(original, changed)).map(it => it.0)
}

test lines_refused_with {
  "  allow 12-95\n", ""             => [7]
  "12-95", "12-98"                  => [8]
  "12-95", "95-12"                  => [7]
  "12-95", "12-100"                 => [7]
  "2 Female", "2 Female\nallow 1-2" => [4]
}

// Endings.

const only_a_code = "Only a code can have “-> end”, as in “2 No -> end”."

test "an ending on any line but a code's is refused, and no other line is blamed" {
  (line, number) = each(
    ("[__] nets", 25),
    ("allow 12-95", 7),
    ("## Nets", 22),
    ("ask if age < 18", 18),
    ("drinking water?", 12),
  )
  expect refusals(consent_and_parent.replace(line, "{line} -> end")) == [(number, only_a_code)]
}

test "an ending is refused on a note, on the cover, by itself, or on a line that's wrong anyway" {
  line = each("> If no -> end", "-> end", "Why not→END // Ask", "### Old -> end")
  expect refusals(consent_and_parent.replace("night?", "night?\n{line}")) == [(28, only_a_code)]
  expect refusals("{each("# Nets", "Village ___")} -> end\n{consent_and_parent}")
    == [(1, only_a_code)]
}

test "endings use up none of a condition's parts" {
  above = List.filled_by(60, at => "q{at}: Well?\n1\n2 -> end\n3\n").join("")
  ask_if = List.filled_by(50, at => "q{at} = 1").join(" or ")
  form = accepted("{above}last: Well?\nask if {ask_if}").form
  expect form.rows.count(row => row.check is not none) == 1
}
